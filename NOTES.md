# Notes

## Rules that must always hold
A group's target is the inputs that it's working toward. With no live input, those are the newest.
A paused group has no target, and waits for nothing, so rules 2, 5 and 7 apply once it's resumed.
An answer or a failure is spare if no group shows it, and each target that could use it still lacks
one of its arguments.

1. What I see in one group all comes from inputs that stood together at one moment. France's map is
   never beside Peru's prices, whatever the values hold and however often a request is answered.
   Equal values count as the same, so the answer for 0.0 beside -0.0 isn't a mixed set.
2. I keep seeing the last complete set until all of the next is ready, and then I see that at once.
3. A late reply for something I chose earlier never replaces a newer result, and a group never goes
   back to an earlier moment than the one that it showed.
4. A request isn't canceled while some group's target could still use it.
5. I never wait for nothing. Whatever is missing is being fetched, or I'm told what's in its way.
6. Nothing is requested again while its answer is on the way, in hand for some target, or on show.
   An answer isn't let go while a group shows it or a target could use it. The only exception is a
   spare that came before the last 32 of its value's spares.
7. A group whose requests are answered catches up. It keeps moving on however fast live inputs
   change, and once they stop it becomes current, even with what changed while it was paused.
8. What a paused group shows never changes.
9. However long a graph runs, its memory and the time for a call don't grow with the number of
   changes. Requests that the program never ends don't count against this.

## Other rules
- An input that's left out of `start` blocks whatever depends on it until it's set.
- If `set_all` repeats a name, the last one counts.
- A group may have the same name as a value. One with no members is complete from the start.
- If an argument isn't equal to itself, such as a NaN, only the running request can answer for it.
  That answer is shared and reused until the argument is set or worked out again.
- A reply to another graph's request is ignored unless it's for arguments that may be wanted here.
  Then an answer is taken, and so is a failure with the running request's id. If ids match too, an
  answer may also be taken whose arguments differ only inside values that hold a NaN.
- The first answer for some arguments wins, even after that request was reported as failed. Any
  later request for the same thing is then canceled.
- A failure counts only if it's from the request that's running. A group lists it only while all of
  its arguments are known.
- Reusing or showing a spare doesn't make it newer.
- A failure cancels nothing unless a group leaves its target. The group's other requests run on,
  since a retry will need them.
- A retry clears a failure for each group that shares it, but only empties its own group's setbacks.
- A group whose live inputs come back to its target has no other to move to, so a failure is then
  listed as failed, and isn't a setback.
