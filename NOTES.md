# Notes

## Open questions about the spec
- **Should requests that never end count against the limit on memory?** We say no. The limit on
  spares never cancels a running request, and nor does rule 4. So while one target lacks a rate,
  each total that another group asked for and then left stays running until the program ends it. A
  program that never ends those grows, despite rule 10.
- **Is the answer for 0.0 beside -0.0 a mixed set?** We say no. Rule 1 holds whatever the values
  hold, but the graph only knows a value by its `==`, which says that these are the same.

## Rules that must always hold
A group's target is the inputs that it's working toward. With no live input, those are the newest.
A paused group has no target, and waits for nothing, so rules 2, 5 and 7 apply once it's resumed.
An answer or a failure is spare if no group shows it, and each target that could use it still lacks
one of its arguments.

1. What I see in one group all comes from inputs that stood together at one moment. France's map is
   never beside Peru's prices, whatever the values hold and however often a request is answered.
2. I keep seeing the last complete set until all of the next is ready, and then I see that at once.
3. A late reply for something I chose earlier never replaces a newer result, and a group never goes
   back to an earlier moment than the one that it showed.
4. A request isn't canceled while some group's target could still use it.
5. I never wait for nothing. Whatever is missing is being fetched, or I'm told what's in its way.
6. Nothing is requested again while its answer is on the way, in hand for some target, or on show.
   The only exception is a spare that came before the last 32 of its value's spares.
7. However fast live inputs change, a group whose requests are answered keeps moving on, and it
   becomes current once they stop.
8. What a paused group shows never changes.
9. A resumed group catches up with whatever changed while it was paused, once its requests are
   answered.
10. However long a graph runs, its memory and the time for a call don't grow with the number of
    changes.
11. An answer that a group shows, or whose arguments are all known for a target that needs it, is
    never let go or requested again.

## Other rules
- An input that's left out of `start` blocks whatever depends on it until it's set.
- Setting an input to an equal value does nothing. If `set_all` repeats a name, the last one counts.
- If an argument isn't equal to itself, such as a NaN, only the running request can answer for it.
  That answer is shared and reused until the argument is set or worked out again.
- A reply to another graph's request is ignored unless it's for arguments that may be wanted here.
  Then an answer is taken, and so is a failure with the running request's id. If ids match too, an
  answer may also be taken whose arguments differ only inside values that hold a NaN.
- The first answer for some arguments wins, even after that request was reported as failed. Any
  later request for the same thing is then canceled.
- A late answer for the newest inputs is let go if no group's target could use it.
- A failure counts only if it's from the request that's running. It stays until a retry, until no
  target could use it, or until it's let go as a spare. A group lists it only while all of its
  arguments are known.
- Spares are in the order that their replies came. Reusing or showing one doesn't make it newer.
- A failure cancels nothing unless a group leaves its target. The group's other requests run on,
  since a retry will need them.
- A retry clears the failures that the group's target could use, for each group that shares them.
  It only empties that one group's setbacks.
- A group whose live inputs come back to its target has no other to move to, so a failure is then
  listed as failed, and isn't a setback.
- A group may have the same name as a value. One with no members is complete from the start.
- A paused group's set still counts as on show, so other groups reuse its answers.
- Pausing lets go of the answers for a set that wasn't complete, unless they're on show or another
  target could use them. So resuming requests them again.
- A paused group stays as it is even if it needs no request, or other groups fetch all its values.
