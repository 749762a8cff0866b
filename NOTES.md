# Notes

## Open questions about the spec
- **When are two values the same?** We say when they're `==`, which bends two rules. With a NaN,
  rule 4 fails: a request is canceled and made again whenever that argument is set or worked out
  again, so a program that sets every input on each frame never catches up. With -0.0, or a Map in
  another order, rule 1 only holds up to `==`: the answer for 0.0 can be shown beside -0.0. A user
  can mend both with an `equals` of their own, as README.md shows. The alternatives are to refuse a
  value that doesn't equal itself, or to have every user pass a function that compares two values.
- **May a program hand one graph's replies to another, as when it replaces or rolls back a graph?**
  We say no. Most such replies do no harm, but ids repeat between graphs, and two cases can't be
  told from the graph's own. A failure with the same id and arguments counts, though the real
  request is still running. And an answer with the same id is taken if its arguments differ only
  inside values that hold a NaN, which breaks rule 1. The alternative is for `start` to take a
  number that tells each graph from the others.
- **Can more than one state be pending?** We say no. The pending state is the one for the newest
  inputs, so a group never stops at inputs that were passed over. If inputs keep changing faster
  than replies come, the group stays where it was until they pause.
- **When does a visible state need a request?** We say never, since a state becomes visible only
  when it's complete. What it needs is its answers, and those are kept for as long as it's shown.
- **Is a reply to a canceled request "still applicable" if the inputs have come back?** We say yes.
  An answer is taken to depend only on its request's arguments. If it also depends on time, give it
  an input that counts refreshes.

## Rules that must always hold
1. What I see in one group all comes from the same inputs. France's map is never beside Peru's
   prices.
2. I keep seeing the last complete set until all of the next is ready, and then I see that at once.
3. A late reply for something I chose earlier never replaces a newer result.
4. A request isn't canceled while what I'm looking at or waiting for could still use it.
5. I never wait for nothing. Whatever is missing is being fetched, or I'm told what's in its way.
6. Nothing is requested again while its answer is on the way, in hand for the next set, or on show.

## Other rules
- An input that's left out of `start` blocks whatever depends on it until it's set.
- Setting an input to an equal value does nothing. If `set_all` repeats a name, the last one counts.
- If an argument isn't equal to itself, such as a NaN, only the running request can answer for it.
- A reply to another graph's request is ignored unless it's for arguments that may be wanted here.
- The first answer for some arguments wins, even after that request was reported as failed. Any
  later request for the same thing is then canceled.
- A failure counts only if it's from the request that's running. It stays until a retry, or until
  its arguments change, and it's listed only while all of those are known.
- A failure cancels nothing. The group's other requests run on, since a retry will need them.
- A group may have the same name as a value. One with no members is complete from the start.
