# Reviews

## 2027-01-07, at 14a261b

I found two bugs, both of time or memory. I found no mixed set, wrong cancellation or panic.

I ran 20,000 random graphs of 150 calls each, with up to seven groups, odd Text names, NaNs, live
inputs, pauses, failures, and late and repeated replies. Each set on show was checked against known
answers, and each group had to catch up at the end. I also ran the demo, the README's example, and
`stet add` and `stet prove deps` in a new project, simulated hours of a feed with 2 to 50 groups,
and timed large graphs with one argument changed. Times are from `stet build`, on a busy machine.

### Bug 1: groups that are out of step grow and slow down, though every request is answered

**Input.** Tick is live, rate needs tick, and total needs rate. The groups left and right each have
total. Start with tick 0, pause right, set tick to 1 and resume right, so that rate(0) and rate(1)
are running. Then for k = 0, 1, 2 and so on: set tick to k + 2, answer rate(k) with k, and answer
the total(k) that this starts.

**Right answer.** Memory and the time for a call stay level. The ticket on live inputs and README.md
both say that memory doesn't grow with the number of changes. The README's one exception lasts while
a request hangs, or a failure has a group leave its targets. Here nothing hangs, fails or is
canceled, and both groups keep moving on. The owner accepted that exception on being told that the
answers are "let go as soon as that rate is known". Here each group learns its rate every other
round, and they aren't.

**What it did.** It shows the right sets, but keeps every total. After 50,000 rounds, a rate of 5
still reuses the total from round 5.

| Rounds | Time | Peak memory |
|-|-|-|
| 25,000 | 32 s | 7 MB |
| 50,000, or under three hours at five ticks a second | 143 s | 13 MB |
| 100,000 | stopped at 400 s | 24 MB by then |
| 100,000 with the groups in step (no pause) | 0.4 s | 0.5 MB |

- Failures are kept too. Fail total(5) with "down" in round 5. After 1,000 rounds, a rate of 5 has
  the group list total as failed with "down", and nothing is requested.
- It needs no pause. I gave 20 groups total and a value of their own that needs tick, with a tick
  every 50 ms. Totals took 20 to 40 ms, and other replies 250 to 450 ms. A simulated hour took 77
  to 137 s. When totals were as slow as the rest it took 0.4 s, for a tenth as many totals.
- An unset input does it too, and the README doesn't name that either. Leave out the pause, and add
  to right an input, user, that's never set. 100,000 rounds took 331 s and 26 MB.

Rule 6 in NOTES.md, with the README's meaning of "could use", asks for these answers to be kept. So
it clashes with the promise about memory in more cases than the owner was asked about.

### Bug 2: setting many live inputs back to the values on show takes quadratic time

**Input.** There are 100,000 live inputs, each with a derived value, and one group has all of those.
Start with each input at 0, and answer every request. Set them all to 1 with `set_all`, and answer
nothing. Then `set` each back to 0, in the order declared.

**Right answer.** About as long as setting each to 2 instead, which takes 0.12 s in all. README.md
says that a call's time goes with the values that it affects, and that a group adds time for all of
its values when it moves on. Only the last of these calls moves the group, or returns any work.

**What it did.** The work and `is_current` were right, but it took 157 s. It only matters for large
groups: 20,000 inputs took 5.3 s, 10,000 took 1.3 s, and 1,000 took 5 ms.

### For the owner to decide

I tried the gaps that README.md and NOTES.md name. These behave as described, but could hurt a user.
- **Paused groups still add to the time for each change.** Take a list of 10,000 rows, each a group
  with its own value that needs one shared rate(tick), and all paused but the 20 in sight. Scrolling
  through it, one row for each tick, took 110 s, or 11 ms a row. With 1,000 rows it's 0.4 ms a row.
- **Pausing doesn't stop shared work.** If an unpaused group needs the same value, nothing is
  canceled, and the resumed group lists its failure with no new request. This is the open question
  in NOTES.md, and I agree with the answer there.
- **One hung request freezes a live group.** After 1,000 ticks it was still just pending, and
  `retry` did nothing. The program needs its own timeout. Pausing and resuming did free it.
- **An ordinary input that holds a NaN can starve a live group.** If it's passed to `set_all` again
  with each tick, every request is canceled each time.
- **Two limits that you've already accepted can show a wrong set as current.** The answer for 0.0 is
  shown for -0.0. With a NaN in the country's value, another graph's reply put France's map beside
  Peru.
