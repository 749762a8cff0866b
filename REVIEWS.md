# Reviews

Bugs 1 to 6 below have been fixed. README.md lists the slow cases that remain, under "Speed".

## 2027-01-07, at 14a261b

I found two bugs, both of time or memory. I found no mixed set, wrong cancellation or panic.

I ran 20,000 random graphs of 150 calls each, with up to seven groups, odd Text names, NaNs, live
inputs, pauses, failures, and late and repeated replies. Each set on show was checked against known
answers, and each group had to catch up at the end. I also ran the demo, the README's example, and
`stet add` and `stet prove deps` in a new project, simulated hours of a feed with 2 to 50 groups,
and timed large graphs with one argument changed. Times are from `stet build`, on a busy machine.

### Bug 1: groups that are out of step grow and slow down, though every request is answered

**Input.** Tick is live, rate needs tick, and total needs rate. The groups left and right each have
total. Start with tick 0, pause right, set tick to 1 and resume right, so that rate(0) and rate(1)
are running. Then for k = 0, 1, 2 and so on: set tick to k + 2, answer rate(k) with k, and answer
the total(k) that this starts.

**Right answer.** Memory and the time for a call stay level. The ticket on live inputs and README.md
both say that memory doesn't grow with the number of changes. The README's one exception lasts while
a request hangs, or a failure has a group leave its targets. Here nothing hangs, fails or is
canceled, and both groups keep moving on. The owner accepted that exception on being told that the
answers are "let go as soon as that rate is known". Here each group learns its rate every other
round, and they aren't.

**What it did.** It shows the right sets, but keeps every total. After 50,000 rounds, a rate of 5
still reuses the total from round 5.

| Rounds | Time | Peak memory |
|-|-|-|
| 25,000 | 32 s | 7 MB |
| 50,000, or under three hours at five ticks a second | 143 s | 13 MB |
| 100,000 | stopped at 400 s | 24 MB by then |
| 100,000 with the groups in step (no pause) | 0.4 s | 0.5 MB |

- Failures are kept too. Fail total(5) with "down" in round 5. After 1,000 rounds, a rate of 5 has
  the group list total as failed with "down", and nothing is requested.
- It needs no pause. I gave 20 groups total and a value of their own that needs tick, with a tick
  every 50 ms. Totals took 20 to 40 ms, and other replies 250 to 450 ms. A simulated hour took 77
  to 137 s. When totals were as slow as the rest it took 0.4 s, for a tenth as many totals.
- An unset input does it too, and the README doesn't name that either. Leave out the pause, and add
  to right an input, user, that's never set. 100,000 rounds took 331 s and 26 MB.

Rule 6 in NOTES.md, with the README's meaning of "could use", asks for these answers to be kept. So
it clashes with the promise about memory in more cases than the owner was asked about.

### Bug 2: setting many live inputs back to the values on show takes quadratic time

**Input.** There are 100,000 live inputs, each with a derived value, and one group has all of those.
Start with each input at 0, and answer every request. Set them all to 1 with `set_all`, and answer
nothing. Then `set` each back to 0, in the order declared.

**Right answer.** About as long as setting each to 2 instead, which takes 0.12 s in all. README.md
says that a call's time goes with the values that it affects, and that a group adds time for all of
its values when it moves on. Only the last of these calls moves the group, or returns any work.

**What it did.** The work and `is_current` were right, but it took 157 s. It only matters for large
groups: 20,000 inputs took 5.3 s, 10,000 took 1.3 s, and 1,000 took 5 ms.

### For the owner to decide

I tried the gaps that README.md and NOTES.md name. These behave as described, but could hurt a user.
- **Paused groups still add to the time for each change.** Take a list of 10,000 rows, each a group
  with its own value that needs one shared rate(tick), and all paused but the 20 in sight. Scrolling
  through it, one row for each tick, took 110 s, or 11 ms a row. With 1,000 rows it's 0.4 ms a row.
- **Pausing doesn't stop shared work.** If an unpaused group needs the same value, nothing is
  canceled, and the resumed group lists its failure with no new request. This is the open question
  in NOTES.md, and I agree with the answer there.
- **One hung request freezes a live group.** After 1,000 ticks it was still just pending, and
  `retry` did nothing. The program needs its own timeout. Pausing and resuming did free it.
- **An ordinary input that holds a NaN can starve a live group.** If it's passed to `set_all` again
  with each tick, every request is canceled each time.
- **Two limits that you've already accepted can show a wrong set as current.** The answer for 0.0 is
  shown for -0.0. With a NaN in the country's value, another graph's reply put France's map beside
  Peru.

## 2027-01-07, a second review, at 546cf0d

I found four more bugs, numbered on from those above, which are still open. One mixes a set, in a
narrow case. The others give right answers slowly, and only matter for large graphs.

I looked where the first review didn't: at users' own types, other builds, a request that's answered
twice, and single calls that are slow. I ran 10,000 random graphs of 120 calls each, with Ints and
then with optionals, tuples, Lists, Maps, recursive variants, a custom `equals` and NaN failures.
The work and the views always matched, and no snapshot that a reader kept ever changed. The first
300 gave the same results in JavaScript and Wasm. Times are from `stet build`, on a busy machine.

### Bug 3: one reply takes quadratic time if two groups share a value with many live inputs

**Input.** There are 20,000 live prices, total needs all of them, and chart needs total. The group
ticker has total, and page has total and chart. Start with each price at 0. Then for k = 1 to 30:
set every price to k with `set_all`, and answer the running total with its first price. In every
fifth round, also answer the chart that was running when the round began.

**Right answer.** About as long as it takes without ticker, since that adds just 24 replies.
README.md says that a call's time goes with the values that it affects and the size of their
arguments. It warns of a shared value with thousands of *derived* needs, which "each reply may check
again". These needs are inputs, and one reply costs far more than checking each of them once.

**What it did.** It showed the right sets and canceled nothing, but took 135 s for 36 replies.

| Prices | Page alone | With ticker | Slowest `reply`, with ticker |
|-|-|-|-|
| 1,000 | 0.006 s | 0.3 s | 0.018 s |
| 5,000 | 0.03 s | 8.5 s | 0.47 s |
| 20,000 | 0.15 s | 135 s | 7.9 s |

It's nearly as slow if a chart is answered in every round. With 5,000 prices, it took 1.3 s when 500
of them changed each round, and 0.017 s when one did.

### Bug 4: with a NaN, a second answer to one request can mix a set

**Input.** A value is a record of a price and a float. Country is ordinary, rate needs country,
total needs rate, and the group page has total. Start with France.
1. Answer rate(France) with (10, NaN), which starts total for that rate.
2. Set country to Peru, and then back to France.
3. Answer the request from step 1 again, with (20, NaN). A program that sends a slow request to a
   second server could do this.
4. Answer the total from step 1 with 1,000, which is 100 times its rate's price.

**Right answer.** Page doesn't show that total beside a rate of 20. SPEC.md says that a group's
values come from one set, and README.md says that with NaNs "a graph's own replies never mix it".
NOTES.md says that such an answer is only reused until its argument is worked out again. With 0.0
for the NaN, step 3 cancels that total and requests another.

**What it did.** Step 3 started nothing. Page then showed a rate of 20 beside the total for 10, and
was current.

It takes two different answers to one request, and README.md says that an answer should depend only
on its arguments. But NOTES.md allows for that ("the first answer for some arguments wins"), and so
does the model test, except with NaNs.

### Bug 5: one ordinary change takes quadratic time in the number of paused live groups

**Input.** Country is ordinary, tick is live, and rate needs both. There are 10,000 rows, each a
group with its own value that needs rate. Start with a country, and pause every row. Scroll through
them: for row k, set tick to k, resume the row, answer its two requests with k, and pause it. Then
set country ten times, each to a new value.

**Right answer.** Milliseconds. README.md says that an ordinary change visits only those of a paused
group's values that need that input directly, which here is rate. If tick is declared as ordinary,
the ten calls take 0.012 s.

**What it did.** They took 89 s, or 9 s each, with nothing to start, cancel or redraw. It was 8.6 s
for 3,000 rows, and 0.44 s for 1,000. The first review timed the scrolling, which is a few
milliseconds a call, but not a change of country after it.

### Bug 6: an ordinary change makes a paused group pay for the live changes that it only noted

**Input.** Tick is live and size is ordinary. One group has 100,000 values that need tick, and one
that needs size. Answer every request, and pause the group. Then for k = 1 to 5,000, set tick to k,
and size to k.

**Right answer.** About 0.03 s, since the ticks alone take 0.012 s, and the sizes alone 0.014 s.
README.md says that a paused group only notes a live change, "however large the group is", and that
an ordinary change visits the values that need that input. Here that's one value.

**What it did.** It took 83 s, or 17 ms a round. With 10,000 values it's 0.9 ms a round.

### For the owner to decide

I timed three gaps under "Speed" in README.md that the first review doesn't list. Each behaves as
described, but could hurt a user with a large graph.
- **Drawing at each redraw is quadratic in the size of a group.** The README's example and the demo
  both do it. Loading a group of 10,000 values took 1.6 s, against 0.005 s without the views, and
  30,000 took 16 s.
- **So is a shared value with many derived needs.** With 10,000 needs and one group two ticks behind
  the other, a set took 2.6 s. It took 0.024 s with the slow group paused.
- **A large value is compared for each value that needs it.** With a list of 100,000 lines that
  1,000 values need, changing the last line and answering those took 1.7 s.
