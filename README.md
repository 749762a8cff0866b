# derived

A Stet package for values that come from slow outside requests. You declare which values depend on
which, and group those that must appear together. As the inputs change, the graph tells you which
requests to start and cancel. Each group keeps showing its last complete set until all of the next
is ready.

The graph never waits and needs no permissions. You make the requests, and hand back the replies in
any order.

## Start here

Add it to a program with `stet add DIR acme/derived`, where DIR is this folder.

```stet
import acme/derived { Graph, Plan }

type Name = country | regions | prices | page

fn draw(graph: Graph<Name, Text>) {
  view = graph.view(:page)
  if view.shown is some(shown) {
    Console.print("{shown.get(:country)}: {shown.get(:regions)}, {shown.get(:prices)}")
  }

  if not view.is_current { Console.print("  waiting for {view.pending}") }
}

fn main() {
  var plan = Plan<Name>()
  plan.input(:country)
  plan.derive(:regions, [:country])
  plan.derive(:prices, [:country])
  plan.group(:page, [:regions, :prices])

  var (graph, work) = Graph<Name, Text>.start(plan, [(:country, "France")])
  for next_country in ["Peru", "Spain"] {
    // A real program sends these off, and stops those in work.cancel. It does the same with the
    // work that each reply returns, which has no requests here.
    for request in work.start {
      answer = "{request.name} of {request.argument(:country)}"
      for _ in graph.reply(request, answer).redraw { draw(graph) }
    }

    work = graph.set(:country, next_country)
  }
}
```
```text
  waiting for [prices]
France: regions of France, prices of France
France: regions of France, prices of France
  waiting for [prices]
Peru: regions of Peru, prices of Peru
```

demo/main.stet is a whole program, with a task for each request, cancellation and a failure. Build
and run it with `stet build demo/main.stet -o tmp/demo && tmp/demo`.

## The calls

In `Graph<Name, Value, Failure>`, a Name is any key, and a Value is anything with `==`. Use a
variant for values of several kinds. Failure is Text unless you give another type.

| Call | What it does |
|-|-|
| `plan.input(name)` | Declares a value that you set. |
| `plan.live_input(name)` | Declares one that may change faster than replies come. See "Live inputs". |
| `plan.derive(name, needs)` | Declares a value that's requested. Its needs must be declared first, so there are no cycles. |
| `plan.group(name, members)` | Declares values that appear together. Groups may overlap, and each moves on by itself. |
| `Graph.start(plan, inputs)` | Returns a graph and its first work. Some group has to need each derived value, even a group of one. |
| `graph.set(name, value)` | Changes an input. `set_all(pairs)` changes several at once. |
| `graph.reply(request, value)` | Hands back an answer. |
| `graph.reply_failed(request, why)` | Reports a failure. The group keeps what it was showing. |
| `graph.retry(group)` | Asks again for what has failed in a group, and empties its setbacks. |
| `graph.pause(group)` | Stops work for a group, which keeps showing what it did. See "Pausing". |
| `graph.resume(group)` | Has a paused group catch up with the newest inputs. |
| `graph.view(group)` | Returns what a reader sees. |

A wrong name fails with a `Problem`, and changes nothing.

Each call that changes the graph returns **Work**: requests to `cancel`, requests to `start`, and
groups to `redraw`. A **Request** has an `id`, a `name` and `argument(need)`. End each one that
isn't canceled with `reply` or `reply_failed`, since the graph has no timeouts. If you can't stop a
canceled request, just let it reply. Only reply to the graph that made the request, since every
graph counts its ids from 1, and a copy goes on from where the original was.

A **View** has:
- `shown`, the last complete set, or none before the first. `shown.get(name)` reads a member, or
  anything that a member depends on, such as the input that it's for. Any other name panics, as it
  does in `request.argument`, and both have a `has(name)`.
- `is_current`, which says whether that's the set for the newest inputs.
- `pending`, `failed` and `blocked`, which list what the next set lacks. A value is blocked if it
  can't come until you retry a failure or set an input.
- `setbacks`, which is always empty unless the group depends on a live input.
- `is_paused`. A paused group is never current, and those four lists are empty.

## Live inputs

A group that waited for the newest tick of a clock or a price feed might never appear. Declare such
an input with `live_input`, and the group shows consistent sets that are a moment old. You set and
read it like any other. The other inputs are **ordinary**.

Each group works toward its own **target**: its inputs, as they all stood at one moment. A group
that's waiting keeps its target when only live inputs change, and isn't redrawn. Once that set is
complete it's shown, and in the same call the group takes the newest inputs, skipping any in
between. A group also takes all of the newest inputs at once when:
- it's current, and one of its inputs changes;
- one of its ordinary inputs changes, so choosing Peru never waits for France;
- its inputs come back to those that it shows, which makes it current with no request;
- its view would list a failure or an unset input. So carry out the work from `reply_failed` too.

A slow group never holds back a fast one. Nothing is requested for inputs that are no group's
target, and targets that need a value for equal arguments share one request, and its answer or
failure.

A view's `pending`, `failed` and `blocked` describe the target. A group soon leaves a target that
has failed, so **draw `setbacks` as well as `failed`**, or a dead server will look like endless
loading. It has the names and reasons from the last target that was left with failures, in the order
declared. It's emptied when the group completes a set, becomes current or is retried, or when one of
its ordinary inputs changes.

## Pausing

Pause any group that's out of sight, such as a hidden tab. It gives up its target, so its requests
are canceled, and its failures, its setbacks and the answers that it doesn't show are dropped. It
keeps showing the set that it had, if any. Until you resume it, nothing is requested for it, it
isn't redrawn, and retrying it does nothing.

Other groups carry on. If one shares a value with the paused group, it keeps each request, answer
and failure that its own target could use, and goes on asking for that value.

A group that's resumed takes the newest inputs as its target. If it already shows those, it's
current at once, with no request. Both calls redraw the group. Pausing a paused group, or resuming
one that isn't paused, does nothing. Pauses aren't counted, so one resume ends them all.

When you switch tabs, **resume the new tab before you pause the old one.** The other order cancels
any request that they share, and then starts it again.

## What's reused

A value isn't requested if an answer for equal arguments is on the way, in hand, or shown by some
group. Say that prices depend on the currency, which depends on the country:
- From France to Spain, only the currency is requested, since it's euros again. If the prices were
  still on their way, that request runs on until the currency is known.
- Going back to the country that's on show is instant.
- A canceled request's answer is kept if some group's target could use it, which means that none of
  its arguments is known to be different there. So it's used if they're wanted again, even if it
  comes before the currency does.

So an answer should depend only on its arguments. To fetch something afresh, give it an input that
counts refreshes. A set that's on show needs no request, so the graph never refreshes one by itself.

Other answers are let go, so memory and the time for a call don't grow with the number of changes.

That takes one limit, since a target that lacks its currency could use the prices for any. An answer
or a failure is **spare** if no group shows it, and each target that could use it still lacks one of
its arguments. **Each value keeps the 32 of its spares that came last.** Earlier ones are let go,
and are requested afresh if they're wanted. That's done at once, unless more than eight groups share
the value. Then it may wait for one call that affects the value for every eight groups.

The limit never cancels a request. One that a target could use stays running until you end it, so
give your requests a timeout, or those that hang can build up.

## Floats, Maps and large values

The graph only knows a value by its `==`. That isn't always what you want:
- A NaN doesn't equal itself, and nor does a value that holds one. Each time that it's set or worked
  out again, what depends on it is canceled and requested afresh.
- -0.0 equals 0.0, and Maps or Sets are equal whatever their order. So the answer for one can be
  shown beside the other.
- A large value is compared again for each value that needs it.

If any of those matters, give your type an `equals` that compares a float's `bits()`, a Map's
entries in order, or a large value's version:

```stet
type Place { country: Text, zoom: F64 }

Place is Equal {
  fn equals(self, other: Self) -> Bool {
    @country == other.country and @zoom.bits() == other.zoom.bits()
  }
}
```

## Speed

Apart from the slow cases below, a call's time goes with the values that it affects, the size of
their arguments, and the groups that depend on them. A group adds time for all that it depends on
when it moves on, when it's retried, paused or resumed, and when it's viewed while it's behind. A
question is compared with the others that are kept for the same name. Graphs of 100,000 small values
take a few microseconds for each request (test/scale.stet).

A paused group that depends on a live input only notes a change, however large the group is. For any
other paused group, a change still visits those of its values that need that input directly.

Groups that depend on no live input work out their values together. Each of the others does that for
itself, and has its own copy of the part of the plan that it covers.

These are slow in a large graph:
- **Scrolling through a long list of live groups is quadratic.** Even a paused group adds to the
  time for each change to its inputs, and each reply for a value that it shares. Pausing and
  resuming 10,000 rows in turn, with a tick for each, takes several milliseconds a row.
- **So is one change that moves thousands of groups from different targets,** if they share a value
  and aren't paused. It takes about half a second for 3,000.
- **Drawing at each redraw is quadratic in the size of a group,** and the examples here do that.
  Loading 10,000 values that way takes seconds, so draw a large group once a frame.
- **So is a value with thousands of derived needs,** if it's shared by groups with different
  targets, or has spares. Each reply may check all of those needs again, and with 10,000 a set takes
  seconds.
- **A large value is compared for each value that needs it.** Changing a list of 100,000 lines that
  1,000 values need takes seconds, unless its `equals` compares a version.

## What's proved

The numbers are those of the rules in NOTES.md. A group's target is the inputs that it's working
toward. A target **could use** a request, or its answer or failure, if it needs that value and none
of the arguments is known to be different there. A paused group has no target, so what's said here
of a group's target, its lists and its moving on is for groups that aren't paused.

1. A group never mixes sets. Each derived value that it shows was given to `reply`, with a request
   whose arguments equal the values beside it. Its inputs are those of one target, and a target only
   changes by taking all of the newest inputs at once.
2. A group shows its last complete set until the next is ready:
   - It only moves to a complete set, for the target that it had or for the newest inputs, and it
     does so in the very call that completes that set.
   - It waits only for its members and what they depend on.
   - `is_current` is true exactly when its target lacks nothing. It then shows the newest inputs.
   - It's in `redraw` whenever its view changes.
3. A late reply never replaces a newer result. A reply or a failure changes nothing if no target
   could use it. While a group keeps its target, no reply replaces a value that's known for it. A
   group never goes back to a target that it has left, unless those are the newest inputs again.
4. A request is canceled only if no target could use it, or its answer is already in hand. None is
   left running once no target could use it.
5. Nobody waits for nothing:
   - A request is running only if it was in `work.start`. The graph stops waiting for one only if
     it's in `work.cancel`, or there's a reply or a failure with its id and arguments.
   - Each value that a group lacks is in one of its view's three lists, for the reason that the list
     gives. While anything is pending, a request for one of those values is running.
   - The first answer that a target could use is kept. If a target lacks just that value, it's known
     by the end of that call, unless the group has moved on.
   - The running request's failure is recorded if a target could still use it after that call. If
     the group moves on to newer live inputs, the failure becomes a setback, but that's only tested.
   - `retry` clears each failure that the group's target could use, and its setbacks.
6. Each request is for a value that some target lacks, and nothing is requested while an answer for
   equal arguments is on the way, in hand or on show. An answer stays in hand while a target could
   use it or a group shows it. The only exception is a spare whose value still has 32 spares that
   came later.
7. That a group keeps up with live inputs is only tested. These steps toward it are proved:
   - A group that depends on a live input has a target to itself.
   - One that's waiting keeps its target when only live inputs change, unless they come back to
     those on show. An ordinary change makes it take the newest inputs, and empties its setbacks.
   - A reply only makes it leave a target if it then shows that set or the newest, or if a request
     that the target could use has failed.
   - It takes the newest inputs as soon as its target is complete, has a failure or lacks an input,
     or the newest are those on show.
8. Any call that leaves a group paused, including `pause`, leaves it showing what it did. Its view
   says that it's paused, isn't current, and lists nothing.
9. That a resumed group catches up is only tested. It's proved that `resume` makes the newest inputs
   its target, with no setbacks, and that rules 2 and 5 then hold for it.
10. That memory and time stay level is only tested.
11. An answer that a group shows, or whose arguments are all known for a target that needs it, is
    never let go or requested again.

Beside those:
- Groups start unpaused. Only `pause` and `resume` change that, for just the group that's named, and
  they redraw it. A repeat of either does nothing, and nor does retrying a paused group.
- No request is running, and no failure is kept, for a value that only paused groups need.
- Pausing starts nothing. Each unpaused group keeps its set, its known values and its failures.
- After `start`, `set` or `set_all`, the newest value of each input that was given is equal to
  that. No call changes any other.
- A plan keeps what you declare. A call is refused only for a wrong name, or for a value that no
  group needs, and then changes nothing.
- Each call on a plan or a graph ends, and doesn't panic before the 2^63rd request or call. Nor
  does `shown.get` for a member or something that one depends on, or `request.argument` for a need.
  Any other name is checked at run time, and panics. Running out of memory isn't covered.

`stet add` still counts 66 unproved guards and 2 loops that may not end, since it doesn't read the
claims that rule those out. `stet prove deps` runs the package's proofs again in your project.

The proofs are checked for Int names and values, and for the demo's types in the calls it makes,
but not for yours, even by `stet prove deps`. They don't hold for a value that isn't equal to
itself, such as a NaN, and they set no limit on time or memory. They stop at the graph, so it's up
to your program to carry out the work, and to reply to the right request.

## What's only tested

Random graphs of up to 35 values run beside a slow model (tests/model.tests), with and without live
inputs and pauses, and the other files in tests/ have examples. They cover the rules above, and are
the only check of these:
- A group keeps moving on under live inputs, and becomes current once they stop.
- A resumed group becomes current once its requests are answered.
- Going back to the inputs on show, or resuming with them, makes a group current, with no request.
- A group isn't redrawn while it stays paused. Pausing or resuming one redraws no other.
- Resuming a group cancels nothing, and makes no other group give up its target.
- A group that leaves a failed target for newer live inputs lists those failures as setbacks, until
  they're replaced or emptied.
- A failure stays until it's retried, no target could use it, its answer comes or it's let go as a
  spare.
- Setting an input to an equal value does nothing, and a live change that leaves a group's target
  alone doesn't redraw it.
- An answer is let go once it's neither shown nor wanted, and so are the spares before the last 32.
  So a graph stops growing.
- No request is listed twice in `cancel`, nor a group in `redraw`, and a view's lists are in the
  order declared.
- Which `Problem` a refusal gives.
- With NaNs, nothing panics, a group catches up once the inputs are left alone, and a graph's own
  replies never mix it, however often a request is answered. Another graph's can, as NOTES.md says.
- A type that compares floats by their bits has none of their troubles (tests/floats.tests).

test/scale.stet runs graphs of 100,000 values, and test/stalls.stet times calls that have little to
do in a large graph. slow/rows.sh runs that with a longer list, and isn't part of the gate.
test/long_runs.stet plays 100,000 ticks in 1 MB, and test/user.sh releases a program that adds the
package.
