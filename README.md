# derived

This Stet package is for screens whose values come from slow outside requests. Choosing a country
may start requests for its regions, prices and map, which return at different times. The package
keeps showing all of France until all of Peru is ready, so that a reader never sees a mix.

You declare which values depend on which, and group those that must appear together. As the inputs
change, the graph tells you which requests to start and cancel. You make the requests, and hand back
the replies in any order. The graph itself never waits, and needs no permissions.

## A first program

Make a program with `stet new shop tool empty`. In its folder, run `stet add DIR acme/derived`,
where DIR is this package's folder. Put this in src/main.stet, and run it with
`stet run src/main.stet`.

```stet
import acme/derived { Graph, Plan, Work }

type Name = country | regions | prices | page

fn draw(graph: Graph<Name, Text>) {
  view = graph.view(:page)
  var line = "Nothing yet"
  if view.shown is some(shown) {
    line = "{shown.get(:country)}: {shown.get(:regions)}, {shown.get(:prices)}"
  }

  if not view.is_current { line.add(", waiting for {view.pending}") }
  Console.print(line)
}

// A real program stops each request in work.cancel, and sends each in work.start to a server.
fn carry_out(edit graph: Graph<Name, Text>, work: Work<Name, Text>) {
  if work.redraw.has(:page) { draw(graph) }
  for request in work.start {
    more_work = graph.reply(request, "{request.name} of {request.argument(:country)}")
    carry_out(edit graph, more_work)
  }
}

fn main() {
  var plan = Plan<Name>()
  plan.input(:country)
  plan.derive(:regions, [:country])
  plan.derive(:prices, [:country])
  plan.group(:page, [:regions, :prices])

  var (graph, work) = Graph<Name, Text>.start(plan, [(:country, "France")])
  carry_out(edit graph, work)
  work = graph.set(:country, "Peru")
  carry_out(edit graph, work)
}
```

France stays on the page until both of Peru's replies have come:

```text
Nothing yet, waiting for [regions, prices]
Nothing yet, waiting for [prices]
France: regions of France, prices of France
France: regions of France, prices of France, waiting for [regions, prices]
France: regions of France, prices of France, waiting for [prices]
Peru: regions of Peru, prices of Peru
```

demo/main.stet adds a task for each request, cancellation and a failure. Run it with
`stet build demo/main.stet -o tmp/demo && tmp/demo`. To change the package, start with AGENTS.md.

## The calls

In `Graph<Name, Value, Failure>`, a Name is any key, and a Value is anything with `==`. Use a
variant for values of several kinds. Failure is Text unless you give another type.

- `plan.input(name)` declares an **ordinary** input, which you set. `plan.live_input(name)` declares
  a **live** one, which may change faster than replies come.
- `plan.derive(name, needs)` declares a value that's requested. Its needs must be declared first.
- `plan.group(name, members)` declares values that appear together. Groups may overlap, and some
  group has to need each derived value.
- `Graph.start(plan, inputs)` returns a graph and its first work.
- `graph.set(name, value)` changes an input, and `graph.set_all(pairs)` changes several at once.
- `graph.reply(request, value)` hands back an answer, and `graph.reply_failed(request, why)` reports
  a failure.
- `graph.retry(group)` asks again for what has failed in a group.
- `graph.pause(group)` stops the work for a group, and `graph.resume(group)` has it catch up.
- `graph.view(group)` returns what a reader sees.

A wrong name fails with a `Problem`, and changes nothing.

Each call that changes the graph returns **Work**, which lists requests to `cancel`, requests to
`start` and groups to `redraw`. A request has an `id`, a `name` and `argument(need)`. The graph has
no timeouts, so **end each request that isn't canceled** with `reply` or `reply_failed`. If you
can't stop a canceled one, just let it reply. Only reply to the graph that made the request, since
every graph counts its ids from 1, and a copy goes on from where the original was.

A view's `shown` is the group's last complete set, if it has had one, and `is_current` says whether
that's for the newest inputs. `pending`, `failed` and `blocked` list what the next set lacks. A
value is blocked if it can't come until you retry a failure or set an input. `shown.get(name)` reads
a member, or anything that one depends on. Any other name panics, as it does in `request.argument`,
so both have a `has(name)`.

## Live inputs

Each group works toward a **target**, which is its inputs as they all stood at one moment. Usually
those are the newest, but a group that always waited for the newest tick of a clock might never
appear. So a waiting group keeps its target when only live inputs change. Once that set is complete
it's shown, and the group skips to the newest inputs. A slow group never holds back a fast one.

A group also takes the newest inputs at once if it was current, if an ordinary input changes, if its
inputs come back to those on show, or if its view would list a failure or an unset input. So carry
out the work from `reply_failed` too.

Since a group soon leaves a target that has failed, **draw its view's `setbacks` as well as
`failed`**, or a dead server will look like endless loading. Setbacks are the failures of the last
target that was left with any. They're emptied when the group completes a set, becomes current or is
retried, or when one of its ordinary inputs changes.

## Pausing

Pause a group that's out of sight, such as a hidden tab. It keeps showing the set that it had, but
gives up its target and its setbacks. Its requests are canceled, and its failures and unshown
answers are dropped, unless another group could use them. Until you resume it, nothing is requested
for it, it isn't redrawn, and retrying it does nothing. Its view says `is_paused`, is never current,
and lists nothing. Pauses aren't counted, so one resume ends them all.

When you switch tabs, **resume the new tab before you pause the old one.** The other order cancels
any request that they share, and then starts it again.

## What's reused

A target **could use** a request, or its answer or failure, if it needs that value and none of the
arguments is known to be different there. The graph keeps those, even a canceled request's answer,
along with what any group shows, paused or not. It lets go of everything else, and groups share all
that it keeps. So if prices depend on the currency, going from France to Spain requests the
currency, and then reuses the euro prices.

That's why **an answer should depend only on its arguments.** The graph never refreshes one by
itself. To fetch something afresh, give it an input that counts refreshes.

A target that lacks its currency could use the prices for any. An answer or a failure is **spare**
if no group shows it, and each target that could use it still lacks one of its arguments. **Each
value keeps the 32 spares whose replies came last,** and earlier ones are requested afresh if
they're wanted. They go at once, unless more than eight groups share the value. Then that may wait
for one call that affects the value for every eight groups.

This limit never cancels a request, so give your requests a timeout, or those that hang can build
up.

## Floats, Maps and large values

The graph only knows a value by its `==`. That isn't always what you want:
- A NaN doesn't equal itself, and nor does a value that holds one. Each time that it's set or worked
  out again, what depends on it is canceled and requested afresh. It can also let a reply to another
  graph's request mix a set.
- -0.0 equals 0.0, and Maps or Sets are equal whatever their order. So the answer for one can be
  shown beside the other.
- A large value is compared for each value that needs it. Changing a list of 100,000 lines that
  1,000 values need takes seconds.

If any of those matters, give your type an `equals` that compares a float's `bits()`, a Map's
entries in order, or a large value's version. `Place` in tests/floats.tests shows how.

## Speed

Graphs of 100,000 small values take a few microseconds for each request. A call's time goes with the
values that it affects, the size of their arguments, the requests and answers that are kept for
them, and the groups that depend on them. A group adds time for all that it depends on when it moves
on, when it's retried, paused or resumed, and when it's viewed while it's behind.

A group that depends on a live input has its own copy of its part of the plan, and works out its
values for itself. While it's paused, it only notes each change. For any other paused group, a
change still visits the values that need that input directly.

These are slow in a large graph:
- **Many unpaused groups at different targets are slow if they share a value.** With 1,000 groups,
  each at its own tick, answering their 2,000 requests takes about 5 s. With 2,000 groups, their
  4,000 take about 40 s. One change that moves them all is quadratic, and takes about half a second
  for 3,000.
- **Scrolling through a long list of live groups is quadratic.** Even a paused group adds to the
  time for each change to its inputs, and each reply for a value that it shares. Pausing and
  resuming 10,000 rows in turn, with a tick for each, takes several milliseconds a row.
- **Drawing at each redraw is quadratic in the size of a group,** and the examples here do that.
  Loading 10,000 values that way takes seconds, so draw a large group once a frame.
- **So is a value with thousands of derived needs,** if it's shared by groups with different
  targets, or has spares. Each reply may check all of those needs again, and with 10,000 a set takes
  seconds.

## What's proved

These hold for every plan and every order of calls. A paused group has no target, so what's said of
waiting and moving on is for groups that aren't paused.

- **A group never mixes sets.** Its inputs stood together at one moment, and each derived value that
  it shows was the reply to a request whose arguments equal the values beside it.
- **A group shows its last complete set until the next is ready,** and moves on in the very call
  that completes it. It waits only for its members and what they depend on. It's current exactly
  when its target lacks nothing, and then shows the newest inputs. It's in `redraw` whenever its
  view changes.
- **A late reply never replaces a newer result.** It changes nothing if no target could use it, and
  never replaces a value that a target knows. A group never goes back to a target that it has left,
  unless those are the newest inputs again.
- **A request is canceled only if no target could use it,** or its answer is already in hand. None
  is left running, and no failure is kept, once no target could use it.
- **Nobody waits for nothing.** Each value that a group lacks is listed as pending, failed or
  blocked, for the right reason. While any are pending, a request for one of them is running. The
  graph waits for just the requests that it told you to start, until they end or it cancels them.
  It takes the first answer, or the running request's failure, if a target could still use that. A
  retry clears the group's setbacks, and each failure that its target could use.
- **Nothing is requested needlessly.** Each request is for a value that some target lacks, and whose
  answer isn't on the way, in hand or on show. An answer stays in hand while a target could use it
  or a group shows it, unless it's a spare whose value still has 32 later ones.
- **Live inputs don't interrupt a waiting group.** It takes the newest inputs in the cases that are
  given under "Live inputs", and otherwise keeps its target when only live inputs change. A reply
  only makes it leave a target once it shows that set or the newest, or a request that the target
  could use has failed.
- **What a paused group shows never changes.** Only `pause` and `resume` change whether it's paused.
  Pausing starts nothing, and leaves the unpaused groups' sets, values and failures alone. Resuming
  makes the newest inputs the group's target. A repeat of either does nothing.
- **A plan keeps what you declare, and a graph keeps the inputs that you set.** A call is refused
  only for a wrong name, or for a value that no group needs, and then changes nothing.
- **Each call ends, and doesn't panic** before the 2^63rd request or call. That doesn't cover
  running out of memory, or giving a wrong name to `shown.get` or `request.argument`.

The proofs are checked for Int names and values, and for the demo's types in the calls that it
makes. `stet prove deps` runs them again in your project, but not for your types. They don't hold
for a value that isn't equal to itself, such as a NaN, and they set no limit on time or memory. They
stop at the graph, so it's up to your program to carry out the work, and to reply to the right
request. `stet add` still counts 70 unproved guards and 2 loops that may not end, since it doesn't
read the claims that rule those out.

## What's only tested

The tests run examples, compare random graphs of up to 35 values with a slow model, and measure
large graphs and long runs. They're the only check of these:
- A group whose requests are answered keeps moving on under live inputs, and becomes current once
  they stop. A resumed group catches up in the same way.
- Going back to the inputs on show, or resuming with them, makes a group current, with no request.
- Unwanted answers and earlier spares are let go, so memory and the time for a call don't grow with
  the number of changes, as long as you end your requests.
- A failure stays until it's retried, no target could use it, its answer comes or it's let go as a
  spare. If its group moves on to newer live inputs, it becomes a setback.
- Setting an input to an equal value does nothing.
- A group isn't redrawn while it stays paused, when another is paused or resumed, or by a live
  change that leaves its target alone.
- Resuming a group cancels nothing, and makes no other group give up its target.
- No request is listed twice in `cancel`, nor a group in `redraw`. A view's lists are in the order
  declared, and a refusal gives the right `Problem`.
- With NaNs, nothing panics, a group catches up once the inputs are left alone, and a graph's own
  replies never mix a set, however often a request is answered. A type that compares floats by their
  bits has none of their troubles.
