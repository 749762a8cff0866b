# derived

A Stet package for values that come from slow outside requests. You declare which values depend on
which, and group those that must appear together. As the inputs change, the graph tells you which
requests to start and cancel. Each group keeps showing its last complete set until all of the next
is ready.

The graph never waits and needs no permissions. You make the requests, and hand back the replies in
any order.

## Start here

Add it to a program with `stet add DIR acme/derived`, where DIR is this folder.

```stet
import acme/derived { Graph, Plan }

type Name = country | regions | prices | page

fn draw(graph: Graph<Name, Text>) {
  view = graph.view(:page)
  if view.shown is some(shown) {
    Console.print("{shown.get(:country)}: {shown.get(:regions)}, {shown.get(:prices)}")
  }

  if not view.is_current { Console.print("  waiting for {view.pending}") }
}

fn main() {
  var plan = Plan<Name>()
  plan.input(:country)
  plan.derive(:regions, [:country])
  plan.derive(:prices, [:country])
  plan.group(:page, [:regions, :prices])

  var (graph, work) = Graph<Name, Text>.start(plan, [(:country, "France")])
  for next_country in ["Peru", "Spain"] {
    // A real program sends these off, and stops those in work.cancel. It does the same with the
    // work that each reply returns, which has no requests here.
    for request in work.start {
      answer = "{request.name} of {request.argument(:country)}"
      for _ in graph.reply(request, answer).redraw { draw(graph) }
    }

    work = graph.set(:country, next_country)
  }
}
```
```text
  waiting for [prices]
France: regions of France, prices of France
France: regions of France, prices of France
  waiting for [prices]
Peru: regions of Peru, prices of Peru
```

demo/main.stet is a whole program, with a task for each request, cancellation and a failure. Build
and run it with `stet build demo/main.stet -o tmp/demo && tmp/demo`.

## The calls

In `Graph<Name, Value, Failure>`, a Name is any key, and a Value is anything with `==`. Use a
variant for values of several kinds. Failure is Text unless you give another type.

| Call | What it does |
|-|-|
| `plan.input(name)` | Declares a value that you set. |
| `plan.derive(name, needs)` | Declares a value that's requested. Its needs must be declared first, so there are no cycles. |
| `plan.group(name, members)` | Declares values that appear together. Groups may overlap, and each moves on by itself. |
| `Graph.start(plan, inputs)` | Returns a graph and its first work. Some group has to need each derived value, even a group of one. |
| `graph.set(name, value)` | Changes an input. `set_all(pairs)` changes several at once. |
| `graph.reply(request, value)` | Hands back an answer. |
| `graph.reply_failed(request, why)` | Reports a failure. The group keeps what it was showing. |
| `graph.retry(group)` | Asks again for what has failed in a group. |
| `graph.view(group)` | Returns what a reader sees. |

A wrong name fails with a `Problem`, and changes nothing.

Each call that changes the graph returns **Work**: requests to `cancel`, requests to `start`, and
groups to `redraw`. A **Request** has an `id`, a `name` and `argument(need)`. End each one that
isn't canceled with `reply` or `reply_failed`, since the graph has no timeouts. If you can't stop a
canceled request, just let it reply.

A **View** has:
- `shown`, the last complete set, or none before the first. `shown.get(name)` reads a member, or
  anything that a member depends on, such as the input that it's for. Any other name panics, as it
  does in `request.argument`, and both have a `has(name)`.
- `is_current`, which says whether that's the set for the newest inputs.
- `pending`, `failed` and `blocked`, which list what the next set lacks. A value is blocked if it
  can't come until you retry a failure or set an input.

## What's reused

A value isn't requested if an answer for equal arguments is on the way, in hand, or shown by some
group. Say that prices depend on the currency, which depends on the country:
- From France to Spain, only the currency is requested, since it's euros again. If the prices were
  still on their way, that request runs on until the currency is known.
- Going back to the country that's on show is instant.
- A canceled request's answer is used if its arguments are wanted again.

So an answer should depend only on its arguments. To fetch something afresh, give it an input that
counts refreshes. Other answers are let go, so memory doesn't grow with the number of changes.

A call's time goes with the values that it affects. A group adds time for all that it depends on
when it moves on, and when it's viewed while it's behind. Graphs of 100,000 values take a few
microseconds for each request (test/scale.stet).

## What's proved

- Each value that a group shows is the answer to a request for the very values beside it. So they
  all come from one set of inputs.
- A call leaves a group showing what it did, or else moves it to a complete set of the newest
  values.
- A reply or a failure changes nothing if one of its arguments is known to be out of date. No reply
  replaces a value that's known for the newest inputs.
- A request is canceled only if one of its arguments is known to be out of date, or its answer is
  already in hand.
- After each call, a value whose needs are all known is either known too, or is recorded as
  requested or failed.

The proofs are checked for Int names and values, and for the demo's types. They don't cover a value
that isn't equal to itself, such as a NaN, which has one test. They don't rule out a panic.

These are only tested, mostly by running random graphs beside a slow model: that a group moves on as
soon as it can, that `start`, `cancel` and `redraw` leave nothing out, that nothing is requested
needlessly, retries, and a view's `is_current` and three lists.
