// Times calls that have little to do in a large graph. The limits leave room for a busy machine,
// and a call whose time is quadratic misses them by far.
import derived { Graph, Plan, Problem, Request, Work }
import random
import ./replies { answer_all }

fn expect_within(limit: Duration, took: Duration, title: Str) {
  Console.print("{title}: {took}")
  if took > limit {
    panic("{title} should take at most {limit}, and took {took}")
  }
}

// A run that's 32 times as large may take six times as long for each item. The small runs are
// timed on both sides of it, since the machine's load may change.
fn expect_linear(size: Int, title: Str, run: fn(Int) -> Duration fails Problem<Int>) {
  var small = 0s
  for _ in 0..16 { small += run(size / 32) }
  large = run(size)
  for _ in 0..16 { small += run(size / 32) }
  expect_within(small * 6 + 200ms, large, title)
}

fn numbers(count: Int, first: Int = 0) -> List<Int> { List.filled_by(count, at => first + at) }

// A total needs many live prices. The ticker has just that, and the page waits for a chart too.
fn shared_total() -> Duration {
  prices = numbers(20_000)
  (total, chart, ticker, page) = (-1, -2, 0, 1)
  var plan = Plan<Int>()
  for price in prices { plan.live_input(price) }
  plan.derive(total, prices)
  plan.derive(chart, [total])
  plan.group(ticker, [total])
  plan.group(page, [total, chart])

  began = Clock.monotonic()
  var (graph, work) = Graph<Int, Int>.start(plan, prices.map(price => (price, 0)))
  var running = work.start, started = running.size
  for round in 1..=30 {
    first_chart = running.first_where(request => request.name == chart)?.id
    for step in 0..if round % 5 == 0 { 3 } else { 2 } {
      work = if step == 0 {
        graph.set_all(prices.map(price => (price, round)))
      } else {
        at = running.find_where(each => if step == 1 {
          each.name == total
        } else {
          each.id == first_chart
        })

        request = running.remove(at else panic("that request should be running"))
        graph.reply(request, request.argument(if step == 1 { prices[0] } else { total }))
      }

      if not work.cancel.is_empty() { panic("nothing should be canceled") }
      running.extend(work.start)
      started += work.start.size
    }
  }

  if started != 37 { panic("37 requests should start") }
  Clock.monotonic() - began
}

// Five values, which each need all of some banks of inputs, in four groups that overlap. Every bank
// but the first is live.
fn random_plan(edit rng: random.Rng, banks: [List<Int>]) -> Plan<Int> {
  var plan = Plan<Int>()
  for at, bank in banks {
    for name in bank {
      if at == 0 { plan.input(name) } else { plan.live_input(name) }
    }
  }

  values = numbers(5, first: -5)
  for at, name in values {
    inputs = banks.filter(_ => rng.below(2) == 0).flat_map(bank => bank)
    plan.derive(name, inputs + values[..at].filter(_ => rng.below(3) == 0))
  }

  plan.group(0, values)
  for group in 1..4 { plan.group(group, values.filter(_ => rng.below(2) == 0)) }
  plan
}

// Takes a random graph through random calls. The seed alone decides those, whatever the width.
fn run_wide_graph(seed: Int, width: Int) {
  var rng = random.new(seed)
  banks = List.filled_by(3, at => numbers(width, first: at * width))
  plan = random_plan(edit rng, banks)
  var (graph, work) = Graph<Int, Int>.start(plan, numbers(3 * width).map(name => (name, 0)))
  var unanswered = List<Request<Int, Int>>()
  for _ in 0..80 {
    unanswered.extend(work.start)
    (step, value, group) = (rng.below(16), rng.below(3), rng.below(4))
    work = if step < 9 and not unanswered.is_empty() {
      request = unanswered.remove(rng.below(unanswered.size))
      if step == 0 { graph.reply_failed(request, "down") } else { graph.reply(request, value) }
    } else {
      match step {
        9 => graph.pause(group)
        10 | 11 => graph.resume(group)
        12 => graph.retry(group)
        else => graph.set_all(banks[rng.below(3)].map(name => (name, value)))
      }
    }
  }
}

fn wide_graphs(width: Int) -> Duration {
  began = Clock.monotonic()
  for seed in 0..8 { run_wide_graph(seed, width) }
  Clock.monotonic() - began
}

fn expect_no_work(work: Work<Int, Int>) {
  if work.start.size + work.cancel.size + work.redraw.size > 0 { panic("there should be no work") }
}

// Each row was paused at a different tick. Only the changes of country are timed.
fn paused_rows(count: Int) -> Duration {
  rows = numbers(count)
  (country, tick, rate) = (-1, -2, -3)
  var plan = Plan<Int>()
  plan.input(country)
  plan.live_input(tick)
  plan.derive(rate, [country, tick])
  for row in rows {
    plan.derive(row, [rate])
    plan.group(row, [row])
  }

  var (graph, _) = Graph<Int, Int>.start(plan, [(country, 0)])
  for row in rows { _ = graph.pause(row) }
  for row in rows {
    _ = graph.set(tick, row)
    work = graph.resume(row)
    if answer_all(edit graph, work.start, row) != 2 { panic("each row should make two requests") }
    _ = graph.pause(row)
  }

  began = Clock.monotonic()
  for choice in 1..=10 { expect_no_work(graph.set(country, choice)) }
  Clock.monotonic() - began
}

// Each group has the same values, and was paused at a different moment. Some of the inputs that the
// values need are live. Then any inputs change, which is all that's timed.
fn changes_while_paused(seed: Int, groups: Int, values: Int, changes: Int) -> Duration {
  var rng = random.new(seed), plan = Plan<Int>()
  inputs = numbers(4, first: -4)
  for at, name in inputs {
    if at < 2 { plan.live_input(name) } else { plan.input(name) }
  }

  for name in 0..values {
    plan.derive(name, inputs.filter(input => input == inputs[0] or rng.below(2) == 0))
  }

  for group in 0..groups { plan.group(group, numbers(values)) }
  var (graph, _) = Graph<Int, Int>.start(plan, inputs.map(name => (name, 0)))
  for group in 0..groups { _ = graph.pause(group) }
  for group in 0..groups {
    _ = graph.set(inputs[rng.below(4)], group)
    work = graph.resume(group)
    _ = answer_all(edit graph, work.start, group)
    _ = graph.pause(group)
  }

  began = Clock.monotonic()
  for _ in 0..changes {
    expect_no_work(graph.set(inputs[rng.below(4)], rng.below(100)))
  }

  Clock.monotonic() - began
}

// One group, with a value for each of these live inputs. It shows the set for which they're all 0.
fn loaded_group(inputs: [Int]) -> Graph<Int, Int> {
  var plan = Plan<Int>()
  for name in inputs {
    plan.live_input(name)
    plan.derive(inputs.size + name, [name])
  }

  plan.group(0, inputs.map(name => inputs.size + name))
  var (graph, work) = Graph<Int, Int>.start(plan, inputs.map(name => (name, 0)))
  _ = answer_all(edit graph, work.start, 0)
  graph
}

fn inputs_put_back() -> Duration {
  inputs = numbers(100_000)
  began = Clock.monotonic()
  var graph = loaded_group(inputs)
  _ = graph.set_all(inputs.map(name => (name, 1)))
  last = inputs.size - 1
  for name in inputs[..last] { expect_no_work(graph.set(name, 0)) }
  work = graph.set(inputs[last], 0)
  if work.cancel.size != inputs.size or not work.start.is_empty() or not graph.view(0).is_current {
    panic("the last call should cancel every request, and make the group current")
  }

  Clock.monotonic() - began
}

fn set_each(take graph: Graph<Int, Int>, inputs: [Int], value: Int) -> Duration {
  began = Clock.monotonic()
  for name in inputs { _ = graph.set(name, value) }
  Clock.monotonic() - began
}

// A group shows 0 for each input, and waits for a target in which some of them are 1. Setting them
// all to either should take no longer than a new value does, in whatever order.
fn check_passes_over_inputs() {
  inputs = numbers(40_000)
  var rng = random.new(0), shuffled = copy inputs
  rng.shuffle(edit shuffled)
  orders = [inputs, inputs.reversed(), shuffled]
  for changed in [inputs[..], inputs[..inputs.size / 2], shuffled[..inputs.size / 2]] {
    var graph = loaded_group(inputs)
    _ = graph.set_all(changed.map(name => (name, 1)))
    for order in orders {
      limit = set_each(copy graph, order, 2) * 5 + 1s
      for value in 0..=1 {
        expect_within(
          limit,
          set_each(copy graph, order, value),
          "setting each live input to {value}",
        )
      }
    }
  }
}

// Scrolling through a long list is slow, so only slow/rows.sh asks for the full number of rows.
fn main() {
  rows = Env.args().first()?.to_int() else 3_000
  expect_within(15s, shared_total(), "two groups that share a total of 20,000 prices")
  expect_linear(3_200, "random graphs whose values have thousands of needs", wide_graphs)
  expect_within(1s, paused_rows(rows), "ten changes of country for {rows} paused rows")
  for seed in 0..3 {
    expect_linear(1_280, "a few changes for many paused groups", size => {
      changes_while_paused(seed, groups: size, values: 2, changes: 40)
    })

    expect_linear(6_400, "many changes for a large paused group", size => {
      changes_while_paused(seed, groups: 1, values: size, changes: size)
    })
  }

  expect_within(15s, inputs_put_back(), "100,000 live inputs that are put back one at a time")
  check_passes_over_inputs()
}
