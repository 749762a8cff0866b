// Two groups share a total, which needs a rate, which needs a live tick. While either lacks its
// rate it could use any total, so those that the other has passed through are spare.
import derived { Graph, Plan }
import ./feed { Feed, Name, first_inputs, label, total_plan }

// Left is waiting for rate 0, and right for rate 1.
fn a_tick_apart(plan: Plan<Name>, inputs: [(Name, Text)] = [(:tick, "0")]) -> Feed {
  var feed = Feed(plan, inputs)
  _ = feed.pause(:right)
  _ = feed.set(:tick, "1")
  expect feed.resume(:right) == "+rate 1"
  feed
}

// In each round, the group that's behind completes a set and takes the newest tick.
fn play(edit feed: Feed, rounds: Int, failing: Int? = none) {
  for round in 0..rounds {
    expect feed.set(:tick, "{round + 2}") == ""
    expect feed.reply("rate {round}", "{round}") == "+total {round}"
    work = if round == failing {
      feed.reply_failed("total {round}", "down")
    } else {
      feed.reply("total {round}", "{round}")
    }

    expect work == "+rate {round + 2}"
  }
}

test "the last 32 spares are reused, and an earlier answer or failure is requested afresh" {
  var feed = a_tick_apart(total_plan())
  play(edit feed, 1_000, failing: if each(false, true) { 5 } else { none })
  expect feed.reply("rate 1000", "966") == "" and feed.shown(:left) == "1000, 966, 966"
  expect feed.reply("rate 1001", "5") == "+total 5"
  for group in [Name.left, :right] {
    view = feed.graph.view(group)
    expect view.pending == [:total] and view.failed.is_empty() and view.setbacks.is_empty()
  }
}

test "a failure among the last 32 spares isn't requested again" {
  var feed = a_tick_apart(total_plan())
  play(edit feed, 100, failing: 66)
  expect feed.reply("rate 101", "66") == ""
  expect feed.graph.view(:right).failed == [(:total, "down")]
}

test "an answer whose arguments a target knows is kept, however old" {
  var plan = total_plan()
  plan.derive(:map, [])
  plan.group(:page, [:total, :map])
  var feed = a_tick_apart(plan)
  play(edit feed, 1_000)
  expect feed.reply("map ", "world") == ""
  expect feed.shown(:page) == "0, world, 0, 0"
}

test "an answer that a paused group shows is kept, however old" {
  var plan = total_plan()
  plan.group(:page, [:total])
  var feed = a_tick_apart(plan)
  play(edit feed, 1)
  _ = feed.pause(:page)
  for tick in 2..100 { go_on_alone(edit feed, tick) }
  expect feed.reply("rate 1", "0") == "" and feed.shown(:right) == "1, 0, 0"
}

// The group that has this tick completes its set, and takes the next.
fn go_on_alone(edit feed: Feed, tick: Int) {
  expect feed.set(:tick, "{tick + 1}") == ""
  expect feed.reply("rate {tick}", "{tick}") == "+total {tick}"
  expect feed.reply("total {tick}", "{tick}") == "+rate {tick + 1}"
}

test "a request that hangs doesn't keep every total" {
  var feed = a_tick_apart(total_plan())
  for tick in 1..=1_000 { go_on_alone(edit feed, tick) }
  expect feed.reply("rate 0", "5") == "+total 5" and feed.graph.view(:left).pending == [:total]
}

test "a running request is never let go, and its answer counts from when it comes" {
  var feed = a_tick_apart(total_plan())
  expect feed.reply("rate 1", "1") == "+total 1" and feed.pause(:right) == ""
  _ = feed.set(:tick, "2")
  _ = feed.resume(:right)
  for tick in 2..100 { go_on_alone(edit feed, tick) }
  expect feed.reply("total 1", "late") == ""
  for tick in 100..120 { go_on_alone(edit feed, tick) }
  expect feed.reply("rate 0", "1") == "" and feed.shown(:left) == "0, 1, late"
}

test "a failure that a group lists is kept, however many late answers follow it" {
  var feed = a_tick_apart(total_plan())
  for tick in 1..100 { go_on_alone(edit feed, tick) }
  _ = feed.reply("rate 100", "100")
  _ = feed.reply_failed("total 100", "down")
  for tick in 1..100 { expect feed.reply("total {tick}", "again") == "" }
  expect feed.reply("rate 0", "100") == ""
  expect feed.graph.view(:left).failed == [(:total, "down")]
}

test "answers that many groups stop showing are let go, though no other comes" {
  (tick, rate, total, hung, rows) = (0, 1, 2, -1, 200)
  var plan = Plan<Int>()
  plan.live_input(tick)
  plan.derive(rate, [tick])
  plan.derive(total, [rate])
  for group in hung..rows { plan.group(group, [total]) }
  var (graph, first) = Graph<Int, Int>.start(plan, [(tick, -1)])
  for row in 0..rows { _ = graph.pause(row) }
  for row in 0..rows {
    _ = graph.set(tick, row)
    var work = graph.resume(row)
    for _ in 0..2 { work = graph.reply(work.start[0], row) }
    _ = graph.pause(row)
  }

  for row in 0..rows { expect graph.resume(row).start.is_empty() }
  (earlier, requests) = each((rows - 33, 0), (rows - 65, 1), (0, 1))
  expect graph.reply(first.start[0], earlier).start.size == requests
}

test "being shown doesn't make a spare newer" {
  var feed = a_tick_apart(total_plan())
  play(edit feed, 100)
  _ = feed.set(:tick, "102")
  expect feed.reply("rate 100", "66") == "+rate 102" and feed.shown(:left) == "100, 66, 66"
  go_on_alone(edit feed, 102)
  if each(true, false) {
    expect feed.reply("rate 101", "66") == "+total 66"
  } else {
    // Right then takes tick 103, whose rate left has asked for already.
    expect feed.reply("rate 101", "67") == "" and feed.shown(:right) == "101, 67, 67"
  }
}

test "an answer that a target gives up becomes a spare, and goes if it's the earliest of 33" {
  var plan = total_plan()
  plan.input(:country)
  plan.derive(:map, [:country])
  plan.group(:page, [:total, :map])
  var feed = a_tick_apart(plan, first_inputs)
  play(edit feed, 100)
  expect feed.set(:country, "PE") == "-map FR, +map PE"
  expect feed.reply("rate 100", "0") == "+total 0" and feed.graph.view(:left).pending == [:total]
}

test "requests that are never ended run on until no target could use them" {
  var feed = a_tick_apart(total_plan())
  for tick in 1..=50 {
    expect feed.reply("rate {tick}", "{tick}") == "+total {tick}"
    expect feed.pause(:right) == "" and feed.set(:tick, "{tick + 1}") == ""
    expect feed.resume(:right) == "+rate {tick + 1}"
  }

  expect feed.reply("rate 0", "5") == ""
  work = feed.graph.reply(feed.request("rate 51"), "6")
  others = List.filled_by(50, at => at + 1).filter(rate => rate != 5 and rate != 6)
  expect work.start.is_empty()
  expect work.cancel.map(label).sorted() == others.map(rate => "total {rate}").sorted()
}
