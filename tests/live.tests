// A page with prices that depend on a live tick.
import derived { Graph, Plan, Request }
import random
import ./feed { Feed, Name, first_inputs, label, loaded, page_plan, with_ticker }

test "a waiting group finishes its set, and then skips to the newest tick" {
  var feed = Feed(page_plan())
  expect feed.requests.map(label) == ["map FR", "prices FR 0"]
  for tick in ["1", "2"] {
    expect feed.set(:tick, tick) == "" and feed.redrawn.is_empty()
  }

  expect feed.answer("map FR") == ""
  expect feed.answer("prices FR 0") == "+prices FR 2" and feed.redrawn == [:page]
  expect feed.shown(:page) == "FR, 0, map FR, prices FR 0"
  expect not feed.is_current(:page) and feed.graph.view(:page).pending == [:prices]
  expect feed.answer("prices FR 2") == ""
  expect feed.shown(:page) == "FR, 2, map FR, prices FR 2" and feed.is_current(:page)
  expect feed.requests.size == 3
}

test "choosing Peru doesn't wait for France" {
  var feed = loaded(page_plan())
  expect feed.set(:tick, "1") == "+prices FR 1" and feed.set(:tick, "2") == ""
  expect feed.set(:country, "PE") == "-prices FR 1, +map PE, +prices PE 2"
  expect feed.shown(:page) == "FR, 0, map FR, prices FR 0"
}

test "coming back to the tick on show makes the group current" {
  var feed = loaded(page_plan())
  _ = feed.set(:tick, "1")
  expect feed.set(:tick, "0") == "-prices FR 1"
  expect feed.is_current(:page) and feed.redrawn == [:page]
}

test "a canceled request's answer for the newest tick is let go if the target has another" {
  var feed = loaded(page_plan())
  expect feed.set(:tick, "1") == "+prices FR 1" and feed.set(:tick, "0") == "-prices FR 1"
  expect feed.set(:tick, "2") == "+prices FR 2" and feed.set(:tick, "1") == ""
  expect feed.answer("prices FR 1") == "" and feed.redrawn.is_empty()
  expect feed.answer("prices FR 2") == "+prices FR 1"
  expect feed.shown(:page) == "FR, 2, map FR, prices FR 2"
}

test "a slow group doesn't hold back a fast one" {
  var feed = Feed(with_ticker())
  expect feed.requests.map(label) == ["map FR", "prices FR 0"]
  _ = feed.set(:tick, "1")
  expect feed.answer("prices FR 0") == "+prices FR 1"
  expect feed.shown(:ticker) == "FR, 0, prices FR 0"
  _ = feed.set(:tick, "2")
  expect feed.answer("prices FR 1") == "+prices FR 2"
  expect feed.shown(:ticker) == "FR, 1, prices FR 1"
  expect feed.shown(:page) == "nothing" and feed.graph.view(:page).pending == [:map]
  expect feed.answer("map FR") == "" and feed.shown(:page) == "FR, 0, map FR, prices FR 0"
  expect feed.answer("prices FR 2") == ""
  expect feed.shown(:page) == "FR, 2, map FR, prices FR 2" and feed.is_current(:page)
  expect feed.shown(:ticker) == "FR, 2, prices FR 2" and feed.is_current(:ticker)
}

test "an ordinary change moves only its own groups, and the others reuse their answers" {
  var plan = page_plan()
  plan.input(:size)
  plan.derive(:chart, [:size])
  plan.group(:panel, [:prices, :chart])
  var feed = Feed(plan, first_inputs + [(:size, "small")])
  _ = feed.set(:tick, "1")
  expect feed.set(:size, "large") == "-chart small, +prices FR 1, +chart large"
  _ = feed.answer("chart large")
  _ = feed.answer("prices FR 1")
  expect feed.shown(:panel) == "FR, 1, large, prices FR 1, chart large"
  _ = feed.answer("map FR")
  expect feed.answer("prices FR 0") == ""
  expect feed.shown(:page) == "FR, 1, map FR, prices FR 1"
  expect feed.is_current(:page) and feed.is_current(:panel)
}

test "a failure moves the group on, and stays in its view as a setback" {
  var feed = loaded(page_plan())
  _ = feed.set(:tick, "1")
  _ = feed.set(:tick, "2")
  expect feed.reply_failed("prices FR 1", "down") == "+prices FR 2"
  var view = feed.graph.view(:page)
  expect view.pending == [:prices] and view.failed.is_empty()
  expect view.setbacks == [(:prices, "down")]
  expect feed.reply_failed("prices FR 2", "busy") == ""
  view = feed.graph.view(:page)
  expect view.failed == [(:prices, "busy")] and view.setbacks == [(:prices, "down")]
  expect feed.set(:tick, "3") == "+prices FR 3"
  expect feed.graph.view(:page).setbacks == [(:prices, "busy")]
  _ = feed.answer("prices FR 3")
  expect feed.is_current(:page) and feed.graph.view(:page).setbacks.is_empty()
}

test "a failure that no tick mends stays listed, until a retry clears it and the setbacks" {
  var feed = Feed(page_plan())
  _ = feed.reply_failed("map FR", "down")
  expect feed.set(:tick, "1") == "-prices FR 0, +prices FR 1"
  var view = feed.graph.view(:page)
  expect view.failed == [(:map, "down")] and view.setbacks == [(:map, "down")]
  expect feed.retry(:page) == "+map FR"
  view = feed.graph.view(:page)
  expect view.failed.is_empty() and view.setbacks.is_empty()
  expect feed.set(:tick, "2") == "" and feed.answer("map FR") == ""
  expect feed.answer("prices FR 1") == "+prices FR 2"
  expect feed.shown(:page) == "FR, 1, map FR, prices FR 1"
}

test "a page keeps up with a tick that's faster than any reply" (seed: u32) {
  var rng = random.new(seed)
  var (graph, work) = Graph<Name, Text>.start(page_plan(), first_inputs)
  var due = List<(Int, Request<Name, Text>)>(), shown = List<Int>()
  var now = 0, tick = 0, maps = 0
  loop {
    expect work.cancel.is_empty()
    for request in work.start { due.push((now + 250 + rng.below(201), request)) }
    maps += work.start.count(request => request.name == :map)
    if graph.view(:page).shown?.get(:tick).to_int() is some(at) and shown.last() != at {
      expect shown.all(earlier => earlier < at)
      shown.push(at)
    }

    next = due.find_min_by(reply => reply.0)
    if tick < 300 and (next is none or due[try next].0 > 200 * (tick + 1)) {
      tick += 1
      now = 200 * tick
      work = graph.set(:tick, "{tick}")
    } else {
      (time, request) = due.remove(next else break)
      now = time
      work = graph.reply(request, label(request))
    }
  }

  expect shown.size >= 130 and shown.last() == 300 and maps == 1
  expect graph.view(:page).is_current and now <= 61_000
}

test "an ordinary input that's set to the value it has leaves the target alone" {
  var feed = loaded(page_plan())
  _ = feed.set(:tick, "1")
  expect feed.set_all([(:country, "FR"), (:tick, "2")]) == ""
  expect feed.redrawn.is_empty()
  expect feed.set_all([(:country, "PE"), (:tick, "3")]) == "-prices FR 1, +map PE, +prices PE 3"
}

test "a group that lacks an input takes each change at once" {
  var feed = Feed(page_plan(), [(:country, "FR")])
  expect feed.graph.view(:page).blocked == [:tick, :prices]
  expect feed.set(:tick, "0") == "+prices FR 0" and feed.set(:tick, "1") == ""

  var plan = page_plan()
  plan.input(:size)
  plan.group(:panel, [:prices, :size])
  feed = Feed(plan)
  expect feed.set(:tick, "1") == "+prices FR 1"
  expect feed.set(:tick, "2") == "-prices FR 1, +prices FR 2"
}

test "setbacks are in the order declared, and each of four things empties them" {
  var feed = loaded(page_plan())
  _ = feed.set(:country, "PE")
  _ = feed.reply_failed("prices PE 0", "busy")
  _ = feed.reply_failed("map PE", "down")
  _ = feed.set(:tick, "1")
  expect feed.graph.view(:page).setbacks == [(:map, "down"), (:prices, "busy")]

  feed = loaded(page_plan())
  _ = feed.set(:tick, "1")
  _ = feed.reply_failed("prices FR 1", "down")
  _ = feed.set(:tick, "2")
  _ = feed.set(:tick, "3")
  expect feed.graph.view(:page).setbacks == [(:prices, "down")]
  match each(0..4) {
    0 => expect feed.answer("prices FR 2") == "+prices FR 3"
    1 => expect feed.set(:tick, "0") == "-prices FR 2"
    2 => expect feed.retry(:page) == ""
    else => expect feed.set(:country, "PE") == "-prices FR 2, +map PE, +prices PE 3"
  }

  expect feed.graph.view(:page).setbacks.is_empty() and feed.redrawn == [:page]
}

test "a failure isn't a setback if the tick has come back to the target's" {
  var feed = Feed(page_plan())
  _ = feed.set(:tick, "1")
  _ = feed.set(:tick, "0")
  expect feed.reply_failed("prices FR 0", "down") == ""
  view = feed.graph.view(:page)
  expect view.failed == [(:prices, "down")] and view.setbacks.is_empty()
}

test "groups share a failure, and a retry only reaches those that its target could use" {
  var feed = Feed(with_ticker())
  _ = feed.set(:tick, "1")
  expect feed.reply_failed("prices FR 0", "down") == "+prices FR 1"
  expect feed.retry(:ticker) == "" and feed.redrawn == [:ticker]
  expect feed.graph.view(:page).setbacks == [(:prices, "down")]

  _ = feed.set(:tick, "2")
  _ = feed.answer("prices FR 1")
  _ = feed.reply_failed("prices FR 2", "busy")
  expect feed.retry(:page) == "" and feed.graph.view(:ticker).failed == [(:prices, "busy")]
  expect feed.answer("map FR") == "" and feed.graph.view(:page).failed == [(:prices, "busy")]
  expect feed.retry(:page) == "+prices FR 2" and feed.graph.view(:ticker).pending == [:prices]
}

test "a wrong name is refused when only a live group has it" {
  var feed = loaded(page_plan())
  expect feed.graph.set_all([(:tick, "1"), (:prices, "mine")]) fails :not_an_input(:prices)
  expect feed.graph.set(:size, "large") fails :not_declared(:size)
  expect feed.graph.view(:ticker) fails :not_a_group(:ticker)
  expect feed.is_current(:page)
}

// The total needs a rate, which needs the tick. The page waits for its map as well.
fn rate_plan() -> Plan<Name> {
  var plan = Plan<Name>()
  plan.input(:country)
  plan.live_input(:tick)
  plan.derive(:map, [:country])
  plan.derive(:rate, [:tick])
  plan.derive(:total, [:rate])
  plan.group(:page, [:map, :total])
  plan.group(:ticker, [:total])
  plan
}

test "an answer that leaves the screen is kept while another target could use it, and no longer" {
  var feed = Feed(rate_plan())
  _ = feed.reply("rate 0", "a")
  _ = feed.answer("total a")
  _ = feed.set(:tick, "1")
  _ = feed.set(:tick, "2")
  expect feed.answer("map FR") == "+rate 2"
  _ = feed.set(:tick, "3")
  _ = feed.reply("rate 1", "b")
  expect feed.answer("total b") == "+rate 3"
  _ = feed.reply("rate 3", "c")
  _ = feed.answer("total c")
  expect feed.shown(:ticker) == "3, c, total c"

  // The page's rate is still unknown, so it could be "b".
  if each(true, false) {
    expect feed.reply("rate 2", "b") == ""
  } else {
    expect feed.reply("rate 2", "a") == ""
    _ = feed.set(:tick, "4")
    expect feed.reply("rate 4", "b") == "+total b"
  }

  expect feed.shown(:page) == "FR, 3, map FR, c, total c"
}
