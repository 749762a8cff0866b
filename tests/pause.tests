// Pausing and resuming groups.
import derived { Plan }
import ./feed { Feed, Name, label, loaded, page_plan, total_plan, with_ticker }

// It says that it's paused, isn't current, and lists nothing.
fn looks_paused(feed: Feed, group: Name) -> Bool {
  view = feed.graph.view(group)
  view.is_paused
    and not view.is_current
    and view.pending.is_empty()
    and view.failed.is_empty()
    and view.blocked.is_empty()
    and view.setbacks.is_empty()
}

test "a paused group ignores changes, and catches up when it's resumed" {
  var feed = loaded(page_plan())
  expect feed.set(:tick, "1") == "+prices FR 1" and not feed.graph.view(:page).is_paused
  expect feed.pause(:page) == "-prices FR 1" and feed.redrawn == [:page]
  expect looks_paused(feed, :page) and feed.shown(:page) == "FR, 0, map FR, prices FR 0"
  expect feed.set(:tick, "2") == "" and feed.redrawn.is_empty()
  expect feed.set(:country, "PE") == "" and feed.redrawn.is_empty()
  expect feed.resume(:page) == "+map PE, +prices PE 2" and feed.redrawn == [:page]
  expect feed.graph.view(:page).pending == [:map, :prices] and not feed.graph.view(:page).is_paused
  expect feed.shown(:page) == "FR, 0, map FR, prices FR 0"
  expect feed.answer("map PE") == "" and feed.answer("prices PE 2") == ""
  expect feed.shown(:page) == "PE, 2, map PE, prices PE 2" and feed.is_current(:page)
}

test "resuming with the inputs on show needs no request" {
  var feed = loaded(page_plan())
  expect feed.pause(:page) == "" and looks_paused(feed, :page)
  _ = feed.set(:country, "PE")
  _ = feed.set(:country, "FR")
  expect feed.resume(:page) == "" and feed.redrawn == [:page] and feed.is_current(:page)
  _ = feed.pause(:page)
  _ = feed.set(:tick, "1")
  expect feed.resume(:page) == "+prices FR 1"
}

test "answers that come while a group is paused are ignored" {
  var feed = Feed(page_plan())
  expect feed.pause(:page) == "-map FR, -prices FR 0"
  for request in ["map FR", "prices FR 0"] {
    expect feed.answer(request) == "" and feed.redrawn.is_empty()
  }

  expect feed.shown(:page) == "nothing"
  expect feed.resume(:page) == "+map FR, +prices FR 0"
}

test "pausing drops failures and setbacks" {
  var feed = loaded(page_plan())
  _ = feed.set(:tick, "1")
  _ = feed.set(:tick, "2")
  _ = feed.reply_failed("prices FR 1", "down")
  _ = feed.reply_failed("prices FR 2", "busy")
  var view = feed.graph.view(:page)
  expect view.failed == [(:prices, "busy")] and view.setbacks == [(:prices, "down")]
  expect feed.pause(:page) == "" and looks_paused(feed, :page)
  expect feed.retry(:page) == "" and feed.redrawn.is_empty()
  expect feed.resume(:page) == "+prices FR 2"
  view = feed.graph.view(:page)
  expect view.pending == [:prices] and view.failed.is_empty() and view.setbacks.is_empty()
}

test "pauses aren't counted, and only a group can be paused" {
  var feed = Feed(page_plan())
  _ = feed.set(:tick, "1")
  expect feed.resume(:page) == "" and feed.redrawn.is_empty()
  expect feed.pause(:page) == "-map FR, -prices FR 0"
  expect feed.pause(:page) == "" and feed.redrawn.is_empty()
  expect feed.resume(:page) == "+map FR, +prices FR 1"
  expect feed.graph.pause(:map) fails :not_a_group(:map)
  expect feed.graph.resume(:map) fails :not_a_group(:map)
}

// Neither of these two groups depends on the tick.
fn with_atlas_and_paper() -> Plan<Name> {
  var plan = page_plan()
  plan.derive(:regions, [:country])
  plan.derive(:news, [:country])
  plan.group(:atlas, [:regions])
  plan.group(:paper, [:news])
  plan
}

test "a group with no live input is paused alone" {
  var feed = Feed(with_atlas_and_paper())
  expect feed.requests.map(label) == ["regions FR", "news FR", "map FR", "prices FR 0"]
  expect feed.pause(:atlas) == "-regions FR" and feed.redrawn == [:atlas]
  expect feed.set(:country, "PE")
    == "-news FR, -map FR, -prices FR 0, +news PE, +map PE, +prices PE 0"
  expect feed.redrawn == [:paper, :page]
  expect feed.resume(:atlas) == "+regions PE" and feed.redrawn == [:atlas]
}

test "a request that two groups share runs until both are paused" {
  var plan = page_plan()
  plan.group(:atlas, [:map])
  plan.group(:panel, [:map])
  var feed = Feed(plan)
  expect feed.pause(:page) == "-prices FR 0" and feed.pause(:atlas) == ""
  expect feed.set(:country, "PE") == "-map FR, +map PE" and feed.redrawn == [:panel]
  expect feed.pause(:panel) == "-map PE"
  expect feed.resume(:atlas) == "+map PE" and feed.resume(:page) == "+prices PE 0"
}

test "a paused group doesn't show what another fetches until it's resumed" {
  var plan = with_atlas_and_paper()
  plan.group(:panel, [:regions])
  var feed = Feed(plan)
  _ = feed.answer("regions FR")
  _ = feed.pause(:atlas)
  _ = feed.set(:country, "PE")
  expect feed.answer("regions PE") == "" and feed.redrawn == [:panel]
  expect feed.shown(:atlas) == "FR, regions FR" and looks_paused(feed, :atlas)
  if each(true, false) {
    expect feed.resume(:atlas) == "" and feed.shown(:atlas) == "PE, regions PE"
  } else {
    // France's regions are still on show, so the panel reuses them.
    _ = feed.set(:country, "FR")
    expect feed.is_current(:panel) and feed.shown(:panel) == "FR, regions FR"
  }
}

test "a failure that another group lists outlasts a pause, and the paused group's retry" {
  var feed = Feed(with_ticker())
  _ = feed.reply_failed("prices FR 0", "down")
  _ = feed.pause(:ticker)
  expect feed.retry(:ticker) == "" and looks_paused(feed, :ticker)
  expect feed.graph.view(:page).failed == [(:prices, "down")]
  expect feed.resume(:ticker) == "" and feed.graph.view(:ticker).failed == [(:prices, "down")]
}

test "pausing lets go of the answers for a set that wasn't complete" {
  var feed = Feed(page_plan())
  _ = feed.answer("map FR")
  expect feed.pause(:page) == "-prices FR 0" and feed.resume(:page) == "+map FR, +prices FR 0"
}

test "an input that's first set during a pause blocks nothing once the group is resumed" {
  var feed = Feed(page_plan(), [(:country, "FR")])
  expect feed.pause(:page) == "-map FR"
  expect feed.set(:tick, "1") == "" and feed.redrawn.is_empty()
  expect feed.set(:country, "PE") == "" and feed.redrawn.is_empty()
  expect feed.resume(:page) == "+map PE, +prices PE 1"
  expect feed.graph.view(:page).blocked.is_empty()
  expect feed.set(:tick, "2") == "" and feed.redrawn.is_empty()
  expect feed.answer("map PE") == "" and feed.answer("prices PE 1") == "+prices PE 2"
  expect feed.shown(:page) == "PE, 1, map PE, prices PE 1"
}

test "a resumed group is current once its inputs come back to those on show, one at a time" {
  var feed = loaded(page_plan())
  _ = feed.pause(:page)
  _ = feed.set(:country, "PE")
  _ = feed.set(:tick, "1")
  expect feed.resume(:page) == "+map PE, +prices PE 1"
  expect feed.set(:country, "FR") == "-map PE, -prices PE 1, +prices FR 1"
  expect feed.set(:tick, "0") == "-prices FR 1" and feed.is_current(:page)
}

test "resuming one group before pausing another keeps the request that they share" {
  var feed = Feed(total_plan(), [(:tick, "0")])
  _ = feed.pause(:right)
  if each(true, false) {
    expect feed.resume(:right) == "" and feed.pause(:left) == ""
  } else {
    expect feed.pause(:left) == "-rate 0" and feed.resume(:right) == "+rate 0"
  }
}
