// A shop's page, as a user of the package would drive it.
import derived { Graph, Plan }
import ./feed { Feed, Name, label }

fn shop_plan() -> Plan<Name> {
  var plan = Plan<Name>()
  plan.input(:country)
  plan.input(:zoom)
  plan.derive(:regions, [:country])
  plan.derive(:currency, [:country])
  plan.derive(:prices, [:currency])
  plan.derive(:map, [:country, :zoom])
  plan.group(:page, [:regions, :prices, :map])
  plan.group(:till, [:prices])
  plan
}

fn new_shop(country: Str = "FR") -> Feed { Feed(shop_plan(), [(:country, country), (:zoom, "1")]) }

// A shop that shows France, with nothing pending.
fn in_france() -> Feed {
  var shop = new_shop()
  _ = shop.reply("regions FR", "Alsace")
  _ = shop.reply("currency FR", "EUR")
  _ = shop.reply("prices EUR", "5 euros")
  _ = shop.reply("map FR 1", "hexagon")
  shop
}

const france = "FR, 1, hexagon, Alsace, EUR, 5 euros"
const peru = "PE, 1, coast, Cusco, PEN, 20 soles"

test "a group shows nothing until its first set is complete" {
  var shop = new_shop()
  expect shop.requests.map(label) == ["regions FR", "currency FR", "map FR 1"]
  _ = shop.reply("regions FR", "Alsace")
  expect shop.shown(:page) == "nothing" and not shop.graph.view(:page).is_current
  expect in_france().shown(:page) == france and in_france().graph.view(:page).is_current
}

test "the old set stays until the last reply, whichever that is" {
  var shop = in_france()
  expect shop.set(:country, "PE") == "+regions PE, +currency PE, +map PE 1"
  expect shop.reply("currency PE", "PEN") == "+prices PEN"
  var replies: List<(Text, Text)> = [
    ("regions PE", "Cusco"),
    ("prices PEN", "20 soles"),
    ("map PE 1", "coast"),
  ]

  while not replies.is_empty() {
    expect shop.shown(:page) == france and not shop.graph.view(:page).is_current
    (wanted, value) = replies.remove(each(0..replies.size))
    _ = shop.reply(wanted, value)
  }

  expect shop.shown(:page) == peru and shop.graph.view(:page).is_current
}

test "a group doesn't wait for values outside it" {
  var shop = in_france()
  _ = shop.set(:country, "PE")
  _ = shop.reply("currency PE", "PEN")
  _ = shop.reply("prices PEN", "20 soles")
  expect shop.shown(:till) == "PE, PEN, 20 soles" and shop.shown(:page) == france
}

test "a change only disturbs what depends on it" {
  var shop = in_france()
  work = shop.graph.set(:zoom, "2")
  expect shop.note(work) == "+map FR 2" and work.redraw == [:page]
  expect shop.graph.view(:till).is_current
}

test "a value isn't requested again if its arguments come out the same" {
  var shop = in_france()
  _ = shop.set(:country, "ES")
  expect shop.reply("currency ES", "EUR") == ""
  expect shop.shown(:till) == "ES, EUR, 5 euros"
}

test "a late reply doesn't replace a newer result" {
  var shop = in_france()
  _ = shop.set(:zoom, "2")
  expect shop.set(:zoom, "3") == "-map FR 2, +map FR 3"
  _ = shop.reply("map FR 3", "Paris")
  expect shop.reply("map FR 2", "north") == ""
  expect shop.shown(:page) == "FR, 3, Paris, Alsace, EUR, 5 euros"
}

test "a snapshot that a reader keeps doesn't change" {
  var shop = in_france()
  kept = try shop.graph.view(:page).shown
  _ = shop.set(:zoom, "2")
  _ = shop.reply("map FR 2", "north")
  expect kept.get(:map) == "hexagon"
}

test "the last value of a repeated input counts" {
  var shop = in_france()
  expect shop.set_all([(:zoom, "2"), (:zoom, "3")]) == "+map FR 3"
  expect shop.set_all([(:zoom, "2"), (:zoom, "3")]) == ""
}

test "a wrong name is refused, and none of that change is made" {
  var shop = in_france()
  expect shop.graph.set_all([(:zoom, "2"), (:map, "mine")]) fails :not_an_input(:map)
  expect shop.graph.set(:page, "2") fails :not_declared(:page)
  expect shop.graph.view(:map) fails :not_a_group(:map)
  expect shop.graph.retry(:map) fails :not_a_group(:map)
  expect shop.graph.view(:page).is_current and shop.set(:zoom, "1") == ""
}

test "a wrong name among the first inputs is refused, wherever it is" {
  var inputs: List<(Name, Text)> = [(:country, "FR"), (:zoom, "1"), (:country, "PE")]
  at = each(0..=3)
  inputs.insert(at, (:map, "mine"))
  expect Graph<Name, Text>.start(shop_plan(), inputs) fails :not_an_input(:map)
  inputs[at] = (:page, "mine")
  expect Graph<Name, Text>.start(shop_plan(), inputs) fails :not_declared(:page)
}

test "a value that no group needs is refused" {
  var plan = shop_plan()
  plan.derive(:till, [:prices])
  expect Graph<Name, Text>.start(plan, []) fails :in_no_group(:till)
}

test "a value that needs nothing is requested at the start, and an empty group is complete" {
  var plan = Plan<Name>()
  plan.derive(:regions, [])
  plan.group(:page, [:regions])
  plan.group(:till, [])
  (graph, work) = Graph<Name, Text>.start(plan, [])
  expect work.start.map(request => request.name) == [:regions] and work.redraw == [:page, :till]
  expect graph.view(:till).is_current and graph.view(:till).shown is not none
}

test "a failure leaves the old set on show, and the view says what it holds up" {
  var shop = in_france()
  _ = shop.set(:country, "PE")
  expect shop.graph.view(:page).pending == [:regions, :currency, :prices, :map]
  _ = shop.reply("regions PE", "Cusco")
  expect shop.graph.reply_failed(shop.request("currency PE"), "down").redraw == [:page, :till]
  view = shop.graph.view(:page)
  expect view.pending == [:map] and view.failed == [(:currency, "down")]
  expect view.blocked == [:prices] and shop.shown(:page) == france
}

test "a retry asks again for only what failed in that group" {
  var shop = in_france()
  _ = shop.set(:country, "PE")
  _ = shop.reply("regions PE", "Cusco")
  _ = shop.reply_failed("currency PE", "down")
  _ = shop.reply_failed("map PE 1", "down")
  expect shop.retry(:till) == "+currency PE"
  expect shop.retry(:page) == "+map PE 1"
  expect shop.retry(:page) == ""
  _ = shop.reply("currency PE", "PEN")
  _ = shop.reply("prices PEN", "20 soles")
  _ = shop.reply("map PE 1", "coast")
  expect shop.shown(:page) == peru
}

test "the failure of an earlier try doesn't count against the retry" {
  var shop = new_shop()
  first = shop.request("map FR 1")
  _ = shop.graph.reply_failed(first, "down")
  _ = shop.retry(:page)
  expect shop.graph.reply_failed(first, "down").redraw.is_empty()
  expect shop.graph.view(:page).failed.is_empty()
}

test "a failure isn't reported until its request turns out to be the one that's needed" {
  var shop = new_shop()
  _ = shop.reply("currency FR", "EUR")
  _ = shop.reply_failed("prices EUR", "down")
  _ = shop.set(:country, "ES")
  expect shop.graph.view(:till).failed.is_empty()
  if each(true, false) {
    expect shop.reply("currency ES", "EUR") == ""
    expect shop.graph.view(:till).failed == [(:prices, "down")]
  } else {
    expect shop.retry(:till) == ""
    expect shop.reply("currency ES", "EUR") == "+prices EUR"
  }
}

test "an input that was never set blocks what depends on it" {
  (graph, _) = Graph<Name, Text>.start(shop_plan(), [(:country, "FR")])
  expect graph.view(:page).blocked == [:zoom, :map] and graph.view(:till).blocked.is_empty()
}

test "going back to what's on show needs no request" {
  var shop = in_france()
  _ = shop.set(:country, "PE")
  _ = shop.reply("regions PE", "Cusco")
  _ = shop.reply("currency PE", "PEN")
  expect shop.set(:country, "FR") == "-map PE 1, -prices PEN"
  expect shop.shown(:page) == france and shop.graph.view(:page).is_current
}

test "one group can reuse what another still shows" {
  var shop = in_france()
  _ = shop.set(:country, "PE")
  _ = shop.reply("currency PE", "PEN")
  _ = shop.reply("prices PEN", "20 soles")
  _ = shop.set(:country, "ES")
  expect shop.reply("currency ES", "EUR") == ""
  expect shop.shown(:till) == "ES, EUR, 5 euros"
}

test "an answer is let go once it's neither shown nor wanted" {
  var shop = in_france()
  _ = shop.set(:zoom, "2")
  _ = shop.reply("map FR 2", "north")
  expect shop.set(:zoom, "1") == "+map FR 1"
}

test "a canceled request's answer is used if its inputs have come back" {
  var shop = in_france()
  first = shop.graph.set(:zoom, "2").start[0]
  _ = shop.set(:zoom, "3")
  _ = shop.set(:zoom, "2")
  second = shop.request("map FR 2")
  expect shop.graph.reply_failed(first, "canceled").redraw.is_empty()
  expect shop.graph.reply(first, "north").cancel.map(request => request.id) == [second.id]
  expect shop.reply("map FR 2", "too late") == ""
  expect shop.shown(:page) == "FR, 2, north, Alsace, EUR, 5 euros"
}

test "an answer that comes after its request was given up on is still used" {
  var shop = in_france()
  _ = shop.set(:zoom, "2")
  _ = shop.reply_failed("map FR 2", "timed out")
  expect shop.reply("map FR 2", "north") == "" and shop.graph.view(:page).is_current
}

test "a canceled request's answer is used even if it comes before its argument is known again" {
  var shop = new_shop()
  _ = shop.reply("currency FR", "EUR")
  _ = shop.set(:country, "PE")
  expect shop.reply("currency PE", "PEN") == "-prices EUR, +prices PEN"
  _ = shop.set(:country, "FR")
  expect shop.reply("prices EUR", "5 euros") == ""
  expect shop.reply("currency FR", "EUR") == "-prices PEN"
  expect shop.shown(:till) == "FR, EUR, 5 euros"
}

test "an answer that was given up on is used even if it comes while its retry has to wait" {
  var shop = new_shop()
  _ = shop.reply("currency FR", "EUR")
  _ = shop.reply_failed("prices EUR", "timed out")
  _ = shop.set(:country, "ES")
  expect shop.retry(:till) == "" and shop.reply("prices EUR", "5 euros") == ""
  expect shop.reply("currency ES", "EUR") == ""
  expect shop.shown(:till) == "ES, EUR, 5 euros"
}

test "a late answer that's kept for later never replaces the one on show" {
  var shop = new_shop()
  _ = shop.reply("currency FR", "EUR")
  first = shop.request("prices EUR")
  _ = shop.graph.reply_failed(first, "timed out")
  _ = shop.retry(:till)
  _ = shop.reply("prices EUR", "5 euros")
  _ = shop.set(:country, "PE")
  _ = shop.reply("currency PE", "PEN")
  _ = shop.set(:country, "ES")
  _ = shop.graph.reply(first, "4 euros")
  _ = shop.reply("currency ES", "EUR")
  expect shop.shown(:till) == "ES, EUR, 5 euros"
}

test "a reply to another graph isn't mistaken for one with the same id" {
  var shop = new_shop("PE")
  stray = new_shop().request("regions FR")
  expect stray.id == shop.request("regions PE").id
  expect shop.graph.reply(stray, "Alsace").redraw.is_empty()
  expect shop.graph.reply_failed(stray, "down").redraw.is_empty()
  expect shop.graph.view(:page).pending.has(:regions)
}
