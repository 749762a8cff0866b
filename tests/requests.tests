// When requests are started and canceled, as one value waits for another.
import derived { Graph, Plan }
import ./feed { Feed, Name }

// The caption needs the country both directly and through its rate. No input is set yet.
fn caption_feed() -> Feed {
  var plan = Plan<Name>()
  plan.input(:country)
  plan.input(:zoom)
  plan.derive(:currency, [:country])
  plan.derive(:rate, [:currency])
  plan.derive(:map, [:country, :zoom])
  plan.derive(:caption, [:country, :rate])
  plan.group(:page, [:map, :caption])
  Feed(plan, [])
}

test "a value is requested once all that it needs is known" {
  var feed = caption_feed()
  expect feed.set(:country, "FR") == "+currency FR"
  expect feed.set(:zoom, "3") == "+map FR 3"
  expect feed.reply("currency FR", "EUR") == "+rate EUR"
  rate = feed.request("rate EUR")
  expect rate.argument(:currency) == "EUR" and not rate.has(:country)
}

test "setting an input to the value that it has does nothing" {
  var feed = caption_feed()
  _ = feed.set_all([(:country, "FR"), (:zoom, "3")])
  expect feed.set_all([(:country, "FR")]) == "" and feed.redrawn.is_empty()
}

test "inputs that change together make no request for half of the change" {
  var feed = caption_feed()
  _ = feed.set_all([(:country, "FR"), (:zoom, "3")])
  expect feed.set_all([(:country, "PE"), (:zoom, "4")])
    == "-currency FR, -map FR 3, +currency PE, +map PE 4"
}

test "a reply for an earlier input is ignored, and so is a second reply" {
  var feed = caption_feed()
  _ = feed.set(:country, "FR")
  _ = feed.set(:country, "PE")
  expect feed.reply("currency FR", "EUR") == "" and feed.redrawn.is_empty()
  expect feed.reply("currency PE", "PEN") == "+rate PEN"
  expect feed.reply("currency FR", "EUR") == "" and feed.redrawn.is_empty()
  expect feed.reply("currency PE", "USD") == "" and feed.redrawn.is_empty()
  _ = feed.reply("rate PEN", "4")
  _ = feed.reply("caption PE 4", "4 soles")
  _ = feed.set(:zoom, "3")
  _ = feed.reply("map PE 3", "coast")
  expect feed.shown(:page) == "PE, 3, coast, PEN, 4, 4 soles"
}

test "a request runs on while its argument may come out the same" {
  var feed = caption_feed()
  _ = feed.set(:country, "FR")
  _ = feed.reply("currency FR", "EUR")
  expect feed.set(:country, "ES") == "+currency ES"

  // The rate comes before anyone knows whether it's wanted.
  expect feed.reply("rate EUR", "1.1") == "" and feed.redrawn.is_empty()
  expect feed.reply("currency ES", "EUR") == "+caption ES 1.1"
  expect feed.graph.view(:page).pending == [:caption]
}

test "that request is canceled as soon as its argument comes out different" {
  var feed = caption_feed()
  _ = feed.set(:country, "FR")
  _ = feed.reply("currency FR", "EUR")
  _ = feed.set(:country, "PE")
  expect feed.reply("currency PE", "PEN") == "-rate EUR, +rate PEN"
}

test "one wrong argument cancels a request, even while another is unknown" {
  var feed = caption_feed()
  _ = feed.set(:country, "FR")
  _ = feed.reply("currency FR", "EUR")
  _ = feed.reply("rate EUR", "1.1")
  expect feed.set(:country, "ES") == "-caption FR 1.1, +currency ES"
}

test "values and groups can be named by Texts" {
  var plan = Plan<Text>()
  plan.input("country")
  plan.derive("currency", ["country"])
  plan.derive("rate", ["currency"])
  plan.group("page", ["rate"])
  var (graph, work) = Graph<Text, Text>.start(plan, [("country", "FR")])
  for_euro = graph.reply(work.start[0], "EUR").start[0]
  expect for_euro.argument("currency") == "EUR" and not for_euro.has("country")
  work = graph.reply(graph.set("country", "PE").start[0], "PEN")
  expect work.cancel.map(request => request.id) == [for_euro.id]
  expect graph.view("page").pending == ["rate"]
  expect graph.reply(work.start[0], "4").redraw == ["page"]
  expect graph.view("page").shown?.get("currency") == "PEN"
}
