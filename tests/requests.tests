// When requests are started and canceled, as one value waits for another.
import derived { Graph, Plan, Request, Work }

type Shop = Graph<Text, Text>
type Sent = Work<Text, Text>

fn shop_plan() -> Plan<Text> {
  var plan = Plan<Text>()
  plan.input("country")
  plan.input("zoom")
  plan.derive("currency", ["country"])
  plan.derive("rate", ["currency"])
  plan.derive("map", ["country", "zoom"])
  plan.derive("label", ["country", "rate"])
  plan.group("page", ["map", "label"])
  plan
}

fn shop() -> Shop { Shop.start(shop_plan(), []).0 }

fn calls(requests: [Request<Text, Text>]) -> Text {
  names: List<Text> = ["country", "zoom", "currency", "rate"]
  requests
    .map(request => {
      arguments = names.filter(name => request.has(name)).map(name => request.argument(name))
      "{request.name}({arguments.join(", ")})"
    })
    .join(" ")
}

fn is_nothing(work: Sent) -> Bool {
  work.start.is_empty() and work.cancel.is_empty() and work.redraw.is_empty()
}

test "a value is requested once all that it needs is known" {
  var graph = shop()
  france = graph.set_all([("country", "FR")])
  expect calls(france.start) == "currency(FR)"
  expect calls(graph.set_all([("zoom", "3")]).start) == "map(FR, 3)"
  euro = graph.reply(france.start[0], "EUR")
  expect calls(euro.start) == "rate(EUR)"
  expect euro.start[0].argument("currency") == "EUR" and not euro.start[0].has("country")
}

test "setting an input to the value that it has does nothing" {
  var graph = shop()
  _ = graph.set_all([("country", "FR"), ("zoom", "3")])
  expect is_nothing(graph.set_all([("country", "FR")]))
}

test "inputs that change together make no request for half of the change" {
  var graph = shop()
  _ = graph.set_all([("country", "FR"), ("zoom", "3")])
  peru = graph.set_all([("country", "PE"), ("zoom", "4")])
  expect calls(peru.cancel) == "currency(FR) map(FR, 3)"
  expect calls(peru.start) == "currency(PE) map(PE, 4)"
}

test "a reply for an earlier input is ignored, and so is a second reply" {
  var graph = shop()
  france = graph.set_all([("country", "FR")]).start[0]
  peru = graph.set_all([("country", "PE")]).start[0]
  expect is_nothing(graph.reply(france, "EUR"))
  sol = graph.reply(peru, "PEN")
  expect calls(sol.start) == "rate(PEN)"
  expect is_nothing(graph.reply(france, "EUR"))
  expect is_nothing(graph.reply(peru, "USD"))
  label = graph.reply(sol.start[0], "4").start[0]
  _ = graph.reply(label, "4 soles")
  _ = graph.reply(graph.set("zoom", "3").start[0], "coast")
  expect graph.view("page").shown?.get("currency") == "PEN"
}

test "a request runs on while its argument may come out the same" {
  var graph = shop()
  france = graph.set_all([("country", "FR")]).start[0]
  rate = graph.reply(france, "EUR").start[0]
  spain = graph.set_all([("country", "ES")])
  expect spain.cancel.is_empty()

  // The rate comes before anyone knows whether it's wanted.
  expect is_nothing(graph.reply(rate, "1.1"))
  euro = graph.reply(spain.start[0], "EUR")
  expect graph.view("page").pending == ["label"] and calls(euro.start) == "label(ES, 1.1)"
}

test "that request is canceled as soon as its argument comes out different" {
  var graph = shop()
  france = graph.set_all([("country", "FR")]).start[0]
  _ = graph.reply(france, "EUR")
  peru = graph.set_all([("country", "PE")]).start[0]
  sol = graph.reply(peru, "PEN")
  expect calls(sol.cancel) == "rate(EUR)" and calls(sol.start) == "rate(PEN)"
}

test "one wrong argument cancels a request, even while another is unknown" {
  var graph = shop()
  france = graph.set_all([("country", "FR")]).start[0]
  rate = graph.reply(france, "EUR").start[0]
  _ = graph.reply(rate, "1.1")
  spain = graph.set_all([("country", "ES")])
  expect calls(spain.cancel) == "label(FR, 1.1)" and calls(spain.start) == "currency(ES)"
}
