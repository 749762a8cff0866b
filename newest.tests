import ./plan { Plan }

type Sent = Changes<Text, Text>

fn shop_plan() -> Plan<Text> {
  var plan = Plan<Text>()
  plan.input("country")
  plan.input("zoom")
  plan.derive("currency", ["country"])
  plan.derive("rate", ["currency"])
  plan.derive("map", ["country", "zoom"])
  plan.derive("label", ["country", "rate"])
  plan.group("page", ["map", "label"])
  plan
}

fn shop() -> Newest<Text, Text, Text> {
  var changes = Sent {}
  Newest.new(shop_plan().nodes, edit changes)
}

fn nothing_shown() -> Visible<Text, Text> { Visible.new(shop_plan()) }

fn choose(edit newest: Newest<Text, Text, Text>, inputs: [(Text, Text)]) -> Sent {
  var changes = Sent {}
  newest.set(Map.of(inputs, ((name, value)) => (name, Frozen.of(value))), edit changes)
  newest.advance(nothing_shown(), edit changes)
  changes
}

fn reply(edit newest: Newest<Text, Text, Text>, request: Request<Text, Text>, value: Text) -> Sent {
  var changes = Sent {}
  newest.answer(request, Frozen.of(value), nothing_shown(), edit changes)
  newest.advance(nothing_shown(), edit changes)
  changes
}

fn calls(requests: [Request<Text, Text>]) -> Text {
  requests
    .map(request => {
      "{request.name}({request.arguments.map((_, value) => value.value).join(", ")})"
    })
    .join(" ")
}

test "a value is requested once all that it needs is known" {
  var newest = shop()
  france = choose(edit newest, [("country", "FR")])
  expect calls(france.started) == "currency(FR)"
  expect calls(choose(edit newest, [("zoom", "3")]).started) == "map(FR, 3)"
  euro = reply(edit newest, france.started[0], "EUR")
  expect calls(euro.started) == "rate(EUR)"
  expect euro.started[0].argument("currency") == "EUR" and not euro.started[0].has("country")
}

test "setting an input to the value that it has does nothing" {
  var newest = shop()
  _ = choose(edit newest, [("country", "FR"), ("zoom", "3")])
  expect choose(edit newest, [("country", "FR")]) == Sent {}
}

test "inputs that change together make no request for half of the change" {
  var newest = shop()
  _ = choose(edit newest, [("country", "FR"), ("zoom", "3")])
  peru = choose(edit newest, [("country", "PE"), ("zoom", "4")])
  expect calls(peru.canceled) == "currency(FR) map(FR, 3)"
  expect calls(peru.started) == "currency(PE) map(PE, 4)"
}

test "a reply for an earlier input is ignored, and so is a second reply" {
  var newest = shop()
  france = choose(edit newest, [("country", "FR")]).started[0]
  peru = choose(edit newest, [("country", "PE")]).started[0]
  expect reply(edit newest, france, "EUR") == Sent {}
  expect reply(edit newest, peru, "PEN").learned == ["currency"]
  expect reply(edit newest, france, "EUR") == Sent {}
  expect reply(edit newest, peru, "USD") == Sent {}
  expect newest.facts["currency"].value.value == "PEN"
}

test "a request runs on while its argument may come out the same" {
  var newest = shop()
  france = choose(edit newest, [("country", "FR")]).started[0]
  rate = reply(edit newest, france, "EUR").started[0]
  spain = choose(edit newest, [("country", "ES")])
  expect spain.canceled.is_empty()

  // The rate comes before anyone knows whether it's wanted.
  expect reply(edit newest, rate, "1.1") == Sent {}
  euro = reply(edit newest, spain.started[0], "EUR")
  expect euro.learned == ["currency", "rate"] and calls(euro.started) == "label(ES, 1.1)"
}

test "that request is canceled as soon as its argument comes out different" {
  var newest = shop()
  france = choose(edit newest, [("country", "FR")]).started[0]
  _ = reply(edit newest, france, "EUR")
  peru = choose(edit newest, [("country", "PE")]).started[0]
  sol = reply(edit newest, peru, "PEN")
  expect calls(sol.canceled) == "rate(EUR)" and calls(sol.started) == "rate(PEN)"
}

test "one wrong argument cancels a request, even while another is unknown" {
  var newest = shop()
  france = choose(edit newest, [("country", "FR")]).started[0]
  rate = reply(edit newest, france, "EUR").started[0]
  _ = reply(edit newest, rate, "1.1")
  spain = choose(edit newest, [("country", "ES")])
  expect calls(spain.canceled) == "label(FR, 1.1)" and calls(spain.started) == "currency(ES)"
}
