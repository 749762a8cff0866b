fn shop() -> Plan<Text> {
  var plan = Plan<Text>()
  plan.input("country")
  plan.input("zoom")
  plan.derive("currency", ["country"])
  plan.derive("rate", ["currency"])
  plan.derive("map", ["zoom", "country"])
  plan
}

test "a group covers its members and what they depend on, in the order declared" {
  var plan = shop()
  plan.group("till", ["rate"])
  plan.group("page", ["map", "rate", "map"])
  expect plan.groups["till"] == ["country", "currency", "rate"]
  expect plan.groups["page"] == ["country", "zoom", "currency", "rate", "map"]
}

test "a need that's listed twice counts once" {
  var plan = shop()
  plan.derive("tiles", ["zoom", "zoom"])
  expect plan.nodes["zoom"].users.keys() == ["map", "tiles"]
}

test "a name can't be declared twice, but a group can share a value's" {
  var plan = shop()
  expect plan.input("map") fails :declared_twice("map")
  expect plan.live_input("zoom") fails :declared_twice("zoom")
  expect plan == shop()
  expect plan.derive("zoom", []) fails :declared_twice("zoom")
  plan.group("map", ["map"])
  expect plan.group("map", ["rate"]) fails :declared_twice("map")
}

test "a value can't need itself or a later one, and the refusal changes nothing" {
  var plan = shop()
  expect plan.derive("loop", ["country", "loop"]) fails :not_declared("loop")
  expect plan.group("page", ["map", "later"]) fails :not_declared("later")
  expect plan == shop()
}

expect "{Problem<Text>.not_declared("map")}" == "map has to be declared before it's used"
