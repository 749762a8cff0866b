fn shop() -> Plan<Text> {
  var plan = Plan<Text>()
  plan.input("country")
  plan.live_input("tick")
  plan.derive("map", ["country"])
  plan.derive("prices", ["country", "tick"])
  plan.derive("clock", ["tick"])
  plan.group("page", ["prices", "map"])
  plan.group("atlas", ["map"])
  plan.group("corner", ["clock"])
  plan
}

test "a group that depends on a live input has a part to itself" {
  page = Part.of_group(shop(), "page") else panic("it depends on the tick")
  expect page.groups.keys() == ["page"] and page.live.keys() == ["tick"]
  expect page.nodes.keys() == ["country", "tick", "map", "prices"]
  expect page.nodes["tick"].users.keys() == ["prices"]
}

test "the other groups share a part, which has every input" {
  expect Part.of_group(shop(), "atlas") is none
  shared = Part.shared(shop())
  expect shared.groups.keys() == ["atlas"] and shared.live.is_empty()
  expect shared.nodes.keys() == ["country", "tick", "map"]
  expect shared.nodes["country"].users.keys() == ["map"]
}
