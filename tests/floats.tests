// Values are compared with `==`, which tells a NaN from itself and doesn't tell -0.0 from 0.0.
// These tests check the README's way round that, which is a type that compares a float's bits.
import derived { Graph, Plan }

type Name = place | map | page

type Place { country: Text, zoom: F64 }

Place is Equal {
  fn equals(self, other: Self) -> Bool {
    @country == other.country and @zoom.bits() == other.zoom.bits()
  }
}

const nan = 0.0 / 0.0

fn map_plan() -> Plan<Name> {
  var plan = Plan<Name>()
  plan.input(:place)
  plan.derive(:map, [:place])
  plan.group(:page, [:map])
  plan
}

fn at(country: Str, zoom: F64) -> Place { Place { country, zoom } }

test "setting a NaN again cancels nothing" {
  var (graph, _) = Graph<Name, Place>.start(map_plan(), [(:place, at("FR", nan))])
  work = graph.set(:place, at("FR", nan))
  expect work.cancel.is_empty() and work.start.is_empty()
}

test "another graph's answer isn't shown, though it differs only in a value that holds a NaN" {
  var (graph, work) = Graph<Name, Place>.start(map_plan(), [(:place, at("PE", nan))])
  (_, other) = Graph<Name, Place>.start(map_plan(), [(:place, at("FR", nan))])
  expect other.start[0].id == work.start[0].id
  _ = graph.reply(other.start[0], at("hexagon", 1.0))
  expect graph.view(:page).shown is none
  _ = graph.reply(work.start[0], at("coast", 1.0))
  expect graph.view(:page).shown?.get(:map).country == "coast"
}

test "the answer for 0.0 isn't reused for -0.0" {
  var (graph, work) = Graph<Name, Place>.start(map_plan(), [(:place, at("FR", 0.0))])
  _ = graph.reply(work.start[0], at("hexagon", 1.0))
  expect graph.set(:place, at("FR", -0.0)).start.size == 1
  expect graph.set(:place, at("FR", 0.0)).start.is_empty() and graph.view(:page).is_current
}
