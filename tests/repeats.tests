// A request may be answered more than once, and not always with the same value.
import derived { Graph, Plan }

type Name = country | rate | total | page

// With a NaN for its error, it doesn't equal itself.
data Quote { price: Int, error: F64 = 0.0 }

const nan = 0.0 / 0.0

test "a total is requested again when its rate gets a second answer that holds a NaN" {
  var plan = Plan<Name>()
  plan.input(:country)
  plan.derive(:rate, [:country])
  plan.derive(:total, [:rate])
  plan.group(:page, [:total])
  (france, peru) = (Quote { price: 1 }, Quote { price: 2 })
  var (graph, work) = Graph<Name, Quote>.start(plan, [(:country, france)])
  first_rate = work.start[0]
  first_total = graph.reply(first_rate, Quote { price: 10, error: nan }).start[0]
  _ = graph.set(:country, peru)
  newer_rate = graph.set(:country, france).start[0]

  work = graph.reply(first_rate, Quote { price: 20, error: nan })
  expect work.cancel.map(request => request.id) == [newer_rate.id, first_total.id]
  expect work.start.map(request => (request.name, request.argument(:rate).price)) == [(:total, 20)]

  _ = graph.reply(first_total, Quote { price: 1_000 })
  expect graph.view(:page).shown is none and graph.view(:page).pending == [:total]

  _ = graph.reply(work.start[0], Quote { price: 2_000 })
  shown = try graph.view(:page).shown
  expect shown.get(:rate).price == 20 and shown.get(:total).price == 2_000
  expect graph.view(:page).is_current
}
