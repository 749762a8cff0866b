// Values are compared with `==`, which tells a NaN from itself and doesn't tell -0.0 from 0.0.
import derived { Graph, Plan, Request }
import random
import ./feed { Name, page_plan, with_ticker }
import ./shapes { Question, Shape, random_shape, with_live_inputs }

const nan = 0.0 / 0.0

fn map_plan() -> Plan<Name> {
  var plan = Plan<Name>()
  plan.input(:zoom)
  plan.derive(:map, [:zoom])
  plan.group(:page, [:map])
  plan
}

test "the answer for 0.0 is shown beside -0.0, since they're equal" {
  var (graph, work) = Graph<Name, F64>.start(map_plan(), [(:zoom, 0.0)])
  _ = graph.reply(work.start[0], 7.0)
  _ = graph.set(:zoom, 1.0)
  work = graph.set(:zoom, -0.0)
  expect work.cancel.map(request => request.argument(:zoom)) == [1.0] and work.start.is_empty()
  shown = try graph.view(:page).shown
  expect shown.get(:zoom).bits() == (-0.0).bits() and shown.get(:map) == 7.0
  expect graph.view(:page).is_current
}

test "an argument that doesn't equal itself still gets its answer" {
  var plan = Plan<Name>()
  plan.input(:zoom)
  plan.derive(:map, [:zoom])
  plan.group(:page, [:map])
  var (graph, work) = Graph<Name, F64>.start(plan, [(:zoom, nan)])
  _ = graph.reply(work.start[0], 7.0)
  expect graph.view(:page).is_current and graph.view(:page).shown?.get(:map) == 7.0
}

test "a NaN doesn't let in another graph's answer for different arguments" {
  var plan = Plan<Name>()
  plan.input(:country)
  plan.input(:zoom)
  plan.derive(:map, [:country, :zoom])
  plan.group(:page, [:map])
  var (graph, work) = Graph<Name, F64>.start(plan, [(:country, 1.0), (:zoom, nan)])
  (country, zoom) = each((1.0, 3.0), (2.0, nan), (nan, 1.0))
  (_, other) = Graph<Name, F64>.start(plan, [(:country, country), (:zoom, zoom)])
  expect other.start[0].id == work.start[0].id
  expect graph.reply(other.start[0], 9.0).redraw.is_empty()
  expect graph.reply_failed(other.start[0], "down").redraw.is_empty()
  expect graph.view(:page).pending == [:map]
}

test "a NaN that's left alone doesn't stop a group from coming back to what it shows" {
  var (graph, work) = Graph<Name, F64>.start(page_plan(), [(:country, nan), (:tick, 0.0)])
  for request in work.start { _ = graph.reply(request, 7.0) }
  expect graph.set(:tick, 1.0).start.size == 1
  expect graph.set(:tick, 0.0).start.is_empty() and graph.view(:page).is_current
}

test "a live NaN doesn't hold its group up" {
  plan = with_ticker()
  var (graph, work) = Graph<Name, F64>.start(plan, [(:country, nan), (:tick, nan)])
  expect work.start.size == 2
  _ = graph.reply(work.start[0], 7.0)
  for round in 1..=3 {
    request = try work.start.last()
    expect graph.set(:tick, nan).cancel.is_empty()
    work = graph.reply(request, F64(round))
    expect work.start.size == 1 and graph.view(:page).shown?.get(:prices) == F64(round)
  }

  _ = graph.reply(work.start[0], 9.0)
  expect graph.view(:page).is_current and graph.view(:ticker).is_current
}

test "a group that shows NaNs is current as soon as it's resumed" {
  var (graph, work) = Graph<Name, F64>.start(page_plan(), [(:country, nan), (:tick, nan)])
  for request in work.start { _ = graph.reply(request, nan) }
  _ = graph.pause(:page)
  expect graph.resume(:page).start.is_empty() and graph.view(:page).is_current
}

// With a NaN for its error, it doesn't equal itself, but a test can still read its price.
data Quote { price: Int, error: F64 = 0.0 }

test "a total is requested again when its rate gets a second answer that holds a NaN" {
  var plan = Plan<Name>()
  plan.input(:country)
  plan.derive(:rate, [:country])
  plan.derive(:total, [:rate])
  plan.group(:page, [:total])
  (france, peru) = (Quote { price: 1 }, Quote { price: 2 })
  var (graph, work) = Graph<Name, Quote>.start(plan, [(:country, france)])
  first_rate = work.start[0]
  first_total = graph.reply(first_rate, Quote { price: 10, error: nan }).start[0]
  _ = graph.set(:country, peru)
  newer_rate = graph.set(:country, france).start[0]

  work = graph.reply(first_rate, Quote { price: 20, error: nan })
  expect work.cancel.map(request => request.id) == [newer_rate.id, first_total.id]
  expect work.start.map(request => (request.name, request.argument(:rate).price)) == [(:total, 20)]

  _ = graph.reply(first_total, Quote { price: 1_000 })
  expect graph.view(:page).shown is none and graph.view(:page).pending == [:total]

  _ = graph.reply(work.start[0], Quote { price: 2_000 })
  shown = try graph.view(:page).shown
  expect shown.get(:rate).price == 20 and shown.get(:total).price == 2_000
  expect graph.view(:page).is_current
}

// The model can't follow a value that isn't equal to itself. So in the test below, each answer is
// worked out from its arguments, and what's shown is checked against that.
const floats: List<F64> = [0.0, 1.0, nan]
const float_graph_size = 5

fn position_of(value: F64) -> Int { floats.find(value) else 2 }

fn float_answer(name: Int, argument: fn(Int) -> F64?) -> F64 {
  var total = name
  for need in 0..float_graph_size {
    if argument(need) is some(value) { total += need + position_of(value) }
  }

  floats[total % 3]
}

fn answer_to(request: Request<Int, F64>) -> F64 {
  float_answer(request.name, need => if request.has(need) { request.argument(need) } else { none })
}

fn expect_unmixed(graph: Graph<Int, F64>, shape: Shape) {
  for group in 0..shape.groups.size {
    shown = graph.view(group).shown else continue
    for name, declared in shape.needs {
      if shown.has(name) and declared is some(needs) {
        right = float_answer(name, need => if needs.has(need) { shown.get(need) } else { none })
        expect position_of(shown.get(name)) == position_of(right)
      }
    }
  }
}

test "NaNs and another graph's replies never mix a group or hold it up" (seed: u32) {
  var rng = random.new(seed)
  var shape = random_shape(edit rng, float_graph_size)
  if each(false, true) { shape = with_live_inputs(edit rng, shape) }
  shapes = [shape, if rng.below(2) == 0 { shape } else { random_shape(edit rng, float_graph_size) }]
  var graphs = List<Graph<Int, F64>>(), requests = List<Request<Int, F64>>()
  for each_shape in shapes {
    inputs = each_shape.inputs().map(name => (name, floats[rng.below(3)]))
    (graph, work) = Graph<Int, F64>.start(each_shape.plan(), inputs)
    graphs.push(graph)
    requests.extend(work.start)
  }

  for _ in 0..40 {
    at = rng.below(2)
    work = if rng.below(4) > 0 and rng.choice(requests) is some(request) {
      graphs[at].reply(request, answer_to(request))
    } else {
      graphs[at].set(try rng.choice(shapes[at].inputs()), floats[rng.below(3)])
    }

    requests.extend(work.start)
    expect_unmixed(graphs[at], shapes[at])
  }

  while requests.pop() is some(request) {
    requests.extend(graphs[0].reply(request, answer_to(request)).start)
  }

  expect_unmixed(graphs[0], shape)
  for group in 0..shape.groups.size { expect graphs[0].view(group).is_current }
}

fn random_quote(edit rng: random.Rng, prices: Int, nan_percent: Int) -> Quote {
  price = rng.below(prices)
  Quote { price, error: if rng.below(100) < nan_percent { nan } else { 0.0 } }
}

fn Shape.quoted(self, name: Int, quote_for: fn(Int) -> Quote) -> Question? {
  Question { name, arguments: (try @needs[name]).map(need => quote_for(need).price) }
}

// Any request may be answered any number of times, and seldom with the same value twice.
test "each value on show was a reply for those beside it, whatever they hold" (seed: u32) {
  set_time_limit(120s)
  var rng = random.new(seed)
  size = 5
  var shape = Shape { needs: [none, [0], [1], [1, 2], [0, 3]], groups: [[2], [4]] }
  if rng.below(2) == 0 { shape = random_shape(edit rng, size) }
  if rng.below(2) == 0 { shape = with_live_inputs(edit rng, shape) }
  inputs = shape.inputs().map(name => (name, Quote { price: 0, error: 0.0 }))
  var (graph, work) = Graph<Int, Quote>.start(shape.plan(), inputs)
  var requests = List<Request<Int, Quote>>(), replies = Set<(Question, Int)>()
  for _ in 0..300 {
    requests.extend(work.start)
    step = rng.below(12)
    work = if step < 8 and rng.choice(requests.last_items(8)) is some(request) {
      if step == 0 {
        graph.reply_failed(request, "down")
      } else {
        answer = random_quote(edit rng, prices: 1_000, nan_percent: 75)
        replies.add((try shape.quoted(request.name, need => request.argument(need)), answer.price))
        graph.reply(request, answer)
      }
    } else if step == 8 {
      group = rng.below(shape.groups.size)
      if rng.below(3) == 0 { graph.pause(group) } else { graph.resume(group) }
    } else {
      graph.set(try rng.choice(shape.inputs()), random_quote(edit rng, prices: 2, nan_percent: 10))
    }

    for group in work.redraw {
      shown = graph.view(group).shown else continue
      for name in 0..size {
        if shown.has(name) and shape.quoted(name, need => shown.get(need)) is some(question) {
          expect replies.has((question, shown.get(name).price))
        }
      }
    }
  }
}

// The README's way round those troubles is a type like this, which compares a float's bits.
type Place { country: Text, zoom: F64 }

Place is Equal {
  fn equals(self, other: Self) -> Bool {
    @country == other.country and @zoom.bits() == other.zoom.bits()
  }
}

fn place(country: Str, zoom: F64) -> Place { Place { country, zoom } }

test "setting a NaN again cancels nothing" {
  var (graph, _) = Graph<Name, Place>.start(map_plan(), [(:zoom, place("FR", nan))])
  work = graph.set(:zoom, place("FR", nan))
  expect work.cancel.is_empty() and work.start.is_empty()
}

test "another graph's answer isn't shown, though it differs only in a value that holds a NaN" {
  var (graph, work) = Graph<Name, Place>.start(map_plan(), [(:zoom, place("PE", nan))])
  (_, other) = Graph<Name, Place>.start(map_plan(), [(:zoom, place("FR", nan))])
  expect other.start[0].id == work.start[0].id
  _ = graph.reply(other.start[0], place("hexagon", 1.0))
  expect graph.view(:page).shown is none
  _ = graph.reply(work.start[0], place("coast", 1.0))
  expect graph.view(:page).shown?.get(:map).country == "coast"
}

test "the answer for 0.0 isn't reused for -0.0" {
  var (graph, work) = Graph<Name, Place>.start(map_plan(), [(:zoom, place("FR", 0.0))])
  _ = graph.reply(work.start[0], place("hexagon", 1.0))
  expect graph.set(:zoom, place("FR", -0.0)).start.size == 1
  expect graph.set(:zoom, place("FR", 0.0)).start.is_empty() and graph.view(:page).is_current
}
