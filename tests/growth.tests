// A graph's memory doesn't grow with the number of changes.
import derived { Graph, Request }
import random
import sim
import ./shapes { random_shape, with_live_inputs }

// Leaves out the values themselves, which a copy shares.
fn size_of(graph: Graph<Int, Int, Int>) -> Int {
  var copies = List<Graph<Int, Int, Int>>()
  sim.bytes_allocated(() => copies.push(graph))
}

// No value is ever repeated. An input may never be set, and the first few requests may hang.
test "a graph stops growing, however long it runs" (seed: u32) {
  set_time_limit(120s)
  var rng = random.new(seed)
  var shape = random_shape(edit rng, 6)
  shape.groups.push(shape.groups[0])
  shape = with_live_inputs(edit rng, shape)
  inputs = shape.inputs().filter(name => name == 0 or rng.below(4) > 0)
  var (graph, work) = Graph<Int, Int, Int>.start(shape.plan(), inputs.map(name => (name, 0)))
  last_to_hang = rng.below(3)

  // This leaves room for a few dozen answers for each value.
  limit = size_of(graph) + shape.needs.size * 10_000
  var unanswered = List<Request<Int, Int>>()
  for step in 1..=10_000 {
    unanswered.extend(work.start.filter(request => request.id > last_to_hang))
    group = rng.below(shape.groups.size)
    work = if rng.below(1 + unanswered.size) > 0 {
      request = unanswered.swap_remove(rng.below(unanswered.size))
      if rng.below(10) == 0 {
        graph.reply_failed(request, step)
      } else {
        graph.reply(request, step)
      }
    } else {
      match rng.below(20) {
        0 if group > 0 => graph.pause(group)
        1..=3 => graph.resume(group)
        4 => graph.retry(group)
        else => graph.set(if rng.below(1_000) == 0 { try rng.choice(inputs) } else { 0 }, step)
      }
    }

    if step % 1_000 == 0 { expect size_of(graph) < limit }
  }
}
