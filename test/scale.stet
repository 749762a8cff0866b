// Runs graphs far larger than a screen needs. A step that took time in proportion to the whole
// graph, or that recursed, would keep this from finishing.
import derived { Graph, Plan, Request }
import ./replies { answer_all }

const size = 100_000

fn change_to(edit graph: Graph<Int, Int>, value: Int) -> Int {
  work = graph.set(0, value)
  answer_all(edit graph, work.start, value)
}

// Pauses each group of a graph like those below while it waits, and then resumes them all.
fn exercise_pauses(edit graph: Graph<Int, Int>, groups: [Int]) {
  began = Clock.monotonic()
  started = graph.set(0, -1).start.size
  var canceled = 0
  for group in groups { canceled += graph.pause(group).cancel.size }
  if canceled != started { panic("pausing every group should cancel everything") }

  ignored = graph.set(0, -2)
  if not ignored.start.is_empty() or not ignored.redraw.is_empty() { panic("all are paused") }

  var waiting = List<Request<Int, Int>>()
  for group in groups { waiting.append(graph.resume(group).start) }
  if answer_all(edit graph, waiting, -2) != size { panic("each value should be requested once") }
  if not groups.all(group => graph.view(group).shown?.get(0) == -2) {
    panic("each group should catch up")
  }

  Console.print("  paused and resumed: {Clock.monotonic() - began}")
}

// The plan has to have `size` derived values, which all depend on input 0 and are all in `groups`.
fn exercise(title: Str, plan: Plan<Int>, groups: [Int]) {
  began = Clock.monotonic()
  var (graph, _) = Graph<Int, Int>.start(plan, [])
  for value in 1..=2 {
    if change_to(edit graph, value) != size { panic("each value should be requested once") }
    if not groups.all(group => graph.view(group).shown?.get(0) == value) {
      panic("each group should catch up")
    }
  }

  abandoned = graph.set(0, 3).start
  back = graph.set(0, 2)
  if back.cancel.size != abandoned.size or not back.start.is_empty() {
    panic("going back should cancel everything and request nothing")
  }

  Console.print("{title}: {Clock.monotonic() - began}")
  exercise_pauses(edit graph, groups)
}

fn chain() {
  var plan = Plan<Int>()
  plan.input(0)
  for name in 1..=size { plan.derive(name, [name - 1]) }
  plan.group(0, [size])
  exercise("a chain of {size}", plan, [0])
}

fn fan() {
  var plan = Plan<Int>()
  plan.input(0)
  for name in 1..size { plan.derive(name, [0]) }
  plan.derive(size, List.filled_by(size, name => name))
  plan.group(0, [size])
  exercise("a value with {size} needs", plan, [0])
}

fn many_groups() {
  var plan = Plan<Int>()
  plan.input(0)
  plan.derive(1, [0])
  for name in 2..=size {
    plan.derive(name, [1])
    plan.group(name, [name])
  }

  exercise("{size - 1} groups that share a value", plan, List.filled_by(size - 1, at => at + 2))
}

fn many_inputs() {
  var plan = Plan<Int>()
  names = List.filled_by(size, name => name)
  for name in names { plan.input(name) }
  plan.derive(size, names)
  plan.group(0, [size])
  began = Clock.monotonic()
  var (graph, work) = Graph<Int, Int>.start(plan, names.map(name => (name, -name)))
  [request] = work.start else panic("there should be one request")
  if not names.all(name => request.argument(name) == -name) { panic("each input should be set") }
  _ = graph.reply(request, 7)
  if graph.view(0).shown?.get(size) != 7 { panic("the group should catch up") }
  Console.print("a start with {size} inputs: {Clock.monotonic() - began}")
}

fn many_changes() {
  var plan = Plan<Int>()
  plan.input(0)
  plan.derive(1, [0])
  plan.derive(2, [0, 1])
  plan.group(0, [2])
  began = Clock.monotonic()
  var (graph, _) = Graph<Int, Int>.start(plan, [])
  for value in 0..size {
    _ = graph.set(0, -1)
    if change_to(edit graph, value) != 2 { panic("each value should be requested once") }
  }

  Console.print("{size} changes to a small graph: {Clock.monotonic() - began}")
}

// A change to one input mustn't pay for the many that were set at the start.
fn one_of_many_inputs() {
  var plan = Plan<Int>()
  names = List.filled_by(size, name => name)
  for name in names {
    plan.input(name)
    plan.derive(size + name, [name])
    plan.group(name, [size + name])
  }

  var (graph, _) = Graph<Int, Int>.start(plan, names.map(name => (name, 0)))
  began = Clock.monotonic()
  for name in names {
    work = graph.set(name, 1)
    if work.cancel.size != 1 or work.redraw != [name] {
      panic("only one group should be disturbed")
    }
  }

  Console.print("{size} changes, each to one of {size} inputs: {Clock.monotonic() - began}")
}

// Input 0 is live, and changes before each reply. Returns how many requests were answered.
fn keep_up(edit graph: Graph<Int, Int>, take first: List<Request<Int, Int>>, ticks: Int) -> Int {
  var waiting = Deque<Request<Int, Int>>(), count = 0
  for request in first { waiting.push_back(request) }
  while waiting.pop_front() is some(request) {
    count += 1
    if count <= ticks and not graph.set(0, count).cancel.is_empty() { panic("nothing is canceled") }
    for next in graph.reply(request, request.id).start { waiting.push_back(next) }
  }

  count
}

fn exercise_live(title: Str, plan: Plan<Int>, groups: [Int], ticks: Int, requests: Int) {
  began = Clock.monotonic()
  var (graph, work) = Graph<Int, Int>.start(plan, [(0, 0)])
  if keep_up(edit graph, work.start, ticks) != requests { panic("each target asks once") }
  if not groups.all(group => graph.view(group).shown?.get(0) == ticks) {
    panic("each group should catch up")
  }

  Console.print("{title}: {Clock.monotonic() - began}")
  exercise_pauses(edit graph, groups)
}

fn live_chain() {
  var plan = Plan<Int>()
  plan.live_input(0)
  for name in 1..=size { plan.derive(name, [name - 1]) }
  plan.group(0, [size])
  exercise_live("a live chain of {size}", plan, [0], ticks: size, requests: 2 * size)
}

fn live_groups() {
  var plan = Plan<Int>()
  plan.live_input(0)
  plan.derive(1, [0])
  for name in 2..=size {
    plan.derive(name, [1])
    plan.group(name, [name])
  }

  groups = List.filled_by(size - 1, at => at + 2)
  exercise_live("{size - 1} live groups that share a value", plan, groups, 1, requests: 2 * size)
}

// A job that outlived its use would be searched again at each tick.
fn many_ticks() {
  var plan = Plan<Int>()
  plan.live_input(0)
  plan.derive(1, [0])
  plan.derive(2, [1])
  plan.group(1, [1])
  plan.group(2, [2])
  began = Clock.monotonic()
  var (graph, work) = Graph<Int, Int>.start(plan, [(0, 0)])
  _ = keep_up(edit graph, work.start, 10 * size)
  if not graph.view(1).is_current or not graph.view(2).is_current { panic("both should catch up") }
  Console.print("{10 * size} ticks for two small groups: {Clock.monotonic() - began}")
}

// A tick mustn't pay for the values of a group that's paused.
fn ticks_while_paused() {
  var plan = Plan<Int>()
  plan.live_input(0)
  for name in 1..=size { plan.derive(name, [0]) }
  plan.group(0, List.filled_by(size, at => at + 1))
  var (graph, _) = Graph<Int, Int>.start(plan, [(0, 0)])
  began = Clock.monotonic()
  if graph.pause(0).cancel.size != size { panic("each request should be canceled") }
  for tick in 1..=size { _ = graph.set(0, tick) }
  if graph.resume(0).start.count(request => request.argument(0) == size) != size {
    panic("each value should be requested for the last tick")
  }

  Console.print("{size} ticks for a paused group of {size}: {Clock.monotonic() - began}")
}

// Each tab is left with half of a set. An answer that outlived its pause would slow the next ones.
fn many_switches() {
  var plan = Plan<Int>()
  plan.live_input(0)
  for tab in 0..6 {
    plan.derive(10 + tab, [0])
    plan.derive(20 + tab, [10 + tab])
    plan.derive(30 + tab, [20 + tab])
    plan.group(tab, [30 + tab])
  }

  var (graph, _) = Graph<Int, Int>.start(plan, [])
  for tab in 0..6 { _ = graph.pause(tab) }
  began = Clock.monotonic()
  for tick in 0..size {
    _ = graph.set(0, tick)
    var work = graph.resume(tick % 6)
    for _ in 0..2 { work = graph.reply(work.start[0], tick) }
    if graph.pause(tick % 6).cancel.size != 1 { panic("the last request should be canceled") }
  }

  Console.print("{size} switches among six tabs: {Clock.monotonic() - began}")
}

fn main() {
  chain()
  fan()
  many_groups()
  many_inputs()
  many_changes()
  one_of_many_inputs()
  live_chain()
  live_groups()
  many_ticks()
  ticks_while_paused()
  many_switches()
}
