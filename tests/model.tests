// Runs random graphs beside a slow model, which works everything out again after each step. Names
// are positions, and there are only three values, so that different inputs often agree.
import derived { Graph, Plan, Request, Work }
import random

// Each value's needs, or none for an input, and each group's members.
type Shape { needs: List<List<Int>?>, groups: List<List<Int>> }

type Question { name: Int, arguments: List<Int> }
type Outcome = running | answered(Int) | failed(Int)

type Model {
  shape: Shape,
  values: List<Int?>,
  wanted: Map<Question, Outcome>,
  // For each group, what all the values were when it was last complete.
  shown: List<List<Int?>?>,
}

fn Shape.depends_on(self, name: Int, other: Int) -> Bool {
  name == other or (@needs[name] is some(needs) and needs.any(need => @depends_on(need, other)))
}

fn Shape.covers(self, group: Int, name: Int) -> Bool {
  @groups[group].any(member => @depends_on(member, name))
}

// What a derived value has to ask, given these values.
fn Shape.question(self, name: Int, values: [Int?]) -> Question? {
  var arguments = List<Int>()
  for need in try @needs[name] { arguments.push(try values[need]) }
  Question { name, arguments }
}

fn Shape.question_in(self, request: Request<Int, Int>) -> Question {
  needs = @needs[request.name] else panic("an input was requested")
  Question { name: request.name, arguments: needs.map(need => request.argument(need)) }
}

fn Model.could_be_needed(self, question: Question) -> Bool {
  needs = @shape.needs[question.name] else panic("an input was requested")
  for at, need in needs {
    if @values[need] is some(value) and value != question.arguments[at] { return false }
  }

  true
}

fn Model.answer_on_show(self, question: Question) -> Int? {
  for group, shown in @shown {
    values = shown else continue
    if @shape.covers(group, question.name) and @shape.question(question.name, values) == question {
      return values[question.name]
    }
  }

  none
}

fn Model.is_complete(self, group: Int) -> Bool {
  @shape.groups[group].all(member => @values[member] is not none)
}

fn Model.settle(edit self) {
  for name in 0..@values.size {
    if @shape.needs[name] is none { continue }
    @values[name] = none
    question = @shape.question(name, @values) else continue
    if not @wanted.has(question) {
      @wanted[question] = if @answer_on_show(question) is some(n) { :answered(n) } else { :running }
    }

    if @wanted[question] is :answered(value) { @values[name] = value }
  }

  @wanted = @wanted.filter((question, _) => @could_be_needed(question))
  for group in 0..@shown.size {
    if @is_complete(group) { @shown[group] = @values }
  }
}

fn Model.failure(self, name: Int) -> Int? {
  if @wanted[try @shape.question(name, @values)] is :failed(why) { why } else { none }
}

fn Model.is_stuck(self, name: Int) -> Bool {
  needs = @shape.needs[name] else return @values[name] is none
  @failure(name) is not none or needs.any(need => @is_stuck(need))
}

// The graph, the model, and what the program that drives them has seen.
type Run {
  graph: Graph<Int, Int, Int>,
  model: Model,
  requests: List<Request<Int, Int>> = [],
  running: Map<Question, Request<Int, Int>> = Map(),
  replies: Set<(Question, Int)> = Set(),
  screen: Map<Int, Text> = Map(),
}

fn Run.picture(self, group: Int) -> Text {
  view = @graph.view(group)
  values = List.filled_by(@model.values.size, name => {
    if view.shown is some(shown) and shown.has(name) { "{shown.get(name)}" } else { "-" }
  })

  "{view.shown is none} {values} {view.is_current} {view.pending} {view.failed} {view.blocked}"
}

fn Model.picture(self, group: Int) -> Text {
  names = List.filled_by(@values.size, name => name)
  values = names.map(name => {
    is_covered = @shape.covers(group, name)
    if is_covered and @shown[group] is some(shown) and shown[name] is some(n) { "{n}" } else { "-" }
  })

  lacking = names.filter(name => @shape.covers(group, name) and @values[name] is none)
  pending = lacking.filter(name => not @is_stuck(name))
  failed = lacking.filter_map(name => (name, try @failure(name)))
  blocked = lacking.filter(name => @is_stuck(name) and @failure(name) is none)
  "{@shown[group] is none} {values} {@is_complete(group)} {pending} {failed} {blocked}"
}

// Does the work, and compares what's then running and on the screen with the model.
fn Run.check(edit self, work: Work<Int, Int>) {
  @model.settle()
  for request in work.cancel {
    question = @model.shape.question_in(request)
    expect @running.swap_remove(question)?.id == request.id
    expect @model.wanted.get(question) != :running
  }

  for request in work.start {
    expect not @requests.any(earlier => earlier.id == request.id)
    expect @running.put(@model.shape.question_in(request), request) is none
    @requests.push(request)
  }

  expect Set.of(@running.keys()) == Set.of(@model.wanted.filter((_, it) => it == :running).keys())
  for group in work.redraw { @screen[group] = @picture(group) }
  for group in 0..@model.shown.size {
    expect @picture(group) == @model.picture(group)
    expect @screen[group] == @picture(group)
    @check_shown_was_replied(group)
  }
}

// This doesn't rely on the model. Each value on show was once the reply for the values beside it.
fn Run.check_shown_was_replied(self, group: Int) {
  shown = @graph.view(group).shown else return
  for name, needs in @model.shape.needs {
    if shown.has(name) and needs is some(names) {
      question = Question { name, arguments: names.map(need => shown.get(need)) }
      expect @replies.has((question, shown.get(name)))
    }
  }
}

fn Run.set(edit self, inputs: List<(Int, Int)>) {
  for (name, value) in inputs { @model.values[name] = value }
  @check(@graph.set_all(inputs))
}

// Whether this request was the one that's running for its question.
fn Run.end(edit self, request: Request<Int, Int>) -> Bool {
  question = @model.shape.question_in(request)
  @running.get(question)?.id == request.id and @running.swap_remove(question) is not none
}

// The first answer to any question is taken. Settling drops it again if it can't be needed.
fn Run.reply(edit self, request: Request<Int, Int>, value: Int) {
  question = @model.shape.question_in(request)
  _ = @end(request)
  @replies.add((question, value))
  if @model.wanted.get(question) is not some(:answered(_)) {
    @model.wanted[question] = :answered(@model.answer_on_show(question) else value)
  }

  @check(@graph.reply(request, value))
}

fn Run.reply_failed(edit self, request: Request<Int, Int>, why: Int) {
  if @end(request) {
    @model.wanted[@model.shape.question_in(request)] = :failed(why)
  }

  @check(@graph.reply_failed(request, why))
}

fn Run.retry(edit self, group: Int) {
  @model.wanted = @model.wanted.filter((question, outcome) => {
    not (outcome is :failed(_) and @model.shape.covers(group, question.name))
  })

  @check(@graph.retry(group))
}

fn some_of(edit rng: random.Rng, count: Int, most: Int) -> List<Int> {
  List.filled_by(rng.below(most + 1), _ => rng.below(count))
}

fn random_shape(edit rng: random.Rng, size: Int) -> Shape {
  var shape = Shape { needs: [none], groups: [] }
  for name in 1..size {
    shape.needs.push(if rng.below(4) == 0 { none } else { some_of(edit rng, name, 3) })
  }

  for _ in 0..1 + rng.below(3) { shape.groups.push(some_of(edit rng, shape.needs.size, 3)) }
  for name in reverse 0..shape.needs.size {
    is_covered = List.filled_by(shape.groups.size, group => shape.covers(group, name)).has(true)
    if not is_covered { shape.groups[rng.below(shape.groups.size)].push(name) }
  }

  shape
}

fn Shape.plan(self) -> Plan<Int> {
  var plan = Plan<Int>()
  for name, needs in @needs {
    if needs is some(names) { plan.derive(name, names) } else { plan.input(name) }
  }

  for name, members in @groups { plan.group(name, members) }
  plan
}

fn Shape.inputs(self) -> List<Int> {
  List.filled_by(@needs.size, name => name).filter(name => @needs[name] is none)
}

fn Run.new(shape: Shape, inputs: [(Int, Int)]) -> Run {
  (graph, work) = Graph<Int, Int, Int>.start(shape.plan(), inputs)
  var model = Model {
    shape,
    values: List.filled_by(shape.needs.size, _ => none),
    wanted: Map(),
    shown: List.filled_by(shape.groups.size, _ => none),
  }

  for (name, value) in inputs { model.values[name] = value }
  var run = Run { graph, model }
  run.check(work)
  run
}

// Some inputs may be left out, and some repeated.
fn random_inputs(edit rng: random.Rng, names: [Int], most: Int) -> List<(Int, Int)> {
  some_of(edit rng, names.size, most).map(at => (names[at], rng.below(3)))
}

// Starts a graph, and takes it through random steps.
fn run_at_random(edit rng: random.Rng, shape: Shape, steps: Int = 60) {
  inputs = shape.inputs()
  var run = Run(shape, random_inputs(edit rng, inputs, 3 * inputs.size))
  for _ in 0..steps {
    value = rng.below(3)
    match rng.below(12) {
      0..=2 => run.set(random_inputs(edit rng, inputs, 3))
      3..=6 => if rng.choice(run.running.values()) is some(request) { run.reply(request, value) }
      7 | 8 => if rng.choice(run.requests) is some(request) { run.reply(request, value) }
      9 => if rng.choice(run.running.values()) is some(request) { run.reply_failed(request, value) }
      10 => if rng.choice(run.requests) is some(request) { run.reply_failed(request, value) }
      else => run.retry(rng.below(shape.groups.size))
    }
  }

  // Once the inputs stop changing and each request is answered, every group catches up.
  run.set(inputs.map(name => (name, 0)))
  for group in 0..shape.groups.size { run.retry(group) }
  while rng.choice(run.running.values()) is some(request) { run.reply(request, rng.below(3)) }
  for group in 0..shape.groups.size { expect run.graph.view(group).is_current }
}

test "a graph agrees with the model, whatever order things happen in" (seed: u32) {
  var rng = random.new(seed)
  size = 2 + rng.below(7)
  shape = random_shape(edit rng, size)
  run_at_random(edit rng, shape)
}

test "a graph of dozens of values agrees with the model" (seed: u32) {
  set_time_limit(120s)
  var rng = random.new(seed)
  size = 12 + rng.below(24)
  shape = random_shape(edit rng, size)
  run_at_random(edit rng, shape)
}

// A random shape seldom has a late reply come while one of its arguments is unknown. Here most
// values need a derived one, and the run is long enough for inputs to come back.
test "a graph whose values wait for each other agrees with the model" (seed: u32) {
  set_time_limit(120s)
  var rng = random.new(seed)
  shape = Shape { needs: [none, none, [0], [2], [1, 2], [2, 3]], groups: [[3], [4], [4, 5]] }
  run_at_random(edit rng, shape, steps: 300)
}

// The model can't follow a value that isn't equal to itself. So in the test below, each answer is
// worked out from its arguments, and what's shown is checked against that.
const floats: List<F64> = [0.0, 1.0, 0.0 / 0.0]
const float_graph_size = 5

fn position_of(value: F64) -> Int { floats.find(value) else 2 }

fn float_answer(name: Int, argument: fn(Int) -> F64?) -> F64 {
  var total = name
  for need in 0..float_graph_size {
    if argument(need) is some(value) { total += need + position_of(value) }
  }

  floats[total % 3]
}

fn answer_to(request: Request<Int, F64>) -> F64 {
  float_answer(request.name, need => if request.has(need) { request.argument(need) } else { none })
}

fn expect_unmixed(graph: Graph<Int, F64>, shape: Shape) {
  for group in 0..shape.groups.size {
    shown = graph.view(group).shown else continue
    for name, declared in shape.needs {
      if shown.has(name) and declared is some(needs) {
        right = float_answer(name, need => if needs.has(need) { shown.get(need) } else { none })
        expect position_of(shown.get(name)) == position_of(right)
      }
    }
  }
}

test "NaNs and another graph's replies never mix a group or hold it up" (seed: u32) {
  var rng = random.new(seed)
  shape = random_shape(edit rng, float_graph_size)
  shapes = [shape, if rng.below(2) == 0 { shape } else { random_shape(edit rng, float_graph_size) }]
  var graphs = List<Graph<Int, F64>>(), requests = List<Request<Int, F64>>()
  for each_shape in shapes {
    inputs = each_shape.inputs().map(name => (name, floats[rng.below(3)]))
    (graph, work) = Graph<Int, F64>.start(each_shape.plan(), inputs)
    graphs.push(graph)
    requests.extend(work.start)
  }

  for _ in 0..40 {
    at = rng.below(2)
    work = if rng.below(4) > 0 and rng.choice(requests) is some(request) {
      graphs[at].reply(request, answer_to(request))
    } else {
      graphs[at].set(try rng.choice(shapes[at].inputs()), floats[rng.below(3)])
    }

    requests.extend(work.start)
    expect_unmixed(graphs[at], shapes[at])
  }

  while requests.pop() is some(request) {
    requests.extend(graphs[0].reply(request, answer_to(request)).start)
  }

  expect_unmixed(graphs[0], shape)
  for group in 0..shape.groups.size { expect graphs[0].view(group).is_current }
}
