// Runs random graphs beside a slow model, which works everything out again after each step. Names
// are positions, and most runs have only three values, so that different inputs often agree.
import derived { Graph, Plan, Request, Work }
import random
import ./shapes { Question, Shape, random_shape, some_of, with_live_inputs }

type Outcome = running | answered(Int) | failed(Int)

type Model {
  shape: Shape,
  // The newest inputs, with none for each derived value.
  inputs: List<Int?>,
  wanted: Map<Question, Outcome>,
  groups: List<Group>,
  // The questions that have had an answer or a failure, in the order that those came.
  arrivals: List<Question> = [],
}

type Group {
  covers: List<Int>,
  // The target's inputs, and what's known from them.
  values: List<Int?>,
  // What those were when they were last complete.
  shown: List<Int?>? = none,
  setbacks: List<(Int, Int)> = [],
  // A paused group has no target, and its values mean nothing.
  is_paused: Bool = false,
}

// What a derived value has to ask, given these values.
fn Shape.question(self, name: Int, values: [Int?]) -> Question? {
  var arguments = List<Int>()
  for need in try @needs[name] { arguments.push(try values[need]) }
  Question { name, arguments }
}

fn Shape.question_in(self, request: Request<Int, Int>) -> Question {
  needs = @needs[request.name] else panic("an input was requested")
  Question { name: request.name, arguments: needs.map(need => request.argument(need)) }
}

fn Model.could_use(self, group: Group, question: Question) -> Bool {
  needs = @shape.needs[question.name] else panic("an input was requested")
  for at, need in needs {
    if group.values[need] is some(value) and value != question.arguments[at] { return false }
  }

  not group.is_paused and group.covers.has(question.name)
}

fn Model.answers_on_show(self) -> Map<Question, Int> {
  var answers = Map<Question, Int>()
  for group in @groups {
    values = group.shown else continue
    for name in group.covers {
      if @shape.question(name, values) is some(question) and values[name] is some(value) {
        answers[question] = value
      }
    }
  }

  answers
}

fn Group.is_complete(self) -> Bool { @covers.all(name => @values[name] is not none) }

// The group's inputs for which these values aren't the newest.
fn Model.outdated(self, group: Group, values: [Int?]) -> List<Int> {
  group.covers.filter(name => @shape.needs[name] is none and values[name] != @inputs[name])
}

fn Model.is_current(self, group: Group) -> Bool {
  not group.is_paused and group.shown is some(values) and @outdated(group, values).is_empty()
}

fn Model.failure(self, group: Group, name: Int) -> Int? {
  if @wanted.get(try @shape.question(name, group.values)) is some(:failed(why)) {
    why
  } else {
    none
  }
}

fn Model.failures(self, group: Group) -> List<(Int, Int)> {
  if group.is_paused { return [] }
  group.covers.filter_map(name => (name, try @failure(group, name)))
}

fn Model.is_stuck(self, group: Group, name: Int) -> Bool {
  needs = @shape.needs[name] else return group.values[name] is none
  @failure(group, name) is not none or needs.any(need => @is_stuck(group, need))
}

fn Model.work_out(self, edit group: Group) {
  for name in group.covers {
    if @shape.needs[name] is none { continue }
    group.values[name] = none
    question = @shape.question(name, group.values) else continue
    if @wanted.get(question) is some(:answered(value)) { group.values[name] = value }
  }

  if group.is_complete() {
    group.shown = group.values
    group.setbacks = []
  }
}

fn Model.settled(self, take before: Group) -> Group {
  if before.is_paused { return before }
  var group = before
  @work_out(edit group)
  changed = @outdated(group, group.values)
  is_ordinary = changed.any(name => not @shape.live.has(name))
  is_stuck = group.covers.any(name => @is_stuck(group, name))
  if not changed.is_empty()
      and (group.is_complete() or is_ordinary or @is_current(group) or is_stuck) {
    if not @failures(group).is_empty() { group.setbacks = @failures(group) }
    if is_ordinary { group.setbacks = [] }
    group.values = @inputs
    @work_out(edit group)
  }

  group
}

fn Model.record(edit self, question: Question, outcome: Outcome) {
  @wanted[question] = outcome
  @arrivals.retain(earlier => earlier != question)
  @arrivals.push(question)
}

// The answers and failures that no group shows, and for which each target that could use them lacks
// an argument, in the order that they came.
fn Model.spares(self) -> List<Question> {
  on_show = @answers_on_show()
  @arrivals.filter(question => {
    @wanted.get(question) is some(:answered(_) | :failed(_))
      and not on_show.has(question)
      and @groups.all(group => {
        not @could_use(group, question) or @shape.question(question.name, group.values) is none
      })
  })
}

// A graph with few groups does this at once.
fn Model.let_go_of_earlier_spares(edit self) {
  var counts = Map<Int, Int>()
  for question in reverse @spares() {
    counts.increment(question.name)
    if counts[question.name] > 32 { @wanted.swap_remove(question) }
  }
}

fn Model.settle(edit self) {
  for question, value in @answers_on_show() { @wanted[question] = :answered(value) }
  @groups = @groups.map(group => @settled(group))
  @wanted = @wanted.filter((question, _) => @groups.any(group => @could_use(group, question)))
  if @wanted.size > 32 { @let_go_of_earlier_spares() }
  for group in @groups {
    if group.is_paused { continue }
    for name in group.covers {
      question = @shape.question(name, group.values) else continue
      if not @wanted.has(question) { @wanted[question] = :running }
    }
  }
}

// The graph, the model, and what the program that drives them has seen.
type Run {
  graph: Graph<Int, Int, Int>,
  model: Model,
  requests: List<Request<Int, Int>> = [],
  running: Map<Question, Request<Int, Int>> = Map(),
  replies: Set<(Question, Int)> = Set(),
  screen: Map<Int, Text> = Map(),
  // The inputs after each step, and the earliest of those moments that each group can be showing.
  moments: List<List<Int?>> = [],
  shown_since: Map<Int, Int> = Map(),
  // The groups that were paused after the last step.
  paused: Set<Int> = Set(),
}

fn Run.picture(self, group: Int) -> Text {
  view = @graph.view(group)
  values = List.filled_by(@model.inputs.size, name => {
    if view.shown is some(shown) and shown.has(name) { "{shown.get(name)}" } else { "-" }
  })

  lists = "{view.pending} {view.failed} {view.blocked} {view.setbacks}"
  "{view.shown is none} {values} {view.is_current} {view.is_paused} {lists}"
}

fn Model.picture(self, group: Group) -> Text {
  values = List.filled_by(@inputs.size, name => {
    is_covered = group.covers.has(name)
    if is_covered and group.shown is some(shown) and shown[name] is some(n) { "{n}" } else { "-" }
  })

  lacking = group.covers.filter(name => not group.is_paused and group.values[name] is none)
  pending = lacking.filter(name => not @is_stuck(group, name))
  blocked = lacking.filter(name => @is_stuck(group, name) and @failure(group, name) is none)
  lists = "{pending} {@failures(group)} {blocked} {group.setbacks}"
  "{group.shown is none} {values} {@is_current(group)} {group.is_paused} {lists}"
}

// Does the work, and compares what's then running and on the screen with the model.
fn Run.check(edit self, work: Work<Int, Int>) {
  @model.settle()
  for request in work.cancel {
    question = @model.shape.question_in(request)
    expect @running.swap_remove(question)?.id == request.id
    expect @model.wanted.get(question) != :running
  }

  for request in work.start {
    expect not @requests.any(earlier => earlier.id == request.id)
    expect @running.put(@model.shape.question_in(request), request) is none
    @requests.push(request)
  }

  expect Set.of(@running.keys()) == Set.of(@model.wanted.filter((_, it) => it == :running).keys())
  expect Set.of(work.redraw).size == work.redraw.size
  expect not work.redraw.any(group => @paused.has(group) and @model.groups[group].is_paused)
  for group in work.redraw { @screen[group] = @picture(group) }
  @moments.push(@model.inputs)
  for group in 0..@model.groups.size {
    expect @picture(group) == @model.picture(@model.groups[group])
    expect @screen[group] == @picture(group)
    @check_shown_was_replied(group)
    @check_shown_is_no_earlier(group)
    if @model.groups[group].is_paused { @paused.add(group) } else { @paused.swap_remove(group) }
  }
}

// This doesn't rely on the model. Each value on show was once the reply for the values beside it.
fn Run.check_shown_was_replied(self, group: Int) {
  shown = @graph.view(group).shown else return
  for name, needs in @model.shape.needs {
    if shown.has(name) and needs is some(names) {
      question = Question { name, arguments: names.map(need => shown.get(need)) }
      expect @replies.has((question, shown.get(name)))
    }
  }
}

// Nor does this. The inputs on show stood together, and no earlier than those that they replaced.
fn Run.check_shown_is_no_earlier(edit self, group: Int) {
  shown = @graph.view(group).shown else return
  inputs = @model.shape.inputs().filter(name => shown.has(name))
  since = @shown_since.get(group) else 0
  later =
    @moments[since..].find_where(moment => inputs.all(name => moment[name] == shown.get(name)))
  @shown_since[group] = since + (later else panic("no such moment"))
}

fn Run.set(edit self, inputs: List<(Int, Int)>) {
  for (name, value) in inputs { @model.inputs[name] = value }
  before = @model.groups
  work = @graph.set_all(inputs)
  @check(work)
  for group in work.redraw {
    expect before[group].covers.any(name => {
      before[group].values[name] != @model.groups[group].values[name]
    })
  }
}

// Whether this request was the one that's running for its question.
fn Run.end(edit self, request: Request<Int, Int>) -> Bool {
  question = @model.shape.question_in(request)
  @running.get(question)?.id == request.id and @running.swap_remove(question) is not none
}

// The first answer to any question is taken. Settling drops it again if it can't be needed.
fn Run.reply(edit self, request: Request<Int, Int>, value: Int) {
  question = @model.shape.question_in(request)
  _ = @end(request)
  @replies.add((question, value))
  is_answered = @model.wanted.get(question) is some(:answered(_))
  if not is_answered and not @model.answers_on_show().has(question) {
    @model.record(question, :answered(value))
  }

  @check(@graph.reply(request, value))
}

fn Run.reply_failed(edit self, request: Request<Int, Int>, why: Int) {
  if @end(request) {
    @model.record(@model.shape.question_in(request), :failed(why))
  }

  @check(@graph.reply_failed(request, why))
}

fn Run.retry(edit self, group: Int) {
  if @model.groups[group].is_paused { return @check_nothing(@graph.retry(group)) }
  @model.wanted = @model.wanted.filter((question, outcome) => {
    not (outcome is :failed(_) and @model.could_use(@model.groups[group], question))
  })

  @model.groups[group].setbacks = []
  @check(@graph.retry(group))
}

fn Run.pause(edit self, group: Int) {
  work = @graph.pause(group)
  if @model.groups[group].is_paused { return @check_nothing(work) }
  @model.groups[group].is_paused = true
  @model.groups[group].setbacks = []
  expect work.redraw == [group] and work.start.is_empty()
  @check(work)
}

fn Run.resume(edit self, group: Int) {
  work = @graph.resume(group)
  if not @model.groups[group].is_paused { return @check_nothing(work) }
  @model.groups[group].is_paused = false
  @model.groups[group].values = @model.inputs
  expect work.redraw == [group] and work.cancel.is_empty()
  @check(work)
}

fn Run.check_nothing(edit self, work: Work<Int, Int>) {
  expect work.cancel.is_empty() and work.start.is_empty() and work.redraw.is_empty()
  @check(work)
}

fn Run.new(shape: Shape, inputs: [(Int, Int)]) -> Run {
  (graph, work) = Graph<Int, Int, Int>.start(shape.plan(), inputs)
  var values = List<Int?>.filled(shape.needs.size, none)
  for (name, value) in inputs { values[name] = value }
  groups = List.filled_by(shape.groups.size, group => {
    covers = List.filled_by(values.size, name => name).filter(name => shape.covers(group, name))
    Group { covers, values }
  })

  model = Model { shape, inputs: values, wanted: Map(), groups }
  var run = Run { graph, model }
  run.check(work)
  run
}

// Some inputs may be left out, and some repeated.
fn random_inputs(edit rng: random.Rng, names: [Int], most: Int) -> List<(Int, Int)> {
  some_of(edit rng, names.size, most).map(at => (names[at], rng.below(3)))
}

// Starts a graph, and takes it through random steps.
fn run_at_random(edit rng: random.Rng, shape: Shape, steps: Int = 60, has_pauses: Bool = false) {
  inputs = shape.inputs()
  var run = Run(shape, random_inputs(edit rng, inputs, 3 * inputs.size))
  for _ in 0..steps {
    if has_pauses and rng.below(3) == 0 {
      group = rng.below(shape.groups.size)
      if rng.below(5) < 2 { run.pause(group) } else { run.resume(group) }
    }

    value = rng.below(3)
    match rng.below(12) {
      0..=2 => run.set(random_inputs(edit rng, inputs, 3))
      3..=6 => if rng.choice(run.running.values()) is some(request) { run.reply(request, value) }
      7 | 8 => if rng.choice(run.requests) is some(request) { run.reply(request, value) }
      9 => if rng.choice(run.running.values()) is some(request) { run.reply_failed(request, value) }
      10 => if rng.choice(run.requests) is some(request) { run.reply_failed(request, value) }
      else => run.retry(rng.below(shape.groups.size))
    }
  }

  // Once the inputs stop changing and each request is answered, every group catches up.
  run.set(inputs.map(name => (name, 0)))
  for group in 0..shape.groups.size { run.resume(group) }
  for group in 0..shape.groups.size { run.retry(group) }
  while rng.choice(run.running.values()) is some(request) { run.reply(request, rng.below(3)) }
  for group in 0..shape.groups.size { expect run.graph.view(group).is_current }
}

test "a graph agrees with the model, whatever order things happen in" (seed: u32) {
  var rng = random.new(seed)
  size = 2 + rng.below(7)
  shape = random_shape(edit rng, size)
  run_at_random(edit rng, shape)
}

test "a graph of dozens of values agrees with the model" (seed: u32) {
  set_time_limit(120s)
  var rng = random.new(seed)
  size = 12 + rng.below(24)
  shape = random_shape(edit rng, size)
  run_at_random(edit rng, shape)
}

// A random shape seldom has a late reply come while one of its arguments is unknown. Here most
// values need a derived one, and the run is long enough for inputs to come back.
test "a graph whose values wait for each other agrees with the model" (seed: u32) {
  set_time_limit(120s)
  var rng = random.new(seed)
  shape = Shape { needs: [none, none, [0], [2], [1, 2], [2, 3]], groups: [[3], [4], [4, 5]] }
  run_at_random(edit rng, shape, steps: 300)
}

test "a graph with live inputs agrees with the model" (seed: u32) {
  set_time_limit(120s)
  var rng = random.new(seed)
  size = 2 + rng.below(16)
  shape = random_shape(edit rng, size)
  run_at_random(edit rng, with_live_inputs(edit rng, shape), steps: 100)
}

// Here the groups overlap and move at different speeds, so they often have different targets, and
// one of them is in the shared part.
test "groups that share values but not targets agree with the model" (seed: u32) {
  set_time_limit(120s)
  var rng = random.new(seed)
  shape = Shape {
    needs: [none, none, none, [0], [3], [1], [3, 5], [2, 5], [4]],
    groups: [[4], [6, 8], [4, 7], [5], [8]],
    live: if rng.below(2) == 0 { [0] } else { [0, 2] },
  }

  run_at_random(edit rng, shape, steps: 300)
}

test "a graph whose groups are paused and resumed agrees with the model" (seed: u32) {
  set_time_limit(120s)
  var rng = random.new(seed)
  size = 2 + rng.below(12)
  var shape = random_shape(edit rng, size)
  if rng.below(3) > 0 { shape = with_live_inputs(edit rng, shape) }
  run_at_random(edit rng, shape, steps: 100, has_pauses: true)
}

// Two of these groups are the same, one is inside another, and one needs no request.
test "paused groups that share values with others agree with the model" (seed: u32) {
  set_time_limit(120s)
  var rng = random.new(seed)
  shape = Shape {
    needs: [none, none, none, [0], [3], [1], [3, 5], [2, 5]],
    groups: [[4], [4], [4, 6], [5, 7], [5], [0, 2]],
    live: some_of(edit rng, 3, 2),
  }

  run_at_random(edit rng, shape, steps: 200, has_pauses: true)
}

// The groups share values that need derived ones, and there are enough different answers for those
// to have more than 32 spares. One group or another nearly always lacks an argument.
test "groups whose values have many spares agree with the model" (seed: u32) {
  set_time_limit(120s)
  var rng = random.new(seed)
  shape = Shape {
    needs: [none, none, [0], [2], [3], [1]],
    groups: [[3], [3], [4], [4], [3, 5], [4, 5]],
    live: [0],
  }

  var run = Run(shape, [(0, 0), (1, 0)])
  for tick in 1..=400 {
    run.set([(0, tick)])
    (group, value) = (rng.below(shape.groups.size), rng.below(60))
    match rng.below(30) {
      0 => run.pause(group)
      1..=4 => run.resume(group)
      5 => run.retry(group)
      6 => run.set([(1, value)])
      7 | 8 => if rng.choice(run.running.values()) is some(request) { run.reply_failed(request, 0) }
      9..=11 => if rng.choice(run.requests) is some(request) { run.reply(request, value) }
      else => {}
    }

    if rng.choice(run.running.values()) is some(request) { run.reply(request, rng.below(60)) }
  }
}

// Each round answers only the requests that were running when it began, with a new tick before each
// reply. A target takes at most one round for each value in it.
test "a group keeps moving on, however fast its live inputs change" (seed: u32) {
  set_time_limit(120s)
  var rng = random.new(seed)
  size = 2 + rng.below(7)
  var shape = random_shape(edit rng, size)
  shape.live = shape.inputs()
  var run = Run(shape, shape.live.map(name => (name, 0))), tick = 0
  for _ in 0..3 {
    began = tick
    for _ in 0..2 * size {
      for request in run.running.values() {
        tick += 1
        run.set(shape.live.map(name => (name, tick)))
        run.reply(request, rng.below(3))
      }
    }

    for group in 0..shape.groups.size {
      shown = run.graph.view(group).shown else panic("it should have shown something")
      expect shape.live.all(name => not shown.has(name) or shown.get(name) >= began)
    }
  }
}
