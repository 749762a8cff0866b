// A graph of values that come from slow outside requests. It keeps showing the last consistent set
// until everything needed for the next is ready.
//
// The graph never waits and reaches nothing outside. Each call that changes it returns the Work
// that the program should do, and the program hands back each reply when it comes.
//
// Each call claims that it ends and doesn't panic. A `must` line here would say the same, but would
// make each user's release prove the package again for its own types, which fails for floats.

pub module

import ./facts { Fact, is_part_of, is_superseded }
import ./newest { Changes, Newest, take_id }
import ./plan { Node, is_closed, is_in_order }
import ./visible { Visible }

pub type Plan<Name: Key + Copy + Owned> = plan.Plan<Name>
pub type Problem<Name: Owned> = plan.Problem<Name>
pub type Request<Name: Key + Copy + Owned, Value: Equal + Owned> = facts.Request<Name, Value>
pub type Snapshot<Name: Key + Copy + Owned, Value: Equal + Owned> = visible.Snapshot<Name, Value>

// What the program should do after a call. No request is in both `cancel` and `start`.
pub data Work<Name: Key + Copy + Owned, Value: Equal + Owned> {
  cancel: List<Request<Name, Value>>,
  start: List<Request<Name, Value>>,
  // The groups whose views may have changed.
  redraw: List<Name>,
}

// What a reader sees of a group. Each value that it lacks for the newest inputs is in one of the
// three lists, which are in the order that the values were declared.
pub data View<Name: Key + Copy + Owned, Value: Equal + Owned, Failure: Copy + Owned = Text> {
  // The last complete set, or none until there has been one.
  shown: Snapshot<Name, Value>?,
  // Whether that set is the one for the newest inputs.
  is_current: Bool,
  // These have been requested, or are waiting for others that are pending.
  pending: List<Name>,
  // These stay failed until they're retried, or their arguments change.
  failed: List<(Name, Failure)>,
  // These are inputs that have never been set, and values that depend on one or on a failure.
  blocked: List<Name>,
}

// Values are known by a Name, such as a variant's cases, and a request ends with a Value or a
// Failure.
pub type Graph<Name: Key + Copy + Owned, Value: Equal + Owned, Failure: Copy + Owned = Text> {
  newest: Newest<Name, Value, Failure>,
  visible: Visible<Name, Value>,
}
  claim @newest.is_at_rest()
  claim every _, group in @visible.groups {
    is_closed(@newest.nodes, group.covers) and is_in_order(@newest.nodes, group.covers)
  }
  claim @visible.indexes(@newest.nodes)
  // A group shows the newest values as soon as all of its own are known.
  claim @visible.is_caught_up(@newest.facts)

// Makes a graph, and returns it with its first work. An input that isn't given here holds up
// whatever depends on it until it's set.
pub fn Graph.start(
  declared: Plan<Name>,
  take inputs: List<(Name, Value)>,
) -> (Graph<Name, Value, Failure>, Work<Name, Value>) fails Problem<Name> {
  claim never panics except [take_id]
  claim terminates
  claim succeeds == (declared.groups_every_value() and names_inputs(old inputs, declared.nodes))
  claim if succeeds {
    result.0.is_made_from(declared) and result.0.has_values(old inputs)
  }

  claim if succeeds {
    every name, node in declared.nodes {
      if node.is_input and not mentions(old inputs, name) { not result.0.newest.facts.has(name) }
    }
  }

  claim if succeeds {
    result.0.newest.has_only_started(result.1.start) and result.1.cancel.is_empty()
  }

  claim if succeeds {
    every request in result.1.start { result.0.has_each_argument(request) }
  }

  claim if succeeds {
    every name, _ in declared.groups { result.1.redraw.has(name) }
  }

  claim if succeeds {
    every fact: Fact<Name, Value> { not result.0.has_answer(fact) }
  }

  var changes = Changes<Name, Value> {}
  var shown = Visible<Name, Value>.new(declared)
  var sought = Newest<Name, Value, Failure>.new(declared.nodes, edit changes)
  first = finish(edit sought, edit shown, changes, proof_only(sought))
  var graph = Graph<Name, Value, Failure> { newest: sought, visible: shown }
  spec unset = graph.newest
  prove every name, node in declared.nodes {
    if node.is_input { not unset.facts.has(name) }
  }

  prove every fact: Fact<Name, Value> { not graph.has_answer(fact) }
  second = graph.set_all(inputs)
  proof graph.newest.goes_on_starting(unset, first.start, second.start, second.cancel)
  (
    graph,
    Work {
      cancel: second.cancel,
      start: first.start + second.start,
      redraw: declared.groups.keys(),
    },
  )
}

// Changes one input. Giving it the value that it has does nothing.
pub fn Graph.set(edit self, take name: Name, take value: Value) -> Work<Name, Value>
    fails Problem<Name> {
  claim never panics except [take_id]
  claim terminates
  claim if succeeds { @follows(old self, result, none) } else { identical(self, old self) }
  claim succeeds == (@newest.nodes.has(old name) and @newest.nodes[old name].is_input)
  claim if succeeds { @has_value(old name, old value) }
  claim @keeps_inputs(old self, [(old name, old value)]) and @has_no_new_answer(old self)

  @set_all([(name, value)])
}

// Changes several inputs at once, so that nothing is requested or shown for a part of the change.
// If a name is repeated, its last value counts.
pub fn Graph.set_all(edit self, take inputs: List<(Name, Value)>) -> Work<Name, Value>
    fails Problem<Name> {
  claim never panics except [take_id]
  claim terminates
  claim if succeeds { @follows(old self, result, none) } else { identical(self, old self) }
  claim succeeds == names_inputs(old inputs, @newest.nodes)
  claim @has_no_new_answer(old self)
  claim if succeeds {
    @has_values(old inputs) and @keeps_inputs(old self, old inputs)
  }

  claim if succeeds {
    every request in result.cancel { is_superseded(request.arguments, @newest.facts) }
  }

  // Setting inputs for the first time forgets nothing.
  claim if every input in old inputs { not (old @newest.facts).has(input.0) } {
    is_part_of(old @newest.facts, @newest.facts)
  }

  var changes = Changes<Name, Value> {}
  @newest.set(@checked_inputs(inputs), edit changes)
  spec changed = @newest
  spec canceled = changes.canceled
  work = finish(edit @newest, edit @visible, changes, proof_only(old @newest))
  prove changed.is_told_by(old @newest, [], canceled, none)
  proof @newest.tells_it_all(old @newest, changed, canceled, work.start, work.cancel, none)

  // Setting an input answers nothing, so a request can only be canceled by being superseded.
  proof @newest.cancels_only_superseded(old @newest, changed, canceled, work.cancel)
  proof @newest.asks_nothing_twice(old @newest, changed, canceled, work.start)
  work
}

// Takes the answer to a request, even one that was canceled. It's kept if it's the first answer for
// arguments that aren't known to be out of date, and is otherwise ignored.
pub fn Graph.reply(
  edit self,
  request: Request<Name, Value>,
  take value: Value,
) -> Work<Name, Value> {
  claim never panics except [take_id]
  claim terminates
  claim @follows(old self, result, request) and is_part_of(old @newest.facts, @newest.facts)
  claim @newest.has_same_inputs(old @newest)
  claim if is_superseded(request.arguments, old @newest.facts) {
    identical(self, old self) and result.is_empty()
  }

  claim if (old @newest).awaits(request) {
    @newest.has_answer(request, old value)
  } else if not (old self).could_use(request) {
    identical(self, old self) and result.is_empty()
  }

  // No other call brings in an answer, so each is only ever shown for the arguments of its request.
  claim every fact: Fact<Name, Value> {
    if @has_answer(fact) {
      (old self).has_answer(fact) or fact.is_reply(request, old value)
    }
  }

  // Whatever order replies come in, the first answer that may yet be needed is kept.
  claim if (old self).could_use(request) { @newest.holds_reply(request, old value) }

  // The answer for a value that's missing is never thrown away.
  claim if (old @newest).lacks_just(request) { @has_value(request.name, old value) }

  var changes = Changes<Name, Value> {}
  proof @newest.awaits_what_it_lacks(request)
  @newest.answer(request, Frozen.of(value), @visible, edit changes)
  spec answered = @newest
  spec canceled = changes.canceled
  spec is_ready = not changes.ready.is_empty()
  work = finish(edit @newest, edit @visible, changes, proof_only(old @newest))
  proof @newest.tells_it_all(old @newest, answered, canceled, work.start, work.cancel, request)
  prove every started in work.start { not (old @newest).expects_answer(started) }
  prove every started in work.start { @has_each_argument(started) }
  proof if is_ready {
    @newest.uses_answer(answered, work.cancel, request, old value)
  }

  work
}

// Takes the news that a request failed. It's ignored if the request had ended or been canceled.
pub fn Graph.reply_failed(
  edit self,
  request: Request<Name, Value>,
  take failure: Failure,
) -> Work<Name, Value> {
  claim never panics except [take_id]
  claim terminates
  claim @follows(old self, result, request) and is_part_of(old @newest.facts, @newest.facts)
  claim @newest.has_same_inputs(old @newest)
  claim if is_superseded(request.arguments, old @newest.facts) {
    identical(self, old self) and result.is_empty()
  }

  claim if (old @newest).awaits(request) and (old @newest).running_id(request.name) == request.id {
    identical(@newest.last_failure(request.name), some(old failure))
  } else {
    identical(self, old self) and result.is_empty()
  }

  claim result.start.is_empty() and result.cancel.is_empty() and @has_no_new_answer(old self)

  var changes = Changes<Name, Value> {}
  @newest.record_failure(request, failure, edit changes)
  finish(edit @newest, edit @visible, changes, proof_only(old @newest))
}

// Asks again for whatever has failed among a group's members and what they depend on.
pub fn Graph.retry(edit self, name: Name) -> Work<Name, Value> fails Problem<Name> {
  claim never panics except [take_id]
  claim terminates
  claim if succeeds { @follows(old self, result, none) } else { identical(self, old self) }
  claim is_part_of(old @newest.facts, @newest.facts) and @newest.has_same_inputs(old @newest)
  claim succeeds == @visible.groups.has(name)
  claim @has_no_new_answer(old self)
  claim if succeeds {
    every covered in @visible.groups[name].covers { @newest.last_failure(covered) is none }
  }

  group = @visible.groups.get(name) else fail :not_a_group(name)
  var changes = Changes<Name, Value> {}
  @newest.retry(group.covers, edit changes)
  finish(edit @newest, edit @visible, changes, proof_only(old @newest))
}

pub fn Graph.view(self, name: Name) -> View<Name, Value, Failure> fails Problem<Name> {
  claim never panics
  claim terminates
  claim succeeds == @visible.groups.has(name)
  claim if succeeds { identical(result.shown, @visible.groups[name].shown) }

  // Reading a member, or anything that one depends on, can't panic.
  claim if succeeds and result.shown is some(shown) {
    every each: Name { shown.has(each) == @visible.groups[name].covers.has(each) }
  }

  // It's current exactly when all of its values are known, and then those are what it shows.
  claim if succeeds {
    covers = @visible.groups[name].covers
    result.is_current == (every covered in covers { @newest.facts.has(covered) })
      and if result.is_current {
        result.shown is some(shown) and shown.is_taken_from(@newest.facts, covers)
      }
  }

  // Each value that it lacks is in one list, and no other value is in any.
  claim if succeeds {
    every each: Name {
      times_listed(each, result.pending, result.failed, result.blocked)
        == Int(@visible.groups[name].covers.has(each) and not @newest.facts.has(each))
    }
  }

  claim if succeeds { @explains(result.pending, result.failed, result.blocked) }

  // A reader who's told to wait is never waiting for nothing.
  claim if succeeds and not result.pending.is_empty() {
    @newest.running_id(result.pending[0]) is not none
  }

  group = @visible.groups.get(name) else fail :not_a_group(name)
  var pending = List<Name>(), failed = List<(Name, Failure)>(), blocked = List<Name>()
  if group.unknown == 0 {
    return View { shown: group.shown, is_current: true, pending, failed, blocked }
  }

  var stuck = Set<Name>()
  for at, covered in group.covers {
    invariant every each: Name {
      times_listed(each, pending, failed, blocked)
        == Int(group.covers[..at].has(each) and not @newest.facts.has(each))
    }

    invariant every each: Name { stuck.has(each) == is_stuck(each, failed, blocked) }
    invariant @explains(pending, failed, blocked)

    prove not group.covers[..at].has(covered)
    prove every need in @newest.nodes[covered].needs { group.covers[..at].has(need) }
    proof @newest.attends_to(covered)
    if @newest.facts.has(covered) { continue }
    node = @newest.nodes[covered]
    if @newest.failure(covered) is some(failure) {
      failed.push((covered, failure))
      stuck.add(covered)
    } else if node.is_input or node.needs.any(need => stuck.has(need)) {
      blocked.push(covered)
      stuck.add(covered)
    } else {
      pending.push(covered)
    }
  }

  View { shown: group.shown, is_current: false, pending, failed, blocked }
}

fn Graph.checked_inputs(self, take inputs: List<(Name, Value)>) -> Map<Name, Frozen<Value>>
    fails Problem<Name> {
  claim succeeds == names_inputs(old inputs, @newest.nodes)
  claim if succeeds {
    every name, _ in result { mentions(old inputs, name) }
  }

  claim if succeeds {
    every name, _ in result { @newest.nodes.has(name) and @newest.nodes[name].is_input }
  }

  claim if succeeds {
    every at, input in old inputs {
      if is_last_for_its_name(old inputs, at, (old inputs).size) {
        result.has(input.0) and result[input.0].value == input.1
      }
    }
  }

  var checked = Map<Name, Frozen<Value>>()
  for (name, value) in take inputs {
    node = @newest.nodes.get(name) else fail :not_declared(name)
    if not node.is_input { fail :not_an_input(name) }
    checked[name] = Frozen.of(value)
  }

  checked
}

// Ends a call. It goes as far as it can without waiting, and shows each set that's now complete.
fn finish<Name: Key + Copy + Owned, Value: Equal + Owned, Failure: Copy + Owned>(
  edit sought: Newest<Name, Value, Failure>,
  edit shown: Visible<Name, Value>,
  take begun: Changes<Name, Value>,
  before: ProofOnly<Newest<Name, Value, Failure>>,
) -> Work<Name, Value> {
  proved require shown.is_caught_up(before.facts) and begun.leads(before.facts, sought.facts)
  proved require identical(sought.nodes, before.nodes) and shown.indexes(sought.nodes)
  proved require every name in begun.failed_or_retried { sought.nodes.has(name) }
  proved require sought.keeps_failures(before, begun.failed_or_retried)
  proved require sought.is_under_way(begun) and begun.started.is_empty()
  proved require every _, group in shown.groups { is_closed(sought.nodes, group.covers) }
  claim sought.is_at_rest() and identical(sought.nodes, old sought.nodes)
  claim is_part_of(old sought.facts, sought.facts) and shown.follows(old shown, sought.facts)
  claim shown.is_caught_up(sought.facts) and sought.has_same_inputs(old sought)
  claim every request in result.cancel { sought.has_no_use_for(request) }
  claim sought.keeps_jobs(old sought, result.cancel)
    and sought.has_started(old sought, result.start)
  claim (old sought).adds_running(result.cancel, (old begun).canceled)
  claim sought.keeps_spares(old sought) and sought.only_reuses(old sought, old shown)
  claim every fact: Fact<Name, Value> {
    if shown.shows(fact) {
      (old shown).shows(fact)
        or (sought.facts.has(fact.name) and identical(sought.facts[fact.name], fact))
    }
  }

  claim every request in result.start {
    not (old shown).shows_answer(request.name, request.arguments)
      and not (old sought).has_spare_for(request.name, request.arguments)
  }

  claim every name, group in shown.groups {
    result.redraw.has(name)
      or (identical(group, (old shown).groups[name])
        and sought.looks_the_same(before, group.covers))
  }

  claim if (old begun).ready.is_empty() and (old begun).learned.is_empty() {
    identical(sought, old sought)
      and result.start.is_empty()
      and identical(result.cancel, (old begun).canceled)
  }

  claim if (old begun).is_empty() {
    identical(sought, old sought) and identical(shown, old shown) and result.is_empty()
  }

  var changes = begun
  sought.advance(shown, edit changes)
  sought.drop_spares(changes.learned)
  proof sought.goes_on_keeping_failures(before, old sought, changes)
  redraw = shown.catch_up(sought.facts, changes, proof_only(before.facts))
  prove every name, group in shown.groups {
    if not redraw.has(name) { sought.looks_the_same(before, group.covers) }
  } by {
    sought.fails_the_same(before, group.covers, changes.failed_or_retried)
  }

  Work { cancel: changes.canceled, start: changes.started, redraw }
}

// The definitions below are for claims, and are never compiled.

// What every call keeps to. `ended` is the request that the call is a reply to, if any.
spec fn Graph.follows(
  self,
  before: Graph<Name, Value, Failure>,
  work: Work<Name, Value>,
  ended: Request<Name, Value>?,
) -> Bool {
  identical(@newest.nodes, before.newest.nodes)
    // Each group stays as it was, or moves to a complete set for the newest inputs.
    and @visible.follows(before.visible, @newest.facts)
    and @newest.is_told_by(before.newest, work.start, work.cancel, ended)
    and (every request in work.start { @has_each_argument(request) })
    and @newest.keeps_answers(before.newest)
    // A group is redrawn unless all that its view is made from is as it was.
    and (every name, group in @visible.groups {
      work.redraw.has(name)
        or (identical(group, before.visible.groups[name])
          and @newest.looks_the_same(before.newest, group.covers))
    })
    // A request is canceled only if it's superseded or its answer is in hand.
    and (every request in work.cancel { @newest.has_no_use_for(request) })
    // Nothing is requested if its answer was on the way, in hand or on show.
    and every request in work.start {
      not before.newest.expects_answer(request)
        and not before.visible.shows_answer(request.name, request.arguments)
    }
}

// The fact is a derived value that's on show, known or in hand.
spec fn Graph.has_answer(self, fact: Fact<Name, Value>) -> Bool {
  @newest.holds(fact)
    or (@visible.shows(fact)
      and @newest.nodes.has(fact.name)
      and not @newest.nodes[fact.name].is_input)
}

spec fn Graph.has_no_new_answer(self, before: Graph<Name, Value, Failure>) -> Bool {
  every fact: Fact<Name, Value> {
    if @has_answer(fact) { before.has_answer(fact) }
  }
}

spec fn Graph.could_use(self, request: Request<Name, Value>) -> Bool {
  @newest.could_use(request, @visible)
}

spec fn Graph.has_value(self, name: Name, value: Value) -> Bool {
  @newest.facts.has(name) and @newest.facts[name].value.value == value
}

// `request.argument` takes each of the value's needs without a panic.
spec fn Graph.has_each_argument(self, request: Request<Name, Value>) -> Bool {
  @newest.nodes.has(request.name) and every need: Name {
    request.has(need) == @newest.nodes[request.name].needs.has(need)
  }
}

spec fn Graph.has_values(self, inputs: [(Name, Value)]) -> Bool {
  every at, input in inputs {
    if is_last_for_its_name(inputs, at, inputs.size) { @has_value(input.0, input.1) }
  }
}

// Each input but these is as it was, whether set or not.
spec fn Graph.keeps_inputs(
  self,
  before: Graph<Name, Value, Failure>,
  changed: [(Name, Value)],
) -> Bool {
  every name, node in @newest.nodes {
    if node.is_input and not mentions(changed, name) {
      identical(@newest.facts.get(name), before.newest.facts.get(name))
    }
  }
}

spec fn Graph.is_made_from(self, declared: Plan<Name>) -> Bool {
  identical(@newest.nodes, declared.nodes)
    and (every name: Name { @visible.groups.has(name) == declared.groups.has(name) })
    and every name, group in @visible.groups { group.covers == declared.groups[name] }
}

spec fn names_inputs<Name: Key + Copy + Owned, Value: Equal + Owned>(
  inputs: [(Name, Value)],
  nodes: Map<Name, Node<Name>>,
) -> Bool {
  every input in inputs { nodes.has(input.0) and nodes[input.0].is_input }
}

spec fn mentions<Name: Key + Copy + Owned, Value: Equal + Owned>(
  inputs: [(Name, Value)],
  name: Name,
) -> Bool {
  any input in inputs { input.0 == name }
}

// Each value is in its list for the right reason.
spec fn Graph.explains(self, pending: [Name], failed: [(Name, Failure)], blocked: [Name]) -> Bool {
  (every at, name in pending {
    @newest.nodes.has(name)
      and (every need in @newest.nodes[name].needs {
        @newest.facts.has(need) or pending[..at].has(need)
      })
      and if @newest.knows_needs(name) { @newest.running_id(name) is not none }
  })
    and (every entry in failed {
      @newest.knows_needs(entry.0) and identical(@newest.last_failure(entry.0), some(entry.1))
    })
    and every name in blocked {
      @newest.nodes.has(name)
        and (@newest.nodes[name].is_input
          or any need in @newest.nodes[name].needs { is_stuck(need, failed, blocked) })
    }
}

spec fn is_stuck<Name: Exact, Failure: Exact>(
  name: Name,
  failed: [(Name, Failure)],
  blocked: [Name],
) -> Bool {
  failed.count(entry => entry.0 == name) + blocked.count_of(name) > 0
}

spec fn times_listed<Name: Exact, Failure: Exact>(
  name: Name,
  pending: [Name],
  failed: [(Name, Failure)],
  blocked: [Name],
) -> Int {
  pending.count_of(name) + failed.count(entry => entry.0 == name) + blocked.count_of(name)
}

spec fn Work.is_empty(self) -> Bool {
  @cancel.is_empty() and @start.is_empty() and @redraw.is_empty()
}

spec fn is_last_for_its_name<Name: Key + Copy + Owned, Value: Equal + Owned>(
  inputs: [(Name, Value)],
  at: Int,
  end: Int,
) -> Bool {
  every later in at + 1..end { inputs[later].0 != inputs[at].0 }
}
