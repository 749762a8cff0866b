// A graph of values that come from slow outside requests. It keeps showing the last consistent set
// until everything needed for the next is ready.
//
// The graph never waits and reaches nothing outside. Each call that changes it returns the Work
// that the program should do, and the program hands back each reply when it comes. AGENTS.md says
// how the modules fit together.
//
// Each call claims that it ends and doesn't panic. A `must` line here would say the same, but would
// make each user's release prove the package again for its own types, which fails for floats.

pub module

part derived_terms

import ./facts { Arguments, Fact, Stamped }
import ./lane { News }
import ./lanes { FoundGroup, Lanes }
import ./ledger { Ledger, take_next }
import ./plan { Node, is_closed, is_in_order }
import ./target { Target }
import ./visible

pub type Plan<Name: Key + Copy + Owned> = plan.Plan<Name>
pub type Problem<Name: Owned> = plan.Problem<Name>
pub type Request<Name: Key + Copy + Owned, Value: Equal + Owned> = facts.Request<Name, Value>
pub type Snapshot<Name: Key + Copy + Owned, Value: Equal + Owned> = visible.Snapshot<Name, Value>

// What the program should do after a call. No request is in both `cancel` and `start`.
pub data Work<Name: Key + Copy + Owned, Value: Equal + Owned> {
  cancel: List<Request<Name, Value>>,
  start: List<Request<Name, Value>>,
  // The groups whose views may have changed.
  redraw: List<Name>,
}

// What a reader sees of a group. Each value that its target lacks is pending, failed or blocked.
// The lists are in the order that the values were declared.
pub data View<Name: Key + Copy + Owned, Value: Equal + Owned, Failure: Copy + Owned = Text> {
  // The last complete set, or none until there has been one.
  shown: Snapshot<Name, Value>?,
  // Whether that set is the one for the newest inputs.
  is_current: Bool,
  // These have been requested, or are waiting for others that are pending.
  pending: List<Name>,
  // These stay failed until they're retried, or their arguments change.
  failed: List<(Name, Failure)>,
  // These are inputs that have never been set, and values that depend on one or on a failure.
  blocked: List<Name>,
  // What had failed when the group last gave up on a target for newer live inputs. It's emptied by
  // a complete set, a retry or a change to an ordinary input.
  setbacks: List<(Name, Failure)>,
  // A paused group keeps the set that it showed. It's never current, and its lists are empty.
  is_paused: Bool = false,
}

// Values are known by a Name, such as a variant's cases, and a request ends with a Value or a
// Failure.
pub type Graph<Name: Key + Copy + Owned, Value: Equal + Owned, Failure: Copy + Owned = Text> {
  lanes: Lanes<Name, Value, Failure>,
  ledger: Ledger<Name, Value, Failure>,
  next_input_stamp: Int,
  // This is empty between calls, and is kept so that they needn't allocate it.
  news: News<Name, Value>,
}
  claim @news.is_empty()
  // Each group's target is only behind while it waits, and has a request for whatever it can ask.
  // Each derived value that it knows or shows is an answer in the ledger.
  claim @lanes.is_served(@ledger, [])
  // A request ends as soon as no target could use it.
  claim @ledger.is_wanted(@lanes, [])

// Makes a graph, and returns it with its first work. An input that isn't given here holds up
// whatever depends on it until it's set.
pub fn Graph.start(
  declared: Plan<Name>,
  take inputs: List<(Name, Value)>,
) -> (Graph<Name, Value, Failure>, Work<Name, Value>) fails Problem<Name> {
  claim never panics except [take_next]
  claim terminates
  claim succeeds == (declared.groups_every_value() and names_inputs(old inputs, declared.nodes))
  claim if succeeds {
    result.0.lanes.is_made_from(declared) and has_values(result.0.lanes, old inputs)
  }

  claim if succeeds {
    every lane in result.0.lanes.all {
      lane.held().is_empty()
        and not lane.visible.has_paused()
        and every name, node in lane.target.nodes {
          if node.is_input and not mentions(old inputs, name) { lane.newest(name) is none }
        }
    }
  }

  claim if succeeds {
    result.0.ledger.has_only_started(result.0.lanes, result.1.start) and result.1.cancel.is_empty()
  }

  claim if succeeds {
    every request in result.1.start { has_each_argument(result.0.lanes, request) }
  }

  claim if succeeds {
    every name, _ in declared.groups { result.1.redraw.has(name) }
  }

  claim if succeeds {
    every fact: Fact<Name, Value> { not result.0.ledger.holds(fact) }
  }

  declared.check_grouped()
  var news = News<Name, Value> {}, ledger = Ledger<Name, Value, Failure>.new()
  var lanes = Lanes<Name, Value, Failure>.new(declared, edit news)
  spec outset = Outset { lanes, ledger, ended: none }
  prove names_inputs(old inputs, declared.nodes)
    == names_inputs(old inputs, lanes.all[0].target.nodes)
  check_inputs(inputs, lanes)
  given = stamped(inputs, 0)
  spec values = given
  prove lanes.is_served(ledger, news.asked)
  lanes.set(given, ledger, edit news)
  proof lanes.stay_as_made(outset.lanes, declared)
  prove every at, lane in lanes.all { lane.held().is_empty() } by {
    lane.takes_first_inputs(outset.lanes.all[at], ledger, news)
  }

  proof gives_values(lanes, outset.lanes, values, old inputs)
  work = finish(edit ledger, lanes, edit news, proof_only(outset))
  prove work.cancel.is_empty() or outset.ledger.awaits(work.cancel[0])
  (
    Graph { lanes, ledger, next_input_stamp: 1, news },
    Work { ..work, redraw: declared.groups.keys() },
  )
}

// Changes one input. Giving it the value that it has does nothing.
pub fn Graph.set(edit self, take name: Name, take value: Value) -> Work<Name, Value>
    fails Problem<Name> {
  claim never panics except [take_next]
  claim terminates
  claim if succeeds { @follows(old self, result, none) } else { identical(self, old self) }
  claim succeeds == @lanes.all[0].target.is_input(old name)
  claim @lanes.keeps_pauses(old @lanes)
  claim if succeeds {
    has_value(@lanes, old name, old value) and @follows_inputs(old self)
  }

  claim keeps_inputs(@lanes, old @lanes, [(old name, old value)]) and @has_no_new_answer(old self)

  @set_all([(name, value)])
}

// Changes several inputs at once, so that nothing is requested or shown for a part of the change.
// If a name is repeated, its last value counts.
pub fn Graph.set_all(edit self, take inputs: List<(Name, Value)>) -> Work<Name, Value>
    fails Problem<Name> {
  claim never panics except [take_next]
  claim terminates
  claim if succeeds { @follows(old self, result, none) } else { identical(self, old self) }
  claim succeeds == names_inputs(old inputs, @lanes.all[0].target.nodes)
  claim @lanes.keeps_pauses(old @lanes)
  claim @has_no_new_answer(old self)
  claim if succeeds {
    has_values(@lanes, old inputs)
      and keeps_inputs(@lanes, old @lanes, old inputs)
      and @follows_inputs(old self)
  }

  // Setting an input answers nothing, so a request can only be canceled by being of no use.
  claim if succeeds {
    every request in result.cancel { not @lanes.may_use(request.name, request.arguments) }
  }

  spec outset = @outset(none)
  check_inputs(inputs, @lanes)
  given = stamped(inputs, take_next(edit @next_input_stamp))
  spec values = given
  @lanes.set(given, @ledger, edit @news)
  proof gives_values(@lanes, outset.lanes, values, old inputs)
  finish(edit @ledger, @lanes, edit @news, proof_only(outset))
}

// Takes the answer to a request, even one that was canceled. It's kept if it's the first answer for
// arguments that some group's target could use, and is otherwise ignored.
pub fn Graph.reply(
  edit self,
  request: Request<Name, Value>,
  take value: Value,
) -> Work<Name, Value> {
  claim never panics except [take_next]
  claim terminates
  claim @follows(old self, result, request)
  claim @lanes.keeps_pauses(old @lanes)

  // A target is only left for the newest inputs, once it has been shown or has met a failure.
  claim every at, lane in @lanes.all {
    was = (old @lanes).all[at]
    lane.has_same_newest(was)
      and (lane.keeps_target(was) or lane.leaves_target(was, was.target.may_fail_in(old @ledger)))
  }

  // Whatever order replies come in, the first answer that may yet be needed is kept.
  claim if (old self).could_use(request) {
    @ledger.holds_reply(request, old value) or not @lanes.may_use(request.name, request.arguments)
  } else {
    identical(self, old self) and result.is_empty()
  }

  // No other call brings in an answer, so each is only ever shown for the arguments of its request.
  claim every fact: Fact<Name, Value> {
    if @ledger.holds(fact) {
      (old @ledger).holds(fact) or fact.is_reply(request, old value)
    }
  }

  // The answer for a value that a target lacks is never thrown away.
  claim every at, lane in @lanes.all {
    was = (old @lanes).all[at]
    if was.target.asks(request.name, request.arguments) and lane.keeps_target(was) {
      lane.target.facts.get(request.name) is some(fact) and fact.is_reply(request, old value)
    }
  }

  spec outset = @outset(request)
  var canceled = List<Request<Name, Value>>()
  if @ledger.answer(request, Frozen.of(value), @lanes, edit canceled) {
    proof ends_request(outset, @ledger, request, canceled)
    @lanes.hear(request, false, @ledger, edit @news)
    proof uses_answer(outset, @lanes, @ledger, @news, request, old value)
  } else {
    proof ignores_answer(outset, @news, request)
  }

  finish(edit @ledger, @lanes, edit @news, proof_only(outset), canceled)
}

// Takes the news that a request failed. It's ignored if the request had ended or been canceled. A
// group whose target it holds up takes the newest inputs, which may start and cancel requests.
pub fn Graph.reply_failed(
  edit self,
  request: Request<Name, Value>,
  take failure: Failure,
) -> Work<Name, Value> {
  claim never panics except [take_next]
  claim terminates
  claim @follows(old self, result, request) and @has_no_new_answer(old self)
  claim @lanes.keeps_pauses(old @lanes)
  claim if (old @ledger).awaits(request) {
    identical(@ledger.failure(request.name, request.arguments), some(old failure))
      or not @lanes.may_use(request.name, request.arguments)
  } else {
    identical(self, old self) and result.is_empty()
  }

  claim if not (old @lanes).may_use(request.name, request.arguments) {
    identical(self, old self) and result.is_empty()
  }

  // It only moves a group that was behind, and whose target lacks just this answer.
  claim every at, lane in @lanes.all {
    was = (old @lanes).all[at]
    lane.has_same_values(was)
      or (was.target.asks(request.name, request.arguments)
        and lane.has_same_newest(was)
        and (lane.keeps_target(was) or lane.leaves_target(was, true))
        and not was.held().is_empty())
  }

  claim if every lane in (old @lanes).all { lane.held().is_empty() } {
    result.start.is_empty() and result.cancel.is_empty()
  }

  spec outset = @outset(request)
  if @ledger.record_failure(request, failure) {
    proof ends_request(outset, @ledger, request, [])
    @lanes.hear(request, true, @ledger, edit @news)
    proof meets_failure(outset, @lanes, @ledger, request)
  }

  spec failed = @ledger
  work = finish(edit @ledger, @lanes, edit @news, proof_only(outset))
  proof needs_no_work(outset, @lanes, failed, work)
  work
}

// Asks again for whatever has failed that the group's target could use, and empties its setbacks.
// It does nothing if the group is paused.
pub fn Graph.retry(edit self, name: Name) -> Work<Name, Value> fails Problem<Name> {
  claim never panics except [take_next]
  claim terminates
  claim if succeeds { @follows(old self, result, none) } else { identical(self, old self) }
  claim if succeeds {
    every at, lane in @lanes.all { lane.has_same_values((old @lanes).all[at]) }
  }

  claim succeeds == (old @lanes).has_group(name)
  claim @has_no_new_answer(old self)
  claim if succeeds and (old @lanes).is_paused(name) {
    identical(self, old self) and result.is_empty()
  }

  claim if succeeds and not (old @lanes).is_paused(name) {
    was = (old @lanes).of_group(name)
    @lanes.of_group(name).setbacks().is_empty()
      and every covered in was.visible.groups[name].covers {
        every arguments: Arguments<Name, Value> {
          if was.target.may_use(covered, arguments) { @ledger.failure(covered, arguments) is none }
        }
      }
  }

  spec outset = @outset(none)
  FoundGroup { lane, group, is_paused } = @lanes.find_group(name)
  if is_paused { return Work.nothing() }
  retried = @ledger.forget_all_failures(group.covers, lane.target)
  proof forgets_only_failures(outset, @ledger, retried, lane.target)
  @lanes.retry(name, retried, @ledger, edit @news)
  finish(edit @ledger, @lanes, edit @news, proof_only(outset))
}

// Keeps a group showing what it does, and stops the work that no other group needs. It does nothing
// if the group is paused already.
pub fn Graph.pause(edit self, name: Name) -> Work<Name, Value> fails Problem<Name> {
  claim never panics except [take_next]
  claim terminates
  claim if succeeds { @follows(old self, result, none) } else { identical(self, old self) }
  claim succeeds == (old @lanes).has_group(name)
  claim @has_no_new_answer(old self)
  claim if succeeds {
    @lanes.sets_paused(old @lanes, name, true) and result.start.is_empty()
  }

  claim if succeeds {
    every at, lane in @lanes.all { lane.leaves_unpaused_alone((old @lanes).all[at]) }
  }

  claim if succeeds and (old @lanes).is_paused(name) {
    identical(self, old self) and result.is_empty()
  }

  if @lanes.find_group(name).is_paused { return Work.nothing() }
  spec outset = @outset(none)
  @lanes.pause(name, edit @news, proof_only(@ledger))
  finish(edit @ledger, @lanes, edit @news, proof_only(outset))
}

// Gives a paused group the newest inputs as its target. It does nothing if the group isn't paused.
pub fn Graph.resume(edit self, name: Name) -> Work<Name, Value> fails Problem<Name> {
  claim never panics except [take_next]
  claim terminates
  claim if succeeds { @follows(old self, result, none) } else { identical(self, old self) }
  claim succeeds == (old @lanes).has_group(name)
  claim @has_no_new_answer(old self)
  claim if succeeds { @lanes.sets_paused(old @lanes, name, false) }
  claim if succeeds {
    if (old @lanes).is_paused(name) {
      @lanes.of_group(name).held().is_empty() and @lanes.of_group(name).setbacks().is_empty()
    } else {
      identical(self, old self) and result.is_empty()
    }
  }

  if not @lanes.find_group(name).is_paused { return Work.nothing() }
  spec outset = @outset(none)
  @lanes.resume(name, @ledger, edit @news)
  finish(edit @ledger, @lanes, edit @news, proof_only(outset))
}

fn Work.nothing() -> Work<Name, Value> { Work { cancel: [], start: [], redraw: [] } }

pub fn Graph.view(self, name: Name) -> View<Name, Value, Failure> fails Problem<Name> {
  claim never panics
  claim terminates
  spec own = @lanes.of_group(name)

  claim succeeds == @lanes.has_group(name)
  claim if succeeds {
    identical(result.shown, own.visible.groups[name].shown)
      and identical(result.setbacks, own.setbacks())
  }

  // Reading a member, or anything that one depends on, can't panic.
  claim if succeeds and result.shown is some(shown) {
    every each: Name { shown.has(each) == own.visible.groups[name].covers.has(each) }
  }

  claim if succeeds { result.is_paused == @lanes.is_paused(name) }
  claim if succeeds and result.is_paused {
    not result.is_current
      and result.pending.is_empty()
      and result.failed.is_empty()
      and result.blocked.is_empty()
      and result.setbacks.is_empty()
  }

  // Otherwise it's current exactly when all of its values are known. Then those are what it shows,
  // and they're for the newest inputs.
  claim if succeeds and not result.is_paused {
    covers = own.visible.groups[name].covers
    result.is_current == (every covered in covers { own.target.facts.has(covered) })
      and if result.is_current {
        own.held().is_empty()
          and result.shown is some(shown)
          and shown.is_taken_from(own.target.facts, covers)
      }
  }

  // Each value that it lacks is in one list, and no other value is in any.
  claim if succeeds and not result.is_paused {
    every each: Name {
      times_listed(each, result.pending, result.failed, result.blocked)
        == Int(own.visible.groups[name].covers.has(each) and not own.target.facts.has(each))
    }
  }

  claim if succeeds {
    explains(own.target, @ledger, result.pending, result.failed, result.blocked)
  }

  // A reader who's told to wait is never waiting for nothing.
  claim if succeeds and not result.pending.is_empty() {
    is_fetched(own.target, @ledger, result.pending[0])
  }

  FoundGroup { lane, group, is_paused } = @lanes.find_group(name)
  target = lane.target
  prove lane.is_settled() and lane.is_served(@ledger, [], [])
  proof lane.works_for(name)
  var pending = List<Name>(), failed = List<(Name, Failure)>(), blocked = List<Name>()
  if is_paused or group.unknown == 0 {
    return View {
      shown: group.shown,
      is_current: not is_paused,
      pending,
      failed,
      blocked,
      setbacks: lane.setbacks(),
      is_paused,
    }
  }

  var stuck = Set<Name>()
  for at, covered in group.covers {
    invariant every each: Name {
      times_listed(each, pending, failed, blocked)
        == Int(group.covers[..at].has(each) and not target.facts.has(each))
    }

    invariant every each: Name { stuck.has(each) == is_stuck(each, failed, blocked) }
    invariant explains_pending(target, @ledger, pending)
      and explains_failed(target, @ledger, failed)
    invariant every each in blocked {
      target.nodes.has(each)
        and (target.nodes[each].is_input
          or any need in target.nodes[each].needs { stuck.has(need) })
    }

    prove not group.covers[..at].has(covered)
    proof needs_come_first(target.nodes, group.covers, at)
    proof target.asks_when_it_can(covered)
    if target.facts.has(covered) { continue }
    node = target.nodes[covered]
    if target.failures.get(covered) is some(failure) {
      failed.push((covered, failure))
      stuck.add(covered)
    } else if node.is_input or node.needs.any(need => stuck.has(need)) {
      blocked.push(covered)
      stuck.add(covered)
    } else {
      pending.push(covered)
    }
  }

  View {
    shown: group.shown,
    is_current: false,
    pending,
    failed,
    blocked,
    setbacks: lane.setbacks(),
  }
}

// No request is ever running, and no failure is kept, for a value that only paused groups need.
internal proof fn Graph.works_only_for_unpaused(
  self,
  name: Name,
  arguments: Arguments<Name, Value>,
) {
  claim if @ledger.is_open(name, arguments) {
    any lane in @lanes.all { lane.has_unpaused_for(name) }
  }

  prove every lane in @lanes.all {
    if lane.target.may_use(name, arguments) { lane.has_unpaused_for(name) }
  } by {
    lane.visible.needs_what_is_covered()
  }
}

fn check_inputs<Name: Key + Copy + Owned, Value: Equal + Owned, Failure: Copy + Owned>(
  inputs: [(Name, Value)],
  lanes: Lanes<Name, Value, Failure>,
) fails Problem<Name> {
  claim succeeds == names_inputs(inputs, lanes.all[0].target.nodes)

  for (name, _) in inputs { lanes.check_input(name) }
}

fn stamped<Name: Key + Copy + Owned, Value: Equal + Owned>(
  take inputs: List<(Name, Value)>,
  stamp: Int,
) -> Map<Name, Stamped<Value>> {
  claim has_last_values(result, old inputs)

  var given = Map<Name, Stamped<Value>>()
  for (name, value) in take inputs { given[name] = Stamped.new(stamp, Frozen.of(value)) }
  given
}

// Ends a call. It cancels what's no longer needed, starts what now is, and lets go of old spares.
// It's given the graph's fields, since the claims on Graph don't hold until it returns.
fn finish<Name: Key + Copy + Owned, Value: Equal + Owned, Failure: Copy + Owned>(
  edit ledger: Ledger<Name, Value, Failure>,
  lanes: Lanes<Name, Value, Failure>,
  edit news: News<Name, Value>,
  outset: ProofOnly<Outset<Name, Value, Failure>>,
  take canceled: List<Request<Name, Value>> = [],
) -> Work<Name, Value> {
  proved require lanes.tells(outset.lanes, ledger, news) and ledger.is_wanted(outset.lanes, [])
  proved require ledger.begins(outset.ledger, canceled, outset.ended)
  claim news.is_empty() and lanes.is_served(ledger, []) and ledger.is_wanted(lanes, [])
  claim lanes.follows(outset.lanes, result.redraw)
  claim ledger.follows(outset.ledger, lanes, result.start, result.cancel, outset.ended)
  claim ledger.keeps_jobs_but_early_spares(old ledger, lanes)
  claim every fact: Fact<Name, Value> {
    if ledger.holds(fact) { (old ledger).holds(fact) }
  }

  claim every request in result.start { has_each_argument(lanes, request) }
  claim every request in result.start { not (old ledger).has(request.name, request.arguments) }
  claim if (old news).asked.is_empty() { result.start.is_empty() }
  claim if (old canceled).is_empty() {
    every request in result.cancel {
      (old ledger).awaits(request) and not lanes.may_use(request.name, request.arguments)
    }
  }

  claim if (old news).is_empty() and (old canceled).is_empty() {
    identical(ledger, old ledger) and identical(news, old news) and result.is_empty()
  }

  var cancel = canceled, redraw = replace(edit news.redraw, [])
  redraw.dedup()
  proof lanes.tell_enough(outset.lanes, ledger, old news, redraw)
  ledger.sweep_all(news.doubts, lanes, edit cancel)
  spec swept = ledger
  start = ledger.ask_all(news.asked, lanes)
  proof ledger.tells_it_all(
    outset.ledger,
    old ledger,
    swept,
    lanes,
    old canceled,
    start,
    cancel,
    outset.ended,
  )
  proof lanes.stay_served(old ledger, ledger, news.asked)
  prove every request in start { has_each_argument(lanes, request) } by {
    asks_with_each_argument(lanes, request)
  }

  spec asked = ledger
  ledger.trim_all(ledger.find_crowded(news.doubts, news.spared), lanes)
  proof lanes.outlast_trim(asked, ledger)
  proof ledger.follows_after_trim(
    outset.ledger,
    old ledger,
    asked,
    lanes,
    old canceled,
    start,
    cancel,
    outset.ended,
  )
  news.doubts.clear()
  news.asked.clear()
  news.spared.clear()
  Work { cancel, start, redraw }
}
