// A graph of values that come from slow outside requests. It keeps showing the last consistent set
// until everything needed for the next is ready.
//
// The graph never waits and reaches nothing outside. Each call that changes it returns the Work
// that the program should do, and the program hands back each reply when it comes.
//
// Each call claims that it ends and doesn't panic. A `must` line here would say the same, but would
// make each user's release prove the package again for its own types, which fails for floats.

pub module

import ./facts { Stamped }
import ./lane { News }
import ./lanes { Lanes }
import ./ledger { Ledger, take_id }
import ./plan
import ./visible

pub type Plan<Name: Key + Copy + Owned> = plan.Plan<Name>
pub type Problem<Name: Owned> = plan.Problem<Name>
pub type Request<Name: Key + Copy + Owned, Value: Equal + Owned> = facts.Request<Name, Value>
pub type Snapshot<Name: Key + Copy + Owned, Value: Equal + Owned> = visible.Snapshot<Name, Value>

// What the program should do after a call. No request is in both `cancel` and `start`.
pub data Work<Name: Key + Copy + Owned, Value: Equal + Owned> {
  cancel: List<Request<Name, Value>>,
  start: List<Request<Name, Value>>,
  // The groups whose views may have changed.
  redraw: List<Name>,
}

// What a reader sees of a group. Each value that its target lacks is pending, failed or blocked.
// The lists are in the order that the values were declared.
pub data View<Name: Key + Copy + Owned, Value: Equal + Owned, Failure: Copy + Owned = Text> {
  // The last complete set, or none until there has been one.
  shown: Snapshot<Name, Value>?,
  // Whether that set is the one for the newest inputs.
  is_current: Bool,
  // These have been requested, or are waiting for others that are pending.
  pending: List<Name>,
  // These stay failed until they're retried, or their arguments change.
  failed: List<(Name, Failure)>,
  // These are inputs that have never been set, and values that depend on one or on a failure.
  blocked: List<Name>,
  // What had failed when the group last gave up on a target for newer live inputs. It's emptied by
  // a complete set, a retry or a change to an ordinary input.
  setbacks: List<(Name, Failure)>,
}

// Values are known by a Name, such as a variant's cases, and a request ends with a Value or a
// Failure.
pub type Graph<Name: Key + Copy + Owned, Value: Equal + Owned, Failure: Copy + Owned = Text> {
  lanes: Lanes<Name, Value, Failure>,
  ledger: Ledger<Name, Value, Failure>,
  // The stamp for the next inputs that are set.
  next_stamp: Int,
  // This is empty between calls, and is kept so that they needn't allocate it.
  news: News<Name, Value>,
}

// Makes a graph, and returns it with its first work. An input that isn't given here holds up
// whatever depends on it until it's set.
pub fn Graph.start(
  declared: Plan<Name>,
  take inputs: List<(Name, Value)>,
) -> (Graph<Name, Value, Failure>, Work<Name, Value>) fails Problem<Name> {
  claim never panics except [take_id]
  claim terminates

  declared.check_grouped()
  var news = News<Name, Value> {}
  lanes = Lanes<Name, Value, Failure>.new(declared, edit news)
  var graph = Graph<Name, Value, Failure> { lanes, ledger: Ledger.new(), next_stamp: 1, news }
  graph.lanes.set(graph.checked_inputs(inputs), graph.ledger, edit graph.news)
  work = finish(edit graph.ledger, graph.lanes, edit graph.news, [])
  (graph, Work { ..work, redraw: declared.groups.keys() })
}

// Changes one input. Giving it the value that it has does nothing.
pub fn Graph.set(edit self, take name: Name, take value: Value) -> Work<Name, Value>
    fails Problem<Name> {
  claim never panics except [take_id]
  claim terminates

  @set_all([(name, value)])
}

// Changes several inputs at once, so that nothing is requested or shown for a part of the change.
// If a name is repeated, its last value counts.
pub fn Graph.set_all(edit self, take inputs: List<(Name, Value)>) -> Work<Name, Value>
    fails Problem<Name> {
  claim never panics except [take_id]
  claim terminates

  @lanes.set(@checked_inputs(inputs), @ledger, edit @news)
  finish(edit @ledger, @lanes, edit @news, [])
}

// Takes the answer to a request, even one that was canceled. It's kept if it's the first answer for
// arguments that some group's target could use, and is otherwise ignored.
pub fn Graph.reply(
  edit self,
  request: Request<Name, Value>,
  take value: Value,
) -> Work<Name, Value> {
  claim never panics except [take_id]
  claim terminates

  var canceled = List<Request<Name, Value>>()
  if @ledger.answer(request, Frozen.of(value), @lanes, edit canceled) {
    @lanes.hear(request, false, @ledger, edit @news)
  }

  finish(edit @ledger, @lanes, edit @news, canceled)
}

// Takes the news that a request failed. It's ignored if the request had ended or been canceled. A
// group whose target it holds up takes the newest inputs, which may start and cancel requests.
pub fn Graph.reply_failed(
  edit self,
  request: Request<Name, Value>,
  take failure: Failure,
) -> Work<Name, Value> {
  claim never panics except [take_id]
  claim terminates

  if @ledger.record_failure(request, failure) { @lanes.hear(request, true, @ledger, edit @news) }
  finish(edit @ledger, @lanes, edit @news, [])
}

// Asks again for whatever has failed that the group's target could use, and empties its setbacks.
pub fn Graph.retry(edit self, name: Name) -> Work<Name, Value> fails Problem<Name> {
  claim never panics except [take_id]
  claim terminates

  lane = @lanes.all[@lanes.number_of(name)]
  group = lane.visible.groups.get(name) else fail :not_a_group(name)
  var retried = List<Name>()
  for covered in group.covers {
    if @ledger.forget_failures(covered, lane.target) { retried.push(covered) }
  }

  @lanes.retry(name, retried, @ledger, edit @news)
  finish(edit @ledger, @lanes, edit @news, [])
}

pub fn Graph.view(self, name: Name) -> View<Name, Value, Failure> fails Problem<Name> {
  claim never panics
  claim terminates

  lane = @lanes.all[@lanes.number_of(name)]
  group = lane.visible.groups.get(name) else fail :not_a_group(name)
  target = lane.target
  var pending = List<Name>(), failed = List<(Name, Failure)>(), blocked = List<Name>()
  if group.unknown == 0 {
    return View {
      shown: group.shown,
      is_current: true,
      pending,
      failed,
      blocked,
      setbacks: lane.setbacks,
    }
  }

  var stuck = Set<Name>()
  for covered in group.covers {
    if target.facts.has(covered) { continue }
    node = target.nodes[covered]
    if target.failures.get(covered) is some(failure) {
      failed.push((covered, failure))
      stuck.add(covered)
    } else if node.is_input or node.needs.any(need => stuck.has(need)) {
      blocked.push(covered)
      stuck.add(covered)
    } else {
      pending.push(covered)
    }
  }

  View { shown: group.shown, is_current: false, pending, failed, blocked, setbacks: lane.setbacks }
}

fn Graph.checked_inputs(edit self, take inputs: List<(Name, Value)>) -> Map<Name, Stamped<Value>>
    fails Problem<Name> {
  for (name, _) in inputs { @lanes.check_input(name) }
  stamp = take_id(edit @next_stamp)
  var checked = Map<Name, Stamped<Value>>()
  for (name, value) in take inputs { checked[name] = Stamped.new(stamp, Frozen.of(value)) }
  checked
}

// Ends a call. It cancels what's no longer needed, and starts what now is.
fn finish<Name: Key + Copy + Owned, Value: Equal + Owned, Failure: Copy + Owned>(
  edit ledger: Ledger<Name, Value, Failure>,
  lanes: Lanes<Name, Value, Failure>,
  edit news: News<Name, Value>,
  take canceled: List<Request<Name, Value>>,
) -> Work<Name, Value> {
  var cancel = canceled, start = List<Request<Name, Value>>()
  for doubt in news.doubts { ledger.sweep(doubt, lanes, edit cancel) }
  for (number, name) in news.asked {
    arguments = lanes.all[number].target.questions.get(name) else continue
    if ledger.ask(name, arguments) is some(request) { start.push(request) }
  }

  news.doubts.clear()
  news.asked.clear()
  var redraw = replace(edit news.redraw, [])
  redraw.dedup()
  Work { cancel, start, redraw }
}
