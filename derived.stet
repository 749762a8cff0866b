// A graph of values that come from slow outside requests. It keeps showing the last consistent set
// until everything needed for the next is ready.
//
// The graph never waits and reaches nothing outside. Each call that changes it returns the Work
// that the program should do, and the program hands back each reply when it comes.

pub module

import ./newest { Changes, Fact, Newest }
import ./plan

pub type Plan<Name: Key + Copy + Owned> = plan.Plan<Name>
pub type Problem<Name: Owned> = plan.Problem<Name>
pub type Request<Name: Key + Copy + Owned, Value: Equal + Owned> = newest.Request<Name, Value>

// What the program should do after a call. No request is in both `cancel` and `start`.
pub data Work<Name: Key + Copy + Owned, Value: Equal + Owned> {
  cancel: List<Request<Name, Value>>,
  start: List<Request<Name, Value>>,
  // The groups whose views may have changed.
  redraw: List<Name>,
}

// A group's members and all that they depend on, from one set of inputs. It never changes, and is
// cheap to copy and keep.
pub type Snapshot<Name: Key + Copy + Owned, Value: Equal + Owned> {
  facts: Frozen<Map<Name, Fact<Name, Value>>>,
}

// Whether this is a member of the group, or something that a member depends on.
pub fn Snapshot.has(self, name: Name) -> Bool { @facts.has(name) }

pub fn Snapshot.get(self, name: Name) -> read Value {
  require @has(name)

  @facts[name].value.value
}

// What a reader sees of a group. Each value that it lacks for the newest inputs is in one of the
// three lists, which are in the order that the values were declared.
pub data View<Name: Key + Copy + Owned, Value: Equal + Owned, Failure: Copy + Owned = Text> {
  // The last complete set, or none until there has been one.
  shown: Snapshot<Name, Value>?,
  // Whether that set is the one for the newest inputs.
  is_current: Bool,
  // These have been requested, or are waiting for others that are pending.
  pending: List<Name>,
  // These stay failed until they're retried, or their arguments change.
  failed: List<(Name, Failure)>,
  // These are inputs that have never been set, and values that depend on one or on a failure.
  blocked: List<Name>,
}

type Group<Name: Key + Copy + Owned, Value: Equal + Owned> {
  // The members and all that they depend on. Each comes after its needs.
  covers: List<Name>,
  // How many of those are unknown for the newest inputs.
  unknown: Int,
  shown: Snapshot<Name, Value>?,
}

// Values are known by a Name, such as a variant's cases, and a request ends with a Value or a
// Failure.
pub type Graph<Name: Key + Copy + Owned, Value: Equal + Owned, Failure: Copy + Owned = Text> {
  newest: Newest<Name, Value, Failure>,
  groups: Map<Name, Group<Name, Value>>,
  // The groups that cover each value.
  covered_by: Map<Name, List<Name>>,
}

// Makes a graph, and returns it with its first work. An input that isn't given here holds up
// whatever depends on it until it's set.
pub fn Graph.start(
  declared: Plan<Name>,
  take inputs: List<(Name, Value)>,
) -> (Graph<Name, Value, Failure>, Work<Name, Value>) fails Problem<Name> {
  var groups = Map<Name, Group<Name, Value>>(), covered_by = Map<Name, List<Name>>()
  for name, _ in declared.nodes { covered_by[name] = [] }
  for group, covers in declared.groups {
    groups[group] = Group { covers, unknown: covers.size, shown: none }
    for name in covers { covered_by[name].push(group) }
  }

  for name, node in declared.nodes {
    if not node.is_input and covered_by[name].is_empty() { fail :in_no_group(name) }
  }

  var changes = Changes<Name, Value> {}
  var graph = Graph<Name, Value, Failure> {
    newest: Newest.new(declared.nodes, edit changes),
    groups,
    covered_by,
  }

  graph.newest.set(graph.checked_inputs(inputs), edit changes)
  work = graph.publish(changes, Set.of(declared.groups.keys()))
  (graph, work)
}

// Changes one input. Giving it the value that it has does nothing.
pub fn Graph.set(edit self, take name: Name, take value: Value) -> Work<Name, Value>
    fails Problem<Name> {
  @set_all([(name, value)])
}

// Changes several inputs at once, so that nothing is requested or shown for a part of the change.
// If a name is repeated, its last value counts.
pub fn Graph.set_all(edit self, take inputs: List<(Name, Value)>) -> Work<Name, Value>
    fails Problem<Name> {
  var changes = Changes<Name, Value> {}
  @newest.set(@checked_inputs(inputs), edit changes)
  @publish(changes, Set())
}

// Takes the answer to a request. One that's no longer of use is ignored.
pub fn Graph.reply(
  edit self,
  request: Request<Name, Value>,
  take value: Value,
) -> Work<Name, Value> {
  var changes = Changes<Name, Value> {}
  @newest.answer(request, Frozen.of(value), edit changes)
  @publish(changes, Set())
}

// Takes the news that a request failed. It's ignored if the request had ended or been canceled.
pub fn Graph.reply_failed(
  edit self,
  request: Request<Name, Value>,
  take failure: Failure,
) -> Work<Name, Value> {
  var changes = Changes<Name, Value> {}
  @newest.record_failure(request, failure, edit changes)
  @publish(changes, Set())
}

// Asks again for whatever has failed among a group's members and what they depend on.
pub fn Graph.retry(edit self, name: Name) -> Work<Name, Value> fails Problem<Name> {
  group = @groups.get(name) else fail :not_a_group(name)
  var changes = Changes<Name, Value> {}
  @newest.retry(group.covers, edit changes)
  @publish(changes, Set())
}

pub fn Graph.view(self, name: Name) -> View<Name, Value, Failure> fails Problem<Name> {
  group = @groups.get(name) else fail :not_a_group(name)
  var pending = List<Name>(), failed = List<(Name, Failure)>(), blocked = List<Name>()
  if group.unknown == 0 {
    return View { shown: group.shown, is_current: true, pending, failed, blocked }
  }

  var stuck = Set<Name>()
  for covered in group.covers {
    if @newest.facts.has(covered) { continue }
    node = @newest.nodes[covered]
    if @newest.failure(covered) is some(failure) {
      failed.push((covered, failure))
      stuck.add(covered)
    } else if node.is_input or node.needs.any(need => stuck.has(need)) {
      blocked.push(covered)
      stuck.add(covered)
    } else {
      pending.push(covered)
    }
  }

  View { shown: group.shown, is_current: false, pending, failed, blocked }
}

fn Graph.checked_inputs(self, take inputs: List<(Name, Value)>) -> Map<Name, Frozen<Value>>
    fails Problem<Name> {
  var checked = Map<Name, Frozen<Value>>()
  for (name, value) in take inputs {
    node = @newest.nodes.get(name) else fail :not_declared(name)
    if not node.is_input { fail :not_an_input(name) }
    checked[name] = Frozen.of(value)
  }

  checked
}

// Shows the newest values in each group that these changes complete. `also` has any other groups
// to look at and redraw.
fn Graph.publish(
  edit self,
  take changes: Changes<Name, Value>,
  take also: Set<Name>,
) -> Work<Name, Value> {
  var touched = also
  for name in changes.forgotten { @count_unknown(name, 1, edit touched) }
  for name in changes.learned { @count_unknown(name, -1, edit touched) }
  for name in changes.failed_or_retried { touched.extend(@covered_by[name]) }
  for name in touched {
    edit group = @groups[name]
    if group.unknown == 0 { group.shown = snapshot(@newest.facts, group.covers) }
  }

  Work { cancel: changes.canceled, start: changes.started, redraw: touched.into_list() }
}

fn Graph.count_unknown(edit self, name: Name, more: Int, edit touched: Set<Name>) {
  for group in @covered_by[name] {
    @groups[group].unknown += more
    touched.add(group)
  }
}

fn snapshot<Name: Key + Copy + Owned, Value: Equal + Owned>(
  facts: Map<Name, Fact<Name, Value>>,
  covers: [Name],
) -> Snapshot<Name, Value> {
  var chosen = Map<Name, Fact<Name, Value>>()
  for name in covers { chosen[name] = facts[name] }
  Snapshot { facts: Frozen.of(chosen) }
}
