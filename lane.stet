// A target, the groups that work toward it, and the rules for when they take a newer one.
//
// A lane only reads the ledger, and leaves News of what may have to be started or canceled. That's
// done once every lane has moved. So nothing is requested for a target that's left in the same
// call, and nothing that one lane leaves is lost to another that's about to want it.

import ./facts { Fact, Stamped }
import ./ledger { Doubt, Ledger }
import ./parts { Part }
import ./target { Changes, Target }
import ./visible { Visible }

internal data News<Name: Key + Copy + Owned, Value: Equal + Owned> {
  // The values that may need a request, each with the number of its lane.
  asked: List<(Size, Name)> = [],
  doubts: List<Doubt<Name, Value>> = [],
  // A group may be listed several times in a row.
  redraw: List<Name> = [],
}

internal type Lane<Name: Key + Copy + Owned, Value: Equal + Owned, Failure: Copy + Owned> {
  internal readonly number: Size,
  internal readonly target: Target<Name, Value, Failure>,
  internal readonly visible: Visible<Name, Value>,
  // The inputs whose changes can wait.
  internal readonly live: Set<Name>,
  // The inputs that have never been set.
  unset: Set<Name>,
  // The newest value of each input for which the target has another.
  internal readonly held: Map<Name, Stamped<Value>>,
  // The failures of the last target that had any, if it was left only for newer live inputs.
  internal readonly setbacks: List<(Name, Failure)>,
}

// Starts with no input set.
internal fn Lane.new(
  number: Size,
  plan: Part<Name>,
  edit news: News<Name, Value>,
) -> Lane<Name, Value, Failure> {
  target = Target<Name, Value, Failure>.new(plan.nodes)
  for name, _ in target.questions { news.asked.push((number, name)) }
  var unset = Set<Name>()
  for name, node in plan.nodes {
    if node.is_input { unset.add(name) }
  }

  Lane {
    number,
    target,
    visible: Visible.new(plan),
    live: plan.live,
    unset,
    held: Map(),
    setbacks: [],
  }
}

internal fn Lane.set(
  edit self,
  inputs: Map<Name, Stamped<Value>>,
  ledger: Ledger<Name, Value, Failure>,
  edit news: News<Name, Value>,
) {
  var is_ordinary = false
  for name, value in inputs {
    if @target.has_value(name, value) {
      @held.swap_remove(name)
    } else {
      @held[name] = value
      if not @live.has(name) { is_ordinary = true }
    }
  }

  if @held.is_empty() { return }
  if is_ordinary {
    @replace_setbacks([], edit news)
    @take_newest(ledger, edit news)
  } else if not @is_waiting() or @shows_newest() {
    @move_on(ledger, edit news)
  }
}

// Reads these values from the ledger again. `is_trouble` says that they've failed or been retried.
internal fn Lane.look_up(
  edit self,
  take names: List<Name>,
  is_trouble: Bool,
  ledger: Ledger<Name, Value, Failure>,
  edit news: News<Name, Value>,
) {
  spec before = @target.facts
  failed_or_retried: List<Name> = if is_trouble { names } else { [] }
  changes = Changes { failed_or_retried, ready: names }
  advance(@number, edit @target, edit @visible, changes, ledger, edit news, proof_only(before))
  @clear_setbacks_if_complete(edit news)
  if not @held.is_empty() and not @is_waiting() { @move_on(ledger, edit news) }
}

// Whether the target isn't complete, but answers alone could complete it.
fn Lane.is_waiting(self) -> Bool {
  @unset.is_empty() and @target.failures.is_empty() and not @visible.is_complete()
}

// Whether the inputs have come back to those on show. The first test is the quick one.
fn Lane.shows_newest(self) -> Bool {
  @visible.groups.all((_, group) => {
    group.shown is some(shown)
      and @held.all((name, value) => shown.has_value(name, value))
      and @target.nodes.all((name, node) => {
        not node.is_input
          or @held.has(name)
          or (@target.facts.get(name) is some(fact) and shown.has_value(name, fact.value))
      })
  })
}

// Leaves the target for one that differs only in its live inputs.
fn Lane.move_on(edit self, ledger: Ledger<Name, Value, Failure>, edit news: News<Name, Value>) {
  if not @target.failures.is_empty() { @replace_setbacks(@target.failures_in_order(), edit news) }
  @take_newest(ledger, edit news)
}

fn Lane.take_newest(edit self, ledger: Ledger<Name, Value, Failure>, edit news: News<Name, Value>) {
  spec before = @target.facts
  var changes = Changes<Name> {}
  @target.set(@held, edit changes)
  for name, _ in @held { @unset.swap_remove(name) }
  @held.clear()
  advance(@number, edit @target, edit @visible, changes, ledger, edit news, proof_only(before))
  @clear_setbacks_if_complete(edit news)
}

fn Lane.clear_setbacks_if_complete(edit self, edit news: News<Name, Value>) {
  if not @setbacks.is_empty() and @visible.is_complete() { @replace_setbacks([], edit news) }
}

internal fn Lane.replace_setbacks(
  edit self,
  take setbacks: List<(Name, Failure)>,
  edit news: News<Name, Value>,
) {
  if setbacks.is_empty() and @setbacks.is_empty() { return }
  @setbacks = setbacks
  news.redraw.append(@visible.groups.keys())
}

// Goes as far as it can without waiting, and shows each set that's now complete.
fn advance<Name: Key + Copy + Owned, Value: Equal + Owned, Failure: Copy + Owned>(
  number: Size,
  edit target: Target<Name, Value, Failure>,
  edit visible: Visible<Name, Value>,
  take begun: Changes<Name>,
  ledger: Ledger<Name, Value, Failure>,
  edit news: News<Name, Value>,
  before: ProofOnly<Map<Name, Fact<Name, Value>>>,
) {
  var changes = begun
  target.advance(ledger, edit changes)
  for name in changes.ready {
    if target.questions.has(name) { news.asked.push((number, name)) }
  }

  for name in changes.learned {
    for user in target.nodes[name].users {
      news.doubts.push(Doubt { name: user, reason: :learned(name, target.facts[name].value) })
    }
  }

  touched = visible.catch_up(target.facts, changes, edit news.doubts, before)
  if news.redraw.is_empty() { news.redraw = touched } else { news.redraw.append(touched) }
}
