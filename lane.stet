// A target, and the groups that work toward it.
//
// A lane only reads the ledger, and leaves News of what it may have to start or cancel. That's done
// at the end of the call, so never on the strength of a value that's about to change.

import ./facts { Fact, Stamped }
import ./ledger { Doubt, Job, Ledger }
import ./parts { Part }
import ./target { Changes, Target }
import ./visible { Visible }

internal data News<Name: Key + Copy + Owned, Value: Equal + Owned> {
  // The values that may need a request.
  asked: List<Name> = [],
  doubts: List<Doubt<Name, Value>> = [],
  redraw: Set<Name> = Set(),
}

// Where a job was last found to be needed. The next search starts there, since otherwise each of
// many groups that move on in turn would search all those that had moved before it.
internal data Keeper { group: Size = 0 }

internal type Lane<Name: Key + Copy + Owned, Value: Equal + Owned, Failure: Copy + Owned> {
  internal readonly target: Target<Name, Value, Failure>,
  internal readonly visible: Visible<Name, Value>,
}

// Starts with no input set.
internal fn Lane.new(plan: Part<Name>, edit news: News<Name, Value>) -> Lane<Name, Value, Failure> {
  visible = Visible<Name, Value>.new(plan)
  target = Target<Name, Value, Failure>.new(plan.nodes)
  news.asked.append(target.questions.keys())
  Lane { target, visible }
}

internal fn Lane.set(
  edit self,
  inputs: Map<Name, Stamped<Value>>,
  ledger: Ledger<Name, Value, Failure>,
  edit news: News<Name, Value>,
) {
  var changes = Changes<Name> {}
  @target.set(inputs.filter((name, value) => not @target.has_value(name, value)), edit changes)
  @advance(changes, ledger, edit news)
}

// Goes as far as it can without waiting, and shows each set that's now complete.
internal fn Lane.advance(
  edit self,
  take begun: Changes<Name>,
  ledger: Ledger<Name, Value, Failure>,
  edit news: News<Name, Value>,
) {
  spec before = @target.facts
  var changes = begun
  @target.advance(ledger, edit changes)
  news.asked.extend(changes.ready)
  for name in changes.learned {
    for user in @target.nodes[name].users {
      news.doubts.push(Doubt { name: user, reason: :learned(name, @target.facts[name].value) })
    }
  }

  news.redraw.extend(
    @visible.catch_up(@target.facts, changes, edit news.doubts, proof_only(before))
  )
}

// Returns none if no group shows the job's answer, and the target couldn't use it.
internal fn Lane.find_keeper(
  self,
  name: Name,
  job: Job<Name, Value, Failure>,
  last: Keeper,
) -> Keeper? {
  if job.state is :answered(fact) and @visible.find_showing(fact, last.group) is some(group) {
    return Keeper { group }
  }

  if @target.could_use(name, job.arguments) { last } else { none }
}
