// Passes each event to the lanes that it concerns, and no others.

import ./facts { Arguments, Request, Stamped }
import ./lane { Lane, News }
import ./ledger { Job, Ledger }
import ./parts { Part }
import ./plan { Plan, Problem }
import ./visible { find_from }

// A lane's number is its position. The first is for the shared part, so it has the newest inputs.
internal type Lanes<Name: Key + Copy + Owned, Value: Equal + Owned, Failure: Copy + Owned> {
  internal readonly all: List<Lane<Name, Value, Failure>>,
  // These leave out whatever is only in the shared lane, so they're empty with no live input.
  by_value: Map<Name, List<Size>>,
  by_group: Map<Name, Size>,
}

const only_shared: List<Size> = [0]

// Where a job was last found to be needed. The next search starts there, since otherwise each of
// many groups that move on in turn would search all those that had moved before it.
internal data Keeper { lane: Size = 0, group: Size = 0 }

// Starts with no input set.
internal fn Lanes.new(
  plan: Plan<Name>,
  edit news: News<Name, Value>,
) -> Lanes<Name, Value, Failure> {
  var all: List<Lane<Name, Value, Failure>> = [Lane.new(0, Part.shared(plan), edit news)]
  var by_value = Map<Name, List<Size>>(), by_group = Map<Name, Size>()
  for group, covers in plan.groups {
    own = Part.of_group(plan, group) else continue
    number = all.size
    all.push(Lane.new(number, own, edit news))
    by_group[group] = number
    for name in covers { by_value.get_or_insert(name, [0]).push(number) }
  }

  Lanes { all, by_value, by_group }
}

// The numbers of the lanes that may have this value. The shared one is always first.
fn numbers_for<Name: Key + Copy + Owned>(by_value: Map<Name, List<Size>>, name: Name) -> [Size] {
  if by_value.get(name) is some(numbers) { numbers } else { only_shared }
}

// The number of the only lane that may have this group.
internal fn Lanes.number_of(self, group: Name) -> Size { @by_group.get(group) else 0 }

internal fn Lanes.check_input(self, name: Name) fails Problem<Name> {
  node = @all[0].target.nodes.get(name)
  if node is none and not @by_value.has(name) { fail :not_declared(name) }
  if node?.is_input != true { fail :not_an_input(name) }
}

internal fn Lanes.set(
  edit self,
  inputs: Map<Name, Stamped<Value>>,
  ledger: Ledger<Name, Value, Failure>,
  edit news: News<Name, Value>,
) {
  @all[0].set(inputs, ledger, edit news)
  var shares = Map<Size, Map<Name, Stamped<Value>>>()
  for name, value in inputs {
    for number in numbers_for(@by_value, name)[1..] {
      shares.get_or_insert(number, Map())[name] = value
    }
  }

  for number, share in shares { @all[number].set(share, ledger, edit news) }
}

// Tells the lanes that this request's question has been answered, or has failed.
internal fn Lanes.hear(
  edit self,
  request: Request<Name, Value>,
  has_failed: Bool,
  ledger: Ledger<Name, Value, Failure>,
  edit news: News<Name, Value>,
) {
  name = request.name
  for number in numbers_for(@by_value, name) {
    edit lane = @all[number]
    if has_failed {
      if lane.target.could_use(name, request.arguments) {
        lane.look_up([name], true, ledger, edit news)
      }
    } else if lane.target.questions.has(name) {
      lane.look_up([name], false, ledger, edit news)
    }
  }
}

// Empties a group's setbacks, and tells the lanes that these values' failures have been forgotten.
internal fn Lanes.retry(
  edit self,
  group: Name,
  names: [Name],
  ledger: Ledger<Name, Value, Failure>,
  edit news: News<Name, Value>,
) {
  own = @number_of(group)
  @all[own].replace_setbacks([], edit news)

  // The group's own lane goes first, so that its redraws are side by side.
  var shares = Map<Size, List<Name>>()
  shares[own] = []
  for name in names {
    for number in numbers_for(@by_value, name) {
      if @all[number].target.nodes.has(name) { shares.get_or_insert(number, []).push(name) }
    }
  }

  for number, share in shares { @all[number].look_up(share, true, ledger, edit news) }
}

internal fn Lanes.could_use(self, name: Name, arguments: Arguments<Name, Value>) -> Bool {
  numbers_for(@by_value, name).any(number => @all[number].target.could_use(name, arguments))
}

// Returns none if no group shows the job's answer, and no target could use it.
internal fn Lanes.find_keeper(
  self,
  name: Name,
  job: Job<Name, Value, Failure>,
  last: Keeper,
) -> Keeper? {
  numbers = numbers_for(@by_value, name)
  var group = last.group
  lane = try find_from(numbers, last.lane, number => {
    if job.state is :answered(fact) and @all[number].visible.find_showing(fact, group) is some(at) {
      group = at
      return true
    }

    @all[number].target.could_use(name, job.arguments)
  })

  Keeper { lane, group }
}
