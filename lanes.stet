// Passes each event to the lanes that it concerns, and no others.

part lanes_terms

import ./facts { Arguments, Fact, Request, Stamped }
import ./lane { Lane, News }
import ./ledger { Job, Ledger, goes_on_from }
import ./live { LiveGroup }
import ./parts { Part }
import ./plan { Plan, Problem }
import ./visible { Group }

// A lane's number is its position. The first is the shared lane, and the others are live.
internal type Lanes<Name: Key + Copy + Owned, Value: Equal + Owned, Failure: Copy + Owned> {
  internal readonly all: List<Lane<Name, Value, Failure>>,
  // These leave out whatever is only in the shared lane, so they're empty with no live input.
  by_value: Map<Name, List<Size>>,
  by_group: Map<Name, Size>,
}
  claim is_indexed(@all, @by_value, @by_group)

const only_shared: List<Size> = [0]

// Where a job was last found to be needed. The next search starts there, since otherwise each of
// many groups that move on in turn would search all those that had moved before it.
internal data Keeper {
  // These are positions among the lanes that have the job's value, and that lane's groups that do.
  lane_position: Size = 0,
  group_position: Size = 0,
  is_showing: Bool = false,
}

// Those of one value's answers and failures that aren't spare.
internal data InUse<Name: Key + Copy + Owned, Value: Equal + Owned> {
  // The stamps of the answers that groups show or targets know.
  answers: Set<Int> = Set(),
  // The arguments of the failures that targets have met.
  failures: List<Arguments<Name, Value>> = [],
}

// Starts with no input set.
internal fn Lanes.new(
  plan: Plan<Name>,
  edit news: News<Name, Value>,
) -> Lanes<Name, Value, Failure> {
  proved require news.is_empty() and plan.groups_every_value()
  claim result.is_made_from(plan) and news.is_for(result.all)
  claim every lane in result.all { lane.is_new(news.asked) }

  var all: List<Lane<Name, Value, Failure>> = [Lane.new(0, Part.shared(plan), :shared, edit news)]
  var by_value = Map<Name, List<Size>>(), by_group = Map<Name, Size>()
  groups = plan.groups
  prove every name, node in all[0].target.nodes {
    node.is_input or any _, group in all[0].visible.groups { group.covers.has(name) }
  } by {
    all[0].visible.needs_what_is_covered()
  }

  for group, covers in groups {
    invariant is_indexed(all, by_value, by_group) and all[0].is_shared_for(plan)
    invariant every at in 1..all.size { all[at].is_own_for(plan) }
    invariant every each: Name {
      by_group.has(each)
        == (groups.has(each) and not _rest.has(each) and plan.has_live_input(groups[each]))
    }

    invariant news.is_for(all) and every lane in all { lane.is_new(news.asked) }

    own = Part.of_group(plan, group) else continue
    number = all.size
    lane = Lane<Name, Value, Failure>.new(number, own, :live(LiveGroup.new(group, own)), edit news)
    prove lane.is_own_for(plan)
    spec lanes = all
    spec values = by_value
    spec named = by_group
    all.push(lane)
    by_group[group] = number
    add_to_index(edit by_value, covers, number)
    proof indexes_one_more(lanes, all, values, by_value, named, by_group, group, covers)
  }

  Lanes { all, by_value, by_group }
}

fn add_to_index<Name: Key + Copy + Owned>(
  edit by_value: Map<Name, List<Size>>,
  names: [Name],
  number: Size,
) {
  proved require names.all_distinct(name => name)
  claim adds_number(by_value, old by_value, names, number)

  for at, name in names {
    invariant adds_number(by_value, old by_value, names[..at], number)

    by_value.get_or_insert(name, [0]).push(number)
  }
}

// The numbers of the lanes that may have this value. The shared one is always first.
fn numbers_for<Name: Key + Copy + Owned>(by_value: Map<Name, List<Size>>, name: Name) -> [Size] {
  if by_value.get(name) is some(numbers) { numbers } else { only_shared }
}

// The number of the only lane that may have this group.
fn Lanes.number_of(self, group: Name) -> Size {
  claim result < @all.size

  @by_group.get(group) else 0
}

internal fn Lanes.of_group(self, group: Name) -> read Lane<Name, Value, Failure> {
  @all[@number_of(group)]
}

internal data FoundGroup<Name: Key + Copy + Owned, Value: Equal + Owned, Failure: Copy + Owned> {
  lane: read Lane<Name, Value, Failure>,
  group: read Group<Name, Value>,
  is_paused: Bool,
}

internal fn Lanes.find_group(self, name: Name) -> FoundGroup<Name, Value, Failure>
    fails Problem<Name> {
  lane = @of_group(name)
  group = lane.visible.groups.get(name) else fail :not_a_group(name)
  FoundGroup { lane, group, is_paused: lane.visible.paused.has(name) }
}

internal fn Lanes.check_input(self, name: Name) fails Problem<Name> {
  claim succeeds == @all[0].target.is_input(name)

  node = @all[0].target.nodes.get(name)
  if node is none and not @by_value.has(name) { fail :not_declared(name) }
  if node?.is_input != true { fail :not_an_input(name) }
}

internal fn Lanes.set(
  edit self,
  take inputs: Map<Name, Stamped<Value>>,
  ledger: Ledger<Name, Value, Failure>,
  edit news: News<Name, Value>,
) {
  proved require every name, _ in inputs { @all[0].target.is_input(name) }
  proved require news.is_for(@all) and @is_served(ledger, news.asked)

  claim @tells(old self, ledger, news)
  claim every at, lane in @all {
    lane.takes((old @all)[at], old inputs) and lane.follows_inputs((old @all)[at])
  }

  shares = @shares_of(inputs)
  @all[0].set_shared(inputs, ledger, edit news)
  for number, share in shares {
    invariant have_same_shapes(@all, old @all) and news.is_for(@all)
    invariant every entry in (old news).asked { news.asked.has(entry) }
    invariant every at, lane in @all {
      was = (old @all)[at]
      if at == 0 or (shares.has(at) and not _rest.has(at)) {
        lane.tells(was, ledger, news) and lane.takes(was, old inputs) and lane.follows_inputs(was)
      } else {
        identical(lane, was)
      }
    }

    prove every name: Name { identical(share.get(name), share_in(shares, number, name)) }
    @all[number].set_live(share, ledger, edit news)
    prove @all[number].takes((old @all)[number], old inputs)
  }

  prove every at, lane in @all {
    if at > 0 and not shares.has(at) {
      lane.tells(lane, ledger, news) and lane.takes(lane, old inputs) and lane.follows_inputs(lane)
    }
  } by {
    prove every name, _ in lane.target.nodes {
      share_in(shares, at, name) is none and not (old inputs).has(name)
    }

    lane.stays(ledger, news)
  }
}

// The inputs that each lane has, apart from the shared one.
fn Lanes.shares_of(
  self,
  inputs: Map<Name, Stamped<Value>>,
) -> Map<Size, Map<Name, Stamped<Value>>> {
  claim every number, _ in result { 0 < number < @all.size }
  claim every number in 1..@all.size {
    every name: Name {
      identical(
        share_in(result, number, name),
        if @all[number].target.nodes.has(name) { inputs.get(name) } else { none },
      )
    }
  }

  var shares = Map<Size, Map<Name, Stamped<Value>>>()
  for name, value in inputs {
    invariant every number, _ in shares { 0 < number < @all.size }
    invariant every number in 1..@all.size {
      every each: Name {
        is_done = @all[number].target.nodes.has(each) and not _rest.has(each)
        identical(share_in(shares, number, each), if is_done { inputs.get(each) } else { none })
      }
    }

    spec before = shares
    numbers = numbers_for(@by_value, name)
    for at in 1..numbers.size {
      invariant every number, _ in shares { 0 < number < @all.size }
      invariant every number in 1..@all.size {
        every each: Name {
          is_done = each == name and any done in 1..at { numbers[done] == number }
          identical(
            share_in(shares, number, each),
            if is_done { some(value) } else { share_in(before, number, each) },
          )
        }
      }

      shares.get_or_insert(numbers[at], Map())[name] = value
    }
  }

  shares
}

// Tells the lanes that this request's question has been answered, or has failed.
internal fn Lanes.hear(
  edit self,
  request: Request<Name, Value>,
  has_failed: Bool,
  ledger: Ledger<Name, Value, Failure>,
  edit news: News<Name, Value>,
) {
  proved require news.is_for(@all) and every lane in @all {
    lane.is_sound(ledger)
      and lane.is_served(ledger, [], [request.name])
      and (lane.target.asks(request.name, request.arguments) or lane.is_served(ledger, [], []))
  }

  claim @tells(old self, ledger, news)
  claim every at, lane in @all { lane.follows_replies((old @all)[at], ledger) }

  ledger.list_watched([request.name], edit news.spared)
  numbers = numbers_for(@by_value, request.name)
  for done, number in numbers {
    invariant have_same_shapes(@all, old @all) and news.is_for(@all)
    invariant every at, lane in @all {
      was = (old @all)[at]
      if numbers[..done].has(at) {
        lane.tells(was, ledger, news) and lane.follows_replies(was, ledger)
      } else {
        identical(lane, was)
      }
    }

    prove not numbers[..done].has(number)
    edit lane = @all[number]
    proof lane.target.may_use_what_it_asks(request.name, request.arguments)
    is_concerned = if has_failed {
      lane.target.could_use(request.name, request.arguments)
    } else {
      lane.target.questions.has(request.name)
    }

    if is_concerned {
      lane.look_up([request.name], has_failed, ledger, edit news)
    } else {
      proof lane.stays(ledger, news)
    }
  }

  prove every at, lane in @all {
    if not numbers.has(at) {
      lane.tells(lane, ledger, news) and lane.follows_replies(lane, ledger)
    }
  } by {
    prove not lane.target.nodes.has(request.name)
    lane.stays(ledger, news)
  }
}

// Empties a group's setbacks, and tells the lanes that these values' failures have been forgotten.
internal fn Lanes.retry(
  edit self,
  group: Name,
  names: [Name],
  ledger: Ledger<Name, Value, Failure>,
  edit news: News<Name, Value>,
) {
  proved require news.is_for(@all) and every lane in @all {
    lane.is_sound(ledger)
      and lane.is_served(ledger, [], names)
      and not lane.target.has_answer_in(ledger)
      and (lane.held().is_empty() or not lane.target.has_failure_in(ledger))
  }

  claim @tells(old self, ledger, news) and @of_group(group).setbacks().is_empty()
  claim every at, lane in @all { lane.has_same_values((old @all)[at]) }

  own = @number_of(group)
  shares = @names_by_lane(names, own)
  @all[own].clear_setbacks(edit news)
  spec emptied = @all
  spec noted = news
  prove every lane in emptied { lane.is_sound(ledger) and lane.is_served(ledger, [], names) }
  prove every at, lane in emptied { lane.clears_setbacks((old @all)[at], noted.redraw) }
  for number, share in shares {
    invariant have_same_shapes(@all, old @all) and news.is_for(@all)
    invariant every name in noted.redraw { news.redraw.has(name) }
    invariant every at, lane in @all {
      if shares.has(at) and not _rest.has(at) {
        lane.tells(emptied[at], ledger, news) and lane.follows_replies(emptied[at], ledger)
      } else {
        identical(lane, emptied[at])
      }
    }

    @all[number].look_up(share, true, ledger, edit news)
  }

  prove every at, lane in @all {
    if not shares.has(at) {
      lane.tells(lane, ledger, news) and lane.follows_replies(lane, ledger)
    }
  } by {
    prove every name in names {
      not is_in_share(shares, at, name) and not lane.target.nodes.has(name)
    }

    prove identical(lane, emptied[at]) and lane.is_sound(ledger)
    lane.stays(ledger, news)
  }

  prove every at, lane in @all {
    lane.tells((old @all)[at], ledger, news)
      and lane.has_same_values((old @all)[at])
      and (at != own or lane.setbacks().is_empty())
  } by {
    prove emptied[at].clears_setbacks((old @all)[at], news.redraw)
    prove lane.tells(emptied[at], ledger, news) and lane.follows_replies(emptied[at], ledger)
    lane.follows_retry((old @all)[at], emptied[at], ledger, news)
  }
}

// Those of the names that each lane has. The lane `first` comes first, so that if its group has
// just been listed for redrawing, any repeat is next to that.
fn Lanes.names_by_lane(self, names: [Name], first: Size) -> Map<Size, List<Name>> {
  proved require first < @all.size
  claim every number, _ in result { number < @all.size }
  claim every number, lane in @all {
    every name: Name {
      is_in_share(result, number, name) == (names.has(name) and lane.target.nodes.has(name))
    }
  }

  var shares = Map<Size, List<Name>>()
  shares[first] = []
  for done, name in names {
    invariant every number, _ in shares { number < @all.size }
    invariant every number, lane in @all {
      every each: Name {
        is_in_share(shares, number, each)
          == (names[..done].has(each) and lane.target.nodes.has(each))
      }
    }

    spec before = shares
    numbers = numbers_for(@by_value, name)
    for at, number in numbers {
      invariant every each, _ in shares { each < @all.size }
      invariant every other, lane in @all {
        every each: Name {
          is_in_share(shares, other, each)
            == (is_in_share(before, other, each)
              or (each == name and numbers[..at].has(other) and lane.target.nodes.has(each)))
        }
      }

      if @all[number].target.nodes.has(name) { shares.get_or_insert(number, []).push(name) }
    }
  }

  shares
}

internal fn Lanes.pause(
  edit self,
  group: Name,
  edit news: News<Name, Value>,
  ledger: ProofOnly<Ledger<Name, Value, Failure>>,
) {
  proved require @has_group(group) and not @is_paused(group)
  proved require news.is_empty() and @is_served(ledger, [])
  claim @tells(old self, ledger, news) and news.asked.is_empty()
  claim @sets_paused(old self, group, true)
  claim every at, lane in @all { lane.leaves_unpaused_alone((old @all)[at]) }

  own = @number_of(group)
  @all[own].pause(group, edit news, ledger)
  proof others_stay(@all, old @all, own, ledger, news)
}

internal fn Lanes.resume(
  edit self,
  group: Name,
  ledger: Ledger<Name, Value, Failure>,
  edit news: News<Name, Value>,
) {
  proved require @is_paused(group) and news.is_empty() and @is_served(ledger, [])
  claim @tells(old self, ledger, news) and @sets_paused(old self, group, false)
  claim @of_group(group).held().is_empty() and @of_group(group).setbacks().is_empty()

  own = @number_of(group)
  @all[own].resume(group, ledger, edit news)
  proof others_stay(@all, old @all, own, ledger, news)
}

internal fn Lanes.could_use(self, name: Name, arguments: Arguments<Name, Value>) -> Bool {
  claim result == @may_use(name, arguments)

  numbers_for(@by_value, name).any(number => @all[number].target.could_use(name, arguments))
}

// Returns none if no group shows the job's answer, and no target could use it.
internal fn Lanes.find_keeper(
  self,
  name: Name,
  job: Job<Name, Value, Failure>,
  last: Keeper,
) -> Keeper? {
  proved require job.is_for(name)
  claim if result is none { not @keeps(name, job) }
  claim if result is not none and job.state is not :answered(_) { @may_use(name, job.arguments) }

  numbers = numbers_for(@by_value, name)
  first = min(last.lane_position, numbers.size)
  for step in 0..numbers.size {
    invariant every at, number in numbers {
      if first <= at < first + step or at < first + step - numbers.size {
        not @all[number].keeps(name, job)
      }
    }

    lane_position = if first + step < numbers.size {
      first + step
    } else {
      first + step - numbers.size
    }

    lane = @all[numbers[lane_position]]
    if lane.find_keeper(name, job, last.group_position) is some((group_position, is_showing)) {
      return Keeper { lane_position, group_position, is_showing }
    }
  }

  prove every number, lane in @all { not lane.keeps(name, job) } by {
    prove numbers.has(number) or not lane.target.nodes.has(name)
  }

  none
}

// How many groups have this value. Each lane but the shared one has a single group.
internal fn Lanes.count_groups(self, name: Name) -> Size {
  @all[0].visible.count_covering(name) + numbers_for(@by_value, name).size - 1
}

internal fn Lanes.in_use(self, name: Name) -> InUse<Name, Value> {
  claim result.lists(self, name)

  var in_use = InUse<Name, Value> {}
  numbers = numbers_for(@by_value, name)
  for at, number in numbers {
    invariant every done in 0..at { in_use.lists_lane(@all[numbers[done]], name) }

    lane = @all[number]
    lane.visible.add_stamps(name, edit in_use.answers)
    if lane.target.facts.get(name) is some(fact) { in_use.answers.add(fact.value.stamp) }
    if lane.target.failures.has(name) { in_use.failures.push_unique(lane.target.questions[name]) }
  }

  prove every number, lane in @all { in_use.lists_lane(lane, name) } by {
    prove numbers.has(number) or not lane.target.nodes.has(name)
  }

  in_use
}
