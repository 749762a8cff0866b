// The terms that the claims in lanes.stet use, and their lemmas. None of this is compiled.

part of lanes

// Each lane is listed once under each of its values and groups. The shared one has every input.
spec fn is_indexed<Name: Key + Copy + Owned, Value: Equal + Owned, Failure: Copy + Owned>(
  all: [Lane<Name, Value, Failure>],
  by_value: Map<Name, List<Size>>,
  by_group: Map<Name, Size>,
) -> Bool {
  all.size > 0
    and (every at, lane in all { lane.number == at and (lane.kind is :shared) == (at == 0) })
    and (every name, numbers in by_value {
      numbers.size > 0
        and numbers[0] == 0
        and (every i in 0..numbers.size {
          every j in 0..i { numbers[j] < numbers[i] }
        })
        and every number in numbers {
          number < all.size and (number == 0 or all[number].target.nodes.has(name))
        }
    })
    and (every at in 1..all.size {
      every name, node in all[at].target.nodes {
        by_value.has(name)
          and by_value[name].has(at)
          and node.is_input == all[0].target.is_input(name)
      }
    })
    and (every name, number in by_group {
      0 < number < all.size and all[number].visible.groups.has(name)
    })
    and every at, lane in all {
      every name, _ in lane.visible.groups { (by_group.get(name) else 0) == at }
    }
}

spec fn adds_number<Name: Key + Copy + Owned>(
  by_value: Map<Name, List<Size>>,
  before: Map<Name, List<Size>>,
  names: [Name],
  number: Size,
) -> Bool {
  every name: Name {
    if not names.has(name) {
      identical(by_value.get(name), before.get(name))
    } else if before.has(name) {
      by_value.has(name) and by_value[name] == before[name] + [number]
    } else {
      by_value.has(name) and by_value[name] == [0, number]
    }
  }
}

spec fn share_in<Name: Key + Copy + Owned, Value: Equal + Owned>(
  shares: Map<Size, Map<Name, Stamped<Value>>>,
  number: Size,
  name: Name,
) -> Stamped<Value>? {
  if shares.has(number) { shares[number].get(name) } else { none }
}

spec fn is_in_share<Name: Key + Copy + Owned>(
  shares: Map<Size, List<Name>>,
  number: Size,
  name: Name,
) -> Bool {
  shares.has(number) and shares[number].has(name)
}

spec fn have_same_shapes<Name: Key + Copy + Owned, Value: Equal + Owned, Failure: Copy + Owned>(
  all: [Lane<Name, Value, Failure>],
  before: [Lane<Name, Value, Failure>],
) -> Bool {
  all.size == before.size and every at, lane in all { lane.has_same_shape(before[at]) }
}

// A group has a lane to itself if it depends on a live input, and is otherwise in the shared one.
internal spec fn Lanes.is_made_from(self, plan: Plan<Name>) -> Bool {
  @all[0].is_shared_for(plan)
    and (every at in 1..@all.size { @all[at].is_own_for(plan) })
    and every name: Name { @has_group(name) == plan.groups.has(name) }
}

internal spec fn Lanes.has_group(self, name: Name) -> Bool {
  @all[@number_of(name)].visible.groups.has(name)
}

internal spec fn Lanes.is_paused(self, name: Name) -> Bool {
  @all[@number_of(name)].visible.paused.has(name)
}

// This group is paused or not. The other groups, and the newest inputs, are as they were.
internal spec fn Lanes.sets_paused(
  self,
  before: Lanes<Name, Value, Failure>,
  group: Name,
  is_paused: Bool,
) -> Bool {
  @all.size == before.all.size
    and (every at, lane in @all { lane.has_same_newest(before.all[at]) })
    and every name: Name {
      @is_paused(name) == if name == group { is_paused } else { before.is_paused(name) }
    }
}

internal spec fn Lanes.keeps_pauses(self, before: Lanes<Name, Value, Failure>) -> Bool {
  @all.size == before.all.size and every at, lane in @all {
    identical(lane.visible.paused, before.all[at].visible.paused)
  }
}

// Each lane has done its part in a call.
internal spec fn Lanes.tells(
  self,
  before: Lanes<Name, Value, Failure>,
  ledger: Ledger<Name, Value, Failure>,
  news: News<Name, Value>,
) -> Bool {
  @all.size == before.all.size
    and identical(@by_group, before.by_group)
    and news.is_for(@all)
    and every at, lane in @all { lane.tells(before.all[at], ledger, news) }
}

// Each lane has all that it needs from the ledger, or else has listed it.
internal spec fn Lanes.is_served(
  self,
  ledger: Ledger<Name, Value, Failure>,
  asked: [(Size, Name)],
) -> Bool {
  every lane in @all { lane.is_sound(ledger) and lane.is_served(ledger, asked, []) }
}

// What every call keeps to.
internal spec fn Lanes.follows(self, before: Lanes<Name, Value, Failure>, redraw: [Name]) -> Bool {
  @all.size == before.all.size
    and identical(@by_group, before.by_group)
    and every at, lane in @all {
      lane.has_same_shape(before.all[at])
        and lane.moves_forward(before.all[at])
        and lane.is_redrawn(before.all[at], redraw)
    }
}

// Some group's target lacks the answer to just this question.
internal spec fn Lanes.asks(self, name: Name, arguments: Arguments<Name, Value>) -> Bool {
  any lane in @all { lane.target.asks(name, arguments) }
}

// Some group's target could use this question.
internal spec fn Lanes.may_use(self, name: Name, arguments: Arguments<Name, Value>) -> Bool {
  any lane in @all { lane.target.may_use(name, arguments) }
}

internal spec fn Lanes.shows(self, fact: Fact<Name, Value>) -> Bool {
  any lane in @all { lane.visible.shows(fact) }
}

internal spec fn Lanes.keeps(self, name: Name, job: Job<Name, Value, Failure>) -> Bool {
  @may_use(name, job.arguments) or (job.state is :answered(fact) and @shows(fact))
}

// It's an answer or a failure that no group shows, and each target that could use it still lacks
// one of its arguments.
internal spec fn Lanes.is_spare(self, name: Name, job: Job<Name, Value, Failure>) -> Bool {
  job.state is not :running(_) and @can_do_without(name, job)
}

spec fn Lanes.can_do_without(self, name: Name, job: Job<Name, Value, Failure>) -> Bool {
  opaque

  not (job.state is :answered(fact) and @shows(fact)) and every lane in @all {
    if lane.target.may_use(name, job.arguments) { not lane.target.knows_needs(name) }
  }
}

internal spec fn InUse.lists<Name: Key + Copy + Owned, Value: Equal + Owned, Failure: Copy + Owned>(
  self,
  lanes: Lanes<Name, Value, Failure>,
  name: Name,
) -> Bool {
  every lane in lanes.all { @lists_lane(lane, name) }
}

spec fn InUse.lists_lane<Name: Key + Copy + Owned, Value: Equal + Owned, Failure: Copy + Owned>(
  self,
  lane: Lane<Name, Value, Failure>,
  name: Name,
) -> Bool {
  lane.visible.shows_only_stamps(name, @answers)
    and (if lane.target.facts.has(name) { @answers.has(lane.target.facts[name].value.stamp) })
    and if lane.target.failures.has(name) and lane.target.questions.get(name) is some(arguments) {
      @failures.has(arguments)
    }
}

internal proof fn Lanes.goes_by_equality(
  self,
  name: Name,
  one: Arguments<Name, Value>,
  other: Arguments<Name, Value>,
) {
  claim if one == other { @may_use(name, one) == @may_use(name, other) }

  prove every lane in @all {
    if one == other {
      lane.target.may_use(name, one) == lane.target.may_use(name, other)
    }
  } by {
    lane.target.goes_by_equality(name, one, other)
  }
}

proof fn indexes_one_more<Name: Key + Copy + Owned, Value: Equal + Owned, Failure: Copy + Owned>(
  before: [Lane<Name, Value, Failure>],
  all: [Lane<Name, Value, Failure>],
  values_before: Map<Name, List<Size>>,
  by_value: Map<Name, List<Size>>,
  groups_before: Map<Name, Size>,
  by_group: Map<Name, Size>,
  group: Name,
  covers: [Name],
) {
  require is_indexed(before, values_before, groups_before)
  require all.size == before.size + 1,
    goes_on_from(all, before),
    all[before.size].number == before.size,
    all[before.size].kind is :live(_)
  require adds_number(by_value, values_before, covers, all[before.size].number)
  require not groups_before.has(group), not before[0].visible.groups.has(group)
  require every name, node in all[before.size].target.nodes {
    node.is_input == before[0].target.is_input(name)
  }

  require every name: Name {
    all[before.size].target.nodes.has(name) == covers.has(name)
      and all[before.size].visible.groups.has(name) == (name == group)
      and by_group.get(name)
        == if name == group { some(all[before.size].number) } else { groups_before.get(name) }
  }

  claim is_indexed(all, by_value, by_group)
}

internal proof fn Lanes.may_use_what_it_asks(self, name: Name, arguments: Arguments<Name, Value>) {
  require @asks(name, arguments)
  claim every other: Arguments<Name, Value> {
    if arguments == other { @may_use(name, other) }
  }

  prove every lane in @all {
    if lane.target.asks(name, arguments) { lane.target.may_use(name, arguments) }
  } by {
    lane.target.may_use_what_it_asks(name, arguments)
  }

  prove every other: Arguments<Name, Value> {
    if arguments == other { @may_use(name, other) }
  } by {
    @goes_by_equality(name, arguments, other)
  }
}

internal proof fn Lanes.stay(self, ledger: Ledger<Name, Value, Failure>, news: News<Name, Value>) {
  require @is_served(ledger, []), news.is_empty()
  claim @tells(self, ledger, news) and every lane in @all { lane.follows_replies(lane, ledger) }
}

internal proof fn Lanes.tell_enough(
  self,
  before: Lanes<Name, Value, Failure>,
  ledger: Ledger<Name, Value, Failure>,
  news: News<Name, Value>,
  redraw: [Name],
) {
  require @tells(before, ledger, news), ledger.is_wanted(before, [])
  require every name in news.redraw { redraw.has(name) }
  claim @is_served(ledger, news.asked)
    and ledger.is_wanted(self, news.doubts)
    and @follows(before, redraw)

  prove every at, lane in @all {
    lane.reports(before.all[at], ledger, news)
      and lane.is_settled()
      and lane.moves_forward(before.all[at])
  }

  prove every at, was in before.all { @all[at].target.doubts_what_it_left(was.target, news.doubts) }
}

// What's started and canceled at the end of a call takes nothing from a lane.
internal proof fn Lanes.stay_served(
  self,
  begun: Ledger<Name, Value, Failure>,
  ledger: Ledger<Name, Value, Failure>,
  asked: [(Size, Name)],
) {
  require @is_served(begun, asked),
    ledger.keeps_jobs_until_trim(begun, self),
    ledger.keeps_answers_until_trim(begun, self)
  require every entry in asked { ledger.has_question(self, entry) }
  claim @is_served(ledger, [])

  prove every lane in @all {
    every name, arguments in lane.target.questions {
      lane.target.may_use(name, arguments) and @may_use(name, arguments)
    }
  }

  prove every lane in @all {
    every name, fact in lane.target.facts {
      lane.target.is_input(name)
        or (lane.target.may_use(fact.name, fact.arguments) and @may_use(fact.name, fact.arguments))
    }
  }

  prove every lane in @all { lane.is_backed_by(ledger) }
  prove every lane in @all {
    every name, arguments in lane.target.questions {
      if asked.has((lane.number, name)) {
        ledger.has_question(self, (lane.number, name)) and ledger.has(name, arguments)
      }
    }
  }
}

internal proof fn Lanes.stay_as_made(self, unset: Lanes<Name, Value, Failure>, plan: Plan<Name>) {
  require unset.is_made_from(plan),
    @all.size == unset.all.size,
    identical(@by_group, unset.by_group)
  require every at, lane in @all { lane.has_same_shape(unset.all[at]) }
  claim @is_made_from(plan)

  prove every at, lane in @all {
    if at == 0 { lane.is_shared_for(plan) } else { lane.is_own_for(plan) }
  } by {
    lane.stays_as_made(unset.all[at], plan)
  }
}

proof fn others_stay<Name: Key + Copy + Owned, Value: Equal + Owned, Failure: Copy + Owned>(
  all: [Lane<Name, Value, Failure>],
  before: [Lane<Name, Value, Failure>],
  own: Size,
  ledger: Ledger<Name, Value, Failure>,
  news: News<Name, Value>,
) {
  require all.size == before.size,
    every at, lane in all { at == own or identical(lane, before[at]) }
  require every lane in before { lane.is_sound(ledger) and lane.is_served(ledger, [], []) }
  claim every at, lane in all {
    if at != own { lane.tells(before[at], ledger, news) }
  }
}

// A target that has all of a job's arguments either knows its answer or has met its failure.
internal proof fn Lanes.leave_spare(
  self,
  ledger: Ledger<Name, Value, Failure>,
  name: Name,
  job: Job<Name, Value, Failure>,
  in_use: InUse<Name, Value>,
) {
  require @is_served(ledger, []), in_use.lists(self, name), job.is_spare(in_use)
  require identical(ledger.job(name, job.arguments), some(job)), job.is_for(name)
  claim @is_spare(name, job)

  ledger.goes_by_equality_with(name, job.arguments)
  prove every lane in @all {
    if lane.target.may_use(name, job.arguments) { not lane.target.knows_needs(name) }
  } by {
    lane.target.asks_or_knows(name, job.arguments)
    prove in_use.lists_lane(lane, name)
      and lane.is_backed_by(ledger)
      and lane.is_served(ledger, [], [])
    prove not lane.target.asks(name, job.arguments)
  }

  prove not (job.state is :answered(fact) and @shows(fact))
}

// Letting go of spares takes nothing from a lane.
internal proof fn Lanes.outlast_trim(
  self,
  before: Ledger<Name, Value, Failure>,
  ledger: Ledger<Name, Value, Failure>,
) {
  require @is_served(before, []), ledger.only_trims(before, self)
  claim @is_served(ledger, [])

  prove every lane in @all {
    every name: Name {
      every arguments: Arguments<Name, Value> {
        if lane.target.may_use(name, arguments) and lane.target.knows_needs(name) {
          identical(ledger.job(name, arguments), before.job(name, arguments))
        }
      }
    }
  } by {
    if before.job(name, arguments) is some(job) {
      lane.target.goes_by_equality(name, job.arguments, arguments)
      prove not @can_do_without(name, job)
    }
  }

  prove every lane in @all { lane.is_backed_by(ledger) and lane.is_served(ledger, [], []) } by {
    lane.outlasts_trim(before, ledger)
  }
}
