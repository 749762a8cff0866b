// The terms that the claims in visible.stet use, and their lemmas. None of this is compiled.

part of visible

internal spec fn Visible.is_complete(self) -> Bool { @groups.all((_, group) => group.unknown == 0) }

// Every group shows the target's values, as it does once they're known unless it's paused.
internal spec fn Visible.shows_target(self) -> Bool { not @has_paused() and @is_complete() }

// What holds after any change but a pause or a resume.
internal spec fn Visible.follows(
  self,
  before: Visible<Name, Value>,
  facts: Map<Name, Fact<Name, Value>>,
) -> Bool {
  identical(@paused, before.paused)
    and identical(@covered_by, before.covered_by)
    and @shows_only(before, facts)
}

// This group is paused or not, and the others are as they were.
internal spec fn Visible.sets_paused(
  self,
  before: Visible<Name, Value>,
  group: Name,
  is_paused: Bool,
) -> Bool {
  identical(@covered_by, before.covered_by) and every name: Name {
    @paused.has(name) == if name == group { is_paused } else { before.paused.has(name) }
  }
}

// Some group that isn't paused covers this value.
internal spec fn Visible.needs(self, name: Name) -> Bool {
  @covered_by.has(name) and has_unpaused(@covered_by[name], @paused)
}

spec fn has_unpaused<Name: Key + Copy + Owned>(groups: [Name], paused: Set<Name>) -> Bool {
  opaque

  any group in groups { not paused.has(group) }
}

spec fn count_paused<Name: Key + Copy + Owned>(groups: [Name], paused: Set<Name>) -> Int {
  groups.count(group => paused.has(group))
}

// Each group shows what it did before, or else it isn't paused, and shows a complete set of these
// facts.
internal spec fn Visible.shows_only(
  self,
  before: Visible<Name, Value>,
  facts: Map<Name, Fact<Name, Value>>,
) -> Bool {
  (every name: Name { @groups.has(name) == before.groups.has(name) })
    and every name, group in @groups {
      was = before.groups[name]
      identical(group.covers, was.covers)
        and (identical(group.shown, was.shown)
          or (not @paused.has(name)
            and group.shown is some(shown)
            and shown.is_taken_from(facts, group.covers)))
    }
}

internal spec fn Visible.indexes(self, nodes: Map<Name, Node<Name>>) -> Bool {
  every name, _ in nodes { @covered_by.has(name) }
}

// Each group knows how many of its values these facts lack, and shows them if it lacks none and
// isn't paused.
internal spec fn Visible.is_caught_up(self, facts: Map<Name, Fact<Name, Value>>) -> Bool {
  every name, group in @groups {
    group.unknown == count_missing(group.covers, facts)
      and (@paused.has(name) or group.is_caught_up(facts))
  }
}

internal spec fn Visible.shows(self, fact: Fact<Name, Value>) -> Bool {
  any _, group in @groups {
    group.shown is some(shown)
      and shown.facts.has(fact.name)
      and identical(shown.facts[fact.name], fact)
  }
}

internal spec fn Visible.shows_only_stamps(self, name: Name, stamps: Set<Int>) -> Bool {
  every fact: Fact<Name, Value> {
    if fact.name == name and @shows(fact) { stamps.has(fact.value.stamp) }
  }
}

spec fn Group.is_caught_up(self, facts: Map<Name, Fact<Name, Value>>) -> Bool {
  @unknown == count_missing(@covers, facts)
    and if @unknown == 0 {
      @shown is some(shown) and shown.is_taken_from(facts, @covers)
    }
}

// None of the group's values has changed, failed or been retried.
internal spec fn Group.is_untouched(
  self,
  changes: Changes<Name>,
  before: Map<Name, Fact<Name, Value>>,
  after: Map<Name, Fact<Name, Value>>,
) -> Bool {
  every name in @covers {
    identical(after.get(name), before.get(name)) and not changes.failed_or_retried.has(name)
  }
}

spec fn count_missing<Name: Key + Copy + Owned, Value: Equal + Owned>(
  covers: [Name],
  facts: Map<Name, Fact<Name, Value>>,
) -> Int {
  covers.count(name => not facts.has(name))
}

spec fn Group.count_among(self, names: [Name]) -> Int { names.count(name => @covers.has(name)) }

// `covered_by` lists each group once under each value that it covers, and nowhere else.
spec fn is_index<Name: Key + Copy + Owned, Value: Equal + Owned>(
  covered_by: Map<Name, List<Name>>,
  groups: Map<Name, Group<Name, Value>>,
) -> Bool {
  (every name, names in covered_by {
    names.all_distinct(each => each)
      and every each in names { groups.has(each) and groups[each].covers.has(name) }
  })
    and every each, group in groups {
      group.covers.all_distinct(name => name)
        and every name in group.covers { covered_by.has(name) and covered_by[name].has(each) }
    }
}

spec fn Snapshot.has_exactly(self, covers: [Name]) -> Bool {
  every name: Name { @facts.has(name) == covers.has(name) }
}

internal spec fn Snapshot.is_taken_from(
  self,
  facts: Map<Name, Fact<Name, Value>>,
  covers: [Name],
) -> Bool {
  is_part_of(@facts, facts) and every name in covers { @facts.has(name) }
}

// It has each of these facts that the group covers.
internal spec fn Snapshot.completes(
  self,
  facts: Map<Name, Fact<Name, Value>>,
  covers: [Name],
) -> Bool {
  every name in covers {
    if facts.has(name) { identical(@facts.get(name), facts.get(name)) }
  }
}

spec fn Visible.shows_the_same(self, before: Visible<Name, Value>) -> Bool {
  (every name: Name { @groups.has(name) == before.groups.has(name) })
    and every name, group in @groups {
      identical(group.covers, before.groups[name].covers)
        and identical(group.shown, before.groups[name].shown)
    }
}

// These names include the arguments of their own facts.
internal spec fn covers_arguments<Name: Key + Copy + Owned, Value: Equal + Owned>(
  covers: [Name],
  facts: Map<Name, Fact<Name, Value>>,
) -> Bool {
  every name in covers {
    if facts.has(name) {
      every need, _ in facts[name].arguments.value { covers.has(need) }
    }
  }
}

// Counting what was forgotten and learned gives the same number as counting again would.
proof fn count_follows_changes<Name: Key + Copy + Owned, Value: Equal + Owned>(
  covers: [Name],
  changes: Changes<Name>,
  before: Map<Name, Fact<Name, Value>>,
  after: Map<Name, Fact<Name, Value>>,
) {
  require covers.all_distinct(name => name), changes.leads(before, after)
  claim count_missing(covers, after)
    == count_missing(covers, before)
      + changes.forgotten.count(name => covers.has(name))
      - changes.learned.count(name => covers.has(name))

  if covers.last() is some(last) {
    rest = covers[..covers.size - 1]
    count_follows_changes(rest, changes, before, after)

    // The last value adds to each count as often as it's in that list.
    count_with_one_more(changes.forgotten, covers)

    // The same goes for what was learned.
    count_with_one_more(changes.learned, covers)
  }
}

proof fn count_with_one_more<Name: Exact>(names: [Name], covers: [Name]) {
  require covers.all_distinct(name => name), covers.size > 0
  claim names.count(name => covers.has(name))
    == names.count(name => covers[..covers.size - 1].has(name))
      + names.count_of(covers[covers.size - 1])
}

proof fn Group.stays_caught_up(
  self,
  before: Map<Name, Fact<Name, Value>>,
  after: Map<Name, Fact<Name, Value>>,
) {
  require @is_caught_up(before), @unknown == count_missing(@covers, after)
  require if @shown is some(shown) { shown.has_exactly(@covers) }
  require every name in @covers { identical(after.get(name), before.get(name)) }
  claim @is_caught_up(after)
}

internal proof fn Visible.shows_the_same_until_complete(
  self,
  before: Visible<Name, Value>,
  facts: Map<Name, Fact<Name, Value>>,
) {
  require @follows(before, facts), @is_caught_up(facts)
  claim every name, group in @groups {
    group.unknown == 0 or identical(group.shown, before.groups[name].shown)
  }

  prove every _, group in @groups {
    if group.shown is some(shown) and shown.is_taken_from(facts, group.covers) {
      (every name in group.covers { facts.has(name) }) and count_missing(group.covers, facts) == 0
    }
  }
}

internal proof fn Visible.shows_target_or_the_same(
  self,
  before: Visible<Name, Value>,
  facts: Map<Name, Fact<Name, Value>>,
) {
  require has_one_key(@groups), @shows_only(before, facts), @is_caught_up(facts)
  claim every name, group in @groups {
    if @shows_target() {
      group.shown is some(shown) and shown.is_taken_from(facts, group.covers)
    } else {
      identical(group.shown, before.groups[name].shown)
    }
  }

  prove every _, group in @groups {
    if group.shown is some(shown) and shown.is_taken_from(facts, group.covers) {
      (every name in group.covers { facts.has(name) }) and count_missing(group.covers, facts) == 0
    }
  }
}

proof fn count_follows_pause<Name: Key + Copy + Owned>(
  groups: [Name],
  before: Set<Name>,
  after: Set<Name>,
  group: Name,
) {
  require groups.all_distinct(name => name)
  require every name: Name { name == group or after.has(name) == before.has(name) }
  claim count_paused(groups, after) - count_paused(groups, before)
    == if groups.has(group) { Int(after.has(group)) - Int(before.has(group)) } else { 0 }

  if not groups.is_empty() {
    count_follows_pause(groups[..groups.size - 1], before, after, group)
  }
}

internal proof fn Visible.needs_what_is_covered(self) {
  claim every name: Name {
    @needs(name) == any each, group in @groups { not @paused.has(each) and group.covers.has(name) }
  }
}

internal proof fn Visible.needs_more(self, before: Visible<Name, Value>, group: Name) {
  require before.groups.has(group), @sets_paused(before, group, false)
  claim every name: Name {
    @needs(name) == (before.needs(name) or before.groups[group].covers.has(name))
  }
}

internal proof fn Visible.needs_each_need(self, nodes: Map<Name, Node<Name>>) {
  require is_wired(nodes), every _, group in @groups { is_closed(nodes, group.covers) }
  claim every name, node in nodes {
    every user in node.users {
      if @needs(user) { @needs(name) }
    }
  } by {
    @needs_what_is_covered()
  }
}
