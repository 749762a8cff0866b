// Keeps the last complete set of each group, which is what readers see.

import ./facts { Arguments, Fact, is_consistent, is_part_of }
import ./newest { Changes }
import ./plan { Plan, Problem }

// A group's members and all that they depend on, from one set of inputs. It never changes, and is
// cheap to copy and keep.
pub type Snapshot<Name: Key + Copy + Owned, Value: Equal + Owned> {
  facts: Frozen<Map<Name, Fact<Name, Value>>>,
}
  claim is_consistent(@facts)

// Whether this is a member of the group, or something that a member depends on.
pub fn Snapshot.has(self, name: Name) -> Bool { @facts.has(name) }

pub fn Snapshot.get(self, name: Name) -> read Value {
  require @has(name)
  claim @facts[name].name == name and identical(result, @facts[name].value.value)

  @facts[name].value.value
}

internal data Group<Name: Key + Copy + Owned, Value: Equal + Owned> {
  // The members and all that they depend on. Each comes after its needs.
  covers: List<Name>,
  // How many of those are unknown for the newest inputs.
  unknown: Int,
  shown: Snapshot<Name, Value>?,
}

internal type Visible<Name: Key + Copy + Owned, Value: Equal + Owned> {
  internal readonly groups: Map<Name, Group<Name, Value>>,
  // The groups that cover each value.
  covered_by: Map<Name, List<Name>>,
}

// Starts with no value known, so only a group with no members is complete.
internal fn Visible.new(plan: Plan<Name>) -> Visible<Name, Value> fails Problem<Name> {
  claim if succeeds {
    every name, group in result.groups {
      plan.groups.has(name) and group.covers == plan.groups[name]
    }
  }

  var groups = Map<Name, Group<Name, Value>>(), covered_by = Map<Name, List<Name>>()
  for name, _ in plan.nodes { covered_by[name] = [] }
  for group, covers in plan.groups {
    shown = if covers.is_empty() { Snapshot<Name, Value> { facts: Frozen.of(Map()) } } else { none }
    groups[group] = Group { covers, unknown: covers.size, shown }
    for name in covers { covered_by[name].push(group) }
  }

  for name, node in plan.nodes {
    if not node.is_input and covered_by[name].is_empty() { fail :in_no_group(name) }
  }

  Visible { groups, covered_by }
}

// Returns the answer that some group shows for a value with these arguments.
internal fn Visible.recall(
  self,
  name: Name,
  arguments: Arguments<Name, Value>,
) -> Fact<Name, Value>? {
  claim if result is some(fact) { fact.name == name and fact.arguments == arguments }

  for group in @covered_by[name] {
    shown = @groups[group].shown else continue
    fact = shown.facts[name]
    if fact.arguments == arguments { return fact }
  }

  none
}

// Shows the newest facts in each group that these changes complete. Returns the groups that they
// touch.
internal fn Visible.catch_up(
  edit self,
  facts: Map<Name, Fact<Name, Value>>,
  changes: Changes<Name, Value>,
) -> List<Name> {
  proved require is_consistent(facts)
  proved require every _, group in @groups { covers_arguments(group.covers, facts) }
  claim @follows(old self, facts)
  claim if changes.is_empty() { identical(self, old self) and result.is_empty() }

  var touched = Set<Name>()
  for name in changes.forgotten {
    invariant @shows_the_same(old self)
    invariant if changes.is_empty() { identical(self, old self) and touched.is_empty() }

    @count_unknown(name, 1, edit touched)
  }

  for name in changes.learned {
    invariant @shows_the_same(old self)
    invariant if changes.is_empty() { identical(self, old self) and touched.is_empty() }

    @count_unknown(name, -1, edit touched)
  }

  for name in changes.failed_or_retried { touched.extend(@covered_by[name]) }
  for name in touched {
    invariant @follows(old self, facts)
    invariant if changes.is_empty() { identical(self, old self) }

    edit group = @groups[name]
    if group.unknown == 0 { group.shown = snapshot(facts, group.covers) }
  }

  touched.into_list()
}

fn Visible.count_unknown(edit self, name: Name, more: Int, edit touched: Set<Name>) {
  claim @shows_the_same(old self)

  for group in @covered_by[name] {
    invariant @shows_the_same(old self)

    @groups[group].unknown += more
    touched.add(group)
  }
}

fn snapshot<Name: Key + Copy + Owned, Value: Equal + Owned>(
  facts: Map<Name, Fact<Name, Value>>,
  covers: [Name],
) -> Snapshot<Name, Value> {
  proved require is_consistent(facts) and covers_arguments(covers, facts)
  claim result.is_taken_from(facts, covers)

  var chosen = Map<Name, Fact<Name, Value>>()
  for at, name in covers {
    invariant is_part_of(chosen, facts)
    invariant every done in 0..at { chosen.has(covers[done]) }
    invariant every each, _ in chosen { covers.has(each) }

    chosen[name] = facts[name]
  }

  Snapshot { facts: Frozen.of(chosen) }
}

// The definitions below are for claims, and are never compiled.

// Each group shows what it did before, or else a complete set of these facts.
internal spec fn Visible.follows(
  self,
  before: Visible<Name, Value>,
  facts: Map<Name, Fact<Name, Value>>,
) -> Bool {
  (every name: Name { @groups.has(name) == before.groups.has(name) })
    and every name, group in @groups {
      was = before.groups[name]
      identical(group.covers, was.covers)
        and (identical(group.shown, was.shown)
          or (group.shown is some(shown) and shown.is_taken_from(facts, group.covers)))
    }
}

spec fn Snapshot.is_taken_from(self, facts: Map<Name, Fact<Name, Value>>, covers: [Name]) -> Bool {
  is_part_of(@facts, facts) and every name in covers { @facts.has(name) }
}

spec fn Visible.shows_the_same(self, before: Visible<Name, Value>) -> Bool {
  (every name: Name { @groups.has(name) == before.groups.has(name) })
    and every name, group in @groups {
      identical(group.covers, before.groups[name].covers)
        and identical(group.shown, before.groups[name].shown)
    }
}

// These names include the arguments of their own facts.
internal spec fn covers_arguments<Name: Key + Copy + Owned, Value: Equal + Owned>(
  covers: [Name],
  facts: Map<Name, Fact<Name, Value>>,
) -> Bool {
  every name in covers {
    if facts.has(name) {
      every need, _ in facts[name].arguments.value { covers.has(need) }
    }
  }
}
