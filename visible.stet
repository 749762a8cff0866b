// Keeps the last complete set of each group, which is what readers see.

part visible_terms

import ./facts { Fact, Stamped, is_consistent, is_part_of }
import ./ledger { Doubt, goes_on_from }
import ./parts { Part, has_one_key }
import ./plan { Node, is_closed, is_wired }
import ./target { Changes }

// A group's members and all that they depend on, from one set of inputs. It never changes, and is
// cheap to copy and keep.
pub type Snapshot<Name: Key + Copy + Owned, Value: Equal + Owned> {
  facts: Frozen<Map<Name, Fact<Name, Value>>>,
}
  claim is_consistent(@facts)

// Whether this is a member of the group, or something that a member depends on.
pub fn Snapshot.has(self, name: Name) -> Bool { @facts.has(name) }

pub fn Snapshot.get(self, name: Name) -> read Value {
  require @has(name)
  claim never panics
  claim @facts[name].name == name and identical(result, @facts[name].value.content.value)

  @facts[name].value.content.value
}

internal fn Snapshot.has_value(self, name: Name, value: Stamped<Value>) -> Bool {
  @facts.get(name) is some(fact) and fact.value == value
}

internal data Group<Name: Key + Copy + Owned, Value: Equal + Owned> {
  // The members and all that they depend on. Each comes after its needs.
  covers: List<Name>,
  // How many of those the target lacks.
  unknown: Int,
  shown: Snapshot<Name, Value>?,
}

internal fn Group.shows_value(self, name: Name, value: Stamped<Value>) -> Bool {
  @shown is some(shown) and shown.has_value(name, value)
}

internal type Visible<Name: Key + Copy + Owned, Value: Equal + Owned> {
  internal readonly groups: Map<Name, Group<Name, Value>>,
  internal readonly paused: Set<Name>,
  // The groups that cover each value.
  covered_by: Map<Name, List<Name>>,
  // How many of those are paused. A value is left out until one has been.
  paused_counts: Map<Name, Int>,
}
  claim is_index(@covered_by, @groups)
  claim every name in @paused { @groups.has(name) }
  claim every name, names in @covered_by {
    (@paused_counts.get(name) else 0) == count_paused(names, @paused)
  }
  claim every _, group in @groups {
    if group.shown is some(shown) { shown.has_exactly(group.covers) }
  }

// Starts with no value known, so only a group with no members is complete.
internal fn Visible.new(part: Part<Name>) -> Visible<Name, Value> {
  claim every name, group in result.groups {
    part.groups.has(name) and group.covers == part.groups[name]
  }

  claim every name, _ in part.groups { result.groups.has(name) }
  claim every _, group in result.groups { group.shown is none or group.covers.is_empty() }
  claim result.is_caught_up(Map()) and result.indexes(part.nodes)
  claim every fact: Fact<Name, Value> { not result.shows(fact) }
  claim result.paused.is_empty()
    and every name, node in part.nodes { node.is_input or result.needs(name) }

  var groups = Map<Name, Group<Name, Value>>(), covered_by = Map<Name, List<Name>>()
  for name, _ in part.nodes { covered_by[name] = [] }
  for group, covers in part.groups {
    invariant every name: Name { covered_by.has(name) == part.nodes.has(name) }
    invariant every name: Name {
      groups.has(name) == (part.groups.has(name) and not _rest.has(name))
    }

    invariant is_index(covered_by, groups)
    invariant every name, made in groups {
      made.covers == part.groups[name]
        and made.unknown == made.covers.size
        and (made.shown is not none) == made.covers.is_empty()
        and if made.shown is some(empty) { empty.facts.is_empty() }
    }

    shown = if covers.is_empty() { Snapshot<Name, Value> { facts: Frozen.of(Map()) } } else { none }
    groups[group] = Group { covers, unknown: covers.size, shown }
    spec before = covered_by
    for at, name in covers {
      invariant every each: Name { covered_by.has(each) == before.has(each) }
      invariant every each, names in covered_by {
        names == if covers[..at].has(each) { before[each] + [group] } else { before[each] }
      }

      covered_by[name].push(group)
    }
  }

  Visible { groups, paused: Set(), covered_by, paused_counts: Map() }
}

// A live lane has one group, which this finds without looking up its name.
internal fn Visible.only_group(self) -> read Group<Name, Value> {
  proved require has_one_key(@groups) and not @groups.is_empty()
  claim every _, group in @groups { identical(result, group) }

  @groups.value_at(0)
}

internal fn Visible.has_paused(self) -> Bool { not @paused.is_empty() }

// Whether a group that isn't paused covers this value.
internal fn Visible.is_needed(self, name: Name) -> Bool {
  proved require @covered_by.has(name)
  claim result == @needs(name)

  (@paused_counts.get(name) else 0) < @covered_by[name].size
}

internal fn Visible.pause(edit self, name: Name) {
  proved require @groups.has(name) and not @paused.has(name)
  claim @sets_paused(old self, name, true) and identical(@groups, old @groups)

  @set_paused(name, true)
}

// Other groups may have fetched all of its values, and then it shows those.
internal fn Visible.resume(
  edit self,
  name: Name,
  facts: Map<Name, Fact<Name, Value>>,
  edit doubts: List<Doubt<Name, Value>>,
) {
  proved require @paused.has(name) and @is_caught_up(facts)
  proved require is_consistent(facts) and covers_arguments(@groups[name].covers, facts)
  claim @sets_paused(old self, name, false)
    and @shows_only(old self, facts)
    and @is_caught_up(facts)
  claim every each, group in @groups { each == name or identical(group, (old @groups)[each]) }
  claim goes_on_from(doubts, old doubts)

  @set_paused(name, false)
  @groups[name].show_if_complete(facts, edit doubts)
}

fn Visible.set_paused(edit self, group: Name, is_paused: Bool) {
  proved require @groups.has(group) and @paused.has(group) != is_paused
  claim @sets_paused(old self, group, is_paused) and identical(@groups, old @groups)

  if is_paused { @paused.add(group) } else { @paused.swap_remove(group) }
  more = if is_paused { 1 } else { -1 }
  covers = @groups[group].covers
  for at, name in covers {
    invariant every each: Name {
      (@paused_counts.get(each) else 0)
        == ((old @paused_counts).get(each) else 0) + if covers[..at].has(each) { more } else { 0 }
    }

    prove not covers[..at].has(name) and @covered_by.has(name)
    @paused_counts.get_or_insert(name, 0) += more
  }

  prove every name, names in @covered_by {
    (@paused_counts.get(name) else 0) == count_paused(names, @paused)
  } by {
    count_follows_pause(names, old @paused, @paused, group)
    prove names.has(group) == covers.has(name)
  }
}

// Returns the position of a group that shows this answer, among those that cover it.
internal fn Visible.find_showing(self, fact: Fact<Name, Value>, first: Size) -> Size? {
  claim if @shows(fact) { result is not none }

  prove every name, group in @groups {
    if group.shown is some(shown) and shown.has(fact.name) {
      @covered_by.has(fact.name) and @covered_by[fact.name].has(name)
    }
  }

  find_from(try @covered_by.get(fact.name), first, group => {
    @groups[group].shown is some(shown) and shown.facts[fact.name].value.stamp == fact.value.stamp
  })
}

internal fn Visible.count_covering(self, name: Name) -> Size { @covered_by.get(name)?.size else 0 }

// Adds the stamp of each answer that a group shows for this value.
internal fn Visible.add_stamps(self, name: Name, edit stamps: Set<Int>) {
  claim @shows_only_stamps(name, stamps) and every stamp in old stamps { stamps.has(stamp) }

  prove every each, group in @groups {
    if group.shown is some(shown) and shown.has(name) {
      @covered_by.has(name) and @covered_by[name].has(each)
    }
  }

  covering = @covered_by.get(name) else return
  for at, group in covering {
    invariant every stamp in old stamps { stamps.has(stamp) }
    invariant every done in 0..at {
      if @groups[covering[done]].shown is some(shown) { stamps.has(shown.facts[name].value.stamp) }
    }

    if @groups[group].shown is some(shown) { stamps.add(shown.facts[name].value.stamp) }
  }
}

// Searches all of the items, starting at the position `first` and then going round.
fn find_from<T>(items: [T], first: Size, is_wanted: fn(T) -> Bool) -> Size? {
  for at in first..items.size {
    if is_wanted(items[at]) { return at }
  }

  items.first_items(first).find_where(is_wanted)
}

// Shows the facts in each group that these changes complete, and doubts the answers that they
// replace. Returns the groups that the changes touch. Paused groups only keep count.
internal fn Visible.catch_up(
  edit self,
  facts: Map<Name, Fact<Name, Value>>,
  changes: Changes<Name>,
  edit doubts: List<Doubt<Name, Value>>,
  before: ProofOnly<Map<Name, Fact<Name, Value>>>,
) -> List<Name> {
  proved require @is_caught_up(before) and changes.leads(before, facts)
  proved require every name in changes.forgotten { @covered_by.has(name) }
  proved require every name in changes.learned { @covered_by.has(name) }
  proved require every name in changes.failed_or_retried { @covered_by.has(name) }
  proved require is_consistent(facts)
  proved require every _, group in @groups { covers_arguments(group.covers, facts) }
  claim @follows(old self, facts) and @is_caught_up(facts)
  claim every each, group in @groups {
    result.has(each)
      or @paused.has(each)
      or (identical(group, (old @groups)[each]) and group.is_untouched(changes, before, facts))
  }

  claim goes_on_from(doubts, old doubts)

  var touched = @recount(changes, before, proof_only(facts))
  prove every each, group in @groups {
    if not touched.has(each) and not @paused.has(each) { group.is_caught_up(facts) }
  } by {
    group.stays_caught_up(before, facts)
  }

  spec counted = touched
  for at, name in changes.failed_or_retried {
    invariant every each, group in @groups {
      touched.has(each)
        or every done in 0..at { not group.covers.has(changes.failed_or_retried[done]) }
    }

    invariant every each in counted { touched.has(each) }
    invariant every each in touched { @groups.has(each) }

    touched.extend(@covered_by[name])
  }

  prove every each, group in @groups {
    touched.has(each) or group.is_untouched(changes, before, facts)
  }

  spec with_paused = touched
  if @has_paused() { touched.retain(name => not @paused.has(name)) }
  prove every each: Name {
    touched.has(each) == (with_paused.has(each) and not @paused.has(each))
  }

  prove every each, group in @groups {
    touched.has(each) or @paused.has(each) or group.is_caught_up(facts)
  }

  for name in touched {
    invariant @follows(old self, facts)
    invariant every each, group in @groups {
      touched.has(each)
        or @paused.has(each)
        or (identical(group, (old @groups)[each]) and group.is_untouched(changes, before, facts))
    }

    invariant every _, group in @groups { group.unknown == count_missing(group.covers, facts) }
    invariant every each, group in @groups {
      _rest.has(each) or @paused.has(each) or group.is_caught_up(facts)
    }

    invariant goes_on_from(doubts, old doubts)

    @groups[name].show_if_complete(facts, edit doubts)
  }

  spec listed = touched
  names = touched.into_list()
  prove every each in listed { names.has(each) }
  names
}

fn Group.show_if_complete(
  edit self,
  facts: Map<Name, Fact<Name, Value>>,
  edit doubts: List<Doubt<Name, Value>>,
) {
  proved require is_consistent(facts) and covers_arguments(@covers, facts)
  proved require @unknown == count_missing(@covers, facts)
  proved require if @shown is some(shown) { shown.has_exactly(@covers) }
  claim identical(@covers, old @covers)
    and @is_caught_up(facts)
    and goes_on_from(doubts, old doubts)
  claim @unknown == 0 or identical(@shown, old @shown)
  claim if @shown is some(shown) { shown.has_exactly(@covers) }

  if @unknown != 0 { return }
  @shown = if @shown.take() is some(shown) {
    shown.renewed(facts, edit doubts, proof_only(@covers))
  } else {
    snapshot(facts, @covers)
  }
}

// Counts values that have been forgotten since only paused groups cover them.
internal fn Visible.count_idle(
  edit self,
  changes: Changes<Name>,
  before: ProofOnly<Map<Name, Fact<Name, Value>>>,
  facts: ProofOnly<Map<Name, Fact<Name, Value>>>,
) {
  proved require @is_caught_up(before)
    and changes.leads(before, facts)
    and changes.learned.is_empty()
  proved require every name in changes.forgotten { @covered_by.has(name) and not @needs(name) }
  claim @follows(old self, facts) and @is_caught_up(facts)
  claim every each, group in @groups { @paused.has(each) or identical(group, (old @groups)[each]) }

  proof @needs_what_is_covered()
  _ = @recount(changes, before, facts)
  prove every each, group in @groups {
    if not @paused.has(each) {
      identical(group, (old @groups)[each]) and group.is_caught_up(facts)
    }
  } by {
    prove every name in changes.forgotten { not group.covers.has(name) }
    count_follows_changes(group.covers, changes, before, facts)
    prove identical(group, (old @groups)[each])
    group.stays_caught_up(before, facts)
  }
}

// Brings each group's count up to date, and returns those in which some value has changed.
inline fn Visible.recount(
  edit self,
  changes: Changes<Name>,
  before: ProofOnly<Map<Name, Fact<Name, Value>>>,
  facts: ProofOnly<Map<Name, Fact<Name, Value>>>,
) -> Set<Name> {
  proved require @is_caught_up(before) and changes.leads(before, facts)
  proved require every name in changes.forgotten { @covered_by.has(name) }
  proved require every name in changes.learned { @covered_by.has(name) }
  claim @shows_the_same(old self) and every each in result { @groups.has(each) }
  claim every _, group in @groups { group.unknown == count_missing(group.covers, facts) }
  claim every each, group in @groups {
    result.has(each)
      or (identical(group, (old @groups)[each])
        and every name in group.covers { identical(facts.get(name), before.get(name)) })
  }

  var touched = Set<Name>()
  for at, name in changes.forgotten {
    invariant @shows_the_same(old self)
    invariant every each, group in @groups {
      lost = group.count_among(changes.forgotten[..at])
      group.unknown == (old @groups)[each].unknown + lost and (lost == 0 or touched.has(each))
    }

    @count_unknown(name, 1, edit touched)
  }

  for at, name in changes.learned {
    invariant @shows_the_same(old self)
    invariant every each, group in @groups {
      lost = group.count_among(changes.forgotten)
      gained = group.count_among(changes.learned[..at])
      group.unknown == (old @groups)[each].unknown + lost - gained
        and (lost + gained == 0 or touched.has(each))
    }

    @count_unknown(name, -1, edit touched)
  }

  prove every _, group in @groups { group.unknown == count_missing(group.covers, facts) } by {
    count_follows_changes(group.covers, changes, before, facts)
  }

  prove every each, group in @groups {
    touched.has(each) or every name in group.covers {
      not changes.forgotten.has(name) and not changes.learned.has(name)
    }
  }

  touched
}

fn Visible.count_unknown(edit self, name: Name, more: Int, edit touched: Set<Name>) {
  proved require @covered_by.has(name)
  proved require every _, group in @groups {
    Int.min_value() <= group.unknown + more <= Int.max_value()
  }

  claim @shows_the_same(old self)
  claim every each, group in @groups {
    group.unknown == (old @groups)[each].unknown + if group.covers.has(name) { more } else { 0 }
  }

  claim every each: Name {
    touched.has(each)
      == ((old touched).has(each) or (@groups.has(each) and @groups[each].covers.has(name)))
  }

  for at, group in @covered_by[name] {
    invariant @shows_the_same(old self)
    invariant every each, counted in @groups {
      counted.unknown
        == (old @groups)[each].unknown + if @covered_by[name][..at].has(each) { more } else { 0 }
    }

    invariant every each: Name {
      touched.has(each) == ((old touched).has(each) or @covered_by[name][..at].has(each))
    }

    @groups[group].unknown += more
    touched.add(group)
  }
}

// Has the same names, with these facts. It's only copied if a reader has kept it.
fn Snapshot.renewed(
  take self,
  facts: Map<Name, Fact<Name, Value>>,
  edit doubts: List<Doubt<Name, Value>>,
  covers: ProofOnly<List<Name>>,
) -> Snapshot<Name, Value> {
  proved require is_consistent(facts) and covers_arguments(covers, facts)
  proved require @has_exactly(covers) and every name in covers { facts.has(name) }
  claim result.is_taken_from(facts, covers) and result.has_exactly(covers)
  claim goes_on_from(doubts, old doubts)

  var chosen = (take @facts).into_owned()
  for name, edit fact in chosen {
    invariant goes_on_from(doubts, old doubts)

    stamp = fact.value.stamp
    fact = facts[name]
    if fact.value.stamp != stamp { doubts.push(Doubt { name, reason: :replaced(stamp) }) }
  }

  prove is_part_of(chosen, facts) and every name: Name { chosen.has(name) == covers.has(name) }
  Snapshot { facts: Frozen.of(chosen) }
}

fn snapshot<Name: Key + Copy + Owned, Value: Equal + Owned>(
  facts: Map<Name, Fact<Name, Value>>,
  covers: [Name],
) -> Snapshot<Name, Value> {
  proved require is_consistent(facts) and covers_arguments(covers, facts)
  proved require every name in covers { facts.has(name) }
  claim result.is_taken_from(facts, covers) and result.has_exactly(covers)

  var chosen = Map<Name, Fact<Name, Value>>()
  for at, name in covers {
    invariant is_part_of(chosen, facts)
    invariant every done in 0..at { chosen.has(covers[done]) }
    invariant every each, _ in chosen { covers.has(each) }

    chosen[name] = facts[name]
  }

  Snapshot { facts: Frozen.of(chosen) }
}
