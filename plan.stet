// What a programmer declares: the inputs, the values that are derived from them, and the groups.

// Why a declaration or a call was refused. Whatever refuses it is left as it was.
pub type Problem<Name: Owned> =
  | declared_twice(Name)
  | not_declared(Name)
  | not_an_input(Name)
  | not_a_group(Name)
  | in_no_group(Name)

pub Problem<Name: Owned + Shown> is Shown {
  fn text(self) -> Text {
    match self {
      :declared_twice(name) => "{name} is declared twice"
      :not_declared(name) => "{name} has to be declared before it's used"
      :not_an_input(name) => "{name} isn't an input"
      :not_a_group(name) => "{name} isn't a group"
      :in_no_group(name) => "no group needs {name}, so nobody could read it"
    }
  }
}

// An input or a derived value. `users` are the values that have this one among their `needs`.
internal data Node<Name: Key + Copy + Owned> { is_input: Bool, needs: Set<Name>, users: Set<Name> }

// A value can only need those that were declared before it, so there can't be a cycle.
pub type Plan<Name: Key + Copy + Owned> {
  internal readonly nodes: Map<Name, Node<Name>>,
  // Each group's members and all that they depend on, in the order that those were declared.
  internal readonly groups: Map<Name, List<Name>>,
  // The inputs that are live.
  internal readonly live: Set<Name>,
}
  claim is_wired(@nodes)
  claim has_no_cycle(@nodes)
  claim every _, covers in @groups { is_closed(@nodes, covers) and is_in_order(@nodes, covers) }

pub fn Plan.new() -> Plan<Name> {
  claim result.nodes.is_empty() and result.groups.is_empty() and result.live.is_empty()

  Plan { nodes: Map(), groups: Map(), live: Set() }
}

// Declares a value that the program sets.
pub fn Plan.input(edit self, name: Name) fails Problem<Name> {
  claim never panics
  claim terminates
  claim fails == (old @nodes).has(name)
  claim if fails { identical(self, old self) }
  claim if succeeds { @adds(old self, name) and @nodes[name].is_input }
  claim identical(@live, old @live)

  if @nodes.has(name) { fail :declared_twice(name) }
  @nodes[name] = Node { is_input: true, needs: Set(), users: Set() }
}

// Declares an input that may change faster than replies come, such as a clock. A group that's
// waiting finishes the set that it's working on before it takes a newer value.
pub fn Plan.live_input(edit self, name: Name) fails Problem<Name> {
  claim never panics
  claim terminates
  claim fails == (old @nodes).has(name)
  claim if fails { identical(self, old self) }
  claim if succeeds {
    @adds(old self, name) and @nodes[name].is_input and every other: Name {
      @live.has(other) == (other == name or (old @live).has(other))
    }
  }

  @input(name)
  @live.add(name)
}

// Declares a value that comes from a request, whose arguments are the values in `needs`.
pub fn Plan.derive(edit self, name: Name, needs: [Name]) fails Problem<Name> {
  claim never panics
  claim terminates
  claim fails == ((old @nodes).has(name) or any need in needs { not (old @nodes).has(need) })
  claim if fails { identical(self, old self) }
  claim if succeeds {
    @adds(old self, name)
      and not @nodes[name].is_input
      and every need: Name { @nodes[name].needs.has(need) == needs.has(need) }
  }

  claim identical(@live, old @live)

  if @nodes.has(name) { fail :declared_twice(name) }
  @check_declared(needs)
  distinct = Set.of(needs)
  prove every need in distinct { needs.has(need) }
  for need in distinct {
    invariant every other: Name { @nodes.position(other) == (old @nodes).position(other) }
    invariant every other, _ in old @nodes { @nodes.has(other) }
    invariant every other, node in @nodes {
      (old @nodes).has(other)
        and node.is_input == (old @nodes)[other].is_input
        and identical(node.needs, (old @nodes)[other].needs)
    }

    invariant every other, node in old @nodes {
      every user in node.users { @nodes[other].users.has(user) }
    }

    invariant every other, node in @nodes {
      every user in node.users {
        (old @nodes)[other].users.has(user) or (user == name and distinct.has(other))
      }
    }

    invariant every other in distinct {
      @nodes.has(other) and (_rest.has(other) or @nodes[other].users.has(name))
    }

    @nodes[need].users.add(name)
  }

  @nodes[name] = Node { is_input: false, needs: distinct, users: Set() }
  prove every other, node in old @nodes {
    every need in node.needs { @nodes.has(need) and @nodes[need].users.has(other) }
  }

  prove every other, node in @nodes {
    every user in node.users { @nodes.has(user) and @nodes[user].needs.has(other) }
  }
}

// Declares values that must appear together. A value may be in several groups, and a group may have
// the same name as a value.
pub fn Plan.group(edit self, name: Name, members: [Name]) fails Problem<Name> {
  claim never panics
  claim terminates
  claim fails == ((old @groups).has(name) or any member in members { not @nodes.has(member) })
  claim if fails { identical(self, old self) }
  claim if succeeds {
    @groups.has(name) and every member in members { @groups[name].has(member) }
  }

  // A group never waits for a value that its members don't depend on.
  claim if succeeds { is_only_for(@nodes, @groups[name], members) }
  claim identical(@nodes, old @nodes) and identical(@live, old @live)
  claim every other: Name {
    other == name or identical(@groups.get(other), (old @groups).get(other))
  }

  if @groups.has(name) { fail :declared_twice(name) }
  @check_declared(members)
  @groups[name] = @with_dependencies(members)
}

fn Plan.check_declared(self, names: [Name]) fails Problem<Name> {
  claim succeeds == every name in names { @nodes.has(name) }

  for name in names {
    if not @nodes.has(name) { fail :not_declared(name) }
  }
}

fn Plan.with_dependencies(self, members: [Name]) -> List<Name> {
  proved require every member in members { @nodes.has(member) }
  claim is_closed(@nodes, result) and is_in_order(@nodes, result)
  claim is_only_for(@nodes, result, members)
  claim every member in members { result.has(member) }

  var found = Set.of(members), at = 0
  while at < found.size {
    decreases @nodes.size - at
    invariant every each in found { @nodes.has(each) }
    invariant every member in members { found.has(member) }
    invariant at <= found.size
    invariant every each in found {
      members.has(each) or any user in found { @nodes[user].needs.has(each) }
    }

    invariant every done in 0..at {
      every need in @nodes[found.key_at(done)].needs { found.has(need) }
    }

    proof pigeonhole(found.keys(), each => each, @nodes.keys())
    name = copy found.key_at(at)
    found.add_all(@nodes[name].needs)
    at += 1
  }

  prove every each in found {
    every need in @nodes[each].needs { found.has(need) }
  }

  ordered = found.keys().sorted_by(name => @nodes.position(name) else never)
  prove every each in ordered { found.has(each) }
  prove every each in found { ordered.has(each) }
  ordered
}

internal fn Plan.check_grouped(self) fails Problem<Name> {
  claim succeeds == @groups_every_value()

  covered = covered_by_any(@groups)
  for name, node in @nodes {
    if not node.is_input and not covered.has(name) { fail :in_no_group(name) }
  }
}

internal fn covered_by_any<Name: Key + Copy + Owned>(groups: Map<Name, List<Name>>) -> Set<Name> {
  claim every name: Name {
    result.has(name) == any _, covers in groups { covers.has(name) }
  }

  var covered = Set<Name>()
  for _, covers in groups { covered.extend(covers) }
  covered
}

// The definitions below are for claims, and are never compiled.

// Each value's needs are declared, and `users` has the same links in the other direction.
internal spec fn is_wired<Name: Key + Copy + Owned>(nodes: Map<Name, Node<Name>>) -> Bool {
  every name, node in nodes {
    (if node.is_input { node.needs.is_empty() })
      and (every need in node.needs { nodes.has(need) and nodes[need].users.has(name) })
      and every user in node.users { nodes.has(user) and nodes[user].needs.has(name) }
  }
}

spec fn has_no_cycle<Name: Key + Copy + Owned>(nodes: Map<Name, Node<Name>>) -> Bool {
  every name, node in nodes {
    every need in node.needs {
      (nodes.position(need) else 0) < (nodes.position(name) else 0)
    }
  }
}

// These names are declared, and include all that they depend on.
internal spec fn is_closed<Name: Key + Copy + Owned>(
  nodes: Map<Name, Node<Name>>,
  names: [Name],
) -> Bool {
  every name in names {
    nodes.has(name) and every need in nodes[name].needs { names.has(need) }
  }
}

// No name is repeated, and none needs itself or a later one.
internal spec fn is_in_order<Name: Key + Copy + Owned>(
  nodes: Map<Name, Node<Name>>,
  names: [Name],
) -> Bool {
  names.all_distinct(name => name) and every at, name in names {
    nodes.has(name) and every later in at..names.size { not nodes[name].needs.has(names[later]) }
  }
}

// Each of these names is a member, or is needed by another of them.
spec fn is_only_for<Name: Key + Copy + Owned>(
  nodes: Map<Name, Node<Name>>,
  names: [Name],
  members: [Name],
) -> Bool {
  every name in names {
    members.has(name) or any user in names { nodes.has(user) and nodes[user].needs.has(name) }
  }
}

// Each derived value is a member of some group, or is needed by one.
internal spec fn Plan.groups_every_value(self) -> Bool {
  every name, node in @nodes {
    node.is_input or any _, covers in @groups { covers.has(name) }
  }
}

internal spec fn Plan.has_live_input(self, names: [Name]) -> Bool {
  any name in names { @live.has(name) }
}

// The plan has one more value than before, and the rest is declared as it was.
spec fn Plan.adds(self, before: Plan<Name>, name: Name) -> Bool {
  identical(@groups, before.groups)
    and (every other: Name {
      @nodes.has(other) == (other == name or before.nodes.has(other))
    })
    and every other, node in before.nodes {
      @nodes[other].is_input == node.is_input and identical(@nodes[other].needs, node.needs)
    }
}
