// Divides a plan into parts, each of which has a target of its own. A group that depends on a live
// input gets a part to itself. The others always want the newest inputs, so they share one, and a
// value that they have in common is only worked out once.

import ./plan { Node, Plan, covered_by_any, is_closed, is_in_order, is_wired }

// Some of a plan's groups, and the values that they need, in the order declared.
internal type Part<Name: Key + Copy + Owned> {
  internal readonly nodes: Map<Name, Node<Name>>,
  internal readonly groups: Map<Name, List<Name>>,
  // The inputs whose changes can wait.
  internal readonly live: Set<Name>,
}
  claim is_wired(@nodes)
  claim every _, covers in @groups { is_closed(@nodes, covers) and is_in_order(@nodes, covers) }
  claim @live.is_empty() or has_one_key(@groups)
  claim every name, node in @nodes {
    node.is_input or any _, covers in @groups { covers.has(name) }
  }

// The groups that depend on no live input. It has every input too, and lets none of them wait.
internal fn Part.shared(plan: Plan<Name>) -> Part<Name> {
  proved require plan.groups_every_value()
  claim result.is_part_of(plan) and result.live.is_empty()
  claim every name, node in plan.nodes {
    if node.is_input { result.nodes.has(name) }
  }

  claim every name, covers in plan.groups { result.groups.has(name) != plan.has_live_input(covers) }

  if plan.live.is_empty() {
    return Part { nodes: plan.nodes, groups: plan.groups, live: Set() }
  }

  groups = plan.groups.filter((_, covers) => not covers.any(name => plan.live.has(name)))
  covered = covered_by_any(groups)
  names = plan.nodes.keys().filter(name => plan.nodes[name].is_input or covered.has(name))
  prove every name, node in plan.nodes { names.has(name) == (node.is_input or covered.has(name)) }
  prove every name in names { plan.nodes.has(name) }
  prove every name in covered {
    plan.nodes.has(name) and every need in plan.nodes[name].needs { covered.has(need) }
  }

  nodes = nodes_among(plan.nodes, names)
  prove every group, covers in groups {
    is_closed(nodes, covers) and is_in_order(nodes, covers)
  } by {
    prove plan.groups.has(group) and identical(plan.groups[group], covers)
    prove every name in covers { covered.has(name) and nodes.has(name) }
  }

  Part { nodes, groups, live: Set() }
}

// Returns none if the group is in the shared part.
internal fn Part.of_group(plan: Plan<Name>, group: Name) -> Part<Name>? {
  proved require plan.groups.has(group)
  claim (result is not none) == plan.has_live_input(plan.groups[group])
  claim if result is some(own) { own.is_part_of(plan) and own.is_just_for(plan, group) }

  covers = plan.groups[group]
  live = Set.of(covers.filter(name => plan.live.has(name)))
  if live.is_empty() { return none }
  var groups = Map<Name, List<Name>>()
  groups[group] = covers
  Part { nodes: nodes_among(plan.nodes, covers), groups, live }
}

// Leaves out all other values, even as users. An input may have far more users than a part has.
fn nodes_among<Name: Key + Copy + Owned>(
  nodes: Map<Name, Node<Name>>,
  names: [Name],
) -> Map<Name, Node<Name>> {
  proved require is_wired(nodes) and is_closed(nodes, names)
  claim is_wired(result) and are_among(result, nodes)
  claim every name: Name { result.has(name) == names.has(name) }

  var chosen = Map<Name, Node<Name>>()
  for at, name in names {
    invariant are_among(chosen, nodes) and every _, node in chosen { node.users.is_empty() }
    invariant every each: Name { chosen.has(each) == names[..at].has(each) }

    chosen[name] = Node { is_input: nodes[name].is_input, needs: nodes[name].needs, users: Set() }
  }

  for at, name in names {
    invariant are_among(chosen, nodes) and every each: Name { chosen.has(each) == names.has(each) }
    invariant every each, node in chosen {
      every user: Name {
        node.users.has(user) == (names[..at].has(user) and nodes[user].needs.has(each))
      }
    }

    needs = nodes[name].needs
    for need in needs {
      invariant are_among(chosen, nodes)
        and every each: Name { chosen.has(each) == names.has(each) }
      invariant every each, node in chosen {
        every user: Name {
          node.users.has(user)
            == ((names[..at].has(user) or (user == name and not _rest.has(each)))
              and nodes[user].needs.has(each))
        }
      }

      chosen[need].users.add(name)
    }
  }

  chosen
}

// The definitions below are for claims, and are never compiled.

// Each of its values and groups is as the plan declares it.
internal spec fn Part.is_part_of(self, plan: Plan<Name>) -> Bool {
  are_among(@nodes, plan.nodes)
    and every name, covers in @groups { plan.groups.has(name) and covers == plan.groups[name] }
}

// It has this group alone, with just the values that the group covers.
internal spec fn Part.is_just_for(self, plan: Plan<Name>, group: Name) -> Bool {
  plan.groups.has(group) and every name: Name {
    @groups.has(name) == (name == group)
      and @nodes.has(name) == plan.groups[group].has(name)
      and @live.has(name) == (@nodes.has(name) and plan.live.has(name))
  }
}

internal spec fn are_among<Name: Key + Copy + Owned>(
  some_nodes: Map<Name, Node<Name>>,
  nodes: Map<Name, Node<Name>>,
) -> Bool {
  every name, node in some_nodes {
    nodes.has(name)
      and node.is_input == nodes[name].is_input
      and identical(node.needs, nodes[name].needs)
  }
}

internal spec fn has_one_key<Name: Key + Copy + Owned, T: Owned>(map: Map<Name, T>) -> Bool {
  every one, _ in map {
    every other, _ in map { one == other }
  }
}
