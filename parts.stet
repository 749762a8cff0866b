// Divides a plan into parts, each of which has a target of its own. A group that depends on a live
// input gets a part to itself. The others always want the newest inputs, so they share one, and a
// value that they have in common is only worked out once.

import ./plan { Node, Plan, covered_by_any, is_closed, is_in_order, is_wired }

// Some of a plan's groups, and the values that they need, in the order declared.
internal type Part<Name: Key + Copy + Owned> {
  internal readonly nodes: Map<Name, Node<Name>>,
  internal readonly groups: Map<Name, List<Name>>,
  // The inputs whose changes can wait.
  internal readonly live: Set<Name>,
}
  claim is_wired(@nodes)
  claim every _, covers in @groups { is_closed(@nodes, covers) and is_in_order(@nodes, covers) }

// The groups that depend on no live input. It has every input too, and lets none of them wait.
internal fn Part.shared(plan: Plan<Name>) -> Part<Name> {
  if plan.live.is_empty() {
    return Part { nodes: plan.nodes, groups: plan.groups, live: Set() }
  }

  groups = plan.groups.filter((_, covers) => not covers.any(name => plan.live.has(name)))
  covered = covered_by_any(groups)
  names = plan.nodes.keys().filter(name => plan.nodes[name].is_input or covered.has(name))
  Part { nodes: nodes_among(plan.nodes, names), groups, live: Set() }
}

// Returns none if the group is in the shared part.
internal fn Part.of_group(plan: Plan<Name>, group: Name) -> Part<Name>? {
  proved require plan.groups.has(group)

  covers = plan.groups[group]
  live = Set.of(covers.filter(name => plan.live.has(name)))
  if live.is_empty() { return none }
  var groups = Map<Name, List<Name>>()
  groups[group] = covers
  Part { nodes: nodes_among(plan.nodes, covers), groups, live }
}

// Leaves out all other values, even as users. An input may have far more users than a part has.
fn nodes_among<Name: Key + Copy + Owned>(
  nodes: Map<Name, Node<Name>>,
  names: [Name],
) -> Map<Name, Node<Name>> {
  proved require is_wired(nodes) and is_closed(nodes, names)

  var chosen = Map<Name, Node<Name>>()
  for name in names {
    chosen[name] = Node { is_input: nodes[name].is_input, needs: nodes[name].needs, users: Set() }
  }

  for name in names {
    for need in nodes[name].needs { chosen[need].users.add(name) }
  }

  chosen
}
