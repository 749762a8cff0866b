// What a programmer declares: the inputs, the values that are derived from them, and the groups.

// Why a declaration or a call was refused. Whatever refuses it is left as it was.
pub type Problem<Name: Owned> =
  | declared_twice(Name)
  | not_declared(Name)
  | not_an_input(Name)
  | not_a_group(Name)
  | in_no_group(Name)

pub Problem<Name: Owned + Shown> is Shown {
  fn text(self) -> Text {
    match self {
      :declared_twice(name) => "{name} is declared twice"
      :not_declared(name) => "{name} has to be declared before it's used"
      :not_an_input(name) => "{name} isn't an input"
      :not_a_group(name) => "{name} isn't a group"
      :in_no_group(name) => "no group needs {name}, so nobody could read it"
    }
  }
}

// An input or a derived value. `users` are the values that have this one among their `needs`.
internal data Node<Name: Key + Copy + Owned> { is_input: Bool, needs: Set<Name>, users: List<Name> }

// A value can only need those that were declared before it, so there can't be a cycle.
pub type Plan<Name: Key + Copy + Owned> {
  internal readonly nodes: Map<Name, Node<Name>>,
  // Each group's members and all that they depend on, in the order that those were declared.
  internal readonly groups: Map<Name, List<Name>>,
}

pub fn Plan.new() -> Plan<Name> { Plan { nodes: Map(), groups: Map() } }

// Declares a value that the program sets.
pub fn Plan.input(edit self, name: Name) fails Problem<Name> {
  if @nodes.has(name) { fail :declared_twice(name) }
  @nodes[name] = Node { is_input: true, needs: Set(), users: [] }
}

// Declares a value that comes from a request, whose arguments are the values in `needs`.
pub fn Plan.derive(edit self, name: Name, needs: [Name]) fails Problem<Name> {
  if @nodes.has(name) { fail :declared_twice(name) }
  @check_declared(needs)
  distinct = Set.of(needs)
  for need in distinct { @nodes[need].users.push(name) }
  @nodes[name] = Node { is_input: false, needs: distinct, users: [] }
}

// Declares values that must appear together. A value may be in several groups, and a group may have
// the same name as a value.
pub fn Plan.group(edit self, name: Name, members: [Name]) fails Problem<Name> {
  if @groups.has(name) { fail :declared_twice(name) }
  @check_declared(members)
  @groups[name] = @with_dependencies(members)
}

fn Plan.check_declared(self, names: [Name]) fails Problem<Name> {
  for name in names {
    if not @nodes.has(name) { fail :not_declared(name) }
  }
}

fn Plan.with_dependencies(self, members: [Name]) -> List<Name> {
  var found = Set.of(members), at = 0
  while at < found.size {
    name = copy found.key_at(at)
    found.add_all(@nodes[name].needs)
    at += 1
  }

  found.keys().sorted_by(name => @nodes.position(name) else panic("every need is declared"))
}
