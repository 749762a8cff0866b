// Requests, and the facts that their answers establish.

// A value, with a number that tells it from the others that its name has had.
internal type Stamped<Value: Equal + Owned> {
  internal readonly stamp: Int,
  internal readonly content: Frozen<Value>,
}

internal fn Stamped.new(stamp: Int, take content: Frozen<Value>) -> Stamped<Value> {
  Stamped { stamp, content }
}

// Values are the same when they're equal. One that doesn't equal itself, as when it holds a NaN, is
// known by its stamp, or else nothing that needs it could be matched with its request.
pub Stamped<Value: Equal + Owned> is Equal {
  fn equals(self, other: Self) -> Bool {
    @content == other.content or (@stamp == other.stamp and @is_odd() and other.is_odd())
  }
}

internal fn Stamped.is_odd(self) -> Bool { @content != @content }

// The values that a request is made for, by name.
internal type Arguments<Name: Key + Copy + Owned, Value: Equal + Owned> =
  Frozen<Map<Name, Stamped<Value>>>

// Asks the program to find the value called `name`. A graph never uses an id twice.
pub type Request<Name: Key + Copy + Owned, Value: Equal + Owned> {
  pub readonly id: Int,
  pub readonly name: Name,
  internal readonly arguments: Arguments<Name, Value>,
}

internal fn Request.new(
  id: Int,
  take name: Name,
  take arguments: Arguments<Name, Value>,
) -> Request<Name, Value> {
  Request { id, name, arguments }
}

// Whether the requested value was declared to need this one.
pub fn Request.has(self, name: Name) -> Bool { @arguments.has(name) }

// One of the values that the requested value needs, as it was when the request was made.
pub fn Request.argument(self, name: Name) -> read Value {
  require @has(name)
  claim never panics
  claim identical(result, @arguments[name].content.value)

  @arguments[name].content.value
}

// A value, with the name and the arguments that it's the answer for. Other modules can't change
// one, and the claims in derived.stet only let a reply bring in a new answer. So wherever an answer
// is kept or reused, it still says what was asked.
internal type Fact<Name: Key + Copy + Owned, Value: Equal + Owned> {
  internal readonly name: Name,
  internal readonly arguments: Arguments<Name, Value>,
  internal readonly value: Stamped<Value>,
}

internal fn Fact.of_input(take name: Name, take value: Stamped<Value>) -> Fact<Name, Value> {
  Fact { name, arguments: Frozen.of(Map()), value }
}

internal fn Fact.of_reply(
  request: Request<Name, Value>,
  take value: Frozen<Value>,
  stamp: Int,
) -> Fact<Name, Value> {
  claim result.name == request.name and identical(result.arguments, request.arguments)
  claim identical(result.value.content, old value)

  Fact { name: request.name, arguments: request.arguments, value: Stamped.new(stamp, value) }
}

// The definitions below are for claims, and are never compiled.

internal spec fn Request.is_for(
  self,
  name: Name,
  arguments: Arguments<Name, Value>,
  id: Int,
) -> Bool {
  @name == name and @arguments == arguments and @id == id
}

internal spec fn Fact.is_reply(self, request: Request<Name, Value>, value: Value) -> Bool {
  @name == request.name
    and identical(@arguments, request.arguments)
    and identical(@value.content.value, value)
}

// Each of these arguments is among the facts, with the same value.
internal spec fn agrees<Name: Key + Copy + Owned, Value: Equal + Owned>(
  arguments: Arguments<Name, Value>,
  facts: Map<Name, Fact<Name, Value>>,
) -> Bool {
  every need, value in arguments.value { facts.has(need) and facts[need].value == value }
}

// One of these arguments is known to have a different value. It's not enough that one is unknown.
internal spec fn is_superseded<Name: Key + Copy + Owned, Value: Equal + Owned>(
  arguments: Arguments<Name, Value>,
  facts: Map<Name, Fact<Name, Value>>,
) -> Bool {
  any need, value in arguments.value { facts.has(need) and facts[need].value != value }
}

// Each value is the answer for the very values that are beside it. So they all come from one set of
// inputs.
internal spec fn is_consistent<Name: Key + Copy + Owned, Value: Equal + Owned>(
  facts: Map<Name, Fact<Name, Value>>,
) -> Bool {
  every name, fact in facts { fact.name == name and agrees(fact.arguments, facts) }
}

internal spec fn is_part_of<Name: Key + Copy + Owned, Value: Equal + Owned>(
  part: Map<Name, Fact<Name, Value>>,
  whole: Map<Name, Fact<Name, Value>>,
) -> Bool {
  every name, fact in part { whole.has(name) and identical(whole[name], fact) }
}

// There's an argument for each need, and no other.
internal spec fn is_for_needs<Name: Key + Copy + Owned, Value: Equal + Owned>(
  arguments: Arguments<Name, Value>,
  needs: Set<Name>,
) -> Bool {
  every need: Name { arguments.has(need) == needs.has(need) }
}
