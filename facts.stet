// Requests, and the facts that their answers establish.

// The values that a request is made for, by name.
internal type Arguments<Name: Key + Copy + Owned, Value: Equal + Owned> =
  Frozen<Map<Name, Frozen<Value>>>

// Asks the program to find the value called `name`. A graph never uses an id twice.
pub type Request<Name: Key + Copy + Owned, Value: Equal + Owned> {
  pub readonly id: Int,
  pub readonly name: Name,
  internal readonly arguments: Arguments<Name, Value>,
}

internal fn Request.new(
  id: Int,
  take name: Name,
  take arguments: Arguments<Name, Value>,
) -> Request<Name, Value> {
  Request { id, name, arguments }
}

// Whether the requested value was declared to need this one.
pub fn Request.has(self, name: Name) -> Bool { @arguments.has(name) }

// One of the values that the requested value needs, as it was when the request was made.
pub fn Request.argument(self, name: Name) -> read Value {
  require @has(name)

  @arguments[name].value
}

// A value, with the name and the arguments that it's the answer for. Other modules can't make or
// change one, so wherever an answer is kept or reused, it still says what was asked.
internal type Fact<Name: Key + Copy + Owned, Value: Equal + Owned> {
  internal readonly name: Name,
  internal readonly arguments: Arguments<Name, Value>,
  internal readonly value: Frozen<Value>,
}

internal fn Fact.of_input(take name: Name, take value: Frozen<Value>) -> Fact<Name, Value> {
  Fact { name, arguments: Frozen.of(Map()), value }
}

internal fn Fact.of_reply(
  request: Request<Name, Value>,
  take value: Frozen<Value>,
) -> Fact<Name, Value> {
  Fact { name: request.name, arguments: request.arguments, value }
}
