// Makes random plans, for the tests that take a graph through random calls. Names are positions.
import derived { Plan }
import random

// Each value's needs, or none for an input, each group's members, and the inputs that are live.
pub data Shape { needs: List<List<Int>?>, groups: List<List<Int>>, live: List<Int> = [] }

pub data Question { name: Int, arguments: List<Int> }

fn Shape.depends_on(self, name: Int, other: Int) -> Bool {
  name == other or (@needs[name] is some(needs) and needs.any(need => @depends_on(need, other)))
}

pub fn Shape.covers(self, group: Int, name: Int) -> Bool {
  @groups[group].any(member => @depends_on(member, name))
}

pub fn Shape.plan(self) -> Plan<Int> {
  var plan = Plan<Int>()
  for name, needs in @needs {
    if needs is some(names) {
      plan.derive(name, names)
    } else if @live.has(name) {
      plan.live_input(name)
    } else {
      plan.input(name)
    }
  }

  for name, members in @groups { plan.group(name, members) }
  plan
}

pub fn Shape.inputs(self) -> List<Int> {
  List.filled_by(@needs.size, name => name).filter(name => @needs[name] is none)
}

pub fn some_of(edit rng: random.Rng, count: Int, most: Int) -> List<Int> {
  List.filled_by(rng.below(most + 1), _ => rng.below(count))
}

pub fn random_shape(edit rng: random.Rng, size: Int) -> Shape {
  var shape = Shape { needs: [none], groups: [] }
  for name in 1..size {
    shape.needs.push(if rng.below(4) == 0 { none } else { some_of(edit rng, name, 3) })
  }

  for _ in 0..1 + rng.below(3) { shape.groups.push(some_of(edit rng, shape.needs.size, 3)) }
  for name in reverse 0..shape.needs.size {
    is_covered = List.filled_by(shape.groups.size, group => shape.covers(group, name)).has(true)
    if not is_covered { shape.groups[rng.below(shape.groups.size)].push(name) }
  }

  shape
}

pub fn with_live_inputs(edit rng: random.Rng, shape: Shape) -> Shape {
  Shape { ..shape, live: shape.inputs().filter(_ => rng.below(3) > 0) }
}
