// Works out the values for one set of inputs, from the answers in the ledger. Readers don't see
// this state, since it's often incomplete.
//
// A change has two phases. The first forgets everything that depends on a changed input. In the
// second, values only go from unknown to known.

import ./facts {
  Arguments, Fact, Stamped, agrees, is_consistent, is_for_needs, is_part_of, is_superseded,
}
import ./ledger { Ledger }
import ./plan { Node, is_wired }

// What one step has done so far. A value that was replaced is in both `forgotten` and `learned`.
internal data Changes<Name: Key + Copy + Owned> {
  forgotten: List<Name> = [],
  learned: List<Name> = [],
  failed_or_retried: List<Name> = [],
  // Values to look up in the ledger. Each step ends with `advance`, which does that.
  ready: List<Name> = [],
}

internal type Target<Name: Key + Copy + Owned, Value: Equal + Owned, Failure: Copy + Owned> {
  internal readonly nodes: Map<Name, Node<Name>>,
  // The values that are known.
  internal readonly facts: Map<Name, Fact<Name, Value>>,
  // The arguments of each derived value that's unknown, though all of its needs are known.
  internal readonly questions: Map<Name, Arguments<Name, Value>>,
  // Those of the questions whose requests have failed, and why.
  internal readonly failures: Map<Name, Failure>,
  // For each value, those of its needs that aren't in `facts`.
  unknown_needs: Map<Name, Set<Name>>,
}
  claim is_wired(@nodes)
  claim is_consistent(@facts)
  claim every name, fact in @facts {
    @nodes.has(name) and is_for_needs(fact.arguments, @nodes[name].needs)
  }
  claim lists_unknown_needs(@nodes, @facts, @unknown_needs)

// Starts with no input set.
internal fn Target.new(take nodes: Map<Name, Node<Name>>) -> Target<Name, Value, Failure> {
  proved require is_wired(nodes)
  claim identical(result.nodes, old nodes) and result.facts.is_empty()

  var unknown_needs = Map<Name, Set<Name>>(), questions = Map<Name, Arguments<Name, Value>>()
  for name, node in nodes {
    invariant every each, other in nodes {
      _rest.has(each) or (unknown_needs.has(each) and identical(unknown_needs[each], other.needs))
    }

    unknown_needs[name] = node.needs
    if not node.is_input and node.needs.is_empty() { questions[name] = Frozen.of(Map()) }
  }

  Target { nodes, facts: Map(), questions, failures: Map(), unknown_needs }
}

internal fn Target.has_value(self, name: Name, value: Stamped<Value>) -> Bool {
  @facts.get(name) is some(fact) and fact.value == value
}

// Whether this may turn out to be the question for one of the derived values. It may be from
// another plan.
internal fn Target.could_use(self, name: Name, arguments: Arguments<Name, Value>) -> Bool {
  if arguments.any((need, value) => @facts.get(need) is some(fact) and fact.value != value) {
    return false
  }

  node = @nodes.get(name) else return false
  not node.is_input
    and arguments.all((need, _) => node.needs.has(need))
    and node.needs.all(need => arguments.has(need))
}

internal fn Target.failures_in_order(self) -> List<(Name, Failure)> {
  names = @failures.keys().sorted_by(name => @nodes.position(name) else never)
  names.map(name => (name, @failures[name]))
}

// Replaces these inputs.
internal fn Target.set(edit self, inputs: Map<Name, Stamped<Value>>, edit changes: Changes<Name>) {
  for name, _ in inputs {
    if @facts.has(name) { @forget(name, edit changes) }
  }

  for name, value in inputs { @learn(Fact.of_input(name, value), edit changes) }
}

// Forgets an input, and all that depends on it.
fn Target.forget(edit self, input: Name, edit changes: Changes<Name>) {
  proved require @nodes.has(input) and @nodes[input].is_input
  claim identical(@nodes, old @nodes)
  claim is_part_of(@facts, old @facts) and not @facts.has(input)
  claim adds_difference(changes.forgotten, old changes.forgotten, old @facts, @facts)
  claim every name, _ in old @facts {
    if @nodes[name].is_input and name != input { @facts.has(name) }
  }

  var stale: List<Name> = [input]
  while stale.pop() is some(name) {
    invariant is_part_of(@facts, old @facts)
    invariant adds_difference(changes.forgotten, old changes.forgotten, old @facts, @facts)
    invariant every each, _ in old @facts {
      if @nodes[each].is_input and each != input { @facts.has(each) }
    }

    invariant stale.has(input) or not @facts.has(input)
    invariant lists_unknown_needs(@nodes, @facts, @unknown_needs)
    invariant every each: Name {
      if stale.has(each) {
        each == input or (@nodes.has(each) and not @unknown_needs[each].is_empty())
      }
    }

    // A value that has lost one of its needs is waiting to be forgotten.
    invariant every each, _ in @facts { stale.has(each) or @unknown_needs[each].is_empty() }

    prove name == input or (@nodes.has(name) and not @unknown_needs[name].is_empty())
    prove name == input or @unknown_needs[name].has(@unknown_needs[name].key_at(0))
    prove name == input or not @nodes[name].is_input
    prove every each, _ in @facts {
      each == name or stale.has(each) or @unknown_needs[each].is_empty()
    }

    if @facts.swap_remove(name) is none { continue }
    spec unknown_before = @unknown_needs
    spec stale_before = stale
    users = @nodes[name].users
    prove every each, node in @nodes { users.has(each) == node.needs.has(name) }
    prove every each in users { @nodes.has(each) }
    for user in users {
      invariant every each, _ in @nodes {
        @unknown_needs.has(each) and every need: Name {
          @unknown_needs[each].has(need)
            == (unknown_before[each].has(need)
              or (need == name and users.has(each) and not _rest.has(each)))
        }
      }

      invariant every each, _ in @nodes {
        @unknown_needs[each].is_empty()
          == (unknown_before[each].is_empty() and (_rest.has(each) or not users.has(each)))
      }

      invariant every each: Name {
        stale.has(each) == (stale_before.has(each) or (users.has(each) and not _rest.has(each)))
      }

      @unknown_needs[user].add(name)
      @questions.swap_remove(user)
      @failures.swap_remove(user)
      stale.push(user)
    }

    prove every each, _ in @facts { @nodes.has(each) and each != name }
    prove every each, _ in @facts { stale_before.has(each) or unknown_before[each].is_empty() }
    prove every each, _ in @facts {
      if stale_before.has(each) or users.has(each) { stale.has(each) }
    }

    prove every each, _ in @facts { stale.has(each) or @unknown_needs[each].is_empty() }
    changes.forgotten.push(name)
  }

  prove every each, _ in @facts { @nodes.has(each) and @unknown_needs[each].is_empty() }
  prove every each, _ in @facts {
    every need in @nodes[each].needs { @facts.has(need) }
  }
}

// Records a value that was unknown.
fn Target.learn(edit self, take fact: Fact<Name, Value>, edit changes: Changes<Name>) {
  name = copy fact.name
  @facts[name] = fact
  @questions.swap_remove(name)
  @failures.swap_remove(name)
  for user in @nodes[name].users {
    edit unknown = @unknown_needs[user]
    unknown.swap_remove(name)
    if unknown.is_empty() {
      @questions[user] = arguments_for(@nodes[user].needs, @facts)
      changes.ready.push(user)
    }
  }

  changes.learned.push(name)
}

// Looks up each ready value, along with those that an answer makes ready.
internal fn Target.advance(
  edit self,
  ledger: Ledger<Name, Value, Failure>,
  edit changes: Changes<Name>,
) {
  var at = 0
  while at < changes.ready.size {
    name = copy changes.ready[at]
    at += 1
    arguments = @questions.get(name) else continue
    match ledger.find(name, arguments)?.state {
      some(:answered(fact)) => @learn(fact, edit changes)
      some(:failed(failure)) => {
        @failures[name] = failure
        changes.failed_or_retried.push(name)
      }
      some(:running(_)) | none => {
        if @failures.swap_remove(name) is not none { changes.failed_or_retried.push(name) }
      }
    }
  }
}

fn arguments_for<Name: Key + Copy + Owned, Value: Equal + Owned>(
  needs: Set<Name>,
  facts: Map<Name, Fact<Name, Value>>,
) -> Arguments<Name, Value> {
  proved require every need in needs { facts.has(need) }
  claim is_for_needs(result, needs) and agrees(result, facts)

  var known = Map<Name, Stamped<Value>>()
  for need in needs { known[need] = facts[need].value }
  Frozen.of(known)
}

// The definitions below are for claims, and are never compiled.

// Nothing has happened that a program or a reader would notice.
internal spec fn Changes.is_empty(self) -> Bool {
  @ready.is_empty()
    and @forgotten.is_empty()
    and @learned.is_empty()
    and @failed_or_retried.is_empty()
}

// `forgotten` and `learned` say how the first facts became the second, and each lists a name once.
internal spec fn Changes.leads<Name: Key + Copy + Owned, Value: Equal + Owned>(
  self,
  before: Map<Name, Fact<Name, Value>>,
  after: Map<Name, Fact<Name, Value>>,
) -> Bool {
  every name: Name {
    lost = @forgotten.count_of(name)
    gained = @learned.count_of(name)
    lost <= Int(before.has(name))
      and Int(after.has(name)) == Int(before.has(name)) - lost + gained
      and (lost > 0 or gained > 0 or identical(after.get(name), before.get(name)))
  }
}

// The list has gained each name that's in `more` and not in `fewer`, once.
spec fn adds_difference<Name: Key + Copy + Owned, Value: Equal + Owned>(
  names: [Name],
  before: [Name],
  more: Map<Name, Fact<Name, Value>>,
  fewer: Map<Name, Fact<Name, Value>>,
) -> Bool {
  every name: Name {
    names.count_of(name) == before.count_of(name) + Int(more.has(name) and not fewer.has(name))
  }
}

spec fn lists_unknown_needs<Name: Key + Copy + Owned, Value: Equal + Owned>(
  nodes: Map<Name, Node<Name>>,
  facts: Map<Name, Fact<Name, Value>>,
  unknown_needs: Map<Name, Set<Name>>,
) -> Bool {
  every name, node in nodes {
    unknown_needs.has(name) and every need: Name {
      unknown_needs[name].has(need) == (node.needs.has(need) and not facts.has(need))
    }
  }
}
