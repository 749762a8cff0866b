// Works out the values for one set of inputs, from the answers in the ledger. Readers don't see
// this state, since it's often incomplete.
//
// A change has two phases. The first forgets everything that depends on a changed input. In the
// second, values only go from unknown to known.

part target_terms

import ./facts {
  Arguments, Fact, Stamped, agrees, is_consistent, is_for_needs, is_part_of, is_superseded,
}
import ./ledger { Doubt, Ledger, is_doubted }
import ./plan { Node, is_wired }

// What one step has done so far. A value that was replaced is in both `forgotten` and `learned`.
internal data Changes<Name: Key + Copy + Owned> {
  forgotten: List<Name> = [],
  learned: List<Name> = [],
  failed_or_retried: List<Name> = [],
  // Values to look up in the ledger. Each step ends with `advance`, which does that.
  ready: List<Name> = [],
}

internal type Target<Name: Key + Copy + Owned, Value: Equal + Owned, Failure: Copy + Owned> {
  internal readonly nodes: Map<Name, Node<Name>>,
  // The values that are known.
  internal readonly facts: Map<Name, Fact<Name, Value>>,
  // The arguments of each derived value that's unknown, though all of its needs are known.
  internal readonly questions: Map<Name, Arguments<Name, Value>>,
  // Those of the questions whose requests have failed, and why.
  internal readonly failures: Map<Name, Failure>,
  // The derived values that only paused groups need. They stay unknown, and have no questions.
  internal readonly idle: Set<Name>,
  // For each value, those of its needs that aren't in `facts`.
  unknown_needs: Map<Name, Set<Name>>,
}
  claim is_wired(@nodes)
  claim is_consistent(@facts)
  claim every name, fact in @facts {
    @nodes.has(name) and is_for_needs(fact.arguments, @nodes[name].needs)
  }
  claim lists_unknown_needs(@nodes, @facts, @unknown_needs)
  claim every name, node in @nodes {
    @questions.has(name)
      == (not node.is_input
        and not @idle.has(name)
        and not @facts.has(name)
        and @unknown_needs[name].is_empty())
  }
  claim every name, arguments in @questions {
    @nodes.has(name) and is_for_needs(arguments, @nodes[name].needs) and agrees(arguments, @facts)
  }
  claim every name, _ in @failures { @questions.has(name) }
  claim every name in @idle {
    @nodes.has(name) and not @nodes[name].is_input and not @facts.has(name)
  }

// Starts with no input set.
internal fn Target.new(take nodes: Map<Name, Node<Name>>) -> Target<Name, Value, Failure> {
  proved require is_wired(nodes)
  claim identical(result.nodes, old nodes) and result.facts.is_empty()
  claim result.failures.is_empty() and result.idle.is_empty()

  var unknown_needs = Map<Name, Set<Name>>(), questions = Map<Name, Arguments<Name, Value>>()
  for name, node in nodes {
    invariant every each, other in nodes {
      _rest.has(each) or (unknown_needs.has(each) and identical(unknown_needs[each], other.needs))
    }

    invariant every each: Name {
      questions.has(each)
        == (nodes.has(each)
          and not _rest.has(each)
          and not nodes[each].is_input
          and nodes[each].needs.is_empty())
    }

    invariant every _, arguments in questions { arguments.is_empty() }

    unknown_needs[name] = node.needs
    if not node.is_input and node.needs.is_empty() { questions[name] = Frozen.of(Map()) }
  }

  Target { nodes, facts: Map(), questions, failures: Map(), idle: Set(), unknown_needs }
}

internal fn Target.has_value(self, name: Name, value: Stamped<Value>) -> Bool {
  @facts.get(name) is some(fact) and fact.value == value
}

// Whether this may turn out to be the question for one of the derived values. It may be from
// another plan.
internal fn Target.could_use(self, name: Name, arguments: Arguments<Name, Value>) -> Bool {
  claim result == @may_use(name, arguments)

  if arguments.any((need, value) => @facts.get(need) is some(fact) and fact.value != value) {
    return false
  }

  node = @nodes.get(name) else return false
  not node.is_input
    and not @idle.has(name)
    and arguments.all((need, _) => node.needs.has(need))
    and node.needs.all(need => arguments.has(need))
}

internal fn Target.failures_in_order(self) -> List<(Name, Failure)> {
  claim result.size == @failures.size

  names = @failures.keys().sorted_by(name => @nodes.position(name) else never)
  names.map(name => (name, @failures[name]))
}

// Replaces these inputs.
internal fn Target.set(edit self, inputs: Map<Name, Stamped<Value>>, edit changes: Changes<Name>) {
  proved require changes.is_empty()
  proved require every name, _ in inputs { @nodes.has(name) and @nodes[name].is_input }
  claim @follows(old self, changes, old changes) and changes.leads(old @facts, @facts)
  claim every name, value in inputs { @facts.has(name) and identical(@facts[name].value, value) }
  claim @has_same_inputs_apart_from(old self, inputs)
  claim if every name, _ in inputs { not (old @facts).has(name) } { is_part_of(old @facts, @facts) }
  claim every name, fact in @facts {
    inputs.has(name) or identical((old @facts).get(name), some(fact))
  }

  @forget(inputs, edit changes)
  for name, value in inputs {
    invariant @follows(old self, changes, old changes) and changes.leads(old @facts, @facts)
    invariant every each, wanted in inputs {
      if _rest.has(each) {
        not @facts.has(each)
      } else {
        @facts.has(each) and identical(@facts[each].value, wanted)
      }
    }

    @learn(Fact.of_input(name, value), edit changes)
  }
}

// Forgets these inputs, and all that depends on them.
fn Target.forget(edit self, inputs: Map<Name, Stamped<Value>>, edit changes: Changes<Name>) {
  proved require changes.is_empty()
  proved require every name, _ in inputs { @nodes.has(name) and @nodes[name].is_input }
  claim @follows(old self, changes, old changes) and changes.leads(old @facts, @facts)
  claim is_part_of(@facts, old @facts) and every name, _ in inputs { not @facts.has(name) }
  claim @has_same_inputs_apart_from(old self, inputs)
  claim if every name, _ in inputs { not (old @facts).has(name) } { is_part_of(old @facts, @facts) }

  for name, _ in inputs {
    invariant lists_unknown_needs(@nodes, @facts, @unknown_needs) and has_each_need(@nodes, @facts)
    invariant is_part_of(@facts, old @facts)
      and adds_difference(changes.forgotten, [], old @facts, @facts)
    invariant every each, _ in inputs { _rest.has(each) or not @facts.has(each) }
    invariant every each, _ in old @facts {
      @facts.has(each) or inputs.has(each) or not has_needs_of(@nodes, @facts, each)
    }

    invariant if every each, _ in inputs { not (old @facts).has(each) } {
      is_part_of(old @facts, @facts)
    }

    if @facts.has(name) {
      forget_facts(@nodes, name, edit @facts, edit @unknown_needs, edit changes.forgotten)
    }
  }

  prove every each: Name {
    changes.forgotten.has(each) == ((old @facts).has(each) and not @facts.has(each))
  }

  drop_questions(
    @nodes,
    changes.forgotten,
    edit @questions,
    edit @failures,
    edit changes.failed_or_retried,
  )
  prove every each, _ in @nodes {
    @unknown_needs[each].is_empty() == has_needs_of(@nodes, @facts, each)
      and (old @unknown_needs)[each].is_empty() == has_needs_of(@nodes, old @facts, each)
  } by {
    tracks_needs(@nodes, @facts, @unknown_needs, each)
    tracks_needs(@nodes, old @facts, old @unknown_needs, each)
  }

  prove every each, fact in @facts { agrees(fact.arguments, @facts) } by {
    still_agrees(fact.arguments, @nodes[each].needs, old @facts, @facts)
  }

  prove every each, _ in old @questions {
    @questions.has(each) == has_needs_of(@nodes, @facts, each)
  }

  prove every each, arguments in @questions {
    is_for_needs(arguments, @nodes[each].needs) and agrees(arguments, @facts)
  } by {
    prove (old @questions).has(each) and identical((old @questions)[each], arguments)
    still_agrees(arguments, @nodes[each].needs, old @facts, @facts)
  }
}

fn forget_facts<Name: Key + Copy + Owned, Value: Equal + Owned>(
  nodes: Map<Name, Node<Name>>,
  input: Name,
  edit facts: Map<Name, Fact<Name, Value>>,
  edit unknown_needs: Map<Name, Set<Name>>,
  edit forgotten: List<Name>,
) {
  proved require is_wired(nodes) and nodes.has(input) and nodes[input].is_input
  proved require lists_unknown_needs(nodes, facts, unknown_needs) and has_each_need(nodes, facts)
  claim lists_unknown_needs(nodes, facts, unknown_needs) and has_each_need(nodes, facts)
  claim is_part_of(facts, old facts) and not facts.has(input)
  claim adds_difference(forgotten, old forgotten, old facts, facts)
  claim every name, _ in old facts {
    facts.has(name) or name == input or not has_needs_of(nodes, facts, name)
  }

  prove every each, _ in facts { unknown_needs[each].is_empty() } by {
    tracks_needs(nodes, facts, unknown_needs, each)
  }

  var stale: List<Name> = [input]
  while stale.pop() is some(name) {
    invariant is_part_of(facts, old facts)
    invariant adds_difference(forgotten, old forgotten, old facts, facts)
    invariant every each, _ in old facts {
      facts.has(each) or each == input or not unknown_needs[each].is_empty()
    }

    invariant stale.has(input) or not facts.has(input)
    invariant lists_unknown_needs(nodes, facts, unknown_needs)
    invariant every each: Name {
      if stale.has(each) {
        each == input or (nodes.has(each) and not unknown_needs[each].is_empty())
      }
    }

    // A value that has lost one of its needs is waiting to be forgotten.
    invariant every each, _ in facts { stale.has(each) or unknown_needs[each].is_empty() }

    prove name == input or (nodes.has(name) and not unknown_needs[name].is_empty())
    prove every each, _ in facts {
      each == name or stale.has(each) or unknown_needs[each].is_empty()
    }

    if facts.swap_remove(name) is none { continue }
    spec unknown_before = unknown_needs
    spec stale_before = stale
    users = nodes[name].users
    prove every each, node in nodes { users.has(each) == node.needs.has(name) }
    prove every each in users { nodes.has(each) }
    for user in users {
      invariant every each, _ in nodes {
        unknown_needs.has(each) and every need: Name {
          unknown_needs[each].has(need)
            == (unknown_before[each].has(need)
              or (need == name and users.has(each) and not _rest.has(each)))
        }
      }

      invariant every each, _ in nodes {
        unknown_needs[each].is_empty()
          == (unknown_before[each].is_empty() and (_rest.has(each) or not users.has(each)))
      }

      invariant every each: Name {
        stale.has(each) == (stale_before.has(each) or (users.has(each) and not _rest.has(each)))
      }

      unknown_needs[user].add(name)
      stale.push(user)
    }

    prove every each, _ in facts { nodes.has(each) and each != name }
    prove every each, _ in facts { stale_before.has(each) or unknown_before[each].is_empty() }
    prove every each, _ in facts {
      if stale_before.has(each) or users.has(each) { stale.has(each) }
    }

    prove every each, _ in facts { stale.has(each) or unknown_needs[each].is_empty() }
    forgotten.push(name)
  }

  prove every each, _ in facts { nodes.has(each) and unknown_needs[each].is_empty() }
  prove every each, _ in facts {
    every need in nodes[each].needs { facts.has(need) }
  }

  prove every each, _ in nodes {
    unknown_needs[each].is_empty() == has_needs_of(nodes, facts, each)
  } by {
    tracks_needs(nodes, facts, unknown_needs, each)
  }
}

// Drops the question of each value that needs one of these, along with its failure.
fn drop_questions<Name: Key + Copy + Owned, Value: Equal + Owned, Failure: Copy + Owned>(
  nodes: Map<Name, Node<Name>>,
  forgotten: [Name],
  edit questions: Map<Name, Arguments<Name, Value>>,
  edit failures: Map<Name, Failure>,
  edit dropped: List<Name>,
) {
  proved require is_wired(nodes) and every name in forgotten { nodes.has(name) }
  proved require every name, _ in failures { questions.has(name) }
  claim drops_only(questions, failures, dropped, old questions, old failures, old dropped)
  claim every name, _ in old questions {
    questions.has(name) != any need in forgotten { nodes[need].users.has(name) }
  }

  for need in forgotten {
    invariant drops_only(questions, failures, dropped, old questions, old failures, old dropped)

    if questions.is_empty() { continue }
    spec before = questions
    users = nodes[need].users
    for user in users {
      invariant drops_only(questions, failures, dropped, old questions, old failures, old dropped)
      invariant every name: Name {
        questions.has(name) == (before.has(name) and (_rest.has(name) or not users.has(name)))
      }

      questions.swap_remove(user)
      drop_failure(edit failures, user, edit dropped)
    }
  }
}

// Forgets these values, and stops asking for them.
internal fn Target.make_idle(edit self, names: [Name]) -> Changes<Name> {
  proved require every name in names {
    @nodes.has(name)
      and not @nodes[name].is_input
      and every user in @nodes[name].users { names.has(user) or @idle.has(user) }
  }

  claim every name: Name {
    @idle.has(name) == ((old @idle).has(name) or names.has(name))
  }

  claim identical(@nodes, old @nodes) and is_without(@facts, old @facts, names)
  claim is_without(@questions, old @questions, names)
    and is_without(@failures, old @failures, names)
  claim result.leads(old @facts, @facts) and every name in result.forgotten { names.has(name) }
  claim result.learned.is_empty() and result.failed_or_retried.is_empty()

  var forgotten = List<Name>()
  for at, name in names {
    invariant every each: Name {
      @idle.has(each) == ((old @idle).has(each) or names[..at].has(each))
    }

    invariant is_without(@facts, old @facts, names[..at])
    invariant is_without(@questions, old @questions, names[..at])
    invariant is_without(@failures, old @failures, names[..at])
    invariant lists_unknown_needs(@nodes, @facts, @unknown_needs)
    invariant adds_difference(forgotten, [], old @facts, @facts)

    @idle.add(name)
    @questions.swap_remove(name)
    @failures.swap_remove(name)
    if @facts.swap_remove(name) is none { continue }
    users = @nodes[name].users
    prove every each, node in @nodes { users.has(each) == node.needs.has(name) }
    for user in users {
      invariant every each, node in @nodes {
        @unknown_needs.has(each) and every need: Name {
          @unknown_needs[each].has(need)
            == (node.needs.has(need)
              and not @facts.has(need)
              and (need != name or not _rest.has(each)))
        }
      }

      @unknown_needs[user].add(name)
    }

    forgotten.push(name)
  }

  prove every each, node in @nodes {
    @idle.has(each) or every need in node.needs { not names.has(need) }
  }

  prove every each, _ in @nodes {
    @idle.has(each) or @unknown_needs[each].is_empty() == (old @unknown_needs)[each].is_empty()
  } by {
    tracks_needs(@nodes, @facts, @unknown_needs, each)
    tracks_needs(@nodes, old @facts, old @unknown_needs, each)
  }

  Changes { forgotten }
}

// Wants these idle values again. They then have to be looked up.
internal fn Target.wake(edit self, names: [Name]) {
  proved require every name in names { @idle.has(name) }
  claim every name: Name {
    @idle.has(name) == ((old @idle).has(name) and not names.has(name))
  }

  claim identical(@nodes, old @nodes)
    and identical(@facts, old @facts)
    and identical(@failures, old @failures)
  claim every name: Name {
    names.has(name) or identical(@questions.get(name), (old @questions).get(name))
  }

  for at, name in names {
    invariant every each: Name {
      @idle.has(each) == ((old @idle).has(each) and not names[..at].has(each))
    }

    invariant every each: Name {
      if names[..at].has(each) {
        @questions.has(each) == @unknown_needs[each].is_empty()
      } else {
        identical(@questions.get(each), (old @questions).get(each))
      }
    }

    invariant every each, arguments in @questions {
      @nodes.has(each) and is_for_needs(arguments, @nodes[each].needs) and agrees(arguments, @facts)
    }

    proof tracks_needs(@nodes, @facts, @unknown_needs, name)
    @idle.swap_remove(name)
    if @unknown_needs[name].is_empty() {
      @questions[name] = arguments_for(@nodes[name].needs, @facts)
    }
  }
}

// Records a value that was unknown.
fn Target.learn(edit self, fact: Fact<Name, Value>, edit changes: Changes<Name>) {
  proved require @nodes.has(fact.name) and not @facts.has(fact.name) and not @idle.has(fact.name)
  proved require is_for_needs(fact.arguments, @nodes[fact.name].needs)
    and agrees(fact.arguments, @facts)
  claim @follows(old self, changes, old changes)
  claim changes.learned == old changes.learned + [fact.name] and @facts.size == old @facts.size + 1
  claim every other: Name {
    identical(
      @facts.get(other),
      if other == fact.name { some(fact) } else { (old @facts).get(other) },
    )
  }

  name = fact.name
  @facts[name] = fact
  @questions.swap_remove(name)
  drop_failure(edit @failures, name, edit changes.failed_or_retried)
  prove every each, node in @nodes {
    if node.needs.has(name) {
      (old @unknown_needs)[each].has(name) and not @facts.has(each) and not @questions.has(each)
    }
  }

  add_questions(
    @nodes,
    @facts,
    @idle,
    name,
    edit @unknown_needs,
    edit @questions,
    edit changes.ready,
  )
  prove every each, arguments in @questions {
    @nodes.has(each) and is_for_needs(arguments, @nodes[each].needs) and agrees(arguments, @facts)
  } by {
    if not @nodes[name].users.has(each) {
      prove (old @questions).has(each) and identical((old @questions)[each], arguments)
      prove is_for_needs(arguments, @nodes[each].needs) and agrees(arguments, old @facts)
    }
  }

  changes.learned.push(name)
}

// Adds a question for each value whose last unknown need was `name`, unless it's idle.
fn add_questions<Name: Key + Copy + Owned, Value: Equal + Owned>(
  nodes: Map<Name, Node<Name>>,
  facts: Map<Name, Fact<Name, Value>>,
  idle: Set<Name>,
  name: Name,
  edit unknown_needs: Map<Name, Set<Name>>,
  edit questions: Map<Name, Arguments<Name, Value>>,
  edit ready: List<Name>,
) {
  proved require is_wired(nodes) and nodes.has(name) and facts.has(name)
  proved require every each, node in nodes {
    unknown_needs.has(each) and every need: Name {
      unknown_needs[each].has(need)
        == (node.needs.has(need) and (need == name or not facts.has(need)))
    }
  }

  proved require every each in nodes[name].users { not questions.has(each) }
  claim lists_unknown_needs(nodes, facts, unknown_needs) and (old ready).is_prefix_of(ready)
  claim every each: Name {
    if nodes[name].users.has(each) {
      questions.has(each) == (unknown_needs[each].is_empty() and not idle.has(each))
    } else {
      identical(unknown_needs.get(each), (old unknown_needs).get(each))
        and identical(questions.get(each), (old questions).get(each))
    }
  }

  claim every each in nodes[name].users {
    if questions.has(each) {
      is_for_needs(questions[each], nodes[each].needs)
        and agrees(questions[each], facts)
        and has_from(ready, (old ready).size, each)
    }
  }

  users = nodes[name].users
  prove every each, node in nodes { users.has(each) == node.needs.has(name) }
  for user in users {
    invariant every each, _ in nodes {
      unknown_needs.has(each) and every need: Name {
        unknown_needs[each].has(need)
          == ((old unknown_needs)[each].has(need) and (need != name or _rest.has(each)))
      }
    }

    invariant every each: Name {
      if _rest.has(each) or not users.has(each) {
        identical(unknown_needs.get(each), (old unknown_needs).get(each))
          and identical(questions.get(each), (old questions).get(each))
      } else {
        questions.has(each) == (unknown_needs[each].is_empty() and not idle.has(each))
      }
    }

    invariant every each in users {
      if questions.has(each) {
        is_for_needs(questions[each], nodes[each].needs) and agrees(questions[each], facts)
      }
    }

    invariant (old ready).is_prefix_of(ready)
    invariant every each in users {
      if questions.has(each) { has_from(ready, (old ready).size, each) }
    }

    unknown_needs[user].swap_remove(name)
    if unknown_needs[user].is_empty() and not idle.has(user) {
      questions[user] = arguments_for(nodes[user].needs, facts)
      ready.push(user)
    }
  }
}

// Looks up each ready value, along with those that an answer makes ready.
internal fn Target.advance(
  edit self,
  ledger: Ledger<Name, Value, Failure>,
  edit changes: Changes<Name>,
) {
  proved require @reflects(ledger, changes.ready)
  claim @reflects(ledger, []) and identical(@nodes, old @nodes) and identical(@idle, old @idle)
  claim is_part_of(old @facts, @facts) and @learns_only_from(old self, ledger)
  claim adds_difference(changes.learned, old changes.learned, @facts, old @facts)
  claim identical(changes.forgotten, old changes.forgotten)
  claim @notes_failures(old self, changes, old changes)
  claim every name, arguments in @questions {
    changes.ready.has(name)
      or (not (old changes.ready).has(name)
        and identical((old @questions).get(name), some(arguments)))
  }

  claim if not (old self).has_answer_in(ledger) { @has_same_values(old self) }

  var at = 0
  while at < changes.ready.size {
    // A pass looks up one value, and only adds to the list by learning that value.
    decreases (@nodes.size - @facts.size, changes.ready.size - at)
    invariant at <= changes.ready.size and (old changes.ready).is_prefix_of(changes.ready)
    invariant every name, _ in @questions {
      has_from(changes.ready, at, name) or @reflects_question(ledger, name)
    }

    invariant is_part_of(old @facts, @facts) and @learns_only_from(old self, ledger)
    invariant adds_difference(changes.learned, old changes.learned, @facts, old @facts)
    invariant @notes_failures(old self, changes, old changes)
    invariant every name, arguments in @questions {
      has_from(changes.ready, 0, name) or identical((old @questions).get(name), some(arguments))
    }

    invariant if not (old self).has_answer_in(ledger) { @has_same_values(old self) }

    proof pigeonhole(@facts.keys(), each => each, @nodes.keys())
    name = copy changes.ready[at]
    at += 1
    spec ready = changes.ready
    if @questions.has(name) { @look_up(name, ledger, edit changes) }
    prove every each: Name {
      if has_from(ready, at - 1, each) {
        each == ready[at - 1] or has_from(changes.ready, at, each)
      }
    }

    prove every each: Name {
      if has_from(changes.ready, ready.size, each) { has_from(changes.ready, at, each) }
    }

    prove every each: Name {
      if has_from(ready, 0, each) or has_from(changes.ready, ready.size, each) {
        has_from(changes.ready, 0, each)
      }
    }
  }
}

fn Target.look_up(
  edit self,
  name: Name,
  ledger: Ledger<Name, Value, Failure>,
  edit changes: Changes<Name>,
) {
  proved require @questions.has(name)
  claim identical(@nodes, old @nodes) and (old changes.ready).is_prefix_of(changes.ready)
  claim is_part_of(old @facts, @facts) and @learns_only_from(old self, ledger)
  claim adds_difference(changes.learned, old changes.learned, @facts, old @facts)
  claim identical(changes.forgotten, old changes.forgotten)
  claim @notes_failures(old self, changes, old changes)
  claim every each, arguments in @questions {
    has_from(changes.ready, (old changes.ready).size, each)
      or (identical((old @questions).get(each), some(arguments))
        and if each == name {
          @reflects_question(ledger, name)
        } else {
          identical(@failures.get(each), (old @failures).get(each))
        })
  }

  claim if ledger.is_answered(name, (old @questions)[name]) {
    @facts.size == old @facts.size + 1
  } else {
    @has_same_values(old self) and changes.ready.size == (old changes.ready).size
  }

  match ledger.find(name, @questions[name])?.state {
    some(:answered(fact)) => {
      proof @is_answered_by(fact)
      @learn(fact, edit changes)
    }
    some(:failed(failure)) => {
      @failures[name] = failure
      changes.failed_or_retried.push(name)
    }
    some(:running(_)) | none => drop_failure(edit @failures, name, edit changes.failed_or_retried)
  }
}

fn drop_failure<Name: Key + Copy + Owned, Failure: Copy + Owned>(
  edit failures: Map<Name, Failure>,
  name: Name,
  edit dropped: List<Name>,
) {
  if failures.swap_remove(name) is not none { dropped.push(name) }
}

fn arguments_for<Name: Key + Copy + Owned, Value: Equal + Owned>(
  needs: Set<Name>,
  facts: Map<Name, Fact<Name, Value>>,
) -> Arguments<Name, Value> {
  proved require every need in needs { facts.has(need) }
  claim is_for_needs(result, needs) and agrees(result, facts)

  var known = Map<Name, Stamped<Value>>()
  for need in needs { known[need] = facts[need].value }
  Frozen.of(known)
}
