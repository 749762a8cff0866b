// The terms that the claims in target.stet use, and their lemmas. None of this is compiled.

part of target

// The question is for a derived value that isn't idle, and none of its arguments is known to be
// different.
internal spec fn Target.may_use(self, name: Name, arguments: Arguments<Name, Value>) -> Bool {
  @nodes.has(name)
    and not @nodes[name].is_input
    and not @idle.has(name)
    and is_for_needs(arguments, @nodes[name].needs)
    and not is_superseded(arguments, @facts)
}

// It lacks the answer to just this question.
internal spec fn Target.asks(self, name: Name, arguments: Arguments<Name, Value>) -> Bool {
  @questions.has(name) and @questions[name] == arguments
}

internal spec fn Target.knows_needs(self, name: Name) -> Bool { has_needs_of(@nodes, @facts, name) }

// Apart from these values, the ledger has no answer that the target is waiting for, and the two
// agree on what has failed.
internal spec fn Target.reflects(
  self,
  ledger: Ledger<Name, Value, Failure>,
  apart_from: [Name],
) -> Bool {
  every name, _ in @questions { apart_from.has(name) or @reflects_question(ledger, name) }
}

internal spec fn Target.reflects_question(
  self,
  ledger: Ledger<Name, Value, Failure>,
  name: Name,
) -> Bool {
  not ledger.is_answered(name, @questions[name])
    and identical(@failures.get(name), ledger.failure(name, @questions[name]))
}

internal spec fn Target.has_answer_in(self, ledger: Ledger<Name, Value, Failure>) -> Bool {
  any name, arguments in @questions { ledger.is_answered(name, arguments) }
}

internal spec fn Target.has_failure_in(self, ledger: Ledger<Name, Value, Failure>) -> Bool {
  any name, arguments in @questions { ledger.failure(name, arguments) is not none }
}

// Some request that it could use has failed.
internal spec fn Target.may_fail_in(self, ledger: Ledger<Name, Value, Failure>) -> Bool {
  any name: Name {
    any arguments: Arguments<Name, Value> {
      @may_use(name, arguments) and ledger.failure(name, arguments) is not none
    }
  }
}

// Apart from these values, it reflects the ledger, and each of its questions is there or in the
// list.
internal spec fn Target.is_served(
  self,
  number: Size,
  ledger: Ledger<Name, Value, Failure>,
  asked: [(Size, Name)],
  apart_from: [Name],
) -> Bool {
  every name, arguments in @questions {
    apart_from.has(name)
      or (@reflects_question(ledger, name)
        and (ledger.has(name, arguments) or asked.has((number, name))))
  }
}

// Each question that it can no longer use is in doubt.
internal spec fn Target.doubts_what_it_left(
  self,
  before: Target<Name, Value, Failure>,
  doubts: [Doubt<Name, Value>],
) -> Bool {
  every name: Name {
    every arguments: Arguments<Name, Value> {
      if before.may_use(name, arguments) {
        @may_use(name, arguments) or is_doubted(name, arguments, doubts)
      }
    }
  }
}

internal spec fn Target.doubts_users(self, name: Name, doubts: [Doubt<Name, Value>]) -> Bool {
  @nodes.has(name) and every user in @nodes[name].users { @doubts_user(name, user, doubts) }
}

internal spec fn Target.doubts_user(
  self,
  name: Name,
  user: Name,
  doubts: [Doubt<Name, Value>],
) -> Bool {
  @facts.has(name) and any doubt in doubts {
    doubt.name == user
      and doubt.reason is :learned(need, value)
      and need == name
      and identical(value, @facts[name].value)
  }
}

// Each of these values is known, failed or neither, just as it was.
internal spec fn Target.looks_the_same(
  self,
  before: Target<Name, Value, Failure>,
  names: [Name],
) -> Bool {
  every name in names {
    identical(@facts.get(name), before.facts.get(name))
      and identical(@failures.get(name), before.failures.get(name))
  }
}

internal spec fn Target.is_input(self, name: Name) -> Bool {
  @nodes.has(name) and @nodes[name].is_input
}

internal spec fn Target.has_same_values(self, before: Target<Name, Value, Failure>) -> Bool {
  identical(@facts, before.facts) and identical(@questions, before.questions)
}

// Each value that has become known is a derived one, and is an answer in the ledger.
internal spec fn Target.learns_only_from(
  self,
  before: Target<Name, Value, Failure>,
  ledger: Ledger<Name, Value, Failure>,
) -> Bool {
  every name, fact in @facts {
    before.facts.has(name) or (not @nodes[name].is_input and ledger.holds(fact))
  }
}

internal spec fn Target.has_same_inputs(self, before: Target<Name, Value, Failure>) -> Bool {
  every name, node in @nodes {
    if node.is_input { identical(@facts.get(name), before.facts.get(name)) }
  }
}

internal spec fn Target.has_same_inputs_apart_from(
  self,
  before: Target<Name, Value, Failure>,
  changed: Map<Name, Stamped<Value>>,
) -> Bool {
  every name, node in @nodes {
    if node.is_input and not changed.has(name) {
      identical(@facts.get(name), before.facts.get(name))
    }
  }
}

// The changes have gained each value whose question is new, and each whose failure is different.
internal spec fn Target.follows(
  self,
  before: Target<Name, Value, Failure>,
  changes: Changes<Name>,
  earlier: Changes<Name>,
) -> Bool {
  identical(@nodes, before.nodes)
    and identical(@idle, before.idle)
    and @notes_failures(before, changes, earlier)
    and earlier.ready.is_prefix_of(changes.ready)
    and every name, arguments in @questions {
      has_from(changes.ready, earlier.ready.size, name)
        or (identical(before.questions.get(name), some(arguments))
          and identical(@failures.get(name), before.failures.get(name)))
    }
}

internal spec fn Target.notes_failures(
  self,
  before: Target<Name, Value, Failure>,
  changes: Changes<Name>,
  earlier: Changes<Name>,
) -> Bool {
  every name: Name {
    if changes.failed_or_retried.has(name) {
      earlier.failed_or_retried.has(name) or @nodes.has(name)
    } else {
      not earlier.failed_or_retried.has(name)
        and identical(@failures.get(name), before.failures.get(name))
    }
  }
}

// Some questions have gone, along with their failures, and the list has gained those that had one.
spec fn drops_only<Name: Key + Copy + Owned, Value: Equal + Owned, Failure: Copy + Owned>(
  questions: Map<Name, Arguments<Name, Value>>,
  failures: Map<Name, Failure>,
  dropped: [Name],
  questions_before: Map<Name, Arguments<Name, Value>>,
  failures_before: Map<Name, Failure>,
  earlier: [Name],
) -> Bool {
  every name: Name {
    if questions.has(name) {
      identical(questions.get(name), questions_before.get(name))
        and identical(failures.get(name), failures_before.get(name))
        and dropped.has(name) == earlier.has(name)
    } else {
      not failures.has(name)
        and dropped.has(name) == (earlier.has(name) or failures_before.has(name))
    }
  }
}

// These names have gone, and the others are as they were.
internal spec fn is_without<Name: Key + Copy + Owned, T: Copy + Owned>(
  map: Map<Name, T>,
  before: Map<Name, T>,
  names: [Name],
) -> Bool {
  every name: Name {
    if names.has(name) { not map.has(name) } else { identical(map.get(name), before.get(name)) }
  }
}

spec fn has_needs_of<Name: Key + Copy + Owned, Value: Equal + Owned>(
  nodes: Map<Name, Node<Name>>,
  facts: Map<Name, Fact<Name, Value>>,
  name: Name,
) -> Bool {
  nodes.has(name) and every need in nodes[name].needs { facts.has(need) }
}

spec fn has_each_need<Name: Key + Copy + Owned, Value: Equal + Owned>(
  nodes: Map<Name, Node<Name>>,
  facts: Map<Name, Fact<Name, Value>>,
) -> Bool {
  every name, _ in facts { has_needs_of(nodes, facts, name) }
}

internal spec fn has_from<Name: Exact>(names: [Name], first: Int, name: Name) -> Bool {
  any at in 0..names.size { at >= first and names[at] == name }
}

// Nothing has happened that a program or a reader would notice.
internal spec fn Changes.is_empty(self) -> Bool {
  @ready.is_empty()
    and @forgotten.is_empty()
    and @learned.is_empty()
    and @failed_or_retried.is_empty()
}

// `forgotten` and `learned` say how the first facts became the second, and each lists a name once.
internal spec fn Changes.leads<Name: Key + Copy + Owned, Value: Equal + Owned>(
  self,
  before: Map<Name, Fact<Name, Value>>,
  after: Map<Name, Fact<Name, Value>>,
) -> Bool {
  every name: Name {
    lost = @forgotten.count_of(name)
    gained = @learned.count_of(name)
    lost <= Int(before.has(name))
      and Int(after.has(name)) == Int(before.has(name)) - lost + gained
      and (lost > 0 or gained > 0 or identical(after.get(name), before.get(name)))
  }
}

// The list has gained each name that's in `more` and not in `fewer`, once.
spec fn adds_difference<Name: Key + Copy + Owned, Value: Equal + Owned>(
  names: [Name],
  before: [Name],
  more: Map<Name, Fact<Name, Value>>,
  fewer: Map<Name, Fact<Name, Value>>,
) -> Bool {
  every name: Name {
    names.count_of(name) == before.count_of(name) + Int(more.has(name) and not fewer.has(name))
  }
}

spec fn lists_unknown_needs<Name: Key + Copy + Owned, Value: Equal + Owned>(
  nodes: Map<Name, Node<Name>>,
  facts: Map<Name, Fact<Name, Value>>,
  unknown_needs: Map<Name, Set<Name>>,
) -> Bool {
  every name, node in nodes {
    unknown_needs.has(name) and every need: Name {
      unknown_needs[name].has(need) == (node.needs.has(need) and not facts.has(need))
    }
  }
}

internal proof fn Target.asks_when_it_can(self, name: Name) {
  require @nodes.has(name)
  claim @questions.has(name)
    == (not @nodes[name].is_input
      and not @idle.has(name)
      and not @facts.has(name)
      and @knows_needs(name))
}

proof fn tracks_needs<Name: Key + Copy + Owned, Value: Equal + Owned>(
  nodes: Map<Name, Node<Name>>,
  facts: Map<Name, Fact<Name, Value>>,
  unknown_needs: Map<Name, Set<Name>>,
  name: Name,
) {
  require lists_unknown_needs(nodes, facts, unknown_needs), nodes.has(name)
  claim unknown_needs[name].is_empty() == has_needs_of(nodes, facts, name)

  unknown = unknown_needs[name]
  prove unknown.is_empty() or unknown.has(unknown.key_at(0))
}

internal proof fn Target.goes_by_equality(
  self,
  name: Name,
  one: Arguments<Name, Value>,
  other: Arguments<Name, Value>,
) {
  claim if one == other { @may_use(name, one) == @may_use(name, other) }
}

// A question can only be superseded by a value that's learned.
internal proof fn Target.leaves_only_by_learning(
  self,
  before: Target<Name, Value, Failure>,
  changes: Changes<Name>,
  doubts: [Doubt<Name, Value>],
) {
  require identical(@nodes, before.nodes),
    identical(@idle, before.idle),
    changes.leads(before.facts, @facts)
  require every name in changes.learned { @doubts_users(name, doubts) }
  claim @doubts_what_it_left(before, doubts)

  prove every need in changes.learned {
    every name, node in @nodes {
      if node.needs.has(need) { @doubts_user(need, name, doubts) }
    }
  } by {
    prove @doubts_users(need, doubts)
  }

  prove every name: Name {
    every arguments: Arguments<Name, Value> {
      if before.may_use(name, arguments) {
        every need, value in arguments.value {
          if @facts.has(need) and @facts[need].value != value {
            changes.learned.has(need)
              and @doubts_user(need, name, doubts)
              and is_doubted(name, arguments, doubts)
          }
        }
      }
    }
  }
}

internal proof fn Target.may_use_what_it_asks(self, name: Name, arguments: Arguments<Name, Value>) {
  claim if @asks(name, arguments) {
    @may_use(name, arguments) and is_for_needs(arguments, @nodes[name].needs)
  }
}

proof fn Target.is_answered_by(self, fact: Fact<Name, Value>) {
  require @questions.has(fact.name), fact.arguments == @questions[fact.name]
  claim is_for_needs(fact.arguments, @nodes[fact.name].needs) and agrees(fact.arguments, @facts)
}

proof fn still_agrees<Name: Key + Copy + Owned, Value: Equal + Owned>(
  arguments: Arguments<Name, Value>,
  needs: Set<Name>,
  before: Map<Name, Fact<Name, Value>>,
  facts: Map<Name, Fact<Name, Value>>,
) {
  require is_for_needs(arguments, needs), agrees(arguments, before), is_part_of(facts, before)
  require every need in needs { facts.has(need) }
  claim agrees(arguments, facts)
}

internal proof fn Target.asks_or_knows(self, name: Name, arguments: Arguments<Name, Value>) {
  claim if @may_use(name, arguments) and @knows_needs(name) {
    @asks(name, arguments) or (@facts.has(name) and arguments == @facts[name].arguments)
  }

  if @may_use(name, arguments) and @knows_needs(name) {
    @asks_when_it_can(name)
    prove agrees(arguments, @facts)
    prove if @questions.has(name) { @questions[name] == arguments }
  }
}

// A target that has forgotten nothing only stops asking a question by learning its answer.
internal proof fn Target.still_asks_or_knows(
  self,
  before: Target<Name, Value, Failure>,
  name: Name,
  arguments: Arguments<Name, Value>,
) {
  require before.asks(name, arguments),
    identical(@nodes, before.nodes),
    is_part_of(before.facts, @facts)
  require identical(@idle, before.idle)
  claim @asks(name, arguments) or (@facts.has(name) and arguments == @facts[name].arguments)

  prove is_for_needs(arguments, @nodes[name].needs) and agrees(arguments, before.facts)
  prove agrees(arguments, @facts)

  @asks_or_knows(name, arguments)
}
