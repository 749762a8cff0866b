// The terms that the claims in derived.stet use, and their lemmas. None of this is compiled.

part of derived

// What every call keeps to. `ended` is the request that the call is a reply to, if any.
spec fn Graph.follows(
  self,
  before: Graph<Name, Value, Failure>,
  work: Work<Name, Value>,
  ended: Request<Name, Value>?,
) -> Bool {
  @lanes.follows(before.lanes, work.redraw)
    and @ledger.follows(before.ledger, @lanes, work.start, work.cancel, ended)
    and every request in work.start { has_each_argument(@lanes, request) }
}

spec fn Graph.follows_inputs(self, before: Graph<Name, Value, Failure>) -> Bool {
  @lanes.all.size == before.lanes.all.size
    and every at, lane in @lanes.all { lane.follows_inputs(before.lanes.all[at]) }
}

spec fn Graph.has_no_new_answer(self, before: Graph<Name, Value, Failure>) -> Bool {
  every fact: Fact<Name, Value> {
    if @ledger.holds(fact) { before.ledger.holds(fact) }
  }
}

// An answer to this request may yet be needed, and none is in hand or on show.
spec fn Graph.could_use(self, request: Request<Name, Value>) -> Bool {
  @lanes.may_use(request.name, request.arguments)
    and not @ledger.is_answered(request.name, request.arguments)
}

// `request.argument` takes each of the value's needs without a panic.
spec fn has_each_argument<Name: Key + Copy + Owned, Value: Equal + Owned, Failure: Copy + Owned>(
  lanes: Lanes<Name, Value, Failure>,
  request: Request<Name, Value>,
) -> Bool {
  any lane in lanes.all {
    lane.target.nodes.has(request.name) and every need: Name {
      request.has(need) == lane.target.nodes[request.name].needs.has(need)
    }
  }
}

// This is the input's newest value, in each lane that has it.
spec fn has_value<Name: Key + Copy + Owned, Value: Equal + Owned, Failure: Copy + Owned>(
  lanes: Lanes<Name, Value, Failure>,
  name: Name,
  value: Value,
) -> Bool {
  every lane in lanes.all {
    if lane.target.is_input(name) {
      lane.newest(name) is some(newest) and newest.content.value == value
    }
  }
}

spec fn has_values<Name: Key + Copy + Owned, Value: Equal + Owned, Failure: Copy + Owned>(
  lanes: Lanes<Name, Value, Failure>,
  inputs: [(Name, Value)],
) -> Bool {
  every at, input in inputs {
    if is_last_for_its_name(inputs, at) { has_value(lanes, input.0, input.1) }
  }
}

// Each input but these is as it was, whether set or not.
spec fn keeps_inputs<Name: Key + Copy + Owned, Value: Equal + Owned, Failure: Copy + Owned>(
  lanes: Lanes<Name, Value, Failure>,
  before: Lanes<Name, Value, Failure>,
  changed: [(Name, Value)],
) -> Bool {
  lanes.all.size == before.all.size and every at, lane in lanes.all {
    every name, node in lane.target.nodes {
      if node.is_input and not mentions(changed, name) {
        identical(lane.newest(name), before.all[at].newest(name))
      }
    }
  }
}

spec fn has_last_values<Name: Key + Copy + Owned, Value: Equal + Owned>(
  given: Map<Name, Stamped<Value>>,
  inputs: [(Name, Value)],
) -> Bool {
  (every name, _ in given { mentions(inputs, name) }) and every at, input in inputs {
    if is_last_for_its_name(inputs, at) {
      given.has(input.0) and given[input.0].content.value == input.1
    }
  }
}

spec fn names_inputs<Name: Key + Copy + Owned, Value: Equal + Owned>(
  inputs: [(Name, Value)],
  nodes: Map<Name, Node<Name>>,
) -> Bool {
  every input in inputs { nodes.has(input.0) and nodes[input.0].is_input }
}

spec fn mentions<Name: Key + Copy + Owned, Value: Equal + Owned>(
  inputs: [(Name, Value)],
  name: Name,
) -> Bool {
  any input in inputs { input.0 == name }
}

// Each value is in its list for the right reason.
spec fn explains<Name: Key + Copy + Owned, Value: Equal + Owned, Failure: Copy + Owned>(
  target: Target<Name, Value, Failure>,
  ledger: Ledger<Name, Value, Failure>,
  pending: [Name],
  failed: [(Name, Failure)],
  blocked: [Name],
) -> Bool {
  explains_pending(target, ledger, pending)
    and explains_failed(target, ledger, failed)
    and every name in blocked {
      target.nodes.has(name)
        and (target.nodes[name].is_input
          or any need in target.nodes[name].needs { is_stuck(need, failed, blocked) })
    }
}

spec fn explains_pending<Name: Key + Copy + Owned, Value: Equal + Owned, Failure: Copy + Owned>(
  target: Target<Name, Value, Failure>,
  ledger: Ledger<Name, Value, Failure>,
  pending: [Name],
) -> Bool {
  every at, name in pending {
    target.nodes.has(name)
      and (every need in target.nodes[name].needs {
        target.facts.has(need) or pending[..at].has(need)
      })
      and if target.knows_needs(name) { is_fetched(target, ledger, name) }
  }
}

spec fn explains_failed<Name: Key + Copy + Owned, Value: Equal + Owned, Failure: Copy + Owned>(
  target: Target<Name, Value, Failure>,
  ledger: Ledger<Name, Value, Failure>,
  failed: [(Name, Failure)],
) -> Bool {
  every entry in failed {
    target.questions.has(entry.0)
      and identical(ledger.failure(entry.0, target.questions[entry.0]), some(entry.1))
  }
}

// A request is running for this value, with the target's arguments.
spec fn is_fetched<Name: Key + Copy + Owned, Value: Equal + Owned, Failure: Copy + Owned>(
  target: Target<Name, Value, Failure>,
  ledger: Ledger<Name, Value, Failure>,
  name: Name,
) -> Bool {
  target.questions.has(name) and ledger.running_id(name, target.questions[name]) is not none
}

spec fn is_stuck<Name: Exact, Failure: Exact>(
  name: Name,
  failed: [(Name, Failure)],
  blocked: [Name],
) -> Bool {
  failed.count(entry => entry.0 == name) + blocked.count_of(name) > 0
}

spec fn times_listed<Name: Exact, Failure: Exact>(
  name: Name,
  pending: [Name],
  failed: [(Name, Failure)],
  blocked: [Name],
) -> Int {
  pending.count_of(name) + failed.count(entry => entry.0 == name) + blocked.count_of(name)
}

spec fn Work.is_empty(self) -> Bool {
  @cancel.is_empty() and @start.is_empty() and @redraw.is_empty()
}

spec fn is_last_for_its_name<Name: Key + Copy + Owned, Value: Equal + Owned>(
  inputs: [(Name, Value)],
  at: Int,
) -> Bool {
  every later in at + 1..inputs.size { inputs[later].0 != inputs[at].0 }
}

// How things stood when a call began, and the request that it's a reply to, if any.
spec data Outset<Name: Key + Copy + Owned, Value: Equal + Owned, Failure: Copy + Owned> {
  lanes: Lanes<Name, Value, Failure>,
  ledger: Ledger<Name, Value, Failure>,
  ended: Request<Name, Value>?,
}

spec fn Graph.outset(self, ended: Request<Name, Value>?) -> Outset<Name, Value, Failure> {
  Outset { lanes: @lanes, ledger: @ledger, ended }
}

spec fn Outset.is_at_rest(self) -> Bool {
  @lanes.is_served(@ledger, []) and @ledger.is_wanted(@lanes, [])
}

proof fn gives_values<Name: Key + Copy + Owned, Value: Equal + Owned, Failure: Copy + Owned>(
  lanes: Lanes<Name, Value, Failure>,
  before: Lanes<Name, Value, Failure>,
  given: Map<Name, Stamped<Value>>,
  inputs: [(Name, Value)],
) {
  require has_last_values(given, inputs), lanes.all.size == before.all.size
  require every at, lane in lanes.all { lane.takes(before.all[at], given) }
  claim has_values(lanes, inputs) and keeps_inputs(lanes, before, inputs)
}

// An answer or a failure only disturbs the targets that ask its question.
proof fn ends_request<Name: Key + Copy + Owned, Value: Equal + Owned, Failure: Copy + Owned>(
  outset: Outset<Name, Value, Failure>,
  ledger: Ledger<Name, Value, Failure>,
  request: Request<Name, Value>,
  canceled: [Request<Name, Value>],
) {
  require outset.is_at_rest(), ledger.ends(outset.ledger, request, canceled)
  claim ledger.begins(outset.ledger, canceled, request) and ledger.is_wanted(outset.lanes, [])
  claim every lane in outset.lanes.all {
    lane.is_sound(ledger)
      and lane.is_served(ledger, [], [request.name])
      and (lane.target.asks(request.name, request.arguments) or lane.is_served(ledger, [], []))
  } by {
    lane.outlasts_reply(outset.ledger, ledger, request)
  }

  outset.ledger.goes_by_equality_with(request.name, request.arguments)
  ledger.goes_by_equality_with(request.name, request.arguments)
  prove every fact: Fact<Name, Value> {
    if outset.ledger.holds(fact) { ledger.holds(fact) }
  }
}

proof fn uses_answer<Name: Key + Copy + Owned, Value: Equal + Owned, Failure: Copy + Owned>(
  outset: Outset<Name, Value, Failure>,
  lanes: Lanes<Name, Value, Failure>,
  ledger: Ledger<Name, Value, Failure>,
  news: News<Name, Value>,
  request: Request<Name, Value>,
  value: Value,
) {
  require lanes.tells(outset.lanes, ledger, news), ledger.holds_reply(request, value)
  require ledger.changes_only(outset.ledger, request)
  require every at, lane in lanes.all { lane.follows_replies(outset.lanes.all[at], ledger) }
  claim every at, lane in lanes.all {
    was = outset.lanes.all[at]
    lane.has_same_newest(was)
      and (lane.keeps_target(was) or lane.leaves_target(was, was.target.may_fail_in(outset.ledger)))
  }

  claim every at, lane in lanes.all {
    was = outset.lanes.all[at]
    if was.target.asks(request.name, request.arguments) and lane.keeps_target(was) {
      lane.target.facts.get(request.name) is some(fact) and fact.is_reply(request, value)
    }
  } by {
    lane.learns_answer(outset.lanes.all[at], ledger, news, request, value)
  }

  claim every fact: Fact<Name, Value> {
    if ledger.holds(fact) { outset.ledger.holds(fact) or fact.is_reply(request, value) }
  }

  ledger.goes_by_equality_with(request.name, request.arguments)
  prove every was in outset.lanes.all {
    if was.target.may_fail_in(ledger) { was.target.may_fail_in(outset.ledger) }
  }
}

// No target lacks an answer that the ledger won't take.
proof fn ignores_answer<Name: Key + Copy + Owned, Value: Equal + Owned, Failure: Copy + Owned>(
  outset: Outset<Name, Value, Failure>,
  news: News<Name, Value>,
  request: Request<Name, Value>,
) {
  require outset.is_at_rest(), news.is_empty(), not outset.ledger.takes(request, outset.lanes)
  claim outset.lanes.tells(outset.lanes, outset.ledger, news)
  claim every lane in outset.lanes.all {
    lane.has_same_values(lane) and not lane.target.asks(request.name, request.arguments)
  }

  outset.lanes.stay(outset.ledger, news)
  outset.ledger.goes_by_equality_with(request.name, request.arguments)
}

proof fn meets_failure<Name: Key + Copy + Owned, Value: Equal + Owned, Failure: Copy + Owned>(
  outset: Outset<Name, Value, Failure>,
  lanes: Lanes<Name, Value, Failure>,
  ledger: Ledger<Name, Value, Failure>,
  request: Request<Name, Value>,
) {
  require outset.is_at_rest(), ledger.changes_only(outset.ledger, request)
  require not outset.ledger.is_answered(request.name, request.arguments)
  require not ledger.is_answered(request.name, request.arguments),
    lanes.all.size == outset.lanes.all.size
  require every at, lane in lanes.all { lane.follows_replies(outset.lanes.all[at], ledger) }
  claim every at, lane in lanes.all {
    was = outset.lanes.all[at]
    lane.has_same_values(was)
      or (was.target.asks(request.name, request.arguments)
        and lane.has_same_newest(was)
        and (lane.keeps_target(was) or lane.leaves_target(was, true))
        and not was.held().is_empty())
  }

  claim every fact: Fact<Name, Value> {
    if ledger.holds(fact) { outset.ledger.holds(fact) }
  }

  ledger.goes_by_equality_with(request.name, request.arguments)
  prove every was in outset.lanes.all { not was.target.has_answer_in(ledger) }
  prove every was in outset.lanes.all {
    was.held().is_empty()
      or was.target.asks(request.name, request.arguments)
      or not was.target.has_failure_in(ledger)
  } by {
    was.outlasts_reply(outset.ledger, ledger, request)
    was.rests_while_paused()
  }
}

// If no target has changed and the ledger has lost no job, there's nothing to start or cancel.
proof fn needs_no_work<Name: Key + Copy + Owned, Value: Equal + Owned, Failure: Copy + Owned>(
  outset: Outset<Name, Value, Failure>,
  lanes: Lanes<Name, Value, Failure>,
  ledger: Ledger<Name, Value, Failure>,
  work: Work<Name, Value>,
) {
  require outset.is_at_rest(),
    ledger.is_wanted(outset.lanes, []),
    lanes.follows(outset.lanes, work.redraw)
  require every name: Name {
    every arguments: Arguments<Name, Value> {
      if outset.ledger.has(name, arguments) { ledger.has(name, arguments) }
    }
  }

  require every request in work.start {
    lanes.asks(request.name, request.arguments) and not ledger.has(request.name, request.arguments)
  }

  require every request in work.cancel {
    ledger.awaits(request) and not lanes.may_use(request.name, request.arguments)
  }

  claim if every at, lane in lanes.all { lane.has_same_values(outset.lanes.all[at]) } {
    work.start.is_empty() and work.cancel.is_empty()
  }

  if every at, lane in lanes.all { lane.has_same_values(outset.lanes.all[at]) } {
    prove every at, was in outset.lanes.all {
      lanes.all[at].target.has_same_values(was.target) and lanes.all[at].has_same_shape(was)
    }

    if work.start.first() is some(request) {
      ledger.goes_by_equality_with(request.name, request.arguments)
      outset.ledger.goes_by_equality_with(request.name, request.arguments)
      prove outset.lanes.asks(request.name, request.arguments)
      prove outset.ledger.has(request.name, request.arguments)
    }

    if work.cancel.first() is some(request) {
      prove outset.lanes.may_use(request.name, request.arguments)
    }
  }
}

proof fn forgets_only_failures<Name: Key + Copy + Owned, Value: Equal + Owned, Failure: Copy + Owned>(
  outset: Outset<Name, Value, Failure>,
  ledger: Ledger<Name, Value, Failure>,
  names: [Name],
  target: Target<Name, Value, Failure>,
) {
  require outset.is_at_rest(), ledger.forgets_failures(outset.ledger, names, target)
  claim ledger.begins(outset.ledger, [], none) and ledger.is_wanted(outset.lanes, [])
  claim every fact: Fact<Name, Value> { ledger.holds(fact) == outset.ledger.holds(fact) }
  claim every lane in outset.lanes.all {
    lane.is_sound(ledger)
      and lane.is_served(ledger, [], names)
      and not lane.target.has_answer_in(ledger)
      and (lane.held().is_empty() or not lane.target.has_failure_in(ledger))
  } by {
    lane.outlasts_retry(outset.ledger, ledger, names, target)
  }
}

proof fn asks_with_each_argument<Name: Key + Copy + Owned, Value: Equal + Owned, Failure: Copy + Owned>(
  lanes: Lanes<Name, Value, Failure>,
  request: Request<Name, Value>,
) {
  require lanes.asks(request.name, request.arguments)
  claim has_each_argument(lanes, request)

  lanes.may_use_what_it_asks(request.name, request.arguments)
  prove lanes.may_use(request.name, request.arguments)
}

proof fn needs_come_first<Name: Key + Copy + Owned>(
  nodes: Map<Name, Node<Name>>,
  names: [Name],
  at: Int,
) {
  require is_closed(nodes, names), is_in_order(nodes, names), 0 <= at < names.size
  claim every need in nodes[names[at]].needs { names[..at].has(need) }
}
