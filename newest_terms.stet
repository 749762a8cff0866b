// The terms that the claims in newest.stet use, and their lemmas. None of this is compiled.

part of newest

// No value is waiting for a request that nobody has been asked to make.
internal spec fn Newest.is_at_rest(self) -> Bool {
  every name, _ in @nodes { @is_attended_to(name) }
}

// The value is an input, is known, lacks one of its needs, or has a request that's running or
// failed.
spec fn Newest.is_attended_to(self, name: Name) -> Bool {
  @nodes[name].is_input
    or @facts.has(name)
    or not @unknown_needs[name].is_empty()
    or (@jobs.has(name) and @jobs[name].state is not :answered(_))
}

// The request can't be for the newest inputs, or else its answer is already in hand.
internal spec fn Newest.has_no_use_for(self, request: Request<Name, Value>) -> Bool {
  is_superseded(request.arguments, @facts)
    or (@jobs.has(request.name)
      and @jobs[request.name].state is :answered(_)
      and identical(@jobs[request.name].arguments, request.arguments))
}

// The graph is waiting for this request's reply.
internal spec fn Newest.is_running(self, request: Request<Name, Value>) -> Bool {
  @jobs.has(request.name)
    and @jobs[request.name].state is :running(id)
    and id == request.id
    and identical(@jobs[request.name].arguments, request.arguments)
}

internal spec fn Newest.running_id(self, name: Name) -> Int? {
  if @jobs.has(name) and @jobs[name].state is :running(id) { id } else { none }
}

// How this value's request failed, even if it's not yet known to be the one that's needed.
internal spec fn Newest.last_failure(self, name: Name) -> Failure? {
  if @jobs.has(name) and @jobs[name].state is :failed(failure) { failure } else { none }
}

// The value's job has this reply as its answer.
internal spec fn Newest.has_answer(self, request: Request<Name, Value>, value: Value) -> Bool {
  @jobs.has(request.name)
    and @jobs[request.name].state is :answered(fact)
    and fact.is_reply(request, value)
}

// The fact is an answer that's known for the newest inputs, or is in hand.
internal spec fn Newest.holds(self, fact: Fact<Name, Value>) -> Bool {
  name = fact.name
  (@facts.has(name)
      and @nodes.has(name)
      and not @nodes[name].is_input
      and identical(@facts[name], fact))
    or (@jobs.has(name) and @jobs[name].state is :answered(held) and identical(held, fact))
    or @has_spare(name, fact)
}

internal spec fn Newest.holds_no_more(self, before: Newest<Name, Value, Failure>) -> Bool {
  every fact: Fact<Name, Value> {
    if @holds(fact) { before.holds(fact) }
  }
}

// Each answer that it holds was held before, or is on show.
internal spec fn Newest.only_reuses(
  self,
  before: Newest<Name, Value, Failure>,
  visible: Visible<Name, Value>,
) -> Bool {
  every fact: Fact<Name, Value> {
    if @holds(fact) { before.holds(fact) or visible.shows(fact) }
  }
}

// This reply is in hand.
internal spec fn Newest.holds_reply(self, request: Request<Name, Value>, value: Value) -> Bool {
  @has_answer(request, value)
    or (@spares.has(request.name)
      and any spare in @spares[request.name] { spare.is_reply(request, value) })
}

// An answer to this request may yet be needed, and none is in hand or on show.
internal spec fn Newest.could_use(
  self,
  request: Request<Name, Value>,
  visible: Visible<Name, Value>,
) -> Bool {
  @may_need(request)
    and not @has_answer_to(request)
    and not visible.shows_answer(request.name, request.arguments)
}

spec fn Newest.has_answer_to(self, request: Request<Name, Value>) -> Bool {
  @has_spare_for(request.name, request.arguments)
    or (@jobs.has(request.name)
      and @jobs[request.name].state is :answered(_)
      and @jobs[request.name].arguments == request.arguments)
}

internal spec fn Newest.has_spare_for(self, name: Name, arguments: Arguments<Name, Value>) -> Bool {
  @spares.has(name) and any spare in @spares[name] { spare.arguments == arguments }
}

spec fn Newest.has_spare(self, name: Name, spare: Fact<Name, Value>) -> Bool {
  @spares.has(name) and is_among(spare, @spares[name])
}

spec fn is_among<Name: Key + Copy + Owned, Value: Equal + Owned>(
  fact: Fact<Name, Value>,
  facts: [Fact<Name, Value>],
) -> Bool {
  any each in facts { identical(each, fact) }
}

// The request is for a derived value that's unknown, and its arguments may be the newest ones.
spec fn Newest.may_need(self, request: Request<Name, Value>) -> Bool {
  @nodes.has(request.name)
    and not @nodes[request.name].is_input
    and not @facts.has(request.name)
    and is_for_needs(request.arguments, @nodes[request.name].needs)
    and not is_superseded(request.arguments, @facts)
}

// This question has been asked, may still be of use, and has no answer yet.
internal spec fn Newest.awaits(self, request: Request<Name, Value>) -> Bool {
  @jobs.has(request.name)
    and @jobs[request.name].state is not :answered(_)
    and @jobs[request.name].arguments == request.arguments
}

internal spec fn Newest.knows_needs(self, name: Name) -> Bool {
  @nodes.has(name) and every need in @nodes[name].needs { @facts.has(need) }
}

// The request is for a derived value that's unknown, and has the newest values of all its needs.
internal spec fn Newest.lacks_just(self, request: Request<Name, Value>) -> Bool {
  @nodes.has(request.name)
    and not @nodes[request.name].is_input
    and not @facts.has(request.name)
    and is_for_needs(request.arguments, @nodes[request.name].needs)
    and agrees(request.arguments, @facts)
}

// An answer that's in hand stays there until it's superseded.
internal spec fn Newest.keeps_answers(self, before: Newest<Name, Value, Failure>) -> Bool {
  @loses_no_spare(before) and every name, job in before.jobs {
    if job.state is :answered(_) { @has_job(name, job) or is_superseded(job.arguments, @facts) }
  }
}

spec fn Newest.loses_no_spare(self, before: Newest<Name, Value, Failure>) -> Bool {
  every name, answers in before.spares {
    every spare in answers {
      @has_spare(name, spare) or is_superseded(spare.arguments, @facts)
    }
  }
}

// The spare answers are as they were, but for some that are superseded.
internal spec fn Newest.keeps_spares(self, before: Newest<Name, Value, Failure>) -> Bool {
  @loses_no_spare(before) and every name, answers in @spares {
    every spare in answers { before.has_spare(name, spare) }
  }
}

// Apart from these values, nothing has newly failed, and a failure has only gone if it's superseded
// or answered.
internal spec fn Newest.keeps_failures(
  self,
  before: Newest<Name, Value, Failure>,
  apart_from: [Name],
) -> Bool {
  (every name, job in @jobs {
    if job.state is :failed(_) { apart_from.has(name) or before.has_job(name, job) }
  })
    and every name, job in before.jobs {
      if job.state is :failed(_) {
        apart_from.has(name)
          or @has_job(name, job)
          or is_superseded(job.arguments, @facts)
          or (@jobs.has(name)
            and @jobs[name].state is :answered(_)
            and identical(@jobs[name].arguments, job.arguments))
      }
    }
}

// Each of these values is known, failed or neither, just as it was.
internal spec fn Newest.looks_the_same(
  self,
  before: Newest<Name, Value, Failure>,
  names: [Name],
) -> Bool {
  every name in names {
    identical(@facts.get(name), before.facts.get(name))
      and @knows_needs(name) == before.knows_needs(name)
      and if @knows_needs(name) { identical(@last_failure(name), before.last_failure(name)) }
  }
}

// An answer to this question is on the way or in hand.
internal spec fn Newest.expects_answer(self, request: Request<Name, Value>) -> Bool {
  @has_spare_for(request.name, request.arguments)
    or (@jobs.has(request.name)
      and @jobs[request.name].state is not :failed(_)
      and @jobs[request.name].arguments == request.arguments)
}

// A program that makes these starts and cancellations is then running just the requests that the
// graph is waiting for, if it was before.
internal spec fn Newest.is_told_by(
  self,
  before: Newest<Name, Value, Failure>,
  started: [Request<Name, Value>],
  canceled: [Request<Name, Value>],
  ended: Request<Name, Value>?,
) -> Bool {
  @gives_next_ids(before, started)
    and (every request in started { @is_running(request) and agrees(request.arguments, @facts) })
    and (every request in canceled { before.is_running(request) and not @is_running(request) })
    and (every name, job in @jobs {
      if job.state is :running(_) { before.has_job(name, job) or @lists(started, name) }
    })
    and every name, job in before.jobs {
      if job.state is :running(id) {
        @has_job(name, job)
          or before.lists(canceled, name)
          or (ended is some(request) and request.name == name and request.id == id)
      }
    }
}

spec fn Newest.has_job(self, name: Name, job: Job<Name, Value, Failure>) -> Bool {
  @jobs.has(name) and identical(@jobs[name], job)
}

spec fn Newest.gives_next_ids(
  self,
  before: Newest<Name, Value, Failure>,
  started: [Request<Name, Value>],
) -> Bool {
  @next_id == before.next_id + started.size
    and every at, request in started { request.id == before.next_id + at }
}

// Each value but this one has the job that it had.
spec fn Newest.keeps_other_jobs(self, before: Newest<Name, Value, Failure>, name: Name) -> Bool {
  every other: Name {
    other == name or identical(@jobs.get(other), before.jobs.get(other))
  }
}

internal spec fn Newest.is_new(self) -> Bool {
  @jobs.is_empty() and @spares.is_empty() and @next_id == 1
}

// These are the only requests that the graph has made. They're all running, for the newest values.
internal spec fn Newest.has_only_started(self, started: [Request<Name, Value>]) -> Bool {
  @next_id == 1 + started.size
    and (every at, request in started { request.id == 1 + at })
    and (every request in started { @is_running(request) and agrees(request.arguments, @facts) })
    and every name, job in @jobs {
      if job.state is :running(_) { @lists(started, name) }
    }
}

internal spec fn Newest.has_same_inputs(self, before: Newest<Name, Value, Failure>) -> Bool {
  every name, node in @nodes {
    if node.is_input { identical(@facts.get(name), before.facts.get(name)) }
  }
}

internal spec fn Newest.has_same_inputs_apart_from(
  self,
  before: Newest<Name, Value, Failure>,
  changed: Map<Name, Frozen<Value>>,
) -> Bool {
  every name, node in @nodes {
    if node.is_input and not changed.has(name) {
      identical(@facts.get(name), before.facts.get(name))
    }
  }
}

// The list has the request that's running for this value.
spec fn Newest.lists(self, requests: [Request<Name, Value>], name: Name) -> Bool {
  any request in requests { request.name == name and @is_running(request) }
}

// A job is only dropped if it's superseded, and if its request was running, that's canceled.
internal spec fn Newest.keeps_jobs(
  self,
  before: Newest<Name, Value, Failure>,
  canceled: [Request<Name, Value>],
) -> Bool {
  every name, job in before.jobs {
    @has_job(name, job)
      or (is_superseded(job.arguments, @facts)
        and (job.state is not :running(_) or before.lists(canceled, name)))
  }
}

internal spec fn Newest.has_no_new_job(self, before: Newest<Name, Value, Failure>) -> Bool {
  @next_id == before.next_id and every name, job in @jobs { before.has_job(name, job) }
}

// These are all the requests that have begun to run. They're for the newest values, and take the
// next ids.
internal spec fn Newest.has_started(
  self,
  before: Newest<Name, Value, Failure>,
  started: [Request<Name, Value>],
) -> Bool {
  @gives_next_ids(before, started)
    and (every request in started { @is_running(request) and agrees(request.arguments, @facts) })
    and (every request in started {
      not before.jobs.has(request.name)
        or is_superseded(before.jobs[request.name].arguments, @facts)
    })
    and every name, job in @jobs {
      job.state is :answered(_) or before.has_job(name, job) or @lists(started, name)
    }
}

internal spec fn Newest.is_running_all(self, requests: [Request<Name, Value>]) -> Bool {
  every request in requests { @is_running(request) }
}

// The list goes on from the earlier one, with requests that are running.
internal spec fn Newest.adds_running(
  self,
  requests: [Request<Name, Value>],
  earlier: [Request<Name, Value>],
) -> Bool {
  earlier.size <= requests.size
    and (every at, request in earlier { identical(requests[at], request) })
    and every at in earlier.size..requests.size { @is_running(requests[at]) }
}

// What holds between the steps of a call.
internal spec fn Newest.is_under_way(self, changes: Changes<Name, Value>) -> Bool {
  @is_sound(changes)
    and every name, _ in @nodes { changes.ready.has(name) or @is_attended_to(name) }
}

// Each ready value is queued once and really is ready, and no canceled request is of use.
spec fn Newest.is_sound(self, changes: Changes<Name, Value>) -> Bool {
  is_distinct(changes.ready)
    and (every request in changes.canceled { @has_no_use_for(request) })
    and every name: Name {
      if changes.ready.has(name) {
        @nodes.has(name)
          and not @nodes[name].is_input
          and not @facts.has(name)
          and @unknown_needs[name].is_empty()
      }
    }
}

// Nothing has happened that a program or a reader would notice.
internal spec fn Changes.is_empty(self) -> Bool {
  @is_new()
    and @started.is_empty()
    and @forgotten.is_empty()
    and @learned.is_empty()
    and @failed_or_retried.is_empty()
}

// `forgotten` and `learned` say how the first facts became the second, and each lists a name once.
internal spec fn Changes.leads(
  self,
  before: Map<Name, Fact<Name, Value>>,
  after: Map<Name, Fact<Name, Value>>,
) -> Bool {
  every name: Name {
    lost = @forgotten.count_of(name)
    gained = @learned.count_of(name)
    lost <= Int(before.has(name))
      and Int(after.has(name)) == Int(before.has(name)) - lost + gained
      and (lost > 0 or gained > 0 or identical(after.get(name), before.get(name)))
  }
}

// The list has gained each name that's in `more` and not in `fewer`, once.
spec fn adds_difference<Name: Key + Copy + Owned, Value: Equal + Owned>(
  names: [Name],
  before: [Name],
  more: Map<Name, Fact<Name, Value>>,
  fewer: Map<Name, Fact<Name, Value>>,
) -> Bool {
  every name: Name {
    names.count_of(name) == before.count_of(name) + Int(more.has(name) and not fewer.has(name))
  }
}

internal spec fn Changes.is_new(self) -> Bool { @ready.is_empty() and @canceled.is_empty() }

spec fn is_distinct<Name: Key + Copy + Owned>(names: Deque<Name>) -> Bool {
  every i in 0..names.size {
    every j in 0..i { names[i] != names[j] }
  }
}

// Each spare answer is kept under its own name, and has an argument for each of that value's needs.
spec fn are_filed<Name: Key + Copy + Owned, Value: Equal + Owned>(
  nodes: Map<Name, Node<Name>>,
  spares: Map<Name, List<Fact<Name, Value>>>,
) -> Bool {
  every name, answers in spares {
    nodes.has(name) and every spare in answers {
      spare.name == name and is_for_needs(spare.arguments, nodes[name].needs)
    }
  }
}

spec fn lists_unknown_needs<Name: Key + Copy + Owned, Value: Equal + Owned>(
  nodes: Map<Name, Node<Name>>,
  facts: Map<Name, Fact<Name, Value>>,
  unknown_needs: Map<Name, Set<Name>>,
) -> Bool {
  every name, node in nodes {
    unknown_needs.has(name) and every need: Name {
      unknown_needs[name].has(need) == (node.needs.has(need) and not facts.has(need))
    }
  }
}

// Learning a value only drops jobs that were there before `advance`, since those that it has added
// are for values that are known.
proof fn learning_keeps_account<Name: Key + Copy + Owned, Value: Equal + Owned, Failure: Copy + Owned>(
  first: Newest<Name, Value, Failure>,
  before: Newest<Name, Value, Failure>,
  after: Newest<Name, Value, Failure>,
  started: [Request<Name, Value>],
  canceled_first: [Request<Name, Value>],
  canceled_before: [Request<Name, Value>],
  canceled: [Request<Name, Value>],
) {
  require before.keeps_jobs(first, canceled_before), before.has_started(first, started)
  require first.adds_running(canceled_before, canceled_first)
  require is_part_of(before.facts, after.facts)
  require after.keeps_jobs(before, canceled), after.has_no_new_job(before)
  require before.adds_running(canceled, canceled_before)
  require every request in canceled { after.has_no_use_for(request) }
  claim after.keeps_jobs(first, canceled) and after.has_started(first, started)
  claim first.adds_running(canceled, canceled_first)

  prove every request in started { not is_superseded(request.arguments, after.facts) }
  prove every request in started { after.is_running(request) }
  prove every request in started { not after.has_no_use_for(request) }
}

// A request is for the newest values, so it can't repeat one that the new inputs superseded.
internal proof fn Newest.asks_nothing_twice(
  self,
  before: Newest<Name, Value, Failure>,
  changed: Newest<Name, Value, Failure>,
  canceled: [Request<Name, Value>],
  started: [Request<Name, Value>],
) {
  require changed.keeps_jobs(before, canceled), is_part_of(changed.facts, @facts)
  require @has_started(changed, started)
  require every request in started { not before.has_spare_for(request.name, request.arguments) }
  claim every request in started { not before.expects_answer(request) }

  prove every request in started {
    not before.jobs.has(request.name) or is_superseded(before.jobs[request.name].arguments, @facts)
  }
}

proof fn Newest.tracks_needs(self, name: Name) {
  require @nodes.has(name)
  claim @unknown_needs[name].is_empty() == @knows_needs(name)

  unknown = @unknown_needs[name]
  prove unknown.is_empty() or unknown.has(unknown.key_at(0))
}

internal proof fn Newest.awaits_what_it_lacks(self, request: Request<Name, Value>) {
  require @is_at_rest()
  claim if @lacks_just(request) { @awaits(request) and @knows_needs(request.name) }

  if @lacks_just(request) {
    @tracks_needs(request.name)
    prove @jobs.has(request.name) and agrees(@jobs[request.name].arguments, @facts)
  }
}

// Once a value's needs are known, nothing later in the call can supersede its answer.
internal proof fn Newest.uses_answer(
  self,
  answered: Newest<Name, Value, Failure>,
  canceled: [Request<Name, Value>],
  request: Request<Name, Value>,
  value: Value,
) {
  require answered.has_answer(request, value), answered.knows_needs(request.name)
  require @is_at_rest(), identical(@nodes, answered.nodes), is_part_of(answered.facts, @facts)
  require @keeps_jobs(answered, canceled)
  claim @has_answer(request, value)
  claim @facts.has(request.name) and identical(@facts[request.name].value.value, value)

  name = request.name
  prove agrees(answered.jobs[name].arguments, @facts)
  prove @has_job(name, answered.jobs[name])

  @tracks_needs(name)
}

// The requests that needed no input aren't disturbed when the first inputs are set.
internal proof fn Newest.goes_on_starting(
  self,
  unset: Newest<Name, Value, Failure>,
  first: [Request<Name, Value>],
  second: [Request<Name, Value>],
  canceled: [Request<Name, Value>],
) {
  require unset.has_only_started(first), is_part_of(unset.facts, @facts)
  require @is_told_by(unset, second, canceled, none)
  require every request in canceled { is_superseded(request.arguments, @facts) }
  claim canceled.is_empty() and @has_only_started(first + second)

  prove every request in canceled { unset.lists(first, request.name) }
  prove canceled.is_empty() or not is_superseded(canceled[0].arguments, @facts)
}

internal proof fn Newest.attends_to(self, name: Name) {
  require @is_at_rest(), @nodes.has(name)
  claim @nodes[name].is_input
    or @facts.has(name)
    or not @knows_needs(name)
    or @running_id(name) is not none
    or @last_failure(name) is not none

  @tracks_needs(name)
}

internal proof fn Newest.goes_on_keeping_failures(
  self,
  before: Newest<Name, Value, Failure>,
  begun: Newest<Name, Value, Failure>,
  changes: Changes<Name, Value>,
) {
  require begun.keeps_failures(before, changes.failed_or_retried), is_part_of(begun.facts, @facts)
  require @keeps_jobs(begun, changes.canceled), @has_started(begun, changes.started)
  claim @keeps_failures(before, changes.failed_or_retried)
}

// A failure that a reader is told of can't be superseded or answered unless some fact changes.
internal proof fn Newest.fails_the_same(
  self,
  before: Newest<Name, Value, Failure>,
  covers: [Name],
  apart_from: [Name],
) {
  require @is_at_rest(), identical(@nodes, before.nodes), is_closed(@nodes, covers)
  require @keeps_failures(before, apart_from)
  require every name in covers {
    identical(@facts.get(name), before.facts.get(name)) and not apart_from.has(name)
  }

  claim @looks_the_same(before, covers)

  prove every name in covers { @knows_needs(name) == before.knows_needs(name) }
  prove every name in covers {
    if @knows_needs(name) and before.jobs.has(name) {
      not is_superseded(before.jobs[name].arguments, @facts)
    }
  }

  prove every name in covers { @unknown_needs[name].is_empty() == @knows_needs(name) } by {
    @tracks_needs(name)
  }
}

// What a call did before `advance` and what it did there add up to the work that it returns.
internal proof fn Newest.tells_it_all(
  self,
  before: Newest<Name, Value, Failure>,
  begun: Newest<Name, Value, Failure>,
  canceled_first: [Request<Name, Value>],
  started: [Request<Name, Value>],
  canceled: [Request<Name, Value>],
  ended: Request<Name, Value>?,
) {
  require begun.is_told_by(before, [], canceled_first, ended), begun.keeps_answers(before)
  require is_part_of(begun.facts, @facts), begun.adds_running(canceled, canceled_first)
  require @keeps_jobs(begun, canceled), @has_started(begun, started), @keeps_spares(begun)
  require every request in canceled { @has_no_use_for(request) }
  claim @is_told_by(before, started, canceled, ended) and @keeps_answers(before)

  prove every request in canceled { before.is_running(request) }
  prove every request in canceled { not @is_running(request) }
  prove every name, _ in before.jobs {
    if before.lists(canceled_first, name) { before.lists(canceled, name) }
  }
}

internal proof fn Newest.cancels_only_superseded(
  self,
  before: Newest<Name, Value, Failure>,
  changed: Newest<Name, Value, Failure>,
  canceled_first: [Request<Name, Value>],
  canceled: [Request<Name, Value>],
) {
  require changed.keeps_jobs(before, canceled_first), @keeps_jobs(changed, canceled)
  require is_part_of(changed.facts, @facts), before.is_running_all(canceled)
  require every request in canceled { not @is_running(request) }
  claim every request in canceled { is_superseded(request.arguments, @facts) }
}
