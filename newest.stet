// Works toward the values for the newest inputs, and decides which requests that takes. Readers
// don't see this state, since it's often incomplete.
//
// A change has two phases. The first forgets everything that depends on a changed input. In the
// second, values only go from unknown to known. So no request is ever started or canceled on the
// strength of a value that's about to change.

part newest_terms

import ./facts {
  Arguments, Fact, Request, agrees, is_consistent, is_for_needs, is_part_of, is_superseded,
}
import ./plan { Node, is_closed, is_wired }
import ./visible { Visible }

// A request that's still of use, and what has come of it.
type Job<Name: Key + Copy + Owned, Value: Equal + Owned, Failure: Copy + Owned> {
  arguments: Arguments<Name, Value>,
  state: JobState<Name, Value, Failure>,
}

type JobState<Name: Key + Copy + Owned, Value: Equal + Owned, Failure: Owned> =
  | running(Int)
  | answered(Fact<Name, Value>)
  | failed(Failure)

// Whether a request asks this job's question. The id alone doesn't say, since the request may be
// from a graph that this one replaced. But it has to stand in for any argument that doesn't equal
// itself, as when one holds a NaN.
fn Job.is_for(self, request: Request<Name, Value>) -> Bool {
  if @arguments == request.arguments { return true }
  @arguments != @arguments
    and @state is :running(id)
    and id == request.id
    and @arguments.size == request.arguments.size
    and @arguments.all((need, ours) => {
      request.arguments.get(need) is some(theirs)
        and (ours == theirs or (ours != ours and theirs != theirs))
    })
}

// What one call has done so far. A value that was replaced is in both `forgotten` and `learned`.
internal data Changes<Name: Key + Copy + Owned, Value: Equal + Owned> {
  started: List<Request<Name, Value>> = [],
  canceled: List<Request<Name, Value>> = [],
  forgotten: List<Name> = [],
  learned: List<Name> = [],
  failed_or_retried: List<Name> = [],
  // Unknown values whose needs are all known. Each call ends with `advance`, which deals with them.
  ready: Deque<Name> = Deque(),
}

internal type Newest<Name: Key + Copy + Owned, Value: Equal + Owned, Failure: Copy + Owned> {
  internal readonly nodes: Map<Name, Node<Name>>,
  // The values that are known for the newest inputs.
  internal readonly facts: Map<Name, Fact<Name, Value>>,
  // A job is kept while one of its arguments is unknown, because that may come out the same again.
  jobs: Map<Name, Job<Name, Value, Failure>>,
  // Late answers that came when no job asked their question, while one of their arguments was
  // unknown. Like a job, each is kept until it's superseded.
  spares: Map<Name, List<Fact<Name, Value>>>,
  // For each value, those of its needs that aren't in `facts`.
  unknown_needs: Map<Name, Set<Name>>,
  next_id: Int,
}
  claim is_wired(@nodes)
  claim is_consistent(@facts)
  claim every name, fact in @facts {
    @nodes.has(name) and is_for_needs(fact.arguments, @nodes[name].needs)
  }
  claim lists_unknown_needs(@nodes, @facts, @unknown_needs)
  claim every name, job in @jobs {
    @nodes.has(name)
      and not @nodes[name].is_input
      and is_for_needs(job.arguments, @nodes[name].needs)
  }
  // A job ends as soon as it's superseded.
  claim every _, job in @jobs { not is_superseded(job.arguments, @facts) }
  claim every name, job in @jobs {
    if job.state is :answered(fact) {
      fact.name == name
        and fact.arguments == job.arguments
        and if @facts.has(name) { identical(@facts[name], fact) }
    } else {
      not @facts.has(name)
    }
  }
  claim are_filed(@nodes, @spares)

// Starts with no input set.
internal fn Newest.new(
  take nodes: Map<Name, Node<Name>>,
  edit changes: Changes<Name, Value>,
) -> Newest<Name, Value, Failure> {
  proved require is_wired(nodes) and changes.is_new()
  claim result.is_under_way(changes) and identical(result.nodes, old nodes)
  claim result.facts.is_empty() and result.is_new()

  var unknown_needs = Map<Name, Set<Name>>()
  for name, node in nodes {
    invariant changes.canceled.is_empty() and is_distinct(changes.ready)
    invariant every each: Name {
      changes.ready.has(each)
        == (nodes.has(each)
          and not _rest.has(each)
          and not nodes[each].is_input
          and nodes[each].needs.is_empty())
    }

    invariant every each, other in nodes {
      _rest.has(each) or (unknown_needs.has(each) and identical(unknown_needs[each], other.needs))
    }

    unknown_needs[name] = node.needs
    if not node.is_input and node.needs.is_empty() { changes.ready.push_back(name) }
  }

  Newest { nodes, facts: Map(), jobs: Map(), spares: Map(), unknown_needs, next_id: 1 }
}

internal fn Newest.set(
  edit self,
  inputs: Map<Name, Frozen<Value>>,
  edit changes: Changes<Name, Value>,
) {
  proved require @is_at_rest() and changes.is_empty()
  proved require every name, _ in inputs { @nodes.has(name) and @nodes[name].is_input }
  claim @is_under_way(changes) and identical(@nodes, old @nodes)
  claim changes.leads(old @facts, @facts) and @keeps_failures(old self, [])
  claim @keeps_jobs(old self, changes.canceled) and @has_no_new_job(old self)
  claim (old self).is_running_all(changes.canceled) and @holds_no_more(old self)
  claim every name, value in inputs { @facts.has(name) and @facts[name].value == value }
  claim @has_same_inputs_apart_from(old self, inputs)
  claim if every name, _ in inputs { not (old @facts).has(name) } { is_part_of(old @facts, @facts) }

  for name, value in inputs {
    invariant @is_at_rest() and changes.is_new() and identical(@nodes, old @nodes)
    invariant changes.leads(old @facts, @facts) and changes.learned.is_empty()
    invariant is_part_of(@facts, old @facts)
    invariant every each, wanted in inputs {
      _rest.has(each) or not @facts.has(each) or @facts[each].value == wanted
    }

    invariant @has_same_inputs_apart_from(old self, inputs)
    invariant if every each, _ in inputs { not (old @facts).has(each) } {
      is_part_of(old @facts, @facts)
    }

    if @facts.get(name) is some(fact) and fact.value != value { @forget(name, edit changes) }
  }

  for name, value in inputs {
    invariant @is_under_way(changes) and identical(@nodes, old @nodes)
    invariant changes.leads(old @facts, @facts)
    invariant @keeps_jobs(old self, changes.canceled) and @has_no_new_job(old self)
    invariant (old self).is_running_all(changes.canceled) and @holds_no_more(old self)
    invariant every each, wanted in inputs {
      if @facts.has(each) { @facts[each].value == wanted } else { _rest.has(each) }
    }

    invariant @has_same_inputs_apart_from(old self, inputs)
    invariant if every each, _ in inputs { not (old @facts).has(each) } {
      is_part_of(old @facts, @facts)
    }

    if not @facts.has(name) { @learn(Fact.of_input(name, value), edit changes) }
  }
}

// Takes the first answer for arguments that may be wanted, even from a request that was canceled or
// had failed. A later request for the same thing is then of no more use.
internal fn Newest.answer(
  edit self,
  request: Request<Name, Value>,
  take value: Frozen<Value>,
  visible: Visible<Name, Value>,
  edit changes: Changes<Name, Value>,
) {
  proved require @is_at_rest() and changes.is_new() and visible.indexes(@nodes)
  claim @is_under_way(changes) and identical(@nodes, old @nodes) and identical(@facts, old @facts)
  claim if is_superseded(request.arguments, @facts) {
    identical(self, old self) and identical(changes, old changes)
  }

  claim @is_told_by(old self, [], changes.canceled, request)
  claim @keeps_other_jobs(old self, request.name) and @keeps_failures(old self, [])
  claim @keeps_answers(old self)
  claim every fact: Fact<Name, Value> {
    if @holds(fact) {
      (old self).holds(fact) or fact.is_reply(request, (old value).value)
    }
  }

  claim if (old self).awaits(request) {
    @has_answer(request, (old value).value)
      and identical(@spares, old @spares)
      and identical(@jobs[request.name].arguments, (old @jobs)[request.name].arguments)
      and changes.ready.is_empty() != @knows_needs(request.name)
  } else if (old self).could_use(request, visible) {
    @holds_reply(request, (old value).value) and identical(changes, old changes)
  } else {
    identical(self, old self) and identical(changes, old changes)
  }

  proof if @nodes.has(request.name) { @tracks_needs(request.name) }
  if edit @jobs.get(request.name) is some(job) and job.is_for(request) {
    if job.state is :answered(_) { return }
    if job.state is :running(id) and id != request.id {
      changes.canceled.push(Request.new(id, request.name, job.arguments))
    }

    job.state = :answered(Fact.of_reply(request, value))
    if @unknown_needs[request.name].is_empty() { changes.ready.push_back(request.name) }
  } else if @may_ask(request) and @recall(request.name, request.arguments, visible) is none {
    @spares.get_or_insert(request.name, []).push(Fact.of_reply(request, value))
  }
}

// Whether an unknown value may come to ask this question. The request may be from another plan.
fn Newest.may_ask(self, request: Request<Name, Value>) -> Bool {
  claim result == @may_need(request)

  node = @nodes.get(request.name) else return false
  not node.is_input
    and not @facts.has(request.name)
    and request.arguments.all((need, value) => {
      node.needs.has(need) and not (@facts.get(need) is some(fact) and fact.value != value)
    })
    and node.needs.all(need => request.has(need))
}

// Returns an answer for these arguments that's spare, or that some group shows.
fn Newest.recall(
  self,
  name: Name,
  arguments: Arguments<Name, Value>,
  visible: Visible<Name, Value>,
) -> Fact<Name, Value>? {
  proved require @nodes.has(name) and visible.indexes(@nodes)
  claim if result is some(fact) { fact.name == name and fact.arguments == arguments }
  claim if result is some(fact) { @has_spare(name, fact) or visible.shows(fact) }
  claim (result is not none)
    == (@has_spare_for(name, arguments) or visible.shows_answer(name, arguments))

  if @spares.get(name) is some(spares) {
    for spare in spares {
      if spare.arguments == arguments { return spare }
    }
  }

  visible.recall(name, arguments)
}

// Only the running request's failure counts, since an earlier one may have failed by being
// canceled.
internal fn Newest.record_failure(
  edit self,
  request: Request<Name, Value>,
  take failure: Failure,
  edit changes: Changes<Name, Value>,
) {
  proved require @is_at_rest() and changes.is_new()
  claim @is_under_way(changes) and identical(@nodes, old @nodes) and identical(@facts, old @facts)
  claim if is_superseded(request.arguments, @facts) {
    identical(self, old self) and identical(changes, old changes)
  }

  claim @is_told_by(old self, [], changes.canceled, request)
  claim @keeps_other_jobs(old self, request.name) and changes.is_new()
  claim @keeps_failures(old self, changes.failed_or_retried)
  claim if (old self).awaits(request) and (old self).running_id(request.name) == request.id {
    identical(@last_failure(request.name), some(old failure))
  } else {
    identical(self, old self) and identical(changes, old changes)
  }

  edit job = @jobs.get(request.name) else return
  if job.state is :running(id) and id == request.id and job.is_for(request) {
    job.state = :failed(failure)
    changes.failed_or_retried.push(request.name)
  }
}

// Forgets the failures among these values, so that each is requested when its needs are known.
internal fn Newest.retry(edit self, names: [Name], edit changes: Changes<Name, Value>) {
  proved require @is_at_rest() and changes.is_empty()
  claim @is_under_way(changes) and identical(@nodes, old @nodes) and identical(@facts, old @facts)
  claim @has_no_new_job(old self) and changes.canceled.is_empty()
  claim every name, job in old @jobs { @has_job(name, job) or job.state is :failed(_) }
  claim every name in names { @last_failure(name) is none }
  claim @keeps_failures(old self, changes.failed_or_retried)
  claim every name in changes.failed_or_retried { @nodes.has(name) }

  for at, name in names {
    invariant every each in changes.failed_or_retried { @nodes.has(each) }
    invariant every each, _ in old @jobs { @jobs.has(each) or changes.failed_or_retried.has(each) }
    invariant every each in names[..at] { @last_failure(each) is none }
    invariant every each, job in old @jobs { @has_job(each, job) or job.state is :failed(_) }
    invariant @is_under_way(changes) and changes.canceled.is_empty()
    invariant every each: Name {
      if changes.ready.has(each) { not @jobs.has(each) }
    }

    invariant every each, job in @jobs {
      (old @jobs).has(each) and identical((old @jobs)[each], job)
    }

    if @jobs.get(name) is some(job) and job.state is :failed(_) {
      @jobs.swap_remove(name)
      changes.failed_or_retried.push(name)
      if @unknown_needs[name].is_empty() { changes.ready.push_back(name) }
    }
  }
}

// Why this value can't be had for the newest inputs. While one of its needs is unknown, a failure
// may be about some other request, so it doesn't count.
internal fn Newest.failure(self, name: Name) -> Failure? {
  claim identical(result, if @knows_needs(name) { @last_failure(name) } else { none })

  job = try @jobs.get(name)
  proof @tracks_needs(name)
  if job.state is :failed(failure) and @unknown_needs[name].is_empty() { failure } else { none }
}

// Forgets an input, and all that depends on it. Their jobs stay.
fn Newest.forget(edit self, input: Name, edit changes: Changes<Name, Value>) {
  proved require @is_at_rest() and changes.is_new() and @nodes.has(input) and @nodes[input].is_input
  claim @is_at_rest() and changes.is_new() and identical(@nodes, old @nodes)
  claim is_part_of(@facts, old @facts) and not @facts.has(input)
  claim adds_difference(changes.forgotten, old changes.forgotten, old @facts, @facts)
  claim every name, _ in old @facts {
    if @nodes[name].is_input and name != input { @facts.has(name) }
  }

  var stale: List<Name> = [input]
  while stale.pop() is some(name) {
    invariant changes.is_new() and is_part_of(@facts, old @facts)
    invariant adds_difference(changes.forgotten, old changes.forgotten, old @facts, @facts)
    invariant every each, _ in old @facts {
      if @nodes[each].is_input and each != input { @facts.has(each) }
    }

    invariant stale.has(input) or not @facts.has(input)
    invariant lists_unknown_needs(@nodes, @facts, @unknown_needs)
    invariant every each: Name {
      if stale.has(each) {
        each == input or (@nodes.has(each) and not @unknown_needs[each].is_empty())
      }
    }

    // A value that has lost one of its needs is waiting to be forgotten.
    invariant every each, _ in @facts { stale.has(each) or @unknown_needs[each].is_empty() }
    invariant every each, _ in @nodes { @is_attended_to(each) }

    prove name == input or (@nodes.has(name) and not @unknown_needs[name].is_empty())
    prove name == input or @unknown_needs[name].has(@unknown_needs[name].key_at(0))
    prove name == input or not @nodes[name].is_input
    prove every each, _ in @facts {
      each == name or stale.has(each) or @unknown_needs[each].is_empty()
    }

    if @facts.swap_remove(name) is none { continue }
    spec unknown_before = @unknown_needs
    spec stale_before = stale
    users = @nodes[name].users
    prove every each, node in @nodes { users.has(each) == node.needs.has(name) }
    prove every each in users { @nodes.has(each) }
    for user in users {
      invariant every each, _ in @nodes {
        @unknown_needs.has(each) and every need: Name {
          @unknown_needs[each].has(need)
            == (unknown_before[each].has(need)
              or (need == name and users.has(each) and not _rest.has(each)))
        }
      }

      invariant every each, _ in @nodes {
        @unknown_needs[each].is_empty()
          == (unknown_before[each].is_empty() and (_rest.has(each) or not users.has(each)))
      }

      invariant every each: Name {
        stale.has(each) == (stale_before.has(each) or (users.has(each) and not _rest.has(each)))
      }

      @unknown_needs[user].add(name)
      stale.push(user)
    }

    prove every each, _ in @facts { @nodes.has(each) and each != name }
    prove every each, _ in @facts { stale_before.has(each) or unknown_before[each].is_empty() }
    prove every each, _ in @facts {
      if stale_before.has(each) or users.has(each) { stale.has(each) }
    }

    prove every each, _ in @facts { stale.has(each) or @unknown_needs[each].is_empty() }
    changes.forgotten.push(name)
  }

  prove every each, _ in @facts { @nodes.has(each) and @unknown_needs[each].is_empty() }
  prove every each, _ in @facts {
    every need in @nodes[each].needs { @facts.has(need) }
  }
}

// Records a value that was unknown, and ends the jobs that were made for a different one.
fn Newest.learn(edit self, fact: Fact<Name, Value>, edit changes: Changes<Name, Value>) {
  proved require @nodes.has(fact.name)
    and not @facts.has(fact.name)
    and not changes.ready.has(fact.name)
  proved require is_for_needs(fact.arguments, @nodes[fact.name].needs)
    and agrees(fact.arguments, @facts)
  proved require if @jobs.get(fact.name) is some(job) {
    job.state is :answered(answer) and identical(answer, fact)
  }

  proved require @is_sound(changes)
  proved require every other, _ in @nodes {
    other == fact.name or changes.ready.has(other) or @is_attended_to(other)
  }

  claim @is_under_way(changes) and identical(@nodes, old @nodes)
  claim changes.learned == old changes.learned + [fact.name] and @facts.size == old @facts.size + 1
  claim @keeps_jobs(old self, changes.canceled) and @has_no_new_job(old self)
  claim (old self).adds_running(changes.canceled, old changes.canceled)
  claim every other: Name {
    identical(
      @facts.get(other),
      if other == fact.name { some(fact) } else { (old @facts).get(other) },
    )
  }

  name = fact.name
  users = @nodes[name].users
  for user in users {
    invariant every each, _ in @nodes {
      @unknown_needs.has(each) and every need: Name {
        @unknown_needs[each].has(need)
          == ((old @unknown_needs)[each].has(need) and (need != name or _rest.has(each)))
      }
    }

    invariant every each, job in @jobs {
      (old @jobs).has(each)
        and identical((old @jobs)[each], job)
        and (_rest.has(each) or not job.arguments.has(name) or job.arguments[name] == fact.value)
    }

    invariant every each, job in old @jobs {
      @jobs.has(each)
        or (not _rest.has(each) and job.arguments.has(name) and job.arguments[name] != fact.value)
    }

    invariant every each, _ in @nodes {
      if _rest.has(each) or not users.has(each) {
        identical(@unknown_needs[each], (old @unknown_needs)[each])
      }
    }

    invariant is_distinct(changes.ready)
    invariant every each: Name {
      changes.ready.has(each)
        == ((old changes.ready).has(each)
          or (users.has(each) and not _rest.has(each) and @unknown_needs[each].is_empty()))
    }

    invariant (old self).adds_running(changes.canceled, old changes.canceled)
    invariant every each, job in old @jobs {
      @jobs.has(each) or job.state is not :running(_) or (old self).lists(changes.canceled, each)
    }

    // Whatever is canceled here was asked for some other value of `name`.
    invariant every request in changes.canceled {
      (old self).has_no_use_for(request)
        or (request.arguments.has(name) and request.arguments[name] != fact.value)
    }

    if @jobs.get(user) is some(job) and job.arguments[name] != fact.value {
      if job.state is :running(id) { changes.canceled.push(Request.new(id, user, job.arguments)) }
      @jobs.swap_remove(user)
    }

    @unknown_needs[user].swap_remove(name)
    if @unknown_needs[user].is_empty() { changes.ready.push_back(user) }
  }

  @facts[name] = fact
  changes.learned.push(name)
  prove every each in users { not (old @unknown_needs)[each].is_empty() }
  prove every each in users {
    not (old @facts).has(each) and not (old changes.ready).has(each) and each != name
  }

  prove every request in changes.canceled { @has_no_use_for(request) }
  prove @is_sound(changes)
}

// Takes each ready value as far as it can go without waiting, along with those that this makes
// ready.
internal fn Newest.advance(
  edit self,
  visible: Visible<Name, Value>,
  edit changes: Changes<Name, Value>,
) {
  proved require @is_under_way(changes) and changes.started.is_empty() and visible.indexes(@nodes)
  claim @keeps_jobs(old self, changes.canceled) and @has_started(old self, changes.started)
  claim (old self).adds_running(changes.canceled, old changes.canceled)
  claim every request in changes.started {
    not visible.shows_answer(request.name, request.arguments)
      and not @has_spare_for(request.name, request.arguments)
  }

  claim @is_at_rest() and identical(@nodes, old @nodes) and is_part_of(old @facts, @facts)
  claim adds_difference(changes.learned, old changes.learned, @facts, old @facts)
  claim @has_same_inputs(old self) and @only_reuses(old self, visible)
  claim every request in changes.canceled { @has_no_use_for(request) }
  claim if (old changes.ready).is_empty() {
    identical(self, old self) and identical(changes, old changes)
  }

  while not changes.ready.is_empty() {
    // A pass takes one value off the queue, and only adds to it by learning that value.
    decreases (@nodes.size - @facts.size, changes.ready.size)
    invariant @is_under_way(changes)
      and identical(@nodes, old @nodes)
      and is_part_of(old @facts, @facts)
    invariant adds_difference(changes.learned, old changes.learned, @facts, old @facts)
    invariant @has_same_inputs(old self) and @only_reuses(old self, visible)
    invariant @keeps_jobs(old self, changes.canceled) and @has_started(old self, changes.started)
    invariant (old self).adds_running(changes.canceled, old changes.canceled)
    invariant every request in changes.started {
      not visible.shows_answer(request.name, request.arguments)
        and not @has_spare_for(request.name, request.arguments)
    }

    invariant if (old changes.ready).is_empty() {
      identical(self, old self) and identical(changes, old changes)
    }

    proof pigeonhole(@facts.keys(), each => each, @nodes.keys())
    spec queued = changes.ready
    name = changes.ready.remove(0)
    prove name == queued[0] and changes.ready.size == queued.size - 1
    prove every at in 0..changes.ready.size { changes.ready[at] == queued[at + 1] }
    prove is_distinct(changes.ready)
    prove @nodes.has(name) and not @facts.has(name) and not changes.ready.has(name)
    prove every need in @nodes[name].needs { @facts.has(need) }
    prove @is_sound(changes)
    prove every other, _ in @nodes {
      other == name or changes.ready.has(other) or @is_attended_to(other)
    }

    if not @jobs.has(name) { @add_job(name, visible, edit changes) }
    prove @is_sound(changes)
    prove every other, _ in @nodes {
      other == name or changes.ready.has(other) or @is_attended_to(other)
    }

    prove @keeps_jobs(old self, changes.canceled) and @has_started(old self, changes.started)
    prove @only_reuses(old self, visible)
    if @jobs[name].state is :answered(fact) {
      spec unlearned = self
      spec canceled = changes.canceled
      @learn(fact, edit changes)
      prove is_part_of(unlearned.facts, @facts)
      prove @holds_no_more(unlearned)
      proof learning_keeps_account(
        old self,
        unlearned,
        self,
        changes.started,
        old changes.canceled,
        canceled,
        changes.canceled,
      )
    }
  }
}

// Drops each spare answer that's superseded by one of these values, which were just learned.
internal fn Newest.drop_spares(edit self, learned: [Name]) {
  proved require every name in learned { @facts.has(name) }
  claim identical(self, Newest { ..old self, spares: @spares }) and @keeps_spares(old self)
  claim if learned.is_empty() { identical(self, old self) }

  for name in learned {
    invariant are_filed(@nodes, @spares) and @keeps_spares(old self)
    invariant if learned.is_empty() { identical(self, old self) }

    for user in @nodes[name].users {
      invariant are_filed(@nodes, @spares) and @keeps_spares(old self)

      edit spares = @spares.get(user) else continue
      spec before = spares
      spares.retain(spare => spare.arguments[name] == @facts[name].value)
      prove every spare in spares { is_among(spare, before) }
      prove every spare in before {
        is_among(spare, spares) or is_superseded(spare.arguments, @facts)
      }
    }
  }
}

// Reuses an answer for a ready value, or else requests one.
inline fn Newest.add_job(
  edit self,
  name: Name,
  visible: Visible<Name, Value>,
  edit changes: Changes<Name, Value>,
) {
  proved require @nodes.has(name) and not @nodes[name].is_input and visible.indexes(@nodes)
  proved require not @jobs.has(name) and not @facts.has(name)
  proved require every need in @nodes[name].needs { @facts.has(need) }
  claim @jobs.has(name) and agrees(@jobs[name].arguments, @facts)
  claim @keeps_other_jobs(old self, name) and @only_reuses(old self, visible)

  claim if @jobs[name].state is :answered(_) {
    @next_id == old @next_id and identical(changes.started, old changes.started)
  } else {
    changes.started.last() is some(request)
      and identical(changes.started, old changes.started + [request])
      and request.name == name
      and request.id == old @next_id
      and @next_id == request.id + 1
      and @is_running(request)
      and not visible.shows_answer(name, request.arguments)
      and not @has_spare_for(name, request.arguments)
  }

  arguments = @arguments_of(name)
  if @recall(name, arguments, visible) is some(fact) {
    @jobs[name] = Job { arguments, state: :answered(fact) }
  } else {
    id = take_id(edit @next_id)
    @jobs[name] = Job { arguments, state: :running(id) }
    changes.started.push(Request.new(id, name, arguments))
  }
}

// This would overflow at the 2^63rd request, which is centuries away at any speed.
internal fn take_id(edit next_id: Int) -> Int {
  next_id += 1
  next_id - 1
}

fn Newest.arguments_of(self, name: Name) -> Arguments<Name, Value> {
  proved require @nodes.has(name) and every need in @nodes[name].needs { @facts.has(need) }
  claim is_for_needs(result, @nodes[name].needs) and agrees(result, @facts)

  var known = Map<Name, Frozen<Value>>()
  for need in @nodes[name].needs { known[need] = @facts[need].value }
  Frozen.of(known)
}
