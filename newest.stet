// Works toward the values for the newest inputs, and decides which requests that takes. Readers
// don't see this state, since it's often incomplete.
//
// A change has two phases. The first forgets everything that depends on a changed input. In the
// second, values only go from unknown to known. So no request is ever started or canceled on the
// strength of a value that's about to change.

import ./facts { Arguments, Fact, Request }
import ./plan { Node }

// A request that's still of use, and what has come of it.
type Job<Name: Key + Copy + Owned, Value: Equal + Owned, Failure: Copy + Owned> {
  arguments: Arguments<Name, Value>,
  state: JobState<Name, Value, Failure>,
}

type JobState<Name: Key + Copy + Owned, Value: Equal + Owned, Failure: Owned> =
  | running(Int)
  | answered(Fact<Name, Value>)
  | failed(Failure)

// Whether a request asks this job's question. The id alone doesn't say, since the request may be
// from a graph that this one replaced. But it's all there is to go by if the arguments don't equal
// themselves, as when one holds a NaN.
fn Job.is_for(self, request: Request<Name, Value>) -> Bool {
  if @arguments == request.arguments { return true }
  @arguments != @arguments and @state is :running(id) and id == request.id
}

// What one call has done so far. A value that was replaced is in both `forgotten` and `learned`.
internal data Changes<Name: Key + Copy + Owned, Value: Equal + Owned> {
  started: List<Request<Name, Value>> = [],
  canceled: List<Request<Name, Value>> = [],
  forgotten: List<Name> = [],
  learned: List<Name> = [],
  failed_or_retried: List<Name> = [],
  // Unknown values whose needs are all known. Each call ends with `advance`, which deals with them.
  ready: Deque<Name> = Deque(),
}

internal type Newest<Name: Key + Copy + Owned, Value: Equal + Owned, Failure: Copy + Owned> {
  internal readonly nodes: Map<Name, Node<Name>>,
  // The values that are known for the newest inputs.
  internal readonly facts: Map<Name, Fact<Name, Value>>,
  // A job is kept while one of its arguments is unknown, because that may come out the same again.
  jobs: Map<Name, Job<Name, Value, Failure>>,
  // How many of each value's needs are unknown.
  unknown_needs: Map<Name, Int>,
  next_id: Int,
}

// Starts with no input set.
internal fn Newest.new(
  take nodes: Map<Name, Node<Name>>,
  edit changes: Changes<Name, Value>,
) -> Newest<Name, Value, Failure> {
  unknown_needs = Map.of_pairs(nodes.map((name, node) => (name, node.needs.size)))
  for name, node in nodes {
    if not node.is_input and node.needs.is_empty() { changes.ready.push_back(name) }
  }

  Newest { nodes, facts: Map(), jobs: Map(), unknown_needs, next_id: 1 }
}

internal fn Newest.set(
  edit self,
  inputs: Map<Name, Frozen<Value>>,
  edit changes: Changes<Name, Value>,
) {
  for name, value in inputs {
    if @facts.get(name) is some(fact) and fact.value != value { @forget(name, edit changes) }
  }

  for name, value in inputs {
    if not @facts.has(name) { @learn(Fact.of_input(name, value), edit changes) }
  }
}

// Takes the first answer for the arguments that are wanted, even from a request that was canceled
// or had failed. A later request for the same thing is then of no more use.
internal fn Newest.answer(
  edit self,
  request: Request<Name, Value>,
  take value: Frozen<Value>,
  edit changes: Changes<Name, Value>,
) {
  edit job = @jobs.get(request.name) else return
  if job.state is :answered(_) or not job.is_for(request) { return }
  if job.state is :running(id) and id != request.id {
    changes.canceled.push(Request.new(id, request.name, job.arguments))
  }

  job.state = :answered(Fact.of_reply(request, value))
  if @unknown_needs[request.name] == 0 { changes.ready.push_back(request.name) }
}

// Only the running request's failure counts, since an earlier one may have failed by being
// canceled.
internal fn Newest.record_failure(
  edit self,
  request: Request<Name, Value>,
  take failure: Failure,
  edit changes: Changes<Name, Value>,
) {
  edit job = @jobs.get(request.name) else return
  if job.state is :running(id) and id == request.id and job.is_for(request) {
    job.state = :failed(failure)
    changes.failed_or_retried.push(request.name)
  }
}

// Forgets the failures among these values, so that each is requested when its needs are known.
internal fn Newest.retry(edit self, names: [Name], edit changes: Changes<Name, Value>) {
  for name in names {
    if @jobs.get(name) is some(job) and job.state is :failed(_) {
      @jobs.swap_remove(name)
      changes.failed_or_retried.push(name)
      if @unknown_needs[name] == 0 { changes.ready.push_back(name) }
    }
  }
}

// Why this value can't be had for the newest inputs. While one of its needs is unknown, a failure
// may be about some other request, so it doesn't count.
internal fn Newest.failure(self, name: Name) -> Failure? {
  job = try @jobs.get(name)
  if job.state is :failed(failure) and @unknown_needs[name] == 0 { failure } else { none }
}

// Forgets a known value, and all that depend on it. Their jobs stay.
fn Newest.forget(edit self, first: Name, edit changes: Changes<Name, Value>) {
  @facts.swap_remove(first)
  var lost: List<Name> = [first]
  while lost.pop() is some(name) {
    for user in @nodes[name].users {
      @unknown_needs[user] += 1
      if @facts.swap_remove(user) is not none { lost.push(user) }
    }

    changes.forgotten.push(name)
  }
}

// Records a value that was unknown, and ends the jobs that were made for a different one.
fn Newest.learn(edit self, fact: Fact<Name, Value>, edit changes: Changes<Name, Value>) {
  name = fact.name
  for user in @nodes[name].users {
    if @jobs.get(user) is some(job) and job.arguments[name] != fact.value {
      if job.state is :running(id) { changes.canceled.push(Request.new(id, user, job.arguments)) }

      @jobs.swap_remove(user)
    }

    @unknown_needs[user] -= 1
    if @unknown_needs[user] == 0 { changes.ready.push_back(user) }
  }

  @facts[name] = fact
  changes.learned.push(name)
}

// Takes each ready value as far as it can go without waiting, along with those that this makes
// ready. `recall` returns an answer that's already in hand for a value with these arguments.
internal fn Newest.advance(
  edit self,
  edit changes: Changes<Name, Value>,
  recall: fn(Name, Arguments<Name, Value>) -> Fact<Name, Value>?,
) {
  while changes.ready.pop_front() is some(name) {
    if not @jobs.has(name) {
      arguments = @arguments_of(name)
      if recall(name, arguments) is some(fact) {
        @jobs[name] = Job { arguments, state: :answered(fact) }
      } else {
        @jobs[name] = Job { arguments, state: :running(@next_id) }
        changes.started.push(Request.new(@next_id, name, arguments))
        @next_id += 1
      }
    }

    if @jobs[name].state is :answered(fact) { @learn(fact, edit changes) }
  }
}

fn Newest.arguments_of(self, name: Name) -> Arguments<Name, Value> {
  var known = Map<Name, Frozen<Value>>()
  for need in @nodes[name].needs { known[need] = @facts[need].value }
  Frozen.of(known)
}
