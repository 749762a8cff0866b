// Keeps each question that has been asked, and what has come of it, for as long as a target could
// use it or a group shows its answer. A question is a name with some arguments.

import ./facts { Arguments, Fact, Request, Stamped }
import ./lanes { Keeper, Lanes }
import ./target { Target }

internal data Job<Name: Key + Copy + Owned, Value: Equal + Owned, Failure: Copy + Owned> {
  arguments: Arguments<Name, Value>,
  state: JobState<Name, Value, Failure>,
}

internal type JobState<Name: Key + Copy + Owned, Value: Equal + Owned, Failure: Owned> =
  | running(Int)
  | answered(Fact<Name, Value>)
  | failed(Failure)

// A reason to check whether some of a value's jobs are still needed.
internal data Doubt<Name: Key + Copy + Owned, Value: Equal + Owned> {
  name: Name,
  reason: Reason<Name, Value>,
}

internal type Reason<Name: Key + Copy + Owned, Value: Equal + Owned> =
  // A target has learned this value for one of the needs.
  | learned(Name, Stamped<Value>)
  // A group has stopped showing the answer with this stamp.
  | replaced(Int)

type Entry<Name: Key + Copy + Owned, Value: Equal + Owned, Failure: Copy + Owned> {
  job: Job<Name, Value, Failure>,
  keeper: Keeper = Keeper {},
}

internal type Ledger<Name: Key + Copy + Owned, Value: Equal + Owned, Failure: Copy + Owned> {
  // Values can't be hashed, so the questions for one name are searched in turn.
  entries: Map<Name, List<Entry<Name, Value, Failure>>>,
  internal readonly next_id: Int,
}

internal fn Ledger.new() -> Ledger<Name, Value, Failure> { Ledger { entries: Map(), next_id: 1 } }

internal fn Ledger.find(
  self,
  name: Name,
  arguments: Arguments<Name, Value>,
) -> read Job<Name, Value, Failure>? {
  entries = try @entries.get(name)
  entries[try position_of(entries, arguments)].job
}

fn position_of<Name: Key + Copy + Owned, Value: Equal + Owned, Failure: Copy + Owned>(
  entries: [Entry<Name, Value, Failure>],
  arguments: Arguments<Name, Value>,
) -> Int? {
  entries.find_where(entry => entry.job.arguments == arguments)
}

// Returns a request for this question, unless it has been asked already.
internal fn Ledger.ask(
  edit self,
  name: Name,
  arguments: Arguments<Name, Value>,
) -> Request<Name, Value>? {
  edit entries = @entries.get_or_insert(name, [])
  if position_of(entries, arguments) is not none { return none }
  id = take_id(edit @next_id)
  entries.push(Entry { job: Job { arguments, state: :running(id) } })
  Request.new(id, name, arguments)
}

// This would overflow at the 2^63rd call, which is centuries away at any speed.
internal fn take_id(edit next_id: Int) -> Int {
  next_id += 1
  next_id - 1
}

// Takes the first answer to a question that may be wanted, even from a request that was canceled or
// had failed. A later request for the same thing is then of no more use. Returns whether it took
// it.
internal fn Ledger.answer(
  edit self,
  request: Request<Name, Value>,
  take value: Frozen<Value>,
  lanes: Lanes<Name, Value, Failure>,
  edit canceled: List<Request<Name, Value>>,
) -> Bool {
  answer = JobState<Name, Value, Failure>.answered(Fact.of_reply(request, value))
  if edit @entries.get(request.name) is some(entries)
      and position_of(entries, request.arguments) is some(at) {
    edit job = entries[at].job
    if job.state is :answered(_) or (not job.runs(request) and has_odd_argument(request)) {
      return false
    }

    if job.state is :running(id) and id != request.id {
      canceled.push(Request.new(id, request.name, job.arguments))
    }

    job.state = answer
    return true
  }

  if has_odd_argument(request) or not lanes.could_use(request.name, request.arguments) {
    return false
  }

  job = Job { arguments: request.arguments, state: answer }
  @entries.get_or_insert(request.name, []).push(Entry { job })
  true
}

// Stamps repeat between graphs, so they aren't enough to say what a late answer is for.
fn has_odd_argument<Name: Key + Copy + Owned, Value: Equal + Owned>(
  request: Request<Name, Value>,
) -> Bool {
  request.arguments.any((_, value) => value.is_odd())
}

internal fn Job.runs(self, request: Request<Name, Value>) -> Bool {
  @state is :running(id) and id == request.id
}

// Only the running request's failure counts, since an earlier one may have failed by being
// canceled. Returns whether this one does.
internal fn Ledger.record_failure(
  edit self,
  request: Request<Name, Value>,
  take failure: Failure,
) -> Bool {
  edit entries = @entries.get(request.name) else return false
  at = position_of(entries, request.arguments) else return false
  if not entries[at].job.runs(request) { return false }
  entries[at].job.state = :failed(failure)
  true
}

// Forgets this value's failures, if the target could use them. Returns whether there were any.
internal fn Ledger.forget_failures(
  edit self,
  name: Name,
  target: Target<Name, Value, Failure>,
) -> Bool {
  edit entries = @entries.get(name) else return false
  size = entries.size
  entries.retain(entry => {
    not (entry.job.state is :failed(_) and target.could_use(name, entry.job.arguments))
  })

  entries.size < size
}

// Drops each job that's in doubt and that nothing keeps, and cancels its request if that's running.
internal fn Ledger.sweep(
  edit self,
  doubt: Doubt<Name, Value>,
  lanes: Lanes<Name, Value, Failure>,
  edit canceled: List<Request<Name, Value>>,
) {
  edit entries = @entries.get(doubt.name) else return
  var at = entries.size
  while at > 0 {
    at -= 1
    job = entries[at].job
    if not job.is_doubted(doubt.reason) { continue }
    if lanes.find_keeper(doubt.name, job, entries[at].keeper) is some(keeper) {
      entries[at].keeper = keeper
      continue
    }

    if job.state is :running(id) { canceled.push(Request.new(id, doubt.name, job.arguments)) }
    _ = entries.swap_remove(at)
  }
}

fn Job.is_doubted(self, reason: Reason<Name, Value>) -> Bool {
  match reason {
    :learned(need, value) => @arguments.get(need) is some(ours) and ours != value
    :replaced(stamp) => @state is :answered(fact) and fact.value.stamp == stamp
  }
}
