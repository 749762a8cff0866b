// Keeps each question that has been asked, and what has come of it, for as long as a target could
// use it or a group shows its answer. A question is a name with some arguments.

part ledger_spares, ledger_terms

import ./facts { Arguments, Fact, Request, Stamped }
import ./lanes { InUse, Keeper, Lanes }
import ./target { Target }

internal data Job<Name: Key + Copy + Owned, Value: Equal + Owned, Failure: Copy + Owned> {
  arguments: Arguments<Name, Value>,
  state: JobState<Name, Value, Failure>,
  // The stamp of its answer or failure, which is greater for one that came later.
  stamp: Int = 0,
}

internal type JobState<Name: Key + Copy + Owned, Value: Equal + Owned, Failure: Owned> =
  | running(Int)
  | answered(Fact<Name, Value>)
  | failed(Failure)

// A reason to check whether some of a value's jobs are still needed.
internal data Doubt<Name: Key + Copy + Owned, Value: Equal + Owned> {
  name: Name,
  reason: Reason<Name, Value>,
}

internal type Reason<Name: Key + Copy + Owned, Value: Equal + Owned> =
  // A target has learned this value for one of the needs.
  | learned(Name, Stamped<Value>)
  // A group has stopped showing the answer with this stamp.
  | replaced(Int)
  // A target has stopped needing the value, since its groups are paused.
  | idle

type Entry<Name: Key + Copy + Owned, Value: Equal + Owned, Failure: Copy + Owned> {
  job: Job<Name, Value, Failure>,
  keeper: Keeper = Keeper {},
  // The number of the last sweep that looked for its keeper.
  sweep: Int = 0,
}

internal type Ledger<Name: Key + Copy + Owned, Value: Equal + Owned, Failure: Copy + Owned> {
  // Values can't be hashed, so the questions for one name are searched in turn.
  entries: Map<Name, List<Entry<Name, Value, Failure>>>,
  internal readonly next_id: Int,
  // A request's id wouldn't do as its reply's stamp, since it may be answered twice.
  next_reply_stamp: Int,
  next_sweep: Int,
  // The values that have had enough jobs for the limit on spares to matter, each with how many have
  // been searched while it waits to be trimmed.
  watched: Map<Name, Int>,
}
  // No question is there twice.
  claim every _, entries in @entries { are_distinct(entries) }
  claim every name, entries in @entries {
    every entry in entries { entry.job.is_for(name) }
  }
  claim @next_reply_stamp > 0 and @next_sweep > 0
  claim every _, entries in @entries { are_before(entries, @next_reply_stamp, @next_sweep) }

internal fn Ledger.new() -> Ledger<Name, Value, Failure> {
  claim result.is_new()

  Ledger { entries: Map(), next_id: 1, next_reply_stamp: 1, next_sweep: 1, watched: Map() }
}

internal fn Ledger.find(
  self,
  name: Name,
  arguments: Arguments<Name, Value>,
) -> read Job<Name, Value, Failure>? {
  claim identical(result, @job(name, arguments))
  claim if result is some(job) { job.arguments == arguments and job.is_for(name) }
  claim if result is some(job) and job.state is :answered(fact) { @holds(fact) }

  entries = try @entries.get(name)
  proof finds_each(entries)
  entries[try position_of(entries, arguments)].job
}

fn position_of<Name: Key + Copy + Owned, Value: Equal + Owned, Failure: Copy + Owned>(
  entries: [Entry<Name, Value, Failure>],
  arguments: Arguments<Name, Value>,
) -> Int? {
  // The newest question is the likeliest, and a large value is slow to compare.
  entries.find_last_where(entry => entry.job.arguments == arguments)
}

// Returns a request for each of these values' questions that hasn't been asked already.
internal fn Ledger.ask_all(
  edit self,
  asked: [(Size, Name)],
  lanes: Lanes<Name, Value, Failure>,
) -> List<Request<Name, Value>> {
  proved require every entry in asked { entry.0 < lanes.all.size }
  claim @only_starts(old self, lanes, result)
  claim if asked.is_empty() { identical(self, old self) and result.is_empty() }
  claim every entry in asked { @has_question(lanes, entry) }

  var started = List<Request<Name, Value>>()
  for at, (number, name) in asked {
    invariant @only_starts(old self, lanes, started)
    invariant every done in 0..at { @has_question(lanes, asked[done]) }

    arguments = lanes.all[number].target.questions.get(name) else continue
    spec before = self
    spec earlier = started
    if @ask(name, arguments) is some(request) {
      spec made = request
      started.push(request)
      prove lanes.all[number].target.asks(name, arguments)
      proof @starts_one_more(before, old self, lanes, earlier, started, made)
    }
  }

  started
}

// Returns a request for this question, unless it has been asked already.
fn Ledger.ask(edit self, name: Name, arguments: Arguments<Name, Value>) -> Request<Name, Value>? {
  claim (result is none) == (old self).has(name, arguments)
    and @next_reply_stamp == old @next_reply_stamp
  claim if result is some(request) {
    request.name == name
      and identical(request.arguments, arguments)
      and request.id == old @next_id
      and @next_id == request.id + 1
      and @puts(old self, name, Job { arguments, state: :running(request.id) })
  } else {
    @next_id == old @next_id and @has_same_jobs(old self)
  }

  edit entries = @entries.get_or_insert(name, [])
  if position_of(entries, arguments) is not none { return none }
  id = take_next(edit @next_id)
  spec before = entries
  entries.push(Entry { job: Job { arguments, state: :running(id) } })
  proof pushing_puts(before, entries)
  watch_if_large(edit @watched, name, entries.size)
  Request.new(id, name, arguments)
}

// This would overflow at the 2^63rd call, which is centuries away at any speed.
internal fn take_next(edit counter: Int) -> Int {
  counter += 1
  counter - 1
}

// Takes the first answer to a question that may be wanted, even from a request that was canceled or
// had failed. A later request for the same thing is then of no more use. Returns whether it took
// it.
internal fn Ledger.answer(
  edit self,
  request: Request<Name, Value>,
  take value: Frozen<Value>,
  lanes: Lanes<Name, Value, Failure>,
  edit canceled: List<Request<Name, Value>>,
) -> Bool {
  proved require canceled.is_empty()
  claim result == (old self).takes(request, lanes)
  claim if result {
    @ends(old self, request, canceled) and @holds_reply(request, (old value).value)
  } else {
    identical(self, old self) and canceled.is_empty()
  }

  if edit @entries.get(request.name) is some(entries)
      and position_of(entries, request.arguments) is some(at) {
    spec before = entries
    edit job = entries[at].job
    if job.state is :answered(_) or (not job.runs(request) and has_odd_argument(request)) {
      return false
    }

    if job.state is :running(id) and id != request.id {
      canceled.push(Request.new(id, request.name, job.arguments))
    }

    job.stamp = take_next(edit @next_reply_stamp)
    job.state = :answered(Fact.of_reply(request, value, job.stamp))
    proof replacing_puts(before, entries, at)
    proof @changes_one_job(old self, request, at)
    prove @is_latest(request.name, request.arguments)
      and @is_answered(request.name, request.arguments)
    prove identical((old self).job(request.name, request.arguments), some(before[at].job))
    return true
  }

  if has_odd_argument(request) or not lanes.could_use(request.name, request.arguments) {
    return false
  }

  edit entries = @entries.get_or_insert(request.name, [])
  spec before = entries
  stamp = take_next(edit @next_reply_stamp)
  fact = Fact.of_reply(request, value, stamp)
  entries.push(Entry { job: Job { arguments: request.arguments, state: :answered(fact), stamp } })
  proof pushing_puts(before, entries)
  watch_if_large(edit @watched, request.name, entries.size)
  prove @changes_only(old self, request) and @is_latest(request.name, request.arguments)
  true
}

// Stamps repeat between graphs, so they aren't enough to say what a late answer is for.
fn has_odd_argument<Name: Key + Copy + Owned, Value: Equal + Owned>(
  request: Request<Name, Value>,
) -> Bool {
  request.arguments.any((_, value) => value.is_odd())
}

internal fn Job.runs(self, request: Request<Name, Value>) -> Bool {
  @state is :running(id) and id == request.id
}

// Only the running request's failure counts, since an earlier one may have failed by being
// canceled. Returns whether this one does.
internal fn Ledger.record_failure(
  edit self,
  request: Request<Name, Value>,
  take failure: Failure,
) -> Bool {
  claim result == (old self).awaits(request)
  claim if result {
    @ends(old self, request, [])
      and identical(@failure(request.name, request.arguments), some(old failure))
  } else {
    identical(self, old self)
  }

  edit entries = @entries.get(request.name) else return false
  at = position_of(entries, request.arguments) else return false
  if not entries[at].job.runs(request) { return false }
  spec before = entries
  entries[at].job.stamp = take_next(edit @next_reply_stamp)
  entries[at].job.state = :failed(failure)
  proof replacing_puts(before, entries, at)
  proof @changes_one_job(old self, request, at)
  true
}

// Forgets these values' failures, if the target could use them. Returns the values that had any.
internal fn Ledger.forget_all_failures(
  edit self,
  names: [Name],
  target: Target<Name, Value, Failure>,
) -> List<Name> {
  claim @forgets_failures(old self, names, target) and @forgets_failures(old self, result, target)

  var forgotten = List<Name>()
  for at, name in names {
    invariant @forgets_failures(old self, names[..at], target)
    invariant @forgets_failures(old self, forgotten, target)

    if @forget_failures(name, target) { forgotten.push(name) }
  }

  forgotten
}

fn Ledger.forget_failures(edit self, name: Name, target: Target<Name, Value, Failure>) -> Bool {
  claim @forgets_failures(old self, [name], target) and if not result { @has_same_jobs(old self) }

  edit entries = @entries.get(name) else return false
  spec before = entries
  size = entries.size
  for at in reverse 0..size {
    invariant at <= entries.size <= size and are_distinct(entries)
    invariant every i in 0..at { identical(entries[i], before[i]) }
    invariant every entry in entries { entry.job.is_for(name) }
    invariant are_before(entries, @next_reply_stamp, @next_sweep)
    invariant every i in at..entries.size { not entries[i].job.is_failure_for(name, target) }
    invariant every arguments: Arguments<Name, Value> {
      identical(job_in(entries, arguments), job_in(before, arguments))
        or (job_in(entries, arguments) is none
          and entries.size < size
          and job_in(before, arguments) is some(job)
          and job.is_failure_for(name, target))
    }

    job = entries[at].job
    if job.state is :failed(_) and target.could_use(name, job.arguments) {
      remove(edit entries, at)
    }
  }

  proof finds_each(entries)
  prove every arguments: Arguments<Name, Value> {
    if job_in(entries, arguments) is some(job) { not job.is_failure_for(name, target) }
  }

  prove every arguments: Arguments<Name, Value> {
    if job_in(before, arguments) is some(job) {
      target.may_use(name, job.arguments) == target.may_use(name, arguments)
    }
  } by {
    if job_in(before, arguments) is some(job) {
      target.goes_by_equality(name, job.arguments, arguments)
    }
  }

  entries.size < size
}

// Drops each job that's in doubt and that nothing keeps, and cancels its request if that's running.
// A job may be doubted for each of its arguments, and finding its keeper may compare them all, so
// that's only done once.
internal fn Ledger.sweep_all(
  edit self,
  doubts: [Doubt<Name, Value>],
  lanes: Lanes<Name, Value, Failure>,
  edit canceled: List<Request<Name, Value>>,
) {
  proved require @is_wanted(lanes, doubts)
  claim @only_drops(old self, lanes, canceled, old canceled) and @is_wanted(lanes, [])
  claim if doubts.is_empty() {
    identical(self, old self) and identical(canceled, old canceled)
  }

  if doubts.is_empty() { return }
  number = take_next(edit @next_sweep)
  for at, doubt in doubts {
    // No lane moves during a sweep, so a job that it has marked is still needed.
    invariant number < @next_sweep and @has_found_keepers(number, lanes)
    invariant every name: Name {
      every arguments: Arguments<Name, Value> {
        if @is_open(name, arguments) and not lanes.may_use(name, arguments) {
          any later in at..doubts.size {
            doubts[later].name == name and doubts[later].is_against(arguments)
          }
        }
      }
    }

    spec before = self
    spec earlier = canceled
    @sweep(number, doubt, lanes, edit canceled)
    proof @drops_more(before, old self, lanes, old canceled, earlier, canceled)
  }
}

fn Ledger.sweep(
  edit self,
  number: Int,
  doubt: Doubt<Name, Value>,
  lanes: Lanes<Name, Value, Failure>,
  edit canceled: List<Request<Name, Value>>,
) {
  proved require number < @next_sweep and @has_found_keepers(number, lanes)
  claim number < @next_sweep and @has_found_keepers(number, lanes)
  claim @only_drops(old self, lanes, canceled, old canceled)
  claim every arguments: Arguments<Name, Value> {
    if @job(doubt.name, arguments) is some(job)
        and job.state is not :answered(_)
        and doubt.is_against(arguments) {
      lanes.may_use(doubt.name, arguments)
    }
  }

  edit entries = @entries.get(doubt.name) else return
  spec before = entries
  for at in reverse 0..entries.size {
    invariant are_before(entries, @next_reply_stamp, @next_sweep)
    invariant every entry in entries { entry.is_kept_if_swept(doubt.name, number, lanes) }
    invariant every i in at..entries.size {
      job = entries[i].job
      job.state is :answered(_)
        or not doubt.is_against(job.arguments)
        or lanes.may_use(doubt.name, job.arguments)
    }

    invariant every arguments: Arguments<Name, Value> {
      identical(job_in(entries, arguments), job_in(before, arguments))
        or (job_in(entries, arguments) is none
          and job_in(before, arguments) is some(job)
          and not lanes.keeps(doubt.name, job)
          and if job.state is :running(id) { lists(canceled, doubt.name, arguments, id) })
    }

    invariant goes_on_from(canceled, old canceled)
    invariant every i in (old canceled).size..canceled.size {
      canceled[i].name == doubt.name
        and job_in(entries, canceled[i].arguments) is none
        and job_in(before, canceled[i].arguments) is some(job)
        and job.runs(canceled[i])
    }

    job = entries[at].job
    if entries[at].sweep == number or not entries[at].is_doubted(doubt.reason) { continue }
    if lanes.find_keeper(doubt.name, job, entries[at].keeper) is some(keeper) {
      spec unmarked = entries
      entries[at].keeper = keeper
      entries[at].sweep = number
      proof replacing_puts(unmarked, entries, at)
      continue
    }

    if job.state is :running(id) { canceled.push(Request.new(id, doubt.name, job.arguments)) }
    remove(edit entries, at)
  }

  prove every arguments: Arguments<Name, Value> {
    if job_in(entries, arguments) is some(job)
        and job.state is not :answered(_)
        and doubt.is_against(arguments) {
      lanes.may_use(doubt.name, arguments)
    }
  } by {
    if job_in(entries, arguments) is some(job) {
      prove doubt.is_against(job.arguments)
      lanes.goes_by_equality(doubt.name, job.arguments, arguments)
    }
  }
}

// The last entry takes its place.
fn remove<Name: Key + Copy + Owned, Value: Equal + Owned, Failure: Copy + Owned>(
  edit entries: List<Entry<Name, Value, Failure>>,
  at: Int,
) {
  proved require 0 <= at < entries.size and are_distinct(entries)
  claim entries.size == (old entries).size - 1 and are_distinct(entries)
  claim every i, entry in entries {
    identical(entry, (old entries)[if i == at { entries.size } else { i }])
  }

  claim every arguments: Arguments<Name, Value> {
    if (old entries)[at].job.arguments == arguments {
      job_in(entries, arguments) is none
        and identical(job_in(old entries, arguments), some((old entries)[at].job))
    } else {
      identical(job_in(entries, arguments), job_in(old entries, arguments))
    }
  }

  _ = entries.swap_remove(at)
  proof finds_each(old entries)
  proof finds_each(entries)
}

// An answer that's on show is safe until it's replaced.
fn Entry.is_doubted(self, reason: Reason<Name, Value>) -> Bool {
  is_shown = @keeper.is_showing and @job.state is :answered(_)
  match reason {
    :learned(need, value) =>
      not is_shown and @job.arguments.get(need) is some(ours) and ours != value
    :replaced(stamp) => @job.state is :answered(fact) and fact.value.stamp == stamp
    :idle => not is_shown
  }
}
