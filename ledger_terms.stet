// The terms that the claims in ledger.stet use, and their lemmas. None of this is compiled.

part of ledger

// Other modules' claims see the ledger only as this map from questions to jobs.
internal spec fn Ledger.job(
  self,
  name: Name,
  arguments: Arguments<Name, Value>,
) -> Job<Name, Value, Failure>? {
  opaque

  claim if result is some(job) { job.arguments == arguments }

  if @entries.has(name) { job_in(@entries[name], arguments) } else { none }
}

spec fn job_in<Name: Key + Copy + Owned, Value: Equal + Owned, Failure: Copy + Owned>(
  entries: [Entry<Name, Value, Failure>],
  arguments: Arguments<Name, Value>,
) -> Job<Name, Value, Failure>? {
  opaque

  claim if result is some(job) {
    job.arguments == arguments and any entry in entries { identical(entry.job, job) }
  } else {
    every entry in entries { entry.job.arguments != arguments }
  }

  if entries.find_last_where(entry => entry.job.arguments == arguments) is some(at) {
    entries[at].job
  } else {
    none
  }
}

spec fn are_distinct<Name: Key + Copy + Owned, Value: Equal + Owned, Failure: Copy + Owned>(
  entries: [Entry<Name, Value, Failure>],
) -> Bool {
  every i in 0..entries.size {
    every j in 0..entries.size {
      i == j or entries[i].job.arguments != entries[j].job.arguments
    }
  }
}

spec fn are_before<Name: Key + Copy + Owned, Value: Equal + Owned, Failure: Copy + Owned>(
  entries: [Entry<Name, Value, Failure>],
  next_reply_stamp: Int,
  next_sweep: Int,
) -> Bool {
  every entry in entries {
    entry.job.stamp < next_reply_stamp and entry.sweep < next_sweep
  }
}

// This sweep needn't look again at a job that it has marked.
spec fn Ledger.has_found_keepers(self, number: Int, lanes: Lanes<Name, Value, Failure>) -> Bool {
  every name, entries in @entries {
    every entry in entries { entry.is_kept_if_swept(name, number, lanes) }
  }
}

spec fn Entry.is_kept_if_swept(
  self,
  name: Name,
  number: Int,
  lanes: Lanes<Name, Value, Failure>,
) -> Bool {
  @sweep != number or @job.state is :answered(_) or lanes.may_use(name, @job.arguments)
}

internal spec fn Job.is_for(self, name: Name) -> Bool {
  if @state is :answered(fact) { fact.name == name and fact.arguments == @arguments }
}

internal spec fn Ledger.is_new(self) -> Bool {
  @next_id == 1 and every name: Name {
    every arguments: Arguments<Name, Value> { not @has(name, arguments) }
  }
}

internal spec fn Ledger.has(self, name: Name, arguments: Arguments<Name, Value>) -> Bool {
  @job(name, arguments) is not none
}

internal spec fn Ledger.is_answered(self, name: Name, arguments: Arguments<Name, Value>) -> Bool {
  @job(name, arguments) is some(job) and job.state is :answered(_)
}

internal spec fn Ledger.failure(self, name: Name, arguments: Arguments<Name, Value>) -> Failure? {
  if @job(name, arguments) is some(job) and job.state is :failed(failure) { failure } else { none }
}

internal spec fn Ledger.running_id(self, name: Name, arguments: Arguments<Name, Value>) -> Int? {
  if @job(name, arguments) is some(job) and job.state is :running(id) { id } else { none }
}

// This question's answer or failure is the last that came.
internal spec fn Ledger.is_latest(self, name: Name, arguments: Arguments<Name, Value>) -> Bool {
  @job(name, arguments) is some(job) and job.stamp == @next_reply_stamp - 1
}

// The fact is the answer to its question.
internal spec fn Ledger.holds(self, fact: Fact<Name, Value>) -> Bool {
  @job(fact.name, fact.arguments) is some(job)
    and job.state is :answered(held)
    and identical(held, fact)
}

internal spec fn Ledger.holds_reply(self, request: Request<Name, Value>, value: Value) -> Bool {
  @job(request.name, request.arguments) is some(job)
    and job.state is :answered(fact)
    and fact.is_reply(request, value)
}

// These are the only requests that it has made. They're all running, for some target's questions.
internal spec fn Ledger.has_only_started(
  self,
  lanes: Lanes<Name, Value, Failure>,
  started: [Request<Name, Value>],
) -> Bool {
  @next_id == 1 + started.size
    and (every at, request in started {
      request.id == 1 + at and @awaits(request) and lanes.asks(request.name, request.arguments)
    })
    and every name: Name {
      every arguments: Arguments<Name, Value> {
        if @running_id(name, arguments) is some(id) { lists(started, name, arguments, id) }
      }
    }
}

// The graph is waiting for this request's reply.
internal spec fn Ledger.awaits(self, request: Request<Name, Value>) -> Bool {
  @running_id(request.name, request.arguments) == request.id
}

// There's no answer to the request's question yet, and it has been asked or may come to be.
internal spec fn Ledger.takes(
  self,
  request: Request<Name, Value>,
  lanes: Lanes<Name, Value, Failure>,
) -> Bool {
  not @is_answered(request.name, request.arguments)
    and (@has(request.name, request.arguments) or lanes.may_use(request.name, request.arguments))
}

internal spec fn Ledger.has_same_jobs(self, before: Ledger<Name, Value, Failure>) -> Bool {
  every name: Name {
    every arguments: Arguments<Name, Value> {
      identical(@job(name, arguments), before.job(name, arguments))
    }
  }
}

// This job's question has this job, and every other is as it was.
internal spec fn Ledger.puts(
  self,
  before: Ledger<Name, Value, Failure>,
  name: Name,
  job: Job<Name, Value, Failure>,
) -> Bool {
  every other: Name {
    every arguments: Arguments<Name, Value> {
      identical(
        @job(other, arguments),
        if other == name and job.arguments == arguments {
          some(job)
        } else {
          before.job(other, arguments)
        },
      )
    }
  }
}

// Only the request's question may have a different job.
internal spec fn Ledger.changes_only(
  self,
  before: Ledger<Name, Value, Failure>,
  request: Request<Name, Value>,
) -> Bool {
  every name: Name {
    every arguments: Arguments<Name, Value> {
      (name == request.name and request.arguments == arguments)
        or identical(@job(name, arguments), before.job(name, arguments))
    }
  }
}

// The request's question had no answer, and now has one or has failed. If another request was
// running for it, that's canceled.
internal spec fn Ledger.ends(
  self,
  before: Ledger<Name, Value, Failure>,
  request: Request<Name, Value>,
  canceled: [Request<Name, Value>],
) -> Bool {
  (name, arguments) = (request.name, request.arguments)
  @next_id == before.next_id
    and @changes_only(before, request)
    and not before.is_answered(name, arguments)
    and @is_latest(name, arguments)
    and (@is_answered(name, arguments)
      or (before.awaits(request) and @failure(name, arguments) is not none))
    and if before.running_id(name, arguments) is some(id) and id != request.id {
      canceled.size == 1 and canceled[0].is_for(name, arguments, id)
    } else {
      canceled.is_empty()
    }
}

// Just those failures have gone that are for these values, and that the target could use.
internal spec fn Ledger.forgets_failures(
  self,
  before: Ledger<Name, Value, Failure>,
  names: [Name],
  target: Target<Name, Value, Failure>,
) -> Bool {
  @next_id == before.next_id and every name: Name {
    every arguments: Arguments<Name, Value> {
      if names.has(name)
          and before.failure(name, arguments) is not none
          and target.may_use(name, arguments) {
        not @has(name, arguments)
      } else {
        identical(@job(name, arguments), before.job(name, arguments))
      }
    }
  }
}

// A job has only gone if nothing keeps it. The list has gained the requests of those that were
// running, and no others.
internal spec fn Ledger.only_drops(
  self,
  before: Ledger<Name, Value, Failure>,
  lanes: Lanes<Name, Value, Failure>,
  canceled: [Request<Name, Value>],
  earlier: [Request<Name, Value>],
) -> Bool {
  @next_id == before.next_id
    and @next_reply_stamp == before.next_reply_stamp
    and (every name: Name {
      every arguments: Arguments<Name, Value> {
        identical(@job(name, arguments), before.job(name, arguments))
          or (not @has(name, arguments)
            and before.job(name, arguments) is some(job)
            and not lanes.keeps(name, job)
            and if job.state is :running(id) { lists(canceled, name, arguments, id) })
      }
    })
    and goes_on_from(canceled, earlier)
    and every at in earlier.size..canceled.size {
      before.awaits(canceled[at]) and not @has(canceled[at].name, canceled[at].arguments)
    }
}

// The question has been asked, and has no answer.
internal spec fn Ledger.is_open(self, name: Name, arguments: Arguments<Name, Value>) -> Bool {
  @has(name, arguments) and not @is_answered(name, arguments)
}

// Some target could use each request that's running or has failed, unless it's in doubt.
internal spec fn Ledger.is_wanted(
  self,
  lanes: Lanes<Name, Value, Failure>,
  doubts: [Doubt<Name, Value>],
) -> Bool {
  every name: Name {
    every arguments: Arguments<Name, Value> {
      if @is_open(name, arguments) {
        lanes.may_use(name, arguments) or is_doubted(name, arguments, doubts)
      }
    }
  }
}

internal spec fn Ledger.has_question(
  self,
  lanes: Lanes<Name, Value, Failure>,
  entry: (Size, Name),
) -> Bool {
  entry.0 < lanes.all.size
    and if lanes.all[entry.0].target.questions.get(entry.1) is some(arguments) {
      @has(entry.1, arguments)
    }
}

// These requests are the only new jobs. They take the next ids, and are for some target's
// questions.
internal spec fn Ledger.only_starts(
  self,
  before: Ledger<Name, Value, Failure>,
  lanes: Lanes<Name, Value, Failure>,
  started: [Request<Name, Value>],
) -> Bool {
  @next_id == before.next_id + started.size
    and @next_reply_stamp == before.next_reply_stamp
    and (every at, request in started { request.id == before.next_id + at })
    and (every request in started {
      @awaits(request)
        and not before.has(request.name, request.arguments)
        and lanes.asks(request.name, request.arguments)
    })
    and every name: Name {
      every arguments: Arguments<Name, Value> {
        identical(@job(name, arguments), before.job(name, arguments))
          or (not before.has(name, arguments)
            and @running_id(name, arguments) is some(id)
            and lists(started, name, arguments, id))
      }
    }
}

// What holds once a call has told the ledger of a reply, a failure or a retry. No answer has gone,
// and nor has any job but a failed one. A request is only canceled if its answer has come.
internal spec fn Ledger.begins(
  self,
  before: Ledger<Name, Value, Failure>,
  canceled: [Request<Name, Value>],
  ended: Request<Name, Value>?,
) -> Bool {
  @is_told_by(before, [], canceled, ended)
    and (every request in canceled {
      @is_answered(request.name, request.arguments) and @is_latest(request.name, request.arguments)
    })
    and every name: Name {
      every arguments: Arguments<Name, Value> {
        (if before.is_answered(name, arguments) {
          identical(@job(name, arguments), before.job(name, arguments))
        }) and if before.running_id(name, arguments) is not none { @has(name, arguments) }
      }
    }
}

// What every call keeps to, where these are the lanes as it leaves them.
internal spec fn Ledger.follows(
  self,
  before: Ledger<Name, Value, Failure>,
  lanes: Lanes<Name, Value, Failure>,
  started: [Request<Name, Value>],
  canceled: [Request<Name, Value>],
  ended: Request<Name, Value>?,
) -> Bool {
  @is_told_by(before, started, canceled, ended)
    // A request is canceled only if no target could use it, or its answer is in hand.
    and (every request in canceled {
      not lanes.may_use(request.name, request.arguments)
        or @is_answered(request.name, request.arguments)
    })
    // A request is for some target, and its answer wasn't on the way, in hand or on show.
    and (every request in started {
      lanes.asks(request.name, request.arguments)
        and before.running_id(request.name, request.arguments) is none
        and not before.is_answered(request.name, request.arguments)
    })
    and @keeps_answers_but_early_spares(before, lanes)
}

// An answer that a target could use or a group shows is only let go if it's crowded out.
spec fn Ledger.keeps_answers_but_early_spares(
  self,
  before: Ledger<Name, Value, Failure>,
  lanes: Lanes<Name, Value, Failure>,
) -> Bool {
  every fact: Fact<Name, Value> {
    if before.holds(fact) and (lanes.may_use(fact.name, fact.arguments) or lanes.shows(fact)) {
      @holds(fact) or @crowds_out(before, fact.name, fact.arguments, lanes)
    }
  }
}

// This question's job has gone. It's spare, and its value still has 32 spares that came later.
internal spec fn Ledger.crowds_out(
  self,
  before: Ledger<Name, Value, Failure>,
  name: Name,
  arguments: Arguments<Name, Value>,
  lanes: Lanes<Name, Value, Failure>,
) -> Bool {
  not @has(name, arguments)
    and before.job(name, arguments) is some(job)
    and lanes.is_spare(name, job)
    and job.stamp < @next_reply_stamp - 1
    and @entries.has(name)
    and count_later_spares(@entries[name], job.stamp, name, lanes) >= 32
}

spec fn count_later_spares<Name: Key + Copy + Owned, Value: Equal + Owned, Failure: Copy + Owned>(
  entries: [Entry<Name, Value, Failure>],
  stamp: Int,
  name: Name,
  lanes: Lanes<Name, Value, Failure>,
) -> Int {
  opaque

  claim result == 0 or any entry in entries { entry.job.stamp > stamp }

  entries.count(entry => lanes.is_spare(name, entry.job) and entry.job.stamp > stamp)
}

internal spec fn Ledger.only_trims(
  self,
  before: Ledger<Name, Value, Failure>,
  lanes: Lanes<Name, Value, Failure>,
) -> Bool {
  @next_id == before.next_id and @next_reply_stamp == before.next_reply_stamp and every name: Name {
    every arguments: Arguments<Name, Value> {
      identical(@job(name, arguments), before.job(name, arguments))
        or @crowds_out(before, name, arguments, lanes)
    }
  }
}

spec fn Ledger.has_same_jobs_for(self, before: Ledger<Name, Value, Failure>, name: Name) -> Bool {
  identical(@entries.get(name), before.entries.get(name))
}

spec fn Ledger.has_same_entries_but_for(
  self,
  before: Ledger<Name, Value, Failure>,
  name: Name,
) -> Bool {
  every other: Name { other == name or @has_same_jobs_for(before, other) }
}

spec fn are_spare_unless<Name: Key + Copy + Owned, Value: Equal + Owned, Failure: Copy + Owned>(
  entries: [Entry<Name, Value, Failure>],
  in_use: InUse<Name, Value>,
  name: Name,
  lanes: Lanes<Name, Value, Failure>,
) -> Bool {
  every entry in entries {
    if entry.job.is_spare(in_use) { lanes.is_spare(name, entry.job) }
  }
}

// What `only_trims` says of one value's entries.
spec fn are_trimmed<Name: Key + Copy + Owned, Value: Equal + Owned, Failure: Copy + Owned>(
  entries: [Entry<Name, Value, Failure>],
  before: [Entry<Name, Value, Failure>],
  name: Name,
  lanes: Lanes<Name, Value, Failure>,
) -> Bool {
  are_distinct(entries)
    and (every entry in entries {
      any earlier in before { identical(earlier, entry) }
    })
    and every arguments: Arguments<Name, Value> {
      identical(job_in(entries, arguments), job_in(before, arguments))
        or (job_in(entries, arguments) is none
          and job_in(before, arguments) is some(job)
          and lanes.is_spare(name, job)
          and count_later_spares(entries, job.stamp, name, lanes) >= 32)
    }
}

// An answer has only gone if no target could use it, and no group shows it. This holds partway
// through a call, until spares are trimmed. The package's rule is `keeps_answers_but_early_spares`.
internal spec fn Ledger.keeps_answers_until_trim(
  self,
  before: Ledger<Name, Value, Failure>,
  lanes: Lanes<Name, Value, Failure>,
) -> Bool {
  every fact: Fact<Name, Value> {
    if before.holds(fact) {
      @holds(fact) or not (lanes.may_use(fact.name, fact.arguments) or lanes.shows(fact))
    }
  }
}

// It has each job that some target could use, and no new answer. This too only holds until spares
// are trimmed.
internal spec fn Ledger.keeps_jobs_until_trim(
  self,
  before: Ledger<Name, Value, Failure>,
  lanes: Lanes<Name, Value, Failure>,
) -> Bool {
  @next_reply_stamp == before.next_reply_stamp and every name: Name {
    every arguments: Arguments<Name, Value> {
      identical(@job(name, arguments), before.job(name, arguments))
        or (not @has(name, arguments) and not lanes.may_use(name, arguments))
        or (not before.has(name, arguments) and @running_id(name, arguments) is not none)
    }
  }
}

// What a whole call keeps to. It's the same, apart from the jobs that are crowded out.
internal spec fn Ledger.keeps_jobs_but_early_spares(
  self,
  before: Ledger<Name, Value, Failure>,
  lanes: Lanes<Name, Value, Failure>,
) -> Bool {
  @next_reply_stamp == before.next_reply_stamp and every name: Name {
    every arguments: Arguments<Name, Value> {
      identical(@job(name, arguments), before.job(name, arguments))
        or (not @has(name, arguments) and not lanes.may_use(name, arguments))
        or (not before.has(name, arguments) and @running_id(name, arguments) is not none)
        or @crowds_out(before, name, arguments, lanes)
    }
  }
}

// A program that makes these starts and cancellations is then running just the requests that the
// graph is waiting for, if it was before. `ended` is the request that has just had its reply.
internal spec fn Ledger.is_told_by(
  self,
  before: Ledger<Name, Value, Failure>,
  started: [Request<Name, Value>],
  canceled: [Request<Name, Value>],
  ended: Request<Name, Value>?,
) -> Bool {
  @next_id == before.next_id + started.size
    and (every at, request in started { request.id == before.next_id + at and @awaits(request) })
    and (every request in canceled { before.awaits(request) and not @awaits(request) })
    and every name: Name {
      every arguments: Arguments<Name, Value> {
        was = before.running_id(name, arguments)
        now = @running_id(name, arguments)
        now == was
          or ((if now is some(id) { lists(started, name, arguments, id) })
            and if was is some(id) {
              lists(canceled, name, arguments, id)
                or (ended is some(request) and request.is_for(name, arguments, id))
            })
      }
    }
}

internal spec fn lists<Name: Key + Copy + Owned, Value: Equal + Owned>(
  requests: [Request<Name, Value>],
  name: Name,
  arguments: Arguments<Name, Value>,
  id: Int,
) -> Bool {
  any request in requests { request.is_for(name, arguments, id) }
}

// The doubt is about any arguments, or about a value that contradicts one of these.
internal spec fn Doubt.is_against(self, arguments: Arguments<Name, Value>) -> Bool {
  @reason is :idle
    or (@reason is :learned(need, value) and arguments.has(need) and arguments[need] != value)
}

spec fn Job.is_failure_for(self, name: Name, target: Target<Name, Value, Failure>) -> Bool {
  @state is :failed(_) and target.may_use(name, @arguments)
}

internal spec fn goes_on_from<T: Exact>(items: [T], earlier: [T]) -> Bool {
  earlier.size <= items.size and every at, item in earlier { identical(items[at], item) }
}

proof fn finds_each<Name: Key + Copy + Owned, Value: Equal + Owned, Failure: Copy + Owned>(
  entries: [Entry<Name, Value, Failure>],
) {
  require are_distinct(entries)
  claim every entry in entries {
    every arguments: Arguments<Name, Value> {
      if entry.job.arguments == arguments { identical(job_in(entries, arguments), some(entry.job)) }
    }
  }
}

proof fn replacing_puts<Name: Key + Copy + Owned, Value: Equal + Owned, Failure: Copy + Owned>(
  before: [Entry<Name, Value, Failure>],
  after: [Entry<Name, Value, Failure>],
  at: Int,
) {
  require are_distinct(before), after.size == before.size, 0 <= at < after.size
  require identical(after[at].job.arguments, before[at].job.arguments)
  require every i, entry in after { i == at or identical(entry, before[i]) }
  claim are_distinct(after)
  claim every arguments: Arguments<Name, Value> {
    if after[at].job.arguments == arguments {
      identical(job_in(after, arguments), some(after[at].job))
        and identical(job_in(before, arguments), some(before[at].job))
    } else {
      identical(job_in(after, arguments), job_in(before, arguments))
    }
  }

  finds_each(after)
}

proof fn pushing_puts<Name: Key + Copy + Owned, Value: Equal + Owned, Failure: Copy + Owned>(
  before: [Entry<Name, Value, Failure>],
  after: [Entry<Name, Value, Failure>],
) {
  require are_distinct(before), after.size == before.size + 1, goes_on_from(after, before)
  require job_in(before, after[before.size].job.arguments) is none
  claim are_distinct(after)
  claim every arguments: Arguments<Name, Value> {
    job = after[before.size].job
    identical(
      job_in(after, arguments),
      if job.arguments == arguments { some(job) } else { job_in(before, arguments) },
    )
  }

  finds_each(before)
  finds_each(after)
}

proof fn Ledger.changes_one_job(
  self,
  before: Ledger<Name, Value, Failure>,
  request: Request<Name, Value>,
  at: Int,
) {
  require @has_same_entries_but_for(before, request.name)
  require @entries.get(request.name) is some(entries)
    and before.entries.get(request.name) is some(earlier)
    and 0 <= at < entries.size
    and entries[at].job.arguments == request.arguments
    and every arguments: Arguments<Name, Value> {
      entries[at].job.arguments == arguments
        or identical(job_in(entries, arguments), job_in(earlier, arguments))
    }

  claim @changes_only(before, request)

  equal_the_same(@entries[request.name][at].job.arguments, request.arguments)
}

proof fn equal_the_same<Name: Key + Copy + Owned, Value: Equal + Owned>(
  one: Arguments<Name, Value>,
  other: Arguments<Name, Value>,
) {
  require one == other
  claim every arguments: Arguments<Name, Value> { (one == arguments) == (other == arguments) }
}

// Equal arguments ask the same question.
internal proof fn Ledger.goes_by_equality(
  self,
  name: Name,
  one: Arguments<Name, Value>,
  other: Arguments<Name, Value>,
) {
  claim if one == other { identical(@job(name, one), @job(name, other)) }

  if @entries.has(name) { finds_each(@entries[name]) }
}

internal spec fn is_doubted<Name: Key + Copy + Owned, Value: Equal + Owned>(
  name: Name,
  arguments: Arguments<Name, Value>,
  doubts: [Doubt<Name, Value>],
) -> Bool {
  any doubt in doubts { doubt.name == name and doubt.is_against(arguments) }
}

proof fn Ledger.starts_one_more(
  self,
  before: Ledger<Name, Value, Failure>,
  first: Ledger<Name, Value, Failure>,
  lanes: Lanes<Name, Value, Failure>,
  earlier: [Request<Name, Value>],
  started: [Request<Name, Value>],
  request: Request<Name, Value>,
) {
  require before.only_starts(first, lanes, earlier), goes_on_from(started, earlier)
  require started.size == earlier.size + 1, identical(started[earlier.size], request)
  require lanes.asks(request.name, request.arguments),
    not before.has(request.name, request.arguments)
  require request.id == before.next_id,
    @next_id == request.id + 1,
    @next_reply_stamp == before.next_reply_stamp
  require @puts(before, request.name, Job {
    arguments: request.arguments,
    state: :running(request.id),
  })

  claim @only_starts(first, lanes, started)
  claim every name: Name {
    every arguments: Arguments<Name, Value> {
      if before.has(name, arguments) { @has(name, arguments) }
    }
  }

  before.goes_by_equality_with(request.name, request.arguments)
}

proof fn Ledger.drops_more(
  self,
  before: Ledger<Name, Value, Failure>,
  first: Ledger<Name, Value, Failure>,
  lanes: Lanes<Name, Value, Failure>,
  canceled_first: [Request<Name, Value>],
  earlier: [Request<Name, Value>],
  canceled: [Request<Name, Value>],
) {
  require before.only_drops(first, lanes, earlier, canceled_first),
    @only_drops(before, lanes, canceled, earlier)
  claim @only_drops(first, lanes, canceled, canceled_first)
}

// No target could use a job that was dropped.
proof fn Ledger.drops_the_unusable(
  self,
  before: Ledger<Name, Value, Failure>,
  lanes: Lanes<Name, Value, Failure>,
  canceled: [Request<Name, Value>],
  earlier: [Request<Name, Value>],
) {
  require @only_drops(before, lanes, canceled, earlier)
  claim every name: Name {
    every arguments: Arguments<Name, Value> {
      if lanes.may_use(name, arguments) {
        identical(@job(name, arguments), before.job(name, arguments))
      }
    }
  } by {
    if before.job(name, arguments) is some(job) {
      lanes.goes_by_equality(name, job.arguments, arguments)
    }
  }
}

// What a call did first, what it dropped and what it started add up to the work that it returns.
internal proof fn Ledger.tells_it_all(
  self,
  before: Ledger<Name, Value, Failure>,
  begun: Ledger<Name, Value, Failure>,
  swept: Ledger<Name, Value, Failure>,
  lanes: Lanes<Name, Value, Failure>,
  canceled_first: [Request<Name, Value>],
  started: [Request<Name, Value>],
  canceled: [Request<Name, Value>],
  ended: Request<Name, Value>?,
) {
  require begun.begins(before, canceled_first, ended),
    swept.only_drops(begun, lanes, canceled, canceled_first)
  require @only_starts(swept, lanes, started), swept.is_wanted(lanes, [])
  claim @follows(before, lanes, started, canceled, ended) and @keeps_jobs_until_trim(begun, lanes)
  claim @keeps_answers_until_trim(begun, lanes) and @is_wanted(lanes, [])
  claim every request in started { not begun.has(request.name, request.arguments) }
  claim every at in canceled_first.size..canceled.size {
    begun.awaits(canceled[at]) and not lanes.may_use(canceled[at].name, canceled[at].arguments)
  }

  swept.drops_the_unusable(begun, lanes, canceled, canceled_first)
  prove every request in started {
    every arguments: Arguments<Name, Value> {
      if request.arguments == arguments { lanes.may_use(request.name, arguments) }
    }
  } by {
    lanes.may_use_what_it_asks(request.name, request.arguments)
  }

  prove every name: Name {
    every arguments: Arguments<Name, Value> {
      identical(@job(name, arguments), swept.job(name, arguments))
        or (lanes.may_use(name, arguments) and not begun.has(name, arguments))
    }
  }

  prove @keeps_jobs_until_trim(begun, lanes)
  prove @keeps_answers_until_trim(begun, lanes)
  prove every request in canceled { before.awaits(request) and not @awaits(request) }
  prove @is_told_by(before, started, canceled, ended)
}

internal proof fn Ledger.goes_by_equality_with(self, name: Name, one: Arguments<Name, Value>) {
  claim every other: Arguments<Name, Value> {
    if one == other { identical(@job(name, one), @job(name, other)) }
  } by {
    @goes_by_equality(name, one, other)
  }
}

proof fn Ledger.finds_spares(
  self,
  name: Name,
  lanes: Lanes<Name, Value, Failure>,
  in_use: InUse<Name, Value>,
) {
  require lanes.is_served(self, []), in_use.lists(lanes, name), @entries.has(name)
  claim are_spare_unless(@entries[name], in_use, name, lanes)

  prove every entry in @entries[name] {
    if entry.job.is_spare(in_use) { lanes.is_spare(name, entry.job) }
  } by {
    lanes.leave_spare(self, name, entry.job, in_use)
  }
}

proof fn keeps_last_spares<Name: Key + Copy + Owned, Value: Equal + Owned, Failure: Copy + Owned>(
  before: [Entry<Name, Value, Failure>],
  entries: [Entry<Name, Value, Failure>],
  in_use: InUse<Name, Value>,
  first_kept: Int,
  name: Name,
  lanes: Lanes<Name, Value, Failure>,
) {
  require are_distinct(before), are_spare_unless(before, in_use, name, lanes)
  require before.count(entry => entry.job.is_spare(in_use) and entry.job.stamp >= first_kept) >= 32
  require identical(
    entries,
    before.filter(entry => entry.job.stamp >= first_kept or not entry.job.is_spare(in_use)),
  )

  claim are_trimmed(entries, before, name, lanes)

  stay_distinct(before, entry => entry.job.stamp >= first_kept or not entry.job.is_spare(in_use))
  finds_each(before)

  // Each spare that goes is earlier than the 32 that were counted, and those all stay.
  prove every gone in before {
    if gone.job.stamp < first_kept {
      count_later_spares(entries, gone.job.stamp, name, lanes) >= 32
    }
  }
}

proof fn stay_distinct<Name: Key + Copy + Owned, Value: Equal + Owned, Failure: Copy + Owned>(
  entries: [Entry<Name, Value, Failure>],
  is_kept: fn(Entry<Name, Value, Failure>) -> Bool,
) {
  require are_distinct(entries)
  claim are_distinct(entries.filter(is_kept))
}

proof fn Ledger.trims_more(
  self,
  before: Ledger<Name, Value, Failure>,
  first: Ledger<Name, Value, Failure>,
  lanes: Lanes<Name, Value, Failure>,
  name: Name,
) {
  require before.only_trims(first, lanes), before.has_same_jobs_for(first, name)
  require @only_trims(before, lanes), @has_same_entries_but_for(before, name)
  claim @only_trims(first, lanes)
}

// Trimming makes no difference to what a call has started and canceled.
internal proof fn Ledger.follows_after_trim(
  self,
  before: Ledger<Name, Value, Failure>,
  begun: Ledger<Name, Value, Failure>,
  asked: Ledger<Name, Value, Failure>,
  lanes: Lanes<Name, Value, Failure>,
  canceled_first: [Request<Name, Value>],
  started: [Request<Name, Value>],
  canceled: [Request<Name, Value>],
  ended: Request<Name, Value>?,
) {
  require begun.begins(before, canceled_first, ended), @only_trims(asked, lanes)
  require asked.follows(before, lanes, started, canceled, ended), asked.is_wanted(lanes, [])
  require asked.keeps_jobs_until_trim(begun, lanes), asked.keeps_answers_until_trim(begun, lanes)
  require every request in canceled {
    not lanes.may_use(request.name, request.arguments)
      or begun.is_latest(request.name, request.arguments)
  }

  claim @follows(before, lanes, started, canceled, ended) and @is_wanted(lanes, [])
  claim @keeps_jobs_but_early_spares(begun, lanes)

  prove every name: Name {
    every arguments: Arguments<Name, Value> {
      @running_id(name, arguments) == asked.running_id(name, arguments)
        and (identical(@job(name, arguments), asked.job(name, arguments))
          or @crowds_out(begun, name, arguments, lanes))
    }
  }

  prove @is_told_by(before, started, canceled, ended)
  prove @keeps_answers_but_early_spares(before, lanes)
}
