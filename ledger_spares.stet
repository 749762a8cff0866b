// A target that lacks an argument could use any number of answers, so there's a limit on spares.
// Those are the answers and failures that no group shows, and for which no target has all the
// arguments. Trimming them is the last step of a call, after its requests have been settled.

part of ledger

// How many of its spares each value keeps.
const spares_kept = 32

// Most values never have many jobs, and so their spares needn't be counted.
fn watch_if_large<Name: Key + Copy + Owned>(edit watched: Map<Name, Int>, name: Name, jobs: Size) {
  if jobs > spares_kept and not watched.has(name) { watched[name] = 0 }
}

// Adds those of these values that are watched to the list.
internal fn Ledger.list_watched(self, names: [Name], edit listed: List<Name>) {
  if @watched.is_empty() { return }
  for name in names {
    if @watched.has(name) { listed.push(name) }
  }
}

// The values that may have too many spares, each with how many it may have. Only those that are in
// doubt or may have gained one are looked at.
internal fn Ledger.find_crowded(
  self,
  doubts: [Doubt<Name, Value>],
  may_have_gained: [Name],
) -> Map<Name, Size> {
  claim if doubts.is_empty() and may_have_gained.is_empty() { result.is_empty() }

  var crowded = Map<Name, Size>()
  if @watched.is_empty() { return crowded }
  for doubt in doubts { @count_spares(doubt.name, edit crowded) }
  for name in may_have_gained { @count_spares(name, edit crowded) }
  crowded.retain((_, count) => count > spares_kept)
  crowded
}

// A call may list a value many times, but it's only counted once.
fn Ledger.count_spares(self, name: Name, edit counts: Map<Name, Size>) {
  if @watched.has(name) and not counts.has(name) and @entries.get(name) is some(entries) {
    counts[name] = entries.count(entry => entry.may_be_spare())
  }
}

// This is quick, since it asks no lane.
fn Entry.may_be_spare(self) -> Bool { not @keeper.is_showing and @job.state is not :running(_) }

// Lets go of these values' earlier spares, now or within a few more calls.
internal fn Ledger.trim_all(
  edit self,
  crowded: Map<Name, Size>,
  lanes: Lanes<Name, Value, Failure>,
) {
  proved require lanes.is_served(self, [])
  claim @only_trims(old self, lanes)
  claim if crowded.is_empty() { identical(self, old self) }

  for name, count in crowded {
    invariant @only_trims(old self, lanes)
    invariant every each: Name { not _rest.has(each) or @has_same_jobs_for(old self, each) }

    proof lanes.outlast_trim(old self, self)
    spec before = self
    @trim_when_due(name, count, lanes)
    proof @trims_more(before, old self, lanes, name)
  }
}

// `count` is how many spares the value may have, each of which this call has had to search past.
fn Ledger.trim_when_due(edit self, name: Name, count: Size, lanes: Lanes<Name, Value, Failure>) {
  proved require lanes.is_served(self, [])
  claim @only_trims(old self, lanes) and @has_same_entries_but_for(old self, name)

  spec before = self
  edit searched = @watched.get_or_insert(name, 0)
  if not is_due_for_trim(searched, count, lanes.count_groups(name)) {
    searched += count
    return
  }

  searched = 0
  edit entries = @entries.get(name) else return
  in_use = lanes.in_use(name)
  proof before.finds_spares(name, lanes, in_use)
  drop_earlier_spares(edit entries, in_use, proof_only(name), proof_only(lanes))
}

// Trimming visits each group that has the value, and a visit takes as long as searching about four
// jobs. So that it isn't done each time that one of many groups moves, it waits until calls have
// spent that long searching. With up to eight groups, that's at once.
fn is_due_for_trim(searched_earlier: Int, searched_now: Size, groups: Size) -> Bool {
  searched_earlier >= 4 * groups - searched_now
}

fn drop_earlier_spares<Name: Key + Copy + Owned, Value: Equal + Owned, Failure: Copy + Owned>(
  edit entries: List<Entry<Name, Value, Failure>>,
  in_use: InUse<Name, Value>,
  name: ProofOnly<Name>,
  lanes: ProofOnly<Lanes<Name, Value, Failure>>,
) {
  proved require are_distinct(entries) and are_spare_unless(entries, in_use, name, lanes)
  claim are_trimmed(entries, old entries, name, lanes)

  stamps = entries.filter(entry => entry.job.is_spare(in_use)).map(entry => entry.job.stamp)
  first_kept = first_to_keep(stamps) else return
  entries.retain(entry => entry.job.stamp >= first_kept or not entry.job.is_spare(in_use))
  proof keeps_last_spares(old entries, entries, in_use, first_kept, name, lanes)
}

// Returns none if all of these spares are to be kept.
fn first_to_keep(stamps: [Int]) -> Int? {
  claim if result is some(first) { stamps.count(stamp => stamp >= first) >= spares_kept }

  if stamps.size <= spares_kept { return none }
  sorted = stamps.sorted()
  at = sorted.size - spares_kept
  prove sorted[at..].count(stamp => stamp >= sorted[at]) == spares_kept
  sorted[at]
}

internal fn Job.is_spare(self, in_use: InUse<Name, Value>) -> Bool {
  match @state {
    :running(_) => false
    :answered(fact) => not in_use.answers.has(fact.value.stamp)
    :failed(_) => not in_use.failures.has(@arguments)
  }
}
