// A target, the groups that work toward it, and the steps by which they take a newer one.
//
// A lane only reads the ledger, and leaves News of what may have to be started or canceled. That's
// done once every lane has moved. So nothing is requested for a target that's left in the same
// call, and nothing that one lane leaves is lost to another that's about to want it.

part lane_terms

import ./facts { Arguments, Fact, Request, Stamped, is_part_of }
import ./ledger { Doubt, Job, Ledger, goes_on_from }
import ./live { LiveGroup }
import ./parts { Part, are_among, has_one_key }
import ./plan { Plan, is_closed, is_in_order }
import ./target { Changes, Target, is_without }
import ./visible { Visible }

internal data News<Name: Key + Copy + Owned, Value: Equal + Owned> {
  // The values that may need a request, each with the number of its lane.
  asked: List<(Size, Name)> = [],
  doubts: List<Doubt<Name, Value>> = [],
  // The watched values that may have gained a spare, since a reply has come or a target has left
  // one.
  spared: List<Name> = [],
  // A group may be listed several times in a row.
  redraw: List<Name> = [],
}

internal type Kind<Name: Key + Copy + Owned, Value: Equal + Owned, Failure: Copy + Owned> =
  // The lane has all the groups that depend on no live input, so its target is the newest inputs.
  | shared
  // It has just this group, whose target may be behind.
  | live(LiveGroup<Name, Value, Failure>)

internal type Lane<Name: Key + Copy + Owned, Value: Equal + Owned, Failure: Copy + Owned> {
  internal readonly number: Size,
  internal readonly target: Target<Name, Value, Failure>,
  internal readonly visible: Visible<Name, Value>,
  internal readonly kind: Kind<Name, Value, Failure>,
}
  claim every _, group in @visible.groups {
    is_closed(@target.nodes, group.covers) and is_in_order(@target.nodes, group.covers)
  }
  claim @visible.indexes(@target.nodes)
  // A group that isn't paused shows the target's values as soon as all of its own are known.
  claim @visible.is_caught_up(@target.facts)
  // The target works on a derived value exactly when a group that isn't paused covers it.
  claim every name, node in @target.nodes {
    node.is_input or @target.idle.has(name) != @visible.needs(name)
  }
  // A live lane has no other group, and what it keeps for that one is up to date.
  claim if @kind is :live(live) {
    live.is_alone_in(@visible)
      and (every name, value in live.held {
        @target.is_input(name) and not @target.has_value(name, value)
      })
      and lists_unset(live.unset, @target)
      and lists_unshown(live.unshown, @target, live.held, @visible)
  }

// Starts with no input set.
internal fn Lane.new(
  number: Size,
  part: Part<Name>,
  take kind: Kind<Name, Value, Failure>,
  edit news: News<Name, Value>,
) -> Lane<Name, Value, Failure> {
  proved require if kind is :live(live) {
    live.is_new(part)
      and has_one_key(part.groups)
      and part.groups.has(live.name)
      and every name, _ in part.nodes { part.groups[live.name].has(name) }
  }

  claim result.number == number and identical(result.kind, old kind)
  claim result.is_made_from(part) and result.is_new(news.asked)
  claim news.adds_to(old news, number)

  target = Target<Name, Value, Failure>.new(part.nodes)
  questions = target.questions
  for name, _ in questions {
    invariant news.adds_to(old news, number)

    news.asked.push((number, name))
  }

  Lane { number, target, visible: Visible.new(part), kind }
}

internal fn Lane.setbacks(self) -> [(Name, Failure)] {
  claim if @kind is :live(live) { identical(result, live.setbacks) } else { result.is_empty() }

  if @kind is :live(live) { live.setbacks } else { [] }
}

// The shared lane takes each change at once.
internal fn Lane.set_shared(
  edit self,
  take inputs: Map<Name, Stamped<Value>>,
  ledger: Ledger<Name, Value, Failure>,
  edit news: News<Name, Value>,
) {
  proved require @kind is :shared and every name, _ in inputs { @target.is_input(name) }
  proved require @is_sound(ledger) and @is_served(ledger, news.asked, [])
  claim @has_same_shape(old self)
  claim @tells(old self, ledger, news) and news.adds_to(old news, @number)
  claim @takes(old self, old inputs) and @follows_inputs(old self)

  var changed = inputs
  changed.retain((name, value) => not @target.has_value(name, value))
  prove every name: Name {
    is_changed = (old inputs).get(name) is some(value) and not @target.has_value(name, value)
    identical(changed.get(name), if is_changed { (old inputs).get(name) } else { none })
  }

  if changed.is_empty() {
    proof @stays(ledger, news)
    return
  }

  spec before = @target
  var changes = Changes<Name> {}
  @target.set(changed, edit changes)
  prove every name, fact in @target.facts { @target.is_input(name) or ledger.holds(fact) }
  advance(@number, edit @target, edit @visible, changes, ledger, edit news, proof_only(before))
  proof @stays_backed(old self, ledger)
  proof @takes_changes(old self, changed, ledger, news)
  prove every name: Name { not @held().has(name) and not (old self).held().has(name) }
  prove @target.has_same_inputs_apart_from(before, changed)
  prove @takes(old self, changed)
}

// A live lane holds each change, and only takes the newest inputs if it has a reason to.
internal fn Lane.set_live(
  edit self,
  inputs: Map<Name, Stamped<Value>>,
  ledger: Ledger<Name, Value, Failure>,
  edit news: News<Name, Value>,
) {
  proved require @kind is :live(_) and every name, _ in inputs { @target.is_input(name) }
  proved require @is_sound(ledger) and @is_served(ledger, news.asked, [])
  claim @has_same_shape(old self)
  claim @tells(old self, ledger, news) and news.adds_to(old news, @number)
  claim @takes(old self, inputs) and @follows_inputs(old self)

  :live(live) = edit @kind else never
  live.hold(inputs, @target, @visible)
  proof holding_lists_unshown(old self, live, inputs)
  spec holding = self
  prove holding.takes(old self, inputs) and holding.only_holds(old self)
  prove @is_asleep() or live.holds_ordinary(inputs) == @holds_ordinary()
  is_behind = live.is_behind(@visible)
  if is_behind and live.holds_ordinary(inputs) {
    @clear_setbacks(edit news)
    spec emptied = self
    spec earlier = news
    @take_newest(ledger, edit news)
    proof @steps_past_setbacks(emptied, holding, ledger, news, earlier, old news)
    proof @takes_inputs(holding, old self, ledger, news)
  } else if is_behind and (not live.is_waiting(@target, @visible) or live.shows_newest(@visible)) {
    proof @agrees_with_live_group()
    @move_on(ledger, edit news)
    proof @takes_inputs(holding, old self, ledger, news)
  } else {
    proof @agrees_with_live_group()
    proof @holds_inputs(old self, ledger, news)
  }
}

// Reads these values from the ledger again. `is_trouble` says that they've failed or been retried.
internal fn Lane.look_up(
  edit self,
  take names: List<Name>,
  is_trouble: Bool,
  ledger: Ledger<Name, Value, Failure>,
  edit news: News<Name, Value>,
) {
  proved require every name in names { @target.nodes.has(name) }
  proved require @is_sound(ledger) and @is_served(ledger, news.asked, names)
  claim @has_same_shape(old self)
  claim @tells(old self, ledger, news) and news.adds_to(old news, @number)
  claim @follows_replies(old self, ledger)

  failed_or_retried: List<Name> = if is_trouble { names } else { [] }
  @keep_target(Changes { failed_or_retried, ready: names }, ledger, edit news)
  spec kept = self
  spec earlier = news
  proof @agrees_with_live_group()
  if @kind is :live(live) and live.is_behind(@visible) and not live.is_waiting(@target, @visible) {
    @move_on(ledger, edit news)
    proof @reports_on(kept, old self, ledger, news, earlier, old news)
    proof @leaves(kept, old self, ledger, news)
  } else {
    proof @goes_on_waiting(old self, ledger, news)
  }
}

// Stops working on the group's values, apart from those that another group here needs.
internal fn Lane.pause(
  edit self,
  group: Name,
  edit news: News<Name, Value>,
  ledger: ProofOnly<Ledger<Name, Value, Failure>>,
) {
  proved require @visible.groups.has(group) and not @visible.paused.has(group)
  proved require @is_sound(ledger) and @is_served(ledger, news.asked, [])
  claim @has_same_shape(old self)
  claim @tells(old self, ledger, news) and identical(news.asked, old news.asked)
  claim @sets_paused(old self, group, true) and @leaves_unpaused_alone(old self)

  @clear_setbacks(edit news)
  spec unpaused = @visible
  @visible.pause(group)
  covers = @visible.groups[group].covers
  var unneeded = List<Name>()
  for at, name in covers {
    invariant every each: Name {
      unneeded.has(each)
        == (covers[..at].has(each) and not @target.is_input(each) and not @visible.needs(each))
    }

    if not @target.nodes[name].is_input and not @visible.is_needed(name) { unneeded.push(name) }
  }

  prove every name in unneeded { covers.has(name) and @target.nodes.has(name) }
  proof unpaused.needs_more(@visible, group)
  proof @visible.needs_each_need(@target.nodes)
  spec before = @target.facts
  changes = @target.make_idle(unneeded)
  @visible.count_idle(changes, proof_only(before), proof_only(@target.facts))
  news.add_idle(unneeded)
  news.redraw.push(group)
  proof @ends_pause(old self, group, unneeded, ledger, news)
}

internal fn Lane.resume(
  edit self,
  group: Name,
  ledger: Ledger<Name, Value, Failure>,
  edit news: News<Name, Value>,
) {
  proved require @visible.paused.has(group)
  proved require @is_sound(ledger) and @is_served(ledger, news.asked, [])
  claim @has_same_shape(old self)
  claim @tells(old self, ledger, news) and news.adds_to(old news, @number)
  claim @sets_paused(old self, group, false) and @held().is_empty() and @setbacks().is_empty()

  // This comes first, so that the group can't show a set for the target that it gave up.
  if @kind is :live(_) { @take_newest(ledger, edit news) }
  spec moved = self
  spec earliest = news
  ready = @unpause(group, edit news)
  spec unpaused = self
  spec earlier = news
  proof @stays_served(moved, group, ready, ledger, news)
  @keep_target(Changes { ready }, ledger, edit news)
  proof @ends_resume(unpaused, moved, old self, group, ledger, news, earlier, earliest)
}

// Ends the group's pause, and returns those of its values that were idle.
fn Lane.unpause(edit self, group: Name, edit news: News<Name, Value>) -> List<Name> {
  proved require @visible.paused.has(group) and @setbacks().is_empty()
  claim @unpauses(old self, group)
  claim every name: Name {
    result.has(name) or identical(@target.questions.get(name), (old @target).questions.get(name))
  }

  claim news.adds_to(old news, @number) and news.redraw.has(group)

  woken = @visible.groups[group].covers.filter(name => @target.idle.has(name))
  prove every name: Name {
    woken.has(name) == (@visible.groups[group].covers.has(name) and @target.idle.has(name))
  }

  @visible.resume(group, @target.facts, edit news.doubts)
  @target.wake(woken)
  if edit @kind is :live(live) { live.note_shown(@visible, edit news.redraw) }
  proof still_lists_unshown(old self, @kind, @target, @visible)
  news.redraw.push(group)
  proof @visible.needs_more(old @visible, group)
  woken
}

// Returns none if no group here shows the job's answer, and the target couldn't use it. Otherwise
// it returns where the next search of the groups should start, and whether one shows it.
internal fn Lane.find_keeper(
  self,
  name: Name,
  job: Job<Name, Value, Failure>,
  first: Size,
) -> (Size, Bool)? {
  claim if result is none { not @keeps(name, job) }
  claim if result is not none and job.state is not :answered(_) {
    @target.may_use(name, job.arguments)
  }

  if job.state is :answered(fact) and @visible.find_showing(fact, first) is some(at) {
    return (at, true)
  }

  if @target.could_use(name, job.arguments) { (first, false) } else { none }
}

// Leaves the target for one that differs only in its live inputs.
fn Lane.move_on(edit self, ledger: Ledger<Name, Value, Failure>, edit news: News<Name, Value>) {
  proved require @kind is :live(_) and @is_backed_by(ledger) and @is_served(ledger, news.asked, [])
  claim @steps(old self, ledger, news) and news.adds_to(old news, @number)
  claim @takes_newest(old self)

  :live(live) = edit @kind else never
  if not @target.failures.is_empty() {
    live.replace_setbacks(@target.failures_in_order(), edit news.redraw)
  }

  spec noted = self
  spec earlier = news
  @take_newest(ledger, edit news)
  proof @steps_past_setbacks(noted, old self, ledger, news, earlier, old news)
}

fn Lane.take_newest(edit self, ledger: Ledger<Name, Value, Failure>, edit news: News<Name, Value>) {
  proved require @kind is :live(_) and @is_backed_by(ledger) and @is_served(ledger, news.asked, [])
  claim @steps(old self, ledger, news) and news.adds_to(old news, @number)
  claim @takes_newest(old self)
  claim if (old self).setbacks().is_empty() { @setbacks().is_empty() }

  :live(live) = edit @kind else never
  spec before = @target
  var changes = Changes<Name> {}
  @target.set(live.held, edit changes)
  live.release()
  prove every name, fact in @target.facts { @target.is_input(name) or ledger.holds(fact) }
  advance(@number, edit @target, edit @visible, changes, ledger, edit news, proof_only(before))
  live.note_shown(@visible, edit news.redraw)
  proof still_lists_unshown(old self, @kind, @target, @visible)
  proof @stays_backed(old self, ledger)
}

fn Lane.keep_target(
  edit self,
  take changes: Changes<Name>,
  ledger: Ledger<Name, Value, Failure>,
  edit news: News<Name, Value>,
) {
  proved require changes.forgotten.is_empty() and changes.learned.is_empty()
  proved require every name in changes.failed_or_retried { @target.nodes.has(name) }
  proved require @is_backed_by(ledger) and @is_served(ledger, news.asked, changes.ready)
  claim @steps(old self, ledger, news) and news.adds_to(old news, @number)
  claim @keeps_target(old self)
  claim if not (old @target).has_answer_in(ledger) { @target.has_same_values(old @target) }

  spec before = @target
  advance(@number, edit @target, edit @visible, changes, ledger, edit news, proof_only(before))
  if edit @kind is :live(live) { live.note_shown(@visible, edit news.redraw) }
  proof still_lists_unshown(old self, @kind, @target, @visible)
  proof @stays_backed(old self, ledger)
}

internal fn Lane.clear_setbacks(edit self, edit news: News<Name, Value>) {
  claim @changes_setbacks(old self, news.redraw) and @setbacks().is_empty()
  claim identical(news, News { ..old news, redraw: news.redraw })
    and news.adds_to(old news, @number)

  if edit @kind is :live(live) { live.replace_setbacks([], edit news.redraw) }
}

// Goes as far as it can without waiting, and shows each set that's now complete.
fn advance<Name: Key + Copy + Owned, Value: Equal + Owned, Failure: Copy + Owned>(
  number: Size,
  edit target: Target<Name, Value, Failure>,
  edit visible: Visible<Name, Value>,
  take begun: Changes<Name>,
  ledger: Ledger<Name, Value, Failure>,
  edit news: News<Name, Value>,
  before: ProofOnly<Target<Name, Value, Failure>>,
) {
  proved require visible.is_caught_up(before.facts) and begun.leads(before.facts, target.facts)
  proved require identical(target.nodes, before.nodes) and visible.indexes(target.nodes)
  proved require identical(target.idle, before.idle)
  proved require every _, group in visible.groups { is_closed(target.nodes, group.covers) }
  proved require target.notes_failures(before, begun, Changes {})
  proved require target.is_served(number, ledger, news.asked, begun.ready)
  claim identical(target.nodes, before.nodes) and is_part_of(old target.facts, target.facts)
  claim target.learns_only_from(old target, ledger)
    and target.is_served(number, ledger, news.asked, [])
  claim if not (old target).has_answer_in(ledger) { target.has_same_values(old target) }
  claim visible.follows(old visible, target.facts) and visible.is_caught_up(target.facts)
  claim visible.indexes(target.nodes) and identical(target.idle, before.idle)
  claim news.adds_to(old news, number) and target.doubts_what_it_left(before, news.doubts)
  claim every name, group in visible.groups {
    news.redraw.has(name)
      or visible.paused.has(name)
      or (identical(group, (old visible).groups[name])
        and target.looks_the_same(before, group.covers))
  }

  var changes = begun
  ledger.list_watched(changes.forgotten, edit news.spared)
  ledger.list_watched(changes.failed_or_retried, edit news.spared)
  target.advance(ledger, edit changes)
  prove changes.leads(before.facts, target.facts)
  prove every name in changes.learned { target.facts.has(name) }
  news.add_questions(number, changes.ready, target)
  prove target.is_served(number, ledger, news.asked, [])
  news.add_doubts(changes.learned, target)
  spec doubted = news.doubts
  proof target.leaves_only_by_learning(before, changes, doubted)
  touched = visible.catch_up(target.facts, changes, edit news.doubts, proof_only(before.facts))
  news.add_redraws(touched)
}

fn News.add_questions<Name: Key + Copy + Owned, Value: Equal + Owned, Failure: Copy + Owned>(
  edit self,
  number: Size,
  names: [Name],
  target: Target<Name, Value, Failure>,
) {
  claim identical(self, News { ..old self, asked: @asked }) and @adds_to(old self, number)
  claim every name in names {
    if target.questions.has(name) { @asked.has((number, name)) }
  }

  for name in names {
    if target.questions.has(name) { @asked.push((number, name)) }
  }
}

// Doubts the jobs of each value that needs one of these, which have just been learned.
fn News.add_doubts<Name: Key + Copy + Owned, Value: Equal + Owned, Failure: Copy + Owned>(
  edit self,
  learned: [Name],
  target: Target<Name, Value, Failure>,
) {
  proved require every name in learned { target.facts.has(name) }
  claim identical(self, News { ..old self, doubts: @doubts }) and goes_on_from(@doubts, old @doubts)
  claim every name in learned { target.doubts_users(name, @doubts) }

  for at, name in learned {
    invariant goes_on_from(@doubts, old @doubts)
    invariant every done in 0..at { target.doubts_users(learned[done], @doubts) }

    spec earlier = @doubts
    users = target.nodes[name].users
    for user in users {
      invariant goes_on_from(@doubts, earlier)
      invariant every each in users { _rest.has(each) or target.doubts_user(name, each, @doubts) }

      @doubts.push(Doubt { name: user, reason: :learned(name, target.facts[name].value) })
    }
  }
}

// Doubts all the jobs of these values, which have just become idle.
fn News.add_idle(edit self, names: [Name]) {
  claim identical(self, News { ..old self, doubts: @doubts })
  claim every name in names { @doubts_all(name) }

  for name in names { @doubts.push(Doubt { name, reason: :idle }) }
}

fn News.add_redraws(edit self, take groups: List<Name>) {
  claim identical(self, News { ..old self, redraw: @redraw })
  claim every name: Name {
    @redraw.has(name) == ((old @redraw).has(name) or (old groups).has(name))
  }

  if @redraw.is_empty() { @redraw = groups } else { @redraw.append(groups) }
}
