// The terms that the claims in lane.stet use, and their lemmas. None of this is compiled.

part of lane

// The newest value of each input for which the target has another.
internal spec fn Lane.held(self) -> Map<Name, Stamped<Value>> {
  if @kind is :live(live) { live.held } else { Map() }
}

internal spec fn Lane.is_live_input(self, name: Name) -> Bool {
  @kind is :live(live) and live.live_inputs.has(name)
}

// It's for one live group, which is paused. It then only notes each change of input.
spec fn Lane.is_asleep(self) -> Bool { @kind is :live(_) and @visible.has_paused() }

// There are newer inputs to move on to, and no pause stands in the way.
spec fn Lane.is_behind(self) -> Bool { not @held().is_empty() and not @visible.has_paused() }

spec fn Lane.has_same_kind(self, before: Lane<Name, Value, Failure>) -> Bool {
  if @kind is :live(live) {
    before.kind is :live(was)
      and live.name == was.name
      and identical(live.live_inputs, was.live_inputs)
  } else {
    before.kind is :shared
  }
}

// The value that this input was last given.
internal spec fn Lane.newest(self, name: Name) -> Stamped<Value>? {
  newest_of(@target, @held(), name)
}

spec fn newest_of<Name: Key + Copy + Owned, Value: Equal + Owned, Failure: Copy + Owned>(
  target: Target<Name, Value, Failure>,
  held: Map<Name, Stamped<Value>>,
  name: Name,
) -> Stamped<Value>? {
  if held.has(name) {
    held[name]
  } else if target.facts.has(name) {
    target.facts[name].value
  } else {
    none
  }
}

spec fn lists_unset<Name: Key + Copy + Owned, Value: Equal + Owned, Failure: Copy + Owned>(
  unset: Set<Name>,
  target: Target<Name, Value, Failure>,
) -> Bool {
  every name: Name {
    unset.has(name) == (target.is_input(name) and not target.facts.has(name))
  }
}

// Each group covers every input, and the set has just those whose newest values it doesn't show.
spec fn lists_unshown<Name: Key + Copy + Owned, Value: Equal + Owned, Failure: Copy + Owned>(
  unshown: Set<Name>,
  target: Target<Name, Value, Failure>,
  held: Map<Name, Stamped<Value>>,
  visible: Visible<Name, Value>,
) -> Bool {
  opaque

  every _, group in visible.groups {
    every name: Name {
      is_shown = group.shown is some(shown)
        and newest_of(target, held, name) is some(value)
        and shown.has_value(name, value)
      if target.is_input(name) {
        group.covers.has(name) and unshown.has(name) != is_shown
      } else {
        not unshown.has(name)
      }
    }
  }
}

// The target isn't complete, and has no unset input and no failure.
internal spec fn Lane.waits(self) -> Bool {
  (every name, node in @target.nodes {
    if node.is_input { @target.facts.has(name) }
  })
    and @target.failures.is_empty()
    and not @visible.is_complete()
}

// These groups show a set for the newest inputs.
internal spec fn Lane.is_shown_by(self, visible: Visible<Name, Value>) -> Bool {
  every _, group in visible.groups {
    group.shown is some(shown) and every name, node in @target.nodes {
      if node.is_input {
        @newest(name) is some(value) and shown.has_value(name, value)
      }
    }
  }
}

// Unless its group is paused, the target is only behind in live inputs. That's only while it waits,
// and if those aren't back to the ones on show. A complete set has no setbacks, and nor has a group
// that's paused.
internal spec fn Lane.is_settled(self) -> Bool {
  (every name, _ in @held() { @is_live_input(name) or @is_asleep() })
    and (not @is_behind() or (@waits() and not @is_shown_by(@visible)))
    and if @visible.is_complete() or @visible.has_paused() { @setbacks().is_empty() }
}

// Each derived value that's known or on show is the ledger's answer to its question.
internal spec fn Lane.is_backed_by(self, ledger: Ledger<Name, Value, Failure>) -> Bool {
  (every name, fact in @target.facts { @target.is_input(name) or ledger.holds(fact) })
    and every fact: Fact<Name, Value> {
      if @visible.shows(fact) { @target.is_input(fact.name) or ledger.holds(fact) }
    }
}

internal spec fn Lane.keeps(self, name: Name, job: Job<Name, Value, Failure>) -> Bool {
  @target.may_use(name, job.arguments) or (job.state is :answered(fact) and @visible.shows(fact))
}

internal spec fn Lane.is_sound(self, ledger: Ledger<Name, Value, Failure>) -> Bool {
  @is_settled() and @is_backed_by(ledger)
}

internal spec fn Lane.is_served(
  self,
  ledger: Ledger<Name, Value, Failure>,
  asked: [(Size, Name)],
  apart_from: [Name],
) -> Bool {
  @target.is_served(@number, ledger, asked, apart_from)
}

internal spec fn Lane.is_made_from(self, part: Part<Name>) -> Bool {
  identical(@target.nodes, part.nodes)
    and (every name: Name { @visible.groups.has(name) == part.groups.has(name) })
    and every name, group in @visible.groups { group.covers == part.groups[name] }
}

// Its values and groups are as the plan declares them.
spec fn Lane.is_part_of(self, plan: Plan<Name>) -> Bool {
  are_among(@target.nodes, plan.nodes) and every name, group in @visible.groups {
    plan.groups.has(name) and group.covers == plan.groups[name]
  }
}

// It has every input, and lets none of them wait. It has the groups that depend on no live one, and
// no derived value that they don't cover.
internal spec fn Lane.is_shared_for(self, plan: Plan<Name>) -> Bool {
  @is_part_of(plan)
    and @kind is :shared
    and (every name, node in @target.nodes {
      node.is_input or any _, group in @visible.groups { group.covers.has(name) }
    })
    and (every name, node in plan.nodes {
      if node.is_input { @target.nodes.has(name) }
    })
    and every name, covers in plan.groups {
      @visible.groups.has(name) != plan.has_live_input(covers)
    }
}

// It has one group, and just the values that the group covers.
internal spec fn Lane.is_own_for(self, plan: Plan<Name>) -> Bool {
  @is_part_of(plan)
    and (@kind is :live(live) and live.is_alone_in(@visible))
    and (every _, group in @visible.groups {
      every name: Name { @target.nodes.has(name) == group.covers.has(name) }
    })
    and every name: Name {
      @is_live_input(name) == (@target.nodes.has(name) and plan.live.has(name))
    }
}

// It has nothing but questions, and those are all in the list.
internal spec fn Lane.is_new(self, asked: [(Size, Name)]) -> Bool {
  @target.facts.is_empty()
    and @target.failures.is_empty()
    and @held().is_empty()
    and @setbacks().is_empty()
    and not @visible.has_paused()
    and @target.idle.is_empty()
    and (every fact: Fact<Name, Value> { not @visible.shows(fact) })
    and every name, _ in @target.questions { asked.has((@number, name)) }
}

internal spec fn Lane.has_same_shape(self, before: Lane<Name, Value, Failure>) -> Bool {
  @number == before.number
    and identical(@target.nodes, before.target.nodes)
    and @has_same_kind(before)
    and (every name: Name { @visible.groups.has(name) == before.visible.groups.has(name) })
    and every name, group in @visible.groups {
      identical(group.covers, before.visible.groups[name].covers)
    }
}

// A group is listed unless it stays paused, or all that its view is made from is as it was.
internal spec fn Lane.is_redrawn(self, before: Lane<Name, Value, Failure>, redraw: [Name]) -> Bool {
  every name, group in @visible.groups {
    redraw.has(name)
      or (@visible.paused.has(name) and before.visible.paused.has(name))
      or (@visible.paused.has(name) == before.visible.paused.has(name)
        and identical(some(group), before.visible.groups.get(name))
        and @target.looks_the_same(before.target, group.covers)
        and identical(@setbacks(), before.setbacks()))
  }
}

// The lane is up to date with the ledger, and the news covers all that has changed in it.
internal spec fn Lane.reports(
  self,
  before: Lane<Name, Value, Failure>,
  ledger: Ledger<Name, Value, Failure>,
  news: News<Name, Value>,
) -> Bool {
  @has_same_shape(before)
    and @is_backed_by(ledger)
    and @is_served(ledger, news.asked, [])
    and @target.doubts_what_it_left(before.target, news.doubts)
    and @is_redrawn(before, news.redraw)
}

// What holds after one step of a call.
spec fn Lane.steps(
  self,
  before: Lane<Name, Value, Failure>,
  ledger: Ledger<Name, Value, Failure>,
  news: News<Name, Value>,
) -> Bool {
  @reports(before, ledger, news)
    and @visible.follows(before.visible, @target.facts)
    and if @visible.is_complete() { @setbacks().is_empty() }
}

// What holds once the lane has done its part in a call.
internal spec fn Lane.tells(
  self,
  before: Lane<Name, Value, Failure>,
  ledger: Ledger<Name, Value, Failure>,
  news: News<Name, Value>,
) -> Bool {
  opaque

  @reports(before, ledger, news) and @is_settled() and @moves_forward(before)
}

// Its target is the one that it had, or the newest inputs. Each group shows what it did, or a
// complete set for one of those two. A complete target is always the newest, so no group goes back
// in time. A paused group shows what it did.
internal spec fn Lane.moves_forward(self, before: Lane<Name, Value, Failure>) -> Bool {
  (@held().is_empty() or @target.has_same_inputs(before.target))
    and every name, group in @visible.groups {
      (before.visible.groups.get(name) is some(was) and identical(group.shown, was.shown))
        or (not @visible.paused.has(name)
          and group.shown is some(shown)
          and (shown.is_taken_from(@target.facts, group.covers)
            or (before.waits() and shown.completes(before.target.facts, group.covers))))
    }
}

// These inputs have these values, and the others are as they were.
internal spec fn Lane.takes(
  self,
  before: Lane<Name, Value, Failure>,
  inputs: Map<Name, Stamped<Value>>,
) -> Bool {
  every name, node in @target.nodes {
    if node.is_input {
      if inputs.has(name) {
        @newest(name) == inputs[name]
      } else {
        identical(@newest(name), before.newest(name))
      }
    }
  }
}

internal spec fn Lane.has_same_newest(self, before: Lane<Name, Value, Failure>) -> Bool {
  every name, node in @target.nodes {
    if node.is_input { identical(@newest(name), before.newest(name)) }
  }
}

// What setting inputs does. The lane either stays as it was, or takes all of the newest inputs. It
// takes them if an ordinary one has changed and it isn't asleep. Otherwise, one that was waiting
// stays, unless they've come back to those on show.
internal spec fn Lane.follows_inputs(self, before: Lane<Name, Value, Failure>) -> Bool {
  opaque

  stays = identical(@target, before.target)
    and identical(@visible, before.visible)
    and identical(@setbacks(), before.setbacks())
  is_ordinary = @changes_ordinary(before) and not @is_asleep()

  @visible.follows(before.visible, @target.facts)
    and (stays or @held().is_empty())
    // Setting inputs for the first time forgets nothing.
    and (if @only_sets_unset(before) and not @visible.has_paused() {
      is_part_of(before.target.facts, @target.facts)
    })
    and (if is_ordinary { @held().is_empty() and @setbacks().is_empty() })
    and if not is_ordinary and before.waits() { stays or @is_shown_by(before.visible) }
}

spec fn Lane.only_sets_unset(self, before: Lane<Name, Value, Failure>) -> Bool {
  every name, node in @target.nodes {
    if node.is_input and before.newest(name) is not none { @newest(name) == before.newest(name) }
  }
}

// It has the target that it had, and all that it knew of that.
internal spec fn Lane.keeps_target(self, before: Lane<Name, Value, Failure>) -> Bool {
  is_part_of(before.target.facts, @target.facts)
    and (every name, _ in @target.facts {
      before.target.facts.has(name) or not @target.is_input(name)
    })
    and identical(@target.idle, before.target.idle)
    and identical(@held(), before.held())
    and (@setbacks().is_empty() or identical(@setbacks(), before.setbacks()))
    and @visible.follows(before.visible, @target.facts)
}

// Only its setbacks may be different, and if they are, its groups are listed.
internal spec fn Lane.changes_setbacks(
  self,
  before: Lane<Name, Value, Failure>,
  redraw: [Name],
) -> Bool {
  @number == before.number
    and identical(@target, before.target)
    and identical(@visible, before.visible)
    and @has_same_kind(before)
    and identical(@held(), before.held())
    and (identical(@setbacks(), before.setbacks())
      or every name, _ in @visible.groups { redraw.has(name) })
}

internal spec fn Lane.clears_setbacks(
  self,
  before: Lane<Name, Value, Failure>,
  redraw: [Name],
) -> Bool {
  @changes_setbacks(before, redraw)
    and (@setbacks().is_empty() or identical(@setbacks(), before.setbacks()))
}

// Only the inputs that it holds back may be different.
spec fn Lane.only_holds(self, before: Lane<Name, Value, Failure>) -> Bool {
  @number == before.number
    and identical(@target, before.target)
    and identical(@visible, before.visible)
    and @has_same_kind(before)
    and identical(@setbacks(), before.setbacks())
}

// Its target is now the newest inputs. If those that it took were unset, it has forgotten nothing.
spec fn Lane.takes_newest(self, before: Lane<Name, Value, Failure>) -> Bool {
  @has_same_newest(before)
    and @held().is_empty()
    and if every name, _ in before.held() { not before.target.facts.has(name) } {
      is_part_of(before.target.facts, @target.facts)
    }
}

spec fn Lane.holds_ordinary(self) -> Bool {
  any name, _ in @held() { not @is_live_input(name) }
}

spec fn Lane.changes_ordinary(self, before: Lane<Name, Value, Failure>) -> Bool {
  any name, node in @target.nodes {
    node.is_input and not @is_live_input(name) and @newest(name) != before.newest(name)
  }
}

// It has the inputs and the answers that it had, and no more.
internal spec fn Lane.has_same_values(self, before: Lane<Name, Value, Failure>) -> Bool {
  @keeps_target(before) and @has_same_newest(before) and @target.has_same_values(before.target)
}

// It was behind, and has taken the newest inputs. Its group shows those, or the target that it
// left. It can only still show what it did if that target met a failure.
internal spec fn Lane.leaves_target(
  self,
  before: Lane<Name, Value, Failure>,
  has_failed: Bool,
) -> Bool {
  not before.held().is_empty() and @held().is_empty() and every name, group in @visible.groups {
    (has_failed
        and before.visible.groups.get(name) is some(was)
        and identical(group.shown, was.shown))
      or (group.shown is some(shown)
        and (shown.is_taken_from(@target.facts, group.covers)
          or shown.completes(before.target.facts, group.covers)))
  }
}

// What a reply, a failure or a retry does, when it has made the ledger what it is.
internal spec fn Lane.follows_replies(
  self,
  before: Lane<Name, Value, Failure>,
  ledger: Ledger<Name, Value, Failure>,
) -> Bool {
  opaque

  @has_same_newest(before)
    and identical(@visible.paused, before.visible.paused)
    and (@keeps_target(before) or @leaves_target(before, before.target.may_fail_in(ledger)))
    and if not before.target.has_answer_in(ledger)
        and (before.held().is_empty() or not before.target.has_failure_in(ledger)) {
          @has_same_values(before)
        }
}

// This group is paused or not. The other groups, and the newest inputs, are as they were.
internal spec fn Lane.sets_paused(
  self,
  before: Lane<Name, Value, Failure>,
  group: Name,
  is_paused: Bool,
) -> Bool {
  @visible.sets_paused(before.visible, group, is_paused) and @has_same_newest(before)
}

internal spec fn Lane.has_unpaused_for(self, value: Name) -> Bool {
  any name, group in @visible.groups { not @visible.paused.has(name) and group.covers.has(value) }
}

// Each group that isn't paused shows what it did, and has the values and failures that it had.
internal spec fn Lane.leaves_unpaused_alone(self, before: Lane<Name, Value, Failure>) -> Bool {
  every name, group in @visible.groups {
    @visible.paused.has(name)
      or (identical(some(group), before.visible.groups.get(name))
        and @target.looks_the_same(before.target, group.covers))
  }
}

// The group is no longer paused, but nothing has been looked up for it yet.
spec fn Lane.unpauses(self, before: Lane<Name, Value, Failure>, group: Name) -> Bool {
  @has_same_shape(before)
    and identical(@held(), before.held())
    and identical(@setbacks(), before.setbacks())
    and identical(@target.facts, before.target.facts)
    and identical(@target.failures, before.target.failures)
    and (every name in @target.idle { before.target.idle.has(name) })
    and @visible.sets_paused(before.visible, group, false)
    and @visible.shows_only(before.visible, @target.facts)
    and every name, other in @visible.groups {
      name == group or identical(other, before.visible.groups[name])
    }
}

spec fn News.doubts_all(self, name: Name) -> Bool {
  any doubt in @doubts { doubt.name == name and doubt.reason is :idle }
}

internal spec fn News.is_empty(self) -> Bool {
  @asked.is_empty() and @doubts.is_empty() and @spared.is_empty() and @redraw.is_empty()
}

internal spec fn News.is_for<Name: Key + Copy + Owned, Value: Equal + Owned, Failure: Copy + Owned>(
  self,
  lanes: [Lane<Name, Value, Failure>],
) -> Bool {
  every entry in @asked { entry.0 < lanes.size }
}

// It has all that it had, and whatever else is asked is for this lane.
internal spec fn News.adds_to(self, earlier: News<Name, Value>, number: Size) -> Bool {
  (every entry in earlier.asked { @asked.has(entry) })
    and (every entry in @asked { entry.0 == number or earlier.asked.has(entry) })
    and goes_on_from(@doubts, earlier.doubts)
    and every name in earlier.redraw { @redraw.has(name) }
}

// The prover applies this by itself, each time that another lane adds to the news.
internal proof fn Lane.still_tells(
  self,
  before: Lane<Name, Value, Failure>,
  ledger: Ledger<Name, Value, Failure>,
  earlier: News<Name, Value>,
  news: News<Name, Value>,
  number: Size,
) {
  about @tells(before, ledger, earlier), news.adds_to(earlier, number)
  claim if @tells(before, ledger, earlier) and news.adds_to(earlier, number) {
    @tells(before, ledger, news)
  }
}

// A lane that a call doesn't concern has nothing to tell.
internal proof fn Lane.stays(self, ledger: Ledger<Name, Value, Failure>, news: News<Name, Value>) {
  require @is_sound(ledger), @is_served(ledger, news.asked, [])
  claim @tells(self, ledger, news) and @follows_replies(self, ledger) and @follows_inputs(self)
}

// Emptying the setbacks first makes no other difference.
internal proof fn Lane.follows_retry(
  self,
  first: Lane<Name, Value, Failure>,
  emptied: Lane<Name, Value, Failure>,
  ledger: Ledger<Name, Value, Failure>,
  news: News<Name, Value>,
) {
  require emptied.clears_setbacks(first, news.redraw)
  require @tells(emptied, ledger, news), @follows_replies(emptied, ledger)
  require not first.target.has_answer_in(ledger),
    first.held().is_empty() or not first.target.has_failure_in(ledger)
  claim @tells(first, ledger, news) and @has_same_values(first)
  claim if emptied.setbacks().is_empty() { @setbacks().is_empty() }
}

// Once a value's needs are known, its answer can't be superseded unless the target is left.
internal proof fn Lane.learns_answer(
  self,
  before: Lane<Name, Value, Failure>,
  ledger: Ledger<Name, Value, Failure>,
  news: News<Name, Value>,
  request: Request<Name, Value>,
  value: Value,
) {
  require @tells(before, ledger, news), ledger.holds_reply(request, value)
  claim if before.target.asks(request.name, request.arguments) and @keeps_target(before) {
    @target.facts.get(request.name) is some(fact) and fact.is_reply(request, value)
  }

  name = request.name
  if before.target.asks(name, request.arguments) and @keeps_target(before) {
    prove @reports(before, ledger, news)
    @target.still_asks_or_knows(before.target, name, request.arguments)
    ledger.goes_by_equality_with(name, request.arguments)
    prove not @target.asks(name, request.arguments)
    prove @target.facts.has(name) and request.arguments == @target.facts[name].arguments
  }
}

// A lane that knows no input has nothing to wait for.
internal proof fn Lane.takes_first_inputs(
  self,
  unset: Lane<Name, Value, Failure>,
  ledger: Ledger<Name, Value, Failure>,
  news: News<Name, Value>,
) {
  require unset.target.facts.is_empty(), not unset.visible.has_paused()
  require @tells(unset, ledger, news), @follows_inputs(unset)
  claim @held().is_empty()
}

internal proof fn Lane.outlasts_reply(
  self,
  before: Ledger<Name, Value, Failure>,
  ledger: Ledger<Name, Value, Failure>,
  request: Request<Name, Value>,
) {
  require @is_sound(before), @is_served(before, [], []), ledger.changes_only(before, request)
  require not before.is_answered(request.name, request.arguments)
  claim @is_sound(ledger) and @is_served(ledger, [], [request.name])
  claim @target.asks(request.name, request.arguments) or @is_served(ledger, [], [])

  before.goes_by_equality_with(request.name, request.arguments)
  prove every fact: Fact<Name, Value> {
    if before.holds(fact) { ledger.holds(fact) }
  }
}

internal proof fn Lane.outlasts_retry(
  self,
  before: Ledger<Name, Value, Failure>,
  ledger: Ledger<Name, Value, Failure>,
  names: [Name],
  retried: Target<Name, Value, Failure>,
) {
  require @is_sound(before),
    @is_served(before, [], []),
    ledger.forgets_failures(before, names, retried)
  claim @is_sound(ledger) and @is_served(ledger, [], names) and not @target.has_answer_in(ledger)
  claim @held().is_empty() or not @target.has_failure_in(ledger)

  @rests_while_paused()
  prove every fact: Fact<Name, Value> {
    if before.holds(fact) { ledger.holds(fact) }
  }
}

proof fn Lane.stays_backed(
  self,
  before: Lane<Name, Value, Failure>,
  ledger: Ledger<Name, Value, Failure>,
) {
  require before.is_backed_by(ledger), identical(@target.nodes, before.target.nodes)
  require @visible.shows_only(before.visible, @target.facts)
  require every name, fact in @target.facts { @target.is_input(name) or ledger.holds(fact) }
  claim @is_backed_by(ledger)

  prove every fact: Fact<Name, Value> {
    if @visible.shows(fact) {
      before.visible.shows(fact) or identical(@target.facts.get(fact.name), some(fact))
    }
  }
}

// Two steps in a row report what one would.
proof fn Lane.reports_on(
  self,
  between: Lane<Name, Value, Failure>,
  first: Lane<Name, Value, Failure>,
  ledger: Ledger<Name, Value, Failure>,
  news: News<Name, Value>,
  earlier: News<Name, Value>,
  earliest: News<Name, Value>,
) {
  require between.reports(first, ledger, earlier), @reports(between, ledger, news)
  require news.adds_to(earlier, @number), earlier.adds_to(earliest, @number)
  claim @reports(first, ledger, news) and news.adds_to(earliest, @number)
}

proof fn Lane.steps_past_setbacks(
  self,
  between: Lane<Name, Value, Failure>,
  first: Lane<Name, Value, Failure>,
  ledger: Ledger<Name, Value, Failure>,
  news: News<Name, Value>,
  earlier: News<Name, Value>,
  earliest: News<Name, Value>,
) {
  require between.changes_setbacks(first, earlier.redraw),
    @steps(between, ledger, news),
    @takes_newest(between)
  require news.adds_to(earlier, @number), earlier.adds_to(earliest, @number)
  claim @steps(first, ledger, news) and @takes_newest(first) and news.adds_to(earliest, @number)
}

// A target has an ordinary input's newest value, so a change to one is held until it's taken.
proof fn Lane.holds_each_change(self, first: Lane<Name, Value, Failure>) {
  require @only_holds(first), first.is_settled(), not first.is_asleep()
  claim @changes_ordinary(first) == @holds_ordinary()

  prove every name, _ in @held() {
    @is_live_input(name)
      or (@target.is_input(name)
        and not first.held().has(name)
        and @newest(name) != first.newest(name))
  }
}

proof fn Lane.takes_inputs(
  self,
  holding: Lane<Name, Value, Failure>,
  first: Lane<Name, Value, Failure>,
  ledger: Ledger<Name, Value, Failure>,
  news: News<Name, Value>,
) {
  require holding.only_holds(first),
    first.is_settled(),
    not first.is_asleep(),
    @steps(holding, ledger, news),
    @takes_newest(holding)
  require if holding.holds_ordinary() {
    @setbacks().is_empty()
  } else {
    holding.is_behind() and (not holding.waits() or holding.is_shown_by(holding.visible))
  }

  claim @tells(first, ledger, news) and @follows_inputs(first)

  holding.holds_each_change(first)
  prove holding.holds_ordinary() or @is_live_input(holding.held().key_at(0))
  prove @changes_ordinary(first) == holding.changes_ordinary(first)
  prove @reports(first, ledger, news) and @is_settled() and @moves_forward(first)
  prove if holding.is_shown_by(holding.visible) { @is_shown_by(first.visible) }
  if @only_sets_unset(first) and not @visible.has_paused() { holding.holds_only_unset(first) }
}

proof fn Lane.takes_changes(
  self,
  first: Lane<Name, Value, Failure>,
  changed: Map<Name, Stamped<Value>>,
  ledger: Ledger<Name, Value, Failure>,
  news: News<Name, Value>,
) {
  require @kind is :shared, @steps(first, ledger, news), not changed.is_empty()
  require every name, value in changed {
    @target.is_input(name)
      and @target.has_value(name, value)
      and not first.target.has_value(name, value)
  }

  require if every name, _ in changed { not first.target.facts.has(name) } {
    is_part_of(first.target.facts, @target.facts)
  }

  claim @tells(first, ledger, news) and @follows_inputs(first)

  prove every name, _ in changed { @newest(name) != first.newest(name) }
  prove changed.has(changed.key_at(0)) and @changes_ordinary(first)
  prove @reports(first, ledger, news) and @is_settled() and @moves_forward(first)
}

proof fn Lane.holds_inputs(
  self,
  first: Lane<Name, Value, Failure>,
  ledger: Ledger<Name, Value, Failure>,
  news: News<Name, Value>,
) {
  require @only_holds(first), first.is_sound(ledger), first.is_served(ledger, news.asked, [])
  require @is_asleep() or not @holds_ordinary()
  require not @is_behind() or (@waits() and not @is_shown_by(@visible))
  claim @tells(first, ledger, news) and @follows_inputs(first)

  prove @held().is_empty() or @is_live_input(@held().key_at(0)) or @is_asleep()
  prove @reports(first, ledger, news) and @is_settled() and @moves_forward(first)
}

// A lane that was behind had no unset input, so it isn't moved by setting only those.
proof fn Lane.holds_only_unset(self, first: Lane<Name, Value, Failure>) {
  require @only_holds(first), first.is_settled(), @only_sets_unset(first), not @visible.has_paused()
  require @holds_ordinary() or not @waits() or @is_shown_by(@visible)
  claim every name, _ in @held() { not @target.facts.has(name) }

  if first.held().is_empty() {
    prove every name, value in @held() {
      @target.is_input(name) and not @target.has_value(name, value)
    }
  } else {
    prove first.waits() and @waits()
    prove every name, node in @target.nodes {
      if node.is_input { @newest(name) == first.newest(name) }
    }

    @holds_each_change(first)
    prove not @holds_ordinary() and not @is_shown_by(@visible)
  }
}

proof fn Lane.goes_on_waiting(
  self,
  first: Lane<Name, Value, Failure>,
  ledger: Ledger<Name, Value, Failure>,
  news: News<Name, Value>,
) {
  require first.is_settled(),
    @steps(first, ledger, news),
    @keeps_target(first),
    not @is_behind() or @waits()
  require if not first.target.has_answer_in(ledger) { @target.has_same_values(first.target) }
  claim @tells(first, ledger, news) and @follows_replies(first, ledger)

  prove @target.has_same_inputs(first.target) and @has_same_newest(first)

  if @is_behind() {
    prove @is_live_input(@held().key_at(0))
    prove has_one_key(@visible.groups) and every _, group in @visible.groups { group.unknown != 0 }
    @visible.shows_the_same_until_complete(first.visible, @target.facts)

    prove not @is_shown_by(@visible)
  }

  prove @is_settled() and @moves_forward(first)
}

proof fn Lane.leaves(
  self,
  kept: Lane<Name, Value, Failure>,
  first: Lane<Name, Value, Failure>,
  ledger: Ledger<Name, Value, Failure>,
  news: News<Name, Value>,
) {
  require first.is_settled(),
    kept.keeps_target(first),
    kept.has_same_shape(first),
    kept.is_behind(),
    not kept.waits()
  require kept.target.reflects(ledger, [])
  require if not first.target.has_answer_in(ledger) { kept.target.has_same_values(first.target) }
  require @steps(kept, ledger, news), @takes_newest(kept), @reports(first, ledger, news)
  claim @tells(first, ledger, news) and @follows_replies(first, ledger)

  prove @is_live_input(kept.held().key_at(0))
  prove first.waits() and kept.target.has_same_inputs(first.target) and @has_same_newest(first)
  prove every _, group in kept.visible.groups {
    if group.shown is some(shown) and shown.is_taken_from(kept.target.facts, group.covers) {
      shown.completes(first.target.facts, group.covers)
    }
  }

  if kept.visible.is_complete() {
    prove every _, group in kept.visible.groups {
      group.shown is some(shown) and shown.is_taken_from(kept.target.facts, group.covers)
    }

    prove @leaves_target(first, false)
    prove first.target.has_answer_in(ledger)
  } else {
    failed = kept.target.failures.key_at(0)
    kept.target.may_use_what_it_asks(failed, kept.target.questions[failed])
    prove ledger.failure(failed, kept.target.questions[failed]) is not none
    prove first.target.may_use(failed, kept.target.questions[failed])
    prove first.target.may_fail_in(ledger) and @leaves_target(first, true)
    prove first.target.has_answer_in(ledger) or first.target.has_failure_in(ledger)
  }

  prove @is_settled() and @moves_forward(first)
}

internal proof fn Lane.stays_as_made(self, before: Lane<Name, Value, Failure>, plan: Plan<Name>) {
  require @has_same_shape(before)
  claim if before.is_shared_for(plan) { @is_shared_for(plan) }
  claim if before.is_own_for(plan) { @is_own_for(plan) }

  prove every name, group in before.visible.groups {
    @visible.groups.has(name) and identical(@visible.groups[name].covers, group.covers)
  }
}

// A lane that holds inputs back has only one group, so if that's paused, all its values are idle.
internal proof fn Lane.rests_while_paused(self) {
  require @is_settled()
  claim if not @held().is_empty() and @visible.has_paused() {
    every name: Name { not @target.questions.has(name) }
  }

  if not @held().is_empty() and @visible.has_paused() {
    prove (@is_live_input(@held().key_at(0)) or @is_asleep())
      and @visible.groups.has(@visible.paused.key_at(0))
    @visible.needs_what_is_covered()
  }
}

// Other groups' pauses make no difference to this one.
internal proof fn Lane.works_for(self, group: Name) {
  require @is_settled(), @visible.groups.has(group)
  claim if not @visible.paused.has(group) {
    (@held().is_empty() or @visible.groups[group].unknown != 0)
      and every name in @visible.groups[group].covers { not @target.idle.has(name) }
  }

  @visible.needs_what_is_covered()
  prove @held().is_empty() or @is_live_input(@held().key_at(0)) or @is_asleep()
  prove not @visible.has_paused() or @visible.groups.has(@visible.paused.key_at(0))
}

proof fn Lane.ends_pause(
  self,
  first: Lane<Name, Value, Failure>,
  group: Name,
  unneeded: [Name],
  ledger: Ledger<Name, Value, Failure>,
  news: News<Name, Value>,
) {
  require first.is_sound(ledger), first.is_served(ledger, news.asked, []), @has_same_shape(first)
  require identical(@held(), first.held()), @setbacks().is_empty(), news.redraw.has(group)
  require @visible.sets_paused(first.visible, group, true),
    @visible.shows_only(first.visible, @target.facts)
  require is_without(@target.facts, first.target.facts, unneeded),
    is_without(@target.questions, first.target.questions, unneeded),
    is_without(@target.failures, first.target.failures, unneeded)
  require every name: Name {
    @target.idle.has(name) == (first.target.idle.has(name) or unneeded.has(name))
  }

  require every name in unneeded { news.doubts_all(name) }
  require every name, other in @visible.groups {
    @visible.paused.has(name) or identical(other, first.visible.groups[name])
  }

  claim @tells(first, ledger, news) and @has_same_newest(first) and @leaves_unpaused_alone(first)

  @stays_backed(first, ledger)
  prove @target.has_same_inputs(first.target)
  prove every name, other in @visible.groups {
    @visible.paused.has(name) or every covered in other.covers { not unneeded.has(covered) }
  } by {
    @visible.needs_what_is_covered()
  }

  prove @visible.paused.has(group) and @visible.groups.has(group)
  prove @leaves_unpaused_alone(first) and @is_redrawn(first, news.redraw)
  prove every name, arguments in @target.questions {
    not unneeded.has(name) and identical(first.target.questions.get(name), some(arguments))
  }

  prove @is_served(ledger, news.asked, [])
  prove @target.doubts_what_it_left(first.target, news.doubts)
  prove @reports(first, ledger, news) and @is_settled() and @moves_forward(first)
}

proof fn Lane.stays_served(
  self,
  before: Lane<Name, Value, Failure>,
  group: Name,
  woken: [Name],
  ledger: Ledger<Name, Value, Failure>,
  news: News<Name, Value>,
) {
  require @unpauses(before, group),
    before.is_backed_by(ledger),
    before.is_served(ledger, news.asked, [])
  require every name: Name {
    woken.has(name) or identical(@target.questions.get(name), before.target.questions.get(name))
  }

  claim @is_backed_by(ledger) and @is_served(ledger, news.asked, woken)

  @stays_backed(before, ledger)
}

proof fn Lane.ends_resume(
  self,
  unpaused: Lane<Name, Value, Failure>,
  moved: Lane<Name, Value, Failure>,
  first: Lane<Name, Value, Failure>,
  group: Name,
  ledger: Ledger<Name, Value, Failure>,
  news: News<Name, Value>,
  earlier: News<Name, Value>,
  earliest: News<Name, Value>,
) {
  require moved.steps(first, ledger, earliest),
    moved.takes_newest(first),
    moved.setbacks().is_empty()
  require unpaused.unpauses(moved, group),
    earlier.adds_to(earliest, @number),
    earlier.redraw.has(group)
  require @steps(unpaused, ledger, news), @keeps_target(unpaused), news.adds_to(earlier, @number)
  claim @has_same_shape(first) and @tells(first, ledger, news) and @sets_paused(first, group, false)

  prove @has_same_shape(moved) and @has_same_newest(moved)
  prove @is_redrawn(moved, news.redraw)
  prove @reports(moved, ledger, news) and news.adds_to(earliest, @number)

  @reports_on(moved, first, ledger, news, earliest, earliest)
  prove @visible.shows_only(moved.visible, @target.facts)
  prove @visible.shows_only(first.visible, @target.facts)
  prove @is_settled() and @moves_forward(first)
}

internal proof fn Lane.outlasts_trim(
  self,
  before: Ledger<Name, Value, Failure>,
  ledger: Ledger<Name, Value, Failure>,
) {
  require @is_backed_by(before), @is_served(before, [], [])
  require every name: Name {
    every arguments: Arguments<Name, Value> {
      if @target.may_use(name, arguments) and @target.knows_needs(name) {
        identical(ledger.job(name, arguments), before.job(name, arguments))
      }
    }
  }

  require every fact: Fact<Name, Value> {
    if before.holds(fact) and @visible.shows(fact) { ledger.holds(fact) }
  }

  claim @is_backed_by(ledger) and @is_served(ledger, [], [])

  prove every name, arguments in @target.questions {
    @target.may_use(name, arguments) and @target.knows_needs(name)
  }

  prove every name, fact in @target.facts {
    @target.is_input(name)
      or (@target.may_use(fact.name, fact.arguments) and @target.knows_needs(fact.name))
  }
}

proof fn holding_lists_unshown<Name: Key + Copy + Owned, Value: Equal + Owned, Failure: Copy + Owned>(
  before: Lane<Name, Value, Failure>,
  live: LiveGroup<Name, Value, Failure>,
  inputs: Map<Name, Stamped<Value>>,
) {
  require every name, _ in inputs { before.target.is_input(name) }
  require before.kind is :live(was) and live.name == was.name and every name: Name {
    live.notes(was, name, inputs.get(name), before.target, before.visible)
  }

  claim lists_unshown(live.unshown, before.target, live.held, before.visible)

  if before.kind is :live(was) {
    unfold lists_unshown(was.unshown, before.target, was.held, before.visible)
    unfold lists_unshown(live.unshown, before.target, live.held, before.visible)
    prove every _, group in before.visible.groups {
      identical(group, before.visible.groups[live.name])
    }

    prove every name, value in inputs { newest_of(before.target, live.held, name) == value }
    prove every name: Name {
      inputs.has(name) or identical(newest_of(before.target, live.held, name), before.newest(name))
    }
  }
}

// A live group shows what it did, unless it now shows its target.
proof fn still_lists_unshown<Name: Key + Copy + Owned, Value: Equal + Owned, Failure: Copy + Owned>(
  before: Lane<Name, Value, Failure>,
  kind: Kind<Name, Value, Failure>,
  target: Target<Name, Value, Failure>,
  visible: Visible<Name, Value>,
) {
  require identical(target.nodes, before.target.nodes)
  require visible.shows_only(before.visible, target.facts), visible.is_caught_up(target.facts)
  require if kind is :live(live) {
    before.kind is :live(was)
      and (every name, value in live.held {
        target.is_input(name) and not target.has_value(name, value)
      })
      and (every name, node in target.nodes {
        if node.is_input {
          identical(newest_of(target, live.held, name), before.newest(name))
        }
      })
      and every name: Name {
        live.unshown.has(name)
          == if visible.shows_target() { live.held.has(name) } else { was.unshown.has(name) }
      }
  }

  claim if kind is :live(live) { lists_unshown(live.unshown, target, live.held, visible) }

  if kind is :live(live) and before.kind is :live(was) {
    unfold lists_unshown(was.unshown, before.target, was.held, before.visible)
    unfold lists_unshown(live.unshown, target, live.held, visible)
    visible.shows_target_or_the_same(before.visible, target.facts)
  }
}

// What a live group reads from its own sets is what a search of all its inputs would find.
proof fn Lane.agrees_with_live_group(self) {
  claim if @kind is :live(live) { live.is_waiting(@target, @visible) == @waits() }
  claim if @kind is :live(live) { live.shows_newest(@visible) == @is_shown_by(@visible) }

  if @kind is :live(live) {
    prove live.unset.is_empty() or live.unset.has(live.unset.key_at(0))
    unfold lists_unshown(live.unshown, @target, live.held, @visible)
    if not live.unshown.is_empty() {
      name = live.unshown.key_at(0)
      prove live.unshown.has(name)
      prove every _, group in @visible.groups {
        @target.is_input(name)
          and not (group.shown is some(shown)
            and @newest(name) is some(value)
            and shown.has_value(name, value))
      }
    }
  }
}
