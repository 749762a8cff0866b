// What a lane keeps for a group that depends on a live input. Such a group's target may be behind,
// so this holds the newer inputs, and says when it's time to take them. The target and the visible
// set that its methods are given are those of its lane.

import ./facts { Stamped }
import ./parts { Part, has_one_key }
import ./target { Target }
import ./visible { Visible }

internal type LiveGroup<Name: Key + Copy + Owned, Value: Equal + Owned, Failure: Copy + Owned> {
  internal readonly name: Name,
  // The inputs whose changes can wait.
  internal readonly live_inputs: Set<Name>,
  // The inputs that the target lacks.
  internal readonly unset: Set<Name>,
  // The newest value of each input for which the target has another.
  internal readonly held: Map<Name, Stamped<Value>>,
  // The inputs whose newest values aren't on show.
  internal readonly unshown: Set<Name>,
  // The failures of the last target that had any, if it was left only for newer live inputs.
  internal readonly setbacks: List<(Name, Failure)>,
}

// Starts with no input set.
internal fn LiveGroup.new(name: Name, part: Part<Name>) -> LiveGroup<Name, Value, Failure> {
  claim result.name == name and identical(result.live_inputs, part.live) and result.is_new(part)

  var unset = Set<Name>()
  for input, node in part.nodes {
    if node.is_input { unset.add(input) }
  }

  LiveGroup { name, live_inputs: part.live, unset, held: Map(), unshown: unset, setbacks: [] }
}

// Notes the newest inputs.
internal fn LiveGroup.hold(
  edit self,
  inputs: Map<Name, Stamped<Value>>,
  target: Target<Name, Value, Failure>,
  visible: Visible<Name, Value>,
) {
  proved require @is_alone_in(visible)
  claim identical(self, LiveGroup { ..old self, held: @held, unshown: @unshown })
  claim every name: Name { @notes(old self, name, inputs.get(name), target, visible) }

  group = visible.only_group()
  for name, value in inputs {
    invariant every each: Name {
      @notes(old self, each, if _rest.has(each) { none } else { inputs.get(each) }, target, visible)
    }

    if target.has_value(name, value) { @held.swap_remove(name) } else { @held[name] = value }
    if group.shows_value(name, value) { @unshown.swap_remove(name) } else { @unshown.add(name) }
  }
}

// Whether it holds a change to one of these inputs that can't wait.
internal fn LiveGroup.holds_ordinary(self, inputs: Map<Name, Stamped<Value>>) -> Bool {
  claim result == any name, _ in inputs { not @live_inputs.has(name) and @held.has(name) }

  inputs.any((name, _) => not @live_inputs.has(name) and @held.has(name))
}

// Each tick asks this, so it doesn't look up the name. The lane has no other group to be paused.
internal fn LiveGroup.is_paused(self, visible: Visible<Name, Value>) -> Bool {
  proved require @is_alone_in(visible)
  claim result == visible.paused.has(@name)

  visible.has_paused()
}

// Whether there are newer inputs to move on to. A paused group leaves them until it's resumed.
internal fn LiveGroup.is_behind(self, visible: Visible<Name, Value>) -> Bool {
  proved require @is_alone_in(visible)

  not @held.is_empty() and not @is_paused(visible)
}

// Whether the target isn't complete, but answers alone could complete it.
internal fn LiveGroup.is_waiting(
  self,
  target: Target<Name, Value, Failure>,
  visible: Visible<Name, Value>,
) -> Bool {
  proved require @is_alone_in(visible)

  @unset.is_empty() and target.failures.is_empty() and visible.only_group().unknown != 0
}

// Whether the inputs have come back to those on show.
internal fn LiveGroup.shows_newest(self, visible: Visible<Name, Value>) -> Bool {
  proved require @is_alone_in(visible)

  @unshown.is_empty() and visible.only_group().shown is not none
}

// Lets go of the inputs that were held, once the target has taken them.
internal fn LiveGroup.release(edit self) {
  claim identical(self, LiveGroup { ..old self, unset: @unset, held: @held }) and @held.is_empty()
  claim every name: Name {
    @unset.has(name) == ((old @unset).has(name) and not (old @held).has(name))
  }

  for name, _ in @held { @unset.swap_remove(name) }
  @held.clear()
}

// A complete target ends the setbacks. Once it's on show, so is each input that isn't held.
internal fn LiveGroup.note_shown(
  edit self,
  visible: Visible<Name, Value>,
  edit redraw: List<Name>,
) {
  proved require @is_alone_in(visible)
  claim @notes_shown(old self, visible) and @tells_setbacks(old self, redraw, old redraw)

  if visible.only_group().unknown != 0 { return }
  @replace_setbacks([], edit redraw)
  if @is_paused(visible) { return }
  @unshown.clear()
  for name, _ in @held { @unshown.add(name) }
}

internal fn LiveGroup.replace_setbacks(
  edit self,
  take setbacks: List<(Name, Failure)>,
  edit redraw: List<Name>,
) {
  claim identical(self, LiveGroup { ..old self, setbacks: old setbacks })
  claim @tells_setbacks(old self, redraw, old redraw)

  if setbacks.is_empty() and @setbacks.is_empty() { return }
  @setbacks = setbacks
  redraw.push(@name)
}

// The definitions below are for claims, and are never compiled.

internal spec fn LiveGroup.is_new(self, part: Part<Name>) -> Bool {
  @held.is_empty() and @setbacks.is_empty() and every name: Name {
    is_input = part.nodes.has(name) and part.nodes[name].is_input
    @unset.has(name) == is_input and @unshown.has(name) == is_input
  }
}

internal spec fn LiveGroup.is_alone_in(self, visible: Visible<Name, Value>) -> Bool {
  visible.groups.has(@name) and has_one_key(visible.groups)
}

// It has noted the value that this input was given, and is as it was if there was none.
internal spec fn LiveGroup.notes(
  self,
  before: LiveGroup<Name, Value, Failure>,
  name: Name,
  given: Stamped<Value>?,
  target: Target<Name, Value, Failure>,
  visible: Visible<Name, Value>,
) -> Bool {
  if given is some(value) {
    identical(@held.get(name), if target.has_value(name, value) { none } else { given })
      and visible.groups.has(@name)
      and @unshown.has(name) != visible.groups[@name].shows_value(name, value)
  } else {
    identical(@held.get(name), before.held.get(name))
      and @unshown.has(name) == before.unshown.has(name)
  }
}

internal spec fn LiveGroup.notes_shown(
  self,
  before: LiveGroup<Name, Value, Failure>,
  visible: Visible<Name, Value>,
) -> Bool {
  identical(self, LiveGroup { ..before, unshown: @unshown, setbacks: @setbacks })
    and (if visible.is_complete() {
      @setbacks.is_empty()
    } else {
      identical(@setbacks, before.setbacks)
    })
    and every name: Name {
      @unshown.has(name)
        == if visible.shows_target() { @held.has(name) } else { before.unshown.has(name) }
    }
}

// The list has all that it had, and has this group if its setbacks have changed.
internal spec fn LiveGroup.tells_setbacks(
  self,
  before: LiveGroup<Name, Value, Failure>,
  redraw: [Name],
  earlier: [Name],
) -> Bool {
  (every name in earlier { redraw.has(name) })
    and (identical(@setbacks, before.setbacks) or redraw.has(@name))
}
