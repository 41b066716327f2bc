// Chooses a group's pose: its room, its scale, and whether it takes the allowance for rounding.
//
// A pose that takes the allowance is squeezed. That only happens on the main view's stage, and for
// one of three reasons, which Stage.is_excused repeats for the claims.
// - Its markers fill its slot, so zooming out wouldn't help. See `closer_if_squeezed`.
// - It has no other view, so it gets the least scale. See `closest_or_least` and `beside_a_strip`.
// - It would otherwise miss a level. See `at_scale`, which `raised` and `rounded` use.
// A pose that's squeezed may then stay so when it's `panned`.

import ./outline { Outline }
import ./rivals { Rival }
import ./spots { Lane }
import ./squeeze
import ./stage { Pose, Slot, Stage, is_no_further_out }
import ./zoom { ZoomLimits, is_closer }

// Returns the closest pose in any room. In a tie, one that isn't squeezed wins, and then the larger
// room.
pub fn closest(stage: Stage, group: Outline) -> Pose? {
  claim if result is some(pose) { stage.presents_in_a_room(pose, group) }

  claim if fills_a_room(stage, group) { result is not none }
  claim every room in stage.rooms {
    is_no_further_out(result?.view, stage.view_in(room, group, stage.zoom))
  }

  claim every rival: Rival {
    if stage.admits(rival) and not rival.is_tight and rival.holds(group) {
      is_no_further_out(result?.view, rival.view)
    }
  }

  var best: Pose? = none
  for room in stage.rooms {
    view = stage.view_in(room, group, stage.zoom) else continue
    if best is some(other) and other.view.scale >= view.scale { continue }
    best = Pose { view, slot: :inside(room) }
  }

  for room in squeeze.filled_boxes(stage, stage.rooms, group) {
    best = closer_if_squeezed(stage, :inside(room), group, stage.zoom, best)
  }

  best
}

// Returns the closest pose in any room, or else one that's squeezed in at the least scale.
pub fn closest_or_least(stage: Stage, group: Outline) -> Pose? {
  closest(stage, group) else squeeze.into_any_room(stage, group, stage.zoom.min)
}

// Whether closest_or_least would find a pose. This tries the cheapest first, and stops at any.
pub fn can_show(stage: Stage, group: Outline) -> Bool {
  claim every rival: Rival {
    if stage.admits(rival) and rival.holds(group) { result }
  }

  squeeze.into_any_room(stage, group, stage.zoom.min) is not none
    or stage.rooms.any(room => stage.view_in(room, group, stage.zoom) is not none)
    or fills_a_room(stage, group)
}

fn fills_a_room(stage: Stage, group: Outline) -> Bool {
  squeeze.filled_boxes(stage, stage.rooms, group).any(
    room => squeeze.as_closely_as_possible(stage, :inside(room), group, stage.zoom) is not none
  )
}

// Returns the closest pose in what a strip leaves, up to this scale. It does for that one slot what
// closest_or_least and raised do for the rooms.
pub fn beside_a_strip(stage: Stage, lane: Lane, group: Outline, greatest: F64) -> Pose? {
  proved require stage.zoom.allows(greatest)
  claim if result is some(pose) {
    stage.presents(pose, group)
      and stage.is_excused(pose, group)
      and pose.view.scale <= greatest
      and identical(pose.slot.box(), lane.rest)
  }

  claim every rival: Rival {
    if stage.admits_in(lane.rest, ZoomLimits { ..stage.zoom, max: greatest }, rival)
        and rival.holds(group) {
      is_no_further_out(result?.view, rival.view)
    }
  }

  zoom = ZoomLimits { ..stage.zoom, max: greatest }
  slot = Slot.beside(lane)
  var best = stage.view_in(lane.rest, group, zoom).map(view => Pose { view, slot })
  if not squeeze.filled_boxes(stage, [lane.rest], group).is_empty() {
    best = closer_if_squeezed(stage, slot, group, zoom, best)
  }

  pose = try (best else squeeze.into_slot(stage, slot, group, zoom.min))
  raised(stage, pose, group, zoom)
}

// Returns the group squeezed into a slot that its markers fill, if that's closer than the best pose
// so far, and otherwise that pose.
fn closer_if_squeezed(
  stage: Stage,
  slot: Slot,
  group: Outline,
  zoom: ZoomLimits,
  best: Pose?,
) -> Pose? {
  proved require zoom.is_valid() and stage.is_capped_by(zoom)
  proved require stage.is_filled(slot.box(), group.x.reach(), group.y.reach())
  proved require if best is some(other) { other.view.scale > 0 }
  claim is_no_further_out(result?.view, best?.view)
  claim if result is some(pose) and not identical(result, best) {
    stage.presents(pose, group)
      and stage.is_excused(pose, group)
      and zoom.allows(pose.view.scale)
      and identical(pose.slot, slot)
  }

  squeezed = squeeze.as_closely_as_possible(stage, slot, group, zoom) else return best
  if best is some(other) and not is_closer(squeezed.view.scale, other.view.scale) { return best }
  squeezed
}

// Returns the pose at the highest level above its own scale that the group fits at, but for a
// rounding error. If there's none, it stays as it is.
pub fn raised(stage: Stage, pose: Pose, group: Outline, zoom: ZoomLimits) -> Pose {
  proved require zoom.is_valid() and zoom.allows(pose.view.scale) and stage.is_capped_by(zoom)
  claim identical(result, pose) or is_raised(result, pose, stage, group, zoom)
  claim every rival: Rival {
    if pose.slot is :inside(_) and stage.admits_above(result.view.scale, zoom, rival) {
      not rival.holds(group)
    }
  }

  var highest = pose
  while one_level_up(stage, highest, group, zoom) is some(next) {
    decreases zoom.max.ordered_bits() - highest.view.scale.ordered_bits()

    highest = next
  }

  highest
}

// Returns the pose at the next level up, if the group fits there but for a rounding error. It keeps
// to its slot if it can, and always if that's beside a strip.
fn one_level_up(stage: Stage, pose: Pose, group: Outline, zoom: ZoomLimits) -> Pose? {
  proved require zoom.is_valid() and zoom.allows(pose.view.scale) and stage.is_capped_by(zoom)

  scale = try zoom.next_level(pose.view.scale)
  if at_scale(stage, pose.slot, group, scale) is some(next) { return next }
  if pose.slot is :beside(_) { return none }
  at_scale(stage, try squeeze.into_any_room(stage, group, scale)?.slot, group, scale)
}

// Returns the pose zoomed out to the nearest level, with the group in the middle of the same slot.
// It stays as it is if the group doesn't fit there, as when two long labels point at each other.
pub fn rounded(stage: Stage, pose: Pose, group: Outline) -> Pose {
  proved require stage.zoom.allows(pose.view.scale)

  scale = stage.zoom.rounded(pose.view.scale)
  if scale == pose.view.scale { return pose }
  at_scale(stage, pose.slot, group, scale) else pose
}

// Returns the pose moved to the middle of another slot, if the group fits there at the same scale.
// It's only squeezed if it already was.
pub fn panned(stage: Stage, pose: Pose, group: Outline, slot: Slot) -> Pose? {
  proved require stage.zoom.allows(pose.view.scale)

  moved = try at_scale(stage, slot, group, pose.view.scale)
  if moved.is_squeezed and not pose.is_squeezed { none } else { moved }
}

// Returns the pose in this slot at just this scale. It's only squeezed if it has to be.
fn at_scale(stage: Stage, slot: Slot, group: Outline, scale: F64) -> Pose? {
  proved require stage.zoom.allows(scale)
  claim if result is some(pose) {
    stage.presents(pose, group) and pose.view.scale == scale and identical(pose.slot, slot)
  }

  claim if result is some(pose) and pose.is_squeezed {
    stage.has_nothing_to_spare(slot.box(), group, scale)
  }

  claim if result is none { squeeze.into_slot(stage, slot, group, scale) is none }

  view = stage.view_in(slot.box(), group, ZoomLimits { min: scale, max: scale })
    else return squeeze.into_slot(stage, slot, group, scale)
  Pose { view, slot }
}

// Whether one pose is at a level above another, in the same slot or in another whole room.
spec fn is_raised(
  higher: Pose,
  pose: Pose,
  stage: Stage,
  group: Outline,
  zoom: ZoomLimits,
) -> Bool {
  stage.presents(higher, group)
    and stage.is_excused(higher, group)
    and zoom.allows(higher.view.scale)
    and zoom.is_level(higher.view.scale)
    and higher.view.scale > pose.view.scale
    and (identical(higher.slot, pose.slot)
      or (pose.slot is :inside(_) and stage.presents_in_a_room(higher, group)))
}
