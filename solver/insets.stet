// Proposes insets for the targets that the main view leaves out.

import ./geometry { Point, Rect, is_at_least }
import ./layouts { Layout, are_apart, is_sound_inset, left_out_of, loss, shows_members, without }
import ./options { InsetSize }
import ./outline { Outline }
import ./poses
import ./rivals { Rival }
import ./rooms { is_in_any }
import ./scene { Target, View }
import ./shots { Shot, are_indexes, is_pan_of, shows_all }
import ./spots { Bearing, Lane, Vacancies }
import ./stage { Pose, Slot, Stage }
import ./zoom { ZoomLimits, is_closer, is_closer_despite_levels, rounding_leaves_none_closer }

// The pixels short of a room's side that a pan stops, since rounding could spoil an exact fit.
const play = 0.01

// From many more pixels away than this, floats can't tell which of two spots is the nearer.
const horizon = 1e12

// The targets that an inset is meant for, and its view's center before and after any rounding.
data Trial { members: List<Int>, center: Point, rounded_center: Point }

// Adds insets for the targets that aren't in the main shot. That may be panned to make way, but it
// keeps its targets and its scale. A size that shows all the strays beats any that doesn't.
pub fn arrange(
  stage: Stage,
  targets: [Target],
  take main: Shot,
  strays: [Int],
  sizes: [InsetSize],
  limit: Size,
) -> Layout {
  proved require main.is_sound(stage, targets)
  proved require every size in sizes { is_at_least(size.padding, 0) }
  proved require every target in targets { target.is_valid() }
  claim result.is_sound(stage, targets) and result.keeps(main)
  claim result.insets.size <= limit

  if limit == 0 { return Layout { main, insets: [] } }

  waiting = left_out_of(main.members, targets)
  (first_size, first) = first_with_space(stage, targets, main, waiting, sizes, limit)
    else return Layout { main, insets: [] }

  // Another size has to drop less to displace it, so the larger of two such wins a tie.
  var best = first, least = loss(first, targets, waiting)
  for size in sizes {
    if least.is_empty() { break }
    if size == first_size { continue }

    (_, layout) = first_with_space(stage, targets, main, waiting, [size], limit) else continue
    lost = loss(layout, targets, waiting)
    if layout.has_insets_for(strays) and (lost < least or not best.has_insets_for(strays)) {
      best = layout
      least = lost
    }
  }

  best
}

// Returns the first of these sizes for which an inset has space, and the layout that it gives.
fn first_with_space(
  stage: Stage,
  targets: [Target],
  main: Shot,
  waiting: [Int],
  sizes: [InsetSize],
  limit: Size,
) -> (InsetSize, Layout)? {
  proved require main.is_sound(stage, targets)
  proved require every target in targets { target.is_valid() }
  proved require are_indexes(waiting, targets.size)
  proved require every size in sizes { is_at_least(size.padding, 0) }
  claim if result is some((_, layout)) {
    layout.is_sound(stage, targets) and layout.keeps(main) and layout.insets.size <= limit
  }

  var unmet = List<(InsetSize, Trial)>()
  for size in sizes {
    invariant every attempt in unmet {
      is_at_least(attempt.0.padding, 0) and are_indexes(attempt.1.members, targets.size)
    }

    trial = trial_for(stage, targets, waiting, size) else continue
    if place(stage, targets, main, waiting, trial, size, limit) is some(layout) {
      return (size, layout)
    }

    unmet.push((size, trial))
    panned = free_a_lane(stage, main, size, wish_for(trial.center, main.pose.view)) else continue
    if place(stage, targets, panned, waiting, trial, size, limit) is some(layout) {
      return (size, layout)
    }
  }

  // This comes last, since it moves the main view the furthest.
  for (size, trial) in unmet {
    panned =
      free_a_spot(stage, targets, main, size, wish_for(trial.center, main.pose.view)) else continue
    if place(stage, targets, panned, waiting, trial, size, limit) is some(layout) {
      return (size, layout)
    }
  }

  none
}

// Returns the layout in which the main shot gives up this size's strip and is then rounded, if it
// has any insets.
pub fn beside_a_strip(
  stage: Stage,
  targets: [Target],
  main: Shot,
  waiting: [Int],
  size: InsetSize,
  limit: Size,
) -> Layout? {
  proved require main.is_sound(stage, targets)
  proved require main.is_closest(stage, targets) and main.is_lean(targets)
  proved require every target in targets { target.is_valid() }
  proved require are_indexes(waiting, targets.size) and is_at_least(size.padding, 0)
  claim if result is some(layout) {
    layout.is_sound(stage, targets)
      and layout.main.members == main.members
      and identical(layout.main.group, main.group)
      and layout.main.scale() <= main.scale()
      and stage.is_excused(layout.main.pose, main.group)
      and is_a_rest(layout.main.pose.slot.box(), size, stage)
      and is_closest_beside(layout.main, size, stage, targets)
      and 0 < layout.insets.size <= limit
  }

  trial = try trial_for(stage, targets, waiting, size)
  moved = try give_up_a_strip(stage, main, size, wish_for(trial.center, main.pose.view))
  spec moved_scale = moved.scale()
  rounded = moved.rounded(stage)
  proof rounding_leaves_none_closer(stage.zoom, rounded.scale(), moved_scale)
  place(stage, targets, rounded, waiting, trial, size, limit)
}

// Whether a group would have the wanted scale beside this size's strip.
pub fn reaches_beside_a_strip(
  stage: Stage,
  group: Outline,
  size: InsetSize,
  wanted: F64,
  is_rounded: Bool,
) -> Bool {
  main =
    Shot { pose: poses.closest(stage, group) else return false, members: [], group }.raised(stage)
  if main.scale() < wanted { return false }

  // The wish only chooses among strips that are as good.
  moved = give_up_a_strip(stage, main, size, wish: stage.screen.middle()) else return false
  (if is_rounded { moved.rounded(stage) } else { moved }).scale() >= wanted
}

// Returns the main shot moved so as to free a lane, which is as near to the wish as it can be.
fn free_a_lane(stage: Stage, main: Shot, size: InsetSize, wish: Point) -> Shot? {
  proved require main.is_staged(stage)
  claim if result is some(panned) { is_pan_of(panned, main) and panned.is_staged(stage) }

  lanes = spots.lanes(stage.rooms, size.outer_width(), size.outer_height())
  for lane in lanes.sorted_by(lane => lane.strip.middle().distance_to(wish)) {
    if pan_into(stage, main, :beside(lane)) is some(panned) { return panned }
  }

  none
}

// Returns the main shot pushed against a side of some room, away from the wish if it can be, so as
// to free a spot. That may be in a corner that its targets don't reach, or in another room.
fn free_a_spot(stage: Stage, targets: [Target], main: Shot, size: InsetSize, wish: Point) -> Shot? {
  proved require main.is_sound(stage, targets)
  claim if result is some(panned) { is_pan_of(panned, main) and panned.is_staged(stage) }

  (width, height) = (size.outer_width(), size.outer_height())
  if spots.lanes(stage.rooms, width, height).is_empty() { return none }

  margins = 2 * (stage.padding + play)
  sides = spots.sides(
    stage.rooms,
    main.group.x.span(main.scale()) + margins,
    main.group.y.span(main.scale()) + margins,
  )

  for side in sides.sorted_by(side => -side.middle().distance_to(wish)) {
    panned = pan_into(stage, main, :inside(side)) else continue
    if not Vacancies(stage.rooms, footprints(panned, targets), width, height).is_empty() {
      return panned
    }
  }

  none
}

// Returns the main shot beside the strip that leaves it the largest scale. Among equals, that's the
// nearest to the wish.
fn give_up_a_strip(stage: Stage, main: Shot, size: InsetSize, wish: Point) -> Shot? {
  proved require main.is_staged(stage)
  claim if result is some(moved) {
    moved.members == main.members
      and identical(moved.group, main.group)
      and moved.is_staged(stage)
      and stage.is_excused(moved.pose, main.group)
      and is_a_rest(moved.pose.slot.box(), size, stage)
      and moved.scale() <= main.scale()
  }

  claim if result is some(moved) {
    every rival: Rival {
      if could_replace(rival, main, stage) and is_beside_a_strip(rival, size, stage) {
        not is_closer(rival.view.scale, moved.scale())
      }
    }
  }

  lanes = spots.lanes(stage.rooms, size.outer_width(), size.outer_height())
    .sorted_by(lane => lane.strip.middle().distance_to(wish))

  var found = List<Pose>()
  for done, lane in lanes {
    invariant every pose in found {
      stage.presents(pose, main.group)
        and stage.is_excused(pose, main.group)
        and pose.view.scale <= main.scale()
        and is_in_any(pose.slot.box(), stage.rooms)
        and is_a_rest(pose.slot.box(), size, stage)
    }

    invariant every rival: Rival {
      if could_replace(rival, main, stage)
          and (any earlier in lanes[..done] { earlier.rest.contains(rival.box) }) {
        any pose in found { rival.view.scale <= pose.view.scale }
      }
    }

    // Only rounding could let part of a room give a closer view than the whole.
    found.push(poses.beside_a_strip(stage, lane, main.group, main.scale()) else continue)
  }

  Shot { ..main, pose: try first_of_the_closest(found, stage.zoom) }
}

// Two scales don't tie if only one of them reaches a level.
fn first_of_the_closest(found: [Pose], zoom: ZoomLimits) -> Pose? {
  proved require zoom.is_valid() and every pose in found { zoom.allows(pose.view.scale) }
  claim if result is some(pose) {
    (any other in found { identical(other, pose) })
      and every other in found { not is_closer(other.view.scale, pose.view.scale) }
  }

  largest = try found.map(pose => pose.view.scale).max()
  found.first_where(
    pose => not is_closer(largest, pose.view.scale)
      and zoom.next_level(pose.view.scale) == zoom.next_level(largest)
  )
}

// Returns the main shot moved to the middle of a slot, if it fits there at the same scale.
fn pan_into(stage: Stage, main: Shot, slot: Slot) -> Shot? {
  proved require main.is_staged(stage)
  proved require is_in_any(slot.box(), stage.rooms)
  claim if result is some(panned) { is_pan_of(panned, main) and panned.is_staged(stage) }

  pose = try poses.panned(stage, main.pose, main.group, slot)
  Shot { ..main, pose }
}

fn footprints(shot: Shot, targets: [Target]) -> List<Rect> {
  proved require are_indexes(shot.members, targets.size)

  shot.members.map(index => shot.pose.view.footprint(targets[index]))
}

// Adds insets in the space that the main shot leaves free, given the trial for the first.
// Returns none if there wouldn't be any.
fn place(
  stage: Stage,
  targets: [Target],
  main: Shot,
  left_out: [Int],
  first_trial: Trial,
  size: InsetSize,
  limit: Size,
) -> Layout? {
  proved require main.is_sound(stage, targets) and is_at_least(size.padding, 0)
  proved require every target in targets { target.is_valid() }
  proved require are_indexes(left_out, targets.size)
    and are_indexes(first_trial.members, targets.size)
  claim if result is some(layout) {
    layout.is_sound(stage, targets)
      and identical(layout.main, main)
      and 0 < layout.insets.size <= limit
  }

  var insets = List<Shot>(), waiting = copy left_out
  drawn = footprints(main, targets)
  var vacancies = Vacancies(stage.rooms, drawn, size.outer_width(), size.outer_height())
  if vacancies.is_empty() { return none }

  from = spots.hull_of(drawn).middle()
  while insets.size < limit and not vacancies.is_empty() {
    decreases limit - insets.size

    // The insets so far are sound, and no spot that's left overlaps one of them or a framed target.
    invariant insets.size <= limit and are_apart(insets)
    invariant every inset in insets { is_sound_inset(inset, main, stage, targets) }
    invariant vacancies.are_free(stage.rooms, drawn)
    invariant vacancies.are_free(stage.rooms, insets.map(inset => inset.pose.view.screen))

    trial = if insets.is_empty() {
      first_trial
    } else {
      trial_for(stage, targets, waiting, size) else break
    }

    bearing = Bearing { from, toward: wish_for(trial.rounded_center, main.pose.view) }
    inset = next_inset(stage, targets, bearing, vacancies, waiting, trial, size) else break
    waiting = without(waiting, inset.members)
    vacancies = vacancies.without([inset.pose.view.screen])
    insets.push(inset)
  }

  if insets.is_empty() { none } else { Layout { main, insets } }
}

fn next_inset(
  stage: Stage,
  targets: [Target],
  bearing: Bearing,
  vacancies: Vacancies,
  waiting: [Int],
  trial: Trial,
  size: InsetSize,
) -> Shot? {
  proved require is_at_least(size.padding, 0) and every target in targets { target.is_valid() }
  proved require are_indexes(waiting, targets.size) and are_indexes(trial.members, targets.size)
  proved require vacancies.are_free(stage.rooms, [])
  claim if result is some(inset) {
    (any track in vacancies.tracks { is_in_any(inset.pose.view.screen, track.stretches) })
      and shows_members(inset, stage.zoom, targets)
  }

  spot = try vacancies.best_for(bearing)
  box = spot.shrunk(size.padding)
  prove spot.contains(box)

  // Rounding can leave the box a little smaller than the trial's. That comes out of the padding,
  // and if it still doesn't hold the trial's targets, the box chooses again.
  shortfall = max(0, max(size.width - box.width(), size.height - box.height()))
  inset_stage = Stage(box, [], stage.zoom, max(0, size.padding - shortfall))
  inset = try (shots.of_all(inset_stage, targets, trial.members)
    else shots.compose(inset_stage, targets, waiting))
  inset.rounded(inset_stage)
}

// An inset's place points to its targets, so those are chosen before it has a place.
fn trial_for(stage: Stage, targets: [Target], waiting: [Int], size: InsetSize) -> Trial? {
  proved require every target in targets { target.is_valid() }
  proved require are_indexes(waiting, targets.size)

  nowhere = Stage(Rect(0, 0, size.width, size.height), [], stage.zoom, size.padding)
  shot = try shots.compose(nowhere, targets, waiting)
  center = shot.pose.view.center
  Shot { pose, members, .. } = shot.rounded(nowhere)
  Trial { members, center, rounded_center: pose.view.center }
}

// Returns the point of the screen that an inset should be toward, which is where the main view
// draws its center. If that's beyond the horizon, it's brought nearer in the same direction.
fn wish_for(place: Point, main: View) -> Point {
  View { ..main, scale: min(main.scale, horizon / main.center.distance_to(place)) }.to_screen(place)
}

// Whether no rival that leaves a strip for this size shows the shot's targets any closer, but for
// rounding down to a level.
pub spec fn is_closest_beside(
  shot: Shot,
  size: InsetSize,
  stage: Stage,
  targets: [Target],
) -> Bool {
  every rival: Rival {
    if is_beside_a_strip(rival, size, stage) and shows_all(rival, targets, shot.members) {
      not is_closer_despite_levels(rival.view.scale, shot.scale(), stage.zoom)
    }
  }
}

// Whether a box is what this size's strip leaves of a room.
pub spec fn is_a_rest(box: Rect, size: InsetSize, stage: Stage) -> Bool {
  spots.is_a_rest(box, stage.rooms, size.outer_width(), size.outer_height())
}

pub spec fn is_beside_a_strip(rival: Rival, size: InsetSize, stage: Stage) -> Bool {
  stage.admits(rival) and any room in stage.rooms {
    rival.leaves_a_strip(room, size.outer_width(), size.outer_height())
  }
}

// Whether a rival shows the main shot's group, no closer than it does. A tight one is left out,
// since any view is at least as close as that.
spec fn could_replace(rival: Rival, main: Shot, stage: Stage) -> Bool {
  stage.admits(rival)
    and not rival.is_tight
    and rival.holds(main.group)
    and rival.view.scale <= main.scale()
}
