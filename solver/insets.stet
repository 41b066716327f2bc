// Proposes insets for the targets that the main view leaves out.

import ./geometry { Point, Rect, is_at_least }
import ./layouts { Layout, are_apart, is_sound_inset, shows_members, without }
import ./options { InsetSize }
import ./pans
import ./rooms { is_in_any }
import ./scene { Target, View }
import ./shots { Shot, are_indexes }
import ./spots { Bearing, Vacancies }
import ./stage { Stage }
import ./strips { is_a_rest, is_closest_beside }
import ./zoom { rounding_leaves_none_closer }

// From many more pixels away than this, floats can't tell which of two spots is the nearer.
const horizon = 1e12

// The targets that an inset is meant for, and its view's center before and after any rounding.
data Trial { members: List<Int>, center: Point, rounded_center: Point }

// Returns the layout for the first of these sizes for which an inset has space. The main shot may
// be panned to make way, but it keeps its targets and its scale.
pub fn first_with_space(
  stage: Stage,
  targets: [Target],
  main: Shot,
  waiting: [Int],
  sizes: [InsetSize],
  limit: Size,
) -> Layout? {
  proved require main.is_sound(stage, targets)
  proved require every target in targets { target.is_valid() }
  proved require are_indexes(waiting, targets.size)
  proved require every size in sizes { is_at_least(size.padding, 0) }
  claim if result is some(layout) {
    layout.is_sound(stage, targets) and layout.keeps(main) and layout.insets.size <= limit
  }

  var unmet = List<(InsetSize, Trial)>()
  for size in sizes {
    invariant every attempt in unmet {
      is_at_least(attempt.0.padding, 0) and are_indexes(attempt.1.members, targets.size)
    }

    trial = trial_for(stage, targets, waiting, size) else continue
    if place(stage, targets, main, waiting, trial, size, limit) is some(layout) { return layout }

    unmet.push((size, trial))
    panned =
      pans.free_a_lane(stage, main, size, wish_for(trial.center, main.pose.view)) else continue
    if place(stage, targets, panned, waiting, trial, size, limit) is some(layout) { return layout }
  }

  // This comes last, since it moves the main view the furthest.
  for (size, trial) in unmet {
    panned = pans.free_a_spot(stage, targets, main, size, wish_for(trial.center, main.pose.view))
      else continue
    if place(stage, targets, panned, waiting, trial, size, limit) is some(layout) { return layout }
  }

  none
}

// Returns the layout in which the main shot gives up this size's strip and is then rounded, if it
// has any insets.
pub fn beside_a_strip(
  stage: Stage,
  targets: [Target],
  main: Shot,
  waiting: [Int],
  size: InsetSize,
  limit: Size,
) -> Layout? {
  proved require main.is_sound(stage, targets)
  proved require main.is_closest(stage, targets) and main.is_lean(targets)
  proved require every target in targets { target.is_valid() }
  proved require are_indexes(waiting, targets.size) and is_at_least(size.padding, 0)
  claim if result is some(layout) {
    layout.is_sound(stage, targets)
      and layout.main.members == main.members
      and identical(layout.main.group, main.group)
      and layout.main.scale() <= main.scale()
      and stage.is_excused(layout.main.pose, main.group)
      and is_a_rest(layout.main.pose.slot.box(), size, stage)
      and is_closest_beside(layout.main, size, stage, targets)
      and 0 < layout.insets.size <= limit
  }

  trial = try trial_for(stage, targets, waiting, size)
  moved = try strips.give_up_one(stage, main, size, wish_for(trial.center, main.pose.view))
  spec moved_scale = moved.scale()
  rounded = moved.rounded(stage)
  proof rounding_leaves_none_closer(stage.zoom, rounded.scale(), moved_scale)
  place(stage, targets, rounded, waiting, trial, size, limit)
}

// Adds insets in the space that the main shot leaves free, given the trial for the first.
// Returns none if there wouldn't be any.
fn place(
  stage: Stage,
  targets: [Target],
  main: Shot,
  left_out: [Int],
  first_trial: Trial,
  size: InsetSize,
  limit: Size,
) -> Layout? {
  proved require main.is_sound(stage, targets) and is_at_least(size.padding, 0)
  proved require every target in targets { target.is_valid() }
  proved require are_indexes(left_out, targets.size)
    and are_indexes(first_trial.members, targets.size)
  claim if result is some(layout) {
    layout.is_sound(stage, targets)
      and identical(layout.main, main)
      and 0 < layout.insets.size <= limit
  }

  var insets = List<Shot>(), waiting = copy left_out
  drawn = main.footprints(targets)
  var vacancies = Vacancies(stage.rooms, drawn, size.outer_width(), size.outer_height())
  if vacancies.is_empty() { return none }

  from = spots.hull_of(drawn).middle()
  while insets.size < limit and not vacancies.is_empty() {
    decreases limit - insets.size

    // Each inset so far shows its own targets, and hides no framed one.
    invariant every inset in insets { is_sound_inset(inset, main, stage, targets) }

    // They're apart, and no spot that's left overlaps one of them or a framed target.
    invariant insets.size <= limit and are_apart(insets)
    invariant vacancies.are_free(stage.rooms, drawn)
    invariant vacancies.are_free(stage.rooms, insets.map(inset => inset.pose.view.screen))

    trial = if insets.is_empty() {
      first_trial
    } else {
      trial_for(stage, targets, waiting, size) else break
    }

    bearing = Bearing { from, toward: wish_for(trial.rounded_center, main.pose.view) }
    inset = next_inset(stage, targets, bearing, vacancies, waiting, trial, size) else break
    waiting = without(waiting, inset.members)
    vacancies = vacancies.without([inset.pose.view.screen])
    insets.push(inset)
  }

  if insets.is_empty() { none } else { Layout { main, insets, inset_size: size } }
}

fn next_inset(
  stage: Stage,
  targets: [Target],
  bearing: Bearing,
  vacancies: Vacancies,
  waiting: [Int],
  trial: Trial,
  size: InsetSize,
) -> Shot? {
  proved require is_at_least(size.padding, 0) and every target in targets { target.is_valid() }
  proved require are_indexes(waiting, targets.size) and are_indexes(trial.members, targets.size)
  proved require vacancies.are_free(stage.rooms, [])
  claim if result is some(inset) {
    (any track in vacancies.tracks { is_in_any(inset.pose.view.screen, track.stretches) })
      and shows_members(inset, stage.zoom, targets)
  }

  spot = try vacancies.best_for(bearing)
  box = spot.shrunk(size.padding)
  prove spot.contains(box)

  // Rounding can leave the box a little smaller than the trial's. That comes out of the padding,
  // and if it still doesn't hold the trial's targets, the box chooses again.
  shortfall = max(0, max(size.width - box.width(), size.height - box.height()))
  inset_stage = Stage(box, [], stage.zoom, max(0, size.padding - shortfall))
  inset = try (shots.of_all(inset_stage, targets, trial.members)
    else shots.compose(inset_stage, targets, waiting))
  inset.rounded(inset_stage)
}

// An inset's place points to its targets, so those are chosen before it has a place.
fn trial_for(stage: Stage, targets: [Target], waiting: [Int], size: InsetSize) -> Trial? {
  proved require every target in targets { target.is_valid() }
  proved require are_indexes(waiting, targets.size)

  nowhere = Stage(Rect(0, 0, size.width, size.height), [], stage.zoom, size.padding)
  shot = try shots.compose(nowhere, targets, waiting)
  center = shot.pose.view.center
  Shot { pose, members, .. } = shot.rounded(nowhere)
  Trial { members, center, rounded_center: pose.view.center }
}

// Returns the point of the screen that an inset should be toward, which is where the main view
// draws its center. If that's beyond the horizon, it's brought nearer in the same direction.
fn wish_for(center: Point, main: View) -> Point {
  View { ..main, scale: min(main.scale, horizon / main.center.distance_to(center)) }.to_screen(
    center
  )
}
