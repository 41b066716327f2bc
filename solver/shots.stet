// Chooses which targets to show when a stage can't show them all.

import ./crowd
import ./geometry { Rect }
import ./outline { Outline, is_within }
import ./poses
import ./rivals { Rival }
import ./rooms { is_in_any }
import ./scene { Marker, Target }
import ./stage { Pose, Stage }
import ./zoom { rounding_keeps_next_level }

// Markers that are within this many pixels of a room's size fill it.
const no_space = 1e-6

// A pose, with the indexes and the outline of the targets that it shows.
pub data Shot { pose: Pose, members: List<Int>, group: Outline }

pub fn Shot.scale(self) -> F64 { @pose.view.scale }

pub fn Shot.footprints(self, targets: [Target]) -> List<Rect> {
  proved require are_indexes(@members, targets.size)

  @members.map(index => @pose.view.footprint(targets[index]))
}

// Returns the shot at the level above, if it's only short of that by a rounding error.
pub fn Shot.raised(take self, stage: Stage) -> Shot {
  proved require @is_staged(stage)
  claim result.members == @members and identical(result.group, @group)
  claim result.is_staged(stage)
  claim if stage.presents_in_a_room(@pose, @group) {
    stage.presents_in_a_room(result.pose, @group) and result.has_its_level(stage)
  }

  claim identical(result.pose.view, @pose.view)
    or (result.scale() > @scale() and stage.zoom.is_level(result.scale()))

  pose = poses.raised(stage, @pose, @group, stage.zoom)
  Shot { ..self, pose }
}

// Returns the shot zoomed out to the nearest level, if its targets fit there.
pub fn Shot.rounded(take self, stage: Stage) -> Shot {
  proved require @is_staged(stage)
  claim result.members == @members and identical(result.group, @group)
  claim result.is_staged(stage) and identical(result.pose.slot, @pose.slot)
  claim if stage.is_excused(@pose, @group) { stage.is_excused(result.pose, @group) }
  claim result.scale() == @scale() or result.scale() == stage.zoom.rounded(@scale())
  claim result.scale() <= @scale() and stage.zoom.is_as_close(result.scale(), @scale())

  pose = poses.rounded(stage, @pose, @group)
  Shot { ..self, pose }
}

// Shows all the candidates, which are indexes of targets, or else the most important ones that fit.
// Returns none if not even one does.
pub fn compose(stage: Stage, targets: [Target], candidates: [Int]) -> Shot? {
  proved require every target in targets { target.is_valid() }
  proved require are_indexes(candidates, targets.size)
  claim never panics
  claim if result is some(shot) { shot.is_composed(stage, targets) }

  claim every index in candidates { is_accounted_for(index, members_of(result), stage, targets) }

  of_all(stage, targets, candidates) else of_most_important(stage, targets, candidates)
}

// Shows all the candidates, or returns none if they don't fit together. They may be squeezed if
// their markers fill a room, but not just to fit at the least scale.
pub fn of_all(stage: Stage, targets: [Target], candidates: [Int]) -> Shot? {
  proved require every target in targets { target.is_valid() }
  proved require are_indexes(candidates, targets.size)
  claim never panics
  claim if result is some(shot) { shot.is_composed(stage, targets) }

  claim if result is some(shot) { shot.members == candidates }

  first = targets[try candidates.first()]
  var group = Outline(first)
  for done, index in candidates {
    invariant is_made_of(group, targets, candidates[..max(done, 1)])

    if stage.separates(first, targets[index]) { return none }
    group = group.including(targets[index])
  }

  Shot { pose: try poses.closest(stage, group), members: candidates, group }
}

fn of_most_important(stage: Stage, targets: [Target], candidates: [Int]) -> Shot? {
  proved require every target in targets { target.is_valid() }
  proved require are_indexes(candidates, targets.size)
  claim never panics
  claim if result is some(shot) { shot.is_composed(stage, targets) }

  claim every index in candidates { is_accounted_for(index, members_of(result), stage, targets) }

  possible = candidates.filter(index => poses.can_show(stage, Outline(targets[index])))
  queue = in_order_of_preference(stage, targets, possible)

  prove every index in candidates { possible.has(index) or is_never_shown(index, stage, targets) }

  first = try queue.first()
  prove every index in candidates {
    queue.has(index) or is_accounted_for(index, [first], stage, targets)
  } by {
    if possible.has(index) and not queue.has(index) {
      far_target_is_accounted_for(index, first, stage, targets)
    }
  }

  var group = Outline(targets[first]), members: List<Int> = [first]
  for done, index in queue[1..] {
    invariant every member in members {
      targets[member].importance >= targets[queue[done]].importance
    }

    invariant every earlier in queue[..done + 1] {
      is_accounted_for(earlier, members, stage, targets)
    }

    invariant every other in candidates {
      queue.has(other) or is_accounted_for(other, members, stage, targets)
    }

    invariant not members.is_empty() and encloses_all(group, targets, members)
    invariant poses.can_show(stage, group) and is_made_of(group, targets, members)

    grown = group.including(targets[index])
    if not poses.can_show(stage, grown) {
      prove is_accounted_for(index, members, stage, targets)
      continue
    }

    group = grown
    members.push(index)
  }

  pose = poses.closest_or_least(stage, group)
    else panic("the group only grew while the stage could show it")
  Shot { pose, members, group }
}

// The most important come first. Equals go by their distance from the thickest crowd of the most
// important, so that a stray can't win the view just by being first in the list. Those that are
// too far from the first to join it are left out, which saves sorting them.
fn in_order_of_preference(stage: Stage, targets: [Target], candidates: [Int]) -> List<Int> {
  proved require are_indexes(candidates, targets.size)
  proved require candidates.is_empty() or not stage.rooms.is_empty()
  claim never panics
  claim result.is_empty() == candidates.is_empty()
    and every index in result { candidates.has(index) }
  claim every index in candidates {
    targets[result[0]].importance >= targets[index].importance
      and (result.has(index) or stage.separates(targets[result[0]], targets[index]))
  }

  claim every i in 1..result.size {
    targets[result[i - 1]].importance >= targets[result[i]].importance
  }

  highest = candidates.map(index => targets[index].importance).max() else return []
  leaders = candidates.filter(index => targets[index].importance == highest)
  places = leaders.map(index => targets[index].bounds.middle())

  (width, height) = crowd_window(stage, targets, leaders)
  focus = crowd.heart(places, width, height) else panic("some candidate has the highest importance")

  first = leaders.min_by(index => targets[index].bounds.middle().distance_to(focus))
    else panic("some candidate has the highest importance")

  var rest = candidates.filter(
    index => index != first and not stage.separates(targets[first], targets[index])
  )
  rest.sort_by(index => targets[index].bounds.middle().distance_to(focus))
  rest.sort_with((a, b) => targets[a].importance > targets[b].importance)
  [first] + rest
}

// Returns the width and height of the world in which these targets count as one crowd. It's what
// the padding and their average marker leave of the largest room that holds those, at the least
// scale.
fn crowd_window(stage: Stage, targets: [Target], indexes: [Int]) -> (F64, F64) {
  proved require are_indexes(indexes, targets.size) and not stage.rooms.is_empty()

  var across = 0.0, down = 0.0
  for index in indexes {
    marker = targets[index].marker
    across += marker.left + marker.right
    down += marker.top + marker.bottom
  }

  across = across / F64(indexes.size) + 2 * stage.padding
  down = down / F64(indexes.size) + 2 * stage.padding
  room = stage.rooms.first_where(
    room => min(room.width() - across, room.height() - down) >= -no_space
  ) else stage.rooms[0]

  (in_the_world(room.width() - across, stage), in_the_world(room.height() - down, stage))
}

// Markers that fill a room only share a view if they're in line, even with a least scale of 0.
fn in_the_world(pixels: F64, stage: Stage) -> F64 {
  if pixels > no_space { pixels / stage.zoom.min } else { 0 }
}

// Whether a shot has some targets, and its view shows each of them in one of the stage's rooms.
pub spec fn Shot.is_sound(self, stage: Stage, targets: [Target]) -> Bool {
  not @members.is_empty() and encloses_all(@group, targets, @members) and @is_staged(stage)
}

pub spec fn Shot.is_staged(self, stage: Stage) -> Bool {
  stage.presents(@pose, @group) and is_in_any(@pose.slot.box(), stage.rooms)
}

pub spec fn is_pan_of(panned: Shot, main: Shot) -> Bool {
  panned.members == main.members
    and identical(panned.group, main.group)
    and panned.scale() == main.scale()
    and (main.pose.is_squeezed or not panned.pose.is_squeezed)
}

// Whether a shot is the closest of its targets in any whole room, before it's rounded down.
pub spec fn Shot.is_composed(self, stage: Stage, targets: [Target]) -> Bool {
  @is_sound(stage, targets)
    and @is_closest(stage, targets)
    and @is_lean(targets)
    and stage.presents_in_a_room(@pose, @group)
}

// Whether no rival shows the shot's group at the next level, even with nothing to spare.
pub spec fn Shot.has_its_level(self, stage: Stage) -> Bool {
  every rival: Rival {
    if stage.admits_above(@scale(), stage.zoom, rival) { not rival.holds(@group) }
  }
}

// Whether no rival shows the shot's targets at a larger scale.
pub spec fn Shot.is_closest(self, stage: Stage, targets: [Target]) -> Bool {
  every rival: Rival {
    if stage.admits(rival) and shows_all(rival, targets, @members) { rival.view.scale <= @scale() }
  }
}

// Whether no rival shows them at a larger scale, short of the next level if the shot is at one.
pub spec fn Shot.is_closest_but_for_levels(self, stage: Stage, targets: [Target]) -> Bool {
  @has_its_level(stage) and every rival: Rival {
    if stage.admits(rival) and shows_all(rival, targets, @members) {
      stage.zoom.is_as_close(@scale(), rival.view.scale)
    }
  }
}

pub proof fn rounding_keeps_closest(exact: Shot, rounded: Shot, stage: Stage, targets: [Target]) {
  require exact.is_closest(stage, targets), exact.has_its_level(stage)
  require rounded.members == exact.members, identical(rounded.group, exact.group)
  require stage.zoom.allows(exact.scale())
  require rounded.scale() == exact.scale() or rounded.scale() == stage.zoom.rounded(exact.scale())
  claim rounded.is_closest_but_for_levels(stage, targets)

  prove every rival: Rival {
    if stage.admits_above(rounded.scale(), stage.zoom, rival) {
      stage.admits_above(exact.scale(), stage.zoom, rival)
    }
  } by {
    if rounded.scale() != exact.scale() {
      rounding_keeps_next_level(stage.zoom, exact.scale(), rival.view.scale)
    }
  }
}

// Whether a shot's outline asks for no more room than its targets do.
pub spec fn Shot.is_lean(self, targets: [Target]) -> Bool { is_made_of(@group, targets, @members) }

// Whether a target is among the members, or else no rival shows it along with those of them that
// are at least as important.
pub spec fn is_accounted_for(index: Int, members: [Int], stage: Stage, targets: [Target]) -> Bool {
  0 <= index < targets.size
    and (members.has(index) or every rival: Rival {
      if stage.admits(rival) and rival.shows(targets[index]) {
        any member in members {
          0 <= member < targets.size
            and targets[member].importance >= targets[index].importance
            and not rival.shows(targets[member])
        }
      }
    })
}

proof fn far_target_is_accounted_for(index: Int, first: Int, stage: Stage, targets: [Target]) {
  require 0 <= index < targets.size, 0 <= first < targets.size
  require targets[first].is_valid(), targets[index].is_valid()
  require targets[first].importance >= targets[index].importance
  require stage.separates(targets[first], targets[index])
  claim is_accounted_for(index, [first], stage, targets)
}

spec fn is_never_shown(index: Int, stage: Stage, targets: [Target]) -> Bool {
  is_accounted_for(index, [], stage, targets)
}

pub spec fn members_of(shot: Shot?) -> [Int] {
  if shot is some(found) { found.members } else { [] }
}

// Whether an outline asks for no more room than these targets do.
spec fn is_made_of(group: Outline, targets: [Target], indexes: [Int]) -> Bool {
  (every rival: Rival {
    if shows_all(rival, targets, indexes) { rival.holds(group) }
  })
    and (every bound: Marker {
      if are_within(bound, targets, indexes) { group.is_within(bound) }
    })
}

pub spec fn are_within(bound: Marker, targets: [Target], indexes: [Int]) -> Bool {
  every index in indexes {
    0 <= index < targets.size and is_within(targets[index].marker, bound)
  }
}

pub spec fn shows_all(rival: Rival, targets: [Target], indexes: [Int]) -> Bool {
  every index in indexes { 0 <= index < targets.size and rival.shows(targets[index]) }
}

pub spec fn are_indexes(indexes: [Int], count: Int) -> Bool {
  every index in indexes { 0 <= index < count }
}

pub spec fn encloses_all(group: Outline, targets: [Target], indexes: [Int]) -> Bool {
  every index in indexes { 0 <= index < targets.size and group.encloses(targets[index]) }
}
