// Makes room for an inset, by having the main view give up a strip along one edge of a room.

import ./geometry { Point, Rect }
import ./options { InsetSize }
import ./outline { Outline }
import ./poses
import ./rivals { Rival }
import ./rooms { is_in_any }
import ./scene { Target }
import ./shots { Shot, shows_all }
import ./spots { Lane }
import ./stage { Pose, Stage }
import ./zoom { ZoomLimits, is_closer, is_closer_despite_levels }

// Returns the main shot beside the strip that leaves it the largest scale. Among equals, that's the
// nearest to the wish.
pub fn give_up_one(stage: Stage, main: Shot, size: InsetSize, wish: Point) -> Shot? {
  proved require main.is_staged(stage)
  claim if result is some(moved) {
    moved.members == main.members
      and identical(moved.group, main.group)
      and moved.is_staged(stage)
      and stage.is_excused(moved.pose, main.group)
      and is_a_rest(moved.pose.slot.box(), size, stage)
      and moved.scale() <= main.scale()
  }

  claim if result is some(moved) {
    every rival: Rival {
      if could_replace(rival, main.group, main.scale(), stage)
          and is_beside_a_strip(rival, size, stage) {
        not is_closer(rival.view.scale, moved.scale())
      }
    }
  }

  pose = try closest_beside(stage, lanes_nearest(wish, stage, size), main.group, main.scale())
  Shot { ..main, pose }
}

// Whether a group would have the wanted scale beside this size's strip.
pub fn leaves_scale(
  stage: Stage,
  group: Outline,
  size: InsetSize,
  wanted: F64,
  is_rounded: Bool,
) -> Bool {
  in_a_room = poses.closest(stage, group) else return false
  greatest = poses.raised(stage, in_a_room, group, stage.zoom).view.scale
  if greatest < wanted { return false }

  // There's no inset yet, so a tie goes to the most central strip. Strips that tie can differ by a
  // rounding error, which decides a gain that has nothing to spare.
  lanes = lanes_nearest(stage.screen.middle(), stage, size)
  pose = closest_beside(stage, lanes, group, greatest) else return false
  (if is_rounded { poses.rounded(stage, pose, group) } else { pose }).view.scale >= wanted
}

// Returns the lanes for this size of inset, from the nearest to a point of the screen outward.
pub fn lanes_nearest(point: Point, stage: Stage, size: InsetSize) -> List<Lane> {
  spots.lanes(stage.rooms, size.outer_width(), size.outer_height())
    .sorted_by(lane => lane.strip.middle().distance_to(point))
}

// Returns the closest pose beside any of these lanes, and in a tie the first. The greatest scale is
// the group's in a whole room, since only rounding could let part of one give a closer view.
fn closest_beside(stage: Stage, lanes: [Lane], group: Outline, greatest: F64) -> Pose? {
  proved require stage.zoom.allows(greatest)
  proved require every lane in lanes { is_in_any(lane.rest, stage.rooms) }
  claim if result is some(pose) { is_beside_one(pose, lanes, group, greatest, stage) }

  claim if result is some(pose) {
    every rival: Rival {
      if could_replace(rival, group, greatest, stage)
          and (any lane in lanes { lane.rest.contains(rival.box) }) {
        not is_closer(rival.view.scale, pose.view.scale)
      }
    }
  }

  var found = List<Pose>()
  for done, lane in lanes {
    invariant every pose in found { is_beside_one(pose, lanes, group, greatest, stage) }

    invariant every rival: Rival {
      if could_replace(rival, group, greatest, stage)
          and (any earlier in lanes[..done] { earlier.rest.contains(rival.box) }) {
        any pose in found { rival.view.scale <= pose.view.scale }
      }
    }

    if poses.beside_a_strip(stage, lane, group, greatest) is some(pose) { found.push(pose) }
  }

  first_of_the_closest(found, stage.zoom)
}

// Two scales don't tie if only one of them reaches a level.
fn first_of_the_closest(found: [Pose], zoom: ZoomLimits) -> Pose? {
  proved require zoom.is_valid() and every pose in found { zoom.allows(pose.view.scale) }
  claim if result is some(pose) {
    (any other in found { identical(other, pose) })
      and every other in found { not is_closer(other.view.scale, pose.view.scale) }
  }

  largest = try found.map(pose => pose.view.scale).max()
  found.first_where(
    pose => not is_closer(largest, pose.view.scale)
      and zoom.next_level(pose.view.scale) == zoom.next_level(largest)
  )
}

// Whether no rival that leaves a strip for this size shows the shot's targets any closer, but for
// rounding down to a level.
pub spec fn is_closest_beside(
  shot: Shot,
  size: InsetSize,
  stage: Stage,
  targets: [Target],
) -> Bool {
  every rival: Rival {
    if is_beside_a_strip(rival, size, stage) and shows_all(rival, targets, shot.members) {
      not is_closer_despite_levels(rival.view.scale, shot.scale(), stage.zoom)
    }
  }
}

// Whether a box is what this size's strip leaves of a room.
pub spec fn is_a_rest(box: Rect, size: InsetSize, stage: Stage) -> Bool {
  spots.is_a_rest(box, stage.rooms, size.outer_width(), size.outer_height())
}

pub spec fn is_beside_a_strip(rival: Rival, size: InsetSize, stage: Stage) -> Bool {
  stage.admits(rival) and any room in stage.rooms {
    rival.leaves_a_strip(room, size.outer_width(), size.outer_height())
  }
}

spec fn is_beside_one(
  pose: Pose,
  lanes: [Lane],
  group: Outline,
  greatest: F64,
  stage: Stage,
) -> Bool {
  stage.presents(pose, group)
    and stage.is_excused(pose, group)
    and pose.view.scale <= greatest
    and any lane in lanes { identical(pose.slot.box(), lane.rest) }
}

// Whether a rival shows a group at no more than the greatest scale. A tight one is left out, since
// any view is at least as close as that.
spec fn could_replace(rival: Rival, group: Outline, greatest: F64, stage: Stage) -> Bool {
  stage.admits(rival) and not rival.is_tight and rival.holds(group) and rival.view.scale <= greatest
}
