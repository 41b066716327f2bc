// Pans the main view to make way for an inset. It keeps its scale.

import ./geometry { Point }
import ./options { InsetSize }
import ./poses
import ./rooms { is_in_any }
import ./scene { Target }
import ./shots { Shot, is_pan_of }
import ./spots { Vacancies }
import ./stage { Slot, Stage }
import ./strips { lanes_nearest }

// The pixels short of a room's side that a pan stops, since rounding could spoil an exact fit.
const play = 0.01

// Returns the main shot moved so as to free a lane, which is as near to the wish as it can be.
pub fn free_a_lane(stage: Stage, main: Shot, size: InsetSize, wish: Point) -> Shot? {
  proved require main.is_staged(stage)
  claim if result is some(panned) { is_pan_of(panned, main) and panned.is_staged(stage) }

  for lane in lanes_nearest(wish, stage, size) {
    if pan_into(stage, main, :beside(lane)) is some(panned) { return panned }
  }

  none
}

// Returns the main shot pushed against a side of some room, away from the wish if it can be, so as
// to free a spot. That may be in a corner that its targets don't reach, or in another room.
pub fn free_a_spot(
  stage: Stage,
  targets: [Target],
  main: Shot,
  size: InsetSize,
  wish: Point,
) -> Shot? {
  proved require main.is_sound(stage, targets)
  claim if result is some(panned) { is_pan_of(panned, main) and panned.is_staged(stage) }

  (width, height) = (size.outer_width(), size.outer_height())
  if spots.lanes(stage.rooms, width, height).is_empty() { return none }

  margins = 2 * (stage.padding + play)
  sides = spots.sides(
    stage.rooms,
    main.group.x.span(main.scale()) + margins,
    main.group.y.span(main.scale()) + margins,
  )

  for side in sides.sorted_by(side => -side.middle().distance_to(wish)) {
    panned = pan_into(stage, main, :inside(side)) else continue
    if not Vacancies(stage.rooms, panned.footprints(targets), width, height).is_empty() {
      return panned
    }
  }

  none
}

// Returns the main shot moved to the middle of a slot, if it fits there at the same scale.
fn pan_into(stage: Stage, main: Shot, slot: Slot) -> Shot? {
  proved require main.is_staged(stage)
  proved require is_in_any(slot.box(), stage.rooms)
  claim if result is some(panned) { is_pan_of(panned, main) and panned.is_staged(stage) }

  pose = try poses.panned(stage, main.pose, main.group, slot)
  Shot { ..main, pose }
}
