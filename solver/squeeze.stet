// Squeezes a group into a slot that it overhangs by no more than a rounding error. poses.stet
// decides when to.

import ./axis {
  Axis, Gap, largest_scale, overhang, rival_is_matched, tight_rival_fits, tight_sights_are_admitted,
}
import ./geometry { Point, Rect }
import ./outline { Outline }
import ./rivals { Rival }
import ./rooms { carve, is_one_of }
import ./scene { View }
import ./stage { Pose, Slot, Stage, part_of_box_is_enough }
import ./zoom { ZoomLimits }

// Up to this many pixels from the origin, a center can be precise to well within the overhang.
const precise_range = 1e8

// Returns the pose in this slot at this scale, if the group overhangs by no more than a rounding
// error. It mustn't overhang a strip, which has nothing to spare, so it leans away from one.
pub fn into_slot(stage: Stage, slot: Slot, group: Outline, scale: F64) -> Pose? {
  proved require stage.zoom.min <= scale <= stage.zoom.max
  claim if result is some(pose) {
    stage.presents(pose, group) and pose.view.scale == scale and identical(pose.slot, slot)
  }

  claim every rival: Rival {
    if slot is :inside(_)
        and stage.admits_tight_in(slot.box(), scale, rival)
        and rival.holds(group) {
      result is not none
    }
  }

  var box = slot.box()
  if slot is :beside(lane) {
    if not box.has_area() { return none }
    (x, y) = stage.axes_of(box)
    lean = max(x.excess(group.x, scale), y.excess(group.y, scale))
    box = try carve([box], lane.strip.shrunk(-max(0, min(lean, overhang)))).first()
  }

  view = try centered_view(stage, box, group, scale)
  prove stage.nearly_keeps_in(slot.box(), view, group) by {
    if slot is :beside(_) { part_of_box_is_enough(stage, slot.box(), box, view, group) }
  }

  Pose { view, slot, is_squeezed: true }
}

// Returns the pose at this scale, in the largest room that the group overhangs by no more than a
// rounding error.
pub fn into_any_room(stage: Stage, group: Outline, scale: F64) -> Pose? {
  proved require stage.zoom.min <= scale <= stage.zoom.max
  claim if result is some(pose) {
    into_slot(stage, pose.slot, group, scale) is not none
      and stage.presents(pose, group)
      and pose.view.scale == scale
      and is_one_of(pose.slot.box(), stage.rooms)
      and pose.slot is :inside(_)
  }

  claim every rival: Rival {
    if (any room in stage.rooms { stage.admits_tight_in(room, scale, rival) })
        and rival.holds(group) {
      result is not none
    }
  }

  if not stage.may_squeeze { return none }

  // Measuring the group once rules out most rooms cheaply.
  (width, height) = (group.x.span(scale), group.y.span(scale))
  for room in stage.rooms {
    box = stage.outer_limit(room)
    prove every rival: Rival {
      if stage.admits_tight_in(room, scale, rival) and rival.holds(group) {
        width <= box.width() and height <= box.height()
      }
    } by {
      tight_rival_fits(rival, room, group)
    }

    if not (width <= box.width() and height <= box.height()) { continue }
    if into_slot(stage, :inside(room), group, scale) is some(pose) { return pose }
  }

  none
}

// Returns the group squeezed into a slot, at the scale that slightly smaller markers would have.
pub fn as_closely_as_possible(stage: Stage, slot: Slot, group: Outline, zoom: ZoomLimits) -> Pose? {
  proved require zoom.is_valid() and stage.is_capped_by(zoom)
  claim if result is some(pose) {
    stage.presents(pose, group) and zoom.allows(pose.view.scale) and identical(pose.slot, slot)
  }

  (x, y) = stage.axes_of(slot.box())
  x_gap = Gap { ..x.gap(group.x, true), may_be_filled: true }
  y_gap = Gap { ..y.gap(group.y, true), may_be_filled: true }
  scale = try largest_scale(group, x_gap, y_gap, zoom)
  if into_slot(stage, slot, group, scale) is some(pose) { return pose }

  // At a huge scale, there may be no center that's precise enough.
  greatest = min(scale, precise_range / max(group.x.farthest(), group.y.farthest()))
  lower = try largest_scale(group, x_gap, y_gap, ZoomLimits { ..zoom, max: greatest })
  into_slot(stage, slot, group, lower)
}

// Returns the boxes whose width or height the group's markers fill by themselves. It leaves out
// those that are plainly too small for the group, which is cheaper than trying to squeeze it in.
pub fn filled_boxes(stage: Stage, boxes: [Rect], group: Outline) -> List<Rect> {
  claim every box in result {
    is_one_of(box, boxes) and stage.is_filled(box, group.x.reach(), group.y.reach())
  }

  if not stage.may_squeeze { return [] }

  (across, down) = (group.x.reach(), group.y.reach())
  (width, height) = (group.x.length() * stage.zoom.min, group.y.length() * stage.zoom.min)
  boxes.filter(box => {
    (inner, outer) = (box.shrunk(stage.padding + overhang), stage.outer_limit(box))
    not (across < inner.width() and down < inner.height())
      and not (width > outer.width() or height > outer.height())
  })
}

fn centered_view(stage: Stage, room: Rect, group: Outline, scale: F64) -> View? {
  proved require stage.zoom.min <= scale <= stage.zoom.max
  claim if result is some(view) {
    identical(view.screen, stage.screen)
      and view.scale == scale
      and scale > 0
      and stage.nearly_keeps_in(room, view, group)
  }

  claim every rival: Rival {
    if stage.admits_tight_in(room, scale, rival) and rival.holds(group) { result is not none }
  }

  if not stage.may_squeeze or scale == 0 { return none }

  box = stage.outer_limit(room)
  middle = stage.screen.middle()
  x = Axis { low: box.left, high: box.right, middle: middle.x, padding: 0 }
  y = Axis { low: box.top, high: box.bottom, middle: middle.y, padding: 0 }
  center = Point { x: x.center_for(group.x, scale), y: y.center_for(group.y, scale) }

  prove every rival: Rival {
    if stage.admits_tight_in(room, scale, rival) and rival.holds(group) {
      x.keeps_inside(group.x, center.x, scale) and y.keeps_inside(group.y, center.y, scale)
    }
  } by {
    tight_sights_are_admitted(rival, room, x, y)
    rival_is_matched(x, group.x, rival.across())
    rival_is_matched(y, group.y, rival.down())
  }

  if x.shows(group.x, center.x, scale) and y.shows(group.y, center.y, scale) {
    return View { screen: stage.screen, center, scale }
  }

  none
}
