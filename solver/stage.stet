// The rectangle of the screen that targets are shown in, and the closest view of a group that
// keeps exactly to one box of it.

import ./axis {
  Axis, allowances_are_enough, are_allowed, largest_scale, least_padding, overhang,
  rival_is_allowed, rival_is_workable, sights_are_admitted,
}
import ./geometry { Point, Rect, is_at_least }
import ./outline { Edge, Outline, bottom_edge, left_edge, right_edge, top_edge }
import ./rivals { Rival, Sight, is_pixel, is_position }
import ./rooms { is_clear, is_in_any, is_one_of }
import ./scene { Target, View, project }
import ./spots { Lane }
import ./zoom { ZoomLimits }

// Where a group goes: in a room or part of one, or in what a lane leaves beside its strip.
pub type Slot = inside(Rect) | beside(Lane)

pub fn Slot.box(self) -> Rect {
  match self {
    :inside(box) => box
    :beside(lane) => lane.rest
  }
}

// A view, and the slot that it has a group in the middle of. It's squeezed if the group only fits
// there with the allowance for rounding.
pub data Pose { view: View, slot: Slot, is_squeezed: Bool = false }

// A rectangle of the screen in which to show targets, with its rooms from the largest down.
pub type Stage {
  pub readonly screen: Rect,
  pub readonly rooms: List<Rect>,
  pub readonly zoom: ZoomLimits,
  pub readonly padding: F64,
  // Whether a fit that's over by a rounding error can count. poses.stet says when.
  pub readonly may_squeeze: Bool,
}
  claim @zoom.is_valid() and (not @may_squeeze or is_at_least(@padding, 0))
  claim every room in @rooms { room.has_area() and @screen.contains(room) }

pub fn Stage.new(
  screen: Rect,
  panels: [Rect],
  zoom: ZoomLimits,
  padding: F64,
  may_squeeze: Bool = false,
) -> Stage {
  proved require zoom.is_valid() and (not may_squeeze or is_at_least(padding, 0))
  claim identical(result.screen, screen) and identical(result.zoom, zoom)
  claim identical(result.padding, padding) and result.may_squeeze == may_squeeze
  claim every room in result.rooms { is_clear(room, screen, panels) }
  claim every box: Rect {
    if box.has_area() and is_clear(box, screen, panels) { is_in_any(box, result.rooms) }
  }

  largest_first = rooms.find(screen, panels).sorted_by(room => -room.width() * room.height())
  Stage { screen, rooms: largest_first, zoom, padding, may_squeeze }
}

// Whether two targets are plainly too far apart for one view. It's much cheaper than solving.
pub fn Stage.separates(self, a: Target, b: Target) -> Bool {
  claim every rival: Rival {
    if result and a.is_valid() and b.is_valid() and @admits(rival) {
      not (rival.shows(a) and rival.shows(b))
    }
  } by {
    if rival.shows(a) and rival.shows(b) { shown_targets_are_near(rival, a, b, @zoom.min) }
  }

  // The extra pixel is far more than rounding could matter.
  (a.bounds.left - b.bounds.left).abs() * @zoom.min > @screen.width() + 1
    or (a.bounds.top - b.bounds.top).abs() * @zoom.min > @screen.height() + 1
}

// Returns the rectangle that a group has to stay in when it's squeezed into this box.
pub fn Stage.outer_limit(self, box: Rect) -> Rect { box.shrunk(@padding - overhang) }

// Returns the closest view within these limits that has the group in the middle of this room.
pub fn Stage.view_in(self, room: Rect, group: Outline, zoom: ZoomLimits) -> View? {
  proved require zoom.is_valid()
  claim if result is some(view) { identical(view.screen, @screen) and zoom.allows(view.scale) }

  claim if result is some(view) { @keeps_in(room, view, group) }

  claim every rival: Rival {
    if @admits_in(room, zoom, rival) and rival.holds(group) {
      is_no_further_out(result, rival.view)
    }
  }

  (x, y) = @axes_of(room)
  prove every rival: Rival {
    if @admits_in(room, zoom, rival) { x.admits(rival.across()) and y.admits(rival.down()) }
  } by {
    sights_are_admitted(rival, room, x, y)
  }

  // Rounding can push an exact fit over the room's edge. An axis only gives up room for that if it
  // has to, since a marker may need all of it.
  for tried, (x_is_exact, y_is_exact) in [
    (true, true),
    (false, true),
    (true, false),
    (false, false),
  ] {
    invariant tried < 4
      or every rival: Rival { not (@admits_in(room, zoom, rival) and rival.holds(group)) }

    x_gap = x.gap(group.x, x_is_exact)
    y_gap = y.gap(group.y, y_is_exact)
    prove every rival: Rival {
      if @admits_in(room, zoom, rival) and rival.holds(group) {
        are_allowed(group, x_gap, y_gap, zoom, rival.view.scale)
      }
    } by {
      rival_is_allowed(x, group.x, rival.across(), x_is_exact)
      rival_is_allowed(y, group.y, rival.down(), y_is_exact)
    }

    scale = largest_scale(group, x_gap, y_gap, zoom) else {
      if x_is_exact and y_is_exact { return none }
      continue
    }

    center = Point { x: x.center_for(group.x, scale), y: y.center_for(group.y, scale) }
    if x.shows(group.x, center.x, scale) and y.shows(group.y, center.y, scale) {
      return View { screen: @screen, center, scale }
    }

    // The last try is never refused if a rival shows that the group fits.
    prove every rival: Rival {
      if @admits_in(room, zoom, rival) and rival.holds(group) { x_is_exact or y_is_exact }
    } by {
      if not x_is_exact and not y_is_exact {
        rival_is_workable(x, group.x, rival.across())
        rival_is_workable(y, group.y, rival.down())
        allowances_are_enough(x, group.x, scale)
        allowances_are_enough(y, group.y, scale)
      }
    }
  }

  none
}

pub fn Stage.axes_of(self, room: Rect) -> (Axis, Axis) {
  middle = @screen.middle()
  x = Axis { low: room.left, high: room.right, middle: middle.x, padding: @padding }
  y = Axis { low: room.top, high: room.bottom, middle: middle.y, padding: @padding }
  (x, y)
}

// Whether some limits are this stage's own, but for a greatest scale that may be lower.
pub spec fn Stage.is_capped_by(self, zoom: ZoomLimits) -> Bool {
  identical(zoom, ZoomLimits { ..@zoom, max: zoom.max }) and zoom.max <= @zoom.max
}

// Whether a pose is one that this stage allows, and has the whole group in its slot.
pub spec fn Stage.presents(self, pose: Pose, group: Outline) -> Bool {
  identical(pose.view.screen, @screen)
    and @zoom.allows(pose.view.scale)
    and if pose.is_squeezed {
      @nearly_keeps_in(pose.slot.box(), pose.view, group)
    } else {
      @keeps_in(pose.slot.box(), pose.view, group)
    }
}

pub spec fn Stage.presents_in_a_room(self, pose: Pose, group: Outline) -> Bool {
  @presents(pose, group)
    and @is_excused(pose, group)
    and is_one_of(pose.slot.box(), @rooms)
    and pose.slot is :inside(_)
}

// Whether a pose is exact, or else has one of the three reasons not to be.
pub spec fn Stage.is_excused(self, pose: Pose, group: Outline) -> Bool {
  (box, scale) = (pose.slot.box(), pose.view.scale)
  not pose.is_squeezed
    or scale == @zoom.min
    or @is_filled(box, group.x.reach(), group.y.reach())
    or (@zoom.is_level(scale) and @has_nothing_to_spare(box, group, scale))
}

// Whether this many pixels take up all of a box's width or height, inside the padding.
pub spec fn Stage.is_filled(self, box: Rect, across: F64, down: F64) -> Bool {
  inner = box.shrunk(@padding + overhang)
  not (across < inner.width() and down < inner.height())
}

pub spec fn Stage.has_nothing_to_spare(self, box: Rect, group: Outline, scale: F64) -> Bool {
  every rival: Rival {
    if @admits_in(box, ZoomLimits { min: scale, max: scale }, rival) { not rival.holds(group) }
  }
}

// Whether a view has each target of the group in this room, and inside its padding.
pub spec fn Stage.keeps_in(self, room: Rect, view: View, group: Outline) -> Bool {
  every target: Target {
    if target.is_valid() and group.encloses(target) {
      room.contains(view.footprint(target))
        and room.shrunk(least_padding(@padding)).contains(view.footprint(target))
    }
  }
}

// Whether a view may be squeezed, and has each target of the group in this room but for that.
pub spec fn Stage.nearly_keeps_in(self, room: Rect, view: View, group: Outline) -> Bool {
  @may_squeeze and every target: Target {
    if target.is_valid() and group.encloses(target) {
      @outer_limit(room).contains(view.footprint(target))
    }
  }
}

// Whether a rival keeps to this stage's screen, limits and padding, and its box is in a room.
pub spec fn Stage.admits(self, rival: Rival) -> Bool {
  any room in @rooms {
    @admits_in(room, @zoom, rival) or @admits_tight_in(room, @zoom.min, rival)
  }
}

// Whether a rival is a tight one at the next level above a scale, and its box is in a room.
pub spec fn Stage.admits_above(self, scale: F64, zoom: ZoomLimits, rival: Rival) -> Bool {
  zoom.is_next_level(rival.view.scale, scale)
    and any room in @rooms { @admits_tight_in(room, rival.view.scale, rival) }
}

pub spec fn Stage.admits_in(self, room: Rect, zoom: ZoomLimits, rival: Rival) -> Bool {
  not rival.is_tight
    and rival.is_fair(@screen, zoom, @padding)
    and @screen.contains(room)
    and room.contains(rival.box)
}

pub spec fn Stage.admits_tight_in(self, room: Rect, scale: F64, rival: Rival) -> Bool {
  @may_squeeze
    and rival.is_tight
    and rival.is_fair(@screen, ZoomLimits { min: scale, max: scale }, @padding)
    and @screen.contains(room)
    and room.contains(rival.box)
}

pub spec fn is_no_further_out(view: View?, rival: View?) -> Bool {
  if rival is some(other) { view is some(own) and own.scale >= other.scale } else { true }
}

// A group that's kept in part of a box is kept in the box.
pub proof fn part_of_box_is_enough(
  stage: Stage,
  box: Rect,
  piece: Rect,
  view: View,
  group: Outline,
) {
  require is_at_least(stage.padding, 0), box.contains(piece)
  claim if stage.keeps_in(piece, view, group) { stage.keeps_in(box, view, group) }
  claim if stage.nearly_keeps_in(piece, view, group) { stage.nearly_keeps_in(box, view, group) }

  shrinking_keeps_order(box, piece, least_padding(stage.padding))
  less_overhang_is_finite(stage.padding)
  shrinking_keeps_order(box, piece, stage.padding - overhang)
}

proof fn less_overhang_is_finite(padding: F64) {
  require is_at_least(padding, 0)
  claim (padding - overhang).is_finite()
}

// A group that's squeezed into a room keeps its padding but for the overhang.
pub proof fn squeezing_takes_little(stage: Stage, room: Rect, view: View, group: Outline) {
  require is_at_least(stage.padding, 0), stage.nearly_keeps_in(room, view, group)
  claim every target: Target {
    if target.is_valid() and group.encloses(target) {
      room.shrunk(max(-1e-6, stage.padding - 0.01)).contains(view.footprint(target))
    }
  }

  shrinking_less_keeps_more(room, max(-1e-6, stage.padding - 0.01), stage.padding - overhang)
}

proof fn shrinking_less_keeps_more(room: Rect, less: F64, more: F64) {
  require less <= more, less.is_finite(), more.is_finite()
  claim every box: Rect {
    if room.shrunk(more).contains(box) { room.shrunk(less).contains(box) }
  }
}

proof fn shrinking_keeps_order(outer: Rect, inner: Rect, by: F64) {
  require outer.contains(inner), by.is_finite()
  claim outer.shrunk(by).contains(inner.shrunk(by))
}

proof fn shown_targets_are_near(rival: Rival, a: Target, b: Target, least: F64) {
  spec screen = rival.view.screen
  spec scale = rival.view.scale

  require rival.is_ordinary(), 0 <= least <= scale
  require a.is_valid(), b.is_valid(), rival.shows(a), rival.shows(b)

  claim (a.bounds.left - b.bounds.left).abs() * least <= screen.width() + 1
  claim (a.bounds.top - b.bounds.top).abs() * least <= screen.height() + 1

  is_drawn_between(rival.across(), screen.left, screen.right, left_edge(a), right_edge(a))
  is_drawn_between(rival.across(), screen.left, screen.right, left_edge(b), right_edge(b))
  is_drawn_between(rival.down(), screen.top, screen.bottom, top_edge(a), bottom_edge(a))
  is_drawn_between(rival.down(), screen.top, screen.bottom, top_edge(b), bottom_edge(b))
  drawn_points_are_near(
    rival.across(),
    screen.left,
    screen.right,
    a.bounds.left,
    b.bounds.left,
    least,
  )
  drawn_points_are_near(rival.down(), screen.top, screen.bottom, a.bounds.top, b.bounds.top, least)
}

// Whether a rival draws a position between two edges of its screen, give or take a little.
spec fn draws_between(sight: Sight, low: F64, high: F64, position: F64) -> Bool {
  is_position(position, sight.scale)
    and low - 0.1 <= project(position, sight.center, sight.scale, sight.middle) <= high + 0.1
}

spec fn is_in_range(sight: Sight, low: F64, high: F64) -> Bool {
  1e-12 <= sight.scale <= 1e20
    and is_position(sight.center, sight.scale)
    and is_pixel(sight.middle)
    and is_pixel(low)
    and is_pixel(high)
}

proof fn is_drawn_between(sight: Sight, low: F64, high: F64, start: Edge, end: Edge) {
  require is_in_range(sight, low, high), low - 0.01 <= sight.low, sight.high <= high + 0.01
  require sight.holds_start(start), sight.holds_end(end), start.position <= end.position
  claim draws_between(sight, low, high, start.position)
}

proof fn drawn_points_are_near(sight: Sight, low: F64, high: F64, a: F64, b: F64, least: F64) {
  require is_in_range(sight, low, high), 0 <= least <= sight.scale
  require draws_between(sight, low, high, a), draws_between(sight, low, high, b)
  claim (a - b).abs() * least <= high - low + 1

  prove (a - b).abs() * sight.scale <= high - low + 1
}
