// The terms in which the claims say that no other view would have done better. None of this runs,
// and it owes nothing to how the solver works: a rival is any view at all that shows the targets.

import ./geometry { Rect }
import ./outline { Edge, Outline, Profile }
import ./scene { Target, View, project }
import ./zoom { ZoomLimits }

// The pixels that a rival has to have to spare on each side, beyond the padding. Whether a tighter
// fit counts is up to rounding.
const leeway = 0.01

// The pixels that a tight rival may be over by on each side. That's enough for targets that are too
// large by a billionth of a pixel, along with the rounding of the rival's own center.
const excess = 1e-7

// A view, and the rectangle of its screen that it shows targets in. A tight one needs no leeway,
// and is only compared at a scale where an exact fit counts: the least scale, or a level.
pub data Rival { view: View, box: Rect, padding: F64, is_tight: Bool = false }

// Whether a rival works under the same conditions as the solver.
pub spec fn Rival.is_fair(self, screen: Rect, zoom: ZoomLimits, padding: F64) -> Bool {
  identical(@view.screen, screen)
    and identical(@padding, padding)
    and zoom.allows(@view.scale)
    and (if @is_tight { @view.scale == zoom.min } else { zoom.max <= 1e20 })
    and @is_ordinary()
}

// Whether a rival's numbers are of a size that floats can work with, to well within the leeway.
pub spec fn Rival.is_ordinary(self) -> Bool {
  screen = @view.screen
  is_pixel(screen.left)
    and is_pixel(screen.top)
    and is_pixel(screen.right)
    and is_pixel(screen.bottom)
    and screen.contains(@box)
    and @box.has_area()
    and is_length(@padding)
    and 1e-12 <= @view.scale <= 1e20
    and is_position(@view.center.x, @view.scale)
    and is_position(@view.center.y, @view.scale)
    and (not @is_tight
      or (Rect { left: -999_999, top: -999_999, right: 999_999, bottom: 999_999 }.contains(screen)
        and @box.shrunk(@padding + leeway).has_area()))
}

// Returns the part of its box that a rival has to keep the targets in.
pub spec fn Rival.inner(self) -> Rect {
  @box.shrunk(if @is_tight { @padding - excess } else { @padding + leeway })
}

pub spec fn Rival.shows(self, target: Target) -> Bool {
  Target { bounds, marker, .. } = target
  @inner().contains(@view.footprint(target))
    and is_ordinary_edge(bounds.left, marker.left, @view.scale, @is_tight)
    and is_ordinary_edge(bounds.top, marker.top, @view.scale, @is_tight)
    and is_ordinary_edge(bounds.right, marker.right, @view.scale, @is_tight)
    and is_ordinary_edge(bounds.bottom, marker.bottom, @view.scale, @is_tight)
}

// Whether a rival's box leaves a strip free along one edge of a room, for something of this size.
pub spec fn Rival.leaves_a_strip(self, room: Rect, width: F64, height: F64) -> Bool {
  room.contains(@box)
    and room.width() >= width
    and room.height() >= height
    and (room.left + width <= @box.left
      or @box.right <= room.right - width
      or room.top + height <= @box.top
      or @box.bottom <= room.bottom - height)
}

pub spec fn is_pixel(number: F64) -> Bool { number.abs() <= 1e6 }
pub spec fn is_length(pixels: F64) -> Bool { 0 <= pixels <= 1e6 }

pub spec fn is_position(position: F64, scale: F64) -> Bool {
  position.abs() <= 1e20 and position.abs() * scale <= 1e12
}

pub spec fn is_within_range(position: F64, scale: F64, is_tight: Bool) -> Bool {
  is_position(position, scale) and (not is_tight or position.abs() * scale <= 1e8)
}

pub spec fn is_ordinary_edge(position: F64, reach: F64, scale: F64, is_tight: Bool) -> Bool {
  is_within_range(position, scale, is_tight) and is_length(reach)
}

// Whether a rival shows every edge of an outline. It does if it shows each target in the group.
pub spec fn Rival.holds(self, group: Outline) -> Bool {
  @across().holds(group.x) and @down().holds(group.y)
}

// A rival as it's seen along one axis. It has to keep the targets between low and high.
pub data Sight { low: F64, high: F64, center: F64, scale: F64, middle: F64, is_tight: Bool }

pub spec fn Rival.across(self) -> Sight {
  Sight {
    low: @inner().left,
    high: @inner().right,
    center: @view.center.x,
    scale: @view.scale,
    middle: @view.screen.middle().x,
    is_tight: @is_tight,
  }
}

pub spec fn Rival.down(self) -> Sight {
  Sight {
    low: @inner().top,
    high: @inner().bottom,
    center: @view.center.y,
    scale: @view.scale,
    middle: @view.screen.middle().y,
    is_tight: @is_tight,
  }
}

pub spec fn Sight.holds(self, profile: Profile) -> Bool {
  profile.is_ordered()
    and (every start in profile.starts { @holds_start(start) })
    and (every end in profile.ends { @holds_end(end) })
}

pub spec fn Sight.holds_start(self, start: Edge) -> Bool {
  is_ordinary_edge(start.position, start.reach, @scale, @is_tight)
    and @low <= project(start.position, @center, @scale, @middle) - start.reach
}

pub spec fn Sight.holds_end(self, end: Edge) -> Bool {
  is_ordinary_edge(end.position, end.reach, @scale, @is_tight)
    and project(end.position, @center, @scale, @middle) + end.reach <= @high
}
