// Works out the scale and the center that fit a group of targets along each axis of a box.
//
// Along one axis, the pixels from a start to an end are a linear function of the scale, and the
// group needs as many as its widest such pair. That can fall as the scale rises, since two long
// labels that point at each other pull in as their targets move apart. So a group may fit at one
// scale and not at a smaller one, and a bisection could miss it.

part closest, rounding, arithmetic

import ./geometry { Rect, halfway, is_at_least }
import ./outline { Edge, Outline, Profile, ends_outside, starts_outside }
import ./rivals {
  Rival, Sight, is_length, is_ordinary_edge, is_pixel, is_position, is_within_range,
}
import ./scene { project }
import ./zoom { ZoomLimits }

// The pixels by which a squeezed view may overhang its room, or its padding. It's half of the
// millionth that callers are told, so that rounding the room's edges can't take it past that.
pub const overhang = 0.5e-6

// A room as it's seen along one axis. The middle is that of the whole stage.
pub data Axis { low: F64, high: F64, middle: F64, padding: F64 }

// These are the limits of what's drawn, once rounding has taken all that it may.
fn Axis.inner_low(self) -> F64 { @low + least_padding(@padding) }
fn Axis.inner_high(self) -> F64 { @high - least_padding(@padding) }

// Rounding may take a little of the padding, so that an exact fit isn't refused. But at a huge
// scale it can move a view by hundreds of pixels, and then the scale has to give way.
pub fn least_padding(padding: F64) -> F64 { max(0, padding - 0.01) }

fn Axis.magnitude(self) -> F64 { max(max(@low.abs(), @high.abs()), @middle.abs()) }

// The pixels that a group may fill along one axis. Each distance in the world is taken to be longer
// by world_error, since a center can only be as precise as the positions around it. If the gap may
// be filled, markers that take up all of it may overhang it.
pub data Gap { pixels: F64, world_error: F64, may_be_filled: Bool = false }

pub fn Axis.gap(self, profile: Profile, is_exact: Bool) -> Gap {
  pixels = @high - @low - 2 * @padding
  if is_exact { return Gap { pixels, world_error: 0 } }

  // These cover all that the roundings can add up to, as allowances_are_enough proves.
  screen_error = 256 * F64.epsilon() * @magnitude()
  world_error = 4 * F64.epsilon() * profile.farthest()
  Gap { pixels: pixels - screen_error, world_error }
}

// Returns the most pixels that a group can be too large by at this scale, with the roundings.
pub fn Axis.excess(self, profile: Profile, scale: F64) -> F64 {
  gap = @gap(profile, false)
  profile.span(scale) + gap.world_error * scale - gap.pixels
}

// Starts above the answer, and keeps dropping to the scale at which the widest pair of edges just
// fits. That's Newton's method on a convex function, so it never drops past the answer.
pub fn largest_scale(group: Outline, x_gap: Gap, y_gap: Gap, zoom: ZoomLimits) -> F64? {
  claim if result is some(scale) { zoom.allows(scale) }
  claim if result is some(scale) and not x_gap.may_be_filled and not y_gap.may_be_filled {
    x_gap.settles_at(group.x, scale) and y_gap.settles_at(group.y, scale)
  }

  claim every other: F64 {
    if are_allowed(group, x_gap, y_gap, zoom, other) { result is some(scale) and scale >= other }
  }

  var scale = min(zoom.max, min(x_gap.scale_limit(group.x), y_gap.scale_limit(group.y)))
  while scale >= zoom.min and scale > 0 {
    invariant scale.is_nan()
      or (scale <= zoom.max
        and scale <= x_gap.scale_limit(group.x)
        and scale <= y_gap.scale_limit(group.y))
    invariant every other: F64 {
      if are_allowed(group, x_gap, y_gap, zoom, other) { scale >= other }
    }

    decreases if scale > 0 { scale.ordered_bits() } else { 0 }

    next = min(try x_gap.next_scale(group.x, scale), try y_gap.next_scale(group.y, scale))
    if next >= scale { return scale }
    scale = next
  }

  none
}

// Returns the scale at which the targets would fill the gap without their markers. Starting from
// there keeps a huge zoom limit from overflowing.
fn Gap.scale_limit(self, profile: Profile) -> F64 {
  distance = profile.length() + @world_error
  if distance > 0 { @pixels / distance } else { F64.infinity() }
}

// Returns the largest scale, up to this one, that suits the pair of edges that's now widest.
fn Gap.next_scale(self, profile: Profile, scale: F64) -> F64? {
  claim if result is some(next) and next >= scale and not @may_be_filled {
    @spans(profile.outermost(scale).0, profile.outermost(scale).1, scale)
  }

  claim every other: F64 {
    if 0 < other <= scale and scale.is_finite() and @allows(profile, other) {
      result is some(next) and next >= other
    }
  } by {
    spec outermost = profile.outermost(scale)
    prove @spans(outermost.0, outermost.1, other)
    zooming_in_pulls_in(outermost.1.position - outermost.0.position + @world_error, other, scale)
  }

  (first, last) = profile.outermost(scale)
  distance = last.position - first.position + @world_error
  spare = @pixels - first.reach - last.reach
  is_filled = @may_be_filled and spare <= 2 * overhang
  if is_filled and distance * scale <= spare + 2 * overhang { return scale }
  if distance > 0 { return min(scale, spare / distance) }

  // Zooming out wouldn't bring these two any closer.
  if distance * scale <= spare { scale } else { none }
}

// Returns the view's center that leaves the same space on both sides of the group.
pub fn Axis.center_for(self, profile: Profile, scale: F64) -> F64 {
  (first, last) = profile.outermost(scale)
  shift = (last.reach - first.reach) / 2 + (@middle - halfway(@low, @high))
  halfway(first.position, last.position) + shift / scale
}

// Whether the group is inside the room's padding, as it will really be drawn.
pub fn Axis.shows(self, profile: Profile, center: F64, scale: F64) -> Bool {
  proved require scale > 0 and scale.is_finite()

  claim result == @keeps_inside(profile, center, scale)

  // This also covers the edges that the outline has forgotten.
  claim every edge: Edge {
    if result and is_at_least(edge.reach, 0) and profile.encloses_start(edge) {
      @inner_low() <= project(edge.position, center, scale, @middle) - edge.reach
    }
  } by {
    if profile.starts.first_where(outer => starts_outside(outer, edge)) is some(outer) {
      start_is_drawn_inside(outer, edge, center, scale, @middle)
    }
  }

  claim every edge: Edge {
    if result and is_at_least(edge.reach, 0) and profile.encloses_end(edge) {
      project(edge.position, center, scale, @middle) + edge.reach <= @inner_high()
    }
  } by {
    if profile.ends.first_where(outer => ends_outside(outer, edge)) is some(outer) {
      end_is_drawn_inside(outer, edge, center, scale, @middle)
    }
  }

  center.is_finite()
    and @middle.is_finite()
    and profile.starts.all(
      edge => @inner_low() <= project(edge.position, center, scale, @middle) - edge.reach
    )
    and profile.ends.all(
      edge => project(edge.position, center, scale, @middle) + edge.reach <= @inner_high()
    )
}
