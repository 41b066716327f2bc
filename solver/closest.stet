// Proofs that the solver finds a view as close as any rival's. None of this runs.

part of stage

// Whether every pair of edges is within a gap at this scale, by the solver's own arithmetic.
spec fn Gap.allows(self, profile: Profile, scale: F64) -> Bool {
  scale <= @scale_limit(profile) and every start in profile.starts {
    every end in profile.ends { @spans(start, end, scale) }
  }
}

spec fn are_allowed(group: Outline, x_gap: Gap, y_gap: Gap, zoom: ZoomLimits, scale: F64) -> Bool {
  zoom.is_valid()
    and zoom.allows(scale)
    and x_gap.allows(group.x, scale)
    and y_gap.allows(group.y, scale)
}

// Whether a rival keeps a group inside this room's padding, with its leeway to spare.
spec fn Axis.is_rivaled(self, profile: Profile, sight: Sight) -> Bool {
  @admits(sight) and sight.holds(profile)
}

spec fn Axis.admits(self, sight: Sight) -> Bool {
  not sight.is_tight
    and is_pixel(@low)
    and is_pixel(@high)
    and is_pixel(@middle)
    and is_length(@padding)
    and @low <= @high
    and 1e-12 <= sight.scale <= 1e20
    and is_position(sight.center, sight.scale)
    and is_pixel(sight.middle)
    and @low + (@padding + 0.01) <= sight.low <= 3e6
    and -3e6 <= sight.high <= @high - (@padding + 0.01)
}

proof fn sights_are_admitted(rival: Rival, room: Rect, x: Axis, y: Axis) {
  spec middle = rival.view.screen.middle()

  require not rival.is_tight,
    rival.is_ordinary(),
    rival.view.screen.contains(room),
    room.contains(rival.box)
  require identical(x, Axis {
    low: room.left,
    high: room.right,
    middle: middle.x,
    padding: rival.padding,
  })

  require identical(y, Axis {
    low: room.top,
    high: room.bottom,
    middle: middle.y,
    padding: rival.padding,
  })

  claim x.admits(rival.across()) and y.admits(rival.down())
}

// The leeway is more than the allowances take, so a rival's scale is one that either gap allows.
proof fn rival_is_allowed(axis: Axis, profile: Profile, sight: Sight, is_exact: Bool) {
  require axis.is_rivaled(profile, sight)
  claim axis.gap(profile, is_exact).allows(profile, sight.scale)

  spec gap = axis.gap(profile, is_exact)
  spec extent = profile.extent()
  rival_is_workable(axis, profile, sight)
  prove is_position(extent.0, sight.scale) and is_position(extent.1, sight.scale)
  allowances_are_small(axis, extent.0, extent.1, sight.scale, gap)
  prove every start in profile.starts {
    every end in profile.ends { gap.spans(start, end, sight.scale) }
  } by {
    pair_has_space(axis, sight, start, end)
    space_is_enough(axis, gap, start, end, sight.scale)
  }

  if profile.starts.first_where(start => start.position == extent.0) is some(start) {
    if profile.ends.first_where(end => end.position == extent.1) is some(end) {
      prove gap.spans(start, end, sight.scale)
      markers_only_lower_the_limit(gap, start, end, extent.0, extent.1, sight.scale)
    }
  }
}

proof fn rival_is_workable(axis: Axis, profile: Profile, sight: Sight) {
  require axis.is_rivaled(profile, sight)
  claim axis.is_workable(profile)

  spec size = axis.magnitude()
  prove every start in profile.starts { is_roomy(axis, start) } by {
    if profile.ends.first_where(end => start.position <= end.position) is some(end) {
      pair_is_modest(axis, sight, start, end)
    }
  }

  // Each edge has one opposite it, and the two fit in the room, so neither marker outgrows it.
  prove every end in profile.ends { is_roomy(axis, end) } by {
    if profile.starts.first_where(start => start.position <= end.position) is some(start) {
      // This mirrors the step for the starts.
      pair_is_modest(axis, sight, start, end)
    }
  }
}

spec fn is_roomy(axis: Axis, edge: Edge) -> Bool {
  size = axis.magnitude()
  1e-3 <= size <= 1e6 and axis.padding <= size and is_modest(edge, size)
}

proof fn pair_is_modest(axis: Axis, sight: Sight, start: Edge, end: Edge) {
  require axis.admits(sight), sight.holds_start(start), sight.holds_end(end)
  require start.position <= end.position
  claim is_roomy(axis, start) and is_roomy(axis, end)

  pair_has_space(axis, sight, start, end)
  prove (end.position - start.position) * sight.scale >= 0
  prove start.reach + end.reach + 2 * axis.padding + 0.005 <= axis.high - axis.low
}

spec fn Axis.has_space(self, start: Edge, end: Edge, scale: F64) -> Bool {
  pixels = (end.position - start.position) * scale
  pixels.abs() <= 2.1e12 and pixels + start.reach + end.reach + 2 * @padding + 0.01 <= @high - @low
}

proof fn pair_has_space(axis: Axis, sight: Sight, start: Edge, end: Edge) {
  require axis.admits(sight), sight.holds_start(start), sight.holds_end(end)
  claim axis.has_space(start, end, sight.scale)
}

// Whether a gap gives up no more than a small part of the leeway.
spec fn Gap.is_nearly_all_of(self, axis: Axis, scale: F64) -> Bool {
  0 <= @world_error <= 1e6
    and @world_error * scale <= 0.001
    and @pixels.abs() <= 5e6
    and @pixels >= axis.high - axis.low - 2 * axis.padding - 0.001
}

proof fn allowances_are_small(axis: Axis, low: F64, high: F64, scale: F64, gap: Gap) {
  require is_pixel(axis.low), is_pixel(axis.high), is_pixel(axis.middle), is_length(axis.padding)
  require 1e-12 <= scale <= 1e20, is_position(low, scale), is_position(high, scale)

  spec pixels = axis.high - axis.low - 2 * axis.padding

  require identical(gap, Gap { pixels, world_error: 0 }) or identical(gap, Gap {
    pixels: pixels - 256 * epsilon * axis.magnitude(),
    world_error: 4 * epsilon * max(low.abs(), high.abs()),
  })

  claim gap.is_nearly_all_of(axis, scale)
}

proof fn space_is_enough(axis: Axis, gap: Gap, start: Edge, end: Edge, scale: F64) {
  require is_pixel(axis.low), is_pixel(axis.high), is_length(axis.padding), 1e-12 <= scale <= 1e20
  require is_ordinary_edge(start.position, start.reach, scale, false),
    is_ordinary_edge(end.position, end.reach, scale, false)
  require axis.has_space(start, end, scale), gap.is_nearly_all_of(axis, scale)
  claim gap.spans(start, end, scale)

  spec distance = end.position - start.position + gap.world_error
  spec spare = gap.pixels - start.reach - end.reach
  if distance > 0 { product_divides_back(distance, spare, scale) }
}

proof fn product_divides_back(distance: F64, spare: F64, scale: F64) {
  require 1e-12 <= scale <= 1e20, 0 < distance <= 1e21, spare.abs() <= 1e7
  require distance * scale <= spare - 0.001
  claim scale <= spare / distance

  if distance <= 1e-30 {
    prove spare >= 0.0009
    prove scale <= spare / 1e-30 <= spare / distance
  }
}

proof fn markers_only_lower_the_limit(
  gap: Gap,
  start: Edge,
  end: Edge,
  low: F64,
  high: F64,
  scale: F64,
) {
  require gap.spans(start, end, scale),
    is_length(start.reach),
    is_length(end.reach),
    gap.pixels.abs() <= 5e6
  require start.position == low,
    end.position == high,
    low.abs() <= 1e20,
    high.abs() <= 1e20,
    0 <= gap.world_error <= 1e6

  spec distance = high - low + gap.world_error
  claim not (distance > 0) or scale <= gap.pixels / distance

  prove distance == end.position - start.position + gap.world_error
  if distance > 0 {
    quotient_keeps_order(gap.pixels - start.reach - end.reach, gap.pixels, distance)
  }
}

proof fn quotient_keeps_order(a: F64, b: F64, divisor: F64) {
  require a <= b, divisor > 0, divisor.is_finite()
  claim a / divisor <= b / divisor
}

proof fn zooming_in_pulls_in(distance: F64, scale: F64, closer: F64) {
  require 0 < scale <= closer, closer.is_finite()
  claim if distance <= 0 { distance * closer <= distance * scale }
}
