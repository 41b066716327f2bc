// Proofs that the solver finds a view as close as any rival's. None of this runs.

part of axis

// Whether every pair of edges is within a gap at this scale, by the solver's own arithmetic.
spec fn Gap.allows(self, profile: Profile, scale: F64) -> Bool {
  scale <= @scale_limit(profile) and every start in profile.starts {
    every end in profile.ends { @spans(start, end, scale) }
  }
}

pub spec fn are_allowed(
  group: Outline,
  x_gap: Gap,
  y_gap: Gap,
  zoom: ZoomLimits,
  scale: F64,
) -> Bool {
  zoom.is_valid()
    and zoom.allows(scale)
    and x_gap.allows(group.x, scale)
    and y_gap.allows(group.y, scale)
}

// Whether a rival keeps a group inside this room's padding, with its leeway to spare.
spec fn Axis.is_rivaled(self, profile: Profile, sight: Sight) -> Bool {
  @admits(sight) and sight.holds(profile)
}

// A tight rival's leeway is what's left of the overhang, once its own excess is taken out.
spec fn leeway_of(is_tight: Bool) -> F64 {
  if is_tight { 3.9e-7 } else { 0.01 }
}

pub spec fn Axis.admits(self, sight: Sight) -> Bool {
  is_pixel(@low)
    and is_pixel(@high)
    and is_pixel(@middle)
    and is_length(@padding)
    and @low <= @high
    and (not sight.is_tight or @low + 0.01 <= @high)
    and 1e-12 <= sight.scale <= 1e20
    and is_position(sight.center, sight.scale)
    and is_pixel(sight.middle)
    and @low + (@padding + leeway_of(sight.is_tight)) <= sight.low <= 3e6
    and -3e6 <= sight.high <= @high - (@padding + leeway_of(sight.is_tight))
}

pub proof fn sights_are_admitted(rival: Rival, room: Rect, x: Axis, y: Axis) {
  spec middle = rival.view.screen.middle()

  require not rival.is_tight,
    rival.is_ordinary(),
    rival.view.screen.contains(room),
    room.contains(rival.box)
  require identical(x, Axis {
    low: room.left,
    high: room.right,
    middle: middle.x,
    padding: rival.padding,
  })

  require identical(y, Axis {
    low: room.top,
    high: room.bottom,
    middle: middle.y,
    padding: rival.padding,
  })

  claim x.admits(rival.across()) and y.admits(rival.down())
}

pub proof fn tight_sights_are_admitted(rival: Rival, room: Rect, x: Axis, y: Axis) {
  spec middle = rival.view.screen.middle()
  spec box = room.shrunk(rival.padding - overhang)

  require rival.is_tight,
    rival.is_ordinary(),
    rival.view.screen.contains(room),
    room.contains(rival.box)
  require identical(x, Axis { low: box.left, high: box.right, middle: middle.x, padding: 0 })
  require identical(y, Axis { low: box.top, high: box.bottom, middle: middle.y, padding: 0 })

  claim x.admits(rival.across()) and y.admits(rival.down())
}

// At a tight rival's scale, the group measures no more than the box that it may be squeezed into.
pub proof fn tight_rival_fits(rival: Rival, room: Rect, group: Outline) {
  spec box = room.shrunk(rival.padding - overhang)

  require rival.is_tight, rival.is_ordinary(), rival.holds(group)
  require rival.view.screen.contains(room), room.contains(rival.box)

  claim group.x.span(rival.view.scale) <= box.width()
  claim group.y.span(rival.view.scale) <= box.height()

  spec middle = rival.view.screen.middle()
  spec x = Axis { low: box.left, high: box.right, middle: middle.x, padding: 0 }
  spec y = Axis { low: box.top, high: box.bottom, middle: middle.y, padding: 0 }
  tight_sights_are_admitted(rival, room, x, y)
  span_fits(x, group.x, rival.across())
  span_fits(y, group.y, rival.down())
}

proof fn span_fits(axis: Axis, profile: Profile, sight: Sight) {
  require axis.is_rivaled(profile, sight), sight.is_tight
  claim profile.span(sight.scale) <= axis.high - axis.low

  spec outermost = profile.outermost(sight.scale)
  pair_has_space(axis, sight, outermost.0, outermost.1)
  origin_adds_little(axis, outermost.0, outermost.1, profile.starts[0].position, sight.scale)
}

proof fn origin_adds_little(axis: Axis, start: Edge, end: Edge, origin: F64, scale: F64) {
  require is_pixel(axis.low), is_pixel(axis.high), is_length(axis.padding), 1e-12 <= scale <= 1e20
  require is_ordinary_edge(start.position, start.reach, scale, true),
    is_ordinary_edge(end.position, end.reach, scale, true)
  require is_within_range(origin, scale, true), axis.has_space(start, end, scale, true)

  spec first = (start.position - origin) * scale - start.reach
  spec last = (end.position - origin) * scale + end.reach
  claim last - first <= axis.high - axis.low
}

// If a rival shows the group, so does the view at its scale that has the group in the middle.
pub proof fn rival_is_matched(axis: Axis, profile: Profile, sight: Sight) {
  require axis.is_rivaled(profile, sight)
  claim axis.keeps_inside(profile, axis.center_for(profile, sight.scale), sight.scale)

  rival_is_allowed(axis, profile, sight, false)
  rival_is_workable(axis, profile, sight)
  allowances_are_enough(axis, profile, sight.scale)
}

// The leeway is more than the allowances take, so a rival's scale is one that either gap allows.
pub proof fn rival_is_allowed(axis: Axis, profile: Profile, sight: Sight, is_exact: Bool) {
  require axis.is_rivaled(profile, sight)
  claim axis.gap(profile, is_exact).allows(profile, sight.scale)

  spec gap = axis.gap(profile, is_exact)
  spec extent = profile.extent()
  rival_is_workable(axis, profile, sight)
  prove is_within_range(extent.0, sight.scale, sight.is_tight)
    and is_within_range(extent.1, sight.scale, sight.is_tight)
  allowances_are_small(axis, extent.0, extent.1, sight.scale, gap, sight.is_tight)
  prove every start in profile.starts {
    every end in profile.ends { gap.spans(start, end, sight.scale) }
  } by {
    pair_has_space(axis, sight, start, end)
    space_is_enough(axis, gap, start, end, sight.scale, sight.is_tight)
  }

  if profile.starts.first_where(start => start.position == extent.0) is some(start) {
    if profile.ends.first_where(end => end.position == extent.1) is some(end) {
      prove gap.spans(start, end, sight.scale)
      markers_only_lower_the_limit(gap, start, end, extent.0, extent.1, sight.scale)
    }
  }
}

pub proof fn rival_is_workable(axis: Axis, profile: Profile, sight: Sight) {
  require axis.is_rivaled(profile, sight)
  claim axis.is_workable(profile)

  spec size = axis.magnitude()
  prove every start in profile.starts { is_roomy(axis, start) } by {
    if profile.ends.first_where(end => start.position <= end.position) is some(end) {
      pair_is_modest(axis, sight, start, end)
    }
  }

  // Each edge has one opposite it, and the two fit in the room, so neither marker outgrows it.
  prove every end in profile.ends { is_roomy(axis, end) } by {
    if profile.starts.first_where(start => start.position <= end.position) is some(start) {
      // This mirrors the step for the starts.
      pair_is_modest(axis, sight, start, end)
    }
  }
}

spec fn is_roomy(axis: Axis, edge: Edge) -> Bool {
  size = axis.magnitude()
  1e-3 <= size <= 1e6 and axis.padding <= size and is_modest(edge, size)
}

proof fn pair_is_modest(axis: Axis, sight: Sight, start: Edge, end: Edge) {
  require axis.admits(sight), sight.holds_start(start), sight.holds_end(end)
  require start.position <= end.position
  claim is_roomy(axis, start) and is_roomy(axis, end)

  pair_has_space(axis, sight, start, end)
  prove (end.position - start.position) * sight.scale >= 0
  prove start.reach + end.reach + 2 * axis.padding + 1e-7 <= axis.high - axis.low
}

spec fn Axis.has_space(self, start: Edge, end: Edge, scale: F64, is_tight: Bool) -> Bool {
  pixels = (end.position - start.position) * scale
  pixels.abs() <= 2.1e12
    and pixels + start.reach + end.reach + 2 * @padding + leeway_of(is_tight) <= @high - @low
}

proof fn pair_has_space(axis: Axis, sight: Sight, start: Edge, end: Edge) {
  require axis.admits(sight), sight.holds_start(start), sight.holds_end(end)
  claim axis.has_space(start, end, sight.scale, sight.is_tight)

  if sight.is_tight { tight_pair_has_space(axis, sight, start, end) }
}

proof fn tight_pair_has_space(axis: Axis, sight: Sight, start: Edge, end: Edge) {
  require sight.is_tight, axis.admits(sight), sight.holds_start(start), sight.holds_end(end)
  claim axis.has_space(start, end, sight.scale, true)

  spec first = (start.position - sight.center) * sight.scale
  spec last = (end.position - sight.center) * sight.scale
  spec pixels = (end.position - start.position) * sight.scale
  center_cancels(start.position, end.position, sight.center, sight.scale)
  ends_leave_space(axis, sight.middle, first, last, pixels, start.reach, end.reach)
}

proof fn ends_leave_space(
  axis: Axis,
  middle: F64,
  first: F64,
  last: F64,
  pixels: F64,
  before: F64,
  after: F64,
) {
  require is_pixel(axis.low), is_pixel(axis.high), is_pixel(middle), is_length(axis.padding)
  require is_length(before), is_length(after)
  require first.abs() <= 2.1e8,
    last.abs() <= 2.1e8,
    pixels.abs() <= 2.1e8,
    pixels <= last - first + 2e-7
  require axis.low + (axis.padding + 3.9e-7) <= first + middle - before
  require last + middle + after <= axis.high - (axis.padding + 3.9e-7)

  claim pixels + before + after + 2 * axis.padding + 3.9e-7 <= axis.high - axis.low
}

proof fn center_cancels(a: F64, b: F64, center: F64, scale: F64) {
  require 1e-12 <= scale <= 1e20, is_within_range(a, scale, true), is_within_range(b, scale, true)
  require is_position(center, scale), (a - center) * scale >= -5e6, (b - center) * scale <= 5e6
  claim ((a - center) * scale).abs() <= 2.1e8 and ((b - center) * scale).abs() <= 2.1e8
  claim ((b - a) * scale).abs() <= 2.1e8
  claim (b - a) * scale <= (b - center) * scale - (a - center) * scale + 2e-7 by {
    cases a - center >= 0.0
    cases b - center >= 0.0
  }
}

// Whether a gap gives up no more than a small part of the leeway.
spec fn Gap.is_nearly_all_of(self, axis: Axis, scale: F64, is_tight: Bool) -> Bool {
  part = if is_tight { 1e-7 } else { 0.001 }
  0 <= @world_error <= 1e6
    and @world_error * scale <= part
    and @pixels.abs() <= 5e6
    and @pixels >= axis.high - axis.low - 2 * axis.padding - part
}

proof fn allowances_are_small(
  axis: Axis,
  low: F64,
  high: F64,
  scale: F64,
  gap: Gap,
  is_tight: Bool,
) {
  require is_pixel(axis.low), is_pixel(axis.high), is_pixel(axis.middle), is_length(axis.padding)
  require 1e-12 <= scale <= 1e20,
    is_within_range(low, scale, is_tight),
    is_within_range(high, scale, is_tight)

  spec pixels = axis.high - axis.low - 2 * axis.padding

  require identical(gap, Gap { pixels, world_error: 0 }) or identical(gap, Gap {
    pixels: pixels - 256 * epsilon * axis.magnitude(),
    world_error: 4 * epsilon * max(low.abs(), high.abs()),
  })

  claim gap.is_nearly_all_of(axis, scale, is_tight) by { cases is_tight }
}

proof fn space_is_enough(axis: Axis, gap: Gap, start: Edge, end: Edge, scale: F64, is_tight: Bool) {
  require is_pixel(axis.low), is_pixel(axis.high), is_length(axis.padding), 1e-12 <= scale <= 1e20
  require is_ordinary_edge(start.position, start.reach, scale, is_tight),
    is_ordinary_edge(end.position, end.reach, scale, is_tight)
  require axis.has_space(start, end, scale, is_tight), gap.is_nearly_all_of(axis, scale, is_tight)
  claim gap.spans(start, end, scale)

  spec distance = end.position - start.position + gap.world_error
  spec spare = gap.pixels - start.reach - end.reach
  prove distance * scale <= spare - 1e-8 by {
    cases is_tight
    cases end.position - start.position >= 0.0
  }

  if distance > 0 { product_divides_back(distance, spare, scale) }
}

proof fn product_divides_back(distance: F64, spare: F64, scale: F64) {
  require 1e-12 <= scale <= 1e20, 0 < distance <= 1e21, spare.abs() <= 1e7
  require distance * scale <= spare - 1e-8
  claim scale <= spare / distance

  if distance <= 1e-30 {
    prove spare >= 0.9e-8
    prove scale <= spare / 1e-30 <= spare / distance
  }
}

proof fn markers_only_lower_the_limit(
  gap: Gap,
  start: Edge,
  end: Edge,
  low: F64,
  high: F64,
  scale: F64,
) {
  require gap.spans(start, end, scale),
    is_length(start.reach),
    is_length(end.reach),
    gap.pixels.abs() <= 5e6
  require start.position == low,
    end.position == high,
    low.abs() <= 1e20,
    high.abs() <= 1e20,
    0 <= gap.world_error <= 1e6

  spec distance = high - low + gap.world_error
  claim not (distance > 0) or scale <= gap.pixels / distance

  prove distance == end.position - start.position + gap.world_error
  if distance > 0 {
    quotient_keeps_order(gap.pixels - start.reach - end.reach, gap.pixels, distance)
  }
}

proof fn quotient_keeps_order(a: F64, b: F64, divisor: F64) {
  require a <= b, divisor > 0, divisor.is_finite()
  claim a / divisor <= b / divisor
}

proof fn zooming_in_pulls_in(distance: F64, scale: F64, closer: F64) {
  require 0 < scale <= closer, closer.is_finite()
  claim if distance <= 0 { distance * closer <= distance * scale }
}
