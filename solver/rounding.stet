// Proofs that rounding doesn't spoil the solver's answers. None of this runs.

part of axis

// Rounding never swaps the order of two numbers, so these hold of floats exactly.

proof fn project_keeps_order(a: F64, b: F64, center: F64, scale: F64, middle: F64) {
  require a <= b, center.is_finite(), scale > 0, scale.is_finite(), middle.is_finite()
  claim project(a, center, scale, middle) <= project(b, center, scale, middle)

  prove a - center <= b - center
  prove (a - center) * scale <= (b - center) * scale
}

proof fn start_is_drawn_inside(outer: Edge, inner: Edge, center: F64, scale: F64, middle: F64) {
  require starts_outside(outer, inner), is_at_least(inner.reach, 0)
  require center.is_finite(), scale > 0, scale.is_finite(), middle.is_finite()

  spec a = project(outer.position, center, scale, middle)
  spec b = project(inner.position, center, scale, middle)
  claim (a - outer.reach).is_nan() or a - outer.reach <= b - inner.reach

  project_keeps_order(outer.position, inner.position, center, scale, middle)
  prove a - inner.reach <= b - inner.reach
}

proof fn end_is_drawn_inside(outer: Edge, inner: Edge, center: F64, scale: F64, middle: F64) {
  require ends_outside(outer, inner), is_at_least(inner.reach, 0)
  require center.is_finite(), scale > 0, scale.is_finite(), middle.is_finite()

  spec a = project(outer.position, center, scale, middle)
  spec b = project(inner.position, center, scale, middle)
  claim (a + outer.reach).is_nan() or b + inner.reach <= a + outer.reach

  project_keeps_order(inner.position, outer.position, center, scale, middle)
  prove b + inner.reach <= a + inner.reach
}

// The rest bounds the errors. It needs numbers that neither overflow nor underflow, and measures
// each error against `size`, which is the largest coordinate of the room.

const epsilon = F64.epsilon()

spec fn is_workable(scale: F64, size: F64) -> Bool {
  1e-12 <= scale <= 1e20 and 1e-3 <= size <= 1e6
}

// Whether a number of pixels is no more than a room can span, with some to spare.
spec fn is_short(pixels: F64, size: F64) -> Bool { pixels.abs() <= 2.1 * size }

spec fn Axis.is_workable(self, profile: Profile) -> Bool {
  size = @magnitude()
  1e-3 <= size <= 1e6
    and -1e6 <= @low <= @high <= 1e6
    and @middle.abs() <= 1e6
    and 0 <= @padding <= size
    and profile.is_ordered()
    and (every start in profile.starts { is_modest(start, size) })
    and (every end in profile.ends { is_modest(end, size) })
}

spec fn is_modest(edge: Edge, size: F64) -> Bool {
  edge.position.abs() <= 1e20 and 0 <= edge.reach <= 2 * size
}

// Whether a scale keeps two edges within a gap, by the solver's own arithmetic.
spec fn Gap.spans(self, start: Edge, end: Edge, scale: F64) -> Bool {
  distance = end.position - start.position + @world_error
  spare = @pixels - start.reach - end.reach
  if distance > 0 { scale <= spare / distance } else { distance * scale <= spare }
}

// Whether the search for the largest scale could stop at this one.
spec fn Gap.settles_at(self, profile: Profile, scale: F64) -> Bool {
  (first, last) = profile.outermost(scale)
  scale <= @scale_limit(profile) and @spans(first, last, scale)
}

// This is the final check that a view has to pass.
pub spec fn Axis.keeps_inside(self, profile: Profile, center: F64, scale: F64) -> Bool {
  center.is_finite()
    and @middle.is_finite()
    and (every start in profile.starts {
      @inner_low() <= project(start.position, center, scale, @middle) - start.reach
    })
    and (every end in profile.ends {
      project(end.position, center, scale, @middle) + end.reach <= @inner_high()
    })
}

// Once an axis has made its allowances for rounding, the view that it gives is never refused.
pub proof fn allowances_are_enough(axis: Axis, profile: Profile, scale: F64) {
  require axis.is_workable(profile), 1e-12 <= scale <= 1e20
  require axis.gap(profile, false).settles_at(profile, scale)

  spec center = axis.center_for(profile, scale)
  claim axis.keeps_inside(profile, center, scale)

  spec size = axis.magnitude()
  spec gap = axis.gap(profile, false)
  spec extent = profile.extent()
  spec outermost = profile.outermost(scale)
  spec far = max(extent.0.abs(), extent.1.abs())
  spec fit = Fit {
    axis,
    size,
    scale,
    low: extent.0,
    high: extent.1,
    far,
    first: outermost.0,
    last: outermost.1,
  }

  spec origin = profile.starts[0].position

  // The outermost pair leaves the allowances free, and every other edge is drawn within them.
  fit_is_settled(fit, gap)
  prove identical(center, fit.center())
  center_is_finite(fit)
  prove every start in profile.starts { axis.inner_low() <= fit.draw(start) - start.reach } by {
    start_is_inside(fit, start, origin)
  }

  prove every end in profile.ends { fit.draw(end) + end.reach <= axis.inner_high() } by {
    end_is_inside(fit, end, origin)
  }
}

// The numbers that a view is made from, along one axis. The group runs from low to high in the
// world, and no part of it is more than far from 0.
data Fit {
  axis: Axis,
  size: F64,
  scale: F64,
  low: F64,
  high: F64,
  far: F64,
  first: Edge,
  last: Edge,
}

spec fn Fit.covers(self, edge: Edge) -> Bool {
  @low <= edge.position <= @high and 0 <= edge.reach <= 2 * @size
}

spec fn Fit.shift(self) -> F64 {
  (@last.reach - @first.reach) / 2 + (@axis.middle - halfway(@axis.low, @axis.high))
}

spec fn Fit.center(self) -> F64 { halfway(@first.position, @last.position) + @shift() / @scale }

spec fn Fit.draw(self, edge: Edge) -> F64 {
  project(edge.position, @center(), @scale, @axis.middle)
}

// The pixels between the outermost edges, and those that the allowance in the world takes up.
spec fn Fit.span(self) -> F64 { (@last.position - @first.position) * @scale }
spec fn Fit.blur(self) -> F64 { 4 * epsilon * @far * @scale }

spec fn Fit.is_bounded(self) -> Bool {
  is_workable(@scale, @size)
    and @axis.low.abs() <= @size
    and @axis.high.abs() <= @size
    and @axis.middle.abs() <= @size
    and 0 <= @axis.padding <= @size
    and -@far <= @low <= @high <= @far <= 1e20
    and @covers(@first)
    and @covers(@last)
}

// Whether the outermost edges are close enough together to leave the allowances free.
spec fn Fit.is_settled(self) -> Bool {
  (@high - @low) * @scale <= 2.05 * @size
    and 0 <= @blur() <= 2.05 * @size
    and leaves_room(@axis, @size, @span() + @blur(), @first.reach, @last.reach)
}

spec fn leaves_room(axis: Axis, size: F64, pixels: F64, before: F64, after: F64) -> Bool {
  pixels + before + after <= axis.high - axis.low - 2 * axis.padding - 200 * epsilon * size
}

proof fn fit_is_settled(fit: Fit, gap: Gap) {
  spec axis = fit.axis
  spec extent = fit.high - fit.low + gap.world_error

  require fit.is_bounded(), gap.spans(fit.first, fit.last, fit.scale)
  require identical(gap.world_error, 4 * epsilon * fit.far)
  require identical(gap.pixels, axis.high - axis.low - 2 * axis.padding - 256 * epsilon * fit.size)
  require not (extent > 0) or fit.scale <= gap.pixels / extent

  claim fit.is_settled()

  spec distance = fit.last.position - fit.first.position + gap.world_error
  spec spare = gap.pixels - fit.first.reach - fit.last.reach
  extent_is_short(fit.low, fit.high, gap.world_error, gap.pixels, fit.scale, fit.size)
  part_is_short(fit.low, fit.high, fit.last.position, fit.first.position, fit.scale, fit.size)
  if distance > 0 {
    quotient_multiplies_back(distance, spare, fit.scale, fit.size)
  }

  product_distributes(fit.first.position, fit.last.position, gap.world_error, fit.scale, fit.size)
  allowance_is_left(
    axis,
    fit.size,
    distance * fit.scale,
    fit.span(),
    fit.blur(),
    fit.first.reach,
    fit.last.reach,
  )
}

proof fn center_is_finite(fit: Fit) {
  require fit.is_bounded()
  claim fit.center().is_finite()
}

proof fn start_is_inside(fit: Fit, start: Edge, origin: F64) {
  spec first = fit.first
  spec first_at = (first.position - origin) * fit.scale
  spec start_at = (start.position - origin) * fit.scale

  require fit.is_bounded(), fit.is_settled(), fit.covers(start), fit.low <= origin <= fit.high
  require not (start_at - start.reach < first_at - first.reach)

  claim fit.axis.inner_low() <= fit.draw(start) - start.reach

  spec lead = (first.position - start.position) * fit.scale
  spec drawn = (start.position - fit.center()) * fit.scale
  whole_padding_is_enough(fit.axis)
  edge_is_measured(fit, start, first, origin)
  offset_from_first(
    first.position,
    fit.last.position,
    start.position,
    fit.scale,
    fit.shift(),
    fit.size,
    fit.far,
  )
  start_sums_up(
    fit.axis,
    fit.size,
    first_at,
    start_at,
    lead,
    fit.span(),
    fit.blur(),
    drawn,
    first.reach,
    fit.last.reach,
    start.reach,
  )
}

proof fn end_is_inside(fit: Fit, end: Edge, origin: F64) {
  spec last = fit.last
  spec last_at = (last.position - origin) * fit.scale
  spec end_at = (end.position - origin) * fit.scale

  require fit.is_bounded(), fit.is_settled(), fit.covers(end), fit.low <= origin <= fit.high
  require not (end_at + end.reach > last_at + last.reach)

  claim fit.draw(end) + end.reach <= fit.axis.inner_high()

  spec lead = (last.position - end.position) * fit.scale
  spec drawn = (end.position - fit.center()) * fit.scale
  whole_padding_is_enough(fit.axis)
  edge_is_measured(fit, end, last, origin)
  offset_from_last(
    fit.first.position,
    last.position,
    end.position,
    fit.scale,
    fit.shift(),
    fit.size,
    fit.far,
  )
  end_sums_up(
    fit.axis,
    fit.size,
    last_at,
    end_at,
    lead,
    fit.span(),
    fit.blur(),
    drawn,
    fit.first.reach,
    last.reach,
    end.reach,
  )
}

proof fn whole_padding_is_enough(axis: Axis) {
  require is_pixel(axis.low), is_pixel(axis.high), is_length(axis.padding)
  claim axis.inner_low() <= axis.low + axis.padding
  claim axis.high - axis.padding <= axis.inner_high()
}

proof fn edge_is_measured(fit: Fit, edge: Edge, outer: Edge, origin: F64) {
  require fit.is_bounded(),
    fit.is_settled(),
    fit.covers(edge),
    fit.covers(outer),
    fit.low <= origin <= fit.high
  claim is_short(fit.span(), fit.size) and fit.shift().abs() <= 3.1 * fit.size
  claim is_lead(
    (outer.position - edge.position) * fit.scale,
    (outer.position - origin) * fit.scale,
    (edge.position - origin) * fit.scale,
    fit.size,
  )

  part_is_short(fit.low, fit.high, fit.last.position, fit.first.position, fit.scale, fit.size)
  part_is_short(fit.low, fit.high, outer.position, edge.position, fit.scale, fit.size)
  part_is_short(fit.low, fit.high, outer.position, origin, fit.scale, fit.size)
  part_is_short(fit.low, fit.high, edge.position, origin, fit.scale, fit.size)
  origin_cancels(outer.position, edge.position, origin, fit.scale, fit.size)
}
