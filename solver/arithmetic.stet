// The arithmetic behind rounding.stet. Each lemma takes bare numbers, and few roundings, since the
// prover loses its way in a longer formula. It also needs bounds to be written with abs.

part of axis

// Whether lead is the difference of two short numbers of pixels, to within rounding.
spec fn is_lead(lead: F64, outer: F64, inner: F64, size: F64) -> Bool {
  is_short(lead, size)
    and is_short(outer, size)
    and is_short(inner, size)
    and (lead - (outer - inner)).abs() <= 12 * epsilon * size
}

// These add up the errors in drawing an edge, and find that the allowances cover them.
proof fn start_sums_up(
  axis: Axis,
  size: F64,
  first_at: F64,
  start_at: F64,
  lead: F64,
  span: F64,
  blur: F64,
  drawn: F64,
  before: F64,
  after: F64,
  reach: F64,
) {
  spec shift = (after - before) / 2 + (axis.middle - halfway(axis.low, axis.high))

  require 1e-3 <= size <= 1e6,
    axis.low.abs() <= size,
    axis.high.abs() <= size,
    axis.middle.abs() <= size,
    0 <= axis.padding <= size
  require 0 <= before <= 2 * size, 0 <= after <= 2 * size, 0 <= reach <= 2 * size
  require is_short(span, size), 0 <= blur <= 2.05 * size, drawn.abs() <= 8 * size
  require is_lead(lead, first_at, start_at, size), first_at - before <= start_at - reach
  require leaves_room(axis, size, span + blur, before, after)
  require (drawn + (lead + span / 2 + shift)).abs() <= blur / 2 + 24 * epsilon * size

  claim axis.low + axis.padding <= drawn + axis.middle - reach

  prove lead <= before - reach + 24 * epsilon * size
  prove (span + blur) / 2 + shift
    <= axis.middle - axis.low - axis.padding - before - 80 * epsilon * size
  prove drawn >= axis.low + axis.padding - axis.middle + reach + 8 * epsilon * size
}

proof fn end_sums_up(
  axis: Axis,
  size: F64,
  last_at: F64,
  end_at: F64,
  lead: F64,
  span: F64,
  blur: F64,
  drawn: F64,
  before: F64,
  after: F64,
  reach: F64,
) {
  spec shift = (after - before) / 2 + (axis.middle - halfway(axis.low, axis.high))

  require 1e-3 <= size <= 1e6,
    axis.low.abs() <= size,
    axis.high.abs() <= size,
    axis.middle.abs() <= size,
    0 <= axis.padding <= size
  require 0 <= before <= 2 * size, 0 <= after <= 2 * size, 0 <= reach <= 2 * size
  require is_short(span, size), 0 <= blur <= 2.05 * size, drawn.abs() <= 8 * size
  require is_lead(lead, last_at, end_at, size), end_at + reach <= last_at + after
  require leaves_room(axis, size, span + blur, before, after)
  require (drawn + (lead - span / 2 + shift)).abs() <= blur / 2 + 24 * epsilon * size

  claim drawn + axis.middle + reach <= axis.high - axis.padding

  prove lead >= reach - after - 24 * epsilon * size
  prove (span + blur) / 2 - shift
    <= axis.high - axis.padding - axis.middle - after - 80 * epsilon * size
  prove drawn <= axis.high - axis.padding - axis.middle - reach - 8 * epsilon * size
}

// At a scale that a gap allows, neither the group nor the world's allowance outgrows the room.
proof fn extent_is_short(low: F64, high: F64, error: F64, pixels: F64, scale: F64, size: F64) {
  require is_workable(scale, size), -1e20 <= low <= high <= 1e20, 0 <= error <= 1e20
  require -1e7 <= pixels <= 2.01 * size
  require not (high - low + error > 0) or scale <= pixels / (high - low + error)
  claim (high - low) * scale <= 2.05 * size and 0 <= error * scale <= 2.05 * size
}

proof fn part_is_short(low: F64, high: F64, a: F64, b: F64, scale: F64, size: F64) {
  require is_workable(scale, size), -1e20 <= low <= a <= high <= 1e20, low <= b <= high
  require (high - low) * scale <= 2.05 * size
  claim is_short((a - b) * scale, size)

  prove low - high <= a - b <= high - low
  prove (low - high) * scale <= (a - b) * scale <= (high - low) * scale
  prove -2.1 * size <= (low - high) * scale
  prove (high - low) * scale <= 2.1 * size
  prove -2.1 * size <= (a - b) * scale <= 2.1 * size
}

proof fn quotient_multiplies_back(distance: F64, spare: F64, scale: F64, size: F64) {
  require is_workable(scale, size), 0 < distance <= 1e21, -7 * size <= spare <= 2.01 * size
  require scale <= spare / distance
  claim distance * scale <= spare + 8 * epsilon * size by { cases distance > 1e-40 }
}

proof fn product_distributes(a: F64, b: F64, error: F64, scale: F64, size: F64) {
  require is_workable(scale, size), a.abs() <= 1e20, b.abs() <= 1e20, 0 <= error <= 1e20
  require is_short((b - a) * scale, size), error * scale <= 2.1 * size
  claim ((b - a + error) * scale - ((b - a) * scale + error * scale)).abs()
      <= 12 * epsilon * size by {
    cases b - a >= 0.0
  }
}

proof fn origin_cancels(a: F64, b: F64, origin: F64, scale: F64, size: F64) {
  require is_workable(scale, size), a.abs() <= 1e20, b.abs() <= 1e20, origin.abs() <= 1e20
  require is_short((a - origin) * scale, size),
    is_short((b - origin) * scale, size),
    is_short((a - b) * scale, size)
  claim is_lead((a - b) * scale, (a - origin) * scale, (b - origin) * scale, size) by {
    cases a - origin >= 0.0
    cases b - origin >= 0.0
    cases a - b >= 0.0
  }
}

// Rounding the center of a and b moves a position p by at most half of the world's allowance.
proof fn offset_from_first(a: F64, b: F64, p: F64, scale: F64, shift: F64, size: F64, far: F64) {
  require is_workable(scale, size), a.abs() <= far, b.abs() <= far, p.abs() <= far, far <= 1e20
  require shift.abs() <= 3.1 * size,
    is_short((b - a) * scale, size),
    is_short((a - p) * scale, size)

  spec blur = 4 * epsilon * far * scale

  require blur <= 2.1 * size

  spec c = halfway(a, b) + shift / scale
  claim ((p - c) * scale + ((a - p) * scale + (b - a) * scale / 2 + shift)).abs()
      <= blur / 2 + 24 * epsilon * size by {
    cases b - a >= 0.0
    cases p - c >= 0.0
    cases a - p >= 0.0
    cases shift >= 0.0
  }

  claim ((p - c) * scale).abs() <= 8 * size
}

proof fn offset_from_last(a: F64, b: F64, p: F64, scale: F64, shift: F64, size: F64, far: F64) {
  require is_workable(scale, size), a.abs() <= far, b.abs() <= far, p.abs() <= far, far <= 1e20
  require shift.abs() <= 3.1 * size,
    is_short((b - a) * scale, size),
    is_short((b - p) * scale, size)

  spec blur = 4 * epsilon * far * scale

  require blur <= 2.1 * size

  spec c = halfway(a, b) + shift / scale
  claim ((p - c) * scale + ((b - p) * scale - (b - a) * scale / 2 + shift)).abs()
      <= blur / 2 + 24 * epsilon * size by {
    cases b - a >= 0.0
    cases p - c >= 0.0
    cases b - p >= 0.0
    cases shift >= 0.0
  }

  claim ((p - c) * scale).abs() <= 8 * size
}

proof fn allowance_is_left(
  axis: Axis,
  size: F64,
  whole: F64,
  span: F64,
  blur: F64,
  before: F64,
  after: F64,
) {
  require 1e-3 <= size <= 1e6,
    axis.low.abs() <= size,
    axis.high.abs() <= size,
    0 <= axis.padding <= size
  require is_short(span, size),
    is_short(blur, size),
    0 <= before <= 2 * size,
    0 <= after <= 2 * size
  require whole.abs() <= 1e42, (whole - (span + blur)).abs() <= 12 * epsilon * size

  spec pixels = axis.high - axis.low - 2 * axis.padding - 256 * epsilon * size

  require whole <= pixels - before - after + 8 * epsilon * size

  claim leaves_room(axis, size, span + blur, before, after)
}
