// The limits on a view's scale, the levels that they allow, and how scales compare.

import ./levels

// The least and the greatest scale, in pixels for each unit of the world. A least scale of 0 sets
// no limit. The level is the scale of any one of a tile map's zoom levels, each of which is twice
// the last. If there's one, views are rounded down to those levels where they can be.
pub data ZoomLimits { min: F64, max: F64, level: F64? = none }

// An infinite limit is refused because a lone point would then have no largest scale.
pub fn ZoomLimits.is_valid(self) -> Bool {
  level = @level else 1
  0 <= @min <= @max and @max > 0 and @max.is_finite() and level > 0 and level.is_finite()
}

// Returns the nearest level at or below a scale, or the scale itself if these limits allow none.
internal fn ZoomLimits.rounded(self, scale: F64) -> F64 {
  proved require @is_valid() and @allows(scale)
  claim @allows(result) and result <= scale and @is_as_close(result, scale)
  claim every other: F64 {
    if @is_level(other) and @min <= other <= scale < 2 * other { result == other }
  }

  level = @level else return scale
  lower = levels.at_or_below(scale, level) else return scale
  if lower >= @min { lower } else { scale }
}

// Returns the nearest level above a scale, if these limits allow it.
internal fn ZoomLimits.next_level(self, scale: F64) -> F64? {
  proved require @is_valid() and @allows(scale)
  claim if result is some(next) { @allows(next) and @is_level(next) and next > scale }
  claim every other: F64 {
    if @is_next_level(other, scale) { result == other }
  }

  level = try @level
  lower = try levels.at_or_below(scale, level)
  proof levels.twice_is_a_level(lower, level)
  if 2 * lower <= @max { 2 * lower } else { none }
}

// Whether one scale is larger than another by more than rounding. Without that allowance, opposite
// strips would often not tie, and an inset would end up on the side away from its targets.
pub fn is_closer(scale: F64, other: F64) -> Bool {
  claim if result and other > 0 { scale > other }

  scale > other * (1 + 1e-7)
}

pub spec fn ZoomLimits.allows(self, scale: F64) -> Bool { @min <= scale <= @max and scale > 0 }

pub spec fn ZoomLimits.is_level(self, scale: F64) -> Bool {
  @level is some(level) and levels.is_level(scale, level)
}

pub spec fn ZoomLimits.is_next_level(self, next: F64, scale: F64) -> Bool {
  scale < next <= @max
    and any lower: F64 { @is_level(lower) and lower <= scale and next == 2 * lower }
}

// Whether a scale is at least as close as another, or else is the level just below it.
pub spec fn ZoomLimits.is_as_close(self, scale: F64, other: F64) -> Bool {
  other <= scale or (@is_level(scale) and other < 2 * scale)
}

// Whether one scale is closer than another, and than the next level if that other is at one.
pub spec fn is_closer_despite_levels(scale: F64, other: F64, zoom: ZoomLimits) -> Bool {
  is_closer(scale, other) and (not zoom.is_level(other) or is_closer(scale, 2 * other))
}

pub proof fn rounding_leaves_none_closer(zoom: ZoomLimits, rounded: F64, exact: F64) {
  require zoom.is_as_close(rounded, exact)
  claim every scale: F64 {
    if is_closer_despite_levels(scale, rounded, zoom) { is_closer(scale, exact) }
  }
}

// Rounding a scale down doesn't change which level is the next.
pub proof fn rounding_keeps_next_level(zoom: ZoomLimits, scale: F64, next: F64) {
  require zoom.is_valid(), zoom.allows(scale), zoom.is_next_level(next, zoom.rounded(scale))
  claim zoom.is_next_level(next, scale)

  spec rounded = zoom.rounded(scale)
  if rounded < scale and zoom.level is some(level) {
    prove levels.at_or_below(rounded, level) == rounded
  }
}

pub proof fn rounding_keeps_order(zoom: ZoomLimits, scale: F64, closer: F64) {
  require zoom.is_valid(), zoom.allows(scale), zoom.allows(closer), scale <= closer
  claim zoom.rounded(scale) <= zoom.rounded(closer)
}
