// A tile map's zoom levels, which are one scale doubled or halved any number of times.

// Returns the greatest of the levels that isn't above this scale. Returns none if that's too small
// for a float to hold exactly.
pub fn at_or_below(scale: F64, level: F64) -> F64? {
  proved require level > 0 and level.is_finite() and scale.is_finite()

  var found = level
  while found > scale {
    half = found / 2
    if 2 * half != found { return none }
    found = half
  }

  while 2 * found <= scale { found *= 2 }

  found
}
