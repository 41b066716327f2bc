// A tile map's zoom levels, which are one scale doubled or halved any number of times.

// Returns the greatest of the levels that isn't above this scale. Returns none if that's too small
// for a float to hold exactly.
pub fn at_or_below(scale: F64, level: F64) -> F64? {
  proved require level > 0 and level.is_finite() and scale.is_finite()
  claim if result is some(found) { is_level(found, level) and found <= scale < 2 * found }
  claim every other: F64 {
    if is_level(other, level) and other <= scale < 2 * other {
      result is some(found) and found == other
    }
  }

  var found = level
  spec var times = 0
  while found > scale {
    invariant found > 0 and found.is_finite() and times <= 0 and found == doubled(level, times)
    decreases found.ordered_bits()

    half = found / 2
    if not is_a_step(half, found) {
      proof levels_are_in_order(level, times - 1)
      return none
    }

    found = half
    spec times -= 1
  }

  while 2 * found <= scale {
    invariant 0 < found <= scale and found == doubled(level, times)
    invariant times >= 0 or scale < doubled(level, times + 1) == 2 * found
    decreases F64.infinity().ordered_bits() - found.ordered_bits()

    if not is_a_step(found, 2 * found) {
      proof levels_are_in_order(level, times)
      return none
    }

    found *= 2
    spec times += 1
  }

  proof levels_are_in_order(level, times)
  found
}

// Whether one scale is exactly half of another. Doubling always passes, but the prover can't tell
// that a tiny float grows, and needs that to show that the loops end.
fn is_a_step(lower: F64, upper: F64) -> Bool { 2 * lower == upper and lower < upper }

// Whether a scale is exactly the level, doubled or halved some number of times.
pub spec fn is_level(scale: F64, level: F64) -> Bool {
  scale > 0 and any doublings: Doublings { scale == doubled(level, doublings.times) }
}

pub spec data Doublings { times: Int }

// A negative number of times halves the level. That gives 0 once a half would have to be rounded.
spec fn doubled(level: F64, times: Int) -> F64 {
  decreases times.abs()

  if times == 0 { return level }
  if times > 0 {
    below = doubled(level, times - 1)
    return if below < 2 * below { 2 * below } else { F64.infinity() }
  }

  above = doubled(level, times + 1)
  if 2 * (above / 2) == above and above / 2 < above { above / 2 } else { 0 }
}

pub proof fn twice_is_a_level(scale: F64, level: F64) {
  require is_level(scale, level), scale < 2 * scale
  claim is_level(2 * scale, level)

  prove every doublings: Doublings {
    if scale == doubled(level, doublings.times) { is_level(2 * scale, level) }
  } by {
    spec more = Doublings { times: doublings.times + 1 }
    prove 2 * scale == doubled(level, more.times)
  }
}

// Any other level is at most half of this one, or at least the next.
proof fn levels_are_in_order(level: F64, times: Int) {
  require level > 0
  claim every other: F64 {
    if is_level(other, level) { is_apart(other, level, times) }
  }

  prove every other: Doublings {
    if doubled(level, other.times) > 0 { is_apart(doubled(level, other.times), level, times) }
  } by {
    if other.times < times {
      doubling_keeps_order(level, other.times + 1, times)
    } else if other.times > times {
      doubling_keeps_order(level, times + 1, other.times)
    }
  }
}

spec fn is_apart(other: F64, level: F64, times: Int) -> Bool {
  2 * other <= doubled(level, times)
    or other == doubled(level, times)
    or doubled(level, times + 1) <= other
}

proof fn doubling_keeps_order(level: F64, fewer: Int, more: Int) {
  require level > 0, fewer <= more
  claim doubled(level, fewer) <= doubled(level, more)
  decreases more - fewer

  is_never_negative(level, fewer)
  if fewer < more { doubling_keeps_order(level, fewer + 1, more) }
}

proof fn is_never_negative(level: F64, times: Int) {
  require level > 0
  claim doubled(level, times) >= 0
  decreases times.abs()

  if times != 0 { is_never_negative(level, times - times.sign()) }
}
