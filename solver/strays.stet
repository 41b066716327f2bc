// Finds the framed targets that are so far from the rest that it may be worth setting them aside.

import ./crowd
import ./options { InsetSize }
import ./outline { Outline }
import ./poses
import ./scene { Target }
import ./shots { are_indexes }
import ./stage { Stage }
import ./strips

// The framed targets in the order that they stay, how many always do, and the outline of those.
pub data Ranking { order: List<Int>, least: Size, core: Outline }

pub fn Ranking.new(targets: [Target], members: [Int]) -> Ranking {
  proved require not members.is_empty() and are_indexes(members, targets.size)
  claim result.is_of(targets)
  claim every index in result.order { members.has(index) }
  claim every index in members { result.order.has(index) }

  order = ranked(targets, members)

  // Two thirds always stay, and so does one of the most important.
  leader = order.find_max_by(index => targets[index].importance) else panic("there's a member")
  least = max(order.size - order.size / 3, leader + 1)
  core = grown(Outline(targets[order[0]]), targets, order[..least])
  Ranking { order, least, core }
}

// Orders the members from the nearest to their median to the furthest. In a tie, the later in the
// list of targets is further.
fn ranked(targets: [Target], members: [Int]) -> List<Int> {
  proved require not members.is_empty() and are_indexes(members, targets.size)
  claim result.size == members.size
  claim every index in result { members.has(index) }
  claim every index in members { result.has(index) }

  median = crowd.median(members.map(index => targets[index].bounds.middle()))
  members.sorted_by(index => (targets[index].bounds.middle().distance_to(median), index))
}

// Returns how many of the ranked targets stay at each step, given the scale that frames them all.
// A step sets aside the fewest more that multiply the scale by the gain.
pub fn steps(
  stage: Stage,
  targets: [Target],
  ranking: Ranking,
  scale: F64,
  gain: F64,
) -> List<Size> {
  proved require ranking.is_of(targets)
  claim every count in result { count < ranking.order.size }

  var counts = List<Size>(), count = ranking.order.size, last_scale = scale
  while count > ranking.least {
    decreases count

    wanted = gain * last_scale
    (fewer, group) =
      ranking.most_that_fit(targets, count, group => scale_of(stage, group) >= wanted) else break
    count = fewer
    last_scale = scale_of(stage, group)
    counts.push(count)
  }

  counts
}

fn scale_of(stage: Stage, group: Outline) -> F64 { poses.closest(stage, group)?.view.scale else 0 }

// Returns how many stay at a size's extra step. That sets aside the fewest that leave the wanted
// scale beside its strip, after any rounding.
pub fn extra_step(
  stage: Stage,
  targets: [Target],
  ranking: Ranking,
  size: InsetSize,
  wanted: F64,
) -> Size? {
  proved require ranking.is_of(targets)
  claim if result is some(count) { count < ranking.order.size }

  // A group that doesn't fit at its level keeps its scale, and so can be closer than a smaller one.
  // So this first finds the most that would do if they weren't rounded down.
  (most, outline) = try ranking.most_that_fit(
    targets,
    ranking.order.size,
    group => strips.leaves_scale(stage, group, size, wanted, is_rounded: false),
  )

  if strips.leaves_scale(stage, outline, size, wanted, is_rounded: true) { return most }
  ranking.most_that_fit(
    targets,
    most,
    group => strips.leaves_scale(stage, group, size, wanted, is_rounded: true),
  )?.0
}

// Returns the most targets that can stay and still fit, if that's fewer than count, and their
// outline. Returns none if even those that always stay don't fit.
fn Ranking.most_that_fit(
  self,
  targets: [Target],
  count: Size,
  fits: fn(Outline) -> Bool,
) -> (Size, Outline)? {
  proved require @is_of(targets) and count <= @order.size
  claim if result is some((fewer, _)) { fewer < count }

  if count <= @least or not fits(@core) { return none }

  // Adding a target never lets a view come closer, so this can bisect.
  var group = @core, low = @least, high = count - 1
  while low < high {
    decreases high - low

    middle = high - (high - low) / 2
    larger = grown(group, targets, @order[low..middle])
    if fits(larger) {
      group = larger
      low = middle
    } else {
      high = middle - 1
    }
  }

  (low, group)
}

fn grown(take group: Outline, targets: [Target], indexes: [Int]) -> Outline {
  proved require are_indexes(indexes, targets.size)

  for index in indexes { group = group.including(targets[index]) }
  group
}

pub spec fn Ranking.is_of(self, targets: [Target]) -> Bool { are_indexes(@order, targets.size) }
