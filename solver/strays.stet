// Finds the framed targets that are so far from the rest that it may be worth setting them aside.

import ./crowd
import ./outline { Outline }
import ./scene { Target }
import ./shots { are_indexes }
import ./stage { Stage }

// Orders the members from the nearest to their median to the furthest. In a tie, the later in the
// list of targets is further.
pub fn ranked(targets: [Target], members: [Int]) -> List<Int> {
  proved require not members.is_empty() and are_indexes(members, targets.size)
  claim result.size == members.size
  claim every index in result { members.has(index) }
  claim every index in members { result.has(index) }

  median = crowd.median(members.map(index => targets[index].bounds.middle()))
  members.sorted_by(index => (targets[index].bounds.middle().distance_to(median), index))
}

// Returns how many of the ranked targets stay at each step, given the scale that frames them all.
// A step sets aside the fewest more that multiply the scale by the gain.
pub fn steps(stage: Stage, targets: [Target], ranking: [Int], scale: F64, gain: F64) -> List<Size> {
  proved require are_indexes(ranking, targets.size)
  claim every count in result { count < ranking.size }

  // Two thirds always stay, and so does one of the most important.
  leader = ranking.find_max_by(index => targets[index].importance) else return []
  least = max(ranking.size - ranking.size / 3, leader + 1)
  core = grown(Outline(targets[ranking[0]]), targets, ranking[..least])

  var counts = List<Size>(), count = ranking.size, last_scale = scale
  while count > least {
    decreases count

    (added, next_scale) =
      most_that_fit(stage, targets, core, ranking[least..count - 1], gain * last_scale) else break
    count = least + added
    last_scale = next_scale
    counts.push(count)
  }

  counts
}

// Returns how many of the extras, from the first on, can join the core at the wanted scale or
// closer, and the scale that they then have. Returns none if the core itself is too large.
fn most_that_fit(
  stage: Stage,
  targets: [Target],
  core: Outline,
  extras: [Int],
  wanted: F64,
) -> (Size, F64)? {
  proved require are_indexes(extras, targets.size)
  claim if result is some((count, _)) { count <= extras.size }

  var scale = try stage.closest_view(core)?.view.scale
  if scale < wanted { return none }

  // Adding a target never lets a view come closer, so this can bisect.
  var group = core, low: Size = 0, high = extras.size
  while low < high {
    decreases high - low

    middle = high - (high - low) / 2
    larger = grown(group, targets, extras[low..middle])
    if stage.closest_view(larger)?.view is some(view) and view.scale >= wanted {
      group = larger
      scale = view.scale
      low = middle
    } else {
      high = middle - 1
    }
  }

  (low, scale)
}

fn grown(take group: Outline, targets: [Target], indexes: [Int]) -> Outline {
  proved require are_indexes(indexes, targets.size)

  for index in indexes { group = group.including(targets[index]) }
  group
}
