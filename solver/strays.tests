import ./geometry { Rect }
import ./scene { Marker }
import ./zoom { ZoomLimits }

fn in_a_row(xs: [F64]) -> List<Target> { xs.map(x => Target.at(x, 0)) }

fn ranking_of(targets: [Target]) -> List<Int> {
  ranked(targets, List.filled_by(targets.size, index => index).reversed())
}

fn steps_of(targets: [Target], gain: F64, greatest: F64 = 1000) -> List<Size> {
  stage = Stage(Rect(0, 0, 800, 600), [], ZoomLimits { min: 0, max: greatest }, 0)
  ranking = ranking_of(targets)
  shot = shots.of_all(stage, targets, ranking) else panic("there's no least scale")
  steps(stage, targets, Ranking(targets, ranking), shot.scale(), gain)
}

// Twelve points that span 100, and then the others.
fn beside_a_town(xs: [F64]) -> List<Target> {
  in_a_row(List.filled_by(12, i => F64(i % 2) * 100) + xs)
}

test "the median is the greater of two, and in a tie the later target is further" {
  expect ranking_of(in_a_row([0, 10, 20, 30])) == [2, 1, 3, 0]
  expect ranking_of(in_a_row([30, 20, 10, 0])) == [1, 0, 2, 3]
}

test "distances are straight, and between middles, whatever the markers" {
  targets = [
    Target.at(0, 11),
    Target.at(7, 7, Marker { right: 500 }),
    Target.at(-9, -9),
    Target { bounds: Rect(-50, -50, 100, 100) },
    Target.at(0, 0),
  ]
  expect ranking_of(targets) == [3, 4, 1, 0, 2]
}

test "each step sets aside the fewest that multiply the last step's scale by the gain" {
  // The scales are 0.01, then 0.4 without the last two, and then 2. The town's 8 is 4 times that.
  expect steps_of(beside_a_town([400, 2000, 40000, 80000]), 4) == [14, 13, 12]
  expect steps_of(beside_a_town([399, 2000, 40000, 80000]), 4) == [14, 13]
  expect steps_of(beside_a_town([401, 1600, 40000, 80000]), 4) == [14, 12]
}

test "the greatest scale limits what a step gains" {
  expect steps_of(beside_a_town([2000, 80000]), 4, greatest: 1.5) == [13]
}

test "steps stop before over a third would be strays" {
  expect steps_of(beside_a_town(List.filled(6, 80000.0)), 4) == [12]
  expect steps_of(beside_a_town(List.filled(7, 80000.0)), 4) == []
}

test "steps stop before a stray would be more important than all that stay" {
  var targets = beside_a_town([2000, 80000])
  targets[12].importance = 1
  expect steps_of(targets, 4) == [13]

  targets[13].importance = 1
  expect steps_of(targets, 4) == [13]

  targets[0].importance = 1
  expect steps_of(targets, 4) == [13, 12]
}

fn extra_step_of(targets: [Target], wanted: F64, level: F64? = none) -> Size? {
  stage = Stage(Rect(0, 0, 800, 600), [], ZoomLimits { min: 0, max: 1000, level }, 1)

  // A strip at the side leaves 700 pixels, and one at the top leaves none inside the padding.
  size = InsetSize { width: 98, height: 600, padding: 0 }
  extra_step(stage, targets, Ranking(targets, ranking_of(targets)), size, wanted)
}

test "an extra step sets aside the fewest that leave the wanted scale beside the strip" {
  targets = beside_a_town([210, 230, 700, 80000])
  expect [0.9, 3.0, 3.2, 6.9, 7.5].map(wanted => extra_step_of(targets, wanted) else 0)
    == [15, 14, 13, 12, 0]
  expect extra_step_of(targets, 3, level: 1) == 12
}

test "a group that can't be rounded down counts at its own scale, though a smaller one is rounded" {
  // With the last point, the labels point at each other, and only fit from a scale of 5 up.
  var targets = beside_a_town([100, 100, 100, 80000])
  targets[0].marker = Marker { right: 600 }
  targets[14].marker = Marker { left: 600 }
  expect extra_step_of(targets, 6, level: 1) == 15
  expect extra_step_of(targets, 7.5, level: 1) is none
}
