// Checks the rules for the options that let insets change the main view's scale, on random scenes
// and against the model.

import framing { InsetOptions, Marker, Options, Rect, Target, ZoomLimits }
import random { Rng }
import ./checks { answer_to }
import ./model { Scene }
import ./scenes { with_make_room }
import ./zooming_checks { expect_no_harm, expect_zooming_rules, framed_indexes, usual_answer }

// Returns a scene whose most important region tends to fill its room, with scope to zoom out.
fn crowded_scene(edit rng: Rng) -> Scene {
  var scene = scenes.scene_with_outliers(edit rng)
  scene.targets.truncate(rng.between(2, 12))
  scene.zoom.min = [0.2, 0.5, 1.0][rng.below(3)]
  scene.zoom.max = 1000
  scene
}

test "the rules hold when making room" (seed: u32) {
  var rng = random.new(seed)
  for _ in 0..20 {
    scene = if rng.chance(0.5) { scenes.random_scene(edit rng) } else { crowded_scene(edit rng) }
    expect_zooming_rules(
      with_make_room(if rng.chance(0.2) { scenes.moved_far_away(edit rng, scene) } else { scene })
    )
  }
}

// Returns a scene with a town, and strays at all sorts of distances, most of which can be framed.
fn scene_with_strays(edit rng: Rng) -> Scene {
  var scene = scenes.random_scene(edit rng)
  scene.targets = List.filled_by(rng.between(2, 16), _ => random_place(edit rng, 100))
  for _ in 0..rng.between(1, 6) {
    stray = random_place(edit rng, F64(10).pow(2.5 + 3 * rng.float()))
    for _ in 0..rng.between(1, 2) { scene.targets.push(stray) }
  }

  rng.shuffle(edit scene.targets)
  scene.zoom.min = [0.0, 0.0005, 0.005][rng.below(3)]
  scene.zoom.max = [0.1, 20.0][rng.below(2)]
  scene.options.insets.limit = rng.between(1, 5)
  if rng.chance(0.5) {
    scene.options.insets = InsetOptions { ..scene.options.insets, width: none, height: none }
  }

  scene
}

fn random_place(edit rng: Rng, spread: F64) -> Target {
  (x, y) = ((rng.float() - 0.5) * spread, (rng.float() - 0.5) * spread)
  size = if rng.chance(0.6) { 0.0 } else { 100 * rng.float() }
  marker = Marker.pin(F64(rng.below(30)), F64(rng.below(20)))
  Target { bounds: Rect(x, y, size, size), marker, importance: rng.below(8) / 6 }
}

test "the rules hold with a gain" (seed: u32) {
  var rng = random.new(seed)
  for _ in 0..15 {
    var scene = if rng.chance(0.2) {
      scenes.random_scene(edit rng)
    } else {
      scene_with_strays(edit rng)
    }

    // A round gain could be met exactly, and then rounding would decide.
    scene.options.insets.gain = 2 + 6 * rng.float().powi(2)
    expect_zooming_rules(
      if rng.chance(0.2) { scenes.moved_far_away(edit rng, scene) } else { scene }
    )
  }
}

// Returns a scene whose strays are near enough that a strip or a level can cost a step its gain.
fn scene_with_near_strays(edit rng: Rng) -> Scene {
  var scene = scene_with_strays(edit rng)
  scene.targets = List.filled_by(rng.between(6, 12), _ => random_place(edit rng, 100))
  for _ in 0..rng.between(2, 4) {
    scene.targets.push(random_place(edit rng, 200 * F64(30).pow(rng.float())))
  }

  scene.zoom.max = 20
  scene.options.insets.gain = 2 + 4 * rng.float()
  if rng.chance(0.5) { scenes.with_a_level(edit rng, scene) } else { scene }
}

test "a gain that some strays can meet beside a strip is met" (seed: u32) {
  var rng = random.new(seed)
  for _ in 0..15 { expect_zooming_rules(scene_with_near_strays(edit rng)) }
}

test "the rules hold with a level, which drops nothing that's framed without it" (seed: u32) {
  var rng = random.new(seed)
  for _ in 0..20 {
    var scene = with_make_room(match rng.below(3) {
      0 => scenes.random_scene(edit rng)
      1 => crowded_scene(edit rng)
      else => scene_with_strays(edit rng)
    })

    if rng.chance(0.5) { scene.options.insets.gain = 2 + 6 * rng.float().powi(2) }
    if rng.chance(0.2) { scene = scenes.moved_far_away(edit rng, scene) }
    leveled = scenes.with_a_level(edit rng, scene)
    expect_zooming_rules(leveled)

    placements = answer_to(leveled).placements
    expect framed_indexes(answer_to(scene)).all(index => placements[index] is not :dropped)
  }
}

test "the rules hold when a step's labels just fit, at the greatest scale alone" {
  expect_zooming_rules(Scene {
    targets: [
      Target { bounds: Rect(-70.0 / 3, -20.0 / 3, 0, 80.0 / 3), marker: Marker { left: 20 } },
      Target.at(-20.0 / 3, -40.0 / 3, Marker { left: 20, top: 120 }),
      Target.at(10.0 / 3, -20.0 / 3, Marker { right: 10, bottom: 20 }),
      Target {
        bounds: Rect(20, -70.0 / 3, 0, 10.0 / 3),
        marker: Marker { top: 10, right: 20, bottom: 140 },
      },
    ],
    viewport: Rect(10, 70, 250, 280),
    panels: [Rect(150, 80, 60, 30), Rect(100, 120, 10, 60), Rect(60, 0, 100, 90)],
    zoom: ZoomLimits { min: 1, max: 3 },
    options: Options { insets: InsetOptions { width: 90, height: 50, padding: 2, gain: 2.03 } },
  })
}

test "the rules for making room hold for what just fits at the least scale" (seed: u32) {
  var rng = random.new(seed)
  for _ in 0..20 {
    var scene = scenes.scene_that_just_fits(edit rng) else continue
    for _ in 0..rng.between(1, 4) {
      (x, y) = (F64(rng.between(-2, 2)), F64(rng.between(-2, 2)))
      distance = 2000 / scene.zoom.min
      scene.targets.push(Target.at(x * distance, y * distance, importance: -1))
    }

    expect_zooming_rules(with_make_room(scene))
  }
}

test "making room and a gain do no harm, however extreme the numbers" (seed: u32) {
  var rng = random.new(seed)
  for _ in 0..100 {
    var scene = with_make_room(scenes.extreme_scene(edit rng))
    if rng.chance(0.7) {
      scene.options.insets.gain = [2.0, 1e9, F64.max_value()][rng.below(3)]
    }

    expect_no_harm(scene, answer_to(scene), usual_answer(scene))
    scene.zoom.level = scenes.extreme_level(edit rng)
    expect_no_harm(scene, answer_to(scene), usual_answer(scene))
  }
}
