// Checks on random scenes that what fits with nothing to spare gets the view that it would have if
// it were a little smaller, however the floats round.

import framing { Rect, Target, ZoomLimits }
import random { Rng }
import ./model { Scene }
import ./rules
import ./zooming { answer_to }

fn few_targets(edit rng: Rng) -> Scene {
  var scene = rules.random_scene(edit rng)
  scene.targets = List.filled_by(rng.between(1, 4), _ => rules.random_target(edit rng))
  if rng.chance(0.5) { rules.moved_far_away(edit rng, scene) } else { scene }
}

// Whether the targets are within a hundred million pixels of the origin.
fn is_in_range(scene: Scene, scale: F64) -> Bool {
  range = Rect { left: -1e8 / scale, top: -1e8 / scale, right: 1e8 / scale, bottom: 1e8 / scale }
  scene.targets.all(target => model.is_visible(target.bounds, range, []))
}

// Returns the scene with a level at which its targets just fit in the box, or are too large by
// just under a ten-millionth of a pixel.
fn leveled_to_fit(edit rng: Rng, take scene: Scene, box: Rect) -> Scene? {
  (padding, unlimited) = (scene.options.padding, ZoomLimits { min: 0, max: 1000 })
  margin = padding - if rng.chance(0.5) { 0 } else { 0.499e-7 }
  level = try model.largest_scale(scene.targets, [box], unlimited, margin)

  // The markers mustn't be what fills the box.
  roomy = try model.largest_scale(scene.targets, [box], unlimited, padding + 0.01)
  if roomy < 0.9 * level or not is_in_range(scene, level) { return none }

  scene.zoom = ZoomLimits {
    min: level * [0.125, 0.7, 1.0][rng.below(3)],
    max: level * [1.0, 1.5, 8.0][rng.below(3)],
    level,
  }

  scene
}

// Adds lesser targets that are too far away to be framed, and so want insets.
fn with_distant_targets(edit rng: Rng, take scene: Scene, count: Int) -> Scene {
  middle = scene.targets[0].bounds.middle()
  for _ in 0..count {
    (angle, distance) = (7 * rng.float(), 2000 / scene.zoom.min)
    (x, y) = (middle.x + distance * angle.cos(), middle.y + distance * angle.sin())
    scene.targets.push(Target.at(x, y, importance: -1))
  }

  scene
}

// Returns a box that the strip for some size of inset leaves.
fn random_rest(edit rng: Rng, scene: Scene) -> Rect? {
  rng.choice(scene.rests_for(scene.inset_sizes()[rng.below(3)]))
}

fn making_room(take scene: Scene) -> Scene {
  scene.options.insets.make_room = true
  scene.options.insets.limit += 1
  scene
}

test "whatever just fits at a level gets it" (seed: u32) {
  var rng = random.new(seed)
  for _ in 0..30 {
    drawn = few_targets(edit rng)
    room = rng.choice(model.rooms(drawn.viewport, drawn.panels)) else continue
    tight = leveled_to_fit(edit rng, drawn, room) else continue
    scene = with_distant_targets(edit rng, tight, rng.below(3))

    framing = answer_to(scene)
    expect framing.placements[..drawn.targets.size].all(placement => placement is :framed)
    expect framing.view is some(view) and scene.zoom.level is some(level) and view.scale >= level
    rules.expect_every_rule(scene)
  }
}

test "whatever just fits beside a strip at a level gets it, and its inset" (seed: u32) {
  var rng = random.new(seed)
  for _ in 0..30 {
    drawn = making_room(few_targets(edit rng))
    rest = random_rest(edit rng, drawn) else continue
    tight = leveled_to_fit(edit rng, drawn, rest) else continue
    scene = with_distant_targets(edit rng, tight, 1)

    framing = answer_to(scene)
    expect not framing.placements.has(:dropped)
    expect framing.view is some(view) and scene.zoom.level is some(level) and view.scale >= level
    zooming.expect_every_rule(scene)
  }
}
