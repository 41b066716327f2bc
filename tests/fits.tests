// Checks on random scenes that what fits with nothing to spare gets the view that it would have if
// it were a little smaller, however the floats round.

import framing { Framing, Rect, Target, ZoomLimits }
import random { Rng }
import ./checks { answer_to, expect_every_rule }
import ./model { Scene }
import ./scenes { is_in_range, with_make_room, with_one_more_inset }
import ./zooming_checks { expect_zooming_rules }

fn few_targets(edit rng: Rng) -> Scene {
  var scene = scenes.random_scene(edit rng)
  scene.targets = List.filled_by(rng.between(1, 4), _ => scenes.random_target(edit rng))
  if rng.chance(0.5) { scenes.moved_far_away(edit rng, scene) } else { scene }
}

// Returns the scene with a level at which its targets just fit in the box, or are too large by
// just under a ten-millionth of a pixel.
fn leveled_to_fit(edit rng: Rng, take scene: Scene, box: Rect) -> Scene? {
  (padding, unlimited) = (scene.options.padding, ZoomLimits { min: 0, max: 1000 })
  margin = padding - if rng.chance(0.5) { 0 } else { 0.499e-7 }
  level = try model.largest_scale(scene.targets, [box], unlimited, margin)

  // The markers mustn't be what fills the box.
  roomy = try model.largest_scale(scene.targets, [box], unlimited, padding + 0.01)
  if roomy < 0.9 * level or not is_in_range(scene, level) { return none }

  scene.zoom = ZoomLimits {
    min: level * [0.125, 0.7, 1.0][rng.below(3)],
    max: level * [1.0, 1.5, 8.0][rng.below(3)],
    level,
  }

  scene
}

// Adds lesser targets that are too far away to be framed, and so want insets.
fn with_distant_targets(edit rng: Rng, take scene: Scene, count: Int) -> Scene {
  middle = scene.targets[0].bounds.middle()
  for _ in 0..count {
    (angle, distance) = (7 * rng.float(), 2000 / scene.zoom.min)
    (x, y) = (middle.x + distance * angle.cos(), middle.y + distance * angle.sin())
    scene.targets.push(Target.at(x, y, importance: -1))
  }

  scene
}

// Returns a box that the strip for some size of inset leaves.
fn random_rest(edit rng: Rng, scene: Scene) -> Rect? {
  rng.choice(scene.rests_for(scene.inset_sizes()[rng.below(3)]))
}

test "whatever just fits at a level gets it" (seed: u32) {
  var rng = random.new(seed)
  for _ in 0..30 {
    drawn = few_targets(edit rng)
    room = rng.choice(model.rooms(drawn.viewport, drawn.panels)) else continue
    tight = leveled_to_fit(edit rng, drawn, room) else continue
    scene = with_distant_targets(edit rng, tight, rng.below(3))

    framing = answer_to(scene)
    expect framing.placements[..drawn.targets.size].all(placement => placement is :framed)
    expect framing.view is some(view) and scene.zoom.level is some(level) and view.scale >= level
    expect_every_rule(scene)
  }
}

test "whatever just fits beside a strip at a level gets it, and its inset" (seed: u32) {
  var rng = random.new(seed)
  for _ in 0..30 {
    drawn = with_make_room(with_one_more_inset(few_targets(edit rng)))
    rest = random_rest(edit rng, drawn) else continue
    tight = leveled_to_fit(edit rng, drawn, rest) else continue
    scene = with_distant_targets(edit rng, tight, 1)

    framing = answer_to(scene)
    expect not framing.placements.has(:dropped)
    expect framing.view is some(view) and scene.zoom.level is some(level) and view.scale >= level
    expect_zooming_rules(scene)
  }
}

// Returns a scene whose sizes aren't whole numbers, so that even a sum of them can round.
fn uneven(edit rng: Rng, take scene: Scene) -> Scene {
  scene.viewport = scene.viewport.shrunk(F64(rng.below(3)) / 10)
  scene.options.padding += F64(rng.below(2)) * 0.3
  if rng.chance(0.3) { scene.zoom.min = 0 }
  if rng.chance(0.3) { scenes.with_a_level(edit rng, scene) } else { scene }
}

// Adds markers that exactly fill the box's width, its height or both, inside the padding. They're
// on one point, or are shared between two in the same place. Returns the scale that the targets
// would have if those markers were slightly smaller.
fn fill_with_markers(edit rng: Rng, edit scene: Scene, box: Rect) -> F64? {
  inner = box.shrunk(scene.options.padding)
  if not inner.has_area() { return none }

  place = scene.targets[0].bounds.middle()
  var cards = List.filled(rng.between(1, 2), Target.at(place.x, place.y))
  (last, share, axes) = (cards.size - 1, F64(rng.below(8)) / 7, rng.below(3))
  if axes != 0 {
    cards[0].marker.left = share * inner.width()
    cards[last].marker.right = (1 - share) * inner.width()
  }

  if axes != 1 {
    cards[0].marker.top = share * inner.height()
    cards[last].marker.bottom = (1 - share) * inner.height()
  }

  scene.targets = cards + scene.targets[..rng.below(scene.targets.size + 1)]
  scale = try model.largest_scale(scene.targets, [box], scene.zoom, scene.options.padding - 1e-11)

  // At a tiny scale, the targets only fit because the markers were made smaller.
  if scale > 1e-3 and is_in_range(scene, scale) { scale } else { none }
}

fn expect_as_close(scene: Scene, framing: Framing, scale: F64) {
  expect framing.view is some(view) and view.scale * (1 + 2e-7) >= model.rounded(scale, scene.zoom)
}

test "markers that fill a room are framed as closely as slightly smaller ones" (seed: u32) {
  var rng = random.new(seed)
  for _ in 0..30 {
    var tight = uneven(edit rng, few_targets(edit rng))
    room = rng.choice(model.rooms(tight.viewport, tight.panels)) else continue
    scale = fill_with_markers(edit rng, edit tight, room) else continue
    scene = with_distant_targets(edit rng, tight, if tight.zoom.min > 0 { rng.below(3) } else { 0 })

    framing = answer_to(scene)
    expect framing.placements[..tight.targets.size].all(placement => placement is :framed)
    expect_as_close(scene, framing, scale)
    expect_every_rule(scene)

    // A card that can be framed at a level isn't left between two.
    if tight.targets.size == 1 and model.is_level(model.rounded(scale, scene.zoom), scene.zoom) {
      expect framing.view is some(view) and model.is_level(view.scale, scene.zoom)
    }
  }
}

test "markers that fill what a strip leaves lose no scale, and the inset has space" (seed: u32) {
  var rng = random.new(seed)
  for _ in 0..30 {
    var tight = with_make_room(with_one_more_inset(uneven(edit rng, few_targets(edit rng))))
    if tight.zoom.min == 0 { continue }
    rest = random_rest(edit rng, tight) else continue
    scale = fill_with_markers(edit rng, edit tight, rest) else continue
    scene = with_distant_targets(edit rng, tight, 1)

    framing = answer_to(scene)
    expect not framing.placements.has(:dropped)
    expect_as_close(scene, framing, scale)
    expect_zooming_rules(scene)
  }
}
