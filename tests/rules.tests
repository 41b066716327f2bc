// Checks the rules in NOTES.md on random scenes, against the model.

import framing { Marker, Options, Rect, Target, View, ZoomLimits }
import random
import ./checks {
  answer_to, answer_with_no_insets, drawn_framed, expect_every_rule, expect_no_needless_loss,
  expect_nothing_hidden, expect_padded_insets, expect_sound_insets, has_margin, is_centered,
  is_rounded_if_it_can_be, placed,
}
import ./model { Scene }
import ./scenes

test "the rules hold in random scenes" (seed: u32) {
  var rng = random.new(seed)
  for _ in 0..40 { expect_every_rule(scenes.random_scene(edit rng)) }
}

test "the rules hold with no least scale" (seed: u32) {
  var rng = random.new(seed)
  for _ in 0..10 {
    var scene = scenes.random_scene(edit rng)
    scene.zoom.min = 0
    expect_every_rule(scene)
  }
}

test "the rules hold far from the origin" (seed: u32) {
  var rng = random.new(seed)
  for _ in 0..20 {
    var scene = scenes.random_scene(edit rng)
    if rng.chance(0.2) { scene.zoom.min = 0 }
    expect_every_rule(scenes.moved_far_away(edit rng, scene))
  }
}

test "whatever just fits at the least scale is framed" (seed: u32) {
  var rng = random.new(seed)
  for _ in 0..30 {
    var scene = scenes.scene_that_just_fits(edit rng) else continue
    count = scene.targets.size

    // Lesser targets mustn't displace them, and may want insets.
    for _ in 0..rng.below(3) {
      distance = 2000 / scene.zoom.min
      x = distance * F64(rng.between(-2, 2))
      scene.targets.push(Target.at(x, distance * F64(rng.between(-2, 2)), importance: -1))
    }

    framing = answer_to(scene)
    expect framing.placements[..count].all(placement => placement is :framed)
    expect_every_rule(scene)
  }
}

test "the rules hold when the targets are over by five billionths of a pixel" {
  expect_every_rule(Scene {
    targets: [
      Target { bounds: Rect(0, -50.0 / 3, 20, 10), marker: Marker { top: 60 } },
      Target.at(0, 0),
    ],
    viewport: Rect(0, 0, 210, 180),
    panels: [],
    zoom: ZoomLimits { min: 6.0000000003, max: 6.0000000003 },
    options: Options { padding: 10 },
  })
}

// The proofs of rules 3 and 5 stop at a greatest scale of 1e20.
test "lifting the greatest scale loses nothing" (seed: u32) {
  var rng = random.new(seed)
  for _ in 0..20 {
    scene = scenes.moved_far_away(edit rng, scenes.random_scene(edit rng))
    lifted = Scene {
      ..scene,
      zoom: ZoomLimits { ..scene.zoom, max: [1e30, F64.max_value()][rng.below(2)] },
    }

    framing = answer_to(lifted)
    expect_nothing_hidden(lifted, framing)
    expect_sound_insets(lifted, framing)
    expect_padded_insets(lifted, framing)
    expect_no_needless_loss(scene, framing)

    view = framing.view else continue
    clear = model.clear_rectangles(scene.viewport, scene.panels)
    margin = scene.options.padding + scene.hair()
    least = model.largest_scale(placed(scene, framing, :framed), clear, scene.zoom, margin)
    expect view.scale >= (least else 0)
  }
}

test "the rules hold among dozens of targets" (seed: u32) {
  var rng = random.new(seed)
  var scene = scenes.random_scene(edit rng)
  scene.targets = List.filled_by(rng.between(30, 90), _ => scenes.random_target(edit rng))
  expect_every_rule(scene)
}

test "the rules hold when many insets are wanted" (seed: u32) {
  var rng = random.new(seed)
  for _ in 0..10 {
    scene = scenes.scene_with_outliers(edit rng)
    expect_every_rule(if rng.chance(0.2) { scenes.moved_far_away(edit rng, scene) } else { scene })
  }
}

// A view keeps its scale, or goes to the level just below, or to one above at which it still fits.
fn expect_rounded_from(scene: Scene, view: View, exact: View) {
  expect view.scale == exact.scale
    or view.scale == model.rounded(exact.scale, scene.zoom)
    or (view.scale > exact.scale and model.is_level(view.scale, scene.zoom))
  expect 2 * view.scale > exact.scale
}

// Before any pan, the view is the one without a level, rounded in the same clear rectangle.
fn expect_rounded_in_place(scene: Scene) {
  after = answer_with_no_insets(scene)
  before = answer_with_no_insets(scenes.without_a_level(scene))
  expect after.placements == before.placements
  view = after.view else return
  exact = before.view else panic("the same targets are framed")
  expect_rounded_from(scene, view, exact)
  expect view.scale != exact.scale or view == exact

  framed = placed(scene, after, :framed)
  hair = max(scene.hair(), max(scene.allowance(exact, framed), scene.allowance(view, framed)))
  expect model.rooms(scene.viewport, scene.panels).any(room => {
    is_centered(drawn_framed(scene, before), room, hair)
      and is_centered(drawn_framed(scene, after), room, hair)
      and drawn_framed(scene, after).all(box => has_margin(box, room, scene.options.padding - hair))
      and is_rounded_if_it_can_be(scene, view.scale, framed, room, scene.options.padding)
  })
}

test "the rules hold with a level" (seed: u32) {
  var rng = random.new(seed)
  for _ in 0..30 {
    var scene = match rng.below(4) {
      0 => scenes.scene_with_outliers(edit rng)
      1 => scenes.scene_that_just_fits(edit rng) else continue
      2 => scenes.moved_far_away(edit rng, scenes.random_scene(edit rng))
      else => scenes.random_scene(edit rng)
    }

    if rng.chance(0.2) { scene.zoom.min = 0 }
    scene = scenes.with_a_level(edit rng, scene)
    expect_every_rule(scene)
    expect_rounded_in_place(scene)
  }
}

test "nothing is hidden, however extreme the numbers" (seed: u32) {
  var rng = random.new(seed)
  for _ in 0..200 {
    scene = scenes.extreme_scene(edit rng)
    framing = answer_to(scene)
    expect_nothing_hidden(scene, framing)
    expect_sound_insets(scene, framing)
  }
}

test "a level hides nothing and frames the same, however extreme the numbers" (seed: u32) {
  var rng = random.new(seed)
  for _ in 0..100 {
    var scene = scenes.extreme_scene(edit rng)
    before = answer_to(scene)
    scene.zoom.level = scenes.extreme_level(edit rng)
    after = answer_to(scene)
    expect_nothing_hidden(scene, after)
    expect_sound_insets(scene, after)
    expect placed(scene, after, :framed) == placed(scene, before, :framed)
    if after.view is some(view) and before.view is some(exact) {
      expect_rounded_from(scene, view, exact)
    }
  }
}
