// Checks the rules for the options that let insets change the main view's scale, on random scenes
// and against the model.

import framing { Framing, InsetOptions, Marker, Options, Rect, Target, ZoomLimits, frame }
import random { Rng }
import ./model { Scene }
import ./rules { drops_less, placed }
import ./scenes { with_make_room }

// Scales that are this nearly the same count as equal.
const tie = 1 + 1e-7

pub fn answer_to(scene: Scene) -> Framing {
  frame(scene.targets, scene.viewport, scene.panels, scene.zoom, scene.options)
}

fn answer_today(scene: Scene) -> Framing {
  insets = InsetOptions { ..scene.options.insets, make_room: false, gain: none }
  answer_to(Scene { ..scene, options: Options { ..scene.options, insets } })
}

// Returns a scale that the targets are sure to get in one of the boxes, however floats round. With
// a level, it's rounded down.
fn sure_scale(scene: Scene, targets: [Target], boxes: [Rect]) -> F64? {
  model.largest_scale(targets, boxes, scene.zoom, scene.options.padding + scene.hair())
    .map(scale => model.rounded(scale, scene.zoom))
}

fn expect_no_harm(scene: Scene, framing: Framing, today: Framing) {
  rules.expect_nothing_hidden(scene, framing)
  rules.expect_sound_insets(scene, framing)
  expect not drops_less(scene, today, framing)
  for index, placement in framing.placements {
    expect (today.placements[index] is :framed) or placement is not :framed
    expect (today.placements[index] is not :framed) or placement is not :dropped
  }

  if framed_indexes(framing) != framed_indexes(today) {
    expect scene.options.insets.gain is some(gain)
      and framing.view is some(view)
      and today.view is some(usual)
      and view.scale >= gain * usual.scale
  } else if not drops_less(scene, framing, today) {
    expect framing == today
  }
}

// The view is as close as any, or else it's in the middle of what its size's best strip leaves.
fn expect_closest_or_beside_a_strip(scene: Scene, framing: Framing, size: Rect) {
  view = framing.view else return
  framed = placed(scene, framing, :framed)
  hair = max(scene.hair(), scene.allowance(view, framed))
  margin = scene.options.padding - hair
  drawn = framed.map(target => model.drawn(view, target))
  rooms = model.rooms(scene.viewport, scene.panels)
  rests = scene.rests_for(size)
  expect rooms.any(room => drawn.all(box => rules.has_margin(box, room, margin)))
  expect (rooms + rests).any(box => {
    model.fits_at(framed, box, view.scale, margin)
      and rules.is_rounded_if_it_can_be(scene, view.scale, framed, box, scene.options.padding)
  })

  if view.scale >= (sure_scale(scene, framed, rooms) else 0) { return }

  expect view.scale * tie >= (sure_scale(scene, framed, rests) else 0)
  expect rests.any(rest => {
    drawn.all(box => rules.has_margin(box, rest, margin))
      and rules.is_centered(drawn, rest, hair)
      and view.scale >= (sure_scale(scene, framed, [rest]) else 0)
  })
}

// If one inset would do for all the others, the answer drops nothing. It's at least as close as a
// view of those that are kept, beside that size's strip or with none, so long as that view counts.
// Returns whether one is sure to.
fn expect_no_worse_than(scene: Scene, framing: Framing, kept: [Int], least_scale: F64) -> Bool {
  if scene.options.insets.limit == 0 { return false }

  others = List
    .filled_by(scene.targets.size, index => index)
    .filter(index => not kept.has(index))
    .map(index => scene.targets[index])
  alone = Scene { ..scene, targets: kept.map(index => scene.targets[index]) }
  bare = answer_today(alone)

  margin = scene.options.insets.padding + scene.hair()
  var counts = false
  for size in scene.inset_sizes() {
    if model.largest_scale(others, [size], scene.zoom, margin) is none { continue }

    has_space = rules.has_spot(alone, bare, size) or rules.can_make_way(alone, bare, size)
    boxes = if has_space {
      model.rooms(scene.viewport, scene.panels)
    } else {
      scene.rests_for(size)
    }

    scale = sure_scale(scene, alone.targets, boxes) else continue
    if scale < least_scale { continue }

    expect not framing.placements.has(:dropped)
    expect framing.view is some(view) and view.scale * tie >= scale
    counts = true
  }

  counts
}

fn framed_indexes(framing: Framing) -> List<Int> {
  List
    .filled_by(framing.placements.size, index => index)
    .filter(index => framing.placements[index] is :framed)
}

// The strays are those of a step, or of an extra step if none counts, and no other does better.
fn expect_best_step(scene: Scene, framing: Framing, framed: [Int], gain: F64, wanted: F64) {
  // These only differ if a step's targets fit with nothing to spare, which is up to rounding.
  (loose, tight) = (scene.options.padding - scene.hair(), scene.options.padding + scene.hair())
  exact = answer_today(scenes.without_a_level(scene)).view else panic("a level drops nothing")
  sure = model.steps(scene, framed, exact.scale, gain, tight)
  possible = model.steps(scene, framed, exact.scale, gain, loose)
  extras = scene.inset_sizes().map(
    size => (
      model.extra_step(scene, framed, size, wanted, tight),
      model.extra_step(scene, framed, size, wanted, loose),
    )
  )

  (steps, chosen) = (sure + possible, framed_indexes(framing))
  expect chosen == framed or steps.has(chosen) or extras.any(((a, b)) => a == chosen or b == chosen)

  // If everything is framed today, any step that counts beats that.
  is_all_framed = framed.size == scene.targets.size
  for kept in sure.filter(kept => possible.has(kept)) {
    counts = expect_no_worse_than(scene, framing, kept, wanted)
    if counts { expect steps.has(chosen) }
  }

  if steps.is_empty() or (is_all_framed and not steps.has(chosen)) {
    for (kept, if_loose) in extras {
      if kept is some(staying) and kept == if_loose {
        _ = expect_no_worse_than(scene, framing, staying, wanted)
      }
    }
  }

  // A size that's asked for has just its own extra step, which it may take when another size's step
  // counts. Otherwise the answer is that of one of the sizes.
  answers = rules.answers_by_size(scene)
  expect not answers.any(answer => drops_less(scene, answer, framing))
  if (answers + [framing]).all(answer => (steps + [framed]).has(framed_indexes(answer))) {
    expect answers.has(framing)
  }
}

pub fn expect_every_rule(scene: Scene) {
  (framing, today) = (answer_to(scene), answer_today(scene))
  expect_no_harm(scene, framing, today)
  rules.expect_closest_insets(scene, framing)
  rules.expect_padded_insets(scene, framing)
  rules.expect_full_insets(scene, framing)
  if today.view is some(usual) and scene.options.insets.gain is some(gain) {
    expect_best_step(scene, framing, framed_indexes(today), gain, gain * usual.scale)
  } else {
    rules.expect_best_size(scene, framing)
  }

  if today.view is none { return }
  _ = expect_no_worse_than(scene, framing, framed_indexes(today), 0)

  first = framing.insets.first() else return
  size = scene.inset_sizes().first_where(size => rules.has_size(first, size))
    else panic("the inset has a size that isn't allowed")
  expect framing.insets.all(inset => rules.has_size(inset, size))
  expect_closest_or_beside_a_strip(scene, framing, size)
  if framing.insets.size < scene.options.insets.limit and rules.is_wanted(scene, framing, size) {
    expect not rules.has_spot(scene, framing, size)
  }
}

// Returns a scene whose most important region tends to fill its room, with scope to zoom out.
fn crowded_scene(edit rng: Rng) -> Scene {
  var scene = scenes.scene_with_outliers(edit rng)
  scene.targets.truncate(rng.between(2, 12))
  scene.zoom.min = [0.2, 0.5, 1.0][rng.below(3)]
  scene.zoom.max = 1000
  scene
}

test "the rules hold when making room" (seed: u32) {
  var rng = random.new(seed)
  for _ in 0..20 {
    scene = if rng.chance(0.5) { scenes.random_scene(edit rng) } else { crowded_scene(edit rng) }
    expect_every_rule(
      with_make_room(if rng.chance(0.2) { scenes.moved_far_away(edit rng, scene) } else { scene })
    )
  }
}

// Returns a scene with a town, and strays at all sorts of distances, most of which can be framed.
fn scene_with_strays(edit rng: Rng) -> Scene {
  var scene = scenes.random_scene(edit rng)
  scene.targets = List.filled_by(rng.between(2, 16), _ => random_place(edit rng, 100))
  for _ in 0..rng.between(1, 6) {
    stray = random_place(edit rng, F64(10).pow(2.5 + 3 * rng.float()))
    for _ in 0..rng.between(1, 2) { scene.targets.push(stray) }
  }

  rng.shuffle(edit scene.targets)
  scene.zoom.min = [0.0, 0.0005, 0.005][rng.below(3)]
  scene.zoom.max = [0.1, 20.0][rng.below(2)]
  scene.options.insets.limit = rng.between(1, 5)
  if rng.chance(0.5) {
    scene.options.insets = InsetOptions { ..scene.options.insets, width: none, height: none }
  }

  scene
}

fn random_place(edit rng: Rng, spread: F64) -> Target {
  (x, y) = ((rng.float() - 0.5) * spread, (rng.float() - 0.5) * spread)
  size = if rng.chance(0.6) { 0.0 } else { 100 * rng.float() }
  marker = Marker.pin(F64(rng.below(30)), F64(rng.below(20)))
  Target { bounds: Rect(x, y, size, size), marker, importance: rng.below(8) / 6 }
}

test "the rules hold with a gain" (seed: u32) {
  var rng = random.new(seed)
  for _ in 0..15 {
    var scene = if rng.chance(0.2) {
      scenes.random_scene(edit rng)
    } else {
      scene_with_strays(edit rng)
    }

    // A round gain could be met exactly, and then rounding would decide.
    scene.options.insets.gain = 2 + 6 * rng.float().powi(2)
    expect_every_rule(if rng.chance(0.2) { scenes.moved_far_away(edit rng, scene) } else { scene })
  }
}

// Returns a scene whose strays are near enough that a strip or a level can cost a step its gain.
fn scene_with_near_strays(edit rng: Rng) -> Scene {
  var scene = scene_with_strays(edit rng)
  scene.targets = List.filled_by(rng.between(6, 12), _ => random_place(edit rng, 100))
  for _ in 0..rng.between(2, 4) {
    scene.targets.push(random_place(edit rng, 200 * F64(30).pow(rng.float())))
  }

  scene.zoom.max = 20
  scene.options.insets.gain = 2 + 4 * rng.float()
  if rng.chance(0.5) { scenes.with_a_level(edit rng, scene) } else { scene }
}

test "a gain that some strays can meet beside a strip is met" (seed: u32) {
  var rng = random.new(seed)
  for _ in 0..15 { expect_every_rule(scene_with_near_strays(edit rng)) }
}

test "the rules hold with a level, which drops nothing that's framed without it" (seed: u32) {
  var rng = random.new(seed)
  for _ in 0..20 {
    var scene = with_make_room(match rng.below(3) {
      0 => scenes.random_scene(edit rng)
      1 => crowded_scene(edit rng)
      else => scene_with_strays(edit rng)
    })

    if rng.chance(0.5) { scene.options.insets.gain = 2 + 6 * rng.float().powi(2) }
    if rng.chance(0.2) { scene = scenes.moved_far_away(edit rng, scene) }
    leveled = scenes.with_a_level(edit rng, scene)
    expect_every_rule(leveled)

    placements = answer_to(leveled).placements
    expect framed_indexes(answer_to(scene)).all(index => placements[index] is not :dropped)
  }
}

test "they hold when a step's labels just fit, at the greatest scale alone" {
  expect_every_rule(Scene {
    targets: [
      Target { bounds: Rect(-70.0 / 3, -20.0 / 3, 0, 80.0 / 3), marker: Marker { left: 20 } },
      Target.at(-20.0 / 3, -40.0 / 3, Marker { left: 20, top: 120 }),
      Target.at(10.0 / 3, -20.0 / 3, Marker { right: 10, bottom: 20 }),
      Target {
        bounds: Rect(20, -70.0 / 3, 0, 10.0 / 3),
        marker: Marker { top: 10, right: 20, bottom: 140 },
      },
    ],
    viewport: Rect(10, 70, 250, 280),
    panels: [Rect(150, 80, 60, 30), Rect(100, 120, 10, 60), Rect(60, 0, 100, 90)],
    zoom: ZoomLimits { min: 1, max: 3 },
    options: Options { insets: InsetOptions { width: 90, height: 50, padding: 2, gain: 2.03 } },
  })
}

test "they hold for what just fits at the least scale" (seed: u32) {
  var rng = random.new(seed)
  for _ in 0..20 {
    var scene = scenes.scene_that_just_fits(edit rng) else continue
    for _ in 0..rng.between(1, 4) {
      (x, y) = (F64(rng.between(-2, 2)), F64(rng.between(-2, 2)))
      distance = 2000 / scene.zoom.min
      scene.targets.push(Target.at(x * distance, y * distance, importance: -1))
    }

    expect_every_rule(with_make_room(scene))
  }
}

test "they do no harm, however extreme the numbers" (seed: u32) {
  var rng = random.new(seed)
  for _ in 0..100 {
    var scene = with_make_room(scenes.extreme_scene(edit rng))
    if rng.chance(0.7) {
      scene.options.insets.gain = [2.0, 1e9, F64.max_value()][rng.below(3)]
    }

    expect_no_harm(scene, answer_to(scene), answer_today(scene))
    scene.zoom.level = scenes.extreme_level(edit rng)
    expect_no_harm(scene, answer_to(scene), answer_today(scene))
  }
}
