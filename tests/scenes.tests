// Draws random scenes, and varies them.

import framing { InsetOptions, Marker, Options, Rect, Target, ZoomLimits }
import random { Rng }
import ./model { Scene }

// Screen sizes are multiples of 10, so that edges often meet, and markers often fit exactly.
fn tens(edit rng: Rng, low: Int, high: Int) -> F64 { F64(10 * rng.between(low, high)) }

fn random_reach(edit rng: Rng) -> F64 {
  tens(edit rng, 0, if rng.chance(0.15) { 14 } else { 2 })
}

fn random_size(edit rng: Rng) -> F64 {
  if rng.chance(0.7) { 0 } else { tens(edit rng, 0, 9) / 3 }
}

pub fn random_target(edit rng: Rng) -> Target {
  spread = if rng.chance(0.2) { 90 } else { 9 }
  x = tens(edit rng, -spread, spread) / 3
  y = tens(edit rng, -spread, spread) / 3
  Target {
    bounds: Rect(x, y, random_size(edit rng), random_size(edit rng)),
    marker: Marker {
      left: random_reach(edit rng),
      top: random_reach(edit rng),
      right: random_reach(edit rng),
      bottom: random_reach(edit rng),
    },
    importance: rng.below(3),
  }
}

fn random_rect(edit rng: Rng, least_size: Int, most_size: Int) -> Rect {
  Rect(
    tens(edit rng, -5, 15),
    tens(edit rng, -5, 15),
    tens(edit rng, least_size, most_size),
    tens(edit rng, least_size, most_size),
  )
}

pub fn random_scene(edit rng: Rng) -> Scene {
  least = [0.01, 0.5, 1.0, 3.0][rng.below(4)]
  Scene {
    targets: List.filled_by(rng.below(9), _ => random_target(edit rng)),
    viewport: random_rect(edit rng, 14, 30),
    panels: List.filled_by(rng.below(5), _ => random_rect(edit rng, 0, 12)),
    zoom: ZoomLimits { min: least, max: least * [1.0, 3.0, 1000.0][rng.below(3)] },
    options: Options {
      padding: tens(edit rng, 0, 1),
      insets: InsetOptions {
        limit: rng.below(4),
        width: if rng.chance(0.3) { none } else { tens(edit rng, 10, 30) / 3 },
        height: if rng.chance(0.3) { none } else { tens(edit rng, 10, 30) / 3 },
        padding: F64(rng.below(3)),
      },
    },
  }
}

// Returns a scene with an important region, and several small clusters too far away to join it.
pub fn scene_with_outliers(edit rng: Rng) -> Scene {
  var scene = random_scene(edit rng)
  region = Rect(0, 0, tens(edit rng, 0, 20), tens(edit rng, 0, 20))
  scene.targets = [Target { bounds: region, importance: 3 }]
  for _ in 0..rng.between(1, 6) {
    x = tens(edit rng, -9, 9) * 100
    y = tens(edit rng, -9, 9) * 100
    for _ in 0..rng.between(1, 6) {
      marker = Marker.pin(tens(edit rng, 0, 4), tens(edit rng, 0, 2))
      scene.targets.push(
        Target.at(x + F64(rng.below(20)), y + F64(rng.below(20)), marker, rng.below(3))
      )
    }
  }

  scene.zoom = ZoomLimits { min: 1, max: [1.0, 3.0, 1000.0][rng.below(3)] }
  scene.options.insets.limit = rng.between(1, 7)
  if rng.chance(0.5) {
    scene.options.insets = InsetOptions { ..scene.options.insets, width: none, height: none }
  }

  scene
}

// Returns a scene whose least scale is the one at which its targets just fit in one of its rooms,
// or are too large by just under a billionth of a pixel.
pub fn scene_that_just_fits(edit rng: Rng) -> Scene? {
  var scene = random_scene(edit rng)
  scene.targets.truncate(rng.between(1, 4))
  if rng.chance(0.5) { scene = moved_far_away(edit rng, scene) }

  room = try rng.choice(model.rooms(scene.viewport, scene.panels))
  margin = scene.options.padding - if rng.chance(0.5) { 0 } else { 0.499e-9 }
  least = try model.largest_scale(scene.targets, [room], ZoomLimits { min: 0, max: 1000 }, margin)
  scene.zoom = ZoomLimits { min: least, max: least * [1.0, 8.0][rng.below(2)] }
  if is_in_range(scene, least) { scene } else { none }
}

// Whether the targets are within a hundred million pixels of the origin.
pub fn is_in_range(scene: Scene, scale: F64) -> Bool {
  range = Rect { left: -1e8 / scale, top: -1e8 / scale, right: 1e8 / scale, bottom: 1e8 / scale }
  scene.targets.all(target => model.is_visible(target.bounds, range, []))
}

// Moves the targets to where a map's might be: in degrees, in meters or in a tile's pixels.
pub fn moved_far_away(edit rng: Rng, take scene: Scene) -> Scene {
  origins = [0.0, -122.3, 4_649_776.2, -20_037_508.3, 268_435_456.0]
  x = origins[rng.below(origins.size)]
  y = origins[rng.below(origins.size)]
  for edit target in scene.targets {
    Rect { left, top, right, bottom } = target.bounds
    target.bounds = Rect { left: left + x, top: top + y, right: right + x, bottom: bottom + y }
  }

  scene
}

// Some of these levels meet the limits, or the scales of exact fits.
pub fn with_a_level(edit rng: Rng, take scene: Scene) -> Scene {
  scene.zoom.level = rng.choice([1.0, 3.0, 0.01, 256 / 40075016.686, 1 + rng.float()])
  scene
}

pub fn without_a_level(take scene: Scene) -> Scene {
  scene.zoom.level = none
  scene
}

pub fn with_make_room(take scene: Scene) -> Scene {
  scene.options.insets.make_room = true
  scene
}

pub fn with_one_more_inset(take scene: Scene) -> Scene {
  scene.options.insets.limit += 1
  scene
}

// Returns a number that may be tiny or huge enough to underflow or overflow.
fn extreme(edit rng: Rng) -> F64 {
  sizes = [0.0, 5e-324, 1e-300, 1e-9, 0.1, 1.0, 30.0, 800.0, 1e17, 1e300, F64.max_value()]
  sizes[rng.below(sizes.size)]
}

fn extreme_rect(edit rng: Rng) -> Rect {
  [a, b, c, d] = List.filled_by(
    4,
    _ => extreme(edit rng) * if rng.chance(0.5) { 1.0 } else { -1.0 },
  ) else panic("there are four")

  Rect { left: min(a, b), top: min(c, d), right: max(a, b), bottom: max(c, d) }
}

fn extreme_target(edit rng: Rng) -> Target {
  box = extreme_rect(edit rng)
  marker = Marker { left: extreme(edit rng), bottom: extreme(edit rng) }
  if rng.chance(0.5) {
    Target { bounds: box, marker }
  } else {
    Target.at(box.left, box.top, marker)
  }
}

pub fn extreme_scene(edit rng: Rng) -> Scene {
  least = extreme(edit rng)
  Scene {
    targets: List.filled_by(rng.below(6), _ => extreme_target(edit rng)),
    viewport: extreme_rect(edit rng),
    panels: List.filled_by(rng.below(3), _ => extreme_rect(edit rng)),
    zoom: ZoomLimits { min: least, max: max(max(least, 5e-324), extreme(edit rng)) },
    options: Options {
      padding: if rng.chance(0.8) { 0 } else { extreme(edit rng) },
      insets: InsetOptions {
        limit: 3,
        width: if rng.chance(0.5) { none } else { extreme(edit rng) },
        padding: if rng.chance(0.5) { 0 } else { extreme(edit rng) },
      },
    },
  }
}

pub fn extreme_level(edit rng: Rng) -> F64 { max(5e-324, extreme(edit rng)) }
