// Checks that an inset's place points to its targets.

import framing { Framing, InsetOptions, Marker, Options, Point, Rect, Target, ZoomLimits, frame }
import math { tau }
import random
import ./checks { answer_to, placed }
import ./examples { expect_inset, screen }
import ./model { Scene }
import ./scenes

const limits = ZoomLimits { min: 0.25, max: 20 }
const home = Target.at(0, 0, importance: 1)

test "an inset lies toward its target, at any distance and any scale" (seed: u32) {
  var rng = random.new(seed)
  zoom = ZoomLimits { min: 1, max: each(1.0, 20.0, 1e9, 1e16, 1e30, F64.max_value()) }
  (x, y) = each((0.0, 0.0), (-122.3, 47.6), (4_649_776.2, -20_037_508.3))

  angle = tau * rng.float()
  distance = F64(10).pow(4 + 20 * rng.float())
  targets = [
    Target.at(x, y, Marker.pin(20, 30), importance: 1),
    Target.at(x + distance * angle.cos(), y + distance * angle.sin()),
  ]

  framing = frame(targets, screen, [], zoom)
  [inset] = framing.insets else panic("there's space for one")
  view = framing.view else panic("the pin is framed")

  // At a low scale, the line starts a few units from the pin's point.
  from = model.middle_of([model.drawn(view, targets[0])])
  toward = Point { x: from.x + angle.cos(), y: from.y + angle.sin() }
  expect model.angle_at(from, toward, inset.screen.middle()) < 0.002
}

// No place with space along an edge is at a smaller angle from the line toward an inset's view.
fn expect_least_angles(scene: Scene, framing: Framing) {
  view = framing.view else return
  var obstacles = placed(scene, framing, :framed).map(target => model.drawn(view, target))
  from = model.middle_of(obstacles)
  for inset in framing.insets {
    toward = model.drawn(view, Target.at(inset.center.x, inset.center.y)).middle()
    angle = model.angle_at(from, toward, inset.screen.middle())
    outer = inset.screen.shrunk(-scene.options.insets.padding)
    for room in model.rooms(scene.viewport, scene.panels) {
      for spot in model.some_spots(room, obstacles, outer.width(), outer.height()) {
        expect angle <= model.angle_at(from, toward, spot.middle()) + 1e-7
      }
    }

    obstacles.push(inset.screen)
  }
}

test "each inset takes the place at the least angle, among panels and other insets" (seed: u32) {
  var rng = random.new(seed)
  for _ in 0..10 {
    var scene = scenes.scene_with_outliers(edit rng)
    if rng.chance(0.5) { scene = scenes.with_a_level(edit rng, scene) }
    scene.options.insets.make_room = rng.chance(0.3)
    scene.zoom.min = 0.5

    // An inset's targets mustn't fit it exactly, or rounding could change them once it's placed.
    scene.options.insets.padding += 0.1 + rng.float() / 3
    expect_least_angles(scene, answer_to(scene))
  }
}

test "an inset's middle is on the line toward its target" {
  (x, y, left, top) = each(
    (90000.0, 900.0, 592.0, 227.92),
    (90000.0, 45000.0, 592.0, 371.0),
    (9000.0, -90000.0, 321.7, 8.0),
  )
  framing = frame([home, Target.at(x, y)], screen, [], limits)
  expect framing.view?.scale == 20.0
  expect_inset(framing, Rect(left, top, 200, 150))
}

test "an inset's line starts at the framed targets, and not at the middle of the viewport" {
  framing = frame([home, Target.at(-90000, -45000)], screen, [Rect(0, 0, 280, 600)], limits)
  expect_inset(framing, Rect(288, 149, 200, 150))
}

test "an inset's line goes from the middle of the framed markers to its own rounded center" {
  // The pin's middle is 5 units up at scale 16, and the label's is 2 units down.
  pin = Target { ..home, marker: Marker.pin(20, 160) }
  targets = [pin, Target.at(7000, 0, Marker { bottom: 64 })]
  framing = frame(targets, screen, [], ZoomLimits { ..limits, level: 1 })
  expect_inset(framing, Rect(592, 225 + 292 * 7.0 / 7000, 200, 150))
}

test "a later inset takes the space that's left, as near to its line as it can" {
  targets = [home, Target.at(90000, 0, importance: 1), Target.at(190000, 1900)]
  framing = frame(targets, screen, [], limits, Options { insets: InsetOptions { limit: 2 } })
  expect framing.insets.map(inset => inset.screen.top) == [225.0, 383.0]
  expect framing.insets.map(inset => inset.screen.left) == [592.0, 592.0]
}
