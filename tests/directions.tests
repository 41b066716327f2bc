// Checks that an inset goes on the side where its targets lie.

import framing { InsetOptions, Marker, Options, Rect, Target, ZoomLimits, frame }
import math { tau }
import random
import ./strips { expect_inset }

const screen = Rect(0, 0, 800, 600)
const limits = ZoomLimits { min: 0.25, max: 20 }
const home = Target.at(0, 0, importance: 1)

test "an inset lies toward its target, at any distance and any scale" (seed: u32) {
  var rng = random.new(seed)
  zoom = ZoomLimits { min: 1, max: each(1.0, 20.0, 1e9, 1e16, 1e30, F64.max_value()) }
  (x, y) = each((0.0, 0.0), (-122.3, 47.6), (4_649_776.2, -20_037_508.3))

  angle = tau * rng.float()
  distance = F64(10).pow(4 + 20 * rng.float())
  targets = [
    Target.at(x, y, Marker.pin(20, 30), importance: 1),
    Target.at(x + distance * angle.cos(), y + distance * angle.sin()),
  ]

  [inset] =
    frame(targets, Rect(0, 0, 800, 600), [], zoom).insets else panic("there's space for one")

  // Unless the target is nearly straight along one axis, the inset is against both edges that it's
  // beyond.
  if angle.cos() > 0.1 { expect inset.screen.right == 792 }
  if angle.cos() < -0.1 { expect inset.screen.left == 8 }
  if angle.sin() > 0.1 { expect inset.screen.bottom == 592 }
  if angle.sin() < -0.1 { expect inset.screen.top == 8 }
}

test "an inset's middle is on the line toward its target" {
  (x, y, left, top) = each(
    (90000.0, 900.0, 592.0, 227.92),
    (90000.0, 45000.0, 592.0, 371.0),
    (9000.0, -90000.0, 321.7, 8.0),
  )
  framing = frame([home, Target.at(x, y)], screen, [], limits)
  expect framing.view?.scale == 20.0
  expect_inset(framing, Rect(left, top, 200, 150))
}

test "the line starts at the framed targets, and not at the middle of the viewport" {
  framing = frame([home, Target.at(-90000, -45000)], screen, [Rect(0, 0, 280, 600)], limits)
  expect_inset(framing, Rect(288, 149, 200, 150))
}

test "it starts in the middle of their markers, and ends at the center of the rounded inset" {
  // The pin's middle is 5 units up at scale 16, and the label's is 2 units down.
  pin = Target { ..home, marker: Marker.pin(20, 160) }
  targets = [pin, Target.at(7000, 0, Marker { bottom: 64 })]
  framing = frame(targets, screen, [], ZoomLimits { ..limits, level: 1 })
  expect_inset(framing, Rect(592, 225 + 292 * 7.0 / 7000, 200, 150))
}

test "a later inset takes the space that's left, as near to its line as it can" {
  targets = [home, Target.at(90000, 0, importance: 1), Target.at(190000, 1900)]
  framing = frame(targets, screen, [], limits, Options { insets: InsetOptions { limit: 2 } })
  expect framing.insets.map(inset => inset.screen.top) == [225.0, 383.0]
  expect framing.insets.map(inset => inset.screen.left) == [592.0, 592.0]
}
