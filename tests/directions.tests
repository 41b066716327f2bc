// Checks that an inset goes on the side where its targets lie.

import framing { Marker, Rect, Target, ZoomLimits, frame }
import math { tau }
import random

test "an inset lies toward its target, at any distance and any scale" (seed: u32) {
  var rng = random.new(seed)
  zoom = ZoomLimits { min: 1, max: each(1.0, 20.0, 1e9, 1e16, 1e30, F64.max_value()) }
  (x, y) = each((0.0, 0.0), (-122.3, 47.6), (4_649_776.2, -20_037_508.3))

  angle = tau * rng.float()
  distance = F64(10).pow(4 + 20 * rng.float())
  targets = [
    Target.at(x, y, Marker.pin(20, 30), importance: 1),
    Target.at(x + distance * angle.cos(), y + distance * angle.sin()),
  ]

  [inset] =
    frame(targets, Rect(0, 0, 800, 600), [], zoom).insets else panic("there's space for one")

  // Unless the target is nearly straight along one axis, the inset is against both edges that it's
  // beyond.
  if angle.cos() > 0.1 { expect inset.screen.right == 792 }
  if angle.cos() < -0.1 { expect inset.screen.left == 8 }
  if angle.sin() > 0.1 { expect inset.screen.bottom == 592 }
  if angle.sin() < -0.1 { expect inset.screen.top == 8 }
}
