// Checks that among equally important targets, the thickest crowd is the one that's framed.

import framing { InsetOptions, Options, Placement, Rect, Target, ZoomLimits, frame }
import random

const no_insets = Options { insets: InsetOptions { limit: 0 } }

test "the largest of several crowds is framed, wherever it lies" (seed: u32) {
  var rng = random.new(seed)
  (width, height) = each((800.0, 600.0), (1600.0, 100.0), (100.0, 1600.0))
  least = each(0.25, 4.0)

  // The crowds lie on a grid, just too far apart to share a view at the least scale. Each is up to
  // a third of a view across, and the smaller ones are tighter, so they'd win in a smaller window.
  var places = List.filled_by(16, i => (F64(i % 4) * 1.4, F64(i / 4) * 1.4))
  rng.shuffle(edit places)
  offset = (100 * rng.float() - 50, 100 * rng.float() - 50)
  largest = rng.between(3, 8)

  var cases = List<(Target, Placement)>()
  for number, place in places.first_items(rng.between(2, 8)) {
    (count, spread) = if number == 0 { (largest, 0.33) } else { (rng.between(1, largest - 1), 0.0) }
    for _ in 0..count {
      x = (offset.0 + place.0 + spread * rng.float()) * width / least
      y = (offset.1 + place.1 + spread * rng.float()) * height / least
      cases.push((Target.at(x, y), if number == 0 { :framed } else { :dropped }))
    }
  }

  rng.shuffle(edit cases)
  zoom = ZoomLimits { min: least, max: 1000 }
  framing = frame(cases.map(case => case.0), Rect(0, 0, width, height), [], zoom, no_insets)
  expect framing.placements == cases.map(case => case.1)
}
