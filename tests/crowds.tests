// Checks that among equally important targets, the thickest crowd is the one that's framed.

import framing { InsetOptions, Marker, Options, Placement, Rect, Target, ZoomLimits, frame }
import random { Rng }
import ./examples { expect_view, no_insets }

// Returns crowds for a view that spans this much of the world, and where each point should go.
fn crowds(edit rng: Rng, width: F64, height: F64, marker: Marker) -> List<(Target, Placement)> {
  // The crowds lie on a grid, just too far apart to share a view at the least scale. Each is up to
  // a third of a view across, and the smaller ones are tighter, so they'd win in a smaller window.
  var places = List.filled_by(16, i => (F64(i % 4) * 1.4, F64(i / 4) * 1.4))
  rng.shuffle(edit places)
  offset = (100 * rng.float() - 50, 100 * rng.float() - 50)
  largest = rng.between(3, 8)

  var cases = List<(Target, Placement)>()
  for number, place in places.first_items(rng.between(2, 8)) {
    (count, spread) = if number == 0 { (largest, 0.33) } else { (rng.between(1, largest - 1), 0.0) }
    for _ in 0..count {
      x = (offset.0 + place.0 + spread * rng.float()) * width
      y = (offset.1 + place.1 + spread * rng.float()) * height
      cases.push((Target.at(x, y, marker), if number == 0 { :framed } else { :dropped }))
    }
  }

  rng.shuffle(edit cases)
  cases
}

test "the largest of several crowds is framed, wherever it lies" (seed: u32) {
  var rng = random.new(seed)
  (width, height) = each((800.0, 600.0), (1600.0, 100.0), (100.0, 1600.0))
  least = each(0.25, 4.0)
  cases = crowds(edit rng, width / least, height / least, Marker {})

  zoom = ZoomLimits { min: least, max: 1000 }
  framing = frame(cases.map(case => case.0), Rect(0, 0, width, height), [], zoom, no_insets)
  expect framing.placements == cases.map(case => case.1)
}

// Returns a marker that takes up any part of this space, and the width and height that it leaves.
fn random_marker(edit rng: Rng, width: F64, height: F64) -> (Marker, F64, F64) {
  (across, down) = (0.999 * width * rng.float(), 0.999 * height * rng.float())
  (left, top) = (across * rng.float(), down * rng.float())
  (Marker { left, top, right: across - left, bottom: down - top }, width - across, height - down)
}

test "the largest crowd is framed in what any marker, padding and sidebar leave" (seed: u32) {
  var rng = random.new(seed)
  (least, padding, sidebar) = (each(0.25, 4.0), each(0.0, 200 * rng.float()), 300 * rng.float())
  (marker, width, height) = random_marker(edit rng, 800 - sidebar - 2 * padding, 600 - 2 * padding)
  cases = crowds(edit rng, width / least, height / least, marker)

  framing = frame(
    cases.map(case => case.0),
    Rect(0, 0, 800, 600),
    [Rect(0, 0, sidebar, 600)],
    ZoomLimits { min: least, max: 1000 },
    Options { ..no_insets, padding },
  )
  expect framing.placements == cases.map(case => case.1)
}

test "the largest of several distant crowds gets the inset" (seed: u32) {
  var rng = random.new(seed)
  padding = 30 * rng.float()
  (marker, width, height) = random_marker(edit rng, 200 - 2 * padding, 150 - 2 * padding)
  cases = crowds(edit rng, width, height, marker)

  targets = cases.map(case => case.0) + [Target.at(1e6, 0, importance: 1)]
  options = Options { insets: InsetOptions { width: 200, height: 150, padding } }
  framing = frame(targets, Rect(0, 0, 800, 600), [], limits, options)
  expect framing.placements[..cases.size].map(placement => placement is :inset(0))
    == cases.map(case => case.1 is :framed)
}

const phone = Rect(0, 0, 375, 812)
const limits = ZoomLimits { min: 1, max: 20 }
const label = Marker { top: 10, right: 200, bottom: 10 }

// Three crowds of 17 at these places, and then one of 50.
fn crowds_at(xs: [F64], marker: Marker) -> List<Target> {
  xs.flat_map(x => List.filled(17, Target.at(x, 0, marker)))
    + List.filled(50, Target.at(5000, 0, marker))
}

const the_fifty = List.filled(51, Placement.dropped) + List.filled(50, Placement.framed)

test "crowds that long labels keep apart don't count as one" {
  framing = frame(crowds_at([0, 180, 360], label), phone, [], limits)
  expect framing.placements == the_fifty
  expect_view(framing.view, 5005, 0, 20)
}

test "crowds that the padding keeps apart don't count as one" {
  options = Options { ..no_insets, padding: 100 }
  expect frame(crowds_at([0, 180, 360], Marker {}), phone, [], limits, options).placements
    == the_fifty
}

test "cards that fill the width, and aren't in line, don't count as one crowd" {
  (width, least) = each((375.0, 1.0), (375.0, 0.0), (375 - 1e-13, 1.0), (375 + 1e-13, 1.0))
  (card, zoom) = (Marker.pin(width, 30), ZoomLimits { ..limits, min: least })
  expect frame(crowds_at([1, 2, 3], card), phone, [], zoom).placements == the_fifty
}

test "mixed markers are measured by their average" {
  labels = crowds_at([0, 180, 360], label)
  bare = List.filled_by(9000, i => Target.at(9000 + 1000 * F64(i), 0))
  expect frame(labels + bare[..1], phone, [], limits, no_insets).placements[..101] == the_fifty

  // Among this many bare points, the average leaves space for all three of the small crowds.
  expect frame(labels + bare, phone, [], limits, no_insets).placements[100] is :dropped

  // Lesser targets don't count.
  lesser = bare.map(target => Target { ..target, importance: -1 })
  expect frame(labels + lesser, phone, [], limits, no_insets).placements[..101] == the_fifty
}

test "labels that only fit a smaller clear rectangle are measured against that" {
  // The largest is 275 wide. The one above the panel leaves 75 pixels beside a label.
  wide = Marker { ..label, right: 300 }
  spread = List.filled_by(5, i => Target.at(5000 + 5 * F64(i), 0, wide))
  targets = List.filled(2, Target.at(0, 0, wide)) + spread
  expect frame(targets, phone, [Rect(0, 100, 100, 712)], limits).placements
    == List.filled(2, Placement.dropped) + List.filled(5, Placement.framed)
}
