// Examples of making room for an inset.

import framing { InsetOptions, Marker, Options, Rect, Target, ZoomLimits, frame }
import ./examples { expect_inset, expect_view, making_room, screen, screenful }

const limits = ZoomLimits { min: 0.5, max: 20 }

test "the main view zooms out just enough for the smallest inset" {
  targets = [screenful, Target.at(90000, 300)]
  framing = frame(targets, screen, [], limits, making_room)
  expect framing.placements == [:framed, :inset(0)]
  expect_view(framing.view, 400 / 0.855, 300, 0.855)
  expect_inset(framing, Rect(692, 262.5, 100, 75))
}

test "no room is made unless it's asked for, or if that would pass the least scale" {
  targets = [screenful, Target.at(90000, 300)]
  usual = frame(targets, screen, [], limits)
  expect usual.placements == [:framed, :dropped]
  expect_view(usual.view, 400, 300, 1)
  expect frame(targets, screen, [], ZoomLimits { min: 0.9, max: 20 }, making_room) == usual
}

test "the main view zooms out further if only a larger inset holds the target" {
  targets = [screenful, Target.at(90000, 300, Marker.centered(150, 20))]
  framing = frame(targets, screen, [], limits, making_room)
  expect framing.placements == [:framed, :inset(0)]
  expect_view(framing.view, 400 / 0.73, 300, 0.73)
  expect_inset(framing, Rect(592, 225, 200, 150))
}

test "no room is made if that would drop no less" {
  targets = each(
    [screenful, Target.at(400, 300)],
    [screenful, Target.at(90000, 300, Marker.centered(300, 20))],
    [Target { bounds: Rect(0, 0, 300, 600), importance: 1 }, Target.at(90000, 300)],
  )
  expect frame(targets, screen, [], limits, making_room) == frame(targets, screen, [], limits)
}

test "the strip that leaves the largest scale wins, though it's not on the target's side" {
  // One along the bottom would leave 509 of 600 pixels, and one at the side leaves 684 of 800.
  framing = frame([screenful, Target.at(500, 90000)], screen, [], limits, making_room)
  expect_view(framing.view, 400 / 0.855, 300, 0.855)
  expect_inset(framing, Rect(692, 517, 100, 75))
}

test "of two opposite strips, the one on the target's side wins, however they round" {
  side = each(-1.0, 1.0)
  origin = each(0.0, -122.3, 20_037_508.3)
  for step in 0..200 {
    insets = InsetOptions { width: 90 + F64(step) / 7, height: 300, make_room: true }
    targets = [
      Target { bounds: Rect(origin, 0, 8.1, 6), importance: 1 },
      Target.at(origin + side * 90000, 3),
    ]
    framing = frame(targets, screen, [], ZoomLimits { min: 1, max: 1000 }, Options { insets })
    expect framing.insets.map(inset => (inset.screen.left - 400) * side > 0) == [true]
  }
}

test "the strip lies along a panel, and the main padding is kept from it" {
  options = Options { padding: 10, insets: InsetOptions { make_room: true } }
  targets = [Target { bounds: Rect(0, 0, 580, 580), importance: 1 }, Target.at(-90000, 290)]
  framing = frame(targets, screen, [Rect(0, 0, 200, 600)], limits, options)

  // A strip along the top leaves 489 pixels inside the padding, and one by the panel leaves 464.
  expect_view(framing.view, 290 - 100 / (489.0 / 580), 290 - 45.5 / (489.0 / 580), 489.0 / 580)

  // As usual, the inset slides toward its target, into the main padding.
  expect_inset(framing, Rect(208, 18, 100, 75))
}

test "one strip holds several insets" {
  targets = [screenful, Target.at(90000, 0), Target.at(0, 90000), Target.at(-90000, 0)]
  options = Options { insets: InsetOptions { limit: 3, make_room: true } }
  framing = frame(targets, screen, [], limits, options)
  expect framing.placements == [:framed, :inset(0), :inset(1), :inset(2)]
  expect framing.view is some(view) and (view.scale - 0.855).abs() < 1e-12
}

test "what just fits beside a strip at the least scale gets its inset" {
  side = each(-1.0, 1.0)
  for width in 1000..1500 {
    picture = Target { bounds: Rect(0, 0, F64(width), 0.75 * F64(width)), importance: 1 }
    zoom = ZoomLimits { min: 684 / F64(width), max: 20 }
    framing = frame([picture, Target.at(side * 90000, 300)], screen, [], zoom, making_room)
    expect framing.insets.map(inset => inset.screen.left) == [350 + side * 342]
  }
}
