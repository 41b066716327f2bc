// Examples of rounding down to a tile map's levels.

import framing {
  Framing, InsetOptions, Marker, Options, Point, Rect, Target, View, ZoomLimits, frame,
}
import ./strips { expect_inset }

const screen = Rect(0, 0, 800, 600)
const limits = ZoomLimits { min: 0.001, max: 20, level: 1 }
const near_limits = ZoomLimits { ..limits, min: 0.25 }

const town: List<Target> = [
  Target.at(0, 0),
  Target.at(100, 0),
  Target.at(0, 50),
  Target.at(100, 50),
]

fn unleveled(zoom: ZoomLimits) -> ZoomLimits { ZoomLimits { ..zoom, level: none } }

// The scale has to be exact.
fn expect_view(view: View?, x: F64, y: F64, scale: F64) {
  expect view is some(found)
    and found.scale == scale
    and found.center.distance_to(Point { x, y }) < 1e-9
}

test "a scale that's a level stays, and any other is rounded down" {
  expect_view(frame(town, screen, [], limits).view, 50, 25, 8)
  expect frame(town, screen, [], limits) == frame(town, screen, [], unleveled(limits))

  zoom = ZoomLimits { ..limits, level: each(3.0, 768.0) }
  expect_view(frame(town, screen, [], zoom).view, 50, 25, 6)
}

test "pins stay in the middle of what a panel leaves" {
  pins = town.map(target => Target { ..target, marker: Marker.pin(20, 30) })
  sidebar = Rect(0, 0, 280, 600)
  expect_view(frame(pins, screen, [sidebar], limits).view, 15, 21.25, 4)
  expect_view(frame(pins, screen, [sidebar], unleveled(limits)).view, 22, 22, 5)
}

test "a lone point is at the greatest level that the limits allow" {
  zoom = ZoomLimits { ..limits, max: each(20.0, 16.0) }
  expect_view(frame([Target.at(7, 9)], screen, [], zoom).view, 7, 9, 16)
}

test "a web map in meters gets one of its levels exactly" {
  level = 256 / 40075016.686
  targets = [Target.at(0, 0), Target.at(10000, 5000)]
  framing = frame(targets, screen, [], ZoomLimits { ..limits, level })
  expect_view(framing.view, 5000, 2500, 8192 * level)
  expect_view(frame(targets, screen, [], unleveled(limits)).view, 5000, 2500, 0.08)
}

test "the clear rectangle is chosen before rounding" {
  // The one above the panel allows 7.5, and the larger one beside it allows 5.
  targets = [Target { bounds: Rect(0, 0, 100, 20) }]
  framing = frame(targets, screen, [Rect(0, 150, 300, 450)], limits)
  expect framing.view?.footprint(targets[0]) == Rect(200, 35, 400, 80)
}

test "an inset's scale is rounded, and its size isn't" {
  targets = town + [Target.at(90000, 25), Target.at(90100, 25)]
  framing = frame(targets, screen, [], near_limits)
  expect framing.placements == [:framed, :framed, :framed, :framed, :inset(0), :inset(0)]
  expect_view(framing.view, 50, 25, 8)
  expect_inset(framing, Rect(592, 225, 200, 150))
  expect_view(framing.insets[0], 90050, 25, 1)
  expect_view(frame(targets, screen, [], unleveled(near_limits)).insets[0], 90050, 25, 1.84)
}

test "an inset uses the space that rounding frees" {
  targets = [Target { bounds: Rect(0, 0, 500, 375), importance: 1 }, Target.at(90000, 187.5)]
  framing = frame(targets, screen, [], near_limits)
  expect framing.placements == [:framed, :inset(0)]
  expect_view(framing.view, 358, 187.5, 1)
  expect_inset(framing, Rect(592, 225, 200, 150))
  expect_view(framing.insets[0], 90000, 187.5, 16)

  today = frame(targets, screen, [], unleveled(near_limits))
  expect today.placements == [:framed, :dropped]
  expect_view(today.view, 250, 187.5, 1.6)
}

test "a view keeps its scale if the level below is under the least" {
  targets = [
    Target { bounds: Rect(0, 0, 500, 100), importance: 1 },
    Target.at(90000, 0),
    Target.at(90100, 0),
  ]
  zoom = ZoomLimits { ..limits, min: each(1.1, 1.6), max: each(1.9, 20.0) }
  framing = frame(targets, screen, [], zoom)
  expect framing == frame(targets, screen, [], unleveled(zoom))
  expect framing.view?.scale == 1.6 and framing.insets.map(inset => inset.scale) == [1.84]

  at_the_least = frame(targets, screen, [], ZoomLimits { ..zoom, min: 1 })
  expect at_the_least.view?.scale == 1.0 and at_the_least.insets[0].scale == 1
}

test "what just fits at the least scale is still framed" {
  zoom = ZoomLimits { min: 800.0 / 1060, max: 8, level: each(1.0, 800.0 / 1060) }
  framing = frame([Target { bounds: Rect(0, 0, 1060, 100) }], screen, [], zoom)
  expect_view(framing.view, 530, 50, zoom.min)
}

// Returns two points whose labels point at each other, and so stick out more as a view zooms out.
fn facing_labels(x: F64, distance: F64, length: F64) -> List<Target> {
  [Target.at(x, 0, Marker { right: length }), Target.at(x + distance, 0, Marker { left: length })]
}

test "a view keeps its scale if its labels would be hidden at the level, or lose their padding" {
  // These fit from a scale of 6 up, or of 6.4 with the padding.
  targets = facing_labels(0, 100, 700)
  expect_view(frame(targets, screen, [], ZoomLimits { ..limits, level: 5 }).view, 50, 0, 8)

  zoom = ZoomLimits { ..limits, level: 6 }
  expect_view(frame(targets, screen, [], zoom).view, 50, 0, 6)
  expect_view(frame(targets, screen, [], zoom, Options { padding: 20 }).view, 50, 0, 7.6)
}

test "so does an inset, whatever the main view does" {
  targets = [Target.at(0, 0, importance: 1)] + facing_labels(90000, 100, 170)
  framing = frame(targets, screen, [], near_limits)
  expect framing.placements == [:framed, :inset(0), :inset(0)]
  expect_view(framing.view, 0, 0, 16)
  expect_view(framing.insets[0], 90050, 0, 1.84)
}
