import ./geometry { Point, Rect }
import ./scene { Marker, Target, View }

const screen = Rect(0, 0, 800, 600)
const wide_zoom = ZoomLimits { min: 0.01, max: 1000 }

fn closest_view(
  targets: [Target],
  panels: [Rect] = [],
  zoom: ZoomLimits = wide_zoom,
  padding: F64 = 0,
) -> View? {
  var group = Outline(targets[0])
  for target in targets { group = group.including(target) }
  closest(Stage(screen, panels, zoom, padding), group)?.view
}

fn view_of(x: F64, y: F64, scale: F64) -> View { View { screen, center: Point { x, y }, scale } }

test "a box fills the tighter axis, and is centered on the other" {
  expect closest_view([Target { bounds: Rect(0, 0, 100, 10) }]) == view_of(50, 5, 8)
  expect closest_view([Target { bounds: Rect(0, 0, 10, 100) }]) == view_of(5, 50, 6)
}

test "markers and padding take their pixels first" {
  targets = [Target.at(0, 0), Target.at(100, 0, Marker { right: 300 })]
  expect closest_view(targets) == view_of(80, 0, 5)
  expect closest_view(targets, padding: 50) == view_of(87.5, 0, 4)
}

test "a long label on an inner target can be what limits the scale" {
  targets = [Target.at(0, 0), Target.at(50, 0, Marker { right: 600 }), Target.at(100, 0)]
  expect closest_view(targets) == view_of(100, 0, 4)
}

test "labels that point at each other fit only when zoomed in far enough" {
  targets = [Target.at(0, 0, Marker { right: 700 }), Target.at(100, 0, Marker { left: 700 })]
  expect closest_view(targets) == view_of(50, 0, 8)
  expect closest_view(targets, zoom: ZoomLimits { min: 0.01, max: 6 }) == view_of(50, 0, 6)
  expect closest_view(targets, zoom: ZoomLimits { min: 0.01, max: 5.9 }) is none

  // A height of 120 holds the scale down to 5.
  expect closest_view([targets[0], targets[1], Target.at(50, 120)]) is none
}

test "the room that gives the closest view wins, even if it's the smaller" {
  panel = Rect(0, 100, 300, 500)
  expect closest_view([Target { bounds: Rect(0, 0, 100, 10) }], [panel]) == view_of(50, 36.25, 8)
  expect closest_view([Target { bounds: Rect(0, 0, 100, 100) }], [panel]) == view_of(20, 50, 5)
}

test "a lone point goes in the middle of the largest room, at the greatest scale" {
  zoom = ZoomLimits { min: 1, max: 10 }
  expect closest_view([Target.at(0, 0)], [Rect(100, 0, 200, 600)], zoom) == view_of(-15, 0, 10)
}

test "an exact fit at the least scale counts, and anything larger doesn't" {
  zoom = ZoomLimits { min: 0.1, max: 10 }
  expect closest_view([Target { bounds: Rect(0, 0, 8000, 0) }], zoom: zoom) == view_of(4000, 0, 0.1)
  expect closest_view([Target { bounds: Rect(0, 0, 8000.001, 0) }], zoom: zoom) is none
}

test "a marker that's larger than every room never fits" {
  expect closest_view([Target.at(0, 0, Marker.centered(801, 10))]) is none
}

test "rounding never pushes a target out, however far it is from the origin" {
  origin = each(0.1, 2e7 + 0.1, 1.7e12 + 0.1)
  for width in 1..200 {
    // The marker needs the whole height, so only the width can give way.
    marker = Marker { left: 7, top: 300, right: 31, bottom: 300 }
    target = Target { bounds: Rect(origin, 0, F64(width) * 1.3, 0), marker }
    view = closest_view([target], [Rect(0, 0, 333, 600)]) else panic("it fits")
    footprint = view.footprint(target)
    expect Rect(333, 0, 467, 600).contains(footprint)
    expect footprint.width() >= 467 - 1e-10 - 1e-15 * origin * view.scale
  }
}

test "with no real limit on zoom, a point still comes out from behind a panel" {
  target = Target.at(12.3, 45.6, Marker.pin(20, 30))
  zoom = ZoomLimits { min: 1, max: F64.max_value() }
  view = closest_view([target], [Rect(0, 0, 500, 600)], zoom) else panic("it fits")
  expect Rect(500, 0, 300, 600).contains(view.footprint(target))
  expect view.scale > 1e15
}
