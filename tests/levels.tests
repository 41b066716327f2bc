// Examples of rounding down to a tile map's levels.

import framing { InsetOptions, Marker, Options, Point, Rect, Target, ZoomLimits, frame }
import ./examples {
  equator, expect_exact_view, expect_inset, making_room, screen, screenful, town, web_map,
  with_gain,
}

const limits = ZoomLimits { min: 0.001, max: 20, level: 1 }
const near_limits = ZoomLimits { ..limits, min: 0.25 }

fn unleveled(zoom: ZoomLimits) -> ZoomLimits { ZoomLimits { ..zoom, level: none } }

test "a scale that's a level stays, and any other is rounded down" {
  expect_exact_view(frame(town, screen, [], limits).view, 50, 25, 8)
  expect frame(town, screen, [], limits) == frame(town, screen, [], unleveled(limits))

  zoom = ZoomLimits { ..limits, level: each(3.0, 768.0) }
  expect_exact_view(frame(town, screen, [], zoom).view, 50, 25, 6)
}

test "pins stay in the middle of what a panel leaves" {
  pins = town.map(target => Target { ..target, marker: Marker.pin(20, 30) })
  sidebar = Rect(0, 0, 280, 600)
  expect_exact_view(frame(pins, screen, [sidebar], limits).view, 15, 21.25, 4)
  expect_exact_view(frame(pins, screen, [sidebar], unleveled(limits)).view, 22, 22, 5)
}

test "a lone point is at the greatest level that the limits allow" {
  zoom = ZoomLimits { ..limits, max: each(20.0, 16.0) }
  expect_exact_view(frame([Target.at(7, 9)], screen, [], zoom).view, 7, 9, 16)
}

test "a web map in meters gets one of its levels exactly" {
  level = 256 / 40075016.686
  targets = [Target.at(0, 0), Target.at(10000, 5000)]
  framing = frame(targets, screen, [], ZoomLimits { ..limits, level })
  expect_exact_view(framing.view, 5000, 2500, 8192 * level)
  expect_exact_view(frame(targets, screen, [], unleveled(limits)).view, 5000, 2500, 0.08)
}

test "the clear rectangle is chosen before rounding" {
  // The one above the panel allows 7.5, and the larger one beside it allows 5.
  targets = [Target { bounds: Rect(0, 0, 100, 20) }]
  framing = frame(targets, screen, [Rect(0, 150, 300, 450)], limits)
  expect framing.view?.footprint(targets[0]) == Rect(200, 35, 400, 80)
}

test "an inset's scale is rounded, and its size isn't" {
  targets = town + [Target.at(90000, 25), Target.at(90100, 25)]
  framing = frame(targets, screen, [], near_limits)
  expect framing.placements == [:framed, :framed, :framed, :framed, :inset(0), :inset(0)]
  expect_exact_view(framing.view, 50, 25, 8)
  expect_inset(framing, Rect(592, 225, 200, 150))
  expect_exact_view(framing.insets[0], 90050, 25, 1)
  expect_exact_view(frame(targets, screen, [], unleveled(near_limits)).insets[0], 90050, 25, 1.84)
}

test "an inset uses the space that rounding frees" {
  targets = [Target { bounds: Rect(0, 0, 500, 375), importance: 1 }, Target.at(90000, 187.5)]
  framing = frame(targets, screen, [], near_limits)
  expect framing.placements == [:framed, :inset(0)]
  expect_exact_view(framing.view, 358, 187.5, 1)
  expect_inset(framing, Rect(592, 225, 200, 150))
  expect_exact_view(framing.insets[0], 90000, 187.5, 16)

  unrounded = frame(targets, screen, [], unleveled(near_limits))
  expect unrounded.placements == [:framed, :dropped]
  expect_exact_view(unrounded.view, 250, 187.5, 1.6)
}

test "a view keeps its scale if the level below is under the least" {
  targets = [
    Target { bounds: Rect(0, 0, 500, 100), importance: 1 },
    Target.at(90000, 0),
    Target.at(90100, 0),
  ]
  zoom = ZoomLimits { ..limits, min: each(1.1, 1.6), max: each(1.9, 20.0) }
  framing = frame(targets, screen, [], zoom)
  expect framing == frame(targets, screen, [], unleveled(zoom))
  expect framing.view?.scale == 1.6 and framing.insets.map(inset => inset.scale) == [1.84]

  at_the_least = frame(targets, screen, [], ZoomLimits { ..zoom, min: 1 })
  expect at_the_least.view?.scale == 1.0 and at_the_least.insets[0].scale == 1
}

test "what just fits at the least scale is still framed" {
  zoom = ZoomLimits { min: 800.0 / 1060, max: 8, level: each(1.0, 800.0 / 1060) }
  framing = frame([Target { bounds: Rect(0, 0, 1060, 100) }], screen, [], zoom)
  expect_exact_view(framing.view, 530, 50, zoom.min)
}

// Returns two points whose labels point at each other, and so stick out more as a view zooms out.
fn facing_labels(x: F64, distance: F64, length: F64) -> List<Target> {
  [Target.at(x, 0, Marker { right: length }), Target.at(x + distance, 0, Marker { left: length })]
}

test "a view keeps its scale if its labels would be hidden at the level, or lose their padding" {
  // These fit from a scale of 6 up, or of 6.4 with the padding.
  targets = facing_labels(0, 100, 700)
  expect_exact_view(frame(targets, screen, [], ZoomLimits { ..limits, level: 5 }).view, 50, 0, 8)

  zoom = ZoomLimits { ..limits, level: 6 }
  expect_exact_view(frame(targets, screen, [], zoom).view, 50, 0, 6)
  expect_exact_view(frame(targets, screen, [], zoom, Options { padding: 20 }).view, 50, 0, 7.6)
}

test "an inset keeps its scale if its labels don't fit at the level, whatever the main view does" {
  targets = [Target.at(0, 0, importance: 1)] + facing_labels(90000, 100, 170)
  framing = frame(targets, screen, [], near_limits)
  expect framing.placements == [:framed, :inset(0), :inset(0)]
  expect_exact_view(framing.view, 0, 0, 16)
  expect_exact_view(framing.insets[0], 90050, 0, 1.84)
}

test "a view that makes room is rounded, in the middle of what the strip leaves" {
  targets = [screenful, Target.at(90000, 300)]
  options = Options { insets: InsetOptions { width: 100, height: 75, make_room: true } }
  framing = frame(targets, screen, [], near_limits, options)
  expect framing.placements == [:framed, :inset(0)]
  expect_exact_view(framing.view, 516, 300, 0.5)
  expect_inset(framing, Rect(692, 262.5, 100, 75))
  expect_exact_view(framing.insets[0], 90000, 300, 16)
  expect frame(targets, screen, [], unleveled(near_limits), options).view?.scale == 0.855
}

test "strips that round to the same level tie, so the largest inset wins" {
  framing = frame([screenful, Target.at(90000, 300)], screen, [], near_limits, making_room)
  expect_exact_view(framing.view, 616, 300, 0.5)
  expect_inset(framing, Rect(592, 225, 200, 150))
}

test "the closest strip wins if the level below is under the least scale" {
  targets = [screenful, Target.at(90000, 300)]
  framing = frame(targets, screen, [], ZoomLimits { ..limits, min: 0.6 }, making_room)
  expect framing.view?.scale == 0.855
  expect_inset(framing, Rect(692, 262.5, 100, 75))
}

test "no room is made if rounding frees enough" {
  targets = [Target { bounds: Rect(0, 0, 500, 375), importance: 1 }, Target.at(90000, 187.5)]
  expect frame(targets, screen, [], near_limits, making_room)
    == frame(targets, screen, [], near_limits)
}

test "a strip doesn't win by keeping its view from being rounded" {
  // At scale 4 the labels span 700 pixels. A strip at the side leaves 684, where the scale is 6.84.
  targets = facing_labels(0, 100, 550) + [
    Target { bounds: Rect(50, -40, 0, 80), importance: 1 },
    Target.at(90000, 0),
    Target.at(0, 0, Marker.centered(900, 10)),
  ]
  options = Options { insets: InsetOptions { width: 100, height: 75, make_room: true } }
  framing = frame(targets, screen, [], near_limits, options)
  expect framing.placements == [:framed, :framed, :framed, :inset(0), :dropped]
  expect framing.view?.scale == 4.0
}

test "a view that sets strays aside is rounded" {
  framing = with_gain(town + [Target.at(80000, 25)], 4, ZoomLimits { ..limits, level: 3 })
  expect framing.placements[4] is :inset(0)
  expect_exact_view(framing.view, 50, 25, 6)
  expect_exact_view(framing.insets[0], 80000, 25, 12)
}

test "a stray stays if rounding would take away its gain" {
  // Setting it aside takes the scale from 2.5 to 8, which round to 2.25 and 4.5.
  targets = town + [Target.at(320, 25)]
  zoom = ZoomLimits { ..limits, level: 4.5 }
  expect with_gain(targets, 3, unleveled(zoom)).placements[4] is :inset(0)
  expect with_gain(targets, 3, zoom) == frame(targets, screen, [], zoom)
  expect with_gain(targets, 2, zoom).view?.scale == 4.5
}

test "a gain that's only met after rounding is enough" {
  // Here 2.5 and 8 round to 2 and 8.
  targets = town + [Target.at(320, 25)]
  expect with_gain(targets, each(3.0, 4.0), limits).view?.scale == 8.0
  expect with_gain(targets, 4.5, limits) == frame(targets, screen, [], limits)
}

test "the bounds that are on screen at a level are framed at that level" {
  scale = 8192 * equator
  bounds = Rect {
    left: 260_265 - 400 / scale,
    top: -6_251_310 - 300 / scale,
    right: 260_265 + 400 / scale,
    bottom: -6_251_310 + 300 / scale,
  }

  expect_exact_view(
    frame([Target { bounds }], screen, [], web_map).view,
    260_265,
    -6_251_310,
    scale,
  )
}

test "an exact fit beside a panel keeps its level" {
  targets = [Target.at(100, 0), Target.at(200, 0)]
  framing = frame(targets, screen, [Rect(0, 0, 200, 600)], ZoomLimits { ..limits, level: 6 })
  expect_exact_view(framing.view, 400.0 / 3, 0, 6)
}

test "a scale that's short of a level by a rounding error gets it, if the limits allow" {
  targets = [Target.at(28.3, 0), Target.at(128.3, 0)]
  expect frame(targets, screen, [], unleveled(limits)).view is some(view)
    and 8 - 1e-9 < view.scale < 8
  expect_exact_view(frame(targets, screen, [], limits).view, 78.3, 0, 8)
  expect frame(targets, screen, [], ZoomLimits { ..limits, max: 8 - 1e-12 }).view?.scale == 4.0
}

test "another clear rectangle is used if only it reaches the level above" {
  targets = [Target { bounds: Rect(0, 0, 500.000002, 10.00000008), marker: Marker { top: 90 } }]
  panels = [Rect(0, 100, 300, 500)]
  expect frame(targets, screen, panels, unleveled(limits)).view is some(beside)
    and 1 - 1e-6 < beside.scale < 1
    and beside.center.distance_to(Point { x: 100, y: -40 }) < 1e-6
  expect frame(targets, screen, panels, limits).view is some(above)
    and above.scale == 1
    and above.center.distance_to(Point { x: 250.000001, y: 210 }) < 1e-6
}

test "what's too large by more than the allowance gets the level below" {
  targets = [Target.at(0, 0), Target.at(each(100.001, 100.0000002), 0)]
  expect frame(targets, screen, [], limits).view?.scale == 4.0
}

const eighth_strip = Options { insets: InsetOptions { width: 100, height: 75, make_room: true } }

test "an exact fit beside a strip keeps its level" {
  bounds = Rect { left: 340.4, top: 0, right: 1024.4, bottom: 590 }
  targets = [Target { bounds, importance: 1 }, Target.at(90000, 295)]
  framing = frame(targets, screen, [], near_limits, eighth_strip)
  expect framing.placements == [:framed, :inset(0)]
  expect_exact_view(framing.view, 740.4, 295, 1)
  expect_inset(framing, Rect(692, 262.5, 100, 75))
}

test "a strip that only just misses a level doesn't tie with one that has it" {
  // The strips at the sides leave 684 pixels, and those at the top and the bottom leave 509.
  bounds = Rect(0, 0, 684.00001, 509 + 1e-8)
  targets = [Target { bounds, importance: 1 }, Target.at(90000, 0)]
  zoom = ZoomLimits { ..limits, min: each(0.25, 0.6) }
  framing = frame(targets, screen, [], zoom, eighth_strip)
  expect framing.placements == [:framed, :inset(0)] and framing.view?.scale == 1.0
}

test "a view that only just gets its level still pans aside for an inset" {
  bounds = Rect { left: 28.3, top: 0, right: 128.3, bottom: 50 }
  framing =
    frame([Target { bounds, importance: 1 }, Target.at(78.3, 9000)], screen, [], near_limits)
  expect framing.view?.scale == 8.0
  expect_inset(framing, Rect(300, 442, 200, 150))
}

test "an inset gets no allowance to reach a level" {
  options = Options { insets: InsetOptions { width: 100, height: 80, padding: 0 } }
  targets = [Target.at(0, 0, importance: 1), Target { bounds: Rect(5000, 0, 100 + 1e-10, 10) }]
  expect frame(targets, screen, [], near_limits, options).insets.map(inset => inset.scale) == [0.5]
}

test "rounding can close the gap that an inset had" {
  // Two towers stand 300 pixels apart, or 200 once the scale goes from 1.5 to 1.
  tower = Marker { left: 250, top: 300, bottom: 300 }
  targets = [
    Target.at(0, 0, tower, importance: 1),
    Target.at(200, 0, Marker { ..tower, left: 0, right: 250 }, importance: 1),
    Target.at(90000, 0),
  ]
  options = Options { insets: InsetOptions { width: 200, height: 150 } }
  expect frame(targets, screen, [], unleveled(near_limits), options).placements[2] is :inset(0)
  expect frame(targets, screen, [], near_limits, options).placements[2] is :dropped
}

test "the README's web map is at level 13" {
  level = 256 / 40075016.686
  pin = Marker.pin(20, 30)
  sights = [Target.at(260_265, -6_251_310, pin), Target.at(255_367, -6_250_803, pin)]
  zoom = ZoomLimits { min: level, max: level * F64(2).powi(19), level }
  view = frame(sights, screen, [Rect(0, 0, 280, 600)], zoom).view else panic("they fit")
  expect (view.scale / level).log2() == 13 and view.scale.frexp().0 == level.frexp().0
  expect view.center.x.round() == 255_141 and view.center.y.round() == -6_251_343
}

test "the README's way of telling finds that a view is between levels" {
  level = 1.0
  zoom = ZoomLimits { min: 1.1, max: 20, level }
  expect frame([Target { bounds: Rect(0, 0, 500, 100) }], screen, [], zoom).view is some(view)
    and view.scale == 1.6
    and view.scale.frexp().0 != level.frexp().0
}
