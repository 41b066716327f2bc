// Examples of setting strays aside for a gain.

import framing {
  Framing, InsetOptions, Marker, Options, Placement, Rect, Target, ZoomLimits, frame,
}
import ./examples {
  expect_inset, expect_inset_size, expect_view, screen, town, wide_limits, with_gain,
}

const stray = Target.at(80000, 25)
const neighbor = Target.at(2000, 25)

fn down_to(least: F64) -> ZoomLimits { ZoomLimits { ..wide_limits, min: least } }

fn expect_town_and(framing: Framing, others: [Placement]) {
  expect framing.placements == List.filled(4, Placement.framed) + others
}

test "a far stray goes in an inset, and the town fills the view" {
  framing = with_gain(town + [stray])
  expect_town_and(framing, [:inset(0)])
  expect_view(framing.view, 50, 25, 8)
  expect_inset(framing, Rect(592, 225, 200, 150))

  usual = with_gain(town + [stray], gain: none)
  expect_town_and(usual, [:framed])
  expect_view(usual.view, 40000, 25, 0.01)
}

test "a stray stays if it gains too little, is too important, gets no inset or is one of many" {
  (others, limit) = each(
    (List.filled(1, Target.at(300, 25)), 1),
    (List.filled(1, Target { ..stray, importance: 1 }), 1),
    (List.filled(1, stray), 0),
    (List.filled(3, stray), 1),
  )
  framing = with_gain(town + others, limit: limit)
  expect_town_and(framing, others.map(_ => Placement.framed))
  expect framing == with_gain(town + others, gain: none, limit: limit)
}

test "exactly the gain is enough" {
  expect_town_and(with_gain(town + [Target.at(400, 25)]), [:inset(0)])
  expect_town_and(with_gain(town + [Target.at(399, 25)]), [:framed])
  expect_town_and(with_gain(town + [Target.at(399, 25)], gain: 2), [:inset(0)])
}

test "a second step wins if its strays share an inset" {
  framing = with_gain(town + [stray, neighbor])
  expect_town_and(framing, [:inset(0), :inset(0)])
  expect_view(framing.view, 50, 25, 8)
  expect_inset(framing, Rect(592, 225, 200, 150))
  expect (framing.insets[0].scale - 184.0 / 78000).abs() < 1e-15
}

test "the first step wins if the strays can't share an inset, unless each may have its own" {
  framing = with_gain(town + [stray, neighbor], zoom: down_to(0.005))
  expect_town_and(framing, [:inset(0), :framed])
  expect_view(framing.view, 1000, 25, 0.4)

  with_two = with_gain(town + [stray, neighbor], zoom: down_to(0.005), limit: 2)
  expect_town_and(with_two, [:inset(0), :inset(1)])
  expect_view(with_two.view, 50, 25, 8)
}

test "a gain makes room for its strays, if the view is still that much closer" {
  targets = [
    Target { bounds: Rect(0, 0, 80, 30) },
    Target { bounds: Rect(0, 30, 80, 30) },
    Target.at(80000, 30),
  ]
  framing = with_gain(targets)
  expect framing.placements == [:framed, :framed, :inset(0)]
  expect_view(framing.view, 400 / 8.55, 30, 8.55)
  expect_inset(framing, Rect(692, 262.5, 100, 75))

  expect with_gain(targets, gain: 900) == with_gain(targets, gain: none)
  expect_view(with_gain(targets, gain: 900).view, 40000, 30, 0.01)
}

test "a gain makes room when there are no strays, too" {
  targets = [Target { bounds: screen, importance: 1 }, Target.at(90000, 300)]
  expect_view(with_gain(targets, zoom: down_to(0.5)).view, 400 / 0.855, 300, 0.855)
}

test "a stray doesn't take the only inset from a distant target" {
  targets = town + [stray, Target.at(-900000, 25)]
  framing = with_gain(targets, zoom: down_to(0.005))
  expect_town_and(framing, [:framed, :inset(0)])
  expect framing == with_gain(targets, gain: none, zoom: down_to(0.005))

  with_two = with_gain(targets, zoom: down_to(0.005), limit: 2)
  expect_town_and(with_two, [:inset(0), :inset(1)])
  expect_view(with_two.view, 50, 25, 8)
}

test "a stray is never dropped, even if that would let in more of the distant targets" {
  // The stray's label fills the height, so it fits no inset, and usually leaves no space for one.
  tall = Target.at(750, 25, Marker { left: 700, top: 300, bottom: 300 })
  targets = town + [tall, Target.at(-90000, 25), Target.at(-90001, 25)]
  expect_town_and(with_gain(targets, zoom: down_to(1)), [:framed, :dropped, :dropped])
}

test "if rounding takes away the only step's gain, more strays are set aside" {
  // Without the furthest the scale is 3.2, which rounds to 2.
  targets = town + [Target.at(250, 25), Target.at(780, 25)]
  options = Options { insets: InsetOptions { gain: each(3.0, 4.0) } }
  framing = frame(targets, screen, [], ZoomLimits { min: 0.001, max: 20, level: 1 }, options)
  expect_town_and(framing, [:inset(0), :inset(0)])
  expect_view(framing.view, 50, 25, 8)
  expect_inset(framing, Rect(592, 225, 200, 150))
}

test "if a strip takes away the only step's gain, more strays are set aside" {
  // Without the point the scale is 3.33, but beside a strip it's 2.85 at best.
  targets = List.filled(4, Target { bounds: Rect(0, 0, 80, 60) })
    + [Target { bounds: Rect(0, 0, 240, 180) }, Target.at(1000, 30)]
  framing = with_gain(targets, gain: each(2.0, 4.0, 5.0, 10.0))
  expect_town_and(framing, [:inset(0), :inset(0)])
  expect_view(framing.view, 400 / 8.55, 30, 8.55)
  expect framing.insets[0].screen.width() == 100 and framing.insets[0].screen.height() == 75
}

// Six targets in one place, then a larger one, one that's larger still, and a point.
fn beside_six(larger: Target) -> Framing {
  six = List.filled(6, Target { bounds: Rect(0, 0, 80, 60) })
  with_gain(six + [larger, Target { bounds: Rect(0, 0, 240, 180) }, Target.at(1000, 30)])
}

test "of two extra steps that count, the closer wins" {
  framing = beside_six(Target { bounds: Rect(0, 0, 200, 150) })
  expect framing.placements == List.filled(6, Placement.framed) + [:inset(0), :inset(0), :inset(0)]
  expect_view(framing.view, 400 / 8.55, 30, 8.55)
  expect_inset_size(framing, 100, 75)
}

test "an extra step whose stray fits no inset leaves the win to another" {
  framing = beside_six(Target { bounds: Rect(0, 0, 140, 150), marker: Marker { right: 194 } })
  expect framing.placements == List.filled(7, Placement.framed) + [:inset(0), :inset(0)]
  expect_view(framing.view, 400 / 3.5, 75, 3.5)
  expect_inset_size(framing, 100, 75)
}

test "a gain that no strays could meet after rounding still does nothing" {
  options = Options { insets: InsetOptions { gain: 10 } }
  zoom = ZoomLimits { min: 0.001, max: 20, level: 5 }
  framing = frame(town + [Target.at(1200, 25)], screen, [], zoom, options)
  expect_town_and(framing, [:framed])
  expect_view(framing.view, 600, 25, 0.625)
}

// An inset is as high as the viewport here, so it needs a gap in the row of points, or a strip. The
// only step leaves a gap for the smaller sizes. Just a quarter's extra step has space for a
// quarter.
fn in_a_row(others: [Target], width: F64? = none) -> Framing {
  row = List.filled(8, Target.at(0, 0, Marker { left: 360, top: 10 }))
    + [60.0, 120.0, 170.0, 260.0, 350.0].map(x => Target.at(x, 0, Marker { top: 10 }))
  insets = InsetOptions { limit: 2, width, height: 584, gain: 2 }
  frame(row + others, screen, [], ZoomLimits { min: 0.65, max: 5 }, Options { insets })
}

test "there's no extra step if a step counts, though it would be closer" {
  expect in_a_row([]).placements.count(placement => placement is :framed) == 11
  expect in_a_row([], width: 200).placements.count(placement => placement is :framed) == 9
}

test "an extra step is taken though a step counts, if asking for its size would drop less" {
  only_for_a_quarter = Target.at(9000, 0, Marker.centered(150, 20), importance: -1)
  framing = in_a_row([only_for_a_quarter])
  expect not framing.placements.has(:dropped)
  expect framing == in_a_row([only_for_a_quarter], width: 200)
}

test "the README's map sets New York aside, or makes room for it" {
  pin = Marker.pin(20, 30)
  new_york = Target.at(-74.006, -40.713, pin)
  sights = [Target.at(2.338, -48.861, pin), Target.at(2.294, -48.858, pin), new_york]
  world = ZoomLimits { min: 2, max: 50_000 }
  closer = frame(sights, screen, [], world, Options { insets: InsetOptions { gain: 4 } })
  expect closer.placements == [:framed, :framed, :inset(0)]
  expect closer.view?.scale.round() == 17727.0

  paris = Target { bounds: Rect(2.22, -48.91, 0.2, 0.15), importance: 1 }
  options = Options { insets: InsetOptions { make_room: true } }
  further = frame([paris, new_york], screen, [], ZoomLimits { ..world, min: 1000 }, options)
  expect further.placements == [:framed, :inset(0)]
  expect further.view?.scale.round() == 3420.0
}
