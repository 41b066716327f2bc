import ./tests/examples {
  expect_exact_view, expect_inset, expect_inset_size, expect_view, no_insets, screen, wide_limits,
}

const limits = ZoomLimits { min: 1, max: 20 }

fn point(x: F64, y: F64, importance: Int = 0) -> Target { Target.at(x, y, importance: importance) }

test "pins are framed beside a sidebar" {
  pin = Marker.pin(20, 30)
  targets = [Target.at(0, 0, pin), Target.at(100, 40, pin)]
  expect frame(targets, screen, [Rect(0, 0, 280, 600)], limits) == Framing {
    view: View { screen, center: Point { x: 22, y: 17 }, scale: 5 },
    insets: [],
    placements: [:framed, :framed],
  }
}

test "a lone pin keeps its padding, with no real limit on zoom" {
  // In the middle of the viewport, the pin would just clear the sidebar.
  pin = Target.at(12.3, 45.6, Marker.pin(20, 30))
  zoom = ZoomLimits { min: 1, max: each(1e18, F64.max_value()) }
  framing = frame([pin], screen, [Rect(0, 0, 390, 600)], zoom, Options { padding: 40 })
  expect framing.view is some(view) and view.footprint(pin).left >= 430
}

test "a thin row is framed in the margin above a floating panel, unless there's enough padding" {
  dot = Marker.centered(10, 10)
  row = [Target.at(0, 0, dot), Target.at(100, 0, dot)]
  panels = [Rect(16, 16, 200, 568)]
  expect_view(frame(row, screen, panels, wide_limits).view, 50, 292 / 7.9, 7.9)

  padded = frame(row, screen, panels, wide_limits, Options { padding: 8 })
  expect_view(padded.view, 50 - 108 / 5.58, 0, 5.58)
}

test "the least important target gives way, wherever it is in the list" {
  framing =
    frame([point(0, 0, 1), point(500, 0, 2), point(900, 0, 3)], screen, [], limits, no_insets)
  expect framing.placements == [:dropped, :framed, :framed]
  expect framing.view?.scale == 2.0
}

test "a minor target nearby stays, though a greater one far away can't" {
  targets = [point(0, 0, Int.max_value()), point(5000, 0), point(10, 0, Int.min_value())]
  expect frame(targets, screen, [], limits, no_insets).placements == [:framed, :dropped, :framed]
}

test "among equals, the crowd is framed and not a stray that came first" {
  targets = [point(5000, 0), point(0, 0), point(10, 0), point(20, 0)]
  expect frame(targets, screen, [], limits, no_insets).placements
    == [:dropped, :framed, :framed, :framed]
}

test "one important target outweighs a crowd, and its nearest neighbor joins it" {
  targets = [point(0, 0), point(1, 0), point(4300, 0), point(5200, 0), point(5000, 0, 1)]
  expect frame(targets, screen, [], limits, no_insets).placements
    == [:dropped, :dropped, :dropped, :framed, :framed]
}

test "of thousands of targets, every one that fits is framed" {
  // At the least scale, the screen spans 3,201 of these.
  targets = List.filled_by(5000, i => point(F64(i) / 4, 0, i))
  expect frame(targets, screen, [], limits, no_insets).placements
    == List.filled(1799, Placement.dropped) + List.filled(3201, Placement.framed)
}

test "a target that could never fit doesn't keep the others out" {
  huge = Target { bounds: Rect(0, 0, 900, 900), importance: 9 }
  expect frame([huge, point(5000, 0)], screen, [], limits, no_insets).placements
    == [:dropped, :framed]
}

test "distant targets get an inset on their own side, and the main view doesn't change" {
  targets = [point(0, 0, 1), point(100, 0, 1), point(-5000, 5000), point(-4954, 5000)]
  framing = frame(targets, screen, [], limits)
  expect framing.placements == [:framed, :framed, :inset(0), :inset(0)]
  expect framing.view == frame(targets[..2], screen, [], limits).view

  // The line from the framed targets goes 5,027 to the left for 5,000 down.
  [inset] = framing.insets else panic("there's one inset")
  expect inset.center == Point { x: -4977, y: 5000 } and inset.scale == 4
  expect inset.screen.middle().distance_to(Point { x: 400 - 217 * 5027.0 / 5000, y: 517 }) < 1e-9
  expect_inset_size(framing, 200, 150)
}

test "an inset is on its own side, with no real limit on zoom" {
  zoom = ZoomLimits { min: 1, max: each(1e18, F64.max_value()) }
  framing = frame([point(0, 0, 1), point(0, 5000)], screen, [], zoom)
  expect framing.insets.map(inset => inset.screen) == [Rect(300, 442, 200, 150)]
}

test "insets go to the most important of the rest, up to the limit" {
  targets = [point(0, 0, 9), point(5000, 0, 1), point(5000, 5000, 3), point(0, 5000, 2)]
  expect frame(targets, screen, [], limits).placements == [:framed, :dropped, :inset(0), :dropped]

  framing = frame(targets, screen, [], limits, Options { insets: InsetOptions { limit: 2 } })
  expect framing.placements == [:framed, :dropped, :inset(0), :inset(1)]
}

test "an inset has the size that's asked for, and keeps off the panels" {
  options = Options { insets: InsetOptions { width: 120, height: 80, padding: 0 } }
  panel = Rect(700, 0, 100, 600)
  framing = frame([point(0, 0, 1), point(5000, 0)], screen, [panel], limits, options)
  expect framing.insets.map(inset => inset.screen) == [Rect(580, 260, 120, 80)]
}

test "an inset that's only given a width takes the largest height that has space" {
  targets = [Target { bounds: Rect(0, 0, 800, 480), importance: 1 }, point(400, 90000)]
  options = Options { insets: InsetOptions { width: 300 } }
  framing = frame(targets, screen, [], ZoomLimits { ..limits, min: 0.25 }, options)
  expect framing.placements == [:framed, :inset(0)]
  expect_view(framing.view, 400, 298, 1)
  expect_inset(framing, Rect(250, 492, 300, 100))
}

test "the viewport needn't start at the origin, and a panel may stick out of it" {
  targets = [point(0, 0, 1), point(130, 0, 1), point(90000, 0)]
  zoom = ZoomLimits { ..limits, min: 0.25 }
  framing = frame(targets, Rect(100, 50, 800, 600), [Rect(0, 0, 380, 700)], zoom)
  expect framing.placements == [:framed, :framed, :inset(0)]
  expect_view(framing.view, 30, 0, 4)
  expect_inset(framing, Rect(692, 275, 200, 150))
}

test "a target that's visible in another clear rectangle isn't framed, and an inset may cover it" {
  targets = [point(0, 0, 1), point(-460, 0)]
  (panels, zoom) = ([Rect(300, 0, 100, 600)], ZoomLimits { min: 1, max: 1 })
  bare = frame(targets, screen, panels, zoom, no_insets)
  expect bare.placements == [:framed, :dropped]
  expect_exact_view(bare.view, -200, 0, 1)
  expect bare.view?.footprint(targets[1]) == Rect(140, 300, 0, 0)

  framing = frame(targets, screen, panels, zoom)
  expect framing.placements == [:framed, :inset(0)] and framing.view == bare.view
  expect_inset(framing, Rect(8, 225, 200, 150))
}

test "the main view pans aside for an inset, at the same scale" {
  region = Target { bounds: Rect(0, 0, 50, 60), importance: 1 }
  expect frame([region], screen, [], limits).view
    == View { screen, center: Point { x: 25, y: 30 }, scale: 10 }

  framing = frame([region, point(5000, 30)], screen, [], limits)
  expect framing.view == View { screen, center: Point { x: 35.8, y: 30 }, scale: 10 }
  expect framing.insets.map(inset => inset.screen) == [Rect(592, 225, 200, 150)]
}

test "the main view moves into a smaller clear rectangle, if only that one can hold an inset too" {
  // The corners leave a cross. Its upright has the larger area, but is too narrow for the inset.
  corners = [
    Rect(0, 0, 200, 160),
    Rect(600, 0, 200, 160),
    Rect(0, 440, 200, 160),
    Rect(600, 440, 200, 160),
  ]
  targets = [Target { bounds: Rect(0, 0, 300, 270), importance: 1 }, point(5000, 135)]
  options = Options { insets: InsetOptions { width: 420, height: 100 } }
  framing = frame(targets, screen, corners, ZoomLimits { min: 1, max: 1 }, options)
  expect framing.view?.footprint(targets[0]) == Rect(32, 165, 300, 270)
  expect framing.insets.map(inset => inset.screen) == [Rect(372, 250, 420, 100)]
}

test "the main view pans to one side if that frees a corner, though not a whole edge" {
  // A cross leaves corners 150 pixels wide, and the inset needs 166 with its padding.
  targets = [
    Target { bounds: Rect(0, 250, 700, 100), importance: 1 },
    Target { bounds: Rect(100, 0, 500, 600), importance: 1 },
    point(5000, 0),
  ]
  options = Options { insets: InsetOptions { width: 150, height: 100 } }
  framing = frame(targets, screen, [], limits, options)
  expect framing.placements == [:framed, :framed, :inset(0)]
  expect framing.insets.map(inset => inset.screen) == [Rect(642, 142, 150, 100)]
}

test "the main view gives its clear rectangle up to an inset, if it fits as well in another" {
  // Only the right of the panel is wide enough for an inset, and not for the region too.
  targets = [Target { bounds: Rect(0, 0, 190, 600), importance: 1 }, point(5000, 300)]
  options = Options { insets: InsetOptions { width: 200, height: 150 } }
  framing = frame(targets, screen, [Rect(200, 0, 300, 600)], limits, options)
  expect framing.placements == [:framed, :inset(0)]
  expect framing.insets.map(inset => inset.screen) == [Rect(592, 225, 200, 150)]
}

fn beside_a_cross(upright_width: F64, limit: Size = 2, label: Marker = Marker {}) -> Framing {
  targets = [
    Target { bounds: Rect(-350, -50, 700, 100), importance: 1 },
    Target { bounds: Rect(-upright_width / 2, -300, upright_width, 600), importance: 1 },
    Target.at(5000, -5000, label),
    point(-5000, 5000),
  ]
  frame(targets, screen, [], limits, Options { insets: InsetOptions { limit } })
}

test "the view is only pushed aside if no size has space otherwise, and then for the largest" {
  // A push would free a corner for an inset of a quarter, but there's space already for a sixth.
  expect beside_a_cross(440).view?.center == Point { x: 0, y: 0 }
  expect beside_a_cross(440).insets.map(inset => inset.screen.height()) == [100.0, 100.0]

  // An eighth would have needed the push too.
  expect beside_a_cross(600).insets.first()?.screen.height() == 100.0
}

test "the view is pushed aside for a larger size if that drops less, and not for a tie" {
  expect beside_a_cross(440, limit: 1).insets.map(inset => inset.screen.height()) == [100.0]

  // Only a quarter holds this label.
  framing = beside_a_cross(440, label: Marker.centered(150, 20))
  expect framing.placements == [:framed, :framed, :inset(0), :inset(1)]
  expect_inset_size(framing, 200, 150)
}

test "an inset shrinks to fit, unless its size was given" {
  targets = [Target { bounds: Rect(0, 0, 68, 60), importance: 1 }, point(5000, 30)]
  expect frame(targets, screen, [], limits).insets.map(inset => inset.screen)
    == [Rect(692, 262.5, 100, 75)]

  options = Options { insets: InsetOptions { width: 200, height: 150 } }
  expect frame(targets, screen, [], limits, options).placements == [:framed, :dropped]
}

// The two regions leave one corner free. With the first inset on its line, that holds one of a
// quarter or a sixth, or two of an eighth.
fn beside_one_corner(options: InsetOptions, more: [Target] = []) -> Framing {
  targets = [
    Target { bounds: Rect(0, 0, 800, 400), importance: 3 },
    Target { bounds: Rect(0, 400, 480, 200), importance: 3 },
    point(90000, 90000, 1),
    point(-90000, 90000),
  ]
  frame(targets + more, screen, [], ZoomLimits { min: 0.5, max: 20 }, Options { insets: options })
}

test "two smaller insets beat one large one" {
  framing = beside_one_corner(InsetOptions { limit: 2 })
  expect framing.placements == [:framed, :framed, :inset(0), :inset(1)]
  expect_exact_view(framing.view, 400, 300, 1)
  expect_inset_size(framing, 100, 75)
}

test "one large inset stays if the limit is one, or its size was given" {
  options = each(InsetOptions { limit: 1 }, InsetOptions { limit: 2, width: 200, height: 150 })
  framing = beside_one_corner(options)
  expect framing.placements == [:framed, :framed, :inset(0), :dropped]
  expect_inset_size(framing, 200, 150)
}

test "one large inset stays if only it can hold a more important target" {
  labeled = Target.at(90000, -90000, Marker.centered(150, 20), importance: 2)
  framing = beside_one_corner(InsetOptions { limit: 2 }, [labeled])
  expect framing.placements == [:framed, :framed, :dropped, :dropped, :inset(0)]
  expect_inset_size(framing, 200, 150)
}

test "a distant target is dropped if an inset would hide a framed one" {
  region = Target { bounds: Rect(0, 0, 80, 60), importance: 1 }
  framing = frame([region, point(5000, 0)], screen, [], limits)
  expect framing.placements == [:framed, :dropped] and framing.insets.is_empty()
}

test "a target that's too large for an inset leaves it to one that fits" {
  region = Target { bounds: Rect(5000, 0, 300, 300), importance: 1 }
  expect frame([point(0, 0, 2), region, point(-5000, 0)], screen, [], limits).placements
    == [:framed, :dropped, :inset(0)]
}

// An inset's edges round when it slides to a fractional position, which can make it narrower.
fn beside_a_tight_label(x: F64, padding: F64, width: F64 = 100) -> List<Placement> {
  options = Options { insets: InsetOptions { width, height: 80, padding } }
  label = Marker.centered(width - 2 * padding, 10)
  targets = [point(0, 0, 2), Target.at(x, 5000, label, 1), point(x, -5000)]
  frame(targets, screen, [], limits, options).placements
}

test "a label that just fits inside an inset's padding gets it, wherever the inset lies" {
  (padding, width) = each((8.0, 100.0), (8.0, 100.5), (0.0, 100.0))
  for step in -300..300 {
    expect beside_a_tight_label(F64(step) / 30, padding, width) == [:framed, :inset(0), :dropped]
  }
}

test "a label that rounding keeps out of an inset leaves it to the next target" {
  width = each(100.0, 100.1, 100.3)
  for step in -300..300 {
    expect beside_a_tight_label(F64(step) / 30, 0, width).has(:inset(0))
  }
}

test "there's no view if nothing can be framed" {
  expect frame([], screen, [], limits) == Framing { view: none, insets: [], placements: [] }

  nothing = Framing { view: none, insets: [], placements: [:dropped] }
  expect frame([point(0, 0)], screen, [screen], limits) == nothing
  expect frame([point(0, 0)], Rect(0, 0, 0, 0), [], limits) == nothing
  expect frame([point(0, 0)], screen, [], limits, Options { padding: 301 }) == nothing
}

test "a world that just fits at the least scale is framed, with or without padding" {
  padding = each(0.0, 0.01)
  for width in 1000..5000 {
    world = Target { bounds: Rect(0, 0, F64(width), 100) }
    zoom = ZoomLimits { min: (800 - 2 * padding) / F64(width), max: 10 }
    expect frame([world], screen, [], zoom, Options { padding }).placements == [:framed]
  }
}

// The proofs stop at a viewport that reaches a million pixels.
test "an exact fit is framed up to a hundred million pixels out, in the world and on the screen" {
  viewport = each(screen, Rect(-1e8, 0, 800, 600), Rect(0, 0, 1e8, 1e8))
  for width in 1000..1500 {
    least = viewport.width() / F64(width)
    world = Target { bounds: Rect((-1e8 / least).ceil(), 0, F64(width), 100) }
    expect frame([world], viewport, [], ZoomLimits { min: least, max: 1e30 }).placements
      == [:framed]
  }
}

const just_fits = ZoomLimits { min: 800.0 / 1060, max: 8 }

test "a picture that just fits at the least scale is framed" {
  framing = frame([Target { bounds: Rect(0, 0, 1060, 100) }], screen, [], just_fits)
  expect framing.placements == [:framed]
  expect_exact_view(framing.view, 530, 50, just_fits.min)
}

test "two points that just fit at the least scale are framed, with no inset" {
  framing = frame([point(0, 0), point(1060, 0)], screen, [], just_fits)
  expect framing.placements == [:framed, :framed] and framing.insets.is_empty()
  expect_exact_view(framing.view, 530, 0, just_fits.min)
}

test "a picture that just fits beside a sidebar at the least scale is framed" {
  picture = Target { bounds: Rect(-473, 123, 92, 208) }
  zoom = ZoomLimits { min: 3, max: 12 }
  framing = frame([picture], Rect(0, 0, 476, 624), [Rect(0, 0, 200, 624)], zoom)
  expect framing.placements == [:framed]
  expect_exact_view(framing.view, -460 - 1.0 / 3, 227, 3)
}

test "a picture that just fits still pans aside for an inset" {
  // It's 453 pixels high, which leaves space for an inset on one side, but not on both.
  picture = Target { bounds: Rect(0, 0, 1060, 600), importance: 1 }
  framing = frame([picture, point(530, 9000)], screen, [], just_fits)
  expect framing.view?.scale == just_fits.min
  expect framing.insets.map(inset => inset.screen.top) == [492.0]
}

test "an exact fit in a smaller clear rectangle beats one that's over in a larger" {
  // The picture fills the width beside the panel, but for rounding, and the height below it.
  picture = Target { bounds: Rect(-473, 123, 92, 100) }
  zoom = ZoomLimits { min: 3, max: 12 }
  framing = frame([picture], Rect(0, 0, 476, 624), [Rect(0, 0, 200, 324)], zoom)
  expect framing.view?.footprint(picture) == Rect(100, 324, 276, 300)
}

test "an inset gets no allowance for rounding" {
  options = Options { insets: InsetOptions { width: 100, height: 80, padding: 0 } }
  region = Target { bounds: Rect(5000, 0, 100 + 1e-10, 10) }
  expect frame([point(0, 0, 1), region], screen, [], limits, options).placements
    == [:framed, :dropped]
}

test "a thousandth of a pixel too much doesn't fit, and doesn't come out of the padding" {
  padding = each(0.0, 10.0)
  picture = Target { bounds: Rect(0, 0, 800.001 - 2 * padding, 100) }
  expect frame([picture], screen, [], ZoomLimits { min: 1, max: 8 }, Options { padding })
    == Framing { view: none, insets: [], placements: [:dropped] }
}

test "a negative size, or a number that isn't finite, is refused" {
  bad = each(-1.0, F64.nan(), F64.infinity())
  box = each(Rect(0, 0, bad, 1), Rect(0, 0, 1, bad))
  marker =
    each(Marker { left: bad }, Marker { top: bad }, Marker { right: bad }, Marker { bottom: bad })
  expect frame([point(0, 0), Target { bounds: box }], screen, [], limits) fails :target(1)
  expect frame([Target.at(0, 0, marker)], screen, [], limits) fails :target(0)
  expect frame([], box, [], limits) fails :viewport
  expect frame([], screen, [screen, box], limits) fails :panel(1)
  expect frame([], screen, [], limits, Options { padding: bad }) fails :padding
}

test "a bad size or padding for insets is refused" {
  bad = each(-1.0, F64.nan(), F64.infinity())
  bad_insets =
    each(InsetOptions { width: bad }, InsetOptions { height: bad }, InsetOptions { padding: bad })
  expect frame([], screen, [], limits, Options { insets: bad_insets }) fails :insets
}

test "a gain that's under 2, or isn't finite, is refused" {
  insets = InsetOptions { gain: each(1.5, 1.999, -4.0, F64.infinity(), F64.nan()) }
  expect frame([point(0, 0)], screen, [], limits, Options { insets }) fails :insets
  expect "{InvalidInput.insets}".contains("a gain under 2")
}

test "a least scale of 0 sets no limit, but the scale is never 0 itself" {
  unlimited = ZoomLimits { min: 0, max: 20 }
  expect frame([point(0, 0), point(8e12, 0)], screen, [], unlimited).view?.scale == 1e-10

  wide = Marker.centered(800, 10)
  targets = [Target.at(0, 0, wide), Target.at(1, 0, wide)]
  expect frame(targets, screen, [], unlimited).placements.count(placement => placement is :framed)
    == 1
}

test "zoom limits have to be finite and in order, and allow some scale" {
  (least, most) = each((-1.0, 1.0), (0.0, 0.0), (2.0, 1.0), (F64.nan(), 1.0), (1.0, F64.infinity()))
  expect frame([], screen, [], ZoomLimits { min: least, max: most }) fails :zoom
}

test "a level has to be finite, and above 0" {
  zoom = ZoomLimits { min: 0.001, max: 20, level: each(0.0, -1.0, F64.infinity(), F64.nan()) }
  expect frame([point(0, 0)], screen, [], zoom) fails :zoom
  expect "{InvalidInput.zoom}".contains("the zoom limits")
    and "{InvalidInput.zoom}".contains("level")
}

test "a refusal says which input is at fault" {
  expect "{InvalidInput.panel(2)}" == "panel 2 has a negative size, or a number that isn't finite"
}
