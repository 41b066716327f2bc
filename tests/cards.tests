// Examples of markers that exactly fill a clear rectangle.

import framing { Framing, InsetOptions, Marker, Options, Rect, Target, ZoomLimits, frame }
import ./examples { expect_view, screen, web_map }

const sidebar = Rect(0, 0, 280, 600)
const limits = ZoomLimits { min: 0.001, max: 18 }

fn card(x: F64, y: F64, width: F64 = 520) -> Target {
  Target.at(x, y, Marker.pin(width, 30), importance: 1)
}

fn beside_the_sidebar(targets: [Target], zoom: ZoomLimits = limits) -> Framing {
  frame(targets, screen, [sidebar], zoom)
}

test "a card that fills the map beside a sidebar is framed at the greatest scale" {
  framing = beside_the_sidebar([card(100, 0)], ZoomLimits { ..limits, min: each(0.001, 0.0) })
  expect_view(framing.view, 100 - 140.0 / 18, -15.0 / 18, 18)
}

test "two cards that fill the width are as close as their height allows" {
  expect_view(
    beside_the_sidebar([card(300, 0), card(300, 60)]).view,
    300 - 140 / 9.5,
    30 - 15 / 9.5,
    9.5,
  )
}

test "a card isn't dropped for a lesser point" {
  framing = beside_the_sidebar([card(100, 0), Target.at(100, 10)], ZoomLimits { ..limits, min: 0 })
  expect framing.placements == [:framed, :framed] and framing.view?.scale == 18.0
}

test "a card that's a thousandth of a pixel too wide is dropped" {
  expect beside_the_sidebar([card(100, 0, 520.001)]).placements == [:dropped]
}

test "a label that fills a phone gets a web map's greatest scale, with the level or without" {
  label = Target.at(260_265, -6_251_310, Marker { top: 30, right: 390 })
  zoom = each(web_map, ZoomLimits { ..web_map, level: none })
  expect frame([label], Rect(0, 0, 390, 844), [], zoom).view?.scale == web_map.max
}

test "with no real limit on zoom, a card is at least a hundred million pixels out" {
  zoom = ZoomLimits { ..limits, max: each(1e12, F64.max_value()) }
  for x in 100..200 {
    expect beside_the_sidebar([card(F64(x), 0)], zoom).view is some(view)
      and view.scale >= 1e8 / F64(x)
  }
}

test "a card still pans aside for an inset" {
  tall = Target { ..card(100, 0), marker: Marker.pin(520, 400) }
  framing = beside_the_sidebar([tall, Target.at(100, 9e6)])
  expect_view(framing.view, 100 - 140.0 / 18, -117.0 / 18, 18)
  expect framing.insets.map(inset => inset.screen.top) == [442.0]
}

test "a card that fills what a strip leaves keeps its scale, and the inset has its space" {
  options = Options { insets: InsetOptions { width: 100, height: 75, make_room: true } }
  for x in 0..100 {
    full = Target.at(F64(x), 0, Marker.centered(684, 600), importance: 1)
    framing = frame([full, Target.at(9e6, 0)], screen, [], limits, options)

    // If a pan to the other side happens to be exact, it wins, since it takes no strip.
    side = (framing.insets[0].screen.left - 400).sign()
    expect_view(framing.view, F64(x) + side * 58 / 18, 0, 18)
    expect (framing.insets[0].screen.left - (350 + side * 342)).abs() < 1e-9
  }
}

test "a card that needs no allowance in a smaller clear rectangle goes there" {
  // It fills the width beside the panel, and has space to spare below it.
  framing = frame([card(100, 0)], screen, [Rect(0, 0, 280, 500)], limits)
  expect_view(framing.view, 100, -265.0 / 18, 18)
}
