// The scenes and the checks that the worked examples share.

import framing { Framing, InsetOptions, Options, Point, Rect, Target, View, ZoomLimits, frame }

pub const screen = Rect(0, 0, 800, 600)
pub const wide_limits = ZoomLimits { min: 0.001, max: 20 }

// A web map in meters, from level 0 to level 19.
pub const equator = 256 / 40075016.686
pub const web_map = ZoomLimits { min: equator, max: equator * 524_288, level: equator }

pub const no_insets = Options { insets: InsetOptions { limit: 0 } }
pub const making_room = Options { insets: InsetOptions { make_room: true } }

// At a scale of 1, this leaves no space for an inset.
pub const screenful = Target { bounds: screen, importance: 1 }

pub const town: List<Target> = [
  Target.at(0, 0),
  Target.at(100, 0),
  Target.at(0, 50),
  Target.at(100, 50),
]

pub fn with_gain(
  targets: [Target],
  gain: F64? = 4,
  zoom: ZoomLimits = wide_limits,
  limit: Size = 1,
) -> Framing {
  frame(targets, screen, [], zoom, Options { insets: InsetOptions { limit, gain } })
}

// The scale and the center may both be off by a rounding error.
pub fn expect_view(view: View?, x: F64, y: F64, scale: F64) {
  expect view is some(found)
    and (found.scale / scale - 1).abs() < 1e-12
    and found.center.distance_to(Point { x, y }) < 1e-9
}

// Only the center may be off by a rounding error.
pub fn expect_exact_view(view: View?, x: F64, y: F64, scale: F64) {
  expect view?.scale == scale
  expect_view(view, x, y, scale)
}

pub fn expect_inset(framing: Framing, box: Rect) {
  expect framing.insets.size == 1
  actual = framing.insets[0].screen
  expect actual.shrunk(-1e-9).contains(box) and box.shrunk(-1e-9).contains(actual)
}

pub fn expect_inset_size(framing: Framing, width: F64, height: F64) {
  for inset in framing.insets {
    expect (inset.screen.width() - width).abs() < 1e-9
    expect (inset.screen.height() - height).abs() < 1e-9
  }
}
