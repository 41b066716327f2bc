// The claims about rivals would say nothing if no view were fair enough to be one. This draws a
// plain consequence from them, and so fails if their terms are ever made too strict.

import ./framing { Marker, Options, Rect, Target, View, ZoomLimits, frame }
import ./solver/rivals { Rival }

const screen = Rect(0, 0, 800, 600)
const zoom = ZoomLimits { min: 1, max: 20 }

// A lone pin is framed at the greatest scale, anywhere on a map of the world in meters.
pub proof fn a_lone_pin_is_framed(x: F64, y: F64) {
  require x.abs() <= 1e8, y.abs() <= 1e8

  spec pin = Target.at(x, y, Marker.pin(20, 30))
  spec plan = frame([pin], screen, [], zoom, Options {})
  claim plan.placements[0] is :framed and plan.view is some(view) and view.scale == 20

  spec centered = View { screen, center: framing.Point { x, y }, scale: 20 }
  spec rival = Rival { view: centered, box: screen, padding: 0 }
  prove rival.is_fair(screen, zoom, 0) and rival.shows(pin)
}

// A picture is framed at the scale at which it just fits, whatever its width.
pub proof fn a_picture_that_just_fits_is_framed(width: F64) {
  require 1 <= width <= 1e8

  spec picture = Target { bounds: Rect { left: 0, top: 0, right: width, bottom: width / 2 } }
  spec limits = ZoomLimits { min: 800 / width, max: 1000 }
  claim frame([picture], screen, [], limits, Options {}).placements[0] is :framed

  spec center = framing.Point { x: width / 2, y: width / 4 }
  spec centered = View { screen, center, scale: limits.min }
  spec rival = Rival { view: centered, box: screen, padding: 0, is_tight: true }
  prove rival.is_fair(screen, limits, 0) and rival.shows(picture)
}
