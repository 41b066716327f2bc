// Plain consequences of frame's claims. Those about rivals would say nothing if no view were fair
// enough to be one, so the first three here fail if their terms are ever made too strict.

import ./framing {
  InsetOptions, Marker, Options, Rect, Target, View, ZoomLimits, frame, importances_dropped,
}
import ./solver/levels
import ./solver/rivals { Rival }

const screen = Rect(0, 0, 800, 600)
const zoom = ZoomLimits { min: 1, max: 20 }

// A lone pin is framed at the greatest scale, anywhere on a map of the world in meters.
pub proof fn a_lone_pin_is_framed(x: F64, y: F64) {
  require x.abs() <= 1e8, y.abs() <= 1e8

  spec pin = Target.at(x, y, Marker.pin(20, 30))
  spec plan = frame([pin], screen, [], zoom, Options {})
  claim plan.placements[0] is :framed and plan.view is some(view) and view.scale == 20

  spec centered = View { screen, center: framing.Point { x, y }, scale: 20 }
  spec rival = Rival { view: centered, box: screen, padding: 0 }
  prove rival.is_fair(screen, zoom, 0) and rival.shows(pin)
}

// A picture is framed at the scale at which it just fits, whatever its width.
pub proof fn a_picture_that_just_fits_is_framed(width: F64) {
  require 1 <= width <= 1e8

  spec picture = Target { bounds: Rect { left: 0, top: 0, right: width, bottom: width / 2 } }
  spec limits = ZoomLimits { min: 800 / width, max: 1000 }
  claim frame([picture], screen, [], limits, Options {}).placements[0] is :framed

  spec center = framing.Point { x: width / 2, y: width / 4 }
  spec centered = View { screen, center, scale: limits.min }
  spec rival = Rival { view: centered, box: screen, padding: 0, is_tight: true }
  prove rival.is_fair(screen, limits, 0) and rival.shows(picture)
}

// The bounds that are on screen at a level are framed at that level, wherever they are.
pub proof fn saved_bounds_keep_their_level(x: F64, y: F64, level: F64) {
  require x.abs() <= 2e7, y.abs() <= 2e7, 0.001 <= level <= 1

  spec scale = 2 * level
  spec bounds = Rect {
    left: x - 400 / scale,
    top: y - 300 / scale,
    right: x + 400 / scale,
    bottom: y + 300 / scale,
  }

  spec limits = ZoomLimits { min: level, max: scale, level }
  spec plan = frame([Target { bounds }], screen, [], limits, Options {})
  claim plan.view is some(view) and view.scale == scale

  spec center = framing.Point { x, y }
  spec lower = Rival { view: View { screen, center, scale: level }, box: screen, padding: 0 }
  prove lower.is_fair(screen, limits, 0) and lower.shows(Target { bounds })

  spec rival = Rival {
    view: View { screen, center, scale },
    box: screen,
    padding: 0,
    is_tight: true,
  }

  prove rival.is_fair(screen, ZoomLimits { min: scale, max: scale }, 0)
  prove rival.shows(Target { bounds })
  spec undoubled = levels.Doublings { times: 0 }
  prove limits.is_level(level)
}

// Making room and a gain are held to the usual answer, which is that of the same call without them.
pub proof fn zooming_for_insets_does_no_harm(
  targets: [Target],
  viewport: Rect,
  panels: [Rect],
  limits: ZoomLimits,
  options: Options,
) {
  spec insets = InsetOptions { ..options.insets, make_room: false, gain: none }
  spec without = Options { ..options, insets }

  // A target that's usually framed is never dropped, and only goes in an inset for the whole gain.
  claim if frame(targets, viewport, panels, limits, options) returns plan
      and frame(targets, viewport, panels, limits, without) returns usual {
    every index in 0..targets.size {
      if usual.placements[index] is :framed and plan.placements[index] is not :framed {
        plan.placements[index] is :inset(_)
          and options.insets.gain is some(gain)
          and plan.view is some(view)
          and usual.view is some(other)
          and view.scale >= gain * other.scale
      }
    }
  }

  // They never drop more by importance, and only zoom out if they drop less.
  claim if frame(targets, viewport, panels, limits, options) returns plan
      and frame(targets, viewport, panels, limits, without) returns usual {
    loss = importances_dropped(targets, plan.placements)
    usual_loss = importances_dropped(targets, usual.placements)
    loss < usual_loss
      or (loss == usual_loss and (plan.view?.scale else 0) >= (usual.view?.scale else 0))
  }

  // The framed targets and the strays are together just those that are usually framed. So what
  // frame claims about the targets that it leaves out holds with a gain too, if strays count.
  claim if frame(targets, viewport, panels, limits, options) returns plan
      and frame(targets, viewport, panels, limits, without) returns usual {
    every index in 0..targets.size {
      if plan.placements[index] is :framed { usual.placements[index] is :framed }
    }
  }
}

// A level is held to the same call without one.
pub proof fn a_level_does_no_harm(
  targets: [Target],
  viewport: Rect,
  panels: [Rect],
  limits: ZoomLimits,
  options: Options,
) {
  spec without = ZoomLimits { ..limits, level: none }

  // It never drops a target that's framed without it.
  claim if frame(targets, viewport, panels, limits, options) returns plan
      and frame(targets, viewport, panels, without, options) returns exact {
    every index in 0..targets.size {
      if exact.placements[index] is :framed { plan.placements[index] is not :dropped }
    }
  }

  // With no gain, it frames just the same targets.
  claim if options.insets.gain is none
      and frame(targets, viewport, panels, limits, options) returns plan
      and frame(targets, viewport, panels, without, options) returns exact {
    every index in 0..targets.size {
      (plan.placements[index] is :framed) == (exact.placements[index] is :framed)
    }
  }

  // Unless it may make room, the main view keeps its scale, or is at the level just below that, or
  // at one above, where frame's claims say that its targets still fit.
  claim if not options.insets.may_zoom()
      and frame(targets, viewport, panels, limits, options) returns plan
      and frame(targets, viewport, panels, without, options) returns exact
      and plan.view is some(view)
      and exact.view is some(other) {
    view.scale == other.scale
      or (limits.is_level(view.scale)
        and (view.scale > other.scale or other.scale < 2 * view.scale))
  }
}
