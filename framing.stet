// Chooses the pan and zoom that show a set of targets in the uncovered part of a viewport, allowing
// for markers that don't scale.

pub module

import ./solver/answers
import ./solver/geometry { is_at_least }
import ./solver/insets
import ./solver/rivals { Rival }
import ./solver/rooms { is_clear }
import ./solver/scene
import ./solver/shots { Shot, are_indexes }
import ./solver/stage { Stage, squeezing_takes_little }

pub type Point = geometry.Point
pub type Rect = geometry.Rect
pub type Marker = scene.Marker
pub type Target = scene.Target
pub type View = scene.View
pub type ZoomLimits = stage.ZoomLimits
pub type InsetOptions = insets.InsetOptions

pub data Options {
  // The pixels to leave between the markers and any panel or edge.
  padding: F64 = 0,
  insets: InsetOptions = InsetOptions {},
}

// The number in :inset is an index into the Framing's insets.
pub type Placement = framed | inset(Int) | dropped

pub data Framing {
  // This is none if no target could be framed.
  view: View?,
  // Each is drawn over the main view, in its own rectangle of the screen.
  insets: List<View>,
  // There's one for each target, in the same order.
  placements: List<Placement>,
}

// A case that holds a number gives the index of the first item at fault.
pub type InvalidInput = target(Int) | viewport | panel(Int) | zoom | padding | insets

InvalidInput is Shown {
  fn text(self) -> Text {
    match self {
      :target(index) => "target {index} has a negative size, or a number that isn't finite"
      :viewport => "the viewport has a negative size, or a number that isn't finite"
      :panel(index) => "panel {index} has a negative size, or a number that isn't finite"
      :zoom => "the zoom limits have to be finite, with 0 <= min <= max and 0 < max"
      :padding => "the padding is negative, or isn't finite"
      :insets =>
        "the insets have a negative size or padding, a gain under 2, or a number that isn't finite"
    }
  }
}

// Returns the closest view that shows the targets in one clear rectangle of the viewport. If they
// don't all fit within the zoom limits, the most important ones that do are framed, and the rest
// are shown in insets or dropped. The options may let insets change the main view's scale. The
// viewport and the panels are in screen pixels.
pub fn frame(
  targets: [Target],
  viewport: Rect,
  panels: [Rect],
  zoom: ZoomLimits,
  options: Options = Options {},
) -> Framing fails InvalidInput {
  claim terminates
  claim never panics
  claim fails
    == not ((every target in targets { target.is_valid() })
      and (every panel in panels { panel.is_valid() })
      and viewport.is_valid()
      and zoom.is_valid()
      and is_at_least(options.padding, 0)
      and options.insets.is_valid())

  // Each target is listed once, and there's a view exactly when one is framed.
  claim if succeeds {
    result.placements.size == targets.size
      and (result.view is not none) == result.placements.has(:framed)
  }

  claim if succeeds and result.view is some(view) {
    identical(view.screen, viewport) and zoom.allows(view.scale)
  }

  // A framed target and its marker aren't under an inset. Above the least scale, they're exactly in
  // the viewport and clear of the panels.
  claim if succeeds and result.view is some(view) {
    every index, target in targets {
      if result.placements[index] is :framed {
        (view.scale == zoom.min or is_clear(view.footprint(target), viewport, panels))
          and every inset in result.insets { inset.screen.is_apart_from(view.footprint(target)) }
      }
    }
  }

  // The framed targets share one clear rectangle, and rounding takes little of their padding. At
  // the least scale, they may reach a millionth of a pixel beyond it.
  claim if succeeds and result.view is some(view) {
    any box: Rect {
      box.has_area() and is_clear(box, viewport, panels) and every index, target in targets {
        if result.placements[index] is :framed {
          box.shrunk(least_margin(view, zoom, options.padding)).contains(view.footprint(target))
        }
      }
    }
  }

  // No view shows the framed targets at a larger scale, in any one clear rectangle, unless this one
  // has made room for an inset.
  claim if succeeds
      and result.view is some(view)
      and (not options.insets.may_zoom() or result.insets.is_empty()) {
    every rival: Rival {
      if rival.is_fair(viewport, zoom, options.padding)
          and is_clear(rival.box, viewport, panels)
          and (every index, target in targets {
            if result.placements[index] is :framed { rival.shows(target) }
          }) {
        rival.view.scale <= view.scale
      }
    }
  }

  // A target is only left out if no view shows it along with the framed ones that are at least as
  // important. So something is framed whenever anything can be. At the least scale, that includes a
  // view that has nothing to spare, or is over by a rounding error.
  claim if succeeds and options.insets.gain is none {
    every rival: Rival {
      if rival.is_fair(viewport, zoom, options.padding) and is_clear(rival.box, viewport, panels) {
        every index, target in targets {
          if result.placements[index] is not :framed and rival.shows(target) {
            any number, other in targets {
              result.placements[number] is :framed
                and other.importance >= target.importance
                and not rival.shows(other)
            }
          }
        }
      }
    }
  }

  // A target in an inset is all inside it, with its marker.
  claim if succeeds {
    every index, target in targets {
      if result.placements[index] is :inset(number) {
        result.insets.get(number) is some(inset) and inset.screen.contains(inset.footprint(target))
      }
    }
  }

  // An inset keeps to the zoom limits, and nothing hides it.
  claim if succeeds {
    result.insets.size <= options.insets.limit and every number, inset in result.insets {
      zoom.allows(inset.scale)
        and is_clear(inset.screen, viewport, panels)
        and every other in 0..number { inset.screen.is_apart_from(result.insets[other].screen) }
    }
  }

  if first_fault(targets, viewport, panels, zoom, options) is some(fault) { fail fault }

  main_stage = Stage(viewport, panels, zoom, options.padding, may_squeeze: true)
  everything = List.filled_by(targets.size, index => index)
  shot = shots.compose(main_stage, targets, everything)
    else return Framing { view: none, insets: [], placements: List.filled(targets.size, :dropped) }

  layout = answers.best(main_stage, targets, shot, options.insets)
  placements = placements_in(layout, targets.size)
  proof framed_share_a_room(main_stage, layout.main, targets, placements, panels)
  prove every inset in layout.insets { is_clear(inset.view.screen, viewport, panels) }
  prove every rival: Rival {
    if rival.is_fair(viewport, zoom, options.padding) and is_clear(rival.box, viewport, panels) {
      main_stage.admits(rival)
    }
  }

  Framing { view: layout.main.view, insets: layout.insets.map(inset => inset.view), placements }
}

fn placements_in(layout: insets.Layout, count: Size) -> List<Placement> {
  proved require are_indexes(layout.main.members, count)
  proved require every inset in layout.insets { are_indexes(inset.members, count) }
  claim result.size == count
  claim every index, placement in result {
    (placement is :framed) == layout.main.members.has(index)
      and is_listed_rightly(index, placement, layout)
  }

  var placements = List.filled(count, Placement.dropped)
  for number, inset in layout.insets {
    for member in inset.members { placements[member] = :inset(number) }
  }

  for done, member in layout.main.members {
    invariant every index, placement in placements {
      (placement is :framed) == layout.main.members[..done].has(index)
        and is_listed_rightly(index, placement, layout)
    }

    placements[member] = :framed
  }

  placements
}

// Returns the pixels that a framed target is sure to keep from the edges of its clear rectangle.
spec fn least_margin(view: View, zoom: ZoomLimits, padding: F64) -> F64 {
  max(if view.scale == zoom.min { -1e-6 } else { 0 }, padding - 0.01)
}

proof fn framed_share_a_room(
  stage: Stage,
  main: Shot,
  targets: [Target],
  placements: [Placement],
  panels: [Rect],
) {
  require main.is_sound(stage, targets),
    placements.size == targets.size,
    is_at_least(stage.padding, 0)
  require every target in targets { target.is_valid() }
  require every room in stage.rooms { is_clear(room, stage.screen, panels) }
  require every index, placement in placements { (placement is :framed) == main.members.has(index) }

  claim every index, target in targets {
    if placements[index] is :framed and main.view.scale != stage.zoom.min {
      is_clear(main.view.footprint(target), stage.screen, panels)
    }
  }

  claim any box: Rect {
    box.has_area() and is_clear(box, stage.screen, panels) and every index, target in targets {
      if placements[index] is :framed {
        box.shrunk(least_margin(main.view, stage.zoom, stage.padding))
          .contains(main.view.footprint(target))
      }
    }
  }

  if stage.rooms.first_where(room => stage.squeezes_in(room, main.view, main.group)) is some(room) {
    squeezing_takes_little(stage, room, main.view, main.group)
    prove every index, target in targets {
      if placements[index] is :framed {
        room.shrunk(least_margin(main.view, stage.zoom, stage.padding))
          .contains(main.view.footprint(target))
      }
    }
  } else if stage.rooms.first_where(room => stage.keeps_in(room, main.view, main.group))
      is some(room) {
    prove least_margin(main.view, stage.zoom, stage.padding) <= max(0, stage.padding - 0.01)
    prove every index, target in targets {
      if placements[index] is :framed {
        room.shrunk(least_margin(main.view, stage.zoom, stage.padding))
          .contains(main.view.footprint(target))
      }
    }
  }
}

spec fn is_listed_rightly(index: Int, placement: Placement, layout: insets.Layout) -> Bool {
  :inset(number) = placement else return true
  0 <= number < layout.insets.size and layout.insets[number].members.has(index)
}

fn first_fault(
  targets: [Target],
  viewport: Rect,
  panels: [Rect],
  zoom: ZoomLimits,
  options: Options,
) -> InvalidInput? {
  if targets.find_where(target => not target.is_valid()) is some(index) { return :target(index) }
  if not viewport.is_valid() { return :viewport }
  if panels.find_where(panel => not panel.is_valid()) is some(index) { return :panel(index) }
  if not zoom.is_valid() { return :zoom }
  if not is_at_least(options.padding, 0) { return :padding }
  if not options.insets.is_valid() { return :insets }
  none
}
