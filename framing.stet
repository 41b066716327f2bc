// Chooses the pan and zoom that show a set of targets in the uncovered part of a viewport, allowing
// for markers that don't scale.

pub module

import ./solver/geometry { is_at_least }
import ./solver/insets
import ./solver/scene
import ./solver/shots
import ./solver/stage { Stage }

pub type Point = geometry.Point
pub type Rect = geometry.Rect
pub type Marker = scene.Marker
pub type Target = scene.Target
pub type View = scene.View
pub type ZoomLimits = stage.ZoomLimits
pub type InsetOptions = insets.InsetOptions

pub data Options {
  // The pixels to leave between the markers and any panel or edge.
  padding: F64 = 0,
  insets: InsetOptions = InsetOptions {},
}

// The number in :inset is an index into the Framing's insets.
pub type Placement = framed | inset(Int) | dropped

pub data Framing {
  // This is none if no target could be framed.
  view: View?,
  // Each is drawn over the main view, in its own rectangle of the screen.
  insets: List<View>,
  // There's one for each target, in the same order.
  placements: List<Placement>,
}

// A case that holds a number gives the index of the first item at fault.
pub type InvalidInput = target(Int) | viewport | panel(Int) | zoom | padding | insets

InvalidInput is Shown {
  fn text(self) -> Text {
    match self {
      :target(index) => "target {index} has a negative size, or a number that isn't finite"
      :viewport => "the viewport has a negative size, or a number that isn't finite"
      :panel(index) => "panel {index} has a negative size, or a number that isn't finite"
      :zoom => "the zoom limits have to be finite, with 0 < min <= max"
      :padding => "the padding is negative, or isn't finite"
      :insets => "the insets' size or padding is negative, or isn't finite"
    }
  }
}

// Returns the closest view that shows the targets in one clear rectangle of the viewport. If they
// don't all fit within the zoom limits, the most important ones that do are framed, and the rest
// are shown in insets or dropped. The viewport and the panels are in screen pixels.
pub fn frame(
  targets: [Target],
  viewport: Rect,
  panels: [Rect],
  zoom: ZoomLimits,
  options: Options = Options {},
) -> Framing fails InvalidInput {
  if first_fault(targets, viewport, panels, zoom, options) is some(fault) { fail fault }

  var placements = List.filled(targets.size, Placement.dropped)
  main_stage = Stage(viewport, panels, zoom, options.padding)
  everything = List.filled_by(targets.size, index => index)
  shot = shots.compose(main_stage, targets, everything)
    else return Framing { view: none, insets: [], placements }

  layout = insets.arrange(main_stage, targets, shot, options.insets)
  for index in layout.main.members { placements[index] = :framed }
  for number, inset in layout.insets {
    for index in inset.members { placements[index] = :inset(number) }
  }

  Framing { view: layout.main.view, insets: layout.insets.map(inset => inset.view), placements }
}

fn first_fault(
  targets: [Target],
  viewport: Rect,
  panels: [Rect],
  zoom: ZoomLimits,
  options: Options,
) -> InvalidInput? {
  if targets.find_where(target => not target.is_valid()) is some(index) { return :target(index) }
  if not viewport.is_valid() { return :viewport }
  if panels.find_where(panel => not panel.is_valid()) is some(index) { return :panel(index) }
  if not zoom.is_valid() { return :zoom }
  if not is_at_least(options.padding, 0) { return :padding }
  if not options.insets.is_valid() { return :insets }
  none
}
