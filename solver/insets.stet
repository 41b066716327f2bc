// Proposes insets for the targets that the main view leaves out.

import ./geometry { Point, Rect, is_at_least }
import ./scene { Target }
import ./shots { Shot }
import ./spots
import ./stage { Stage, ZoomLimits }

pub data InsetOptions {
  // The most insets to propose. With 0, every target that isn't framed is dropped.
  limit: Size = 1,
  // An inset's size in pixels. By default, each is a quarter of the viewport's, or a sixth or an
  // eighth if that's all there's space for.
  width: F64? = none,
  height: F64? = none,
  // The pixels to leave on both sides of an inset's border.
  padding: F64 = 8,
}

pub fn InsetOptions.is_valid(self) -> Bool {
  is_at_least(@padding, 0) and is_at_least(@width else 0, 0) and is_at_least(@height else 0, 0)
}

// The main shot, and the insets that are drawn over it, with the most important first.
pub data Layout { main: Shot, insets: List<Shot> }

// An inset's size and padding, in pixels.
data Format { width: F64, height: F64, padding: F64 }

fn Format.outer_width(self) -> F64 { @width + 2 * @padding }
fn Format.outer_height(self) -> F64 { @height + 2 * @padding }

// Adds insets for the targets that aren't in the main shot. That may be panned to make way, but it
// keeps its targets and its scale.
pub fn arrange(stage: Stage, targets: [Target], main: Shot, options: InsetOptions) -> Layout {
  waiting = without(List.filled_by(targets.size, index => index), main.members)
  for format in formats(stage.screen, options) {
    layout = arrange_in_format(stage, targets, main, waiting, format, options.limit) else continue
    return layout
  }

  Layout { main, insets: [] }
}

// Returns the formats to try, from the largest down.
fn formats(viewport: Rect, options: InsetOptions) -> List<Format> {
  var all = [4.0, 6.0, 8.0].map(parts => Format {
    width: options.width else (viewport.width() / parts),
    height: options.height else (viewport.height() / parts),
    padding: options.padding,
  })

  all.dedup()
  all
}

// Returns none if there wouldn't be any insets.
fn arrange_in_format(
  stage: Stage,
  targets: [Target],
  main: Shot,
  waiting: [Int],
  format: Format,
  limit: Size,
) -> Layout? {
  if limit == 0 { return none }
  first = try trial_shot(stage, targets, waiting, format)
  layout = fill(stage, targets, main, waiting, format, limit)
  if not layout.insets.is_empty() { return layout }

  panned = try pan_aside(stage, main, format, main.view.to_screen(first.view.center))
  retry = fill(stage, targets, panned, waiting, format, limit)
  if retry.insets.is_empty() { none } else { retry }
}

// Returns the main shot moved so as to free a lane, which is as near to the wish as it can be.
fn pan_aside(stage: Stage, main: Shot, format: Format, wish: Point) -> Shot? {
  same_scale = ZoomLimits { min: main.view.scale, max: main.view.scale }
  lanes = spots.lanes(stage.rooms, format.outer_width(), format.outer_height())
  for lane in lanes.sorted_by(lane => lane.strip.middle().distance_to(wish)) {
    if stage.view_in(lane.rest, main.group, same_scale) is some(view) {
      return Shot { ..main, view }
    }
  }

  none
}

// Adds insets in the space that the main shot leaves free.
fn fill(
  stage: Stage,
  targets: [Target],
  main: Shot,
  take waiting: List<Int>,
  format: Format,
  limit: Size,
) -> Layout {
  var insets = List<Shot>()
  var obstacles = main.members.map(index => main.view.footprint(targets[index]))
  while insets.size < limit {
    trial = trial_shot(stage, targets, waiting, format) else break
    wish = main.view.to_screen(trial.view.center)
    spot = spots.find(stage.rooms, obstacles, format.outer_width(), format.outer_height(), wish)
      else break

    inset_stage = Stage(spot.shrunk(format.padding), [], stage.zoom, format.padding)
    inset = shots.compose(inset_stage, targets, trial.members) else break
    waiting = without(waiting, inset.members)
    obstacles.push(inset.view.screen)
    insets.push(inset)
  }

  Layout { main, insets }
}

// An inset goes on the side where its targets lie, so those are chosen before it has a place.
fn trial_shot(stage: Stage, targets: [Target], waiting: [Int], format: Format) -> Shot? {
  nowhere = Stage(Rect(0, 0, format.width, format.height), [], stage.zoom, format.padding)
  shots.compose(nowhere, targets, waiting)
}

fn without(indexes: [Int], removed: [Int]) -> List<Int> {
  gone = Set.of(removed)
  indexes.filter(index => not gone.has(index))
}
