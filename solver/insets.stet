// Proposes insets for the targets that the main view leaves out.

import ./geometry { Rect, is_at_least }
import ./scene { Target, View }
import ./shots { Shot }
import ./spots
import ./stage { Stage }

pub data InsetOptions {
  // The most insets to propose. With 0, every target that isn't framed is dropped.
  limit: Size = 1,
  // An inset's size in pixels. By default, each is a quarter of the viewport's.
  width: F64? = none,
  height: F64? = none,
  // The pixels to leave on both sides of an inset's border.
  padding: F64 = 8,
}

pub fn InsetOptions.is_valid(self) -> Bool {
  is_at_least(@padding, 0) and is_at_least(@width else 0, 0) and is_at_least(@height else 0, 0)
}

// Returns insets for the targets that aren't in the main shot, with the most important first. They
// only take space that the main shot leaves free.
pub fn propose(stage: Stage, targets: [Target], main: Shot, options: InsetOptions) -> List<Shot> {
  var insets = List<Shot>()
  var waiting = without(List.filled_by(targets.size, index => index), main.members)
  var obstacles = main.members.map(index => main.view.footprint(targets[index]))
  while insets.size < options.limit {
    inset = next_inset(stage, main.view, obstacles, targets, waiting, options) else break
    waiting = without(waiting, inset.members)
    obstacles.push(inset.view.screen)
    insets.push(inset)
  }

  insets
}

fn next_inset(
  stage: Stage,
  main: View,
  obstacles: [Rect],
  targets: [Target],
  waiting: [Int],
  options: InsetOptions,
) -> Shot? {
  width = options.width else (stage.screen.width() / 4)
  height = options.height else (stage.screen.height() / 4)
  padding = options.padding

  // An inset goes on the side where its targets lie, so a trial has to choose those first.
  trial_stage = Stage(Rect(0, 0, width, height), [], stage.zoom, padding)
  trial = try shots.compose(trial_stage, targets, waiting)
  wish = main.to_screen(trial.view.center)
  spot = try spots.find(stage.rooms, obstacles, width + 2 * padding, height + 2 * padding, wish)
  shots.compose(Stage(spot.shrunk(padding), [], stage.zoom, padding), targets, trial.members)
}

fn without(indexes: [Int], removed: [Int]) -> List<Int> {
  gone = Set.of(removed)
  indexes.filter(index => not gone.has(index))
}
