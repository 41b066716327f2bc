// Chooses which targets to show when a stage can't show them all.

import ./outline { Outline }
import ./scene { Target, View }
import ./stage { Stage }

// A view, and the indexes of the targets that it was made to show.
pub data Shot { view: View, members: List<Int> }

// Shows all the candidates, which are indexes of targets, or else the most important ones that fit.
// Returns none if not even one does.
pub fn compose(stage: Stage, targets: [Target], candidates: [Int]) -> Shot? {
  of_all(stage, targets, candidates) else of_most_important(stage, targets, candidates)
}

fn of_all(stage: Stage, targets: [Target], candidates: [Int]) -> Shot? {
  var group = Outline(targets[try candidates.first()])
  for index in candidates { group = group.including(targets[index]) }
  Shot { view: try stage.closest_view(group), members: candidates }
}

fn of_most_important(stage: Stage, targets: [Target], candidates: [Int]) -> Shot? {
  var queue = candidates.filter(index => stage.can_show(Outline(targets[index])))
  queue.sort_with((a, b) => targets[a].importance > targets[b].importance)

  var group = Outline(targets[try queue.first()]), members = List<Int>()
  for index in queue {
    grown = group.including(targets[index])
    if not stage.can_show(grown) { continue }
    group = grown
    members.push(index)
  }

  view = stage.closest_view(group) else panic("the group only grew while the stage could show it")
  Shot { view, members }
}
