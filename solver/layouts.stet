// A main view with its insets, and what it drops.

import ./rooms { is_in_any }
import ./scene { Target }
import ./shots { Shot, are_indexes, is_pan_of }
import ./stage { Stage }
import ./zoom { ZoomLimits }
import ./options { InsetSize }

// The main shot, and the insets that are drawn over it, with the most important first. If there are
// any, they share one size.
pub data Layout { main: Shot, insets: List<Shot> = [], inset_size: InsetSize? = none }

pub fn Layout.has_insets_for(self, indexes: [Int]) -> Bool {
  claim result == every index in indexes { @has_inset_for(index) }

  indexes.is_empty() or without(indexes, @insets.flat_map(inset => inset.members)).is_empty()
}

pub fn left_out_of(members: [Int], targets: [Target]) -> List<Int> {
  claim are_indexes(result, targets.size) and result == all_but(members, targets)

  without(List.filled_by(targets.size, index => index), members)
}

// Returns the importances of the waiting targets that no inset shows, from the highest down. Of two
// such lists, the lesser has fewer of the highest importance at which they differ.
pub fn loss(layout: Layout, targets: [Target], waiting: [Int]) -> List<Int> {
  proved require are_indexes(waiting, targets.size)
  claim if waiting == all_but(layout.main.members, targets) { result == layout.loss(targets) }

  dropped = without(waiting, layout.insets.flat_map(inset => inset.members))
  proof filter_same(
    waiting,
    index => not layout.insets.flat_map(inset => inset.members).has(index),
    index => not layout.has_inset_for(index),
  )
  proof filters_combine(layout, range_list(0, targets.size))
  dropped.map(index => targets[index].importance).sorted().reversed()
}

pub fn without(indexes: [Int], removed: [Int]) -> List<Int> {
  claim result == indexes.filter(index => not removed.has(index))

  gone = Set.of(removed)
  indexes.filter(index => not gone.has(index))
}

pub spec fn Layout.is_sound(self, stage: Stage, targets: [Target]) -> Bool {
  @main.is_sound(stage, targets)
    and are_apart(@insets)
    and every inset in @insets { is_sound_inset(inset, @main, stage, targets) }
}

// Whether an inset is in a room, shows its own targets, and hides none of the main shot's.
pub spec fn is_sound_inset(inset: Shot, main: Shot, stage: Stage, targets: [Target]) -> Bool {
  box = inset.pose.view.screen
  is_in_any(box, stage.rooms)
    and shows_members(inset, stage.zoom, targets)
    and every index in main.members {
      0 <= index < targets.size and box.is_apart_from(main.pose.view.footprint(targets[index]))
    }
}

pub spec fn shows_members(inset: Shot, zoom: ZoomLimits, targets: [Target]) -> Bool {
  zoom.allows(inset.scale()) and every index in inset.members {
    0 <= index < targets.size
      and inset.pose.view.screen.contains(inset.pose.view.footprint(targets[index]))
  }
}

pub spec fn are_apart(insets: [Shot]) -> Bool {
  every i, inset in insets {
    every j in 0..i {
      inset.pose.view.screen.is_apart_from(insets[j].pose.view.screen)
    }
  }
}

pub spec fn Layout.keeps(self, main: Shot) -> Bool { is_pan_of(@main, main) }

pub spec fn Layout.has_inset_for(self, index: Int) -> Bool {
  any inset in @insets { inset.members.has(index) }
}

pub spec fn all_but(members: [Int], targets: [Target]) -> [Int] {
  range_list(0, targets.size).filter(index => not members.has(index))
}

pub spec fn Layout.drops(self, index: Int) -> Bool {
  not @main.members.has(index) and not @has_inset_for(index)
}

pub spec fn Layout.loss(self, targets: [Target]) -> [Int] {
  importances(targets, range_list(0, targets.size).filter(index => @drops(index)))
}

// Returns the importances of these targets, from the highest down.
pub spec fn importances(targets: [Target], indexes: [Int]) -> [Int] {
  require are_indexes(indexes, targets.size)

  indexes.map(index => targets[index].importance).sorted().reversed()
}

proof fn filters_combine(layout: Layout, indexes: [Int]) {
  claim indexes
      .filter(index => not layout.main.members.has(index))
      .filter(index => not layout.has_inset_for(index))
    == indexes.filter(index => layout.drops(index))

  if not indexes.is_empty() { filters_combine(layout, indexes[..indexes.size - 1]) }
}
