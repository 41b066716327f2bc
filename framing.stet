// Chooses the pan and zoom that show a set of targets in the uncovered part of a viewport, allowing
// for markers that don't scale.

pub module

import ./solver/answers
import ./solver/geometry { is_at_least }
import ./solver/layouts { Layout }
import ./solver/options { InsetSize, inset_sizes }
import ./solver/outline { is_within }
import ./solver/rivals { Rival }
import ./solver/rooms { is_clear, is_in_any }
import ./solver/scene
import ./solver/shots { Shot, are_indexes, is_accounted_for, members_of }
import ./solver/stage { Pose, Stage, part_of_box_is_enough, squeezing_takes_little }
import ./solver/strips
import ./solver/zoom { is_closer_despite_levels }

pub type Point = geometry.Point
pub type Rect = geometry.Rect
pub type Marker = scene.Marker
pub type Target = scene.Target
pub type View = scene.View
pub type ZoomLimits = zoom.ZoomLimits
pub type InsetOptions = options.InsetOptions

pub data Options {
  // The pixels to leave between the markers and any panel or edge.
  padding: F64 = 0,
  insets: InsetOptions = InsetOptions {},
}

// The number in :inset is an index into the Framing's insets.
pub type Placement = framed | inset(Int) | dropped

pub data Framing {
  // This is none if no target could be framed.
  view: View?,
  // Each is drawn over the main view, in its own rectangle of the screen.
  insets: List<View>,
  // There's one for each target, in the same order.
  placements: List<Placement>,
}

// A case that holds a number gives the index of the first item at fault.
pub type InvalidInput = target(Int) | viewport | panel(Int) | zoom | padding | insets

InvalidInput is Shown {
  fn text(self) -> Text {
    match self {
      :target(index) => "target {index} has a negative size, or a number that isn't finite"
      :viewport => "the viewport has a negative size, or a number that isn't finite"
      :panel(index) => "panel {index} has a negative size, or a number that isn't finite"
      :zoom => "the zoom limits have to be finite, with 0 <= min <= max, 0 < max and 0 < level"
      :padding => "the padding is negative, or isn't finite"
      :insets =>
        "the insets have a negative size or padding, a gain under 2, or a number that isn't finite"
    }
  }
}

// Returns the closest view that shows the targets in one clear rectangle of the viewport. If they
// don't all fit within the zoom limits, the most important ones that do are framed, and the rest
// are shown in insets or dropped. The options may let insets change the main view's scale. If the
// zoom limits have a level, each view is rounded down to one where it can be, and an exact fit
// keeps its level. The viewport and the panels are in screen pixels.
pub fn frame(
  targets: [Target],
  viewport: Rect,
  panels: [Rect],
  zoom: ZoomLimits,
  options: Options = Options {},
) -> Framing fails InvalidInput {
  claim terminates
  claim never panics
  claim fails
    == not ((every target in targets { target.is_valid() })
      and (every panel in panels { panel.is_valid() })
      and viewport.is_valid()
      and zoom.is_valid()
      and is_at_least(options.padding, 0)
      and options.insets.is_valid())

  // Each target is listed once, and there's a view exactly when one is framed.
  claim if succeeds {
    result.placements.size == targets.size
      and (result.view is not none) == result.placements.has(:framed)
  }

  claim if succeeds and result.view is some(view) {
    identical(view.screen, viewport) and zoom.allows(view.scale)
  }

  // A framed target and its marker aren't under an inset.
  claim if succeeds and result.view is some(view) {
    every index, target in targets {
      if result.placements[index] is :framed {
        every inset in result.insets { inset.screen.is_apart_from(view.footprint(target)) }
      }
    }
  }

  // The framed targets share one clear rectangle, and rounding takes little of their padding. They
  // may reach a millionth of a pixel beyond it.
  claim if succeeds and result.view is some(view) {
    any box: Rect {
      box.has_area() and is_clear(box, viewport, panels) and every index, target in targets {
        if result.placements[index] is :framed {
          box.shrunk(least_margin(options.padding)).contains(view.footprint(target))
        }
      }
    }
  }

  // They're exactly in the viewport and clear of the panels, unless they need that allowance.
  claim if succeeds and result.view is some(view) {
    stage = Stage(viewport, panels, zoom, options.padding, may_squeeze: true)
    view.scale == zoom.min
      or (every index, target in targets {
        if result.placements[index] is :framed {
          is_clear(view.footprint(target), viewport, panels)
        }
      })
      or any box: Rect {
        answers.is_a_room_or_rest(box, stage, options.insets)
          and only_just_fit(box, view.scale, stage, targets, result.placements)
      }
  }

  // No view shows the framed targets at a larger scale, in any one clear rectangle, unless this one
  // has made room for an inset. If it's at a level, none reaches the next level.
  claim if succeeds
      and result.view is some(view)
      and (not options.insets.may_zoom() or result.insets.is_empty()) {
    every rival: Rival {
      if rival.is_fair(viewport, zoom, options.padding)
          and is_clear(rival.box, viewport, panels)
          and shows_the_framed(rival, targets, result.placements) {
        zoom.is_as_close(view.scale, rival.view.scale)
      }
    }
  }

  // Nor does any show them at the next level, even with nothing to spare, or over by a rounding
  // error.
  claim if succeeds
      and result.view is some(view)
      and (not options.insets.may_zoom() or result.insets.is_empty()) {
    every rival: Rival {
      if is_tight_at_next_level(rival, view, zoom, options.padding)
          and is_clear(rival.box, viewport, panels) {
        not shows_the_framed(rival, targets, result.placements)
      }
    }
  }

  // Even with an inset, no view that leaves a strip for each allowed size of inset is closer, but
  // for a tie or a level.
  claim if succeeds and result.view is some(view) {
    any size in inset_sizes(viewport, options.insets) {
      every rival: Rival {
        if rival.is_fair(viewport, zoom, options.padding)
            and leaves_a_clear_strip(rival, size, viewport, panels)
            and shows_the_framed(rival, targets, result.placements) {
          not is_closer_despite_levels(rival.view.scale, view.scale, zoom)
        }
      }
    }
  }

  // Making room and a gain never do worse than the usual shot and its layout, which don't depend on
  // them. proved.stet puts this more plainly, in terms of two calls.
  claim if succeeds {
    stage = Stage(viewport, panels, zoom, options.padding, may_squeeze: true)
    if usual_shot(stage, targets) is some(shot) {
      usual = shot.raised(stage).rounded(stage)
      loss = importances_dropped(targets, result.placements)
      sizes = inset_sizes(viewport, options.insets)
      usual_loss = answers.usual_layout(
        stage,
        targets,
        shot.raised(stage),
        sizes,
        options.insets.limit,
      ).loss(targets)
      result.view is some(view)
        and follows_from(usual, result.placements, view, options.insets)
        and answers.is_no_worse(loss, view.scale, usual_loss, usual.scale())
        and (options.insets.may_zoom() or (view.scale == usual.scale() and loss == usual_loss))
    } else {
      result.view is none
    }
  }

  // A target is only left out if no view shows it along with the framed ones that are at least as
  // important. So something is framed whenever anything can be. At the least scale, that includes a
  // view that has nothing to spare, or is over by a rounding error. With a gain, strays count as
  // framed, as proved.stet says.
  claim if succeeds and options.insets.gain is none {
    every rival: Rival {
      if rival.is_fair(viewport, zoom, options.padding) and is_clear(rival.box, viewport, panels) {
        every index, target in targets {
          if result.placements[index] is not :framed and rival.shows(target) {
            any number, other in targets {
              result.placements[number] is :framed
                and other.importance >= target.importance
                and not rival.shows(other)
            }
          }
        }
      }
    }
  }

  // A target in an inset is all inside it, with its marker.
  claim if succeeds {
    every index, target in targets {
      if result.placements[index] is :inset(number) {
        result.insets.get(number) is some(inset) and inset.screen.contains(inset.footprint(target))
      }
    }
  }

  // An inset keeps to the zoom limits, and nothing hides it.
  claim if succeeds {
    result.insets.size <= options.insets.limit and every number, inset in result.insets {
      zoom.allows(inset.scale)
        and is_clear(inset.screen, viewport, panels)
        and every other in 0..number { inset.screen.is_apart_from(result.insets[other].screen) }
    }
  }

  if first_fault(targets, viewport, panels, zoom, options) is some(fault) { fail fault }

  main_stage = Stage(viewport, panels, zoom, options.padding, may_squeeze: true)
  shot = usual_shot(main_stage, targets)
    else return Framing { view: none, insets: [], placements: List.filled(targets.size, :dropped) }

  layout = answers.best(main_stage, targets, shot, options.insets)
  placements = placements_in(layout, targets.size)
  proof framed_share_a_room(main_stage, layout.main, targets, placements, panels)
  proof allowance_is_needed(main_stage, layout.main, targets, placements, options.insets)
  proof view_is_closest(main_stage, layout, targets, placements, panels, options.insets)
  proof strays_are_in_insets(
    layout,
    shot.raised(main_stage).rounded(main_stage),
    placements,
    options.insets,
  )
  proof loss_is_what_is_dropped(layout, targets, placements)
  prove placements[layout.main.members[0]] is :framed
  prove every inset in layout.insets { is_clear(inset.pose.view.screen, viewport, panels) }
  prove every rival: Rival {
    if rival.is_fair(viewport, zoom, options.padding) and is_clear(rival.box, viewport, panels) {
      main_stage.admits(rival)
    }
  }

  Framing {
    view: layout.main.pose.view,
    insets: layout.insets.map(inset => inset.pose.view),
    placements,
  }
}

// Frames all the targets, or else the most important ones that fit.
fn usual_shot(stage: Stage, targets: [Target]) -> Shot? {
  proved require every target in targets { target.is_valid() }
  claim if result is some(shot) { shot.is_composed(stage, targets) }

  claim every index in 0..targets.size {
    is_accounted_for(index, members_of(result), stage, targets)
  }

  shots.compose(stage, targets, List.filled_by(targets.size, index => index))
}

fn placements_in(layout: Layout, count: Size) -> List<Placement> {
  proved require are_indexes(layout.main.members, count)
  proved require every inset in layout.insets { are_indexes(inset.members, count) }
  claim result.size == count
  claim every index, placement in result {
    (placement is :framed) == layout.main.members.has(index)
      and is_listed_rightly(index, placement, layout)
  }

  var placements = List.filled(count, Placement.dropped)
  for number, inset in layout.insets {
    for done, member in inset.members {
      invariant placements.size == count and every index, placement in placements {
        match placement {
          :framed => false
          :inset(_) => is_listed_rightly(index, placement, layout)
          :dropped => not inset.members[..done].has(index)
            and every earlier in layout.insets[..number] { not earlier.members.has(index) }
        }
      }

      placements[member] = :inset(number)
    }
  }

  for member in layout.main.members { placements[member] = :framed }

  placements
}

// Returns the pixels that a framed target is sure to keep from the edges of its clear rectangle.
spec fn least_margin(padding: F64) -> F64 { max(-1e-6, padding - 0.01) }

// Whether the framed targets fit in a box at this scale, if only with the allowance, and either
// their longest markers fill it, or the scale is a level at which they've nothing to spare.
spec fn only_just_fit(
  box: Rect,
  scale: F64,
  stage: Stage,
  targets: [Target],
  placements: [Placement],
) -> Bool {
  fit = any view: View {
    view.scale == scale and every index, target in targets {
      if placements.get(index) is some(:framed) {
        box.shrunk(least_margin(stage.padding)).contains(view.footprint(target))
      }
    }
  }

  is_filled = every bound: Marker {
    if bounds_the_framed(bound, targets, placements) {
      stage.is_filled(box, bound.left + bound.right, bound.top + bound.bottom)
    }
  }

  has_no_rival = every rival: Rival {
    if stage.admits_in(box, ZoomLimits { min: scale, max: scale }, rival) {
      not shows_the_framed(rival, targets, placements)
    }
  }

  fit and (is_filled or (stage.zoom.is_level(scale) and has_no_rival))
}

spec fn bounds_the_framed(bound: Marker, targets: [Target], placements: [Placement]) -> Bool {
  every index, target in targets {
    if placements.get(index) is some(:framed) { is_within(target.marker, bound) }
  }
}

spec fn is_tight_at_next_level(rival: Rival, view: View, zoom: ZoomLimits, padding: F64) -> Bool {
  scale = rival.view.scale
  rival.is_tight
    and zoom.is_next_level(scale, view.scale)
    and rival.is_fair(view.screen, ZoomLimits { min: scale, max: scale }, padding)
}

proof fn framed_share_a_room(
  stage: Stage,
  main: Shot,
  targets: [Target],
  placements: [Placement],
  panels: [Rect],
) {
  require main.is_sound(stage, targets),
    placements.size == targets.size,
    is_at_least(stage.padding, 0)
  require every target in targets { target.is_valid() }
  require every room in stage.rooms { is_clear(room, stage.screen, panels) }
  require every index, placement in placements { (placement is :framed) == main.members.has(index) }

  claim every index, target in targets {
    if placements[index] is :framed and not main.pose.is_squeezed {
      is_clear(main.pose.view.footprint(target), stage.screen, panels)
    }
  }

  claim any box: Rect {
    box.has_area() and is_clear(box, stage.screen, panels) and every index, target in targets {
      if placements[index] is :framed {
        box.shrunk(least_margin(stage.padding)).contains(main.pose.view.footprint(target))
      }
    }
  }

  if stage.rooms.first_where(room => room.contains(main.pose.slot.box())) is some(room) {
    part_of_box_is_enough(stage, room, main.pose.slot.box(), main.pose.view, main.group)
    if main.pose.is_squeezed {
      squeezing_takes_little(stage, room, main.pose.view, main.group)
    }

    prove least_margin(stage.padding) <= max(0, stage.padding - 0.01)
    prove every index, target in targets {
      if placements[index] is :framed {
        room.shrunk(least_margin(stage.padding)).contains(main.pose.view.footprint(target))
      }
    }
  }
}

proof fn allowance_is_needed(
  stage: Stage,
  main: Shot,
  targets: [Target],
  placements: [Placement],
  options: InsetOptions,
) {
  require main.is_sound(stage, targets), main.is_lean(targets), placements.size == targets.size
  require answers.is_exact_unless_tight(main, stage, options)
  require every target in targets { target.is_valid() }
  require every index, placement in placements { (placement is :framed) == main.members.has(index) }

  claim if main.pose.is_squeezed and main.scale() != stage.zoom.min {
    any box: Rect {
      answers.is_a_room_or_rest(box, stage, options)
        and only_just_fit(box, main.scale(), stage, targets, placements)
    }
  }

  prove every rival: Rival {
    if shows_the_framed(rival, targets, placements) {
      shots.shows_all(rival, targets, main.members)
    }
  }

  prove every bound: Marker {
    if bounds_the_framed(bound, targets, placements) {
      shots.are_within(bound, targets, main.members)
    }
  }

  prove every pose: Pose {
    if pose.is_squeezed
        and pose.view.scale == main.scale()
        and pose.view.scale != stage.zoom.min
        and stage.presents(pose, main.group)
        and stage.is_excused(pose, main.group) {
      only_just_fit(pose.slot.box(), main.scale(), stage, targets, placements)
    }
  } by {
    squeezing_takes_little(stage, pose.slot.box(), pose.view, main.group)
    prove every index, target in targets {
      if placements.get(index) is some(:framed) {
        pose.slot.box().shrunk(least_margin(stage.padding)).contains(pose.view.footprint(target))
      }
    }
  }
}

proof fn view_is_closest(
  stage: Stage,
  layout: Layout,
  targets: [Target],
  placements: [Placement],
  panels: [Rect],
  options: InsetOptions,
) {
  spec main = layout.main

  require answers.is_allowed(layout, stage, targets, options), placements.size == targets.size
  require every index, placement in placements { (placement is :framed) == main.members.has(index) }
  require stage.may_squeeze,
    every box: Rect {
      if box.has_area() and is_clear(box, stage.screen, panels) { is_in_any(box, stage.rooms) }
    }

  claim if not options.may_zoom() or layout.insets.is_empty() {
    every rival: Rival {
      if rival.is_fair(stage.screen, stage.zoom, stage.padding)
          and is_clear(rival.box, stage.screen, panels)
          and shows_the_framed(rival, targets, placements) {
        stage.zoom.is_as_close(main.scale(), rival.view.scale)
      }
    }
  }

  claim if not options.may_zoom() or layout.insets.is_empty() {
    every rival: Rival {
      if is_tight_at_next_level(rival, main.pose.view, stage.zoom, stage.padding)
          and is_clear(rival.box, stage.screen, panels) {
        not shows_the_framed(rival, targets, placements)
      }
    }
  }

  claim any size in inset_sizes(stage.screen, options) {
    every rival: Rival {
      if rival.is_fair(stage.screen, stage.zoom, stage.padding)
          and leaves_a_clear_strip(rival, size, stage.screen, panels)
          and shows_the_framed(rival, targets, placements) {
        not is_closer_despite_levels(rival.view.scale, main.scale(), stage.zoom)
      }
    }
  }

  prove every rival: Rival {
    if shows_the_framed(rival, targets, placements) {
      shots.shows_all(rival, targets, main.members)
    }
  }

  prove every size in inset_sizes(stage.screen, options) {
    every rival: Rival {
      if rival.is_fair(stage.screen, stage.zoom, stage.padding)
          and leaves_a_clear_strip(rival, size, stage.screen, panels) {
        strips.is_beside_a_strip(rival, size, stage)
      }
    }
  } by {
    clear_strip_is_in_a_room(rival, size, stage, panels)
  }

  prove if main.is_closest_but_for_levels(stage, targets) {
    strips.is_closest_beside(main, inset_sizes(stage.screen, options)[0], stage, targets)
  }
}

proof fn clear_strip_is_in_a_room(rival: Rival, size: InsetSize, stage: Stage, panels: [Rect]) {
  require rival.is_fair(stage.screen, stage.zoom, stage.padding)
  require leaves_a_clear_strip(rival, size, stage.screen, panels)
  require stage.may_squeeze,
    every box: Rect {
      if box.has_area() and is_clear(box, stage.screen, panels) { is_in_any(box, stage.rooms) }
    }

  claim strips.is_beside_a_strip(rival, size, stage)

  spec width = size.outer_width()
  spec height = size.outer_height()
  prove every box: Rect {
    if is_clear(box, stage.screen, panels) and rival.leaves_a_strip(box, width, height) {
      strips.is_beside_a_strip(rival, size, stage)
    }
  } by {
    if stage.rooms.first_where(room => room.contains(box)) is some(room) {
      larger_room_leaves_a_strip(rival, box, room, width, height)
    }
  }
}

proof fn larger_room_leaves_a_strip(rival: Rival, box: Rect, room: Rect, width: F64, height: F64) {
  require rival.is_ordinary(), rival.view.screen.contains(room), room.contains(box)
  require rival.leaves_a_strip(box, width, height)
  claim rival.leaves_a_strip(room, width, height)
}

proof fn strays_are_in_insets(
  layout: Layout,
  usual: Shot,
  placements: [Placement],
  options: InsetOptions,
) {
  require answers.keeps_or_insets(layout, usual, options)
  require every index, placement in placements {
    (placement is :framed) == layout.main.members.has(index)
      and is_listed_rightly(index, placement, layout)
  }

  claim follows_from(usual, placements, layout.main.pose.view, options)
}

// Returns the importances of the dropped targets, from the highest down. Of two such lists, the
// lesser has fewer of the highest importance at which they differ.
internal spec fn importances_dropped(targets: [Target], placements: [Placement]) -> [Int] {
  layouts.importances(
    targets,
    range_list(0, targets.size).filter(index => placements.get(index) is some(:dropped)),
  )
}

proof fn loss_is_what_is_dropped(layout: Layout, targets: [Target], placements: [Placement]) {
  require placements.size == targets.size
  require every index, placement in placements {
    (placement is :framed) == layout.main.members.has(index)
      and is_listed_rightly(index, placement, layout)
  }

  claim layout.loss(targets) == importances_dropped(targets, placements)

  filter_same(
    range_list(0, targets.size),
    index => layout.drops(index),
    index => placements.get(index) is some(:dropped),
  )
}

// Whether the usual shot's targets are the ones that are framed, but for strays. Each of those is
// in an inset, and then the view is closer by the gain.
spec fn follows_from(
  usual: Shot,
  placements: [Placement],
  view: View,
  options: InsetOptions,
) -> Bool {
  every index, placement in placements {
    match placement {
      :framed => usual.members.has(index)
      :inset(_) => not usual.members.has(index)
        or (options.gain is some(gain) and view.scale >= gain * usual.scale())
      :dropped => not usual.members.has(index)
    }
  }
}

spec fn shows_the_framed(rival: Rival, targets: [Target], placements: [Placement]) -> Bool {
  every index, target in targets {
    if placements.get(index) is some(:framed) { rival.shows(target) }
  }
}

// Whether a rival leaves a strip for an inset along one edge of a clear rectangle.
spec fn leaves_a_clear_strip(
  rival: Rival,
  size: InsetSize,
  viewport: Rect,
  panels: [Rect],
) -> Bool {
  any room: Rect {
    is_clear(room, viewport, panels)
      and rival.leaves_a_strip(room, size.outer_width(), size.outer_height())
  }
}

spec fn is_listed_rightly(index: Int, placement: Placement, layout: Layout) -> Bool {
  if placement is :dropped { return not layout.has_inset_for(index) }
  :inset(number) = placement else return true
  0 <= number < layout.insets.size and layout.insets[number].members.has(index)
}

fn first_fault(
  targets: [Target],
  viewport: Rect,
  panels: [Rect],
  zoom: ZoomLimits,
  options: Options,
) -> InvalidInput? {
  if targets.find_where(target => not target.is_valid()) is some(index) { return :target(index) }
  if not viewport.is_valid() { return :viewport }
  if panels.find_where(panel => not panel.is_valid()) is some(index) { return :panel(index) }
  if not zoom.is_valid() { return :zoom }
  if not is_at_least(options.padding, 0) { return :padding }
  if not options.insets.is_valid() { return :insets }
  none
}
