// Checks a scene's answer against the model, for the rules in NOTES.md.

import framing { Framing, InsetOptions, Options, Placement, Rect, Target, View, frame }
import ./model { Scene }

pub fn answer_to(scene: Scene) -> Framing {
  frame(scene.targets, scene.viewport, scene.panels, scene.zoom, scene.options)
}

pub fn answer_with(scene: Scene, insets: InsetOptions) -> Framing {
  answer_to(Scene { ..scene, options: Options { ..scene.options, insets } })
}

pub fn answer_with_no_insets(scene: Scene) -> Framing {
  answer_with(scene, InsetOptions { limit: 0 })
}

// Returns the answer that I get if I ask for insets of this size.
fn answer_with_size(scene: Scene, size: Rect) -> Framing {
  answer_with(scene, InsetOptions {
    ..scene.options.insets,
    width: size.right,
    height: size.bottom,
  })
}

pub fn answers_by_size(scene: Scene) -> List<Framing> {
  scene.inset_sizes().map(size => answer_with_size(scene, size))
}

pub fn placed(scene: Scene, framing: Framing, wanted: Placement) -> List<Target> {
  var found = List<Target>()
  for index, placement in framing.placements {
    if placement == wanted { found.push(scene.targets[index]) }
  }

  found
}

pub fn drawn_framed(scene: Scene, framing: Framing) -> List<Rect> {
  view = framing.view else return []
  placed(scene, framing, :framed).map(target => model.drawn(view, target))
}

// Whether a drops fewer targets than b, at the highest importance where their counts differ.
pub fn drops_less(scene: Scene, a: Framing, b: Framing) -> Bool {
  for importance in scene.targets.map(target => target.importance).sorted().reversed() {
    by_a = placed(scene, a, :dropped).count(target => target.importance == importance)
    by_b = placed(scene, b, :dropped).count(target => target.importance == importance)
    if by_a != by_b { return by_a < by_b }
  }

  false
}

pub fn expect_nothing_hidden(scene: Scene, framing: Framing) {
  expect framing.placements.size == scene.targets.size
  framed = placed(scene, framing, :framed)
  expect (framing.view is none) == framed.is_empty()

  view = framing.view else return
  expect view.screen == scene.viewport
  expect scene.zoom.min <= view.scale <= scene.zoom.max and view.scale > 0
  allowance = scene.allowance(view, framed)
  for target in framed {
    expect model.is_visible(model.drawn(view, target), scene.viewport, scene.panels, allowance)
  }
}

pub fn expect_sound_insets(scene: Scene, framing: Framing) {
  expect framing.insets.size <= scene.options.insets.limit
  for number, inset in framing.insets {
    expect framing.placements.has(:inset(number))
    expect scene.zoom.min <= inset.scale <= scene.zoom.max

    others = framing.insets[..number].map(other => other.screen)
    expect model.is_visible(inset.screen, scene.viewport, scene.panels + others)
  }

  boxes = framing.insets.map(inset => inset.screen)
  for index, target in scene.targets {
    match framing.placements[index] {
      :framed => {
        expect framing.view is some(view)
          and not boxes.any(box => model.hides(box, model.drawn(view, target)))
      }
      :inset(number) => {
        expect model.is_visible(model.drawn(framing.insets[number], target), boxes[number], [])
      }
      :dropped => {}
    }
  }
}

fn expect_closest_view(scene: Scene, framing: Framing) {
  view = framing.view else return
  framed = placed(scene, framing, :framed)
  clear = model.clear_rectangles(scene.viewport, scene.panels)
  padding = scene.options.padding
  allowance = scene.allowance(view, framed)
  expect_largest_scale(scene, view.scale, framed, clear, padding, allowance)

  margin = padding - max(scene.hair(), allowance)
  expect clear.any(box => framed.all(target => has_margin(model.drawn(view, target), box, margin)))
}

// However coarse the floats are, rounding takes no more than 0.01 of a pixel.
pub fn expect_padded_insets(scene: Scene, framing: Framing) {
  margin = scene.options.insets.padding - 0.01 - 1e-9
  for number, inset in framing.insets {
    for target in placed(scene, framing, :inset(number)) {
      expect has_margin(model.drawn(inset, target), inset.screen, margin)
    }
  }
}

pub fn has_margin(drawn: Rect, box: Rect, margin: F64) -> Bool {
  min(drawn.left - box.left, box.right - drawn.right) >= margin
    and min(drawn.top - box.top, box.bottom - drawn.bottom) >= margin
}

pub fn expect_closest_insets(scene: Scene, framing: Framing) {
  padding = scene.options.insets.padding
  for number, inset in framing.insets {
    members = placed(scene, framing, :inset(number))
    expect_largest_scale(scene, inset.scale, members, [inset.screen], padding)
    expect is_rounded_if_it_can_be(scene, inset.scale, members, inset.screen, padding)
  }
}

pub fn is_rounded_if_it_can_be(
  scene: Scene,
  scale: F64,
  targets: [Target],
  box: Rect,
  padding: F64,
) -> Bool {
  level = model.rounded(scale, scene.zoom)
  scale == level or not model.fits_at(targets, box, level, padding + scene.hair())
}

fn expect_largest_scale(
  scene: Scene,
  scale: F64,
  targets: [Target],
  clear: [Rect],
  padding: F64,
  allowance: F64 = 0,
) {
  (zoom, hair) = (scene.zoom, scene.hair())
  margin = padding - max(hair, allowance)
  expect model.largest_scale(targets, clear, zoom, margin) is some(most) and scale <= most
  if model.largest_scale(targets, clear, zoom, padding + hair) is some(least) {
    expect scale >= least or (model.is_level(scale, zoom) and 2 * scale > least)
  }
}

pub fn is_centered(drawn: [Rect], box: Rect, hair: F64) -> Bool {
  left = drawn.map(part => part.left - box.left).min() else return false
  right = drawn.map(part => box.right - part.right).min() else return false
  top = drawn.map(part => part.top - box.top).min() else return false
  bottom = drawn.map(part => box.bottom - part.bottom).min() else return false
  (left - right).abs() <= 2 * hair and (top - bottom).abs() <= 2 * hair
}

pub fn expect_no_needless_loss(scene: Scene, framing: Framing) {
  framed = placed(scene, framing, :framed)
  clear = model.clear_rectangles(scene.viewport, scene.panels)
  margin = scene.options.padding + scene.hair()
  for index, target in scene.targets {
    if framing.placements[index] is :framed { continue }
    group = framed.filter(other => other.importance >= target.importance) + [target]
    expect model.largest_scale(group, clear, scene.zoom, margin) is none
  }
}

// An inset chooses among the targets that are left as the main view does.
pub fn expect_full_insets(scene: Scene, framing: Framing) {
  margin = scene.options.insets.padding + scene.hair()
  for number, inset in framing.insets {
    members = placed(scene, framing, :inset(number))
    for index, target in scene.targets {
      placement = framing.placements[index]
      if placement is :framed or (placement is :inset(other) and other <= number) { continue }
      group = members.filter(member => member.importance >= target.importance) + [target]
      expect model.largest_scale(group, [inset.screen], scene.zoom, margin) is none
    }
  }
}

pub fn has_size(inset: View, size: Rect) -> Bool {
  (inset.screen.right - inset.screen.left - size.right).abs() < 1e-9
    and (inset.screen.bottom - inset.screen.top - size.bottom).abs() < 1e-9
}

// Whether one of the dropped targets would fit in an inset of this size.
pub fn is_wanted(scene: Scene, framing: Framing, size: Rect) -> Bool {
  margin = scene.options.insets.padding + scene.hair()
  placed(scene, framing, :dropped)
    .any(target => model.largest_scale([target], [size], scene.zoom, margin) is not none)
}

// Returns the width and height that an inset of this size needs, with a hair to spare.
fn space_for(scene: Scene, size: Rect) -> (F64, F64) {
  border = 2 * scene.options.insets.padding + scene.hair()
  (size.right + border, size.bottom + border)
}

pub fn has_spot(scene: Scene, framing: Framing, size: Rect) -> Bool {
  (width, height) = space_for(scene, size)
  obstacles = drawn_framed(scene, framing) + framing.insets.map(inset => inset.screen)
  model.rooms(scene.viewport, scene.panels)
    .any(room => model.has_spot(room, obstacles, width, height))
}

pub fn can_make_way(scene: Scene, framing: Framing, size: Rect) -> Bool {
  (width, height) = space_for(scene, size)
  drawn = drawn_framed(scene, framing)
  model.rooms(scene.viewport, scene.panels).any(
    room => model.can_make_way(room, drawn, width, height, scene.options.padding, scene.hair())
  )
}

fn has_spot_if_pushed_aside(scene: Scene, framing: Framing, size: Rect) -> Bool {
  (width, height) = space_for(scene, size)
  drawn = drawn_framed(scene, framing)
  rooms = model.rooms(scene.viewport, scene.panels)
  rooms
    .flat_map(room => model.pushed_aside(room, drawn, scene.options.padding, scene.hair()))
    .any(pushed => rooms.any(room => model.has_spot(room, pushed, width, height)))
}

fn expect_insets_where_there_is_space(scene: Scene, framing: Framing) {
  bare = answer_with_no_insets(scene)
  expect placed(scene, framing, :framed) == placed(scene, bare, :framed)
  expect framing.view?.scale == bare.view?.scale
  if framing.insets.is_empty() { expect framing == bare }
  if framing.view is none or scene.options.insets.limit == 0 { return }

  for size in scene.inset_sizes() {
    if framing.insets.first() is some(first) and has_size(first, size) {
      expect framing.insets.all(inset => has_size(inset, size))
      if is_wanted(scene, bare, size) and has_spot(scene, bare, size) {
        expect framing.view == bare.view
      }

      if framing.insets.size < scene.options.insets.limit and is_wanted(scene, framing, size) {
        expect not has_spot(scene, framing, size)
      }

      return
    }

    // This size was passed over, so it has no space, or else it drops more.
    if is_wanted(scene, bare, size) {
      if has_spot(scene, bare, size) or can_make_way(scene, bare, size) {
        expect drops_less(scene, framing, answer_with_size(scene, size))
      }

      if framing.insets.is_empty() { expect not has_spot_if_pushed_aside(scene, bare, size) }
    }
  }

  expect framing.insets.is_empty()
}

pub fn expect_best_size(scene: Scene, framing: Framing) {
  answers = answers_by_size(scene)
  expect answers.has(framing)
  expect not answers.any(answer => drops_less(scene, answer, framing))
}

// This is for a scene that has no gain, and doesn't make room.
pub fn expect_every_rule(scene: Scene) {
  framing = answer_to(scene)
  expect_nothing_hidden(scene, framing)
  expect_sound_insets(scene, framing)
  expect_closest_view(scene, framing)
  expect_closest_insets(scene, framing)
  expect_padded_insets(scene, framing)
  expect_no_needless_loss(scene, framing)
  expect_full_insets(scene, framing)
  expect_insets_where_there_is_space(scene, framing)
  expect_best_size(scene, framing)
}
