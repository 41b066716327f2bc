// Checks the rules in NOTES.md on random scenes, against the model.

import framing {
  Framing, InsetOptions, Marker, Options, Placement, Rect, Target, View, ZoomLimits, frame,
}
import random { Rng }
import ./model { Scene }
import ./scenes

pub fn placed(scene: Scene, framing: Framing, wanted: Placement) -> List<Target> {
  var found = List<Target>()
  for index, placement in framing.placements {
    if placement == wanted { found.push(scene.targets[index]) }
  }

  found
}

pub fn expect_nothing_hidden(scene: Scene, framing: Framing) {
  expect framing.placements.size == scene.targets.size
  framed = placed(scene, framing, :framed)
  expect (framing.view is none) == framed.is_empty()

  view = framing.view else return
  expect view.screen == scene.viewport
  expect scene.zoom.min <= view.scale <= scene.zoom.max and view.scale > 0
  allowance = scene.allowance(view, framed)
  for target in framed {
    expect model.is_visible(model.drawn(view, target), scene.viewport, scene.panels, allowance)
  }
}

pub fn expect_sound_insets(scene: Scene, framing: Framing) {
  expect framing.insets.size <= scene.options.insets.limit
  for number, inset in framing.insets {
    expect framing.placements.has(:inset(number))
    expect scene.zoom.min <= inset.scale <= scene.zoom.max

    others = framing.insets[..number].map(other => other.screen)
    expect model.is_visible(inset.screen, scene.viewport, scene.panels + others)
  }

  boxes = framing.insets.map(inset => inset.screen)
  for index, target in scene.targets {
    match framing.placements[index] {
      :framed => {
        expect framing.view is some(view)
          and not boxes.any(box => model.hides(box, model.drawn(view, target)))
      }
      :inset(number) => {
        expect model.is_visible(model.drawn(framing.insets[number], target), boxes[number], [])
      }
      :dropped => {}
    }
  }
}

fn expect_closest_view(scene: Scene, framing: Framing) {
  view = framing.view else return
  framed = placed(scene, framing, :framed)
  clear = model.clear_rectangles(scene.viewport, scene.panels)
  padding = scene.options.padding
  allowance = scene.allowance(view, framed)
  expect_largest_scale(scene, view.scale, framed, clear, padding, allowance)

  margin = padding - max(scene.hair(), allowance)
  expect clear.any(box => framed.all(target => has_margin(model.drawn(view, target), box, margin)))
}

// However coarse the floats are, rounding takes no more than 0.01 of a pixel.
pub fn expect_padded_insets(scene: Scene, framing: Framing) {
  margin = scene.options.insets.padding - 0.01 - 1e-9
  for number, inset in framing.insets {
    for target in placed(scene, framing, :inset(number)) {
      expect has_margin(model.drawn(inset, target), inset.screen, margin)
    }
  }
}

pub fn has_margin(drawn: Rect, box: Rect, margin: F64) -> Bool {
  min(drawn.left - box.left, box.right - drawn.right) >= margin
    and min(drawn.top - box.top, box.bottom - drawn.bottom) >= margin
}

pub fn expect_closest_insets(scene: Scene, framing: Framing) {
  padding = scene.options.insets.padding
  for number, inset in framing.insets {
    members = placed(scene, framing, :inset(number))
    expect_largest_scale(scene, inset.scale, members, [inset.screen], padding)
    expect is_rounded_if_it_can_be(scene, inset.scale, members, inset.screen, padding)
  }
}

pub fn is_rounded_if_it_can_be(
  scene: Scene,
  scale: F64,
  targets: [Target],
  box: Rect,
  padding: F64,
) -> Bool {
  level = model.rounded(scale, scene.zoom)
  scale == level or not model.fits_at(targets, box, level, padding + scene.hair())
}

fn expect_largest_scale(
  scene: Scene,
  scale: F64,
  targets: [Target],
  clear: [Rect],
  padding: F64,
  allowance: F64 = 0,
) {
  (zoom, hair) = (scene.zoom, scene.hair())
  margin = padding - max(hair, allowance)
  expect model.largest_scale(targets, clear, zoom, margin) is some(most) and scale <= most
  if model.largest_scale(targets, clear, zoom, padding + hair) is some(least) {
    expect scale >= least or (model.is_level(scale, zoom) and 2 * scale > least)
  }
}

pub fn is_centered(drawn: [Rect], box: Rect, hair: F64) -> Bool {
  left = drawn.map(part => part.left - box.left).min() else return false
  right = drawn.map(part => box.right - part.right).min() else return false
  top = drawn.map(part => part.top - box.top).min() else return false
  bottom = drawn.map(part => box.bottom - part.bottom).min() else return false
  (left - right).abs() <= 2 * hair and (top - bottom).abs() <= 2 * hair
}

fn expect_no_needless_loss(scene: Scene, framing: Framing) {
  framed = placed(scene, framing, :framed)
  clear = model.clear_rectangles(scene.viewport, scene.panels)
  margin = scene.options.padding + scene.hair()
  for index, target in scene.targets {
    if framing.placements[index] is :framed { continue }
    group = framed.filter(other => other.importance >= target.importance) + [target]
    expect model.largest_scale(group, clear, scene.zoom, margin) is none
  }
}

// An inset chooses among the targets that are left as the main view does.
pub fn expect_full_insets(scene: Scene, framing: Framing) {
  margin = scene.options.insets.padding + scene.hair()
  for number, inset in framing.insets {
    members = placed(scene, framing, :inset(number))
    for index, target in scene.targets {
      placement = framing.placements[index]
      if placement is :framed or (placement is :inset(other) and other <= number) { continue }
      group = members.filter(member => member.importance >= target.importance) + [target]
      expect model.largest_scale(group, [inset.screen], scene.zoom, margin) is none
    }
  }
}

pub fn has_size(inset: View, size: Rect) -> Bool {
  (inset.screen.right - inset.screen.left - size.right).abs() < 1e-9
    and (inset.screen.bottom - inset.screen.top - size.bottom).abs() < 1e-9
}

// Whether one of the dropped targets would fit in an inset of this size.
pub fn is_wanted(scene: Scene, framing: Framing, size: Rect) -> Bool {
  margin = scene.options.insets.padding + scene.hair()
  placed(scene, framing, :dropped)
    .any(target => model.largest_scale([target], [size], scene.zoom, margin) is not none)
}

// Returns the width and height that an inset of this size needs, with a hair to spare.
fn space_for(scene: Scene, size: Rect) -> (F64, F64) {
  border = 2 * scene.options.insets.padding + scene.hair()
  (size.right + border, size.bottom + border)
}

fn drawn_framed(scene: Scene, framing: Framing) -> List<Rect> {
  view = framing.view else return []
  placed(scene, framing, :framed).map(target => model.drawn(view, target))
}

pub fn has_spot(scene: Scene, framing: Framing, size: Rect) -> Bool {
  (width, height) = space_for(scene, size)
  obstacles = drawn_framed(scene, framing) + framing.insets.map(inset => inset.screen)
  model.rooms(scene.viewport, scene.panels)
    .any(room => model.has_spot(room, obstacles, width, height))
}

pub fn can_make_way(scene: Scene, framing: Framing, size: Rect) -> Bool {
  (width, height) = space_for(scene, size)
  drawn = drawn_framed(scene, framing)
  model.rooms(scene.viewport, scene.panels).any(
    room => model.can_make_way(room, drawn, width, height, scene.options.padding, scene.hair())
  )
}

fn has_spot_if_pushed_aside(scene: Scene, framing: Framing, size: Rect) -> Bool {
  (width, height) = space_for(scene, size)
  drawn = drawn_framed(scene, framing)
  rooms = model.rooms(scene.viewport, scene.panels)
  rooms
    .flat_map(room => model.pushed_aside(room, drawn, scene.options.padding, scene.hair()))
    .any(pushed => rooms.any(room => model.has_spot(room, pushed, width, height)))
}

fn expect_insets_where_there_is_space(scene: Scene, framing: Framing) {
  bare = framed_with_no_insets(scene)
  expect placed(scene, framing, :framed) == placed(scene, bare, :framed)
  expect framing.view?.scale == bare.view?.scale
  if framing.insets.is_empty() { expect framing == bare }
  if framing.view is none or scene.options.insets.limit == 0 { return }

  for size in scene.inset_sizes() {
    if framing.insets.first() is some(first) and has_size(first, size) {
      expect framing.insets.all(inset => has_size(inset, size))
      if is_wanted(scene, bare, size) and has_spot(scene, bare, size) {
        expect framing.view == bare.view
      }

      if framing.insets.size < scene.options.insets.limit and is_wanted(scene, framing, size) {
        expect not has_spot(scene, framing, size)
      }

      return
    }

    // This size was passed over, so it has no space, or else it drops more.
    if is_wanted(scene, bare, size) {
      if has_spot(scene, bare, size) or can_make_way(scene, bare, size) {
        expect drops_less(scene, framing, framed_with(scene, size))
      }

      if framing.insets.is_empty() { expect not has_spot_if_pushed_aside(scene, bare, size) }
    }
  }

  expect framing.insets.is_empty()
}

fn framed_with_no_insets(scene: Scene) -> Framing {
  options = Options { ..scene.options, insets: InsetOptions { limit: 0 } }
  frame(scene.targets, scene.viewport, scene.panels, scene.zoom, options)
}

// Returns the answer that I get if I ask for insets of this size.
fn framed_with(scene: Scene, size: Rect) -> Framing {
  insets = InsetOptions { ..scene.options.insets, width: size.right, height: size.bottom }
  options = Options { ..scene.options, insets }
  frame(scene.targets, scene.viewport, scene.panels, scene.zoom, options)
}

// Whether a drops fewer targets than b, at the highest importance where their counts differ.
pub fn drops_less(scene: Scene, a: Framing, b: Framing) -> Bool {
  for importance in scene.targets.map(target => target.importance).sorted().reversed() {
    by_a = placed(scene, a, :dropped).count(target => target.importance == importance)
    by_b = placed(scene, b, :dropped).count(target => target.importance == importance)
    if by_a != by_b { return by_a < by_b }
  }

  false
}

pub fn answers_by_size(scene: Scene) -> List<Framing> {
  scene.inset_sizes().map(size => framed_with(scene, size))
}

pub fn expect_best_size(scene: Scene, framing: Framing) {
  answers = answers_by_size(scene)
  expect answers.has(framing)
  expect not answers.any(answer => drops_less(scene, answer, framing))
}

pub fn expect_every_rule(scene: Scene) {
  framing = frame(scene.targets, scene.viewport, scene.panels, scene.zoom, scene.options)
  expect_nothing_hidden(scene, framing)
  expect_sound_insets(scene, framing)
  expect_closest_view(scene, framing)
  expect_closest_insets(scene, framing)
  expect_padded_insets(scene, framing)
  expect_no_needless_loss(scene, framing)
  expect_full_insets(scene, framing)
  expect_insets_where_there_is_space(scene, framing)
  expect_best_size(scene, framing)
}

test "the rules hold in random scenes" (seed: u32) {
  var rng = random.new(seed)
  for _ in 0..40 { expect_every_rule(scenes.random_scene(edit rng)) }
}

test "the rules hold with no least scale" (seed: u32) {
  var rng = random.new(seed)
  for _ in 0..10 {
    var scene = scenes.random_scene(edit rng)
    scene.zoom.min = 0
    expect_every_rule(scene)
  }
}

test "the rules hold far from the origin" (seed: u32) {
  var rng = random.new(seed)
  for _ in 0..20 {
    var scene = scenes.random_scene(edit rng)
    if rng.chance(0.2) { scene.zoom.min = 0 }
    expect_every_rule(scenes.moved_far_away(edit rng, scene))
  }
}

test "whatever just fits at the least scale is framed" (seed: u32) {
  var rng = random.new(seed)
  for _ in 0..30 {
    var scene = scenes.scene_that_just_fits(edit rng) else continue
    count = scene.targets.size

    // Lesser targets mustn't displace them, and may want insets.
    for _ in 0..rng.below(3) {
      distance = 2000 / scene.zoom.min
      x = distance * F64(rng.between(-2, 2))
      scene.targets.push(Target.at(x, distance * F64(rng.between(-2, 2)), importance: -1))
    }

    framing = frame(scene.targets, scene.viewport, scene.panels, scene.zoom, scene.options)
    expect framing.placements[..count].all(placement => placement is :framed)
    expect_every_rule(scene)
  }
}

test "the rules hold when the targets are over by five billionths of a pixel" {
  expect_every_rule(Scene {
    targets: [
      Target { bounds: Rect(0, -50.0 / 3, 20, 10), marker: Marker { top: 60 } },
      Target.at(0, 0),
    ],
    viewport: Rect(0, 0, 210, 180),
    panels: [],
    zoom: ZoomLimits { min: 6.0000000003, max: 6.0000000003 },
    options: Options { padding: 10 },
  })
}

// The proofs of rules 3 and 5 stop at a greatest scale of 1e20.
test "lifting the greatest scale loses nothing" (seed: u32) {
  var rng = random.new(seed)
  for _ in 0..20 {
    scene = scenes.moved_far_away(edit rng, scenes.random_scene(edit rng))
    lifted = Scene {
      ..scene,
      zoom: ZoomLimits { ..scene.zoom, max: [1e30, F64.max_value()][rng.below(2)] },
    }

    framing = frame(scene.targets, scene.viewport, scene.panels, lifted.zoom, scene.options)
    expect_nothing_hidden(lifted, framing)
    expect_sound_insets(lifted, framing)
    expect_padded_insets(lifted, framing)
    expect_no_needless_loss(scene, framing)

    view = framing.view else continue
    clear = model.clear_rectangles(scene.viewport, scene.panels)
    margin = scene.options.padding + scene.hair()
    least = model.largest_scale(placed(scene, framing, :framed), clear, scene.zoom, margin)
    expect view.scale >= (least else 0)
  }
}

test "the rules hold among dozens of targets" (seed: u32) {
  var rng = random.new(seed)
  var scene = scenes.random_scene(edit rng)
  scene.targets = List.filled_by(rng.between(30, 90), _ => scenes.random_target(edit rng))
  expect_every_rule(scene)
}

test "the rules hold when many insets are wanted" (seed: u32) {
  var rng = random.new(seed)
  for _ in 0..10 {
    scene = scenes.scene_with_outliers(edit rng)
    expect_every_rule(if rng.chance(0.2) { scenes.moved_far_away(edit rng, scene) } else { scene })
  }
}

// A view keeps its scale, or goes to the level just below, or to one above at which it still fits.
fn expect_rounded_from(scene: Scene, view: View, exact: View) {
  expect view.scale == exact.scale
    or view.scale == model.rounded(exact.scale, scene.zoom)
    or (view.scale > exact.scale and model.is_level(view.scale, scene.zoom))
  expect 2 * view.scale > exact.scale
}

// Before any pan, the view is the one without a level, rounded in the same clear rectangle.
fn expect_rounded_in_place(scene: Scene) {
  after = framed_with_no_insets(scene)
  before = framed_with_no_insets(scenes.without_a_level(scene))
  expect after.placements == before.placements
  view = after.view else return
  exact = before.view else panic("the same targets are framed")
  expect_rounded_from(scene, view, exact)
  expect view.scale != exact.scale or view == exact

  framed = placed(scene, after, :framed)
  hair = max(scene.hair(), max(scene.allowance(exact, framed), scene.allowance(view, framed)))
  expect model.rooms(scene.viewport, scene.panels).any(room => {
    is_centered(drawn_framed(scene, before), room, hair)
      and is_centered(drawn_framed(scene, after), room, hair)
      and drawn_framed(scene, after).all(box => has_margin(box, room, scene.options.padding - hair))
      and is_rounded_if_it_can_be(scene, view.scale, framed, room, scene.options.padding)
  })
}

test "the rules hold with a level" (seed: u32) {
  var rng = random.new(seed)
  for _ in 0..30 {
    var scene = match rng.below(4) {
      0 => scenes.scene_with_outliers(edit rng)
      1 => scenes.scene_that_just_fits(edit rng) else continue
      2 => scenes.moved_far_away(edit rng, scenes.random_scene(edit rng))
      else => scenes.random_scene(edit rng)
    }

    if rng.chance(0.2) { scene.zoom.min = 0 }
    scene = scenes.with_a_level(edit rng, scene)
    expect_every_rule(scene)
    expect_rounded_in_place(scene)
  }
}

test "nothing is hidden, however extreme the numbers" (seed: u32) {
  var rng = random.new(seed)
  for _ in 0..200 {
    scene = scenes.extreme_scene(edit rng)
    framing = frame(scene.targets, scene.viewport, scene.panels, scene.zoom, scene.options)
    expect_nothing_hidden(scene, framing)
    expect_sound_insets(scene, framing)
  }
}

test "a level hides nothing and frames the same, however extreme the numbers" (seed: u32) {
  var rng = random.new(seed)
  for _ in 0..100 {
    var scene = scenes.extreme_scene(edit rng)
    before = frame(scene.targets, scene.viewport, scene.panels, scene.zoom, scene.options)
    scene.zoom.level = scenes.extreme_level(edit rng)
    after = frame(scene.targets, scene.viewport, scene.panels, scene.zoom, scene.options)
    expect_nothing_hidden(scene, after)
    expect_sound_insets(scene, after)
    expect placed(scene, after, :framed) == placed(scene, before, :framed)
    if after.view is some(view) and before.view is some(exact) {
      expect_rounded_from(scene, view, exact)
    }
  }
}
