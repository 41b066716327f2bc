// Checks an answer that may make room or set strays aside, against the model and the usual answer.

import framing { Framing, InsetOptions, Rect, Target }
import ./checks { answer_to, answer_with, drops_less, placed }
import ./model { Scene }
import ./scenes

// Scales that are this nearly the same count as equal.
const tie = 1 + 1e-7

pub fn usual_answer(scene: Scene) -> Framing {
  answer_with(scene, InsetOptions { ..scene.options.insets, make_room: false, gain: none })
}

pub fn framed_indexes(framing: Framing) -> List<Int> {
  List
    .filled_by(framing.placements.size, index => index)
    .filter(index => framing.placements[index] is :framed)
}

// Returns a scale that the targets are sure to get in one of the boxes, however floats round. With
// a level, it's rounded down.
fn sure_scale(scene: Scene, targets: [Target], boxes: [Rect]) -> F64? {
  model.largest_scale(targets, boxes, scene.zoom, scene.options.padding + scene.hair())
    .map(scale => model.rounded(scale, scene.zoom))
}

pub fn expect_no_harm(scene: Scene, framing: Framing, usual: Framing) {
  checks.expect_nothing_hidden(scene, framing)
  checks.expect_sound_insets(scene, framing)
  expect not drops_less(scene, usual, framing)
  for index, placement in framing.placements {
    expect (usual.placements[index] is :framed) or placement is not :framed
    expect (usual.placements[index] is not :framed) or placement is not :dropped
  }

  if framed_indexes(framing) != framed_indexes(usual) {
    expect scene.options.insets.gain is some(gain)
      and framing.view is some(view)
      and usual.view is some(usual_view)
      and view.scale >= gain * usual_view.scale
  } else if not drops_less(scene, framing, usual) {
    expect framing == usual
  }
}

// The view is as close as any, or else it's in the middle of what its size's best strip leaves.
fn expect_closest_or_beside_a_strip(scene: Scene, framing: Framing, size: Rect) {
  view = framing.view else return
  framed = placed(scene, framing, :framed)
  hair = max(scene.hair(), scene.allowance(view, framed))
  margin = scene.options.padding - hair
  drawn = framed.map(target => model.drawn(view, target))
  rooms = model.rooms(scene.viewport, scene.panels)
  rests = scene.rests_for(size)
  expect rooms.any(room => drawn.all(box => checks.has_margin(box, room, margin)))
  expect (rooms + rests).any(box => {
    model.fits_at(framed, box, view.scale, margin)
      and checks.is_rounded_if_it_can_be(scene, view.scale, framed, box, scene.options.padding)
  })

  if view.scale >= (sure_scale(scene, framed, rooms) else 0) { return }

  expect view.scale * tie >= (sure_scale(scene, framed, rests) else 0)
  expect rests.any(rest => {
    drawn.all(box => checks.has_margin(box, rest, margin))
      and checks.is_centered(drawn, rest, hair)
      and view.scale >= (sure_scale(scene, framed, [rest]) else 0)
  })
}

// If one inset would do for all the others, the answer drops nothing. It's at least as close as a
// view of those that are kept, beside that size's strip or with none, so long as that view counts.
// Returns whether one is sure to.
fn expect_no_worse_than(scene: Scene, framing: Framing, kept: [Int], least_scale: F64) -> Bool {
  if scene.options.insets.limit == 0 { return false }

  others = List
    .filled_by(scene.targets.size, index => index)
    .filter(index => not kept.has(index))
    .map(index => scene.targets[index])
  alone = Scene { ..scene, targets: kept.map(index => scene.targets[index]) }
  bare = usual_answer(alone)

  margin = scene.options.insets.padding + scene.hair()
  var counts = false
  for size in scene.inset_sizes() {
    if model.largest_scale(others, [size], scene.zoom, margin) is none { continue }

    has_space = checks.has_spot(alone, bare, size) or checks.can_make_way(alone, bare, size)
    boxes = if has_space {
      model.rooms(scene.viewport, scene.panels)
    } else {
      scene.rests_for(size)
    }

    scale = sure_scale(scene, alone.targets, boxes) else continue
    if scale < least_scale { continue }

    expect not framing.placements.has(:dropped)
    expect framing.view is some(view) and view.scale * tie >= scale
    counts = true
  }

  counts
}

// The strays are those of a step, or of an extra step if none counts, and no other does better.
fn expect_best_step(scene: Scene, framing: Framing, framed: [Int], gain: F64, wanted: F64) {
  // These only differ if a step's targets fit with nothing to spare, which is up to rounding.
  (loose, tight) = (scene.options.padding - scene.hair(), scene.options.padding + scene.hair())
  exact = usual_answer(scenes.without_a_level(scene)).view else panic("a level drops nothing")
  sure = model.steps(scene, framed, exact.scale, gain, tight)
  possible = model.steps(scene, framed, exact.scale, gain, loose)
  extras = scene.inset_sizes().map(
    size => (
      model.extra_step(scene, framed, size, wanted, tight),
      model.extra_step(scene, framed, size, wanted, loose),
    )
  )

  (steps, chosen) = (sure + possible, framed_indexes(framing))
  expect chosen == framed or steps.has(chosen) or extras.any(((a, b)) => a == chosen or b == chosen)

  // If everything is usually framed, any step that counts beats that.
  is_all_framed = framed.size == scene.targets.size
  for kept in sure.filter(kept => possible.has(kept)) {
    counts = expect_no_worse_than(scene, framing, kept, wanted)
    if counts { expect steps.has(chosen) }
  }

  if steps.is_empty() or (is_all_framed and not steps.has(chosen)) {
    for (kept, if_loose) in extras {
      if kept is some(staying) and kept == if_loose {
        _ = expect_no_worse_than(scene, framing, staying, wanted)
      }
    }
  }

  // A size that's asked for has just its own extra step, which it may take when another size's step
  // counts. Otherwise the answer is that of one of the sizes.
  answers = checks.answers_by_size(scene)
  expect not answers.any(answer => drops_less(scene, answer, framing))
  if (answers + [framing]).all(answer => (steps + [framed]).has(framed_indexes(answer))) {
    expect answers.has(framing)
  }
}

pub fn expect_zooming_rules(scene: Scene) {
  (framing, usual) = (answer_to(scene), usual_answer(scene))
  expect_no_harm(scene, framing, usual)
  checks.expect_closest_insets(scene, framing)
  checks.expect_padded_insets(scene, framing)
  checks.expect_full_insets(scene, framing)
  if usual.view is some(usual_view) and scene.options.insets.gain is some(gain) {
    expect_best_step(scene, framing, framed_indexes(usual), gain, gain * usual_view.scale)
  } else {
    checks.expect_best_size(scene, framing)
  }

  if usual.view is none { return }
  _ = expect_no_worse_than(scene, framing, framed_indexes(usual), 0)

  first = framing.insets.first() else return
  size = scene.inset_sizes().first_where(size => checks.has_size(first, size))
    else panic("the inset has a size that isn't allowed")
  expect framing.insets.all(inset => checks.has_size(inset, size))
  expect_closest_or_beside_a_strip(scene, framing, size)
  if framing.insets.size < scene.options.insets.limit and checks.is_wanted(scene, framing, size) {
    expect not checks.has_spot(scene, framing, size)
  }
}
