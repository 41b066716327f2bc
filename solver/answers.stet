// Chooses between the usual answer, which keeps the main view's scale, and those that zoom out to
// make room for an inset, or zoom in by setting strays aside.

import ./geometry { Rect, is_at_least }
import ./insets
import ./layouts { Layout }
import ./options { InsetOptions, InsetSize }
import ./rooms { is_one_of }
import ./scene { Target }
import ./shots { Shot, are_indexes, rounding_keeps_closest }
import ./stage { Pose, Stage }
import ./strips { is_closest_beside }
import ./zoom { is_closer, rounding_keeps_order }
import ./strays { Ranking }

// The targets that stay in the main view, those that are set aside, and all that want an inset.
// Setting the strays aside is only worth it at the least scale or closer.
data Step { main: Shot, strays: List<Int>, waiting: List<Int>, least_scale: F64 }

// What a gain has to work with: how many of the ranked targets stay at each step, from the fewest
// up, and the least scale at which a step counts.
data Gain { ranking: Ranking, counts: List<Size>, least_scale: F64 }

data Answer { layout: Layout, merit: Merit }

// What an answer is judged by, in order. Its scale is rounded to a level even if its view can't be,
// so that it doesn't win by being blurred. Its strip is 0 if it has none, and otherwise counts the
// sizes of inset from the largest down.
data Merit { loss: List<Int>, scale: F64, strip: Int, strays: Size }

fn Merit.beats(self, other: Merit) -> Bool {
  if @loss != other.loss { return @loss < other.loss }
  if is_closer(@scale, other.scale) { return true }
  if is_closer(other.scale, @scale) { return false }
  (@strip, @strays) < (other.strip, other.strays)
}

// Returns the best layout that the options allow, given the shot that frames the most.
pub fn best(stage: Stage, targets: [Target], exact: Shot, options: InsetOptions) -> Layout {
  proved require exact.is_composed(stage, targets) and are_valid(targets, options)
  proved require exact.is_staged(stage)

  spec today = exact.raised(stage).rounded(stage)
  claim is_allowed(result, stage, targets, options) and keeps_or_insets(result, today, options)

  // It drops no more than the usual answer, and only zooms out to drop less.
  spec usual_loss = insets.arrange(
    stage,
    targets,
    today,
    [],
    options.sizes(stage.screen),
    options.limit,
  ).loss(targets)
  claim if not options.may_zoom() { result.keeps(today) and result.loss(targets) == usual_loss }

  claim is_no_worse(result.loss(targets), result.main.scale(), usual_loss, today.scale())

  usual = exact.raised(stage)
  sizes = options.sizes(stage.screen)
  plain = insets.arrange(stage, targets, usual.rounded(stage), [], sizes, options.limit)
  proof pan_is_allowed(plain, usual, stage, targets, options)
  if not options.may_zoom() or options.limit == 0 { return plain }

  usual_scale = plain.main.scale()
  prove usual_scale == today.scale() and usual_scale > 0
  prove stage.zoom.rounded(usual_scale) >= stage.zoom.rounded(usual.scale())
  waiting = layouts.left_out_of(usual.members, targets)
  start = Step { main: usual, strays: [], waiting, least_scale: 0 }
  var winner = start.answer(stage, targets, plain, 0)
  _ = try_strips(edit winner, stage, targets, start, sizes, options)

  factor = options.gain else return winner.layout
  ranking = Ranking(targets, usual.members)
  counts = strays.steps(stage, targets, ranking, exact.scale(), factor).reversed()
  gain = Gain { ranking, counts, least_scale: factor * usual_scale }
  spec before = winner
  counted = try_gain(edit winner, stage, targets, gain, sizes, options)
  proof gain_does_no_harm(gain, before, winner, today, usual_loss, options)
  if counted.is_empty() { return winner.layout }

  // A size with which no step counts would get its extra step if it were asked for. Leaving the
  // size open mustn't drop more than that, though it's no reason to come closer.
  for number, size in sizes {
    invariant winner.is_sound(stage, targets, options)
      and winner.does_no_harm(today, usual_loss, options)

    if winner.merit.loss.is_empty() or counted.has(number + 1) { continue }

    var alone = winner
    _ = try_gain(edit alone, stage, targets, gain, [size], options)
    proof gain_does_no_harm(gain, winner, alone, today, usual_loss, options)
    if alone.merit.loss < winner.merit.loss { winner = alone }
  }

  winner.layout
}

// Tries the gain's steps with these sizes, and if none counts, each size's extra step. Returns
// the strips, as Merit numbers them, with which one of the first kind counted.
fn try_gain(
  edit winner: Answer,
  stage: Stage,
  targets: [Target],
  gain: Gain,
  sizes: [InsetSize],
  options: InsetOptions,
) -> List<Int> {
  proved require are_valid(targets, options) and options.may_zoom() and gain.is_of(targets)
  proved require winner.is_sound(stage, targets, options)
  proved require every size in sizes { is_at_least(size.padding, 0) }
  claim winner.is_sound(stage, targets, options) and gain.may_replace(old winner, winner)

  counted = try_steps(edit winner, stage, targets, gain, gain.counts, sizes, options)
  if not counted.is_empty() { return counted }

  var extras = sizes
    .filter_map(size => strays.extra_step(stage, targets, gain.ranking, size, gain.least_scale))
    .filter(count => not gain.counts.has(count))
    .sorted()
  extras.dedup()
  _ = try_steps(edit winner, stage, targets, gain, extras, sizes, options)
  []
}

// Tries a step for each of the counts, and returns the strips with which one counted. The closest
// step comes first, since the rest can be skipped if it drops nothing.
fn try_steps(
  edit winner: Answer,
  stage: Stage,
  targets: [Target],
  gain: Gain,
  counts: [Size],
  sizes: [InsetSize],
  options: InsetOptions,
) -> List<Int> {
  proved require are_valid(targets, options) and options.may_zoom() and gain.is_of(targets)
  proved require winner.is_sound(stage, targets, options)
  proved require every size in sizes { is_at_least(size.padding, 0) }
  proved require every count in counts { count <= gain.ranking.order.size }
  claim winner.is_sound(stage, targets, options) and gain.may_replace(old winner, winner)

  var counted = List<Int>()
  for count in counts {
    invariant winner.is_sound(stage, targets, options) and gain.may_replace(old winner, winner)

    // With the furthest first, the search for spots can soon skip the rest in batches.
    exact = shots.of_all(stage, targets, gain.ranking.order[..count].reversed()) else continue
    main = exact.raised(stage)
    step = Step {
      main,
      strays: copy gain.ranking.order[count..],
      waiting: layouts.left_out_of(main.members, targets),
      least_scale: gain.least_scale,
    }

    if not step.might_beat(winner, stage, 0) { break }
    layout = insets.arrange(stage, targets, main.rounded(stage), step.strays, sizes, options.limit)
    proof pan_is_allowed(layout, step.main, stage, targets, options)
    spec before = winner
    if offer(edit winner, stage, targets, step, layout, 0) { counted.push(0) }
    spec between = winner
    counted += try_strips(edit winner, stage, targets, step, sizes, options)
    proof replacing_twice(step, stage, before, between, winner)
    prove gain.may_replace(before, winner)
  }

  counted
}

// Tries a step beside each of these sizes' strips, and returns the strips with which it counted.
fn try_strips(
  edit winner: Answer,
  stage: Stage,
  targets: [Target],
  step: Step,
  sizes: [InsetSize],
  options: InsetOptions,
) -> List<Int> {
  proved require step.main.is_composed(stage, targets) and are_valid(targets, options)
  proved require step.lists_the_rest(targets) and options.may_zoom()
  proved require winner.is_sound(stage, targets, options)
  claim winner.is_sound(stage, targets, options) and step.may_replace(stage, old winner, winner)

  var counted = List<Int>()
  for number, size in options.sizes(stage.screen) {
    if not sizes.has(size) { continue }
    if not step.might_beat(winner, stage, number + 1) { break }
    layout = insets.beside_a_strip(stage, targets, step.main, step.waiting, size, options.limit)
      else continue
    if offer(edit winner, stage, targets, step, layout, number + 1) { counted.push(number + 1) }
  }

  counted
}

// Makes a step's layout the winner, if it counts and is the best so far. Returns whether it counts.
fn offer(
  edit winner: Answer,
  stage: Stage,
  targets: [Target],
  step: Step,
  take layout: Layout,
  strip: Int,
) -> Bool {
  proved require step.lists_the_rest(targets) and layout.main.members == step.main.members
  proved require stage.zoom.allows(layout.main.scale()) and stage.zoom.allows(step.main.scale())
  proved require layout.main.scale() <= step.main.scale() and strip >= 0
  claim step.may_replace(stage, old winner, winner)
  claim identical(winner, old winner)
    or (identical(winner.layout, layout) and winner.is_judged_rightly(targets))

  counts = layout.main.scale() >= step.least_scale and layout.has_insets_for(step.strays)
  if not counts { return false }

  // A strip's scale never rounds to more than its step's, so it can't win on scale alone.
  proof rounding_keeps_order(stage.zoom, layout.main.scale(), step.main.scale())
  answer = step.answer(stage, targets, layout, strip)
  if answer.merit.beats(winner.merit) { winner = answer }
  true
}

fn Step.answer(self, stage: Stage, targets: [Target], take layout: Layout, strip: Int) -> Answer {
  proved require are_indexes(@waiting, targets.size) and stage.zoom.allows(layout.main.scale())

  loss = layouts.loss(layout, targets, @waiting)
  scale = stage.zoom.rounded(layout.main.scale())
  Answer { layout, merit: Merit { loss, scale, strip, strays: @strays.size } }
}

// Whether this step would win if it dropped nothing, and lost no scale to its strip.
fn Step.might_beat(self, winner: Answer, stage: Stage, strip: Int) -> Bool {
  proved require stage.zoom.allows(@main.scale())

  scale = stage.zoom.rounded(@main.scale())
  Merit { loss: [], scale, strip, strays: @strays.size }.beats(winner.merit)
}

spec fn are_valid(targets: [Target], options: InsetOptions) -> Bool {
  options.is_valid() and every target in targets { target.is_valid() }
}

// Whether a layout is sound, and its main view is as close as any, or as one strip allows,
// but for rounding down to a level.
pub spec fn is_allowed(
  layout: Layout,
  stage: Stage,
  targets: [Target],
  options: InsetOptions,
) -> Bool {
  layout.is_sound(stage, targets)
    and layout.insets.size <= options.limit
    and layout.main.is_lean(targets)
    and is_exact_unless_tight(layout.main, stage, options)
    and (layout.main.is_closest_but_for_levels(stage, targets)
      or (options.may_zoom()
        and not layout.insets.is_empty()
        and any size in options.sizes(stage.screen) {
          is_closest_beside(layout.main, size, stage, targets)
        }))
}

// Whether a shot is exact, or its group has a reason not to be at that scale, in a room or beside a
// strip. It may have been panned away from there.
pub spec fn is_exact_unless_tight(main: Shot, stage: Stage, options: InsetOptions) -> Bool {
  not main.pose.is_squeezed or any pose: Pose {
    pose.is_squeezed
      and pose.view.scale == main.scale()
      and stage.presents(pose, main.group)
      and stage.is_excused(pose, main.group)
      and is_a_room_or_rest(pose.slot.box(), stage, options)
  }
}

pub spec fn is_a_room_or_rest(box: Rect, stage: Stage, options: InsetOptions) -> Bool {
  is_one_of(box, stage.rooms)
    or (options.may_zoom()
      and any size in options.sizes(stage.screen) { strips.is_a_rest(box, size, stage) })
}

proof fn pan_is_allowed(
  layout: Layout,
  main: Shot,
  stage: Stage,
  targets: [Target],
  options: InsetOptions,
) {
  require main.is_composed(stage, targets), main.has_its_level(stage)
  require layout.is_sound(stage, targets), layout.insets.size <= options.limit
  require layout.keeps(main.rounded(stage))
  claim is_allowed(layout, stage, targets, options)

  rounding_keeps_closest(main, layout.main, stage, targets)
}

// Whether a layout frames the usual targets, but for strays that are in insets and have paid off.
pub spec fn keeps_or_insets(layout: Layout, usual: Shot, options: InsetOptions) -> Bool {
  (every index in layout.main.members { usual.members.has(index) })
    and every index in usual.members {
      layout.main.members.has(index)
        or (layout.has_inset_for(index)
          and options.gain is some(gain)
          and layout.main.scale() >= gain * usual.scale())
    }
}

// Whether an answer drops less than the usual one, or as little at no smaller a scale.
pub spec fn is_no_worse(loss: [Int], scale: F64, usual_loss: [Int], usual_scale: F64) -> Bool {
  loss < usual_loss or (loss == usual_loss and scale >= usual_scale)
}

spec fn Step.lists_the_rest(self, targets: [Target]) -> Bool {
  are_indexes(@waiting, targets.size) and @waiting == layouts.all_but(@main.members, targets)
}

spec fn Answer.is_sound(self, stage: Stage, targets: [Target], options: InsetOptions) -> Bool {
  is_allowed(@layout, stage, targets, options) and @is_judged_rightly(targets)
}

spec fn Answer.is_judged_rightly(self, targets: [Target]) -> Bool {
  @merit.loss == @layout.loss(targets)
}

// Whether trying this step could turn one winner into the other. A strip never wins a tie in loss
// from an answer that has none and is as close.
spec fn Step.may_replace(self, stage: Stage, before: Answer, after: Answer) -> Bool {
  require stage.zoom.allows(@main.scale())

  identical(before, after)
    or (after.layout.main.members == @main.members
      and after.layout.main.scale() >= @least_scale
      and (every index in @strays { after.layout.has_inset_for(index) })
      and (after.merit.loss < before.merit.loss
        or (after.merit.loss == before.merit.loss
          and not (before.merit.strip == 0
            and before.merit.strays == 0
            and before.merit.scale >= stage.zoom.rounded(@main.scale())))))
}

spec fn Gain.is_of(self, targets: [Target]) -> Bool {
  @ranking.is_of(targets) and every count in @counts { count <= @ranking.order.size }
}

// Whether trying some of this gain's steps could turn one winner into the other.
spec fn Gain.may_replace(self, before: Answer, after: Answer) -> Bool {
  Layout { main, .. } = after.layout
  identical(before, after)
    or (main.scale() >= @least_scale
      and (after.merit.loss < before.merit.loss or after.merit.loss == before.merit.loss)
      and (every index in main.members { @ranking.order.has(index) })
      and every index in @ranking.order {
        main.members.has(index) or after.layout.has_inset_for(index)
      })
}

spec fn Answer.does_no_harm(self, usual: Shot, usual_loss: [Int], options: InsetOptions) -> Bool {
  keeps_or_insets(@layout, usual, options)
    and is_no_worse(@merit.loss, @layout.main.scale(), usual_loss, usual.scale())
}

proof fn gain_does_no_harm(
  gain: Gain,
  before: Answer,
  after: Answer,
  usual: Shot,
  usual_loss: [Int],
  options: InsetOptions,
) {
  spec factor = options.gain else 0

  require is_at_least(factor, 2), usual.scale() > 0, gain.least_scale == factor * usual.scale()
  require every index in gain.ranking.order { usual.members.has(index) }
  require every index in usual.members { gain.ranking.order.has(index) }
  require before.does_no_harm(usual, usual_loss, options), gain.may_replace(before, after)

  claim after.does_no_harm(usual, usual_loss, options)

  gain_is_no_loss(factor, usual.scale())
}

proof fn gain_is_no_loss(gain: F64, scale: F64) {
  require is_at_least(gain, 2), scale > 0
  claim gain * scale >= scale
}

proof fn replacing_twice(step: Step, stage: Stage, a: Answer, b: Answer, c: Answer) {
  require stage.zoom.allows(step.main.scale()),
    step.may_replace(stage, a, b),
    step.may_replace(stage, b, c)
  claim step.may_replace(stage, a, c)
}
