// Chooses between the usual answer, which keeps the main view's scale, and those that zoom out to
// make room for an inset, or zoom in by setting strays aside.
//
// Each step gives some answers, which are entered in a contest, and Merit.beats decides it.

import ./geometry { Rect, is_at_least }
import ./insets
import ./layouts { Layout }
import ./options { InsetOptions, InsetSize, inset_sizes }
import ./rooms { is_one_of }
import ./scene { Target }
import ./shots { Shot, are_indexes, rounding_keeps_closest }
import ./stage { Pose, Stage }
import ./strays { Ranking }
import ./strips { is_closest_beside }
import ./zoom { is_closer, rounding_keeps_order }

// Returns the best layout that the options allow, given the shot that frames the most, before any
// level has changed its scale.
pub fn best(stage: Stage, targets: [Target], shot: Shot, options: InsetOptions) -> Layout {
  proved require shot.is_composed(stage, targets) and are_valid(targets, options)

  claim is_allowed(result, stage, targets, options)

  // It drops no more than the usual answer, and only zooms out to drop less.
  spec usual_main = shot.raised(stage).rounded(stage)
  spec usual_loss = usual_layout(
    stage,
    targets,
    shot.raised(stage),
    inset_sizes(stage.screen, options),
    options.limit,
  ).loss(targets)
  claim keeps_or_insets(result, usual_main, options)
  claim is_no_worse(result.loss(targets), result.main.scale(), usual_loss, usual_main.scale())
  claim if not options.may_zoom() {
    result.keeps(usual_main) and result.loss(targets) == usual_loss
  }

  unrounded = shot.raised(stage)
  sizes = inset_sizes(stage.screen, options)
  usual = usual_layout(stage, targets, unrounded, sizes, options.limit)
  proof pan_is_allowed(usual, unrounded, stage, targets, options)
  if not options.may_zoom() or options.limit == 0 { return usual }

  usual_scale = usual.main.scale()
  prove usual_scale == usual_main.scale() and usual_scale > 0
  prove stage.zoom.rounded(usual_scale) >= stage.zoom.rounded(unrounded.scale())
  no_strays = Step(targets, unrounded)
  var contest = Contest { winner: no_strays.answer(stage, targets, usual, strip: none) }
  contest.try_strips(stage, targets, no_strays, sizes, options)

  if options.gain is some(factor) {
    gain = Gain { ranking: Ranking(targets, shot.members), needed_scale: factor * usual_scale }
    counts = strays.steps(stage, targets, gain.ranking, shot.scale(), factor).reversed()
    spec before = contest.winner
    contest.try_steps(stage, targets, gain, counts, sizes, options)
    contest.try_extra_steps(stage, targets, gain, counts, sizes, options)
    proof gain_does_no_harm(gain, before, contest.winner, usual_main, usual_loss, options)
  }

  contest.winner.layout
}

// Returns the best layout that takes no strip and sets nothing aside.
pub fn usual_layout(
  stage: Stage,
  targets: [Target],
  unrounded: Shot,
  sizes: [InsetSize],
  limit: Size,
) -> Layout {
  proved require unrounded.is_sound(stage, targets)
  proved require every size in sizes { is_at_least(size.padding, 0) }
  proved require every target in targets { target.is_valid() }
  claim result.is_sound(stage, targets) and result.keeps(unrounded.rounded(stage))
  claim result.insets.size <= limit

  if limit == 0 { return Layout { main: unrounded.rounded(stage) } }

  var answers = Step(targets, unrounded).answers_with_no_strip(stage, targets, sizes, limit)
  if answers.is_empty() { return Layout { main: unrounded.rounded(stage) } }

  var contest = Contest { winner: answers.remove(0) }
  for answer in take answers { contest.enter(answer) }
  contest.winner.layout
}

data Answer { layout: Layout, merit: Merit }

// What an answer is judged by, in order. Its scale is rounded to a level even if its view can't be,
// so that it doesn't win by being blurred. Its strip is the size of inset that it made room for.
data Merit { loss: List<Int>, scale: F64, strip: InsetSize?, strays: Size }

fn Merit.beats(self, other: Merit) -> Bool {
  if @loss != other.loss { return @loss < other.loss }
  if is_closer(@scale, other.scale) { return true }
  if is_closer(other.scale, @scale) { return false }
  if @strip == other.strip { return @strays < other.strays }

  // Having no strip is best, and then having the largest.
  own = @strip else return true
  other.strip is some(size) and own.is_larger_than(size)
}

// The best answer so far, and the sizes of inset with which some step's strays have counted.
data Contest { winner: Answer, sizes_that_gain: List<InsetSize> = [] }

// In a tie, the answer that was entered first wins.
fn Contest.enter(edit self, take answer: Answer) {
  claim identical(@winner, old @winner) or identical(@winner, answer)

  if answer.merit.strays > 0 and answer.layout.inset_size is some(size) {
    @sizes_that_gain.push_unique(size)
  }

  if answer.merit.beats(@winner.merit) { @winner = answer }
}

// The usually framed targets in the order that they stay, and the scale that meets the gain.
data Gain { ranking: Ranking, needed_scale: F64 }

// Tries a step for each count of the targets that stay. The fewest come first, since they're the
// closest, and the rest can be skipped if that step drops nothing.
fn Contest.try_steps(
  edit self,
  stage: Stage,
  targets: [Target],
  gain: Gain,
  counts: [Size],
  sizes: [InsetSize],
  options: InsetOptions,
) {
  proved require may_try(sizes, stage, targets, options) and gain.has_steps(counts, targets)
  proved require @winner.is_sound(stage, targets, options)
  claim @winner.is_sound(stage, targets, options) and gain.may_replace(old @winner, @winner)

  for count in counts {
    invariant @winner.is_sound(stage, targets, options) and gain.may_replace(old @winner, @winner)

    step = gain.step(stage, targets, count) else continue
    if not step.at_best(stage, strip: none).beats(@winner.merit) { break }

    for answer in step.answers_with_no_strip(stage, targets, sizes, options.limit) {
      proof pan_is_allowed(answer.layout, step.main, stage, targets, options)
      @enter(answer)
    }

    @try_strips(stage, targets, step, sizes, options)
  }
}

// Tries the extra steps that are due, once the steps for these counts have been tried.
fn Contest.try_extra_steps(
  edit self,
  stage: Stage,
  targets: [Target],
  gain: Gain,
  tried: [Size],
  sizes: [InsetSize],
  options: InsetOptions,
) {
  proved require may_try(sizes, stage, targets, options) and gain.has_steps(tried, targets)
  proved require @winner.is_sound(stage, targets, options)
  claim @winner.is_sound(stage, targets, options) and gain.may_replace(old @winner, @winner)

  // If no step counted, each size's extra step is a step like any other.
  if @sizes_that_gain.is_empty() {
    @try_steps(stage, targets, gain, gain.extra_steps(stage, targets, sizes, tried), sizes, options)
    return
  }

  // Otherwise, a size with which none counted would still get its extra step if it were asked for.
  // By rule 10, leaving the size open mustn't drop more, though that's no reason to come closer.
  for size in sizes.filter(size => not @sizes_that_gain.has(size)) {
    if @winner.merit.loss.is_empty() { break }

    extra = gain.extra_steps(stage, targets, [size], tried)
    var if_asked = Contest { winner: @winner }
    if_asked.try_steps(stage, targets, gain, extra, [size], options)
    if if_asked.winner.merit.loss < @winner.merit.loss { @enter(if_asked.winner) }
  }
}

// Tries a step beside the strip for each of these sizes, which go from the largest down.
fn Contest.try_strips(
  edit self,
  stage: Stage,
  targets: [Target],
  step: Step,
  sizes: [InsetSize],
  options: InsetOptions,
) {
  proved require may_try(sizes, stage, targets, options)
  proved require step.main.is_composed(stage, targets) and step.lists_the_rest(targets)
  proved require @winner.is_sound(stage, targets, options)
  claim @winner.is_sound(stage, targets, options) and step.may_replace(stage, old @winner, @winner)

  for size in sizes {
    invariant @winner.is_sound(stage, targets, options)
      and step.may_replace(stage, old @winner, @winner)

    if not step.at_best(stage, strip: size).beats(@winner.merit) { break }
    layout = insets.beside_a_strip(stage, targets, step.main, step.waiting, size, options.limit)
      else continue

    // A strip's scale never rounds to more than its step's, so it can't win on scale alone.
    proof rounding_keeps_order(stage.zoom, layout.main.scale(), step.main.scale())
    if step.counts_in(layout) { @enter(step.answer(stage, targets, layout, strip: size)) }
  }
}

// Returns the step at which this many targets stay.
fn Gain.step(self, stage: Stage, targets: [Target], count: Size) -> Step? {
  proved require @has_steps([count], targets) and every target in targets { target.is_valid() }

  // With the furthest first, the search for spots can soon skip the rest in batches.
  shot = try shots.of_all(stage, targets, @ranking.order[..count].reversed())
  Step(targets, shot.raised(stage), copy @ranking.order[count..], @needed_scale)
}

// Returns how many targets stay at each of these sizes' extra steps, from the fewest up. It leaves
// out any that have been tried.
fn Gain.extra_steps(
  self,
  stage: Stage,
  targets: [Target],
  sizes: [InsetSize],
  tried: [Size],
) -> List<Size> {
  proved require @ranking.is_of(targets)
  claim @has_steps(result, targets)

  var counts = sizes
    .filter_map(size => strays.extra_step(stage, targets, @ranking, size, @needed_scale))
    .filter(count => not tried.has(count))
    .sorted()
  counts.dedup()
  counts
}

// The targets that stay in the main view, before it's rounded down, those that are set aside, and
// all that want an inset. Setting the strays aside is only worth it at the needed scale or closer.
data Step { main: Shot, strays: List<Int>, waiting: List<Int>, needed_scale: F64 }

fn Step.new(
  targets: [Target],
  take main: Shot,
  take strays: List<Int> = [],
  needed_scale: F64 = 0,
) -> Step {
  waiting = layouts.left_out_of(main.members, targets)
  Step { main, strays, waiting, needed_scale }
}

// Returns the answers that count with no strip, starting with that for the first choice of size.
// They only differ in what they drop, so it stops at one that drops nothing.
fn Step.answers_with_no_strip(
  self,
  stage: Stage,
  targets: [Target],
  sizes: [InsetSize],
  limit: Size,
) -> List<Answer> {
  proved require @main.is_sound(stage, targets) and @lists_the_rest(targets)
  proved require every size in sizes { is_at_least(size.padding, 0) }
  proved require every target in targets { target.is_valid() }
  claim every answer in result { @gives_with_no_strip(answer, stage, targets, limit) }

  main = @main.rounded(stage)
  if main.scale() < @needed_scale { return [] }

  first = insets.first_with_space(stage, targets, main, @waiting, sizes, limit) else return []
  others = sizes.filter(size => size != first.inset_size)
  var answers = List<Answer>()
  if @counts_in(first) { answers.push(@answer(stage, targets, first, strip: none)) }
  for size in others {
    invariant every answer in answers { @gives_with_no_strip(answer, stage, targets, limit) }

    if answers.any(answer => answer.merit.loss.is_empty()) { break }
    layout = insets.first_with_space(stage, targets, main, @waiting, [size], limit) else continue
    if @counts_in(layout) { answers.push(@answer(stage, targets, layout, strip: none)) }
  }

  answers
}

fn Step.counts_in(self, layout: Layout) -> Bool {
  layout.main.scale() >= @needed_scale and layout.has_insets_for(@strays)
}

fn Step.answer(
  self,
  stage: Stage,
  targets: [Target],
  take layout: Layout,
  strip: InsetSize?,
) -> Answer {
  proved require are_indexes(@waiting, targets.size) and stage.zoom.allows(layout.main.scale())

  loss = layouts.loss(layout, targets, @waiting)
  scale = stage.zoom.rounded(layout.main.scale())
  Answer { layout, merit: Merit { loss, scale, strip, strays: @strays.size } }
}

// Returns the merit that this step would have if it dropped nothing, and lost no scale to a strip.
fn Step.at_best(self, stage: Stage, strip: InsetSize?) -> Merit {
  proved require stage.zoom.allows(@main.scale())

  Merit { loss: [], scale: stage.zoom.rounded(@main.scale()), strip, strays: @strays.size }
}

spec fn are_valid(targets: [Target], options: InsetOptions) -> Bool {
  options.is_valid() and every target in targets { target.is_valid() }
}

// Whether the options let the main view zoom for insets of each of these sizes.
spec fn may_try(
  sizes: [InsetSize],
  stage: Stage,
  targets: [Target],
  options: InsetOptions,
) -> Bool {
  are_valid(targets, options) and options.may_zoom() and every size in sizes {
    any allowed in inset_sizes(stage.screen, options) { identical(allowed, size) }
  }
}

// Whether a layout is sound, and its main view is as close as any, or as one strip allows,
// but for rounding down to a level.
pub spec fn is_allowed(
  layout: Layout,
  stage: Stage,
  targets: [Target],
  options: InsetOptions,
) -> Bool {
  layout.is_sound(stage, targets)
    and layout.insets.size <= options.limit
    and layout.main.is_lean(targets)
    and is_exact_unless_tight(layout.main, stage, options)
    and (layout.main.is_closest_but_for_levels(stage, targets)
      or (options.may_zoom()
        and not layout.insets.is_empty()
        and any size in inset_sizes(stage.screen, options) {
          is_closest_beside(layout.main, size, stage, targets)
        }))
}

// Whether a shot is exact, or its group has a reason not to be at that scale, in a room or beside a
// strip. It may have been panned away from there.
pub spec fn is_exact_unless_tight(main: Shot, stage: Stage, options: InsetOptions) -> Bool {
  not main.pose.is_squeezed or any pose: Pose {
    pose.is_squeezed
      and pose.view.scale == main.scale()
      and stage.presents(pose, main.group)
      and stage.is_excused(pose, main.group)
      and is_a_room_or_rest(pose.slot.box(), stage, options)
  }
}

pub spec fn is_a_room_or_rest(box: Rect, stage: Stage, options: InsetOptions) -> Bool {
  is_one_of(box, stage.rooms)
    or (options.may_zoom()
      and any size in inset_sizes(stage.screen, options) { strips.is_a_rest(box, size, stage) })
}

proof fn pan_is_allowed(
  layout: Layout,
  main: Shot,
  stage: Stage,
  targets: [Target],
  options: InsetOptions,
) {
  require main.is_composed(stage, targets), main.has_its_level(stage)
  require layout.is_sound(stage, targets), layout.insets.size <= options.limit
  require layout.keeps(main.rounded(stage))
  claim is_allowed(layout, stage, targets, options)

  rounding_keeps_closest(main, layout.main, stage, targets)
}

// Whether a layout frames the usual targets, but for strays that are in insets and have paid off.
pub spec fn keeps_or_insets(layout: Layout, usual: Shot, options: InsetOptions) -> Bool {
  (every index in layout.main.members { usual.members.has(index) })
    and every index in usual.members {
      layout.main.members.has(index)
        or (layout.has_inset_for(index)
          and options.gain is some(gain)
          and layout.main.scale() >= gain * usual.scale())
    }
}

// Whether an answer drops less than the usual one, or as little at no smaller a scale.
pub spec fn is_no_worse(loss: [Int], scale: F64, usual_loss: [Int], usual_scale: F64) -> Bool {
  loss < usual_loss or (loss == usual_loss and scale >= usual_scale)
}

spec fn Answer.is_sound(self, stage: Stage, targets: [Target], options: InsetOptions) -> Bool {
  is_allowed(@layout, stage, targets, options) and @is_judged_rightly(targets)
}

spec fn Answer.is_judged_rightly(self, targets: [Target]) -> Bool {
  @merit.loss == @layout.loss(targets)
}

spec fn Step.lists_the_rest(self, targets: [Target]) -> Bool {
  are_indexes(@waiting, targets.size) and @waiting == layouts.all_but(@main.members, targets)
}

spec fn Step.gives_with_no_strip(
  self,
  answer: Answer,
  stage: Stage,
  targets: [Target],
  limit: Int,
) -> Bool {
  require @main.is_staged(stage)

  layout = answer.layout
  layout.is_sound(stage, targets)
    and layout.keeps(@main.rounded(stage))
    and layout.insets.size <= limit
    and layout.main.scale() >= @needed_scale
    and (every index in @strays { layout.has_inset_for(index) })
    and answer.is_judged_rightly(targets)
}

// Whether trying this step could turn one winner into the other. A strip never wins a tie in loss
// from an answer that has none and is as close.
spec fn Step.may_replace(self, stage: Stage, before: Answer, after: Answer) -> Bool {
  require stage.zoom.allows(@main.scale())

  identical(before, after)
    or (after.layout.main.members == @main.members
      and after.layout.main.scale() >= @needed_scale
      and (every index in @strays { after.layout.has_inset_for(index) })
      and (after.merit.loss < before.merit.loss
        or (after.merit.loss == before.merit.loss
          and not (before.merit.strip is none
            and before.merit.strays == 0
            and before.merit.scale >= stage.zoom.rounded(@main.scale())))))
}

spec fn Gain.has_steps(self, counts: [Size], targets: [Target]) -> Bool {
  @ranking.is_of(targets) and every count in counts { count <= @ranking.order.size }
}

// Whether trying some of this gain's steps could turn one winner into the other.
spec fn Gain.may_replace(self, before: Answer, after: Answer) -> Bool {
  Layout { main, .. } = after.layout
  identical(before, after)
    or (main.scale() >= @needed_scale
      and (after.merit.loss < before.merit.loss or after.merit.loss == before.merit.loss)
      and (every index in main.members { @ranking.order.has(index) })
      and every index in @ranking.order {
        main.members.has(index) or after.layout.has_inset_for(index)
      })
}

spec fn Answer.does_no_harm(self, usual: Shot, usual_loss: [Int], options: InsetOptions) -> Bool {
  keeps_or_insets(@layout, usual, options)
    and is_no_worse(@merit.loss, @layout.main.scale(), usual_loss, usual.scale())
}

proof fn gain_does_no_harm(
  gain: Gain,
  before: Answer,
  after: Answer,
  usual: Shot,
  usual_loss: [Int],
  options: InsetOptions,
) {
  spec factor = options.gain else 0

  require is_at_least(factor, 2), usual.scale() > 0, gain.needed_scale == factor * usual.scale()
  require every index in gain.ranking.order { usual.members.has(index) }
  require every index in usual.members { gain.ranking.order.has(index) }
  require before.does_no_harm(usual, usual_loss, options), gain.may_replace(before, after)

  claim after.does_no_harm(usual, usual_loss, options)

  gain_is_no_loss(factor, usual.scale())
}

proof fn gain_is_no_loss(gain: F64, scale: F64) {
  require is_at_least(gain, 2), scale > 0
  claim gain * scale >= scale
}
