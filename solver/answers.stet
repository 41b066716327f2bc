// Chooses between today's answer, which keeps the main view's scale, and those that zoom out to
// make room for an inset, or zoom in by setting strays aside.

import ./geometry { is_at_least }
import ./insets { InsetOptions, Layout, is_closer }
import ./scene { Target }
import ./shots { Shot }
import ./stage { Stage }
import ./strays

// The targets that stay in the main view, those that are set aside, and all that want an inset.
// Setting the strays aside is only worth it at the least scale or closer.
data Step { main: Shot, strays: List<Int>, waiting: List<Int>, least_scale: F64 }

data Answer { layout: Layout, merit: Merit }

// What an answer is judged by, in order. Its strip is 0 if it has none, and otherwise counts the
// sizes of inset from the largest down.
data Merit { loss: List<Int>, scale: F64, strip: Int, strays: Size }

fn Merit.beats(self, other: Merit) -> Bool {
  if @loss != other.loss { return @loss < other.loss }
  if is_closer(@scale, other.scale) { return true }
  if is_closer(other.scale, @scale) { return false }
  (@strip, @strays) < (other.strip, other.strays)
}

// Returns the best layout that the options allow, given the shot that frames the most.
pub fn best(stage: Stage, targets: [Target], usual: Shot, options: InsetOptions) -> Layout {
  proved require usual.is_sound(stage, targets)
    and is_at_least(stage.padding, 0)
    and options.is_valid()
  proved require every target in targets { target.is_valid() }
  claim result.is_sound(stage, targets) and result.insets.size <= options.limit
  claim if options.gain is none { result.main.members == usual.members }
  claim if not options.may_zoom() or result.insets.is_empty() { result.keeps(usual) }

  today = insets.arrange(stage, targets, usual, [], options)
  if not options.may_zoom() or options.limit == 0 { return today }

  waiting = insets.left_out_of(usual, targets)
  start = Step { main: usual, strays: [], waiting, least_scale: 0 }
  var winner = start.answer(targets, today, 0)
  try_strips(edit winner, stage, targets, start, options)

  gain = options.gain else return winner.layout
  ranking = strays.ranked(targets, usual.members)

  // The closest step comes first, since the rest can be skipped if it drops nothing.
  for count in strays.steps(stage, targets, ranking, usual.view.scale, gain).reversed() {
    // With the furthest first, the search for spots can soon skip the rest in batches.
    main = shots.of_all(stage, targets, ranking[..count].reversed()) else continue
    step = Step {
      main,
      strays: copy ranking[count..],
      waiting: insets.left_out_of(main, targets),
      least_scale: gain * usual.view.scale,
    }

    if not step.might_beat(winner, 0) { break }
    offer(edit winner, targets, step, insets.arrange(stage, targets, main, step.strays, options), 0)
    try_strips(edit winner, stage, targets, step, options)
  }

  winner.layout
}

fn try_strips(
  edit winner: Answer,
  stage: Stage,
  targets: [Target],
  step: Step,
  options: InsetOptions,
) {
  for number, format in insets.formats(stage.screen, options) {
    if not step.might_beat(winner, number + 1) { return }
    layout = insets.beside_a_strip(stage, targets, step.main, step.waiting, format, options.limit)
      else continue
    offer(edit winner, targets, step, layout, number + 1)
  }
}

// Makes a step's layout the winner, if it counts and is the best so far.
fn offer(edit winner: Answer, targets: [Target], step: Step, take layout: Layout, strip: Int) {
  if layout.main.view.scale < step.least_scale or not layout.has_insets_for(step.strays) { return }

  answer = step.answer(targets, layout, strip)
  if answer.merit.beats(winner.merit) { winner = answer }
}

fn Step.answer(self, targets: [Target], take layout: Layout, strip: Int) -> Answer {
  loss = insets.loss(layout, targets, @waiting)
  merit = Merit { loss, scale: layout.main.view.scale, strip, strays: @strays.size }
  Answer { layout, merit }
}

// Whether this step would win if it dropped nothing, and lost no scale to its strip.
fn Step.might_beat(self, winner: Answer, strip: Int) -> Bool {
  Merit { loss: [], scale: @main.view.scale, strip, strays: @strays.size }.beats(winner.merit)
}
