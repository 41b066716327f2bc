// Chooses between today's answer, which never zooms out for an inset, and those that make room.

import ./geometry { is_at_least }
import ./insets { InsetOptions, Layout, is_closer }
import ./scene { Target }
import ./shots { Shot }
import ./stage { Stage }

// A layout, and what it's judged by. Its strip is 0 if it has none, and otherwise counts the sizes
// of inset from the largest down.
data Answer { layout: Layout, loss: List<Int>, strip: Int }

// Returns the best layout that the options allow, given the shot that frames the most.
pub fn best(stage: Stage, targets: [Target], usual: Shot, options: InsetOptions) -> Layout {
  proved require usual.is_sound(stage, targets)
    and is_at_least(stage.padding, 0)
    and options.is_valid()
  proved require every target in targets { target.is_valid() }
  claim result.is_sound(stage, targets) and result.insets.size <= options.limit
  claim result.main.members == usual.members
  claim if not options.may_zoom_out() or result.insets.is_empty() { result.keeps(usual) }

  today = insets.arrange(stage, targets, usual, options)
  if not options.may_zoom_out() or options.limit == 0 { return today }

  waiting = insets.left_out_of(usual, targets)
  var winner = Answer { layout: today, loss: insets.loss(today, targets, waiting), strip: 0 }
  for number, format in insets.formats(stage.screen, options) {
    layout =
      insets.beside_a_strip(stage, targets, usual, waiting, format, options.limit) else continue
    answer = Answer { layout, loss: insets.loss(layout, targets, waiting), strip: number + 1 }
    if answer.beats(winner) { winner = answer }
  }

  winner.layout
}

fn Answer.beats(self, other: Answer) -> Bool {
  if @loss != other.loss { return @loss < other.loss }
  if is_closer(@scale(), other.scale()) { return true }
  if is_closer(other.scale(), @scale()) { return false }
  @strip < other.strip
}

fn Answer.scale(self) -> F64 { @layout.main.view.scale }
