import ./scene { Marker }
import ./zoom { ZoomLimits }

test "a size that shows the strays beats a larger one that drops no more" {
  stage = Stage(Rect(0, 0, 800, 600), [], ZoomLimits { min: 1, max: 20 }, 0)

  // Only a quarter holds the label, and then it has no place for the last target.
  targets = [Target.at(0, 0), Target.at(9000, 0, Marker.centered(150, 20)), Target.at(-9000, 0)]
  main = shots.of_all(stage, targets, [0]) else panic("a point fits")
  sizes = inset_sizes(stage.screen, InsetOptions {})
  expect usual_layout(stage, targets, main, sizes, 1).has_insets_for([1])

  answers = Step(targets, main, strays: [2]).answers_with_no_strip(stage, targets, sizes, 1)
  expect answers.all(answer => answer.layout.has_insets_for([2]))
  expect answers.map(answer => answer.layout.insets[0].pose.view.screen.height()) == [100.0, 75.0]
  expect not answers[1].merit.beats(answers[0].merit)
}
