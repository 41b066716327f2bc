import ./options { InsetOptions }
import ./scene { Marker }
import ./zoom { ZoomLimits }

test "a size that shows the strays beats a larger one that drops no more" {
  stage = Stage(Rect(0, 0, 800, 600), [], ZoomLimits { min: 1, max: 20 }, 0)

  // Only a quarter holds the label, and then it has no place for the last target.
  targets = [Target.at(0, 0), Target.at(9000, 0, Marker.centered(150, 20)), Target.at(-9000, 0)]
  main = shots.of_all(stage, targets, [0]) else panic("a point fits")
  sizes = InsetOptions {}.sizes(stage.screen)
  expect arrange(stage, targets, main, [], sizes, 1).has_insets_for([1])

  layout = arrange(stage, targets, main, [2], sizes, 1)
  expect layout.has_insets_for([2]) and layout.insets[0].pose.view.screen.height() == 100
}
