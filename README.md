# framing
A Stet package for a zoom-to-fit button. It chooses the pan and zoom that show a set of targets in the part of a viewport that no panel covers, allowing for pins and labels that don't scale. If they can't all fit within your zoom limits, it frames the most important, and puts the rest in insets or drops them.

Add it to your project with `stet add DIR local/framing`, where DIR is this folder.

```stet
import local/framing { Marker, Rect, Target, ZoomLimits }

fn main() {
  pin = Marker.pin(20, 30)
  targets = [
    Target.at(0, 0, pin, importance: 1),
    Target.at(100, 40, pin, importance: 1),
    Target.at(9000, 9000, pin),
  ]

  viewport = Rect(0, 0, 800, 600)  // x, y, width and height
  sidebar = Rect(0, 0, 280, 600)
  plan = framing.frame(targets, viewport, [sidebar], ZoomLimits { min: 1, max: 20 })

  // There's no view if nothing can be framed, and then the map should stay as it is.
  if plan.view is some(view) {
    Console.print("center {view.center.x}, {view.center.y} at scale {view.scale}")
  }

  Console.print("{plan.placements}")
}
```
```
center 22, 17 at scale 5
[framed, framed, inset(0)]
```

demo/main.stet draws a map with panels, labels and two insets: `stet run demo/main.stet > map.svg`.

## What you pass
`frame(targets, viewport, panels, zoom, options)` fails with an `InvalidInput` that names the culprit if a size is negative, a number isn't finite or the zoom limits allow no scale.

| | |
|-|-|
| `Target { bounds, marker, importance }` | A rectangle of the world, or with `Target.at(x, y)` a point. A higher importance is kept first. |
| `Marker { left, top, right, bottom }` | How many pixels a pin and its label reach beyond each edge of the target. `Marker.pin(width, height)` stands on a point, and `Marker.centered(width, height)` surrounds it. |
| `viewport`, `panels` | Rectangles in screen pixels. Panels may overlap, or stick out of the viewport. |
| `ZoomLimits { min, max }` | In pixels for each unit of the world. A target is only left out if it can't be framed within them, so `min` decides what counts as distant. |
| `Options { padding, insets }` | Optional. The padding is the pixels to leave around the framed targets, 0 by default. |
| `InsetOptions { limit, width, height, padding }` | By default there's at most one inset, with 8 pixels on both sides of its border. It's a quarter as wide and high as the viewport, or down to an eighth if space is short. `limit: 0` turns insets off. |

The world is flat, and y grows downward as on the screen. So project a map's coordinates first, and negate y if it grows upward.

## What you get
| | |
|-|-|
| `view` | A `View { screen, center, scale }`, or none. The center is the point of the world to draw at the middle of the whole viewport. `view.to_screen(point)` and `view.footprint(target)` say where things land. |
| `insets` | A View for each inset, to draw over the main one in its own `screen` rectangle. |
| `placements` | For each target, in order: `:framed`, `:inset(index)` or `:dropped`. |

The main view pans to make way for an inset, but never zooms out for one. So if the framed targets fill the screen, distant ones are dropped. To be sure of the space, pass a corner as a panel, and then frame the dropped targets with that corner as the viewport.

## What's proved
These hold for every input, with the rounding of floats included, where `view.footprint` puts each target.
- A framed target is in the viewport with its whole marker, and no panel or inset covers any of it.
- A target in an inset is all inside it. Each inset is in the viewport, and overlaps no panel and no other inset.
- Every scale is above 0 and within your limits.
- Each target is listed once, and there's a view exactly when one is framed.
- The search overlooks no clear rectangle, and takes the largest of the scales that it finds for them.
- A call always ends, and only fails for the invalid input above.

## What's only tested
The proofs don't say that anything gets framed. These are checked on random scenes, against a slow model that shares no code with the package:
- The scale is the largest that fits in any one clear rectangle, and the padding is kept. Both hold to within rounding.
- A target is left out of the main view only if it doesn't fit with the framed ones that are at least as important.
- `footprint`, and the tests of whether rectangles overlap, which the proofs rely on, mean what they should.

Examples test how ties are broken, and when and where an inset is proposed. That a call never panics is tested too, on numbers up to the largest float.

## Speed
test/large.stet times these. A million targets that all fit take about 0.1 s. Choosing among 100,000 that don't takes about 0.3 s, and 1,000 panels take 0.15 s. The worst case is quadratic, when thousands of labels all differ in length and get shorter toward the edge: 10,000 of those take 0.7 s.
