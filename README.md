# framing
A Stet package for a zoom-to-fit button. It chooses the pan and zoom that show a set of targets in the part of a viewport that no panel covers, allowing for pins and labels that don't scale. If they can't all fit within your zoom limits, it frames the most important, and puts the rest in insets or drops them.

Add it to your project with `stet add DIR local/framing`, where DIR is this folder.

```stet
import local/framing { Marker, Rect, Target, ZoomLimits }

fn main() {
  pin = Marker.pin(20, 30)
  targets = [
    Target.at(0, 0, pin, importance: 1),
    Target.at(100, 40, pin, importance: 1),
    Target.at(9000, 9000, pin),
  ]

  viewport = Rect(0, 0, 800, 600)  // x, y, width and height
  sidebar = Rect(0, 0, 280, 600)
  plan = framing.frame(targets, viewport, [sidebar], ZoomLimits { min: 1, max: 20 })

  // There's no view if nothing can be framed, and then the map should stay as it is.
  if plan.view is some(view) {
    Console.print("center {view.center.x}, {view.center.y} at scale {view.scale}")
  }

  Console.print("{plan.placements}")
}
```
```
center 22, 17 at scale 5
[framed, framed, inset(0)]
```

demo/main.stet draws a map with panels, labels and two insets: `stet run demo/main.stet > map.svg`.

## What you pass
`frame(targets, viewport, panels, zoom, options)` fails with an `InvalidInput` that names the culprit if a size is negative, a number isn't finite, the zoom limits allow no scale, a level isn't above 0 or a gain is under 2.

| | |
|-|-|
| `Target { bounds, marker, importance }` | A rectangle of the world, or with `Target.at(x, y)` a point. A higher importance is kept first. |
| `Marker { left, top, right, bottom }` | How many pixels a pin and its label reach beyond each edge of the target. `Marker.pin(width, height)` stands on a point, and `Marker.centered(width, height)` surrounds it. |
| `viewport`, `panels` | Rectangles in screen pixels. Panels may overlap, or stick out of the viewport. |
| `ZoomLimits { min, max, level }` | In pixels for each unit of the world. A target is only left out if it can't be framed within them, so `min` decides what counts as distant, unless you give a gain. `level` is optional, and is for a tile map, as described below. |
| `Options { padding, insets }` | Optional. The padding is the pixels to leave between the framed targets and any panel or edge, 0 by default. An inset only keeps its own padding from them. |
| `InsetOptions { limit, width, height, padding, make_room, gain }` | By default there's at most one inset, with 8 pixels on both sides of its border. It's a quarter, a sixth or an eighth as wide and high as the viewport, whichever drops the least by importance. All insets share one size, and a width or a height that you give is obeyed. `limit: 0` turns insets off. `make_room` and `gain` are off by default, and are described below. |

Your least scale may be the one at which your picture just fits. Targets that are too large at that scale by a billionth of a pixel or less are still framed, within a hundred million pixels of the origin. To allow that, when the main view's scale is exactly your least, a framed target may reach past the viewport or under a panel by up to a millionth of a pixel.

A marker may also fill a clear rectangle's whole width or height, inside the padding, as a card beside a sidebar does. It's framed as closely as a slightly smaller one would be, within the same hundred million pixels. That may take the same allowance at any scale, and so may an exact fit at a level. A view that needs no allowance is exact, and an inset never gets one.

If equally important targets can't all be framed, the largest crowd of the most important is preferred. Crowds are measured against the space that the padding and the markers leave in the largest clear rectangle, at your least scale, and one that spans at most a third of that is counted in full. Mixed markers count as the average width and height of those of the most important targets.

The world is flat, and y grows downward as on the screen. So project a map's coordinates first, and negate y if it grows upward.

## What you get
| | |
|-|-|
| `view` | A `View { screen, center, scale }`, or none. The center is the point of the world to draw at the middle of the whole viewport. `view.to_screen(point)` and `view.footprint(target)` say where things land. |
| `insets` | A View for each inset, to draw over the main one in its own `screen` rectangle. |
| `placements` | For each target, in order: `:framed`, `:inset(index)` or `:dropped`. |

An inset's place points to its targets. It lies along an edge of a clear rectangle, with its middle as near in angle as there's space to the line from the middle of the framed targets toward its own center. Later insets take the space that's left.

## Making room, and setting strays aside
By default, the main view pans to make way for an inset, but keeps its scale. So one far pin can crush a city into a few pixels, and if the framed targets fill the screen, distant ones are dropped. Two options change that. Below, "usual" means the same call without them, but with any level.

```stet
import local/framing { InsetOptions, Marker, Options, Rect, Target, ZoomLimits }

fn show(title: Str, targets: [Target], zoom: ZoomLimits, insets: InsetOptions) {
  plan = framing.frame(targets, Rect(0, 0, 800, 600), [], zoom, Options { insets })
  Console.print("{title}: scale {(plan.view?.scale else 0).to_fixed(0)}, {plan.placements}")
}

fn main() {
  // North is up, so y is the latitude negated.
  pin = Marker.pin(20, 30)
  louvre = Target.at(2.338, -48.861, pin)
  eiffel_tower = Target.at(2.294, -48.858, pin)
  new_york = Target.at(-74.006, -40.713, pin)
  paris = Target { bounds: Rect(2.22, -48.91, 0.2, 0.15), importance: 1 }

  // At this least scale the whole world fits, so New York isn't distant.
  world = ZoomLimits { min: 2, max: 50_000 }
  show("as usual", [louvre, eiffel_tower, new_york], world, InsetOptions {})
  show("with a gain", [louvre, eiffel_tower, new_york], world, InsetOptions { gain: 4 })

  // At this one it is, but Paris fills the screen.
  city = ZoomLimits { min: 1000, max: 50_000 }
  show("as usual", [paris, new_york], city, InsetOptions {})
  show("making room", [paris, new_york], city, InsetOptions { make_room: true })
}
```
```
as usual: scale 10, [framed, framed, framed]
with a gain: scale 17727, [framed, framed, inset(0)]
as usual: scale 4000, [framed, dropped]
making room: scale 3420, [framed, inset(0)]
```

**`make_room: true`** lets the main view give up a strip along one edge of a clear rectangle, just deep enough for an inset and its padding. The framed targets go in the middle of the rest. Each size of inset has one strip, which is the one that leaves the largest scale.

**`gain: 4`** moves far targets, or *strays*, into insets if that brings the main view at least 4 times as close. A gain is at least 2, and also turns on making room. Strays are taken in steps, from the furthest from the median of the usually framed targets. Each step takes the fewest that multiply the scale by the gain again. They're never over a third of those targets, or more important than all that stay, and a step only counts if every stray gets an inset, and the view that you get is closer by the gain. If none counts, one extra step is tried for each size of inset. It sets aside the fewest of the furthest that meet the gain beside that size's strip, after any rounding.

A gain can still do nothing, in these cases:
- It can't be met within those limits on strays and your greatest scale, after rounding. With a level of 5, a view that would go from 0.67 to 8 goes from 0.625 to 5, which isn't a gain of 10.
- No step counts, and the gain can't be met beside any strip. That includes strays that would only meet it with their inset in a gap between the framed targets, so a greater gain can still work where a smaller one doesn't.
- The strays don't all get insets, because they're too large, too far apart at your least scale or too many for your limit, or because distant targets take the insets first.
- Setting them aside would drop more by importance. Such a step still counts, so it gets no extra one.

The answer that drops the least by importance wins, then the closest, and then one with no strip. NOTES.md has the ties, and one case in which an extra step is taken so as to drop less.

With a least scale of 0, one inset holds strays however far apart they are. To keep it closer, raise the least scale, and the limit of insets with it.

## A tile map's levels
A tile map is only sharp at its zoom levels, each twice as close as the last. Give the scale of any one of them as `level`, and the main view and each inset are rounded down to the nearest. A rounded scale is exactly that number, doubled or halved, so you can look up its tiles. Here's a web map in meters.

```stet
import local/framing { Marker, Rect, Target, ZoomLimits }

// At level 0, one tile of 256 pixels spans the equator.
const level = 256 / 40075016.686

fn main() {
  // These are Web Mercator meters, with y negated.
  pin = Marker.pin(20, 30)
  louvre = Target.at(260_265, -6_251_310, pin)
  eiffel_tower = Target.at(255_367, -6_250_803, pin)

  // The tiles go from level 0 to level 19.
  zoom = ZoomLimits { min: level, max: level * F64(2).powi(19), level }
  plan = framing.frame([louvre, eiffel_tower], Rect(0, 0, 800, 600), [Rect(0, 0, 280, 600)], zoom)
  if plan.view is some(view) {
    center = "{view.center.x.to_fixed(0)}, {view.center.y.to_fixed(0)}"
    Console.print("level {(view.scale / level).log2()}, centered on {center}")
  }
}
```
```
level 13, centered on 255141, -6251343
```

The targets, the clear rectangle, any strip and a gain's steps are chosen before rounding, apart from its extra steps. The targets then go in the middle, and insets are laid out around the rounded view. Answers that make room are compared by their rounded scales, and a gain has to be met after rounding. An inset's size on the screen isn't rounded.

**A view keeps its scale, between two levels, if it can't be rounded down.** There are two ways for that to happen:
- The level below is under your least scale. Make `min` a level, as above, to rule that out.
- The targets don't fit at that level, with their padding. Two long labels that point at each other can stick out further as a view zooms out. In an inset, a marker with nothing at all to spare can also be pushed over by a rounding error.

**An exact fit keeps its level,** so you can save the bounds that are on screen and frame them again. Targets that are too large for the main view by a ten-millionth of a pixel or less count as fitting, also beside a strip, within a hundred million pixels of the origin. That can be a hair closer than they'd be without a level. An inset gets no such allowance.

Rounding down usually frees space for insets, but it can also close a gap between framed targets that had held one.

## What's proved
These hold for every input, with the rounding of floats included, where `view.footprint` puts each target.
- A framed target is in the viewport with its whole marker, and no panel covers any of it, but for a millionth of a pixel. No inset covers any of it at all.
- Above your least scale, that millionth is only used if the framed targets only just fit some clear rectangle, or what a strip leaves of one. That means that their longest markers on opposite sides add up to all of its width or height inside the padding, or that the scale is a level at which they don't have 0.01 of a pixel to spare on each side.
- With that same allowance, the framed targets are all in one clear rectangle. They keep your padding from its edges, to within 0.01 of a pixel.
- A target in an inset is all inside it. Each inset is in the viewport, and overlaps no panel and no other inset. There are no more than your limit.
- Every scale is above 0 and within your limits.
- Each target is listed once, and there's a view exactly when one is framed.
- A call always ends, never panics, and only fails for invalid input. That supposes that memory doesn't run out. Which input counts as invalid is only tested.

These compare making room and a gain with the usual answer, which is that of the same call without them.
- They never drop a target that's usually framed, and never drop more by importance. The main view is only further out than usual if it drops less.
- A target that's usually framed is only put in an inset if you give a gain, and the main view is at least that many times as close as usual.

These compare a level with the same call without one.
- It never drops a target that was framed, and with no gain it frames just the same targets. It can drop one that had an inset.
- With no gain and without making room, the main view either keeps its scale, or is exactly at a level that's more than half as close. That's the one just below, or one above at which its targets still fit. With either option, a level can change which answer wins, and leave the main view less than half as close.

That a view does get rounded, and that a distant target does get an inset, are only tested.

Two more compare the main view with every other view that keeps to your zoom limits, and shows its targets in one clear rectangle. They hold for any number of targets and panels.
- No other view shows the framed targets at a larger scale.
  - If the main view is at one of your levels, another may be closer, but can't reach the next level.
  - If you make room or give a gain, and there's an inset, the only views compared are those that leave a strip for your largest size of inset. They may be closer by a ten-millionth of the scale.
- A target is only left out if no other view shows it together with the framed targets that are at least as important, counting strays as framed. So something is framed whenever anything can be.

Those two stop where floats get too coarse. The other view has to have 0.01 of a pixel to spare on each side, beyond your padding, and its numbers have to be in these ranges (solver/rivals.stet):

| | |
|-|-|
| The viewport's edges, the padding and the markers | Within a million pixels |
| Its scale, and your greatest | From 1e-12 to 1e20. Your least may be 0. |
| Its center, and its targets' coordinates | Within 1e20 of the origin, and within 1e12 pixels of it at that scale. That allows 40 pixels to the millimeter on a map of the world. |

The second also holds for an exact fit. At your least scale, the other view needs nothing to spare, and may be over by a ten-millionth of a pixel on each side. Then its targets have to be within a hundred million pixels of the origin, the viewport within 999,999, and the clear rectangle over 0.02 of a pixel across inside your padding. Your greatest scale doesn't matter.

An exact fit also keeps its level. No view that's as tight as that shows the framed targets at the level just above the main view's scale, if your limits allow that level. This leaves out a call that makes room or gives a gain, and has an inset. So the level beside a strip is only tested.

The proofs take some of Stet's own library on trust.

## What's only tested
These are checked on random scenes, against a slow model that shares no code with the package. The scenes have up to 90 targets, and include a least scale of 0 and a map's coordinates.
- An inset keeps its padding, and both paddings are kept to within rounding, or the main one to that millionth where it's used.
- The two comparisons above hold to within rounding, which is 1e-9 of a pixel near the origin, and not just to 0.01. With a greatest scale above 1e20, the view is at least as good as a lower limit would allow.
- Markers that exactly fill a clear rectangle, or what a strip leaves, are framed as closely as slightly smaller ones. What just fits beside a strip at a level gets that level, and its inset.
- If something is framed, an inset is offered whenever there's space along an edge of a clear rectangle, or a pan to one side of one makes space for the first. It takes every target that it can, and shows them as closely as it can. The proofs would allow no insets at all.
- Leaving the insets' size to the package never drops more, by importance, than asking for one of its three sizes would. A larger size that has space is only passed over if it drops more.
- A view that makes room is in the middle of what the best strip leaves, for the size that its insets have, and is as close as that allows.
- The strays are those of one of the steps, or of an extra step. If one inset would hold all that a step leaves out, and that step counts, nothing is dropped and the view is at least as close as that step's. So it is for an extra step, if no other counts. The proofs would allow the usual answer every time.
- With a level, each view is rounded down unless it can't be, and has its targets in the middle. An inset's rounded scale is exactly a level, and more than half of what it could have. The main view's is exactly a level when you make room or give a gain, too. The proofs would allow no rounding at all.
- `footprint`, and the functions that shrink rectangles and say whether they overlap, mean what they should. The proofs rely on them.

Other random scenes check that no free place is at a smaller angle from an inset's line than its own, and that the largest of several crowds with one marker is framed, if it spans at most a third of the space that's left. Examples test the other ties, including those between sizes of inset, between strips and between places for an inset, crowds with mixed markers, which step wins when it takes several insets, how rounded answers tie, an exact fit in a viewport beyond a million pixels, and which input counts as invalid.

## Speed
test/large.stet times these. A million targets that all fit take about 0.1 s. Choosing among 100,000 that don't takes about 0.2 s, and 1,000 panels take 0.15 s. With a gain, 100,000 pins and five strays take under 0.1 s, or about 0.2 s if some target is dropped whatever happens, since every step is then laid out. A level makes little difference to these, and nor does looking for extra steps.

If a target is dropped and the insets' size is left to the package, all three sizes are laid out. Each inset of each size takes a pass over the targets that are left, so a high limit costs more: 30,000 scattered targets take 0.03 s with one inset, and 0.3 s with 24. Give a size to have just that one tried.

### Limits
These kinds of scene are much slower. They were timed by hand.
- **Thousands of markers that all differ in size, and get smaller toward one edge,** as in a bubble chart, take quadratic time. 10,000 take up to 3 s, 30,000 take up to 30 s, and 100,000 take minutes. Round their sizes up to whole pixels, and 100,000 take half a second.
- **Many panels** multiply the cost of choosing. 100,000 targets that don't all fit take up to 5 s among 100 panels, and up to 27 s among 1,000. Panels in two diagonal rows are slow by themselves, and 400 of those take 3 s.
- **A limit of eight insets or more, where a quarter has space for just a few.** The smaller sizes have far more places to try, and dropping the least comes before speed. So scattered targets take up to six times as long as with the first size that has space, which is about 0.2 s for 30,000 targets and 24 insets.
- **Thousands of framed targets among panels in two diagonal rows** take nearly four times as long as with the first size, for the same reason, if any target is dropped.
- **Hundreds of steps for a gain,** from strays that are each that many times as far as the last. If a target is dropped or a stray can't have an inset, each step takes 10 to 40 ms for 100,000 pins, so 500 take 6 s. A million pins with eight such strays take 4 s.
