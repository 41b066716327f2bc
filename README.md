# framing
This is a Stet package for a zoom-to-fit button. It chooses the pan and zoom that show a set of targets in the part of a viewport that no panel covers, allowing for pins and labels that don't scale. If they can't all fit within your zoom limits, it frames the most important, and puts the rest in insets or drops them.

## Framing some targets
Add the package to your project with `stet add DIR local/framing`, where DIR is this folder. Then save this program as src/main.stet, and run it with `stet run src/main.stet`. It frames two pins beside a sidebar, and gives a distant third one an inset.

```stet
import local/framing { Marker, Rect, Target, ZoomLimits }

fn main() {
  pin = Marker.pin(20, 30)
  targets = [
    Target.at(0, 0, pin, importance: 1),
    Target.at(100, 40, pin, importance: 1),
    Target.at(9000, 9000, pin),
  ]

  viewport = Rect(0, 0, 800, 600)  // x, y, width and height
  sidebar = Rect(0, 0, 280, 600)
  plan = framing.frame(targets, viewport, [sidebar], ZoomLimits { min: 1, max: 20 })

  // There's no view if nothing can be framed, and then the map should stay as it is.
  if plan.view is some(view) {
    Console.print("center {view.center.x}, {view.center.y} at scale {view.scale}")
  }

  Console.print("{plan.placements}")
}
```
```
center 22, 17 at scale 5
[framed, framed, inset(0)]
```

For a fuller example, run `stet run demo/main.stet > map.svg` in this folder. It draws a map with panels, labels and two insets.

### What you get
`frame` returns a `Framing`, which has three fields.

| Field | Meaning |
|-|-|
| `view` | This is the main `View { screen, center, scale }`. Draw the world at that scale, with that center at the middle of the whole viewport. `view.to_screen(point)` and `view.footprint(target)` say where things land. If nothing can be framed, it's none, and there are no insets either. |
| `insets` | Each inset is a small View of some distant targets. Draw it over the main one, in its own `screen` rectangle. |
| `placements` | This says what became of each target, in order: `:framed`, `:inset(index)` or `:dropped`. |

The framed targets all go in one *clear rectangle*, which is a rectangle of the viewport that no panel covers. The package picks the one that allows the closest view.

If they don't all fit, targets are taken from the most important down, and each is kept if it fits with those kept so far. So a minor target nearby can stay framed though a greater, distant one can't be. Among equally important targets, the largest crowd is preferred.

An inset lies along an edge of a clear rectangle, and its place points toward its targets. The main view may pan to make way for it, but by default keeps its scale.

### What you pass
The call is `frame(targets, viewport, panels, zoom, options)`, and you can leave the options out.

| Input | Meaning |
|-|-|
| `Target { bounds, marker, importance }` | A target is a rectangle of the world, or a point if you make it with `Target.at(x, y)`. A higher importance is kept first. |
| `Marker { left, top, right, bottom }` | A marker says how many pixels a pin and its label reach beyond each edge of the target. `Marker.pin(width, height)` stands on a point, and `Marker.centered(width, height)` surrounds it. |
| `viewport`, `panels` | These are rectangles in screen pixels. Panels may overlap, or stick out of the viewport. |
| `ZoomLimits { min, max, level }` | These are scales, in pixels for each unit of the world, and they apply to insets too. A target is only left out if it can't be framed within them, so `min` decides what counts as distant, unless you give a gain. `level` is optional, and is for a tile map. |
| `Options { padding, insets }` | The padding is the pixels to leave between the framed targets and any panel or edge. It's 0 by default. An inset only keeps its own padding from those targets. |
| `InsetOptions { limit, width, height, padding, make_room, gain }` | By default there's at most one inset, with 8 pixels on both sides of its border. It's a quarter, a sixth or an eighth as wide and high as the viewport, whichever drops the least by importance. All insets share one size, and a width or a height that you give is obeyed. `limit: 0` turns insets off. `make_room` and `gain` are off by default. |

The world is flat, and y grows downward as on the screen. So project a map's coordinates first, and negate y if it grows upward.

The call fails with an `InvalidInput` that names the culprit if a size is negative, a number isn't finite, the zoom limits allow no scale, a level isn't above 0 or a gain is under 2.

## Making room, and setting strays aside
By default, an inset never changes the main view's scale. So one far pin can crush a city into a few pixels, and if the framed targets fill the screen, distant ones are dropped. Two options change that. On this page, "usual" means the same call without them, but with any level.

```stet
import local/framing { InsetOptions, Marker, Options, Rect, Target, ZoomLimits }

fn show(title: Str, targets: [Target], zoom: ZoomLimits, insets: InsetOptions) {
  plan = framing.frame(targets, Rect(0, 0, 800, 600), [], zoom, Options { insets })
  Console.print("{title}: scale {(plan.view?.scale else 0).to_fixed(0)}, {plan.placements}")
}

fn main() {
  // North is up, so y is the latitude negated.
  pin = Marker.pin(20, 30)
  louvre = Target.at(2.338, -48.861, pin)
  eiffel_tower = Target.at(2.294, -48.858, pin)
  new_york = Target.at(-74.006, -40.713, pin)
  paris = Target { bounds: Rect(2.22, -48.91, 0.2, 0.15), importance: 1 }

  // At this least scale the whole world fits, so New York isn't distant.
  world = ZoomLimits { min: 2, max: 50_000 }
  show("as usual", [louvre, eiffel_tower, new_york], world, InsetOptions {})
  show("with a gain", [louvre, eiffel_tower, new_york], world, InsetOptions { gain: 4 })

  // At this one it is, but Paris fills the screen.
  city = ZoomLimits { min: 1000, max: 50_000 }
  show("as usual", [paris, new_york], city, InsetOptions {})
  show("making room", [paris, new_york], city, InsetOptions { make_room: true })
}
```
```
as usual: scale 10, [framed, framed, framed]
with a gain: scale 17727, [framed, framed, inset(0)]
as usual: scale 4000, [framed, dropped]
making room: scale 3420, [framed, inset(0)]
```

**`make_room: true`** lets the main view give up a strip along one edge of a clear rectangle, just deep enough for an inset and its padding. The framed targets go in the middle of the rest. Each size of inset has one strip, which is the one that leaves the largest scale.

**`gain: 4`** moves far targets, or *strays*, into insets if that brings the main view at least 4 times as close. A gain is at least 2, and also turns on making room. The strays are never over a third of the usually framed targets, and none is more important than all that stay. With a least scale of 0, one inset holds strays however far apart they are. To keep it closer, raise the least scale, and the limit of insets with it.

The answer that drops the least by importance wins, then the closest, and then one with no strip. NOTES.md has the ties.

### How strays are chosen
Strays are taken in *steps*, starting with the furthest from the median of the usually framed targets. Each step takes the fewest that multiply the scale by the gain again. A step only counts if every stray gets an inset, and the view that you get is closer by the gain. If none counts, one *extra step* is tried for each size of inset. It sets aside the fewest of the furthest that meet the gain beside that size's strip, after any rounding to a level.

A gain can still do nothing, in these cases:
- It can't be met within those limits on strays and your greatest scale, after rounding. With a level of 5, a view that would go from 0.67 to 8 goes from 0.625 to 5, which isn't a gain of 10.
- No step counts, and the gain can't be met beside any strip. That includes strays that would only meet it with their inset in a gap between the framed targets, so a greater gain can still work where a smaller one doesn't.
- The strays don't all get insets, because they're too large, too far apart at your least scale or too many for your limit, or because distant targets take the insets first.
- Setting them aside would drop more by importance. Such a step still counts, so it gets no extra one.

## A tile map's levels
A tile map is only sharp at its zoom levels, each twice as close as the last. Give the scale of any one of them as `level`, and the main view and each inset are rounded down to the nearest. A rounded scale is exactly that number, doubled or halved, so you can look up its tiles. Here's a web map in meters.

```stet
import local/framing { Marker, Rect, Target, ZoomLimits }

// At level 0, one tile of 256 pixels spans the equator.
const level = 256 / 40075016.686

fn main() {
  // These are Web Mercator meters, with y negated.
  pin = Marker.pin(20, 30)
  louvre = Target.at(260_265, -6_251_310, pin)
  eiffel_tower = Target.at(255_367, -6_250_803, pin)

  // The tiles go from level 0 to level 19.
  zoom = ZoomLimits { min: level, max: level * F64(2).powi(19), level }
  plan = framing.frame([louvre, eiffel_tower], Rect(0, 0, 800, 600), [Rect(0, 0, 280, 600)], zoom)
  if plan.view is some(view) {
    center = "{view.center.x.to_fixed(0)}, {view.center.y.to_fixed(0)}"
    Console.print("level {(view.scale / level).log2()}, centered on {center}")

    // Doubling and halving only change a float's exponent, so all the levels share one fraction.
    is_at_a_level = view.scale.frexp().0 == level.frexp().0
    Console.print(if is_at_a_level { "the tiles are sharp" } else { "the tiles are stretched" })
  }
}
```
```
level 13, centered on 255141, -6251343
the tiles are sharp
```

A view keeps its scale, between two levels, if it can't be rounded down. There are two ways for that to happen:
- The level below is under your least scale. Make `min` a level, as above, to rule that out.
- The targets don't fit at that level, with their padding. Two long labels that point at each other can stick out further as a view zooms out.

An exact fit keeps its level, so you can save the bounds that are on screen and frame them again.

## Limits to know about
- **A thin row of targets can be framed in the margin above a floating panel.** If a sidebar floats 16 pixels from the top, the margin above it is wider than the open map, so a row of small dots is closest there. Enough padding prevents that, and anything over half of the margin's height will do.
- **The answer doesn't say whether a view is between levels.** To tell, test `view.scale.frexp().0 == level.frexp().0`, as the tile map's example does. It's true at a level, and false between two. It works for an inset too.
- **The view never pans toward a corner to make way for an inset.** It only pans to one side, so a target can be dropped though a diagonal pan would have given it an inset.
- **Rounding down to a level can cost an inset, or with making room, a second level.** Rounding down tends to free space, but it can also close a gap between framed targets that had held an inset. That inset's targets are then dropped, or the view zooms out further to make room for them.

## What's proved
`stet prove --thorough` proves these for every input, with the rounding of floats included. They're about where `view.footprint` puts each target, and they take some of Stet's own library on trust. [The fine print](#the-fine-print-on-rounding) gives the tolerances of those marked †.
- A framed target is in the viewport with its whole marker, and no panel covers any of it.†
- The framed targets are all in one clear rectangle, and keep your padding from its edges.†
- A target in an inset is all inside it. Each inset is in the viewport, and overlaps no panel, no framed target and no other inset. There are no more than your limit.
- Every scale is above 0 and within your limits.
- Each target is listed once, and there's a view exactly when one is framed.
- A call always ends, never panics, and only fails for invalid input. That supposes that memory doesn't run out.

These compare the main view with every other view that keeps to your zoom limits, and shows its targets in one clear rectangle.
- No other view shows the framed targets at a larger scale. If the main view is at one of your levels, another may be closer, but can't reach the next level.†
- An exact fit keeps its level. No view shows the framed targets at the level just above the main view's scale, even with nothing to spare.†
- If you make room or give a gain, and there's an inset, those two give way to a weaker promise. It's the first of them, compared only with views that leave a strip for your largest size of inset.†
- A target is only left out if no other view shows it together with the framed targets that are at least as important, counting strays as framed. So something is framed whenever anything can be.†

These compare making room and a gain with the usual answer.
- They never drop a target that's usually framed, and never drop more by importance. The main view is only further out than usual if it drops less.
- A target that's usually framed is only put in an inset if you give a gain, and the main view is at least that many times as close as usual.

These compare a level with the same call without one.
- It never drops a target that was framed, and with no gain it frames just the same targets. It can drop one that had an inset.
- With no gain and without making room, the main view either keeps its scale, or is exactly at a level that's more than half as close. That's the one just below, or one above at which its targets still fit. With either option, a level can change which answer wins, and leave the main view less than half as close.

## What's only tested
The proofs would allow a package that never offered an inset, never made room and never rounded down to a level. `stet test --thorough --scripts` tests that it does.

These are checked on random scenes, against a slow model that shares no code with the package. The scenes have up to 90 targets, and include a least scale of 0 and a map's coordinates.
- If something is framed, a distant target gets an inset whenever there's space along an edge of a clear rectangle, or a pan to one side of one makes space for the first. An inset takes every target that it can, shows them as closely as it can, and keeps its padding.
- No free place points more nearly toward an inset's targets than its own does.
- Leaving the insets' size to the package never drops more, by importance, than asking for one of its three sizes would. A larger size that has space is only passed over if it drops more.
- A view that makes room is in the middle of what the best strip leaves, for the size that its insets have, and is as close as that allows. What just fits beside a strip at a level gets that level, and its inset.
- The strays are those of one of the steps, or of an extra step. If one inset would hold all that a step leaves out, and that step counts, nothing is dropped and the view is at least as close as that step's. The same goes for an extra step, if no other counts.
- With a level, each view is rounded down unless it can't be, and has its targets in the middle. An inset's rounded scale is exactly a level, and more than half of what it could have. The main view's is exactly a level when you make room or give a gain, too.
- Markers that exactly fill a clear rectangle, or what a strip leaves, are framed as closely as slightly smaller ones.
- `footprint`, and the functions that shrink rectangles and say whether they overlap, mean what they should. The proofs rely on them.

Other random scenes check that the largest of several tight crowds with one marker is framed. Examples test which input counts as invalid, crowds with mixed markers, and which step wins when it takes several insets. They also test the ties between sizes of inset, between strips, between places for an inset and between rounded answers.

## The fine print on rounding
Floats round, so the promises above have tolerances. They're all far smaller than a pixel.

**The main view has an allowance of a millionth of a pixel.** A framed target may reach that far past the viewport or under a panel, so that a rounding error doesn't spoil an exact fit. A view that needs no allowance is exact. Within a hundred million pixels of the origin, the allowance gives you three things:
- Your least scale may be the one at which your picture just fits. Targets that are too large at that scale by a billionth of a pixel or less are still framed.
- Targets that are too large at a level by a ten-millionth of a pixel or less get that level, also beside a strip. That can be a hair closer than they'd be without a level.
- A marker may fill a clear rectangle's whole width or height, inside the padding, as a card beside a sidebar does. It's framed as closely as a slightly smaller one would be.

**An inset gets no allowance.** So a rounding error can cost it a level, or leave it between two if a marker has nothing at all to spare.

**What's proved has these tolerances.**
- Above your least scale, the allowance is only used if the framed targets only just fit some clear rectangle, or what a strip leaves of one. That means that their longest markers on opposite sides add up to all of its width or height inside the padding, or that the scale is a level at which they don't have 0.01 of a pixel to spare on each side.
- The framed targets keep your padding to within 0.01 of a pixel.
- A view that leaves a strip may be closer than the main view by a ten-millionth of the scale.
- Another view is only compared with the main view if it has 0.01 of a pixel to spare on each side, beyond your padding, and its numbers are in the ranges in this table (solver/rivals.stet).

| Numbers | Range |
|-|-|
| The viewport's edges, the padding and the markers | Within a million pixels |
| Its scale, and your greatest | From 1e-12 to 1e20. Your least may be 0. |
| Its center, and its targets' coordinates | Within 1e20 of the origin, and within 1e12 pixels of it at that scale. That allows 40 pixels to the millimeter on a map of the world. |

At your least scale, and at the level just above the main view's, the other view needs nothing to spare, and may be over by a ten-millionth of a pixel on each side. Then its targets have to be within a hundred million pixels of the origin, the viewport within 999,999, and the clear rectangle over 0.02 of a pixel across inside your padding. Your greatest scale may then be above 1e20.

**Closer tolerances and wider ranges are only tested.**
- Both paddings are kept to within rounding, or the main one to within the allowance where that's used.
- The comparisons with other views hold to within rounding, which is a billionth of a pixel near the origin.
- With a greatest scale above 1e20, the view is at least as good as a lower limit would allow.
- An exact fit is framed in a viewport beyond a million pixels.

## Speed
test/large.stet times these. A million targets that all fit take about 0.1 s. Choosing among 100,000 that don't takes about 0.2 s, and 1,000 panels take 0.15 s. With a gain, 100,000 pins and five strays take under 0.1 s, or about 0.2 s if some target is dropped whatever happens, since every step is then laid out. A level makes little difference to these, and nor does looking for extra steps.

If a target is dropped and the insets' size is left to the package, all three sizes are laid out. Each inset of each size takes a pass over the targets that are left, so a high limit costs more: 30,000 scattered targets take 0.03 s with one inset, and 0.3 s with 24. Give a size to have just that one tried.

### Limits on speed
These kinds of scene are much slower. They were timed by hand.
- **Thousands of markers that all differ in size, and get smaller toward one edge,** as in a bubble chart, take quadratic time. 10,000 take up to 3 s, 30,000 take up to 30 s, and 100,000 take minutes. Round their sizes up to whole pixels, and 100,000 take half a second.
- **Many panels** multiply the cost of choosing. 100,000 targets that don't all fit take up to 5 s among 100 panels, and up to 27 s among 1,000. Panels in two diagonal rows are slow by themselves, and 400 of those take 3 s.
- **A limit of eight insets or more, where a quarter has space for just a few.** The smaller sizes have far more places to try, and dropping the least comes before speed. So scattered targets take up to six times as long as with the first size that has space, which is about 0.2 s for 30,000 targets and 24 insets.
- **Thousands of framed targets among panels in two diagonal rows** take nearly four times as long as with the first size, for the same reason, if any target is dropped.
- **Hundreds of steps for a gain,** from strays that are each that many times as far as the last. If a target is dropped or a stray can't have an inset, each step takes 10 to 40 ms for 100,000 pins, so 500 take 6 s. A million pins with eight such strays take 4 s.

## Finding your way in the code
framing.stet has `frame` and its claims, and proved.stet has the claims that compare two calls. NOTES.md has the rules. The work is done in solver/, where a clear rectangle that can't grow is called a *room*.

| Modules | Job |
|-|-|
| answers, strays | They try the sizes, strips and steps, and choose the best answer. |
| insets, spots, pans, strips, layouts | They place insets, move the main view to make way, and count what's dropped. |
| shots, crowd | They choose which targets a view shows. |
| poses, squeeze | They choose a group's room and level, and decide when it takes the allowance. |
| stage, rooms, axis, outline | They find the rooms, and the closest view of a group in one. |
| geometry, scene, zoom, levels, options | They define what a caller passes and gets. |
| rivals, closest, rounding, arithmetic | They hold terms and lemmas for the proofs, and never run. |

In tests/, model is the slow model, scenes draws random scenes, checks and zooming_checks hold an answer to the rules, and examples has what the worked examples share. The other files are tests.
