// Frames large scenes, checks that nothing is hidden, and prints how long each one took.

import framing { InsetOptions, Marker, Options, Rect, Target, ZoomLimits }
import random { Rng }

const viewport = Rect(0, 0, 1920, 1080)

// The targets fill a square of 1,000 units, so they all fit at the first limits but not the second.
const loose = ZoomLimits { min: 0.01, max: 100 }
const tight = ZoomLimits { min: 4, max: 100 }

fn scattered(edit rng: Rng, count: Size) -> List<Target> {
  List.filled_by(count, _ => {
    marker = Marker { left: 6, top: 20, right: F64(rng.between(20, 160)), bottom: 4 }
    Target.at(1000 * rng.float(), 1000 * rng.float(), marker, rng.below(5))
  })
}

// The further right a target is, the shorter its label, so each label can be the one that sticks
// out.
fn staircase(count: Size, lengths: Int) -> List<Target> {
  List.filled_by(count, i => {
    along = F64(i) / F64(count)
    label = 100 * (1 - (along * F64(lengths)).floor() / F64(lengths))
    Target.at(1000 * along, 1000 * along, Marker { right: label })
  })
}

fn floating_panels(edit rng: Rng, count: Size) -> List<Rect> {
  List.filled_by(count, _ => Rect(1900 * rng.float(), 1060 * rng.float(), 20, 20))
}

// Each is four times as far as the last, so each makes a step of its own.
fn strays(count: Size) -> List<Target> {
  List.filled_by(count, i => {
    distance = 10_000 * F64(4).powi(i)
    Target.at(distance * F64(i).cos(), distance * F64(i).sin())
  })
}

// Returns how many targets were framed.
fn timed(title: Str, targets: [Target], panels: [Rect], zoom: ZoomLimits, gain: F64?) -> Int {
  options = Options { padding: 12, insets: InsetOptions { limit: 3, gain } }
  start = Clock.monotonic()
  plan = framing.frame(targets, viewport, panels, zoom, options)
  elapsed = Clock.monotonic() - start

  view = plan.view else panic("nothing was framed")
  if zoom.level is some(level) and view.scale.frexp().0 != level.frexp().0 {
    panic("the scale isn't a level")
  }

  covers = panels + plan.insets.map(inset => inset.screen)
  var framed = 0
  for index, target in targets {
    if plan.placements[index] is not :framed { continue }
    box = view.footprint(target)
    is_visible = viewport.contains(box) and covers.all(cover => box.is_apart_from(cover))
    if not is_visible { panic("a framed target is hidden") }
    framed += 1
  }

  Console.print("{title}: {framed} framed, {plan.insets.size} insets, {elapsed.ms()} ms")
  framed
}

fn run(title: Str, targets: [Target], panels: [Rect], zoom: ZoomLimits) {
  if (timed(title, targets, panels, zoom, none) == targets.size) != (zoom.min == loose.min) {
    panic("the wrong number of targets were framed")
  }
}

fn run_with_gain(title: Str, city: [Target], others: [Target], panels: [Rect], level: F64? = none) {
  if timed(title, city + others, panels, ZoomLimits { min: 0, max: 100, level }, 2) != city.size {
    panic("the strays weren't set aside")
  }
}

fn main() {
  var rng = random.new(1)
  few = floating_panels(edit rng, 5)
  run("1,000,000 targets that fit", scattered(edit rng, 1_000_000), few, loose)
  run("100,000 targets that don't", scattered(edit rng, 100_000), few, tight)
  run("1,000 panels", scattered(edit rng, 100), floating_panels(edit rng, 1000), loose)
  run(
    "10,000 targets, 100 panels",
    scattered(edit rng, 10_000),
    floating_panels(edit rng, 100),
    tight,
  )
  run("100,000 on a staircase of 200", staircase(100_000, 200), few, tight)
  run("10,000 on a staircase of 10,000", staircase(10_000, 10_000), few, tight)

  city = scattered(edit rng, 100_000)
  run_with_gain("100,000 and 5 strays", city, strays(5), few)

  // If something is dropped whatever happens, every step has to be tried.
  too_wide = Target.at(0, 0, Marker.centered(5000, 10))
  run_with_gain("100,000, 5 strays and one too wide", city, strays(5) + [too_wide], few)

  run("1,000,000 that fit, with a level", scattered(edit rng, 1_000_000), few, ZoomLimits {
    ..loose,
    level: 1,
  })

  run("100,000 that don't, with a level", city, few, ZoomLimits { ..tight, level: 1 })
  run_with_gain("100,000, 5 strays, one too wide and a level", city, strays(5) + [too_wide], few, 1)

  // The only step loses its gain to rounding, so each size of inset looks for an extra one.
  suburbs = [Target.at(500, 2500), Target.at(500, 8200)]
  zoom = ZoomLimits { min: 0, max: 100, level: 0.5 }
  if timed("100,000, 2 strays and an extra step", city + suburbs, [], zoom, 3) != city.size {
    panic("the extra step wasn't taken")
  }
}
