// A slow, plain reading of the spec. It uses the package's records, but none of its code.

import framing { Options, Point, Rect, Target, View, ZoomLimits }
import math { tau }

pub data Scene {
  targets: List<Target>,
  viewport: Rect,
  panels: List<Rect>,
  zoom: ZoomLimits,
  options: Options,
}

// Whether a fit to within this many pixels counts is up to rounding. Visibility gets no such slack,
// but for the allowance below. Far from the origin, the centers that a view can have are further
// apart.
pub fn Scene.hair(self) -> F64 {
  farthest = @targets.map(target => max(target.bounds.left.abs(), target.bounds.top.abs())).max()
  max(1e-9, 4 * F64.epsilon() * (farthest else 0) * @zoom.max)
}

// Returns the pixels by which rule 9 lets the framed targets be over, in this main view. Above the
// least scale, that takes a box where they have nothing to spare, and a level or markers that fill
// it.
pub fn Scene.allowance(self, view: View, framed: [Target]) -> F64 {
  if view.scale == @zoom.min { return 1e-6 }

  var boxes = rooms(@viewport, @panels)
  if @options.insets.make_room or @options.insets.gain is not none {
    boxes += @inset_sizes().flat_map(size => @rests_for(size))
  }

  // A huge viewport's pixels are coarse too.
  Rect { left, top, right, bottom } = @viewport
  padding = @options.padding
  hair = max(@hair(), 4 * F64.epsilon() * max(right - left, bottom - top))
  is_needed = boxes.any(box => {
    (is_level(view.scale, @zoom) or is_filled_by_markers(box, framed, padding + max(1e-6, hair)))
      and fits_at(framed, box, view.scale, padding - max(1e-6, hair))
      and not fits_at(framed, box, view.scale, padding + hair)
  })

  if is_needed { 1e-6 } else { 0 }
}

fn is_filled_by_markers(box: Rect, targets: [Target], margin: F64) -> Bool {
  targets.any(a => targets.any(b => {
    a.marker.left + b.marker.right + 2 * margin >= box.right - box.left
      or a.marker.top + b.marker.bottom + 2 * margin >= box.bottom - box.top
  }))
}

// Returns the sizes that an inset may have, from the largest down.
pub fn Scene.inset_sizes(self) -> List<Rect> {
  Rect { left, top, right, bottom } = @viewport
  [4.0, 6.0, 8.0].map(parts => Rect {
    left: 0,
    top: 0,
    right: @options.insets.width else ((right - left) / parts),
    bottom: @options.insets.height else ((bottom - top) / parts),
  })
}

// Returns the parts of the rooms that a strip for an inset of this size would leave.
pub fn Scene.rests_for(self, size: Rect) -> List<Rect> {
  border = 2 * @options.insets.padding
  rooms(@viewport, @panels).flat_map(room => rests(room, size.right + border, size.bottom + border))
}

pub fn drawn(view: View, target: Target) -> Rect {
  x = view.screen.left / 2 + view.screen.right / 2
  y = view.screen.top / 2 + view.screen.bottom / 2
  Rect {
    left: x + view.scale * (target.bounds.left - view.center.x) - target.marker.left,
    top: y + view.scale * (target.bounds.top - view.center.y) - target.marker.top,
    right: x + view.scale * (target.bounds.right - view.center.x) + target.marker.right,
    bottom: y + view.scale * (target.bounds.bottom - view.center.y) + target.marker.bottom,
  }
}

// The box may reach past the viewport, or under a cover, by the allowance.
pub fn is_visible(box: Rect, viewport: Rect, covers: [Rect], allowance: F64 = 0) -> Bool {
  viewport.left - allowance <= box.left <= box.right <= viewport.right + allowance
    and viewport.top - allowance <= box.top <= box.bottom <= viewport.bottom + allowance
    and not covers.any(cover => hides(cover, box, allowance))
}

pub fn hides(cover: Rect, box: Rect, allowance: F64 = 0) -> Bool {
  cover.left < cover.right
    and cover.top < cover.bottom
    and box.right > cover.left + allowance
    and box.left < cover.right - allowance
    and box.bottom > cover.top + allowance
    and box.top < cover.bottom - allowance
}

// Tries every rectangle whose sides lie along those of the viewport or the panels.
pub fn clear_rectangles(viewport: Rect, panels: [Rect]) -> List<Rect> {
  var clear = List<Rect>()
  for left in [viewport.left] + panels.map(panel => panel.right) {
    for right in [viewport.right] + panels.map(panel => panel.left) {
      for top in [viewport.top] + panels.map(panel => panel.bottom) {
        for bottom in [viewport.bottom] + panels.map(panel => panel.top) {
          box = Rect { left, top, right, bottom }
          if left < right and top < bottom and is_visible(box, viewport, panels) { clear.push(box) }
        }
      }
    }
  }

  clear
}

// Returns the clear rectangles that aren't part of a larger one.
pub fn rooms(viewport: Rect, panels: [Rect]) -> List<Rect> {
  clear = clear_rectangles(viewport, panels)
  clear.filter(box => not clear.any(other => other != box and is_visible(box, other, [])))
}

// Whether a box of this size can lie along an edge of the room, without covering an obstacle.
pub fn has_spot(room: Rect, obstacles: [Rect], width: F64, height: F64) -> Bool {
  has_spot_in_row(room, obstacles, width, height)
    or has_spot_in_row(transposed(room), obstacles.map(transposed), height, width)
}

// If there's a spot along the top or the bottom, it can slide left until it touches something.
fn has_spot_in_row(room: Rect, obstacles: [Rect], width: F64, height: F64) -> Bool {
  for (top, bottom) in [(room.top, room.top + height), (room.bottom - height, room.bottom)] {
    for left in [room.left] + obstacles.map(obstacle => obstacle.right) {
      spot = Rect { left, top, right: left + width, bottom }
      if is_visible(spot, room, []) and not obstacles.any(box => hides(spot, box)) { return true }
    }
  }

  false
}

// Returns places for a box of this size along the room's edges, which miss each obstacle by a hair.
// They're at even steps, and just beside each obstacle.
pub fn some_spots(room: Rect, obstacles: [Rect], width: F64, height: F64) -> List<Rect> {
  some_spots_in_row(room, obstacles, width, height)
    + some_spots_in_row(transposed(room), obstacles.map(transposed), height, width).map(transposed)
}

fn some_spots_in_row(room: Rect, obstacles: [Rect], width: F64, height: F64) -> List<Rect> {
  lefts = List.filled_by(41, i => room.left + (room.right - room.left - width) * F64(i) / 40)
    + obstacles.flat_map(obstacle => [obstacle.right + 1e-6, obstacle.left - width - 1e-6])
  [room.top + 1e-9, room.bottom - height - 1e-9]
    .flat_map(top => lefts.map(left => Rect(left, top, width, height)))
    .filter(spot => is_visible(spot, room, []))
    .filter(spot => not obstacles.any(box => hides(spot.shrunk(-1e-9), box)))
}

// Returns the middle of the least rectangle that holds the boxes.
pub fn middle_of(boxes: [Rect]) -> Point {
  xs = boxes.flat_map(box => [box.left, box.right]).sorted()
  ys = boxes.flat_map(box => [box.top, box.bottom]).sorted()
  Point { x: (xs[0] + xs[xs.size - 1]) / 2, y: (ys[0] + ys[ys.size - 1]) / 2 }
}

// Returns the angle between the lines from a corner to two points, in radians.
pub fn angle_at(corner: Point, a: Point, b: Point) -> F64 {
  turn = ((a.y - corner.y).atan2(a.x - corner.x) - (b.y - corner.y).atan2(b.x - corner.x)).abs()
  min(turn, tau - turn)
}

// Whether what's drawn could be moved to one side of the room, with this padding, so as to leave
// space for a box of this size. It has to have a hair to spare along any axis that it moves on.
pub fn can_make_way(
  room: Rect,
  drawn: [Rect],
  width: F64,
  height: F64,
  padding: F64,
  hair: F64,
) -> Bool {
  can_make_way_sideways(room, drawn, width, height, padding, hair)
    or can_make_way_sideways(transposed(room), drawn.map(transposed), height, width, padding, hair)
}

fn can_make_way_sideways(
  room: Rect,
  drawn: [Rect],
  width: F64,
  height: F64,
  padding: F64,
  hair: F64,
) -> Bool {
  room.bottom - room.top >= height and drawn.all(a => drawn.all(b => {
    is_level = room.top + padding - hair <= a.top and b.bottom <= room.bottom - padding + hair
    (is_level or b.bottom - a.top + 2 * (padding + hair) <= room.bottom - room.top)
      and b.right - a.left + 2 * (padding + hair) + width <= room.right - room.left
  }))
}

// Returns where what's drawn would lie if it were pushed against each side of the room, and
// centered along that side. Each box is stretched by the play that such a pan is allowed.
pub fn pushed_aside(room: Rect, drawn: [Rect], padding: F64, hair: F64) -> List<List<Rect>> {
  up_and_down = pushed_sideways(transposed(room), drawn.map(transposed), padding, hair)
  pushed_sideways(room, drawn, padding, hair) + up_and_down.map(boxes => boxes.map(transposed))
}

fn pushed_sideways(room: Rect, drawn: [Rect], padding: F64, hair: F64) -> List<List<Rect>> {
  left = (drawn.map(box => box.left).min() else return []) - padding
  top = (drawn.map(box => box.top).min() else return []) - padding
  right = (drawn.map(box => box.right).max() else return []) + padding
  bottom = (drawn.map(box => box.bottom).max() else return []) + padding

  play = 0.01 + hair
  is_level = room.top - hair <= top and bottom <= room.bottom + hair
  fits = (is_level or bottom - top + 2 * hair <= room.bottom - room.top)
    and right - left + 2 * play <= room.right - room.left
  if not fits { return [] }

  down = (room.top + room.bottom - top - bottom) / 2
  [room.left - left, room.right - right].map(across => drawn.map(box => Rect {
    left: box.left + across - play,
    top: box.top + down - hair,
    right: box.right + across + play,
    bottom: box.bottom + down + hair,
  }))
}

// Returns what's left of the room after a strip along each edge, for a box of this size.
fn rests(room: Rect, width: F64, height: F64) -> List<Rect> {
  if room.right - room.left < width or room.bottom - room.top < height { return [] }
  [
    Rect { ..room, left: room.left + width },
    Rect { ..room, right: room.right - width },
    Rect { ..room, top: room.top + height },
    Rect { ..room, bottom: room.bottom - height },
  ]
}

fn transposed(box: Rect) -> Rect {
  Rect { left: box.top, top: box.left, right: box.bottom, bottom: box.right }
}

// Returns the largest scale at which the targets fit in one of the rectangles with this margin.
pub fn largest_scale(targets: [Target], clear: [Rect], zoom: ZoomLimits, margin: F64) -> F64? {
  clear.filter_map(box => largest_scale_in(targets, box, zoom, margin)).max()
}

// The targets fit if no one's far side is too far from another's near side. Each such pair puts an
// upper or a lower limit on the scale.
fn largest_scale_in(targets: [Target], box: Rect, zoom: ZoomLimits, margin: F64) -> F64? {
  width = box.right - box.left - 2 * margin
  height = box.bottom - box.top - 2 * margin
  var least = zoom.min, most = zoom.max
  for a in targets {
    for b in targets {
      // Everything is halved, so that a distance can't overflow.
      across =
        (b.bounds.right / 2 - a.bounds.left / 2, (width - a.marker.left - b.marker.right) / 2)
      down = (b.bounds.bottom / 2 - a.bounds.top / 2, (height - a.marker.top - b.marker.bottom) / 2)
      for (distance, pixels) in [across, down] {
        if distance > 0 { most = min(most, pixels / distance) }
        if distance < 0 { least = max(least, pixels / distance) }
        if distance == 0 and pixels < 0 { return none }
      }
    }
  }

  if least <= most and most > 0 { most } else { none }
}

// Whether the targets fit in the box at just this scale.
pub fn fits_at(targets: [Target], box: Rect, scale: F64, margin: F64) -> Bool {
  largest_scale_in(targets, box, ZoomLimits { min: scale, max: scale }, margin) is not none
}

// Doubling and halving only change a float's exponent.
pub fn is_level(scale: F64, zoom: ZoomLimits) -> Bool {
  zoom.level is some(level) and scale.frexp().0 == level.frexp().0
}

// Returns the level at or below a scale, or the scale itself if the limits have no such level.
pub fn rounded(scale: F64, zoom: ZoomLimits) -> F64 {
  fraction = (zoom.level else return scale).frexp().0
  exponent = scale.frexp().1
  [fraction.ldexp(exponent), fraction.ldexp(exponent - 1)].first_where(
    level => zoom.min <= level <= scale and is_level(level, zoom)
  ) else scale
}

// Returns the indexes of the targets that stay at each step, given those that are usually framed.
pub fn steps(scene: Scene, framed: [Int], scale: F64, gain: F64, margin: F64) -> List<List<Int>> {
  clear = rooms(scene.viewport, scene.panels)
  var found = List<List<Int>>(), last_scale = scale
  for kept in ways_to_stay(scene, framed) {
    staying = kept.map(index => scene.targets[index])
    next = largest_scale(staying, clear, scene.zoom, margin) else continue
    if next >= gain * last_scale {
      found.push(kept)
      last_scale = next
    }
  }

  found
}

// Returns those that stay at the extra step for this size of inset. They're the most that have the
// wanted scale beside its strip, after any rounding.
pub fn extra_step(scene: Scene, framed: [Int], size: Rect, wanted: F64, margin: F64) -> List<Int>? {
  rests = scene.rests_for(size)
  ways_to_stay(scene, framed).first_where(kept => {
    staying = kept.map(index => scene.targets[index])
    scale = largest_scale(staying, rests, scene.zoom, margin) else return false
    level = rounded(scale, scene.zoom)
    is_rounded = rests.any(rest => {
      largest_scale_in(staying, rest, scene.zoom, margin) == scale
        and fits_at(staying, rest, level, margin)
    })

    (if is_rounded { level } else { scale }) >= wanted
  })
}

// Returns the indexes that stay with one stray, then with two, and so on up to the limits.
fn ways_to_stay(scene: Scene, framed: [Int]) -> List<List<Int>> {
  var kept = ranked(scene.targets, framed), ways = List<List<Int>>(), strays = List<Target>()
  while kept.pop() is some(furthest) {
    strays.push(scene.targets[furthest])
    staying = kept.map(index => scene.targets[index])
    if 3 * strays.size > framed.size { break }
    if strays.any(stray => staying.all(other => stray.importance > other.importance)) { break }
    ways.push(kept.sorted())
  }

  ways
}

// Orders indexes that are in the order of the list, from the nearest to their median outward.
fn ranked(targets: [Target], indexes: [Int]) -> List<Int> {
  xs = targets.map(target => (target.bounds.left + target.bounds.right) / 2)
  ys = targets.map(target => (target.bounds.top + target.bounds.bottom) / 2)
  x = indexes.map(index => xs[index]).sorted()[indexes.size / 2]
  y = indexes.map(index => ys[index]).sorted()[indexes.size / 2]
  indexes.sorted_by(index => (xs[index] - x).hypot(ys[index] - y))
}
