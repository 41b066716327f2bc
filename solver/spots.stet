// Finds a spot for an inset. It only looks along the rooms' edges, where an inset is least in the
// way. That also keeps the search linear in the number of obstacles, since an edge only has space
// for a few insets.

import math { pi }
import ./geometry { Point, Rect }
import ./rivals { Rival }
import ./rooms { carve, is_in_any }

// How many obstacles are taken at a time. A track skips a whole batch that lies away from it.
const batch_size = 1024

// Two angles, in radians, or two points, in pixels, may differ by this much from rounding alone.
const same_angle = 1e-9
const same_point = 1e-6

// The line on the screen that an inset should lie on, from the framed targets toward its own.
pub data Bearing { from: Point, toward: Point }

// Returns the angle between the line and the way to a point. If either has no direction, it's a
// right angle, which is neither toward the targets nor away.
fn Bearing.angle_to(self, point: Point) -> F64 {
  if min(@from.distance_to(@toward), @from.distance_to(point)) <= same_point { return pi / 2 }

  (dx, dy) = (@toward.x - @from.x, @toward.y - @from.y)
  (x, y) = (point.x - @from.x, point.y - @from.y)
  (dx * y - dy * x).abs().atan2(dx * x + dy * y)
}

// Returns the points that the best spot in a stretch may be nearest to. The angle is least where
// the line crosses the stretch, or else at one end, and a tie goes to the nearest.
fn Bearing.aims_in(self, stretch: Rect) -> [Point; 5] {
  (dx, dy) = (@toward.x - @from.x, @toward.y - @from.y)
  Point { x, y } = stretch.middle()
  [
    @toward,
    Point { x: @from.x + (y - @from.y) * dx / dy, y },
    Point { x, y: @from.y + (x - @from.x) * dy / dx },
    Point { x: stretch.left, y: stretch.top },
    Point { x: stretch.right, y: stretch.bottom },
  ]
}

// Where a rectangle of this size can still go. Keeping it from one inset to the next saves going
// through all the obstacles again.
pub data Vacancies { width: F64, height: F64, tracks: List<Track> }

// A lane's strip, and the stretches of it that are free and large enough. They may overlap.
pub data Track { strip: Rect, stretches: List<Rect> }

pub fn Vacancies.new(rooms: [Rect], obstacles: [Rect], width: F64, height: F64) -> Vacancies {
  proved require every room in rooms { room.has_area() }
  claim result.are_free(rooms, obstacles)

  tracks = lanes(rooms, width, height)
    .filter(lane => lane.strip.has_area())
    .map(lane => Track { strip: lane.strip, stretches: [lane.strip] })

  var vacancies = Vacancies { width, height, tracks }, done: Size = 0
  while done < obstacles.size and not vacancies.is_empty() {
    decreases obstacles.size - done
    invariant done <= obstacles.size and vacancies.are_free(rooms, obstacles[..done])

    batch = obstacles[done..].first_items(batch_size)
    vacancies = vacancies.without(batch)
    done += batch.size
  }

  vacancies
}

pub fn Vacancies.without(self, obstacles: [Rect]) -> Vacancies {
  proved require every track in @tracks {
    every stretch in track.stretches { stretch.has_area() }
  }

  claim every track in result.tracks {
    every stretch in track.stretches {
      stretch.has_area() and any before in @tracks { is_free(stretch, before.stretches, obstacles) }
    }
  }

  hull = hull_of(obstacles)
  var tracks = List<Track>()
  for track in @tracks {
    is_untouched = track.stretches.all(stretch => stretch.is_apart_from(hull))
    stretches = if is_untouched {
      track.stretches
    } else {
      free_stretches(track, obstacles, @width, @height)
    }

    if not stretches.is_empty() { tracks.push(Track { strip: track.strip, stretches }) }
  }

  Vacancies { width: @width, height: @height, tracks }
}

pub fn Vacancies.is_empty(self) -> Bool { @tracks.is_empty() }

// Returns the spot whose middle is at the least angle from a bearing, and in a tie the nearest to
// its targets.
pub fn Vacancies.best_for(self, bearing: Bearing) -> Rect? {
  proved require every track in @tracks {
    every stretch in track.stretches { stretch.has_area() }
  }

  claim if result is some(spot) {
    any track in @tracks { is_in_any(spot, track.stretches) }
  }

  var spots = List<Rect>()
  for track in @tracks {
    invariant every spot in spots {
      any other in @tracks { is_in_any(spot, other.stretches) }
    }

    for stretch in track.stretches {
      for aim in bearing.aims_in(stretch) { spots.push(nearest_in(stretch, @width, @height, aim)) }
    }
  }

  least = try spots.map(spot => bearing.angle_to(spot.middle())).min()
  spots
    .filter(spot => not (bearing.angle_to(spot.middle()) > least + same_angle))
    .min_by(spot => spot.middle().distance_to(bearing.toward))
}

// A strip along one edge of a room that an inset could slide in, and the rest of that room.
pub data Lane { strip: Rect, rest: Rect }

pub fn lanes(rooms: [Rect], width: F64, height: F64) -> List<Lane> {
  proved require every room in rooms { room.has_area() }
  claim every lane in result { is_in_any(lane.strip, rooms) and is_in_any(lane.rest, rooms) }
  claim every lane in result { is_a_rest(lane.rest, rooms, width, height) }

  // No way of leaving a strip is overlooked.
  claim every rival: Rival {
    if rival.box.has_area() and (any room in rooms { rival.leaves_a_strip(room, width, height) }) {
      any lane in result { lane.rest.contains(rival.box) }
    }
  }

  prove every rival: Rival {
    every room in rooms {
      if rival.box.has_area() and rival.leaves_a_strip(room, width, height) {
        any lane in lanes_in(room, width, height) { lane.rest.contains(rival.box) }
      }
    }
  }

  rooms
    .filter(room => room.width() >= width and room.height() >= height)
    .flat_map(room => lanes_in(room, width, height))
}

// Returns the strips of this width or height along the sides of every room. In a room that's too
// small for one, the strip is the whole room.
pub fn sides(rooms: [Rect], width: F64, height: F64) -> List<Rect> {
  proved require every room in rooms { room.has_area() }
  claim every side in result { is_in_any(side, rooms) }

  rooms.flat_map(room => lanes_in(room, width, height)).map(lane => lane.strip)
}

fn lanes_in(room: Rect, width: F64, height: F64) -> List<Lane> {
  claim every rival: Rival {
    if rival.box.has_area() and rival.leaves_a_strip(room, width, height) {
      any lane in result { lane.rest.contains(rival.box) }
    }
  }

  upper = confine(room.top + height, room.top, room.bottom)
  lower = confine(room.bottom - height, room.top, room.bottom)
  near = confine(room.left + width, room.left, room.right)
  far = confine(room.right - width, room.left, room.right)
  [
    Lane { strip: Rect { ..room, bottom: upper }, rest: Rect { ..room, top: upper } },
    Lane { strip: Rect { ..room, top: lower }, rest: Rect { ..room, bottom: lower } },
    Lane { strip: Rect { ..room, right: near }, rest: Rect { ..room, left: near } },
    Lane { strip: Rect { ..room, left: far }, rest: Rect { ..room, right: far } },
  ]
}

fn free_stretches(track: Track, obstacles: [Rect], width: F64, height: F64) -> List<Rect> {
  proved require every stretch in track.stretches { stretch.has_area() }
  claim every stretch in result {
    stretch.has_area() and is_free(stretch, track.stretches, obstacles)
  }

  // Rounding may have left the lane a little thinner than the inset.
  least_width = min(width, track.strip.width())
  least_height = min(height, track.strip.height())

  var stretches = track.stretches
  for done, obstacle in obstacles {
    invariant every stretch in stretches {
      stretch.has_area() and is_free(stretch, track.stretches, obstacles[..done])
    }

    if stretches.all(stretch => stretch.is_apart_from(obstacle)) { continue }
    stretches = carve(stretches, obstacle)
    stretches.retain(stretch => stretch.width() >= least_width and stretch.height() >= least_height)
    if stretches.is_empty() { break }
  }

  stretches
}

// Returns the least rectangle that holds all the boxes. With no boxes, it's apart from everything.
pub fn hull_of(boxes: [Rect]) -> Rect {
  claim every other: Rect {
    if other.is_apart_from(result) {
      every box in boxes { other.is_apart_from(box) }
    }
  }

  far = F64.infinity()
  var hull = Rect { left: far, top: far, right: -far, bottom: -far }
  for box in boxes {
    hull = Rect {
      left: min(hull.left, box.left),
      top: min(hull.top, box.top),
      right: max(hull.right, box.right),
      bottom: max(hull.bottom, box.bottom),
    }
  }

  hull
}

fn nearest_in(stretch: Rect, width: F64, height: F64, wish: Point) -> Rect {
  (left, right) = slide(stretch.left, stretch.right, width, wish.x)
  (top, bottom) = slide(stretch.top, stretch.bottom, height, wish.y)
  Rect { left, top, right, bottom }
}

// Returns the interval of this length, between low and high, whose middle is nearest to the wish.
fn slide(low: F64, high: F64, length: F64, wish: F64) -> (F64, F64) {
  // Working back from the end keeps a whole length exact, for targets that need all of it.
  end = wish + length / 2
  start = end - length
  if low < start <= end < high { return (start, end) }
  if start > low { return (confine(high - length, low, high), high) }
  (low, confine(low + length, low, high))
}

// Brings an edge that rounding has pushed out of its interval back to the end of it.
fn confine(edge: F64, low: F64, high: F64) -> F64 {
  if edge > high { high } else if edge > low { edge } else { low }
}

// Whether a box is what's left of a room beside a strip of this width or height.
pub spec fn is_a_rest(box: Rect, rooms: [Rect], width: F64, height: F64) -> Bool {
  any room in rooms {
    Rect { left, top, right, bottom } = room
    identical(box, Rect { ..room, top: confine(top + height, top, bottom) })
      or identical(box, Rect { ..room, bottom: confine(bottom - height, top, bottom) })
      or identical(box, Rect { ..room, left: confine(left + width, left, right) })
      or identical(box, Rect { ..room, right: confine(right - width, left, right) })
  }
}

// Whether a box is in one of the rooms, and overlaps no obstacle.
pub spec fn is_free(box: Rect, rooms: [Rect], obstacles: [Rect]) -> Bool {
  is_in_any(box, rooms) and every obstacle in obstacles { box.is_apart_from(obstacle) }
}

pub spec fn Vacancies.are_free(self, rooms: [Rect], obstacles: [Rect]) -> Bool {
  every track in @tracks {
    every stretch in track.stretches { stretch.has_area() and is_free(stretch, rooms, obstacles) }
  }
}
