// Finds a spot for an inset. It only looks along the rooms' edges, where an inset is least in the
// way. That also keeps the search linear in the number of obstacles, since an edge only has space
// for a few insets.

import ./geometry { Point, Rect }
import ./rooms { carve }

// Returns the rectangle of this size that's nearest to the wish, and overlaps no obstacle.
pub fn find(rooms: [Rect], obstacles: [Rect], width: F64, height: F64, wish: Point) -> Rect? {
  var spots = List<Rect>()
  for room in rooms {
    if room.width() < width or room.height() < height { continue }
    for lane in lanes(room, width, height) {
      for stretch in free_stretches(lane, obstacles, width, height) {
        spots.push(nearest_in(stretch, width, height, wish))
      }
    }
  }

  spots.min_by(spot => spot.middle().distance_to(wish))
}

// Returns the strip along each edge of a room that an inset could slide in.
fn lanes(room: Rect, width: F64, height: F64) -> List<Rect> {
  [
    Rect { ..room, bottom: min(room.top + height, room.bottom) },
    Rect { ..room, top: max(room.bottom - height, room.top) },
    Rect { ..room, right: min(room.left + width, room.right) },
    Rect { ..room, left: max(room.right - width, room.left) },
  ]
}

fn free_stretches(lane: Rect, obstacles: [Rect], width: F64, height: F64) -> List<Rect> {
  // Rounding may have left the lane a little thinner than the inset.
  least_width = min(width, lane.width())
  least_height = min(height, lane.height())

  var stretches: List<Rect> = [lane]
  for obstacle in obstacles {
    if stretches.all(stretch => stretch.is_apart_from(obstacle)) { continue }
    stretches = carve(stretches, obstacle)
    stretches.retain(stretch => stretch.width() >= least_width and stretch.height() >= least_height)
    if stretches.is_empty() { break }
  }

  stretches
}

fn nearest_in(stretch: Rect, width: F64, height: F64, wish: Point) -> Rect {
  (left, right) = slide(stretch.left, stretch.right, width, wish.x)
  (top, bottom) = slide(stretch.top, stretch.bottom, height, wish.y)
  Rect { left, top, right, bottom }
}

// Returns the interval of this length, between low and high, whose middle is nearest to the wish.
fn slide(low: F64, high: F64, length: F64, wish: F64) -> (F64, F64) {
  start = wish - length / 2
  if start > low and start + length < high { return (start, start + length) }
  if start > low { (max(high - length, low), high) } else { (low, min(low + length, high)) }
}
