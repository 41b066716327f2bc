// Finds where points are thickest. It only breaks ties between targets, so a rough answer will do.

import ./geometry { Point }

// This leaves room to add or subtract one. Points beyond it share the outermost cells.
const last_cell = Int.max_value() - 1

// Returns the median of the most crowded window of this size, or none if there are no points. A
// median of all the points could fall between two crowds. The earlier point's crowd wins a tie.
pub fn heart(points: [Point], width: F64, height: F64) -> Point? {
  claim never panics
  claim (result is none) == points.is_empty()

  // A window is three cells by three.
  var cells = Map<(Int, Int), List<Point>>()
  for done, point in points {
    invariant cells.is_empty() == (done == 0)
    invariant every key, members in cells { is_cell(key) and not members.is_empty() }

    cells.get_or_insert((cell(point.x, width / 3), cell(point.y, height / 3)), []).push(point)
  }

  busiest = try cells.keys().min_by(key => -window(key).sum(near => cells.get(near)?.size else 0))
  var crowd = List<Point>()
  for key in window(busiest) {
    if cells.get(key) is some(members) { crowd.extend(members) }
  }

  median(crowd)
}

fn cell(position: F64, size: F64) -> Int {
  // With no size, a cell is a few floats wide.
  if size == 0 { return Int(position.ordered_bits() / 4) }

  (position / size).floor().to_int_clamped(-last_cell, last_cell)
}

fn window(middle: (Int, Int)) -> List<(Int, Int)> {
  List.filled_by(9, i => (middle.0 + (i % 3 - 1), middle.1 + (i / 3 - 1)))
}

// Returns the median on each axis. Of two in the middle, that's the greater.
pub fn median(points: [Point]) -> Point {
  proved require not points.is_empty()

  Point {
    x: points.map(point => point.x).sorted()[points.size / 2],
    y: points.map(point => point.y).sorted()[points.size / 2],
  }
}

spec fn is_cell(key: (Int, Int)) -> Bool {
  -last_cell <= key.0 <= last_cell and -last_cell <= key.1 <= last_cell
}
