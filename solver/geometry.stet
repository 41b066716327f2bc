// Points and rectangles, in the world or on the screen. In both, x grows to the right and y grows
// downward.

pub data Point { x: F64, y: F64 }

pub fn Point.distance_to(self, other: Point) -> F64 { (@x - other.x).hypot(@y - other.y) }

// A rectangle is kept by its edges, so that cutting one up takes no arithmetic, and can't round.
pub data Rect { left: F64, top: F64, right: F64, bottom: F64 }

// Returns the rectangle of this size whose top left corner is at (x, y).
pub fn Rect.new(x: F64, y: F64, width: F64, height: F64) -> Rect {
  Rect { left: x, top: y, right: x + width, bottom: y + height }
}

// Whether the edges are finite and in order. A point or a line is a valid rectangle.
pub fn Rect.is_valid(self) -> Bool {
  @left.is_finite()
    and @top.is_finite()
    and is_at_least(@right, @left)
    and is_at_least(@bottom, @top)
}

pub fn Rect.width(self) -> F64 { @right - @left }
pub fn Rect.height(self) -> F64 { @bottom - @top }
pub fn Rect.has_area(self) -> Bool { @left < @right and @top < @bottom }

pub fn Rect.middle(self) -> Point {
  Point { x: halfway(@left, @right), y: halfway(@top, @bottom) }
}

// Returns the rectangle with each edge moved inward. It has no area if they meet or cross.
pub fn Rect.shrunk(self, by: F64) -> Rect {
  Rect { left: @left + by, top: @top + by, right: @right - by, bottom: @bottom - by }
}

// Whether all of inner is in this rectangle. It may touch the edges.
pub fn Rect.contains(self, inner: Rect) -> Bool {
  @left <= inner.left and inner.right <= @right and @top <= inner.top and inner.bottom <= @bottom
}

// Whether neither rectangle reaches inside the other. They may touch.
pub fn Rect.is_apart_from(self, other: Rect) -> Bool {
  @right <= other.left or other.right <= @left or @bottom <= other.top or other.bottom <= @top
}

// Each number is halved first, since their sum could overflow.
pub fn halfway(a: F64, b: F64) -> F64 { a / 2 + b / 2 }

// Whether a number is finite, and no lower than least.
pub fn is_at_least(number: F64, least: F64) -> Bool { number.is_finite() and number >= least }
