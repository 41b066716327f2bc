// Targets, and where a view puts them on the screen.

import ./geometry { Point, Rect, is_at_least }

// How many pixels a target's pin and label reach beyond each of its edges, whatever the scale.
pub data Marker { left: F64 = 0, top: F64 = 0, right: F64 = 0, bottom: F64 = 0 }

// Returns the marker for a dot or an icon that's centered on a point.
pub fn Marker.centered(width: F64, height: F64) -> Marker {
  Marker { left: width / 2, top: height / 2, right: width / 2, bottom: height / 2 }
}

// Returns the marker for a pin that stands on a point.
pub fn Marker.pin(width: F64, height: F64) -> Marker {
  Marker { left: width / 2, top: height, right: width / 2 }
}

// Something to show. Its bounds are in world coordinates. Targets of lower importance are the first
// to be left out.
pub data Target { bounds: Rect, marker: Marker = Marker {}, importance: Int = 0 }

// Returns a target that's a single point of the world.
pub fn Target.at(x: F64, y: F64, marker: Marker = Marker {}, importance: Int = 0) -> Target {
  Target { bounds: Rect { left: x, top: y, right: x, bottom: y }, marker, importance }
}

// A negative reach is refused because it would let part of the target itself be hidden.
pub fn Target.is_valid(self) -> Bool {
  @bounds.is_valid()
    and is_at_least(@marker.left, 0)
    and is_at_least(@marker.top, 0)
    and is_at_least(@marker.right, 0)
    and is_at_least(@marker.bottom, 0)
}

// A pan and a zoom for a rectangle of the screen. The center is the point of the world that's drawn
// at the middle of that rectangle, and the scale is in pixels for each unit of the world.
pub data View { screen: Rect, center: Point, scale: F64 }

pub fn View.to_screen(self, world: Point) -> Point {
  middle = @screen.middle()
  Point {
    x: project(world.x, @center.x, @scale, middle.x),
    y: project(world.y, @center.y, @scale, middle.y),
  }
}

// Returns the rectangle of the screen that a target takes up, with its marker.
pub fn View.footprint(self, target: Target) -> Rect {
  first = @to_screen(Point { x: target.bounds.left, y: target.bounds.top })
  last = @to_screen(Point { x: target.bounds.right, y: target.bounds.bottom })
  Rect {
    left: first.x - target.marker.left,
    top: first.y - target.marker.top,
    right: last.x + target.marker.right,
    bottom: last.y + target.marker.bottom,
  }
}

// Returns where a position in the world is drawn, along one axis.
pub fn project(position: F64, center: F64, scale: F64, middle: F64) -> F64 {
  (position - center) * scale + middle
}
