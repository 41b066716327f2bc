// Chooses the pan and zoom that show a set of targets in the uncovered part of a viewport, allowing
// for markers that don't scale.

pub module

import ./solver/geometry

pub type Point = geometry.Point
pub type Rect = geometry.Rect
