// Chooses the pan and zoom that show a set of targets in the uncovered part of a viewport, allowing
// for markers that don't scale.

pub module

import ./solver/geometry
import ./solver/scene

pub type Point = geometry.Point
pub type Rect = geometry.Rect
pub type Marker = scene.Marker
pub type Target = scene.Target
pub type View = scene.View
