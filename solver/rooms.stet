// Finds the rooms of a viewport. A room is a rectangle that no panel covers, and that can't grow in
// any direction. Rooms usually overlap each other.

import ./geometry { Rect }

pub fn find(viewport: Rect, panels: [Rect]) -> List<Rect> {
  var rooms = List<Rect>()
  if viewport.has_area() { rooms.push(viewport) }
  for panel in panels {
    if panel.has_area() { rooms = carve(rooms, panel) }
  }

  rooms
}

// Returns the rooms that remain once cover is laid over these ones. Even a point splits a room.
pub fn carve(rooms: [Rect], cover: Rect) -> List<Rect> {
  var untouched = List<Rect>(), pieces = List<Rect>()
  for room in rooms {
    if room.is_apart_from(cover) {
      untouched.push(room)
      continue
    }

    for piece in sides(room, cover) { add_unless_contained(edit pieces, piece) }
  }

  // An untouched room couldn't grow before, so no piece contains it.
  pieces.retain(piece => not untouched.any(room => room.contains(piece)))
  untouched + pieces
}

// Returns the parts of a room to the left of a cover, to its right, above it and below it.
fn sides(room: Rect, cover: Rect) -> List<Rect> {
  [
    Rect { ..room, right: cover.left },
    Rect { ..room, left: cover.right },
    Rect { ..room, bottom: cover.top },
    Rect { ..room, top: cover.bottom },
  ].filter(side => side.has_area())
}

fn add_unless_contained(edit pieces: List<Rect>, piece: Rect) {
  if pieces.any(other => other.contains(piece)) { return }
  pieces.retain(other => not piece.contains(other))
  pieces.push(piece)
}
