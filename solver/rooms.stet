// Finds the rooms of a viewport. A room is a rectangle that no panel covers, and that can't grow in
// any direction. Rooms usually overlap each other.

import ./geometry { Rect }

pub fn find(viewport: Rect, panels: [Rect]) -> List<Rect> {
  claim every room in result { room.has_area() and is_clear(room, viewport, panels) }

  // No clear rectangle is overlooked.
  claim every box: Rect {
    if box.has_area() and is_clear(box, viewport, panels) { is_in_any(box, result) }
  }

  var rooms = List<Rect>()
  if viewport.has_area() { rooms.push(viewport) }
  for panel in panels {
    if panel.has_area() { rooms = carve(rooms, panel) }
  }

  rooms
}

// Returns the rooms that remain once cover is laid over these ones. Even a point splits a room.
pub fn carve(rooms: [Rect], cover: Rect) -> List<Rect> {
  proved require every room in rooms { room.has_area() }
  claim every piece in result { is_remnant(piece, rooms, cover) }
  claim every box: Rect {
    if is_remnant(box, rooms, cover) { is_in_any(box, result) }
  }

  var untouched = List<Rect>(), pieces = List<Rect>()
  for done, room in rooms {
    invariant every piece in untouched { is_remnant(piece, rooms, cover) }
    invariant every piece in pieces { is_remnant(piece, rooms, cover) }
    invariant every box: Rect {
      if is_remnant(box, rooms[..done], cover) {
        is_in_any(box, untouched) or is_in_any(box, pieces)
      }
    }

    if room.is_apart_from(cover) {
      untouched.push(room)
      continue
    }

    add_all(edit pieces, sides(room, cover))
  }

  // An untouched room couldn't grow before, so no piece contains it.
  pieces.retain(piece => not untouched.any(room => room.contains(piece)))
  untouched + pieces
}

// Returns the parts of a room to the left of a cover, to its right, above it and below it.
fn sides(room: Rect, cover: Rect) -> List<Rect> {
  proved require room.has_area() and not room.is_apart_from(cover)
  claim every side in result {
    side.has_area() and side.is_apart_from(cover) and room.contains(side)
  }

  claim every box: Rect {
    if box.has_area() and box.is_apart_from(cover) and room.contains(box) { is_in_any(box, result) }
  }

  [
    Rect { ..room, right: cover.left },
    Rect { ..room, left: cover.right },
    Rect { ..room, bottom: cover.top },
    Rect { ..room, top: cover.bottom },
  ].filter(side => side.has_area())
}

// Adds new pieces, and leaves out any piece that another contains.
fn add_all(edit pieces: List<Rect>, new: [Rect]) {
  claim every piece in pieces { is_one_of(piece, old pieces) or is_one_of(piece, new) }
  claim every box: Rect {
    if is_in_any(box, old pieces) or is_in_any(box, new) { is_in_any(box, pieces) }
  }

  for piece in new {
    if pieces.any(other => other.contains(piece)) { continue }
    pieces.retain(other => not piece.contains(other))
    pieces.push(piece)
  }
}

// Whether a box is in the viewport, with none of it under a panel.
pub spec fn is_clear(box: Rect, viewport: Rect, panels: [Rect]) -> Bool {
  viewport.contains(box)
    and every panel in panels { not panel.has_area() or box.is_apart_from(panel) }
}

pub spec fn is_in_any(box: Rect, rooms: [Rect]) -> Bool {
  any room in rooms { room.contains(box) }
}

// Whether a box is within what's left of the rooms, once cover is laid over them.
pub spec fn is_remnant(box: Rect, rooms: [Rect], cover: Rect) -> Bool {
  box.has_area() and box.is_apart_from(cover) and is_in_any(box, rooms)
}

pub spec fn is_one_of(box: Rect, boxes: [Rect]) -> Bool {
  any other in boxes { identical(other, box) }
}
