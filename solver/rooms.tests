const screen = Rect(0, 0, 800, 600)

test "with no panels, the viewport is the one room" { expect find(screen, []) == [screen] }

test "a floating panel leaves a room on each side" {
  expect find(screen, [Rect(100, 200, 300, 100)])
    == [Rect(0, 0, 100, 600), Rect(400, 0, 400, 600), Rect(0, 0, 800, 200), Rect(0, 300, 800, 300)]
}

test "a panel that's collapsed, off the screen or only touching it takes no room" {
  panel = each(Rect(400, 0, 0, 600), Rect(900, 0, 50, 50), Rect(800, 0, 50, 600))
  expect find(screen, [panel]) == [screen]
}

test "the seam between two panels isn't a room" {
  expect find(screen, [Rect(0, 0, 400, 600), Rect(400, 0, 400, 600)]).is_empty()
}

test "a viewport with no area has no rooms" { expect find(Rect(0, 0, 0, 600), []).is_empty() }

// The viewport is a grid of 5 by 5 cells, and a panel may stick out of it.
type Line = Int where -1 <= it <= 6
data GridPanel { x: Line, other_x: Line, y: Line, other_y: Line }
type GridPanels = List<GridPanel> where it.size <= 6

// Whether a block of cells is on the grid, with none of its cells under a panel.
fn is_free(left: Int, top: Int, right: Int, bottom: Int, panels: [Rect]) -> Bool {
  if left < 0 or top < 0 or right > 5 or bottom > 5 { return false }
  for x in left..right {
    for y in top..bottom {
      is_covered = panels.any(panel => {
        panel.left < F64(x) + 0.5 < panel.right and panel.top < F64(y) + 0.5 < panel.bottom
      })

      if is_covered { return false }
    }
  }

  true
}

fn free_blocks_that_cannot_grow(panels: [Rect]) -> List<Rect> {
  var blocks = List<Rect>()
  for left in 0..5 {
    for right in left + 1..=5 {
      for top in 0..5 {
        for bottom in top + 1..=5 {
          if not is_free(left, top, right, bottom, panels) { continue }
          can_grow = is_free(left - 1, top, right, bottom, panels)
            or is_free(left, top - 1, right, bottom, panels)
            or is_free(left, top, right + 1, bottom, panels)
            or is_free(left, top, right, bottom + 1, panels)

          if not can_grow {
            blocks.push(Rect(F64(left), F64(top), F64(right - left), F64(bottom - top)))
          }
        }
      }
    }
  }

  blocks
}

test "the rooms are those that a search of every block of cells finds" (drawn: GridPanels) {
  panels = drawn.map(panel => Rect {
    left: F64(min(panel.x, panel.other_x)),
    top: F64(min(panel.y, panel.other_y)),
    right: F64(max(panel.x, panel.other_x)),
    bottom: F64(max(panel.y, panel.other_y)),
  })

  rooms = find(Rect(0, 0, 5, 5), panels)
  blocks = free_blocks_that_cannot_grow(panels)
  expect rooms.size == blocks.size
  expect blocks.all(block => rooms.has(block))
}
