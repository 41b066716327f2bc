const screen = Rect(0, 0, 800, 600)

fn find(rooms: [Rect], obstacles: [Rect], width: F64, height: F64, wish: Point) -> Rect? {
  Vacancies(rooms, obstacles, width, height)
    .best_for(Bearing { from: screen.middle(), toward: wish })
}

fn spot_toward(x: F64, y: F64, obstacles: [Rect] = []) -> Rect? {
  find([screen], obstacles, 200, 100, Point { x, y })
}

test "the spot is on the line toward the wish" {
  expect spot_toward(-5600, 5300) == Rect(0, 500, 200, 100)
  expect spot_toward(5000, 300) == Rect(600, 250, 200, 100)
  expect spot_toward(-600, -4700) == Rect(250, 0, 200, 100)
}

test "of several spots on the line, the nearest to the wish wins" {
  halves = [Rect(0, 0, 400, 600), Rect(400, 0, 400, 600)]
  expect find(halves, [], 100, 100, Point { x: 5000, y: 300 }) == Rect(700, 250, 100, 100)
  expect find(halves, [], 100, 100, Point { x: 500, y: 300 }) == Rect(400, 250, 100, 100)

  // The line runs along this room, so every spot ahead is on it.
  row = [Rect(0, 250, 800, 100)]
  expect find(row, [], 100, 100, Point { x: 600, y: 300 }) == Rect(550, 250, 100, 100)
}

test "angles that only differ by rounding tie, and no others do" {
  // The line is the diagonal of both rooms, and the outer one's corner is the nearer to the wish.
  for step in 1..100 {
    inner = Rect(0, 0, 550 + F64(step) / 7, 450 + F64(step) / 7)
    spot = find([inner, Rect(0, 0, 700, 600)], [], 100, 100, Point { x: 9400, y: 9300 })
    expect spot is some(found) and found.middle().distance_to(Point { x: 650, y: 550 }) < 1e-9
  }

  // This corner is a thousandth of a pixel off the line, and the inner room's is on it.
  rooms = [Rect(0, 0, 600, 500), Rect(600, 499.999, 100, 100)]
  expect find(rooms, [], 100, 100, Point { x: 9400, y: 9300 }) == Rect(500, 400, 100, 100)
}

test "with no direction, the nearest spot wins" {
  wish = Point { x: 400 + each(0.0, 1e-9, -1e-9), y: 300 }
  expect find([Rect(0, 0, 800, 500)], [], 200, 100, wish)?.top == 400.0
}

test "a spot slides past an obstacle, even a bare point" {
  expect spot_toward(5000, 300, [Rect(700, 100, 50, 220)]) == Rect(600, 320, 200, 100)
  expect spot_toward(5000, 300, [Rect(700, 310, 0, 0)]) == Rect(600, 210, 200, 100)
}

test "a spot goes to the far side if that's all there is, at the end that points the least away" {
  expect spot_toward(5000, 310, [Rect(200, 0, 600, 600)]) == Rect(0, 500, 200, 100)
}

test "there's no spot if the edges are taken, or the room is too small" {
  expect spot_toward(0, 0, [Rect(199, 99, 402, 402)]) is none
  expect find([Rect(0, 0, 199, 600)], [], 200, 100, Point { x: 0, y: 0 }) is none
}

test "a size that rounds doesn't lose the spot" {
  for tenths in 1..100 {
    room = Rect(0.7, 0.1, 800, 600)
    size = 50 + F64(tenths) / 10
    spot = find([room], [Rect(0, 0, 400, 700)], size, size, Point { x: 0, y: 0 })
    expect spot is some(found) and found.left == 400 and found.top == 0.1
  }
}

test "one obstacle among thousands counts, wherever it is in the list" {
  var obstacles = List.filled(3 * batch_size + 1, Rect(400, 300, 0, 0))
  obstacles[each(0, batch_size - 1, batch_size, 3 * batch_size)] = Rect(700, 100, 50, 220)
  expect spot_toward(5000, 300, obstacles) == Rect(600, 320, 200, 100)
}
