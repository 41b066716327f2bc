const screen = Rect(0, 0, 800, 600)

fn find(rooms: [Rect], obstacles: [Rect], width: F64, height: F64, wish: Point) -> Rect? {
  Vacancies(rooms, obstacles, width, height).nearest(wish)
}

fn spot_toward(x: F64, y: F64, obstacles: [Rect] = []) -> Rect? {
  find([screen], obstacles, 200, 100, Point { x, y })
}

test "the spot is on the side that the wish is" {
  expect spot_toward(-5000, 5000) == Rect(0, 500, 200, 100)
  expect spot_toward(5000, 300) == Rect(600, 250, 200, 100)
  expect spot_toward(300, -5000) == Rect(200, 0, 200, 100)
}

test "it slides past an obstacle, even a bare point" {
  expect spot_toward(5000, 300, [Rect(700, 100, 50, 220)]) == Rect(600, 320, 200, 100)
  expect spot_toward(5000, 300, [Rect(700, 310, 0, 0)]) == Rect(600, 210, 200, 100)
}

test "it goes to the far side if that's all there is" {
  expect spot_toward(5000, 300, [Rect(200, 0, 600, 600)]) == Rect(0, 250, 200, 100)
}

test "there's no spot if the edges are taken, or the room is too small" {
  expect spot_toward(0, 0, [Rect(199, 99, 402, 402)]) is none
  expect find([Rect(0, 0, 199, 600)], [], 200, 100, Point { x: 0, y: 0 }) is none
}

test "a size that rounds doesn't lose the spot" {
  for tenths in 1..100 {
    room = Rect(0.7, 0.1, 800, 600)
    size = 50 + F64(tenths) / 10
    spot = find([room], [Rect(0, 0, 400, 700)], size, size, Point { x: 0, y: 0 })
    expect spot is some(found) and found.left == 400 and found.top == 0.1
  }
}

test "one obstacle among thousands counts, wherever it is in the list" {
  var obstacles = List.filled(3 * batch_size + 1, Rect(400, 300, 0, 0))
  obstacles[each(0, batch_size - 1, batch_size, 3 * batch_size)] = Rect(700, 100, 50, 220)
  expect spot_toward(5000, 300, obstacles) == Rect(600, 320, 200, 100)
}
