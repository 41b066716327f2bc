fn view_at(scale: F64) -> View {
  View { screen: Rect(100, 50, 800, 600), center: Point { x: 10, y: -20 }, scale }
}

test "a view's center is drawn at the middle of its rectangle" {
  expect view_at(each(0.5, 3.0)).to_screen(Point { x: 10, y: -20 }) == Point { x: 500, y: 350 }
}

test "a target grows with the scale, and its marker doesn't" {
  marker = Marker { left: 1, top: 2, right: 3, bottom: 4 }
  target = Target { bounds: Rect(20, -10, 30, 10), marker }
  expect view_at(1).footprint(target) == Rect { left: 509, top: 358, right: 543, bottom: 374 }
  expect view_at(2).footprint(target) == Rect { left: 519, top: 368, right: 583, bottom: 394 }
}

test "a pin stands on its point, and a dot surrounds it" {
  expect view_at(7).footprint(Target.at(10, -20, Marker.pin(20, 30))) == Rect(490, 320, 20, 30)
  expect view_at(7).footprint(Target.at(10, -20, Marker.centered(20, 30))) == Rect(490, 335, 20, 30)
}
