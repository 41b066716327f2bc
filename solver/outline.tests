import ./scene { Marker }

fn labeled(x: F64, label: F64) -> Target { Target.at(x, 0, Marker { right: label }) }

test "which edge sticks out furthest depends on the scale" {
  profile = Outline(labeled(0, 100)).including(labeled(10, 20)).x
  expect profile.extent() == (0.0, 10.0)
  expect profile.outermost(7).1 == Edge { position: 0, reach: 100 }
  expect profile.outermost(9).1 == Edge { position: 10, reach: 20 }
}

test "an outline keeps at most one edge for each length of marker" {
  var outline = Outline(labeled(0, 0))
  for i in 0..1000 { outline = outline.including(labeled(F64(i), F64(i % 3))) }

  expect outline.x.starts == [Edge { position: 0, reach: 0 }]
  expect outline.x.ends == [Edge { position: 998, reach: 2 }, Edge { position: 999, reach: 0 }]
  expect outline.y.starts.size == 1 and outline.y.ends.size == 1
}
