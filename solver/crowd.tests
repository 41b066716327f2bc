fn heart_of_row(xs: [F64]) -> F64? { heart(xs.map(x => Point { x, y: 7 }), 30, 30)?.x }

test "the heart is the median of the largest crowd" {
  expect heart_of_row([]) is none
  expect heart_of_row([900, 1, 2, 3]) == 2.0
  expect heart_of_row([-901, -902, 0, 901, 902, 903]) == 902.0
  expect heart_of_row([1e300, -1e300, -1e300]) == -1e300
}

test "a crowd counts as one even if it's spread over several cells" {
  expect heart_of_row([900, 901, -1, 1, 11]) == 1.0
}

test "the earlier point wins a tie" {
  expect heart_of_row([900, 1]) == 900.0
  expect heart_of_row([1, 900]) == 1.0
}

test "crowds are told apart down a column too" {
  ys: [F64] = [900, 901, -1, 1, 11, -900, -901, -2000]
  expect heart(ys.map(y => Point { x: 7, y }), 30, 30) == Point { x: 7, y: 1 }
}

test "a crowd counts as one across the corners of its cells" {
  spread = [Point { x: 5, y: 5 }, Point { x: each(-5.0, 15.0), y: each(-5.0, 15.0) }]
  expect heart([Point { x: 900, y: 900 }] + spread, 30, 30) is some(found) and found.x < 900
}

test "in a window with no width, only points that are in line are a crowd" {
  xs: [F64] = [1, 2, 3, 4, -7, -7, 0, -0.0, 0]
  expect heart(xs[..6].map(x => Point { x, y: 7 }), 0, 30)?.x == -7.0
  expect heart(xs.map(x => Point { x, y: 7 }), 0, 30)?.x == 0.0
}
