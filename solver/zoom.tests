test "a scale is rounded down to a level, but never past the least scale" {
  zoom = ZoomLimits { min: 0.75, max: 20, level: 1 }
  expect [20.0, 16.0, 1.9, 0.9].map(scale => zoom.rounded(scale)) == [16.0, 16.0, 1.0, 0.9]
  expect ZoomLimits { ..zoom, min: 1 }.rounded(1.9) == 1
  expect ZoomLimits { ..zoom, level: none }.rounded(1.9) == 1.9
}
