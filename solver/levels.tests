test "any one level stands for them all" {
  level = each(3.0, 768.0, 0.75, 3.0.ldexp(1000), 3.0.ldexp(-1074))
  expect at_or_below(8, level) == 6.0
  expect at_or_below(0.1, level) == 0.09375
}

test "a level stays, and the float below it goes to the level before" {
  level = each(1.0, 0.1, 256 / 40075016.686)
  for doublings in -900..900 {
    scale = level.ldexp(doublings)
    expect at_or_below(scale, level) == scale
    expect at_or_below(scale.nextafter(0), level) == scale / 2
  }
}

test "the levels reach as far as floats hold them exactly" {
  expect at_or_below(F64.max_value(), 5e-324) == 1.0.ldexp(1023)
  expect at_or_below(5e-324, 1.0.ldexp(1023)) == 5e-324
  expect at_or_below(1e-323, 3) is none
  expect at_or_below(1e-310, 0.1) is none
}
