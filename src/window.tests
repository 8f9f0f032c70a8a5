fn clipped(pick: Int, before: Size, after: Size, min_samples: Int = 1) -> (Int, Int) {
  window = clip(Request { pick, before, after, min_samples }, 100)
  (window.first, window.last)
}

test "a window is clipped at either end of the record" {
  expect clipped(50, 5, 20) == (45, 70)
  expect clipped(2, 5, 20) == (0, 22)
  expect clipped(95, 5, 20) == (90, 99)
  expect clipped(0, 1 << 56, 1 << 56) == (0, 99)
}

test "the minimum counts the samples that are left after clipping" {
  expect clipped(95, 5, 20, min_samples: 10) == (90, 99)
  expect clipped(96, 5, 20, min_samples: 10) fails BadWindow.too_short(9, 10)
}

test "a single sample is refused, whatever the minimum" {
  expect clipped(50, 0, 0) fails :no_length
  expect clipped(99, 0, 20) fails :no_length
  expect clipped(0, 5, 0) fails :no_length
}

test "a pick outside the record is refused, even if its window overlaps the record" {
  expect clipped(each(-1, 100, Int.min_value(), Int.max_value()), 50, 50) fails :pick_outside
}
