fn clipped(
  pick: Int,
  before: Size,
  after: Size,
  min_samples: Int = 1,
  settling: Size = 0,
) -> (Int, Int) {
  window = clip(Request { pick, before, after, min_samples, settling }, 100)
  (window.first, window.last)
}

test "a window is clipped at either end of the record" {
  expect clipped(50, 5, 20) == (45, 70)
  expect clipped(2, 5, 20) == (0, 22)
  expect clipped(95, 5, 20) == (90, 99)
  expect clipped(0, 1 << 56, 1 << 56) == (0, 99)
}

test "the minimum counts the samples that are left after clipping" {
  expect clipped(95, 5, 20, min_samples: 10) == (90, 99)
  expect clipped(96, 5, 20, min_samples: 10) fails BadWindow.too_short(9, 10)
}

test "a single sample is refused, whatever the minimum" {
  expect clipped(50, 0, 0) fails :no_length
  expect clipped(99, 0, 20) fails :no_length
  expect clipped(0, 5, 0) fails :no_length
}

test "a pick outside the record is refused, even if its window overlaps the record" {
  expect clipped(each(-1, 100, Int.min_value(), Int.max_value()), 50, 50) fails :pick_outside
}

test "a window is clipped at the settling samples, and the minimum counts what's left" {
  expect clipped(50, 5, 20, settling: 45) == (45, 70)
  expect clipped(50, 5, 20, settling: 50) == (50, 70)
  expect clipped(50, 5, 6, min_samples: 10, settling: 48) fails BadWindow.too_short(9, 10)
  expect clipped(50, 5, 0, settling: 50) fails :no_length
}

test "a pick on a settling sample is refused, and one outside the record keeps its reason" {
  expect clipped(each(0, 49), 5, 20, settling: 50) fails :unsettled
  expect clipped(each(-1, 100), 5, 20, settling: 200) fails :pick_outside
}
