test "numbers are written as a mathematician would" {
  numbers = [(0, 0), (3, 0), (-3, 0), (0, 1), (0, -1), (0, -2), (2, 1), (-2, -1), (3, -2)]
  expect numbers.map(((re, im)) => Gaussian(re, im).text())
    == ["0", "3", "−3", "i", "−i", "−2i", "2 + i", "−2 − i", "3 − 2i"]
}

test "multiplying follows i × i = −1" {
  expect Gaussian(0, 1).times(Gaussian(0, 1)) == Gaussian(-1, 0)
  expect Gaussian(2, 1).times(Gaussian(3, -4)) == Gaussian(10, -5)
}

test "dividing undoes multiplying" (a: (i8, i8), b: (i8, i8)) {
  (first, second) = (Gaussian(a.0, a.1), Gaussian(b.0, b.1))
  expect first.times(second).divided_by(second) == if second == zero { none } else { some(first) }
}

test "a mirror image isn't a rotation" {
  expect Gaussian(-1, 2).upright() == Gaussian(2, 1)
  expect Gaussian(2, -1).upright() == Gaussian(1, 2)
  expect Gaussian(0, 3).upright() == Gaussian(3, 0)
}
