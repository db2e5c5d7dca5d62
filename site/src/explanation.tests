import ../../share/board { Board, max_reach }

// Multiplies out a term such as "−i", "3²" or "(1 + i)⁵". Its base has to be one of `points`.
fn value_of(term: Str, points: [Gaussian]) -> Gaussian {
  var base = Text(term), exponent = 1
  for digit, mark in ["⁰", "¹", "²", "³", "⁴", "⁵", "⁶", "⁷", "⁸", "⁹"] {
    if term.ends_with(mark) { (base, exponent) = (term.replace(mark, ""), digit) }
  }

  written = base.replace("(", "").replace(")", "")
  number = points.first_where(point => point.text() == written) else panic("{term} isn't a number")
  var total = gaussian.one
  for _ in 0..exponent { total = total.times(number) }
  total
}

test "each point's equation, read as it's written, multiplies back to it" {
  points = Board { shape: :square, reach: max_reach }.points()
  for point in points {
    written = equation(point)
    (left, right) = written.cut_text(" = ")
    var total = gaussian.one
    for term in (right else left).split_text(" × ") { total = total.times(value_of(term, points)) }
    expect left == point.text() and total == point
  }
}
