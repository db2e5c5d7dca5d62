import ../../share/board { Board, Shape, max_reach, min_reach }

// Multiplies out a term such as "−i", "3²" or "(1 + i)⁵". Its base has to be one of `points`.
fn value_of(term: Str, points: [Gaussian]) -> Gaussian {
  var base = Text(term), exponent = 1
  for digit, mark in ["⁰", "¹", "²", "³", "⁴", "⁵", "⁶", "⁷", "⁸", "⁹"] {
    if term.ends_with(mark) { (base, exponent) = (term.replace(mark, ""), digit) }
  }

  written = base.replace("(", "").replace(")", "")
  number = points.first_where(point => point.text() == written) else panic("{term} isn't a number")
  var total = gaussian.one
  for _ in 0..exponent { total = total.times(number) }
  total
}

test "each point's equation, read as it's written, multiplies back to it" {
  points = Board { shape: :square, reach: max_reach }.points()
  for point in points {
    written = equation(point)
    (left, right) = written.cut_text(" = ")
    var total = gaussian.one
    for term in (right else left).split_text(" × ") { total = total.times(value_of(term, points)) }
    expect left == point.text() and total == point
  }
}

test "each prime's count, read as it's written, is of the points that it divides, on every board" {
  for shape in Shape.all {
    for size in min_reach..=max_reach {
      board = Board { shape, reach: size }
      (position, points) = (Position(board, [], Map()), board.points())
      for prime in points.filter(point => factoring.is_prime(point)) {
        written = reach(position, prime)
        counted = points.filter(point => point != gaussian.zero or not written.contains("not 0"))
        expect written.words().list()[2].to_int()
          == counted.count(point => point.divided_by(prime) is not none)
      }
    }
  }
}
