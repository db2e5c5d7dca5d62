test "each shape has the points that it should" {
  expect Board { shape: :square, reach: 4 }.points().size == 81
  expect Board { shape: :quarter, reach: 4 }.points().size == 25

  // The disc lacks three points at each corner of the square.
  disc = Board { shape: :disc, reach: 4 }
  expect disc.points().size == 69
  expect disc.has(Gaussian(-4, 2)) and disc.has(Gaussian(3, 3)) and not disc.has(Gaussian(4, 3))
}

test "a point that's very far away is just off the board" (board: Board) {
  expect not board.has(Gaussian(Int.max_value(), Int.min_value()))
}

test "the smallest square has eight primes, or seven if 1 + i is wild" {
  plain = Board { shape: :square, reach: 4 }
  expect plain.primes().map(prime => prime.text())
    == ["1 + i", "2 + i", "1 + 2i", "3", "3 + 2i", "2 + 3i", "4 + i", "1 + 4i"]
  expect Board { ..plain, has_wild_prime: true }.primes() == plain.primes()[1..]
}

test "on every board, every factor of every point can be claimed" {
  for shape in Shape.all {
    for reach in min_reach..=max_reach {
      board = Board { shape, reach }
      primes = board.primes()
      for point in board.points() {
        found = factoring.factors_of(point) else continue
        expect found.primes.all(prime => primes.has(prime))
      }
    }
  }
}
