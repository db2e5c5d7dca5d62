import ./board { max_reach }

fn factors_text(re: Int, im: Int) -> Text {
  found = factors_of(Gaussian(re, im)) else return "none"
  "{found.unit.text()}: {found.primes.map(prime => prime.text()).join(", ")}"
}

test "some numbers that were factored by hand" {
  expect factors_text(0, 0) == "none"
  expect factors_text(0, -1) == "−i: "
  expect factors_text(2, 0) == "−i: 1 + i, 1 + i"
  expect factors_text(5, 0) == "−i: 2 + i, 1 + 2i"
  expect factors_text(3, 4) == "1: 2 + i, 2 + i"
  expect factors_text(0, -7) == "−i: 7"
  expect factors_text(9, 9) == "1: 1 + i, 3, 3"
}

// Gauss's description, which needs no complex division.
fn is_textbook_prime(number: Gaussian) -> Bool {
  if number.re != 0 and number.im != 0 { return is_ordinary_prime(number.norm()) }
  length = (number.re + number.im).abs()
  length % 4 == 3 and is_ordinary_prime(length)
}

fn is_ordinary_prime(number: Int) -> Bool {
  for divisor in 2..number {
    if number % divisor == 0 { return false }
  }

  number > 1
}

test "on every board, each point's factors are the textbook's primes, and multiply back" {
  for re in -max_reach..=max_reach {
    for im in -max_reach..=max_reach {
      number = Gaussian(re, im)
      expect is_prime(number) == is_textbook_prime(number)
      found = factors_of(number) else continue
      expect found.primes.all(prime => is_textbook_prime(prime) and prime == prime.upright())
      var total = found.unit
      for prime in found.primes { total = total.times(prime) }
      expect total == number and found.unit.norm() == 1
    }
  }
}
