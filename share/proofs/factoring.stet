// Why the divisor that `smallest_prime_in` finds is prime.
part of factoring

// A divisor that isn't a unit: the number's own upright rotation, or a smaller one.
spec fn is_candidate(smallest: Gaussian, number: Gaussian) -> Bool {
  smallest.is_upright()
    and smallest.exact_norm() > 1
    and divides(smallest, number)
    and (gaussian.are_rotations(smallest, number) or smallest.exact_norm() < number.exact_norm())
}

spec fn is_no_better(tried: Gaussian, smallest: Gaussian, number: Gaussian) -> Bool {
  if tried.exact_norm() > 1 and divides(tried, number) {
    smallest.exact_norm() <= tried.exact_norm()
  }
}

// The search has come as far as re + im × i, and has passed nothing better than `smallest`.
spec fn has_searched(smallest: Gaussian, number: Gaussian, limit: Int, re: Int, im: Int) -> Bool {
  is_candidate(smallest, number) and every tried: Gaussian {
    if (re < tried.re <= limit and 0 <= tried.im <= limit)
        or (tried.re == re and 0 <= tried.im < im) {
      is_no_better(tried, smallest, number)
    }
  }
}

proof fn upright_divides(number: Gaussian, turned: Gaussian) {
  require gaussian.are_rotations(turned, number)
  claim divides(turned, number) and turned.exact_norm() == number.exact_norm()

  prove multiply_to(turned, Gaussian { re: 1, im: 0 }, number)
    or multiply_to(turned, Gaussian { re: 0, im: 1 }, number)
    or multiply_to(turned, Gaussian { re: -1, im: 0 }, number)
    or multiply_to(turned, Gaussian { re: 0, im: -1 }, number)
}

spec fn has_tried_all(smallest: Gaussian, number: Gaussian, limit: Int) -> Bool {
  limit >= 1
    and number.exact_norm() <= limit * limit * limit * limit
    and number.exact_norm() <= Int.max_value()
    and has_searched(smallest, number, limit, 0, 0)
}

// The search misses no small divisor, since it tries one of its rotations.
proof fn small_one_was_tried(
  smallest: Gaussian,
  number: Gaussian,
  limit: Int,
  a: Gaussian,
  b: Gaussian,
) {
  require has_tried_all(smallest, number, limit), multiply_to(a, b, number)
  require 1 < a.exact_norm() <= limit * limit
  claim smallest.exact_norm() <= a.exact_norm()

  gaussian.norms_multiply(a, b, number)
  prove b.exact_norm() <= Int.max_value() and a.exact_norm() <= Int.max_value()
  parts_within(a, limit)

  // Turn `a` upright, and `b` as far the other way.
  (c, d) = if a.re > 0 and a.im >= 0 {
    (a, b)
  } else if a.re >= 0 and a.im < 0 {
    (Gaussian { re: -a.im, im: a.re }, Gaussian { re: b.im, im: -b.re })
  } else if a.re < 0 and a.im <= 0 {
    (Gaussian { re: -a.re, im: -a.im }, Gaussian { re: -b.re, im: -b.im })
  } else {
    (Gaussian { re: a.im, im: -a.re }, Gaussian { re: -b.im, im: b.re })
  }

  prove multiply_to(c, d, number) and c.exact_norm() == a.exact_norm()
}

proof fn parts_within(a: Gaussian, limit: Int) {
  require limit >= 0, a.exact_norm() <= limit * limit
  claim -limit <= a.re <= limit and -limit <= a.im <= limit
}

// If one of two factors is beyond the search, then the other is within it.
proof fn no_divisor_is_smaller(
  smallest: Gaussian,
  number: Gaussian,
  limit: Int,
  a: Gaussian,
  b: Gaussian,
) {
  require has_tried_all(smallest, number, limit), multiply_to(a, b, number), a.exact_norm() > 1
  claim smallest.exact_norm() <= a.exact_norm()

  gaussian.norms_multiply(a, b, number)
  if a.exact_norm() <= limit * limit {
    // The search tried `a` itself.
    small_one_was_tried(smallest, number, limit, a, b)
  } else if b.exact_norm() > 1 {
    // It tried `b`, which is smaller.
    small_one_was_tried(smallest, number, limit, b, a)
  }
}

proof fn divisor_of_divisor(
  a: Gaussian,
  b: Gaussian,
  middle: Gaussian,
  rest: Gaussian,
  number: Gaussian,
) {
  require multiply_to(a, b, middle),
    multiply_to(middle, rest, number),
    0 < number.exact_norm() <= Int.max_value()
  claim divides(a, number)

  (re, im) = (b.re * rest.re - b.im * rest.im, b.re * rest.im + b.im * rest.re)
  prove number.exact_norm() == a.exact_norm() * (re * re + im * im)
  prove re * re + im * im <= Int.max_value()
  square_is_larger(re)
  square_is_larger(im)
  prove multiply_to(a, Gaussian { re, im }, number)
}

// If it had a factor of its own, that would be a smaller divisor still.
proof fn smallest_divisor_is_prime(smallest: Gaussian, number: Gaussian, limit: Int) {
  require has_tried_all(smallest, number, limit)
  claim is_irreducible(smallest)
  claim gaussian.are_rotations(smallest, number) == is_irreducible(number)

  prove every a: Gaussian {
    every b: Gaussian {
      if multiply_to(a, b, number) { number.exact_norm() == a.exact_norm() * b.exact_norm() }
    }
  } by {
    gaussian.norms_multiply(a, b, number)
  }

  prove every a: Gaussian {
    every b: Gaussian {
      if multiply_to(a, b, number) and a.exact_norm() > 1 {
        smallest.exact_norm() <= a.exact_norm()
      }
    }
  } by {
    no_divisor_is_smaller(smallest, number, limit, a, b)
  }

  prove every a: Gaussian {
    every b: Gaussian {
      every rest: Gaussian {
        if multiply_to(a, b, smallest) and multiply_to(smallest, rest, number) {
          a.exact_norm() == 1 or b.exact_norm() == 1
        }
      }
    }
  } by {
    divisor_of_divisor(a, b, smallest, rest, number)
    gaussian.norms_multiply(a, b, smallest)
  }
}

proof fn square_is_larger(n: Int) { claim -(n * n) <= n <= n * n }
