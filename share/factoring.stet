// Breaking a Gaussian integer into primes.
import ./gaussian
import ./gaussian { Gaussian, multiply_to }

part proofs/factoring

// `primes` are upright, smallest first, and listed as often as they divide the number. `unit` is
// 1, i, −1 or −i, whichever turns their product back onto it.
pub data Factors { primes: List<Gaussian>, unit: Gaussian }

// Returns none for 0, which every prime divides without end.
pub fn factors_of(number: Gaussian) -> Factors? {
  claim (result is none) == (number == gaussian.zero)
  claim if result is some(found) {
    is_product(found.primes, found.unit, number) and found.unit.norm() == 1
  }

  claim if result is some(found) { are_factors_of(found.primes, number) }

  if number == gaussian.zero { return none }
  var primes = List<Gaussian>(), rest = number
  while rest.norm() > 1 {
    invariant is_product(primes, rest, number)

    prime = smallest_prime_in(rest)
    quotient = rest.divided_by(prime) else panic("that prime divides it")
    spec earlier = primes
    primes.push(prime)
    prove primes[..primes.size - 1] == earlier
    rest = quotient
  }

  Factors { primes, unit: rest }
}

pub fn is_prime(number: Gaussian) -> Bool {
  claim result == is_irreducible(number)

  number.norm() > 1 and smallest_prime_in(number) == number.upright()
}

// The smallest divisor that isn't a unit has to be prime. Norms multiply, so a number that isn't
// prime itself has one whose norm is at most the square root of its own.
fn smallest_prime_in(number: Gaussian) -> Gaussian {
  proved require number.exact_norm() > 1
  claim result.is_upright() and is_irreducible(result) and divides(result, number)
  claim (result == number.upright()) == is_irreducible(number)

  var smallest = number.upright(), limit = 1
  proof upright_divides(number, smallest)
  while limit.pow(4) < number.norm() { limit += 1 }
  for re in reverse 1..limit + 1 {
    invariant has_searched(smallest, number, limit, re - 1, 0)

    for im in 0..limit + 1 {
      invariant has_searched(smallest, number, limit, re, im)

      candidate = Gaussian(re, im)
      if 1 < candidate.norm() < smallest.norm() and number.divided_by(candidate) is not none {
        smallest = candidate
      }
    }
  }

  proof smallest_divisor_is_prime(smallest, number, limit)
  smallest
}

// What it means to be prime: it isn't 0 or a unit, and nor is it the product of two that aren't.
pub spec fn is_irreducible(number: Gaussian) -> Bool {
  number.exact_norm() > 1 and every a: Gaussian {
    every b: Gaussian {
      if multiply_to(a, b, number) { a.exact_norm() == 1 or b.exact_norm() == 1 }
    }
  }
}

// Norms multiply, and its norm is 5.
pub proof fn two_plus_i_is_prime() { claim is_irreducible(Gaussian { re: 2, im: 1 }) }

// They're upright primes, and some unit turns their product onto the number.
pub spec fn are_factors_of(primes: [Gaussian], number: Gaussian) -> Bool {
  (every prime in primes { is_irreducible(prime) and prime.is_upright() })
    and any unit: Gaussian { unit.exact_norm() == 1 and is_product(primes, unit, number) }
}

spec fn divides(divisor: Gaussian, number: Gaussian) -> Bool {
  any quotient: Gaussian { multiply_to(divisor, quotient, number) }
}

// Whether `start`, multiplied by each of `factors`, comes to `total`.
spec fn is_product(factors: [Gaussian], start: Gaussian, total: Gaussian) -> Bool {
  last = factors.last() else return start == total
  is_product(factors[..factors.size - 1], last.times(start), total)
}
