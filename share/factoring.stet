// Breaking a Gaussian integer into primes.
import ./gaussian
import ./gaussian { Gaussian }

// `primes` are upright, smallest first, and listed as often as they divide the number. `unit` is
// 1, i, −1 or −i, whichever turns their product back onto it.
pub data Factors { primes: List<Gaussian>, unit: Gaussian }

// Returns none for 0, which every prime divides without end.
pub fn factors_of(number: Gaussian) -> Factors? {
  claim (result is none) == (number == gaussian.zero)
  claim if result is some(found) {
    is_product(found.primes, found.unit, number) and found.unit.norm() == 1
  }

  if number == gaussian.zero { return none }
  var primes = List<Gaussian>(), rest = number
  while rest.norm() > 1 {
    invariant is_product(primes, rest, number)

    prime = smallest_prime_in(rest)
    quotient = rest.divided_by(prime) else panic("that prime divides it")
    spec earlier = primes
    primes.push(prime)
    prove primes[..primes.size - 1] == earlier
    rest = quotient
  }

  Factors { primes, unit: rest }
}

pub fn is_prime(number: Gaussian) -> Bool {
  number.norm() > 1 and smallest_prime_in(number) == number.upright()
}

// The smallest divisor that isn't a unit has to be prime. Norms multiply, so a number that isn't
// prime itself has one whose norm is at most the square root of its own.
fn smallest_prime_in(number: Gaussian) -> Gaussian {
  var smallest = number.upright(), limit = 1
  while limit.pow(4) < number.norm() { limit += 1 }
  for re in reverse 1..=limit {
    for im in 0..=limit {
      candidate = Gaussian(re, im)
      if 1 < candidate.norm() < smallest.norm() and number.divided_by(candidate) is not none {
        smallest = candidate
      }
    }
  }

  smallest
}

// Whether `start`, multiplied by each of `factors`, comes to `total`.
spec fn is_product(factors: [Gaussian], start: Gaussian, total: Gaussian) -> Bool {
  last = factors.last() else return start == total
  is_product(factors[..factors.size - 1], last.times(start), total)
}
