// The colors of a board, and the scores that follow from them.
import ./board { Board }
import ./factoring
import ./gaussian
import ./gaussian { Gaussian }
import ./ownership
import ./ownership { Holders, Seat }
import ./regions
import ./regions { Owners }

// A board's points and their prime factors, worked out once. It leaves out 0.
pub type Survey { pub readonly factors: Map<Gaussian, List<Gaussian>> }
  claim every point, primes in @factors { factoring.are_factors_of(primes, point) }

pub spec fn Survey.is_of(self, board: Board) -> Bool {
  every point: Gaussian {
    @factors.has(point) == (board.covers(point) and point != gaussian.zero)
  }
}

pub fn Survey.new(board: Board) -> Survey {
  claim result.is_of(board)

  var factors = Map<Gaussian, List<Gaussian>>()
  points = board.points()
  for at, point in points {
    invariant every other: Gaussian {
      factors.has(other) == (points[..at].has(other) and other != gaussian.zero)
    }

    if factoring.factors_of(point) is some(found) { factors[point] = found.primes }
  }

  Survey { factors }
}

// How many of the board's points an upright prime divides, apart from 0.
pub fn Survey.multiple_count(self, prime: Gaussian) -> Int {
  @factors.count((_, primes) => primes.has(prime))
}

// Each point has the owner that its factors give it, and no other point has one.
pub spec fn Survey.is_colored(self, owners: Owners, holders: Holders) -> Bool {
  (every point, primes in @factors { owners.get(point) == ownership.owner_of(primes, holders) })
    and every point, _ in owners { @factors.has(point) }
}

pub fn Survey.owners(self, holders: Holders) -> Owners {
  claim @is_colored(result, holders)

  var owners = Owners()
  for point, primes in @factors {
    invariant every other, _ in owners { @factors.has(other) and not _rest.has(other) }
    invariant every other, its_primes in @factors {
      _rest.has(other) or owners.get(other) == ownership.owner_of(its_primes, holders)
    }

    if ownership.owner_of(primes, holders) is some(seat) { owners[point] = seat }
  }

  owners
}

// `largest` has each seat's largest region.
pub type Territory { pub readonly owners: Owners, pub readonly largest: List<List<Gaussian>> }
  claim @largest.size == ownership.max_players
  claim every seat in 0..ownership.max_players { regions.is_largest(@largest[seat], @owners, seat) }

pub fn Territory.new(survey: Survey, holders: Holders) -> Territory {
  claim survey.is_colored(result.owners, holders)

  owners = survey.owners(holders)
  largest = List.filled_by(ownership.max_players, seat => regions.largest_region(owners, seat))
  Territory { owners, largest }
}

pub fn Territory.score(self, seat: Seat) -> Int {
  claim any region: List<Gaussian> {
    regions.is_largest(region, @owners, seat) and result == region.size
  }

  @largest[seat].size
}

// All of a player's points, whether or not they're connected.
pub fn Territory.area(self, seat: Seat) -> Int { @owners.count((_, owner) => owner == seat) }
