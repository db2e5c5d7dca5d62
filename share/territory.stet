// The colors of a board, and the scores that follow from them.
import ./board { Board }
import ./factoring
import ./gaussian { Gaussian }
import ./ownership
import ./ownership { Holders, Seat }
import ./regions
import ./regions { Owners }

// A board's points and their prime factors, worked out once. It leaves out 0.
pub type Survey { pub readonly factors: Map<Gaussian, List<Gaussian>> }

pub fn Survey.new(board: Board) -> Survey {
  var factors = Map<Gaussian, List<Gaussian>>()
  for point in board.points() {
    if factoring.factors_of(point) is some(found) { factors[point] = found.primes }
  }

  Survey { factors }
}

// How many of the board's points an upright prime divides.
pub fn Survey.multiple_count(self, prime: Gaussian) -> Int {
  @factors.count((_, primes) => primes.has(prime))
}

pub fn Survey.owners(self, holders: Holders) -> Owners {
  claim every point, primes in @factors { result.get(point) == ownership.owner_of(primes, holders) }
  claim every point, _ in result { @factors.has(point) }

  var owners = Owners()
  for point, primes in @factors {
    if ownership.owner_of(primes, holders) is some(seat) { owners[point] = seat }
  }

  owners
}

// `largest` has each seat's largest region.
pub type Territory { pub readonly owners: Owners, pub readonly largest: List<List<Gaussian>> }
  claim @largest.size == ownership.max_players
  claim every seat in 0..ownership.max_players { regions.is_largest(@largest[seat], @owners, seat) }

pub fn Territory.new(survey: Survey, holders: Holders) -> Territory {
  owners = survey.owners(holders)
  largest = List.filled_by(ownership.max_players, seat => regions.largest_region(owners, seat))
  Territory { owners, largest }
}

pub fn Territory.score(self, seat: Seat) -> Int {
  claim any region: List<Gaussian> {
    regions.is_largest(region, @owners, seat) and result == region.size
  }

  @largest[seat].size
}

// All of a player's points, whether or not they're connected.
pub fn Territory.area(self, seat: Seat) -> Int { @owners.count((_, owner) => owner == seat) }
