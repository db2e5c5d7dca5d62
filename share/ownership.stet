// Who owns a point, given who holds its prime factors.
import ./gaussian { Gaussian }

pub const max_players = 4

// A player's place in the order of turns.
pub type Seat = Int where 0 <= it < max_players

// Who holds each prime that's been claimed, by its upright rotation.
pub type Holders = Map<Gaussian, Seat>

// How many of a point's factors a player holds, counting repeats.
pub fn held_by(seat: Seat, factors: [Gaussian], holders: Holders) -> Size {
  claim result == factors.count(prime => holders.has(prime) and holders[prime] == seat)

  factors.count(prime => holders.get(prime) == seat)
}

// Returns none if there's a tie for the most, or nobody holds any.
pub fn owner_of(factors: [Gaussian], holders: Holders) -> Seat? {
  claim every seat in 0..max_players {
    (result == seat) == every rival in 0..max_players {
      rival == seat or held_by(rival, factors, holders) < held_by(seat, factors, holders)
    }
  }

  // Nobody gets a point that they have no share in.
  claim if result is some(owner) {
    any prime in factors { holders.get(prime) == owner }
  }

  var leader: Seat? = none, most = 0
  for seat in 0..max_players {
    held = held_by(seat, factors, holders)
    if held == most { leader = none }
    if held > most { (leader, most) = (seat, held) }
  }

  leader
}
