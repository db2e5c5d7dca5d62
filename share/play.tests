import ./territory { Survey }

const small = Board { shape: :quarter, reach: 4 }

// Claims the smallest free prime for whoever's turn it is, and returns their seat.
fn advance(edit play: Play) -> Seat {
  seat = play.turn() else panic("the game is over")
  play.make_claim(seat, play.free_primes()[0])
  seat
}

test "turns go round until every prime is claimed" {
  var play = Play(small, 3), turns = List<Seat>()
  while not play.is_over() { turns.push(advance(edit play)) }
  expect turns == [0, 1, 2, 0, 1, 2, 0, 1] and play.free_primes().is_empty()
  expect play.make_claim(2, Gaussian(1, 1)) fails Refusal.over
}

test "a prime's rotations are claimed with it, but not its mirror image" {
  var play = Play(small, 2)
  play.make_claim(0, Gaussian(-1, 2))
  for (re, im) in [(2, 1), (-1, 2), (-2, -1), (1, -2)] {
    expect play.make_claim(1, Gaussian(re, im)) fails Refusal.taken
  }

  play.make_claim(1, Gaussian(2, -1))
  expect play.holders().keys() == [Gaussian(2, 1), Gaussian(1, 2)]
}

test "only the board's primes can be claimed, and only in turn" {
  var play = Play(Board { ..small, has_wild_prime: true }, 2)
  expect play.make_claim(1, Gaussian(3, 0)) fails Refusal.out_of_turn
  for (re, im) in [(0, 0), (0, 1), (2, 0), (7, 0), (-1, 1)] {
    expect play.make_claim(0, Gaussian(re, im)) fails Refusal.not_on_offer
  }
}

test "a player who resigns is skipped, and the last one left wins" {
  var play = Play(small, 3)
  _ = advance(edit play)
  play.resigned.push(1)
  expect [advance(edit play), advance(edit play)] == [2, 0]

  // Seat 0 has the better score, with 1 + i.
  territory = Territory(Survey(small), play.holders())
  expect play.leaders(territory) == [0]
  play.resigned.push(0)
  expect play.is_over() and play.leaders(territory) == [2]
}

test "the turn passes on from whoever claimed last, even if they've since resigned" {
  var play = Play(small, 4)
  play.resigned.push(0)
  expect advance(edit play) == 1
  play.resigned.push(1)
  expect [advance(edit play), advance(edit play), advance(edit play)] == [2, 3, 2]
  play.resigned.push(3)
  expect play.is_over() and play.contenders() == [2]
}

test "players who are level share the win" {
  var play = Play(small, 3)
  play.make_claim(0, Gaussian(4, 1))
  play.make_claim(1, Gaussian(1, 4))
  expect play.leaders(Territory(Survey(small), play.holders())) == [0, 1]
}

// Plays to the end, and returns the seats that claimed in each round.
fn seats_by_round(take play: Play) -> List<List<Seat>> {
  play.move_on()
  while not play.is_over() {
    _ = advance(edit play)
    play.move_on()
  }

  List.filled_by(play.round_count(), round => play.claims_in(round).map(made => made.seat))
}

test "each seat opens a round of a series, and turns go round from the opener" {
  expect seats_by_round(Play(small, 3, :series))
    == [[0, 1, 2, 0, 1, 2, 0, 1], [1, 2, 0, 1, 2, 0, 1, 2], [2, 0, 1, 2, 0, 1, 2, 0]]
  expect seats_by_round(Play(small, 3, :single)) == [[0, 1, 2, 0, 1, 2, 0, 1]]
}

test "a round isn't played if its opener has resigned, and the others keep their numbers" {
  leaver = Seat(each(0..4))
  var play = Play(small, 4, :series)
  play.resigned.push(leaver)
  for round, seats in seats_by_round(play) {
    expect if round == leaver { seats.is_empty() } else { seats[0] == round and seats.size == 8 }
    expect not seats.has(leaver)
  }
}

test "a round goes on if its opener resigns after its first claim" {
  var play = Play(small, 3, :series)
  _ = advance(edit play)
  play.resigned.push(0)
  expect seats_by_round(play)[0] == [0, 1, 2, 1, 2, 1, 2, 1]
}

test "a series ends at once when one player is left, even if they have yet to open" {
  var play = Play(small, 2, :series)
  _ = advance(edit play)
  play.resigned.push(0)
  expect seats_by_round(play) == [[0], []]
}
