// Returns the winners of a game between computers.
fn winners(board: Board, players: [Computer], seed: Int) -> List<Seat> {
  var play = Play(board, players.size)
  while play.turn() is some(seat) {
    prime = choose(players[seat], board, play, seed * 100 + play.claims.size)
    play.make_claim(seat, prime else panic("there's a prime left"))
  }

  expect choose(players[0], board, play, seed) is none
  play.leaders(Territory(Survey(board), play.holders()))
}

// How many more games `better` wins than it loses, when each player opens half of them.
fn margin(better: Computer, worse: Computer, board: Board, rounds: Int) -> Int {
  var total = 0
  for seed in 0..rounds {
    for seat, players in [[better, worse], [worse, better]] {
      won = winners(board, players, seed)
      if won.size == 1 {
        total += if won[0] == seat { 1 } else { -1 }
      }
    }
  }

  total
}

test "each computer beats the level below it" {
  set_time_limit(2m)
  board = Board { shape: :square, reach: 5, has_wild_prime: true }
  expect margin(:germain, :fermat, board, 5) >= 5
  expect margin(:gauss, :germain, board, 5) >= 5
}

test "the computers finish a game on the largest board, making only fair claims" {
  set_time_limit(2m)
  expect not winners(Board { shape: each(:square, :disc, :quarter), reach: 9 }, Computer.all, 1)
    .is_empty()
}
