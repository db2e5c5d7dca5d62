import ./board { Board }

const small = Board { shape: :quarter, reach: 4 }

// Each is an order for a round's claims, by the primes' positions from the smallest.
const in_order: List<Int> = [0, 1, 2, 3, 4, 5, 6, 7]
const three_late: List<Int> = [0, 1, 2, 4, 3, 5, 6, 7]
const last_two_swapped: List<Int> = [0, 1, 2, 3, 4, 5, 7, 6]

fn series_of_two(positions: [Int]) -> Play {
  var play = Play(small, 2, :series)
  for at in positions {
    play.make_claim(play.turn() else panic("the series is over"), small.primes()[at])
    play.move_on()
  }

  play
}

// The totals, the points owned and the leaders.
fn outcome(play: Play) -> (List<Int>, List<Int>, List<Seat>) {
  standings = Standings(Survey(small), play)
  (
    List.filled_by(2, seat => standings.total(seat)),
    List.filled_by(2, seat => standings.points_owned(seat)),
    standings.leaders(play),
  )
}

test "the highest total wins, even with fewer points owned" {
  expect outcome(series_of_two(in_order + three_late)) == ([12, 10], [19, 22], [0])
}

test "level totals go to whoever owned the most points, and are otherwise shared" {
  expect outcome(series_of_two(last_two_swapped + three_late)) == ([10, 10], [19, 22], [1])
  expect outcome(series_of_two(in_order + in_order)) == ([12, 12], [20, 20], [0, 1])
  expect outcome(series_of_two([])) == ([0, 0], [0, 0], [0, 1])
}

test "a round that's cut short counts as it stands, and whoever resigned can't win" {
  var play = series_of_two(in_order + [0, 1])
  play.resigned.push(0)
  (totals, _, leaders) = outcome(play)
  expect totals == [12, 2] and leaders == [1]
}
