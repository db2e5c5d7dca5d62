import random

test "1 + i alone colors half of the board, and connects none of it" {
  survey = Survey(Board { shape: :square, reach: 4 })
  territory = Territory(survey, Map.of([Gaussian(1, 1)], prime => (prime, Seat(0))))
  expect survey.multiple_count(Gaussian(1, 1)) == 40
  expect (territory.area(0), territory.score(0), territory.score(1)) == (40, 1, 0)
}

test "owners and scores match a slow model, on any board" (board: Board, seed: u16) {
  var rng = random.new(seed), holders = Holders()
  player_count = rng.between(2, 4)
  for prime in board.primes() {
    if rng.chance(0.8) { holders[prime] = rng.below(player_count) }
  }

  territory = Territory(Survey(board), holders)
  for point in board.points() {
    expect territory.owners.get(point) == slow_owner(point, holders)
  }

  for seat in 0..4 {
    expect territory.score(seat) == slow_score(territory.owners, seat)
  }
}

// Divides by each claimed prime for as long as that works, and doesn't factor anything.
fn slow_owner(point: Gaussian, holders: Holders) -> Seat? {
  if point == Gaussian(0, 0) { return none }
  var counts = [0; 4]
  for prime, seat in holders {
    var rest = point
    while rest.divided_by(prime) is some(quotient) {
      counts[seat] += 1
      rest = quotient
    }
  }

  most = counts.max() else 0
  if counts.count(held => held == most) > 1 { return none }
  Seat.of(try counts.find(most))
}

// Gives each point a label of its own, and merges the labels of any two that are side by side.
fn slow_score(owners: Owners, seat: Seat) -> Int {
  points = owners.keys().filter(point => owners.get(point) == seat)
  var labels = List.filled_by(points.size, i => i)
  for i, a in points {
    for j, b in points[..i] {
      if (a.re - b.re).abs() + (a.im - b.im).abs() != 1 { continue }
      (kept, dropped) = (labels[i], labels[j])
      labels = labels.map(label => if label == dropped { kept } else { label })
    }
  }

  labels.map(label => labels.count(other => other == label)).max() else 0
}
