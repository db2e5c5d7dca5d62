const a = Gaussian(1, 1)
const b = Gaussian(2, 1)
const c = Gaussian(3, 0)

fn holding(pairs: [(Gaussian, Seat)]) -> Holders { Map.of(pairs, pair => pair) }

test "a repeated factor counts each time" {
  expect owner_of([a, a, b], holding([(a, 1), (b, 0)])) == 1
}

test "a tied point is nobody's, and doesn't go to whoever is next" {
  expect owner_of([a, b], holding([(a, 0), (b, 1)])) is none
  expect owner_of([a, a, b, b, c], holding([(a, 0), (b, 1), (c, 2)])) is none
}

test "a tie for second place doesn't matter" {
  expect owner_of([a, b, c, c], holding([(a, 0), (b, 1), (c, 3)])) == 3
}

test "unclaimed factors count for nobody" {
  expect owner_of([a, a, b], holding([(b, 2)])) == 2
  expect owner_of([a, a], holding([(b, 2)])) is none
  expect owner_of([], holding([(b, 2)])) is none
}
