// The patch of the Gaussian integers that a game is played on.
import ./factoring
import ./gaussian { Gaussian }

pub table Shape | label: Str {
  square        | "Square"
  disc          | "Disc"
  quarter       | "Quarter"
}

pub const min_reach = 4
pub const max_reach = 9

// How many steps the board goes from 0, along an axis.
pub type Reach = Int where min_reach <= it <= max_reach, "Choose a size from 4 to 9."

// This divides every other point, so whoever holds it usually wins.
pub const wild_prime = Gaussian(1, 1)

// With `has_wild_prime`, nobody may claim 1 + i.
pub data Board { shape: Shape, reach: Reach, has_wild_prime: Bool = false }

// The least that either part of a point can be. The most is `reach`.
pub fn Board.low(self) -> Int {
  if @shape is :quarter { 0 } else { -@reach }
}

// How many rows and columns it has.
pub fn Board.width(self) -> Int { @reach - @low() + 1 }

// Where a point is drawn, counting from 0 at the top left.
pub fn Board.column(self, point: Gaussian) -> Int { point.re - @low() }
pub fn Board.row(self, point: Gaussian) -> Int { @reach - point.im }

// The points of each shape. A disc has those that are within half a step of its reach.
pub spec fn Board.covers(self, point: Gaussian) -> Bool {
  match @shape {
    :square => point.re.abs() <= @reach and point.im.abs() <= @reach
    :quarter => 0 <= point.re <= @reach and 0 <= point.im <= @reach
    :disc => 4 * point.exact_norm() <= (2 * @reach + 1) * (2 * @reach + 1)
  }
}

pub fn Board.has(self, point: Gaussian) -> Bool {
  claim result == @covers(point)

  if not (@low() <= point.re <= @reach and @low() <= point.im <= @reach) { return false }

  // A radius of half a step more keeps single points from sticking out at the axes.
  @shape is not :disc or point.norm() <= @reach * (@reach + 1)
}

// In reading order, from the top left.
pub fn Board.points(self) -> List<Gaussian> {
  claim every point: Gaussian { result.has(point) == @covers(point) }
  claim result.all_distinct(point => point)

  var points = List<Gaussian>()
  for im in reverse @low()..@reach + 1 {
    invariant @has_listed(points, @low(), im - 1)

    for re in @low()..@reach + 1 {
      // The rows above are done, and so is this one up to `re`.
      invariant @has_listed(points, re, im)

      if @has(Gaussian(re, im)) { points.push(Gaussian(re, im)) }
    }
  }

  points
}

// `points` has all that are read before re + im × i, once each.
spec fn Board.has_listed(self, points: [Gaussian], re: Int, im: Int) -> Bool {
  points.all_distinct(point => point) and every point: Gaussian {
    points.has(point) == (@covers(point) and (point.im > im or (point.im == im and point.re < re)))
  }
}

pub fn Board.is_wild(self, prime: Gaussian) -> Bool {
  @has_wild_prime and prime.upright() == wild_prime
}

// Whether it's the upright rotation of a prime on this board, and isn't a wild 1 + i.
pub spec fn Board.offers(self, point: Gaussian) -> Bool {
  @covers(point)
    and point.is_upright()
    and factoring.is_irreducible(point)
    and not (@has_wild_prime and point.re == 1 and point.im == 1)
}

// The primes that players can claim, upright and smallest first.
pub fn Board.primes(self) -> List<Gaussian> {
  claim every point: Gaussian { result.has(point) == @offers(point) }

  // A game ends when it has as many claims as primes, so one that came twice would stall it.
  claim result.all_distinct(prime => prime)

  // So each round of a series has something for its opener to claim.
  claim not result.is_empty()

  proof factoring.two_plus_i_is_prime()
  @points()
    .filter(point => point == point.upright() and factoring.is_prime(point) and not @is_wild(point))
    .sorted_by(prime => (prime.norm(), prime.im))
}

// As in "13 × 13 disc".
pub fn Board.text(self) -> Text { "{@width()} × {@width()} {@shape.name}" }
