// The patch of the Gaussian integers that a game is played on.
import ./factoring
import ./gaussian { Gaussian }

pub table Shape | label: Str {
  square        | "Square"
  disc          | "Disc"
  quarter       | "Quarter"
}

pub const min_reach = 4
pub const max_reach = 9

// How many steps the board goes from 0, along an axis.
pub type Reach = Int where min_reach <= it <= max_reach, "Choose a size from 4 to 9."

// This divides every other point, so whoever holds it usually wins.
pub const wild_prime = Gaussian(1, 1)

// With `has_wild_prime`, nobody may claim 1 + i.
pub data Board { shape: Shape, reach: Reach, has_wild_prime: Bool = false }

// The least that either part of a point can be. The most is `reach`.
pub fn Board.low(self) -> Int {
  if @shape is :quarter { 0 } else { -@reach }
}

// How many rows and columns it has.
pub fn Board.width(self) -> Int { @reach - @low() + 1 }

// Where a point is drawn, counting from 0 at the top left.
pub fn Board.column(self, point: Gaussian) -> Int { point.re - @low() }
pub fn Board.row(self, point: Gaussian) -> Int { @reach - point.im }

pub fn Board.has(self, point: Gaussian) -> Bool {
  if not (@low() <= point.re <= @reach and @low() <= point.im <= @reach) { return false }

  // A radius of half a step more keeps single points from sticking out at the axes.
  @shape is not :disc or point.norm() <= @reach * (@reach + 1)
}

// In reading order, from the top left.
pub fn Board.points(self) -> List<Gaussian> {
  var points = List<Gaussian>()
  for im in reverse @low()..=@reach {
    for re in @low()..=@reach {
      if @has(Gaussian(re, im)) { points.push(Gaussian(re, im)) }
    }
  }

  points
}

pub fn Board.is_wild(self, prime: Gaussian) -> Bool {
  @has_wild_prime and prime.upright() == wild_prime
}

// The primes that players can claim, upright and smallest first.
pub fn Board.primes(self) -> List<Gaussian> {
  @points()
    .filter(point => point == point.upright() and factoring.is_prime(point) and not @is_wild(point))
    .sorted_by(prime => (prime.norm(), prime.im))
}

// As in "13 × 13 disc".
pub fn Board.text(self) -> Text { "{@width()} × {@width()} {@shape.name}" }
