// The patch of the Gaussian integers that a game is played on.

pub table Shape | label: Str {
  square        | "Square"
  disc          | "Disc"
  quarter       | "Quarter"
}

pub const min_reach = 4
pub const max_reach = 9

// How many steps the board goes from 0, along an axis.
pub type Reach = Int where min_reach <= it <= max_reach, "Choose a size from 4 to 9."

// With `has_wild_prime`, nobody may claim 1 + i, which divides half of the board.
pub data Board { shape: Shape, reach: Reach, has_wild_prime: Bool = false }
