// A board at one moment of a game, with all that the screens say about its points.
import ../../share/board { Board }
import ../../share/factoring
import ../../share/gaussian
import ../../share/gaussian { Gaussian }
import ../../share/ownership
import ../../share/ownership { Holders, Seat }
import ../../share/territory { Survey, Territory }
import ../../share/wording

// `names` are the players', by seat.
pub type Position {
  pub readonly board: Board,
  pub readonly names: List<Text>,
  pub readonly survey: Survey,
  pub readonly holders: Holders,
  pub readonly territory: Territory,
}
  claim @survey.is_of(@board) and @survey.is_colored(@territory.owners, @holders)

pub fn Position.new(board: Board, names: List<Text>, holders: Holders) -> Position {
  claim result.board == board and identical(result.holders, holders)

  survey = Survey(board)
  territory = Territory(survey, holders)
  Position { board, names, survey, holders, territory }
}

// How things would stand if this player claimed the prime.
pub fn Position.after_claim(self, seat: Seat, prime: Gaussian) -> Position {
  var holders = copy @holders
  holders[prime.upright()] = seat
  Position(@board, @names, holders)
}

pub fn Position.seats(self) -> List<Seat> { List.filled_by(@names.size, seat => Seat(seat)) }

pub fn Position.owner(self, point: Gaussian) -> Seat? {
  // The factors that color a point are the ones that are listed for it.
  claim result == ownership.owner_of(@factors(point), @holders)

  @territory.owners.get(point)
}

pub fn Position.factors(self, point: Gaussian) -> List<Gaussian> {
  claim if @board.covers(point) and point != gaussian.zero {
    factoring.are_factors_of(result, point)
  } else {
    result.is_empty()
  }

  @survey.factors.get(point) else []
}

pub fn Position.is_prime(self, point: Gaussian) -> Bool { @factors(point).size == 1 }

pub fn Position.held_by(self, seat: Seat, point: Gaussian) -> Int {
  ownership.held_by(seat, @factors(point), @holders)
}

// The players who hold the most of a point's factors, if anyone holds one.
pub fn Position.top_holders(self, point: Gaussian) -> List<Seat> {
  most = @seats().map(seat => @held_by(seat, point)).max() else 0
  @seats().filter(seat => most > 0 and @held_by(seat, point) == most)
}

pub fn Position.is_in_largest(self, point: Gaussian) -> Bool {
  @owner(point) is some(seat) and @territory.largest[seat].has(point)
}

// Why a point is whose it is.
pub type Standing = origin | unit | wild | free | unclaimed | tied | owned

pub fn Position.standing(self, point: Gaussian) -> Standing {
  if point == gaussian.zero { return :origin }
  if point.norm() == 1 { return :unit }
  if @owner(point) is not none { return :owned }
  if @is_prime(point) {
    return if @board.is_wild(point) { :wild } else { :free }
  }

  if @top_holders(point).is_empty() { :unclaimed } else { :tied }
}

pub fn Position.list_names(self, seats: [Seat]) -> Text {
  wording.list_names(seats.map(seat => copy @names[seat]))
}
