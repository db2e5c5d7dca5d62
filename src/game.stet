// A game as it's saved. It's a table that's being seated until its host starts it.
import ../share/board { Board }
import ../share/computers { Computer }
import ../share/ownership { Seat, max_players }
import ../share/play { Play }

pub type Title = Text
  where not it.is_blank() and it.char_count() <= 60, "Give the game a name of up to 60 characters."

// A member goes by their account's id.
pub type Player = member(Text) | computer(Computer)

// `players` are in the order of their seats, and `play` is none until the game starts.
pub data Game {
  title: Title,
  host_id: Text,
  board: Board,
  is_open: Bool = false,
  players: List<Player>,
  play: Play? = none,
  changed_at: Moment,
}
  where players.size <= max_players
    and players.all(player => players.count(other => other == player) == 1)
    and (play is none or play?.player_count == players.size)

pub fn Game.has_started(self) -> Bool { @play is not none }

pub fn Game.is_over(self) -> Bool { @play is some(play) and play.is_over() }

pub fn Game.is_full(self) -> Bool { @players.size >= max_players }

pub fn Game.seat_of(self, user_id: Str) -> Seat? { Seat.of(try @players.find(:member(user_id))) }

// The ids of its host and its players, each once.
pub fn Game.members(self) -> List<Text> {
  var ids: List<Text> = [@host_id]
  for player in @players {
    if player is :member(id) and id != @host_id { ids.push(id) }
  }

  ids
}
