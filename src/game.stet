// A game as it's saved. It's a table that's being seated until its host starts it, by hand or
// with `auto_start`.
import calls
import ../share/board { Board }
import ../share/computers { Computer }
import ../share/ownership { Seat, max_players }
import ../share/play { Format, Play, PlayerCount }

pub type Title = Text
  where not it.is_blank() and it.char_count() <= 60, "Give the game a name of up to 60 characters."

// A member goes by their account's id.
pub type Player = member(Text) | computer(Computer)

// `players` are in the order of their seats, and `play` is none until the game starts. Before
// that, `turn_began` is when it was set up, and after the last turn, it's when that ended.
// `accepted` has the ids of the members who have said yes to their seats. The host needn't. It's
// empty in a game that started before members were asked. `auto_start` is how many players the
// table starts by itself at, if its host has asked for that.
pub data Game {
  title: Title,
  host_id: Text,
  board: Board,
  is_open: Bool = false,
  players: List<Player>,
  play: Play? = none,
  turn_began: Moment,
  rematch_of: Text? = none,
  accepted: List<Text> = [],
  format: Format = :single,
  auto_start: PlayerCount? = none,
}
  where players.size <= max_players
    and players.all(player => players.count(other => other == player) == 1)
    and (play is none or play?.player_count == players.size)
    and accepted.all(id => players.has(:member(id)))

// The mutations never test that `where`, so nothing else would notice if it were weakened.
pub proof fn seats_are_fair(game: Game) {
  claim if game.play is some(play) {
    2 <= game.players.size <= 4 and play.player_count == game.players.size
  }

  claim game.players.all_distinct(player => player)
}

pub fn Game.has_started(self) -> Bool { @play is not none }

pub fn Game.is_over(self) -> Bool { @play is some(play) and play.is_over() }

// Returns a copy to make a move in, and to give to `advance`.
pub fn Game.play_in_progress(self) -> Play {
  play = @play else fail calls.invalid("That game hasn't started yet.")
  if play.turn() is none { fail calls.invalid("That game is over.") }
  play
}

// Someone who resigns out of turn doesn't give the player whose turn it is any more time. But a new
// round is a new turn, even for the player who ended the last.
pub fn Game.advance(edit self, take play: Play, now: Moment) {
  proved require not play.primes.is_empty()

  play.move_on()
  if play.turn() != @play?.turn() or play.round() != @play?.round() { @turn_began = now }
  @play = play
}

pub fn Game.computer_to_move(self) -> Computer? {
  if @players.get(try @play?.turn()) is some(:computer(computer)) { computer } else { none }
}

// Their acceptance goes with the seat.
pub fn Game.unseat(edit self, player: Player) {
  @accepted.retain(id => player != :member(id))
  @players.retain(other => other != player)
}

pub fn Game.accept(edit self, user_id: Str) {
  if not @accepted.has(user_id) { @accepted.push(user_id) }
}

// The members who have a seat at this table, and have yet to accept it.
pub fn Game.invited(self) -> List<Player> {
  claim result.is_empty()
    == (@has_started() or every player in @players {
      if player is :member(id) { id == @host_id or @accepted.has(id) }
    })

  if @has_started() { return [] }
  @players.filter(player => player is :member(id) and id != @host_id and not @accepted.has(id))
}

pub fn Game.is_full(self) -> Bool { @players.size >= max_players }

pub fn Game.has_free_seat(self) -> Bool { not @has_started() and not @is_full() }

pub fn Game.seat_of(self, user_id: Str) -> Seat? { Seat.of(try @players.find(:member(user_id))) }

// The ids of its host and its players, each once.
pub fn Game.members(self) -> List<Text> {
  var ids: List<Text> = [@host_id]
  for player in @players {
    if player is :member(id) and id != @host_id { ids.push(id) }
  }

  ids
}
