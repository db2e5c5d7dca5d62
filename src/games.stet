// A game as the page sees it. The page works out the territory from this, with the code in share/.
import server/backend { User }
import ../share/board { Board }
import ../share/ownership { Seat }
import ../share/play { Format, Play, PlayerCount }
import ./access
import ./account
import ./game { Game, Player }
import ./naming
import ./state { State }

pub data NamedPlayer { player: Player, name: Text }

// `invited` has the players who have yet to accept their seats.
pub data GameView {
  key id: Text,
  title: Text,
  host_name: Text,
  board: Board,
  format: Format,
  is_open: Bool,
  auto_start: PlayerCount?,
  players: List<NamedPlayer>,
  invited: List<Player>,
  play: Play?,
  turn_began: Moment,
  is_mine_to_host: Bool,
  my_seat: Seat?,
  rematch_id: Text?,
}

export query one(user: User, db: State, id: Text) -> GameView {
  view_of(db, user, id, access.game(db, user, id))
}

pub fn view_of(db: State, user: User, id: Str, game: Game) -> GameView {
  GameView {
    id,
    title: game.title,
    host_name: account.name_of(db, game.host_id),
    board: game.board,
    format: game.format,
    is_open: game.is_open,
    auto_start: game.auto_start,
    players: game.players.map(player => NamedPlayer { player, name: name_of(db, player) }),
    invited: game.invited(),
    play: game.play,
    turn_began: game.turn_began,
    is_mine_to_host: access.is_host(user, game),
    my_seat: game.seat_of(user.id),
    rematch_id: access.rematch_id(db, user, id),
  }
}

pub fn name_of(db: State, player: Player) -> Text {
  match player {
    :member(id) => db.names.get(id) else naming.former_member  // Their invitation was withdrawn.
    :computer(computer) => computer.label
  }
}
