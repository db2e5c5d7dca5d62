// Who may see and do what. Queries and mutations get their games from these functions, and don't
// test the user themselves.
import calls
import server/backend { User }
import server/private_rows { Private }
import ../share/ownership { Seat }
import ./game { Game }
import ./state { State }

// What claims take to be inside a row, whoever may see it.
spec fn contents(stored: Private<Game>) -> Game? { stored.read(private_rows.read_as(stored.owner)) }

pub spec fn saved_game(db: State, id: Str) -> Game? { contents(try db.games.row(id)) }

pub spec fn may_see(user: User, game: Game) -> Bool {
  game.is_open or game.host_id == user.id or game.players.has(:member(user.id))
}

// Returns none if the user may not see this game.
pub fn visible_game(user: User, stored: Private<Game>) -> read Game? {
  from stored
  claim if result is some(game) {
    may_see(user, game) and contents(stored) is some(saved) and identical(saved, game)
  }

  claim if contents(stored) is some(game) and may_see(user, game) { result is not none }

  game = try stored.read(private_rows.read_as(stored.owner))
  if game.is_open or takes_part(user, game) { game } else { none }
}

pub fn is_host(user: User, game: Game) -> Bool { game.host_id == user.id }

pub fn takes_part(user: User, game: Game) -> Bool {
  is_host(user, game) or game.players.has(:member(user.id))
}

// A stranger can't tell a private game from one that doesn't exist.
pub fn game(db: State, user: User, id: Str) -> Game {
  if db.games.get(id) is some(stored) and visible_game(user, stored) is some(found) { return found }
  fail calls.not_found("That game has been deleted, or you don't have a seat at it.")
}

// A game that hasn't started.
pub fn table(db: State, user: User, id: Str) -> Game {
  found = game(db, user, id)
  if found.has_started() { fail calls.invalid("That game has already started.") }
  found
}

pub fn hosted_table(db: State, user: User, id: Str) -> Game {
  found = table(db, user, id)
  if not is_host(user, found) { fail calls.forbidden("Only the host can do that.") }
  found
}

// The seat that the user plays from.
pub fn own_seat(user: User, game: Game) -> Seat {
  seat = game.seat_of(user.id) else fail calls.forbidden("You aren't playing in this game.")
  if game.play is some(play) and not play.is_in(seat) {
    fail calls.forbidden("You've resigned from this game.")
  }

  seat
}

// A host who isn't playing may too, or abandoned games would count against their limit for good.
pub fn check_may_drop_idle(user: User, game: Game) {
  if not is_host(user, game) { _ = own_seat(user, game) }
}

// A finished game that the user hosted or played in.
pub fn game_for_rematch(db: State, user: User, id: Str) -> Game {
  found = game(db, user, id)
  if not takes_part(user, found) {
    fail calls.forbidden("Only its players can ask for a rematch.")
  }

  if not found.is_over() { fail calls.invalid("That game isn't over yet.") }
  found
}

// The id of this game's rematch, if it has one that the user may see.
pub fn rematch_id(db: State, user: User, id: Str) -> Text? {
  (rematch, stored) = try db.games.find(it => it.rematch_of, id)
  if visible_game(user, stored) is none { none } else { rematch }
}
