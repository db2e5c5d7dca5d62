// Setting up a game: choosing its board, seating its players and starting it.
import calls { Seen }
import server/backend { Tx, User }
import server/private_rows { Private }
import ../share/board { Board }
import ../share/computers { Computer }
import ../share/play { Format, Play, PlayerCount }
import ../share/wording
import ./access
import ./game { Game, Player, Title }
import ./games
import ./state { State }

const max_hosted = 20

// A finished game is kept for good, so without this, one member could fill the server.
const max_ended_daily = 100

// Sets up a private table with the host in its first seat, and returns its id.
export mutation create(
  user: User,
  edit db: State,
  edit tx: Tx,
  title: Title,
  board: Board,
  format: Format,
) -> Text {
  players: List<Player> = [:member(user.id)]
  game = Game { title, host_id: user.id, board, format, players, turn_began: tx.now }
  add_game(edit db, edit tx, game)
}

// Starts a game against a computer at once, in which the user opens. Returns its id.
export mutation practice(user: User, edit db: State, edit tx: Tx, computer: Computer) -> Text {
  board = Board { shape: :square, reach: 5, has_wild_prime: true }
  game = Game {
    title: Title.of("Practice with {computer.label}") else panic("that's short enough"),
    host_id: user.id,
    board,
    players: [:member(user.id), :computer(computer)],
    play: Play(board, 2),
    turn_began: tx.now,
  }

  add_game(edit db, edit tx, game)
}

// Sets up a table like a finished game's, where the next player opens, and returns its id. If two
// players both ask, they get the same one.
export mutation rematch(user: User, edit db: State, edit tx: Tx, id: Text) -> Text {
  earlier = access.game_for_rematch(db, user, id)
  if access.rematch_id(db, user, id) is some(existing) { return existing }
  if db.games.count_by(it => it.rematch_of, id) > 0 {
    fail calls.invalid("There's already a rematch, and you don't have a seat at it.")
  }

  players = earlier.players[1..].list() + earlier.players[..1].list()
  game = Game {
    ..earlier,
    host_id: user.id,
    players,
    play: none,
    turn_began: tx.now,
    rematch_of: id,
    accepted: [],
    auto_start: none,
  }

  add_game(edit db, edit tx, game)
}

fn add_game(edit db: State, edit tx: Tx, take game: Game) -> Text {
  if db.ended_in_last_day(tx.user_id, tx.now) >= max_ended_daily {
    fail calls.invalid(
      "You've reached the limit of {max_ended_daily} hosted games that ended in the last 24 hours. Try again later."
    )
  }

  if db.games.count_by(it => it.unfinished_by_host, game.host_id) >= max_hosted {
    fail calls.invalid("You're hosting {max_hosted} unfinished games. Finish or delete one first.")
  }

  id = tx.new_id()
  db.games.insert(id, Private(game.host_id, game))
  id
}

// Any member can watch an open game, and take a free seat before it starts.
export mutation set_open(user: User, edit db: State, edit tx: Tx, id: Text, is_open: Bool) {
  save_table(edit db, id, Game { ..access.hosted_table(db, user, id), is_open }, tx.now)
}

// Has the table start by itself at `count` players, or with none, only by hand.
export mutation set_auto_start(
  user: User,
  edit db: State,
  edit tx: Tx,
  id: Text,
  count: PlayerCount?,
) {
  save_table(edit db, id, Game { ..access.hosted_table(db, user, id), auto_start: count }, tx.now)
}

// A member who is seated by the host then has to accept.
export mutation seat(user: User, edit db: State, edit tx: Tx, id: Text, player: Player) {
  var game = access.hosted_table(db, user, id)
  if player is :member(member_id) and not db.names.has(member_id) {
    fail calls.invalid("That person is no longer a member.")
  }

  add_player(edit game, player)
  save_table(edit db, id, game, tx.now)
}

export mutation unseat(user: User, edit db: State, edit tx: Tx, id: Text, player: Player) {
  var game = access.hosted_table(db, user, id)
  game.unseat(player)
  save_table(edit db, id, game, tx.now)
}

// Puts `player` just before `next`, or last if there's no such player.
export mutation reorder(
  user: User,
  edit db: State,
  edit tx: Tx,
  id: Text,
  player: Player,
  next: Player?,
) {
  var game = access.hosted_table(db, user, id)
  if not game.players.has(player) { fail calls.invalid("They've left the table.") }
  var players = game.players.filter(other => other != player)
  players.insert(players.find_where(other => other == next) else players.size, player)
  game.players = players
  save_table(edit db, id, game, tx.now)
}

// Only an open table can be seen by someone who has no seat, apart from its host.
export mutation sit_down(user: User, edit db: State, edit tx: Tx, id: Text) {
  var game = access.table(db, user, id)
  add_player(edit game, :member(user.id))
  game.accept(user.id)
  save_table(edit db, id, game, tx.now)
}

export mutation accept(user: User, edit db: State, edit tx: Tx, id: Text) {
  var game = access.table(db, user, id)
  _ = access.own_seat(user, game)
  game.accept(user.id)
  save_table(edit db, id, game, tx.now)
}

// This is also how an invitation is declined.
export mutation leave(user: User, edit db: State, edit tx: Tx, id: Text) {
  var game = access.table(db, user, id)
  game.unseat(:member(user.id))
  save_table(edit db, id, game, tx.now)
}

// Every change to a table's seats or settings ends here, so the one that makes it ready also starts
// it. It waits for invitations to be answered, just as a start by hand does.
fn save_table(edit db: State, id: Str, take game: Game, now: Moment) {
  if game.auto_start is some(count) and game.players.size >= count and game.invited().is_empty() {
    game.advance(Play(game.board, PlayerCount(game.players.size), game.format), now)
  }

  db.save(id, game)
}

// Seating someone twice changes nothing, since the host and they may both ask at once.
fn add_player(edit game: Game, player: Player) {
  if game.players.has(player) { return }
  if game.is_full() { fail calls.invalid("All four seats are taken.") }
  game.players.push(player)
}

// `seen` has the players that the host was looking at.
export mutation start(user: User, edit db: State, edit tx: Tx, id: Text, seen: Seen<List<Player>>) {
  var game = access.hosted_table(db, user, id)
  seen.check_unchanged(game.players, "The seats have changed. Check them, and then start again.")
  count = PlayerCount.of(game.players.size) else fail calls.invalid("Seat at least two players.")
  invited = game.invited().map(player => games.name_of(db, player))
  if not invited.is_empty() {
    fail calls.invalid("Waiting for {wording.list_names(invited)} to accept a seat.")
  }

  game.advance(Play(game.board, count, game.format), tx.now)
  db.save(id, game)
}

export mutation delete(user: User, edit db: State, id: Text) {
  _ = access.hosted_table(db, user, id)
  db.games.remove(id)
}
