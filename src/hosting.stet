// Setting up a game: choosing its board, seating its players and starting it.
import calls { Seen }
import server/backend { Tx, User }
import server/private_rows { Private }
import ../share/board { Board }
import ../share/play { Play, PlayerCount }
import ./access
import ./game { Game, Player, Title }
import ./state { State }

const max_hosted = 20

// Sets up a private table with the host in its first seat, and returns its id.
export mutation create(
  user: User,
  edit db: State,
  edit tx: Tx,
  title: Title,
  board: Board,
) -> Text {
  players: List<Player> = [:member(user.id)]
  add_game(edit db, edit tx, Game { title, host_id: user.id, board, players, turn_began: tx.now })
}

fn add_game(edit db: State, edit tx: Tx, take game: Game) -> Text {
  if db.games.count_by(it => it.unfinished_by_host, game.host_id) >= max_hosted {
    fail calls.invalid("You're hosting {max_hosted} unfinished games. Finish or delete one first.")
  }

  id = tx.new_id()
  db.games.insert(id, Private(game.host_id, game))
  id
}

// Any member can watch an open game, and take a free seat before it starts.
export mutation set_open(user: User, edit db: State, id: Text, is_open: Bool) {
  db.save(id, Game { ..access.hosted_table(db, user, id), is_open })
}

export mutation seat(user: User, edit db: State, id: Text, player: Player) {
  var game = access.hosted_table(db, user, id)
  if player is :member(member_id) and not db.names.has(member_id) {
    fail calls.invalid("That person is no longer a member.")
  }

  add_player(edit game, player)
  db.save(id, game)
}

export mutation unseat(user: User, edit db: State, id: Text, player: Player) {
  var game = access.hosted_table(db, user, id)
  game.players.retain(other => other != player)
  db.save(id, game)
}

// Puts `player` just before `next`, or last if there's no such player.
export mutation reorder(user: User, edit db: State, id: Text, player: Player, next: Player?) {
  var game = access.hosted_table(db, user, id)
  from = game.players.find(player) else fail calls.invalid("They've left the table.")
  _ = game.players.remove(from)
  game.players.insert(
    game.players.find_where(other => other == next) else game.players.size,
    player,
  )
  db.save(id, game)
}

// Only an open table can be seen by someone who has no seat, apart from its host.
export mutation sit_down(user: User, edit db: State, id: Text) {
  var game = access.table(db, user, id)
  add_player(edit game, :member(user.id))
  db.save(id, game)
}

export mutation leave(user: User, edit db: State, id: Text) {
  var game = access.table(db, user, id)
  game.players.retain(other => other != :member(user.id))
  db.save(id, game)
}

// Seating someone twice changes nothing, since the host and they may both ask at once.
fn add_player(edit game: Game, player: Player) {
  if game.players.has(player) { return }
  if game.is_full() { fail calls.invalid("All four seats are taken.") }
  game.players.push(player)
}

// `seen` has the players that the host was looking at.
export mutation start(user: User, edit db: State, edit tx: Tx, id: Text, seen: Seen<List<Player>>) {
  var game = access.hosted_table(db, user, id)
  seen.check_unchanged(game.players, "The seats have changed. Check them, and then start again.")
  count = PlayerCount.of(game.players.size) else fail calls.invalid("Seat at least two players.")
  game.advance(Play(game.board, count), tx.now)
  db.save(id, game)
}

export mutation delete(user: User, edit db: State, id: Text) {
  _ = access.hosted_table(db, user, id)
  db.games.remove(id)
}
