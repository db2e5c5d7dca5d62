// Setting up a game.
import server/backend { Tx, User }
import ../share/board { Board }
import ./game { Game, Title }
import ./state { State }

// Returns the new game's id.
export mutation create(
  user: User,
  edit db: State,
  edit tx: Tx,
  title: Title,
  board: Board,
) -> Text {
  id = tx.new_id()
  db.save(id, Game { title, host_id: user.id, board, changed_at: tx.now })
  id
}
