// Who may see and do what. Queries and mutations get their games from these functions, and don't
// test the user themselves.
import server/backend { User }
import server/private_rows { Private }
import ./game { Game }

// Returns none if the user may not see this game.
pub fn visible_game(user: User, stored: Private<Game>) -> read Game? {
  from stored
  claim if result is some(game) { game.host_id == user.id }

  game = try stored.read(private_rows.read_as(stored.owner))
  if game.host_id == user.id { game } else { none }
}
