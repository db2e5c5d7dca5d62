// How a saved game may change. `State.rules` asks each of these about every change to a game. They
// don't use the mutations' helpers, so that one slip can't get into both.
import ./game { Game, Player }

// One game before and after a change, and who made that. A game is none before it's set up, and
// after it's deleted.
pub data Change { before: Game?, after: Game?, user_id: Text }

pub fn Change.keeps_its_host(self) -> Bool {
  after = @after else return true
  before = @before else return after.host_id == @user_id
  after.host_id == before.host_id and after.board == before.board
}

pub fn Change.is_seated_by_host(self) -> Bool {
  before = @before else return true
  if before.has_started() or before.host_id == @user_id { return true }
  after = @after else return false
  user = Player.member(@user_id)
  not after.has_started()
    and after.is_open == before.is_open
    and (before.is_open or before.players.has(user))
    and after.players.filter(other => other != user)
      == before.players.filter(other => other != user)
}

pub fn Change.keeps_its_seats(self) -> Bool {
  before = @before else return true
  was = before.play else return true
  after = @after else return false
  after.players == before.players
    and after.is_open == before.is_open
    and after.play is some(now)
    and now.primes == was.primes
}
