// What a player can do about a game, apart from claiming.
import router
import widgets/dialog
import widgets/relative_time { RelativeTime }
import ../../share/ownership { Seat }
import ../../share/play { Play, patience }
import ../../src/games { GameView }
import ../../src/hosting
import ../../src/playing

pub view MatchActions(game: GameView, play: Play) {
  fn resign() {
    (question, detail) = match play.format {
      :series => (
        "Resign from the whole series?",
        "You can't win it then, or play in its other rounds. Your primes stay on this round's board.",
      )
      :single => (
        "Resign from this game?",
        "You can't win this game then. The primes that you've claimed stay on the board.",
      )
    }

    if await dialog.confirm(question, detail, accept: "Give up", is_destructive: true) {
      await Server.playing.resign(game.id)
    }
  }

  turn = play.turn() else return
  is_playing = game.my_seat is some(seat) and play.is_in(seat)

  if (is_playing or game.is_mine_to_host) and turn != game.my_seat {
    <DropIdle key={game.turn_began.ms()} game={game} seat={turn}/>
  }
  <div class="row">
    <small class="muted">
      if game.my_seat is none { "You're watching. " }
      "Turn started: "
      <RelativeTime at={game.turn_began} is_past={true}/>
    </small>
    if is_playing {
      <button class="ghost small end" on.click={await resign()}>"Resign"</button>
    }
  </div>
}

// For a game that's over.
pub view Rematch(game: GameView) {
  fn ask() {
    id = await Server.hosting.rematch(game.id)
    router.push("/games/{id}")
  }

  if game.rematch_id is some(id) {
    <a class="button primary" href="/games/{id}">"Go to the rematch"</a>
  } else if game.is_mine_to_host or game.my_seat is not none {
    <button class="primary" on.click={await ask()}>"Play again"</button>
  }
}

// Appears once the player in `seat` has run out of time.
view DropIdle(game: GameView, seat: Seat) {
  var is_overdue = false
  live name = game.players[seat].name

  task wait_out {
    while Clock.now() < game.turn_began + patience { await sleep(1m) }
    @is_overdue = true
  }

  if @is_overdue {
    <div class="alert warning stack">
      <p>"{@name} hasn't moved for three days. You can count that as their resignation."</p>
      <button on.click={await Server.playing.drop_idle(game.id, seat)}>
        "Go on without {@name}"
      </button>
    </div>
  }
}
