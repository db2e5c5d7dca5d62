// How the previous round ended. Its last claim clears the board, so nobody has seen that yet.
import ../../share/play { Play }
import ../../src/games { GameView }
import ./mini_map { MiniMap }
import ./rounds
import ./snapshot { Replay, position_in }

// It stays until everyone who is still in has claimed in the new round.
pub view Recap(game: GameView, play: Play, on.replay: Replay) {
  round = rounds.previous(play) else return
  have_all_claimed = play.contenders().all(seat => play.claims.any(made => made.seat == seat))

  if have_all_claimed or play.is_over() { return }

  claims = play.claims_in(round)
  last = claims[claims.size - 1]
  position = position_in(game, play.round_alone(round))
  scores = position.seats().map(seat => "{position.names[seat]} {position.territory.score(seat)}")

  <section class="card recap">
    <MiniMap board={game.board} territory={position.territory}/>
    <div>
      <h2>"How round {round + 1} ended"</h2>
      <p>"{position.names[last.seat]} took {last.prime.text()}. Scores: {scores.join(", ")}."</p>
      <button class="link" on.click={on.replay(Replay { round, count: claims.size })}>
        "Look at its last board"
      </button>
    </div>
  </section>
}
