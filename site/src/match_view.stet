// A game that has started.
import calls { Seen }
import ../../share/gaussian { Gaussian }
import ../../share/play { Play }
import ../../src/games { GameView }
import ../../src/playing
import ./board_view { BoardView }
import ./explanation { Explanation }
import ./legend { Legend }
import ./position { Position }
import ./scoreboard { Scoreboard }
import ./status

pub view MatchView(game: GameView, play: Play) {
  var chosen: Gaussian? = none
  live position = status.position_in(game, play)
  live preview = preview_of(game, play, @position, @chosen)
  live headline = status.headline(game, @position)

  fn make_claim(point: Gaussian) {
    // allow(unchecked-edit): a player watches the claims come in, and can't press until the last.
    await Server.playing.make_claim(game.id, point, Seen.of(play.claims.size))
    if @chosen == point { @chosen = none }
  }

  <title>"{@headline} · {game.title}"</title>
  <main class="match" on.keydown.escape={@chosen = none}>
    <div class="summary">
      <hgroup>
        <h1>{game.title}</h1>
        <p role="status" class="headline" class.mine={status.is_my_turn(game)}>{@headline}</p>
      </hgroup>
      <Scoreboard play={play} position={@position} preview={@preview} my_seat={game.my_seat}/>
    </div>
    <div class="map">
      <BoardView
        position={@position}
        chosen={edit @chosen}
        preview={@preview}
        latest={play.claims.last()?.prime}
      />
      <Legend/>
    </div>
    <div class="details">
      <div class="card stack inspector" tabindex="-1">
        if @chosen is some(point) {
          <Explanation position={@position} point={point} on.choose={@chosen = value}/>
          if @preview is not none and status.is_my_turn(game) {
            <button class="primary" on.click={await make_claim(point)}>
              "Claim {point.text()}"
            </button>
          }
        } else if status.is_my_turn(game) {
          <p>"Choose a free prime to see what it would win you, and then claim it."</p>
        } else {
          <p class="muted">"Choose any point to see whose it is, and why."</p>
        }
      </div>
      if not play.is_over() { <FreePrimes play={play} chosen={edit @chosen}/> }
    </div>
  </main>
}

// A player can try out a free prime at any time, so as to plan while they wait.
fn preview_of(game: GameView, play: Play, position: Position, chosen: Gaussian?) -> Position? {
  (seat, point) = (try game.my_seat, try chosen)
  if play.is_over() or not play.is_in(seat) or position.standing(point) != :free { return none }
  position.after_claim(seat, point)
}

view FreePrimes(play: Play, edit chosen: Gaussian?) {
  live free = play.free_primes()

  <section>
    <h2>"{@free.size.with_noun("prime", "primes")} left"</h2>
    <div class="chips">
      for prime in @free key prime.text() {
        <button
          class="plain chip math"
          aria-label="Choose {prime.text()}"
          aria-pressed={@chosen?.upright() == prime}
          on.click={@chosen = prime}
        >
          {prime.text()}
        </button>
      }
    </div>
  </section>
}
