// A game that has started.
import calls { Seen }
import ../../share/gaussian { Gaussian }
import ../../share/play { Play }
import ../../src/games { GameView }
import ../../src/playing
import ./board_view { BoardView }
import ./explanation { Explanation }
import ./legend { Legend }
import ./match_actions { MatchActions, Rematch }
import ./position { Position }
import ./primes_lists { FreePrimes, History }
import ./scoreboard { Scoreboard }
import ./status

pub view MatchView(game: GameView, play: Play) {
  var chosen: Gaussian? = none
  var replayed: Int? = none
  live shown = if @replayed is some(count) { rewound(play, count) } else { play }
  live turn = if @replayed is some(count) { some(play.claims[count].seat) } else { play.turn() }
  live position = status.position_in(game, @shown)
  live preview = if @replayed is none { preview_of(game, play, @position, @chosen) } else { none }
  live headline = status.headline(game, status.position_in(game, play))

  <title>"{@headline} · {game.title}"</title>
  <main class="match" on.keydown.escape={(@chosen, @replayed) = (none, none)}>
    <div class="summary">
      <hgroup>
        <h1>{game.title}</h1>
        <p role="status" class="headline" class.mine={status.is_my_turn(game)}>{@headline}</p>
      </hgroup>
      <Scoreboard
        play={@shown}
        position={@position}
        preview={@preview}
        turn={@turn}
        my_seat={game.my_seat}
      />
    </div>
    <div class="map">
      <BoardView
        position={@position}
        chosen={edit @chosen}
        preview={@preview}
        latest={@shown.claims.last()?.prime}
      />
      <Legend/>
    </div>
    <div class="details" tabindex="-1">
      if play.is_over() {
        <Rematch game={game}/>
      } else {
        <FreePrimes play={play} chosen={@chosen} on.choose={(@chosen, @replayed) = (value, none)}/>
      }
      <Inspector
        game={game}
        position={@position}
        chosen={edit @chosen}
        may_claim={@preview is not none and status.is_my_turn(game)}
      />
      if not play.claims.is_empty() {
        <History play={play} names={@position.names} replayed={edit @replayed}/>
      }
      if @replayed is some(count) {
        <div class="alert row">
          <span>"This is the board after claim {count} of {play.claims.size}."</span>
          <button class="small end" on.click={@replayed = none}>"Back to now"</button>
        </div>
      }
      <MatchActions game={game} play={play}/>
    </div>
  </main>
}

// Resignations aren't dated, so an earlier position has none. That makes its `turn` unreliable.
fn rewound(play: Play, count: Int) -> Play {
  Play { ..play, claims: play.claims[..count], resigned: [] }
}

// A player can try out a free prime at any time, so as to plan while they wait.
fn preview_of(game: GameView, play: Play, position: Position, chosen: Gaussian?) -> Position? {
  (seat, point) = (try game.my_seat, try chosen)
  if play.is_over() or not play.is_in(seat) or position.standing(point) != :free { return none }
  position.after_claim(seat, point)
}

view Inspector(game: GameView, position: Position, edit chosen: Gaussian?, may_claim: Bool) {
  fn make_claim(point: Gaussian) {
    // allow(unchecked-edit): a player watches the claims come in, and can't press until the last.
    await Server.playing.make_claim(game.id, point, Seen.of(position.holders.size))
    if @chosen == point { @chosen = none }
  }

  <div class="card inspector">
    if @chosen is some(point) {
      if may_claim {
        <button class="primary" on.click={await make_claim(point)}>"Claim {point.text()}"</button>
      }
      <Explanation position={position} point={point} on.choose={@chosen = value}/>
    } else if status.is_my_turn(game) {
      <p>"Choose a free prime to see what it would win you, and then claim it."</p>
    } else {
      <p class="muted">"Choose any point to see whose it is, and why."</p>
    }
  </div>
}
