// A game that has started.
import calls { Seen }
import ../../share/gaussian { Gaussian }
import ../../share/play { Play }
import ../../src/games { GameView }
import ../../src/playing
import ./board_view { BoardView }
import ./explanation { Explanation }
import ./legend { Legend }
import ./match_actions { MatchActions, Rematch }
import ./position { Position }
import ./primes_lists { FreePrimes, History }
import ./progress { Progress }
import ./recap { Recap }
import ./rounds
import ./scoreboard { Scoreboard }
import ./snapshot { Replay, Snapshot }
import ./standings_table { StandingsTable }
import ./status

pub view MatchView(game: GameView, play: Play) {
  var chosen: Gaussian? = none
  var replayed: Replay? = none

  live progress = Progress(game)
  live headline = status.headline(game, @progress)

  live shown = if @replayed is some(replay) {
    Snapshot.earlier(game, play, replay)
  } else {
    Snapshot.now(game, play)
  }

  live preview = preview_of(game, play, @shown, @chosen)

  <title>"{@headline} · {game.title}"</title>
  <main class="match" on.keydown.escape={(@chosen, @replayed) = (none, none)}>
    <div class="summary">
      <hgroup>
        <h1>{game.title}</h1>
        <p role="status" class="headline" class.mine={status.is_my_turn(game)}>{@headline}</p>
      </hgroup>
      if play.format is :series { <h2 class="round">{rounds.title(play, @shown.round)}</h2> }
      <Scoreboard progress={@progress} shown={@shown} preview={@preview} my_seat={game.my_seat}/>
      <Recap game={game} play={play} on.replay={@replayed = value}/>
    </div>
    <div class="map">
      <BoardView
        position={@shown.position}
        chosen={edit @chosen}
        preview={@preview}
        latest={@shown.claims.last()?.prime}
      />
      <Legend/>
    </div>
    <div class="details" tabindex="-1">
      if play.is_over() {
        <Rematch game={game}/>
      } else {
        <FreePrimes play={play} chosen={@chosen} on.choose={(@chosen, @replayed) = (value, none)}/>
      }
      <Inspector
        game={game}
        shown={@shown}
        chosen={edit @chosen}
        may_claim={@preview is not none and status.is_my_turn(game)}
      />
      <History play={play} shown={@shown} replayed={edit @replayed}/>
      if not @shown.is_now {
        <LookingBack play={play} shown={@shown} on.leave={@replayed = none}/>
      }
      if play.format is :series { <StandingsTable play={play} progress={@progress}/> }
      <MatchActions game={game} play={play}/>
    </div>
  </main>
}

// A player can try out a free prime at any time, so as to plan while they wait.
fn preview_of(game: GameView, play: Play, shown: Snapshot, chosen: Gaussian?) -> Position? {
  (seat, point) = (try game.my_seat, try chosen)
  if not shown.is_now or play.is_over() or not play.is_in(seat) { return none }
  if shown.position.standing(point) != :free { return none }
  shown.position.after_claim(seat, point)
}

view LookingBack(play: Play, shown: Snapshot, on.leave) {
  <div class="alert row">
    <span>
      "This is the board after claim {shown.claims.size} of {play.claims_in(shown.round).size}"
      if play.format is :series { ", in round {shown.round + 1}." } else { "." }
    </span>
    <button class="small end" on.click={on.leave()}>"Back to now"</button>
  </div>
}

view Inspector(game: GameView, shown: Snapshot, edit chosen: Gaussian?, may_claim: Bool) {
  fn make_claim(point: Gaussian) {
    // allow(unchecked-edit): a player watches the claims come in, and can't press until the last.
    await Server.playing.make_claim(
      game.id,
      point,
      Seen.of(shown.claims.size),
      Seen.of(shown.round),
    )
    if @chosen == point { @chosen = none }
  }

  <div class="card inspector">
    if @chosen is some(point) {
      <Explanation position={shown.position} point={point} on.choose={@chosen = value}>
        if may_claim {
          <button class="primary" on.click={await make_claim(point)}>"Claim {point.text()}"</button>
        }
      </Explanation>
    } else if status.is_my_turn(game) {
      <p>"Choose a free prime to see what it would win you, and then claim it."</p>
    } else {
      <p class="muted">"Choose any point to see whose it is, and why."</p>
    }
  </div>
}
