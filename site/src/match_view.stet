// A game that has started.
import calls { Seen }
import ../../share/gaussian { Gaussian }
import ../../share/play { Play }
import ../../share/standings { Standings }
import ../../src/games { GameView }
import ../../src/playing
import ./board_view { BoardView }
import ./explanation { Explanation }
import ./legend { Legend }
import ./match_actions { MatchActions, Rematch }
import ./position { Position }
import ./primes_lists { FreePrimes, History, Replay }
import ./recap { Recap }
import ./rounds
import ./scoreboard { Scoreboard }
import ./standings_table { StandingsTable }
import ./status

pub view MatchView(game: GameView, play: Play) {
  var chosen: Gaussian? = none
  var replayed: Replay? = none
  live round = @replayed?.round else rounds.latest(play)
  live whole_round = play.round_alone(@round)
  live shown = if @replayed?.count is some(count) {
    rewound(@whole_round, count)
  } else {
    @whole_round
  }

  live turn = if @replayed?.count is some(count) {
    @whole_round.claims.get(count)?.seat
  } else {
    play.turn()
  }

  live position = status.position_in(game, @shown)
  live preview = if @replayed is none { preview_of(game, play, @position, @chosen) } else { none }
  live latest = status.position_in(game, play)
  live headline = status.headline(game, @latest)

  // The scoreboard and the table both draw these, so their totals can't differ.
  live standings = if play.format is :series { Standings(@latest.survey, play) } else { none }

  // The winners of a series are crowned in its standings, since they may have lost its last round.
  live has_crowns = play.format is :single and play.is_over() and @replayed is none

  <title>"{@headline} · {game.title}"</title>
  <main class="match" on.keydown.escape={(@chosen, @replayed) = (none, none)}>
    <div class="summary">
      <hgroup>
        <h1>{game.title}</h1>
        <p role="status" class="headline" class.mine={status.is_my_turn(game)}>{@headline}</p>
      </hgroup>
      if play.format is :series { <h2 class="round">{rounds.title(play, @round)}</h2> }
      <Scoreboard
        play={@shown}
        format={play.format}
        position={@position}
        preview={@preview}
        standings={@standings}
        turn={@turn}
        my_seat={game.my_seat}
        winners={if @has_crowns { play.leaders(@latest.territory) } else { [] }}
      />
      <Recap game={game} play={play} on.replay={@replayed = value}/>
    </div>
    <div class="map">
      <BoardView
        position={@position}
        chosen={edit @chosen}
        preview={@preview}
        latest={@shown.claims.last()?.prime}
      />
      <Legend/>
    </div>
    <div class="details" tabindex="-1">
      if play.is_over() {
        <Rematch game={game}/>
      } else {
        <FreePrimes play={play} chosen={@chosen} on.choose={(@chosen, @replayed) = (value, none)}/>
      }
      <Inspector
        game={game}
        round={@round}
        position={@position}
        chosen={edit @chosen}
        may_claim={@preview is not none and status.is_my_turn(game)}
      />
      <History play={play} round={@round} names={@position.names} replayed={edit @replayed}/>
      if @replayed?.count is some(count) {
        <div class="alert row">
          <span>
            "This is the board after claim {count} of {@whole_round.claims.size}"
            if play.format is :series { ", in round {@round + 1}." } else { "." }
          </span>
          <button class="small end" on.click={@replayed = none}>"Back to now"</button>
        </div>
      }
      if @standings is some(standings) {
        <StandingsTable play={play} position={@latest} standings={standings}/>
      }
      <MatchActions game={game} play={play}/>
    </div>
  </main>
}

// Resignations aren't dated, so an earlier position has none. That makes its `turn` unreliable.
fn rewound(play: Play, count: Int) -> Play {
  Play { ..play, claims: play.claims[..count], resigned: [] }
}

// A player can try out a free prime at any time, so as to plan while they wait.
fn preview_of(game: GameView, play: Play, position: Position, chosen: Gaussian?) -> Position? {
  (seat, point) = (try game.my_seat, try chosen)
  if play.is_over() or not play.is_in(seat) or position.standing(point) != :free { return none }
  position.after_claim(seat, point)
}

view Inspector(
  game: GameView,
  round: Int,
  position: Position,
  edit chosen: Gaussian?,
  may_claim: Bool,
) {
  fn make_claim(point: Gaussian) {
    // allow(unchecked-edit): a player watches the claims come in, and can't press until the last.
    await Server.playing.make_claim(game.id, point, Seen.of(position.holders.size), Seen.of(round))
    if @chosen == point { @chosen = none }
  }

  <div class="card inspector">
    if @chosen is some(point) {
      <Explanation position={position} point={point} on.choose={@chosen = value}>
        if may_claim {
          <button class="primary" on.click={await make_claim(point)}>"Claim {point.text()}"</button>
        }
      </Explanation>
    } else if status.is_my_turn(game) {
      <p>"Choose a free prime to see what it would win you, and then claim it."</p>
    } else {
      <p class="muted">"Choose any point to see whose it is, and why."</p>
    }
  </div>
}
