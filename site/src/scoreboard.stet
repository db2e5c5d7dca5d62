// Each player's score, and what a claim that's being considered would do to it. In a series,
// their total is beside it.
import icons { Icon }
import ../../share/ownership { Seat }
import ./position { Position }
import ./progress { Progress }
import ./snapshot { Snapshot }

// The scores are those of the board that's shown, but the totals are always the game's as it is
// now.
pub view Scoreboard(progress: Progress, shown: Snapshot, preview: Position?, my_seat: Seat?) {
  live is_series = progress.standings is not none

  // The winners of a series are crowned in its standings, since they may have lost its last round.
  live has_crowns = shown.is_now and not @is_series

  <ul class="scores" class.with-totals={@is_series} aria-label="Scores">
    for seat in shown.position.seats() {
      score = shown.position.territory.score(seat)
      <li
        class="seat-{seat}"
        class.resigned={shown.resigned.has(seat)}
        aria-current={shown.turn == seat}
      >
        <span class="token"></span>
        <div class="player">
          <strong>
            {shown.position.names[seat]} if seat == my_seat { " (you)" }
          </strong>
          <small>{holdings(shown, seat, @is_series)}</small>
        </div>
        if @has_crowns and progress.winners.has(seat) { <Crown/> }
        <div class="figure">
          if @is_series { <span class="label">"This round"</span> }
          <span class="score number" title="The size of their largest region">
            "{score}"
            if preview?.territory.score(seat) is some(later) and later != score {
              <span class="later">" → {later}"</span>
            }
          </span>
        </div>
        if progress.standings?.total(seat) is some(total) {
          <div class="figure">
            <span class="label">"Total"</span>
            <span class="total number" title="Their total so far in the series">"{total}"</span>
          </div>
        }
      </li>
    }
  </ul>
}

pub view Crown() {
  <span class="crown" role="img" aria-label="Winner"><Icon name={icons.crown}/></span>
}

fn holdings(shown: Snapshot, seat: Seat, is_series: Bool) -> Text {
  primes = shown.claims.count(made => made.seat == seat).with_noun("prime", "primes")
  points = shown.position.territory.area(seat).with_noun("point", "points")
  if not shown.resigned.has(seat) { return "{primes}, {points} in all" }
  if is_series { "Left the series" } else { "Resigned with {primes}" }
}
