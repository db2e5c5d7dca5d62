// Each player's score, and what a claim that's being considered would do to it. In a series,
// their total is beside it.
import icons { Icon }
import ../../share/ownership { Seat }
import ../../share/play { Format, Play }
import ../../share/standings { Standings }
import ./position { Position }

// In a series, `play` is just the round that's shown, and `standings` are those of the whole series
// as it is now. A single game has none.
pub view Scoreboard(
  play: Play,
  format: Format,
  position: Position,
  preview: Position?,
  standings: Standings?,
  turn: Seat?,
  my_seat: Seat?,
  winners: [Seat],
) {
  <ul class="scores" class.with-totals={standings is not none} aria-label="Scores">
    for seat in position.seats() {
      score = position.territory.score(seat)
      <li class="seat-{seat}" class.resigned={not play.is_in(seat)} aria-current={turn == seat}>
        <span class="token"></span>
        <div class="player">
          <strong>
            {position.names[seat]} if seat == my_seat { " (you)" }
          </strong>
          <small>{holdings(play, format, position, seat)}</small>
        </div>
        if winners.has(seat) { <Crown/> }
        <div class="figure">
          if standings is not none { <span class="label">"This round"</span> }
          <span class="score number" title="The size of their largest region">
            "{score}"
            if preview?.territory.score(seat) is some(later) and later != score {
              <span class="later">" → {later}"</span>
            }
          </span>
        </div>
        if standings?.total(seat) is some(total) {
          <div class="figure">
            <span class="label">"Total"</span>
            <span class="total number" title="Their total so far in the series">"{total}"</span>
          </div>
        }
      </li>
    }
  </ul>
}

pub view Crown() {
  <span class="crown" role="img" aria-label="Winner"><Icon name={icons.crown}/></span>
}

fn holdings(play: Play, format: Format, position: Position, seat: Seat) -> Text {
  primes = play.claims.count(made => made.seat == seat).with_noun("prime", "primes")
  points = position.territory.area(seat).with_noun("point", "points")
  if play.is_in(seat) { return "{primes}, {points} in all" }
  if format is :series { "Left the series" } else { "Resigned with {primes}" }
}
