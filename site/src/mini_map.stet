// A small picture of a board, for a card or a preview.
import ../../share/board { Board }
import ../../share/factoring
import ../../share/gaussian { Gaussian }
import ../../share/ownership { max_players }
import ../../share/territory { Territory }

// With no territory, it's the empty board.
pub view MiniMap(board: Board, territory: Territory? = none) {
  live points = board.points()
  live primes = @points.filter(point => factoring.is_prime(point) and not board.is_wild(point))
  live side = board.width() * 10

  <svg viewBox="0 0 {@side} {@side}" role="img" aria-label="A map of the {board.text()}">
    <path class="land" d={squares(board, @points)}/>
    if territory is some(colors) {
      for seat in 0..max_players {
        <g class="seat-{seat}">
          <path
            class="owned"
            d={squares(board, @points.filter(it => colors.owners.get(it) == seat))}
          />
          <path class="largest" d={squares(board, colors.largest[seat])}/>
        </g>
      }
    }
    <path class="primes" d={dots(board, @primes)}/>
  </svg>
}

fn squares(board: Board, points: [Gaussian]) -> Text {
  points.map(point => "M{board.column(point) * 10} {board.row(point) * 10}m.5.5h9v9h-9z").join("")
}

// Lines of no length, whose round ends make the dots.
fn dots(board: Board, points: [Gaussian]) -> Text {
  points.map(point => "M{board.column(point) * 10 + 5} {board.row(point) * 10 + 5}h0").join("")
}
