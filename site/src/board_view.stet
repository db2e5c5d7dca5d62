// The board, on which any point can be chosen by a click or the arrow keys.
import ../../share/board { Board }
import ../../share/gaussian
import ../../share/gaussian { Gaussian }
import ./position { Position }

// `preview` is how things would stand after a claim that's being considered, and `latest` is the
// prime that was claimed last.
pub view BoardView(
  position: Position,
  edit chosen: Gaussian?,
  preview: Position? = none,
  latest: Gaussian? = none,
) {
  live board = position.board
  live tab_stop = @chosen else gaussian.zero

  fn step(re: Int, im: Int) {
    next = Gaussian(@tab_stop.re + re, @tab_stop.im + im)
    if not @board.has(next) { return }
    @chosen = next
    Window.focus(id_of(next))
  }

  <div
    class="board"
    class.crowded={@board.width() > 10}
    role="group"
    aria-label="The board"
    style.--columns="{@board.width()}"
    on.keydown.left.prevent={step(-1, 0)}
    on.keydown.right.prevent={step(1, 0)}
    on.keydown.up.prevent={step(0, 1)}
    on.keydown.down.prevent={step(0, -1)}
  >
    <Axes board={@board}/>
    for point in @board.points() key (point.re, point.im) {
      <Cell
        position={position}
        point={point}
        preview={preview}
        class.related={@chosen is some(other) and are_related(position, point, other)}
        class.latest={latest == point.upright()}
        aria-pressed={point == @chosen}
        tabindex={if point == @tab_stop { 0 } else { -1 }}
        on.click={@chosen = point}
      />
    }
  </div>
}

fn id_of(point: Gaussian) -> HtmlName { "point_{point.re}_{point.im}" }

// A chosen prime marks its multiples, and any other point marks its prime factors.
fn are_related(position: Position, point: Gaussian, chosen: Gaussian) -> Bool {
  if position.is_prime(chosen) { return position.factors(point).has(chosen.upright()) }
  position.factors(chosen).has(point.upright())
}

// The grid's first column and last row hold the numbers along the axes.
view Axes(board: Board) {
  for n in board.low()..=board.reach {
    (real, imaginary) = (Gaussian(n, 0), Gaussian(0, n))
    <span
      class="axis real"
      aria-hidden="true"
      style.grid-column="{board.column(real) + 2}"
      style.grid-row="{board.width() + 1}"
    >
      {real.text()}
    </span>
    <span class="axis imaginary" aria-hidden="true" style.grid-row="{board.row(imaginary) + 1}">
      {imaginary.text()}
    </span>
  }
}

view Cell(position: Position, point: Gaussian, preview: Position?, ...button) {
  live owner = position.owner(point)
  live standing = position.standing(point)
  live is_prime = position.is_prime(point)

  <button
    type="button"
    id={id_of(point)}
    class="plain cell {@standing.name}"
    class.seat-0={@owner == 0}
    class.seat-1={@owner == 1}
    class.seat-2={@owner == 2}
    class.seat-3={@owner == 3}
    class.prime={@is_prime}
    class.largest={position.is_in_largest(point)}
    style.grid-column="{position.board.column(point) + 2}"
    style.grid-row="{position.board.row(point) + 1}"
    aria-label={spoken(position, point)}
    ...
  >
    if preview is some(later) and later.owner(point) != @owner {
      if later.owner(point) is some(seat) {
        <span class="change gained seat-{seat}"></span>
      } else {
        <span class="change levelled"></span>
      }
    }
    if @is_prime or point.norm() <= 1 {
      <span class="number math"><span>{point.text().replace(" ", "")}</span></span>
    }
  </button>
}

fn spoken(position: Position, point: Gaussian) -> Text {
  kind = if position.is_prime(point) { ", prime" } else { "" }
  owner = if position.owner(point) is some(seat) {
    "{position.names[seat]}'s"
  } else {
    match position.standing(point) {
      :free => "free"
      :wild => "wild"
      :tied => "tied"
      else => "nobody's"
    }
  }

  "{point.text()}{kind}: {owner}"
}
