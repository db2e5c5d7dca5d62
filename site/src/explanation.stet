// Explains one point: what it's made of, who holds those primes, and so whose it is.
import ../../share/factoring
import ../../share/gaussian
import ../../share/gaussian { Gaussian }
import ../../share/ownership { Seat }
import ../../share/regions
import ./position { Position }

// `on.choose` is given a factor that the person wants to look at. `children` go beside the
// equation, or below it if there's no room.
pub view Explanation(
  position: Position,
  point: Gaussian,
  on.choose: Gaussian,
  children: view() = view() {},
) {
  live factors = position.factors(point)

  <div class="explanation">
    <div class="heading">
      <h2 class="equation math">{equation(point)}</h2>
      children()
    </div>
    if @factors.size > 1 {
      <ul class="factors" aria-label="Prime factors">
        for i, prime in @factors key i {
          <li><Factor position={position} prime={prime} on.click={on.choose(prime)}/></li>
        }
      </ul>
    }
    <p class="verdict" aria-live="polite">{verdict(position, point)}</p>
    if @factors.size == 1 {
      <p class="muted">{reach(position, point)}</p>
    }
    if position.owner(point) is some(seat) {
      <p class="muted">{region_note(position, point, seat)}</p>
    }
  </div>
}

view Factor(position: Position, prime: Gaussian, ...button) {
  <button type="button" class="plain factor" ...>
    if position.holders.get(prime) is some(seat) {
      <span class="prime math held seat-{seat}">{prime.text()}</span>
      <small>{position.names[seat]}</small>
    } else {
      <span class="prime math">{prime.text()}</span>
      <small>
        if position.board.is_wild(prime) { "wild" } else { "free" }
      </small>
    }
  </button>
}

// As in "6 = −i × (1 + i)² × 3", or just the number if it's its own only factor.
fn equation(point: Gaussian) -> Text {
  found = factoring.factors_of(point) else return point.text()
  if point.norm() == 1 or found.primes == [point] { return point.text() }
  var terms: List<Text> = if found.unit == gaussian.one { [] } else { [found.unit.text()] }
  for prime in Set.of(found.primes) {
    terms.push(power(prime, found.primes.count(other => other == prime)))
  }

  "{point.text()} = {terms.join(" × ")}"
}

const superscripts: [Str] = ["⁰", "¹", "²", "³", "⁴", "⁵", "⁶", "⁷", "⁸", "⁹"]

// No point on a board has a prime more than seven times, as 8 + 8i has 1 + i.
fn power(prime: Gaussian, exponent: Int) -> Text {
  base = if prime.im == 0 { prime.text() } else { "({prime.text()})" }
  if exponent == 1 { base } else { "{base}{superscripts[exponent]}" }
}

fn verdict(position: Position, point: Gaussian) -> Text {
  match position.standing(point) {
    :origin => "Every prime divides 0 without end, so it belongs to nobody."
    :unit => "This is a unit. It has no prime factors, so it belongs to nobody."
    :wild => "This prime stays wild in this game. Nobody can claim it."
    :free => "This is a prime, and it's still free."
    :unclaimed => "Nobody holds any of its factors, so it belongs to nobody."
    :tied => tie(position, point)
    :owned => win(position, point)
  }
}

fn tie(position: Position, point: Gaussian) -> Text {
  level = position.top_holders(point)
  held = position.held_by(level[0], point)
  "{position.list_names(level)} hold {held} each. It's tied, so it belongs to nobody and connects nothing."
}

fn win(position: Position, point: Gaussian) -> Text {
  seat = position.owner(point) else panic("it has an owner")
  (name, count) = (position.names[seat], position.factors(point).size)
  if count == 1 { return "This is a prime, and {name} has claimed it." }
  held = position.held_by(seat, point)
  if held == count { return "It belongs to {name}, who holds all of its factors." }
  "It belongs to {name}, who holds {held} of its {count} factors. Nobody else holds as many."
}

fn reach(position: Position, prime: Gaussian) -> Text {
  count = position.survey.multiple_count(prime.upright())
  "It divides {count.with_noun("point", "points")} on this board, counting itself but not 0."
}

fn region_note(position: Position, point: Gaussian, seat: Seat) -> Text {
  size = regions.region_around(point, position.territory.owners, seat).size
  score = position.territory.score(seat)
  if size == score {
    return "It's in a region of {size}, and they have none larger."
  }

  "It's in a region of {size}, and their largest has {score}."
}
