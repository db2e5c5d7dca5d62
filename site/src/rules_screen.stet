// How to play, beside a game that's half over. Visitors can read it too.
import ../../share/board { Board }
import ../../share/gaussian { Gaussian }
import ../../share/ownership { Holders }
import ./board_view { BoardView }
import ./explanation { Explanation }
import ./layout { Brand, Layout }
import ./legend { Legend }
import ./position { Position }

fn example() -> Position {
  var holders = Holders()
  for turn, (re, im) in [(1, 1), (2, 1), (3, 0), (1, 2), (3, 2), (4, 1)] {
    holders[Gaussian(re, im)] = turn % 2
  }

  Position(Board { shape: :square, reach: 4 }, ["Ada", "Blaise"], holders)
}

view RulesScreen() at "/rules" in Layout {
  live position = example()
  var chosen: Gaussian? = Gaussian(4, 2)

  // On a phone, the board is below the rules.
  fn show(point: Gaussian) {
    @chosen = point
    Window.scroll_into_view("example")
  }

  <title>"How to play"</title>
  <div class="shell">
    <header>
      <Brand/>
      <div class="row end"><a class="button primary small" href="/">"Play"</a></div>
    </header>
    <main class="flow">
      <div class="beside-map">
        <Rules on.show={show(value)}/>
        <div id="example" class="stack">
          <div class="example">
            <BoardView position={@position} chosen={edit @chosen} latest={Gaussian(4, 1)}/>
            <Legend/>
          </div>
          if @chosen is some(point) {
            <div class="card">
              <Explanation position={@position} point={point} on.choose={@chosen = value}/>
            </div>
          }
        </div>
      </div>
      <SeriesRules/>
    </main>
  </div>
}

// `on.show` is given a point that illustrates a rule.
view Rules(on.show: Gaussian) {
  <div class="stack">
    <h1>"How to play"</h1>
    <p>
      "Each square is a Gaussian integer, such as 3 + 2i, which is three steps right of 0 and two steps up. They multiply by the rule i × i = −1, and they break into primes of their own. Even 2 isn't prime here, since it's (1 + i) × (1 − i)."
    </p>
    <ol>
      <Rule title="Take turns claiming primes." point={Gaussian(-1, 2)} on.show={on.show(value)}>
        "They're the circles. Multiplying by i turns the board a quarter turn, so a prime comes with its three rotations."
      </Rule>
      <Rule title="Win their multiples." point={Gaussian(4, 2)} on.show={on.show(value)}>
        "Every other point belongs to whoever holds the most of its prime factors, counting repeats. It can change hands as the game goes on."
      </Rule>
      <Rule title="Ties go to nobody." point={Gaussian(3, 1)} on.show={on.show(value)}>
        "A tied point connects nothing, so a tie can cut a rival's land in two."
      </Rule>
      <Rule title="Build the largest region." point={Gaussian(-3, 3)} on.show={on.show(value)}>
        "Your score is the size of your largest group of points that are joined by their sides. When every prime is claimed, the best score wins a single game, and level scores share it."
      </Rule>
    </ol>
    <p>
      "A host can rule that 1 + i stays wild. Nobody can claim it then, which makes for a closer game."
    </p>
    <p class="muted">
      "Ada and Blaise are six claims into this game. Choose any point to see whose it is, and why."
    </p>
  </div>
}

view Rule(title: Str, point: Gaussian, children: view(), on.show: Gaussian) {
  <li>
    <strong>{title}</strong>
    <p>children()</p>
    <button class="link" on.click={on.show(point)}>"Look at {point.text()}"</button>
  </li>
}

view SeriesRules() {
  <section id="series">
    <h2>"Playing a series"</h2>
    <p>
      "Whoever opens has a great advantage, so in a series everyone opens once. A host gets a series unless they choose a single game, and can't change that later. Accepting a seat accepts every round. Practice games are single games."
    </p>
    <div class="columns">
      <Topic title="Rounds">
        "There's one round for each seat. The first seat opens round 1, the second round 2, and so on, and turns go round from the opener. Each round is on the same board, with the same seats and colors, and every prime free again. A round's last claim begins the next at once. It's then the opener's turn, even if they made that claim, and their three days begin."
      </Topic>
      <Topic title="Resigning">
        "If you resign, or are dropped after three days without a move, you leave the whole series and can't win it. Your primes stay yours for that round. A round isn't played if its opener has resigned before its first claim, and the others keep their numbers. A series ends when no round is left, or only one player is. A round that's cut short counts as it stands."
      </Topic>
      <Topic title="Winning">
        "Your total is the sum of your scores in the rounds. Of those who haven't resigned, the highest total wins. If totals are level, whichever of those players owned the most points wins, counting all of theirs on each round's last board, joined up or not. If that's level too, they share the win."
      </Topic>
    </div>
    <p>
      "The standings have every round's scores, and the totals so far. You're shown how a round ended until everyone who's still in has claimed in the next. You can also look back at any turn of any round, and have any point explained as it stood, but you can only claim in the round that's being played."
    </p>
    <p>
      "A series is one game in your lists and toward the limits on hosting, and its rematch is a series too."
    </p>
  </section>
}

view Topic(title: Str, children: view()) {
  <div>
    <h3>{title}</h3>
    <p>children()</p>
  </div>
}
