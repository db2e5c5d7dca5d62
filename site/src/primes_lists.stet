// The primes that are left, and those that have been claimed.
import ../../share/gaussian { Gaussian }
import ../../share/play { Play }
import ./rounds

pub view FreePrimes(play: Play, chosen: Gaussian?, on.choose: Gaussian) {
  live free = play.free_primes()

  <section>
    <h2>"{@free.size.with_noun("prime", "primes")} left"</h2>
    <div class="chips">
      for prime in @free key prime.text() {
        <button
          class="plain chip math"
          aria-label="Choose {prime.text()}"
          aria-pressed={chosen?.upright() == prime}
          on.click={on.choose(prime)}
        >
          {prime.text()}
        </button>
      }
    </div>
  </section>
}

// The board after the first `count` claims of a round.
pub data Replay { round: Int, count: Int }

// The claims of a round. `replayed` is none while the board shows all that there are by now.
pub view History(play: Play, round: Int, names: [Text], edit replayed: Replay?) {
  fn show(replay: Replay) {
    is_now =
      replay.round == rounds.latest(play) and replay.count == play.claims_in(replay.round).size
    @replayed = if is_now { none } else { replay }
  }

  <section>
    <h2>"Claims " <small class="muted">"Choose one to look back."</small></h2>
    <div class="chips history">
      for i, made in play.claims_in(round) key i {
        number = i + 1
        <button
          class="plain chip math claimed seat-{made.seat}"
          class.unplayed={@replayed?.count is some(count) and number > count}
          aria-label="Claim {number}: {names[made.seat]} took {made.prime.text()}"
          aria-pressed={@replayed?.count == number}
          on.click={show(Replay { round, count: number })}
        >
          {made.prime.text()}
        </button>
      }
    </div>
  </section>
}
