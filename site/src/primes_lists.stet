// The primes that are left, and those that have been claimed.
import ../../share/gaussian { Gaussian }
import ../../share/play { Play }

pub view FreePrimes(play: Play, chosen: Gaussian?, on.choose: Gaussian) {
  live free = play.free_primes()

  <section>
    <h2>"{@free.size.with_noun("prime", "primes")} left"</h2>
    <div class="chips">
      for prime in @free key prime.text() {
        <button
          class="plain chip math"
          aria-label="Choose {prime.text()}"
          aria-pressed={chosen?.upright() == prime}
          on.click={on.choose(prime)}
        >
          {prime.text()}
        </button>
      }
    </div>
  </section>
}

// `replayed` is how many of the claims the board shows, or none for all that there are by now.
pub view History(play: Play, names: [Text], edit replayed: Int?) {
  <section>
    <h2>"Claims " <small class="muted">"Choose one to look back."</small></h2>
    <div class="chips history">
      for i, made in play.claims key i {
        number = i + 1
        <button
          class="plain chip math claimed seat-{made.seat}"
          class.unplayed={@replayed is some(count) and number > count}
          aria-label="Claim {number}: {names[made.seat]} took {made.prime.text()}"
          aria-pressed={@replayed == number}
          on.click={@replayed = if number < play.claims.size { number } else { none }}
        >
          {made.prime.text()}
        </button>
      }
    </div>
  </section>
}
