// The primes that are left, and those that have been claimed.
import widgets/tabs
import ../../share/gaussian { Gaussian }
import ../../share/play { Claim, Play }
import ./rounds
import ./snapshot { Replay, Snapshot }

pub view FreePrimes(play: Play, chosen: Gaussian?, on.choose: Gaussian) {
  live free = play.free_primes()

  <section>
    <h2>"{@free.size.with_noun("prime", "primes")} left"</h2>
    <div class="chips">
      for prime in @free key prime.text() {
        <button
          class="plain chip math"
          aria-label="Choose {prime.text()}"
          aria-pressed={chosen?.upright() == prime}
          on.click={on.choose(prime)}
        >
          {prime.text()}
        </button>
      }
    </div>
  </section>
}

// `replayed` is none while the board shows all the claims that there are by now.
pub view History(play: Play, shown: Snapshot, edit replayed: Replay?) {
  live played = rounds.all(play)
    .filter(other => other == rounds.current(play) or not play.claims_in(other).is_empty())
  live claims = play.claims_in(shown.round)

  fn show(chosen_round: Int, count: Int) {
    is_now = chosen_round == rounds.current(play) and count == play.claims_in(chosen_round).size
    @replayed = if is_now { none } else { Replay { round: chosen_round, count } }
  }

  if @played.size == 1 and @claims.is_empty() { return }

  <section>
    <h2>"Claims " <small class="muted">"Choose one to look back."</small></h2>
    <RoundTabs
      played={@played}
      selected={shown.round}
      on.select={show(value, play.claims_in(value).size)}
    >
      <Claims
        claims={@claims}
        names={shown.position.names}
        replayed={@replayed?.count}
        on.choose={show(shown.round, value)}
      />
    </RoundTabs>
  </section>
}

// `children` are the selected round's. One round alone needs no tabs.
view RoundTabs(played: [Int], selected: Int, children: view(), on.select: Int) {
  if played.size > 1 {
    <tabs.Tabs
      id="rounds"
      aria-label="Rounds"
      items={played}
      selected={selected}
      on.select={on.select(value)}
    >
      view label(round) { "Round {round + 1}" }
    </tabs.Tabs>
    <tabs.Panel id="rounds">children()</tabs.Panel>
  } else {
    children()
  }
}

// `replayed` and `on.choose` go by a claim's number, from 1.
view Claims(claims: [Claim], names: [Text], replayed: Int?, on.choose: Int) {
  <div class="chips history">
    if claims.is_empty() {
      <small class="muted">"There are none yet in this round."</small>
    }
    for i, made in claims key i {
      number = i + 1
      <button
        class="plain chip math claimed seat-{made.seat}"
        class.unplayed={replayed is some(count) and number > count}
        aria-label="Claim {number}: {names[made.seat]} took {made.prime.text()}"
        aria-pressed={replayed == number}
        on.click={on.choose(number)}
      >
        {made.prime.text()}
      </button>
    }
  </div>
}
