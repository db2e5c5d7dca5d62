// The first screen that a member sees, with their games and the ones that they could join.
import icons { Icon }
import router
import ../../share/computers { Computer }
import ../../src/hosting
import ../../src/lobby
import ./game_card { GameCards }
import ./layout { Shell }
import ./status

// `before` picks a page of finished games, and `open` a page of open ones.
view HomeScreen(before: Text? = none, open: Text? = none) at "/" in Shell {
  live unfinished = await Server.lobby.unfinished()
  live open_games = await Server.lobby.open_games(open)
  live finished = await Server.lobby.finished(before)
  live waiting = @unfinished.count(game => status.waits_for_me(game))

  if @waiting > 0 {
    reason = if @unfinished.any(game => status.is_my_turn(game)) { "Your turn" } else { "Invited" }
    <title>"({@waiting}) {reason} · Land of Complex Primes"</title>
  }
  <main class="flow">
    <header>
      <h1>"Your games"</h1>
      <a class="button primary" href="/new">"Host a game"</a>
    </header>
    if @unfinished.is_empty() {
      <p class="muted">
        "You have no games going. Host one for your friends, or first see "
        <a href="/rules">"how it's played"</a>
        "."
      </p>
    } else {
      <GameCards
        id="unfinished"
        games={@unfinished.sorted_by(game => not status.waits_for_me(game))}
      />
    }
    <Practice/>
    if not @open_games.games.is_empty() or open is not none {
      <section id="open-games">
        <h2>"Open games " <small class="muted">"Take a seat, or watch."</small></h2>
        if @open_games.games.is_empty() {
          <p class="muted">"There are no more."</p>
        } else {
          <GameCards id="open" games={@open_games.games}/>
        }
        <nav class="row" aria-label="Pages of open games">
          if open is not none { <a href="/#open-games">"First open games"</a> }
          if @open_games.next is some(next) {
            <a href="/?open={next}#open-games" class="end">"More open games"</a>
          }
        </nav>
      </section>
    }
    if not @finished.games.is_empty() {
      <section>
        <h2>"Finished"</h2>
        <GameCards id="finished" games={@finished.games}/>
        <nav class="row" aria-label="Pages of finished games">
          if before is not none { <a href="/">"Latest games"</a> }
          if @finished.next is some(next) {
            <a href="/?before={next}" class="end">"Older games"</a>
          }
        </nav>
      </section>
    }
  </main>
}

view Practice() {
  fn start(computer: Computer) {
    id = await Server.hosting.practice(computer)
    router.push("/games/{id}")
  }

  <section>
    <h2>
      "Practice "
      <small class="muted">"A quick game with a computer, in which 1 + i stays wild."</small>
    </h2>
    <div class="columns">
      for computer in Computer.all {
        <button
          class="plain card opponent"
          aria-label="Play {computer.label}"
          on.click={await start(computer)}
        >
          <span class="row">
            <Icon name={icons.bot}/>
            <strong>{computer.label}</strong>
            <span class="badge end">{computer.level}</span>
          </span>
          <small class="muted">{computer.style}</small>
        </button>
      }
    </div>
  </section>
}
