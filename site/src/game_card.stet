// A game in a list, with a map of how it stands.
import widgets/relative_time { RelativeTime }
import ../../src/games { GameView }
import ./mini_map { MiniMap }
import ./progress { Progress }
import ./rounds
import ./status

pub view GameCards(games: [GameView], ...ul) {
  <ul class="cards" ...>
    for game in games { <li><GameCard game={game}/></li> }
  </ul>
}

view GameCard(game: GameView) {
  live progress = Progress(game)
  live position = @progress.position

  <a class="card game" class.mine={status.waits_for_me(game)} href="/games/{game.id}">
    <div aria-hidden="true"><MiniMap board={game.board} territory={@position.territory}/></div>
    <div class="words">
      <h3>{game.title}</h3>
      <p class="standing">{status.headline(game, @progress)}</p>
      if status.auto_start_note(game) is some(note) { <small class="auto-start">{note}</small> }
      if game.format is :series and game.play is some(play) {
        <small class="series">
          "Series · {rounds.title(play, rounds.current(play))} · Totals:"
        </small>
      } else if game.format is :series {
        <small class="series">"Series"</small>
      }
      <ul class="players">
        for seat in @position.seats() {
          <li>
            <span class="token seat-{seat}"></span>
            <span class="name">{@position.names[seat]}</span>
            if game.play is not none {
              <strong class="number">"{@progress.tally(seat)}"</strong>
            } else if game.invited.has(game.players[seat].player) {
              <small class="muted">"hasn't accepted"</small>
            }
          </li>
        }
      </ul>
      <small class="muted">
        "{game.board.text()} · " <RelativeTime at={game.turn_began} is_past={true}/>
      </small>
    </div>
  </a>
}
