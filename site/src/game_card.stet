// A game in a list, with a map of how it stands.
import widgets/relative_time { RelativeTime }
import ../../src/games { GameView }
import ./mini_map { MiniMap }
import ./status

pub view GameCards(games: [GameView], ...ul) {
  <ul class="cards" ...>
    for game in games { <li><GameCard game={game}/></li> }
  </ul>
}

view GameCard(game: GameView) {
  live position = status.position_in(game, game.play)

  <a class="card game" class.mine={status.waits_for_me(game)} href="/games/{game.id}">
    <div aria-hidden="true"><MiniMap board={game.board} territory={@position.territory}/></div>
    <div class="words">
      <h3>{game.title}</h3>
      <p class="standing">{status.headline(game, @position)}</p>
      <ul class="players">
        for seat in @position.seats() {
          <li>
            <span class="token seat-{seat}"></span>
            <span class="name">{@position.names[seat]}</span>
            if game.play is not none {
              <strong class="number">"{@position.territory.score(seat)}"</strong>
            } else if game.invited.has(game.players[seat].player) {
              <small class="muted">"hasn't accepted"</small>
            }
          </li>
        }
      </ul>
      <small class="muted">
        "{game.board.text()} · " <RelativeTime at={game.turn_began} is_past={true}/>
      </small>
    </div>
  </a>
}
