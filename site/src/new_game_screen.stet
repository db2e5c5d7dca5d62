// Where a host chooses a board, and a series or a single game.
import router
import ../../share/board { Board, Reach, Shape, max_reach, min_reach }
import ../../share/play { Format }
import ../../src/account
import ../../src/game { Title }
import ../../src/hosting
import ./layout { Field, Shell }
import ./mini_map { MiniMap }

view NewGameScreen() at "/new" in Shell {
  live name = await Server.account.my_name()
  var format = Format.series
  var shape = Shape.disc
  var reach: Reach = 6
  var has_wild_prime = false
  live board = Board { shape: @shape, reach: @reach, has_wild_prime: @has_wild_prime }

  fn create(title: Title) {
    id = await Server.hosting.create(title, @board, @format)
    router.push("/games/{id}")
  }

  <title>"New game"</title>
  <main class="flow">
    <hgroup>
      <h1>"Choose your land"</h1>
      <p>"You'll seat the players next."</p>
    </hgroup>
    <div class="beside-map">
      // allow(unchecked-edit): the name is only a suggestion, for a game that's new.
      <form on.submit={await create(form)}>
        <Field label="Name of the game" name="title" value="{@name}'s game" required/>
        <fieldset>
          <legend>"Kind of game"</legend>
          <div class="segmented">
            for choice in Format.all {
              <button type="button" aria-pressed={choice == @format} on.click={@format = choice}>
                {choice.label}
              </button>
            }
          </div>
          <small class="muted">{format_note(@format)}</small>
        </fieldset>
        <fieldset>
          <legend>"Shape"</legend>
          <div class="segmented">
            for choice in Shape.all {
              <button type="button" aria-pressed={choice == @shape} on.click={@shape = choice}>
                {choice.label}
              </button>
            }
          </div>
        </fieldset>
        <label>
          "Size"
          <input type="range" min={min_reach} max={max_reach} value={edit @reach}/>
        </label>
        <div class="house-rule">
          <label>
            <input type="checkbox" role="switch" checked={edit @has_wild_prime}/>"1 + i stays wild"
          </label>
          <small class="muted">
            "The prime 1 + i divides half of the board, so whoever opens can take it and will usually win that game or round. For a close game, let nobody claim it."
          </small>
        </div>
        <footer><button class="primary">"Set up the table"</button></footer>
      </form>
      <BoardPreview board={@board}/>
    </div>
  </main>
}

pub table format_note(format: Format) -> Str {
  :series => "This is a series. Each seat in turn opens one round, and the scores are added up."
  :single => "This is a single game, which the first seat opens."
}

pub view BoardPreview(board: Board) {
  <figure>
    <MiniMap board={board}/>
    <figcaption>
      <strong>{board.text()}</strong>
      " with {board.points().size} points and {board.primes().size} primes to claim."
      if board.has_wild_prime { " 1 + i stays wild." }
    </figcaption>
  </figure>
}
