// Where a host chooses a board.
import router
import ../../share/board { Board, Reach, Shape, max_reach, min_reach }
import ../../src/account
import ../../src/game { Title }
import ../../src/hosting
import ./layout { Field, Shell }
import ./mini_map { MiniMap }

view NewGameScreen() at "/new" in Shell {
  live name = await Server.account.my_name()
  var shape = Shape.disc
  var reach: Reach = 6
  var has_wild_prime = false
  live board = Board { shape: @shape, reach: @reach, has_wild_prime: @has_wild_prime }

  fn create(title: Title) {
    id = await Server.hosting.create(title, @board, :single)
    router.push("/games/{id}")
  }

  <title>"New game"</title>
  <main class="flow">
    <hgroup>
      <h1>"Choose your land"</h1>
      <p>"You'll seat the players next."</p>
    </hgroup>
    <div class="beside-map">
      // allow(unchecked-edit): the name is only a suggestion, for a game that's new.
      <form on.submit={await create(form)}>
        <Field label="Name of the game" name="title" value="{@name}'s game" required/>
        <fieldset>
          <legend>"Shape"</legend>
          <div class="segmented">
            for choice in Shape.all {
              <button type="button" aria-pressed={choice == @shape} on.click={@shape = choice}>
                {choice.label}
              </button>
            }
          </div>
        </fieldset>
        <label>
          "Size"
          <input type="range" min={min_reach} max={max_reach} value={edit @reach}/>
        </label>
        <div class="house-rule">
          <label>
            <input type="checkbox" role="switch" checked={edit @has_wild_prime}/>"1 + i stays wild"
          </label>
          <small class="muted">
            "The prime 1 + i divides half of the board, so whoever opens can take it and will usually win. For a close game, let nobody claim it."
          </small>
        </div>
        <footer><button class="primary">"Set up the table"</button></footer>
      </form>
      <BoardPreview board={@board}/>
    </div>
  </main>
}

pub view BoardPreview(board: Board) {
  <figure>
    <MiniMap board={board}/>
    <figcaption>
      <strong>{board.text()}</strong>
      " with {board.points().size} points and {board.primes().size} primes to claim."
      if board.has_wild_prime { " 1 + i stays wild." }
    </figcaption>
  </figure>
}
