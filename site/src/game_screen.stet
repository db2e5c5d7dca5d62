// One game, at whatever stage it has reached.
import ../../src/games
import ./layout { Shell }
import ./table_view { TableView }

view GameScreen(id: Text) at "/games/{id}" in Shell {
  live game = await Server.games.one(id)

  <title>{@game.title}</title>
  if @game.play is none {
    <TableView game={@game}/>
  } else {
    <main class="flow"><h1>{@game.title}</h1></main>
  }
}
