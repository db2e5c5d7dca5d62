// One game, at whatever stage it has reached.
import ../../src/games
import ./layout { Shell }
import ./match_view { MatchView }
import ./table_view { TableView }

view GameScreen(id: Text) at "/games/{id}" in Shell {
  live game = await Server.games.one(id)

  <title>{@game.title}</title>
  if @game.play is some(play) {
    <MatchView game={@game} play={play}/>
  } else {
    <TableView game={@game}/>
  }
}
