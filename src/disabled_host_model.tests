// Drawn games whose hosts are disabled and enabled, compared with a plain model of Ann's lists.
import random
import tasks
import server/scenarios { TestClient, kill, start }
import ./account { signed_in }
import ./game { Player }
import ./games { GameView }
import ./helpers { later_table, shown, start_game }
import ./hosting
import ./lobby
import ./main
import ./people
import ./people { invited }

with scenarios

// How far a game has come, and what Ann has to do with it.
type Stage = table | started | invited | accepted | playing

type Step = disable | enable | both_at_once | crash

// An empty list has no pages.
fn open_pages(member: TestClient) -> List<List<GameView>> {
  var page = member.send(Server.lobby.open_games(none))
  var pages: List<List<GameView>> = if page.games.is_empty() { [] } else { [page.games] }
  while page.next is not none {
    page = member.send(Server.lobby.open_games(page.next))
    pages.push(page.games)
  }

  pages
}

test "a host's being disabled hides just their open games and invitations, and changes no game" {
  (count, seed) = each((3, 1), (25, 2), (60, 3), (60, 4))
  main.play(() => {
    (ann, ann_id) = invited("ann")
    (admin, hosts) = (signed_in("admin"), ["bo", "cy", "di"].map(name => invited(name)))
    var rng = random.new(seed), unanswered = List<Text>()
    for i in 0..count {
      (host, stage) = (hosts[i % 3].0, Stage.all[rng.below(Stage.all.size)])
      guest: Player = if stage is :table | :started { :computer(:fermat) } else { :member(ann_id) }
      id = later_table(host, "{i}", [guest], is_open: rng.below(4) > 0)
      if stage is :invited { unanswered.push(id) }
      if stage is :accepted | :playing { ann.send(Server.hosting.accept(id)) }
      if stage is :started | :playing { start_game(host, id) }
    }

    (all_mine, all_open) = (ann.send(Server.lobby.unfinished()), open_pages(ann).flat_map(it => it))
    for _ in 0..16 {
      host_id = hosts[rng.below(3)].1
      (disabling, enabling) =
        (Server.people.set_disabled(host_id, true), Server.people.set_disabled(host_id, false))
      match Step.all[rng.below(Step.all.size)] {
        :disable => admin.send(disabling)
        :enable => admin.send(enabling)
        :both_at_once => _ = tasks.all(() => admin.send(disabling), () => admin.send(enabling))
        :crash => {
          kill()
          start([])
        }
      }

      disabled = admin.send(Server.people.list()).filter(it => it.is_disabled).map(it => it.name)
      mine = all_mine.filter(game => not (disabled.has(game.host_name) and unanswered.has(game.id)))
      open = all_open.filter(game => not disabled.has(game.host_name))
      expect ann.send(Server.lobby.unfinished()) == mine
      expect open_pages(ann) == open.chunks(12).map(page => page.list())
      for game in all_mine + all_open { expect shown(ann, game.id) == game }
    }
  })
}
