// A table that its host has set to start by itself.
import server/scenarios
import ./account { joined }
import ./helpers { open_table, shown, small_board }
import ./hosting
import ./main { play }

with scenarios

test "a new table is set to Off, and whoever may see it sees what its host chooses" {
  play(() => {
    (ann, bo) = (joined("ann"), joined("bo"))
    id = open_table(ann, [])
    expect shown(bo, id).auto_start is none
    for count in [some(2), some(4), none, some(3)] {
      ann.send(Server.hosting.set_auto_start(id, count))
      expect shown(bo, id).auto_start == count
    }
  })
}

test "a stranger who changes a private table's setting is answered as if it weren't there" {
  play(() => {
    (ann, eve) = (joined("ann"), joined("eve"))
    id = ann.send(Server.hosting.create("Friday", small_board, :single))
    ann.send(Server.hosting.set_auto_start(id, 2))
    if_there = eve.post_call(Server.hosting.set_auto_start(id, none))
    expect shown(ann, id).auto_start == 2
    ann.send(Server.hosting.delete(id))
    if_missing = eve.post_call(Server.hosting.set_auto_start(id, none))
    expect if_there.status() == 404 and if_missing.status() == 404
    expect if_there.body == if_missing.body
  })
}
