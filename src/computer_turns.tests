import server/scenarios { becomes_true, kill, start, wait }
import ./account { joined }
import ./helpers { claim_count, claim_point, new_table, shown, start_game }
import ./main { play }
import ./playing

with scenarios

test "a computer answers after a moment, even across a restart, and then waits" {
  play(() => {
    ann = joined("ann")
    id = new_table(ann, [:computer(:germain)], is_open: true)
    start_game(ann, id)
    claim_point(ann, id, 4, 1)
    expect claim_point(ann, id, 3, 0) fails e and e.message == "It isn't your turn."
    kill()
    start([])
    wait(1m)
    expect shown(ann, id).play?.claims.map(made => made.prime.text()) is some(texts)
      and texts == ["4 + i", "1 + i"]
  })
}

test "computers finish a game by themselves once its only person resigns" {
  play(() => {
    ann = joined("ann")
    id = new_table(ann, [:computer(:fermat), :computer(:gauss)], is_open: true)
    start_game(ann, id)
    ann.send(Server.playing.resign(id))
    expect becomes_true(30s, () => claim_count(ann, id) == 8)
  })
}
