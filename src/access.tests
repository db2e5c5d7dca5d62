import server/access_test { Customer }
import server/request_search
import server/scenarios { TestClient, anonymous, wait }
import server/two_worlds
import ../share/computers { Computer }
import ./account { joined, signed_in }
import ./helpers { claim_point, claiming, new_table, open_table, small_board, start_game }
import ./main { play }
import ./people { invited }
import ./roles { Role }
import ./hosting
import ./lobby
import ./playing

// This fails if a user can see or change what's another's, or use what's only for staff. It finds
// each export by itself, so only its lists need changing. If the app is meant to share
// something, list that here.
test "each route keeps users apart" with scenarios {
  set_time_limit(5m)
  access_test.run(play, set_up_users, [
    :shared("/_calls/account/join"),
    :shared("/_calls/reset/*"),
    :shared_reply("/_calls/lobby/find_members"),  // Members may see each other's names.
    :shared_reply("/_calls/lobby/open_games"),  // A test below shows that it has no private one.
    :shared_input("/_calls/hosting/seat", "member"),  // A host can seat any member.
    :grants_access("/_calls/hosting/set_open"),
  ])
}

// The test above lets a `:shared` route send anything. This one plays a scene twice, changing only
// a secret, and fails if any route then sends an outsider something different. Copy it for each
// thing that your app hides, such as a private title or a bid.
test "only staff can tell what a member's email address is" with scenarios {
  set_time_limit(5m)
  two_worlds.run(play, worlds => {
    (admin, (bo, _)) = (signed_in("admin"), invited("bo"))
    _ = worlds.secretly_either(
      owner: admin,
      outsiders: [bo, anonymous()],
      () => admin.post_call(Server.people.invite("Ann", "ann@example.com", :member)),
      () => admin.post_call(Server.people.invite("Ann", "amy@example.com", :member)),
    )

    play_alone(bo)
  })
}

test "nobody else can tell what's played in a private game, even an admin" with scenarios {
  set_time_limit(5m)
  two_worlds.run(play, worlds => {
    (ann, bo) = (joined("ann"), joined("bo"))
    id = new_table(ann, [:computer(:germain)], title: "Secret")
    start_game(ann, id)
    _ = worlds.secretly_either(
      owner: ann,
      outsiders: [bo, signed_in("admin"), anonymous()],
      () => ann.post_call(claiming(id, 2, 1, seen: 0)),
      () => ann.post_call(claiming(id, 3, 0, seen: 0)),
    )

    play_alone(bo)
  })
}

test "nobody else can tell that a private game has been set up" with scenarios {
  set_time_limit(5m)
  two_worlds.run(play, worlds => {
    (ann, bo) = (joined("ann"), joined("bo"))
    _ = worlds.secretly(
      owner: ann,
      outsiders: [bo, signed_in("admin"), anonymous()],
      () => ann.post_call(Server.hosting.create("Secret", small_board, :single)),
    )

    play_alone(bo)
  })
}

// This sends generated requests, and fails if one gets a 500 in place of a refusal.
test "no request breaks a rule" (seed: request_search.Seed) with scenarios {
  set_time_limit(5m)
  request_search.run(play, seed, set_up_search)
}

// List what a lower role may use after `except`, so that a route that's added later is refused too.
const only_for_admins = """
  /_calls/people/* except /_calls/people/list /_calls/people/invite /_calls/people/withdraw
  /_calls/people/set_disabled
  """

const only_for_members = """
  /_calls/* except /_calls/account/join /_calls/account/sign_in /_calls/reset/* /_calls/session
  /_calls/sign_out
  """

// This is called for each of two users, on one server. If the test can't make an export work, it
// prints a line to add here, and a release waits for that.
fn set_up_users(name: Str) -> Customer {
  (user, signed_out, admin) = (joined(name), joined("old-{name}"), signed_in("admin"))
  expect signed_out.post("/_calls/sign_out", "").status() == 204
  ((clerk, _), (leaver, leaver_id)) =
    (invited("clerk-{name}", :staff), invited("left-{name}", :staff))
  id = new_table(user, title: "{name}'s game")
  seat_guests(user, id, leaver_id)
  started = new_table(user, title: "{name}'s match")
  seat_guests(user, started, leaver_id)
  leaver.send(Server.hosting.accept(started))
  start_game(user, started)
  claim_point(user, started, 1, 1)
  user.send(Server.hosting.delete(new_table(user, title: "Mistake")))
  finished = user.send(Server.hosting.practice(:fermat))
  user.send(Server.playing.resign(finished))
  stall_a_game(user, name, leaver, leaver_id)
  Customer {
    people: [user],
    staff: [copy admin, copy clerk],  // They may see every user's data.
    staff_only: ["/_calls/people/*"],
    refused: [
      (signed_out, only_for_members),
      (anonymous(), only_for_members),
      (clerk, only_for_admins),
    ],
    leavers: [(leaver, admin.new_call(Server.people.set_disabled(leaver_id, true)))],
  }
}

// The search also gets an open table and a second member, which the access test would take for a
// leak, and the changes to accounts that it can't make up by itself.
fn set_up_search(name: Str) -> Customer {
  var customer = set_up_users(name)
  (admin, (guest, guest_id)) = (signed_in("admin"), invited("guest-{name}"))
  host = copy customer.people[0]
  id = open_table(host, [copy guest])
  guest.send(Server.hosting.leave(id))

  // The search can't replay a leaver's acceptance, so it needs a start that waits for this guest.
  accepted = new_table(host, [:member(guest_id)], title: "{name}'s invitation", format: :series)
  guest.send(Server.hosting.accept(accepted))
  start_game(host, accepted)
  claim_point(host, accepted, 1, 1)

  for role in [Role.staff, :member] { admin.send(Server.people.set_role(guest_id, role)) }

  // An invitation is withdrawn from someone who has been given a seat.
  admin.send(Server.people.invite("typo-{name}", "typo-{name}@example.com", :member))
  found = host.send(Server.lobby.find_members(id, "typo-{name}"))
  :member(typo_id) = found[0].player else panic("that's a member")
  host.send(Server.hosting.seat(id, :member(typo_id)))
  admin.send(Server.people.withdraw(typo_id))
  customer.people.push(guest)
  customer
}

// Drops a guest who is idle, and leaves another game in which they could be.
fn stall_a_game(host: TestClient, name: Str, guest: TestClient, guest_id: Str) {
  ids = List.filled_by(2, _ => new_table(host, [:member(guest_id)], title: "{name}'s wait"))
  for id in ids {
    guest.send(Server.hosting.accept(id))
    start_game(host, id)
    claim_point(host, id, 1, 1)
  }

  wait(72h)
  host.send(Server.playing.drop_idle(ids[0], 1))
}

fn seat_guests(host: TestClient, id: Str, guest_id: Str) {
  host.send(Server.hosting.seat(id, :member(guest_id)))
  for computer in Computer.all {
    host.send(Server.hosting.seat(id, :computer(computer)))
    host.send(Server.hosting.reorder(id, :computer(computer), none))
    host.send(Server.hosting.unseat(id, :computer(computer)))
  }
}

// Makes the calls that two_worlds can't make up by itself.
fn play_alone(member: TestClient) {
  id = new_table(member, [:computer(:fermat)], title: "Practice")
  member.send(Server.hosting.reorder(id, :computer(:fermat), none))
  member.send(Server.hosting.unseat(id, :computer(:gauss)))
  start_game(member, id)
  claim_point(member, id, 1, 1)
  member.send(Server.playing.resign(id))
  _ = member.send(Server.hosting.rematch(id))
  stalled = member.send(Server.hosting.practice(:fermat))
  wait(72h)
  member.send(Server.playing.drop_idle(stalled, 0))
}
