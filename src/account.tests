// Scenes get their users from `joined`, `signed_in` and `join_by_form`, and from people.tests.
import test_tabs { BrowserTab, open_tab }
import unicode
import server/scenarios {
  Checkpoint, Reply, TestClient, anonymous, as_user, becomes_true, checkpoint, last_as_reply,
}
import ./main { play }
import ./people
import ./people { invited }

// `Server.FILE.NAME(…)` makes the call that the page would. A client's `send` sends it and returns
// the result, or fails as it would on the page. `post_call` returns the whole reply.
pub fn joined(name: Str) -> TestClient {
  if not anyone_may_join { return invited(name).0 }
  since = checkpoint()
  _ = post_join(name, none)
  as_user(name).with_login(post_join(name, mailed_code(name, since)))
}

// For a name that can't be part of an address, so theirs begins with `login`. This fails as the
// form would.
pub fn joined_as(name: Str, login: Str) -> TestClient {
  (typed, since) = (UserName.of(name) else panic("that's short enough"), checkpoint())
  email = "{login}@example.com"
  anonymous().send(Server.account.join(typed, email, "a-password", none))
  anonymous().send(Server.account.join(typed, email, "a-password", mailed_code(login, since)))
  signed_in(login)
}

fn post_join(name: Str, code: Text?) -> Reply {
  anonymous().post_call(Server.account.join(name, "{name}@example.com", "a-password", code))
}

// Returns the code in the newest mail to them, which starts with that or with a link that ends in
// it.
pub fn mailed_code(name: Str, since: Checkpoint) -> Text {
  to_them: Text = "MAIL {name.lower_ascii()}@example.com"
  expect becomes_true(20s, () => not since.outgoing_calls(to_them).is_empty())
  line = copy last_as_reply(since.outgoing_calls(to_them)).body.lines()[0]
  Text(line.cut('#').1 else line)
}

// The settings in `play` add an admin, who is `signed_in("admin")`.
pub fn signed_in(name: Str) -> TestClient {
  signing_in = Server.account.sign_in("{name}@example.com", "a-password")
  as_user(name).with_login(anonymous().post_call(signing_in))
}

pub fn join_by_form(tab: BrowserTab, name: Str) {
  if not anyone_may_join {
    _ = invited(name)
    return sign_in_by_form(tab, name, "a-password")
  }

  tab.click("Create an account")
  tab.type("Email", "{name}@example.com")
  tab.type("Name", name)
  tab.type("Password", "a-password")
  since = checkpoint()
  tab.click("Join")
  tab.type("Code", mailed_code(name, since))
  tab.click("Join")
}

pub fn sign_in_by_form(tab: BrowserTab, name: Str, password: Str) {
  tab.type("Email", "{name}@example.com")
  tab.type("Password", password)
  tab.click("Sign in")
}

test "signing in takes the right password, which its owner can change" with scenarios, test_tabs {
  play(() => {
    (_, tab) = (joined("ann"), open_tab("/"))
    sign_in_by_form(tab, "ann", "a-wrong-one")
    expect tab.is_visible("Those details don't match an account.")
    sign_in_by_form(tab, "ann", "a-password")
    tab.visit("/account")
    tab.type("Current password", "a-password")
    tab.type("New password", "another-password")
    tab.click("Change password")
    expect tab.is_visible("Your password has been changed.")
  })
}

test "nobody joins without the code that was mailed to their address" with scenarios {
  play(() => {
    since = checkpoint()
    _ = post_join("ann", none)
    code = if anyone_may_join { mailed_code("ann", since) } else { "" }
    refusal = if anyone_may_join { "That code is wrong" } else { "You need an invitation" }
    expect post_join("bo", code).contains(refusal)
    expect anonymous().send(Server.account.sign_in("bo@example.com", "a-password")) fails _
  })
}

test "someone whose name is taken is told so, and joins with another" with scenarios, test_tabs {
  play(() => {
    (_, tab, since) = (joined("ann"), open_tab("/"), checkpoint())
    tab.click("Create an account")
    tab.type("Email", "other@example.com")
    tab.type("Name", " ANN")
    tab.type("Password", "a-password")
    tab.click("Join")
    tab.type("Code", mailed_code("other", since))
    tab.click("Join")
    expect tab.is_visible("Someone already has that name.")
    tab.type("Name", "Ann B")
    tab.click("Join")
    expect signed_in("other").send(Server.account.my_name()) == "Ann B"
  })
}

test "nobody joins as a second Ann Lee, by adding a space" with scenarios {
  play(() => {
    signed_in("admin").send(Server.people.invite("Ann Lee", "ann@example.com", :member))
    since = checkpoint()
    _ = post_join("other", none)
    code = mailed_code("other", since)
    joining = Server.account.join("Ann  Lee", "other@example.com", "a-password", code)
    expect anonymous().send(joining) fails e and e.message == "Someone already has that name."
  })
}

test "nobody is called You, since the players that they beat would read 'You won'" with scenarios {
  play(() => {
    inviting = Server.people.invite("You", "you@example.com", :member)
    expect signed_in("admin").send(inviting) fails e and e.field == "name"
  })
}

// Whether someone new may have this name, when another member has `taken`. That may be from an
// earlier release, so it needn't be one that's allowed today.
pub fn may_be_called(name: Str, taken: Str) -> Bool {
  var db = State {}
  db.names.put("first", UserName.of(taken) else panic("that's short enough"))
  set_name(edit db, "second", UserName.of(name) else return false) catch _ { return false }
  true
}

test "someone who is invited again keeps their name, though an earlier release saved a copy of it" {
  var db = State {}
  db.names.put("ann", "Ann Lee")
  db.names.put("stranger", "Ann L\u{200a}ee")
  set_name(edit db, "ann", "Ann Lee")
  expect name_of(db, "ann") == "Ann Lee"
}

test "someone whose name could only be mistaken for another's isn't told that it's the same" {
  var db = State {}
  set_name(edit db, "first", "\u{5e9}\u{5e8}\u{5d4} 21")
  expect set_name(edit db, "second", "21 \u{5e9}\u{5e8}\u{5d4}") fails e
    and "{e}".contains("That's too like another member's name.")
}

const spaces: [Str] = [" ", "  ", "\t", "\n", "\u{a0}", "\u{2009}", "\u{3000}"]

const unseen: [Str] = [
  "\u{1}",
  "\u{ad}",
  "\u{200b}",
  "\u{200d}",
  "\u{200e}",
  "\u{3164}",
  "\u{fe0f}",
]

// Ways to type a name differently, so that it still reads the same.
type Disguise = capitals | loose_accents | other_space(u8) | hidden_mark(which: u8, at: u8) | padded

fn disguised(name: Str, disguise: Disguise) -> Text {
  match disguise {
    :capitals => unicode.upper(name)
    :loose_accents => unicode.nfd(name)
    :other_space(which) => {
      (start, rest) = name.cut(' ')
      "{start}{spaces[Int(which) % spaces.size]}{rest else ""}"
    }
    :hidden_mark(which, at) => {
      start = name.first_bytes(Int(at) % (name.size + 1))
      "{start}{unseen[Int(which) % unseen.size]}{name[start.size..]}"
    }
    :padded => " {name} "
  }
}

test "no disguise of a member's name is accepted" (disguises: List<Disguise>) {
  var name = "Zoë de Wit"
  for disguise in disguises {
    name = disguised(name, disguise)
    expect not may_be_called(name, taken: "Zoë de Wit")
  }
}

test "a name is refused if it can't be seen, or would be drawn in another order" {
  for mark in unseen { expect not may_be_called("{mark} {mark}", taken: "Ann Lee") }
  for name in ["\u{202e}eeL nnA", "\u{202b}Lee\u{200f} Ann", "\u{2067}Lee\u{200f} Ann\u{2069}"] {
    expect not may_be_called(name, taken: "Ann Lee")
  }
}

test "a name that reads differently is accepted, in any script" {
  for name in [
    "Zoe de Wit",
    "Zoë deWit",
    "Zoë de Wit 2",
    "李安",
    "山田\u{3000}太郎",
    "علی\u{200c}رضا",
    "👩\u{200d}🔬",
  ] {
    expect may_be_called(name, taken: "Zoë de Wit")
  }
}
