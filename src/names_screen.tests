// Names that pass for someone else's, from joining to a host's search.
import test_tabs { css, open_tab }
import server/scenarios { checkpoint }
import ../share/computers { Computer }
import ./account { UserName, joined, joined_as, mailed_code, signed_in }
import ./helpers { new_table, open_table, shown, started_game }
import ./hosting
import ./lobby
import ./main { play }
import ./people
import ./playing

with scenarios, test_tabs

const offered = "[role=option]"

// Neither by joining nor by invitation, and the reason is shown at the name's field.
fn expect_all_refused(names: [Str]) {
  admin = signed_in("admin")
  for i, name in names {
    expect joined_as(name, "stranger{i}") fails e and e.field == "name" and e.kind is :invalid
    typed = UserName.of(name) else panic("that's short enough")
    inviting = Server.people.invite(typed, "guest{i}@example.com", :member)
    expect admin.send(inviting) fails e and e.field == "name" and e.kind is :invalid
  }
}

test "someone whose name is taken is told so, and joins with another" {
  play(() => {
    (_, tab, since) = (joined("ann"), open_tab("/"), checkpoint())
    tab.click("Create an account")
    tab.type("Email", "other@example.com")
    tab.type("Name", " ANN")
    tab.type("Password", "a-password")
    tab.click("Join")
    tab.type("Code", mailed_code("other", since))
    tab.click("Join")
    expect tab.is_visible("Someone already has that name.")
    tab.type("Name", "Ann B")
    tab.click("Join")
    expect signed_in("other").send(Server.account.my_name()) == "Ann B"
  })
}

test "nobody joins as a second Ann Lee, by adding a space" {
  play(() => {
    signed_in("admin").send(Server.people.invite("Ann Lee", "ann@example.com", :member))
    expect joined_as("Ann  Lee", "other") fails e and e.message == "Someone already has that name."
  })
}

test "nobody is called You, since the players that they beat would read 'You won'" {
  play(() => {
    inviting = Server.people.invite("You", "you@example.com", :member)
    expect signed_in("admin").send(inviting) fails e and e.field == "name"
  })
}

test "no member can take a name that the page gives to someone else" {
  play(() => {
    (admin, ann) = (signed_in("admin"), joined("ann"))
    admin.send(Server.people.invite("typo", "typo@example.com", :member))
    table = open_table(ann, [])
    ann.send(Server.hosting.leave(table))
    :member(typo_id) =
      ann.send(Server.lobby.find_members(table, "typo"))[0].player else panic("that's a member")
    ann.send(Server.hosting.seat(table, :member(typo_id)))
    admin.send(Server.people.withdraw(typo_id))
    for computer in Computer.all { ann.send(Server.hosting.seat(table, :computer(computer))) }
    var names = ann.open_tab("/games/{table}").texts(css(".seat strong"))

    bo = joined("bo")
    won = started_game(ann, [copy bo])
    bo.send(Server.playing.resign(won))
    names.push(ann.open_tab("/games/{won}").texts(css(".headline"))[0].cut_text(" won").0)

    expect names.size == 5
    for name in names {
      for typed in [copy name, " {name.upper_ascii()}\u{200b}"] {
        valid_name = UserName.of(typed) else panic("that's short enough")
        inviting = Server.people.invite(valid_name, "new@example.com", :member)
        expect admin.send(inviting) fails e and e.field == "name"
      }
    }
  })
}

test "nobody copies a name with a blank or an unusual space, so Enter seats the real Ann Lee" {
  play(() => {
    (host, ann) = (joined("host"), joined_as("Ann Lee", "ann"))
    expect_all_refused([
      "Ann L\u{200a}ee",
      "An\u{2009}n Lee",
      "A\u{202f}nn Lee",
      "Ann Lee\u{2800}",
      "Ann Lee\u{fffc}",
      "You\u{2800}",
      "Gauss\u{2800}",
      "\u{2800}",
    ])

    id = new_table(host)
    tab = host.open_tab("/games/{id}")
    tab.type("Seat a member", "Ann")
    expect tab.texts(css(offered)) == ["Ann Lee"]
    tab.press("enter")
    expect shown(ann, id).my_seat == 1
  })
}

const sarah = "\u{5e9}\u{5e8}\u{5d4}"

fn join_all(names: [Str], login: Str) {
  for i, name in names { _ = joined_as(name, "{login}{i}") }
}

test "nobody copies a name by writing it in another order" {
  play(() => {
    join_all(["Bo 21", sarah, "{sarah} 21"], "member")
    expect_all_refused([
      "Bo \u{200f}1\u{200f}2",
      "\u{5d4}\u{200e}\u{5e8}\u{200e}\u{5e9}",
      "21 {sarah}",
    ])
  })
}

test "ordinary names in any alphabet can still join, and each is offered first for itself" {
  play(() => {
    join_all(["Ann Lee", "Bo 21", sarah, "{sarah} 21"], "member")
    names: [Str] = [
      "Bo 12",
      "Ann Leeds",
      "Young",
      "Zoë O'Neil-Roy",
      "\u{5d3}\u{5d5}\u{5d3}",
      "李明",
      "\u{639}\u{644}\u{6cc}\u{200c}\u{631}\u{636}\u{627}",
    ]
    join_all(names, "newcomer")

    host = joined("host")
    id = new_table(host)
    tab = host.open_tab("/games/{id}")
    for name in names {
      tab.type("Seat a member", name)
      expect tab.texts(css(offered)).first() == name
    }
  })
}

test "someone whose name is refused is told whether it's taken, too alike, or has hidden characters" {
  play(() => {
    _ = joined_as("Ann Lee", "ann")
    for i, (name, reason) in [
      ("Ann Lee\u{2800}", "Someone already has that name."),
      ("Gauss", "Someone already has that name."),
      ("Ann L\u{200a}ee", "That's too like another member's name."),
      ("Ann Lee\u{200f}", "Type the name again, without hidden characters."),
      ("Flo\u{2800}", "Type the name again, without hidden characters."),
    ] {
      expect joined_as(name, "stranger{i}") fails e and e.field == "name" and e.message == reason
    }
  })
}
