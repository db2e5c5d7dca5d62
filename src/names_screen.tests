// Names that pass for someone else's, from joining to a host's search.
import test_tabs { css }
import server/scenarios
import ./account { UserName, joined, joined_as, signed_in }
import ./helpers { new_table, shown }
import ./main { play }
import ./people

with scenarios, test_tabs

const offered = "[role=option]"

// Neither by joining nor by invitation, and the reason is shown at the name's field.
fn expect_all_refused(names: [Str]) {
  admin = signed_in("admin")
  for i, name in names {
    expect joined_as(name, "stranger{i}") fails e and e.field == "name" and e.kind is :invalid
    typed = UserName.of(name) else panic("that's short enough")
    inviting = Server.people.invite(typed, "guest{i}@example.com", :member)
    expect admin.send(inviting) fails e and e.field == "name" and e.kind is :invalid
  }
}

test "nobody copies a name with a blank or an unusual space, so Enter seats the real Ann Lee" {
  play(() => {
    (host, ann) = (joined("host"), joined_as("Ann Lee", "ann"))
    expect_all_refused([
      "Ann L\u{200a}ee",
      "An\u{2009}n Lee",
      "A\u{202f}nn Lee",
      "Ann Lee\u{2800}",
      "Ann Lee\u{fffc}",
      "You\u{2800}",
      "Gauss\u{2800}",
      "\u{2800}",
    ])

    id = new_table(host)
    tab = host.open_tab("/games/{id}")
    tab.type("Seat a member", "Ann")
    expect tab.texts(css(offered)) == ["Ann Lee"]
    tab.press("enter")
    expect shown(ann, id).my_seat == 1
  })
}

const sarah = "\u{5e9}\u{5e8}\u{5d4}"

fn join_all(names: [Str], login: Str) {
  for i, name in names { _ = joined_as(name, "{login}{i}") }
}

test "nobody copies a name by writing it in another order" {
  play(() => {
    join_all(["Bo 21", sarah, "{sarah} 21"], "member")
    expect_all_refused([
      "Bo \u{200f}1\u{200f}2",
      "\u{5d4}\u{200e}\u{5e8}\u{200e}\u{5e9}",
      "21 {sarah}",
    ])
  })
}

test "ordinary names in any alphabet can still join, and each is offered first for itself" {
  play(() => {
    join_all(["Ann Lee", "Bo 21", sarah, "{sarah} 21"], "member")
    names: [Str] = [
      "Bo 12",
      "Ann Leeds",
      "Young",
      "Zoë O'Neil-Roy",
      "\u{5d3}\u{5d5}\u{5d3}",
      "李明",
      "\u{639}\u{644}\u{6cc}\u{200c}\u{631}\u{636}\u{627}",
    ]
    join_all(names, "newcomer")

    host = joined("host")
    id = new_table(host)
    tab = host.open_tab("/games/{id}")
    for name in names {
      tab.type("Seat a member", name)
      expect tab.texts(css(offered)).first() == name
    }
  })
}

test "someone whose name is refused is told whether it's taken, too alike, or has hidden characters" {
  play(() => {
    _ = joined_as("Ann Lee", "ann")
    for i, (name, reason) in [
      ("Ann Lee\u{2800}", "Someone already has that name."),
      ("Gauss", "Someone already has that name."),
      ("Ann L\u{200a}ee", "That's too like another member's name."),
      ("Ann Lee\u{200f}", "Type the name again, without hidden characters."),
      ("Flo\u{2800}", "Type the name again, without hidden characters."),
    ] {
      expect joined_as(name, "stranger{i}") fails e and e.field == "name" and e.message == reason
    }
  })
}
