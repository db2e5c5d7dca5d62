// Which names are refused. What a disguise looks like is worked out here, and not by naming.stet.
import ./account { name_of, set_name }
import ./state { State }

// Whether someone new may have this name, when another member has `taken`. That may be from an
// earlier release, so it needn't be one that's allowed today.
fn may_be_called(name: Str, taken: Str) -> Bool {
  var db = State {}
  db.names.put("first", UserName.of(taken) else panic("that's short enough"))
  set_name(edit db, "second", UserName.of(name) else return false) catch _ { return false }
  true
}

test "someone who is invited again keeps their name, though an earlier release saved a copy of it" {
  var db = State {}
  db.names.put("ann", "Ann Lee")
  db.names.put("stranger", "Ann L\u{200a}ee")
  set_name(edit db, "ann", "Ann Lee")
  expect name_of(db, "ann") == "Ann Lee"
}

test "someone whose name could only be mistaken for another's isn't told that it's the same" {
  var db = State {}
  set_name(edit db, "first", "\u{5e9}\u{5e8}\u{5d4} 21")
  expect set_name(edit db, "second", "21 \u{5e9}\u{5e8}\u{5d4}") fails e
    and "{e}".contains("That's too like another member's name.")
}

const spaces: [Str] = [" ", "  ", "\t", "\n", "\u{a0}", "\u{2009}", "\u{3000}"]

const unseen: [Str] = [
  "\u{1}",
  "\u{ad}",
  "\u{200b}",
  "\u{200d}",
  "\u{200e}",
  "\u{3164}",
  "\u{fe0f}",
]

// Ways to type a name differently, so that it still reads the same.
type Disguise = capitals | loose_accents | other_space(u8) | hidden_mark(which: u8, at: u8) | padded

fn disguised(name: Str, disguise: Disguise) -> Text {
  match disguise {
    :capitals => unicode.upper(name)
    :loose_accents => unicode.nfd(name)
    :other_space(which) => {
      (start, rest) = name.cut(' ')
      "{start}{spaces[Int(which) % spaces.size]}{rest else ""}"
    }
    :hidden_mark(which, at) => {
      start = name.first_bytes(Int(at) % (name.size + 1))
      "{start}{unseen[Int(which) % unseen.size]}{name[start.size..]}"
    }
    :padded => " {name} "
  }
}

test "no disguise of a member's name is accepted" (disguises: List<Disguise>) {
  var name = "Zoë de Wit"
  for disguise in disguises {
    name = disguised(name, disguise)
    expect not may_be_called(name, taken: "Zoë de Wit")
  }
}

test "a name is refused if it can't be seen, or would be drawn in another order" {
  for mark in unseen { expect not may_be_called("{mark} {mark}", taken: "Ann Lee") }
  for name in ["\u{202e}eeL nnA", "\u{202b}Lee\u{200f} Ann", "\u{2067}Lee\u{200f} Ann\u{2069}"] {
    expect not may_be_called(name, taken: "Ann Lee")
  }
}

test "a name that reads differently is accepted, in any script" {
  for name in [
    "Zoe de Wit",
    "Zoë deWit",
    "Zoë de Wit 2",
    "李安",
    "山田\u{3000}太郎",
    "علی\u{200c}رضا",
    "👩\u{200d}🔬",
  ] {
    expect may_be_called(name, taken: "Zoë de Wit")
  }
}

// All that Unicode calls a space, a control, a format or ignorable. Then those that it takes for
// signs, though they have no ink: Chromium draws the first two so, and some fonts the rest.
fn blanks() -> List<Char> {
  var found: List<Char> = [
    '\u{2800}', '\u{fffc}', '\u{303f}', '\u{13441}', '\u{13442}', '\u{16fe4}', '\u{1d159}',
  ]
  for property in ["White_Space", "Cc", "Cf", "Default_Ignorable_Code_Point"] {
    ranges = unicode.property_ranges(property) else panic("Unicode has that property")
    for range in ranges.chunks(2) {
      for code in range[0]..=range[1] { found.push(Char(code)) }
    }
  }

  found.filter(c => c != ' ' and unicode.category(c) != :unassigned)
}

// A font may draw a blank as nothing or as a space, so it goes anywhere, and in place of a space.
fn with_blank(name: Str, blank: Char) -> List<Text> {
  letters = unicode.nfd(name)
  var disguises: List<Text> = ["{letters}{blank}", "{letters}{blank} {blank}"]
  for (at, c) in unicode.char_indices(letters) {
    disguises.push("{letters[..at]}{blank}{letters[at..]}")
    if c == ' ' { disguises.push("{letters[..at]}{blank}{letters[at + 1..]}") }
  }

  disguises
}

test "no blank makes a second name that reads like a member's, whichever of them came first" {
  name = each("Zoë de Wit", "\u{5d1}\u{5df} \u{5d3}\u{5d5}\u{5d3}", "李明")
  for blank in blanks() {
    for disguise in with_blank(name, blank) {
      expect not may_be_called(disguise, taken: name) and not may_be_called(name, taken: disguise)
    }
  }
}

test "no blank makes a reserved name free, or is a name by itself" {
  name = each("You", "Gauss", "A former member", "")
  for blank in blanks() {
    for disguise in with_blank(name, blank) { expect not may_be_called(disguise, taken: "Ann") }
  }
}

test "no run of blanks pushes the part of a name that differs out of sight" {
  for blank in blanks() {
    has_no_width = unicode.category(blank) is :format | :nonspacing_mark
    padding = "{blank}".repeat(22)
    expect has_no_width or not may_be_called("Ann Lee{padding}.", taken: "Ann Lee")
  }
}

// A model of Unicode's bidirectional algorithm on a left-to-right page, for just these characters.
type Direction = left | right | digit | arabic_digit | neutral

table direction(c: Char) -> Direction {
  'a' or '\u{200e}' or '\u{1160}'      => :left
  '\u{5d0}' or '\u{5d1}' or '\u{200f}' => :right
  '1' or '2'                           => :digit
  '\u{661}' or '\u{662}'               => :arabic_digit
  else                                 => :neutral
}

// 0 runs to the right, 1 to the left, and 2 is a number within that.
fn levels(name: [Char]) -> List<Int> {
  var known = List<Int?>(), is_after_right = false
  for c in name {
    if direction(c) is :left | :right { is_after_right = direction(c) is :right }
    known.push(match direction(c) {
      :left => 0
      :right => 1
      :digit => if is_after_right { 2 } else { 0 }
      :arabic_digit => 2
      :neutral => none
    })
  }

  List.filled_by(name.size, at => {
    before = known[..at].filter_map(level => level).last() else 0
    after = known[at..].filter_map(level => level).first() else 0
    known[at] else min(1, min(before, after))
  })
}

// What's seen, from left to right.
fn drawn(name: [Char]) -> Text {
  var cells = List<(Int, Char)>()
  for at, level in levels(name) { cells.push((level, name[at])) }
  for least in [2, 1] {
    var start = 0
    for at in 0..=cells.size {
      if at < cells.size and cells[at].0 >= least { continue }
      cells[start..at].reverse()
      start = at + 1
    }
  }

  var seen = ""
  for (level, c) in cells {
    match c {
      '\u{200e}' | '\u{200f}' | '\u{1160}' => {}
      '<' | '>' if level == 1 => seen.add(if c == '<' { ">" } else { "<" })
      else => seen.push_char(c)
    }
  }

  unicode.words(seen).join(" ")
}

expect drawn("a \u{200f}1\u{200f}2".chars.list()) == "a 21"
expect drawn("\u{5d0}\u{5d1} 21".chars.list()) == "21 \u{5d1}\u{5d0}"

fn all_names(alphabet: Str, length: Int) -> List<Text> {
  if length == 0 { return [""] }
  shorter = all_names(alphabet, length - 1)
  [Text("")] + alphabet.chars.list().flat_map(c => shorter.map(rest => "{c}{rest}"))
}

test "no two members have names that are drawn alike, in whatever order they're typed" {
  alphabet = each(
    "a12 \u{200f}",
    "\u{5d0}\u{5d1} \u{200e}\u{1160}",
    "a\u{5d0}\u{5d1}12 !",
    "a\u{661}\u{662} !",
    "1\u{5d0}<>\u{200f}",
  )

  var by_drawing = Map<Text, List<Text>>()
  for name in all_names(alphabet, 4) {
    if not name.is_blank() {
      by_drawing.get_or_insert(drawn(name.chars.list()), []).push(name)
    }
  }

  for _, alike in by_drawing {
    for taken in alike {
      expect alike.filter(name => may_be_called(name, taken)) == []
    }
  }
}

test "the same letters in another order are another name, if it's written in one direction" {
  (one, other) = each(
    ("Leanne", "Ann Lee"),
    ("Leanne", "Ann\u{a0}Lee"),
    ("Bo 12", "Bo 21"),
    ("\u{639}\u{627}\u{645}\u{631}", "\u{639}\u{645}\u{627}\u{631}"),  // Amer and Ammar
    ("\u{5d3}\u{5df} \u{5d8}\u{5b7}\u{5dc}", "\u{5d8}\u{5b7}\u{5dc} \u{5d3}\u{5df}"),  // Dan Tal
    // Alireza, and Reza Ali
    (
      "\u{639}\u{644}\u{6cc}\u{200c}\u{631}\u{636}\u{627}",
      "\u{631}\u{636}\u{627} \u{639}\u{644}\u{6cc}",
    ),
  )
  expect may_be_called(one, taken: other) and may_be_called(other, taken: one)
}
