// Names as people read them. Hosts seat members by name, so it's this that has to tell them apart.
import unicode
import ../share/computers { Computer }

pub const former_member = "A former member"

// Unicode takes these for signs, but they may be drawn with no ink.
const blank_signs = [
  '\u{2800}', '\u{303f}', '\u{fffc}', '\u{13441}', '\u{13442}', '\u{16fe4}', '\u{1d159}',
]

// Whether it may be drawn as nothing, or as a gap of any width. So every space but ' ' is hidden.
fn is_hidden(c: Char) -> Bool {
  not unicode.is_printable(c) or unicode.is_default_ignorable(c) or blank_signs.has(c)
}

pub fn has_hidden_characters(name: Str) -> Bool { name.chars.any(is_hidden) }

// What's left of a name without its case, its invisible characters and its extra spaces. Letters
// of different alphabets still differ, even if they look alike.
pub fn as_read(name: Str) -> Text {
  var visible = ""
  for c in name.chars {
    if c.is_space() or not is_hidden(c) { visible.push_char(c) }
  }

  unicode.name_key(unicode.words(unicode.nfkc(visible)).join(" "))
}

// Any two names that read alike have the same letters.
pub fn letters(name: Str) -> Text { unicode.nfd(as_read(name).replace(" ", "")) }

// Where it's unsure how either name is drawn, this ignores what could differ.
pub fn read_alike(one: Str, other: Str) -> Bool {
  if has_hidden_characters(one) or has_hidden_characters(other) {
    return letters(one) == letters(other)
  }

  as_read(one) == as_read(other)
}

// Whether it has something to see, and no code that would have its letters drawn in another order.
// It may have an unusual space for each gap between its words, as Japanese names do. More could
// push its end out of sight.
pub fn is_legible(name: Str) -> Bool {
  var blanks = 0
  for c in name.chars {
    if c is '\u{202a}'..='\u{202e}' | '\u{2066}'..='\u{2069}' { return false }
    if is_hidden(c) and unicode.category(c) is not :format | :nonspacing_mark { blanks += 1 }
  }

  blanks < unicode.words(as_read(name)).size
}

// The page puts these where a member's name would go, as in "You won".
pub fn is_reserved(name: Str) -> Bool {
  read_alike(name, "You")
    or read_alike(name, former_member)
    or Computer.all.any(computer => read_alike(name, computer.label))
}
