// Names as people read them. Hosts seat members by name, so it's this that has to tell them apart.
import unicode
import ../share/computers { Computer }

pub const former_member = "A former member"

// What's left of a name without its case, its invisible characters and its extra spaces. Letters
// of different alphabets still differ, even if they look alike.
pub fn as_read(name: Str) -> Text {
  var visible = ""
  for c in name.chars {
    if c.is_space() or (unicode.is_printable(c) and not unicode.is_default_ignorable(c)) {
      visible.push_char(c)
    }
  }

  unicode.name_key(unicode.words(unicode.nfkc(visible)).join(" "))
}

// Whether it has something to see, and no code that would have its letters drawn in another order.
pub fn is_legible(name: Str) -> Bool {
  for c in name.chars {
    if c is '\u{202a}'..='\u{202e}' | '\u{2066}'..='\u{2069}' { return false }
  }

  not as_read(name).is_empty()
}

// The page puts these where a member's name would go, as in "You won".
pub fn is_reserved(name: Str) -> Bool {
  wanted = as_read(name)
  wanted == as_read("You")
    or wanted == as_read(former_member)
    or Computer.all.any(computer => wanted == as_read(computer.label))
}
