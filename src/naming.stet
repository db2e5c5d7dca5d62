// The rule about names. Hosts seat members by name, so nobody may take one that could be mistaken
// for another's. `refusal` is the whole rule, and the rest of this file is its parts.
import unicode
import ../share/computers { Computer }
import ./state { Names, UserName }

pub const former_member = "A former member"

pub table Refusal | message: Literal {
  illegible       | "Type the name again, without hidden characters."
  taken           | "Someone already has that name."
  too_alike       | "That's too like another member's name."
}

// Why this member can't take the name, or none if they can.
pub fn refusal(names: Names, user_id: Str, name: Str) -> Refusal? {
  if not is_legible(name) { return :illegible }
  if is_reserved(name) { return :taken }
  alike = namesakes(names, name)
  if alike.all(((id, _)) => id == user_id) { return none }

  typed = as_read(name)
  if alike.any(((_, other)) => as_read(other) == typed) { :taken } else { :too_alike }
}

// Whether it has something to see, and no code that would have its letters drawn in another order.
// It may have an unusual space for each gap between its words, as Japanese names do. More could
// push its end out of sight.
pub fn is_legible(name: Str) -> Bool {
  var unusual_spaces = 0
  for c in name.chars {
    if is_direction_code(c) { return false }
    if is_unusual_space(c) { unusual_spaces += 1 }
  }

  unusual_spaces < unicode.words(as_read(name)).size
}

// The page puts these where a member's name would go, as in "You won".
fn is_reserved(name: Str) -> Bool {
  read_alike(name, "You")
    or read_alike(name, former_member)
    or Computer.all.any(computer => read_alike(name, computer.label))
}

// The ids and names of the members who could be mistaken for someone of this name.
pub fn namesakes(names: Names, name: Str) -> List<(Text, UserName)> {
  same_letters = names.all_with_key(it => it.letters, letters(name)).to_list()
  same_letters.filter(((_, other)) => read_alike(name, other))
}

// There are three keys to compare names by. Each is made from the one before, and leaves out more:
// `as_read`, then `unspaced`, then `letters`. So names that read alike always have the same
// `letters`. This picks the key that leaves out just what can't be told from the screen.
fn read_alike(one: Str, other: Str) -> Bool {
  if not has_one_direction(one) or not has_one_direction(other) {
    letters(one) == letters(other)  // Their parts may be drawn in another order.
  } else if has_hidden_characters(one) or has_hidden_characters(other) {
    unspaced(one) == unspaced(other)  // A hidden character may or may not be drawn as a space.
  } else {
    as_read(one) == as_read(other)
  }
}

// What's left of a name without its case, its invisible characters and its extra spaces. Letters
// of different alphabets still differ, even if they look alike.
pub fn as_read(name: Str) -> Text {
  var visible = ""
  for c in name.chars {
    if c.is_space() or not is_hidden(c) { visible.push_char(c) }
  }

  unicode.name_key(unicode.words(unicode.nfkc(visible)).join(" "))
}

// `as_read`, without its spaces.
fn unspaced(name: Str) -> Text { unicode.nfd(as_read(name).replace(" ", "")) }

// The letters and digits of `unspaced`, sorted. Signs are left out, since some are mirrored in
// right-to-left text.
pub fn letters(name: Str) -> Text {
  var sorted = ""
  for c in unspaced(name).chars.list().sorted() {
    if unicode.is_letter(c) or unicode.is_digit(c) { sorted.push_char(c) }
  }

  sorted
}

// Unicode takes these for signs, but they may be drawn with no ink.
const blank_signs = [
  '\u{2800}', '\u{303f}', '\u{fffc}', '\u{13441}', '\u{13442}', '\u{16fe4}', '\u{1d159}',
]

// Whether it may be drawn as nothing, or as a gap of any width. So every space but ' ' is hidden.
fn is_hidden(c: Char) -> Bool {
  if c is ' '..='~' { return false }  // A search asks this of every name.
  not unicode.is_printable(c) or unicode.is_default_ignorable(c) or blank_signs.has(c)
}

pub fn has_hidden_characters(name: Str) -> Bool { name.chars.any(is_hidden) }

// A hidden character that may take up room, as a hair space or one of `blank_signs` does. Format
// characters and marks have no width.
fn is_unusual_space(c: Char) -> Bool {
  is_hidden(c) and unicode.category(c) is not :format | :nonspacing_mark
}

// These set the direction of the text around them.
table is_direction_code(c: Char) -> Bool {
  '\u{61c}' or '\u{200e}' or '\u{200f}' => true
  '\u{202a}'..='\u{202e}' or '\u{2066}'..='\u{2069}' => true
  else                                  => false
}

// The blocks that Unicode keeps for right-to-left scripts, along with their digits and signs.
table is_right_to_left(c: Char) -> Bool {
  '\u{590}'..='\u{8ff}' or '\u{fb1d}'..='\u{fdff}' or '\u{fe70}'..='\u{fefc}' => true
  '\u{10800}'..='\u{10fff}' or '\u{1e800}'..='\u{1efff}' => true
  else => false
}

// Whether it's sure to be drawn straight through, from one side to the other. Beside right-to-left
// letters, a number or a sign can be drawn in the same place from either end of a name.
fn has_one_direction(name: Str) -> Bool {
  if not name.chars.any(c => is_right_to_left(c) or is_direction_code(c)) { return true }
  name.chars.all(c => {
    is_in_word = unicode.is_letter(c) or unicode.mark_category(c) is not none
    is_space_or_joiner = c is ' ' | '\u{200c}' | '\u{200d}'
    (is_right_to_left(c) and is_in_word) or is_space_or_joiner
  })
}
