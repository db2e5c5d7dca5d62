// Whole kinds of disguise. What they look like is worked out here, and not by naming.stet.
import ./account { may_be_called }

// All that Unicode calls a space, a control, a format or ignorable. Then those that it takes for
// signs, though they have no ink: Chromium draws the first two so, and some fonts the rest.
fn blanks() -> List<Char> {
  var found: List<Char> = [
    '\u{2800}', '\u{fffc}', '\u{303f}', '\u{13441}', '\u{13442}', '\u{16fe4}', '\u{1d159}',
  ]
  for property in ["White_Space", "Cc", "Cf", "Default_Ignorable_Code_Point"] {
    ranges = unicode.property_ranges(property) else panic("Unicode has that property")
    for range in ranges.chunks(2) {
      for code in range[0]..=range[1] { found.push(Char(code)) }
    }
  }

  found.filter(c => c != ' ' and unicode.category(c) != :unassigned)
}

// A font may draw a blank as nothing or as a space, so it goes anywhere, and in place of a space.
fn with_blank(name: Str, blank: Char) -> List<Text> {
  letters = unicode.nfd(name)
  var disguises: List<Text> = ["{letters}{blank}", "{letters}{blank} {blank}"]
  for (at, c) in unicode.char_indices(letters) {
    disguises.push("{letters[..at]}{blank}{letters[at..]}")
    if c == ' ' { disguises.push("{letters[..at]}{blank}{letters[at + 1..]}") }
  }

  disguises
}

test "no blank makes a second name that reads like a member's, whichever of them came first" {
  name = each("Zoë de Wit", "\u{5d1}\u{5df} \u{5d3}\u{5d5}\u{5d3}", "李明")
  for blank in blanks() {
    for disguise in with_blank(name, blank) {
      expect not may_be_called(disguise, taken: name) and not may_be_called(name, taken: disguise)
    }
  }
}

test "no blank makes a reserved name free, or is a name by itself" {
  name = each("You", "Gauss", "A former member", "")
  for blank in blanks() {
    for disguise in with_blank(name, blank) { expect not may_be_called(disguise, taken: "Ann") }
  }
}

test "no run of blanks pushes the part of a name that differs out of sight" {
  for blank in blanks() {
    has_no_width = unicode.category(blank) is :format | :nonspacing_mark
    padding = "{blank}".repeat(22)
    expect has_no_width or not may_be_called("Ann Lee{padding}.", taken: "Ann Lee")
  }
}
