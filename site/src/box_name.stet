// Fits a store's name into its box on the map. A drawing neither wraps its text nor measures it.
import unicode

const longest_whole_name = 24
const longest_line = 12

// Up to three lines, which joined together give the name, or its two ends if it's too long.
pub fn name_lines(name: Str) -> List<Text> {
  letters = unicode.graphemes(name).list()
  if letters.size <= longest_whole_name { return wrapped(letters) }
  wrapped(letters[..11] + ["…"] + letters[letters.size - 12..])
}

// A word is only broken if it's longer than a line.
fn wrapped(letters: [Str]) -> List<Text> {
  if letters.size <= longest_line { return [letters.join("")] }
  space = letters[1..=longest_line].find_last_where(letter => letter == " ")
  cut = space.map(at => at + 2) else letters.size.ceil_div(2)
  [letters[..cut].join("")] + wrapped(letters[cut..])
}

// The largest size, up to `usual`, at which each of these lines is sure to fit in this width.
pub fn font_size(lines: [Text], width: F64, usual: F64) -> F64 {
  var size = usual
  for line in lines {
    // An accent adds no width, so only the character under it counts.
    bases = unicode.graphemes(unicode.nfd(line)).list().filter_map(letter => letter.chars.first())
    size = min(size, width / bases.sum(base => widest(base)))
  }

  size
}

// How wide a letter can be in a broad, bold font, in ems.
table widest(letter: Char) -> F64 {
  'i' or 'j' or 'l' or 'I' or ' ' or '.' or ',' => 0.4
  'f' or 'r' or 't' or '-'               => 0.5
  'm' or 'w' or 'M' or 'W' or '@' or '%' => 1.1
  'a'..='z' or '0'..='9'                 => 0.72
  '!'..='~'                              => 0.88
  else                                   => 1.35
}

expect name_lines("Orchard") == ["Orchard"]
expect name_lines("Amazon Kindle US") == ["Amazon ", "Kindle US"]
expect name_lines("Barnes & Noble Nook Shop") == ["Barnes & ", "Noble Nook ", "Shop"]
expect name_lines("Buchhandelsgesellschaft") == ["Buchhandelsg", "esellschaft"]
expect name_lines("The Very Long Bookshop of Leeds") == ["The Very ", "Lo…hop of ", "Leeds"]
expect font_size(["Nightstand", ""], 106.0, 14.0) == 14.0

test "a name takes at most three lines, and one that isn't shortened loses nothing" (
  is_space: [Bool; 40],
) {
  for length in 1..=40 {
    name = is_space[..length].map(it => if it { " " } else { "x" }).join("")
    expect name_lines(name).size <= 3
    expect (name_lines(name).join("") == name) == (length <= 24)
  }
}
