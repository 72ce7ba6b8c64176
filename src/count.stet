// The copy desk count: how much room a letter takes in a line of type.
//
// Every width is a whole number of half units, so a count is exact.
import unicode

pub type CharHalves = Int where 0 <= it <= 4

table table_halves(char: Char) -> CharHalves {
  'f' or 'i' or 'j' or 'l' or 't' or 'I' or '1' => 1
  ' ' or '.' or ',' or ';' or ':' or '!' or '\'' or '(' or ')' => 1
  '-'                             => 1
  'm' or 'w' or '%' or '&' or '@' => 3
  'M' or 'W'                      => 4
  'A'..='Z'                       => 3
  '!'..='~'                       => 2
  else                            => 4
}

// Returns the character in the table that one from outside ASCII is counted as, or none if it's an
// accent that sits on the letter before it.
fn stand_in(char: Char) -> Char? {
  match char {
    _ if is_space(char) => ' '
    '\u{2010}' | '\u{2011}' => '-'
    '‘' | '’' => '\''
    '“' | '”' => '"'
    '£' | '€' | '¥' | '¢' => '$'
    '–' => 'n'
    _ if unicode.category(char) is :nonspacing_mark => none
    _ if unaccented(char) is some(letter) => letter
    _ if unicode.is_lower(char) => 'n'
    _ if unicode.is_upper(char) => 'N'
    else => 'M'
  }
}

// The keyboard's space, or a no-break one, ordinary or narrow.
pub fn is_space(char: Char) -> Bool { char is ' ' | '\u{a0}' | '\u{202f}' }

fn unaccented(char: Char) -> Char? {
  base = try unicode.nfd("{char}").char_list().first()
  if base is 'a'..='z' | 'A'..='Z' { base } else { none }
}

pub fn char_halves(char: Char) -> CharHalves {
  claim result == published_halves(char)

  // A space or a hyphen from a word processor looks like the keyboard's, and takes no more room.
  claim if char is '\u{a0}' | '\u{202f}' | '\u{2010}' | '\u{2011}' { result == 1 }

  // Nothing but an accent can be slipped into a line for free.
  claim if result == 0 { unicode.category(char) is :nonspacing_mark }

  if Int(char) < 128 { return table_halves(char) }
  table_halves(stand_in(char) else return 0)
}

pub fn halves(line: Str) -> Int {
  claim result == exact_halves(line) and result >= 0

  line.char_list().sum(char => char_halves(char))
}

// Writes a count as a copy editor would, such as "12½".
pub fn written(count_halves: Int) -> Text {
  proved require count_halves >= 0

  // Half a unit is never rounded away.
  claim result.ends_with("½") == (count_halves % 2 == 1)
  claim if count_halves != 1 { result.trim_suffix("½").to_int() == count_halves / 2 }
  claim if count_halves == 1 { result == "½" }

  units = count_halves / 2
  if count_halves % 2 == 0 { "{units}" } else if units == 0 { "½" } else { "{units}½" }
}

// The table as README.md words it. Claims use this, so keep it apart from `table_halves`.
spec fn published_halves(typed: Char) -> Int {
  counted_as: Char? = if Int(typed) < 128 { typed } else { stand_in(typed) }
  char = counted_as else return 0
  match char {
    'a'..='z' => if char is 'f' | 'l' | 'i' | 't' | 'j' {
      1
    } else if char is 'm' | 'w' {
      3
    } else {
      2
    }
    'A'..='Z' => if char == 'I' { 1 } else if char is 'M' | 'W' { 4 } else { 3 }
    '0'..='9' => if char == '1' { 1 } else { 2 }
    ' ' | '.' | ',' | ';' | ':' | '!' | '\'' | '(' | ')' | '-' => 1
    '%' | '&' | '@' => 3
    else => if 32 < Int(char) < 127 { 2 } else { 4 }
  }
}

pub spec fn exact_halves(line: Str) -> Int { line.char_list().sum(char => published_halves(char)) }

pub proof fn counts_add_up(first: Str, second: Str, whole: Str) {
  require whole == first + second
  claim exact_halves(whole) == exact_halves(first) + exact_halves(second)

  // Joining two texts joins their characters, and makes no new one at the seam.
  utf8_chars_join(first, second)
}
