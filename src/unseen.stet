// Text from a web page, a word processor or an emoji keyboard has characters that nobody can see.
// They're dropped as a story file is read and as a headline reaches the desk, so the rules on
// counts and words needn't allow for them. For those that were saved before that, see
// older_files.stet.
import unicode

// The two joiners don't count, since some languages spell with them.
pub fn is_unseen(char: Char) -> Bool {
  unicode.is_default_ignorable(char) and char is not '\u{200c}' | '\u{200d}'
}

pub fn is_in(text: Str) -> Bool {
  not text.is_ascii() and text.chars.any(char => is_unseen(char))
}

pub fn as_seen(text: Str) -> Text {
  if not is_in(text) { return text }
  var seen = ""
  for char in text.chars {
    if not is_unseen(char) { seen.push_char(char) }
  }

  seen
}
