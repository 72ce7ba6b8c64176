// What a student, a story and a fact are each known by. Case never matters.
import unicode
import ./unseen

// A name is taken as it was typed, with any invisible characters.
pub fn student_key(name: Str) -> Text {
  claim result == unicode.name_key(name)

  unicode.name_key(name)
}

// A title that was saved with an invisible character is still the one in the story file.
pub fn title_key(title: Str) -> Text { unicode.name_key(unseen.as_seen(title)) }

// A fact's label is known as a title is.
pub fn label_key(label: Str) -> Text { title_key(label) }
