// What a student, a story and a fact are each known by. Case never matters.
import unicode
import ./older_files

// A name is taken as it was typed, with any invisible characters.
pub fn student_key(name: Str) -> Text {
  // The claims on a list and on the report say who is who by this, so it has to stay so.
  claim result == unicode.name_key(name)

  unicode.name_key(name)
}

pub fn title_key(title: Str) -> Text { unicode.name_key(older_files.plain_name(title)) }

// A fact's label is known as a title is.
pub fn label_key(label: Str) -> Text { title_key(label) }
