// What comes with the program.
import ./remarks
import ./story { Story }
import ./story_file
import ./words { Term }

const stories_file: [u8] = embed "stories.txt"
const thesaurus_file: [u8] = embed "thesaurus.txt"

// Synonyms for any story, beside its own.
pub const thesaurus: List<List<Term>> = read_thesaurus()

fn read_thesaurus() -> List<List<Term>> {
  text = thesaurus_file.utf8() else panic("thesaurus.txt is UTF-8")
  story_file.parse_thesaurus(text) catch e {
    panic("thesaurus.txt, line {e.line_number}: {e.message}")
  }
}

pub fn stories() -> List<Story> {
  text = stories_file.utf8() else panic("stories.txt is UTF-8")
  story_file.parse(text) catch e { panic("stories.txt, line {e.line_number}: {e.message}") }
}

test "every story has an answer that passes, so each can be done" {
  expect stories().size == 8
  expect stories().all(item => item.answer is some(answer) and item.passes(answer))
}

test "the copy chief's own answers fill the box and break well" {
  for item in stories() {
    expect item.answer is some(answer) and remarks.advice(item, answer).is_empty()
  }
}
