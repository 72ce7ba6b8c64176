// A student at the screen, which a Session draws with no terminal.
import extra/term_ui as ui
import extra/tui { Frame }
import ../app { App }
import ../built_in
import ../results { Results }
import ../rulings { Book }
import ../story { Story }
import ../story_file
import ../view
import ./fake_file { FakeFile }

with Results = FakeFile {}

pub type Student { pub app: App, pub session: ui.Session }

// A student who has signed in, after whatever has been filed so far.
pub fn Student.new(take stories: List<Story> = built_in.stories(), name: Str = "Ann") -> Student {
  var student = Student {
    app: App.new(stories, Results.attempts, Book.new(Results.rulings)),
    session: ui.Session.new((80, 24)),
  }

  _ = student.press("{name}\r")
  student
}

pub fn Student.frame(edit self) -> Frame {
  edit app = @app
  @session.render((edit provider) => with ui.View = edit provider { view.show(edit app) })
}

// Returns the text on the screen after these keys.
pub fn Student.press(edit self, keys: Str) -> Text {
  @session.send_keys(keys, uses_alt: false)
  @frame().text()
}

pub fn screen_after(keys: Str) -> Text {
  var student = Student()
  student.press(keys)
}

// Returns a list of one story. `facts` has lines of a story file.
pub fn one_story(
  width: Str,
  lines: Str,
  facts: Str = "fact: Who = cat",
  text: Str = "A cat sat.",
) -> List<Story> {
  story_file.parse("story: Cat\nwidth: {width}\nlines: {lines}\ntext: {text}\n{facts}")
}
