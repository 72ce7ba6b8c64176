// The state of the interface, and what a student can do to it. This module knows nothing about how
// the screen is drawn.
import unicode
import extra/tui { Event }
import ./desk { Desk }
import ./remarks
import ./results { Attempt, Results }
import ./story { Story }

pub type Screen =
  | signing_in
  | choosing
  | writing
  | hints(selected_swap: Size)
  | widths
  | filed(Attempt)
  | not_filed(reason: Text)

pub type Standing = untried | sent_back | passed

// The state is copied for every key, so its large parts are shared.
pub type App {
  pub readonly stories: Frozen<List<Story>>,
  // What the results file held at the start.
  earlier: Frozen<List<Attempt>>,
  pub typed_name: Text = "",
  pub readonly student: Text = "",
  pub readonly selected: Size = 0,
  pub readonly screen: Screen = :signing_in,
  // These are by the story's position.
  work: Map<Size, Work> = Map(),
} where selected < stories.size

type Work { desk: Desk, standing: Standing = :untried, hints_since_filing: u32 = 0 }

pub fn App.new(take stories: List<Story>, take earlier: List<Attempt>) -> App {
  require not stories.is_empty()

  App { stories: Frozen.of(stories), earlier: Frozen.of(earlier) }
}

// A blank name is ignored.
pub fn App.sign_in(edit self) {
  @student = unicode.words(@typed_name).join(" ")
  if @student.is_empty() { return }
  @restore_work()
  @screen = :choosing
}

// Earlier headlines are judged again, since the teacher may have changed a story.
fn App.restore_work(edit self) {
  student = unicode.name_key(@student)
  var positions = Map<Text, Size>()
  for index, item in @stories { positions[unicode.name_key(item.title)] = index }
  for attempt in @earlier {
    if unicode.name_key(attempt.student) != student { continue }
    index = positions.get(unicode.name_key(attempt.story)) else continue
    item = @stories[index]
    passed = item.passes(attempt.headline)
    if @standing(index) is :passed and not passed { continue }
    var draft = Desk.new()
    _ = draft.handle(item, :paste(attempt.headline))
    @work[index] = Work { desk: draft, standing: if passed { :passed } else { :sent_back } }
  }
}

pub fn App.story(self) -> read Story { @stories[@selected] }

fn App.open_work(self) -> edit Work { @work.get(@selected) else panic("this story was opened") }

pub fn App.desk(self) -> read Desk { @open_work().desk }

pub fn App.standing(self, index: Size) -> Standing { @work.get(index)?.standing else :untried }

pub fn App.passed_count(self) -> Int { @work.count((_, work) => work.standing is :passed) }

pub fn App.select(edit self, index: Size) {
  require index < @stories.size

  @selected = index
}

pub fn App.open_story(edit self) {
  _ = @work.get_or_insert(@selected, Work { desk: Desk.new() })
  @screen = :writing
}

pub fn App.close_story(edit self) { @screen = :choosing }

// Goes back to the list, at the next story that hasn't been passed, if there is one.
pub fn App.move_on(edit self) {
  @close_story()
  for step in 1..@stories.size {
    index = (@selected + step) % @stories.size
    if @standing(index) is not :passed { return @select(index) }
  }
}

// Returns false if the event isn't one that edits a headline.
pub fn App.edit_headline(edit self, event: Event) -> Bool {
  item = @story()
  @open_work().desk.handle(item, event)
}

pub fn App.show_widths(edit self) { @screen = :widths }

// Asking about a headline that already passes gets no help, so it isn't counted.
pub fn App.show_hints(edit self) {
  if not @story().passes(@desk().headline()) { @open_work().hints_since_filing += 1 }
  @screen = :hints(0)
}

pub fn App.select_swap(edit self, index: Size) { @screen = :hints(index) }

pub fn App.close_dialog(edit self) { @screen = :writing }

pub fn App.make_swap(edit self, index: Size) {
  item = @story()
  @open_work().desk.make_swap(item, index)
  @close_dialog()
}

// Hands the headline in. A blank one is ignored.
pub fn App.file(edit self, now: Moment) {
  // What's recorded is the headline on the desk, with the verdict of the rules.
  claim before Results.record(attempt) {
    attempt.headline == (old self).desk().headline()
      and attempt.passed == (old self).story().passes(attempt.headline)
  }

  // A verdict is shown only once it has been recorded.
  claim if (old @screen) is :writing and @screen is :filed(shown) {
    Results.record(shown) returned :saved
  }

  item = @story()
  headline = @desk().headline()
  if headline.is_blank() { return }
  attempt = Attempt {
    student: @student,
    story: item.title,
    headline,
    passed: item.passes(headline),
    remarks: remarks.faults(item, headline) + remarks.advice(item, headline),
    hints: @open_work().hints_since_filing,
    at: now,
  }

  match Results.record(attempt) {
    :saved => @note_filed(attempt)
    :failed(reason) => @screen = :not_filed(reason)
    :timed_out | :canceled | :malformed | :cut_short(_) => {
      @screen = :not_filed("the results file didn't answer")
    }
  }
}

// A pass stands, whatever is filed after it.
fn App.note_filed(edit self, attempt: Attempt) {
  edit work = @open_work()
  work.hints_since_filing = 0
  if work.standing is not :passed {
    work.standing = if attempt.passed { :passed } else { :sent_back }
  }

  @screen = :filed(attempt)
}
