// The state of the interface, and what a student can do to it. This module knows nothing about how
// the screen is drawn.
import unicode
import extra/tui { Event }
import ./desk { Desk }
import ./names
import ./older_files
import ./remarks
import ./results { Attempt, Results }
import ./rulings { Book, Ruling }
import ./story { Story }
import ./unseen
import ./verdicts { Verdict }

pub type Screen =
  | signing_in
  | choosing
  | writing
  | hints(selected_swap: Size)
  | widths
  | filed(Attempt)
  | not_filed(reason: Text)

// How far a student has got with one story.
pub type Progress = untried | tried(Verdict)

// A pass stands, whatever is filed after it.
fn Progress.after_try(self, verdict: Verdict) -> Progress {
  if self is :tried(:passed) { self } else { :tried(verdict) }
}

// The state is copied for every key, so its large parts are shared.
pub type App {
  // The stories with their rulings, and as they were listed.
  pub readonly stories: Frozen<List<Story>>,
  listed: Frozen<List<Story>>,
  // What the results file held at the start.
  earlier: Frozen<List<Attempt>>,
  book: Frozen<Book>,
  pub typed_name: Text = "",
  pub readonly student: Text = "",
  pub readonly selected: Size = 0,
  pub readonly screen: Screen = :signing_in,
  // These are by the story's position.
  work: Map<Size, Work> = Map(),
} where selected < stories.size and listed.size == stories.size
  // Nothing that a student does takes a pass away.
  claim every method except [open_work] {
    every index: Size {
      if has_passed(old @work, index) { has_passed(@work, index) }
    }
  }

  // Only filing puts a verdict on the screen.
  claim every method except [file, note_filed, open_work] {
    if @screen is :filed(_) { @screen == old @screen }
  }

type Work { desk: Desk, progress: Progress = :untried, hints_since_filing: u32 = 0 }

pub fn App.new(take listed: List<Story>, take earlier: List<Attempt>, take book: Book) -> App {
  require not listed.is_empty()
  claim result.work.is_empty()
  claim every index, item in result.listed {
    result.stories[index] == rulings.applied(item, result.book.on(item.title))
  }

  stories = listed.map(item => rulings.applied(item, book.on(item.title)))
  App {
    stories: Frozen.of(stories),
    listed: Frozen.of(listed),
    earlier: Frozen.of(earlier),
    book: Frozen.of(book),
  }
}

// A blank name is ignored.
pub fn App.sign_in(edit self) {
  claim if not @student.is_empty() {
    every index in 0..@stories.size {
      has_passed(@work, index) == (has_passed(old @work, index) or @passed_earlier(index))
    }
  }

  // A student is never shown a pass that their teacher doesn't have.
  claim every index in 0..@stories.size {
    if has_passed(@work, index) and not has_passed(old @work, index) {
      any attempt in @earlier {
        @is_own_try(attempt, index) and verdicts.passes(attempt, @book.on(@stories[index].title))
      }
    }
  }

  @student = unicode.words(@typed_name).join(" ")
  if @student.is_empty() { return }
  @restore_work()
  @screen = :choosing
}

spec fn has_passed(work: Map<Size, Work>, index: Size) -> Bool {
  work.get(index) is some(done) and done.progress is :tried(:passed)
}

spec fn App.is_own_try(self, attempt: Attempt, index: Size) -> Bool {
  index < @stories.size
    and names.student_key(attempt.student) == names.student_key(@student)
    and names.title_key(attempt.story) == names.title_key(@stories[index].title)
}

// An earlier pass is judged again, since the teacher may have changed the story.
spec fn App.passed_earlier(self, index: Size) -> Bool {
  any attempt in @earlier {
    @is_own_try(attempt, index)
      and still_passes(attempt, @stories[index], @book.on(@stories[index].title))
  }
}

spec fn still_passes(attempt: Attempt, item: Story, ruled: [Ruling]) -> Bool {
  verdicts.passes(attempt, ruled)
    and (item.is_met_by(attempt.headline) or item.is_met_by(unseen.as_seen(attempt.headline)))
}

fn App.restore_work(edit self) {
  claim identical(self, App { ..old self, work: @work })
  claim every index: Size {
    has_passed(@work, index) == (has_passed(old @work, index) or @passed_earlier(index))
  }

  by_story = tries_by_story(@earlier, @student)
  for index, item in @stories {
    invariant every other: Size {
      has_passed(@work, other)
        == (has_passed(old @work, other) or (other < index and @passed_earlier(other)))
    }

    tries = by_story.get(names.title_key(item.title)) else continue
    in_order = results.filings(tries)
    prove every attempt in @earlier {
      if @is_own_try(attempt, index) { in_order.has(attempt) }
    }

    prove every attempt in in_order { @earlier.has(attempt) and @is_own_try(attempt, index) }
    (best, verdict) = best_of(item, in_order, @book.on(item.title)) else continue
    prove (verdict is :passed) == @passed_earlier(index)
    @work[index] = Work {
      desk: Desk.holding(item, best),
      progress: @progress(index).after_try(verdict),
    }
  }
}

// Returns one student's tries in the order that they were filed, by the key of the title.
fn tries_by_story(attempts: [Attempt], student: Str) -> Map<Text, List<Attempt>> {
  claim every attempt in attempts {
    if names.student_key(attempt.student) == names.student_key(student) {
      result.get(names.title_key(attempt.story)) is some(tries) and tries.has(attempt)
    }
  }

  claim every title, tries in result {
    every attempt in tries {
      attempts.has(attempt)
        and names.student_key(attempt.student) == names.student_key(student)
        and names.title_key(attempt.story) == title
    }
  }

  wanted = names.student_key(student)
  var by_story = Map<Text, List<Attempt>>()
  for attempt in attempts {
    if names.student_key(attempt.student) != wanted { continue }
    by_story.get_or_insert(names.title_key(attempt.story), []).push(attempt)
  }

  by_story
}

// Returns the headline of the last pass that still passes, or else of the last try, and its result.
fn best_of(item: Story, tries: [Attempt], ruled: [Ruling]) -> (Text, Verdict)? {
  claim (result is none) == tries.is_empty()
  claim if result is some((best, verdict)) {
    any attempt in tries {
      attempt.headline == best and (verdict is :passed) == still_passes(attempt, item, ruled)
    } and (verdict is :passed) == any attempt in tries { still_passes(attempt, item, ruled) }
  }

  claim if result is some((best, verdict)) and verdict is not :passed {
    best == tries[tries.size - 1].headline
      and (verdict is :spiked) == (verdicts.judge(tries[tries.size - 1], ruled) is :spiked)
  }

  for attempt in reverse tries {
    if verdicts.judge(attempt, ruled) is :passed
        and older_files.passes_today(item, attempt.headline) {
      return (attempt.headline, :passed)
    }
  }

  last = try tries.last()
  (last.headline, if verdicts.judge(last, ruled) is :spiked { :spiked } else { :sent_back })
}

pub fn App.story(self) -> read Story { @stories[@selected] }

fn App.open_work(self) -> edit Work { @work.get(@selected) else panic("this story was opened") }

pub fn App.desk(self) -> read Desk { @open_work().desk }

pub fn App.progress(self, index: Size) -> Progress {
  claim (result is :tried(:passed)) == has_passed(@work, index)

  @work.get(index)?.progress else :untried
}

pub fn App.passed_count(self) -> Int { @work.count((_, work) => work.progress is :tried(:passed)) }

pub fn App.select(edit self, index: Size) {
  require index < @stories.size

  @selected = index
}

pub fn App.open_story(edit self) {
  _ = @work.get_or_insert(@selected, Work { desk: Desk.new() })
  @screen = :writing
}

pub fn App.close_story(edit self) { @screen = :choosing }

// Goes back to the list, at the next story that hasn't been passed, if there is one.
pub fn App.move_on(edit self) {
  @close_story()
  for step in 1..@stories.size {
    index = (@selected + step) % @stories.size
    if @progress(index) is not :tried(:passed) { return @select(index) }
  }
}

// Returns false if the event isn't one that edits a headline.
pub fn App.edit_headline(edit self, event: Event) -> Bool {
  item = @story()
  @open_work().desk.handle(item, event)
}

pub fn App.show_widths(edit self) { @screen = :widths }

// Asking about a headline that already passes gets no help, so it isn't counted.
pub fn App.show_hints(edit self) {
  if not @story().passes(@desk().headline()) { @open_work().hints_since_filing += 1 }
  @screen = :hints(0)
}

pub fn App.select_swap(edit self, index: Size) { @screen = :hints(index) }

pub fn App.close_dialog(edit self) { @screen = :writing }

pub fn App.make_swap(edit self, index: Size) {
  item = @story()
  @open_work().desk.make_swap(item, index)
  @close_dialog()
}

// Hands the headline in. A blank one is ignored.
pub fn App.file(edit self, now: Moment) {
  // What's recorded is the headline on the desk, with the verdict of the rules.
  claim before Results.record(attempt) {
    attempt.headline == (old self).desk().headline()
      and attempt.passed == (old self).story().passes(attempt.headline)
  }

  // It can be judged again under other rulings.
  claim before Results.record(attempt) {
    attempt.spiked == (old self).story().has_spiked(attempt.headline)
      and attempt.findings == verdicts.examine((old @listed)[old @selected], attempt.headline)
  }

  // It's recorded under this student and this story, and once.
  claim before Results.record(attempt) {
    attempt.student == old @student and attempt.story == (old self).story().title
  }

  claim Results.record.calls.size == Int(not (old self).desk().headline().is_blank())

  // The list of stories gains a pass only for this one, and only if that was saved.
  claim every index: Size {
    has_passed(@work, index)
      == (has_passed(old @work, index)
        or (index == @selected
          and any Results.record(attempt) returned outcome {
            outcome is :saved and attempt.passed
          }))
  }

  // A verdict is shown only once it has been recorded.
  claim if (old @screen) is :writing and @screen is :filed(shown) {
    Results.record(shown) returned :saved
  }

  item = @story()
  headline = @desk().headline()
  if headline.is_blank() { return }
  attempt = Attempt {
    student: @student,
    story: item.title,
    headline,
    passed: item.passes(headline),
    remarks: remarks.faults(item, headline) + remarks.advice(item, headline),
    hints: @open_work().hints_since_filing,
    at: now,
    spiked: item.spike_on(headline) is not none,
    findings: verdicts.examine(@listed[@selected], headline),
  }

  match Results.record(attempt) {
    :saved => @note_filed(attempt)
    :failed(reason) => @screen = :not_filed(reason)
    :timed_out | :canceled | :malformed | :cut_short(_) => {
      @screen = :not_filed("the results file didn't answer")
    }
  }
}

fn App.note_filed(edit self, attempt: Attempt) {
  edit work = @open_work()
  work.hints_since_filing = 0
  work.progress = work.progress.after_try(verdicts.seen(attempt))
  @screen = :filed(attempt)
}
