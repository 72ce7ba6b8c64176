// The state of the marking screen, and what a teacher can do to it.
import unicode
import ./names
import ./pile { Entry }
import ./results { Attempt, Contents, Marking }
import ./rulings { Acceptance, Book, Decision, Ruling }
import ./story { Spike, Story }
import ./words { Term }

pub type Screen =
  | choosing
  | listing
  | reading
  | naming
  | picking(Entry, Pick)
  | accepting(Acceptance, passes: Frozen<List<Entry>>)
  | spiking(headline: Text)
  | taking_back

// The steps in choosing a word from a headline. `first` is a position among its words.
pub type Pick = fact | first_word(label: Text) | last_word(label: Text, first: Size)

// What came of the last key. It's shown until the screen changes.
pub type Notice = done(Text) | refused(Text)

// The state is copied for every key, so its large parts are shared.
pub type Marker {
  pub readonly stories: Frozen<List<Story>>,
  snapshot: Frozen<Snapshot>,
  pub readonly selected: Size = 0,
  // These are the open story's.
  pub readonly entries: Frozen<List<Entry>> = Frozen.of([]),
  pub chosen: Size = 0,
  pub readonly screen: Screen = :choosing,
  // What's selected or typed in the step that's on the screen.
  pub choice: Size = 0,
  pub typed_reason: Text = "",
  pub readonly notice: Notice? = none,
} where selected < stories.size

// What the results file held when it was last read. The filings are by the key of their title.
type Snapshot { filed: Map<Text, List<Attempt>>, made: List<Ruling>, book: Book }

fn Snapshot.new(contents: Contents) -> Snapshot {
  Snapshot {
    filed: results.filings(contents.attempts).group_by(attempt => names.title_key(attempt.story)),
    made: contents.rulings,
    book: Book.new(contents.rulings),
  }
}

pub fn Marker.new(take stories: List<Story>, contents: Contents) -> Marker {
  require not stories.is_empty()

  Marker { stories: Frozen.of(stories), snapshot: Frozen.of(Snapshot.new(contents)) }
}

pub fn Marker.story(self) -> read Story { @stories[@selected] }

// Returns the rulings that stand for the selected story, oldest first.
pub fn Marker.standing(self) -> [Ruling] {
  from self

  @snapshot.book.on(@story().title)
}

pub fn Marker.filings_for(self, item: Story) -> [Attempt] {
  from self

  if @snapshot.filed.get(names.title_key(item.title)) is some(filed) { filed[..] } else { [] }
}

// Counts the filings for stories that the teacher didn't give.
pub fn Marker.stray_count(self) -> Int {
  var total = 0
  for _, filed in @snapshot.filed { total += filed.size }
  total - @stories.sum(item => @filings_for(item).size)
}

// This is none if no headline fits.
pub fn Marker.entry(self) -> read Entry? { @entries.get(@chosen) }

pub fn Marker.select(edit self, index: Size) {
  require index < @stories.size

  @selected = index
}

pub fn Marker.go_to(edit self, take screen: Screen) {
  @screen = screen
  @choice = 0
  @typed_reason = ""
  @notice = none
}

pub fn Marker.open_story(edit self) {
  if not @read_again() { return }
  @chosen = 0
  @go_to(:listing)
}

// Shows what the word would pass, and saves nothing.
pub fn Marker.preview(edit self, label: Str, term: Term, now: Moment) {
  if not @read_again() { return }
  item = copy @story()
  accepted = Acceptance { label, term, facts: item.facts }
  ruling = Ruling { story: item.title, decision: :accept(accepted), is_taken_back: false, at: now }
  passes = pile.passed_by(ruling, item, @filings_for(item), @standing())
  @go_to(:accepting(accepted, Frozen.of(passes)))
}

pub fn Marker.accept(edit self, accepted: Acceptance, now: Moment) {
  @save(:accept(accepted), false, now)
}

pub fn Marker.spike(edit self, headline: Str, now: Moment) {
  claim before Marking.rule(ruling) {
    ruling.decision is :spike(spike) and spike.headline == headline and has_text(spike.reason)
  }

  reason = unicode.words(@typed_reason).join(" ")
  if not has_text(reason) {
    @notice = :refused("A spike needs a reason.")
    return
  }

  @save(:spike(Spike { headline, reason }), false, now)
}

fn has_text(reason: Str) -> Bool {
  reason.char_list().any(char => not char.is_space() and not unicode.is_default_ignorable(char))
}

// `index` is a position among the rulings that stand.
pub fn Marker.take_back(edit self, index: Size, now: Moment) {
  decision = copy @standing()[index].decision
  @save(decision, true, now)
}

// If it isn't saved, the screen stays as it is, so that Enter tries again.
fn Marker.save(edit self, decision: Decision, is_taken_back: Bool, now: Moment) {
  claim before Marking.rule(ruling) {
    ruling.story == (old self).story().title
      and ruling.decision == decision
      and ruling.is_taken_back == is_taken_back
  }

  claim Marking.rule.calls.size <= 1

  // The teacher is told that it's done just when it was saved.
  claim (@notice is some(:done(_))) == any Marking.rule(_) returned outcome { outcome is :saved }

  // Another copy of the program may have ruled, and this has to come after that.
  if not @read_again() { return }
  at = rulings.time_after(@snapshot.made, now)
  ruling = Ruling { story: @story().title, decision, is_taken_back, at }
  match Marking.rule(ruling) {
    :saved => @note_saved(ruling)
    :failed(reason) => @notice = :refused("It couldn't be saved, so nothing has changed: {reason}.")
    :timed_out | :canceled | :malformed | :cut_short(_) => {
      @notice = :refused("The results file didn't answer, so it may not be saved. Try again.")
    }
  }
}

fn Marker.note_saved(edit self, ruling: Ruling) {
  @snapshot.edit_value(known => {
    known.made.push(ruling)
    known.book = Book.new(known.made)
  })

  @sort_entries()
  @go_to(:listing)
  @notice = :done(if ruling.is_taken_back { "Taken back." } else { "Saved." })
}

// The class may still be filing. Returns false, and says why, if the file can't be read.
fn Marker.read_again(edit self) -> Bool {
  reason = match Marking.read() {
    :found(contents) => {
      @snapshot = Frozen.of(Snapshot.new(contents))
      @sort_entries()
      return true
    }
    :failed(why) => why
    :timed_out | :canceled | :malformed | :cut_short(_) => "the results file didn't answer"
  }

  @notice = :refused("The results couldn't be read, so nothing has changed: {reason}.")
  false
}

// The chosen headline stays chosen, wherever it moves to.
fn Marker.sort_entries(edit self) {
  sorted = pile.entries(@story(), @filings_for(@story()), @standing())
  @chosen = sorted.find_where(entry => @entry()?.headline == entry.headline) else 0
  @entries = Frozen.of(sorted)
}
