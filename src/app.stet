// The state of the interface, and what a student can do to it. This module knows nothing about how
// the screen is drawn.
import extra/tui { Event }
import ./desk { Desk }
import ./story { Story }

// `hints` holds the position of the swap that's selected.
pub type Screen = choosing | writing | hints(Size) | widths

pub type App {
  // The state is copied for every key, so the stories are shared.
  pub readonly stories: Frozen<List<Story>>,
  pub readonly selected: Size = 0,
  pub readonly screen: Screen = :choosing,
  // The drafts, by story. They're kept until the program ends.
  desks: Map<Size, Desk> = Map(),
} where selected < stories.size

pub fn App.new(take stories: List<Story>) -> App {
  require not stories.is_empty()

  App { stories: Frozen.of(stories) }
}

pub fn App.story(self) -> read Story { @stories[@selected] }

pub fn App.desk(self) -> read Desk { @desks.get(@selected) else panic("this story was opened") }

pub fn App.select(edit self, index: Size) {
  require index < @stories.size

  @selected = index
}

pub fn App.open_story(edit self) {
  _ = @desks.get_or_insert(@selected, Desk.new())
  @screen = :writing
}

pub fn App.close_story(edit self) { @screen = :choosing }

pub fn App.show_widths(edit self) { @screen = :widths }

pub fn App.show_hints(edit self) { @screen = :hints(0) }

pub fn App.select_swap(edit self, index: Size) { @screen = :hints(index) }

pub fn App.close_dialog(edit self) { @screen = :writing }

pub fn App.make_swap(edit self, index: Size) {
  edit current = @desks.get(@selected) else panic("this story was opened")
  current.make_swap(@stories[@selected], index)
  @close_dialog()
}

// Returns false if the event isn't one that edits a headline.
pub fn App.edit_headline(edit self, event: Event) -> Bool {
  edit current = @desks.get(@selected) else panic("this story was opened")
  current.handle(@stories[@selected], event)
}
