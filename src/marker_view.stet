// What the marking screen shows, and what each key does.
import extra/term_ui as ui
import extra/tui { Run }
import ./marker { Marker, Pick }
import ./pile { Entry }
import ./rulings { Acceptance, Ruling }
import ./story
import ./styles
import ./widgets
import ./words { Term }

const filings_column = ui.TableColumn { title: "Filings", width: :fixed(8) }

// The rest are a key away, so that one headline doesn't fill the list.
const max_names_listed = 12

pub fn show(edit state: Marker) {
  widgets.masthead("Marking")
  match copy state.screen {
    :choosing => story_list(edit state)
    :listing => headline_list(edit state)
    :reading => story_text(edit state)
    :naming => all_names(edit state)
    :picking(entry, step) => word_picker(edit state, entry, step)
    :accepting(accepted, passes) => preview(edit state, accepted, passes)
    :spiking(headline) => reason_form(edit state, headline)
    :taking_back => ruling_list(edit state)
  }

  match state.notice {
    some(:done(text)) => ui.text("✓ {text}", style: styles.good)
    some(:refused(text)) => ui.text("✗ {text}", style: styles.bad)
    none => {}
  }

  ui.row(gap: 2, () => {
    if state.screen is :spiking(_) { return ui.key_help() }
    ui.styled_text(
      [Run { text: "↑↓", style: styles.strong }, Run { text: " move", style: styles.faint }],
      wraps: false,
    )
    ui.key_help()
  })
}

fn story_list(edit state: Marker) {
  title = "Choose a story to mark"
  selected = widgets.story_table(title, state.stories, state.selected, filings_column, row => {
    ui.label("{state.filings_for(state.stories[row]).size}")
  })

  state.select(selected)
  strays = state.stray_count().with_noun("filing is", "filings are")
  ui.label(" {strays} for stories that aren't in this list.")
  if ui.is_pressed(:enter, help: "mark") { state.open_story() }
  if ui.is_pressed(:char('q'), help: "quit") { ui.quit() }
}

fn headline_list(edit state: Marker) {
  title = copy state.story().title
  ui.panel(title, height: :fill, padding: (1, 0), () => {
    if state.entries.is_empty() { return ui.text("No headline that fits has been filed.") }
    state.chosen = ui.list("headlines", state.entries.size, state.chosen, at => {
      entry_rows(state.entries[at], state.standing())
    })
  })

  if state.entry() is some(entry)
      and entry.verdict is :passed
      and ui.is_pressed(:char('s'), help: "spike") {
    state.go_to(:spiking(entry.headline))
  }

  if state.entry() is some(entry)
      and not entry.missing.is_empty()
      and ui.is_pressed(:char('a'), help: "accept word") {
    state.go_to(:picking(entry, :fact))
  }

  if ui.is_pressed(:char('t'), help: "take back") { state.go_to(:taking_back) }
  if ui.is_pressed(:char('r'), help: "read story") { state.go_to(:reading) }
  if state.entry() is not none and ui.is_pressed(:char('w'), help: "who") { state.go_to(:naming) }
  if ui.is_pressed(:escape, help: "back") { state.go_to(:choosing) }
}

fn quoted(headline: Str) -> Text { "“{story.on_one_line(headline)}”" }

fn entry_rows(entry: Entry, ruled: [Ruling]) {
  ui.row(() => {
    widgets.verdict_label(entry.verdict, width: :fixed(13))
    ui.column(width: :fill, () => {
      ui.text(quoted(entry.headline), style: styles.strong)
      if not entry.missing.is_empty() { ui.text("Missing: {entry.missing.join("; ")}") }
      if rulings.spike_on(ruled, entry.headline) is some(spike) {
        ui.text("Reason: {spike.reason}")
      }

      unnamed = entry.students.size - max_names_listed
      more = if unnamed > 0 { " and {unnamed} more" } else { "" }
      ui.text("Filed by {entry.students.first_items(max_names_listed).join(", ")}{more}")
    })
  })
}

fn story_text(edit state: Marker) {
  item = rulings.applied(state.story(), state.standing())
  ui.panel("{item.title}: {item.box_size()}", padding: (1, 0), () => ui.scroll("story", () => {
    ui.text("{item.text}\n ")
    for fact in item.facts { ui.styled_text(widgets.accepted_words(fact)) }
  }))

  if ui.is_pressed(:escape, help: "back") { state.go_to(:listing) }
}

fn all_names(edit state: Marker) {
  entry = state.entry() else panic("a headline was chosen")
  ui.panel("Who filed {quoted(entry.headline)}", padding: (1, 0), () => {
    ui.scroll_list("names", entry.students.size, at => ui.text(entry.students[at]))
  })

  if ui.is_pressed(:escape, help: "back") { state.go_to(:listing) }
}

fn word_picker(edit state: Marker, entry: Entry, step: Pick) {
  ui.column(
    height: :at_most(6),
    padding: (2, 1),
    () => ui.text(quoted(entry.headline), style: styles.strong),
  )
  found = words.read(entry.typed)
  match step {
    :fact => if is_picked(
      edit state,
      "Choose the missing fact",
      entry.missing.size,
      at => entry.missing[at],
    ) {
      state.go_to(:picking(entry, :first_word(entry.missing[state.choice])))
    }
    :first_word(label) => {
      title = if found.is_empty() {
        "This headline has no words"
      } else {
        "Choose the word for {label}, or the first of a run"
      }

      if is_picked(
        edit state,
        title,
        found.size,
        at => Term.of_run(entry.typed, found[at..=at]).text,
      ) {
        state.go_to(:picking(entry, :last_word(label, state.choice)))
      }
    }
    :last_word(label, first) => {
      rest = found[first..]
      title = "Choose all that's to be accepted for {label}"
      if is_picked(edit state, title, rest.size, at => Term.of_run(entry.typed, rest[..=at]).text) {
        state.preview(label, Term.of_run(entry.typed, rest[..=state.choice]), Clock.now())
      }
    }
  }

  cancel_key(edit state)
}

// Shows a list to choose from. Returns true when Enter is pressed on one of its items.
fn is_picked(edit state: Marker, title: Str, count: Size, item: fn(Size) -> Text) -> Bool {
  ui.panel(title, padding: (1, 0), () => {
    state.choice = ui.list(title, count, state.choice, at => ui.text(item(at)))
  })

  count > 0 and ui.is_pressed(:enter, help: "choose")
}

fn preview(edit state: Marker, accepted: Acceptance, passes: [Entry]) {
  ui.column(height: :at_most(6), padding: (2, 1), () => {
    ui.text("Accept “{accepted.term.text}” for {accepted.label}?", style: styles.strong)
  })

  title = "{passes.size.with_noun("more headline", "more headlines")} would then pass"
  ui.panel(title, padding: (1, 0), () => {
    ui.scroll_list("passes", passes.size, at => entry_rows(passes[at], []))
  })

  if ui.is_pressed(:enter, help: "save") { state.accept(accepted, Clock.now()) }
  cancel_key(edit state)
}

fn reason_form(edit state: Marker, headline: Str) {
  ui.panel(
    "Type a reason for the students to read, and press Enter to spike it",
    padding: (1, 0),
    () => {
      if ui.text_input("reason", edit state.typed_reason) { state.spike(headline, Clock.now()) }
    },
  )

  ui.column(height: :fill, padding: (2, 1), () => ui.text(quoted(headline), style: styles.strong))
  cancel_key(edit state)
}

fn ruling_list(edit state: Marker) {
  count = state.standing().size
  ui.panel("Choose a ruling to take back", height: :fill, padding: (1, 0), () => {
    if count == 0 { return ui.text("No ruling stands for this story.") }
    state.choice = ui.list("rulings", count, state.choice, at => {
      ui.text(state.standing()[at].decision.described())
    })
  })

  if count > 0 and ui.is_pressed(:enter, help: "take it back") {
    state.take_back(state.choice, Clock.now())
  }

  cancel_key(edit state)
}

fn cancel_key(edit state: Marker) {
  if ui.is_pressed(:escape, help: "cancel") { state.go_to(:listing) }
}
