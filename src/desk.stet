// The headline that a student is typing for one story. No invisible character gets into it.
import unicode
import extra/tui { Editor, Event }
import ./built_in
import ./count
import ./hints { Hint }
import ./story { Story }
import ./unseen { as_seen, is_unseen }

pub type Desk { editor: Editor }

pub fn Desk.new() -> Desk { Desk { editor: Editor.new([]) } }

// Returns a desk with a headline that was filed before. All that shows of it is put back as it was
// typed, and only changed as a paste is if the box has lost some lines.
pub fn Desk.holding(item: Story, headline: Str) -> Desk {
  var restored = Desk.new()
  if story.lines(headline).size <= item.line_count {
    restored.editor.set_text(as_seen(headline), "")
  } else {
    restored.paste(item, headline)
  }

  restored
}

pub fn Desk.headline(self) -> Text { @editor.text() }

// Returns the cursor's line, and the part of that line that's before the cursor.
pub fn Desk.cursor(self) -> (Size, Str) {
  before = @editor.before_cursor[..]
  start = if before.find_last('\n') is some(line_break) { line_break + 1 } else { 0 }
  (before.count("\n"), before[start..])
}

// Returns false if the event isn't one that edits a headline.
pub fn Desk.handle(edit self, item: Story, event: Event) -> Bool {
  match event {
    :key(:enter, _) | :key(:char('j'), :ctrl) => @break_line(item)
    :key(:up, :plain) => @move_to_line(@cursor().0 - 1)
    :key(:down, :plain) => @move_to_line(@cursor().0 + 1)
    :key(:char(char), _) if is_unseen(char) => {}
    :paste(text) => @paste(item, text)
    else => return @pass_to_editor(item, event)
  }

  true
}

pub fn Desk.swaps(self, item: Story) -> List<Hint> {
  hints.offer(item, @headline(), built_in.thesaurus)
}

// `index` is a position in `swaps`, so a swap that was meant for an earlier draft can't be made.
pub fn Desk.make_swap(edit self, item: Story, index: Size) {
  claim @headline() == (old self).swaps(item)[index].headline
  claim (old self).swaps(item)[index].mends(item, (old self).headline())
  claim (old self).swaps(item)[index].is_as_shown((old self).headline())

  hint = @swaps(item)[index]
  @editor.end_undo_step()
  _ = @editor.replace(0, @headline().size, hint.headline)
  @editor.set_cursor(hint.end())
}

fn Desk.spare_lines(self, item: Story) -> Int { item.line_count - story.lines(@headline()).size }

// The editor's own keys can add lines, as when Ctrl-Y puts back a line break that was cut. A key
// that would add too many does nothing.
fn Desk.pass_to_editor(edit self, item: Story, event: Event) -> Bool {
  var edited = self
  is_handled = edited.editor.handle_event(event)
  if edited.spare_lines(item) >= 0 { self = edited }
  is_handled
}

// Spaces beside the break are dropped, since they'd be counted and can't be seen. If every line of
// the box is in use, this only moves down.
fn Desk.break_line(edit self, item: Story) {
  if @spare_lines(item) <= 0 { return @move_to_line(@cursor().0 + 1) }
  (before, _) = unicode.split_suffix_where(@editor.before_cursor, char => count.is_space(char))
  (_, after) = unicode.split_prefix_where(@editor.after_cursor, char => count.is_space(char))
  @editor.set_text("{before}\n", Text(after))
}

// Keeps the cursor's column where it can. If there's no such line, the cursor stays.
fn Desk.move_to_line(edit self, target: Int) {
  headline = @headline()
  lines = story.lines(headline)
  line = lines.get(target) else return
  column = unicode.grapheme_count(@cursor().1)
  start = lines[..target].sum(above => above.size + 1)
  @editor.set_cursor(start + unicode.first_graphemes(line, column).size)
}

// Lines that the box has no room for are joined to the last one that it has.
fn Desk.paste(edit self, item: Story, text: Str) {
  var pasted = "", spare = @spare_lines(item)
  for index, line in as_seen(text).replace("\r\n", "\n").replace("\r", "\n").lines() {
    if index > 0 {
      pasted.push(if spare > 0 { '\n' } else { ' ' })
      spare -= 1
    }

    for char in line.chars {
      pasted.push_char(if unicode.category(char) is :control { ' ' } else { char })
    }
  }

  _ = @editor.handle_event(:paste(pasted))
}
