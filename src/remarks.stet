// What the copy chief says about a headline, in words. `Story.passes` gives the verdict.
import ./breaks
import ./count
import ./story { Story }

// Returns what stops the headline from passing.
//
// Filings from before marking were saved with these remarks, and older_files.stet reads them by the
// wording of "Missing: …." and its place after the other faults. If either changes here, that
// module must still read what was saved, and `samples.filing_before_marking` must still write it.
pub fn faults(item: Story, headline: Str) -> List<Text> {
  claim never panics
  claim result.is_empty() == item.is_met_by(headline)

  // Each fault is named, and nothing else is.
  claim result.size
    == Int(item.has_spiked(headline))
      + Int(story.lines(headline).size > item.line_count)
      + story.lines(headline).count(line => not item.has_room_for(line))
      + Int(not item.missing_facts(headline).is_empty())
  claim every index, line in story.lines(headline) {
    if not item.has_room_for(line) {
      result.has(
        "Line {index + 1} is {count.written(count.halves(line) - item.width_halves)} over."
      )
    }
  }

  claim if not item.missing_facts(headline).is_empty() {
    result.last() == "Missing: {item.missing_facts(headline).map(fact => fact.label).join(", ")}."
  }

  claim if item.spike_on(headline) is some(spike) { result.first() == "Spiked: {spike.reason}" }

  var found = List<Text>()
  if item.spike_on(headline) is some(spike) { found.push("Spiked: {spike.reason}") }
  lines = story.lines(headline)
  if lines.size > item.line_count { found.push("There are more lines than the box has.") }
  for index, line in lines {
    if item.fits(line) { continue }
    excess = count.halves(line) - item.width_halves
    found.push("Line {index + 1} is {count.written(excess)} over.")
  }

  missing = item.missing_facts(headline)
  if not missing.is_empty() {
    found.push("Missing: {missing.map(fact => fact.label).join(", ")}.")
  }

  found
}

// Returns what would make it read or look better.
pub fn advice(item: Story, headline: Str) -> List<Text> {
  claim never panics

  var found = breaks.awkward(item, headline).map(awkward => {
    "Awkward break after line {awkward.line + 1}: it splits {awkward.reason.separated}."
  })

  // A line that's still to be written isn't worth a remark.
  empty = item.line_count - story.lines(headline).count(line => not line.is_blank())
  if empty > 0 and item.passes(headline) {
    found.push("The box has {empty.with_noun("empty line", "empty lines")}.")
  }

  found
}
