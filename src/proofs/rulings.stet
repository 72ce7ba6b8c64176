// Why a Book's spikes cover just the copies of their headlines, however they were saved.
part of rulings

spec fn Ruling.is_on_copy_of(self, title: Str, headline: Str) -> Bool {
  opaque
  names.title_key(@story) == names.title_key(title)
    and @decision is :spike(spike)
    and copies.are_copies(spike.headline, headline)
}

// This spike is on a copy of the headline, and nothing later was said on any copy.
spec fn Ruling.covers(self, all: [Ruling], title: Str, headline: Str) -> Bool {
  @is_on_copy_of(title, headline) and not @is_taken_back and every other in all {
    if other.is_on_copy_of(title, headline) {
      other.at < @at or (other.at == @at and not other.is_taken_back)
    }
  }
}

// No stray spacing gets a headline past its spike. A spike catches nothing else, and taking it back
// from one copy lifts it from all.
pub proof fn spikes_cover_just_copies(all: [Ruling], title: Str, headline: Str) {
  claim if Book.new(all) returns book
      and book.on(title) returns ruled
      and copies.tidy(headline) returns _
      and every made in all {
        older_files.tidied(made) returns known and known.subject() returns _
      } {
    is_spiked(ruled, headline) == any made in all { made.covers(all, title, headline) }
  }

  if Book.new(all) returns book
      and book.on(title) returns ruled
      and copies.tidy(headline) returns plain
      and every made in all {
        older_files.tidied(made) returns known and known.subject() returns _
      } {
    spec tidied = all.map(ruling => older_files.tidied(ruling))
    spec subject: Subject = :headline(names.title_key(title), plain)

    covers_if_it_stands(all, tidied, subject, title, headline)
    is_spiked_if_one_stands(tidied, ruled, title, headline)
  }
}

proof fn covers_if_it_stands(
  all: [Ruling],
  tidied: [Ruling],
  subject: Subject,
  title: Str,
  headline: Str,
) {
  require tidied.size == all.size and every ruling in tidied { ruling.subject() returns _ }
  require every i in 0..all.size {
    (tidied[i].subject() == subject) == all[i].is_on_copy_of(title, headline)
      and tidied[i].at == all[i].at
      and tidied[i].is_taken_back == all[i].is_taken_back
  }

  claim (any made in all { made.covers(all, title, headline) })
    == any ruling in tidied { ruling.subject() == subject and ruling.stands_among(tidied) }
}

proof fn is_spiked_if_one_stands(tidied: [Ruling], ruled: [Ruling], title: Str, headline: Str) {
  require standing(tidied) returns _ and copies.tidy(headline) returns _
  require names.title_key(title) returns _ and every ruling in tidied { ruling.subject() returns _ }
  require ruled
    == standing(tidied).filter(ruling => names.title_key(ruling.story) == names.title_key(title))
  claim is_spiked(ruled, headline) == any ruling in tidied {
    ruling.subject() == :headline(names.title_key(title), copies.tidy(headline))
      and ruling.stands_among(tidied)
  }

  prove is_spiked(ruled, headline) == any ruling in standing(tidied) {
    ruling.subject() == :headline(names.title_key(title), copies.tidy(headline))
  }
}
