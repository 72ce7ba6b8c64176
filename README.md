# Make the Headline Fit

A copy desk exercise for the terminal. You get a short news item and a box that won't stretch. Each key that you type is measured, the required facts are ticked off, and awkward line breaks are flagged. A headline passes when every line fits and every fact has an accepted word, unless your teacher has spiked it.

    Mayor Womack faces                               19 of 13, 6 over
    M   a y o r  W   o m  a c ┃k  fa c e s
    inquiry over                                  10½ of 13, 2½ left
    in q u ir y  o v e r ·····┃

Build it with `stet release -o out/headline`, and run `out/headline` in a terminal of 80 by 24 or more. Eight stories are built in.

| Key | What it does |
|-|-|
| Enter | Starts the next line. On the box's last line, it files the headline |
| Ctrl-S | Files the headline from any line |
| Tab | Offers shorter synonyms, and the accepted words for a missing fact |
| Ctrl-T | Shows the table of widths |
| Ctrl-_ | Undoes typing or a swap |
| Page Up, Page Down | Scrolls a long story, or the accepted words in the hints |
| Esc | Goes back to the list of stories, where q quits |

The hints take the story's place, so the box and its counts stay in view. Up and Down choose a swap, and Enter takes it. If the hints don't all fit, the screen says which keys show more. At 80 by 24 there's room beside them for a box of six lines, and a taller one scrolls to the line of the chosen swap. A line that's wider than the screen is shown only around the cursor, or from its start.

Just after the word "an", even at the end of the line above, a synonym is offered only if it begins with a, e, i, o or u. Just after "a", it's offered only if it doesn't. Case and accents don't matter. The limit is that this goes by spelling and not by sound, so it allows "an unit" and "a hour", withholds "a unit" and "an hour", and takes the A of "Plan A" for an article.

A synonym that's listed with a final 's or apostrophe replaces the old word's own too, so "Children's ward" becomes "Kids' ward". With any other synonym, the ending stays behind. An apostrophe that closes an open single quote is a quote mark, and stays. The limit is that this goes by where the apostrophes are, so the one in '99 or 'cause is taken to open a quote.

A phrase with a quote mark or a bracket between its words, as in "(swimming) pool", still gives its fact, but gets no swap. An apostrophe that's in the listed phrase doesn't count, and marks around the whole phrase stay.

An awkward break is only advice. The limit is that it goes by a fixed list of words and by spelling, so it misses some words, and flags the month of May.

## The count

| | ½ | 1 | 1½ | 2 |
|-|-|-|-|-|
| Lower case | f l i t j | the rest | m w | |
| Capitals | I | | the rest | M W |
| Digits | 1 | the rest | | |
| Others | space . , ; : ! ' ( ) - | the rest of ASCII | % & @ | — |

A no-break space, ordinary or narrow, counts ½ too. So does a word processor's hyphen, breaking or not.

Invisible characters (Unicode's default ignorable ones), such as a zero-width space, a soft hyphen or the U+FE0F after an emoji, are dropped from a headline as it's typed or pasted, and from a story file. The limit is the two joiners that some languages spell with, U+200C and U+200D. They stay, so each counts 2, is part of the word that it touches and makes a different headline.

## For teachers

Write stories in a text file, such as `monday.txt`. There are more in [src/stories.txt](src/stories.txt).

    # A line that begins with # is a comment.
    story: Cat up a pole
    width: 13.5
    lines: 2
    text: Firefighters rescued a cat from the courthouse flagpole on
      Monday. An indented line continues the one above.
    fact: Who = cat
    fact: What happened = rescued, saved; rescue, save
    fact: Where = flagpole, pole
    synonyms: firefighters, crews
    answer: Crews save cat
    answer: from flagpole

- Any kind of line break ends a line, and counts in line numbers. That includes a soft return (U+2028), U+2029, U+0085, a vertical tab, a form feed and a lone carriage return.
- An indented line is refused if it begins with `#` or a heading such as `fact:`, since that's likely a slip.
- A `fact` has a label, and the words or phrases that give it. Any one of them will do.
- Words between commas are offered as swaps for each other. A semicolon starts another such group, so "rescued" never becomes "save".
- `synonyms` are optional, and give swaps for words that aren't facts. Some common ones are built in.
- The `answer` is optional, with one for each line. It has to pass, which shows that the story can be done. A student sees it after passing.

Then check the file, have each student play it, and collect the results:

    out/headline check monday.txt
    out/headline play --stories monday.txt --results class.jsonl
    out/headline report class.jsonl
    out/headline report --csv class.jsonl > marks.csv

Without `--results`, they go to `results.jsonl` in the current folder. A class can share one results file, or hand in one each, since `report` takes any number of them. It shows each student's result, tries, hints and headline for each story. The spreadsheet also has the remarks as the student saw them, the time, the result that they were shown on filing (Seen), and the reason for a spike.

So that a slip in `--results` can't spoil your stories or marks, the program won't start if that file has text, but no line that's a filing, a ruling or the start of a filing. It names the file, and leaves it untouched. A missing or empty file opens, and so does one whose start a power cut has turned to zeros. The limit is that one such line is enough, even a lone `{`. So some JSON files would be added to, and so, by chance, might a large file that isn't text. The file is only checked at the start.

## Marking

No list of words is complete, so you can overrule a verdict, even while the class plays:

    out/headline mark --stories monday.txt --results class.jsonl

**There's no password on it.** Anyone who can write to the results file can make a ruling or take one back, and that includes the students.

It takes `--stories` and `--results` as `play` does, but the results file has to exist. Choose a story to see each distinct headline that fits, with its result, its missing facts and who filed it. Those sent back come first, then passes, then spiked ones. Within each, most students come first, and then the earliest filed. Open the story again to see what has been filed since.

| Key | What it does |
|-|-|
| Up, Down | Chooses from a list |
| a | Accepts a word, on a headline that's sent back. Choose the missing fact, then the word, and then that word alone or a run that starts with it. You see the headlines that would then pass, and Enter saves it |
| s | Spikes a pass. Type a reason, and press Enter |
| t | Lists the story's rulings. Enter takes one back, and it can be made again later |
| r | Shows the story and its words |
| w | Lists everyone who filed the headline |
| Esc | Cancels, or goes back to the list of stories, where q quits |

An accepted word works as if its fact listed it after a semicolon. A spiked headline is turned down for everyone, whatever words are accepted.

**Two headlines are copies** of one if they differ only in stray spacing:
- spaces at the start or the end of a line
- how many spaces are in a gap, and what kind they are, such as no-break, thin or em spaces
- lines that are empty or have only spaces, wherever they are
- invisible characters, other than the two joiners.

Capitals, punctuation and the place of a line break make a different headline. So does a gap against none, as in "car wash" and "carwash". A space is whatever Unicode calls white space, so a blank symbol, such as the Braille blank, isn't one.

A spike covers every copy, filed before or after it, and taking it back lifts it from them all. If you had already spiked several copies, those are one ruling, and the latest spike or taking back counts. Copies are one entry in `mark`, which names everyone who filed one. That entry and the lists of rulings show the headline with no stray spacing. A student's desk, their row in the report and the spreadsheet have its spaces as they typed them.

Each copy is still counted and read as it was typed, so there are two ways for one to miss the result that the others share:
- Its spaces or empty lines put it over, as a thin or an em space may, since each counts 2. It's sent back, and its student isn't named under the others' pass.
- A line ends at a hyphen. "ex- / goats" is one word, but a space or an empty line at that break makes it two, which may gain or lose a fact. Such a headline is listed once for each result.

A filing that was saved with invisible characters keeps the verdict that they gave it, unless it's spiked or you accept a word from it. A word that's accepted from such a filing also counts without them.

Rulings are added to the results file, and never change a filing or the file of stories. Those that stand apply to every filing for their story, earlier or later, in all the files of a report. So taking back a word also takes back each pass that needed it. A student's result comes from their last headline that now passes, or else their last try. They get the rulings when they next start the program, and needn't file again. The report lists the rulings that stand under each story's table.

**If a story changes,** a filing is still judged by the story as it was when it was filed, along with the rulings that stand now. So nothing passes a headline that was over then, and adding a word to the file of stories doesn't pass an earlier filing, or keep its pass if you take that word's ruling back. A headline that has two results in this way is listed once for each. A student's own list shows a pass only if the headline also passes the story as it is now. Stories and facts are known by title and label, without case, so a ruling doesn't follow one that's renamed.

Filings from before there was marking can be marked too. Their missing facts are read from their remarks, so if the story has changed since, a label with a comma in it may show as two.

## What's proved

These hold for every input, unless the program crashes or runs out of memory. It's proved that no headline can crash it while being judged, ticked, counted, drawn in its box or searched for remarks and swaps. Nor can a line of results while being read.

Three limits apply to several of the rules:
- **A ruling counts only where it has been read.** A student has the rulings that were in their results file when they started. `mark` has those in its one file, and the report has those in all of its files. So a student can be shown a pass that the report has as spiked.
- **"Last" and "later" go by the saved times,** which come from each computer's clock. It's only tested that a new ruling gets a later time than the others in its file.
- **For a filing from before there was marking,** it's proved that a spike covers it. Whether it fit, and which facts it lacked, are read from its remarks, and that's only tested.

| What's proved | What's only tested |
|-|-|
| **The count.** A headline's lines are all that was typed, and a line's count is the sum of its characters' widths in the table above. A no-break space or a word processor's hyphen counts ½, and only an accent is free. | The widths of the other characters outside ASCII, such as the long dash. Dropping invisible characters before a headline is counted or read. |
| **Whole words.** No word is cut out of a longer one, run together with the next, left out or put out of order. Punctuation around a word isn't part of it, except before a number. A hyphen ends a word just when there's another beside it. | Taking off an 's, keeping a number's sign, and joining a word that's broken at its hyphen. Which spellings are the same word, as with case. Which characters outside ASCII are letters or spaces. |
| **The verdict.** A headline passes exactly when it has no more lines than the box, each line's count is within the width, each fact has an accepted word or phrase among its words, and it isn't spiked. | Reading the box and the accepted words from a story file, whatever its line breaks and invisible characters. |
| **Ticks, tallies and faults.** A fact is ticked exactly when it's there, and is otherwise named as missing. A line's tally has its count, and says "over" exactly when it doesn't fit. Each line that's over is named, with how far, and a spike's reason is the first fault. There are no faults exactly when the headline passes, and the remarks under the box never have a ✓ or a ✗ that goes against the verdict. | Drawing them on the screen. |
| **Swaps.** A swap that's offered replaces the words that it shows with a listed synonym, and changes nothing else. It makes a line that was over fit, and loses no fact, which is checked for each swap on every call. It takes out no round, square or curly bracket and no straight or curly double quote, which is checked in the same way. It keeps the rule on "a" and "an". Every listed swap that does all this is offered, unless it repeats a word, cuts a listed phrase, spans a line break or is held back by the check on quotes and brackets. | That the check on quotes and brackets keeps single quotes and other marks in pairs, and holds back no good swap. Whether an 's or an apostrophe goes with the old word, so that none is doubled. Giving the synonym its capitals, taking off case and accents for the rule on "a" and "an", and the list on the screen. |
| **Filing.** A headline that isn't blank is sent to be saved once, with the student's name, the story's title and the verdict. The student is told that it's filed only if its line was added to the results file. Nothing in the program rewrites or removes a file. | That a line which was added survives other students' filings, a failing disk and a power cut. |
| **The results file.** A file that's blank or has a whole filing or ruling is never taken for something else. | That a file of stories or marks is refused, and that a file opens if a crash or a power cut spoiled its only filings. |
| **A pass stands.** Nothing that a student does takes a pass off their list. On signing in, they have a pass for a story exactly when one of their filings passes under the rulings, and its headline also passes the story as it is now, with or without any invisible characters that were saved in it. | Reading their earlier work and the rulings at the start, whether a story that isn't passed shows "sent back" or "spiked", and which headline is put back on the desk. |
| **Copies.** Stray spacing, a space's kind and an invisible character other than a joiner never make a different headline. Any other difference in the characters, the gaps or the line breaks does. A headline is spiked exactly when a copy of it was spiked for its story, and no copy's spike has been taken back since. That holds however the spikes were spaced when they were saved. | Showing a headline with no stray spacing in the lists, and as typed elsewhere. |
| **Which rulings stand.** A ruling stands exactly when it wasn't taken back or made again later, and each counts once, oldest first. A student's story gains just the words and spikes that stand for it, and keeps its box. So no swap loses a fact that an accepted word gives. | When two accepted words are the same ruling, taking the invisible characters out of a saved word, title or label, and an accepted phrase's effect on breaks and on which swaps read well. |
| **Results under rulings.** A filing is spiked exactly when a spike stands on a copy of its headline. No ruling passes one that was over, or that has no listed or accepted word for a fact. While its story is unchanged, it has just the result that its headline would get on the desk under those rulings. | Showing the result, and a spike's reason beside it. |
| **Marking.** Given a story's filings and rulings, the list has every headline that fit, and no other. Copies that fit are one entry for each result that they have. A student is named only under a result that their own copy has. A ruling is sent to be saved at most once, and is called saved only if its line was added to the results file. `mark` doesn't make that file as it starts. | Finding the story's filings and rulings, and keeping the list up to date. The list's order and missing facts, and that it names every student once. That the ruling saved is the one you chose, showing what a word would pass, and refusing a spike with a blank reason. That a ruling survives filings, a failing disk and a power cut, and that the file of stories is left alone. |
| **The report.** Every whole record in every file is read, and any other line that isn't blank is counted as damaged. Each filing counts once, in the one row for its student and story. That row has their last filing that passes under the rulings in all the files, or else their last try, with its result and the totals of their tries and hints. | That a ruling's line is never taken for a filing. Printing the rows and the rulings, as a table or a spreadsheet, and the warning about a damaged line. |

## What's only tested

All of the right-hand column, and the keys, the editor, counting requests for hints and flagging awkward breaks.

Many tests compare the program with a plain model, which is a second, simpler version of the rules.
- Words, verdicts, swaps and the screen are compared with it, on headlines with punctuation, possessives and near misses. So are the hints and both forms of the report.
- Whole lessons of filing and marking, with copies, old programs and wrong clocks, check that the report, the marking screen and each student's list agree with it.
- Story files are tried with every kind of line break, and stories and headlines with invisible characters anywhere. Swaps are tried with each ending, and with quotes and brackets at each place in a phrase.
- The hints are tried on boxes and screens of many sizes, to see that each can be reached with the box in view.
- Saving is tested with several students and a teacher at once, a failing disk and a power cut.
- The built program is run with 30 students, 2,000 stories and 50,000 earlier results. It also marks a story with 50,000 filings, 300 accepted words and 300 spikes.
