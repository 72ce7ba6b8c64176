# Make the Headline Fit

This is a copy desk exercise for the terminal, in which student editors learn to be brief. A student reads a short news item, and writes its headline in a box that won't stretch. Each letter is measured as it's typed, the required facts are ticked off, and shorter words are offered as hints. A teacher writes the stories, collects the results and can overrule a verdict.

    Mayor Womack faces                               19 of 13, 6 over
    M   a y o r  W   o m  a c ┃k  fa c e s
    inquiry over                                  10½ of 13, 2½ left
    in q u ir y  o v e r ·····┃

A headline passes when every line fits and every fact has an accepted word, unless the teacher has spiked it, which means turning it down.

## From a story to its report

Build the program with `stet release -o out/headline`, and use a terminal of 80 by 24 or more. To try the eight built-in stories, just run `out/headline`.

To set a story of your own, save this as `monday.txt`:

    # A line that begins with # is a comment.
    story: Cat up a pole
    width: 13.5
    lines: 2
    text: Firefighters rescued a cat from the courthouse flagpole on
      Monday. An indented line continues the one above.
    fact: Who = cat
    fact: What happened = rescued, saved; rescue, save
    fact: Where = flagpole, pole
    synonyms: firefighters, crews
    answer: Crews save cat
    answer: from flagpole

Check it for mistakes, and then play it:

    $ out/headline check monday.txt
    Cat up a pole: 2 lines of 13½, 3 facts. Its answer passes.
    $ out/headline play --stories monday.txt --results class.jsonl

1. Type `Ann` and press Enter. Press Enter again to open the story.
2. Type `Firefighters save cat`. The screen says "18 of 13½, 4½ over".
3. Press Tab for hints, and Enter to take "Firefighters → Crews".
4. Press End and then Enter to start the second line, and type `from pole`.
5. Press Enter to file the headline, which passes. Press Enter for the list of stories, and q to quit.

The report now has Ann's result:

    $ out/headline report class.jsonl
    Cat up a pole: 1 of 1 passed
    Student  Result  Tries  Hints  Headline
    Ann      passed      1      1  Crews save cat / from pole

## Writing a headline

Every character has a fixed width, and a line's count is the sum of them.

| | ½ | 1 | 1½ | 2 |
|-|-|-|-|-|
| Lower case | f l i t j | the rest | m w | |
| Capitals | I | | the rest | M W |
| Digits | 1 | the rest | | |
| Others | space . , ; : ! ' ( ) - | the rest of ASCII | % & @ | — |

A no-break space or a word processor's hyphen counts ½ too. Invisible characters, such as a soft hyphen, are dropped from headlines and story files.

| Key | What it does |
|-|-|
| Enter | Starts the next line. On the box's last line, it files the headline |
| Ctrl-S | Files the headline from any line |
| Tab | Opens the hints. Up and Down choose a swap, and Enter takes it |
| Ctrl-T | Shows the table of widths |
| Ctrl-_ | Undoes typing or a swap |
| Page Up, Page Down | Scrolls a long story, or the accepted words in the hints |
| Esc | Goes back to the list of stories, where q quits |

A fact needs one of its words whole, but case, the punctuation around the word and a final 's don't matter. The hints list the words for each missing fact, and the swaps that would make a long line fit. Remarks on awkward breaks and empty lines are only advice.

## Writing stories

`--stories` replaces the built-in stories, which are in [src/stories.txt](src/stories.txt). A file with a mistake is refused whole, and you're told the line of one mistake at a time.

- A `fact` has a label, and the words or phrases that give it. Any one of them will do.
- Words between commas are offered as swaps for each other. A semicolon starts another such group, so "rescued" never becomes "save".
- `synonyms` are optional, and give swaps for words that aren't facts. Some common ones are built in.
- The `answer` is optional, with one for each line. It has to pass, which shows that the story can be done. A student sees it after passing.

## Collecting results

Every headline that's filed is added to the results file, unless it's blank. That file is `results.jsonl` if you don't name one, and the program refuses one that holds something else, such as your stories. A class can share one file, or hand in one each, since `report` takes any number.

A student's result comes from their last headline that now passes, or else their last try. For a spreadsheet, run `out/headline report --csv class.jsonl > marks.csv`. That also has the remarks, the time, the result that the student was shown (Seen) and the reason for a spike.

## Marking

No list of words is complete, so you can overrule a verdict, even while the class plays:

    $ out/headline mark --stories monday.txt --results class.jsonl

Choose a story to see each distinct headline that fits, with its result, its missing facts and who filed it. Open the story again to see what has been filed since.

| Key | What it does |
|-|-|
| a | Accepts a word or a run of words for a missing fact, after showing what would then pass |
| s | Spikes a pass, with a reason that students will read |
| t | Lists the story's rulings, where Enter takes one back |
| r | Shows the story and its words |
| w | Lists everyone who filed the headline |
| Esc | Cancels, or goes back to the list of stories, where q quits |

An accepted word works as if its fact listed it after a semicolon. A spike turns a headline down for everyone, along with its copies, which are the headlines that differ from it only in stray spacing or invisible characters. Capitals, punctuation and the place of a line break make a different headline.

Rulings are added to the results file. Those that stand apply to every filing for their story, earlier or later, and the report lists them. Students get them at their next start, and needn't file again.

## Limits

[NOTES.md](NOTES.md) has the finer rules. These are the limits that are likeliest to surprise you.

**Students and results**
- **There are no passwords.** A student can type any name, and anyone who can write to the results file can edit it, make a ruling or take one back.
- Students are known by name, without case. So "Pat O'Brien" and "Pat O’Brien" have a row each, since their apostrophes differ.
- A ruling counts only where its file is read. If Ann and Bob file one headline in a file each, and you spike it in Ann's, a report on both files has both as spiked. But Bob's own list, and a report on his file alone, still show a pass. So may the screen of a student who was already playing.
- "Last" and "later" go by the saved times, which come from each computer's clock.
- The spreadsheet puts an apostrophe before anything that could run as a formula, even in a headline.
- A file is taken for results if just one line looks like the start of a filing, even a lone `{`. So some other files could be added to.

**Facts and story files**
- Facts are found by their words alone, so a headline can pass and still be nonsense.
- A sign after a word is dropped, so "School gets A-" gives `fact: Grade = A+`.
- A comment after a fact's words joins the last of them, so "Kitten" doesn't give `fact: Who = cat, kitten # or tabby`. An indented line with a misspelled heading, such as `facts:`, joins it too, and its own fact is lost. `check` notices neither.
- If a story changes, a filing is still judged by the story as it was, with the rulings that stand now. A student's own list shows a pass only if the headline also passes the story as it is. Stories and facts are known by title and label, without case, so a ruling doesn't follow one that's renamed.
- The two invisible joiners that some languages spell with, U+200C and U+200D, aren't dropped. Each counts 2, is part of the word that it touches and makes a different headline.

**Swaps and breaks**
- A swap has to suit an "a" or "an" before it, but this goes by whether it begins with a, e, i, o or u. So it allows "an unit", withholds "an hour", and takes the A of "Plan A" for an article. No other grammar is checked.
- A swap passes a name's capital on, so "big Wilhelmina" becomes "big Hog".
- A swap doesn't mend an ending, so "Children's ward" can become "Kids's ward". A synonym that's listed with its own ending, such as `kids'`, does replace the old one.
- Single quotes are found by where the apostrophes are. The one in '99 or 'cause is taken to open a quote, so "'99 youngsters' ward" can become "'99 kids'' ward". For breaks, even the one in '90s opens a quote, so a break after "'90s kids'" isn't flagged.
- Awkward breaks are found by a fixed list of English words, so some are missed, and the month of May is flagged.

**Results from earlier versions**
- A filing from before marking has its missing facts read from its remarks. If its story has changed since, a label with a comma in it may show as two.
- A filing that was saved with invisible characters keeps the verdict that they gave it, unless a ruling changes that. A word that you accept from it also counts without them, in any filing.

## What's proved, and what's only tested

What's proved holds for every input, unless the program crashes or runs out of memory. It's proved that no headline can crash it while being judged, ticked, counted, drawn in its box or searched for remarks and swaps. Nor can a line of results while being read.

The limits above still apply, so "the rulings" are always those in the files that were read. For a filing from before marking, whether it fit and which facts it lacked are read from its remarks, and that's only tested.

### The count and the words
It's proved that:
- A headline's lines are all that was typed, and a line's count is the sum of its widths in the table. A no-break space or a word processor's hyphen counts ½, and only an accent is free.
- No word is cut out of a longer one, run together with the next, left out or put out of order.
- Punctuation around a word isn't part of it, except before a number. A hyphen ends a word just when there's another beside it.

Dropping invisible characters is only tested, as are the other widths outside ASCII and which of those characters are letters or spaces. So are taking off an 's, keeping a number's sign, joining a word that's broken at its hyphen, and which spellings are the same word.

### The verdict
It's proved that:
- A headline passes exactly when it has no more lines than the box, each line fits, each fact has an accepted word or phrase, and it isn't spiked.
- A fact is ticked exactly when it's there, and is otherwise named as missing.
- A line's tally has its count, and says "over" exactly when it doesn't fit.
- There are no faults exactly when the headline passes. Each line that's over is named, with how far, and a spike's reason comes first.
- No ✓ or ✗ in the remarks under the box goes against the verdict.

Reading a story file, drawing the screen, the keys, the editor and flagging awkward breaks are only tested.

### Swaps
It's proved that:
- A swap replaces the words that it shows with a listed synonym, changes nothing else, and keeps the rule on "a" and "an".
- It makes a line that was over fit, and loses no fact. It takes out no round, square or curly bracket, and no straight or curly double quote. These are checked for each swap on every call.
- Every listed swap that does all this is offered, unless it repeats a word, cuts a listed phrase, spans a line break or is held back by the check on quotes and brackets.

It's only tested that this check keeps other quotes and brackets in pairs, and holds back no good swap. Tests alone also check a swap's endings and capitals, ignoring case and accents for "a" and "an", and the list on the screen.

### Filing
It's proved that:
- A headline that isn't blank is sent to be saved once, with the student's name, the story's title and the verdict.
- A student is told that it's filed only if its line was added to the results file.
- Nothing in the program rewrites or removes a file.
- A file that's blank, or has a whole filing or ruling, is never taken for something else.
- Nothing that a student does takes a pass off their list.
- On signing in, they have a pass exactly when one of their filings passes under the rulings, and also passes the story as it is now, with or without its invisible characters.

It's only tested that a saved line survives other students, a failing disk and a power cut, that a file which a crash spoiled still opens, and that a file of stories or marks is refused. Tests alone also check counting hints, reading earlier work at the start, which headline goes back on the desk, and whether the list says "sent back" or "spiked".

### Rulings
It's proved that:
- A ruling stands exactly when it wasn't taken back or made again later. Each counts once, oldest first.
- A student's story keeps its box, and gains just the words and spikes that stand for it.
- Stray spacing, a space's kind and an invisible character other than a joiner never make a different headline. Any other difference does.
- A headline or a filing is spiked exactly when a copy of it was spiked for its story, and no copy's spike has been taken back since.
- No ruling passes a filing that was over, or that has no listed or accepted word for a fact. While its story is unchanged, a filing has the result that its headline would get on the desk.

Tests alone check when two accepted words are the same ruling, and that a new ruling is dated after the others in its file. They also check taking invisible characters out of a saved word, title or label, and an accepted phrase's effect on breaks and on which swaps read well.

### The marking screen
It's proved that:
- Given a story's filings and rulings, the list has every headline that fit, and no other.
- Copies that fit are one entry for each result that they have, and a student is named only under a result that their own copy has.
- A ruling is sent to be saved at most once, and is called saved only if its line was added to the results file. `mark` doesn't make that file as it starts.

The rest is only tested. That includes finding the story's filings, the list's order and missing facts, naming each student once, and showing what a word would pass. It also includes that the ruling saved is the one you chose, that a spike needs a reason, and that a ruling survives a failing disk or a power cut.

### The report
It's proved that:
- Every whole record in every file is read, and any other line that isn't blank is counted as damaged.
- Each filing counts once, in the one row for its student and story.
- That row has their last filing that passes under the rulings in all the files, or else their last try, with its result and the totals of their tries and hints.

Printing the table, the spreadsheet and the warning about a damaged line is only tested. So is that a ruling's line is never taken for a filing.

### How it's tested
Words, verdicts, swaps, the screen, the report and whole lessons of filing and marking are compared with a plain model, which is a second, simpler version of the rules. Saving is tried with several students and a teacher at once. The built program is run with 30 students, 2,000 stories and 50,000 earlier results, and marks a story with 50,000 filings and 600 rulings.

To run it all, use `stet prove --thorough` and then `stet test --thorough --scripts`.
