# Notes

## Rules that must always hold
1. My headline passes only if it has no more lines than the box, and every line fits by the exact count. Half a unit over is over.
2. My headline passes only if every required fact has one of its accepted words, as a whole word. Part of a word never gives a fact.
3. A headline that fits and has every fact is never turned down, unless my teacher has spiked it or a copy of it. A spike catches no other headline, and taking it back lifts it from every copy.
4. A swap that I'm offered makes its line fit.
5. A swap that I'm offered never loses a fact that I had, even one that I had by a word that my teacher accepted.
6. Once I'm told that my headline is filed, my teacher gets it, with the verdict that I saw, even if the whole class files at once.
7. Playing never spoils a file of stories or marks, and never locks a class out of its own results.
8. No ruling passes a headline that was over when I filed it, or that has no listed or accepted word for a fact.
9. While a story is unchanged, my result depends only on what I filed and the rulings that stand. If my class shares one results file, the report on it, the marking screen and my list at my next start all agree on that result.
10. Marking never changes or loses a filing, or touches the file of stories.
11. Apart from the two joiners, no invisible character in my headline or my story changes a count or a verdict, or gets me past a spike. No stray spacing or kind of space gets me past one either.
12. Whichever kind of line break my story file has, I get the same stories or the same refusal.
13. A swap that I'm offered never doubles a possessive ending, or leaves half of a pair of quotes or brackets. The limit is that the apostrophe in a word such as '99 is taken to open a quote, so a later plural's apostrophe can be doubled, as in "'99 kids'' ward".

## Other rules

### Counting and words
- Every space counts, even at the end of a line. Enter drops the spaces beside the break that it makes, no-break ones too.
- An accented letter counts as its plain one, a curly quote as a straight one, and £, €, ¥, ¢ and – count 1. Any other letter from outside the table counts 1 in lower case and 1½ as a capital, and anything else counts 2.
- Accents matter to a word, as do $, % and a number's sign, even inside brackets or quotes. The marks -, − and – and a word processor's hyphens are all the same, and so are ', ‘ and ’.
- Only spaces, line breaks, long dashes and rows of two or more hyphens separate words, in a headline or a teacher's list. Such a row is never a minus sign, and each of its hyphens is counted. A word that's broken at its hyphen is one word, and a phrase gives its fact even across a line break.
- The invisible characters are Unicode's default ignorable ones. A space is whatever Unicode calls white space, so a blank symbol, such as the Braille blank, isn't one.

### Story files
- Any kind of line break ends a line, and counts in line numbers. That includes a soft return (U+2028), U+2029, U+0085, a vertical tab, a form feed and a lone carriage return.
- An indented line is refused if it begins with `#` or a heading such as `fact:`, since that's likely a slip.
- A comma between two digits is part of a number, even in a list.

### The desk
- A line that's wider than the screen is shown only around the cursor, or from its start.
- A break is awkward inside a listed phrase, or after a hyphen, an article, a preposition, a conjunction, a helping verb, any word that ends in n't, a title, a possessive or a number in digits that counts the next word. A number isn't taken to count a word from those lists, other than "am", "May" or "per". A break after a comma, a dash or another pause is never awkward. The lists are in src/breaks.stet.
- Four remarks fit under the box, faults first. One that's wider than the screen is cut short, unless it's a fault of a spiked headline. Filing shows them all in full. While the hints are open, the remarks give way if the box needs their rows.

### Hints
- The hints take the story's place, so the box and its counts stay in view. If they don't all fit, the screen says which keys show more. At 80 by 24 there's room beside them for a box of six lines, and a taller one scrolls to the line of the chosen swap.
- A hint is one swap, so if no one swap makes a line fit, none is offered for it. A swap never repeats a word that the headline has, replaces part of a listed phrase, or spans a line break.
- The "a" or "an" before a swap is found as any word is, even at the end of the line above, and punctuation after it is ignored. Case and accents matter neither in it nor in the synonym.
- A swap leaves its word's period behind, so "Calif. wins" can become "CA. wins".
- For a swap, a single quote opens at an apostrophe before a word, other than 'em, 'til, 'tis or a decade such as '90s, and closes at the next one after a word. But if that could be a plural's, and a later one couldn't, the later one closes it, as in "'Kids' ward' shut". An apostrophe that closes a quote is no word's ending, so it stays.
- A phrase with a quote mark or a bracket between its words, as in "(swimming) pool", still gives its fact, but gets no swap. Marks around the whole phrase stay. Nor is there a swap for a word with a bracket or a double quote in it, as in "401(k)", or to a synonym that's listed with half of such a pair. An apostrophe in a listed phrase stops its swap only if it's all that could close an open quote, as in "'Kids' ward shut".
- A swap may lead to a spiked headline, which then shows its reason.
- A hint is counted each time that Tab is pressed on a headline that doesn't pass, and the count is saved with the next filing. Quitting or a save that timed out may skew the counts of hints and tries.

### Filing
- If a save times out, the student is told to file again, and both tries may be in the report.
- Enter on a pass goes back to the list, at the next story that isn't passed. After the last story, that search goes on from the first.
- A draft that wasn't filed is lost when the program ends. A student who comes back finds the headline that their result comes from, without any invisible characters that were saved in it.
- If the story's own answer is spiked, it's no longer shown.

### The results file
- Neither `play` nor `mark` will start if it can't open the results file to write, and `mark` needs it to exist.
- At the start, and only then, a file is refused if it has text but no line that's a filing, a ruling or the start of a filing. It's named, and left untouched. An empty file opens, and so does one whose start a power cut has turned to zeros.
- A title or a fact's label that was saved with invisible characters is the same as one without them.

### Copies
- Stray spacing is any space at either end of a line, how many spaces a gap has and of what kind, and any line that's empty or has only spaces. A gap against none, as in "car wash" and "carwash", makes a different headline.
- The marking screen and the lists of rulings show a headline with no stray spacing. A student's desk, their row in the report and the spreadsheet have its spaces as they were typed.
- Each copy is counted and read as it was typed, so it may miss the result that the others share. Its spaces or empty lines may put it over. Or a space or an empty line after a line's final hyphen may part a word, as in "ex- / goats", and so gain or lose a fact.

### Marking
- If two facts of a story have one label, a word that's accepted for it gives both.
- The words that a teacher can accept from an entry are those of its first copy that fit. An accepted run of words is kept as the student spelled it, without the punctuation between its words.
- The list has headlines that are sent back first, then passes, then spiked ones. Within each, most students come first, and then the earliest filed.
- A headline has an entry for each result that its spacing or a change of story has given it, if any copy with that result fit. A student whose copy was over is named, and counts in the order, under an entry that's sent back or spiked.
- An entry names its first twelve students, and counts the rest.
- Two rulings are the same if they accept the same words for the same fact, or spike copies of one headline. The latest one, or its taking back, counts, so a ruling can be made again. Within one results file that's the last to be made, whatever the clocks say.
- Taking back a word takes back each pass that needed it, even if the file of stories has listed that word since.
- A headline stays spiked whatever words are accepted or taken back. A filing that was turned down only for its spike passes if the spike is taken back.
- The marking screen also reads the results again before it shows what a word would pass, and as it saves. If a save times out, the teacher is told that the ruling may have been saved.

### The report
- A filing counts once, even if it's in two files. Two are the same only if all that's saved of them is.
- Students who filed nothing are left out, and so are the rulings for a story that has no filings in the report's files.
- The report names any damaged line, leaves it out, and exits with 1. A student's screen and the marking screen skip such a line silently.
