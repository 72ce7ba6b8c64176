# Notes

## Open questions
- Saved filings are to keep their verdicts, and no invisible character is to change one. Those clash if a teacher once accepted a word that had such a character. It now counts as typed plainly too, and by rule 9 that also passes a saved filing that has the plain word. Should that filing stay sent back, though the same headline would pass today?

## Rules that must always hold
1. My headline passes only if it has no more lines than the box, and every line fits by the exact count. Half a unit over is over.
2. My headline passes only if every required fact has one of its accepted words, as a whole word. Part of a word never gives a fact.
3. A headline that fits and has every fact is never turned down, unless my teacher has spiked it or a copy of it.
4. A swap that I'm offered makes its line fit.
5. A swap that I'm offered never loses a fact that I had, even one that I had by a word that my teacher accepted.
6. Once I'm told that my headline is filed, my teacher gets it, with the verdict that I saw, even if the whole class files at once.
7. Playing never spoils a file of stories or marks, and never locks a class out of its own results.
8. No ruling passes a headline that was over when I filed it, or that has no listed or accepted word for a fact.
9. While a story is unchanged, my result depends only on what I filed and the rulings that stand. The report, the marking screen and my list at my next start all agree on it.
10. Marking never changes or loses a filing, or touches the file of stories.
11. No stray spacing or kind of space gets a headline past its spike, and nor does any invisible character but the two joiners.
12. A spike never catches a headline that differs in any other way, and taking it back lifts it from every copy.
13. Whichever kind of line break my story file has, I get the same stories or the same refusal.
14. Apart from the two joiners, no invisible character in my headline or my story changes a count or a verdict.
15. A swap that I'm offered never doubles a possessive ending, or leaves half of a pair of quotes or brackets.

## Other rules
- The table of widths is the one in README.md, and a teacher can't change it.
- Every space counts, even at the end of a line. Enter drops the spaces beside the break that it makes, no-break ones too.
- An accented letter counts as its plain one, a curly quote as a straight one, and £, €, ¥, ¢ and – count 1. Any other letter counts 1 in lower case and 1½ as a capital, and anything else counts 2.
- Words are compared without case, the punctuation around them or a final 's. Accents matter, as do $, % and a number's sign, even inside brackets or quotes. The marks -, − and – and a word processor's hyphens are all the same, and so are ', ‘ and ’.
- Only spaces, line breaks, long dashes and rows of two or more hyphens separate words, in a headline or a teacher's list. Such a row is never a minus sign, and each of its hyphens is counted. A comma, slash, en dash, single hyphen or row of dots with no space beside it doesn't separate words, since a desk wouldn't let a student drop a space to make a line fit. A word that's broken at its hyphen is one word.
- A phrase gives its fact even across a line break, though that break is flagged.
- Facts are found by their words alone, so a headline can pass and still be nonsense. The report has the headline, for the teacher to read.
- Awkward breaks and empty lines are only advice, and never fail a headline.
- A break is awkward inside a listed phrase, or after a hyphen, an article, a preposition, a conjunction, a helping verb, any word that ends in n't, a title, a possessive or a number in digits that counts the next word. A number isn't taken to count a word from those lists, other than "am", "May" or "per". A break after a comma, a dash or another pause is never awkward. The word lists are English, and are in src/breaks.stet.
- Four remarks fit under the box, faults first. Filing shows them all. While the hints are open, the remarks give way if the box needs their rows.
- A hint is one swap, in a line that's over. If no one swap is enough, none is offered. A swap never repeats a word that the headline has, replaces part of a listed phrase, or spans a line break, even if it would be enough.
- A swap has to suit an "a" or "an" just before it, as README.md says. That article is found as any word is, so punctuation after it is ignored, and an accent on it is too. No other grammar is checked, and a word's period stays behind, so "Calif. wins" can become "CA. wins".
- For a swap, a single quote opens at an apostrophe before a word, other than 'em, 'til, 'tis or a decade such as '90s, and closes at the next one after a word. But if that could be a plural's, and a later one couldn't, the later one closes it, as in "'Kids' ward' shut".
- No swap is offered for a word with a bracket or a double quote in it, as in "401(k)", or to a synonym that's listed with half of such a pair. An apostrophe in a listed phrase stops its swap only if it's all that could close an open quote, as in "'Kids' ward shut".
- A hint is counted each time that Tab is pressed on a headline that doesn't pass. The count is saved with the next filing.
- There are no passwords, so a student can type any name, and can edit a results file that they can write to. The counts of hints and tries are a guide, which quitting or a save that timed out may skew.
- Every filing is recorded, whether it passes, is sent back or is spiked, except that a blank headline isn't filed. A later try never takes a pass away. If a save times out, the student is told to file again, and both tries may be in the report.
- A draft that wasn't filed is lost when the program ends. A student who comes back gets their last headline that now passes, or else their last try, in the report's order.
- Students are known by name and stories by title, both without case. A title or a fact's label that was saved with invisible characters is the same as one without them. If a story has changed, a filing is still judged by the story as it was then, with the rulings that stand now. A student's list keeps such a pass only if that headline also passes the story as it is.
- A filing that was saved with invisible characters is still read with them, so it keeps its verdict. It goes back on the desk without them, and a student's list keeps its pass if it passes the story either way.
- `--stories` replaces the built-in stories. A file with a mistake is refused whole, with the line of one mistake at a time.
- A comma between two digits is part of a number, even in a list.
- Neither `play` nor `mark` will start if it can't open the results file to write.
- The report counts a filing once, even if it's in two files. Two are the same only if all that's saved of them is. It takes the last try by the clocks of the students' computers, and leaves out students who filed nothing. It names any damaged line, leaves it out, and exits with 1. A student's screen and the marking screen skip such a line silently.
- Facts are known by label, without case. So if two facts of a story have one label, a word that's accepted for it gives both.
- An accepted run of words is kept as the student spelled it, without the punctuation between its words. If it came from an old filing with invisible characters, it's accepted both with and without them.
- Copies with one result are one entry on the marking screen, which is listed if any of them fit. So a student whose copy was over is named, and counts in the order, under an entry that's sent back or spiked, but never under a pass.
- The words that a teacher can accept from an entry are those of its first copy that fit.
- Two rulings are the same if they accept the same words for the same fact, or spike copies of one headline. The latest one, or its taking back, counts. Within one results file that's the last to be made, whatever the clocks say. Between files it goes by the teachers' clocks.
- A headline stays spiked even if the word that passed it is taken back. A student who files a spiked headline is shown "spiked", and that filing passes if the spike is taken back.
- A swap may lead to a spiked headline, which then shows its reason. If the story's own answer is spiked, it's no longer shown.
- The marking screen reads the results again when a story is opened, before it shows what a word would pass, and as it saves. If a save times out, the teacher is told that the ruling may have been saved.
- The report lists no rulings for a story that has no filings in its files.
