# Reviews

## 2027-01-07, after the ticket on stray spacing

I ran the built program on a terminal. I tried copies with each kind of space, old spikes on two copies, pasted and invisible characters, hyphens at a line's end, swaps, tall and huge boxes, and screens from 1 by 1 to 300 by 80. I tried two teachers at once, a spike during play, rulings dated far ahead, and one results file for each student. I also tried a results file that was torn, locked, moved, linked, piped or given twice, and story files with each kind of line ending. Nothing panicked, no filing was lost, and no stray spacing got past a spike.

### Bugs, worst first

**1. A swap to a word that's listed with an 's or an apostrophe is garbled, or withheld.** Each story has one line. Type the headline, and press Tab.

| The story has | Headline | Right answer | What it did |
|-|-|-|-|
| `width: 14`, `synonyms: McDonald's, McD's` | McDonald's closes | McD's closes | Offers "McDonald → McD's", and Enter leaves "McD's's closes" |
| `width: 16`, `fact: Whose = children's, kids'` | Children's ward shut | Kids' ward shut | Offers "Children → Kids'", and Enter leaves "Kids''s ward shut", marked ✓ |
| `width: 14`, `fact: Who = McDonald's, McD's`, `fact: What = closes` | McDonald's closes | McD's closes, which counts 12 and passes if it's typed | "There's no swap to offer. Cut a word." |

README.md says that words between commas are offered as swaps for each other. NOTES.md lets a word's 's stay behind, but here the teacher listed both words whole, and the hint writes a word that nobody listed.

**2. A rare line break in a story file loses a required fact, with no warning.** In this file, `<LS>` is U+2028, the line separator that some editors and word processors put in for a soft return, and show as a new line.

    story: Cat
    width: 12
    lines: 1
    text: A cat was saved.<LS>fact: Who = cat
    fact: What = saved
    answer: Cat saved

The story should have both facts, or the file should be refused, as it is when an indented line would swallow a fact. But `check` says "1 fact. Its answer passes.", the story's text ends with "fact: Who = cat", and "Dog saved" is filed as a pass. `check` says the same with a lone carriage return or a vertical tab there.

**3. An invisible character beside a word in a headline hides its fact.** In "Goats at the library", paste "Goats eat / library roses" with a zero-width space (U+200B) after "Goats". It fits and shows every fact, so it should pass, by rule 3 in NOTES.md. A story file drops such characters for the same reason. But it's sent back with "Missing: Who did it.", and Tab suggests "goats", which is on the screen. A direction mark (U+200E) or a soft hyphen loses a fact too. So does the invisible U+FE0F that ends many emoji: "roses❤️" and "roses‼️" are sent back, though they pass without it, as does "roses🌹".

### For the owner to decide

These follow from README.md or NOTES.md, but could hurt a user. I saw each one.

- **With one results file each, the screens disagree with the report.** Ann and Bob file "Roses eat / library goats" in their own files, and the teacher spikes it in Ann's. A report on both has Bob as spiked. But his list still says "passed" at his next start, and `mark` on his file shows a pass and no ruling. Rule 9 says that all three agree, which holds only for one shared file.
- **A student who is already playing doesn't get a spike.** They file the spiked headline and are told "Passed. It goes in the paper!", while the report says "spiked".
- **A headline that looks the same can get past a spike.** With "Roses eat / library goats" spiked, it passes with a thin space (U+2009) for its first space, or with a space and then U+200B or U+034F after "eat". `mark` lists each as a new headline.
- **A stray space can still gain or lose a pass,** which is the open question in NOTES.md. "Library roses ex- / goats eat" is sent back, and passes with a space after the hyphen. `mark` shows that headline twice, spelled the same. A student whose spaces put a copy over isn't named under the others' pass, so `mark` doesn't show them at all.
- **A sign after a word is dropped as punctuation.** With `fact: Grade = A+`, both "School gets A-" and "Mayor gets a car" pass, and `check` gives no warning of such a word.
- **Old filings are slow to judge once their story's labels have changed.** With 50,000 filings from before marking and 300 accepted words, both written by a script, the report took 17 s, against 0.5 s with the labels unchanged. With 1,000 filings and 30 words it took 0.04 s.

## 2027-01-07, a second look

I ran the built program on a terminal, and looked where the review above didn't. I tried the editor's keys and undo, awkward breaks, swaps in phrases and names, slips and encodings in story files, odd student names, signs in the spreadsheet, long spike reasons, a tall verdict, pastes of up to 3 MB and a closed terminal. I sent 75,000 random keys, words, clicks and resizes to `play` and `mark`, six at a time on one file. I also reported on results that were reversed, split across files or saved with CR LF. Nothing panicked, no line of results was damaged, and those reports didn't change.

### Bugs, worst first

**1. An invisible character in a story file makes a fact that no student can type, and `check` approves it.** Here `<VS>` is U+FE0F, which an emoji keyboard puts after ®, ™ or ❤, and which comes along in a paste.

    story: Toys
    width: 20
    lines: 1
    text: Lego sets were stolen.
    fact: What = Lego®<VS>
    fact: How = stolen
    answer: Lego®<VS> sets stolen

"Lego sets stolen" and "Lego® sets stolen" should pass, since NOTES.md says that a story file's invisible characters are dropped. Both do pass with a soft hyphen there, or with nothing. But `check` says "Its answer passes.", and both get "Missing: What.", while Tab suggests "Lego®". U+FE0E and U+034F do the same. Bug 3 above is about headlines, and took story files to be safe.

**2. A swap of a phrase takes out half of a pair of quotes or brackets.** Type the headline, and press Tab and Enter.

| Story | Headline | What it leaves, marked ✓ |
|-|-|-|
| The cheese spill | "Melted" cheese spillage shuts road | "Cheese spillage shuts road |
| Goats at the library | Goats eat library / "rose" garden, all of it | Goats eat library / "flowers, all of it |
| The swimming pig | Crews save / hog in (swimming) pool | Crews save / hog in (pool |

The swap should keep both marks, take out both, or not be offered, since a hint shouldn't put a mistake in a student's headline. The first fits only because a mark is lost: it counts exactly 24, and would be over with its quote closed.

**3. A break after many everyday words isn't flagged.** NOTES.md says that a break is awkward after a preposition, a conjunction, a helping verb or a possessive, and doesn't say that only some count. In "Goats at the library", each of these should get that remark, and gets only "✓ It fits, and it has every fact."

- "Goats behind / library eat roses" and "Goats eat through / library roses", though "Goats near / library eat roses" is flagged
- "Library herd had / eaten roses" and "Library goats may / eat roses", though "Library herd has / eaten roses" is flagged
- "Goats eat while / library roses die"
- "Goats eat their / library roses"

### For the owner to decide

I saw each of these. None breaks a stated rule outright.

- **A slip after a fact's words silently becomes part of its last word.** With `fact: Who = cat, kitten # or tabby`, "Kitten saved" is missing that fact. An indented line with a misspelled heading, such as `facts: What = saved`, is swallowed too, so that fact is lost and "Cat eaten" passes. `check` accepts both files, and doesn't show the words that it read.
- **A swap passes a name's capital on to an ordinary word.** In "The swimming pig", "saves Wilhelmina" becomes "saves Hog". And "saves swine", which would fit exactly, isn't offered, since "saves Swine" is over.
- **One student can become two.** "Pat O'Brien" and "Pat O’Brien" get a row each, one passed and one sent back, though the two apostrophes are the same in a headline. A name that's only a zero-width space is accepted, and its row has no name.
- **The spreadsheet doesn't always have a headline as it was typed,** though README.md says so. To keep it from running as a formula, "-Goats eat,-x" is written as "'-Goats eat,'-x". That seems right, but isn't mentioned.
