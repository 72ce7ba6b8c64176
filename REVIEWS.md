# Reviews

## 2027-01-07, after the ticket on stray spacing

I ran the built program on a terminal. I tried copies with each kind of space, old spikes on two copies, pasted and invisible characters, hyphens at a line's end, swaps, tall and huge boxes, and screens from 1 by 1 to 300 by 80. I tried two teachers at once, a spike during play, rulings dated far ahead, and one results file for each student. I also tried a results file that was torn, locked, moved, linked, piped or given twice, and story files with each kind of line ending. Nothing panicked, no filing was lost, and no stray spacing got past a spike.

### Bugs, worst first

**1. A swap to a word that's listed with an 's or an apostrophe is garbled, or withheld.** Each story has one line. Type the headline, and press Tab.

| The story has | Headline | Right answer | What it did |
|-|-|-|-|
| `width: 14`, `synonyms: McDonald's, McD's` | McDonald's closes | McD's closes | Offers "McDonald → McD's", and Enter leaves "McD's's closes" |
| `width: 16`, `fact: Whose = children's, kids'` | Children's ward shut | Kids' ward shut | Offers "Children → Kids'", and Enter leaves "Kids''s ward shut", marked ✓ |
| `width: 14`, `fact: Who = McDonald's, McD's`, `fact: What = closes` | McDonald's closes | McD's closes, which counts 12 and passes if it's typed | "There's no swap to offer. Cut a word." |

README.md says that words between commas are offered as swaps for each other. NOTES.md lets a word's 's stay behind, but here the teacher listed both words whole, and the hint writes a word that nobody listed.

**2. A rare line break in a story file loses a required fact, with no warning.** In this file, `<LS>` is U+2028, the line separator that some editors and word processors put in for a soft return, and show as a new line.

    story: Cat
    width: 12
    lines: 1
    text: A cat was saved.<LS>fact: Who = cat
    fact: What = saved
    answer: Cat saved

The story should have both facts, or the file should be refused, as it is when an indented line would swallow a fact. But `check` says "1 fact. Its answer passes.", the story's text ends with "fact: Who = cat", and "Dog saved" is filed as a pass. `check` says the same with a lone carriage return or a vertical tab there.

**3. An invisible character beside a word in a headline hides its fact.** In "Goats at the library", paste "Goats eat / library roses" with a zero-width space (U+200B) after "Goats". It fits and shows every fact, so it should pass, by rule 3 in NOTES.md. A story file drops such characters for the same reason. But it's sent back with "Missing: Who did it.", and Tab suggests "goats", which is on the screen. A direction mark (U+200E) or a soft hyphen loses a fact too. So does the invisible U+FE0F that ends many emoji: "roses❤️" and "roses‼️" are sent back, though they pass without it, as does "roses🌹".

### For the owner to decide

These follow from README.md or NOTES.md, but could hurt a user. I saw each one.

- **With one results file each, the screens disagree with the report.** Ann and Bob file "Roses eat / library goats" in their own files, and the teacher spikes it in Ann's. A report on both has Bob as spiked. But his list still says "passed" at his next start, and `mark` on his file shows a pass and no ruling. Rule 9 says that all three agree, which holds only for one shared file.
- **A student who is already playing doesn't get a spike.** They file the spiked headline and are told "Passed. It goes in the paper!", while the report says "spiked".
- **A headline that looks the same can get past a spike.** With "Roses eat / library goats" spiked, it passes with a thin space (U+2009) for its first space, or with a space and then U+200B or U+034F after "eat". `mark` lists each as a new headline.
- **A stray space can still gain or lose a pass,** which is the open question in NOTES.md. "Library roses ex- / goats eat" is sent back, and passes with a space after the hyphen. `mark` shows that headline twice, spelled the same. A student whose spaces put a copy over isn't named under the others' pass, so `mark` doesn't show them at all.
- **A sign after a word is dropped as punctuation.** With `fact: Grade = A+`, both "School gets A-" and "Mayor gets a car" pass, and `check` gives no warning of such a word.
- **Old filings are slow to judge once their story's labels have changed.** With 50,000 filings from before marking and 300 accepted words, both written by a script, the report took 17 s, against 0.5 s with the labels unchanged. With 1,000 filings and 30 words it took 0.04 s.
