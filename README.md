# Make the Headline Fit

A copy desk exercise for the terminal. You get a short news item and a box that won't stretch. Each key that you type is measured, the required facts are ticked off, and awkward line breaks are flagged. A headline passes when every line fits and every fact has an accepted word.

    Mayor Womack faces                               19 of 13, 6 over
    M   a y o r  W   o m  a c ┃k  fa c e s
    inquiry over                                  10½ of 13, 2½ left
    in q u ir y  o v e r ·····┃

Build it with `stet release -o out/headline`, and run `out/headline` in a terminal of 80 by 24 or more. Eight stories are built in.

| Key | What it does |
|-|-|
| Enter | Starts the next line. On the box's last line, it files the headline |
| Ctrl-S | Files the headline from any line |
| Tab | Offers shorter synonyms, and the accepted words for a missing fact |
| Ctrl-T | Shows the table of widths |
| Ctrl-_ | Undoes typing or a swap |
| Page Up, Page Down | Scrolls a long story |
| Esc | Goes back to the list of stories, where q quits |

## The count

| | ½ | 1 | 1½ | 2 |
|-|-|-|-|-|
| Lower case | f l i t j | the rest | m w | |
| Capitals | I | | the rest | M W |
| Digits | 1 | the rest | | |
| Others | space . , ; : ! ' ( ) - | the rest of ASCII | % & @ | — |

## For teachers

Write stories in a text file, such as `monday.txt`. There are more in [src/stories.txt](src/stories.txt).

    # A line that begins with # is a comment.
    story: Cat up a pole
    width: 13.5
    lines: 2
    text: Firefighters rescued a cat from the courthouse flagpole on
      Monday. An indented line continues the one above.
    fact: Who = cat
    fact: What happened = rescued, saved; rescue, save
    fact: Where = flagpole, pole
    synonyms: firefighters, crews
    answer: Crews save cat
    answer: from flagpole

- A `fact` has a label, and the words or phrases that give it. Any one of them will do.
- Words between commas are offered as swaps for each other. A semicolon starts another such group, so "rescued" never becomes "save".
- `synonyms` are optional, and give swaps for words that aren't facts. Some common ones are built in.
- The `answer` is optional, with one for each line. It has to pass, which shows that the story can be done. A student sees it after passing.

Then check the file, have each student play it, and collect the results:

    out/headline check monday.txt
    out/headline play --stories monday.txt --results class.jsonl
    out/headline report class.jsonl
    out/headline report --csv class.jsonl > marks.csv

Without `--results`, they go to `results.jsonl` in the current folder. A class can share one results file, or hand in one each, since `report` takes any number of them. It shows each student's result, tries, hints and headline for each story.

## What's proved

- A line's count is the sum of its characters' widths in the table above.
- A headline passes exactly when it has no more lines than the box, each line's count is within the width, and each fact has an accepted word or phrase among the headline's words.
- Every swap that's offered turns a line that was over into one that fits, changes no other line, and loses no fact. That's checked for each candidate on every call, and it's proved that the check lets through those that meet this and no others. Taking a swap leaves exactly the checked headline in the editor.
- Filing sends the headline on the desk to be saved, with the verdict of those rules, and moves on to showing a verdict only if it was saved.

The proofs take three jobs as given, and those are only tested: splitting a headline into lines, splitting it into words, and choosing what a character outside ASCII counts as.

## What's only tested

Finding candidate swaps, flagging awkward breaks, reading story files, the screens and keys, the results file and the report. Verdicts and swaps are also compared with a plain model. Saving is tested with several students at once, a failing disk and a power cut, and the built program with 30 students, 2,000 stories and 50,000 earlier results.
