# Notes

## Open questions
- **Which table of widths?** The spec gives none. This uses the usual copy desk count, in half units, and a teacher can't change it.
- **Does an awkward break or an empty line fail a headline?** The spec names two conditions for a pass, so those two decide. The rest is advice.
- **Can the teacher trust the results?** There are no passwords. A student can type any name, and can edit a results file that they can write to.

## Rules that must always hold
1. My headline passes only if it has no more lines than the box, and every line fits by the exact count. Half a unit over is over.
2. My headline passes only if every required fact has one of its accepted words, as a whole word.
3. A headline that fits and has every fact is never turned down.
4. A swap that I'm offered makes its line fit.
5. A swap that I'm offered never loses a fact that I had.
6. Once I'm told that my headline is filed, my teacher gets it, with the verdict that I saw, even if the whole class files at once.
