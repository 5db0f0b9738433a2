# Reviews
The three bugs below have since been fixed, and a page with one bad line is now protected at OUT. The
two open questions are settled as the program has them, and the other gaps stay as limits.

## 2027-01-08, at 45c719d

### Bug: a brace or a `|` that's taller than one line breaks up and reorders the lines beside it
Open this page and press `e`. It has two level lines, with a brace between their halves:

    word 0 0 80 20 Smith
    word 106 0 185 20 drowned
    word 0 25 80 45 Jones
    word 105 25 185 45 saved
    word 88 0 98 45 }

**The right answer** is the line `Smith drowned` and then the line `Jones saved`, wherever the brace
goes. NOTES.md's rule 7 says that a printed line is exported whole and in order, whichever of its words
are tall. None of README.md's limits applies: there's no slope, headline or footnote, and it's the
words that move, not just the mark.

**The program exports** this, as one block and with no `!`:

    drowned
    Smith } saved
    Jones

It does the same with `|` for `}`, and with `--slope 0`. With `I`, the lines are `Smith I drowned`,
`Jones` and `saved`. The export is right if the brace is one line high, or if `drowned` starts at 105.

Old newspapers brace their lists, and a scan may read a piece of a printed rule as `|`. Of 100 generated
six-line tables with a `|` beside four of the lines, 70 came out wrong. Without that `|`, none did.

### What was tried
All of it was in the built program, on a terminal, with generated pages and the gazette. There were no
real scans. Nothing else was found wrong.
- **Cuts and repairs:** 2,150 random choices and undos on 86 pages, 593 of them above repairs. The
  blocks, the number of ✎ marks and the count agreed with a separate model of README.md's rules.
- **Slopes and lines:** 400 typeset pages of two to six columns, ragged and justified, up to 3° askew.
  Also 800 columns with specks, or with a tall `|` or `I` in the margin, and a large initial.
- **Files:** a byte-order mark, a page cut short or given twice, an export as the page, control
  characters in words and the largest coordinates. OUT as a link, a folder, a pipe or a full disk, and
  the page moved or linked to OUT during the session.
- **Keys:** random keys while the terminal was resized, with as little as one row or column. Pasted text
  and near misses for `y` in the question about OUT.
- **Size:** 25,000 words as a newspaper, a ruled table, one block, one row and one column. Each opened,
  and took a change, within half a second.

### For the owner to decide
README.md or NOTES.md already names these gaps, so they aren't counted as bugs. Each was seen, and could
hurt.
1. **A repair at a blocked gutter is passed over if a new word is in its way,** though the ticket's
   second rule would take it. Take two columns with a speck between them and a headline over them. Cut
   off the headline, cut the gutter, and then move the first cut halfway down the page. The top half is
   read straight across again, and it says `0 of 1`. This is an open question in NOTES.md.
2. **The ticket's case 8 needs `g` twice.** As it's written, the chosen gutter is replaced, no count is
   shown, and the blocks have 960, 960 and 1,921 words. This is the other open question.
3. **A blocked gutter can send words to the wrong column without listing them.** With a column of 10
   lines between two of 160, and a speck in each gutter, `g` offers one cut with `0 words in its way`.
   It halves each of the ten lines, and joins the halves to the neighbors' lines. Beside a ragged
   margin, a long line's last word went to the other side, and wasn't listed either.
4. **A page that's more than 3° askew gets no warning.** Two columns of 160 lines at 3.5° show
   `slope 3.00°`, are read as one block, and have no gutter for `g`.
5. **A page with one bad line isn't protected as a page.** If it's named as OUT, the question calls it
   "other text", and `y` replaces it.
6. **A word that's hyphenated over two lines stays in two parts,** so `/shipwreck` doesn't find `ship-`
   and `wreck`.

One more isn't named anywhere, and is too far from a real page to count as a bug. 25,000 specks inside
one word box as large as the page, with no text, took 26 s and 5.3 GB to open. A page of 25,000 words
with such a box and 5,000 specks took 0.5 s.

## 2027-01-08, a second review, at a6ce575
The code hasn't changed since the review above, so its bug is still open. These two are new.

### Bug 1: a large initial that shares a box with its word scrambles the story's opening
Open this page and press `e`. The T of `THE` is two lines deep, and the scan has read `THE` as one
word. So its box is as deep as the T, and the second line starts under `HE`:

    word 0 0 85 45 THE
    word 95 0 175 20 barque
    word 45 25 140 45 struck
    word 0 50 60 70 last
    word 68 50 175 70 Tuesday

**The right answer** is `THE barque`, `struck` and `last Tuesday`. README.md says that a large initial
begins the highest of the lines close beside it, and NOTES.md's rule 7 says that a printed line is
exported whole and in order, whichever of its words are tall. The page is level and has no headline.

**The program exports** this, as one block and with no `!`:

    barque
    THE struck
    last Tuesday

The two lines can also be shuffled together. This page reads `ANOTHER barque was` and `lost on Tuesday`,
and is exported as `ANOTHER lost on barque was` and `Tuesday`:

    word 0 0 170 45 ANOTHER
    word 180 0 260 20 barque
    word 270 0 320 20 was
    word 45 25 120 45 lost
    word 130 25 170 45 on
    word 180 25 320 45 Tuesday

No gap parts those lines, so the archivist can't mend them. Of 200 generated paragraphs that open with
such a word, two or three lines deep, 130 came out wrong, including every `WE`, `ANOTHER` and
`YESTERDAY`. Of 200 in which the initial had a box of its own, none did.

### Bug 2: a blank written as `____` is taken out of its line
Open this page and press `e`. The blank is just under the foot of the letters, where underscores are
printed:

    word 0 0 40 20 Mr.
    word 50 20 110 22 ____
    word 120 0 150 20 of
    word 160 0 220 20 Leeds

**The right answer** is `Mr. ____ of Leeds`. NOTES.md's rule 8 says that a mark at its usual height,
which only one line could take, is exported in its place in that line. README.md says that a mark joins
a line that has room for it, and a word that it's level with or just clears.

**The program exports** `Mr. of Leeds`, and then `____` on a line of its own, with no `!`. The export is
right if the blank is one unit higher, or if the same box holds `....`.

Withheld names and coupons have such blanks. Of 100 generated paragraphs with blanks among their words,
71 came out wrong. With dashes for the blanks, none did.

### What was tried
All of it was in the built program, on a terminal. There were no real scans, so the pages were set with
tight boxes in about the proportions of Times. Nothing else was found wrong.
- **Lines:** 200 blocks each of prose, headlines over text, advertisements with several sizes in a line,
  price lists with leaders, ditto marks, timetables, score cards and spaced punctuation. Half of them
  had each edge off by up to a unit.
- **Units:** 480 ruled pages with type from 8 to 90,000 units high, up to 3° askew, and with boxes drawn
  around the sloping words. Every export was right. One slope, in the smallest type, was off by 0.06°.
- **Finding:** accents, ligatures, the long s, curly apostrophes, Greek, Cyrillic, Hebrew, Chinese,
  no-break spaces and phrases across a seam.
- **The terminal:** playing, Ctrl-Z and `fg` with a repair unsaved, near misses for the keys in the
  question before quitting, the page from a pipe, and OUT as a device or in a missing folder.
- **Size:** 26,700 words with dotted printed lines, 10,000 specks or a picture's box took half a second
  at most. The slowest were a table with 30,000 separate cell borders, at 5 s, and opening and changing
  a tree 3,000 cuts deep, at 7 s.

### For the owner to decide
README.md or NOTES.md names these gaps too, and the review above doesn't list them. Each was seen.
1. **A speck under a headline keeps it from being cut off.** With `GREAT STORM` over two columns and a
   speck between the headline and the text, there's no gap below it. Cutting the gutter by `g` puts
   `GREAT` before the first column and `STORM` before the second.
2. **Short columns can't be parted if two words run together across their gutter.** Two columns of
   eight lines are read straight across, and `g` finds no gutter.
3. **A table's `*` can get a line of its own if its row has no tall letter.** The row `* ... a.m. a.m.`
   is exported as `*` and then `... a.m. a.m.`, so the note no longer belongs to its train.
4. **Ctrl-C drops repairs that weren't exported, without asking.** An export doesn't save the choices
   either, so a page that's opened again has to be repaired again.
