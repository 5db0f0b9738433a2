# Reviews

## 2027-01-08, at 45c719d

### Bug: a brace or a `|` that's taller than one line breaks up and reorders the lines beside it
Open this page and press `e`. It has two level lines, with a brace between their halves:

    word 0 0 80 20 Smith
    word 106 0 185 20 drowned
    word 0 25 80 45 Jones
    word 105 25 185 45 saved
    word 88 0 98 45 }

**The right answer** is the line `Smith drowned` and then the line `Jones saved`, wherever the brace
goes. NOTES.md's rule 7 says that a printed line is exported whole and in order, whichever of its words
are tall. None of README.md's limits applies: there's no slope, headline or footnote, and it's the
words that move, not just the mark.

**The program exports** this, as one block and with no `!`:

    drowned
    Smith } saved
    Jones

It does the same with `|` for `}`, and with `--slope 0`. With `I`, the lines are `Smith I drowned`,
`Jones` and `saved`. The export is right if the brace is one line high, or if `drowned` starts at 105.

Old newspapers brace their lists, and a scan may read a piece of a printed rule as `|`. Of 100 generated
six-line tables with a `|` beside four of the lines, 70 came out wrong. Without that `|`, none did.

### What was tried
All of it was in the built program, on a terminal, with generated pages and the gazette. There were no
real scans. Nothing else was found wrong.
- **Cuts and repairs:** 2,150 random choices and undos on 86 pages, 593 of them above repairs. The
  blocks, the number of ✎ marks and the count agreed with a separate model of README.md's rules.
- **Slopes and lines:** 400 typeset pages of two to six columns, ragged and justified, up to 3° askew.
  Also 800 columns with specks, or with a tall `|` or `I` in the margin, and a large initial.
- **Files:** a byte-order mark, a page cut short or given twice, an export as the page, control
  characters in words and the largest coordinates. OUT as a link, a folder, a pipe or a full disk, and
  the page moved or linked to OUT during the session.
- **Keys:** random keys while the terminal was resized, with as little as one row or column. Pasted text
  and near misses for `y` in the question about OUT.
- **Size:** 25,000 words as a newspaper, a ruled table, one block, one row and one column. Each opened,
  and took a change, within half a second.

### For the owner to decide
README.md or NOTES.md already names these gaps, so they aren't counted as bugs. Each was seen, and could
hurt.
1. **A repair at a blocked gutter is passed over if a new word is in its way,** though the ticket's
   second rule would take it. Take two columns with a speck between them and a headline over them. Cut
   off the headline, cut the gutter, and then move the first cut halfway down the page. The top half is
   read straight across again, and it says `0 of 1`. This is an open question in NOTES.md.
2. **The ticket's case 8 needs `g` twice.** As it's written, the chosen gutter is replaced, no count is
   shown, and the blocks have 960, 960 and 1,921 words. This is the other open question.
3. **A blocked gutter can send words to the wrong column without listing them.** With a column of 10
   lines between two of 160, and a speck in each gutter, `g` offers one cut with `0 words in its way`.
   It halves each of the ten lines, and joins the halves to the neighbors' lines. Beside a ragged
   margin, a long line's last word went to the other side, and wasn't listed either.
4. **A page that's more than 3° askew gets no warning.** Two columns of 160 lines at 3.5° show
   `slope 3.00°`, are read as one block, and have no gutter for `g`.
5. **A page with one bad line isn't protected as a page.** If it's named as OUT, the question calls it
   "other text", and `y` replaces it.
6. **A word that's hyphenated over two lines stays in two parts,** so `/shipwreck` doesn't find `ship-`
   and `wreck`.

One more isn't named anywhere, and is too far from a real page to count as a bug. 25,000 specks inside
one word box as large as the page, with no text, took 26 s and 5.3 GB to open. A page of 25,000 words
with such a box and 5,000 specks took 0.5 s.
