# Reading Order Cut by Cut

A search of a newspaper archive can turn up text that leaps from a shipwreck into a soap advertisement.
That's because a scan finds the words on a page, but not the order to read them in. To get that order,
the page has to be cut into columns and articles, and one bad cut runs two stories together.

This full-screen terminal program lets you find that cut and mend it. It doesn't read a picture. It
reads a text file of what the scan found, which is each word with the box around it, and the printed
dividing lines. It then cuts the page again and again along the clearest gaps. You rewind to the bad
cut, choose another, and export the words in their repaired order.

It's proved that the export has every word exactly once, and that no cut passes through a word. How
words are grouped into lines is only tested. [The last section](#whats-proved-and-whats-only-tested)
has both lists in full.

## Repairing a page
Build the program, and open the example:

    stet build
    tmp/main examples/gazette.page tmp/gazette.txt

The first file is the page. The second, called OUT, is where the text is exported. As the program cuts
this page by itself, the shipwreck leaps into the soap:

    and eleven hands were found clinging
    to the

    MARLOW'S SOAP.
    Unequalled for the toilet, the nursery

1. Press Space to watch the page being cut, and Space again to stop.
2. Press `n` until cut 3 is selected. It runs across two columns, because their white space lines up.
3. Press ↓ to highlight the gutter between them instead, and Enter to cut there.
4. Press `e` to export, and `q` to quit.

In tmp/gazette.txt, the story now carries on:

    and eleven hands were found clinging
    to the

    stump of the mizzen, much exhausted
    by the cold. All were brought safely

## The screen
| Pane | What it shows |
|-|-|
| Page | The word boxes, the printed lines and the cuts so far. The highlighted cut's two sides are cyan and yellow, and any words in its way are red. |
| Gaps | Every way to cut the selected region, best first, and then its blocked gutters. ✓ is the one taken. In a bar, ■ is the gap's width and □ is a printed line's bonus. |
| Regions | The tree of cuts. ¶ is an uncut block, ✎ was chosen by hand or carried over, ! seems to break a sentence, and ⊘ has a blocked gutter and isn't cut at one. |
| Text | The text that will be exported, with the seam that each cut made. |

| Key | What it does |
|-|-|
| ← → | Rewinds a cut, or makes the next one |
| Space | Plays the cuts, or pauses |
| `p` | Goes to the cut that made this region |
| `n` | Goes to the next cut marked ! |
| `g` | Highlights the next blocked gutter of the regions marked ⊘, going round |
| `/` | Finds a phrase. If it leaps across a seam, this goes to that cut. Enter alone finds it again. |
| Tab | Switches between Gaps, Regions and Text |
| ↑ ↓ PgUp PgDn Home End | Move in that pane |
| Enter | In Gaps, cuts there. In Regions, goes to the region's gaps. In Text, goes to that cut or block. |
| `u` | Undoes a change |
| `z` | Zooms the page in to the selected region, or out |
| `e`, `q`, `?` | Exports, quits, lists the keys |

An export asks first if OUT has anything in it but the text that would be written, or the text that
this run last wrote. `y` replaces it, and Esc leaves it. An OUT that holds a page is never replaced.
That's any file with one good `word` line, whatever else is in it.

## A page's file
It's UTF-8 text, with a word or a printed line on each line, in any order. Coordinates are whole
numbers in any one unit, with y growing downward.

    # word LEFT TOP RIGHT BOTTOM TEXT
    word 40 170 150 198 WRECK
    word 446 170 540 198 SOAP
    # line X1 Y1 X2 Y2
    line 433 165 434 800

## How a page is straightened
The program measures one slope for the page as it loads it, up to 3° either way. A positive one means
that the text falls toward the right. Each word's box and each printed line keeps its size, and has
its middle turned back around the point (0, 0). All the panes show that straightened page, and the
top line shows a slope that isn't 0. To give the slope yourself, add `--slope -0.5`, with any number
from -3 to 3 that has at most two decimals. `--slope 0` leaves the page as it is.

To measure it, words are joined into *runs*, which follow a line until a space is wider than usual.
The slope is the one that lines up the most pairs of edges, to about a tenth of a word's height. The
tops and bottoms of each run's words give it roughly, and the margins where runs start and end refine
it. Lines that are exactly level have no slope, whatever their margins do.

**A page is turned only if that lines up at least 20 more pairs, plus one for every two runs.** So one
that's level, or has too little text or too little order to show a slope, is left exactly as it is.

Two columns of 60 lines are enough to measure a slope to 0.05°. These are the limits:
- Short columns, centered text and careless boxes show it less exactly. On a page as small as the
  gazette, a slope under about 0.15° may go unnoticed, and in a few short lines any slope may.
- A slope that moves no line by a whole unit goes unnoticed. So does that of a list or a table whose
  words are all more than twice their height apart.
- A margin that steps sideways by a few units can be taken for a slight slope, and so, rarely, can
  very careless boxes.
- Very narrow justified columns, with word spaces about as wide as the gutter, can put the slope off by
  about a quarter of a degree.
- One slope can't straighten a warped page, or clippings that lie at different angles. A page that's
  more than 3° askew is turned by 3° at most.
- Boxes that were drawn around sloping words stay that much larger, so a narrow gutter may score too
  little, and have to be chosen by hand.

## How cuts are chosen
A gap is a straight strip that crosses a whole region and has words on both sides but none in it.
Its score is its width, plus twice the region's median word height if a printed line runs all along
it. A shorter line earns its share of that. The program cuts down the middle of the best gap, and
does the same to each part, left or top first. It stops where no gap scores the median word height,
and reads that block line by line. Stories that no straight gap separates stay in one block, unless
you cut it at a blocked gutter.

The median counts only the words that have a letter or a digit, so dots and dashes don't lower it. A
region with no such word has the median of all its words, but the program leaves it as a block. Gaps
then lists "no cut" first, and you can still choose any of the rest.

## Blocked gutters
A speck between two columns, or two words run together, can leave their gutter with no clear gap.
Press `g` to highlight it, and Enter to cut there. The program never does that by itself, since a
headline blocks a gutter just as a speck does.

A place across a region is *nearly clear* if the heights of the region's boxes that cover it add up to
at most a tenth of the height from its highest word's top to its lowest word's bottom. Take an upright
strip of such places, as wide as it goes, with a place on each side that isn't nearly clear. **It's a
blocked gutter if, as a gap, it would score the median word height, and no real gap within it does.**
It has no score of its own, so Gaps shows `blocked`.

The cut runs down the strip's middle. The region's words that reach to both sides of that are *in its
way*, and the foot of Gaps counts them and lists as many as fit, from the top down. Each word goes
whole to the side that has the middle of its box, or left in a tie, and both parts are then cut as
after any change. The cut breaks off at each box in its way. So do the cuts on the side that such a
box juts into, though it has no effect on the gaps or scores there.

These are the limits:
- It finds no horizontal gap, so a speck between two articles can still join them.
- It finds no gutter beside a very short column, which is itself nearly clear. If such a column is
  between two others, it and both of its gutters can make one strip, whose middle runs through it.
- It finds none in a region that's less than ten times as high as the words that block it. Choose the
  gutter in a larger region, if one has it.
- A ragged margin widens the strip, so the cut may be off the gutter's center. A short word at the end
  of a long line can then go to the next column, and isn't in the way if it's wholly past the middle.
- No word is split or dropped, so a speck is still exported, and run-together words stay together. A
  headline over the gutter is shared out between the two sides, so cut it off first.

## Changing a cut above your repairs
A *repair* is the choice in a region marked ✎ inside the one that you're changing. The cut that you're
replacing isn't one. The new parts are cut automatically, except that each new region, at any depth,
takes a repair in two cases:

1. **It has exactly the words of a repair's region.** It takes the same choice, even "no cut".
2. **Otherwise, the program would leave it as a block, but a repair fits a cut that Gaps lists for it.**
   A repair *fits* if the region has words from both of its sides, the two cuts run the same way, and
   its position is within the listed cut's width, edges included. The region takes the first such cut
   in Gaps, at that cut's own position.

In the second case, a blocked gutter is taken only if a repair that fits it was at a blocked gutter
too, and each word in its way was in the way of such a repair. Otherwise you can still choose it by `g`.

Each choice that's carried over is marked ✎, and several regions may take one repair. **A repair that
can't be carried over is dropped, and only undo brings it back.** If there were repairs, the bottom
line says, for example, `Repairs carried over: 1 of 2`. A repair counts once if any region took it, or
in the second case took a cut that it fits. So one can count though only a part of its cut is left.

## How a block's lines are read
Each printed line is read from left to right with its marks in place, and the lines from top to
bottom. A line is followed from word to word, so it may slope, and words that stand over each other
are kept apart. A mark is a word with no letter or digit, or a tiny one. It joins a line that has room
for it, and a word that it's level with or just clears. Marks that no line takes are read as a row of
their own.

A large initial, a brace, a `|` or any other single character is *deep* if the smaller words beside it
are in several lines. Those lines are read as if it weren't there. **It then goes in the highest line
whose nearest word has half of its height beside it,** at its place from left to right. So does a word
that shares a large initial's box, however wide it is, with any quotation mark before it. If even the
highest of those lines starts under its letters, the word is a line by itself.

A *blank* is a word of underscores, such as `____`. It joins a line that has room for it, even if its
top is below the word beside it by up to a quarter of that word's height. One that's level with the
top third of a line joins it only if it's in a space between two of its words.

The short letters may be small. A mark can be as tall as a word like "was", or stand wholly above it,
as high as the line's tall letters go. If there's no tall letter within eight words or marks, the
program has to guess, since a row of marks just above the line would look the same. Then a high mark
joins the line if it's close by, and clears the word by no more than three quarters of the word's
height. But one that's repeated past the line's end, as in `* * *`, is read as a row unless it comes
down to about the top of the letters.

**If two lines could take a mark, it goes with the nearby word that puts it closest to its usual
place.** That's the word's top for a quotation mark, an apostrophe or an asterisk, its bottom for a
comma, a full stop or a blank, and its middle for anything else.

This knows nothing of the sentence, so it has limits:
- Where lines are close, a mark that was misread or printed at an odd height can go to the wrong one.
- Words with a wide space between them are compared as if the page were level. So a slope that's left
  after straightening can split a table's row, or run together or swap two lines with no word over
  another, such as a short one and an indented row of marks.
- A headline whose box covers most of the next line's height can get mixed with that line.
- A deep word has to be half as tall again as the words beside it. A brace that reaches halfway into
  the line above its own goes in that line. A large word in an advertisement goes in the highest of
  the small lines beside it, even if it's meant to be read with a lower one.
- In a block of nothing but marks, a brace is deep only if one of the marks beside it is over another.
- Small letters or a small mark that are raised to the top of a single large character, as in a price,
  look like a line beside it. The two are then read before the small words at its foot.
- A word that's within its own height of another about as large is taken for part of a headline, and
  isn't deep, unless it's `{`, `}` or `|`. The two can then go in any of the smaller lines beside them.
- A blank that's lower than that quarter gets a line of its own. So does one that runs under a word,
  as an underline does.
- Two rows of mixed marks with no word between them can run together.
- A footnote's number that doesn't overlap the word beside it can get a line of its own, or leave a
  mark beside it on one. That's rare in ordinary type, but common among very small letters, above all
  if the line slopes or has no other tall letter.

## What's proved and what's only tested
`stet prove` checks the proofs, and `stet test --scripts` runs the tests.

### Proved
These hold for every page, at any slope, and after any series of changes.
- **The file.** The page has exactly the words and printed lines that its file lists, and the session
  starts with that page, straightened. The text of a file is refused only if it has no words, or for
  its first bad line.
- **Straightening.** It never loses, adds, respells or resizes a word or a printed line, and at a slope
  of 0 it moves nothing. The rules below are about the straightened page.
- **The words.** The exported text has each of the page's words exactly once, and nothing else but
  whitespace. No cut passes through the box of any word on the page, even one that juts in from the
  other side of a blocked gutter, because it breaks off there.
- **The scores.** A region's candidates are exactly the gaps between its words, and each has the score
  given above, worked out from those words and the page's printed lines. No gap scores more than an
  automatic cut, and cutting stops just where none scores the median word height, or no word has a
  letter or a digit. Words with neither don't count toward the median, unless there are no others.
- **Blocked gutters.** One is cut only if you choose it, or it's carried over from a repair at a blocked
  gutter. The words in its way are exactly those of its region that reach across the cut, and carrying
  repairs over never puts a new word in the way.
- **The order.** All the words whose middles are left of a cut, above it or on it are exported before
  the rest of its region, and each region's text is unbroken. Each line's words go by their left edges.
- **Changes.** Choosing gives the selected region the highlighted cut, and it stays selected. The
  regions that contain it keep their words and their own cuts. Every other region stays exactly as it
  was, and so does the text before and after it. Undo restores the tree from before the latest change,
  and stepping, finding and exporting leave it alone.
- **Repairs.** Each new region below a change takes a repair as "Changing a cut above your repairs"
  says, where "exactly the words" means the same words in the same order. It's marked ✎ exactly if it
  took one, and the rest are cut automatically.
- **The Text pane.** The export is exactly the lines that the pane is given, with a blank line for each
  seam, wherever you've rewound to.
- **Exporting.** Only an export writes a file. It always checks first that OUT isn't the page's own
  file and holds no other page, and a file counts as a page exactly if it has a good `word` line. If it
  finds other text in OUT, which this run didn't last write, it replaces that only on the `y` key. It
  reports success, or quits, only if the file was saved. Otherwise it asks, or leaves an error notice.

The proofs cover calls that return. They stop at the terminal library, which is trusted to carry the
session from one key to the next. A link, a move or an edit that's made between an export's check and
its save isn't caught.

### Only tested
Tests try these on chosen or generated pages, and no proof covers them.
- **The file.** A bad line gets the right message.
- **Straightening.** The slope is measured rightly, and each box is put in the right place.
- **The scores.** The right words count as having a letter or a digit, ties are broken as NOTES.md says,
  "no cut" is listed in the right place, and a cut is in the very middle of its gap.
- **Blocked gutters.** The right ones are found.
- **The order.** A block's words are grouped into the right lines, and those lines are in order.
- **Changes.** The changed region is rightly marked ✎, and so counts as a repair later.
- **Repairs.** A region with exactly a repair's words is always recognized, and the count on the bottom
  line is right.
- **Exporting.** OUT is also checked at startup. `y` counts only while the question is open, and an
  export never asks needlessly.
- **The screen.** Everything is drawn rightly, including the marks, the highlights, the breaks in a cut
  and the ! hint.
- **The keys.** Each does its job, including finding a phrase and playing. `g` goes in the right order,
  and `q` asks before you lose changes.
- **Crashes.** The program doesn't panic or hang.

Tests also export on a failing disk, and a script runs the built program on a page of 25,600 words,
both level and askew, with and without a speck in each gutter. It also changes a cut above 50 repairs
there, and reads a page of that size with initials, braces, blanks and spaced dots.
