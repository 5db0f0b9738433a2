# Notes

## Rules that must always hold
### The text
1. Every word of my page is in the exported text exactly once.
2. The export has the order that the Text pane shows, wherever I've rewound to.
3. Within the limits that README.md gives, each printed line of a block is exported whole and in
   order. That holds for a row of marks too, for any proportions or size of type, whichever words are
   tall, short, high or low, and even beside a large initial or a brace. The line keeps its blanks in
   place, and each mark that's at its usual height and that no other line could take.

### Cuts and changes
4. No cut passes through a word's box, even one that went to the other side of a blocked gutter.
5. Each cut that isn't marked ✎ is the best-scoring one in its region. Those are the cuts that the
   program makes by itself, and a choice that's carried over is always marked.
6. Words with no letter or digit never change the median word height of a region that has others.
7. A blocked gutter is cut only if I choose it, and the only words of its region that reach across it
   are those that I was told are in its way.
8. When I change a cut, every region outside its parent region, which is the one that it divides,
   stays as it was.
9. One undo brings back exactly what I had before the change, with all its repairs.

### Straightening
10. Straightening never loses, adds, respells or resizes a word, or changes my page's file, and all of
    these rules hold for the straightened page.

### Files
11. No export replaces my page, or any other file that has a good `word` line, and I'm told if an
    export fails.
12. An export that finds other text in OUT, which this run didn't write, replaces it only if I say yes.

## Other rules
### The page's file
- A line of the file ends at LF, CR LF or CR, and one file may mix them.
- A page is refused, with code 1, if it has no words or a bad line: a word with a space in it, a box
  with no area, a printed line that's as thick as it's long, or a coordinate beyond ±1,000,000,000.
- Letters and digits of any script count as such, but signs like `£` and `½` don't.

### Straightening
- A straightened box is rounded to whole units. The Gaps pane gives positions on the straightened
  page, so they can differ from the file's, and lie beyond its range.
- `--slope` goes by how the number is written, so `0.500` and `5e-1` are refused.

### Gaps and scores
- Boxes that touch have a gap of no width, which can be cut. Boxes that overlap have none.
- A printed line counts for a gap if its middle is in the gap. It never blocks a cut.
- Of two middle word heights, the median is the taller. A bonus is rounded down.
- In a tie, a vertical cut beats a horizontal one, and then the cut nearer the region's middle wins.

### Blocked gutters
- A box doesn't cover its own edges, so columns that touch along a printed line can have a blocked
  gutter of no width.
- The middle of a gap or a blocked gutter is rounded down, and that of a word's box isn't. So a word
  whose middle is half a unit past the position in Gaps goes to the right.
- A region that's cut by hand at a real gap inside a blocked gutter isn't cut at that gutter, so it
  keeps its ⊘.
- A word that juts in from another region breaks a blocked gutter's cut, but isn't in its way, and
  doesn't count against a place being nearly clear.

### Choices and repairs
- "No cut" is one of the choices, and a block can be cut by hand at a gap that scores too little.
- Choosing the cut that a region already has changes nothing, and shows no count of repairs.
- A repair that was carried over is from then on a repair of its new region, at its new position. If
  two regions took it, the next change counts two.

### A block's lines
- A block's lines can't be mended by hand, except by a cut.
- Words in one line that start at the same place are read top first, and identical boxes by their
  text, so the order of the page's file never matters.
- The tall letters are b, d, f, h, k, l, t, capitals and digits, going by the text as it was read.
- A word with at most one letter or digit, such as `"T` or `},`, is placed as a single character is.
- A speck just above the first line beside a large initial or a brace doesn't count as its highest line.

### Seams
- A seam is marked ! if just one of these holds: the text before it ends in a small letter, a comma,
  a semicolon or a hyphen, and the text after it begins with a small letter. So a headline in mixed
  case or a proper name can set it off, and a leap between two whole sentences doesn't.

### Exporting
- The export has a line for each printed line, and a blank line between blocks. Words are written as
  they were read, so one that was hyphenated over two lines stays in two parts.
- OUT may be a link, and then the file that it leads to is written.
- An export compares OUT byte for byte, so it also asks about a blank line or a file that isn't text.
  Only a small `y` or Esc answers, and `y` replaces whatever text is there by then.
- If OUT is the page's own file, or holds any page, the program exits with code 2 at startup. If that
  comes about later, as through a link or a move, the export is refused, even after `y`, and the
  session goes on.
- A `word` line protects OUT even if its own text isn't UTF-8, or if an export wrote it.
- An OUT that can't be read is never replaced.

### Quitting
- `q` asks first if the tree has changed since the last export. "Export and quit" goes back to the
  page after Esc, or if the file isn't written.
- Ctrl-C quits at once, with code 130. Only the text is saved, and not the choices, so Ctrl-C or a
  closed terminal loses any repairs that weren't exported.
