# Notes

## Rules that must always hold
1. Every word of my page is in the exported text exactly once.
2. No cut passes through a word's box, even one that went to the other side of a blocked gutter.
3. Each cut that the program makes by itself is the best-scoring one in its region.
4. When I change a cut, every region outside the one that it divides stays as it was.
5. The export has the order that the text pane shows, wherever I've rewound to.
6. Exporting never overwrites my page, and I'm told if it fails.
7. A printed line within a block is exported whole and in order, with its blanks, whichever of its
   words are tall, short, high or low, and even beside a large initial or a brace, within the limits
   that README.md gives.
8. A mark at its usual height, which only one printed line could take, is exported in its place in
   that line, whatever the proportions or the size of the type, within those limits.
9. A row of marks that's a printed line by itself is exported as one, within those limits.
10. Straightening never loses, adds, respells or resizes a word, and never changes my page's file.
11. Every rule about words, cuts and changes holds for the straightened page.
12. An export that finds other text in OUT, which this run didn't write, replaces it only if I say yes.
13. A blocked gutter is cut only if I choose it, and the only words of its region that reach across it
    are those that I was told are in its way.
14. Each choice that's carried over is marked ✎, and each cut without ✎ is still its region's best.
15. One undo brings back exactly what I had before the change, with all its repairs.
16. No export replaces a file that has a good `word` line in it.
17. Words with no letter or digit never change the median word height of a region that has others.

## Other rules
- A straightened box is rounded to whole units. The Gaps pane gives positions on the straightened
  page, so they can differ from the file's, and lie beyond its range.
- `--slope` goes by how the number is written, so `0.500` and `5e-1` are refused.
- In a tie, a vertical cut beats a horizontal one, and then the cut nearer the region's middle wins.
- Of two middle word heights, the median is the taller. A bonus is rounded down.
- Letters and digits of any script count as such, but signs like `£` and `½` don't.
- Boxes that touch have a gap of no width, which can be cut. Boxes that overlap have none.
- A printed line counts for a gap if its middle is in the gap. It never blocks a cut.
- A box doesn't cover its own edges, so columns that touch along a printed line can have a blocked
  gutter of no width.
- The middle of a gap or a blocked gutter is rounded down, and that of a word's box isn't. So a word
  whose middle is half a unit past the position in Gaps goes to the right.
- A region that's cut by hand at a real gap inside a blocked gutter isn't cut at that gutter, so it
  keeps its mark.
- A word that juts in from another region breaks a blocked gutter's cut, but isn't in its way, and
  doesn't count against a place being nearly clear.
- A cut's "parent region" is the one that it divides.
- A block's lines can't be mended by hand, except by a cut.
- Choosing the cut that a region already has changes nothing, and shows no count of repairs.
- A repair that was carried over is from then on a repair of its new region, at its new position. If
  two regions took it, the next change counts two.
- "No cut" is one of the choices, and a block can be cut by hand at a gap that scores too little.
- The export has a line for each printed line, and a blank line between blocks. Words are written as
  they were read, so one that was hyphenated over two lines stays in two parts.
- Words in one line that start at the same place are read top first, and identical boxes by their
  text, so the order of the page's file never matters.
- A word with at most one letter or digit, such as `"T` or `},`, is placed as a single character is.
- A speck just above the first line beside a large initial or a brace doesn't count as its highest line.
- The tall letters are b, d, f, h, k, l, t, capitals and digits, going by the text as it was read.
- Only the text is saved, and not the choices, so Ctrl-C or a closed terminal loses any repairs that
  weren't exported.
- OUT may be a link, and then the file that it leads to is written.
- An export compares OUT byte for byte, so it also asks about a blank line or a file that isn't text.
  Only a small `y` or Esc answers. `y` replaces whatever text is there by then, but never a page.
  "Export and quit" goes back to the page after Esc, or if the file isn't written.
- If the output is the page's own file, or holds any page, the program exits with code 2 at
  startup. If that comes about later, as through a link or a move, the export is refused and the
  session goes on. An output file that can't be read is never replaced.
- A `word` line protects OUT even if its own text isn't UTF-8, or if an export wrote it.
- `q` asks first if the tree has changed since the last export. Ctrl-C quits at once, with code 130.
- A seam is marked ! if just one of these holds: the text before it ends in a small letter, a comma,
  a semicolon or a hyphen, and the text after it begins with a small letter. So a headline in mixed
  case or a proper name can set it off, and a leap between two whole sentences doesn't.
- A line of the page's file ends at LF, CR LF or CR, and one file may mix them.
- A page is refused, with code 1, if it has no words or a bad line: a word with a space in it, a box
  with no area, a printed line that's as thick as it's long, or a coordinate beyond ±1,000,000,000.
