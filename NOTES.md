# Notes

## Open questions about the spec
- **Which file format?** The spec names none. The program reads a plain list of boxes and lines,
  which README.md describes. ALTO or hOCR files have to be converted to it.
- **What makes a gap clear?** The spec gives no score. Here it's the gap's width, plus a bonus for a
  printed line in it. The weights haven't been tuned on real scans.
- **What is "its parent region"?** It's taken to be the region that the cut divides. So a change
  leaves even that region's sibling alone, which also satisfies the wider reading.

## Rules that must always hold
1. Every word of my page is in the exported text exactly once.
2. No cut passes through a word's box.
3. Each cut that the program makes by itself is the best-scoring one in its region.
4. When I change a cut, every region outside the one that it divides stays as it was.
5. The export has the order that the text pane shows, wherever I've rewound to.
6. Exporting never overwrites my page, and I'm told if it fails.
