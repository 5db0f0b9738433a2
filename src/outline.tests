import ./fixtures { Sketch, drawn, part_at }

test "cuts are numbered in the order they're made, and each has its seam" {
  outline = Outline(Frozen.of(Region.of_page(drawn("HEADLINE\n\naa   cc\nbb   dd"))))
  expect outline.lines.map(line => line.text) == ["HEADLINE", "", "aa", "bb", "", "cc", "dd"]
  expect outline.lines.map(line => line.row) == [1, 0, 3, 3, 2, 4, 4]
  expect outline.rows.map(row => (row.cut_number, row.lines, row.anchor))
    == [(1, (0, 7), 1), (1, (0, 1), 0), (2, (2, 7), 4), (2, (2, 4), 2), (2, (5, 7), 5)]
  expect outline.cut_count() == 2
}

test "the lines are the exported text, and each route leads to its region" (sketch: Sketch) {
  root = Frozen.of(Region.of_page(sketch.page()))
  outline = Outline(root)
  expect outline.lines.map(line => "{line.text}\n").join("") == reading.text(root.value)
  for row in outline.rows { expect part_at(root, row.route) == row.region.value }
}

test "a phrase is found within a line, over lines and across a seam" {
  outline = Outline(Frozen.of(Region.of_page(drawn("The ship   Buy the\nwent on    soap"))))
  expect outline.find("THE") == [0, 3]
  expect outline.find(" ship  went ") == [0]
  expect outline.find("went on") == [1]
  expect outline.find("ship went on buy") == [2]
  expect outline.find("buy") == [3]
  expect outline.find("whale").is_empty() and outline.find(" ").is_empty()
}
