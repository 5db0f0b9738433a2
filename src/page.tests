import ./fixtures { rect, word_line }

test "words and lines are read, and comments and blank lines are skipped" {
  page =
    Page.parse("# Page 3\r\n\r\nword 10 20 50 32 Wreck\nline 60 90 61 0\nword\t-4 0 8 9  #1 \n")
  expect page.words == [
    Word { text: "Wreck", box: rect(10, 20, 50, 32) },
    Word { text: "#1", box: rect(-4, 0, 8, 9) },
  ]
  expect page.rules == [rect(60, 0, 61, 90)]
}

test "a mistake is reported with its line number" {
  (line, problem) = each(
    ("box 0 0 1 1 a", Problem.unknown_kind),
    ("word 0 0 1 1", Problem.word_fields),
    ("word 0 0 1 1 New York", Problem.word_fields),
    ("line 0 0 1", Problem.line_fields),
    ("word 0 0 1.5 1 a", Problem.bad_coordinate),
    ("line 0 0 0 1000000001", Problem.bad_coordinate),
    ("word 5 0 5 1 a", Problem.empty_box),
    ("word 0 9 5 1 a", Problem.empty_box),
    ("line 3 3 3 3", Problem.no_direction),
  )
  expect Page.parse("word 0 0 1 1 a\n\n{line}") fails :bad_line(3, found) and found == problem
}

test "a comment that ends with a CR doesn't hide the words after it" {
  page = Page.parse("word 0 0 5 1 Wreck\n# Column 2\rword 9 0 13 1 Soap\rword 19 0 23 1 Corn\r")
  expect page.words.map(word => word.text) == ["Wreck", "Soap", "Corn"]
}

expect Page.parse("") fails :no_words
expect Page.parse("line 0 0 0 9") fails :no_words

// A straightened word may lie further out than a file can put it.
type FileWord = Word where fits_a_file(it.box.x) and fits_a_file(it.box.y)

fn fits_a_file(span: Span) -> Bool { -1_000_000_000 <= span.start and span.end <= 1_000_000_000 }

test "any words are read back as they were written" (first: FileWord, others: List<FileWord>) {
  words = [first] + others
  expect Page.parse(words.map(word_line).join("\n")).words == words
}

table Ending | text: Str {
  lf         | "\n"
  cr_lf      | "\r\n"
  cr         | "\r"
}

test "any mix of line endings hides no word, and keeps a mistake's line number" (
  first: (FileWord, Ending, Ending),
  others: List<(FileWord, Ending, Ending)>,
) {
  entries = [first] + others
  var source = ""
  for (word, after_comment, after_word) in entries {
    source.add("# A comment{after_comment.text}")
    source.add("{word_line(word)}{after_word.text}")
  }

  expect Page.parse(source).words == entries.map(entry => entry.0)
  expect Page.parse(source + "box") fails :bad_line(number, _) and number == 2 * entries.size + 1
}
