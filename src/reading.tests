import ./fixtures { Sketch, drawn, rect }
import ./page { Page }

const gazette: [u8] = embed "../examples/gazette.page"

fn text_of(page: Page) -> Text { text(Region.of_page(page)) }

test "each column is read to its end before the next" {
  page = """
    SHIP NEWS

    The ship | Buy our
    was lost | soap
    """
  expect text_of(drawn(page)) == "SHIP NEWS\n\nThe ship\nwas lost\n\nBuy our\nsoap\n"
}

test "the order of the file doesn't matter" {
  page = drawn("one two\nthree four")
  expect text_of(Page { words: page.words.reversed(), rules: [] }) == "one two\nthree four\n"
}

test "sloping lines that overlap each other stay whole" {
  slope = each(-3, 3)
  var words = List<Word>()
  for row, name in ["a", "b"] {
    for column in 0..8 {
      (left, top) = (column * 25, row * 14 + column * slope)
      words.push(Word { text: "{name}{column}", box: rect(left, top, left + 20, top + 16) })
    }
  }

  expect block_text(words) == "a0 a1 a2 a3 a4 a5 a6 a7\nb0 b1 b2 b3 b4 b5 b6 b7\n"
}

test "short words and punctuation stay in their line" {
  page = Page.parse("""
    word 0 0 30 16 Hull
    word 32 12 35 19 ,
    word 40 5 70 16 was
    word 0 18 60 34 broken
    """)
  expect text_of(page) == "Hull , was\nbroken\n"
}

test "a word that the file lists twice is exported twice" {
  expect text_of(Page.parse("word 0 0 9 9 a\nword 0 0 9 9 a")) == "a a\n"
}

test "every word of any page is in the text once" (sketch: Sketch) {
  page = sketch.page()
  exported = text_of(page).words().map(word => Text(word))
  expect exported.sorted() == page.words.map(word => Text(word.text)).sorted()
}

test "the example's shipwreck leaps into the soap, until its third cut is changed" {
  page = Page.parse(gazette.utf8() else panic("the example is text"))
  tree = Region.of_page(page)
  expect text(tree).contains("clinging\nto the\n\nMARLOW'S SOAP.")

  route: region.Route = [:second, :first]
  repaired = text(tree.recut(route, tree.at(route).candidates[1], page.rules))
  expect repaired.contains("clinging\nto the\n\nstump of the mizzen")
}
