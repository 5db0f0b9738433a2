import ./fixtures { Sketch, drawn, gazette, listed, part_at }
import ./page { Page }
import ./proofreading { expect_same_in_any_order, read_page, slashed }

test "each column is read to its end before the next" {
  page = """
    SHIP NEWS

    The ship | Buy our
    was lost | soap
    """
  expect read_page(drawn(page)) == "SHIP NEWS // The ship / was lost // Buy our / soap"
}

test "the example's shipwreck leaps into the soap, until its third cut is changed" {
  page = gazette()
  tree = Region.of_page(page)
  expect slashed(text(tree)).contains("clinging / to the // MARLOW'S SOAP.")

  route: region.Route = [:second, :first]
  repaired = text(tree.recut(route, part_at(tree, route).candidates[1], page.rules))
  expect slashed(repaired).contains("clinging / to the // stump of the mizzen")
}

test "the order of the file doesn't matter" {
  page = drawn("one two\nthree four")
  expect read_page(Page { words: page.words.reversed(), rules: [] }) == "one two / three four"
}

test "any page has the same text in whatever order its file lists the words" (sketch: Sketch) {
  expect_same_in_any_order(sketch.page())
}

test "words with the same box are read in the order of their text" {
  expect read_page(listed("0 0 40 20 Soap | 0 0 40 20 Corn")) == "Corn Soap"
}

test "a word that the file lists twice is exported twice" {
  expect read_page(listed("0 0 9 9 a | 0 0 9 9 a")) == "a a"
}

test "every word of any page is in the text once" (sketch: Sketch) {
  page = sketch.page()
  exported = text(Region.of_page(page)).words().map(word => Text(word))
  expect exported.sorted() == page.words.map(word => Text(word.text)).sorted()
}
