// The order of the exported text, for claims to use, and what follows from it. Which of a block's
// words share a line, and the order of those lines, is left to `reading.lines`.
import ./cuts { Cut }
import ./page { Word }
import ./reading
import ./region { Region, Side, Split, differs_only_at, region_at }

// All of a cut's first side comes before all of its second, with a blank line between them.
pub spec fn text_in_order(region: Region) -> [u8] {
  match region.split {
    some(split) => text_in_order(split.first) + "\n" + text_in_order(split.second)
    none => written(reading.lines(region.words))
  }
}

pub spec fn written(printed: [List<Word>]) -> [u8] { printed.flat_map(line => spaced(line) + "\n") }

pub spec fn spaced(line: [Word]) -> [u8] {
  if line.size == 0 { return [] }
  last = line[line.size - 1].text.bytes
  if line.size == 1 { last } else { spaced(line[..line.size - 1]) + " " + last }
}

pub spec fn is_left_to_right(line: [Word]) -> Bool {
  line.size > 0 and every i in 1..line.size { line[i - 1].box.x.start <= line[i].box.x.start }
}

// The words whose boxes have their middles to the left of the cut, above it or on it.
pub spec fn leading_words(words: [Word], cut: Cut) -> [Word] {
  words.filter(word => is_leading(word, cut))
}

spec fn is_leading(word: Word, cut: Cut) -> Bool {
  side = word.box.across(cut.direction)
  side.end - cut.position() <= cut.position() - side.start
}

pub proof fn first_side_leads(region: Region, split: Split) {
  require region.split == split
  claim is_permutation(split.first.words, leading_words(region.words, split.cut))

  cut = split.cut

  // The two parts have the region's words, so they have the same leading ones.
  permutation_filter(
    split.first.words + split.second.words,
    region.words,
    word => is_leading(word, cut),
  )
  prove leading_words(split.first.words, cut) == split.first.words
  prove leading_words(split.second.words, cut).size == 0
}

// The text that comes before the region at `route`.
pub spec fn text_before(root: Region, route: [Side]) -> [u8] {
  if route.size == 0 { return [] }
  split = root.split else return []
  match route[0] {
    :first => text_before(split.first, route[1..])
    :second => text_in_order(split.first) + "\n" + text_before(split.second, route[1..])
  }
}

pub spec fn text_after(root: Region, route: [Side]) -> [u8] {
  if route.size == 0 { return [] }
  split = root.split else return []
  match route[0] {
    :first => text_after(split.first, route[1..]) + "\n" + text_in_order(split.second)
    :second => text_after(split.second, route[1..])
  }
}

// Each region's text is one unbroken stretch of the page's.
pub proof fn region_is_read_whole(root: Region, route: [Side]) {
  claim if region_at(root, route) is some(region) {
    text_in_order(root)
      == text_before(root, route) + text_in_order(region) + text_after(root, route)
  }

  if route.size > 0 and root.split is some(split) {
    region_is_read_whole(split.on(route[0]), route[1..])
  }
}

pub proof fn change_keeps_other_text(before: Region, after: Region, route: [Side], cut: Cut?) {
  require differs_only_at(before, after, route, cut)
  claim text_before(after, route) == text_before(before, route)
  claim text_after(after, route) == text_after(before, route)

  if route.size > 0 and before.split is some(was) and after.split is some(now) {
    change_keeps_other_text(was.on(route[0]), now.on(route[0]), route[1..], cut)
  }
}
