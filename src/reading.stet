// Puts the words of a tree of regions in reading order.
import ./lines/deep { Aside, Parted, words_of }
import ./lines/joining
import ./lines/placing { Placer }
import ./order { is_left_to_right, leading_words, spaced, text_in_order, written }
import ./page { Word }
import ./region { Region }
import ./geometry { Rect }

// Groups a block's words into lines, from top to bottom, each from left to right.
pub fn lines(words: [Word]) -> List<List<Word>> {
  claim is_permutation(result.flat_map(line => line), words)
  claim every line in result { is_left_to_right(line) }

  Parted { ordinary, aside } = deep.set_aside(left_to_right(words))
  put_back(joined_lines(ordinary), aside)
}

// Every tie is broken, so that the order of the page's file doesn't matter.
fn left_to_right(words: [Word]) -> List<Word> {
  words.sorted_by(word => {
    (word.box.x.start, word.box.y.start, word.box.x.end, word.box.y.end, word.text[..])
  })
}

fn put_back(joined: [List<Word>], aside: [Aside]) -> List<List<Word>> {
  claim is_permutation(all_words(result), all_words(joined) + words_of(aside))
  claim every line in result { is_left_to_right(line) }

  // `above` has the new line above each of `within`. An empty line at the end of `within` makes
  // room for a new one at the very bottom.
  var within = copy joined, above = List.filled(joined.size + 1, List<Word>())
  within.push([])

  // Most blocks have nothing set aside, and their lines needn't be measured.
  if not aside.is_empty() {
    placer = Placer(joined)
    for at, item in aside {
      invariant above.size == within.size
      invariant is_permutation(
        all_words(above) + all_words(within),
        all_words(joined) + words_of(aside[..at]),
      )

      match placer.destination(item.anchor) {
        :in_line(line) => add_word(edit within, line, item.word)
        :new_line_above(line) => add_word(edit above, line, item.word)
      }
    }
  }

  interleaved(above, within)
}

// Takes a line from each list in turn, and leaves out the empty ones.
fn interleaved(first: [List<Word>], second: [List<Word>]) -> List<List<Word>> {
  require first.size == second.size
  claim is_permutation(all_words(result), all_words(first) + all_words(second))
  claim every line in result { is_left_to_right(line) }

  var printed = List<List<Word>>()
  for at in 0..first.size {
    invariant is_permutation(all_words(printed), all_words(first[..at]) + all_words(second[..at]))
    invariant every line in printed { is_left_to_right(line) }

    if not first[at].is_empty() { printed.push(left_to_right(first[at])) }
    if not second[at].is_empty() { printed.push(left_to_right(second[at])) }
  }

  printed
}

spec fn all_words(found: [List<Word>]) -> [Word] { found.flat_map(line => line) }

fn add_word(edit found: List<List<Word>>, index: Size, word: Word) {
  require index < found.size
  claim found.size == (old found).size
  claim is_permutation(all_words(found), all_words(old found) + [word])

  proof push_adds_one(found, index, word)
  found[index].push(word)
}

// A line is followed from word to word, so it may slope as the lines of a scan do.
fn joined_lines(sorted: [Word]) -> List<List<Word>> {
  claim is_permutation(result.flat_map(line => line), sorted)

  numbers = joining.line_numbers(sorted)
  var found = List<List<Word>>()
  for at, word in sorted {
    invariant is_permutation(found.flat_map(line => line), sorted[..at])

    index = numbers[at]
    if index == found.size { found.push([]) }
    add_word(edit found, index, word)
  }

  ordered = top_to_bottom(found)
  proof reordering_keeps_words(ordered, found)
  ordered
}

// Takes lines in order of their left ends. On a slope, heights can only be compared at one place,
// so each line is fitted among those that pass over or under its first word.
fn top_to_bottom(found: [List<Word>]) -> List<List<Word>> {
  claim is_permutation(result, found)

  var ordered = List<List<Word>>()
  for at, line in found {
    invariant is_permutation(ordered, found[..at])

    start = line[0].box
    under = ordered.find_where(other => {
      other[other.size - 1].box.x.end > start.x.start and not is_above(other, start)
    })

    over = ordered[..under else ordered.size].find_last_where(other => is_above(other, start))
    ordered.insert(over.map(index => index + 1) else 0, line)
  }

  ordered
}

// Goes by the first of the line's words that comes as far as the box's middle, or else by its last.
// One that only grazes the box may be a large letter, which says little of its line's height.
fn is_above(line: [Word], box: Rect) -> Bool {
  nearest = line[..line.size - 1].partition_point(word => word.box.x.end <= box.x.middle())
  line[nearest].box.y.middle() <= box.y.middle()
}

// The text to export. It has a line for each printed line, and a blank line between two blocks.
pub fn text(region: Region) -> Text {
  // Splitting the text at its whitespace gives each of the region's words once, and nothing else.
  claim is_permutation(result.word_list(), spellings(region.words))
  claim result == text_in_order(region)

  // No word from the right of a cut, or below it, is read before a word from its other side. This
  // goes by the words' boxes, and not by the parts that the tree has.
  claim if region.split is some(split) {
    leading = leading_words(region.words, split.cut)
    is_permutation(result.word_list()[..leading.size], spellings(leading))
  }

  match region.split {
    some(split) => {
      (first, second) = (text(split.first), text(split.second))
      proof spellings_join(split.first.words, split.second.words, region.words)
      proof order.first_side_leads(region, split)
      proof spellings_join(split.first.words, [], leading_words(region.words, split.cut))
      prove (first + "\n" + second).word_list() == first.word_list() + second.word_list()
      prove first.word_list().size == leading_words(region.words, split.cut).size
      first + "\n" + second
    }
    none => block_text(region.words)
  }
}

pub spec fn spellings(words: [Word]) -> [[u8]] { words.map(word => word.text.bytes) }

fn block_text(words: [Word]) -> Text {
  claim is_permutation(result.word_list(), spellings(words))
  claim result == written(lines(words))

  printed = lines(words)
  var block = ""
  for at, line in printed {
    invariant block.is_empty() or block[block.size - 1] == '\n'
    invariant block.word_list() == spellings(printed[..at].flat_map(done => done))
    invariant block == written(printed[..at])

    block.add(line_text(line))
    block.add("\n")
  }

  block
}

pub fn line_text(line: [Word]) -> Text {
  claim result.word_list() == spellings(line)
  claim result == spaced(line)

  var joined = ""
  for at, word in line {
    if at > 0 { joined.add(" ") }
    joined.add(word.text)
  }

  joined
}

proof fn push_adds_one(found: [List<Word>], index: Int, word: Word) {
  require 0 <= index < found.size
  claim is_permutation(
    found.with_item_at(index, found[index] + [word]).flat_map(line => line),
    found.flat_map(line => line) + [word],
  )

  (above, below) = (found[..index], found[index + 1..])
  prove found == above + [found[index]] + below
  prove found.with_item_at(index, found[index] + [word]) == above + [found[index] + [word]] + below
}

proof fn reordering_keeps_words(a: [List<Word>], b: [List<Word>]) {
  require is_permutation(a, b)
  claim is_permutation(a.flat_map(line => line), b.flat_map(line => line))

  prove every word: Word {
    a.flat_map(line => line).count_of(word) == b.flat_map(line => line).count_of(word)
  } by {
    counts_add_up(a, word)
    counts_add_up(b, word)  // On both sides, the word's count is a sum over the lines.
    permutation_sum(a, b, line => line.count_of(word))  // A sum ignores their order.
  }
}

proof fn counts_add_up(found: [List<Word>], word: Word) {
  claim found.flat_map(line => line).count_of(word) == found.sum(line => line.count_of(word))
}

proof fn spellings_join(first: [Word], second: [Word], whole: [Word]) {
  require is_permutation(first + second, whole)
  claim is_permutation(spellings(first) + spellings(second), spellings(whole))
}
