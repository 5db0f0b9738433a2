// Which choice a new region takes, as README.md words it. Only claims use this, and it shares none
// of its tests with repairs.stet, so that a slip there can't change both.
import ./cuts { Cut }
import ./page { Word, has_lettered_word }
import ./region { Region, is_automatic }
import ./repairs { Repair }

// The regions below this one that are marked as chosen by hand.
pub spec fn marked_inside(region: Region) -> [Repair] {
  split = region.split else return []
  marked_from(split.first) + marked_from(split.second)
}

pub spec fn marked_from(region: Frozen<Region>) -> [Repair] {
  claim result.is_empty() == is_automatic(region)

  own: [Repair] = if region.is_by_hand { [region] } else { [] }
  split = region.split else return own
  own + marked_from(split.first) + marked_from(split.second)
}

// The region, and each one inside it, has the choice and the mark that these repairs give it.
pub spec fn follows(region: Region, repairs: [Repair]) -> Bool {
  is_clear = has_lettered_word(region.words)
    and any cut in region.candidates { cut.score() >= region.median }
  listed = region.candidates + region.gutters
  is_due(repairs, region.words, listed, is_clear, region.split?.cut, region.is_by_hand)
    and if region.split is some(split) {
      follows(split.first, repairs) and follows(split.second, repairs)
    }
}

// `is_clear` says that the program would cut these words by itself.
pub spec fn is_due(
  repairs: [Repair],
  words: [Word],
  listed: [Cut],
  is_clear: Bool,
  choice: Cut?,
  is_marked: Bool,
) -> Bool {
  if any repair in repairs { repair.words == words } {
    return is_marked
      and any repair in repairs { repair.words == words and repair.split?.cut == choice }
  }

  if is_clear { return not is_marked }
  choice == listed.first_where(cut => may_take(repairs, words, cut))
    and is_marked == (choice is not none)
}

pub spec fn may_take(repairs: [Repair], words: [Word], cut: Cut) -> Bool {
  if not cut.is_blocked_gutter() {
    return any repair in repairs { is_fit(repair, words, cut) }
  }

  (any repair in repairs { is_fit(repair, words, cut) and is_at_gutter(repair) })
    and every word in words {
      if reaches_across(word, cut) {
        any repair in repairs { is_fit(repair, words, cut) and was_told_of(repair, word) }
      }
    }
}

pub spec fn is_fit(repair: Region, words: [Word], cut: Cut) -> Bool {
  split = repair.split else return false
  (any word in words { split.first.words.has(word) })
    and (any word in words { split.second.words.has(word) })
    and split.cut.direction == cut.direction
    and cut.gap.start <= split.cut.position() <= cut.gap.end
}

spec fn is_at_gutter(region: Region) -> Bool {
  region.split is some(split) and split.cut.is_blocked_gutter()
}

spec fn reaches_across(word: Word, cut: Cut) -> Bool {
  word.box.across(cut.direction).start < cut.position() < word.box.across(cut.direction).end
}

// The region is cut at a blocked gutter, and this word is in its way.
spec fn was_told_of(region: Region, word: Word) -> Bool {
  split = region.split else return false
  split.cut.is_blocked_gutter() and region.words.has(word) and reaches_across(word, split.cut)
}

pub proof fn no_repairs_is_automatic(region: Region) {
  require follows(region, [])
  claim is_automatic(region)

  if region.split is some(split) {
    no_repairs_is_automatic(split.first)
    no_repairs_is_automatic(split.second)
  }
}

// A change never cuts a blocked gutter below it unless one had been chosen, and never puts a word
// across a cut unless that word was already in the way of a repair.
pub proof fn no_new_word_is_in_way(region: Region, repairs: [Repair], word: Word) {
  require follows(region, repairs)
  claim if is_at_gutter(region) {
    any repair in repairs { is_at_gutter(repair) }
  }

  claim if region.split is some(split)
      and region.words.has(word)
      and reaches_across(word, split.cut) {
    any repair in repairs { was_told_of(repair, word) }
  }
}
