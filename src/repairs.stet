// Which of the archivist's repairs a new region takes, when she changes a cut above them.
import ./carrying { is_due, is_fit, marked_from, marked_inside, may_take }
import ./cuts { Cut }
import ./geometry { has_middle_in, is_inside }
import ./page { Word }
import ./region { Region }

// A repair is kept as the region that it was made in, with its words, its choice and its two sides.
pub type Repair = Frozen<Region>

// Each of these words that has its middle in a repair's area is one of that repair's words.
pub spec fn are_located(words: [Word], repairs: [Repair]) -> Bool {
  every repair in repairs { owns_area(repair, words) }
}

spec fn owns_area(region: Region, words: [Word]) -> Bool {
  every word in words {
    if has_middle_in(word.box, region.area) { region.words.has(word) }
  }
}

// The region's own choice isn't one of them.
pub fn repairs_inside(region: Region) -> List<Repair> {
  claim result == marked_inside(region) and are_located(region.words, result)

  split = region.split else return []
  repairs_from(split.first) + repairs_from(split.second)
}

fn repairs_from(region: Frozen<Region>) -> List<Repair> {
  claim result == marked_from(region) and are_located(region.words, result)
  claim every repair in result { is_inside(repair.area, region.area) }

  own: List<Repair> = if region.is_by_hand { [region] } else { [] }
  split = region.split else return own
  own + repairs_from(split.first) + repairs_from(split.second)
}

// The choice that a new region takes, and whether that's carried over. `automatic` is the one that
// the program would make.
pub fn carried_choice(
  repairs: [Repair],
  words: [Word],
  candidates: [Cut],
  gutters: [Cut],
  automatic: Cut?,
) -> (Cut?, Bool) {
  proved require are_located(words, repairs)
  proved require candidates.all(cut => not cut.is_blocked_gutter())
    and gutters.all(cut => cut.is_blocked_gutter())
  claim is_due(repairs, words, candidates + gutters, automatic is not none, result.0, result.1)
  claim result.1 or result.0 == automatic

  if repair_of(repairs, words) is some(repair) { return (repair.cut(), true) }
  if automatic is not none { return (automatic, false) }

  fitted = candidates.first_where(cut => repairs.any(repair => fits(repair, words, cut)))
    else gutters.first_where(gutter => is_agreed(repairs, words, gutter))
  (fitted, fitted is not none)
}

// How many of the repairs inside a changed region were carried over.
pub data Tally { carried: Size = 0, total: Size = 0 }

// Takes a region as it was before a change, and as it is after.
pub fn tally(before: Region, after: Region) -> Tally {
  (repairs, takers) = (repairs_inside(before), repairs_inside(after))

  // Any fit can count. If a region has the same words as one repair, then another that fits its cut
  // was inside that one, and so has been taken too.
  carried = repairs.count(repair => takers.any(taker => {
    taker.words == repair.words or (taker.cut() is some(cut) and fits(repair, taker.words, cut))
  }))

  Tally { carried, total: repairs.size }
}

// Every region has its words in the page's order, so the same words make the same list.
fn repair_of(repairs: [Repair], words: [Word]) -> Repair? {
  repairs.first_where(repair => repair.words == words)
}

// Whether the repair fits this cut, in a region that has these words.
fn fits(repair: Region, words: [Word], cut: Cut) -> Bool {
  claim if owns_area(repair, words) { result == is_fit(repair, words, cut) }

  split = repair.split else return false
  split.cut.direction == cut.direction
    and cut.gap.has(split.cut.position())
    and shares_a_word(split.first, words)
    and shares_a_word(split.second, words)
}

// A fit isn't enough for a blocked gutter, which might now have a headline in its way. She has to
// have chosen a blocked gutter there, and been told of each word that's in the way of this one.
fn is_agreed(repairs: [Repair], words: [Word], gutter: Cut) -> Bool {
  claim if are_located(words, repairs) and gutter.is_blocked_gutter() {
    result == may_take(repairs, words, gutter)
  }

  chosen = repairs.filter(
    repair => repair.cut()?.is_blocked_gutter() == true and fits(repair, words, gutter)
  )
  not chosen.is_empty()
    and gutter.words_in_way(words).all(word => chosen.any(repair => was_in_way(word, repair)))
}

fn was_in_way(word: Word, repair: Region) -> Bool {
  repair.cut() is some(cut) and cut.is_crossed_by(word) and repair.words.has(word)
}

// A region has just those of the page's words whose middles are in its area, which saves searching
// for each word.
fn shares_a_word(region: Region, words: [Word]) -> Bool {
  words.any(word => region.area.has_middle_of(word.box))
}
