// The tree of regions that cutting a page again and again produces.
import ./cuts { Cut, are_all_cuts, candidates, clear_score, is_ranked }
import ./geometry { Rect, is_inside }
import ./page { Page, Word, bounds }

// `first` is the part to the left of the cut or above it, and is read first.
pub data Split { cut: Cut, first: Frozen<Region>, second: Frozen<Region> }

// A cut runs from one edge of its region's `area` to the other. A region with no split is a block,
// which is read line by line.
pub type Region {
  pub readonly area: Rect,
  pub readonly words: List<Word>,
  pub readonly candidates: List<Cut>,
  pub readonly clear_score: Int,
  pub readonly split: Split?,
}
  claim @words.size > 0 and every word in @words { is_inside(word.box, @area) }

  // Every gap between the region's words is on offer, best first.
  claim are_all_cuts(@words, @candidates) and is_ranked(@candidates)

  // A split follows one of those gaps, and shares out the region's words and its area.
  claim if @split is some(split) {
    @candidates.has(split.cut)
      and is_permutation(split.first.words + split.second.words, @words)
      and are_parts(@area, split.cut, split.first.area, split.second.area)
  }

  // The program takes the best cut, and stops only when no cut is clear.
  claim match @split {
    some(split) => split.cut.score() >= @clear_score
      and every other in @candidates { other.score() <= split.cut.score() }
    none => every cut in @candidates { cut.score() < @clear_score }
  }

spec fn are_parts(whole: Rect, cut: Cut, first: Rect, second: Rect) -> Bool {
  is_inside(first, whole)
    and is_inside(second, whole)
    and first.across(cut.direction).end == cut.position()
    and second.across(cut.direction).start == cut.position()
}

// Cuts the page until no region has a clear gap.
pub fn Region.of_page(page: Page) -> Region {
  claim result.words == page.words

  grow(bounds(page.words), page.words, page.rules)
}

fn grow(area: Rect, take words: List<Word>, rules: [Rect]) -> Region {
  proved require words.size > 0 and every word in words { is_inside(word.box, area) }
  claim result.area == area and result.words == old words

  ranked = candidates(words, rules)
  threshold = clear_score(words)
  split = if ranked.first() is some(best) and best.score() >= threshold {
    divide(area, words, best, rules)
  } else {
    none
  }

  Region { area, words, candidates: ranked, clear_score: threshold, split }
}

fn divide(area: Rect, words: [Word], cut: Cut, rules: [Rect]) -> Split {
  proved require every word in words { is_inside(word.box, area) }
  proved require cuts.is_gap_between(words, cut.direction, cut.gap)
  claim result.cut == cut and are_parts(area, cut, result.first.area, result.second.area)
  claim is_permutation(result.first.words + result.second.words, words)

  (first_area, second_area) = area.divide(cut.direction, cut.position())
  first = grow(first_area, words.filter(word => cut.is_after(word)), rules)
  second = grow(second_area, words.filter(word => not cut.is_after(word)), rules)
  Split { cut, first: Frozen.of(first), second: Frozen.of(second) }
}

// Whether the region's cut, or any cut below it in the tree, passes through the box.
pub spec fn cuts_through(region: Region, box: Rect) -> Bool {
  split = region.split else return false
  direction = split.cut.direction
  (line, beside) = (region.area.along(direction), box.along(direction))
  is_hit = box.across(direction).start < split.cut.position() < box.across(direction).end
    and line.start < beside.end
    and beside.start < line.end
  is_hit or cuts_through(split.first, box) or cuts_through(split.second, box)
}

// No cut passes through the box of any word, including a word of another part of the tree.
pub proof fn no_word_is_cut(region: Region, word: Word) {
  require region.words.has(word)
  claim not cuts_through(region, word.box)

  if region.split is some(split) {
    if split.first.words.has(word) {
      no_word_is_cut(split.first, word)
      cuts_stay_inside(split.second, word.box)
    } else {
      no_word_is_cut(split.second, word)
      cuts_stay_inside(split.first, word.box)
    }
  }
}

proof fn cuts_stay_inside(region: Region, box: Rect) {
  require box.x.end <= region.area.x.start
    or region.area.x.end <= box.x.start
    or box.y.end <= region.area.y.start
    or region.area.y.end <= box.y.start
  claim not cuts_through(region, box)

  if region.split is some(split) {
    cuts_stay_inside(split.first, box)
    cuts_stay_inside(split.second, box)
  }
}
