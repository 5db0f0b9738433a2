// The tree of regions that cutting a page again and again produces.
import ./carrying { follows, marked_inside }
import ./coverage { is_covered }
import ./cuts { Cut, are_all_cuts, are_measured, candidates, clear_cuts, is_gap_between, is_ranked }
import ./geometry { Direction, Rect, Span, has_middle_in, is_inside }
import ./gutters { blocked_gutters, is_gutter_among }
import ./page { Page, Word, bounds, has_lettered_word, median_height, median_word_height }
import ./repairs { Repair, are_located, carried_choice, repairs_inside }
import ./scoring { score_of }

// `first` is the part to the left of the cut or above it, and is read first.
pub data Split { cut: Cut, first: Frozen<Region>, second: Frozen<Region> }

pub type Side = first | second

// The sides that lead from the whole page down to one region.
pub type Route = List<Side>

pub fn Split.on(self, side: Side) -> read Region {
  match side {
    :first => @first.value
    :second => @second.value
  }
}

// A cut runs from one edge of its region's `area` to the other, but for its `breaks`. A region with
// no split is a block, which is read line by line. `is_by_hand` says that the archivist overruled
// the program here. `jutting` has the words that were in the way of an earlier cut and lie partly
// in this area, whichever side they went to. `median` is the median word height.
pub type Region {
  pub readonly area: Rect,
  pub readonly words: List<Word>,
  pub readonly jutting: List<Word>,
  pub readonly candidates: List<Cut>,
  pub readonly gutters: List<Cut>,
  pub readonly median: Int,
  pub readonly split: Split?,
  pub readonly is_by_hand: Bool,
}
  claim @words.size > 0 and are_placed(@words, @area, @jutting)

  // Every gap between the region's words is on offer, best first.
  claim are_all_cuts(@words, @candidates) and is_ranked(@candidates)
  claim every gutter in @gutters { is_gutter_among(@words, gutter) }

  // A split follows one of those gaps or a blocked gutter, and shares out the words and the area.
  claim if @split is some(split) {
    (@candidates.has(split.cut) or @gutters.has(split.cut))
      and is_permutation(split.first.words + split.second.words, @words)
      and are_parts(@area, split.cut, split.first.area, split.second.area)
  }

  // Each part knows of the words that lie across its edges.
  claim if @split is some(split) {
    inherits(split.first, @words, @jutting, split.cut)
      and inherits(split.second, @words, @jutting, split.cut)
  }

  // Only the archivist cuts where there's no real gap.
  claim if @split is some(split) and not @is_by_hand { @candidates.has(split.cut) }

  // The program takes the best cut, and stops just when no cut is clear or no word has a letter or
  // a digit.
  claim @median == median_height(@words)
  claim @is_by_hand or match @split {
    some(split) => has_lettered_word(@words)
      and split.cut.score() >= @median
      and every other in @candidates { other.score() <= split.cut.score() }
    none => not has_lettered_word(@words) or every cut in @candidates { cut.score() < @median }
  }

spec fn are_placed(words: [Word], area: Rect, jutting: [Word]) -> Bool {
  every word in words {
    has_middle_in(word.box, area) and (is_inside(word.box, area) or jutting.has(word))
  }
}

// The words that jut in a part are those in its area that jutted in the whole, or cross the cut.
spec fn inherits(part: Region, words: [Word], jutting: [Word], cut: Cut) -> Bool {
  every word: Word {
    part.jutting.has(word)
      == (word.box.overlaps(part.area)
        and (jutting.has(word) or (words.has(word) and cut.is_crossed_by(word))))
  }
}

spec fn are_parts(whole: Rect, cut: Cut, first: Rect, second: Rect) -> Bool {
  is_inside(first, whole)
    and is_inside(second, whole)
    and first.across(cut.direction).end == cut.position()
    and second.across(cut.direction).start == cut.position()
}

// Nothing was chosen by hand in this region, or in any region inside it.
pub spec fn is_automatic(region: Region) -> Bool {
  not region.is_by_hand
    and if region.split is some(split) { is_automatic(split.first) and is_automatic(split.second) }
}

// Every region in the tree has the scores that its own words and these printed lines give.
pub spec fn is_scored_by(region: Region, rules: [Rect]) -> Bool {
  are_measured(region.words, rules, region.candidates)
    and if region.split is some(split) {
      is_scored_by(split.first, rules) and is_scored_by(split.second, rules)
    }
}

// Cuts the page until no region has a clear gap.
pub fn Region.of_page(page: Page) -> Region {
  claim result.words == page.words and is_automatic(result) and is_scored_by(result, page.rules)
  claim result.jutting.is_empty()

  root = grow(bounds(page.words), page.words, [], page.rules, repairs: [])
  proof carrying.no_repairs_is_automatic(root)
  root
}

// `straddling` has words that lie across any of the cuts above. Those that reach into `area` become
// the region's `jutting`.
fn grow(
  area: Rect,
  take words: List<Word>,
  straddling: [Word],
  rules: [Rect],
  repairs: [Repair],
) -> Region {
  proved require words.size > 0
    and are_placed(words, area, straddling)
    and are_located(words, repairs)
  claim result.area == area and result.words == old words
  claim follows(result, repairs)
  claim is_scored_by(result, rules)
  claim result.jutting == straddling.filter(word => word.box.overlaps(area))

  median = median_word_height(words)
  ranked = candidates(words, rules, median)
  gutters = blocked_gutters(words, rules, ranked, median)
  jutting = straddling.filter(word => word.box.overlaps(area))
  automatic = clear_cuts(words, ranked, median).first()
  (choice, is_by_hand) = carried_choice(repairs, words, ranked, gutters, automatic)
  if choice is some(cut) and not (ranked.has(cut) or gutters.has(cut)) {
    panic("the same words have the same cuts on offer")
  }

  split = choice.map(cut => divide(area, words, jutting, cut, rules, repairs))
  Region { area, words, jutting, candidates: ranked, gutters, median, split, is_by_hand }
}

fn divide(
  area: Rect,
  words: [Word],
  jutting: [Word],
  cut: Cut,
  rules: [Rect],
  repairs: [Repair],
) -> Split {
  proved require are_placed(words, area, jutting) and are_located(words, repairs)
  proved require is_gap_between(words, cut.direction, cut.gap) or is_gutter_among(words, cut)
  claim result.cut == cut and are_parts(area, cut, result.first.area, result.second.area)
  claim is_permutation(result.first.words + result.second.words, words)
  claim inherits(result.first, words, jutting, cut) and inherits(result.second, words, jutting, cut)
  claim follows(result.first, repairs) and follows(result.second, repairs)
  claim is_scored_by(result.first, rules) and is_scored_by(result.second, rules)

  (first_area, second_area) = area.divide(cut.direction, cut.position())
  straddling = cut.words_in_way(words) + jutting
  first = grow(first_area, words.filter(word => cut.puts_first(word)), straddling, rules, repairs)
  second =
    grow(second_area, words.filter(word => not cut.puts_first(word)), straddling, rules, repairs)
  Split { cut, first: Frozen.of(first), second: Frozen.of(second) }
}

pub fn Region.cut(self) -> Cut? { @split?.cut }

// Whether the region has a blocked gutter, and isn't cut at one.
pub fn Region.has_pending_gutter(self) -> Bool {
  not @gutters.is_empty() and not (@cut() is some(cut) and cut.is_blocked_gutter())
}

// The stretches where one of this region's cuts breaks off, because a box lies across it.
pub fn Region.breaks(self, cut: Cut) -> List<Span> {
  claim if @candidates.has(cut) or @gutters.has(cut) {
    every at: Int { is_covered(result, at) == breaks_off_at(self, cut, at) }
  }

  across = cut.words_in_way(@words) + @jutting.filter(word => cut.is_crossed_by(word))
  across.map(word => word.box.along(cut.direction))
}

spec fn breaks_off_at(region: Region, cut: Cut, at: Int) -> Bool {
  any word in region.words + region.jutting {
    (along, across) = (word.box.along(cut.direction), word.box.across(cut.direction))
    across.start < cut.position() < across.end and along.start <= at < along.end
  }
}

// What the archivist can choose from, best first. None stands for leaving the region whole, which
// ranks below the clear cuts and above the rest. The blocked gutters come last.
pub fn Region.choices(self) -> List<Cut?> {
  claim result.filter_map(choice => choice) == @candidates + @gutters
  claim result.size == @candidates.size + @gutters.size + 1

  var choices = @candidates.map(cut => some(cut))
  choices.insert(clear_cuts(@words, @candidates, @median).size, none)
  choices + @gutters.map(gutter => some(gutter))
}

// The region that a route leads to, or none if it goes on past a block.
pub spec fn region_at(root: Region, route: [Side]) -> Region? {
  if route.size == 0 { return root }
  split = root.split else return none
  match route[0] {
    :first => region_at(split.first, route[1..])
    :second => region_at(split.second, route[1..])
  }
}

// Returns the tree in which the region at `route` has this cut, which has to be one of its
// choices. With none, it's left whole. The two new parts are cut afresh, and take what they can of
// the repairs that were inside it.
pub fn Region.recut(self, route: [Side], cut: Cut?, rules: [Rect]) -> Region {
  claim differs_only_at(self, result, route, cut) and result.jutting == @jutting
  claim if is_scored_by(self, rules) { is_scored_by(result, rules) }

  [side, ..] = route else {
    if cut is some(chosen) and not (@candidates.has(chosen) or @gutters.has(chosen)) {
      panic("that cut isn't on offer")
    }

    return Region {
      ..self,
      split: cut.map(
        chosen => divide(@area, @words, @jutting, chosen, rules, repairs_inside(self))
      ),
      is_by_hand: cut != clear_cuts(@words, @candidates, @median).first(),
    }
  }

  split = @split else panic("the route goes on past a block")
  changed = Frozen.of(split.on(side).recut(route[1..], cut, rules))
  match side {
    :first => Region { ..self, split: Split { ..split, first: changed } }
    :second => Region { ..self, split: Split { ..split, second: changed } }
  }
}

// The region at `route` has the new cut, and its parts follow the repairs that were inside it. The
// regions around it keep their own cuts, and every other region is exactly as it was.
pub spec fn differs_only_at(before: Region, after: Region, route: [Side], cut: Cut?) -> Bool {
  if after.area != before.area or after.words != before.words { return false }
  if route.size == 0 {
    return after.split?.cut == cut
      and if after.split is some(split) {
        follows(split.first, marked_inside(before)) and follows(split.second, marked_inside(before))
      }
  }

  (some(was), some(now)) = (before.split, after.split) else return false
  now.cut == was.cut and after.is_by_hand == before.is_by_hand and match route[0] {
    :first => now.second == was.second and differs_only_at(was.first, now.first, route[1..], cut)
    :second => now.first == was.first and differs_only_at(was.second, now.second, route[1..], cut)
  }
}

// Wherever the archivist hasn't overruled it, the program takes a gap that scores at least as much
// as any other between the region's words. It stops just if none scores the median word height, or
// no word has a letter or a digit.
pub proof fn automatic_cut_is_best(
  root: Region,
  rules: [Rect],
  route: [Side],
  direction: Direction,
  gap: Span,
) {
  require is_scored_by(root, rules)
  claim if region_at(root, route) is some(region)
      and not region.is_by_hand
      and is_gap_between(region.words, direction, gap) {
    (other, median) = (score_of(region.words, rules, direction, gap), median_height(region.words))
    match region.split?.cut {
      some(cut) => has_lettered_word(region.words)
        and score_of(region.words, rules, cut.direction, cut.gap) >= max(other, median)
      none => other < median or not has_lettered_word(region.words)
    }
  }

  if route.size > 0 and root.split is some(split) {
    automatic_cut_is_best(split.on(route[0]), rules, route[1..], direction, gap)
  }
}

// Whether the region's cut, or any cut below it in the tree, passes through the box.
pub spec fn cuts_through(region: Region, box: Rect) -> Bool {
  split = region.split else return false
  direction = split.cut.direction
  (line, beside) = (region.area.along(direction), box.along(direction))
  is_hit = box.across(direction).start < split.cut.position() < box.across(direction).end
    and any at in max(line.start, beside.start)..min(line.end, beside.end) {
      not breaks_off_at(region, split.cut, at)
    }

  is_hit or cuts_through(split.first, box) or cuts_through(split.second, box)
}

// The word is one of the region's own, or juts into it, or is nowhere in its area.
pub spec fn knows_of(region: Region, word: Word) -> Bool {
  region.words.has(word) or region.jutting.has(word) or not word.box.overlaps(region.area)
}

// No cut passes through the box of any word, including a word of another part of the tree.
pub proof fn no_word_is_cut(region: Region, word: Word) {
  require knows_of(region, word)
  claim not cuts_through(region, word.box)

  if region.split is some(split) {
    prove has_middle_in(region.words[0].box, region.area)  // So the area isn't empty.
    parts_know_of(region, split, word)
    no_word_is_cut(split.first, word)
    no_word_is_cut(split.second, word)
  }
}

proof fn parts_know_of(region: Region, split: Split, word: Word) {
  require region.split == split and knows_of(region, word)
  claim knows_of(split.first, word) and knows_of(split.second, word)
}
