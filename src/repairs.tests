// Compares a change with a plain version of README.md's rule, which goes by sets of words and knows
// nothing of areas or of the words' order.
import random
import ./fixtures { Sketch, Speckled, part_at, rect }
import ./outline { Outline, Row }
import ./page { Page }

fn rows_of(region: Region) -> List<Row> { Outline(Frozen.of(region)).rows }

fn plainly_fits(repair: Region, region: Region, cut: Cut) -> Bool {
  split = repair.split else return false
  split.cut.direction == cut.direction
    and cut.gap.start <= split.cut.position() <= cut.gap.end
    and region.words.any(word => split.first.words.has(word))
    and region.words.any(word => split.second.words.has(word))
}

// The choice that a new region should have, and the repairs that count for it.
fn plain_choice(repairs: [Repair], region: Region) -> (Cut?, List<Repair>) {
  for repair in repairs {
    if Set.of(repair.words) == Set.of(region.words) { return (repair.cut(), [repair]) }
  }

  if region.choices()[0] is some(best) { return (best, []) }
  for cut in region.choices().filter_map(choice => choice) {
    fitting = repairs.filter(repair => plainly_fits(repair, region, cut))
    if fitting.is_empty() { continue }
    if not cut.is_blocked_gutter() { return (cut, fitting) }

    var is_chosen = false, told = Set<Word>()
    for repair in fitting {
      if repair.cut() is some(chosen) and chosen.is_blocked_gutter() {
        is_chosen = true
        told.extend(chosen.words_in_way(repair.words))
      }
    }

    if is_chosen and told.has_all(Set.of(cut.words_in_way(region.words))) { return (cut, fitting) }
  }

  (none, [])
}

fn expect_plain_change(before: Region, after: Region) {
  repairs = rows_of(before)[1..].map(row => row.region).filter(region => region.is_by_hand)
  var counted = List<Repair>()
  for row in rows_of(after)[1..] {
    (choice, taken) = plain_choice(repairs, row.region)
    expect row.region.cut() == choice and row.region.is_by_hand == not taken.is_empty()
    for repair in taken { _ = counted.push_unique(repair) }
  }

  expect tally(before, after) == Tally { carried: counted.size, total: repairs.size }
}

// Most changes are anywhere, which builds up repairs. Every fourth is near the top, above them.
fn expect_plain_changes(page: Page, seed: u64) {
  var tree = Region.of_page(page), rng = random.new(seed)
  for step in 0..24 {
    rows = rows_of(tree)
    row = rows[rng.below(if step % 4 == 3 { min(rows.size, 2) } else { rows.size })]
    choices = row.region.choices()
    choice = if not row.region.gutters.is_empty() and rng.below(2) == 0 {
      some(row.region.gutters[rng.below(row.region.gutters.size)])
    } else {
      choices[rng.below(choices.size)]
    }

    tree = tree.recut(row.route, choice, page.rules)
    expect_plain_change(row.region, part_at(tree, row.route))
  }
}

test "scattered words take repairs as the rule says" (sketch: Sketch, seed: u64) {
  expect_plain_changes(sketch.page(), seed)
}

test "columns with blocked gutters take repairs as the rule says" (speckled: Speckled, seed: u64) {
  expect_plain_changes(speckled.page(), seed)
}

// The program makes no cut here. Every word has the same text, and the first is there twice.
test "a close table takes repairs as the rule says" (widths: [fixtures.Extent; 25], seed: u64) {
  words = List.filled_by(26, number => {
    (left, top) = (number % 5 * 5, number % 25 / 5 * 20)
    Word { text: "a", box: rect(left, top, left + widths[number % 25], top + 20) }
  })

  expect_plain_changes(Page { words, rules: [] }, seed)
}
