import ../fixtures { rect }

fn is_tall(text: Str) -> Bool {
  Shape.new(Word { text, box: rect(0, 0, 20, 20) }, 20).has_tall_letter
}

test "the tall letters are b, d, f, h, k, l, t, capitals and digits" {
  for char in "bdfhkltAZÉ09".chars { expect is_tall("a{char}") }
  for char in "acegijmnopqrsuvwxyzé,".chars { expect not is_tall("a{char}") }
}
