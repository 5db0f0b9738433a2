// Guesses whether the text leaps from one story into another. It's only a hint for the archivist,
// and never affects a cut.
import unicode

// A seam is suspect if the line before it breaks off in mid-sentence and the line after it starts
// afresh, or the other way around.
pub fn is_suspect(before: Str, after: Str) -> Bool { breaks_off(before) != carries_on(after) }

fn breaks_off(line: Str) -> Bool {
  line.char_list().last() is some(last) and (unicode.is_lower(last) or last is ',' | ';' | '-')
}

// An opening quotation mark or bracket is passed over.
fn carries_on(line: Str) -> Bool {
  first = line.char_list().first_where(char => unicode.is_letter(char) or char.is_digit())
  first is some(char) and unicode.is_lower(char)
}

expect is_suspect("found clinging to the", "MARLOW'S SOAP.")
expect is_suspect("at fourpence.", "stump of the mizzen")
expect is_suspect("the life-", "Corn was dull")
expect is_suspect("Sold here.", "(and was lost)")
expect not is_suspect("found clinging to the", "stump of the mizzen")
expect not is_suspect("au café", "étaient")
expect not is_suspect("WRECK OF THE ALBION", "The barque")
expect not is_suspect("on Monday.", "* * *")
