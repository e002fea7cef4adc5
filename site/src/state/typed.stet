// Reads what has been typed for a number. The fields take any text, so that the page can answer
// with its range. One that took only numbers would just say "This isn't valid".
import unicode

// It may be in the reader's own digits, and have a decimal comma. But "10,000" could be two
// numbers.
pub fn number(text: Str) -> F64? {
  var plain = ""
  for letter in unicode.trim(text).replace("٫", ".").chars {
    plain.add(if unicode.digit_value(letter) is some(digit) { "{digit}" } else { "{letter}" })
  }

  if plain.cut(',') is (_, some(decimals)) and decimals.size == 3 { return none }
  plain.replace(",", ".").to_float()
}

pub fn whole_number(text: Str) -> Int? {
  found = try number(text)
  if found == found.round() { found.to_int() } else { none }
}
