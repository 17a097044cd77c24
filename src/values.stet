// What a field can say, whatever its bytes are.

import ./numbers { Number }

// What a field says. `blank` is no answer, `refused` is the layout's mark for a refusal, and zero
// is a `number` like any other. A `text` is UTF-8, and has no trailing spaces. `damaged` has the
// bytes of a field that makes no sense, such as a packed number with no sign.
pub type Value = blank | refused | number(Number) | text(List<u8>) | damaged(List<u8>)

// Why a value can't go in a field.
pub table Misfit  | explanation: Str {
  too_large       | "the number has too many digits"
  too_precise     | "the number has too many decimal places"
  negative        | "the field has no sign"
  too_long        | "the text is too long"
  bad_character   | "the code page lacks one of the characters"
  wrong_kind      | "the field can't hold that kind of value"
  looks_blank     | "the text would be read as blank"
  looks_refused   | "the value would be read as a refusal"
  no_refusal_mark | "the field has no mark for a refusal"
  bad_places      | "the number's places aren't from 0 to 18"
  not_utf8        | "the text isn't UTF-8"
}

// Whether a field that reads as this would be left alone by a correction to `value`.
pub fn Value.is_already(self, value: Value) -> Bool { self == value or @is_same_number(value) }

// Whether both are numbers that are worth the same, as 12.5 and 12.50 are.
pub fn Value.is_same_number(self, other: Value) -> Bool {
  self is :number(own)
    and other is :number(number)
    and own.has_valid_places()
    and number.units_at(own.places) is some(units)
    and units == own.units
}

// Whether a value that was read is the one that was `given`, apart from a number's trailing zeros
// and a text's trailing spaces.
pub spec fn Value.says(self, given: Value) -> Bool {
  match given {
    :number(number) => self is :number(found) and number.is_worth(found.units, found.places)
    :text(text) => self is :text(found)
      and found.utf8() is some(short)
      and text.utf8() is some(long)
      and is_padded(short.char_list(), long.char_list())
    else => self == given
  }
}

pub spec fn is_padded(short: [Char], long: [Char]) -> Bool {
  short.size <= long.size and every i in 0..long.size {
    long[i] == if i < short.size { short[i] } else { ' ' }
  }
}
