// Makes up fields and their answers, for model.tests. The bytes come from the words of README.md
// and NOTES.md, and none of the library's code is called.

import codec
import random { Rng }

import /src/numbers { Number }
import /src/values { Value }
import ../helpers { bytes }

type Usage = packed | zoned | binary

data Digits { usage: Usage, is_signed: Bool, whole: Int, places: Int }

// `nines` is a number, so it matches with any plus sign. A word has `stars` or no mark. Only a
// zoned number has `one_star`, which may be keyed in any column.
type Mark = unmarked | stars | high_values | nines | one_star

// A field that has no digits is a word of two letters.
pub type Question { digits: Digits?, mark: Mark }

pub fn made_up_word(edit rng: Rng) -> Question {
  Question { digits: none, mark: if rng.below(2) == 0 { :stars } else { :unmarked } }
}

pub fn made_up_number(edit rng: Rng) -> Question {
  count = 1 + rng.below(18)
  places = if rng.below(2) == 0 { 0 } else { rng.below(count + 1) }
  with_digits(edit rng, count - places, places)
}

pub fn made_up_count(edit rng: Rng) -> Question { with_digits(edit rng, 1 + rng.below(3), 0) }

fn with_digits(edit rng: Rng, whole: Int, places: Int) -> Question {
  usage = Usage.all[rng.below(3)]
  digits = Digits { usage, is_signed: rng.below(2) == 0, whole, places }
  marks = [Mark.unmarked, :high_values, :nines, :one_star]
  Question { digits, mark: marks[rng.below(if usage == :zoned { 4 } else { 3 })] }
}

fn Digits.largest(self) -> Int { Int(10).pow(@whole + @places) - 1 }

pub fn Question.is_word(self) -> Bool { @digits is none }

pub fn Question.can_be_refused(self) -> Bool { @mark != :unmarked }

pub fn Question.size(self) -> Int {
  digits = @digits else return 2
  digits.size()
}

fn Digits.size(self) -> Int {
  count = @whole + @places
  match @usage {
    :packed => (count + 1).ceil_div(2)
    :zoned => count
    :binary => if count <= 4 { 2 } else if count <= 9 { 4 } else { 8 }
  }
}

pub fn Question.is_binary(self) -> Bool { @digits is some(digits) and digits.usage == :binary }

// In a signed binary field, a run of FF is -1, but a run of 80 is outside every picture.
fn Question.high_value(self) -> u8 {
  if @digits is some(digits) and digits.usage == :binary and digits.is_signed { 0x80 } else { 0xFF }
}

// Returns what follows the field's name in a layout.
pub fn Question.description(self) -> Text {
  digits = @digits else return if @mark == :stars { `text 2 refused all "*"` } else { "text 2" }

  var text = "{digits.usage.name} "
  if digits.is_signed { text.add("S") }
  text.add("9".repeat(digits.whole))
  if digits.places > 0 { text.add("V9({digits.places})") }

  if @mark == :high_values {
    text.add(" refused all hex \"{codec.hex([@high_value()])}\"")
  }

  if @mark == :one_star { text.add(` refused "*"`) }
  if @mark == :nines {
    text.add(" refused 0{"9".repeat(digits.whole)}")
    if digits.places > 0 { text.add(".{"9".repeat(digits.places)}") }
  }

  text
}

pub fn Question.made_up_value(self, edit rng: Rng) -> Value {
  match rng.below(7) {
    0 | 1 => return :blank
    2 if @can_be_refused() => return :refused
    else => {}
  }

  digits = @digits else return if rng.below(2) == 0 { :text("A") } else { :text("0b") }
  magnitude = match rng.below(5) {
    0 => 0
    1 => digits.largest()
    else => rng.below(digits.largest())
  }

  units = if digits.is_signed and rng.below(2) == 0 { -magnitude } else { magnitude }
  if @mark == :nines and units == digits.largest() { return :refused }
  :number(Number { units, places: digits.places })
}

// Returns the values that the field has when it's a control. No number is above `most`.
pub fn Question.codes(self, most: Int) -> List<Value> {
  var codes: List<Value> = [:blank]
  if @can_be_refused() { codes.push(:refused) }
  if @is_word() { return codes + [:text("A"), :text("0b")] }

  for units in 0..=most { codes.push(:number(Number { units, places: 0 })) }
  codes
}

// It leans toward the last of `codes`, or most repeats would be empty.
pub fn Question.made_up_code(self, most: Int, edit rng: Rng) -> Value {
  codes = @codes(most)
  codes[max(rng.below(codes.size), rng.below(codes.size))]
}

// Returns a code as a layout gives it.
pub fn description_of_code(code: Value) -> Text {
  match code {
    :blank => "blank"
    :refused => "refused"
    :number(number) => "{number.units}"
    :text(text) => "\"{text.utf8_lossy()}\""
    :damaged(_) => panic("no code is damaged")
  }
}

// How a value is written, where there's a choice.
data Hand {
  padding: u8,
  plus: Text,
  minus: Text,
  has_minus_zero: Bool,
  skips_zeros: Bool,
  star_column: Int,
}

// Returns any of the ways to write a value.
pub fn Question.keyed(self, value: Value, edit rng: Rng) -> List<u8> {
  is_zoned = @digits is some(digits) and digits.usage == :zoned
  hand = Hand {
    padding: if rng.below(2) == 0 { 0x40 } else { 0 },
    plus: ["c", "f", "a", "e"][rng.below(if is_zoned { 2 } else { 4 })],
    minus: ["b", "d"][rng.below(2)],
    has_minus_zero: rng.below(3) == 0,
    skips_zeros: rng.below(3) == 0,
    star_column: rng.below(@size()),
  }

  @written(value, hand)
}

// Returns the bytes that a correction has to write.
pub fn Question.corrected(self, value: Value) -> List<u8> {
  plus: Text = if @digits is some(digits) and digits.is_signed { "c" } else { "f" }
  @written(value, Hand {
    padding: 0x40,
    plus,
    minus: "d",
    has_minus_zero: false,
    skips_zeros: false,
    star_column: 0,
  })
}

fn Question.written(self, value: Value, hand: Hand) -> List<u8> {
  match (value, @digits) {
    (:blank, _) if @is_binary() => List.filled(@size(), u8(0x40))  // Low values are its zero.
    (:blank, _) => List.filled(@size(), hand.padding)
    (:refused, some(digits)) if @mark == :nines => digits.written(digits.largest(), hand)
    (:refused, _) if @mark == :one_star => {
      List.filled_by(@size(), at => if at == hand.star_column { u8(0x5C) } else { 0x40 })
    }
    (:refused, _) => List.filled(@size(), if @mark == :stars { u8(0x5C) } else { @high_value() })
    (:number(number), some(digits)) => digits.written(number.units, hand)
    (:text(text), none) => if text == "A".bytes { [0xC1, hand.padding] } else { [0xF0, 0x82] }
    else => panic("the model made up a value that doesn't fit")
  }
}

fn Digits.written(self, units: Int, hand: Hand) -> List<u8> {
  sign = if units < 0 or (units == 0 and hand.has_minus_zero) { hand.minus } else { hand.plus }
  count = @whole + @places
  var hex = ""
  if @usage == :binary {
    hex = u64.wrap(units).hex(16).last_bytes(2 * @size())
  } else if @usage == :packed {
    hex = units.abs().zero_pad(if count % 2 == 0 { count + 1 } else { count }) + sign
  } else {
    shown = "{units.abs()}".pad_start(count, if hand.skips_zeros { ' ' } else { '0' })
    for at, digit in shown.bytes {
      zone = if at == count - 1 { sign } else { "f" }
      hex.add(if digit == ' ' { "40" } else { "{zone}{Char(digit)}" })
    }
  }

  bytes(hex)
}
