// What one field's bytes mean, and which bytes stand for a value.

part proofs/formats

import ./ebcdic { space }
import ./kinds { Kind }
import ./numbers { Number }
import ./sizes { Width }
import ./values { Misfit, Value }

// How a refusal is found. `by_value` takes any bytes that read as the mark does, whatever their
// sign digit or padding. `by_bytes` takes only the mark's own, since R is no -9, though it reads as
// one. `anywhere` takes the mark's own too, with any spaces before and after them.
pub type Matching = by_value | by_bytes | anywhere

// A refusal is written as `bytes`, which would otherwise read as `value`.
type Mark { bytes: List<u8>, value: Value, matching: Matching }

pub type Format { pub readonly kind: Kind, refusal: Mark? = none }
  claim if @refusal is some(mark) {
    mark.bytes.size == @kind.size()
      and mark.value == @kind.read(mark.bytes)
      and not is_blank_or_zero(mark.value)
      and match mark.matching {
        :by_value => true
        :by_bytes => not (@kind.is_binary() and mark.value is :number(_))
        :anywhere => not @kind.is_binary() and not is_zero_at_right(@kind, mark.bytes)
      }
  }

pub fn Format.new(kind: Kind) -> Format { Format { kind } }

// The answer that a mark would be mistaken for.
pub type MarkClash = blank_or_zero | binary_number(Number)

pub fn Format.with_refusal(kind: Kind, mark: [u8], matching: Matching) -> Format fails MarkClash {
  require mark.size == kind.size()
  proved require not (kind.is_binary() and matching == :anywhere)

  claim if succeeds {
    result.kind == kind
      and result.refusal is some(kept)
      and kept.bytes == mark
      and kept.matching == matching
  }

  value = kind.read(mark)
  if is_blank_or_zero(value) { fail :blank_or_zero }
  if matching == :anywhere and is_zero_at_right(kind, mark) { fail :blank_or_zero }

  // A binary number has no other bytes, so every farm that gave it would read as refused.
  if kind.is_binary() and matching == :by_bytes and value is :number(number) {
    fail :binary_number(number)
  }

  Format { kind, refusal: Mark { bytes: mark, value, matching } }
}

// Whether the mark would be a zero if it were keyed at the right, where every number ends.
fn is_zero_at_right(kind: Kind, mark: [u8]) -> Bool {
  require mark.size == kind.size()

  keyed = unspaced(mark)
  var bytes = List.filled(mark.size - keyed.size, space)
  bytes.extend(keyed)
  kind is :numeric(picture) and picture.read(bytes) == 0
}

pub fn Format.size(self) -> Width { @kind.size() }

pub fn Format.read(self, bytes: [u8]) -> Value {
  require bytes.size == @size()

  // Only padding is blank, and no way of writing zero is blank or refused.
  claim if result is :blank { bytes.all(byte => byte == 0x40 or byte == 0) }
  claim if bytes.all(byte => byte == 0x40) { result is :blank }
  claim if @kind is :numeric(picture) and picture.storage == :binary {
    (if result is :blank { bytes.all(byte => byte == 0x40) })
      and bytes.all(byte => byte == 0) == (result is :number(number) and number.units == 0)
  } else {
    if bytes.all(byte => byte == 0) { result is :blank }
  }

  claim if @kind is :numeric(picture) and picture.means(bytes, 0) {
    result is :number(number) and number.units == 0
  }

  // Unless it's the mark, a number with any valid sign digit reads as itself, and nothing else
  // does.
  claim if @kind is :numeric(picture) and result is not :refused {
    every units: Int {
      (result == :number(Number { units, places: picture.places }))
        == (picture.holds(units) and picture.means(bytes, units))
    }
  }

  // A zoned field that ends in a small letter, or in a capital from S to Z, is never an answer.
  claim if @kind is :numeric(picture) and picture.storage == :decimal(:zoned) {
    if bytes.last() is some(0x81..=0xA9 | 0xE2..=0xE9) { result is :damaged(_) | :refused }
  }

  // A binary number is only a refusal if the mark is that very number, and not just some bytes.
  claim if @kind.is_binary() and result is :refused and @kind.read(bytes) is :number(number) {
    @refusal is some(mark) and mark.matching == :by_value and mark.value == :number(number)
  }

  // A mark hides no answer but its own, and is never taken for an answer.
  claim if result is :refused { @refusal is not none } else { result == @kind.read(bytes) }
  claim if @refusal is some(mark) {
    (result is :refused) == match mark.matching {
      :by_value => @kind.read(bytes) == @kind.read(mark.bytes)
      :by_bytes => bytes == mark.bytes
      :anywhere => is_shifted(bytes, mark.bytes)
    }
  }

  value = @kind.read(bytes)
  if @refusal is some(mark) and mark.matches(bytes, value) { :refused } else { value }
}

fn Mark.matches(self, bytes: [u8], value: Value) -> Bool {
  match @matching {
    :by_value => value == @value
    :by_bytes => bytes == @bytes
    :anywhere => is_same_unspaced(bytes, @bytes)
  }
}

fn is_same_unspaced(a: [u8], b: [u8]) -> Bool {
  claim result == is_shifted(a, b)

  // They line up where each one's first character is.
  prove if unspaced(a) == unspaced(b) { is_shifted_by(a, b, indent(b) - indent(a)) }
  unspaced(a) == unspaced(b)
}

// Makes the field say `value`. If it already does, it keeps its own sign digit and padding.
pub fn Format.write(self, edit bytes: [u8], value: Value) fails Misfit {
  require bytes.size == @size()

  claim if succeeds { @read(bytes).says(value) } else { bytes == old bytes }
  claim if @read(old bytes) == value { succeeds and bytes == old bytes }
  claim if value is :number(number) and number.has_valid_places() and @read(old bytes).says(value) {
    succeeds and bytes == old bytes
  }

  // Whatever room the bytes have, a number that's outside the picture is never written.
  claim if succeeds and value is :number(number) {
    @kind is :numeric(picture) and any units: Int {
      number.is_worth(units, picture.places)
        and picture.holds(units)
        and picture.means(bytes, units)
    }
  }

  claim if @bytes_for(value) returns _ { succeeds }
  claim if succeeds and @as_corrected(@read(old bytes), value) returns new { @read(bytes) == new }

  current = @read(bytes)
  if current.is_already(value) { return }

  replacement = @bytes_for(value)
  if @read(replacement) != current { bytes.copy_from(replacement) }
}

// Returns what a field that reads as `current` will read as once it's given `value`.
pub fn Format.as_corrected(self, current: Value, value: Value) -> Value fails Misfit {
  // This writes nothing, so it doesn't matter if a number would be written as a refusal.
  if current.is_already(value) { current } else { @as_stored(value) }
}

pub fn Format.bytes_for(self, value: Value) -> List<u8> fails Misfit {
  claim if succeeds { result.size == @size() and @read(result).says(value) }
  claim if value is :blank or (value is :refused and @refusal is not none) { succeeds }

  // A number that fits is only turned away if the bytes for it would be the mark for a refusal.
  claim if @kind is :numeric(picture) and value is :number(number) and number.has_valid_places() {
    every units: Int {
      if number.is_worth(units, picture.places) and picture.holds(units) {
        succeeds
          or (@refusal is some(mark) and match mark.matching {
            :by_value => mark.value is :number(taken) and taken.units == units
            :by_bytes => mark.bytes == picture.write(units)
            :anywhere => is_shifted(picture.write(units), mark.bytes)
          })
      }
    }
  }

  bytes = match value {
    :blank => return List.filled(@size(), space)
    :refused => return (@refusal else fail :no_refusal_mark).bytes
    :number(number) => @kind.number_bytes(number)
    :text(text) => @kind.text_bytes(text.utf8() else fail :not_utf8)
    :damaged(_) => fail :wrong_kind
  }

  if @read(bytes) is :refused { fail :looks_refused }
  bytes
}

// Returns what the field would read as if `value` were written to it.
fn Format.as_stored(self, value: Value) -> Value fails Misfit { @read(@bytes_for(value)) }

// Returns what the field reads as if it already holds `value`. A mark that's matched by its bytes
// may stop a number from being written, but that number can still be found with another sign digit.
pub fn Format.as_found(self, value: Value) -> Value fails Misfit {
  if @resembles_mark(value) { Format.new(@kind).as_stored(value) } else { @as_stored(value) }
}

// Whether the mark is matched by its bytes, and those are one way to spell this number.
fn Format.resembles_mark(self, value: Value) -> Bool {
  @refusal is some(mark) and mark.matching != :by_value and mark.value.is_same_number(value)
}

// Drops the spaces at both ends.
fn unspaced(bytes: [u8]) -> [u8] {
  claim is_unspaced(result) and is_shifted_by(result, bytes, indent(bytes))

  first = bytes.find_where(byte => byte != space) else return bytes[..0]
  last = bytes.find_last_where(byte => byte != space) else first
  bytes[first..last + 1]
}

fn is_blank_or_zero(value: Value) -> Bool {
  value is :blank or (value is :number(number) and number.units == 0)
}
