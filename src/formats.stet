// Reads and writes one field. Its format is its kind, and its mark for a refusal if it has one.

import ./ebcdic { space }
import ./kinds { Kind }
import ./marks { Mark, is_shifted }
import ./numbers { Number }
import ./sizes { Width }
import ./values { Misfit, Value }

pub type Format { pub readonly kind: Kind, refusal: Mark? = none }
  claim if @refusal is some(mark) { mark.suits(@kind) }

pub fn Format.new(kind: Kind) -> Format { Format { kind } }

pub fn Format.with_refusal(kind: Kind, take mark: Mark) -> Format {
  proved require mark.suits(kind)

  claim result.kind == kind and result.refusal == old mark

  Format { kind, refusal: mark }
}

pub fn Format.size(self) -> Width { @kind.size() }

pub fn Format.read(self, bytes: [u8]) -> Value {
  require bytes.size == @size()

  // Only padding is blank, and no way of writing zero is blank or refused.
  claim if result is :blank { bytes.all(byte => byte == 0x40 or byte == 0) }
  claim if bytes.all(byte => byte == 0x40) { result is :blank }
  claim if @kind is :numeric(picture) and picture.storage == :binary {
    (if result is :blank { bytes.all(byte => byte == 0x40) })
      and bytes.all(byte => byte == 0) == (result is :number(number) and number.units == 0)
  } else {
    if bytes.all(byte => byte == 0) { result is :blank }
  }

  claim if @kind is :numeric(picture) and picture.means(bytes, 0) {
    result is :number(number) and number.units == 0
  }

  // Unless it's the mark, a number with any valid sign digit reads as itself, and nothing else
  // does.
  claim if @kind is :numeric(picture) and result is not :refused {
    every units: Int {
      (result == :number(Number { units, places: picture.places }))
        == (picture.holds(units) and picture.means(bytes, units))
    }
  }

  // A zoned field that ends in a small letter, or in a capital from S to Z, is never an answer.
  claim if @kind is :numeric(picture) and picture.storage == :decimal(:zoned) {
    if bytes.last() is some(0x81..=0xA9 | 0xE2..=0xE9) { result is :damaged(_) | :refused }
  }

  // A binary number is only a refusal if the mark is that very number, and not just some bytes.
  claim if @kind.is_binary() and result is :refused and @kind.read(bytes) is :number(number) {
    @refusal is some(mark) and mark.matching == :by_value and mark.value == :number(number)
  }

  // A mark hides no answer but its own, and is never taken for an answer.
  claim if result is :refused { @refusal is not none } else { result == @kind.read(bytes) }
  claim if @refusal is some(mark) {
    (result is :refused) == match mark.matching {
      :by_value => @kind.read(bytes) == @kind.read(mark.bytes)
      :by_bytes => bytes == mark.bytes
      :anywhere => is_shifted(bytes, mark.bytes)
    }
  }

  value = @kind.read(bytes)
  if @refusal is some(mark) and mark.matches(bytes, value) { :refused } else { value }
}

// Makes the field say `value`. If it already does, it keeps its own sign digit and padding.
pub fn Format.write(self, edit bytes: [u8], value: Value) fails Misfit {
  require bytes.size == @size()

  claim if succeeds { @read(bytes).says(value) } else { bytes == old bytes }
  claim if @read(old bytes) == value { succeeds and bytes == old bytes }
  claim if value is :number(number) and number.has_valid_places() and @read(old bytes).says(value) {
    succeeds and bytes == old bytes
  }

  // Whatever room the bytes have, a number that's outside the picture is never written.
  claim if succeeds and value is :number(number) {
    @kind is :numeric(picture) and any units: Int {
      number.is_worth(units, picture.places)
        and picture.holds(units)
        and picture.means(bytes, units)
    }
  }

  claim if @bytes_for(value) returns _ { succeeds }
  claim if succeeds and @read_after_correction(@read(old bytes), value) returns new {
    @read(bytes) == new
  }

  current = @read(bytes)
  if current.is_already(value) { return }

  replacement = @bytes_for(value)
  if @read(replacement) != current { bytes.copy_from(replacement) }
}

pub fn Format.bytes_for(self, value: Value) -> List<u8> fails Misfit {
  claim if succeeds { result.size == @size() and @read(result).says(value) }
  claim if value is :blank or (value is :refused and @refusal is not none) { succeeds }

  // A number that fits is only turned away if the bytes for it would be the mark for a refusal.
  claim if @kind is :numeric(picture) and value is :number(number) and number.has_valid_places() {
    every units: Int {
      if number.is_worth(units, picture.places) and picture.holds(units) {
        succeeds
          or (@refusal is some(mark) and match mark.matching {
            :by_value => mark.value is :number(taken) and taken.units == units
            :by_bytes => mark.bytes == picture.write(units)
            :anywhere => is_shifted(picture.write(units), mark.bytes)
          })
      }
    }
  }

  bytes = match value {
    :blank => return List.filled(@size(), space)
    :refused => return (@refusal else fail :no_refusal_mark).bytes
    :number(number) => @kind.number_bytes(number)
    :text(text) => @kind.text_bytes(text.utf8() else fail :not_utf8)
    :damaged(_) => fail :wrong_kind
  }

  if @read(bytes) is :refused { fail :looks_refused }
  bytes
}

// Returns what the field would read as if `value` were written over whatever it holds.
fn Format.read_after_overwrite(self, value: Value) -> Value fails Misfit {
  @read(@bytes_for(value))
}

// Returns what a field that reads as `current` will read as once `write` has given it `value`.
pub fn Format.read_after_correction(self, current: Value, value: Value) -> Value fails Misfit {
  // This writes nothing, so it doesn't matter if a number would be written as a refusal.
  if current.is_already(value) { current } else { @read_after_overwrite(value) }
}

// Returns what the field reads as in a record whose type code is `given`. A mark that's matched by
// its bytes may stop a number from being written, but a record can have it with another sign digit.
pub fn Format.type_code_for(self, given: Value) -> Value fails Misfit {
  if @refusal is some(mark) and mark.resembles(given) {
    Format.new(@kind).read_after_overwrite(given)
  } else {
    @read_after_overwrite(given)
  }
}
