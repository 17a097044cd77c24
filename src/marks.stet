// A refusal's mark: the bytes that it stands for, how it's matched, and which marks are mistakes.

part proofs/marks

import ./ebcdic { space }
import ./kinds { Kind }
import ./numbers { Number }
import ./values { Misfit, Value }

// How a layout gives a mark, after the word `refused`.
pub type Notation = number(Number) | quoted(Run) | hex(Run)

// The bytes between the quotes, and whether the word `all` came before them.
pub data Run { bytes: List<u8>, is_all: Bool }

// How a refusal is found. `by_value` takes any bytes that read as the mark does, whatever their
// sign digit or padding. `by_bytes` takes only the mark's own, since R is no -9, though it reads as
// one. `anywhere` takes the mark's own too, with any spaces before and after them.
pub type Matching = by_value | by_bytes | anywhere

// A refusal is written as `bytes`, which would otherwise read as `value`.
pub type Mark {
  pub readonly bytes: List<u8>,
  pub readonly value: Value,
  pub readonly matching: Matching,
}

// Whether the mark is for a field of this kind, and can't be mistaken for a blank, a zero or a
// binary number other than the one that the layout gives.
pub spec fn Mark.suits(self, kind: Kind) -> Bool {
  @bytes.size == kind.size()
    and @value == kind.read(@bytes)
    and not is_blank_or_zero(@value)
    and match @matching {
      :by_value => true
      :by_bytes => not (kind.is_binary() and @value is :number(_))
      :anywhere => not kind.is_binary() and not is_zero_at_right(kind, @bytes)
    }
}

// Why a field can't have a mark. `Mark.new` finds the first four, and `Mark.of` the last two.
pub type Mistake =
  | misfit(Misfit)
  | unclear
  | not_one_byte
  | wrong_size
  | blank_or_zero
  | binary_number(Number)

pub fn Mistake.explanation(self) -> Text {
  match self {
    :misfit(misfit) => misfit.explanation
    :unclear => "the mark could be a number or characters: give the number without quotes, or the"
      + " bytes in hex"
    :not_one_byte => "expected one byte after all"
    :wrong_size => "the mark doesn't fit the field"
    :blank_or_zero => "a refusal can't be marked by a blank or a zero"
    :binary_number(number) => "the mark's bytes are the number {number.to_text()}: give that"
      + " without quotes, or bytes that are outside the picture"
  }
}

// Returns the mark that a layout means.
pub fn Mark.new(kind: Kind, notation: Notation) -> Mark fails Mistake {
  claim if succeeds { result.suits(kind) }

  bytes = bytes_of(kind, notation)
  if notation is :quoted(run) and looks_like_number(run.bytes) and misreads_digits(kind, bytes) {
    fail :unclear
  }

  if notation is :quoted(run) | :hex(run) and run.is_all and run.bytes.size != 1 {
    fail :not_one_byte
  }

  if bytes.size != kind.size() { fail :wrong_size }
  Mark.of(kind, bytes, matching_for(kind, notation))
}

// Returns the mark that has these bytes, unless it would hide an answer.
pub fn Mark.of(kind: Kind, take bytes: List<u8>, matching: Matching) -> Mark fails Mistake {
  require bytes.size == kind.size()
  proved require not (kind.is_binary() and matching == :anywhere)

  claim if succeeds {
    result.suits(kind) and result.bytes == old bytes and result.matching == matching
  }

  value = kind.read(bytes)
  if is_blank_or_zero(value) { fail :blank_or_zero }
  if matching == :anywhere and is_zero_at_right(kind, bytes) { fail :blank_or_zero }

  // A binary number has no other bytes, so every farm that gave it would read as refused.
  if kind.is_binary() and matching == :by_bytes and value is :number(number) {
    fail :binary_number(number)
  }

  Mark { bytes, value, matching }
}

// Returns the bytes that a mark stands for, which may be too many or too few for the field.
fn bytes_of(kind: Kind, notation: Notation) -> List<u8> fails Mistake {
  match notation {
    :number(number) => kind.number_bytes(number) catch misfit { fail :misfit(misfit) }
    :quoted(run) | :hex(run) if run.is_all and run.bytes is [byte] => List.filled(kind.size(), byte)
    :hex(run) => run.bytes
    :quoted(run) => {
      var bytes = copy run.bytes
      bytes.grow_to(kind.size(), space)
      bytes
    }
  }
}

fn matching_for(kind: Kind, notation: Notation) -> Matching {
  if kind is :text(_, _) { return :by_value }

  match notation {
    :number(_) => :by_value
    :quoted(run) if looks_like_number(run.bytes) => :by_value
    // Only a zoned number is made of characters, which may have been keyed in any column.
    :quoted(_) if kind.is_zoned() => :anywhere
    :quoted(_) | :hex(_) => :by_bytes
  }
}

// Whether there's a digit, and nothing but digits, spaces, + (4E), - (60) and . (4B). These are the
// same in every code page.
fn looks_like_number(bytes: [u8]) -> Bool {
  bytes.any(byte => is_digit(byte))
    and bytes.all(byte => is_digit(byte) or byte == space or byte is 0x4E | 0x60 | 0x4B)
}

fn is_digit(byte: u8) -> Bool { 0xF0 <= byte <= 0xF9 }

// Whether a numeric field wouldn't read these characters as the number that they look like, so that
// a refusal which was keyed as that number would be missed. Characters can only spell a zoned
// number. As a signed binary one, "99" would be -1543.
fn misreads_digits(kind: Kind, bytes: [u8]) -> Bool {
  :numeric(picture) = kind else return false
  not kind.is_zoned() or bytes.size != picture.size() or picture.read(bytes) is none
}

fn is_blank_or_zero(value: Value) -> Bool {
  value is :blank or (value is :number(number) and number.units == 0)
}

// Whether the mark would be a zero if it were keyed at the right, where every number ends.
fn is_zero_at_right(kind: Kind, mark: [u8]) -> Bool {
  require mark.size == kind.size()

  keyed = unspaced(mark)
  var bytes = List.filled(mark.size - keyed.size, space)
  bytes.extend(keyed)
  kind is :numeric(picture) and picture.read(bytes) == 0
}

// Whether a field is a refusal, if it has these bytes and would otherwise read as `value`.
pub fn Mark.matches(self, bytes: [u8], value: Value) -> Bool {
  match @matching {
    :by_value => value == @value
    :by_bytes => bytes == @bytes
    :anywhere => is_same_unspaced(bytes, @bytes)
  }
}

// Whether the mark is matched by its bytes, and those are just one way to spell this number.
pub fn Mark.resembles(self, value: Value) -> Bool {
  @matching != :by_value and @value.is_same_number(value)
}

fn is_same_unspaced(a: [u8], b: [u8]) -> Bool {
  claim result == is_shifted(a, b)

  // They line up where each one's first character is.
  prove if unspaced(a) == unspaced(b) { is_shifted_by(a, b, indent(b) - indent(a)) }
  unspaced(a) == unspaced(b)
}

// Drops the spaces at both ends.
fn unspaced(bytes: [u8]) -> [u8] {
  claim is_unspaced(result) and is_shifted_by(result, bytes, indent(bytes))

  first = bytes.find_where(byte => byte != space) else return bytes[..0]
  last = bytes.find_last_where(byte => byte != space) else first
  bytes[first..last + 1]
}
