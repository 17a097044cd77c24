// What a field's bytes mean, and which bytes stand for a value, if it has no mark for a refusal.

import ./digits { Picture }
import ./ebcdic { CodePage, space }
import ./numbers { Number }
import ./padding { is_unmixed_padding, unpadded }
import ./sizes { Width }
import ./values { Misfit, Value, is_padded }

pub type Kind = text(Width, CodePage) | numeric(Picture)

pub fn Kind.size(self) -> Width {
  match self {
    :text(width, _) => width
    :numeric(picture) => picture.size()
  }
}

pub fn Kind.is_binary(self) -> Bool { self is :numeric(picture) and picture.storage == :binary }

pub fn Kind.is_zoned(self) -> Bool {
  self is :numeric(picture) and picture.storage == :decimal(:zoned)
}

pub fn Kind.read(self, bytes: [u8]) -> Value {
  require bytes.size == @size()

  claim match result {
    :blank => bytes.all(byte => byte == 0x40 or byte == 0)
    :refused => false
    :number(number) => self is :numeric(picture)
      and number.places == picture.places
      and picture.holds(number.units)
      and picture.means(bytes, number.units)
    :text(_) => self is :text(_, _)
    :damaged(raw) => raw == bytes
  }

  claim if self is :numeric(picture) {
    every units: Int {
      if picture.holds(units) and picture.means(bytes, units) { result is :number(_) }
    }
  }

  // Text is damaged just when it has a control code before its padding.
  claim if self is :text(_, _) {
    (result is :damaged(_)) == any at, byte in bytes {
      not 0x40 <= byte < 0xFF and any later in at..bytes.size { bytes[later] is not 0x40 | 0 }
    }
  }

  match self {
    :text(_, page) => {
      content = unpadded(bytes)
      if content.is_empty() { return :blank }
      text = page.read(content) else return :damaged(bytes)
      :text(text.into_bytes())
    }
    :numeric(picture) => {
      if picture.read(bytes) is some(units) {
        return :number(Number { units, places: picture.places })
      }

      // Mixed padding could be a packed number that lost its sign. A binary number's low values
      // were read above, as its zero, and its spaces are outside every picture.
      if is_unmixed_padding(bytes) { :blank } else { :damaged(bytes) }
    }
  }
}

pub fn Kind.number_bytes(self, number: Number) -> List<u8> fails Misfit {
  :numeric(picture) = self else fail :wrong_kind
  if not number.has_valid_places() { fail :bad_places }
  units = number.units_at(picture.places) else fail :too_precise
  if units < 0 and not picture.is_signed { fail :negative }
  if not picture.holds(units) { fail :too_large }
  picture.write(Int(units))
}

pub fn Kind.text_bytes(self, text: Str) -> List<u8> fails Misfit {
  claim if succeeds {
    result.size == @size()
      and @read(result) is :text(found)
      and found.utf8() is some(short)
      and is_padded(short.char_list(), text.char_list())
  }

  :text(width, page) = self else fail :wrong_kind
  written = page.write(text) else fail :bad_character
  content = unpadded(written)
  if content.is_empty() { fail :looks_blank }
  if content.size > width { fail :too_long }

  var bytes = copy content
  bytes.grow_to(width, space)
  bytes
}
