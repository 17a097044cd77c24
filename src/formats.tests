import codec

import /tests/helpers
import ./digits { Picture }

fn marked(kind: Kind, hex: Str) -> Format {
  mark = Mark.of(kind, helpers.bytes(hex), :by_value) catch _ { panic("bad mark") }
  Format.with_refusal(kind, mark)
}

const s99v9 =
  Kind.numeric(Picture { storage: :decimal(:packed), digits: 3, places: 1, is_signed: true })

const two_digits =
  Kind.numeric(Picture { storage: :decimal(:zoned), digits: 2, places: 0, is_signed: false })

const area = marked(s99v9, "999c")
const workers = marked(two_digits, "5c5c")
const s9999 = Kind.numeric(Picture { storage: :binary, digits: 4, places: 0, is_signed: true })
const change = marked(s9999, "ffff")
const name = marked(:text(3, :us_canada), "d94040")

fn number(text: Str) -> Value { :number(Number.parse(text) else panic("bad number")) }

fn read_hex(format: Format, hex: Str) -> Value { format.read(helpers.bytes(hex)) }

fn overwrite(format: Format, hex: Str, value: Value) -> Text {
  var bytes = helpers.bytes(hex)
  format.write(edit bytes, value)
  codec.hex(bytes)
}

test read_hex {
  area, "4040"    => :blank
  area, "0000"    => :blank
  area, "000c"    => number("0.0")
  area, "000d"    => number("0.0")
  area, "999c"    => :refused
  area, "999f"    => :refused
  area, "999d"    => number("-99.9")
  area, "4000"    => :damaged([0x40, 0])
  workers, "4040" => :blank
  workers, "40f0" => number("0")
  workers, "5c5c" => :refused
  workers, "5c40" => :damaged([0x5c, 0x40])
  name, "404040"  => :blank
  name, "400000"  => :blank
  name, "d90000"  => :refused
  name, "f04040"  => :text("0")
  name, "40c140"  => :text(" A")
  name, "c100c1"  => :damaged([0xc1, 0, 0xc1])
}

test overwrite {
  area, "000c", :blank            => "4040"
  area, "4040", number("0")       => "000c"
  area, "4040", :refused          => "999c"
  area, "125f", number("12.500")  => "125f"
  area, "125f", number("12.6")    => "126c"
  area, "000d", number("0")       => "000d"
  workers, "f0f0", :refused       => "5c5c"
  name, "c1c2c3", :text("é")      => "514040"
  name, "c10000", :text("A     ") => "c10000"
}

test "a value that doesn't fit is refused" {
  expect area.bytes_for(number("100")) fails :too_large
  expect area.bytes_for(number("-100")) fails :too_large
  expect area.bytes_for(number("9223372036854775807")) fails :too_large
  expect area.bytes_for(number("1.25")) fails :too_precise
  expect area.bytes_for(number("99.90")) fails :looks_refused
  expect area.bytes_for(:text("1")) fails :wrong_kind
  expect area.bytes_for(:damaged([1, 2])) fails :wrong_kind
  expect workers.bytes_for(number("-1")) fails :negative
  expect name.bytes_for(:text("ABCD")) fails :too_long
  expect name.bytes_for(:text("€")) fails :bad_character
  expect name.bytes_for(:text(each("", "  "))) fails :looks_blank
  expect name.bytes_for(:text("R ")) fails :looks_refused
  expect name.bytes_for(number("1")) fails :wrong_kind
  expect Format.new(s99v9).bytes_for(:refused) fails :no_refusal_mark
}

test "whatever a two-byte field says can be written to a blank one, unless it's damaged" {
  format = each(area, workers, change, Format.new(:text(2, :german)))
  for bits in 0..=0xFFFF {
    value = format.read(u16(bits).be_bytes())
    if value is not :damaged(_) { expect format.read(format.bytes_for(value)) == value }
  }
}
