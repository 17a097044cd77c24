// What the other tests share. They give a record in hex, and values as `area=12.5 holder='Ann'`.

import codec

import /census { Layout }
import /src/numbers { Number }
import /src/problems { Problem }
import /src/shapes { Field }
import /src/values { Value }

// Spaces only separate the fields.
pub fn bytes(hex: Str) -> List<u8> { codec.from_hex(hex.replace(" ", "")) else panic("bad hex") }

// Returns the text with each ? changed to Latin-1's é, which isn't UTF-8.
pub fn latin_1(text: Str) -> List<u8> {
  text.bytes.map(byte => if byte == '?' { 0xE9 } else { byte })
}

pub fn shown(field: Field) -> Text {
  value: Text = match field.value {
    :blank => "blank"
    :refused => "refused"
    :number(number) => number.to_text()
    :text(text) => "'{as_text(text)}'"
    :damaged(raw) => "damaged:{codec.hex(raw)}"
  }

  "{as_text(field.name)}={value}"
}

fn as_text(raw: [u8]) -> Text { raw.utf8() else panic("not UTF-8") }

// Reads fields as `shown` writes them, with spaces between.
pub fn fields_of(text: Str) -> List<Field> {
  text.words().map(word => {
    (name, value) = word.cut('=')
    Field { name: name.bytes, value: value_of(value else panic("no value")) }
  })
}

fn value_of(text: Str) -> Value {
  match text {
    "blank" => :blank
    "refused" => :refused
    _ if text.starts_with("'") => :text(text.trim_chars("'").bytes)
    else => :number(Number.parse(text) else panic("bad number"))
  }
}

// Returns a layout's mistake, after its line and column, or "none".
pub fn mistake_in(description: [u8]) -> Text {
  _ = Layout.parse(description) catch e { return "{e.line}:{e.column} {e.message}" }
  "none"
}

pub fn decoded(description: Str, hex: Str) -> Text {
  Layout.parse(description).decode(bytes(hex)).map(field => shown(field)).join(" ")
}

pub fn encoded(description: Str, hex: Str, corrections: Str) -> List<u8> {
  Layout.parse(description).encode(bytes(hex), fields_of(corrections))
}

pub fn repaired(description: Str, hex: Str, corrections: Str) -> List<u8> {
  Layout.parse(description).repair(bytes(hex), fields_of(corrections))
}

// Returns the message that `encode` turns the corrections away with, or "none".
pub fn rejection(description: Str, hex: Str, corrections: Str) -> Text {
  _ = encoded(description, hex, corrections) catch Problem(problem) { return problem.message() }
  "none"
}
