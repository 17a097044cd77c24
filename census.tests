import codec

const plain = """
  farm:    zoned 9(3)
  holder:  text 4 refused all "*"
  filler 2
  area:    packed S9(3)V99 refused 999.99
  """

// Spaces only separate the fields.
fn bytes(hex: Str) -> List<u8> { codec.from_hex(hex.replace(" ", "")) else panic("bad hex") }

fn decoded(description: Str, hex: Str) -> Text {
  fields = Layout.parse(description).decode(bytes(hex))
  fields.map(field => "{field.name}={shown(field)}").join(" ")
}

fn shown(field: Field) -> Text {
  match field.value {
    :blank => "blank"
    :refused => "refused"
    :number(number) => number.to_text()
    :text(text) => "'{text}'"
    :damaged(raw) => "damaged:{codec.hex(raw)}"
  }
}

test decoded {
  plain, "f0f4f2 c1959540 dead 01250c" => "farm=42 holder='Ann' area=12.50"
  plain, "f0f0f0 40404040 dead 00000d" => "farm=0 holder=blank area=0.00"
  plain, "404040 5c5c5c5c dead 99999f" => "farm=blank holder=refused area=refused"
  plain, "f0f4f2 c1959540 dead 012500" => "farm=42 holder='Ann' area=damaged:012500"
}

test "a record of the wrong size is refused" {
  given = each(0, 11, 13)
  expect decoded(plain, "40".repeat(given)) fails Problem.wrong_size(Sizes { needed: 12, given })
}

test "a mistake in a layout says where it is" {
  expect Layout.parse("a: text 1\nb text 1") fails LayoutError { line: 2, column: 3, .. }
}
