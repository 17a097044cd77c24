// Cases about a record of plain fields. The other written-out cases are in tests/, with a file for
// each subject, and each case about a refusal's mark is in tests/marks.tests. tests/sweeps/ has the
// tests that try every input of some kind, or draw them. A file in src/ tests just its own module.

import ./src/problems { BadValue, Sizes }
import ./tests/helpers { bytes, decoded, encoded, latin_1, rejection }

const plain = """
  farm:    zoned 9(3)
  holder:  text 4 refused all "*"
  filler 2
  area:    packed S9(3)V99 refused 999.99
  """

test decoded {
  plain, "f0f4f2 c1959540 dead 01250c" => "farm=42 holder='Ann' area=12.50"
  plain, "f0f0f0 40404040 dead 00000d" => "farm=0 holder=blank area=0.00"
  plain, "404040 5c5c5c5c dead 99999f" => "farm=blank holder=refused area=refused"
  plain, "f0f4f2 c1959540 dead 012500" => "farm=42 holder='Ann' area=damaged:012500"
}

test "a record of the wrong size doesn't decode" {
  given = each(0, 11, 13)
  expect decoded(plain, "40".repeat(given)) fails Problem.wrong_size(Sizes { needed: 12, given })
}

// Its signs and padding aren't the ones that the library would write.
const ann = "40f4c2 c1959500 dead 01250f"

test encoded {
  plain, ann, ""                         => bytes(ann)
  plain, ann, "farm=42 area=12.5"        => bytes(ann)
  plain, ann, "area=-7"                  => bytes("40f4c2 c1959500 dead 00700d")
  plain, ann, "area=0 farm=blank"        => bytes("404040 c1959500 dead 00000c")
  plain, ann, "holder=refused"           => bytes("40f4c2 5c5c5c5c dead 01250f")
  plain, ann, "holder='Bo' area=refused" => bytes("40f4c2 c2964040 dead 99999c")
}

test rejection {
  plain, ann, "farm=1 area=1000" => "area: the number has too many digits"
  plain, ann, "holder='Annie'"   => "holder: the text is too long"
  plain, ann, "acres=1"          => "acres: the record has no such field"
  plain, ann, "farm=1 farm=2"    => "farm: the field is corrected twice"
  plain, "40", ""                => "the record's size is 1, but it needs at least 12"
}

test "any record that's written back unchanged keeps its bytes" (record: [u8; 12]) {
  layout = Layout.parse(plain)
  expect layout.encode(record, layout.decode(record)) == record
}

test "a correction that isn't UTF-8 is turned away" {
  layout = Layout.parse(plain)
  bad_text = [Field { name: "holder", value: :text(latin_1("Zo?")) }]
  problem = Problem.bad_value(BadValue { field: "holder", reason: :not_utf8 })
  expect layout.encode(bytes(ann), bad_text) fails problem
  expect layout.repair(bytes(ann), bad_text) fails problem

  bad_name = [Field { name: latin_1("ar?a"), value: :blank }]
  expect layout.encode(bytes(ann), bad_name) fails Problem.no_such_field("ar\u{fffd}a")
  expect layout.repair(bytes(ann), bad_name) fails Problem.no_such_field("ar\u{fffd}a")
}
