import ./src/numbers { Number }
import ./src/problems { BadValue, Sizes }
import ./tests/helpers {
  bytes, decoded, encoded, fields_of, latin_1, mistake_in, rejection, repaired,
}

const plain = """
  farm:    zoned 9(3)
  holder:  text 4 refused all "*"
  filler 2
  area:    packed S9(3)V99 refused 999.99
  """

test decoded {
  plain, "f0f4f2 c1959540 dead 01250c" => "farm=42 holder='Ann' area=12.50"
  plain, "f0f0f0 40404040 dead 00000d" => "farm=0 holder=blank area=0.00"
  plain, "404040 5c5c5c5c dead 99999f" => "farm=blank holder=refused area=refused"
  plain, "f0f4f2 c1959540 dead 012500" => "farm=42 holder='Ann' area=damaged:012500"
}

test "a record of the wrong size is refused" {
  given = each(0, 11, 13)
  expect decoded(plain, "40".repeat(given)) fails Problem.wrong_size(Sizes { needed: 12, given })
}

test "a mistake in a layout says where it is" {
  expect Layout.parse("a: text 1\nb text 1") fails LayoutError { line: 2, column: 3, .. }
}

test "a layout's comments needn't be UTF-8" {
  description = latin_1(each("# caf?\na: text 1 b: text 1", "a: text 1 #??\nb: text 1 # caf?"))
  expect Layout.parse(description).decode(bytes("c1 c2")) == fields_of("a='A' b='B'")
}

fn latin_1_mistake(description: Str) -> Text { mistake_in(latin_1(description)) }

test latin_1_mistake {
  `a: text 4 refused "caf?"`                           => "1:23 the text isn't UTF-8"
  `k: text 1 overlay by k { a when "?" { filler 1 } }` => "1:34 the text isn't UTF-8"
  "a: text 1\n?: text 1"                               => "2:1 expected a name"
  "caf?: text 1"                                       => "1:4 expected `:`"
}

test "a comment ends at a carriage return" {
  expect decoded("workers: zoned 99  # full time\r  refused 99\r", "f9f9") == "workers=refused"

  readings = "crop when \"C\" \{ ha: packed 9 }  # arable\r herd when \"L\" \{ head: packed 9 }\n"
  overlay = "kind: text 1 overlay by kind \{ {readings} other otherwise \{ ha: packed 9 } }"
  expect decoded(overlay, "d3 7f") == "kind='L' herd.head=7"
}

test "a layout may begin with a byte-order mark" {
  expect decoded("\u{feff}# Farms\r\nworkers: zoned 9\r\n", "f7") == "workers=7"
  expect Layout.parse("\u{feff}a text 1") fails LayoutError { line: 1, column: 3, .. }
  expect Layout.parse("a: text 1\n\u{feff}b: text 1") fails LayoutError { line: 2, column: 1, .. }
}

// Its signs and padding aren't the ones that the library would write.
const ann = "40f4c2 c1959500 dead 01250f"

test encoded {
  plain, ann, ""                         => bytes(ann)
  plain, ann, "farm=42 area=12.5"        => bytes(ann)
  plain, ann, "area=-7"                  => bytes("40f4c2 c1959500 dead 00700d")
  plain, ann, "area=0 farm=blank"        => bytes("404040 c1959500 dead 00000c")
  plain, ann, "holder=refused"           => bytes("40f4c2 5c5c5c5c dead 01250f")
  plain, ann, "holder='Bo' area=refused" => bytes("40f4c2 c2964040 dead 99999c")
}

test rejection {
  plain, ann, "farm=1 area=1000" => "area: the number has too many digits"
  plain, ann, "holder='Annie'"   => "holder: the text is too long"
  plain, ann, "acres=1"          => "acres: the record has no such field"
  plain, ann, "farm=1 farm=2"    => "farm: the field is corrected twice"
  plain, "40", ""                => "the record's size is 1, but it needs at least 12"
}

test "any record that's written back unchanged keeps its bytes" (record: [u8; 12]) {
  layout = Layout.parse(plain)
  expect layout.encode(record, layout.decode(record)) == record
}

const slotted =
  `n: zoned S9 refused "*"  repeat crops 3 slots counted by n { ha: packed 9 filler 1 }`

// The third slot still has another farm's crop.
const two_crops = "f2 1faa 2fbb 3fcc"

test "a count says how many slots are in use" {
  expect decoded(slotted, two_crops) == "n=2 crops[1].ha=1 crops[2].ha=2"
  expect decoded(slotted, "f0 1faa 2fbb 3fcc") == "n=0"
  expect decoded(slotted, "40 1faa 2fbb 3fcc") == "n=blank"
  expect decoded(slotted, "5c 1faa 2fbb 3fcc") == "n=refused"
  expect decoded(slotted, each("f4", "d1", "7b") + "1faa 2fbb 3fcc") fails Problem.bad_count("n")
}

test "a corrected count keeps the slots' filler" {
  expect encoded(slotted, two_crops, "n=1") == bytes("c1 1faa 2fbb 3fcc")
  expect encoded(slotted, two_crops, "crops[3].ha=blank n=3.0") == bytes("c3 1faa 2fbb 40cc")
}

test "an unused slot never becomes an answer" {
  expect encoded(slotted, two_crops, "n=3") fails Problem.missing_value("crops[3].ha")
  expect encoded(slotted, two_crops, "crops[3].ha=1") fails Problem.no_such_field("crops[3].ha")
  expect encoded(slotted, two_crops, "n=1 crops[2].ha=1") fails Problem.no_such_field("crops[2].ha")
  expect encoded(slotted, two_crops, "n=4") fails Problem.bad_count("n")
}

test "an inner repeat finds the nearest count of that name" {
  nested = `
    n: zoned 9
    repeat a 2 times { n: zoned 9 repeat b 2 slots counted by n { x: text 1 } }
    repeat c 2 slots counted by n { x: text 1 }
    `

  expect decoded(nested, "f1 f2c1c2 f0c3c4 c5c6")
    == "n=1 a[1].n=2 a[1].b[1].x='A' a[1].b[2].x='B' a[2].n=0 c[1].x='E'"
}

const elastic = `
  n: zoned 9
  m: zoned 9
  repeat crops up to 3 counted by n { ha: packed 9 filler 1 }
  filler 1
  repeat herds up to 2 counted by m { head: packed 9 }
  clerk: text 1
  `

const mixed_farm = "f2f1 1caa2cbb ee 7a c1"

test decoded {
  elastic, mixed_farm   => "n=2 m=1 crops[1].ha=1 crops[2].ha=2 herds[1].head=7 clerk='A'"
  elastic, "f040 ee c1" => "n=0 m=blank clerk='A'"
}

test "a record that disagrees with its counts is refused" {
  expect decoded(elastic, "f1") fails Problem.wrong_size(Sizes { needed: 2, given: 1 })
  expect decoded(elastic, "f1f0 ee c1") fails Problem.wrong_size(Sizes { needed: 6, given: 4 })
  expect decoded(elastic, "f0f0 1caa ee c1") fails Problem.wrong_size(Sizes { needed: 4, given: 6 })
}

test encoded {
  elastic, mixed_farm, "n=1"                     => bytes("f1f1 1caa ee 7a c1")
  elastic, mixed_farm, "n=3 crops[3].ha=3 m=0"   => bytes("f3f0 1caa2cbb3f40 ee c1")
  elastic, mixed_farm, "n=0 m=2 herds[2].head=8" => bytes("f0f2 ee 7a8f c1")
}

const overlaid = `
  kind: text 1
  overlay by kind {
    crop when "C", "H" { ha: packed 9(3) filler 1 }
    herd when "L" { n: zoned 9  repeat pens 1 slots counted by n { head: packed 9 } }
  }
  clerk: text 1
  `

const with_default = `
  kind: packed 9 refused 9
  overlay by kind {
    crop when 01 { ha: text 1 }
    unsaid when blank, refused { filler 1 }
    other otherwise { note: text 1 }
  }
  `

test decoded {
  overlaid, "c3 012fee c1" => "kind='C' crop.ha=12 clerk='A'"
  overlaid, "c8 012fee c1" => "kind='H' crop.ha=12 clerk='A'"
  overlaid, "d3 f12fee c1" => "kind='L' herd.n=1 herd.pens[1].head=2 clerk='A'"
  with_default, "1c c1"    => "kind=1 crop.ha='A'"
  with_default, "40 c1"    => "kind=blank"
  with_default, "9f c1"    => "kind=refused"
  with_default, "0f c1"    => "kind=0 other.note='A'"
}

fn by_kind(field: Str, unsaid: Str, hex: Str) -> Text {
  readings = `crop when "C" { ha: packed 9 } ` + unsaid + ` other otherwise { head: packed 9 }`
  decoded("kind: {field}  overlay by kind \{ {readings} }", hex)
}

const starred = `text 1 refused "*"`

// `otherwise` takes a blank or refused type code, unless another reading names it.
test by_kind {
  "text 1", "", "40 7f"                                       => "kind=blank other.head=7"
  "text 1", `unsaid when blank { filler 1 }`, "40 7f"         => "kind=blank"
  starred, `unsaid when blank { filler 1 }`, "5c 7f"          => "kind=refused other.head=7"
  starred, `unsaid when blank, refused { filler 1 }`, "5c 7f" => "kind=refused"
}

test "a type code with no reading is never guessed at" {
  expect decoded(overlaid, each("e7", "40") + "012fee c1") fails Problem.unknown_code("kind")
  expect decoded(with_default, "11 c1") fails Problem.unknown_code("kind")
}

test encoded {
  overlaid, "c3 012cee c1", "kind='H'"          => bytes("c8 012cee c1")
  overlaid, "c3 012cee c1", "kind='L' herd.n=0" => bytes("d3 f02cee c1")
}

test "a crop's bytes never become livestock" {
  expect encoded(overlaid, "c3 f12cee c1", "kind='L'") fails Problem.missing_value("herd.n")
  expect encoded(overlaid, "c3 f12cee c1", "kind='L' herd.n=1") fails Problem.missing_value(
    "herd.pens[1].head"
  )
  expect encoded(overlaid, "c3 f12cee c1", "herd.n=1") fails Problem.no_such_field("herd.n")
  expect encoded(overlaid, "c3 f12cee c1", "kind='X'") fails Problem.unknown_code("kind")
}

test repaired {
  overlaid, "e7 012cee c1", "kind='C'"             => bytes("c3 012cee c1")
  overlaid, "c3 f12cee c1", "kind='L' clerk=blank" => bytes("d3 f12cee 40")
  slotted, "7b 1faa 2fbb 3fcc", "n=2"              => bytes("c2 1faa 2fbb 3fcc")
  elastic, "f3f1 1caa2cbb ee 7a c1", "n=2"         => bytes(mixed_farm)
}

test "slots that were filled under a blank or refused count go unread until it's repaired" {
  (field, count, said) =
    each(("zoned 9", "40", "n=blank"), ("zoned 9 refused 9", "f9", "n=refused"))
  counted = "n: {field}  repeat crops 2 slots counted by n \{ ha: packed 9 }"
  expect decoded(counted, "{count} 5f 6f") == said
  expect repaired(counted, "{count} 5f 6f", "n=2") == bytes("f2 5f 6f")
  expect decoded(counted, "f2 5f 6f") == "n=2 crops[1].ha=5 crops[2].ha=6"
}

test "a repair has to leave a record that decodes" {
  expect repaired(overlaid, "e7 012cee c1", "clerk='B'") fails Problem.unknown_code("kind")
  expect repaired(elastic, mixed_farm, "n=1") fails Problem.wrong_size(Sizes {
    needed: 7,
    given: 9,
  })
}

test "only a repair takes a record that doesn't decode" {
  expect encoded(overlaid, "e7 012cee c1", "kind='C' crop.ha=1") fails Problem.unknown_code("kind")
}

test "each problem's message names its field" {
  expect rejection(slotted, two_crops, "n=4") == "n: the count is damaged or out of range"
  expect rejection(slotted, two_crops, "n=1.5") == "n: the number has too many decimal places"
  expect rejection(slotted, two_crops, "n=3")
    == "crops[3].ha: the corrections add this field, but give it no value"
  expect rejection(with_default, "11 c1", "") == "kind: the type code is damaged or has no reading"
}

test "an added field is written afresh, even if its leftover bytes read as its value" {
  expect encoded(slotted, "f0 00aa 2cbb 3fcc", "n=2 crops[1].ha=blank crops[2].ha=2")
    == bytes("c2 40aa 2fbb 3fcc")

  leftover = Field { name: "crops[1].ha", value: :damaged([0x11]) }
  expect Layout.parse(slotted)
    .encode(bytes("f0 11aa 2cbb 3fcc"), fields_of("n=1") + [leftover]) fails Problem.bad_value(
      BadValue { field: "crops[1].ha", reason: :wrong_kind }
    )
}

test "a number with impossible places is refused, in an answer or a count" {
  layout = Layout.parse(slotted)
  name: Text = each("n", "crops[1].ha")
  places = each(-1, 19, Int.min_value(), Int.max_value())
  changes = [Field { name: name.bytes, value: :number(Number { units: each(0, 1), places }) }]
  problem = Problem.bad_value(BadValue { field: name, reason: :bad_places })
  expect layout.encode(bytes(two_crops), changes) fails problem
  expect layout.repair(bytes(two_crops), changes) fails problem
}

test "a correction that isn't UTF-8 is refused" {
  layout = Layout.parse(plain)
  bad_text = [Field { name: "holder", value: :text(latin_1("Zo?")) }]
  problem = Problem.bad_value(BadValue { field: "holder", reason: :not_utf8 })
  expect layout.encode(bytes(ann), bad_text) fails problem
  expect layout.repair(bytes(ann), bad_text) fails problem

  bad_name = [Field { name: latin_1("ar?a"), value: :blank }]
  expect layout.encode(bytes(ann), bad_name) fails Problem.no_such_field("ar\u{fffd}a")
  expect layout.repair(bytes(ann), bad_name) fails Problem.no_such_field("ar\u{fffd}a")
}

const three_digits = "workers: zoned 9(3)"

// The letters S to Z have the sign E, and s to z have A. A to R can't be told from signed digits.
test decoded {
  three_digits, "f1f0e2"          => "workers=damaged:f1f0e2"
  three_digits, "f1f0a2"          => "workers=damaged:f1f0a2"
  three_digits, "4040e7"          => "workers=damaged:4040e7"
  three_digits, "f1f0c2"          => "workers=102"
  three_digits, "f1f0f2"          => "workers=102"
  "change: zoned S9(3)", "f1f0d6" => "change=-106"
  "change: zoned S9(3)", "f1f0b6" => "change=-106"
  "workers: packed 9(3)", "102e"  => "workers=102"
  "workers: packed 9(3)", "102a"  => "workers=102"
}

test "a number that ends in a letter is written back as it came" {
  layout = Layout.parse(three_digits)
  record = bytes(each("f1f0e2", "f1f0a2"))
  expect layout.encode(record, layout.decode(record)) == record
}

test "a count that was keyed as a letter has to be repaired" {
  counted = `n: zoned 9  repeat c 2 slots counted by n { ha: packed 9 }`
  expect decoded(counted, "e2 5f 6f") fails Problem.bad_count("n")
  expect repaired(counted, "e2 5f 6f", "n=2") == bytes("f2 5f 6f")
}
