// Cases about `inspect`: the pieces and the problems that it finds.

import /census { Layout }
import /src/pieces { Content }
import /src/problems { Problem, Sizes }
import ./helpers { bytes, encoded, shown }

fn described(content: Content) -> Text {
  match content {
    :answer(field) => "answer {shown(field)}"
    :doubtful(field) => "doubtful {shown(field)}"
    :filler => "filler"
    :unused(slot) => "unused {slot}"
    :hidden(slot) => "hidden {slot}"
    :unread(some(control)) => "unread {control}"
    :unread(none) => "unread"
  }
}

// "3+2" is the offset 3 and the size 2.
fn pieces(description: Str, hex: Str) -> Text {
  inspection = Layout.parse(description).inspect(bytes(hex))
  inspection.pieces
    .map(piece => "{piece.offset}+{piece.size} {described(piece.content)}")
    .join("; ")
}

fn problems(description: Str, hex: Str) -> List<Problem> {
  Layout.parse(description).inspect(bytes(hex)).problems
}

const farm = `
  farm: zoned 99
  kind: text 1
  overlay by kind { crop when "C" { ha: packed 999 } stock when "L" { head: packed 9 } }
  n: zoned 9 refused 9
  repeat crops 2 slots counted by n { area: packed 9 }
  filler 1
  hands: zoned 9
  `

const stock_farm = "f4f2 d3 7fee f1 5f6f aa f0"

const stock_pieces = "0+2 answer farm=42; 2+1 answer kind='L'; 3+1 answer stock.head=7; 4+1 filler;"
  + " 5+1 answer n=1; 6+1 answer crops[1].area=5; 7+1 unused crops[2]; 8+1 filler;"
  + " 9+1 answer hands=0"

test "a sound record has answers, filler and unused slots" {
  expect pieces(farm, stock_farm) == stock_pieces
  expect problems(farm, stock_farm) == []
}

test "a slot that's filled under a blank or refused count is hidden" {
  (count, said, first) =
    each(("40", "blank", "hidden"), ("f9", "refused", "hidden"), ("f0", "0", "unused"))
  record = "f4f2 c3 012f {count} 5f40 aa 1a"
  expect pieces(farm, record)
    == "0+2 answer farm=42; 2+1 answer kind='C'; 3+2 answer crop.ha=12; 5+1 answer n={said};"
      + " 6+1 {first} crops[1]; 7+1 unused crops[2]; 8+1 filler; 9+1 answer hands=damaged:1a"
  expect problems(farm, record) == []
}

test "slots that `encode` withdrew are hidden too" {
  counted = `n: zoned 9 refused 9  repeat c 2 slots counted by n { ha: packed 9 }`
  expect encoded(counted, "f2 5f6f", "n=refused") == bytes("f9 5f6f")
  expect pieces(counted, "f9 5f6f") == "0+1 answer n=refused; 1+1 hidden c[1]; 2+1 hidden c[2]"
  expect problems(counted, "f9 5f6f") == []
}

test "any mix of spaces and low values hides nothing, but one other byte does" {
  nested = "repeat a 1 times \{ n: zoned 9  repeat b 3 slots counted by n \{ x: text 1 filler 1 } }"
  expect pieces(nested, "00 4000 0000 4001")
    == "0+1 answer a[1].n=blank; 1+2 unused a[1].b[1]; 3+2 unused a[1].b[2]; 5+2 hidden a[1].b[3]"
}

test "each filler is a piece of its own" {
  padded = `k: text 1 overlay by k { a when "A" { filler 1 } b otherwise { filler 3 } } filler 2`
  expect pieces(padded, "c1 000000 0000") == "0+1 answer k='A'; 1+1 filler; 2+2 filler; 4+2 filler"
  expect pieces(padded, "c2 000000 0000") == "0+1 answer k='B'; 1+3 filler; 4+2 filler"
}

const elastic = `farm: zoned 99  n: zoned 9  repeat crops up to 3 counted by n { area: packed 9 }  hands: packed 9`

test "an `up to` has just the groups that it counts" {
  expect pieces(elastic, "f4f2 f2 5f6f 3f")
    == "0+2 answer farm=42; 2+1 answer n=2; 3+1 answer crops[1].area=5; 4+1 answer crops[2].area=6;"
      + " 5+1 answer hands=3"
  expect problems(elastic, "f4f2 f2 5f6f 3f") == []
  expect pieces(elastic, "f4f2 40 3f")
    == "0+2 answer farm=42; 2+1 answer n=blank; 3+1 answer hands=3"
}

test "no bytes at all give a wrong size, and no pieces" {
  expect pieces(farm, "") == ""
  expect problems(farm, "") is [:wrong_size(_)]
}

test "a bad type code and a bad count each lose only what they govern" {
  record = "f4f2 e7 7fee f7 5f6f aa 40"
  expect pieces(farm, record)
    == "0+2 answer farm=42; 2+1 answer kind='X'; 3+2 unread kind; 5+1 answer n=7; 6+2 unread n;"
      + " 8+1 filler; 9+1 answer hands=blank"
  expect problems(farm, record) == [:unknown_code("kind"), :bad_count("n")]
}

test "a count is at fault for every repeat if one of them can't use it" {
  a = `repeat a 3 slots counted by n { x: packed 9 }`
  b = `repeat b 2 slots counted by n { y: packed 9 }`
  record = "f3 1f2f3f4f5f"
  expect pieces("n: zoned 9 {a} {b}", record) == "0+1 answer n=3; 1+3 unread n; 4+2 unread n"
  expect pieces("n: zoned 9 {b} {a}", record) == "0+1 answer n=3; 1+2 unread n; 3+3 unread n"
  expect problems(each("n: zoned 9 {a} {b}", "n: zoned 9 {b} {a}"), record) == [:bad_count("n")]
}

test "a count is at fault if a repeat inside its own slots can't use it" {
  nested =
    `n: zoned 9  repeat a 2 slots counted by n { repeat b 1 slots counted by n { filler 1 } }`
  expect pieces(nested, "f2 0000") == "0+1 answer n=2; 1+2 unread n"
  expect problems(nested, "f2 0000") == [:bad_count("n")]
}

test "a fault in one group leaves the others alone" {
  plots = `repeat plots 2 times { use: text 1  overlay by use { crop when "C" { ha: packed 9 } } }`
  expect pieces(plots, "e7 5f c3 6f")
    == "0+1 answer plots[1].use='X'; 1+1 unread plots[1].use; 2+1 answer plots[2].use='C';"
      + " 3+1 answer plots[2].crop.ha=6"
  expect problems(plots, "e7 5f c3 6f") == [:unknown_code("plots[1].use")]
}

const by_n = `repeat r 1 slots counted by n { filler 1 }`
const by_k = `overlay by k { c when "C" { filler 1 } }`

// Faults are in the order of their fields, and each is listed once.
test problems {
  "n: zoned 9 k: text 1 {by_k} {by_n}", "f2 e7 0000"                      => [:bad_count("n"), :unknown_code("k")]
  "n: zoned 9 repeat a 2 times \{ {by_n} }", "7b 0000"                    => [:bad_count("n")]
  "n: zoned 9 {by_n} overlay by n \{ c when 1 \{ filler 1 } }", "f2 0000" => [:bad_count("n")]
  "n: zoned 9 overlay by n \{ c when 1 \{ filler 1 } } {by_n}", "f2 0000" => [:unknown_code("n")]
  "n: zoned 9 {by_n} overlay by n \{ c when 1 \{ filler 1 } }", "40 0000" => [:unknown_code("n")]
}

test "a field inside an unread piece isn't judged" {
  inner = "n: zoned 9 repeat a 2 slots counted by n \{ k: text 1 {by_k} } {by_n}"
  expect pieces(inner, "f2 e700 e700 00") == "0+1 answer n=2; 1+4 unread n; 5+1 unread n"
  expect problems(inner, "f2 e700 e700 00") == [:bad_count("n")]
}

test "an overlay only has a say if the count around it leads to it" {
  a = "repeat a 2 slots counted by n \{ {by_k} }"
  outer = each("n: zoned 9 k: text 1 {a} {by_n}", "n: zoned 9 k: text 1 {by_n} {a}")
  expect problems(outer, "f0 e7 000000") == []
  expect problems(outer, "f1 e7 000000") == [:unknown_code("k")]
  expect problems(outer, "f2 e7 000000") == [:bad_count("n"), :unknown_code("k")]
  expect problems(outer, "f3 e7 000000") == [:bad_count("n")]
}

fn wrong_size(needed: Int, given: Int) -> Problem { :wrong_size(Sizes { needed, given }) }

test pieces {
  farm, "f4f2 c3 01"   => "0+2 doubtful farm=42; 2+1 doubtful kind='C'; 3+1 unread"
  farm, "f4f2 e7 7fee" => "0+2 doubtful farm=42; 2+1 doubtful kind='X'; 3+2 unread kind"
  farm, "f4f2 e7 7f"   => "0+2 doubtful farm=42; 2+1 doubtful kind='X'; 3+1 unread"
  farm, "f4"           => "0+1 unread"
}

// A record that ends before a count or a type code needs at least that field, as in decoding.
test problems {
  farm, "f4f2 c3 01"      => [wrong_size(6, 4)]
  farm, "f4f2 e7 7fee"    => [:unknown_code("kind"), wrong_size(6, 5)]
  farm, "f4f2 e7"         => [:unknown_code("kind"), wrong_size(6, 3)]
  farm, "f4f2 c3 012f f1" => [wrong_size(10, 6)]
}

test "a record that's too long has no answers" {
  expect pieces(farm, "{stock_farm} 4040")
    == stock_pieces.replace("answer", "doubtful") + "; 10+2 unread"
  expect problems(farm, "{stock_farm} 4040") == [wrong_size(10, 12)]
}

test "the pieces stop at an `up to` whose count doesn't fit the record" {
  (n, problem) = each(
    (0, wrong_size(4, 6)),
    (1, wrong_size(5, 6)),
    (3, wrong_size(7, 6)),
    (8, Problem.bad_count("n")),
  )
  record = "f4f2 f{n} 5f6f 3f"
  expect pieces(elastic, record) == "0+2 doubtful farm=42; 2+1 doubtful n={n}; 3+3 unread"
  expect problems(elastic, record) == [problem]
}

test "a record whose `up to` has a bad count is doubtful at any size" {
  expect pieces(elastic, "f4f2 f8") == "0+2 doubtful farm=42; 2+1 doubtful n=8"
  expect pieces(elastic, "f4f2 f8 3f") == "0+2 doubtful farm=42; 2+1 doubtful n=8; 3+1 unread"
  expect problems(elastic, each("f4f2 f8", "f4f2 f8 3f")) == [:bad_count("n")]
}

const up_to_n = `repeat a up to 2 counted by n { filler 1 }`
const up_to_m = `repeat b up to 2 counted by m { filler 1 }`

test "an `up to`'s count is at fault if a repeat of slots can't use it" {
  shared = "n: zoned 9 {up_to_n} {by_n}"
  expect pieces(shared, "f2 0000 00") == "0+1 doubtful n=2; 1+3 unread"
  expect problems(shared, "f2 0000 00") == [:bad_count("n")]
}

const two_counts = "n: zoned 9 {up_to_n} k: text 1 {by_k} m: zoned 9 {up_to_m}"

test "past the first `up to`, only an `up to`'s count is judged" {
  expect problems(two_counts, "f1 00 e700 f1 00") == [:unknown_code("k")]
  expect problems(two_counts, "f1 00 e700 f1") == [wrong_size(6, 5)]
  expect problems(two_counts, "f1 00 e700 f8") == [:bad_count("m")]
  expect pieces(two_counts, "f1 00 e700 f8") == "0+1 doubtful n=1; 1+4 unread"
}

// A count is judged wherever it can be found, and it can't be after an `up to` that's at fault.
test problems {
  two_counts, "f1 00 c300"                             => [wrong_size(5, 4)]
  two_counts, "f8 f8 f8f8 f8f8"                        => [:bad_count("n")]
  "{two_counts} {by_n}", "f2 0000 c300 f8 00"          => [:bad_count("n")]
  "n: zoned 9 m: zoned 9 {up_to_n} {up_to_m}", "f8 f8" => [:bad_count("n"), :bad_count("m")]
  "k: text 1 n: zoned 9 {up_to_n} {by_k}", "e7 f8"     => [:unknown_code("k"), :bad_count("n")]
}

test "a binary count can be at fault" {
  layout = `n: binary 9(4)  repeat crops up to 3 counted by n { area: packed 9 }`
  expect pieces(layout, "0004 5f 6f") == "0+2 doubtful n=4; 2+2 unread"
  expect problems(layout, "0004 5f 6f") == [:bad_count("n")]
}

test "a binary count of low values is zero, so it hides no slot" {
  layout = `n: binary 9  repeat crops 2 slots counted by n { head: binary 99 }`
  expect pieces(layout, "0000 0005 0000")
    == "0+2 answer n=0; 2+2 unused crops[1]; 4+2 unused crops[2]"
  expect pieces(layout, "4040 0005 0000")
    == "0+2 answer n=blank; 2+2 hidden crops[1]; 4+2 unused crops[2]"
}

const unsaid = `
  kind: text 1 refused "*"
  overlay by kind {
    crop when "C" { ha: packed 9(3) }
    unsaid when blank, refused { filler 1 }
    idle when "N" { filler 1 }
  }
  `

test pieces {
  unsaid, "40 007f" => "0+1 answer kind=blank; 1+2 hidden kind"
  unsaid, "5c 007f" => "0+1 answer kind=refused; 1+2 hidden kind"
  unsaid, "40 4000" => "0+1 answer kind=blank; 1+1 filler; 2+1 filler"
  unsaid, "d5 007f" => "0+1 answer kind='N'; 1+1 filler; 2+1 filler"
}

test "a hidden overlay isn't a problem, and isn't decoded" {
  record = each("40 007f", "5c 007f")
  expect problems(unsaid, record) == []
  expect Layout.parse(unsaid).decode(bytes(record)).map(field => field.name.utf8_lossy())
    == ["kind"]
}

// Returns the pieces after n and k, in an overlay whose blank code has this reading.
fn untyped(reading: Str, hex: Str) -> Text {
  readings = "crop when \"C\" \{ ha: packed 999 } unsaid when blank \{ {reading} }"
  listed = pieces("n: zoned 9  k: text 1  overlay by k \{ {readings} }", hex)
  listed.cut_text("k=blank; ").1 else panic("k isn't blank")
}

const slot_of_fields = `repeat r 1 slots counted by n { x: packed 9 }`

// A reading keeps its own pieces if it has a field or a fault, or if the record ends inside it.
test untyped {
  "x: packed 9", "f0 40 1f7f"  => "2+1 answer unsaid.x=1; 3+1 filler"
  slot_of_fields, "f0 40 1f7f" => "2+1 unused unsaid.r[1]; 3+1 filler"
  slot_of_fields, "40 40 1f7f" => "2+1 hidden unsaid.r[1]; 3+1 filler"
  by_n, "f0 40 1f7f"           => "2+2 hidden k"
  by_n, "f2 40 1f7f"           => "2+1 unread n; 3+1 filler"
  "filler 1", "f0 40 1f"       => "2+1 filler"
  "filler 1", "f0 40 1f7f 40"  => "2+2 hidden k; 4+1 unread"
}

test "the figure of a farm that gave no type is hidden, in README.md's layout" {
  layout = `
    kind: text 1 refused "*"
    overlay by kind {
      crop when "C" { ha: packed 9 }
      unsaid when blank, refused { filler 1 }
      other otherwise { head: packed 9 }
    }
    `

  expect pieces(layout, "40 7f") == "0+1 answer kind=blank; 1+1 hidden kind"
}

const hectares = `n: zoned 9  repeat c 2 slots counted by n { ha: binary 9(4) }`
const coded = `n: zoned 9  repeat c 3 slots counted by n { code: text 1  ha: binary 9(4) }`

const binary_crop =
  `k: text 1  overlay by k { crop when "C" { ha: binary 9(4) } unsaid when blank { filler 2 } }`

const crop_in_slot = `
  n: zoned 9
  repeat c 1 slots counted by n {
    k: text 1
    overlay by k { crop when "C" { ha: binary 9(4) } other otherwise { note: text 2 } }
  }
  `

// As a binary number, 00 40 is 64.
test pieces {
  hectares, "40 0040 0041"   => "0+1 answer n=blank; 1+2 hidden c[1]; 3+2 hidden c[2]"
  binary_crop, "40 0040"     => "0+1 answer k=blank; 1+2 hidden k"
  binary_crop, "40 0000"     => "0+1 answer k=blank; 1+2 filler"
  crop_in_slot, "40 40 0040" => "0+1 answer n=blank; 1+3 hidden c[1]"
}

test "a binary field only fills its slot if it's neither all spaces nor all low values" {
  expect pieces(coded, "40 400040 400000 404040")
    == "0+1 answer n=blank; 1+3 hidden c[1]; 4+3 unused c[2]; 7+3 unused c[3]"
  expect pieces(coded, "f0 400040 400000 404040")
    == "0+1 answer n=0; 1+3 unused c[1]; 4+3 unused c[2]; 7+3 unused c[3]"
}
