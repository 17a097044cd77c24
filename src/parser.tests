import /tests/helpers { mistake_in }

fn size_of(description: Str) -> Int { parse(description).size }

test size_of {
  "a: text 20"                            => 20
  "a: packed S9(5)V99"                    => 4
  "a: packed 9(6)"                        => 4
  "a: zoned S99V9(3)"                     => 5
  "a: binary 9"                           => 2
  "a: binary S9(4)"                       => 2
  "a: binary 9(3)V99"                     => 4
  "a: binary 9(9)"                        => 4
  "a: binary 9(10)"                       => 8
  "a: binary S9(9)V9(9)"                  => 8
  "a: text 1 b: binary 9(10)"             => 9
  "binary: binary 9"                      => 2
  "a: zoned V99"                          => 2
  "# Note\r\nFARM-NO: zoned 9\nfiller 3 " => 4
  "filler: text 1 refused: text 2"        => 3
  "a: text 32760"                         => 32_760
}

test mistake_in {
  ""                       => "1:1 expected a field"
  "code_page 9"            => "1:11 expected code page 037, 273 or 500"
  "a: text 1\na: text 1"   => "2:1 the name a is already taken"
  "a: float"               => "1:4 expected text, packed, zoned or binary"
  "a: text 0"              => "1:9 expected a number from 1 to 32760"
  "a: text 32760 filler 1" => "1:15 a record can't be longer than 32760 bytes"
  "a: zoned 9(19)"         => "1:10 a number can't have more than 18 digits"
  "a: binary 9(19)"        => "1:11 a number can't have more than 18 digits"
  "a: zoned 9(18)V9"       => "1:10 expected a picture such as S9(5)V99, of 1 to 18 digits"
  "a: zoned 99PP"          => "1:10 expected a picture such as S9(5)V99, of 1 to 18 digits"
}

test "a repeat's mistakes are found" {
  expect mistake_in(`repeat r 2 slots counted by n { a: text 1 } n: zoned 9`)
    == "1:29 expected an earlier field of this block or an outer one"
  expect mistake_in(`repeat q 1 times { n: zoned 9 } repeat r 2 slots counted by n { a: text 1 }`)
    == "1:61 expected an earlier field of this block or an outer one"
  expect mistake_in(`n: zoned 9V9 repeat r 2 slots counted by n { a: text 1 }`)
    == "1:42 a count has to be a whole number"
  expect mistake_in(`repeat r 2 { a: text 1 }`) == "1:12 expected `times`"
  expect mistake_in(`n: zoned 9 repeat q 2 times { repeat r up to 2 counted by n { a: text 1 } }`)
    == "1:40 `up to` can't be inside another block"
  expect mistake_in(`repeat r 2 times { }`) == "1:20 expected a field"
  expect mistake_in(`repeat r 32760 times { a: text 2 }`)
    == "1:1 a record can't be longer than 32760 bytes"
}

test "blocks can be nested 49 deep, and no deeper" {
  depth = each(49, 50, 100_000)
  description = `repeat r 1 times {`.repeat(depth) + "a: text 1" + "}".repeat(depth)
  expect mistake_in(description)
    == if depth == 49 { "none" } else { "1:901 blocks can only be nested 49 deep" }
}

fn overlay_mistake(readings: Str) -> Text { mistake_in("k: text 2 overlay by k \{\n{readings}") }

test overlay_mistake {
  `}`                           => "2:1 expected a name"
  `a when "C" { filler 1 } b when "C " { filler 1 } }` => "2:32 this code already has a reading"
  `a when "CAT" { filler 1 } }` => "2:8 the text is too long"
  `k when "C" { filler 1 } }`   => "2:1 the name k is already taken"
  `a when "C" { filler 1 }`     => "2:24 expected a name"
}

test "nothing comes after the default reading" {
  expect overlay_mistake(`a otherwise { filler 1 } b when "C" { filler 1 } }`).starts_with("2:26 ")
}

// This reaches the test's time limit if each code is compared with all of those before it.
test "a type code can have a long list of codes, such as every district's" {
  codes = List.filled_by(100_000, district => "{district}").join(", ")
  overlay = "district: zoned 9(5) overlay by district \{ upland when {codes} \{ filler 1 }\n"
  expect mistake_in(overlay + "}") == "none"
  expect mistake_in(overlay + "lowland when 00042.0 \{ filler 1 } }")
    == "2:14 this code already has a reading"
}
