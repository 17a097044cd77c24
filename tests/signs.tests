// Cases about a letter that's keyed for a zoned number's last digit, which also holds its sign.

import /census { Layout }
import /src/problems { Problem }
import ./helpers { bytes, decoded, repaired }

const three_digits = "workers: zoned 9(3)"

// The letters S to Z have the sign E, and s to z have A. A to R can't be told from signed digits.
test decoded {
  three_digits, "f1f0e2"          => "workers=damaged:f1f0e2"
  three_digits, "f1f0a2"          => "workers=damaged:f1f0a2"
  three_digits, "4040e7"          => "workers=damaged:4040e7"
  three_digits, "f1f0c2"          => "workers=102"
  three_digits, "f1f0f2"          => "workers=102"
  "change: zoned S9(3)", "f1f0d6" => "change=-106"
  "change: zoned S9(3)", "f1f0b6" => "change=-106"
  "workers: packed 9(3)", "102e"  => "workers=102"
  "workers: packed 9(3)", "102a"  => "workers=102"
}

test "a number that ends in a letter is written back as it came" {
  layout = Layout.parse(three_digits)
  record = bytes(each("f1f0e2", "f1f0a2"))
  expect layout.encode(record, layout.decode(record)) == record
}

test "a count that was keyed as a letter has to be repaired" {
  counted = `n: zoned 9  repeat c 2 slots counted by n { ha: packed 9 }`
  expect decoded(counted, "e2 5f 6f") fails Problem.bad_count("n")
  expect repaired(counted, "e2 5f 6f", "n=2") == bytes("f2 5f 6f")
}
