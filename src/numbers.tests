test Number.parse {
  "0"                     => some(Number { units: 0, places: 0 })
  "+12"                   => some(Number { units: 12, places: 0 })
  "-0.05"                 => some(Number { units: -5, places: 2 })
  "12.50"                 => some(Number { units: 1250, places: 2 })
  ""                      => none
  "-"                     => none
  "1."                    => none
  ".5"                    => none
  "1.-5"                  => none
  "1.2.3"                 => none
  "1e3"                   => none
  " 1"                    => none
  "9223372036854775808"   => none
  "0.0000000000000000001" => none
}

expect Number.parse([0x31, 0xE9]) is none

test Number.to_text {
  Number { units: 0, places: 0 }                => "0"
  Number { units: 0, places: 2 }                => "0.00"
  Number { units: -5, places: 2 }               => "-0.05"
  Number { units: Int.min_value(), places: 0 }  => "-9223372036854775808"
  Number { units: Int.min_value(), places: 18 } => "-9.223372036854775808"
  Number { units: 125, places: 19 }             => "125e-19"
  Number { units: -5, places: -2 }              => "-5e2"
  Number { units: 0, places: Int.min_value() }  => "0e9223372036854775808"
}

test "a number's text reads back as that number" (units: Int, places: DigitCount) {
  number = Number { units, places }
  expect Number.parse(number.to_text()) == number
}

test "changing the places never rounds" {
  number = Number { units: -1250, places: 2 }
  expect number.units_at(4) == i128(-125_000)
  expect number.units_at(1) == i128(-125)
  expect number.units_at(0) is none
}
