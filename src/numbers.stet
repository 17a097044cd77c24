// Exact decimal numbers. Nothing here rounds.

// This is COBOL's limit on a picture's digits.
pub const max_digits = 18

pub type DigitCount = Int where 0 <= it <= max_digits

// A number that's `units` with its last `places` digits after the point, so 1250 and 2 mean 12.50.
// A field only takes one whose `places` is from 0 to 18.
//
// That range isn't in the type, because a number from C that broke it would abort the process.
pub data Number { units: Int, places: Int }

pub fn Number.has_valid_places(self) -> Bool { 0 <= @places <= max_digits }

// Whether two numbers are worth the same, as 12.5 and 12.50 are.
pub spec fn Number.is_worth(self, units: Int, places: Int) -> Bool {
  if places >= @places {
    units == @units * Int(10).power(places - @places)
  } else {
    @units == units * Int(10).power(@places - places)
  }
}

const powers_of_ten: [Int; 19] = [
  1, 10, 100, 1_000, 10_000, 100_000, 1_000_000, 10_000_000, 100_000_000, 1_000_000_000,
  10_000_000_000, 100_000_000_000, 1_000_000_000_000, 10_000_000_000_000, 100_000_000_000_000,
  1_000_000_000_000_000, 10_000_000_000_000_000, 100_000_000_000_000_000, 1_000_000_000_000_000_000,
]

pub fn power_of_ten(exponent: DigitCount) -> Int {
  claim result == Int(10).power(exponent)
  claim 1 <= result <= 1_000_000_000_000_000_000

  powers_of_ten[exponent]
}

// Returns the number's units when it's written with `places` decimals, or none if that would drop a
// digit other than 0, or if its own places aren't valid.
pub fn Number.units_at(self, places: DigitCount) -> i128? {
  claim if result is some(units) { @is_worth(units, places) }
  claim every units: Int {
    if @has_valid_places() and @is_worth(units, places) { result is some(found) and found == units }
  }

  if not @has_valid_places() { return none }
  if places >= @places { return i128(@units) * power_of_ten(places - @places) }

  divisor = power_of_ten(@places - places)
  if @units % divisor == 0 { i128(@units / divisor) } else { none }
}

// Reads a number such as "12", "+12" or "-12.50". Returns none for any other text, and for a number
// that's too long to hold exactly.
export fn Number.parse(bytes: [u8]) -> Number? {
  text = try bytes.utf8()
  (whole, after_point) = text.cut('.')
  fraction = after_point else ""
  if not (try whole.bytes.last()).is_digit() or text.ends_with(".") { return none }

  Number { units: try "{whole}{fraction}".to_int(), places: try DigitCount.of(fraction.size) }
}

// Writes the number with all of its places, as in "-12.50". If they aren't valid, it has an
// exponent instead, as in "125e-19".
export fn Number.to_text(self) -> Text {
  if not @has_valid_places() { return "{@units}e{-i128(@places)}" }

  sign = if @units < 0 { "-" } else { "" }
  scale = power_of_ten(@places)
  whole = i128(@units / scale).abs()
  if @places == 0 { return "{sign}{whole}" }

  "{sign}{whole}.{(@units % scale).abs().zero_pad(@places)}"
}
