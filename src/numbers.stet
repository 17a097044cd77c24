// Exact decimal numbers. Nothing here rounds.

// This is COBOL's limit on a picture's digits.
pub const max_digits = 18

pub type DigitCount = Int where 0 <= it <= max_digits

// A number that's `units` with its last `places` digits after the point, so 1250 and 2 mean 12.50.
pub data Number { units: Int, places: DigitCount }

// Whether two numbers are worth the same, as 12.5 and 12.50 are.
pub spec fn Number.is_worth(self, units: Int, places: Int) -> Bool {
  if places >= @places {
    units == @units * Int(10).power(places - @places)
  } else {
    @units == units * Int(10).power(@places - places)
  }
}

const powers_of_ten: [Int; 19] = [
  1, 10, 100, 1_000, 10_000, 100_000, 1_000_000, 10_000_000, 100_000_000, 1_000_000_000,
  10_000_000_000, 100_000_000_000, 1_000_000_000_000, 10_000_000_000_000, 100_000_000_000_000,
  1_000_000_000_000_000, 10_000_000_000_000_000, 100_000_000_000_000_000, 1_000_000_000_000_000_000,
]

pub fn power_of_ten(exponent: DigitCount) -> Int {
  claim result == Int(10).power(exponent)
  claim 1 <= result <= 1_000_000_000_000_000_000

  powers_of_ten[exponent]
}

// Returns the number's units when it's written with `places` decimals, or none if that would drop a
// digit other than 0.
pub fn Number.units_at(self, places: DigitCount) -> i128? {
  claim if result is some(units) { @is_worth(units, places) }
  claim every units: Int {
    if @is_worth(units, places) { result is some(found) and found == units }
  }

  if places >= @places { return i128(@units) * power_of_ten(places - @places) }

  divisor = power_of_ten(@places - places)
  if @units % divisor == 0 { i128(@units / divisor) } else { none }
}

// Reads a number such as "12", "+12" or "-12.50". Returns none for any other text, and for a number
// that's too long to hold exactly.
export fn Number.parse(text: Str) -> Number? {
  (whole, after_point) = text.cut('.')
  fraction = after_point else ""
  if not (try whole.bytes.last()).is_digit() or text.ends_with(".") { return none }

  Number { units: try "{whole}{fraction}".to_int(), places: try DigitCount.of(fraction.size) }
}

// Writes the number with all of its places, as in "-12.50".
export fn Number.to_text(self) -> Text {
  sign = if @units < 0 { "-" } else { "" }
  scale = power_of_ten(@places)
  whole = i128(@units / scale).abs()
  if @places == 0 { return "{sign}{whole}" }

  "{sign}{whole}.{(@units % scale).abs().zero_pad(@places)}"
}
