// Why a record couldn't be read or written.

import ./values { Misfit }

pub data Sizes { needed: Int, given: Int }
pub data BadValue { field: Text, reason: Misfit }

// Each Text is a field's name.
pub type Problem =
  | wrong_size(Sizes)
  | bad_count(Text)
  | unknown_code(Text)
  | bad_value(BadValue)
  | no_such_field(Text)
  | named_twice(Text)
  | missing_value(Text)

// Whether the problem is that the count or type code of this name is at fault.
pub spec fn Problem.blames(self, name: [u8]) -> Bool {
  self is :bad_count(field) | :unknown_code(field) and field.bytes == name
}

pub fn wrong_size(needed: Int, record: [u8]) -> Problem {
  :wrong_size(Sizes { needed, given: record.size })
}

// Says what went wrong, in a line for the job's log.
export fn Problem.message(self) -> Text {
  match self {
    :wrong_size(sizes) => {
      bound = if sizes.given < sizes.needed { "at least" } else { "only" }
      "the record's size is {sizes.given}, but it needs {bound} {sizes.needed}"
    }
    :bad_count(name) => "{name}: the count is damaged or out of range"
    :unknown_code(name) => "{name}: the type code is damaged or has no reading"
    :bad_value(bad) => "{bad.field}: {bad.reason.explanation}"
    :no_such_field(name) => "{name}: the record has no such field"
    :named_twice(name) => "{name}: the field is corrected twice"
    :missing_value(name) => "{name}: the corrections add this field, but give it no value"
  }
}
