// Why a record couldn't be read or written.

import ./formats { Misfit }

pub data Sizes { needed: Int, given: Int }
pub data BadValue { field: Text, reason: Misfit }

// Each Text is a field's name.
pub type Problem = wrong_size(Sizes) | bad_value(BadValue) | no_such_field(Text) | named_twice(Text)

// Says what went wrong, in a line for the job's log.
export fn Problem.message(self) -> Text {
  match self {
    :wrong_size(sizes) => "the record has {sizes.given} bytes, but needs {sizes.needed}"
    :bad_value(bad) => "{bad.field}: {bad.reason.explanation}"
    :no_such_field(name) => "{name}: the record has no such field"
    :named_twice(name) => "{name}: the field is corrected twice"
  }
}
