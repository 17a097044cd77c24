// The words that the claims of `encode` and `repair` use for the rules in NOTES.md.

import ./shapes { Field, Shape }

// Whether each correction is for a different field, and gives it the value that it has.
pub spec fn changes_nothing(corrections: [Field], fields: [Field]) -> Bool {
  corrections.all_distinct(given => given.name) and every given in corrections { fields.has(given) }
}

// Whether each correction is among the fields that were read.
pub spec fn reads_back(corrections: [Field], fields: [Field]) -> Bool {
  every given in corrections {
    any field in fields { field.name == given.name and field.value.says(given.value) }
  }
}

// Whether each byte that differs is in a field that was given a new value.
pub spec fn only_changes(corrections: [Field], shape: Shape, before: [u8], after: [u8]) -> Bool {
  before.size == after.size and every at in 0..before.size {
    after[at] == before[at] or any place in shape.places {
      place.offset <= at < place.end() and any given in corrections {
        given.name == place.name.bytes and place.value_in(before) != given.value
      }
    }
  }
}
