// The words that the claims of `encode` and `repair` use for the rules in NOTES.md.

import ./shapes { Field, Place, Position, Shape }

// Whether each correction is for a different field, and gives it the value that it has.
pub spec fn changes_nothing(corrections: [Field], fields: [Field]) -> Bool {
  corrections.all_distinct(given => given.name) and every given in corrections { fields.has(given) }
}

// Whether each correction is among the fields that were read.
pub spec fn reads_back(corrections: [Field], fields: [Field]) -> Bool {
  every given in corrections {
    any field in fields { field.name == given.name and field.value.says(given.value) }
  }
}

// Whether each of `fields` was either `found` before, with the same value, or corrected.
pub spec fn invents_nothing(corrections: [Field], found: [Field], fields: [Field]) -> Bool {
  every field in fields {
    found.has(field) or any given in corrections { given.name == field.name }
  }
}

// Whether each byte of `corrected` is the one that the record had at that position, or a space if
// it had none, unless it's in a field that was given a new value.
pub spec fn keeps_other_bytes(
  corrections: [Field],
  before: Shape,
  record: [u8],
  after: Shape,
  corrected: [u8],
) -> Bool {
  every position: Position {
    before.has_moved(position, record, after, corrected) or any place in after.places {
      place.offset <= after.offset_of(position) < place.end()
        and is_given_anew(place, corrections, before, record)
    }
  }
}

pub spec fn is_given_anew(place: Place, corrections: [Field], before: Shape, record: [u8]) -> Bool {
  any given in corrections {
    given.name == place.name.bytes and every was in before.places {
      was.name != place.name or was.value_in(record) != given.value
    }
  }
}

// Whether each byte that differs is in a field that was given a new value.
pub spec fn only_changes(corrections: [Field], shape: Shape, before: [u8], after: [u8]) -> Bool {
  before.size == after.size and every at in 0..before.size {
    after[at] == before[at] or any place in shape.places {
      place.offset <= at < place.end() and any given in corrections {
        given.name == place.name.bytes and place.value_in(before) != given.value
      }
    }
  }
}
