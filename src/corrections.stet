// The values that a caller wants changed, by name.

import ./problems { BadValue, Problem }
import ./shapes { Field, Place, Shape }
import ./values { Value }

pub type Corrections { pub readonly values: Map<Text, Value> }

pub fn Corrections.new(fields: [Field]) -> Corrections fails Problem {
  claim if succeeds { has_just(result.values, fields) }
  claim succeeds
    == (fields.all_distinct(field => field.name) and fields.all(field => is_utf8(field.name)))

  var values = Map<Text, Value>()
  for at, field in fields {
    invariant has_just(values, fields[..at])

    name = field.name.utf8() else fail :no_such_field(field.name.utf8_lossy())
    if values.has(name) { fail :named_twice(name) }
    values[name] = field.value
  }

  Corrections { values }
}

pub fn Corrections.has(self, name: Str) -> Bool { @values.has(name) }

// Returns what a field will read as once it's corrected, or none if it has no correction.
// `current` is what it reads as now, if the record has it.
pub fn Corrections.value_for(self, place: Place, current: Value?) -> Value? fails Problem {
  value = try @values.get(place.name)
  place.format.read_after_correction(current else :blank, value) catch reason {
    fail :bad_value(BadValue { field: place.name, reason })
  }
}

// Writes each correction into a record, and fails if one has no field to go in.
pub fn Corrections.apply(self, shape: Shape, edit record: [u8]) fails Problem {
  require record.size == shape.size

  claim if succeeds { @are_made(shape, old record, record) }
  claim if @are_held(shape, old record) { succeeds and record == old record }

  names = Set.of(shape.places.map(place => place.name[..]))
  for name, _ in @values {
    if not names.has(name) { fail :no_such_field(name) }
  }

  shape.write(edit record, @values)
}

pub spec fn has_just(values: Map<Text, Value>, fields: [Field]) -> Bool {
  (every field in fields {
    field.name.utf8() is some(name) and values.get(name) == field.value
  })
    and every name, value in values {
      any field in fields { field.name == name.bytes and field.value == value }
    }
}

// Whether `after` is `before` with just these corrections.
pub spec fn Corrections.are_made(self, shape: Shape, before: [u8], after: [u8]) -> Bool {
  before.size == shape.size
    and after.size == shape.size
    and (every name, _ in @values {
      any place in shape.places { place.name == name }
    })
    and (every place in shape.places { place.is_written(before, after, @values) })
    and every at in 0..shape.size {
      after[at] == before[at] or any place in shape.places {
        place.offset <= at < place.end() and place.is_changed(before, @values)
      }
    }
}

// Whether each correction is for a field that has that value already.
pub spec fn Corrections.are_held(self, shape: Shape, record: [u8]) -> Bool {
  (every name, _ in @values {
    any place in shape.places { place.name == name }
  }) and every place in shape.places { not place.is_changed(record, @values) }
}
