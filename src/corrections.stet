// The values that a caller wants changed, by name.

import ./formats { Value }
import ./problems { BadValue, Problem }
import ./shapes { Field, Place, Shape }

pub type Corrections { values: Map<Text, Value> }

pub fn Corrections.new(fields: [Field]) -> Corrections fails Problem {
  var values = Map<Text, Value>()
  for field in fields {
    name = field.name.utf8() else fail :no_such_field(field.name.utf8_lossy())
    if values.has(name) { fail :named_twice(name) }
    values[name] = field.value
  }

  Corrections { values }
}

pub fn Corrections.has(self, name: Str) -> Bool { @values.has(name) }

// Returns what a field will read as once it's corrected, or none if it has no correction.
// `current` is what it reads as now, if the record has it.
pub fn Corrections.value_for(self, place: Place, current: Value?) -> Value? fails Problem {
  value = try @values.get(place.name)

  // This writes nothing, so it doesn't matter if the number would be written as a refusal.
  if current is some(found) and found.is_same_number(value) { return found }

  place.format.as_stored(value) catch reason {
    fail :bad_value(BadValue { field: place.name, reason })
  }
}

// Writes each correction into a record, and fails if one has no field to go in.
pub fn Corrections.apply(self, shape: Shape, edit record: [u8]) fails Problem {
  require record.size == shape.size

  names = Set.of(shape.places.map(place => place.name[..]))
  for name, _ in @values {
    if not names.has(name) { fail :no_such_field(name) }
  }

  shape.write(edit record, @values)
}
