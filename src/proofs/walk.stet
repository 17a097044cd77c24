// The words that a Walk's claims use.

part of walk

// Whether each value that `value_of` gives is the one that the sample has there.
pub spec fn is_guided(sample: Sample, value_of: fn(Place) -> Value fails Problem) -> Bool {
  sample.values.size == sample.shape.places.size and every i, place in sample.shape.places {
    if given_for(place, value_of) is some(value) { sample.values[i] == value }
  }
}

pub spec fn sample_by(shape: Shape, value_of: fn(Place) -> Value fails Problem) -> Sample {
  Sample { shape, values: shape.places.map(place => given_for(place, value_of)) }
}

spec fn given_for(place: Place, value_of: fn(Place) -> Value fails Problem) -> Value? {
  if answer_for(place, value_of) returns some(value) { return value }
  none
}

// This is ordinary code, so that a proof knows that the calls inside `value_of` have returned.
fn answer_for(place: Place, value_of: fn(Place) -> Value fails Problem) -> Value? {
  value_of(place) catch _ { return none }
}

pub spec fn is_turned_away(sample: Sample, value_of: fn(Place) -> Value fails Problem) -> Bool {
  // Only in an `if` does `fails` leave out a call that never returns.
  not every place in sample.shape.places {
    if value_of(place) fails _ { false }
  }
}

spec fn Walk.cursor(self) -> Cursor { @scope.cursor(@shape) }

spec fn Walk.is_on_way_to(self, sample: Sample) -> Bool { @shape.leads_to(sample.shape) }

// Whether a walk that began as `before` has kept to the sample just if the layout says that it has.
// `expected` is what the sample says of the part that was walked.
spec fn Walk.went_as(
  self,
  expected: Int?,
  before: Walk,
  has_succeeded: Bool,
  sample: Sample,
  value_of: fn(Place) -> Value fails Problem,
) -> Bool {
  if not (is_guided(sample, value_of) and before.is_on_way_to(sample)) { return true }
  if not has_succeeded { return expected is none or is_turned_away(sample, value_of) }
  expected == if @is_on_way_to(sample) { @shape.places.size } else { none }
}
