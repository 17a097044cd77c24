// The words that a Survey's claims use.

part of survey

// Whether every byte that has been passed was found in the record.
spec fn Survey.is_whole(self) -> Bool { not @is_lost and @shape.size <= @record.size }

// Whether the answers so far are the name and the value of each place, in order.
spec fn Survey.lists_each_place(self) -> Bool {
  answers = answers_in(@pieces.list)
  answers.size == @shape.places.size and every i, place in @shape.places {
    answers[i].name == place.name.bytes and place.value_in(@record) == answers[i].value
  }
}

// Whether each count and type code so far could be used.
spec fn Survey.is_clean(self) -> Bool {
  @found.is_empty()
    and @first_missing is none
    and not @is_lost
    and every place in @shape.places { not @known.has(place.name) }
}

// Whether this is a later state of the same pass.
spec fn Survey.extends(self, before: Survey) -> Bool {
  @record == before.record
    and identical(@known, before.known)
    and before.shape.leads_to(@shape)
    and (before.is_clean() or not @is_clean())
    and (@is_lost or not before.is_lost)
}

// Whether `size` more bytes have been passed, and nothing else has changed but the pieces.
spec fn Survey.has_skipped(self, size: Int, before: Survey) -> Bool {
  identical(self, Survey { ..before, shape: @shape, pieces: @pieces })
    and identical(@shape.places, before.shape.places)
    and @shape.elastic == before.shape.elastic
    and @shape.size == before.shape.size + size
}

// Whether the sample has the record's values, apart from the fields that are known to be at fault.
spec fn Survey.is_guided(self, sample: Sample) -> Bool {
  sample.values.size == sample.shape.places.size and every i, place in sample.shape.places {
    @known.has(place.name) or sample.values[i] == place.value_in(@record)
  }
}

spec fn Survey.cursor(self) -> Cursor {
  Cursor { next: @shape.places.size, scope: @scope, position: @shape.end() }
}

// Whether a pass that was clean `before` has kept to the sample just if the layout says that it
// has. `expected` is what the sample says of the part that was passed.
spec fn Survey.went_as(self, expected: Int?, before: Survey, sample: Sample) -> Bool {
  @is_going_as(expected, @shape.places.size, before, sample)
}

// The same, midway through a part. `rest` is what the sample says of what's left of it.
spec fn Survey.is_going_as(
  self,
  expected: Int?,
  rest: Int?,
  before: Survey,
  sample: Sample,
) -> Bool {
  if not (before.is_guided(sample) and before.is_clean() and before.shape.leads_to(sample.shape)) {
    return true
  }

  if not @is_clean() { return expected is none or not @known.is_empty() }
  expected == if @shape.leads_to(sample.shape) { rest } else { none }
}
