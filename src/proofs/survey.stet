// The words that a Survey's claims use.

part of survey

// Whether every byte that has been passed was found in the record.
spec fn Survey.is_whole(self) -> Bool { not @is_lost and @shape.size <= @record.size }

// Whether the answers so far are the name and the value of each place, in order.
spec fn Survey.lists_each_place(self) -> Bool {
  answers = answers_in(@pieces.list)
  answers.size == @shape.places.size and every i, place in @shape.places {
    answers[i].name == place.name.bytes and place.value_in(@record) == answers[i].value
  }
}

// Whether each count and type code so far could be used.
spec fn Survey.is_clean(self) -> Bool {
  @found.is_empty()
    and @first_missing is none
    and not @is_lost
    and every place in @shape.places { not @known.has(place.name) }
}

// Whether this is a later state of the same pass.
spec fn Survey.extends(self, before: Survey) -> Bool {
  @record == before.record
    and identical(@known, before.known)
    and before.shape.leads_to(@shape)
    and (before.is_clean() or not @is_clean())
    and (@is_lost or not before.is_lost)
}

// Whether `size` more bytes have been passed, and nothing else has changed but the pieces.
spec fn Survey.has_skipped(self, size: Int, before: Survey) -> Bool {
  identical(self, Survey { ..before, shape: @shape, pieces: @pieces })
    and identical(@shape.places, before.shape.places)
    and @shape.elastic == before.shape.elastic
    and @shape.size == before.shape.size + size
}

// Whether the sample has the record's values, apart from the fields that are known to be at fault.
spec fn Survey.is_guided(self, sample: Sample) -> Bool {
  sample.values.size == sample.shape.places.size and every i, place in sample.shape.places {
    @known.has(place.name) or sample.values[i] == place.value_in(@record)
  }
}

spec fn Survey.cursor(self) -> Cursor { @scope.cursor(@shape) }

// Whether a pass that was clean `before` has kept to the sample just if the layout says that it
// has. `expected` is what the sample says of the part that was passed.
spec fn Survey.went_as(self, expected: Int?, before: Survey, sample: Sample) -> Bool {
  @is_going_as(expected, @shape.places.size, before, sample)
}

// The same, midway through a part. `rest` is what the sample says of what's left of it.
spec fn Survey.is_going_as(
  self,
  expected: Int?,
  rest: Int?,
  before: Survey,
  sample: Sample,
) -> Bool {
  if not (before.is_guided(sample) and before.is_clean() and before.shape.leads_to(sample.shape)) {
    return true
  }

  if not @is_clean() { return expected is none or not @known.is_empty() }
  expected == if @shape.leads_to(sample.shape) { rest } else { none }
}

// Whether each fault's problem names that field and no other.
spec fn is_by_name(faults: Faults) -> Bool {
  every name, problem in faults { problem.blames(name.bytes) }
}

// The rest compare a pass with a sample that has other values for the faults. That may have more
// fields, inside the unread pieces, so it has a cursor of its own.

spec fn is_same_field(a: Place, b: Place) -> Bool {
  a.name == b.name and a.offset == b.offset and a.format == b.format
}

// Whether the sample has each field and each `up to` that has been passed.
spec fn Survey.is_within(self, sample: Sample) -> Bool {
  @shape.elastic.is_prefix_of(sample.shape.elastic) and every own in @shape.places {
    any place in sample.shape.places { is_same_field(own, place) }
  }
}

// Whether the sample's cursor is at the same byte, with the same fields in scope.
spec fn Survey.is_level_with(self, sample: Sample, at: Cursor) -> Bool {
  @is_within(sample)
    and at.position == @shape.end()
    and at.scope.size == @scope.positions.size
    and every i, position in @scope.positions {
      @shape.places.get(position) is some(own)
        and sample.shape.places.get(at.scope[i]) is some(place)
        and is_same_field(own, place)
    }
}

// Whether a pass that was level with the sample `before` hasn't lost its way, in a part that the
// sample has as the layout says.
spec fn Survey.can_follow(
  self,
  expected: Int?,
  before: Survey,
  sample: Sample,
  at: Cursor,
) -> Bool {
  before.is_guided(sample)
    and before.is_level_with(sample, at)
    and expected is not none
    and not @is_lost
}

// The sample's cursor once it has passed the items before `i`.
spec fn before_item(sample: Sample, block: Block, i: Int, prefix: [u8], at: Cursor) -> Cursor {
  if not 0 < i <= block.items.size { return at }

  (item, previous) = (block.items[i - 1], before_item(sample, block, i - 1, prefix, at))
  previous.past_item(item, sample.after_item(item, prefix, previous) else 0)
}

// The sample's cursor once it has passed the groups before `number`.
spec fn before_group(
  sample: Sample,
  repeat: Repeat,
  number: Int,
  prefix: [u8],
  at: Cursor,
) -> Cursor {
  if number <= 1 { return at }

  previous = before_group(sample, repeat, number - 1, prefix, at)
  next = sample.after_items(repeat.group, 0, group_prefix(prefix, repeat, number - 1), previous)
  previous.past_group(repeat, next else 0)
}
