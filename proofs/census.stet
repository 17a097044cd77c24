// Lemmas for the claims of `encode` and `repair`. In `encode`, a `record` of the shape `before` is
// `moved` to the shape `after`, has its new fields `cleared`, and is then `corrected`.

part of census

// The repaired record has the counts and type codes that its shape was found by.
proof fn overrides_come_true(
  record: List<u8>,
  changes: Corrections,
  shape: Shape,
  repaired: List<u8>,
) {
  require record.size <= Size.max_items(), changes.are_made(shape, record, repaired)

  claim is_guided(sample_of(shape, repaired), place => control_in_place(place, record, changes))
}

proof fn corrections_read_back(
  corrections: List<Field>,
  changes: Corrections,
  shape: Shape,
  before: List<u8>,
  after: List<u8>,
) {
  require has_just(changes.values, corrections), changes.are_made(shape, before, after)

  claim only_changes(corrections, shape, before, after)
  claim every fields: List<Field> {
    if shape.reads_as(after, fields) { reads_back(corrections, fields) }
  }
}

proof fn other_fields_are_kept(
  corrections: List<Field>,
  shape: Shape,
  before: List<u8>,
  after: List<u8>,
) {
  require only_changes(corrections, shape, before, after), shape.size == after.size

  claim every place in shape.places {
    place.value_in(after) == place.value_in(before)
      or any given in corrections { given.name == place.name.bytes }
  }
}

// Corrections that change nothing give `repair` the counts and type codes that the record has.
proof fn unchanged_overrides(record: List<u8>, corrections: List<Field>, changes: Corrections) {
  require record.size <= Size.max_items(), has_just(changes.values, corrections)

  claim every shape: Shape, fields: List<Field> {
    if shape.reads_as(record, fields)
        and fields.all_distinct(field => field.name)
        and changes_nothing(corrections, fields) {
      changes.are_held(shape, record)
        and is_guided(sample_of(shape, record), place => control_in_place(place, record, changes))
        and not is_turned_away(
          sample_of(shape, record),
          place => control_in_place(place, record, changes),
        )
    }
  }
}

// Whether `old_places` has just the shape's places, by name.
spec fn is_index(old_places: Places, shape: Shape) -> Bool {
  (every place in shape.places {
    old_places.get(place.name) is some(was) and identical(was, place)
  })
    and every name, was in old_places {
      was.name == name and any place in shape.places { identical(was, place) }
    }
}

spec fn are_aligned(before: Shape, after: Shape) -> Bool {
  every was in before.places {
    every place in after.places {
      if was.name == place.name {
        was.format == place.format and was.position == place.position
      }
    }
  }
}

// Whether just the bytes of the places that are new have become spaces.
spec fn is_cleared(places: [Place], old_places: Places, moved: [u8], cleared: [u8]) -> Bool {
  cleared.size == moved.size and every at in 0..moved.size {
    is_added = any place in places {
      place.offset <= at < place.end() and not old_places.has(place.name)
    }

    cleared[at] == if is_added { 0x40 } else { moved[at] }
  }
}

spec fn is_moved(before: Shape, record: [u8], after: Shape, moved: [u8]) -> Bool {
  record.size == before.size
    and moved.size == after.size
    and moved.size <= Size.max_items()
    and record.size <= Size.max_items()
    and every position: Position { before.has_moved(position, record, after, moved) }
}

// Whether each field has the bytes that it had, or is blank if it's new.
spec fn is_carried(record: [u8], old_places: Places, after: Shape, cleared: [u8]) -> Bool {
  every place in after.places {
    if old_places.get(place.name) is some(was) {
      was.end() <= record.size
        and place.format == was.format
        and place.value_in(cleared) == was.value_in(record)
    } else {
      place.value_in(cleared) == :blank
    }
  }
}

// Corrections that change nothing give `encode` the counts and type codes that the record has.
proof fn unchanged_plans(
  record: List<u8>,
  corrections: List<Field>,
  changes: Corrections,
  shape: Shape,
  old_places: Places,
) {
  require record.size <= Size.max_items(),
    has_just(changes.values, corrections),
    is_index(old_places, shape)

  claim every fields: List<Field> {
    if shape.reads_as(record, fields)
        and fields.all_distinct(field => field.name)
        and changes_nothing(corrections, fields) {
      changes.are_held(shape, record)
        and is_guided(
          sample_of(shape, record),
          place => control_by_name(place, record, old_places, changes),
        )
        and not is_turned_away(
          sample_of(shape, record),
          place => control_by_name(place, record, old_places, changes),
        )
    }
  }
}

// What `encode` knows after its third stage.
proof fn move_is_right(
  root: Block,
  before: Shape,
  record: List<u8>,
  old_places: Places,
  changes: Corrections,
  after: Shape,
  moved: List<u8>,
  cleared: List<u8>,
) {
  require root.is_sound(), sample_of(before, record).follows(root), is_index(old_places, before)
  require sample_by(after, place => control_by_name(place, record, old_places, changes))
    .follows(root)
  require if before.elastic.size == after.elastic.size { is_moved(before, record, after, moved) }
  require is_cleared(after.places, old_places, moved, cleared)

  claim is_moved(before, record, after, moved) and is_carried(record, old_places, after, cleared)
  claim if identical(before, after) { cleared == record }

  names.names_decide_places(
    root,
    sample_of(before, record),
    sample_by(after, place => control_by_name(place, record, old_places, changes)),
  )
  nothing_moves(before, record, old_places, after, moved, cleared)
  fields_are_carried(before, record, old_places, after, moved, cleared)
}

proof fn nothing_moves(
  before: Shape,
  record: List<u8>,
  old_places: Places,
  after: Shape,
  moved: List<u8>,
  cleared: List<u8>,
) {
  require is_index(old_places, before), is_moved(before, record, after, moved)
  require is_cleared(after.places, old_places, moved, cleared)

  claim if identical(before, after) { cleared == record }

  if identical(before, after) {
    prove every at in 0..record.size { moved[at] == record[at] } by {
      segment = before.elastic.find_where(span => at < span.end) else before.elastic.size
      prove before.has_moved(
        Position { segment, offset: at - before.segment_start(segment) },
        record,
        after,
        moved,
      )
    }
  }
}

proof fn fields_are_carried(
  before: Shape,
  record: List<u8>,
  old_places: Places,
  after: Shape,
  moved: List<u8>,
  cleared: List<u8>,
) {
  require is_index(old_places, before),
    are_aligned(before, after),
    is_moved(before, record, after, moved)
  require is_cleared(after.places, old_places, moved, cleared)

  claim is_carried(record, old_places, after, cleared)

  prove every place in after.places {
    if old_places.get(place.name) is some(was) {
      place.format == was.format and place.bytes(cleared) == was.bytes(record)
    }
  } by {
    if old_places.get(place.name) is some(was) {
      prove every i in 0..place.format.size() {
        moved[place.offset + i] == record[was.offset + i]
      } by {
        prove before.has_moved(
          Position { ..place.position, offset: place.position.offset + i },
          record,
          after,
          moved,
        )
      }
    }
  }
}

// What `encode` knows after its last stage.
proof fn writing_is_right(
  before: Shape,
  record: List<u8>,
  old_places: Places,
  corrections: List<Field>,
  changes: Corrections,
  after: Shape,
  moved: List<u8>,
  cleared: List<u8>,
  corrected: List<u8>,
) {
  require is_index(old_places, before), has_just(changes.values, corrections)
  require is_moved(before, record, after, moved),
    is_cleared(after.places, old_places, moved, cleared)
  require is_carried(record, old_places, after, cleared),
    changes.are_made(after, cleared, corrected)
  require every place in after.places { old_places.has(place.name) or changes.has(place.name) }

  claim is_guided(
    sample_of(after, corrected),
    place => control_by_name(place, record, old_places, changes),
  )
  claim keeps_other_bytes(corrections, before, record, after, corrected)
  claim every found: List<Field>, fields: List<Field> {
    if before.reads_as(record, found) and after.reads_as(corrected, fields) {
      reads_back(corrections, fields) and invents_nothing(corrections, found, fields)
    }
  }

  plans_come_true(record, old_places, changes, after, cleared, corrected)

  // The prover can do without this step, but it says where `reads_back` comes from.
  corrections_read_back(corrections, changes, after, cleared, corrected)
  answers_are_kept(before, record, old_places, corrections, changes, after, cleared, corrected)
  bytes_are_kept(before, record, old_places, corrections, changes, after, moved, cleared, corrected)
}

// The corrected record has the counts and type codes that its shape was found by.
proof fn plans_come_true(
  record: List<u8>,
  old_places: Places,
  changes: Corrections,
  after: Shape,
  cleared: List<u8>,
  corrected: List<u8>,
) {
  require record.size <= Size.max_items(), cleared.size <= Size.max_items()
  require is_carried(record, old_places, after, cleared),
    changes.are_made(after, cleared, corrected)

  claim is_guided(
    sample_of(after, corrected),
    place => control_by_name(place, record, old_places, changes),
  )
}

proof fn answers_are_kept(
  before: Shape,
  record: List<u8>,
  old_places: Places,
  corrections: List<Field>,
  changes: Corrections,
  after: Shape,
  cleared: List<u8>,
  corrected: List<u8>,
) {
  require is_index(old_places, before), has_just(changes.values, corrections)
  require is_carried(record, old_places, after, cleared),
    changes.are_made(after, cleared, corrected)
  require every place in after.places { old_places.has(place.name) or changes.has(place.name) }

  claim every found: List<Field>, fields: List<Field> {
    if before.reads_as(record, found) and after.reads_as(corrected, fields) {
      invents_nothing(corrections, found, fields)
    }
  }
}

proof fn bytes_are_kept(
  before: Shape,
  record: List<u8>,
  old_places: Places,
  corrections: List<Field>,
  changes: Corrections,
  after: Shape,
  moved: List<u8>,
  cleared: List<u8>,
  corrected: List<u8>,
) {
  require is_index(old_places, before), has_just(changes.values, corrections)
  require is_moved(before, record, after, moved),
    is_cleared(after.places, old_places, moved, cleared)
  require is_carried(record, old_places, after, cleared),
    changes.are_made(after, cleared, corrected)
  require every place in after.places { old_places.has(place.name) or changes.has(place.name) }

  claim keeps_other_bytes(corrections, before, record, after, corrected)

  prove every place in after.places {
    if not old_places.has(place.name) or place.is_changed(cleared, changes.values) {
      is_given_anew(place, corrections, before, record)
    }
  }
}
