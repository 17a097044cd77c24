// Lemmas for the claims of `encode` and `repair`.

part of census

proof fn overrides_come_true(
  record: List<u8>,
  changes: Corrections,
  shape: Shape,
  repaired: List<u8>,
) {
  require record.size <= Size.max_items(), changes.are_made(shape, record, repaired)

  claim is_guided(sample_of(shape, repaired), place => overridden(place, record, changes))

  prove every place in shape.places {
    if overridden(place, record, changes) returns value { place.value_in(repaired) == value }
  }
}

proof fn corrections_read_back(
  corrections: List<Field>,
  changes: Corrections,
  shape: Shape,
  before: List<u8>,
  after: List<u8>,
) {
  require has_just(changes.values, corrections), changes.are_made(shape, before, after)

  claim only_changes(corrections, shape, before, after)
  claim every fields: List<Field> {
    if shape.reads_as(after, fields) { reads_back(corrections, fields) }
  }
}

proof fn unchanged_overrides(record: List<u8>, corrections: List<Field>, changes: Corrections) {
  require record.size <= Size.max_items(), has_just(changes.values, corrections)

  claim every shape: Shape, fields: List<Field> {
    if shape.reads_as(record, fields)
        and fields.all_distinct(field => field.name)
        and changes_nothing(corrections, fields) {
      changes.are_held(shape, record)
        and is_guided(sample_of(shape, record), place => overridden(place, record, changes))
        and not is_turned_away(
          sample_of(shape, record),
          place => overridden(place, record, changes),
        )
    }
  }
}
