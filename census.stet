// Reads and writes fixed-width mainframe census records, for a program in C.
//
// C's text comes in as bytes. A Str that isn't UTF-8 would abort the process before the call began.

// A panic would end the batch job, so every index and sum has to be proved safe.
must only panic explicitly

part proofs/census

import ./src/corrections { Corrections, has_just }
import ./src/ebcdic { space }
import ./src/items { Block }
import ./src/names
import ./src/parser
import ./src/pieces { Inspection, answers_in, covers }
import ./src/problems { Problem, wrong_size }
import ./src/rules {
  changes_nothing, invents_nothing, is_given_anew, keeps_other_bytes, only_changes, reads_back,
}
import ./src/samples { Sample, sample_of }
import ./src/shapes { Field, Place, Position, Shape }
import ./src/survey
import ./src/values { Value }
import ./src/walk { is_guided, is_turned_away, sample_by }

// A mistake in a layout's description. Lines and columns count from 1.
pub data LayoutError { line: Int, column: Int, message: Text }

// A layout never changes, so one serves any number of records and threads.
pub type Layout { root: Block }
  claim @root.is_sound()

// Reads a layout's description, which is UTF-8. Its comments can have any bytes.
export fn Layout.parse(description: [u8]) -> Layout fails LayoutError {
  root = parser.parse(description.utf8_lossy()) catch e {
    fail LayoutError { line: e.line, column: e.column, message: e.message }
  }

  Layout { root }
}

// Returns one record's values, in the order of their bytes.
export fn Layout.decode(self, record: [u8]) -> List<Field> fails Problem {
  // A record decodes just when it follows the layout, and then to the fields that the layout gives.
  claim if succeeds {
    any shape: Shape { @gives(shape, record) }
  }

  claim every shape: Shape {
    if @gives(shape, record) { succeeds and shape.reads_as(record, result) }
  }

  claim if succeeds { result.all_distinct(field => field.name) }

  @shape_of(record).read(record)
}

// Says what each of a record's bytes is, and what's wrong with the record. It takes any bytes.
export fn Layout.inspect(self, record: [u8]) -> Inspection {
  claim covers(result.pieces, record.size)

  // A record has no problems just when it decodes, and then its answers are what decoding gives.
  claim if @decode(record) returns fields {
    result.problems.is_empty() and answers_in(result.pieces) == fields
  }

  claim if @decode(record) fails _ { not result.problems.is_empty() }

  // `answers_survive_repair` says this in terms of the calls.
  claim every shape: Shape, other: List<u8> {
    if @gives(shape, other) and result.is_repair(record, shape, other) {
      result.answers_fit(record, shape)
    }
  }

  survey.inspect(@root, record)
}

// Returns the record with its corrections, or fails if any of them is refused. A field that isn't
// named, or is given the value that it has, keeps its bytes. So does filler.
//
// If a corrected count or type code adds fields, each of those needs a correction too.
export fn Layout.encode(self, record: [u8], corrections: [Field]) -> List<u8> fails Problem {
  claim if @decode(record) returns fields and changes_nothing(corrections, fields) {
    succeeds and result == record
  }

  claim if succeeds and @decode(record) returns found and @decode(result) returns fields {
    reads_back(corrections, fields) and invents_nothing(corrections, found, fields)
  }

  claim if succeeds {
    any before: Shape, after: Shape {
      @gives(before, record)
        and @gives(after, result)
        and keeps_other_bytes(corrections, before, record, after, result)
    }
  }

  // 1. Find where the fields lie now, and index them and the corrections by name.
  before = @shape_of(record)
  changes = Corrections(corrections)
  old_places = Map.of(before.places, place => (place.name[..], place))

  // 2. Find where they will lie, once the counts and type codes are corrected.
  proof unchanged_plans(record, corrections, changes, before, old_places)
  after = walk.shape_of(@root, place => control_by_name(place, record, old_places, changes))

  // 3. Move the bytes there, and blank each field that's new.
  var corrected = before.move_to(after, record)
  spec moved = corrected
  clear_added_fields(after, old_places, changes, edit corrected)
  spec cleared = corrected
  proof move_is_right(@root, before, record, old_places, changes, after, moved, cleared)

  // 4. Write the corrections.
  changes.apply(after, edit corrected)
  proof writing_is_right(
    before, record, old_places, corrections, changes, after, moved, cleared, corrected,
  )
  prove @gives(after, corrected)
  corrected
}

// SPEC.md's round trip: writing back all that was decoded isn't refused, and changes no byte.
pub proof fn round_trip(layout: Layout, record: [u8]) {
  claim if layout.decode(record) returns fields {
    (if layout.encode(record, fields) fails _ { false })
      and if layout.encode(record, fields) returns written { written == record }
  }
}

type Places = Map<Str, Place>

// A new field's bytes are leftovers, which mustn't pass for an answer.
fn clear_added_fields(shape: Shape, old_places: Places, changes: Corrections, edit record: [u8])
    fails Problem {
  require record.size == shape.size

  claim succeeds
    == every place in shape.places { old_places.has(place.name) or changes.has(place.name) }
  claim if succeeds { is_cleared(shape.places, old_places, old record, record) }

  for place in shape.places {
    if old_places.has(place.name) { continue }
    if not changes.has(place.name) { fail :missing_value(place.name) }
    record[place.offset..place.end()].fill(space)
  }
}

// Like `encode`, but for a count or a type code that was keyed wrongly, so that the record may not
// even decode. Nothing moves, and the bytes that are there are read as the corrections say.
export fn Layout.repair(self, record: [u8], corrections: [Field]) -> List<u8> fails Problem {
  claim if succeeds { result.size == record.size }
  claim if @decode(record) returns fields and changes_nothing(corrections, fields) {
    succeeds and result == record
  }

  claim if succeeds and @decode(result) returns fields { reads_back(corrections, fields) }
  claim if succeeds {
    any shape: Shape {
      @gives(shape, result) and only_changes(corrections, shape, record, result)
    }
  }

  changes = Corrections(corrections)
  proof unchanged_overrides(record, corrections, changes)
  shape = @measure(record, changes)

  // Without this step, the round trip takes a long search.
  prove if @decode(record) returns fields and changes_nothing(corrections, fields) {
    @gives(shape, record) and changes.are_held(shape, record)
  } by {
    if @decode(record) returns _ {
      prove every own: Shape {
        if @gives(own, record) { identical(own, shape) }
      }
    }
  }

  var repaired = copy record
  changes.apply(shape, edit repaired)
  proof overrides_come_true(record, changes, shape, repaired)
  prove @gives(shape, repaired)
  proof corrections_read_back(corrections, changes, shape, record, repaired)
  repaired
}

// No answer rests on a count or a type code that's at fault. However just those are repaired, every
// other answer decodes as it was inspected.
pub proof fn answers_survive_repair(layout: Layout, record: [u8], corrections: [Field]) {
  claim if layout.inspect(record) returns inspection
      and (every given in corrections { inspection.blames(given.name) })
      and layout.repair(record, corrections) returns repaired
      and layout.decode(repaired) returns fields {
    every answer in answers_in(inspection.pieces) {
      inspection.blames(answer.name) or fields.has(answer)
    }
  }

  if layout.inspect(record) returns inspection
      and (every given in corrections { inspection.blames(given.name) })
      and layout.repair(record, corrections) returns repaired
      and layout.decode(repaired) returns fields {
    prove every shape: Shape {
      if layout.gives(shape, repaired) and only_changes(corrections, shape, record, repaired) {
        every answer in answers_in(inspection.pieces) {
          inspection.blames(answer.name) or fields.has(answer)
        }
      }
    } by {
      other_fields_are_kept(corrections, shape, record, repaired)
      prove inspection.is_repair(record, shape, repaired)
      prove inspection.answers_fit(record, shape)
      prove shape.reads_as(repaired, fields)
    }
  }
}

// Finds where a record's fields lie, with `overrides` in place of its own counts and type codes.
fn Layout.measure(self, record: [u8], overrides: Corrections) -> Shape fails Problem {
  from self

  claim if succeeds { result.size == record.size }
  claim every sample: Sample {
    if sample.shape.size == record.size
        and is_guided(sample, place => control_in_place(place, record, overrides)) {
      if succeeds {
        sample.follows(@root) == identical(sample.shape, result)
      } else {
        not sample.follows(@root)
          or is_turned_away(sample, place => control_in_place(place, record, overrides))
      }
    }
  }

  shape = walk.shape_of(@root, place => control_in_place(place, record, overrides))
  if shape.size != record.size { fail wrong_size(shape.size, record) }
  shape
}

// Finds where a record's fields lie.
fn Layout.shape_of(self, record: [u8]) -> Shape fails Problem {
  from self

  claim if succeeds {
    @gives(result, record) and result.places.all_distinct(place => place.name)
  }

  claim every shape: Shape {
    if @gives(shape, record) { succeeds and identical(shape, result) }
  }

  shape = @measure(record, Corrections([]))
  proof names.names_are_distinct(@root, sample_of(shape, record))
  shape
}

// Whether this is the shape that the layout gives the record.
spec fn Layout.gives(self, shape: Shape, record: [u8]) -> Bool {
  shape.size == record.size and sample_of(shape, record).follows(@root)
}

// Returns a count or a type code as it will be after `encode`. Fields may move, so `place` needn't
// be where the record has it now, and it's looked up by name. One that's new needs a correction.
fn control_by_name(place: Place, record: [u8], old_places: Places, changes: Corrections) -> Value
    fails Problem {
  current = if old_places.get(place.name) is some(was) { read_control(was, record) } else { none }
  changes.value_for(place, current) else current else fail :missing_value(place.name)
}

// The same for `repair`, and for `decode`, which has no overrides. Nothing moves, so it's read from
// whatever bytes lie at `place`.
fn control_in_place(place: Place, record: [u8], overrides: Corrections) -> Value fails Problem {
  current = read_control(place, record)
  overrides.value_for(place, current) else current else fail wrong_size(place.end(), record)
}

// A count or a type code is read before the record is known to be long enough, so this may be none.
fn read_control(place: Place, record: [u8]) -> Value? {
  if place.end() > record.size { return none }
  place.read(record)
}
