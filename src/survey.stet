// Follows a layout to cut a record into pieces. Where walk.stet would stop at a count or a type
// code, this goes on, since an overlay or a repeat of slots has the same size however it's read.

part proofs/survey

import ./formats { Format }
import ./hiding { is_hidden_overlay, is_hidden_slot }
import ./items { Block, Item, Overlay, Reading, Repeat }
import ./pieces { Content, Inspection, Pieces, answers_in, covers }
import ./problems { Problem, wrong_size }
import ./samples { Cursor, Sample, after, after_all, beginning, group_prefix, plus, sample_of }
import ./scopes { Scope }
import ./shapes { Field, Place, Shape }
import ./values { Value }

// The counts and type codes that are at fault, by name.
type Faults = Map<Text, Problem>

// One pass over a record. It goes by the `known` faults, and only notes those that it has `found`.
type Survey {
  record: [u8],
  known: read Faults,
  found: Faults = Map(),
  shape: Shape = Shape.new(),
  scope: Scope = Scope.new(),
  pieces: Pieces = Pieces.new(),
  elastic_counts: Set<Text> = Set(),
  is_lost: Bool = false,       // An `up to` had no count to go by, so no later byte can be placed.
  first_missing: Int? = none,  // The end of the first count or type code that the record lacks.
}
  claim is_by_name(@found)
  claim @pieces.end <= min(@shape.size, @record.size)
  claim if @is_whole() {
    @pieces.end == @shape.size and @first_missing is none and @lists_each_place()
  }
  claim every place in @shape.places {
    if not @is_lost and place.end() <= @record.size { place.end() <= @pieces.end }
  }

pub fn inspect(root: Block, record: [u8]) -> Inspection {
  proved require root.is_sound()

  claim covers(result.pieces, record.size)

  // There's no problem just when the record follows the layout.
  claim every shape: Shape {
    if shape.size == record.size and sample_of(shape, record).follows(root) {
      result.problems.is_empty() and shape.reads_as(record, answers_in(result.pieces))
    }
  }

  claim if result.problems.is_empty() {
    any shape: Shape {
      shape.size == record.size and sample_of(shape, record).follows(root)
    }
  }

  // Whatever the faults are repaired to, the layout still has a field for each answer.
  claim every shape: Shape, other: List<u8> {
    if sample_of(shape, other).follows(root) and result.is_repair(record, shape, other) {
      result.answers_fit(record, shape)
    }
  }

  // A count or a type code may only turn out to be at fault after an earlier repeat or overlay has
  // used it. So a pass that finds faults is thrown away, and the next one begins by knowing them.
  //
  // The second pass is always the last, since it reaches no repeat or overlay that the first
  // didn't. That isn't proved, though, and the claims above need a pass that found nothing, so this
  // loops until it has one. It has to end, because a fault that's known is never found again.
  var known = Faults()
  loop {
    invariant is_by_name(known)
    invariant every shape: Shape {
      if sample_of(shape, record).follows(root) and shape.size == record.size { known.is_empty() }
    }

    survey = Survey.of(root, record, known)
    if survey.found.is_empty() { return survey.inspection() }

    found = take survey.found
    for name, problem in found { known[name] = problem }
  }
}

fn Survey.of(root: Block, record: [u8], known: read Faults) -> Survey {
  from root, record, known
  proved require root.is_sound()

  claim result.record == record and identical(result.known, known)
  claim if result.is_clean() { sample_of(result.shape, record).follows(root) }
  claim every shape: Shape {
    if known.is_empty() and shape.size == record.size and sample_of(shape, record).follows(root) {
      result.is_clean() and identical(shape, result.shape)
    }
  }

  claim every sample: Sample {
    if result.is_guided(sample) and sample.follows(root) and not result.is_lost {
      result.is_within(sample)
    }
  }

  var survey = Survey { record, known }
  prove every sample: Sample { survey.is_level_with(sample, beginning()) }
  survey.block(root, "")
  prove if survey.is_clean() { survey.is_guided(sample_of(survey.shape, record)) }
  survey
}

fn Survey.inspection(take self) -> Inspection {
  claim covers(result.pieces, (old self).record.size)
  claim answers_in(result.pieces).is_empty()
    or (not (old self).is_lost
      and (old self).shape.reads_as((old self).record, answers_in(result.pieces)))
  claim if is_by_name((old self).known) {
    every name: Text {
      if result.blames(name.bytes) { (old self).known.has(name) }
    }
  }

  claim if (old self).found.is_empty() {
    result.problems.is_empty()
      == ((old self).is_clean() and (old self).shape.size == (old self).record.size)
  }

  claim if result.problems.is_empty() {
    (old self).shape.reads_as((old self).record, answers_in(result.pieces))
  }

  if not @is_lost and @shape.size == @record.size {
    problems = @faults_before(@record.size)
    return Inspection { pieces: @pieces.list, problems }
  }

  // Bytes may have slipped anywhere, so not even a count that's in range places what follows it.
  stop = if @shape.elastic.first() is some(span) { span.start } else { @record.size }
  var pieces = @pieces.doubted(stop), problems = @faults_before(pieces.end)
  pieces.add(@record.size, :unread(none))
  if not @shape.places.any(place => @is_bad_elastic_count(place)) {
    problems.push(wrong_size(@first_missing else @shape.size, @record))
  }

  Inspection { pieces: pieces.list, problems }
}

// Returns the faults of the fields before `end`, and of any later `up to`'s count.
fn Survey.faults_before(self, end: Size) -> List<Problem> {
  @shape.places.filter_map(place => {
    if place.end() <= end or @is_bad_elastic_count(place) { @known.get(place.name) } else { none }
  })
}

// Whether the field is an `up to`'s count that was read, and is at fault.
fn Survey.is_bad_elastic_count(self, place: Place) -> Bool {
  @elastic_counts.has(place.name) and @has_read(place) and @known.has(place.name)
}

// Like the methods that it calls, this makes two claims about samples. With no faults, it passes
// just the fields that the layout gives the record. With any, it only passes fields that a repair
// keeps.
fn Survey.block(edit self, block: Block, prefix: Str) {
  from block
  proved require block.is_sound()

  claim @extends(old self) and @scope == old @scope
  claim @shape.end() == after_all((old @shape).end(), block.items)
  claim every sample: Sample {
    @went_as(sample.after_items(block, 0, prefix, (old self).cursor()), old self, sample)
  }

  claim every sample: Sample, at: Cursor {
    if @can_follow(sample.after_items(block, 0, prefix, at), old self, sample, at) {
      @is_within(sample)
    }
  }

  start = @scope.start_of_block()
  for i, item in block.items {
    invariant every sample: Sample {
      @is_going_as(
        sample.after_items(block, 0, prefix, (old self).cursor()),
        sample.after_items(block, i, prefix, @cursor()),
        old self,
        sample,
      )
    }

    invariant every sample: Sample, at: Cursor {
      if @can_follow(sample.after_items(block, 0, prefix, at), old self, sample, at) {
        here = before_item(sample, block, i, prefix, at)
        @is_level_with(sample, here) and sample.after_items(block, i, prefix, here) is not none
      }
    }

    @item(item, prefix)
  }

  @scope.end_block(start)
}

fn Survey.item(edit self, item: Item, prefix: Str) {
  from item
  proved require item.is_sound()

  claim @extends(old self) and @shape.end() == after((old @shape).end(), item)
  claim @scope.is_past(item, old @scope, old @shape)
  claim every sample: Sample {
    @went_as(sample.after_item(item, prefix, (old self).cursor()), old self, sample)
  }

  claim every sample: Sample, at: Cursor {
    expected = sample.after_item(item, prefix, at)
    if @can_follow(expected, old self, sample, at) and expected is some(next) {
      @is_level_with(sample, at.past_item(item, next))
    }
  }

  match item {
    :field(name, format) => @field("{prefix}{name}", format)
    :filler(size) => @skip(size, :filler)
    :repeat(repeat) => @repeat(repeat, prefix)
    :overlay(overlay) => @overlay(overlay, prefix)
  }
}

fn Survey.field(edit self, name: Str, format: read Format) {
  from format

  if @next_bytes(format.size()) is some(bytes) {
    @pieces.add(@shape.size + bytes.size, :answer(Field {
      name: name.bytes,
      value: format.read(bytes),
    }))
  }

  @scope.add_field(edit @shape, name, format)
}

fn Survey.repeat(edit self, repeat: Repeat, prefix: Str) {
  from repeat
  proved require Item.repeat(repeat).is_sound()

  claim @extends(old self) and @scope == old @scope
  claim @shape.end() == after((old @shape).end(), :repeat(repeat))
  claim every sample: Sample {
    @went_as(sample.after_item(:repeat(repeat), prefix, (old self).cursor()), old self, sample)
  }

  claim every sample: Sample, at: Cursor {
    if @can_follow(sample.after_item(:repeat(repeat), prefix, at), old self, sample, at) {
      @is_within(sample)
    }
  }

  control = repeat.count else return @groups(repeat, repeat.slots, prefix)
  place = copy @scope.place_of(control, @shape)
  if repeat.is_elastic { @elastic_counts.add(place.name) }

  count = @consult(place) else return @skip_repeat(repeat, place)
  used = repeat.groups_for(count) else {
    @blame(place, :bad_count(place.name))
    return @skip_repeat(repeat, place)
  }

  start = @shape.size
  @groups(repeat, used, prefix)
  if repeat.is_elastic {
    @shape.mark_elastic(start)
  } else {
    @spare_slots(repeat, used, prefix, count)
  }
}

// Passes over a repeat that has no count to go by.
fn Survey.skip_repeat(edit self, repeat: Repeat, count: Place) {
  if not repeat.is_elastic {
    return @skip(repeat.slots * repeat.group.size, :unread(count.name))
  }

  @is_lost = true
  @shape.mark_elastic(@shape.size)
}

fn Survey.groups(edit self, repeat: Repeat, used: Size, prefix: Str) {
  from repeat
  proved require repeat.group.is_sound(), repeat.group.is_rigid(), used <= repeat.slots

  claim @extends(old self) and @scope == old @scope
  claim @shape.end() == plus((old @shape).end(), used * repeat.group.size)
  claim every sample: Sample {
    @went_as(sample.after_groups(repeat, 1, used, prefix, (old self).cursor()), old self, sample)
  }

  claim every sample: Sample, at: Cursor {
    if @can_follow(sample.after_groups(repeat, 1, used, prefix, at), old self, sample, at) {
      @is_within(sample)
    }
  }

  for number in 1..used + 1 {
    invariant @extends(old self) and @scope == old @scope
    invariant @shape.end() == plus((old @shape).end(), (number - 1) * repeat.group.size)
    invariant every sample: Sample {
      @is_going_as(
        sample.after_groups(repeat, 1, used, prefix, (old self).cursor()),
        sample.after_groups(repeat, number, used, prefix, @cursor()),
        old self,
        sample,
      )
    }

    invariant every sample: Sample, at: Cursor {
      if @can_follow(sample.after_groups(repeat, 1, used, prefix, at), old self, sample, at) {
        here = before_group(sample, repeat, number, prefix, at)
        @is_level_with(sample, here)
          and sample.after_groups(repeat, number, used, prefix, here) is not none
      }
    }

    @block(repeat.group, "{prefix}{repeat.name}[{number}].")
  }
}

// Lists the slots after those that are `used`.
fn Survey.spare_slots(edit self, repeat: Repeat, used: Size, prefix: Str, count: Value) {
  proved require used <= repeat.slots

  claim @has_skipped((repeat.slots - used) * repeat.group.size, old self)

  size = repeat.group.size
  for number in used + 1..repeat.slots + 1 {
    name = "{prefix}{repeat.name}[{number}]"
    is_hidden = not @is_lost and is_hidden_slot(count, repeat.group, @record, @shape.size)
    @skip(size, if is_hidden { :hidden(name) } else { :unused(name) })
  }
}

fn Survey.overlay(edit self, overlay: Overlay, prefix: Str) {
  from overlay
  proved require Item.overlay(overlay).is_sound()

  claim @extends(old self) and @scope == old @scope
  claim @shape.end() == after((old @shape).end(), :overlay(overlay))
  claim every sample: Sample {
    @went_as(sample.after_item(:overlay(overlay), prefix, (old self).cursor()), old self, sample)
  }

  claim every sample: Sample, at: Cursor {
    if @can_follow(sample.after_item(:overlay(overlay), prefix, at), old self, sample, at) {
      @is_within(sample)
    }
  }

  place = copy @scope.place_of(overlay.type_code, @shape)
  code = @consult(place) else return @skip(overlay.size, :unread(place.name))
  reading = overlay.reading_for(code) else {
    @blame(place, :unknown_code(place.name))
    return @skip(overlay.size, :unread(place.name))
  }

  first_piece = @pieces.list.size
  @block(reading.block, "{prefix}{reading.name}.")
  rest = Size.of(overlay.size - reading.block.size) else panic("the parser measured the block")
  @skip(rest, :filler)
  @join_if_hidden(first_piece, place.name, code, overlay, reading)
}

// Makes one piece of the overlay that was just passed, if it's hidden. That's only known afterward,
// since the counts and codes inside a reading choose its pieces.
fn Survey.join_if_hidden(
  edit self,
  first: Size,
  name: Str,
  code: Value,
  overlay: Overlay,
  reading: Reading,
) {
  claim @has_skipped(0, old self)

  if first < @pieces.list.size
      and is_hidden_overlay(code, overlay, reading, @record, @pieces.list[first..]) {
    @pieces.join(first, :hidden(name))
  }
}

// Passes over bytes that have no field to list.
fn Survey.skip(edit self, size: Size, take content: Content) {
  proved require content is not :answer(_)

  claim @has_skipped(size, old self)

  if @next_bytes(size) is not none { @pieces.add(@shape.size + size, content) }
  @shape.add_filler(size)
}

// Returns none if the bytes can't all be found in the record.
fn Survey.next_bytes(self, size: Size) -> [u8]? {
  if @is_lost { none } else { @record.slice(@shape.size, @shape.size + size) }
}

fn Survey.has_read(self, place: Place) -> Bool { place.end() <= @pieces.end }

// Returns a count or a type code, or none if it can't be found or is known to be at fault.
fn Survey.consult(edit self, place: Place) -> Value? {
  proved require place.end() <= @shape.size

  if not @has_read(place) {
    @first_missing = @first_missing else place.end()
    return none
  }

  if @known.has(place.name) { none } else { place.read(@record) }
}

// A field that's both a count and a type code keeps its first problem, as in decoding.
fn Survey.blame(edit self, place: Place, take problem: Problem) {
  proved require problem.blames(place.name.bytes)

  if not @found.has(place.name) { @found[place.name] = problem }
}
