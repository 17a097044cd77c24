// Follows a layout to cut a record into pieces. Where walk.stet would stop at a count or a type
// code, this goes on, since an overlay or a repeat of slots has the same size however it's read.

import ./ebcdic { space }
import ./formats { Format, Value }
import ./items { Block, Control, Item, Overlay, Repeat }
import ./pieces { Content, Inspection, Pieces, covers }
import ./problems { Problem, wrong_size }
import ./shapes { Field, Place, Shape }
import ./walk { groups_for, is_for }

// The counts and type codes that are at fault, by name.
type Faults = Map<Text, Problem>

// One pass over a record. It goes by the `known` faults, and only notes those that it has `found`.
type Survey {
  record: [u8],
  known: read Faults,
  found: Faults = Map(),
  shape: Shape = Shape.new(),
  scope: List<Size> = [],  // The position in the shape of each field that a Control can refer to.
  pieces: Pieces = Pieces.new(),
  elastic_counts: Set<Text> = Set(),
  is_lost: Bool = false,       // An `up to` had no count to go by, so no later byte can be placed.
  first_missing: Int? = none,  // The end of the first count or type code that the record lacks.
}
  claim @pieces.end <= min(@shape.size, @record.size)
  claim if @is_whole() { @pieces.end == @shape.size }

// Whether every byte that has been passed was found in the record.
spec fn Survey.is_whole(self) -> Bool { not @is_lost and @shape.size <= @record.size }

pub fn inspect(root: Block, record: [u8]) -> Inspection {
  claim covers(result.pieces, record.size)

  // A fault may only show after its field was used for something else, so the pass starts again.
  // The second reaches no repeat or overlay that the first didn't, so it finds no more.
  var known = Faults()
  loop {
    var survey = Survey { record, known }
    survey.block(root, "")
    if survey.found.is_empty() { return survey.inspection() }

    found = take survey.found
    for name, problem in found { known[name] = problem }
  }
}

fn Survey.inspection(take self) -> Inspection {
  if not @is_lost and @shape.size == @record.size {
    problems = @faults_before(@record.size)
    return Inspection { pieces: @pieces.list, problems }
  }

  // Bytes may have slipped anywhere, so not even a count that's in range places what follows it.
  stop = if @shape.elastic.first() is some(span) { span.start } else { @record.size }
  var pieces = @pieces.doubted(stop), problems = @faults_before(pieces.end)
  pieces.add(@record.size, :unread(none))
  if not @elastic_counts.any(name => @known.has(name)) {
    problems.push(wrong_size(@first_missing else @shape.size, @record))
  }

  Inspection { pieces: pieces.list, problems }
}

// Returns the faults of the fields before `end`, and of any later `up to`'s count that was read.
fn Survey.faults_before(self, end: Size) -> List<Problem> {
  @shape.places.filter_map(place => {
    is_judged = place.end() <= end or (@elastic_counts.has(place.name) and @has_read(place))
    if is_judged { @known.get(place.name) } else { none }
  })
}

fn Survey.block(edit self, block: Block, prefix: Str) {
  from block

  outer_scope = @scope.size
  for item in block.items { @item(item, prefix) }
  @scope.truncate(outer_scope)
}

fn Survey.item(edit self, item: Item, prefix: Str) {
  from item

  match item {
    :field(name, format) => @field("{prefix}{name}", format)
    :filler(size) => @skip(size, :filler)
    :repeat(repeat) => @repeat(repeat, prefix)
    :overlay(overlay) => @overlay(overlay, prefix)
  }
}

fn Survey.field(edit self, name: Str, format: read Format) {
  from format

  if @next_bytes(format.size()) is some(bytes) {
    @pieces.add(@shape.size + bytes.size, :answer(Field {
      name: name.bytes,
      value: format.read(bytes),
    }))
  }

  @scope.push(@shape.places.size)
  @shape.add_field(name, format)
}

fn Survey.repeat(edit self, repeat: Repeat, prefix: Str) {
  from repeat

  control = repeat.count else return @groups(repeat, repeat.slots, prefix)
  place = copy @place_of(control)
  count = @consult(place)
  used = if count is some(value) { groups_for(value, repeat.slots) } else { none }
  if count is not none and used is none { @blame(place, :bad_count(place.name)) }

  if repeat.is_elastic {
    @elastic_counts.add(place.name)
    start = @shape.size
    if used is some(last) { @groups(repeat, last, prefix) } else { @is_lost = true }
    @shape.mark_elastic(start)
    return
  }

  last = used else return @skip(repeat.slots * repeat.group.size, :unread(place.name))
  @groups(repeat, last, prefix)
  is_unsaid = count is some(:blank | :refused)
  for number in last + 1..repeat.slots + 1 {
    @spare_slot("{prefix}{repeat.name}[{number}]", repeat.group.size, is_unsaid)
  }
}

fn Survey.groups(edit self, repeat: Repeat, used: Size, prefix: Str) {
  from repeat

  for number in 1..used + 1 { @block(repeat.group, "{prefix}{repeat.name}[{number}].") }
}

fn Survey.spare_slot(edit self, take name: Text, size: Size, is_unsaid: Bool) {
  is_filled = @next_bytes(size) is some(bytes) and bytes.any(byte => byte != space and byte != 0)
  @skip(size, if is_unsaid and is_filled { :hidden(name) } else { :unused(name) })
}

fn Survey.overlay(edit self, overlay: Overlay, prefix: Str) {
  from overlay

  place = copy @place_of(overlay.type_code)
  code = @consult(place) else return @skip(overlay.size, :unread(place.name))
  reading = overlay.readings.first_where(reading => is_for(reading, code)) else {
    @blame(place, :unknown_code(place.name))
    return @skip(overlay.size, :unread(place.name))
  }

  @block(reading.block, "{prefix}{reading.name}.")
  rest = Size.of(overlay.size - reading.block.size) else panic("the parser measured the block")
  @skip(rest, :filler)
}

// Passes over bytes that have no field to list.
fn Survey.skip(edit self, size: Size, take content: Content) {
  if @next_bytes(size) is not none { @pieces.add(@shape.size + size, content) }
  @shape.add_filler(size)
}

// Returns none if the bytes can't all be found in the record.
fn Survey.next_bytes(self, size: Size) -> [u8]? {
  if @is_lost { none } else { @record.slice(@shape.size, @shape.size + size) }
}

fn Survey.has_read(self, place: Place) -> Bool { place.end() <= @pieces.end }

// Returns a count or a type code, or none if it can't be found or is known to be at fault.
fn Survey.consult(edit self, place: Place) -> Value? {
  if not @has_read(place) {
    @first_missing = @first_missing else place.end()
    return none
  }

  if @known.has(place.name) { none } else { place.read(@record) }
}

// A field that's both a count and a type code keeps its first problem, as in decoding.
fn Survey.blame(edit self, place: Place, take problem: Problem) {
  if not @found.has(place.name) { @found[place.name] = problem }
}

fn Survey.place_of(self, control: Control) -> read Place {
  position = @scope.get(control) else panic("the parser only refers to a field that's in scope")
  @shape.places.get(position) else panic("a field that's in scope has a place")
}
