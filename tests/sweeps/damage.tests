// Damages model.tests' farms and inspects them. The model here lays a whole record out as far as
// its counts and type codes allow, and only then strikes out what rests on a fault. It calls the
// library just to read one field at a time.

import random { Rng }

import /census { Layout }
import /src/numbers { Number }
import /src/pieces { Content, Inspection, Piece }
import /src/problems { Problem, Sizes }
import /src/shapes { Field }
import /src/values { Value }
import ./answers { Question }
import ./model {
  Farm, Part, Spacing, description_of, made_up_census, made_up_layout, name_of, size_of, slots,
}

// A count or a type code. It has no value if the record lacks it.
data Control { name: Text, offset: Int, value: Value? }

fn Control.is_unsaid(self) -> Bool { @value is some(:blank | :refused) }

// The bytes that a control governs.
data Region { control: Control, offset: Int, size: Int }

// A filled overlay whose type code is blank or refused, and whether its reading has any field.
data Untyped { region: Region, has_field: Bool }

type Draft {
  record: [u8],
  at: Int = 0,
  pieces: List<Piece> = [],
  regions: List<Region> = [],  // An outer one comes before those inside it.
  up_tos: List<Region> = [],
  untyped: List<Untyped> = [],  // An inner one comes before the one around it.
  faults: List<(Control, Problem)> = [],
}

fn Draft.add(edit self, size: Int, take content: Content) {
  if size > 0 { @pieces.push(Piece { offset: @at, size, content }) }
  @at += size
}

fn Draft.add_parts(edit self, parts: [Part], prefix: Str, outer: Map<Text, Control>) {
  var scope = copy outer
  for i, part in parts {
    name = "{prefix}{name_of(part, i)}"
    match part {
      :answer(question) => _ = @add_field(name, question)
      :control(question) => scope[name_of(part, i)] = @add_field(name, question)
      :filler(size) => @add(size, :filler)
      :repeat(:times, group) => for n in 1..=slots { @add_parts(group, "{name}[{n}].", scope) }
      :repeat(:slots(count), group) => {
        @regions.push(Region { control: scope[count], offset: @at, size: size_of([part]) })
        used = @add_groups(name, scope[count], group, scope) else 0
        for n in used + 1..=slots { @add_slot("{name}[{n}]", group, scope[count]) }
      }
      :repeat(:up_to(count), group) => {
        @up_tos.push(Region { control: scope[count], offset: @at, size: 0 })

        // With no count to go by, what follows is nowhere in the record.
        if @add_groups(name, scope[count], group, scope) is none { @at += @record.size }
      }
      :overlay(type_code, readings) => {
        (control, end) = (scope[type_code], @at + size_of([part]))
        region = Region { control, offset: @at, size: end - @at }
        is_untyped = control.is_unsaid() and @is_filled([part])
        @regions.push(region)
        if control.value is some(code) {
          chosen = readings.find_where(reading => reading.codes.has(code) or reading.is_default)
          if chosen is some(r) and code is not :damaged(_) {
            @add_parts(readings[r].parts, "{name}-{r}.", scope)
            has_field = description_of(readings[r].parts).has(':')
            if is_untyped { @untyped.push(Untyped { region, has_field }) }
          } else {
            @faults.push((control, :unknown_code(control.name)))
          }
        }

        @add(end - @at, :filler)
      }
    }
  }
}

fn Draft.add_field(edit self, name: Str, question: Question) -> Control {
  var control = Control { name, offset: @at, value: none }
  if @record.slice(@at, @at + question.size()) is some(bytes) {
    control.value = Layout.parse("x: {question.description()}").decode(bytes)[0].value
  }

  @add(question.size(), :answer(Field { name: name.bytes, value: control.value else :blank }))
  control
}

// Returns how many groups the count calls for, if it can be used.
fn Draft.add_groups(
  edit self,
  name: Str,
  count: Control,
  group: [Part],
  scope: Map<Text, Control>,
) -> Int? {
  value = try count.value
  used = if value is :number(number) { number.units } else { 0 }
  if value is :damaged(_) or not 0 <= used <= slots {
    @faults.push((count, :bad_count(count.name)))
    return none
  }

  for n in 1..=used { @add_parts(group, "{name}[{n}].", scope) }
  used
}

fn Draft.add_slot(edit self, name: Str, group: [Part], count: Control) {
  is_hidden = count.is_unsaid() and @is_filled(group)
  @add(size_of(group), if is_hidden { :hidden(name) } else { :unused(name) })
}

// Whether these parts would be filled if they came next.
fn Draft.is_filled(self, parts: [Part]) -> Bool {
  bytes = @record.slice(@at, @at + size_of(parts)) else return false
  not bytes.all(byte => byte is 0 | 0x40) or binary_fields(parts)
    .any(((offset, size)) => { Set.of(bytes[offset..offset + size]).size > 1 })
}

// Returns the offset and the size of each binary field, in every slot and every reading.
fn binary_fields(parts: [Part], start: Int = 0) -> List<(Int, Int)> {
  var found = List<(Int, Int)>()
  for i, part in parts {
    at = start + size_of(parts[..i])
    match part {
      :answer(question) | :control(question) => {
        if question.is_binary() { found.push((at, question.size())) }
      }
      :filler(_) => {}
      :repeat(_, group) => for n in 0..slots {
        found += binary_fields(group, at + n * size_of(group))
      }
      :overlay(_, readings) => found += readings.flat_map(it => binary_fields(it.parts, at))
    }
  }

  found
}

fn Draft.fault_of(self, control: Control) -> Problem? {
  @faults.first_where(fault => fault.0 == control).map(fault => fault.1)
}

// Returns the pieces, with one in place of all that a fault governs.
fn Draft.struck_out(self) -> List<Piece> {
  unread = @regions.filter(region => @fault_of(region.control) is not none)
  @pieces.filter_map(piece => {
    region =
      unread.first_where(it => it.offset <= piece.offset < it.offset + it.size) else return piece
    if piece.offset > region.offset { return none }
    Piece { offset: region.offset, size: region.size, content: :unread(region.control.name) }
  })
}

// Makes one hidden piece of the overlay, if its reading is only filler.
fn Untyped.hide_in(self, edit pieces: List<Piece>) {
  Region { control, offset, size } = @region
  inside = pieces.filter(piece => offset <= piece.offset < offset + size)
  if inside.is_empty() or inside.any(piece => piece.content is :unread(_)) { return }
  if @has_field and inside.any(piece => piece.content is not :filler) { return }

  pieces.retain(piece => not inside.has(piece))
  pieces.push(Piece { offset, size, content: :hidden(control.name) })
  pieces.sort_by(piece => piece.offset)
}

// The model doesn't say what size a record needs.
const some_wrong_size = Problem.wrong_size(Sizes { needed: 0, given: 0 })

fn modeled(parts: [Part], record: [u8]) -> Inspection {
  var draft = Draft { record }
  draft.add_parts(parts, "", Map())
  bad_up_to = draft.up_tos.first_where(up_to => draft.fault_of(up_to.control) is not none)
  is_confirmed = bad_up_to is none and draft.at == record.size

  var pieces = draft.struck_out()
  for overlay in draft.untyped { overlay.hide_in(edit pieces) }
  if not is_confirmed {
    stop = min(record.size, draft.up_tos.first()?.offset else record.size)
    pieces.retain(piece => piece.offset + piece.size <= stop)
    for edit piece in pieces {
      if piece.content is :answer(field) { piece.content = :doubtful(field) }
    }

    end = pieces.sum(piece => piece.size)
    if end < record.size {
      pieces.push(Piece { offset: end, size: record.size - end, content: :unread(none) })
    }
  }

  listed = Set.of(pieces.filter_map(piece => field_of(piece).map(field => field.name)))
  var faults = draft.faults.filter(((control, _)) => {
    is_placed = control.offset < (bad_up_to?.offset else record.size)
    listed.has(control.name.bytes)
      or (is_placed and draft.up_tos.any(up_to => up_to.control == control))
  })

  faults.sort_by(fault => fault.0.offset)
  faults.dedup_by(fault => fault.0.offset)

  var problems = faults.map(fault => fault.1)
  if not is_confirmed and bad_up_to is none { problems.push(some_wrong_size) }
  Inspection { pieces, problems }
}

fn field_of(piece: Piece) -> Field? {
  if piece.content is :answer(field) | :doubtful(field) { field } else { none }
}

fn answers_of(inspection: Inspection) -> List<Field> {
  inspection.pieces.filter_map(piece => if piece.content is :answer(field) { field } else { none })
}

// Keys a few of a farm's counts and type codes anew, and may add or lose some bytes.
fn damaged(farm: Farm, edit rng: Rng) -> List<u8> {
  var spread = copy farm.spread
  controls = farm.cells.filter(cell => cell.is_control)
  for _ in 0..rng.below(4) {
    cell = rng.choice(controls) else break
    edit bytes = spread[cell.offset..cell.offset + cell.question.size()]
    if rng.below(3) == 0 {
      bytes.fill([u8(0xEE), 0x01][rng.below(2)])
    } else {
      bytes.copy_from(
        cell.question.keyed(cell.question.made_up_code(slots + 1, edit rng), edit rng)
      )
    }
  }

  var record = farm.closed_up(spread)
  match rng.below(8) {
    0 => record.truncate(rng.below(record.size))
    1 => _ = record.remove(rng.below(record.size))
    2 => record.insert(rng.below(record.size + 1), 0x40)
    else => {}
  }

  record
}

// Returns a layout, and several damaged records of one farm.
fn damaged_census(seed: u32) -> (Layout, List<List<u8>>) {
  (layout, farm, _) = made_up_census(seed)
  var rng = random.new(u64(seed) + 3)
  (layout, List.filled_by(6, _ => damaged(farm, edit rng)))
}

fn compare_with_model(layout: Layout, parts: [Part], record: [u8]) {
  (inspection, expected) = (layout.inspect(record), modeled(parts, record))
  expect inspection.pieces == expected.pieces
  expect inspection.problems.map(problem => if problem is :wrong_size(_) {
    some_wrong_size
  } else {
    problem
  }) == expected.problems
}

test "a damaged record has the model's pieces and problems" (seed: u32) {
  (layout, records) = damaged_census(seed)
  for record in records { compare_with_model(layout, made_up_layout(seed), record) }
}

// Nearly every count and type code is blank here, and only a binary field can fill what it governs.
test "a record of just spaces and low values has the model's pieces and problems" (seed: u32) {
  parts = made_up_layout(seed)
  layout = Layout.parse(description_of(parts))
  size = size_of(parts.filter(part => part is not :repeat(:up_to(_), _)))
  var rng = random.new(u64(seed) + 3)
  for _ in 0..12 {
    var record = List.filled(size, u8(0x40))
    for _ in 0..=rng.below(2) {
      start = rng.below(size)
      record[start..min(start + 1 + rng.below(8), size)].fill(0)
    }

    compare_with_model(layout, parts, record)
  }
}

test "every byte lies in exactly one piece" (seed: u32, noise: List<u8>) {
  (layout, records) = damaged_census(seed)
  for record in records + [noise] {
    var end = 0
    for piece in layout.inspect(record).pieces {
      expect piece.offset == end and piece.size >= 1
      end += piece.size
    }

    expect end == record.size
  }
}

test "a record has no problems just when it decodes, and then has those answers" (seed: u32) {
  (layout, records) = damaged_census(seed)
  for record in records {
    inspection = layout.inspect(record)
    fields = layout.decode(record) catch problem {
      expect not inspection.problems.is_empty()
      if problem is :wrong_size(_) and inspection.problems is [:wrong_size(_)] {
        expect inspection.problems == [problem]
      }

      continue
    }

    expect inspection.problems == [] and answers_of(inspection) == fields
  }
}

// Tries several repairs of just a record's faults, and returns how many were accepted.
fn try_repairs(layout: Layout, record: [u8], edit rng: Rng) -> Int {
  inspection = layout.inspect(record)
  at_fault = inspection.problems.filter_map(problem => {
    if problem is :bad_count(name) | :unknown_code(name) { name } else { none }
  })

  if at_fault.is_empty() { return 0 }

  var accepted = 0
  for _ in 0..8 {
    repairs = at_fault.map(name => Field { name: name.bytes, value: some_code(name, edit rng) })
    repaired = layout.repair(record, repairs) catch _ { continue }
    fields = layout.decode(repaired)
    for answer in answers_of(inspection) {
      expect fields.has(answer) or at_fault.any(name => name.bytes == answer.name)
    }

    accepted += 1
  }

  accepted
}

// A word's own name begins with k.
fn some_code(name: Str, edit rng: Rng) -> Value {
  if rng.below(4) == 0 { return :blank }
  if name.split('.').last() is some(own) and own.starts_with("k") {
    return if rng.below(2) == 0 { :text("A") } else { :text("0b") }
  }

  :number(Number { units: rng.below(slots + 1), places: 0 })
}

test "however the faults are repaired, every other answer decodes as it was inspected" (seed: u32) {
  (layout, records) = damaged_census(seed)
  var rng = random.new(u64(seed) + 4)
  for record in records { _ = try_repairs(layout, record, edit rng) }
}

// The tests above show little if the damage stops reaching one of these.
test "the damaged records have every kind of piece and problem, and many can be repaired" {
  var seen = "", accepted = 0, rng = random.new(0)
  for seed in 0..40 {
    (layout, records) = damaged_census(u32(seed))
    for record in records {
      inspection = layout.inspect(record)
      seen.add("{inspection.pieces.map(piece => kind_of(piece.content))} {inspection.problems}")
      accepted += try_repairs(layout, record, edit rng)
    }
  }

  for kind in ["answer", "doubtful", "filler", "unused", "hidden", "untyped", "governed", "rest"] {
    expect seen.contains(kind)
  }

  for kind in ["bad_count", "unknown_code", "wrong_size"] { expect seen.contains(kind) }
  expect accepted >= 100
}

fn kind_of(content: Content) -> Str {
  match content {
    :answer(_) => "answer"
    :doubtful(_) => "doubtful"
    :filler => "filler"
    :unused(_) => "unused"
    :hidden(name) => if name.ends_with("]") { "hidden" } else { "untyped" }
    :unread(some(_)) => "governed"
    :unread(none) => "rest"
  }
}
