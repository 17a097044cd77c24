// Makes up layouts, and records for them whose values are known. The model builds each record from
// README.md's words, and calls none of the library's code.

import random { Rng }

import /census { Layout, LayoutError }
import /src/shapes { Field }
import /src/values { Value }
import ./answers { Question, description_of_code, made_up_count, made_up_number, made_up_word }

// A Text is the name of a count or a type code.
pub type Spacing = times | slots(Text) | up_to(Text)

// The last reading may be written as `otherwise`, and `codes` is then what the others leave.
pub data Reading { codes: List<Value>, is_default: Bool, parts: List<Part> }

// A `control` is a field whose values all make sense as a type code, and as a count if it's a
// number.
pub type Part =
  | answer(Question)
  | control(Question)
  | filler(Int)
  | repeat(Spacing, List<Part>)
  | overlay(Text, List<Reading>)

pub const slots = 2

// A name comes from a position in a block, so an inner control often hides an outer one.
pub fn name_of(part: Part, position: Int) -> Text {
  match part {
    :control(question) => if question.is_word() { "k{position}" } else { "n{position}" }
    else => "f{position}"
  }
}

// `outer` has the controls of the blocks around these parts.
fn made_up_parts(edit rng: Rng, depth: Int, outer: Map<Text, Question>) -> List<Part> {
  var parts = List<Part>(), scope = copy outer
  for _ in 0..=rng.below(4) {
    part: Part = match rng.below(if depth < 3 { 8 } else { 4 }) {
      0 => :answer(made_up_word(edit rng))
      1 | 2 => :answer(made_up_number(edit rng))
      3 => :filler(1 + rng.below(3))
      4 => {
        name = some_control(edit rng, edit parts, edit scope, is_word: rng.below(2) == 0)
        :overlay(name, made_up_readings(edit rng, scope[name], depth + 1, scope))
      }
      5 => :repeat(:times, made_up_parts(edit rng, depth + 1, scope))
      else => {
        name = some_control(edit rng, edit parts, edit scope, is_word: false)
        spacing: Spacing = if depth == 0 and rng.below(3) > 0 { :up_to(name) } else { :slots(name) }
        :repeat(spacing, made_up_parts(edit rng, depth + 1, scope))
      }
    }

    parts.push(part)
  }

  parts
}

// Names a control that's in scope, and may add one for the purpose.
fn some_control(
  edit rng: Rng,
  edit parts: List<Part>,
  edit scope: Map<Text, Question>,
  is_word: Bool,
) -> Text {
  known = scope.keys().filter(name => scope[name].is_word() == is_word)
  if rng.below(3) > 0 and rng.choice(known) is some(name) { return name }

  question = if is_word { made_up_word(edit rng) } else { made_up_count(edit rng) }
  name = name_of(:control(question), parts.size)
  parts.push(:control(question))
  scope[name] = question
  name
}

// Shares out the control's values among two or three readings.
fn made_up_readings(
  edit rng: Rng,
  control: Question,
  depth: Int,
  scope: Map<Text, Question>,
) -> List<Reading> {
  var codes = control.codes(slots), readings = List<Reading>()
  rng.shuffle(edit codes)
  count = 2 + rng.below(2)
  for i in 0..count {
    parts = made_up_parts(edit rng, depth, scope)
    readings.push(Reading {
      codes: codes[i * codes.size / count..(i + 1) * codes.size / count],
      is_default: i == count - 1 and rng.below(2) == 0,
      parts: if rng.below(4) == 0 { without_answers(parts) } else { parts },
    })
  }

  readings
}

// Puts filler in place of each answer, as a reading for a farm that gave no type would have.
fn without_answers(parts: [Part]) -> List<Part> {
  parts.map(part => match part {
    :answer(question) => Part.filler(question.size())
    :repeat(spacing, group) => :repeat(spacing, without_answers(group))
    else => part
  })
}

pub fn description_of(parts: [Part]) -> Text {
  var text = ""
  for i, part in parts {
    name = name_of(part, i)
    text.add(match part {
      :answer(question) | :control(question) => "{name}: {question.description()}\n"
      :filler(size) => "filler {size}\n"
      :repeat(spacing, group) => {
        room = match spacing {
          :times => "{slots} times"
          :slots(count) => "{slots} slots counted by {count}"
          :up_to(count) => "up to {slots} counted by {count}"
        }

        "repeat {name} {room} \{ {description_of(group)} }\n"
      }
      :overlay(type_code, readings) => {
        var listed = ""
        for r, reading in readings {
          codes = reading.codes.map(code => description_of_code(code)).join(", ")
          when = if reading.is_default { "otherwise" } else { "when {codes}" }
          listed.add("{name}-{r} {when} \{ {description_of(reading.parts)} } ")
        }

        "overlay by {type_code} \{ {listed}}\n"
      }
    })
  }

  text
}

pub fn size_of(parts: [Part]) -> Int {
  parts.sum(part => match part {
    :answer(question) | :control(question) => question.size()
    :filler(size) => size
    :repeat(_, group) => slots * size_of(group)
    :overlay(_, readings) => readings.map(reading => size_of(reading.parts)).max() else 0
  })
}

// Where a field is in its farm's `spread`.
pub data Cell { offset: Int, question: Question, is_control: Bool }

// `spread` is the record with spaces for the groups that an `up to` lacks, and `absent` has the
// offsets of those. So a field has the same offset in any farm.
pub type Farm {
  rng: Rng,
  given: List<Field>,
  pub spread: List<u8> = [],
  absent: Set<Int> = Set(),
  pub fields: List<Field> = [],
  pub cells: List<Cell> = [],
}

// A field that's in `given` has that value, and the others are made up.
pub fn made_up_farm(parts: [Part], seed: u64, given: [Field] = []) -> Farm {
  var farm = Farm { rng: random.new(seed), given }
  farm.add_parts(parts, "", Map())
  farm
}

fn Farm.bytes(self) -> List<u8> { @closed_up(@spread) }

pub fn Farm.closed_up(self, spread: [u8]) -> List<u8> {
  var bytes = List<u8>()
  for at, byte in spread {
    if not @absent.has(at) { bytes.push(byte) }
  }

  bytes
}

// Returns what the record has to be once it's corrected to the other farm's values. Every byte is
// its own, apart from the fields that are added or changed.
fn Farm.corrected_to(self, other: Farm) -> List<u8> {
  var spread = copy @spread
  for i, field in other.fields {
    if not @fields.has(field) { other.cells[i].put(edit spread, field.value) }
  }

  other.closed_up(spread)
}

fn Cell.put(self, edit spread: [u8], value: Value) {
  spread[@offset..@offset + @question.size()].copy_from(@question.corrected(value))
}

// `outer` has the values of the controls in the blocks around these parts.
fn Farm.add_parts(edit self, parts: [Part], prefix: Str, outer: Map<Text, Value>) {
  var scope = copy outer
  for i, part in parts {
    name = "{prefix}{name_of(part, i)}"
    match part {
      :answer(question) => _ = @add_field(name, question, is_control: false)
      :control(question) => scope[name_of(part, i)] = @add_field(name, question, is_control: true)
      :filler(size) => @add_noise(size)
      :repeat(spacing, group) => {
        used = match spacing {
          :times => slots
          :slots(count) | :up_to(count) => if scope[count] is :number(n) { n.units } else { 0 }
        }

        for number in 1..=used { @add_parts(group, "{name}[{number}].", scope) }
        unused = (slots - used) * size_of(group)
        if spacing is :up_to(_) { @add_absent(unused) } else { @add_noise(unused) }
      }
      :overlay(type_code, readings) => {
        r = readings.find_where(reading => reading.codes.has(scope[type_code]))
          else panic("each code has a reading")

        @add_parts(readings[r].parts, "{name}-{r}.", scope)
        @add_noise(size_of([part]) - size_of(readings[r].parts))
      }
    }
  }
}

fn Farm.add_field(edit self, name: Str, question: Question, is_control: Bool) -> Value {
  value = if @given.first_where(field => field.name == name.bytes) is some(field) {
    field.value
  } else if is_control {
    question.made_up_code(slots, edit @rng)
  } else {
    question.made_up_value(edit @rng)
  }

  @fields.push(Field { name: name.bytes, value })
  @cells.push(Cell { offset: @spread.size, question, is_control })
  @spread.extend(question.keyed(value, edit @rng))
  value
}

// A run of low values is common in real files, and would read as a blank.
fn Farm.add_noise(edit self, size: Int) {
  is_low = @rng.below(4) == 0
  for _ in 0..size {
    @spread.push(if is_low { 0 } else { u8(@rng.below(256)) })
  }
}

fn Farm.add_absent(edit self, size: Int) {
  for _ in 0..size {
    @absent.add(@spread.size)
    @spread.push(0x40)
  }
}

pub fn made_up_layout(seed: u32) -> List<Part> {
  var rng = random.new(u64(seed))
  made_up_parts(edit rng, 0, Map())
}

// Returns parts that can go inside a repeat or a reading.
pub fn made_up_group(seed: u32) -> List<Part> {
  var rng = random.new(u64(seed))
  made_up_parts(edit rng, 1, Map())
}

// Returns a layout, and two farms that follow it.
pub fn made_up_census(seed: u32) -> (Layout, Farm, Farm) {
  parts = made_up_layout(seed)
  first = made_up_farm(parts, u64(seed) + 1)
  (Layout.parse(description_of(parts)), first, made_up_farm(parts, u64(seed) + 2))
}

fn Part.control_name(self) -> Text? {
  match self {
    :repeat(:slots(name) | :up_to(name), _) | :overlay(name, _) => name
    else => none
  }
}

// Names the ways in which these parts use controls. `outer` has the names from the blocks around.
fn uses_of_controls(parts: [Part], outer: [Text]) -> List<Text> {
  var uses = List<Text>(), own = List<Text>()
  for i, part in parts {
    if part is :control(_) { own.push(name_of(part, i)) }
    if part.control_name() is some(name) {
      role = if part is :overlay(_, _) { "type code" } else { "count" }
      if not own.has(name) { uses.push("outer {role}") }
      if own.has(name) and outer.has(name) { uses.push("hiding {role}") }
      if parts[..i].any(earlier => earlier.control_name() == name) { uses.push("shared {role}") }
    }

    if part is :repeat(_, group) { uses += uses_of_controls(group, outer + own) }
    if part is :overlay(_, readings) {
      uses += readings.flat_map(reading => uses_of_controls(reading.parts, outer + own))
    }
  }

  uses
}

// The tests below show little if the model stops making one of these.
test "the made-up layouts have every kind of part" {
  layouts = List.filled_by(100, seed => made_up_layout(u32(seed)))
  uses = Set.of(layouts.flat_map(parts => uses_of_controls(parts, [])))
  for role in ["count", "type code"] {
    for way in ["outer", "hiding", "shared"] { expect uses.has("{way} {role}") }
  }

  text = layouts.map(parts => description_of(parts)).join("")
  for words in ["times", "slots", "up to", "otherwise", "when blank", "when refused", `when "A"`] {
    expect text.contains(words)
  }

  for usage in ["packed", "zoned", "binary"] {
    expect text.contains("{usage} 9") and text.contains("{usage} S")
  }

  for words in ["V9", "refused 09", "refused all", `refused "*"`] { expect text.contains(words) }
}

test "a record decodes to its values, and they encode to its bytes" (seed: u32) {
  (layout, farm, _) = made_up_census(seed)
  expect layout.decode(farm.bytes()) == farm.fields
  expect layout.encode(farm.bytes(), farm.fields) == farm.bytes()
  expect layout.encode(farm.bytes(), []) == farm.bytes()
  expect layout.repair(farm.bytes(), farm.fields) == farm.bytes()
}

// The last is the mainframe's own, as it is once a file has been converted to UTF-8.
const line_ends = ["\n", "\r\n", "\r", "\u{85}"]

// Returns the lines as a file that has been through several editors. Some get a comment.
fn saved(lines: [Str], edit rng: Rng) -> Text {
  var text = ""
  for line in lines {
    comment = [" ", "#", `  # "filler 1 }`][rng.below(3)]
    text.add("{line}{comment}{line_ends[rng.below(line_ends.size)]}")
  }

  text
}

test "comments and line ends don't change a layout, or where its mistake is" (seed: u32) {
  (_, farm, _) = made_up_census(seed)
  plain = description_of(made_up_layout(seed))

  // With one word to a line, a comment can come anywhere.
  lines = plain.words().list()
  var rng = random.new(u64(seed) + 3)
  description = saved(lines, edit rng)
  expect Layout.parse(description).decode(farm.bytes()) == farm.fields

  mistake = LayoutError { line: lines.size + 1, column: 3, message: "expected a name" }
  expect Layout.parse("{description}  ?") fails mistake
}

test "one correction changes only its own field" (seed: u32) {
  (layout, farm, _) = made_up_census(seed)
  for i, cell in farm.cells {
    if cell.is_control { continue }

    var expected = copy farm
    expected.fields[i].value = if cell.question.can_be_refused() { :refused } else { :blank }
    corrected = layout.encode(farm.bytes(), [expected.fields[i]])
    expect layout.decode(corrected) == expected.fields
    expect corrected == farm.corrected_to(expected)
  }
}

test "a corrected count or type code keeps the filler and the other fields' bytes" (seed: u32) {
  (layout, farm, _) = made_up_census(seed)
  controls = farm.cells.count(cell => cell.is_control)
  var rng = random.new(u64(seed) + 3)
  for i, cell in farm.cells {
    // About four are tried, since a farm can have hundreds.
    if not cell.is_control or rng.below(controls) >= 4 { continue }

    for code in cell.question.codes(slots) {
      var given = copy farm.fields
      given[i].value = code
      other = made_up_farm(made_up_layout(seed), u64(seed) + 2, given)
      differences = other.fields.filter(field => not farm.fields.has(field))
      corrected = layout.encode(farm.bytes(), differences)
      expect corrected == farm.corrected_to(other)
      expect layout.decode(corrected) == other.fields

      // Naming a field makes no difference, if it's given the value that it has.
      expect layout.encode(farm.bytes(), other.fields) == corrected
    }
  }
}

test "a repair of garbled counts and type codes changes no other byte" (seed: u32) {
  (layout, farm, _) = made_up_census(seed)
  var garbled = copy farm.spread, expected = copy farm.spread, repairs = List<Field>()
  for i, cell in farm.cells {
    if not cell.is_control { continue }

    garbled[cell.offset..cell.offset + cell.question.size()].fill(0xEE)
    cell.put(edit expected, farm.fields[i].value)
    repairs.push(farm.fields[i])
  }

  repaired = layout.repair(farm.closed_up(garbled), repairs)
  expect repaired == farm.closed_up(expected)
  expect layout.decode(repaired) == farm.fields
}

test "correcting what differs turns one farm into another" (seed: u32) {
  (layout, farm, other) = made_up_census(seed)
  differences = other.fields.filter(field => not farm.fields.has(field))
  corrected = layout.encode(farm.bytes(), differences.reversed())
  expect layout.decode(corrected) == other.fields
  expect corrected == farm.corrected_to(other)

  // A field that the first farm lacks can't be left to whatever its bytes hold.
  for added in differences.filter(field => farm.fields.all(own => own.name != field.name)) {
    rest = differences.filter(field => field != added)
    expect layout.encode(farm.bytes(), rest) fails :missing_value(added.name.utf8_lossy())
  }
}

test "a damaged record is either refused or written back exactly" (seed: u32, at: u16, byte: u8) {
  (layout, farm, _) = made_up_census(seed)
  var record = copy farm.bytes()
  record[at % record.size] = byte
  fields = layout.decode(record) catch problem {
    expect problem is :wrong_size(_) | :bad_count(_) | :unknown_code(_)
    return
  }

  expect layout.encode(record, fields) == record
}
