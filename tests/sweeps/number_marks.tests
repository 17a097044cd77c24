// Tries each way of marking a small number's refusal, and compares the layout with one that has no
// mark. Which bytes are the mark comes from README.md's words.

import codec

import /census { Layout }
import /src/ebcdic { CodePage }
import /src/numbers { Number }
import /src/shapes { Field }
import /src/values { Value }
import ../helpers

// `leads` has the bytes that are tried before the last, in hex.
table Sample  | picture: Str   | size: Int | leads: Str {
  zoned       | "zoned 9"      | 1         | ""
  zoned_sign  | "zoned S9"     | 1         | ""
  zoned_wide  | "zoned S99"    | 2         | "f0 40"
  packed      | "packed 9"     | 1         | ""
  packed_sign | "packed S9"    | 1         | ""
  packed_wide | "packed S999"  | 2         | "00"
  binary      | "binary 9"     | 2         | "00 ff"
  binary_sign | "binary S9(4)" | 2         | "00 ff d9"
}

// What follows the field in the layout. Each takes two bytes.
table Role  | rest: Str {
  answer    | "filler 2"
  count     | `repeat crops 2 slots counted by n { code: text 1 }`
  type_code | `overlay by n { crop when 2 { code: text 2 } other otherwise { filler 2 } }`
}

fn Sample.is_binary(self) -> Bool { @picture.starts_with("binary") }

// Returns a few numbers with every sign digit, and with one that's invalid. A binary number has no
// sign digit, so it ends as 0, 2, 7, -7, -1 or a padded character does.
fn Sample.spellings(self) -> List<List<u8>> {
  var found = List<List<u8>>()
  for lead in @leads.split(' ') {
    if @is_binary() {
      for last in "00 02 07 f9 ff 40".split(' ') { found.push(helpers.bytes(lead + last)) }

      continue
    }

    for digit in [0, 2, 7] {
      for sign in "5abcdef".chars {
        last = if @picture.starts_with("zoned") { "{sign}{digit}" } else { "{digit}{sign}" }
        found.push(helpers.bytes(lead + last))
      }
    }
  }

  found
}

// The field by itself, with no mark.
type Bare { layout: Layout, blank: List<u8> }

fn Bare.read(self, bytes: [u8]) -> Value { @layout.decode(bytes)[0].value }

// Returns none if the value doesn't fit.
fn Bare.bytes_for(self, value: Value) -> List<u8>? {
  @layout.encode(@blank, [Field { name: "n", value }]) catch _ { return none }
}

// `text` is what follows `refused` in a layout.
data Mark { text: Text, bytes: List<u8>, is_by_value: Bool }

// Returns each way that a layout can give these bytes as a mark.
fn Bare.marks_for(self, bytes: [u8]) -> List<Mark> {
  var marks: List<Mark> = [Mark { text: "hex \"{codec.hex(bytes)}\"", bytes, is_by_value: false }]
  if CodePage.us_canada.read(bytes) is some(text) and not text.has('"') {
    is_by_value = text.bytes.all(byte => byte.is_digit() or byte == ' ')
    marks.push(Mark { text: "\"{text}\"", bytes, is_by_value })
  }

  if bytes.size == 1 {
    marks += marks.map(mark => Mark { ..mark, text: "all {mark.text}" })
  }

  if @read(bytes) is :number(number) and @bytes_for(:number(number)) == bytes {
    marks.push(Mark { text: number.to_text(), bytes, is_by_value: true })
  }

  marks
}

fn whole(units: Int) -> Value { :number(Number { units, places: 0 }) }

fn record_with(field: [u8]) -> List<u8> { concat([field, [0xC1, 0xC2]]) }

// Returns none if the record doesn't decode.
fn fields_in(layout: Layout, field: [u8]) -> List<Field>? {
  layout.decode(record_with(field)) catch _ { return none }
}

// Returns the new bytes, or the problem's message.
fn outcome(layout: Layout, field: [u8], value: Value, is_repair: Bool) -> Text {
  record = record_with(field)
  changes = [Field { name: "n", value }]
  bytes = (if is_repair {
    layout.repair(record, changes)
  } else {
    layout.encode(record, changes)
  }) catch problem {
    return problem.message()
  }

  codec.hex(bytes)
}

// A layout with a mark, and the same layout without it.
type Trial { bare: Bare, mark: Mark, marked: Layout, unmarked: Layout }

fn Trial.is_refusal(self, field: [u8]) -> Bool {
  field == @mark.bytes or (@mark.is_by_value and @bare.read(field) == @bare.read(@mark.bytes))
}

// A refusal has no groups and no reading of its own here, so the unmarked layout gets a blank.
fn Trial.stand_in(self, field: [u8]) -> List<u8> {
  if @is_refusal(field) { @bare.blank } else { field }
}

fn Sample.trials(self, role: Role) -> List<Trial> {
  field = "n: {@picture}"
  bare = Bare { layout: Layout.parse(field), blank: List.filled(@size, u8(0x40)) }
  unmarked = Layout.parse("{field} {role.rest}")
  var trials = List<Trial>()
  for mark in @spellings().flat_map(bytes => bare.marks_for(bytes)) {
    description = "{field} refused {mark.text} {role.rest}"

    // A zero can't be a mark, and nor can a binary number's bytes. No reading can be for a code
    // that's always a refusal.
    value = bare.read(mark.bytes)
    is_mistake = value == whole(0)
      or (@is_binary() and value is :number(_) and not mark.is_by_value)
      or (role == :type_code and mark.is_by_value and value == whole(2))

    if is_mistake {
      expect Layout.parse(description) fails _
    } else {
      trials.push(Trial { bare, mark, marked: Layout.parse(description), unmarked })
    }
  }

  trials
}

test "only the mark reads as refused, and other bytes read as if there were none" {
  sample = each(Sample.all)
  for trial in sample.trials(each(Role.all)) {
    for field in sample.spellings() {
      var expected = fields_in(trial.unmarked, trial.stand_in(field))
      if trial.is_refusal(field) and edit expected is some(fields) { fields[0].value = :refused }
      expect fields_in(trial.marked, field) == expected
    }
  }
}

test "whatever the mark, a record that's written back keeps its bytes" {
  sample = each(Sample.all)
  for trial in sample.trials(each(Role.all)) {
    for field in sample.spellings() {
      fields = fields_in(trial.marked, field) else continue
      record = record_with(field)
      expect trial.marked.encode(record, fields) == record
      expect trial.marked.repair(record, fields) == record
    }
  }
}

test "a mark only stops a correction that would have to write it" {
  sample = each(Sample.all)
  is_repair = each(false, true)

  // The field has no places, so `value` is never quite what it reads as.
  units = each(2, -7)
  value = Value.number(Number { units: units * 10, places: 1 })

  for trial in sample.trials(each(Role.all)) {
    is_taken = trial.bare.bytes_for(value) is some(written) and trial.is_refusal(written)
    for field in sample.spellings() {
      stand_in = trial.stand_in(field)
      can_start = is_repair or fields_in(trial.unmarked, stand_in) is not none
      expected = if can_start and is_taken and trial.bare.read(stand_in) != whole(units) {
        "n: the value would be read as a refusal"
      } else {
        outcome(trial.unmarked, stand_in, value, is_repair)
      }

      expect outcome(trial.marked, field, value, is_repair) == expected
    }
  }
}
