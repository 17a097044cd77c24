// Makes up layouts, and records for them whose values are known. The model builds each record from
// README.md's words, and calls none of the library's code.

import random { Rng }

import /census { Layout }
import /src/formats { Value }
import /src/numbers { Number }
import /src/shapes { Field }
import ./answers { Question, made_up_count, made_up_number, made_up_word }

type Spacing = slots | up_to

// A repeat or an overlay comes straight after the field that controls it.
type Part =
  | answer(Question)
  | filler(Int)
  | repeat(Question, Spacing, List<Part>)
  | overlay(Question, List<Part>, List<Part>)

const slots = 2

fn made_up_parts(edit rng: Rng, depth: Int) -> List<Part> {
  var parts = List<Part>()
  for _ in 0..=rng.below(4) {
    parts.push(match rng.below(if depth < 3 { 7 } else { 4 }) {
      0 => :answer(made_up_word(edit rng))
      1 | 2 => :answer(made_up_number(edit rng))
      3 => :filler(1 + rng.below(3))
      4 => :overlay(
        made_up_count(edit rng),
        made_up_parts(edit rng, depth + 1),
        made_up_parts(edit rng, depth + 1),
      )
      5 if depth == 0 =>
        :repeat(made_up_count(edit rng), :up_to, made_up_parts(edit rng, depth + 1))
      else => :repeat(made_up_count(edit rng), :slots, made_up_parts(edit rng, depth + 1))
    })
  }

  parts
}

fn description_of(parts: [Part]) -> Text {
  var text = ""
  for i, part in parts {
    text.add(match part {
      :answer(question) => "f{i}: {question.description()}\n"
      :filler(size) => "filler {size}\n"
      :repeat(control, spacing, group) => {
        room = if spacing == :slots { "{slots} slots" } else { "up to {slots}" }
        "f{i}: {control.description()} repeat r{i} {room} counted by f{i} \{ {description_of(group)} }\n"
      }
      :overlay(control, crop, herd) => {
        readings = "c{i} when 0 \{ {description_of(crop)} } h{i} when 1 \{ {description_of(herd)} }"
        "f{i}: {control.description()} overlay by f{i} \{ {readings} }\n"
      }
    })
  }

  text
}

fn size_of(parts: [Part]) -> Int {
  parts.sum(part => match part {
    :answer(question) => question.size()
    :filler(size) => size
    :repeat(control, _, group) => control.size() + slots * size_of(group)
    :overlay(control, crop, herd) => control.size() + max(size_of(crop), size_of(herd))
  })
}

// `answers` has the position in `fields`, the offset and the kind of each field that's no control.
type Farm {
  rng: Rng,
  bytes: List<u8> = [],
  fields: List<Field> = [],
  answers: List<(Int, Int, Question)> = [],
}

fn made_up_farm(parts: [Part], seed: u64) -> Farm {
  var farm = Farm { rng: random.new(seed) }
  farm.add_parts(parts, "")
  farm
}

fn Farm.add_parts(edit self, parts: [Part], prefix: Str) {
  for i, part in parts {
    name = "{prefix}f{i}"
    match part {
      :answer(question) => {
        @answers.push((@fields.size, @bytes.size, question))
        @add_field(name, question, question.made_up_value(edit @rng))
      }
      :filler(size) => @add_noise(size)
      :repeat(control, spacing, group) => {
        count = @add_control(name, control, slots)
        for number in 1..=count { @add_parts(group, "{prefix}r{i}[{number}].") }
        if spacing == :slots { @add_noise((slots - count) * size_of(group)) }
      }
      :overlay(control, crop, herd) => {
        end = @bytes.size + size_of([part])
        if @add_control(name, control, 1) == 0 {
          @add_parts(crop, "{prefix}c{i}.")
        } else {
          @add_parts(herd, "{prefix}h{i}.")
        }

        @add_noise(end - @bytes.size)
      }
    }
  }
}

fn Farm.add_control(edit self, name: Str, question: Question, most: Int) -> Int {
  units = @rng.below(most + 1)
  @add_field(name, question, :number(Number { units, places: 0 }))
  units
}

fn Farm.add_field(edit self, name: Str, question: Question, value: Value) {
  @fields.push(Field { name: name.bytes, value })
  @bytes.extend(question.keyed(value, edit @rng))
}

fn Farm.add_noise(edit self, size: Int) {
  for _ in 0..size { @bytes.push(u8(@rng.below(256))) }
}

// Returns a layout, and two farms that follow it.
fn made_up_census(seed: u32) -> (Layout, Farm, Farm) {
  var rng = random.new(u64(seed))
  parts = made_up_parts(edit rng, 0)
  first = made_up_farm(parts, u64(seed) + 1)
  (Layout.parse(description_of(parts)), first, made_up_farm(parts, u64(seed) + 2))
}

test "a record decodes to its values, and they encode to its bytes" (seed: u32) {
  (layout, farm, _) = made_up_census(seed)
  expect layout.decode(farm.bytes) == farm.fields
  expect layout.encode(farm.bytes, farm.fields) == farm.bytes
  expect layout.encode(farm.bytes, []) == farm.bytes
  expect layout.repair(farm.bytes, farm.fields) == farm.bytes
}

test "one correction changes only its own field" (seed: u32) {
  (layout, farm, _) = made_up_census(seed)
  for (position, offset, question) in farm.answers {
    size = question.size()
    var expected = copy farm.fields
    expected[position].value = if question.can_be_refused() { :refused } else { :blank }
    corrected = layout.encode(farm.bytes, [expected[position]])
    expect layout.decode(corrected) == expected
    expect corrected[..offset] == farm.bytes[..offset]
    expect corrected[offset + size..] == farm.bytes[offset + size..]
  }
}

test "correcting what differs turns one farm into another" (seed: u32) {
  (layout, farm, other) = made_up_census(seed)
  differences = other.fields.filter(field => not farm.fields.has(field))
  expect layout.decode(layout.encode(farm.bytes, differences.reversed())) == other.fields

  // A field that the first farm lacks can't be left to whatever its bytes hold.
  for added in differences.filter(field => farm.fields.all(own => own.name != field.name)) {
    rest = differences.filter(field => field != added)
    expect layout.encode(farm.bytes, rest) fails :missing_value(added.name.utf8_lossy())
  }
}

test "a damaged record is either refused or written back exactly" (seed: u32, at: u16, byte: u8) {
  (layout, farm, _) = made_up_census(seed)
  var record = copy farm.bytes
  record[at % record.size] = byte
  fields = layout.decode(record) catch problem {
    expect problem is :wrong_size(_) | :bad_count(_) | :unknown_code(_)
    return
  }

  expect layout.encode(record, fields) == record
}
