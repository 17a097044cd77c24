// Tries every short mark that can be quoted from digits, signs, points, spaces and a letter. What
// each one should do comes from README.md's words.

import codec

import /census { Layout }
import /src/ebcdic { CodePage }
import /src/shapes { Field }
import /src/values { Value }
import ../helpers { bytes, mistake_in }

// `digits` is how many the numbers that are tried have.
table Sample  | kind: Str       | size: Int | digits: Int {
  zoned       | "zoned 9"       | 1         | 1
  zoned_sign  | "zoned S99"     | 2         | 2
  zoned_point | "zoned 99V9"    | 3         | 3
  packed      | "packed 9"      | 1         | 1
  packed_sign | "packed S999"   | 2         | 3
  packed_wide | "packed 999V9"  | 3         | 4
  binary      | "binary 99"     | 2         | 2
  binary_sign | "binary S999V9" | 2         | 4
  binary_wide | "binary S9(9)"  | 4         | 3
  text        | "text 3"        | 3         | 3
}

// Returns every text of just this size that can be made from `alphabet`.
fn texts(alphabet: Str, size: Int) -> List<Text> {
  var found: List<Text> = [""]
  for _ in 0..size {
    found = found.flat_map(text => alphabet.char_list().map(c => "{text}{c}"))
  }

  found
}

// Returns the numbers that are made of 0, 7 and 9, with three sign digits, and with leading spaces.
// A binary one is just plus or minus.
fn Sample.spellings(self) -> List<List<u8>> {
  var found = List<List<u8>>()
  for digits in texts("079", @digits) {
    if @kind.starts_with("binary") {
      units = digits.to_int() else panic("bad digits")
      for signed in [units, -units] { found.push(u64.wrap(signed).be_bytes()[8 - @size..]) }
      continue
    }

    for sign in "cdf".chars {
      if @kind.starts_with("packed") {
        found.push(bytes("{digits}{sign}".pad_start(2 * @size, '0')))
      } else {
        leading = digits[..@size - 1].char_list().map(digit => "f{digit}").join("")
        last = "{sign}{digits[@size - 1..]}"
        found.push(bytes(leading + last))
        if leading.starts_with("f0") { found.push(bytes("40" + leading[2..] + last)) }
      }
    }
  }

  found
}

data Quoted { text: Text, is_all: Bool }

fn quoted_marks(is_all: Bool) -> List<Quoted> {
  sizes = if is_all { [1, 2][..] } else { [1, 2, 3, 4][..] }
  sizes.flat_map(size => texts("09 +-.X", size)).map(text => Quoted { text, is_all })
}

fn Quoted.looks_like_number(self) -> Bool {
  @text.bytes.any(byte => byte.is_digit()) and not @text.has('X')
}

// Returns the characters that the mark stands for, where `all` has room for `count` of them.
fn Quoted.filled(self, count: Int) -> Text {
  if @is_all and @text.size == 1 { @text.repeat(count) } else { @text }
}

// The mark begins at line 2, column 1.
fn Quoted.layout(self, sample: Sample, page: CodePage, is_hex: Bool = false) -> Text {
  padded = if @is_all { @text } else { @text.pad_end(sample.size) }
  written = page.write(padded) else panic("not in the code page")
  given = if is_hex { "hex \"{codec.hex(written)}\"" } else { "\"{@text}\"" }
  "code_page {page.number} n: {sample.kind} refused\n{if @is_all { "all " } else { "" }}{given}"
}

fn read(layout: Layout, field: [u8]) -> Value { layout.decode(field)[0].value }

test "a quoted number that's accepted finds each refusal that was keyed so, and nothing else" {
  sample = each(Sample.all.filter(sample => sample != :text))
  unmarked = Layout.parse("n: {sample.kind}")
  for mark in quoted_marks(each(false, true)).filter(mark => mark.looks_like_number()) {
    marked = Layout.parse(mark.layout(sample, :us_canada)) catch _ { continue }
    keyed = mark.filled(sample.digits).trim().replace(".", "").to_int()
    expect keyed is not none

    for field in sample.spellings() {
      answer = read(unmarked, field)
      is_refusal = answer is :number(number) and keyed == number.units
      expect read(marked, field) == if is_refusal { :refused } else { answer }
    }
  }
}

test "a quoted number is a mistake, unless its digits reach the end of a zoned field" {
  sample = each(Sample.all.filter(sample => sample != :text))
  page = each(CodePage.all)
  for mark in quoted_marks(each(false, true)).filter(mark => mark.looks_like_number()) {
    text = mark.filled(sample.size)
    fills_zoned = sample.kind.starts_with("zoned")
      and text.size == sample.size
      and text.trim_start().bytes.all(byte => byte.is_digit())

    expected: Text = if not fills_zoned {
      "2:1 the mark could be a number or characters: give the number without quotes, or the bytes"
        + " in hex"
    } else if mark.is_all and mark.text.size > 1 {
      "2:1 expected one byte after all"
    } else if not text.has('9') {
      "2:1 a refusal can't be marked by a blank or a zero"
    } else {
      "none"
    }

    expect mistake_in(mark.layout(sample, page)) == expected
  }
}

test "any other quoted mark has the same bytes and mistakes as in hex, and takes no other number" {
  sample = each(Sample.all)
  page = each(CodePage.all)
  spellings = sample.spellings()
  for mark in quoted_marks(each(false, true)) {
    if mark.looks_like_number() and sample != :text { continue }

    (quoted, in_hex) = (mark.layout(sample, page), mark.layout(sample, page, is_hex: true))
    mistake = mistake_in(quoted)
    expect mistake == mistake_in(in_hex)
    if mistake != "none" { continue }

    (marked, twin) = (Layout.parse(quoted), Layout.parse(in_hex))
    own = page.write(mark.filled(sample.size).pad_end(sample.size)) else panic("not in the page")
    expect read(marked, own) == :refused
    for field in spellings { expect read(marked, field) == read(twin, field) }
  }
}

// At the right of a zoned field, R is -9, A is 1, and each brace is a zero.
const keys = `0 XRA{}*`

fn keyed(text: Str) -> List<u8> { CodePage.us_canada.write(text) else panic("not in the page") }

test "on a zoned field, a quoted mark is a refusal wherever it's keyed, and nothing else is" {
  size = each(1..=3)
  field = "n: zoned {each("", "S")}9({size})"
  unmarked = Layout.parse(field)
  entries = texts(keys, size).map(text => (text, keyed(text), read(unmarked, keyed(text))))
  for text in texts(keys, each(1..=size)) {
    if (Quoted { text, is_all: false }).looks_like_number() { continue }

    description = "{field} refused\n\"{text}\""
    hides_an_answer = entries.any(((entry, _, answer)) => {
      entry.trim() == text.trim() and (answer is :blank or (answer is :number(n) and n.units == 0))
    })

    if hides_an_answer {
      expect mistake_in(description) == "2:1 a refusal can't be marked by a blank or a zero"
      continue
    }

    marked = Layout.parse(description)
    for (entry, record, answer) in entries {
      expect read(marked, record) == if entry.trim() == text.trim() { :refused } else { answer }
    }

    refusal = [Field { name: "n", value: :refused }]
    expect marked.encode(keyed(" ".repeat(size)), refusal) == keyed(text.pad_end(size))
  }
}
