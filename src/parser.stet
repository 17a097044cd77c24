// Reads a layout's description. README.md gives the language.

import codec
import scan { ParseError, Scanner }

import ./digits { Picture, Storage }
import ./ebcdic { CodePage }
import ./formats { Format }
import ./items { Block, Control, Item, Overlay, Reading, Repeat, is_word }
import ./kinds { Kind }
import ./marks { Mark, Notation, Run }
import ./numbers { DigitCount, Number, max_digits }
import ./sizes { Width, max_record_size }
import ./values { Value }

const name_bytes = ascii_set_where(c => c is 'a'..='z' | 'A'..='Z' | '0'..='9' | '_' | '-')
const number_bytes = ascii_set_where(c => c is 'a'..='z' | 'A'..='Z' | '0'..='9' | '+' | '-' | '.')
const string_ends = ascii_set("\"\n")

const byte_order_mark = "\u{feff}"

// This stands for bytes of the description that weren't UTF-8. No code page has it.
const not_utf8 = "\u{fffd}"

// COBOL has this many levels. The limit keeps the recursion here and in walk.stet shallow.
const max_nesting = 49

type Parser {
  input: Scanner,
  page: CodePage = :us_canada,
  scope: List<(Text, Format)> = [],  // A Control is a position in this.
  depth: Size = 0,
}

pub fn parse(description: Str) -> Block fails ParseError {
  claim if succeeds { result.is_sound() }

  text = with_line_feeds(description.trim_prefix(byte_order_mark))
  var parser = Parser { input: scan.new(text, scan.Comments { line: "#" }) }
  if parser.eat("code_page") { parser.page = parser.code_page() }

  block = parser.block()
  parser.input.expect_end()
  block
}

// The scanner only ends a comment at a line feed, so any other line end would hide the next line.
// U+0085 is what a mainframe's own becomes in UTF-8.
fn with_line_feeds(text: Str) -> Text {
  text.replace("\r\n", "\n").replace("\r", "\n").replace("\u{85}", "\n")
}

fn Parser.code_page(edit self) -> CodePage fails ParseError {
  start = @next_offset()
  number = @input.eat_word(name_bytes).parse_digits(10)
  CodePage.all.first_where(page => number == page.number)
    else fail @input.error_at(start, "expected code page 037, 273 or 500")
}

fn Parser.block(edit self) -> Block fails ParseError {
  claim if succeeds {
    result.is_sound() and @depth == old @depth and (@depth == 0 or result.is_rigid())
  }

  var block = Block { items: [], size: 0 }, names = Set<Text>()
  outer_scope = @scope.size
  while @input.skip_to_token() is some(next) and next != '}' {
    invariant every item in block.items {
      every name in item.names() { names.has(name) }
    }

    start = @input.offset()
    (item, size) = @item(edit names)
    if size > max_record_size - block.size {
      fail @input.error_at(start, "a record can't be longer than {max_record_size} bytes")
    }

    block.items.push(item)
    block.size += size
  }

  if block.size == 0 { fail @input.error("expected a field") }
  @scope.truncate(outer_scope)
  block
}

fn Parser.inner_block(edit self) -> Block fails ParseError {
  claim if succeeds {
    result.is_sound() and result.is_rigid() and @depth == old @depth
  }

  @input.expect_token("\{")
  depth = @depth
  if depth >= max_nesting {
    fail @input.error("blocks can only be nested {max_nesting} deep")
  }

  @depth = depth + 1
  block = @block()
  @depth = depth
  @input.expect_token("}")
  block
}

// Returns the item, and the most bytes that it can take.
fn Parser.item(edit self, edit names: Set<Text>) -> (Item, Size) fails ParseError {
  claim if succeeds {
    result.1 == result.0.size() and @is_new(result.0, old self, old names, names)
  }

  if @eat("filler") {
    size = @width()
    return (:filler(size), size)
  }

  if @eat("repeat") {
    repeat = @repeat(edit names)
    size = repeat.slots * repeat.group.size
    return (:repeat(repeat), size)
  }

  if @eat("overlay") {
    overlay = @overlay(edit names)
    size = overlay.size
    return (:overlay(overlay), size)
  }

  name = @new_name(edit names)
  @input.expect_token(":")
  kind = @kind()
  format = if @eat("refused") { @refusal(kind) } else { Format.new(kind) }
  @scope.push((name, format))
  (:field(name, format), format.size())
}

// Whether an item that was just read can go in its block, whose names were `taken` until then.
spec fn Parser.is_new(
  self,
  item: Item,
  before: Parser,
  taken: Set<Text>,
  names: Set<Text>,
) -> Bool {
  item.is_sound()
    and @depth == before.depth
    and (@depth == 0 or not item.is_elastic())
    and (every name in taken { names.has(name) })
    and every name in item.names() { names.has(name) and not taken.has(name) }
}

fn Parser.repeat(edit self, edit names: Set<Text>) -> Repeat fails ParseError {
  claim if succeeds { @is_new(:repeat(result), old self, old names, names) }

  name = @new_name(edit names)
  start = @next_offset()
  is_elastic = @eat("up")
  if is_elastic {
    // COBOL has the same rule. It gives each group one size, so that corrections can resize them.
    if @depth > 0 {
      fail @input.error_at(start, "`up to` can't be inside another block")
    }

    @expect_keyword("to")
  }

  slots = @width()
  var count: Control? = none
  if is_elastic or @eat("slots") { count = @count() } else { @expect_keyword("times") }
  Repeat { name, slots, count, is_elastic, group: @inner_block() }
}

fn Parser.count(edit self) -> Control fails ParseError {
  @expect_keyword("counted")
  @expect_keyword("by")
  start = @next_offset()
  (control, format) = @control()
  if not (format.kind is :numeric(picture) and picture.places == 0) {
    fail @input.error_at(start, "a count has to be a whole number")
  }

  control
}

fn Parser.overlay(edit self, edit names: Set<Text>) -> Overlay fails ParseError {
  claim if succeeds { @is_new(:overlay(result), old self, old names, names) }

  @expect_keyword("by")
  (type_code, format) = @control()
  @input.expect_token("\{")

  var overlay = Overlay { type_code, readings: [], size: 0 }, taken = Set<Value>()
  loop {
    invariant @is_new(:overlay(overlay), old self, old names, names)

    name = @new_name(edit names)
    is_default = @eat("otherwise")
    codes: List<Value> = if is_default { [] } else { @codes(format, edit taken) }
    block = @inner_block()
    overlay.size = max(overlay.size, block.size)
    overlay.readings.push(Reading { name, codes, block })
    if is_default or @input.skip_to_token() == '}' { break }
  }

  @input.expect_token("}")
  overlay
}

// Returns each code as its field would read it, so that 01 matches 1 and "C " matches "C".
fn Parser.codes(edit self, format: Format, edit taken: Set<Value>) -> List<Value> fails ParseError {
  @expect_keyword("when")
  var codes = List<Value>()
  loop {
    start = @next_offset()
    given = @value()
    code = format.type_code_for(given) catch misfit {
      fail @input.error_at(start, misfit.explanation)
    }

    if taken.has(code) {
      fail @input.error_at(start, "this code already has a reading")
    }

    taken.add(code)
    codes.push(code)
    if not @input.eat_token(",") { return codes }
  }
}

fn Parser.value(edit self) -> Value fails ParseError {
  if @eat("blank") { return :blank }
  if @eat("refused") { return :refused }
  if @input.skip_to_token() == '"' { :text(@string().into_bytes()) } else { :number(@number()) }
}

fn Parser.control(edit self) -> (Control, Format) fails ParseError {
  start = @next_offset()
  name = @input.eat_word(name_bytes)
  control = @scope.find_last_where(field => field.0 == name)
    else fail @input.error_at(start, "expected an earlier field of this block or an outer one")

  (control, @scope[control].1)
}

fn Parser.new_name(edit self, edit names: Set<Text>) -> Text fails ParseError {
  claim if succeeds { is_word(result) }

  start = @next_offset()
  name: Text = @input.eat_word(name_bytes)
  if name.is_empty() { fail @input.error("expected a name") }
  if names.has(name) {
    fail @input.error_at(start, "the name {name} is already taken")
  }

  names.add(name)
  name
}

fn Parser.kind(edit self) -> Kind fails ParseError {
  start = @next_offset()
  if @eat("text") { return :text(@width(), @page) }
  if @eat("packed") { return :numeric(@picture(:decimal(:packed))) }
  if @eat("zoned") { return :numeric(@picture(:decimal(:zoned))) }
  if @eat("binary") { return :numeric(@picture(:binary)) }
  fail @input.error_at(start, "expected text, packed, zoned or binary")
}

fn Parser.picture(edit self, storage: Storage) -> Picture fails ParseError {
  start = @next_offset()
  is_signed = @input.eat("S")
  whole = @nines()
  places = if @input.eat("V") { @nines() } else { 0 }

  // Otherwise the rest of a picture such as 99PP would be taken for the next field's name.
  is_over = not (@input.peek_byte() is some(next) and name_bytes.has(next))
  if not (is_over and 1 <= whole + places <= max_digits) {
    fail @input.error_at(start, "expected a picture such as S9(5)V99, of 1 to {max_digits} digits")
  }

  Picture { storage, digits: whole + places, places, is_signed }
}

// Counts the digits in a run such as 999 or 9(5).
fn Parser.nines(edit self) -> DigitCount fails ParseError {
  start = @input.offset()
  var count: DigitCount = 0
  while @input.eat("9") {
    var more = 1
    if @input.eat("(") {
      more = @width()
      @input.expect_token(")")
    }

    count = DigitCount.of(count + more)
      else fail @input.error_at(start, "a number can't have more than {max_digits} digits")
  }

  count
}

fn Parser.refusal(edit self, kind: Kind) -> Format fails ParseError {
  start = @next_offset()
  notation = @notation()
  mark = Mark(kind, notation) catch mistake { fail @input.error_at(start, mistake.explanation()) }
  Format.with_refusal(kind, mark)
}

fn Parser.notation(edit self) -> Notation fails ParseError {
  is_all = @eat("all")
  if @eat("hex") { return :hex(Run { bytes: @hex(), is_all }) }
  if is_all or @input.skip_to_token() == '"' { return :quoted(Run { bytes: @ebcdic(), is_all }) }
  :number(@number())
}

fn Parser.hex(edit self) -> List<u8> fails ParseError {
  start = @next_offset()
  codec.from_hex(@string()) else fail @input.error_at(start, "expected pairs of hex digits")
}

fn Parser.ebcdic(edit self) -> List<u8> fails ParseError {
  start = @next_offset()
  text = @string()
  @page.write(text) else fail @input.error_at(start, "the code page lacks one of the characters")
}

fn Parser.string(edit self) -> Text fails ParseError {
  @input.expect_token("\"")
  start = @input.offset()
  text: Text = @input.eat_until_one_of(string_ends)
  if text.find_bytes(not_utf8) is some(at) {
    fail @input.error_at(start + at, "the text isn't UTF-8")
  }

  if not @input.eat("\"") { fail @input.error("expected a closing quote") }
  text
}

fn Parser.number(edit self) -> Number fails ParseError {
  start = @next_offset()
  Number.parse(@input.eat_word(number_bytes))
    else fail @input.error_at(start, "expected a number or a quoted text")
}

fn Parser.width(edit self) -> Width fails ParseError {
  start = @next_offset()
  if @input.eat_word(name_bytes).parse_digits(10) is some(n) and 1 <= n <= max_record_size {
    return n
  }

  fail @input.error_at(start, "expected a number from 1 to {max_record_size}")
}

// Consumes a keyword. One that's followed by a colon is a field's name, so no word is reserved.
fn Parser.eat(edit self, keyword: Str) -> Bool {
  var ahead = copy @input
  if not ahead.eat_keyword(keyword, name_bytes) or ahead.skip_to_token() == ':' { return false }
  @input.eat_keyword(keyword, name_bytes)
}

fn Parser.expect_keyword(edit self, keyword: Str) fails ParseError {
  start = @next_offset()
  if not @eat(keyword) { fail @input.error_at(start, "expected `{keyword}`") }
}

fn Parser.next_offset(edit self) -> Size {
  _ = @input.skip_to_token()
  @input.offset()
}
