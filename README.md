# Old Farm Census Records
A library for C that reads and writes fixed-width mainframe census records. You pass it a layout and
one farm's bytes, and it returns named values or encodes your corrections. It can also inspect a
damaged record. It handles EBCDIC text, packed and zoned decimals, binary numbers, overlaid fields and
counted repeats, and it opens no files.

## Build it and try it
```sh
stet release census.stet --lib c -o out
cc -O2 -iquote out hosts/c/farm.c out/census_rt.c out/libcensus.a -pthread -o out/farm

out/farm examples/farm.layout examples/farm.record
out/farm examples/farm.layout examples/farm.record workers=0 'crops[2].hectares=9.5' > out/corrected
out/farm examples/farm.layout examples/farm.record workers=100   # Refused: too many digits
```
hosts/c/farm.c is a small caller to start from, and out/census.h documents every call.

## Calling it
| Call | What it does | Free its `ok` by |
|-|-|-|
| `census_Layout_parse(description)` | Reads a layout, which threads can share | `census_drop_Layout` |
| `census_Layout_decode(&layout, record)` | Returns each field's name and value | `census_drop_FieldList` |
| `census_Layout_encode(&layout, record, corrections)` | Returns the corrected bytes | `census_drop_U8List` |
| `census_Layout_repair(&layout, record, corrections)` | The same, for a count or a type code that was keyed wrongly | `census_drop_U8List` |
| `census_Layout_inspect(&layout, record)` | Returns any record's pieces and problems, and never fails | `census_drop_Inspection`, on the result itself |

Check each other result's `kind`, and free a `failed` by `census_drop_LayoutError` or
`census_drop_Problem`. `census_Problem_message` words a problem for your log.

A value is `blank`, `refused`, a `number` (units and decimal places, so never a float), a UTF-8
`text`, or `damaged`, which holds the bytes of a field that makes no sense. Corrections are names and
values too, in any order. If one is refused, none is made.

If a corrected count or type code adds fields, `encode` needs a value for each of them, even if it's
`blank`, because their bytes are leftovers. `repair` instead moves nothing and reads the bytes that
are there by the new count or code. It also takes a record that doesn't decode without the repair.
It trusts you: if you raise a count too far, an unused slot's leftovers become answers.

A layout and a record are each a `census_Bytes`, and a name and a text are each a `census_U8List`.
They can have any bytes, and a number can have any `units` and `places`. A correction is refused if
its name or text isn't UTF-8, or if its `places` isn't from 0 to 18.

Running out of memory or stack aborts the process, unless you make the call inside `census_TRY`. So
does a `kind` that isn't one of the header's, or a broken `census_Problem` that the library didn't
make. Give a thread that calls the library 2 MiB of stack.

## Saving a damaged farm
examples/damaged.record doesn't decode. Inspecting it shows whose it is and what's wrong, and exits
with 1 because there's a problem. `36+1` means the offset 36 and the size 1.
```
$ out/farm --inspect examples/farm.layout examples/damaged.record
0+6 answer farm=4217
6+16 answer holder=text:Zoë Lindqvist
22+2 answer workers=blank
24+5 answer income=refused
29+5 answer debt=0.00
34+2 filler
36+1 answer kind=text:X
37+5 unread kind hex:00125F4040
42+1 answer crop_count=blank
43+6 hidden crops[1] hex:E6C8E304250F
49+6 hidden crops[2] hex:D6C1E300800C
55+6 hidden crops[3] hex:D9E8C500100F
problem: kind: the type code is damaged or has no reading
```
Farm 4217's form says that it's arable, with two crops, so the third slot is only leftovers.
```
$ out/farm --repair examples/farm.layout examples/damaged.record kind=text:C crop_count=2 > out/repaired
$ out/farm examples/farm.layout out/repaired
farm=4217
holder=text:Zoë Lindqvist
workers=blank
income=refused
debt=0.00
kind=text:C
arable.irrigated=12.5
crop_count=2
crops[1].code=text:WHT
crops[1].hectares=42.50
crops[2].code=text:OAT
crops[2].hectares=8.00
```
The pieces are in byte order. Each has an `offset`, a `size` and a `content`, which is one of these:

| Content | What it is | What it holds |
|-|-|-|
| `answer` | One field, even if it's damaged or at fault | Its name and value |
| `doubtful` | The same, if the record's size isn't confirmed. It's for finding the farm, and not for totals. | Its name and value |
| `filler` | One filler, or an overlay's bytes beyond its reading | Nothing |
| `unused` | One slot beyond its count | Its name, such as `crops[3]` |
| `hidden` | A filled slot whose count is blank or refused. Or a whole filled overlay, if its type code is blank or refused and its reading is only filler. It isn't a problem, so look for it. | The slot's name, or the type code's |
| `unread` | Bytes that can't be given a meaning | The name of the count or type code at fault, if any |

A slot or an overlay is *filled* if it has a byte that's neither a space nor a low value, or if any
binary field in it is neither all spaces nor all low values, as with 00 40, which is 64. That takes in
the fields of every inner slot and every reading, whatever the counts and codes say.

A count or a type code is *at fault* if some repeat or overlay can't use it: it's damaged, out of range
or has no reading. Each overlay and each repeat of slots that it governs is then one unread piece, and
the rest is read as usual. Fields inside an unread piece aren't listed or judged, apart from an
`up to`'s count, so a repair may be refused for a fault that it uncovers. Correct that field in the
same call.

The size is *confirmed* if no `up to`'s count is at fault, and the record is just as long as the layout
and those counts say. Otherwise bytes may have slipped anywhere, so every field is doubtful. The pieces
then stop at the first `up to`, or at the first piece that doesn't fit whole, and any remaining bytes
are one unread piece with no name.

The problems are each count or type code that's at fault, in byte order. A wrong size comes last, if
the size isn't confirmed and no `up to`'s count is at fault.

**A count or a type code that's wrong but usable can go unnoticed.** If 2 was keyed as 3, or C as L,
the record may have no problems, and leftovers or a crop's bytes are then read as answers.

## Layouts
A layout lists a record's parts in order. examples/farm.layout is a whole one. `#` starts a comment.
A layout is UTF-8, with or without a byte-order mark, but its comments can have any bytes. A comment
runs to the end of its line, which is LF, CR LF, CR or the mainframe's NEL (U+0085).

| Part | Meaning |
|-|-|
| `code_page 273` | Optional, and first. It's 037 (the default), 273 or 500. |
| `holder: text 16` | 16 characters |
| `area: packed S9(5)V99` | COMP-3, with a COBOL picture of up to 18 digits |
| `year: zoned 9(4)` | One digit to a byte, with any sign on the last |
| `change: binary S9(5)V99` | COMP, in 2, 4 or 8 bytes. See [Binary numbers](#binary-numbers). |
| `… refused 999`, `refused "R"`, `refused hex "FFFF"`, `refused all "*"`, `refused all hex "FF"` | After a field, its mark for a refusal |
| `filler 2` | Bytes that are kept and not read |
| `repeat quarters 4 times { … }` | OCCURS 4. Names count from 1, as in `quarters[1].rain`. |
| `repeat crops 5 slots counted by n { … }` | Always room for 5 groups, of which the first `n` are in use |
| `repeat crops up to 5 counted by n { … }` | OCCURS DEPENDING ON: only `n` groups are there, and later fields move up |
| `overlay by kind { crop when "C", "H" { … } other otherwise { … } }` | REDEFINES, as long as its longest reading. Names are like `crop.area`. A code is a text, a number, `blank` or `refused`, and `otherwise` is optional. |

On a packed, zoned or binary field, a mark in quotes or in hex means those bytes, so with
`refused "R"` (D9), B9 is still -9. A quoted mark is padded with spaces on the right, and that's what a
correction to refused writes. A mark that's a number is matched by value instead, so `refused 999`
matches with the sign C or F. So is any mark on a text field, unless it reads as damaged. A mark can't
be something that reads as a blank or a zero.

**On a zoned field, a quoted mark matches with any spaces before and after it,** even where those bytes
could be a number. With `zoned S99 refused "R"`, both "R " and " R" are refused, and "0R" is -9. The
mark `"{"` is a mistake there, since " {" (40 C0) is a zero. A mark doesn't move like this if it's in
hex, if it looks like a number, or if the field isn't zoned.

**If a refusal was keyed as a number, give it without quotes.** A quoted mark *looks like a number*
if it has a digit, and nothing but digits, spaces, `+`, `-` and `.`. It could mean the number or the
characters, so on any field but a text it's a mistake in the layout, with or without `all`. In
place of `packed 9(3) refused all "9"`, write `refused 999`, or `refused hex "F9F9"` for the
characters.

The one exception is a zoned field that reads the mark's own bytes as a number, as `zoned 9(3)` does
with `all "9"` or `" 99"`, but not with `"99"`. That mark is matched by value. The picture places its
point, so on `zoned 9(3)V99`, `"  999"` is 9.99.

On a packed or zoned field, a mark's bytes may be the very ones that a correction would write for some
number, as "R" (D9) is for -9 in `zoned S9`. Nothing can tell those apart. Those bytes read as refused,
and correcting the field to that number is turned away, unless it already reads as that number, as B9
does.

**A letter from A to R that's keyed as a zoned number's last digit reads as a number.** Those letters
can't be told from real signed digits, so in `zoned S9(3)`, "10B" (F1 F0 C2) is 102, and "10O"
(F1 F0 D6) is -106. The same goes for any other character whose byte is a digit with the sign B, C or
D, such as a brace. The signs A and E are damage in a zoned field, unless it matches its mark, so "10S"
(F1 F0 E2) is damaged. In a packed field they're plus.

**A blank or refused count means no groups.** Any slots that were filled under that count aren't
decoded until `repair` gives the true count. `decode` gives no warning, but `inspect` shows them as
hidden.

**`otherwise` takes a blank or refused type code too,** unless another reading names it. So the bytes
of a farm that gave no type are read as that reading's answers. To keep them from being read, give
those codes a reading that's only filler. `inspect` then shows the overlay as hidden, if it's filled.
Leave out `refused` if the code's field has no mark.
```
kind: text 1 refused "*"
overlay by kind {
  crop when "C" { ha: packed 9 }
  unsaid when blank, refused { filler 1 }
  other otherwise { head: packed 9 }
}
```

A count or a type code is an earlier field of the same block or of one around it. Blocks nest up to
49 deep, but `up to` is only allowed at the top level. A record has at most 32,760 bytes, without its
length prefix (RDW). Separate signs aren't supported.

### Binary numbers
A layout can say `binary` wherever it can say `packed`, with the same pictures and kinds of mark, and
the field can be a count or a type code. No bytes are skipped to align it.

| Digits, with those after the V | Bytes | Example |
|-|-|-|
| 1 to 4 | 2 | In `binary S9(4)`, 01 2C is 300, and FF FE is -2 |
| 5 to 9 | 4 | In `binary 9(3)V99`, 00 00 10 9A is 42.50 |
| 10 to 18 | 8 | In `binary 9(10)`, 00 00 00 02 54 0B E3 FF is 9999999999 |

The most significant byte comes first. With an S the number is in two's complement, and without one it
has no sign. The picture sets the limit, and not the bytes. So in `binary 9(4)`, 27 10 is damaged, and
a correction to 10000 is refused.

**Only spaces (40 40) are blank.** Low values (00 00) are a blank in a packed field, but they're a
binary field's zero, and read as that. So a count of low values is 0, and its slots are unused and not
hidden. A binary zero doesn't fill a slot or an overlay, so a slot of nothing else is unused even under
a blank or refused count.

**A quoted or hex mark whose bytes are a number in the picture is a mistake,** and the message gives
that number. With an S, `all hex "FF"` is -1, and since a binary number has only one set of bytes, a
real -1 would read as refused. Use a mark that's outside the picture, such as `hex "8000"`. If your
files do use -1 for a refusal, write `refused -1`. A correction to -1 is then turned away, and `when -1`
is a mistake.

## What's proved
These hold for any layout that parses, any record and any corrections.

**Of `decode`, `encode` and `repair`:**
- A record decodes just when its counts, type codes and size agree with the layout. It then has just
  the fields that the layout gives it, each read from its own bytes, so an unused slot or another
  reading is never read. No two of them share a name. src/samples.stet says where each field lies.
- Writing back the decoded values, or just some of them, succeeds and returns the record's own bytes.
- A record that `encode` or `repair` returns decodes, and each correction reads back from it, apart
  from a number's trailing zeros and a text's trailing spaces. So nothing is clipped or rounded, and
  a blank, a refusal and a zero stay distinct.
- After `encode`, each field that wasn't corrected was there before, with the same value. So `encode`
  never turns leftover bytes into an answer, whatever happens to a count or a type code. This isn't
  so for `repair`.
- `encode` and `repair` only change the bytes of fields that are added or given other values, so
  filler and the other fields' sign digits stay. If `encode` resizes an `up to`, the bytes after it
  move unchanged, and a group that's added has spaces for filler.

**Of `inspect`:**
- Every byte lies in exactly one piece. The pieces are in byte order, and none is empty.
- A record that decodes has no problems, and its answers are exactly what `decode` returns, in the
  same order. Any other record has at least one problem.
- If `repair` accepts corrections to just the counts and type codes that `inspect` reported, whatever
  their values, every other answer then decodes with the name and value that `inspect` gave it.

**Of one field:**
- A field of all spaces is blank. So is one of all low values (00), unless it's binary. A field is
  never blank if it has a byte that's neither a space nor a low value.
- A binary field is blank just when it's all spaces, and zero just when it's all low values. It takes
  2, 4 or 8 bytes, as the table above says.
- A number that fits its picture reads as that number, with the picture's decimal places, unless it
  matches the field's mark. If it's packed or zoned it may have any valid sign digit, and if it's
  zoned, leading spaces. No other bytes read as a number. A zero is never blank or refused.
- A zoned field whose sign is A or E is never a number. One that ends in a small letter, or in a capital
  from S to Z, is damaged unless it matches the mark.
- A number that's outside its picture is never returned as a number, or accepted as a correction, even
  if a binary field's bytes could hold it.
- Text is damaged just when it has a control code before its padding, unless it matches the mark.
- A field reads as refused just when it has a mark and matches it: by value, by bytes, or by bytes with
  any spaces before and after them. Any other bytes read as they would with no mark.
- A binary number in its picture only reads as refused if the mark is matched by value, and is that
  number. It's only tested that a quoted or hex mark on a binary field is never matched by value.
- A field can hold any number that fits its picture and has `places` from 0 to 18, unless writing it
  would give the field's mark. That's no promise that `encode` or `repair` accepts the correction. They
  also refuse a count that's out of range, for example, or a type code that has no reading.

No index or sum in the library's own code can go out of range.

**Where the proofs stop.** They start from the parsed layout. Of the parser, it's only proved that
names are distinct, that inner blocks' sizes add up, and that `up to` is at the top level. The proofs
say what a call returns, but not that it always returns: it could still run out of memory or stack, or
fail one of the run-time checks below.

**Only tested:**
- That the parser reads a description as this page says, including which field a count or a type
  code names. tests/sweeps/model.tests makes up layouts with every kind of part, and compares records byte
  for byte with its own.
- That `encode` and `repair` accept a correction that changes something and ought to be accepted,
  including text that fits. Also which problem is reported, and which sign digit a correction writes.
- That they keep a field's bytes when it's given its own value in another form, such as 12.5 for
  12.50, or a text with trailing spaces. It's only proved for the value just as `decode` returns it.
- Which problems `inspect` reports, where each piece begins, and which pieces are doubtful, filler,
  unused, hidden or unread. So it's only tested that a record which doesn't decode keeps all the
  answers that it should. tests/sweeps/damage.tests damages the made-up records, and compares each
  inspection with its own. tests/sweeps/hidden.tests puts made-up figures under a blank or refused count or
  type code, and expects them to be hidden.
- Which bytes a mark stands for, and in which of those three ways it's matched. The tests compare each
  layout with the same one without its mark, and key each short quoted mark in every column.
  tests/sweeps/binary_marks.tests tries every two bytes as a binary field's mark.
- That a quoted mark which looks like a number is either matched by value or reported as a mistake.
  tests/sweeps/quoted_marks.tests tries each short mark that it can make of digits, spaces, signs and points.
- Which characters a text's bytes are (against iconv), that a text which is padded with low values is
  read whole, and that a number which mixes spaces and low values is damaged.
- That no layout, name, text or `places` aborts a C caller, and that threads can share a layout.
- `census_Number_parse`, `census_Number_to_text` and the C caller.

No real census file was available to test with.

**Checked at run time:** that the parser and the code that follows a layout agree on its fields and
sizes, and that a resized record has the size that it should. A failed check aborts the process,
unless the call is inside `census_TRY`.
