# Old Farm Census Records
A library for C that reads and writes fixed-width mainframe census records. You pass it a layout and
one farm's bytes, and it returns named values or encodes your corrections. It handles EBCDIC text,
packed and zoned decimals, overlaid fields and counted repeats, and it opens no files.

## Build it and try it
```sh
stet release census.stet --lib c -o out
cc -O2 -iquote out hosts/c/farm.c out/census_rt.c out/libcensus.a -pthread -o out/farm

out/farm examples/farm.layout examples/farm.record
out/farm examples/farm.layout examples/farm.record workers=0 'crops[2].hectares=9.5' > out/corrected
out/farm examples/farm.layout examples/farm.record workers=100   # Refused: too many digits
```
hosts/c/farm.c is a small caller to start from, and out/census.h documents every call.

## Calling it
| Call | What it does | Free its `ok` by |
|-|-|-|
| `census_Layout_parse(description)` | Reads a layout, which threads can share | `census_drop_Layout` |
| `census_Layout_decode(&layout, record)` | Returns each field's name and value | `census_drop_FieldList` |
| `census_Layout_encode(&layout, record, corrections)` | Returns the corrected bytes | `census_drop_U8List` |
| `census_Layout_repair(&layout, record, corrections)` | The same, for a count or a type code that was keyed wrongly | `census_drop_U8List` |

Check each result's `kind`, and free a `failed` by `census_drop_LayoutError` or `census_drop_Problem`.
`census_Problem_message` words a problem for your log.

A value is `blank`, `refused`, a `number` (units and decimal places, so never a float), a UTF-8
`text`, or `damaged`, which holds the bytes of a field that makes no sense. Corrections are names and
values too, in any order. If one is refused, none is made.

If a corrected count or type code adds fields, `encode` needs a value for each of them, even if it's
`blank`, because their bytes are leftovers. `repair` instead moves nothing and reads the bytes that
are there by the new count or code. It also takes a record that doesn't decode without the repair.

A layout, a record, a name and a text can have any bytes, and a number any `units` and `places`. A
correction is refused if its text isn't UTF-8, or its `places` isn't from 0 to 18. Running out of
memory, or a `kind` that isn't one of the header's, aborts the process unless you make the call
inside `census_TRY`. Give a thread that calls the library 2 MiB of stack.

## Layouts
A layout lists a record's parts in order. examples/farm.layout is a whole one. `#` starts a comment.
A layout is UTF-8, but its comments can have any bytes.

| Part | Meaning |
|-|-|
| `code_page 273` | Optional, and first. It's 037 (the default), 273 or 500. |
| `holder: text 16` | 16 characters |
| `area: packed S9(5)V99` | COMP-3, with a COBOL picture of up to 18 digits |
| `year: zoned 9(4)` | One digit to a byte, with any sign on the last |
| `… refused 999`, `refused "R"`, `refused hex "FFFF"`, `refused all "*"`, `refused all hex "FF"` | After a field, its mark for a refusal |
| `filler 2` | Bytes that are kept and not read |
| `repeat quarters 4 times { … }` | OCCURS 4. Names count from 1, as in `quarters[1].rain`. |
| `repeat crops 5 slots counted by n { … }` | Always room for 5 groups, of which the first `n` are in use |
| `repeat crops up to 5 counted by n { … }` | OCCURS DEPENDING ON: only `n` groups are there, and later fields move up |
| `overlay by kind { crop when "C", "H" { … } other otherwise { … } }` | REDEFINES, as long as its longest reading. Names are like `crop.area`. A code is a text, a number, `blank` or `refused`, and `otherwise` is optional. |

On a packed or zoned field, a mark in quotes or in hex means those bytes and no others, so with
`refused "X"` (E7), F7 is still 7. A mark that's a number, or quoted digits and spaces, is matched by
value instead, so `refused 999` matches with the sign C or F. So is any mark on a text field. A mark
can't be something that reads as a blank or a zero.

A mark's bytes may be the very ones that a correction would write for some number, as "R" (D9) is for
-9 in `zoned S9`. Nothing can tell those apart. Those bytes read as refused, and correcting the field
to that number is turned away, unless it already reads as that number, as B9 does.

A count or a type code is an earlier field of the same block or of one around it. Blocks nest up to
49 deep, but `up to` is only allowed at the top level. A record has at most 32,760 bytes, without its
length prefix (RDW). Binary (COMP) fields and separate signs aren't supported.

## What's proved
These hold for any bytes and any values, once a record's fields have been located:
- A field of all spaces or all low values reads as blank, and one with any other byte doesn't. A zero
  with any valid sign digit reads as zero, and never as blank or refused.
- A field reads as refused just when it has a mark and matches it, by bytes or by value as the parser
  chose. Any other bytes read as they would with no mark.
- A value that's written reads back as that value, apart from a number's trailing zeros and a text's
  trailing spaces. So nothing is clipped or rounded, and a blank, a refusal and a zero stay distinct.
- A number that fits its picture is accepted, unless the bytes for it would match the field's mark
  for a refusal. A field that already reads as that number accepts it even then, and keeps its bytes.
- Writing back the values that were read succeeds, and changes no byte. Otherwise only the bytes of
  the fields that were given other values change.

No index or sum in the library's own code can go out of range.

**Only tested:** parsing layouts, locating fields by counts and type codes, matching corrections to
them by name, resizing a record, and demanding values for added fields. So the round trip through
`decode` and `encode` as a whole is tested, against a model that makes up layouts and records. Also
only tested are a mark's bytes and the choice of how it's matched (against the same layout with no
mark), which bytes count as damaged, numbers with leading spaces, that text which fits is accepted,
the code pages (against iconv) and the C caller. No real census file was available to test with.

**Checked at run time:** that the parser and the code that follows a layout agree on its fields and
sizes. If they didn't, the call would stop.
