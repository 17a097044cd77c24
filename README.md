# Old Farm Census Records
This library lets a C program read and correct the fixed-width records of old mainframe farm censuses.
You give it a *layout*, which describes the fields, and one farm's bytes. It returns named values,
writes your corrections, or shows what's wrong with a damaged record. It handles EBCDIC text, packed,
zoned and binary numbers, overlaid fields and counted repeats, and it opens no files.

## Decoding and correcting a farm
These commands build the library and hosts/c/farm.c, which is a small caller to start from.
```sh
stet release census.stet --lib c -o out
cc -O2 -iquote out hosts/c/farm.c out/census_rt.c out/libcensus.a -pthread -o out/farm
```
Given a layout and a record, it prints the farm's values. This farmer left one question blank, refused
to answer the next, and answered the third with zero.
```console
$ out/farm examples/farm.layout examples/farm.record
farm=4217
holder=text:Zoë Lindqvist
workers=blank
income=refused
debt=0.00
kind=text:C
arable.irrigated=12.5
crop_count=2
crops[1].code=text:WHT
crops[1].hectares=42.50
crops[2].code=text:OAT
crops[2].hectares=8.00
```
Given corrections too, it writes the corrected record. A value that doesn't fit is turned away.
```console
$ out/farm examples/farm.layout examples/farm.record workers=0 'crops[2].hectares=9.5' > out/corrected
$ out/farm examples/farm.layout out/corrected | grep -e workers -e hectares
workers=0
crops[1].hectares=42.50
crops[2].hectares=9.50
$ out/farm examples/farm.layout examples/farm.record workers=100
workers: the number has too many digits
```

## Calling it from C
out/census.h documents every call.

| Call | What it does | Free its `ok` by |
|-|-|-|
| `census_Layout_parse(description)` | Reads a layout, which threads can share | `census_drop_Layout` |
| `census_Layout_decode(&layout, record)` | Returns each field's name and value | `census_drop_FieldList` |
| `census_Layout_encode(&layout, record, corrections)` | Returns the corrected bytes | `census_drop_U8List` |
| `census_Layout_repair(&layout, record, corrections)` | The same, for a miskeyed count or type code | `census_drop_U8List` |
| `census_Layout_inspect(&layout, record)` | Returns any record's pieces and problems, and never fails | `census_drop_Inspection`, on the result itself |

Check each other result's `kind`, and free a `failed` by `census_drop_LayoutError` or
`census_drop_Problem`. `census_Problem_message` words a problem for your log.

A value is `blank`, `refused`, a `number` (units and decimal places, so never a float), a UTF-8
`text`, or `damaged`, which holds the bytes of a field that makes no sense. Corrections are names and
values too, in any order. If one is turned away, none is made. You may pass any bytes and numbers, but a
correction is turned away if its name or text isn't UTF-8, or its `places` isn't from 0 to 18.

Give a thread that calls the library 2 MiB of stack. Outside `census_TRY`, the process aborts if a call
runs out of memory or stack, fails a run-time check, or is given a `kind` that isn't one of the header's
or a broken `census_Problem` that the library didn't make.

## What's proved
These hold for any layout that parses, any record and any corrections.

**Decoding and correcting**
- A record decodes just when its counts, type codes and size agree with the layout. It then has just
  the fields that the layout gives it, each with its own name and read from its own bytes. So an unused
  slot or another reading is never read. src/samples.stet says where each field lies.
- Writing back any of the decoded values succeeds, and returns the record's own bytes.
- A record that `encode` or `repair` returns decodes, and each correction reads back from it, apart
  from a number's trailing zeros and a text's trailing spaces. So nothing is clipped or rounded, and
  a blank, a refusal and a zero stay distinct.
- After `encode`, each field that wasn't corrected was there before, with the same value, so leftover
  bytes never become an answer. This isn't so for `repair`.
- Both only change the bytes of fields that are added or given other values, so filler and other sign
  digits stay. If `encode` resizes an `up to`, later bytes move unchanged, and a new group has spaces
  for filler.

**Inspecting**
- Every byte lies in exactly one piece. The pieces are in byte order, and none is empty.
- A record that decodes has no problems, and its answers are exactly what `decode` returns, in order.
  Any other record has at least one problem.
- If `repair` accepts corrections to just the counts and type codes that `inspect` reported, every
  other answer then decodes as it was inspected.

**One field**
- A field of all spaces (40) is blank, and so is one of all low values (00), unless it's binary. No
  field with any other byte is blank. A binary field is blank just when it's all spaces, and zero just
  when it's all low values. It has the size that's given under [Numbers](#numbers).
- A number that fits its picture reads as that number, with the picture's places, unless it matches the
  field's mark. It may have any valid sign digit, and if it's zoned, leading spaces. No other bytes read
  as a number, and a zero is never blank or refused.
- A zoned field whose sign is A or E is never a number. One that ends in a small letter, or a capital
  from S to Z, is damaged unless it matches the mark.
- A number that's outside its picture is never returned or written, even if its bytes could hold it.
- Text is damaged just when it has a control code before its padding, unless it matches the mark.
- A field reads as refused just when it has a [mark](#marks-for-a-refusal) and matches it: by value, by
  bytes, or by bytes with any spaces around them. Other bytes read as they would with no mark. A binary
  number in its picture is only refused by a mark of that number that's matched by value.
- A field can hold any number that fits its picture and has valid `places`, unless writing it would
  give the mark. `encode` and `repair` may still turn it away, as they do a count that's out of range.

No index or sum in the library's own code can go out of range.

The proofs start from the parsed layout. Of the parser, it's only proved that names are distinct, that
inner blocks' sizes add up, and that an `up to` is at the top level and has a count. It's checked at run
time that the rest of the library agrees with the parser on fields and sizes, and that a resized record
has the right size. The proofs say what a call returns, but not that it always returns.

## What's only tested
tests/ has written-out cases, and tests/sweeps/ has the models and searches. No real census file was
available, so these are only tested on made-up ones:
- That the parser reads a layout as this page says, including which field a count or type code names.
- Which bytes a mark stands for, which way it's matched, and which marks are mistakes.
- That `encode` and `repair` accept a change that they ought to, which problem is reported, and which
  sign digit is written.
- That they keep a field's bytes when it's given its own value in another form, such as 12.5 for 12.50.
- Which problems `inspect` reports, where each piece begins, and which are doubtful, filler, unused,
  hidden or unread. So it's only tested that a record which doesn't decode keeps all the answers that
  it should.
- Which characters a text's bytes are (against iconv), that text padded with low values is read whole,
  and that a packed or zoned number which mixes spaces and low values is damaged.
- That no layout, name, text or `places` aborts a C caller, and that threads can share a layout.
- `census_Number_parse`, `census_Number_to_text`, the C caller and this page's examples.

## Layouts
A layout lists a record's parts in order, as examples/farm.layout does. It's UTF-8, with or without a
byte-order mark. A comment can have any bytes, and runs from `#` to the next LF, CR LF, CR or NEL
(U+0085).

| Part | Meaning |
|-|-|
| `code_page 273` | Optional, and first. It's 037 (the default), 273 or 500. |
| `holder: text 16` | 16 characters |
| `area: packed S9(5)V99` | COMP-3, with a COBOL picture |
| `year: zoned 9(4)` | One digit to a byte, with any sign on the last |
| `change: binary S9(5)V99` | COMP, which can go wherever `packed` can |
| `… refused 999` | After a field, its [mark for a refusal](#marks-for-a-refusal) |
| `filler 2` | Bytes that are kept and not read |
| `repeat quarters 4 times { … }` | OCCURS 4. Names count from 1, as in `quarters[1].rain`. |
| `repeat crops 5 slots counted by n { … }` | Always room for 5 groups, of which the first `n` are in use |
| `repeat crops up to 5 counted by n { … }` | OCCURS DEPENDING ON: only `n` groups are there, and later fields move up |
| `overlay by kind { crop when "C", "H" { … } other otherwise { … } }` | REDEFINES, as long as its longest *reading*. Names are like `crop.area`. A code is a text, a number, `blank` or `refused`, and `otherwise` is optional. |

A picture has up to 18 digits, and separate signs aren't supported. Blocks nest up to 49 deep, but
`up to` is only allowed at the top level. A record has at most 32,760 bytes, without its length prefix
(RDW).

### Numbers
A binary number takes 2 bytes for up to 4 digits, 4 for up to 9, and otherwise 8, counting the digits
after the V. It isn't aligned, and its most significant byte comes first. With an S it's in two's
complement, and without one it has no sign. So in `binary S9(4)`, 01 2C is 300, FF FE is -2, and 27 10
(10000) is damaged.

**A letter from A to R that's keyed as a zoned number's last digit reads as a number,** since it can't
be told from a signed digit. In `zoned S9(3)`, "10B" is 102, and "10O" is -106. The same goes for any
character whose byte is a digit with the sign B, C or D, such as a brace.

### Marks for a refusal
A mark is a number, quoted characters or hex. `all` fills the field with one byte, and a shorter quoted
mark is padded with spaces on the right. A correction to refused writes those bytes. The first row that
applies says how the mark is matched.

| Mark | It matches | Example |
|-|-|-|
| A number, or any mark on a text field that doesn't read as damaged | By value | `refused 999` matches with the sign C or F. |
| A quoted mark that *looks like a number*, since it has a digit and nothing but digits, spaces, `+`, `-` and `.` | By value, with the picture's point | On `zoned 9(3)V99`, `"  999"` is 9.99. |
| Any other quoted mark on a zoned field | By its bytes, with any spaces before and after | With `zoned S99 refused "R"`, "R " and " R" are refused, and "0R" is -9. |
| Anything else | By just its bytes | With `packed 9 refused all "*"`, 5C is refused, and 5F is 5. |

These marks are mistakes in the layout:
- One that doesn't fit the field.
- One that would match a blank or a zero, such as `"{"` on a zoned field, where " {" is zero.
- One that looks like a number, with or without `all`, unless the field is a text, or is zoned and reads
  the mark's bytes as a number. So `zoned 9(3)` takes `all "9"` and `" 99"`, but not `"99"`. Write
  `refused 999` for the number, or `refused hex "F9F9"` for the characters.
- A quoted or hex mark whose bytes are a number in a binary field's picture, such as `all hex "FF"`,
  which is -1 if there's an S. Use bytes outside the picture, such as `hex "8000"`, or write
  `refused -1` if that's what your files mean.

A packed or zoned mark may have the very bytes that a correction would write for some number, as "R"
(D9) does for -9 in `zoned S9`. Those bytes read as refused, and a correction to that number is turned
away, unless the field already reads as it, as B9 does.

### Counts and type codes
A count or a type code is an earlier field of the same block, or of one around it. A blank or refused
count means no groups, and `decode` gives no warning if slots were filled under it.

If a corrected count or type code adds fields, `encode` needs a value for each, even if it's `blank`,
because their bytes are leftovers.

**`otherwise` takes a miskeyed type code without a word, so list every code where you can.** It also
takes a blank or refused one, and would read that farm's bytes as answers. To stop that, give those
codes a reading that's only filler, as in `unsaid when blank, refused { filler 1 }`. Leave out `refused`
if the code's field has no mark.

**A count or a type code that's wrong but usable can go unnoticed.** If 2 was keyed as 3, or C as L,
the record may have no problems, and leftovers or a crop's bytes are then read as answers.

## Saving a damaged farm
examples/damaged.record doesn't decode. Inspecting it shows whose it is and what's wrong, and exits
with 1 because there's a problem. `36+1` means the offset 36 and the size 1.
```console
$ out/farm --inspect examples/farm.layout examples/damaged.record
0+6 answer farm=4217
6+16 answer holder=text:Zoë Lindqvist
22+2 answer workers=blank
24+5 answer income=refused
29+5 answer debt=0.00
34+2 filler
36+1 answer kind=text:X
37+5 unread kind hex:00125F4040
42+1 answer crop_count=blank
43+6 hidden crops[1] hex:E6C8E304250F
49+6 hidden crops[2] hex:D6C1E300800C
55+6 hidden crops[3] hex:D9E8C500100F
problem: kind: the type code is damaged or has no reading
```
Farm 4217's form says that it's arable, with two crops, so the third slot is only leftovers.
```console
$ out/farm --repair examples/farm.layout examples/damaged.record kind=text:C crop_count=2 > out/repaired
$ cmp out/repaired examples/farm.record && echo same
same
```
`repair` moves nothing, and reads the bytes that are there by the new count or code, so you needn't name
the fields that it uncovers. It takes a record whether or not it decodes, and it trusts you:
- If you raise a count too far, an unused slot's leftovers become answers.
- Filled slots that `encode` withdrew, by a blank or refused count, show as hidden too. Don't repair
  them back.
- A repair may be turned away for a fault that it uncovers, which you can correct in the same call. But
  if repairing an `up to`'s count is turned away for a later count, doubt the first before you correct
  the second, or you may overwrite a group.

### Pieces and problems
Each piece has an `offset`, a `size` and one of these as its `content`.

| Content | What it is | What it holds |
|-|-|-|
| `answer` | One field, even if it's damaged or at fault | Its name and value |
| `doubtful` | The same, if the record's size isn't confirmed. It's for finding the farm, and not for totals. | Its name and value |
| `filler` | One filler, or an overlay's bytes beyond its reading | Nothing |
| `unused` | One slot beyond its count | The slot's name |
| `hidden` | A filled slot whose count is blank or refused, or a whole filled overlay whose type code is, if its reading is only filler. It isn't a problem, so look for it. | The slot's name, or the type code's |
| `unread` | Bytes that can't be given a meaning | The name of the count or type code at fault, if any |

A slot or an overlay is *filled* if it has a byte that's neither a space nor a low value, or a binary
field that mixes the two, as 00 40 (64) does. That takes in every inner slot and reading, whatever the
counts and codes say. A binary zero fills nothing, and a binary count of low values is 0, so it hides
nothing.

A count or a type code is *at fault* if some repeat or overlay can't use it, because it's damaged, out
of range or has no reading. Each overlay and each repeat of slots that it governs is then one unread
piece, and the rest is read as usual. Fields inside an unread piece aren't listed or judged, apart from
an `up to`'s count.

The size is *confirmed* if no `up to`'s count is at fault, and the record is just as long as the layout
and those counts say. Otherwise bytes may have slipped anywhere. The pieces then stop at the first
`up to`, or at the first piece that doesn't fit whole, and any remaining bytes are one unread piece with
no name.

The problems are each count or type code that's at fault, in byte order. A wrong size comes last, if the
size isn't confirmed and no `up to`'s count is at fault.

NOTES.md has the rules for rarer cases.
