# Notes

## Rules that must always hold
1. A blank, a refusal and a zero are never mistaken for each other, when read or when written,
   wherever in a zoned field its mark was keyed.
2. A record that I write back unchanged has exactly the bytes it came with, filler and sign digits
   included.
3. A correction reads back as the value that I gave, or it's refused. It's never clipped or rounded.
4. A correction changes no other answer and no filler, apart from the groups or the reading that a
   corrected count or type code removes, or that `repair` reads anew.
5. Leftover bytes never turn into answers: not an unused crop slot, and not a crop's bytes read as
   livestock. Only `repair` reads bytes anew, by the count or type code that I give it.
6. A damaged record, a mistaken layout or a correction that makes no sense is reported. It's never
   guessed at, and never crashes the batch job. For a `kind` that isn't one of the header's, or a
   lack of memory or stack, it's enough that `census_TRY` catches it.
7. An answer reads as refused only if it is the refusal that the layout describes, so a binary number
   in its picture does only if the layout gives that very number as its mark. On a packed, zoned or
   binary field, a quoted mark that looks like a number never lets that refusal pass as an answer: it's
   either matched by its value or reported as a mistake.
8. A binary number outside its picture is never returned as a number, and never written as one.
9. When I inspect a record, every byte of it lies in exactly one piece. A filled slot is never called
   unused if its count is blank or refused, nor a whole filled overlay filler if its type code is.
10. A record that decodes has no problems, and its answers are exactly what decoding gives. Any other
    record has at least one problem.
11. No answer rests on a count or code that's at fault. However I repair just those, every other
    answer then decodes as it was inspected.

## Other rules
These are the ones that neither SPEC.md nor README.md gives.

### Layouts
- A layout's quoted text can't contain a quote.
- `all` takes one character. With more that look like a number, as in `all "99"`, the mistake is the
  one about quoted numbers, unless a zoned field would read those characters as a number.
- A reading can be for a number that would be written as the mark, as in `when -9` with the mark "R",
  since B9 still reads as -9. It can't be for a code whose value is the mark, as in `when -1` with
  `refused -1`.

### Reading
- Text is blank with any mix of spaces and low values.
- The signs C and F read as plus, and B and D as minus. A and E are plus in a packed number. Minus zero
  reads as zero.
- A number is damaged if it has a bad digit or sign, or is outside its picture. It then has no value
  for a mark to match, so with `zoned 99 refused 99`, "9Z" (F9 E9) is damaged.
- A damaged field can be corrected, and doesn't stop the rest of the record from decoding unless a
  repeat or an overlay needs it.

### Correcting
- A corrected blank is written as spaces. A corrected packed or zoned number gets the sign C or D, or F
  if its picture has no S.
- A correction is turned away if it would read back as something else: a number or a text that would be
  written as the mark, an empty text, or `refused` for a field with no mark.
- Correcting a field twice in one call is turned away, and so is naming one that the corrected record
  doesn't have. A name that isn't UTF-8 is reported as such a field, with U+FFFD for its bad bytes.
- A field that `encode` adds is always written afresh, whatever its leftover bytes read as. So a
  number that would be written as the mark is always turned away there.
- Lowering a count drops the last groups, and correcting it to blank or refused drops them all. In
  `slots` their bytes stay, unread, and in `up to` they're removed.
- Changing a type code to another one of the same reading keeps the reading's values.
- A number whose `places` isn't from 0 to 18 is shown with an exponent, as in 125e-19, so that a
  correction which was turned away can be logged.

### Inspecting
- A reading is only filler if it has no field at any depth, or if the counts and codes inside it lead
  to nothing but filler in this record. Even so, an overlay keeps its own pieces, and isn't hidden, if
  one of them is unread or if the record ends inside it. That record already has a problem.
- A repeat or an overlay that's inside an unread piece can put a field that's outside it at fault, if
  the counts and codes around it lead to it: each is in the record, and suits the repeat or overlay
  that it's inside. So `inspect` reports a bad type code even if the record ends before its overlay,
  as `decode` does. But nothing in the slots of a damaged count, or in the readings of an unknown
  code, has a say, so repairing one fault can bring another to light.
- An `up to`'s count isn't judged if it lies after an `up to` whose count is at fault, since there's no
  telling which bytes are its own.
- A field that's both a count and a type code is reported once, as the first repeat or overlay that
  can't use it would report it.
- If a record ends before a count or a type code that it needs, its wrong size gives the end of that
  field as the least that it needs, in `inspect` as in `decode`.
