#!/bin/sh
# Builds the library for C, and runs its callers. It runs in the package's folder.
set -eu

work=$(mktemp -d)
trap 'rm -rf "$work"' EXIT

stet build --lib c census.stet -o "$work"
compile() {
  cc -O2 -Wall -Wextra -iquote "$work" "hosts/c/$1.c" "$work/census_rt.c" "$work/libcensus.a" \
    -pthread -o "$work/$1"
}

compile test_census
"$work/test_census"

compile farm
farm() { "$work/farm" examples/farm.layout "$@"; }
original=examples/farm.record

farm $original > "$work/values"
diff - "$work/values" <<END
farm=4217
holder=text:Zoë Lindqvist
workers=blank
income=refused
debt=0.00
kind=text:C
arable.irrigated=12.5
crop_count=2
crops[1].code=text:WHT
crops[1].hectares=42.50
crops[2].code=text:OAT
crops[2].hectares=8.00
END

# Writing every value back reproduces the record.
set --
while IFS= read -r value; do set -- "$@" "$value"; done < "$work/values"
farm $original "$@" > "$work/same"
cmp $original "$work/same"

# Only the two bytes of `workers` change, from spaces to zeros. cmp shows them in octal.
farm $original workers=0 > "$work/corrected"
test "$(cmp -l $original "$work/corrected" | tr -s " \n" " ")" = "23 100 360 24 100 360 "

# A call that's turned away exits with 1, says why, and writes nothing.
rejects() {
  message=$1
  shift
  status=0
  "$@" > "$work/out" 2> "$work/error" || status=$?
  test $status = 1
  test ! -s "$work/out"
  grep -F "$message" "$work/error"
}

rejects "workers: the number has too many digits" farm $original debt=1 workers=100
rejects "livestock.cattle: the corrections add this field" farm $original kind=text:L
rejects "holder: the text isn't UTF-8" farm $original "holder=text:$(printf '\377')"
rejects "workers isn't NAME=VALUE" farm $original workers
rejects "many isn't blank, refused, a number or text:..." farm $original workers=many
rejects "can't read missing" farm missing
rejects "but it needs at least" farm /dev/null
rejects "/dev/null:1:1: expected a field" "$work/farm" /dev/null $original

echo 'area: packed 9(3) refused all "9"' > "$work/nines.layout"
rejects "nines.layout:1:27: the mark could be a number" "$work/farm" "$work/nines.layout" $original

# Inspects a record, and expects this exit status, and the lines on standard input.
inspects() {
  status=0
  "$work/farm" --inspect "$2" "$3" > "$work/out" < /dev/null || status=$?
  diff - "$work/out"
  test $status = "$1"
}

inspects 1 examples/farm.layout examples/damaged.record <<END
0+6 answer farm=4217
6+16 answer holder=text:Zoë Lindqvist
22+2 answer workers=blank
24+5 answer income=refused
29+5 answer debt=0.00
34+2 filler
36+1 answer kind=text:X
37+5 unread kind hex:00125F4040
42+1 answer crop_count=blank
43+6 hidden crops[1] hex:E6C8E304250F
49+6 hidden crops[2] hex:D6C1E300800C
55+6 hidden crops[3] hex:D9E8C500100F
problem: kind: the type code is damaged or has no reading
END

# README.md's repair gives back the farm as it was before the damage.
repair() { "$work/farm" --repair examples/farm.layout examples/damaged.record "$@"; }
repair kind=text:C crop_count=2 > "$work/repaired"
cmp $original "$work/repaired"
rejects "kind: the type code is damaged or has no reading" repair crop_count=2
rejects "usage: farm" repair

# A hidden slot isn't a problem.
echo 'n: zoned 9  repeat crops 2 slots counted by n { ha: packed 9 }' > "$work/slots.layout"
printf '\100\137\000' > "$work/hidden"
inspects 0 "$work/slots.layout" "$work/hidden" <<END
0+1 answer n=blank
1+1 hidden crops[1] hex:5F
2+1 unused crops[2] hex:00
END

# Nor is a hidden overlay, which has its type code's name.
echo 'k: text 1  overlay by k { crop when "C" { ha: binary 9(4) } unsaid when blank { filler 1 } }' \
  > "$work/overlay.layout"
printf '\100\000\100' > "$work/untyped"
inspects 0 "$work/overlay.layout" "$work/untyped" <<END
0+1 answer k=blank
1+2 hidden k hex:0040
END

printf '\367\137\157\100' > "$work/long"
inspects 1 "$work/slots.layout" "$work/long" <<END
0+1 doubtful n=7
1+2 unread n hex:5F6F
3+1 unread hex:40
problem: n: the count is damaged or out of range
problem: the record's size is 4, but it needs only 3
END

inspects 1 "$work/slots.layout" /dev/null <<END
problem: the record's size is 0, but it needs at least 1
END

rejects "usage: farm" "$work/farm" --inspect examples/farm.layout $original workers=0

# README.md's examples print what it shows. It builds the caller as out/farm.
mkdir -p "$work/readme/out"
cp "$work/farm" "$work/readme/out"
ln -s "$PWD/examples" "$work/readme"
awk '/^```/ { shows = $0 == "```console"; next } shows' README.md > "$work/shown"
test -s "$work/shown"
sed -n 's/^\$ //p' "$work/shown" | while IFS= read -r command; do
  printf '$ %s\n' "$command"
  (cd "$work/readme" && sh -c "$command" 2>&1) || true  # The cases above check each exit status.
done | diff "$work/shown" -
