#!/bin/sh
# Builds the library for C, and runs its callers. It runs in the package's folder.
set -eu

work=$(mktemp -d)
trap 'rm -rf "$work"' EXIT

stet build --lib c census.stet -o "$work"
compile() {
  cc -O2 -Wall -Wextra -iquote "$work" "hosts/c/$1.c" "$work/census_rt.c" "$work/libcensus.a" \
    -pthread -o "$work/$1"
}

compile test_census
"$work/test_census"

compile farm
farm() { "$work/farm" examples/farm.layout "$@"; }
original=examples/farm.record

farm $original > "$work/values"
diff - "$work/values" <<END
farm=4217
holder=text:Zoë Lindqvist
workers=blank
income=refused
debt=0.00
kind=text:C
arable.irrigated=12.5
crop_count=2
crops[1].code=text:WHT
crops[1].hectares=42.50
crops[2].code=text:OAT
crops[2].hectares=8.00
END

# Writing every value back reproduces the record.
set --
while IFS= read -r value; do set -- "$@" "$value"; done < "$work/values"
farm $original "$@" > "$work/same"
cmp $original "$work/same"

# Only the two bytes of `workers` change, from spaces to zeros. cmp shows them in octal.
farm $original workers=0 > "$work/corrected"
test "$(cmp -l $original "$work/corrected" | tr -s " \n" " ")" = "23 100 360 24 100 360 "

# A refusal exits with 1, says why, and writes nothing.
refuses() {
  message=$1
  shift
  status=0
  "$@" > "$work/out" 2> "$work/error" || status=$?
  test $status = 1
  test ! -s "$work/out"
  grep -F "$message" "$work/error"
}

refuses "workers: the number has too many digits" farm $original debt=1 workers=100
refuses "livestock.cattle: the corrections add this field" farm $original kind=text:L
refuses "holder: the text isn't UTF-8" farm $original "holder=text:$(printf '\377')"
refuses "but it needs at least" farm /dev/null
refuses "/dev/null:1:1: expected a field" "$work/farm" /dev/null $original

echo 'area: packed 9(3) refused all "9"' > "$work/nines.layout"
refuses "nines.layout:1:27: the mark could be a number" "$work/farm" "$work/nines.layout" $original
