#!/bin/sh
# Runs the built program, $PROGRAM, on a ring of 20,000 holes at the largest radius.
set -eu

# Writes the ring's holes, turned by $1 radians. $2 is added to each hole's fields. $3 is how
# far they are inside the largest radius.
holes() {
  awk -v turn="$1" -v more="$2" -v inward="${3:-0}" 'BEGIN {
    radius = 1e7 - inward
    for (i = 0; i < 20000; i++) {
      angle = turn + 6.283185307179586 * i / 20000
      printf "%s{\"id\": \"%d\", \"x\": %.0f, \"y\": %.0f%s}\n",
        (i ? "," : ""), i, radius * cos(angle), radius * sin(angle), more
    }
  }'
}

# Judges the measurements in $1, and checks that the exit code is $2 and that $3 holes pass.
expect_verdict() {
  code=0
  "$PROGRAM" drawing.json "$1" > report || code=$?
  passed=$(grep -c ' pass$' report || true)
  if [ "$code" != "$2" ] || [ "$passed" != "$3" ]; then
    echo "$1: expected exit code $2 and $3 good holes, but got $code and $passed"
    exit 1
  fi
}

datums='"datums": {"center": {"x": 0, "y": 0}}'
cat > drawing.json <<END
{$datums, "max_rotation_degrees": 180,
 "callout": {"min_diameter": 800, "max_diameter": 810, "position_tolerance": 4, "earns_bonus": true},
 "holes": [$(holes 0 '')]}
END

echo "{$datums, \"holes\": [$(holes 2.5 ', "diameter": 800')]}" > good.json
sed '77s/"diameter": 800/"diameter": 799/' good.json > small.json
sed '77s/"diameter": 800/"diameter": 811/' good.json > large.json

expect_verdict good.json 0 20000
expect_verdict small.json 3 19999
expect_verdict large.json 4 19999

# Rounding to whole micrometers leaves errors of up to 3, of the 4 that are allowed.
grep -qx 'Best position margin at any permitted rotation, in micrometers: 1' report \
  || { echo "large.json: expected a best position margin of 1"; exit 1; }

# Pilot holes that are all too far in can be saved only by boring every one off center.
echo "{$datums, \"holes\": [$(holes 2.5 ', "diameter": 500' 100)]}" > pilots.json
expect_verdict pilots.json 4 0
sed 's/"earns_bonus"/"boring_accuracy": 0, &/' drawing.json > boring.json
mv boring.json drawing.json
expect_verdict pilots.json 3 0
[ "$(grep -c '^Bore .* as measured$' report)" = 20000 ] \
  || { echo "pilots.json: expected an aim for every hole"; exit 1; }

# A least cut raises every one of those ranges, until it leaves the worst holes no room. Their error
# of 203 takes a move of 96 and an allowance of 2, which leave 116 of the 310 that can be cut.
sed 's/"earns_bonus"/"min_cut": 116, &/' drawing.json > cutting.json
mv cutting.json drawing.json
expect_verdict pilots.json 3 0
[ "$(awk '$8 == "bore" && int($13) >= 500 + 2 * $9 + 2 + 116' report | wc -l)" -eq 20000 ] \
  || { echo "pilots.json: expected every range to leave the least cut"; exit 1; }
sed 's/"min_cut": 116/"min_cut": 117/' drawing.json > cutting.json
mv cutting.json drawing.json
expect_verdict pilots.json 4 0

# A report that was lost mustn't look like a verdict.
if [ -w /dev/full ]; then
  code=0
  "$PROGRAM" drawing.json good.json > /dev/full 2> errors || code=$?
  [ "$code" = 1 ] || { echo "expected exit code 1 for a full disk, but got $code"; exit 1; }
fi
