#!/bin/sh
# Sends the smallest file, the longest name, the largest blocks and a large file through $PROGRAM.
set -eu

round_trip() {
  name=$1
  size=$2
  shift 2
  head -c "$size" /dev/urandom > "$name"
  "$PROGRAM" encode "$name" -o - "$@" | "$PROGRAM" collect --into collected -
  cmp "$name" collected/*/"$name"
}

round_trip empty 0
round_trip "$(printf '%0255d' 0)" 1
round_trip wide 10000000 --block-size 65535
round_trip photo 2000000

for format in kiss hex; do
  round_trip "wide-$format" 10000000 --block-size 65535 --format "$format"
  round_trip "photo-$format" 1000000 --format "$format"
done

# --only spends no time on another file, though this one would take minutes to solve.
head -c 35000 /dev/urandom > slow
"$PROGRAM" encode slow -o slow.stream --block-size 1 -n 35040
"$PROGRAM" encode empty -o - |
  timeout -s KILL 30 "$PROGRAM" collect --into collected --only empty slow.stream -

# The guess takes time in step with the size, even if it's all separators, escapes or short runs.
for pattern in '\xc0' '\n' '\xdb' '0' '00,' '1ACFFC1D'; do
  python3 -c "open('odd', 'wb').write(b'$pattern' * 10_000_000)"
  code=0
  timeout 30 "$PROGRAM" collect --into collected odd || code=$?
  [ "$code" = 1 ]
done
