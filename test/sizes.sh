#!/bin/sh
# Sends the smallest file, the longest name, the largest blocks and a large file through $PROGRAM.
set -eu

round_trip() {
  name=$1
  size=$2
  shift 2
  head -c "$size" /dev/urandom > "$name"
  "$PROGRAM" encode "$name" -o - "$@" | "$PROGRAM" collect --into collected -
  cmp "$name" collected/*/"$name"
}

round_trip empty 0
round_trip "$(printf '%0255d' 0)" 1
round_trip wide 10000000 --block-size 65535
round_trip photo 2000000
