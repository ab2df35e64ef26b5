#!/bin/sh
# Tests the output and exit codes of the built program, $PROGRAM. It runs in an empty folder.
set -eu

# Runs a command, saves what it prints in the files out and err, and checks its exit code.
expect_exit() {
  expected_code=$1
  shift
  code=0
  "$@" > out 2> err || code=$?
  if [ "$code" != "$expected_code" ]; then
    echo "$*: expected exit code $expected_code, but got $code: $(cat err)"
    exit 1
  fi
}

expect_text() {
  grep -qF -- "$2" "$1" || { echo "expected '$2' in $1, but got: $(cat "$1")"; exit 1; }
}

seq 1 5000 > log.txt
expect_exit 0 "$PROGRAM" encode log.txt -o stream
expect_text err '246 mixtures of 103 blocks'

# The same stream can go to standard output.
expect_exit 0 "$PROGRAM" encode log.txt -o -
cmp stream out

# These are README.md's passes.
head -c 15000 stream > pass1
tail -c 15000 stream > pass2
expect_exit 1 "$PROGRAM" collect --into downlink pass1
expect_text out 'more needed'
expect_exit 0 "$PROGRAM" collect --into downlink pass2
cmp log.txt downlink/*/log.txt

"$PROGRAM" encode log.txt --format kiss -n 60 -o modem.bin
"$PROGRAM" encode log.txt --format hex -n 60 --first-seed 60 -o station.log
expect_exit 1 "$PROGRAM" collect --into stations modem.bin
expect_text err 'modem.bin: 64 valid frames in KISS, 0 packets skipped'
expect_text out '60 of 103 independent frames'
expect_exit 0 "$PROGRAM" collect --into stations station.log
expect_text err 'station.log: 64 valid frames in hex, 0 lines skipped'
cmp log.txt stations/*/log.txt

seq 1 100 > note.txt
"$PROGRAM" encode note.txt -o - | cat pass1 - > mixed
expect_exit 0 "$PROGRAM" collect --into notes --only note.txt mixed
cmp note.txt notes/*/note.txt
[ "$(ls -A notes | wc -l)" -eq 2 ]
expect_exit 1 "$PROGRAM" collect --into notes --only log.txt
expect_text out 'nothing was found for log.txt'

# A link that's been planted in the collection can't lead a write out of it.
version=$(basename downlink/*.progress .progress)
mkdir outside
echo mine > outside/mine
for link in "$version ../outside" "$version.progress ../outside/new" \
    "$version/log.txt ../../outside/mine" "$version/log.txt ../../outside/new"; do
  set -- $link
  rm -rf planted
  mkdir -p "$(dirname "planted/$1")"
  ln -s "$2" "planted/$1"
  expect_exit 2 "$PROGRAM" collect --into planted stream
  [ "$(ls -A outside)" = mine ]
  expect_text outside/mine mine
done

# A recording can be read through a link that leads out of the collection.
mkdir card station
cp stream card
ln -s ../card station/recordings
(cd station && expect_exit 0 "$PROGRAM" collect --into . recordings/stream)
cmp log.txt "station/$version/log.txt"

# That goes for any kind of link, wherever the collection is, and after a live pass too.
ln -s ../card/stream station/relative
ln -s "$PWD/card/stream" station/absolute
ln -s recordings/stream station/chained
ln -s /dev/stdin station/live
for into in station station/below . elsewhere; do
  for link in recordings/stream relative absolute chained live; do
    for earlier in "" /dev/null; do
      rm -rf "$into/$version" "$into/$version.progress"
      cat stream | expect_exit 0 "$PROGRAM" collect --into "$into" $earlier "station/$link"
      cmp log.txt "$into/$version/log.txt"
    done
  done
done

# Reading from a place doesn't let a run write there, or take its files for the collection's.
cp log.txt "downlink/$version.progress" card
mkdir card.before
cp card/* card.before
for link in "$version ../card" "$version.progress ../card/stream" \
    "$version.progress ../card/$version.progress" "$version/log.txt ../../card/log.txt"; do
  set -- $link
  rm -rf planted
  mkdir -p "$(dirname "planted/$1")"
  ln -s "$2" "planted/$1"
  ln -s ../card planted/recordings
  expect_exit 2 "$PROGRAM" collect --into planted planted/recordings/stream
  expect_text err '262 valid frames'
  diff card card.before
done

# Output that can't be written is an error like any other, and doesn't cost the pass.
expect_exit 2 sh -c '"$PROGRAM" collect --into unreported stream > /dev/full'
expect_text err 'the disk is full'
cmp log.txt unreported/*/log.txt
expect_exit 2 sh -c '"$PROGRAM" collect --into unreported log.txt > /dev/full'
expect_exit 2 sh -c '"$PROGRAM" encode log.txt -o - > /dev/full'

expect_exit 2 "$PROGRAM" encode missing -o stream
expect_text err 'no such file or folder'

expect_exit 0 "$PROGRAM" --help
expect_text out usage
