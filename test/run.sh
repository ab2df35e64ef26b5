#!/bin/sh
# Tests the output and exit codes of the built program, $PROGRAM. Each check has a folder of its own,
# which starts with README.md's log.txt and its stream.
set -eu

version=5818b710447c1d80

# Runs a command, saves what it prints in the files out and err, and checks its exit code.
expect_exit() {
  expected_code=$1
  shift
  code=0
  "$@" > out 2> err || code=$?
  if [ "$code" != "$expected_code" ]; then
    echo "$*: expected exit code $expected_code, but got $code: $(cat err)"
    exit 1
  fi
}

expect_text() {
  grep -qF -- "$2" "$1" || { echo "expected '$2' in $1, but got: $(cat "$1")"; exit 1; }
}

check_help() {
  expect_exit 0 "$PROGRAM" --help
  expect_text out usage
}

check_encoding() {
  expect_exit 0 "$PROGRAM" encode log.txt -o -
  cmp stream out

  expect_exit 2 "$PROGRAM" encode missing -o stream
  expect_text err 'no such file or folder'
}

# This and the next two are README.md's examples.
check_two_passes() {
  head -c 15000 stream > pass1
  tail -c 15000 stream > pass2
  expect_exit 1 "$PROGRAM" collect --into downlink pass1
  expect_text out 'more needed'
  expect_exit 0 "$PROGRAM" collect --into downlink pass2
  cmp log.txt downlink/*/log.txt
}

check_one_name() {
  head -c 15000 stream > pass1
  seq 1 100 > note.txt
  "$PROGRAM" encode note.txt -o - | cat pass1 - > mixed
  expect_exit 0 "$PROGRAM" collect --into notes --only note.txt mixed
  cmp note.txt notes/*/note.txt
  [ "$(ls -A notes | wc -l)" -eq 2 ]
  expect_exit 1 "$PROGRAM" collect --into notes --only log.txt
  expect_text out 'nothing was found for log.txt'
}

check_kiss_and_hex() {
  "$PROGRAM" encode log.txt --format kiss -n 60 -o modem.bin
  "$PROGRAM" encode log.txt --format hex -n 60 --first-seed 60 -o station.log
  expect_exit 1 "$PROGRAM" collect --into stations modem.bin
  expect_text err 'modem.bin: 64 valid frames in KISS, 0 packets skipped'
  expect_text out '60 of 103 independent frames'
  expect_exit 0 "$PROGRAM" collect --into stations station.log
  expect_text err 'station.log: 64 valid frames in hex, 0 lines skipped'
  cmp log.txt stations/*/log.txt
}

# A recording can be read through a link that leads out of the collection.
check_linked_recordings() {
  mkdir card station
  cp stream card
  ln -s ../card station/recordings
  (cd station && expect_exit 0 "$PROGRAM" collect --into . recordings/stream)
  cmp log.txt "station/$version/log.txt"

  # That goes for any kind of link, wherever the collection is, and after a live pass too.
  ln -s ../card/stream station/relative
  ln -s "$PWD/card/stream" station/absolute
  ln -s recordings/stream station/chained
  ln -s /dev/stdin station/live
  for into in station station/below . elsewhere; do
    for link in recordings/stream relative absolute chained live; do
      for earlier in "" /dev/null; do
        rm -rf "$into/$version" "$into/$version.progress"
        cat stream | expect_exit 0 "$PROGRAM" collect --into "$into" $earlier "station/$link"
        cmp log.txt "$into/$version/log.txt"
      done
    done
  done
}

# A link that's been planted in the collection can't lead a write out of it. Nor can it pass off the
# files in outside/card as the collection's, even if the recording is read from there.
check_planted_links() {
  mkdir outside outside/card
  echo mine > outside/mine
  expect_exit 0 "$PROGRAM" collect --into solved stream
  cp stream log.txt "solved/$version.progress" outside/card
  cp -R outside outside.before

  # Each of these is a link's name in the collection, and then its target.
  for link in \
      "$version ../outside" \
      "$version ../outside/card" \
      "$version.progress ../outside/new" \
      "$version.progress ../outside/card/stream" \
      "$version.progress ../outside/card/$version.progress" \
      "$version/log.txt ../../outside/new" \
      "$version/log.txt ../../outside/mine" \
      "$version/log.txt ../../outside/card/log.txt"; do
    set -- $link
    for recording in stream planted/recordings/stream; do
      rm -rf planted
      mkdir -p "$(dirname "planted/$1")"
      ln -s "$2" "planted/$1"
      ln -s ../outside/card planted/recordings
      expect_exit 2 "$PROGRAM" collect --into planted "$recording"
      expect_text err '262 valid frames'
      diff -r outside outside.before
    done
  done
}

# Output that can't be written is an error like any other, and doesn't cost the pass.
check_full_output() {
  expect_exit 2 sh -c '"$PROGRAM" collect --into unreported stream > /dev/full'
  expect_text err 'the disk is full'
  cmp log.txt unreported/*/log.txt
  expect_exit 2 sh -c '"$PROGRAM" collect --into unreported log.txt > /dev/full'
  expect_exit 2 sh -c '"$PROGRAM" encode log.txt -o - > /dev/full'
}

for check in help encoding two_passes one_name kiss_and_hex linked_recordings planted_links \
    full_output; do
  mkdir "$check"
  (
    cd "$check"
    seq 1 5000 > log.txt
    expect_exit 0 "$PROGRAM" encode log.txt -o stream
    expect_text err '246 mixtures of 103 blocks'
    "check_$check"
  )
done
