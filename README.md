# satpass

satpass sends a file over a link that has no acknowledgments, such as a student satellite's
downlink. Volunteers record what they can hear during each short pass, and satpass rebuilds the file
from their recordings. It doesn't matter which parts they heard, or in what order, as long as they
heard enough.

## How it works

`satpass encode` cuts a file into *blocks* of equal size, and writes a stream of *frames* to
broadcast. There are two kinds of frame:

- A *mixture* is the exclusive-or of some of the blocks. It carries a *seed*, which is a number that
  says which blocks were mixed.
- An *announcement* gives the file's name, size, block size and SHA-256. It starts the stream, and
  is repeated every so often.

Every frame also carries the file's *version*, an identifier that's printed as 16 hex digits. A
change to the file's name, contents or block size makes a new version, which is collected by itself
and doesn't replace the old one.

`satpass collect` finds the frames in *recordings*, and saves each version's progress in a folder.
A mixture is *independent* if it doesn't follow from the ones that were heard before it. The file is
*solved* once it's been announced and there are as many independent mixtures as blocks. On average,
that takes fewer than two mixtures more than the file has blocks.

## Running it

Build the program from the top of this project, and go to an empty folder to try it:

    stet build -o tmp/satpass
    export PATH="$PWD/tmp:$PATH"
    cd "$(mktemp -d)"

In this example, two passes each hear a part of the stream. The later examples go on from here.

    $ seq 1 5000 > log.txt
    $ satpass encode log.txt -o stream
    5818b710447c1d80 log.txt: 246 mixtures of 103 blocks; the next seed is 246
    $ head -c 15000 stream > pass1
    $ tail -c 15000 stream > pass2
    $ satpass collect --into downlink pass1
    pass1: 61 valid frames, 193 bytes skipped
    5818b710447c1d80 log.txt: 57 of 103 independent frames, 46 more needed
    $ satpass collect --into downlink pass2
    pass2: 61 valid frames, 193 bytes skipped
    5818b710447c1d80 log.txt: solved, in downlink/5818b710447c1d80/log.txt

- `encode` always makes the same frame from the same seed. To send new frames in a later pass, give
  `--first-seed` the next seed that it printed. `satpass encode --help` lists the other options.
- `collect` takes any number of recordings, or `-` for standard input, and reports on each version
  that they hold. With no recordings, it reports on every version in the folder.
- Both commands refuse an option that's given twice, even with equal values. They exit with 2 before
  reading or writing anything.
- The folder has `VERSION.progress` for each version, and `VERSION/NAME` once that's solved.
- The exit code is 0 if all that was reported on is solved, 1 if more frames are needed, and 2 for an
  error.

The time to solve a file grows with about the cube of its number of blocks. With the default blocks
of 232 bytes, 1 MB takes half a second, 4 MB about 15 seconds and 8 MB three minutes. So give a
large file a `--block-size` that keeps it under some 10,000 blocks.

### Just one file

`collect --only NAME` collects the versions that are announced with exactly that name, in this run's
recordings or in the folder. Here, a pass has all of `note.txt` and a part of `log.txt`:

    $ seq 1 100 > note.txt
    $ satpass encode note.txt -o - | cat pass1 - > mixed
    88fad796f7086d15 note.txt: 44 mixtures of 2 blocks; the next seed is 44
    $ satpass collect --into notes --only note.txt mixed
    mixed: 108 valid frames, 193 bytes skipped
    88fad796f7086d15 note.txt: solved, in notes/88fad796f7086d15/note.txt
    $ satpass collect --into notes --only log.txt
    nothing was found for log.txt

The report and the exit code cover just that name, so the first run exits with 0 and the second with
1. A file with another name isn't saved, solved or written out, and what the folder has of it stays
as it is. The folder doesn't remember the option.

Frames whose version has no announcement yet may be the file that you want, so they're still saved,
though they aren't reported on.

### KISS and hex

Those two passes were raw, which is just the frames' bytes. `collect` also reads KISS from a modem,
and logs that have a line of hex for each packet. `encode --format` writes either:

    $ satpass encode log.txt --format kiss -n 60 -o modem.bin
    5818b710447c1d80 log.txt: 60 mixtures of 103 blocks; the next seed is 60
    $ satpass encode log.txt --format hex -n 60 --first-seed 60 -o station.log
    5818b710447c1d80 log.txt: 60 mixtures of 103 blocks; the next seed is 120
    $ satpass collect --into stations modem.bin
    modem.bin: 64 valid frames in KISS, 0 packets skipped
    5818b710447c1d80 log.txt: 60 of 103 independent frames, 43 more needed
    $ satpass collect --into stations station.log
    station.log: 64 valid frames in hex, 0 lines skipped
    5818b710447c1d80 log.txt: solved, in stations/5818b710447c1d80/log.txt

One run can take recordings in all three formats, whatever they're named. Each is read in the format
whose valid frames add up to the most bytes, counting each at its raw size, repeats included. Ties
go to raw, and then to KISS. Guessing takes about half a second for each 100 MB.

So a recording that mixes formats is read in only one. `collect --format raw`, `kiss` or `hex`
overrules the guess, for all of that run's recordings.

A packet or line is counted as skipped if it gives no valid frame. Empty packets, modem commands and
blank lines aren't counted.

Hex isn't unescaped as KISS. So a hex log of a modem's KISS packets loses each frame that has an escape.

### A live pass

A recording is *live* if it's `-`, a pipe or a device. Just before the first of those, `collect` makes
its folder. If it can't, it says why and exits with 2, without waiting for input.

From then on, Ctrl-C (SIGINT), SIGTERM or SIGHUP ends the live recording that's being read, as the end
of input would. The run then reads the remaining ordinary files, solves, saves and reports as usual,
however long that takes. It reads no other live recording. If it leaves any unread, it names them on
standard error and exits with 2.

Nor does a failed read end the run from then on, as when a connection is reset, a line hangs up or a
later name is mistyped. The run names the trouble on standard error, keeps what the live recording
gave, collects the others that it can read, reports as usual and exits with 2. A failure before the
first live recording ends the run with nothing saved.

Nothing is saved until all the recordings have been read, so a second signal, SIGKILL, a power cut or
running out of memory still loses an unsaved pass. To keep a copy that you can collect later, use
`tee`:

    $ receiver | tee pass3 | satpass collect --into downlink -

A version whose progress is damaged, or can't be saved, loses its live frames unless `tee` kept them.
So does a version that two files share, even if it's a later recording that announces the second.

### Several receivers

Recordings are read in turn, so each receiver needs its own run. The runs can share a folder, where
they take turns with each version. One that has waited 10 seconds says this on standard error, and
then waits as long as it takes:

    VERSION: waiting for another run to finish; leave both running

### Two files that share a version

A version has 8 bytes, so a sender can make two files share one on purpose. If a run hears an
announcement that differs from the saved one, or from another in that run, it exits with 2 and says:

    VERSION: two different files share this version; collect them into separate folders

It keeps none of that version's frames, and makes or changes nothing of that version's in the folder.
Other versions go on as usual. A run with `--only` says nothing of it if neither file has that name.

Mixtures that are heard without their own announcement can't be told apart. They're taken for those
of the file that's announced in the folder, and the run reports on that file. They can hold it up as
any wrong mixtures can, but can't change it.

### Wrong frames with right checksums

Spare frames soon show which mixture is wrong, unless several have errors that cancel, as when the
same bit is flipped in each. The file then needs an unbroken stretch of right mixtures, in the order
first heard: a file's worth at the end, or two files' worth anywhere. So frequent errors that cancel
may still hold a file up. Collecting just the good recordings into a new folder gets past that.

## The frames

Numbers are big-endian.

| Bytes | Field |
|-|-|
| 4 | The sync marker, `1A CF FC 1D` |
| 1 | The kind: `A` for an announcement, or `M` for a mixture |
| 8 | The version, which is the start of the SHA-256 of the announcement's payload |
| 4 | The seed, or 0 in an announcement |
| 2 | The size of the payload |
| that size | The payload |
| 4 | The CRC-32 (as in zlib) of all the bytes above |

An announcement's payload is the file's size (4 bytes), the block size (2), the file's SHA-256 (32)
and its name (1 to 255 bytes of UTF-8). A file has at most 65,535 blocks, and the last is filled
with zeros.

A mixture's payload is the exclusive-or of the blocks that its seed selects. Run SplitMix64 with the
seed as its state. Block `i` is selected if bit `i % 64` of output `i / 64` is set, counting from the
lowest bit and the first output. If that selects none, block `seed % blocks` is selected.

### In KISS

A frame is written as `C0 00`, its bytes with each `C0` as `DB DC` and each `DB` as `DB DD`, and
then `C0`.

In a recording, `C0` separates packets, and what's before the first and after the last are packets
too. The escapes are undone from left to right, and any other `DB` stands for itself. A packet is a
modem command if its first byte then has any of its low four bits set, but it's still searched.

### In hex

A frame is written as a line of capitals with no spaces, ended by a line feed.

In a recording, a line feed separates lines. From left to right, two adjacent hex digits in either
case are a byte, and spaces and tabs between bytes are passed over. Anything else is a break, even a
digit with no partner. A line is blank if it has only spaces, tabs and carriage returns.

Each KISS packet, or run of bytes between breaks, is searched as a raw recording is. It may have a
radio header or several frames, or be cut short, but no frame spans two.

## What's proved, and what isn't

In short, it's proved that `collect` writes out only a file that has its announced size and SHA-256.
If no frame is wrong, it's also proved that the file is solved exactly, as soon as it's been
announced and the mixtures that were heard are enough. Duplicates never count as progress, mixtures
that come before their announcement are kept, and a version takes in no frame that's marked with
another.

Those proofs follow a version's progress in memory. Saving it between runs is only tested, and so
are signals, messages and exit codes. The rest of this section gives the details and the limits.

To check it all, run `stet prove --thorough` and then `stet test --thorough --scripts`. The tests of
whole commands are in src/end_to_end/, and the scripts in test/ try the built program.

### Proved

The proofs hold for every input, if there's memory for it. `stet prove --list-claims` lists them.

Here, a mixture is *right* if it holds the blocks that its seed selects. Mixtures are *enough* if no
other blocks would give them. The *count* is the number of independent mixtures, and it's *full*
once it equals the number of blocks.

Sending:
- Every announcement and mixture that `encode` makes is right for the file that it read. Joining
  the blocks that a file was cut into gives that file back.
- A file is cut into as few blocks as will hold it, and that's refused only if it takes over 65,535.
- A frame is written in the layout above, and reads back as the same frame.

Finding frames:
- A raw recording that's an announcement and then only valid frames, end to end, gives just those
  frames. In any other, every valid frame is found, unless it's wholly inside another valid frame or
  starts inside two.
- Nothing is found that isn't there, and what's found adds up to at most twice the size of a raw
  recording.
- Each frame that's found is filed under its own version.

Formats:
- A recording is read in the format that `--format` gives, or else in the one whose valid frames add
  up to the most bytes. That may not be the one that it was written in, if it mixes formats or its
  file was made to fool the guess. The next three rules are about a recording that's read in its own
  format.
- KISS and hex are written and read as described above, and the skipped packets and lines are
  counted that way too.
- A stream that starts with an announcement reads back as exactly its frames, whatever they hold.
  So a frame that's heard again in another format is just a duplicate.
- Damage inside one packet or line costs no frame in another. A separator that's lost joins two
  packets or lines into one.

Two files that share a version:
- A run that hears a file's announcement reports on no other file under that version.
- A version's new frames are refused exactly when they bring a second, different announcement. Its
  progress then stays as it was.

Collecting, unless the frames are refused like that or passed over by `--only`:
- A version keeps no mixture that's marked with another. It keeps every one of its own that has the
  right size until the file is solved, even before the announcement. A solved file then stays as it
  is.
- If none of the version's frames is wrong, the file is solved as soon as it's been announced and
  its mixtures are enough. It's then exactly the file that was sent.
- If some mixtures are wrong, the file is still solved once the count is full and the kept ones end
  with enough right ones. It's also solved if they have an unbroken stretch of right ones that can
  be cut into two parts, each enough by itself. A mixture is kept only where it was first heard, so
  this can take new seeds: hearing the same ones again doesn't help.
- Duplicates leave the count as it was. As long as the kept mixtures don't contradict each other, so
  do mixtures that follow from them, and the count doesn't depend on their order or on how they're
  split into passes.
- Once a file is announced, its count never goes back, and each new frame adds at most one.
- No frames can crash or hang the solver, and no raw recording can crash or hang the search for
  frames. Either may still be slow, and solving may run out of memory.

With `--only`:
- No file with another name is written out.
- A version that's announced only with another name takes in no frames and isn't solved.
- No other version is mistaken for one of those, even if it has no announcement yet. Without
  `--only`, none is.

Live recordings:
- None is read until the folder has been made.
- However one ends, and whichever later reads fail, the bytes that its reader returns are searched,
  and the run goes on to save with all the frames found. That those are all the bytes that were read,
  and which recordings count as live, are only tested.

Writing:
- `collect` asks to make only its folder, and `VERSION.progress`, `VERSION/` and `VERSION/NAME` in it.
  It replaces only progress, and removes nothing. A name is never empty, `.` or `..`, and has no slash.

### Checked on every run

- A file counts as solved only if it has the announced size and SHA-256, even if frames are wrong.
  It's proved that no other is written out.
- Saved progress has to match its checksum and its version.
- The runtime denies any write outside `--into` and `--out`, even through a link. The proof above is
  only about how paths are spelled.

### Only tested

- Progress is saved, and reads back unchanged. The proofs carry over to the next run only if that's
  so. It's tested on generated passes, on files from the first release, and through kills, power
  cuts, disk failures and two runs at once.
- `collect` scans every recording, hands each version its list of frames, writes out a solved file,
  prints the count that it has and exits with the right code. `encode` writes the frames that its
  options ask for, starting with an announcement.
- `--format` and `--only` get from the command line to the proved code.
- The reports, exit codes and saved progress don't depend on the format, and no KISS or hex can
  crash or hang `collect`. Damaged and mixed recordings are compared with a second implementation of
  the formats.
- A live recording keeps every whole frame that had been read, whether it ends, fails or is stopped,
  and no other is read after a signal. That's tested with real signals, pipes, connections and
  terminals, and for standard input on generated passes too.
- A run says when it's waiting for another, a recording can be read through a link, and an option
  can't be given twice.
- `--only` reports on each version with that name, with the right exit code. It saves frames that
  have no announcement yet, and leaves other files in the folder as they were. Generated passes are
  compared with plain runs that never hear the other files.
- Two files that share a version are reported, and leave the folder as it was.
- Seeds select blocks, the last block is filled and versions are worked out as described above.
  These, the frames and the progress after each lossy pass are compared with a second implementation
  of the format.
- A few spare mixtures show which one is wrong although its checksum is right. The count is right
  while such a one is kept, and mixtures are kept in the order first heard.
- The number of bytes skipped is right.
- Ordinary names are accepted, and those that could upset a terminal are refused. An announcement
  with a refused name isn't a valid frame, so no proof above says that it's found.
