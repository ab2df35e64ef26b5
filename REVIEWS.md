# Reviews

## 2027-01-07, of fb41fa2

**No bug was found.** No run gave a wrong file, lost saved progress or panicked.

### What I tried, on the built program
- 2,400 generated runs in all three formats, with and without `--only`, against a model of the
  report, the exit code and the files written.
- Odd names, an empty file, the last seed, 65,535 blocks, 100 MB over two passes, 5,000 versions, a
  million frames before their announcement, and 9.5 MB of false headers.
- Links, pipes, `encode` piped into `collect`, streams sent as files, a folder replaced during a live
  pass, 742 cut or flipped progress files, and 60 rounds of 12 runs at once.
- Live passes stopped by each signal, by `timeout` and by closing the terminal, also with `tee`
  dying at the same time.
- Wrong mixtures with right checksums, from one of them up to 30%.

### Gaps for the owner to decide, worst first
README.md or NOTES.md allows each of these, but each could hurt a user. `log.txt`, `stream` and
`pass1` are README.md's.

1. **A live pass can still be lost whole.** I sent `pass1` to `collect --into d -` over TCP, and then
   reset the connection. The run exited with 2 and saved none of the 61 frames. A terminal line that
   hangs up with no signal, as an unplugged modem might, does the same. Ctrl-C also saves nothing if
   the device or `/dev/stdin` is named in place of `-`. An `--into` that can't be made is noticed
   only when the pass is over.
2. **Two wrong frames can outlast a good pass.** In `stream`, flip the first payload bit of seeds 80
   and 160, mend their checksums and collect it. Then collect the same broadcast, undamaged but
   missing those two. The answer stays "more needed to find it", though that second pass solves the
   file in a new folder. New seeds got past it, but the message doesn't ask for them, and `encode`
   repeats its seeds by default.
3. **More frames can turn a solved file into an unsolved one.** A 100 kB file had one random bit
   flipped, under a right checksum, in 189 of 9,040 mixtures. The recording's first tenth solves it,
   but the whole recording, in a new folder, doesn't. A 1 MB file with 1% such mixtures stuck too.
4. **The default options allow an 18-minute solve, with no warning.** That's for 15,204,120 bytes, the
   most that the default blocks hold. The file came out right. `encode` takes it without comment, and
   the volunteers who wait can't change the block size.
5. **Joined formats lose frames silently.** `cat modem.bin station.log`, from README.md, piped into
   `collect` says "0 packets skipped" and "43 more needed". As two recordings, they solve the file.
6. **A recording that's split into files loses a frame at each cut.** 57 mixtures cut by
   `split -b 1000` count as 43, even in one run and in order.
7. **A recording that's sent as a file can leak its frames.** Encode `stream` with
   `--block-size 65535`, and drop the last byte. `collect` then writes out `log.txt` as well as
   `stream`, and `--only log.txt` exits with 0. An inner file that's unfinished makes a plain run
   exit with 1.
8. **`--only` has the two open questions in NOTES.md.** Another file's unannounced frames leave
   progress that makes a later plain report exit with 1. With one version of NAME solved and another's
   progress cut short, `--only NAME` with no recordings warns, but exits with 0.
9. **Crafted files can still mislead.** Of the two files that share `03fbf3302b765b1c` in
   src/main.tests, one's mixtures without their announcement are reported as "solved" if the folder
   has the other. And take a file named `trap` with the bytes
   `1acffc1d4d000000000000000000000000003184036fc8`, encoded with
   `--block-size 23 -n 2 --first-seed 1546407826 --format kiss`. Its undamaged stream is guessed to be
   raw, which adds a version that was never sent and exits with 1.

## 2027-01-07, a second review, of 46b884c

**One small bug was found.** No run gave a wrong file, lost saved progress or panicked. The code is
the same as above, so I looked where that review didn't. `log.txt`, `stream`, `pass1` and `pass2` are
README.md's.

### The bug: a readable recording is refused if a link inside `--into` leads out to it

    $ mkdir card station
    $ cp stream card
    $ cd station
    $ ln -s ../card recordings
    $ satpass collect --into . recordings/stream

**The right answer** is `log.txt: solved`, with exit code 0. The user named this recording and can
read it, and its frames are enough (rule 2 in NOTES.md). README.md rules out only *writes* through a
link. The same path is collected with `--into d`, and so is `../card/stream` with `--into .`.

**The program** exits with 2 and saves nothing. It prints `Limits: denied a read of
"recordings/stream"`, with advice to edit package.stet, and then `satpass: "recordings/stream": access
is denied`. A link to the file itself does the same. It can cost a live pass too:
`cat ../pass1 | satpass collect --into . - recordings/stream` keeps none of its 61 frames.

### What I tried, on the built program
- Odd spellings of `--into`, `--out` and recordings, such as `..`, commas and bytes that aren't
  UTF-8. Closed standard streams, and a folder or a pipe in the solved file's place.
- Pipes and named pipes that stall for 11 minutes, on input and on output, KISS written to a terminal
  line, and a recording that's still growing.
- Live passes that are suspended, non-blocking, never idle or sent a byte at a time, each pair of
  signals at once, and a pass that waits for a run that's suspended or killed.
- 498 runs with an error or a kill injected at a system call, each followed by a clean run.
- 1,800 passes taken at random by this build, 79da1d1's or ff29e36's in shared folders, against a
  model of the count and the file.
- Encoding three mixtures of the largest file (4,294,836,225 bytes), a file one byte larger, a 4.4 GB
  recording, and 2.2 GB of saved progress.
- Hex with timestamps, colors, JSON, a byte-order mark or only carriage returns.
- README.md's figures. A file took under two spare frames on average at nine sizes. With one wrong
  mixture, `log.txt` took 2 to 13 in 60 tries. Wrong mixtures also made files of 2 to 50 MB up to
  about seven times slower to solve.

### More gaps for the owner to decide, worst first
README.md and NOTES.md don't rule these out, but each could hurt a user.

1. **Damaged progress costs that version's whole live pass.** Collect `pass1`, cut the last byte off
   its progress, and pipe all of `stream` into `collect -`. Those 262 frames would solve the file by
   themselves, but none is kept. The message says to "collect the recordings", and there are none.
2. **A second receiver can lose both passes.** `collect --into d - second`, where `second` is a named
   pipe, doesn't open that until standard input is stopped. The same Ctrl-C ends its writer, so the
   run then waits for another, without saying so. A second Ctrl-C ends it with nothing saved.
3. **A waiting run tells the user to end the other one.** After 10 seconds it prints "waiting for the
   lock on …: end the run that has it", though that run may just be solving, which can take minutes.
   I killed it, and its frames weren't saved. If it's a live pass, they're gone for good.
4. **Some hex logs lose most or all of their frames.** A hex log of a modem's KISS packets isn't
   unescaped. For 23,893 random bytes, it gave 37 of 262 frames, which looks like poor reception.
   Hex that has colons, is in UTF-16 or is wrapped by `od` gives none.
5. **`encode log.txt -o - >> log.txt` adds the stream to the file that's being encoded,** and exits
   with 0, though `-o log.txt` is refused.
