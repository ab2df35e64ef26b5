# Reviews

## 2027-01-07, of fb41fa2

**No bug was found.** No run gave a wrong file, lost saved progress or panicked.

### What I tried, on the built program
- 2,400 generated runs in all three formats, with and without `--only`, against a model of the
  report, the exit code and the files written.
- Odd names, an empty file, the last seed, 65,535 blocks, 100 MB over two passes, 5,000 versions, a
  million frames before their announcement, and 9.5 MB of false headers.
- Links, pipes, `encode` piped into `collect`, streams sent as files, a folder replaced during a live
  pass, 742 cut or flipped progress files, and 60 rounds of 12 runs at once.
- Live passes stopped by each signal, by `timeout` and by closing the terminal, also with `tee`
  dying at the same time.
- Wrong mixtures with right checksums, from one of them up to 30%.

### Gaps for the owner to decide, worst first
README.md or NOTES.md allows each of these, but each could hurt a user. `log.txt`, `stream` and
`pass1` are README.md's.

1. **A live pass can still be lost whole.** I sent `pass1` to `collect --into d -` over TCP, and then
   reset the connection. The run exited with 2 and saved none of the 61 frames. A terminal line that
   hangs up with no signal, as an unplugged modem might, does the same. Ctrl-C also saves nothing if
   the device or `/dev/stdin` is named in place of `-`. An `--into` that can't be made is noticed
   only when the pass is over.
2. **Two wrong frames can outlast a good pass.** In `stream`, flip the first payload bit of seeds 80
   and 160, mend their checksums and collect it. Then collect the same broadcast, undamaged but
   missing those two. The answer stays "more needed to find it", though that second pass solves the
   file in a new folder. New seeds got past it, but the message doesn't ask for them, and `encode`
   repeats its seeds by default.
3. **More frames can turn a solved file into an unsolved one.** A 100 kB file had one random bit
   flipped, under a right checksum, in 189 of 9,040 mixtures. The recording's first tenth solves it,
   but the whole recording, in a new folder, doesn't. A 1 MB file with 1% such mixtures stuck too.
4. **The default options allow an 18-minute solve, with no warning.** That's for 15,204,120 bytes, the
   most that the default blocks hold. The file came out right. `encode` takes it without comment, and
   the volunteers who wait can't change the block size.
5. **Joined formats lose frames silently.** `cat modem.bin station.log`, from README.md, piped into
   `collect` says "0 packets skipped" and "43 more needed". As two recordings, they solve the file.
6. **A recording that's split into files loses a frame at each cut.** 57 mixtures cut by
   `split -b 1000` count as 43, even in one run and in order.
7. **A recording that's sent as a file can leak its frames.** Encode `stream` with
   `--block-size 65535`, and drop the last byte. `collect` then writes out `log.txt` as well as
   `stream`, and `--only log.txt` exits with 0. An inner file that's unfinished makes a plain run
   exit with 1.
8. **`--only` has the two open questions in NOTES.md.** Another file's unannounced frames leave
   progress that makes a later plain report exit with 1. With one version of NAME solved and another's
   progress cut short, `--only NAME` with no recordings warns, but exits with 0.
9. **Crafted files can still mislead.** Of the two files that share `03fbf3302b765b1c` in
   src/main.tests, one's mixtures without their announcement are reported as "solved" if the folder
   has the other. And take a file named `trap` with the bytes
   `1acffc1d4d000000000000000000000000003184036fc8`, encoded with
   `--block-size 23 -n 2 --first-seed 1546407826 --format kiss`. Its undamaged stream is guessed to be
   raw, which adds a version that was never sent and exits with 1.
