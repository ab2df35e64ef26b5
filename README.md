# satpass

Sends a file over a link that has no acknowledgments, such as a student satellite's downlink.
`satpass encode` turns the file into frames, each a mixture of its blocks. `satpass collect` rebuilds
it from whichever frames were heard, over any number of passes and in any order. On average that
takes fewer than two frames more than the file has blocks.

## Running it

Build it with `stet build -o tmp/satpass`, and put that program on your PATH. In this example, two
passes each hear a part of the stream:

    $ seq 1 5000 > log.txt
    $ satpass encode log.txt -o stream
    5818b710447c1d80 log.txt: 246 mixtures of 103 blocks; the next seed is 246
    $ head -c 15000 stream > pass1
    $ tail -c 15000 stream > pass2
    $ satpass collect --into downlink pass1
    pass1: 61 valid frames, 193 bytes skipped
    5818b710447c1d80 log.txt: 57 of 103 independent frames, 46 more needed
    $ satpass collect --into downlink pass2
    pass2: 61 valid frames, 193 bytes skipped
    5818b710447c1d80 log.txt: solved, in downlink/5818b710447c1d80/log.txt

- `encode` always makes the same frame from the same seed. To send new frames in a later pass, give
  `--first-seed` the next seed that it printed. `satpass encode --help` lists the other options.
- `collect` takes any number of recordings, or `-` for standard input, and reports on each version
  that they hold. With no recordings, it reports on every version in the folder.
- The folder has `VERSION.progress` for each version, and `VERSION/NAME` once that's solved.
- The exit code is 0 if all that was reported on is solved, 1 if more frames are needed, and 2 for an
  error.

The time to solve a file grows with about the cube of its number of blocks. With the default blocks
of 232 bytes, 1 MB takes half a second, 4 MB about 15 seconds and 8 MB three minutes. So give a
large file a `--block-size` that keeps it under some 10,000 blocks.

## The frames

Numbers are big-endian.

| Bytes | Field |
|-|-|
| 4 | The sync marker, `1A CF FC 1D` |
| 1 | The kind: `A` for an announcement, or `M` for a mixture |
| 8 | The version, which is the start of the SHA-256 of the announcement's payload |
| 4 | The seed, or 0 in an announcement |
| 2 | The size of the payload |
| that size | The payload |
| 4 | The CRC-32 (as in zlib) of all the bytes above |

An announcement's payload is the file's size (4 bytes), the block size (2), the file's SHA-256 (32)
and its name (1 to 255 bytes of UTF-8). A file has at most 65,535 blocks, and the last is filled
with zeros.

A mixture's payload is the exclusive-or of the blocks that its seed selects. Run SplitMix64 with the
seed as its state. Block `i` is selected if bit `i % 64` of output `i / 64` is set, counting from the
lowest bit and the first output. If that selects none, block `seed % blocks` is selected.

## What's proved, and what isn't

Proved, for every input:
- The solver, which takes each frame as an equation, counts none that follows from the earlier ones.
  It drops only those that can't tell the remaining files apart.
- It gives an answer as soon as the equations allow just one file, and the answer is that file.
- The step that takes in a version's frames keeps no mixture that's marked with another version. It
  keeps every mixture of the right size until the file is solved, even before the announcement. A
  solved file then stays as it is.
- No recording can crash or hang the search for frames, if there's memory for it.

Checked on every run: a file counts as solved only if it has the announced size and SHA-256.

Only tested:
- Writing and finding frames, and which blocks a seed selects. These are compared with a second
  implementation of the format above, and so is the progress that's printed after each lossy pass.
- Handing the kept mixtures to the solver, and joining its blocks into the file.
- Finding a frame that's wrong although its checksum is right.
- Saving progress and writing out the file, including through kills, power cuts, disk failures and
  two runs at once.
- Refusing an announced name that would leave the folder. The runtime also denies any write outside
  `--into` and `--out`.
