// The satpass command: its options, messages and exit codes.
import cli
import error
import io
import system
import ./description { BlockSize, Name, TooManyBlocks, max_block_size }
import ./encoder { Encoder, Interval, Schedule, seed_count }

const exit_done: u8 = 0
const exit_trouble: u8 = 2

// Encodes a file as a stream of frames, and rebuilds it from whichever of them are heard.
type Command =
  | encode(file: cli.File, EncodeOptions)  // write a stream of frames for a file

data EncodeOptions {
  out: cli.FileOrDash,            // where to write the stream, or - for standard output
  frames: Size?,                  // how many mixtures to send (default: twice the blocks, plus 40)
  first_seed: u32 = 0,            // where to start, so that each pass has new mixtures
  block_size: BlockSize = 232,    // the bytes in a block, to which a frame adds 23
  announce_every: Interval = 16,  // how many mixtures follow each announcement
  name: Name?,                    // the name to announce (default: the file's own)
}

Command is cli.Cli
EncodeOptions is cli.Cli { out as "-o --out STREAM", frames as "-n --frames" }

fn name_to_announce(file: Path) -> Name? { Name.of(try (try file.name()).bytes.utf8()) }

fn encode(file: Path, options: EncodeOptions) -> u8 {
  out = options.out.path()
  if out is some(stream) and io.is_same_file(file, stream) {
    fail error.other("--out would replace the file that's being encoded")
  }

  contents = io.read(file)
  name = options.name
    else name_to_announce(file)
    else fail error.other("the file's name can't be announced, so give another with --name")
  source = Encoder.new(
    name, contents, options.block_size,
  ) catch TooManyBlocks { least_block_size } {
    if least_block_size > max_block_size { fail error.other("the file is too large to encode") }
    fail error.other("the file needs a --block-size of at least {least_block_size}")
  }

  mixture_count = options.frames else source.default_mixture_count()
  first_seed = options.first_seed
  if first_seed + mixture_count > seed_count {
    fail error.other("--first-seed and --frames go past the last seed, {seed_count - 1}")
  }

  schedule = Schedule { first_seed, mixture_count, announce_every: options.announce_every }
  io.save_or_print(out, add => source.broadcast(schedule, frame => add(frame.to_bytes())))

  blocks = source.description.block_count().with_noun("block", "blocks")
  mixtures = mixture_count.with_noun("mixture", "mixtures")
  io.print_error(
    "{source.description.version().hex()} {name}: {mixtures} of {blocks}; "
      + "the next seed is {first_seed + mixture_count}"
  )

  exit_done
}

fn run(command: Command) -> u8 {
  match command {
    :encode(file, options) => encode(file.path(), options)
  }
}

fn main() -> u8 {
  command = cli.read<Command>("satpass") catch e { return cli.report(e) }
  run(command) catch e { io.report(exit_trouble, "satpass: {e}") }
}
