// The satpass command line, and the `encode` command. collector.stet has the `collect` command.
import cli
import error
import io
import ./collector { collect }
import ./description { BlockSize, Name, TooManyBlocks, max_block_size }
import ./encoder { Encoder, Interval, Schedule, seed_count }
import ./formats { Format }
import ./frame { Frame }
import ./report { exit_done }

// Encodes a file as a stream of frames, and rebuilds it from whichever of them are heard.
type Command =
  | encode(file: cli.File, EncodeOptions)  // write a stream of frames for a file
  // add recordings, or with none, report on every file
  | collect(recordings: List<cli.FileOrDash>, CollectOptions)

data EncodeOptions {
  out: cli.FileOrDash,            // where to write the stream
  frames: Size?,                  // how many mixtures to send (default: twice the blocks, plus 40)
  first_seed: u32 = 0,            // where to start, so that each pass has new mixtures
  block_size: BlockSize = 232,    // the bytes in a block, to which a frame adds 23
  announce_every: Interval = 16,  // how many mixtures follow each announcement
  name: Name?,                    // the name to announce (default: the file's own)
  format: Format = :raw,          // how to write the frames
}

data CollectOptions {
  into: cli.File,   // the folder that keeps the progress and the solved files
  format: Format?,  // how to read every recording (default: guess for each)
  only: Name?,      // collect just the files that are announced with this name
}

Command is cli.Cli

EncodeOptions is cli.Cli {
  out as "-o --out STREAM", frames as "-n --frames", format as "--format"
}

CollectOptions is cli.Cli {
  into as "--into FOLDER", format as "--format", only as "--only NAME"
}

fn name_to_announce(file: Path) -> Name? { Name.of(try (try file.name()).bytes.utf8()) }

fn encode(file: Path, options: EncodeOptions) -> u8 {
  // Every frame that's written is true of the file that was read.
  claim before Frame.to_bytes(sent) {
    last io.read(from, _) returned contents
      and from == file
      and last Encoder.new returned source
      and source.description.is_cut_into(contents, source.blocks)
      and sent.is_true_of(source.description, source.blocks)
  }

  out = options.out.path()
  if out is some(stream) and io.is_same_file(file, stream) {
    fail error.other("--out would replace the file that's being encoded")
  }

  contents = io.read(file)
  name = options.name
    else name_to_announce(file)
    else fail error.other("the file's name can't be announced, so give another with --name")
  source = Encoder.new(
    name, contents, options.block_size,
  ) catch TooManyBlocks { least_block_size } {
    if least_block_size > max_block_size { fail error.other("the file is too large to encode") }
    fail error.other("the file needs a --block-size of at least {least_block_size}")
  }

  mixture_count = options.frames else source.default_mixture_count()
  first_seed = options.first_seed
  if first_seed + mixture_count > seed_count {
    fail error.other("--first-seed and --frames go past the last seed, {seed_count - 1}")
  }

  schedule = Schedule { first_seed, mixture_count, announce_every: options.announce_every }
  io.save_or_print(out, add => source.broadcast(schedule, sent => add(options.format.write(sent))))

  blocks = source.description.block_count().with_noun("block", "blocks")
  mixtures = mixture_count.with_noun("mixture", "mixtures")
  io.print_error(
    "{source.description.version().hex()} {name}: {mixtures} of {blocks}; "
      + "the next seed is {first_seed + mixture_count}"
  )

  exit_done
}

fn run(command: Command) -> u8 {
  match command {
    :encode(file, options) => encode(file.path(), options)
    :collect(recordings, options) =>
      collect(recordings, options.format, options.into.path(), options.only)
  }
}

fn main() -> u8 {
  command = cli.read<Command>("satpass", reject_repeats: true) catch e { return cli.report(e) }
  run(command) catch e { report.trouble(e) }
}
