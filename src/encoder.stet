// Turns a file into a stream of frames.
import ./description { BlockSize, Description, Name }
import ./equation { Block, mix }
import ./frame { Frame, Mixture }
import ./seeds

pub const seed_count = 1 << 32

pub type Interval = Int where it >= 1, "has to be at least 1"

// Which mixtures to send, and how many of them follow each announcement.
pub data Schedule { first_seed: u32, mixture_count: Size, announce_every: Interval }
  where first_seed + mixture_count <= seed_count

pub type Encoder { pub readonly description: Description, pub readonly blocks: List<Block> }
  claim @description.has_shape(@blocks)

pub fn Encoder.new(name: Name, contents: [u8], block_size: BlockSize) -> Encoder {
  claim fails == (contents.size > block_size * 65_535)
  claim if succeeds {
    result.description.name == name and result.description.block_size == block_size
  }

  claim if succeeds { result.description.is_cut_into(contents, result.blocks) }

  // Nobody has to wait for a block that has none of the file in it.
  claim if succeeds { result.blocks.size * block_size < contents.size + block_size }

  description = Description.of_file(name, contents, block_size)
  Encoder { description, blocks: description.split(contents) }
}

// Enough that a receiver who misses every second frame almost surely solves the file.
pub fn Encoder.default_mixture_count(self) -> Size { 2 * (@blocks.size + 20) }

pub fn Encoder.mixture(self, seed: u32) -> Mixture {
  claim result.seed == seed and result.is_true_of(@description, @blocks)

  selection = seeds.selection(seed, @blocks.size)
  Mixture { seed, payload: mix(selection, @blocks, @description.block_size) }
}

pub fn Encoder.broadcast<E>(self, schedule: Schedule, send: fn(Frame) fails E) {
  announcement = Frame.announcement(@description)
  version = @description.version()
  send(announcement)
  for sent in 0..schedule.mixture_count {
    if sent > 0 and sent % schedule.announce_every == 0 { send(announcement) }
    send(:mixture(version, @mixture(u32(schedule.first_seed + sent))))
  }
}
