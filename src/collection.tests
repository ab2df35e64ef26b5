import ./encoder { Encoder }
import ./frame { Mixture }
import ./seeds

// A selection from 70 blocks takes two words, and loses its second as it's reduced.
type BlockCount = Int where it is 0 | 1 | 3 | 70
type Heard = announcement | mixtures(first_seed: u8, count: u8) | wrong(seed: u8, size: PayloadSize)
type PayloadSize = Int where 1 <= it <= 3

// The proofs are about a Transfer in memory, so this is what carries them from one run to the next.
test "saving between passes changes nothing" (block_count: BlockCount, passes: List<Heard>) {
  encoder = Encoder.new("log", List.filled_by(2 * block_count, at => u8(at)), 2)
  version = encoder.description.version()
  var in_memory = Transfer.new(version), saved = to_saved(in_memory)
  for pass in passes {
    frames: List<Frame> = match pass {
      :announcement => [:announcement(encoder.description)]
      :mixtures(first_seed, count) => List.filled_by(count % 40, at => {
        Frame.mixture(version, encoder.mixture(u32(first_seed + at)))
      })
      :wrong(seed, size) => [:mixture(version, Mixture { seed, payload: List.filled(size, seed) })]
    }

    var loaded = from_saved(saved, version) else panic("the progress reads back")
    loaded.hear(frames)
    saved = to_saved(loaded)
    in_memory.hear(frames)
    expect from_saved(saved, version) == in_memory
  }
}

// Few errors, so that they often cancel. A mixture with an error of 0 is right.
type Error = u8 where it < 4

fn four_blocks() -> Encoder { Encoder.new("log", "orbit 1", 2) }

fn with_errors(heard: [(u8, Error)]) -> List<Mixture> {
  heard.map(((seed, error)) => {
    var mixture = four_blocks().mixture(seed)
    mixture.payload[0] ^= error
    mixture
  })
}

// Returns as few right mixtures as are enough. The model lists every selection that they can be
// combined into.
fn just_enough(first_seed: u32) -> List<Mixture> {
  var mixtures = List<Mixture>(), reachable = Set.of([u64(0)]), seed = first_seed
  while reachable.size < 16 {
    mixtures.push(four_blocks().mixture(seed))
    mask = seeds.selection(seed, 4).key()[0]
    for sum in reachable.keys() { reachable.add(sum ^ mask) }
    seed += 1
  }

  mixtures
}

// Each frame is a pass of its own, since the order that they were heard in has to last from one run
// to the next.
fn expect_solved(mixtures: [Mixture], announced_after: Size) {
  announced = four_blocks().description
  version = announced.version()
  var frames = mixtures.map(mixture => Frame.mixture(version, mixture))
  frames.insert(announced_after, :announcement(announced))
  var progress = Transfer.new(version)
  for heard in frames {
    progress.hear([heard])
    progress = from_saved(to_saved(progress), version) else panic("the progress reads back")
  }

  expect progress.stage is :solved(file) and file.contents == "orbit 1".bytes
}

test "enough right mixtures solve a file, whatever came before them" (
  earlier: List<(u8, Error)>,
  announced_after: u8,
) {
  mixtures = with_errors(earlier) + just_enough(256 + announced_after)
  expect_solved(mixtures, announced_after % (mixtures.size + 1))
}

// The announcement comes last, so that the file can't be solved before the later ones are heard.
test "twice enough right mixtures solve a file, whatever is around them" (
  earlier: List<(u8, Error)>,
  first_seeds: (u8, u8),
  later: List<(u8, Error)>,
) {
  right = just_enough(1000 + first_seeds.0) + just_enough(2000 + first_seeds.1)
  mixtures = with_errors(earlier) + right + with_errors(later)
  expect_solved(mixtures, mixtures.size)
}

const sample: [u8] = embed "golden/solving.progress"

test "no flipped bit or lost ending passes for progress" {
  version = Version(0xc210_e894_4674_e174)
  expect from_saved(sample, version) is not none
  for at in 0..sample.size {
    expect from_saved(sample[..at], version) is none
    for bit in 0..8 {
      var damaged = copy sample
      damaged[at] ^= u8(1) << bit
      expect from_saved(damaged, version) is none
    }
  }
}
