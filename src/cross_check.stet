// Weeds out a mixture that's wrong although its checksum is right, as when a bit flips on board
// before the checksum is worked out. Otherwise one such frame would spoil its version for good.
import bitset { BitSet }
import ./equation { Equation }
import ./frame { Mixture }
import ./seeds
import ./solver { Solver }

// Returns the mixtures that are the exclusive-or of some others, in both selection and payload.
// Spare frames soon confirm every right mixture. A wrong one is only confirmed if the errors of
// other wrong ones cancel its own.
pub fn confirmed(mixtures: [Mixture], block_count: Size, block_size: Size) -> List<Mixture> {
  // A solver finds the sums. It eliminates the bits of whole mixtures, and its payloads are tags
  // that say which mixtures went into a row. Bit n of a tag stands for `independent[n]`.
  bit_count = block_count + 8 * block_size
  tag_size = min(mixtures.size, bit_count) / 8 + 1
  var sums = Solver.new(bit_count, tag_size)
  var independent = List<Size>(), confirmed_indexes = BitSet.new()
  for index, mixture in mixtures {
    invariant sums.block_count == bit_count and sums.block_size == tag_size
    invariant independent.size == sums.rank() and independent.size <= index
    invariant every earlier in independent { earlier < index }
    invariant every n: Int {
      if confirmed_indexes.has(n) { n < index }
    }

    // The rank is at most `bit_count`, so the tag has room.
    proof solver.full_rank_allows_one_file(sums)
    var tag = List.filled(tag_size, u8(0))
    tag[independent.size / 8] = u8(1) << (independent.size % 8)
    match sums.add(Equation { selection: bits_of(mixture, block_count), payload: tag }) {
      :independent => independent.push(index)
      :redundant(leftover) => {
        confirmed_indexes.add(index)
        for bit, earlier in independent {
          invariant every n: Int {
            if confirmed_indexes.has(n) { n <= index }
          }

          if has_bit(leftover, bit) { confirmed_indexes.add(earlier) }
        }
      }
    }
  }

  confirmed_indexes.list().map(index => mixtures[index])
}

// Returns the bits of the mixture's selection, followed by those of its payload.
fn bits_of(mixture: Mixture, block_count: Size) -> BitSet {
  var bits = seeds.selection(mixture.seed, block_count)
  for bit in 0..8 * mixture.payload.size {
    if has_bit(mixture.payload, bit) { bits.add(block_count + bit) }
  }

  bits
}

fn has_bit(bytes: [u8], bit: Size) -> Bool { (bytes[bit / 8] >> (bit % 8)) & 1 == 1 }
