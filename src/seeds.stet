// Which blocks a seed selects. This is part of the frame format, so it can't change.
import bitset { BitSet }
import splitmix

// Each block has an even chance, so a file takes fewer than two frames more than it has blocks, on
// average, whichever frames are lost.
//
// The generator mustn't be made of just shifts and exclusive-ors, as an LFSR or xorshift is. No
// more than 32 of its selections could then be independent.
pub fn selection(seed: u32, block_count: Size) -> BitSet {
  var state = u64(seed), words = List<u64>()
  for first_block in 0..block_count by 64 {
    unused_bits = max(first_block + 64 - block_count, 0)
    words.push(splitmix.next(edit state) & (u64.max_value() >> unused_bits))
  }

  drawn = BitSet.of_words(words)

  // A mixture of nothing would waste a frame, and half of all frames for a file of one block.
  if drawn.is_empty() and block_count > 0 { BitSet.of([Int(seed) % block_count]) } else { drawn }
}

// These are SplitMix64's published first outputs for the seed 0.
expect selection(0, 128).key() == [0xe220_a839_7b1d_cdaf, 0x6e78_9e6a_a1b9_65f4]
expect selection(0, 72).key() == [0xe220_a839_7b1d_cdaf, 0xf4]
expect selection(0, 0).is_empty()

test "a seed selects at least one block, and only blocks of the file" (seed: u32, extra: u8) {
  block_count = 1 + Int(extra)
  expect selection(seed, block_count).last() is some(last) and last < block_count
}
