// What one frame says about a file: these blocks, mixed by exclusive-or, give these bytes.
import bitset { BitSet }

part proofs/equation

pub type Block = List<u8>

pub data Equation { selection: BitSet, payload: List<u8> }

// The exclusive-or of byte `at` of each selected block, among the first `count`.
pub spec fn mixed_byte(selection: BitSet, blocks: [Block], count: Int, at: Int) -> u8 {
  if count <= 0 { return 0 }
  earlier = mixed_byte(selection, blocks, count - 1, at)
  if selection.has(count - 1) { earlier ^ byte_of(blocks, count - 1, at) } else { earlier }
}

pub spec fn byte_of(blocks: [Block], index: Int, at: Int) -> u8 {
  if 0 <= index < blocks.size and 0 <= at < blocks[index].size { blocks[index][at] } else { 0 }
}

pub spec fn Equation.is_true_of(self, blocks: [Block]) -> Bool {
  every at in 0..@payload.size {
    @payload[at] == mixed_byte(@selection, blocks, blocks.size, at)
  }
}

// Returns the exclusive-or of the selected blocks. A selected number with no block is left out.
pub fn mix(selection: BitSet, blocks: [Block], block_size: Size) -> List<u8> {
  claim result.size == block_size
  claim every at in 0..block_size { result[at] == mixed_byte(selection, blocks, blocks.size, at) }

  var mixture = List.filled(block_size, u8(0))
  for index, block in blocks {
    if selection.has(index) { xor_into(edit mixture, block) }
  }

  mixture
}

// Adds the other equation to this one. A block that's in both cancels out.
pub fn Equation.combine(edit self, other: Equation) {
  claim @payload.size == (old @payload).size
  claim every n: Int {
    @selection.has(n) == ((old @selection).has(n) != other.selection.has(n))
  }

  claim every file: List<Block> {
    if other.is_true_of(file) { @is_true_of(file) == (old self).is_true_of(file) }
  } by {
    combining_keeps_truth(old self, other, self, file)
  }

  @selection.toggle_all(other.selection)
  xor_into(edit @payload, other.payload)
}

pub simd fn xor_into(edit target: [u8], source: [u8]) {
  require target.size == source.size

  claim every at in 0..target.size { target[at] == (old target)[at] ^ source[at] }

  for at in 0..target.size { target[at] ^= source[at] }
}

expect mix(BitSet.of([0, 2]), [[1, 0xff], [2, 2], [4, 0x0f]], 2) == [5, 0xf0]
expect mix(BitSet.new(), [[1, 0xff]], 2) == [0, 0]
