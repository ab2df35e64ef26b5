// What one frame says about a file: these blocks, mixed by exclusive-or, give these bytes.
import bitset { BitSet }

pub type Block = List<u8>

pub data Equation { selection: BitSet, payload: List<u8> }

// Returns the exclusive-or of the selected blocks. A selected number with no block is left out.
pub fn mix(selection: BitSet, blocks: [Block], block_size: Size) -> List<u8> {
  var mixture = List.filled(block_size, u8(0))
  for index, block in blocks {
    if selection.has(index) { xor_into(edit mixture, block) }
  }

  mixture
}

// Adds the other equation to this one. A block that's in both cancels out.
pub fn Equation.combine(edit self, other: Equation) {
  @selection.toggle_all(other.selection)
  xor_into(edit @payload, other.payload)
}

pub simd fn xor_into(edit target: [u8], source: [u8]) {
  require target.size == source.size

  for at in 0..target.size { target[at] ^= source[at] }
}

expect mix(BitSet.of([0, 2]), [[1, 0xff], [2, 2], [4, 0x0f]], 2) == [5, 0xf0]
expect mix(BitSet.new(), [[1, 0xff]], 2) == [0, 0]
