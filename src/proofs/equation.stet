part of equation

proof fn mixing_is_linear(a: BitSet, b: BitSet, sum: BitSet, blocks: [Block], count: Int, at: Int) {
  require every n: Int { sum.has(n) == (a.has(n) != b.has(n)) }

  claim mixed_byte(sum, blocks, count, at)
    == mixed_byte(a, blocks, count, at) ^ mixed_byte(b, blocks, count, at)

  if count > 0 { mixing_is_linear(a, b, sum, blocks, count - 1, at) }
}

proof fn combining_keeps_truth(a: Equation, b: Equation, sum: Equation, blocks: [Block]) {
  require every n: Int {
    sum.selection.has(n) == (a.selection.has(n) != b.selection.has(n))
  }

  require a.payload.size == b.payload.size, sum.payload.size == a.payload.size
  require every at in 0..a.payload.size { sum.payload[at] == a.payload[at] ^ b.payload[at] }
  require b.is_true_of(blocks)

  claim sum.is_true_of(blocks) == a.is_true_of(blocks)

  prove every at in 0..a.payload.size {
    (sum.payload[at] == mixed_byte(sum.selection, blocks, blocks.size, at))
      == (a.payload[at] == mixed_byte(a.selection, blocks, blocks.size, at))
  } by {
    mixing_is_linear(a.selection, b.selection, sum.selection, blocks, blocks.size, at)
  }
}

pub proof fn unselected_blocks_add_nothing(
  selection: BitSet,
  blocks: [Block],
  from: Int,
  to: Int,
  at: Int,
) {
  require from <= to, every index in from..to { not selection.has(index) }

  claim mixed_byte(selection, blocks, to, at) == mixed_byte(selection, blocks, from, at)

  decreases to - from

  if from < to {
    unselected_blocks_add_nothing(selection, blocks, from, to - 1, at)
  }
}
