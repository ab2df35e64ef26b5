import bitset { BitSet }
import random

fn equation_of(selected: [Size], blocks: [Block]) -> Equation {
  selection = BitSet.of(selected)
  Equation { selection, payload: mix(selection, blocks, blocks[0].size) }
}

test "equations are solved even if none has a block by itself" {
  blocks: List<Block> = [[1, 10], [2, 20], [4, 40]]
  var solver = Solver.new(3, 2)
  solver.add(equation_of([0, 1], blocks))
  solver.add(equation_of([1, 2], blocks))
  solver.add(equation_of([0, 2], blocks))  // This is the sum of the first two.
  expect solver.needed() == 1
  expect solver.solve() is none

  solver.add(equation_of([0, 1, 2], blocks))
  expect solver.solve() == blocks
}

test "no blocks need no equations" { expect Solver.new(0, 5).solve() is some([]) }

// A selection from five blocks, with a bit for each.
type Mask = Int where 0 <= it < 32

// The model lists every selection that the equations so far can be combined into. With r
// independent equations, there are 2^r of them.
test "the rank matches a search of every combination" (masks: List<Mask>, contents: [u8; 5]) {
  blocks: List<Block> = contents.map(byte => [byte])
  var solver = Solver.new(5, 1), reachable = Set.of([0])
  for mask in masks {
    selection = BitSet.of_words([u64(mask)])
    solver.add(Equation { selection, payload: mix(selection, blocks, 1) })
    for earlier in reachable.keys() { reachable.add(earlier ^ mask) }

    expect 1 << solver.rank() == reachable.size
    expect solver.solve() == if reachable.size == 32 { some(blocks) } else { none }
  }
}

test "selections that take several words are solved" {
  block_count = each(63, 64, 65, 130)
  var rng = random.new(1), solver = Solver.new(block_count, 33)
  blocks = List.filled_by(block_count, _ => rng.bytes(33))
  for _ in 0..block_count + 20 {
    var selected = List<Size>()
    for index in 0..block_count {
      if rng.chance(0.5) { selected.push(index) }
    }

    solver.add(equation_of(selected, blocks))
  }

  expect solver.solve() == blocks
}
