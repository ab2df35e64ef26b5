// Solves for a file's blocks by Gaussian elimination, an equation at a time.
//
// A peeling decoder would be quicker, but can stall on equations that do settle the file.
import bytes { Bytes }
import ./equation { Block, Equation, byte_of, mix, mixed_byte, xor_into }

part proofs/solver

// This is room for a file's blocks together with the bits of one block, as a cross-check needs.
pub type Dimension = Int where 0 <= it <= 1 << 20

pub type Solver {
  pub readonly block_count: Dimension,
  pub readonly block_size: Dimension,
  // Each equation is filed under its pivot, which is the last block that it selects. This is a Map
  // so that an announcement of a huge file takes no memory until its frames arrive.
  rows: Map<Int, Equation>,
}
  claim @block_size > 0
  claim every pivot, row in @rows {
    0 <= pivot < @block_count
      and row.payload.size == @block_size
      and ends_at(row, pivot, @block_count)
  }

pub Solver is Bytes

// Earlier rows cancel the whole of a redundant equation's selection, and leave this of its payload.
pub type Outcome = independent | redundant(leftover: List<u8>)

spec fn ends_at(row: Equation, pivot: Int, block_count: Int) -> Bool {
  row.selection.has(pivot)
    and every later in pivot + 1..block_count { not row.selection.has(later) }
}

// Whether the file could have these blocks, given the equations so far.
pub spec fn Solver.allows(self, blocks: [Block]) -> Bool {
  @has_shape(blocks) and every _, row in @rows { row.is_true_of(blocks) }
}

pub spec fn Solver.has_shape(self, blocks: [Block]) -> Bool {
  blocks.size == @block_count and every block in blocks { block.size == @block_size }
}

// Whether the equation follows from the earlier ones, as a duplicate or a redundant one does.
pub spec fn Solver.implies(self, equation: Equation) -> Bool {
  every file: List<Block> {
    if @allows(file) { equation.is_true_of(file) }
  }
}

pub fn Solver.new(block_count: Dimension, block_size: Dimension) -> Solver {
  require block_size > 0

  claim result.rank() == 0
  claim every file: List<Block> { result.allows(file) == result.has_shape(file) }

  Solver { block_count, block_size, rows: Map() }
}

// Returns how many independent equations have been added.
pub fn Solver.rank(self) -> Size { @rows.size }

// Returns how many more independent equations it takes to solve every block.
pub fn Solver.needed(self) -> Int { @block_count - @rows.size }

// Keeps what the equation adds to the earlier ones, if anything.
pub fn Solver.add(edit self, take equation: Equation) -> ignorable Outcome {
  require equation.payload.size == @block_size

  claim @block_count == old @block_count and @block_size == old @block_size

  // An equation that follows from the earlier ones is never counted.
  claim if (old self).implies(old equation) { result is :redundant(_) }
  claim if result is :redundant(_) { identical(self, old self) }
  claim if result is :redundant(leftover) { leftover.size == @block_size }

  // One that's counted rules out exactly the files that it's false of.
  claim if result is :independent {
    @rank() == (old self).rank() + 1 and every file: List<Block> {
      @allows(file) == ((old self).allows(file) and (old equation).is_true_of(file))
    }
  }

  // One that's dropped can't tell the remaining files apart: it's true of all of them, or of none.
  claim if result is :redundant(leftover) {
    every file: List<Block> {
      if @allows(file) {
        (old equation).is_true_of(file) == every byte in leftover { byte == 0 }
      }
    }
  }

  for pivot in reverse 0..@block_count {
    invariant identical(self, old self) and equation.payload.size == @block_size
    invariant every later in pivot..@block_count { not equation.selection.has(later) }
    invariant every file: List<Block> {
      if @allows(file) { equation.is_true_of(file) == (old equation).is_true_of(file) }
    }

    if not equation.selection.has(pivot) { continue }
    if @rows.get(pivot) is some(row) {
      equation.combine(row)
    } else {
      proof free_pivot_is_news(self, equation, pivot)
      @rows[pivot] = equation
      return :independent
    }
  }

  prove every file: List<Block> {
    if @allows(file) {
      equation.is_true_of(file) == every byte in equation.payload { byte == 0 }
    }
  } by {
    empty_selection_needs_zeros(equation, file)
  }

  :redundant(equation.payload)
}

// Returns the blocks, or none if more equations are needed.
pub fn Solver.solve(self) -> List<Block>? {
  claim (result is none) == (@needed() > 0)

  // The equations allow the answer, and no other file.
  claim if result is some(solved) { @allows(solved) }
  claim if result is some(solved) {
    every file: List<Block> {
      if @allows(file) { file == solved }
    }
  }

  // It holds back only while they allow two different files.
  claim if result is none {
    any one: List<Block> {
      any other: List<Block> { @allows(one) and @allows(other) and one != other }
    }
  }

  proof missing_rank_allows_two_files(self)
  if @needed() > 0 { return none }

  proof rank_counts_pivots(self)
  var blocks = List<Block>()
  for pivot in 0..@block_count {
    invariant every file: List<Block> {
      if @allows(file) { file[..pivot] == blocks }
    }

    // Apart from its pivot, a row selects only blocks that have been solved already.
    row = @rows[pivot]
    var block = mix(row.selection, blocks, @block_size)
    xor_into(edit block, row.payload)
    prove every file: List<Block> {
      if @allows(file) { file[pivot] == block }
    } by {
      row_settles_block(row, pivot, file, blocks, block)
    }

    blocks.push(block)
  }

  // Some file is always allowed, and it can only be this one.
  proof example_is_allowed(self, -1)
  blocks
}
