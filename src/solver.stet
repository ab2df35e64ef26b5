// Solves for a file's blocks by Gaussian elimination, an equation at a time.
//
// A peeling decoder would be quicker, but can stall on equations that do settle the file.
import bytes { Bytes }
import ./equation { Block, Equation, mix, xor_into }

pub type Solver {
  pub readonly block_count: Size,
  pub readonly block_size: Size,
  // Each equation is filed under its pivot, which is the last block that it selects. This is a Map
  // so that an announcement of a huge file takes no memory until its frames arrive.
  rows: Map<Int, Equation>,
}

pub Solver is Bytes

// Earlier rows cancel the whole of a redundant equation's selection, and leave this of its payload.
pub type Outcome = independent | redundant(leftover: List<u8>)

pub fn Solver.new(block_count: Size, block_size: Size) -> Solver {
  Solver { block_count, block_size, rows: Map() }
}

// Returns how many independent equations have been added.
pub fn Solver.rank(self) -> Size { @rows.size }

// Returns how many more independent equations it takes to solve every block.
pub fn Solver.needed(self) -> Int { @block_count - @rows.size }

// Keeps what the equation adds to the earlier ones, if anything.
pub fn Solver.add(edit self, take equation: Equation) -> ignorable Outcome {
  require equation.payload.size == @block_size

  for pivot in reverse 0..@block_count {
    if not equation.selection.has(pivot) { continue }
    if @rows.get(pivot) is some(row) {
      equation.combine(row)
    } else {
      @rows[pivot] = equation
      return :independent
    }
  }

  :redundant(equation.payload)
}

// Returns the blocks, or none if more equations are needed.
pub fn Solver.solve(self) -> List<Block>? {
  if @needed() > 0 { return none }

  var blocks = List<Block>()
  for pivot in 0..@block_count {
    // Apart from its pivot, a row selects only blocks that have been solved already.
    row = @rows[pivot]
    var block = mix(row.selection, blocks, @block_size)
    xor_into(edit block, row.payload)
    blocks.push(block)
  }

  blocks
}
