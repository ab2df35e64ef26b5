part of solver

// A row's mixture is its pivot's block, mixed with some of the blocks before it.
proof fn row_splits(row: Equation, pivot: Int, blocks: [Block], earlier: [Block], at: Int) {
  require 0 <= pivot < blocks.size, ends_at(row, pivot, blocks.size)
  require pivot <= earlier.size, every index in 0..pivot { blocks[index] == earlier[index] }

  claim mixed_byte(row.selection, blocks, blocks.size, at)
    == mixed_byte(row.selection, earlier, pivot, at) ^ byte_of(blocks, pivot, at)

  equation.unselected_blocks_add_nothing(row.selection, blocks, pivot + 1, blocks.size, at)
}

proof fn row_settles_block(
  row: Equation,
  pivot: Int,
  blocks: [Block],
  earlier: [Block],
  block: [u8],
) {
  require 0 <= pivot < blocks.size, ends_at(row, pivot, blocks.size), row.is_true_of(blocks)
  require blocks[..pivot] == earlier
  require block.size == row.payload.size, blocks[pivot].size == block.size
  require every at in 0..block.size {
    block[at] == mixed_byte(row.selection, earlier, pivot, at) ^ row.payload[at]
  }

  claim blocks[pivot] == block

  prove every at in 0..block.size { blocks[pivot][at] == block[at] } by {
    row_splits(row, pivot, blocks, earlier, at)
  }
}

proof fn empty_selection_needs_zeros(row: Equation, blocks: [Block]) {
  require every index in 0..blocks.size { not row.selection.has(index) }

  claim row.is_true_of(blocks) == every byte in row.payload { byte == 0 }
}

// The first `count` blocks of a file that the solver allows. A block that isn't a pivot is free,
// and is filled with ones if it's the marked one, or else with zeros.
spec fn example(solver: Solver, marked: Int, count: Dimension) -> [Block] {
  claim result.size == count
  claim every block in result { block.size == solver.block_size }

  if count == 0 { return [] }
  earlier = example(solver, marked, count - 1)
  earlier + [example_block(solver, marked, earlier)]
}

spec fn example_block(solver: Solver, marked: Int, earlier: [Block]) -> [u8] {
  claim result.size == solver.block_size

  range_list(0, solver.block_size).map(at => match solver.rows.get(earlier.size) {
    some(row) => mixed_byte(row.selection, earlier, earlier.size, at) ^ (row.payload.get(at) else 0)
    none => if earlier.size == marked { u8(1) } else { u8(0) }
  })
}

proof fn example_grows(solver: Solver, marked: Int, index: Dimension, count: Dimension) {
  require 0 <= index < count

  claim example(solver, marked, count)[..index] == example(solver, marked, index)
  claim example(solver, marked, count)[index]
    == example_block(solver, marked, example(solver, marked, index))

  if index < count - 1 { example_grows(solver, marked, index, count - 1) }
}

proof fn example_meets_row(solver: Solver, marked: Int, pivot: Int, row: Equation) {
  require solver.rows.has(pivot), identical(solver.rows[pivot], row)

  claim row.is_true_of(example(solver, marked, solver.block_count))

  blocks = example(solver, marked, solver.block_count)
  earlier = example(solver, marked, pivot)
  example_grows(solver, marked, pivot, solver.block_count)
  prove every at in 0..row.payload.size {
    row.payload[at] == mixed_byte(row.selection, blocks, blocks.size, at)
  } by {
    row_splits(row, pivot, blocks, earlier, at)
  }
}

proof fn example_is_allowed(solver: Solver, marked: Int) {
  claim solver.allows(example(solver, marked, solver.block_count))

  blocks = example(solver, marked, solver.block_count)

  prove every pivot, row in solver.rows { row.is_true_of(blocks) } by {
    example_meets_row(solver, marked, pivot, row)
  }
}

proof fn mark_changes_nothing_before_it(solver: Solver, marked: Int, count: Dimension) {
  require count <= marked

  claim example(solver, marked, count) == example(solver, -1, count)

  if count > 0 { mark_changes_nothing_before_it(solver, marked, count - 1) }
}

// With and without the mark, the examples agree up to a free block, and differ in it.
proof fn free_block_gives_two_files(solver: Solver, free: Int) {
  require 0 <= free < solver.block_count, not solver.rows.has(free)

  spec plain = example(solver, -1, solver.block_count)
  spec marked = example(solver, free, solver.block_count)
  claim solver.allows(plain) and solver.allows(marked)
  claim plain[..free] == marked[..free]
  claim byte_of(plain, free, 0) == 0 and byte_of(marked, free, 0) == 1

  // Both examples are allowed, since the mark only fills a block that no row settles.
  example_is_allowed(solver, -1)
  example_is_allowed(solver, free)
  example_grows(solver, -1, free, solver.block_count)
  example_grows(solver, free, free, solver.block_count)
  mark_changes_nothing_before_it(solver, free, free)
}

proof fn free_pivot_is_news(solver: Solver, row: Equation, pivot: Int) {
  require 0 <= pivot < solver.block_count, not solver.rows.has(pivot)
  require ends_at(row, pivot, solver.block_count), row.payload.size == solver.block_size

  claim not solver.implies(row)

  plain = example(solver, -1, solver.block_count)
  marked = example(solver, pivot, solver.block_count)
  free_block_gives_two_files(solver, pivot)
  row_splits(row, pivot, plain, plain, 0)
  row_splits(row, pivot, marked, plain, 0)

  // The two files differ in just one of the blocks that the row selects.
  prove not (row.is_true_of(plain) and row.is_true_of(marked))
}

proof fn rank_counts_pivots(solver: Solver) {
  claim solver.rows.size <= solver.block_count
  claim (solver.rows.size == solver.block_count)
    == every pivot in 0..solver.block_count { solver.rows.has(pivot) }

  pigeonhole_in_range(solver.rows.keys(), pivot => pivot, 0, solver.block_count)
  if every pivot in 0..solver.block_count { solver.rows.has(pivot) } {
    pigeonhole(range_list(0, solver.block_count), pivot => pivot, solver.rows.keys())
  }
}

// Two allowed files that agree up to a pivot agree in its block too.
proof fn pivot_is_settled(solver: Solver, pivot: Int, one: [Block], other: [Block]) {
  require solver.rows.has(pivot), solver.allows(one), solver.allows(other)
  require one[..pivot] == other[..pivot]

  claim one[pivot] == other[pivot]

  row = solver.rows[pivot]
  earlier = one[..pivot]
  block = range_list(0, solver.block_size).map(at => {
    mixed_byte(row.selection, earlier, pivot, at) ^ row.payload[at]
  })

  row_settles_block(row, pivot, one, earlier, block)
  row_settles_block(row, pivot, other, earlier, block)
}

proof fn pivots_settle_blocks(solver: Solver, count: Int, one: [Block], other: [Block]) {
  require 0 <= count <= solver.block_count, every pivot in 0..count { solver.rows.has(pivot) }
  require solver.allows(one), solver.allows(other)

  claim one[..count] == other[..count]

  if count > 0 {
    pivots_settle_blocks(solver, count - 1, one, other)
    pivot_is_settled(solver, count - 1, one, other)
  }
}

pub proof fn full_rank_allows_one_file(solver: Solver) {
  claim solver.needed() >= 0
  claim every one: List<Block> {
    every other: List<Block> {
      if solver.needed() == 0 and solver.allows(one) and solver.allows(other) { one == other }
    }
  }

  rank_counts_pivots(solver)
  prove every one: List<Block> {
    every other: List<Block> {
      if solver.needed() == 0 and solver.allows(one) and solver.allows(other) { one == other }
    }
  } by {
    pivots_settle_blocks(solver, solver.block_count, one, other)
  }
}

pub proof fn missing_rank_allows_two_files(solver: Solver) {
  claim if solver.needed() > 0 {
    any one: List<Block> {
      any other: List<Block> { solver.allows(one) and solver.allows(other) and one != other }
    }
  }

  rank_counts_pivots(solver)
  if range_list(0, solver.block_count).first_where(index => not solver.rows.has(index))
      is some(free) {
    free_block_gives_two_files(solver, free)
  }
}

proof fn fewer_files_keep_pivot(loose: Solver, strict: Solver, pivot: Int) {
  require loose.block_count == strict.block_count, loose.rows.has(pivot)
  require every file: List<Block> {
    if strict.allows(file) { loose.allows(file) }
  }

  claim strict.rows.has(pivot)

  if not strict.rows.has(pivot) {
    free_block_gives_two_files(strict, pivot)
    plain = example(strict, -1, strict.block_count)
    marked = example(strict, pivot, strict.block_count)
    pivot_is_settled(loose, pivot, plain, marked)
  }
}

pub proof fn fewer_files_need_more_rank(loose: Solver, strict: Solver) {
  require loose.block_count == strict.block_count
  require every file: List<Block> {
    if strict.allows(file) { loose.allows(file) }
  }

  claim loose.rank() <= strict.rank()

  prove every pivot, _ in loose.rows { strict.rows.has(pivot) } by {
    fewer_files_keep_pivot(loose, strict, pivot)
  }

  // So the strict solver has at least as many pivots.
  pigeonhole(loose.rows.keys(), pivot => pivot, strict.rows.keys())
}
