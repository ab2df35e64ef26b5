// Three ways past mixtures that are wrong although their checksums are right, as when a bit flips
// on board before the checksum is worked out. Otherwise one such frame would spoil its version for
// good.
import bitset { BitSet }
import ./description { Description }
import ./equation { Block, Equation }
import ./frame { Mixture }
import ./seeds
import ./solved_file { Original, SolvedFile, verified_solution }
import ./solver { Solver }

part proofs/wrong_mixtures

// Spare mixtures soon show which is wrong, but not if several errors cancel. Getting past those
// takes a stretch of right ones, either at the end or, if it's twice as long, anywhere.
//
// Here and below, `kept` has each mixture once, in the order that they were first heard.
pub fn solve(announced: Description, kept: [Mixture]) -> SolvedFile? {
  proved require are_block_sized(kept, announced)

  claim if result is some(file) { file.description == announced }
  claim every sent: Original {
    if ends_with_enough(announced, kept, sent)
        or (announced.block_count() > 0 and has_enough_twice(announced, kept, sent)) {
      result is not none
    }
  }

  latest_solution(announced, kept)
    else cross_checked_solution(announced, kept)
    else stretch_solution(announced, kept)
}

// Solves the file from as few of the latest mixtures as it takes.
fn latest_solution(announced: Description, kept: [Mixture]) -> SolvedFile? {
  proved require are_block_sized(kept, announced)

  claim if result is some(file) { file.description == announced }
  claim every sent: Original {
    if ends_with_enough(announced, kept, sent) { result is not none }
  }

  var latest = Solver.new(announced.block_count(), announced.block_size), from = kept.size
  while from > 0 and latest.needed() > 0 {
    invariant is_tail(latest, announced, kept, from)
    invariant every sent: Original {
      every first: Int {
        if has_enough_from(announced, kept, first, sent) { first <= from }
      }
    }

    prove every sent: Original { not has_enough_from(announced, kept, from, sent) } by {
      latest_mixtures_settle_the_file(announced, kept, latest, from, from, sent)
    }

    from -= 1
    latest.add(kept[from].equation(latest.block_count))
  }

  prove every sent: Original {
    every first: Int {
      if has_enough_from(announced, kept, first, sent) {
        announced == sent.description and latest.needed() <= 0 and latest.allows(sent.blocks)
      }
    }
  } by {
    latest_mixtures_settle_the_file(announced, kept, latest, from, first, sent)
  }

  verified_solution(announced, latest)
}

// Solves the file from the mixtures that others confirm.
fn cross_checked_solution(announced: Description, kept: [Mixture]) -> SolvedFile? {
  proved require are_block_sized(kept, announced)

  claim if result is some(file) { file.description == announced }

  var trusted = Solver.new(announced.block_count(), announced.block_size)
  for mixture in confirmed(kept, trusted.block_count, trusted.block_size) {
    if trusted.needed() > 0 { trusted.add(mixture.equation(trusted.block_count)) }
  }

  verified_solution(announced, trusted)
}

// Returns the mixtures that are the exclusive-or of some others, in both selection and payload.
// Spare frames soon confirm every right mixture. A wrong one is only confirmed if the errors of
// other wrong ones cancel its own.
fn confirmed(mixtures: [Mixture], block_count: Size, block_size: Size) -> List<Mixture> {
  // A solver finds the sums. It eliminates the bits of whole mixtures, and its payloads are tags
  // that say which mixtures went into a row. Bit n of a tag stands for `independent[n]`.
  bit_count = block_count + 8 * block_size
  tag_size = min(mixtures.size, bit_count) / 8 + 1
  var sums = Solver.new(bit_count, tag_size)
  var independent = List<Size>(), confirmed_indexes = BitSet.new()
  for index, mixture in mixtures {
    invariant sums.block_count == bit_count and sums.block_size == tag_size
    invariant independent.size == sums.rank() and independent.size <= index
    invariant every earlier in independent { earlier < index }
    invariant every n: Int {
      if confirmed_indexes.has(n) { n < index }
    }

    // The rank is at most `bit_count`, so the tag has room.
    proof solver.full_rank_allows_one_file(sums)
    var tag = List.filled(tag_size, u8(0))
    tag[independent.size / 8] = u8(1) << (independent.size % 8)
    match sums.add(Equation { selection: bits_of(mixture, block_count), payload: tag }) {
      :independent => independent.push(index)
      :redundant(leftover) => {
        confirmed_indexes.add(index)
        for bit, earlier in independent {
          invariant every n: Int {
            if confirmed_indexes.has(n) { n <= index }
          }

          if has_bit(leftover, bit) { confirmed_indexes.add(earlier) }
        }
      }
    }
  }

  confirmed_indexes.list().map(index => mixtures[index])
}

// Returns the bits of the mixture's selection, followed by those of its payload.
fn bits_of(mixture: Mixture, block_count: Size) -> BitSet {
  var bits = seeds.selection(mixture.seed, block_count)
  for bit in 0..8 * mixture.payload.size {
    if has_bit(mixture.payload, bit) { bits.add(block_count + bit) }
  }

  bits
}

fn has_bit(bytes: [u8], bit: Size) -> Bool { (bytes[bit / 8] >> (bit % 8)) & 1 == 1 }

// Cuts the mixtures into pieces, and tries each. A piece ends as soon as it settles every block or
// contradicts itself. So if a stretch is enough twice over, the piece that runs into it ends within
// its first part, and the next piece is all right.
pub fn stretch_solution(announced: Description, kept: [Mixture]) -> SolvedFile? {
  proved require are_block_sized(kept, announced)

  claim if result is some(file) { file.description == announced }
  claim every sent: Original {
    if announced.block_count() > 0 and has_enough_twice(announced, kept, sent) {
      result is not none
    }
  }

  empty = Solver.new(announced.block_count(), announced.block_size)
  var piece = copy empty
  spec var start = 0
  for at, mixture in kept {
    invariant piece.needed() > 0 or piece.block_count == 0
    invariant is_piece(piece, announced, kept, start, at)
    invariant every sent: Original {
      every stretch: Stretch {
        if piece.block_count > 0 and is_enough_twice(announced, kept, stretch, sent) {
          start <= stretch.cut
        }
      }
    }

    proof pieces_stay_on_course(announced, kept, piece, start, at)
    outcome = piece.add(mixture.equation(piece.block_count))
    if verified_solution(announced, piece) is some(file) { return file }

    is_contradicted = outcome is :redundant(leftover) and leftover.any(byte => byte != 0)
    if is_contradicted or piece.needed() <= 0 {
      piece = copy empty
      spec start = at + 1
    }
  }

  prove every sent: Original {
    every stretch: Stretch {
      piece.block_count == 0 or not is_enough_twice(announced, kept, stretch, sent)
    }
  } by {
    piece_is_on_course(announced, kept, piece, start, kept.size, stretch, sent)
  }

  none
}

// The rest of this file defines the words in its claims.

pub spec fn are_block_sized(mixtures: [Mixture], announced: Description) -> Bool {
  every mixture in mixtures { mixture.payload.size == announced.block_size }
}

spec fn could_give(file: [Block], announced: Description, mixtures: [Mixture]) -> Bool {
  announced.has_shape(file) and every mixture in mixtures { mixture.is_true_of(announced, file) }
}

// Whether the mixtures from `first` to `end` are all right, and no other file would have given
// them.
spec fn has_enough_in(
  announced: Description,
  kept: [Mixture],
  first: Int,
  end: Int,
  sent: Original,
) -> Bool {
  announced == sent.description
    and 0 <= first <= end <= kept.size
    and could_give(sent.blocks, announced, kept[first..end])
    and every other: List<Block> {
      if could_give(other, announced, kept[first..end]) { other == sent.blocks }
    }
}

spec fn has_enough_from(
  announced: Description,
  kept: [Mixture],
  first: Int,
  sent: Original,
) -> Bool {
  has_enough_in(announced, kept, first, kept.size, sent)
}

pub spec fn ends_with_enough(announced: Description, kept: [Mixture], sent: Original) -> Bool {
  any first: Int { has_enough_from(announced, kept, first, sent) }
}

// An unbroken stretch of the kept mixtures, cut into two parts.
type Stretch { first: Int, cut: Int, end: Int }

spec fn is_enough_twice(
  announced: Description,
  kept: [Mixture],
  stretch: Stretch,
  sent: Original,
) -> Bool {
  opaque

  has_enough_in(announced, kept, stretch.first, stretch.cut, sent)
    and has_enough_in(announced, kept, stretch.cut, stretch.end, sent)
}

pub spec fn has_enough_twice(announced: Description, kept: [Mixture], sent: Original) -> Bool {
  any stretch: Stretch { is_enough_twice(announced, kept, stretch, sent) }
}
