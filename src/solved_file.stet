// A file that's been rebuilt. Only this module can make one, and it checks the digest first.
import bytes { Bytes }
import sha256
import ./description { Description }
import ./equation { Block }
import ./solver { Solver }

pub type SolvedFile { pub readonly description: Description, pub readonly contents: List<u8> }
  // Nothing is given out as solved unless it has the announced size and digest.
  claim @contents.size == @description.size and sha256.sha256(@contents) == @description.digest

pub SolvedFile is Bytes

// Returns none unless the equations settle every block, and those make the announced file.
pub fn verified_solution(announced: Description, equations: Solver) -> SolvedFile? {
  claim if result is some(file) { file.description == announced }
  claim every sent: Original {
    if equations.needed() <= 0 and announced == sent.description and equations.allows(sent.blocks) {
      result is some(file) and file.contents == sent.contents
    }
  }

  contents = try announced.join(try equations.solve())
  SolvedFile { description: announced, contents }
}

// A file as its sender has it. Only claims use this.
pub type Original {
  pub readonly description: Description,
  pub readonly contents: List<u8>,
  pub readonly blocks: List<Block>,
}
  claim @description.is_cut_into(@contents, @blocks)
