import ./encoder { Encoder }
import ./seeds

// Two versions of one file, each of four blocks.
table Edition | contents: Str {
  first       | "orbit 1"
  second      | "orbit 2"
}

fn Edition.encoder(self) -> Encoder { Encoder.new("log", @contents, 2) }

fn Edition.version(self) -> Version { @encoder().description.version() }

fn Edition.announcement(self) -> Frame { :announcement(@encoder().description) }

fn Edition.mixture(self, seed: u32) -> Frame { :mixture(@version(), @encoder().mixture(seed)) }

fn Edition.mixtures(self, count: Size) -> List<Frame> {
  List.filled_by(count, seed => @mixture(u32(seed)))
}

fn Transfer.summary(self) -> Text {
  match @stage {
    :unannounced(_) => "unannounced"
    :solving(attempt) => "needs {attempt.solver.needed()}"
    :solved(file) => "solved: {file.contents.utf8_lossy()}"
  }
}

fn after_hearing(frames: [Frame]) -> Transfer {
  var transfer = Transfer.new(Edition.first.version())
  transfer.hear(frames)
  transfer
}

test "mixtures that come before their announcement count once it comes" {
  var transfer = after_hearing(Edition.first.mixtures(12))
  expect transfer.summary() == "unannounced"

  transfer.hear([Edition.first.announcement()])
  expect transfer.summary() == "solved: orbit 1"
}

test "another version's frames change nothing" {
  var transfer = after_hearing([Edition.first.announcement()][..each(0, 1)])
  before = copy transfer
  transfer.hear([Edition.second.announcement()] + Edition.second.mixtures(12))
  expect transfer == before
}

test "a mixture that isn't the size of a block is left out" {
  odd = Frame.mixture(Edition.first.version(), Mixture { seed: 0, payload: each("a", "abc") })
  expect after_hearing([odd, Edition.first.announcement(), odd]).summary() == "needs 4"
}

test "an empty file is solved by its announcement" {
  empty = Encoder.new("log", "", 2).description
  var transfer = Transfer.new(empty.version())
  transfer.hear([:announcement(empty)])
  expect transfer.summary() == "solved: "
}

test "wrong mixtures never give a wrong file, and spare ones find them out" {
  var frames = Edition.first.mixtures(each(4, 8))
  for at in 0..each(1, 2) {
    if edit frames[at] is :mixture(_, mixture) { mixture.payload[0] ^= u8(1) << at }
  }

  var transfer = after_hearing([Edition.first.announcement()] + frames)
  expect transfer.stage is :solving(_) or transfer.summary() == "solved: orbit 1"

  transfer.hear(Edition.first.mixtures(20)[frames.size..])
  expect transfer.summary() == "solved: orbit 1"
}

// Few seeds, so that duplicates and redundant frames are common.
type Seed = u32 where it < 12
type Sent = announcement(Edition) | mixture(Edition, Seed)

// The model lists every selection that the first edition's mixtures can be combined into. With r
// independent mixtures, there are 2^r of them.
test "each pass ends as a simple model says" (passes: List<List<Sent>>) {
  var transfer = after_hearing([]), is_announced = false, reachable = Set.of([u64(0)])
  for pass in passes {
    transfer.hear(pass.map(sent => match sent {
      :announcement(edition) => edition.announcement()
      :mixture(edition, seed) => edition.mixture(seed)
    }))

    for sent in pass {
      if sent is :announcement(:first) { is_announced = true }
      if sent is :mixture(:first, seed) {
        mask = seeds.selection(seed, 4).key()[0]
        for earlier in reachable.keys() { reachable.add(earlier ^ mask) }
      }
    }

    expect transfer.summary() == match (is_announced, reachable.size) {
      (false, _) => "unannounced"
      (true, 16) => "solved: orbit 1"
      (true, count) => "needs {4 - u64(count).trailing_zeros()}"
    }
  }
}

// The proofs say nothing of redundant mixtures once those that are kept contradict each other.
test "wrong payloads don't make a redundant mixture count" (heard: List<(Seed, u8)>) {
  var transfer = after_hearing([Edition.first.announcement()]), reachable = Set.of([u64(0)])
  for (seed, error) in heard {
    var sent = Edition.first.mixture(seed)
    if edit sent is :mixture(_, mixture) { mixture.payload[0] ^= error % 4 }
    transfer.hear([sent])
    mask = seeds.selection(seed, 4).key()[0]
    for earlier in reachable.keys() { reachable.add(earlier ^ mask) }

    match transfer.stage {
      :solving(attempt) => expect 1 << attempt.solver.rank() == reachable.size
      else => expect reachable.size == 16 and transfer.summary() == "solved: orbit 1"
    }
  }
}
