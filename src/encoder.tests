import random
import ./equation { Equation }
import ./solver { Solver }

// Lists a stream's seeds, with an A for each announcement.
fn outline(first_seed: u32, mixture_count: Size, announce_every: Interval) -> Text {
  var words = List<Text>()
  schedule = Schedule { first_seed, mixture_count, announce_every }
  Encoder.new("a", "abc", 2).broadcast(schedule, sent => {
    words.push(if sent is :mixture(_, mixture) { "{mixture.seed}" } else { "A" })
  })

  words.join(" ")
}

test "a stream starts with an announcement, and repeats it" {
  expect outline(10, 5, 2) == "A 10 11 A 12 13 A 14"
  expect outline(0, 2, 1) == "A 0 A 1"
  expect outline(0, 0, 16) == "A"
  expect outline(4_294_967_294, 2, 16) == "A 4294967294 4294967295"
}

test "a mixture is the exclusive-or of the blocks that its seed selects" {
  // The seed 0 draws a word that ends in the bits 01111.
  expect Encoder.new("a", [1, 2, 4, 8, 16], 1).mixture(0).payload == [15]
}

test "few frames are wasted, whichever are heard" {
  block_count = each(1, 2, 7, 70)
  stride = each(1, 3, 65_536)
  encoder = Encoder.new("a", random.new(1).bytes(block_count), 1)
  var seed: u32 = 0, heard = 0
  for _ in 0..20 {
    var solver = Solver.new(block_count, 1)
    while solver.needed() > 0 {
      selection = seeds.selection(seed, block_count)
      solver.add(Equation { selection, payload: encoder.mixture(seed).payload })
      seed += u32(stride)
      heard += 1
    }

    expect solver.solve() == encoder.blocks
  }

  // The average waste is about 1.6 frames.
  expect heard <= 20 * (block_count + 3)
}
