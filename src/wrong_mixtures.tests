type Seed = u32 where it < 16
type Byte = u8 where 1 <= it <= 3

// Whether the other numbers can be combined into the one at `index`, by trying every way.
fn is_sum_of_others(numbers: [u64], index: Size) -> Bool {
  var reachable = Set.of([u64(0)])
  for at, number in numbers {
    if at == index { continue }
    for earlier in reachable.keys() { reachable.add(earlier ^ number) }
  }

  reachable.has(numbers[index])
}

test "the confirmed mixtures match a search of every combination" (
  heard: List<(Seed, Byte, Byte)>,
) {
  mixtures = heard.map(((seed, first, second)) => Mixture { seed, payload: [first, second] })
  numbers = heard.map(((seed, first, second)) => {
    seeds.selection(seed, 6).key()[0] | (u64(first) << 8) | (u64(second) << 16)
  })

  var expected = List<Mixture>()
  for index, mixture in mixtures {
    if is_sum_of_others(numbers, index) { expected.push(mixture) }
  }

  expect confirmed(mixtures, 6, 2) == expected
}
