test "a packet has its separators and escapes escaped, and nothing else" {
  expect write([1, 0xc0, 0xdb, 0xdc, 0xdd])
    == [0xc0, 0, 1, 0xdb, 0xdc, 0xdb, 0xdd, 0xdc, 0xdd, 0xc0]
}

test "escapes are undone from left to right, and any other DB stands for itself" {
  expect unescape([0xdb, 0xdc, 0xdb, 0xdd]) == [0xc0, 0xdb]
  expect unescape([0xdb, 0xdd, 0xdc]) == [0xdb, 0xdc]
  expect unescape([0xdb, 0xdb, 0xdc]) == [0xdb, 0xc0]
  expect unescape([0xdc, 0xdd, 0xdb, 1, 0xdb]) == [0xdc, 0xdd, 0xdb, 1, 0xdb]
}

test "a packet's command is the low bits of its first byte, unescaped" {
  expect is_data([0]) and is_data([0xf0, 1]) and is_data([0xdb, 0xdc])
  expect not is_data([]) and not is_data([0xdb]) and not is_data([0xdb, 0xdd])
  expect not is_data([each(1, 2, 4, 8, 0xff), 0])
}
