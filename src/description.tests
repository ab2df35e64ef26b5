type SmallBlockSize = Int where 1 <= it <= 9

test "a file's blocks join up into the file" (contents: List<u8>, block_size: SmallBlockSize) {
  description = Description.of_file("a", contents, block_size)
  blocks = description.split(contents)
  expect blocks.size == description.block_count()
  expect blocks.all(block => block.size == block_size)
  expect description.join(blocks) == contents
}

test "blocks of another file don't join up" {
  description = Description.of_file("a", "abc", 2)
  expect description.split("abc") == [['a', 'b'], ['c', 0]]
  expect description.join([['a', 'b'], ['d', 0]]) is none
  expect description.join([['a', 'b']]) is none
}

test "a description reads back" (description: Description) {
  expect Description.from_bytes(description.to_bytes()) == description
}

test "a change to the name, the contents or the block size makes a new version" {
  version = Description.of_file("a", "abc", 2).version()
  expect Description.of_file("a", "abc", 2).version() == version
  expect Description.of_file("b", "abc", 2).version() != version
  expect Description.of_file("a", "abd", 2).version() != version
  expect Description.of_file("a", "abc\0", 2).version() != version
  expect Description.of_file("a", "abc", 3).version() != version
}

fn announced(size: u32, block_size: u16, name: [u8]) -> Description? {
  Description.from_bytes(concat([size.be_bytes(), block_size.be_bytes(), [u8(0); 32], name]))
}

test "a name that could leave its folder or upset a terminal is refused" {
  name = each("", ".", "..", "../a", "/a", "a/b", "a\\b", "a\0", "a\nb", "\u{1b}[2J", "\u{202e}a")
  expect announced(1, 1, name) is none
}

test "a name is up to 255 bytes of UTF-8" {
  expect announced(1, 1, "Zürich 1.jpg") is not none
  expect announced(1, 1, "a".repeat(255)) is not none
  expect announced(1, 1, "a".repeat(256)) is none
  expect announced(1, 1, [0xff]) is none
}

test "a file has at most 65,535 blocks" {
  expect announced(65_535, 1, "a")?.block_count() == 65_535
  expect announced(65_536, 1, "a") is none
  expect announced(0, 0, "a") is none
  expect Description.of_file("a", List.filled(65_536, u8(0)), 1) fails TooManyBlocks {
    least_block_size: 2,
  }
}
