// What an announcement says about a file, and how that file is cut into blocks.
import codec
import sha256
import ./equation { Block }

part proofs/description

// These limits keep a block's size and the number of blocks within 16 bits.
pub const max_block_size = 65_535
pub const max_block_count = 65_535
const max_name_bytes = 255

pub type BlockSize = Int where 1 <= it <= max_block_size

// A name comes over the air, and is then printed and used as the name of a file.
pub type Name = Text where is_plain_name(it), "has to be a printable file name, with no folder"

// Identifies one name, contents and block size. Every frame carries one.
pub type Version = distinct u64

pub data Description { name: Name, size: u32, block_size: BlockSize, digest: [u8; 32] }
  where Int(size) <= block_size * max_block_count

pub data TooManyBlocks { least_block_size: Int }

fn is_plain_name(name: Str) -> Bool {
  if name.is_empty() or name.size > max_name_bytes or name == "." or name == ".." { return false }
  name.chars.all(char => char is not '/' | '\\' and not char.is_unsafe_to_print())
}

pub fn Version.hex(self) -> Text { u64(self).hex(16) }

pub fn Version.from_hex(text: Str) -> Version? {
  version = Version(try (try codec.from_hex(text)).be64(0))
  if version.hex() == text { version } else { none }
}

pub fn Description.of_file(name: Name, contents: [u8], block_size: BlockSize) -> Description {
  claim fails == (contents.size > block_size * 65_535)
  claim if succeeds {
    result.name == name and result.block_size == block_size and result.describes(contents)
  }

  if contents.size > block_size * max_block_count {
    fail TooManyBlocks { least_block_size: contents.size.ceil_div(max_block_count) }
  }

  Description { name, size: u32(contents.size), block_size, digest: sha256.sha256(contents) }
}

// An announcement's payload, as README.md lays it out.
pub spec fn Description.layout(self) -> [u8] {
  big_endian_bytes(@size, 4) + big_endian_bytes(@block_size, 2) + @digest[..] + @name.bytes
}

pub fn Description.to_bytes(self) -> List<u8> {
  claim result == @layout()

  concat([@size.be_bytes(), u16(@block_size).be_bytes(), @digest, @name])
}

pub fn Description.from_bytes(bytes: [u8]) -> Description? {
  claim if result is some(description) { description.layout() == bytes }
  claim every sent: Description {
    if sent.layout() == bytes { result == sent }
  }

  size = try bytes.be32(0)
  block_size = try BlockSize.of(try bytes.be16(4))
  if Int(size) > block_size * max_block_count { return none }

  var digest = [u8(0); 32]
  digest.copy_from(try bytes.slice(6, 38))
  name = try Name.of(try bytes[38..].utf8())
  Description { name, size, block_size, digest }
}

// The version is a hash of the description, so a sender can't forget to change it, and a receiver
// can tell whether an announcement belongs to it.
pub fn Description.version(self) -> Version { Version(sha256.sha256(@to_bytes()).load_be64(0)) }

pub fn Description.block_count(self) -> Size { Int(@size).ceil_div(@block_size) }

pub spec fn Description.has_shape(self, blocks: [Block]) -> Bool {
  blocks.size == @block_count() and every block in blocks { block.size == @block_size }
}

// Whether these are the described file's contents, and its blocks.
pub spec fn Description.is_cut_into(self, contents: [u8], blocks: [Block]) -> Bool {
  @describes(contents) and @has_shape(blocks) and contents.is_prefix_of(end_to_end(blocks))
}

spec fn end_to_end(blocks: [Block]) -> [u8] { blocks.flat_map(block => block) }

// Cuts the file into blocks, and fills the last one with zeros.
pub fn Description.split(self, contents: [u8]) -> List<Block> {
  claim if @describes(contents) { @is_cut_into(contents, result) }

  var blocks = List<Block>()
  for index in 0..contents.size.ceil_div(@block_size) {
    invariant end_to_end(blocks).size == index * @block_size
    invariant contents.first_items(index * @block_size).is_prefix_of(end_to_end(blocks))

    var block = copy contents[index * @block_size..].first_items(@block_size)
    block.grow_to(@block_size, 0)
    blocks.push(block)
  }

  blocks
}

// Puts the blocks together. Returns none unless they make the file that's described.
pub fn Description.join(self, blocks: [Block]) -> List<u8>? {
  // The blocks that a file was cut into give that file back.
  claim every sent: List<u8> {
    if @is_cut_into(sent, blocks) { result == sent }
  }

  var contents = List<u8>()
  for block in blocks { contents.extend(block) }
  contents.truncate(@size)
  if @describes(contents) { contents } else { none }
}

pub fn Description.describes(self, contents: [u8]) -> Bool {
  contents.size == @size and sha256.sha256(contents) == @digest
}
