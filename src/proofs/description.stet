part of description

// A name can only stand for one entry of the folder that it's put in.
pub proof fn name_stays_in_its_folder(name: Name) {
  claim name != "" and name != "." and name != ".."
  claim every at, byte in name.bytes { byte != '/' and byte != '\\' and byte != 0 } by {
    if byte < 128 {
      prove name.is_boundary(at)
      prove utf8_whole(name.bytes, at) and utf8_point(name.bytes, at) == byte
      prove utf8_point(name.bytes[at..], 0) == byte
      prove name.bytes.decode_char(at) is some((char, _)) and Int(char) == byte
      prove any char in name.chars { Int(char) == byte }
    }
  }
}
