import ./description { Version }
import ./frame { Mixture }

fn mixture(seed: u32) -> Frame { :mixture(Version(1), Mixture { seed, payload: "xy" }) }

fn digits(seed: u32) -> Text { codec.hex(mixture(seed).to_bytes()) }

test "a line is in capitals, with no spaces" { expect write([0x1a, 0, 0xcf]) == "1A00CF\n" }

test "a frame is found in either case, whatever text surrounds it" {
  before = each("", "10:15:02|", "RX 5 ", "\"", "ABC ", "86A2", "0x", "Zürich\t")
  after = each("", "\r", "|N0CALL", "\"", "F", "F00D")
  written = each(digits(1), digits(1).upper_ascii())
  expect find_frames("{before}{written}{after}") == [mixture(1)]
}

test "spaces and tabs are passed over between bytes, and anything else is a break" {
  at = each(1..digits(1).size)
  gap = each(" ", "\t", " \t ", "\r", ":", "g", "5 ", " 5 ", "\u{a0}")
  is_whole = at % 2 == 0 and gap is " " | "\t" | " \t "
  expect find_frames("{digits(1)[..at]}{gap}{digits(1)[at..]}").has(mixture(1)) == is_whole
}

test "digits are paired from the left" { expect find_frames("5{digits(1)}") == [] }

test "a line may have several frames, in one run or in more" {
  expect find_frames("{digits(1)}{digits(2)},{digits(1)}") == [mixture(1), mixture(2), mixture(1)]
}

test "only spaces, tabs and carriage returns are blank" {
  expect not is_data(each("", " \t\r "))
  expect is_data(each(" x", "0", "\u{b}", "\u{c}", "\0"))
}
