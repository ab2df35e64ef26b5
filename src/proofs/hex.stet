part of hex

spec fn spells(digits: [u8], bytes: [u8]) -> Bool {
  digits.size == 2 * bytes.size
    and (every digit in digits { digit_of(digit) < 16 })
    and every at in 0..bytes.size {
      16 * digit_of(digits[2 * at]) + digit_of(digits[2 * at + 1]) == bytes[at]
    }
}

proof fn digits_are_one_run(digits: [u8], bytes: [u8], done: Int) {
  require spells(digits, bytes), 0 <= done <= bytes.size
  decreases bytes.size - done

  claim frames_after(bytes[..done], digits[2 * done..]) == scanned(bytes)

  if done < bytes.size { digits_are_one_run(digits, bytes, done + 1) }
}

// What's written for a frame is one line, which gives just that frame.
pub proof fn line_reads_back(sent: Frame) {
  spec written = layout(sent.layout(0))
  spec line = written[..written.size - 1]
  claim written == line + ['\n'] and not line.has('\n')
  claim frames_in(line) == [sent]

  codec.hex_digits_match_bytes(sent.layout(0))
  prove spells(line, sent.layout(0))
  digits_are_one_run(line, sent.layout(0), 0)
  frame.lone_frame_is_found([], sent)
}
