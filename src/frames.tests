import ./samples { frame_line, with_checksum }

test "a frame is read, with a checksum from Python's zlib" {
  frame = Frame { counter: 65535, slot: 2, readings: [3712, -15] }
  expect decode("65535,2,3712,-15*14c55a8e") == frame
  expect decode("65535,2,3712,-15*14C55A8E") == frame
}

test "any frame reads back" (frame: Frame) {
  expect decode(frame_line(frame.counter, frame.slot, frame.readings)) == frame
}

test "a line with no checksum, or only part of one, is refused" {
  line = each("", "*", "1,0,5", "Locked on 437.5 MHz", with_checksum("1,0,5").first_bytes(13))
  expect decode(line) fails Fault.bad_checksum
}

test "a flipped bit never gives other readings" {
  line = frame_line(4660, 1, [3712, -15])
  var damaged = copy line.bytes
  damaged[each(0..line.size)] ^= u8(1) << each(0..8)

  // A flip that only changes the case of a hex digit does no harm.
  if damaged.lower_ascii() != line { expect decode(damaged) fails Fault.bad_checksum }
}

test "a good checksum doesn't excuse bad fields" {
  body =
    each("", "1", "65536,0", "-1,0", "1,-1", "1,0,", "1,0,2.5", "1,0, 2", "1,0,9223372036854775808")
  expect decode(with_checksum(body)) fails Fault.malformed
}
