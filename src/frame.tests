import codec
import ./helpers { frame_bytes, valid_frame }

test "a frame made with zlib's CRC-32 is read" {
  bytes = codec.from_hex("01020001616263040a8a74") else panic("that's hex")
  frame = parse(bytes) else panic("the frame is valid")
  expect frame.counter == 258 and frame.first_message == 1 and frame.data == "abc".bytes
}

test "a frame may have no start of a message" {
  expect valid_frame(7, 0xffff, "abc").first_message is none
}

test "a change to any one byte is noticed" (counter: u16, data: List<u8>, at: u16, flips: u8) {
  var bytes = frame_bytes(counter, 0, data + [1])
  bytes[Int(at) % bytes.size] ^= flips
  expect (parse(bytes) is none) == (flips != 0)
}

test "a frame that has no data, or points outside it, is damaged" {
  expect parse([]) is none
  expect parse(frame_bytes(7, 0xffff, [])) is none
  expect parse(frame_bytes(7, 3, "abc")) is none
  expect parse(frame_bytes(7, 2, "abc")) is not none
}
