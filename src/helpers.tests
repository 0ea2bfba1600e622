// Builders that several modules' tests share.
import crc
import ./frame { Frame }

// A frame as the satellite sends it.
pub fn frame_bytes(counter: u16, first_message: u16, data: [u8]) -> List<u8> {
  var bytes = List<u8>()
  bytes.put_be16(counter)
  bytes.put_be16(first_message)
  bytes.extend(data)
  bytes.put_be32(crc.crc32(0, bytes))
  bytes
}

pub fn valid_frame(counter: u16, first_message: u16, data: [u8]) -> Frame {
  frame.parse(frame_bytes(counter, first_message, data)) else panic("the test's frame is invalid")
}
