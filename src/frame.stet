// One block of the downlink. Its numbers are big-endian:
//
//     counter (2 bytes) | first message (2) | data (1 or more) | CRC-32 of all before it (4)
import crc

const header_size = 4
const checksum_size = 4

// The value of "first message" in a frame where no message begins.
pub const no_message = 0xffff

// A frame has at least one byte of data, and no more than "first message" can point into.
pub type FrameSize = Int where 9 <= it <= 65_543

// Only `parse` makes one, so every Frame has passed its checksum.
pub type Frame {
  pub readonly counter: u16,
  // Where in `data` the first message that begins in this frame begins.
  pub readonly first_message: Size?,
  pub readonly data: List<u8>,
  pub readonly checksum: u32,
}
  claim @data.size > 0
  claim if @first_message is some(offset) { offset < @data.size }

pub spec fn is_valid(bytes: [u8]) -> Bool {
  bytes.size >= 9
    and bytes.be32(bytes.size - 4) == crc.crc32(0, bytes[..bytes.size - 4])
    and bytes.be16(2) is some(offset)
    and (offset == 0xffff or offset < bytes.size - 8)
}

pub spec fn Frame.is_read_from(self, bytes: [u8]) -> Bool {
  bytes.size >= 9
    and bytes.be16(0) == @counter
    and bytes.be16(2) == (@first_message else 0xffff)
    and @data == bytes[4..bytes.size - 4]
    and bytes.be32(bytes.size - 4) == @checksum
}

// Returns none if the frame is damaged.
pub fn parse(bytes: [u8]) -> Frame? {
  claim (result is not none) == is_valid(bytes)
  claim if result is some(frame) { frame.is_read_from(bytes) }

  if bytes.size <= header_size + checksum_size { return none }
  data_end = bytes.size - checksum_size
  checksum = try bytes.be32(data_end)
  if checksum != crc.crc32(0, bytes[..data_end]) { return none }

  data = bytes[header_size..data_end]
  offset = try bytes.be16(2)
  if offset != no_message and offset >= data.size { return none }
  first_message: Size? = if offset == no_message { none } else { offset }
  Frame { counter: try bytes.be16(0), first_message, data, checksum }
}

// Returns the frame exactly as it was sent.
pub fn Frame.to_bytes(self) -> List<u8> {
  claim @is_read_from(result)

  var bytes = List<u8>()
  bytes.reserve(header_size + @data.size + checksum_size)
  bytes.put_be16(@counter)
  bytes.put_be16(u16(@first_message else no_message))
  bytes.extend(@data)
  bytes.put_be32(@checksum)
  bytes
}
