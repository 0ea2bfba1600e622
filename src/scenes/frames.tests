// The frames that the scenes' satellite sends.
import ../helpers { frame_bytes }

// A frame with one message. Six bytes fill a frame of the usual size.
pub fn holding(number: Int, message: [u8]) -> List<u8> {
  frame_bytes(u16(number % 65_536), 0, concat([u16(message.size).be_bytes(), message]))
}

fn six_bytes(value: Int) -> List<u8> { copy u64(value).be_bytes()[2..] }

// The usual frame, whose message is its number.
pub fn sent(number: Int) -> List<u8> { holding(number, six_bytes(number)) }

// The frame with this number in the boot after a restart.
pub fn rebooted(number: Int) -> List<u8> { holding(number, six_bytes(100 + number)) }

// The frame with this number in another pass.
pub fn foreign(number: Int) -> List<u8> { holding(number, six_bytes(500 + number)) }

// A frame that has only filler.
pub fn idle(number: Int) -> List<u8> { frame_bytes(u16(number), 0, List.filled(8, u8(0))) }

// Three versions of frame 5.
pub const x = holding(5, "xxxxxx")
pub const y = holding(5, "yyyyyy")
pub const z = holding(5, "zzzzzz")
