// The frames' data is one stream of messages. Each is a 2-byte length and then that many bytes, and
// an empty one is filler.
import ./merge { Recovered }

const length_size = 2

// A point in the stream: the index of a recovered frame, and an offset into its data.
pub data Cursor { frame: Size, offset: Size }

pub Cursor is Ordered

// `bytes` is all of the stream from `start` up to `end`, so it begins with the length.
pub data Message { start: Cursor, end: Cursor, bytes: List<u8> } where bytes.size >= length_size

pub fn Message.body(self) -> [u8] { @bytes[length_size..] }

// Why a message whose start was recovered can't be used. It is `cut_short` if it runs into a frame
// that's missing, and `malformed` if a later frame disagrees about where it ends.
pub type Loss = cut_short | malformed

pub data Extracted { messages: List<Message> = [], cut_short: Size = 0, malformed: Size = 0 }

spec fn stream_between(frames: [Recovered], start: Cursor, last: Int, end: Int) -> [u8] {
  require start.frame <= last < frames.size
  require 0 <= end <= frames[last].reception.frame.data.size
  require start.offset
    <= if last == start.frame { end } else { frames[start.frame].reception.frame.data.size }
  decreases last

  data = frames[last].reception.frame.data
  if last == start.frame { return data[start.offset..end] }
  stream_between(frames, start, last - 1, frames[last - 1].reception.frame.data.size) + data[..end]
}

spec fn has_no_gap(frames: [Recovered], first: Int, last: Int) -> Bool {
  every i in first..last {
    frames[i + 1].place.boot == frames[i].place.boot
      and frames[i + 1].place.number == frames[i].place.number + 1
  }
}

// The message is whole, and is cut from frames that were sent one straight after another.
pub spec fn is_faithful(frames: [Recovered], message: Message) -> Bool {
  message.start < message.end
    and message.end.frame < frames.size
    and message.start.offset < frames[message.start.frame].reception.frame.data.size
    and message.end.offset <= frames[message.end.frame].reception.frame.data.size
    and has_no_gap(frames, message.start.frame, message.end.frame)
    and message.bytes
      == stream_between(frames, message.start, message.end.frame, message.end.offset)
    and message.bytes.be16(0) is some(length)
    and message.bytes.size == 2 + length
}

// Returns the index of the frame that was sent straight after this one.
fn next_frame(frames: [Recovered], at: Size) -> Size {
  if at + 1 >= frames.size or not frames[at].place.is_just_before(frames[at + 1].place) {
    fail Loss.cut_short
  }

  at + 1
}

fn read_length(frames: [Recovered], start: Cursor) -> Size {
  data = frames[start.frame].reception.frame.data
  if data.be16(start.offset) is some(length) { return length }
  Int(data[start.offset]) * 256 + frames[next_frame(frames, start.frame)].reception.frame.data[0]
}

fn read_message(frames: [Recovered], start: Cursor) -> Message {
  require start.frame < frames.size and start.offset < frames[start.frame].reception.frame.data.size
  claim if succeeds { result.start == start and is_faithful(frames, result) }

  size = length_size + read_length(frames, start)
  data = frames[start.frame].reception.frame.data
  var end = Cursor { frame: start.frame, offset: min(start.offset + size, data.size) }
  var bytes = copy data[start.offset..end.offset]
  while bytes.size < size {
    // What has been read so far is the stream itself, from frames with no gap between them.
    invariant has_no_gap(frames, start.frame, end.frame)
      and bytes == stream_between(frames, start, end.frame, end.offset)

    invariant bytes.size == size or end.offset == frames[end.frame].reception.frame.data.size
    invariant if bytes.size == 1 {
      end.frame == start.frame
    } else {
      bytes.be16(0) is some(length) and size == 2 + length
    }

    at = next_frame(frames, end.frame)
    frame = frames[at].reception.frame
    wanted = size - bytes.size
    next_start: Size? = if wanted < frame.data.size { wanted } else { none }
    if frame.first_message != next_start { fail Loss.malformed }
    end = Cursor { frame: at, offset: min(wanted, frame.data.size) }
    bytes.extend(frame.data[..end.offset])
  }

  Message { start, end, bytes }
}

// Returns where the first message at or after `from` begins, passing over filler that lies within
// one frame. `from` is the end of a message, or else the start of a frame. Adds to `malformed`
// for each frame on the way that should begin with a message, and says that it doesn't.
fn find_start(frames: [Recovered], from: Cursor, edit malformed: Size) -> Cursor? {
  claim if result is some(start) {
    from <= start
      and start.frame < frames.size
      and start.offset < frames[start.frame].reception.frame.data.size
  }

  for at in from.frame..frames.size {
    frame = frames[at].reception.frame
    is_after_message = at == from.frame and from.offset > 0
    var offset = if is_after_message { from.offset } else { frame.first_message else continue }
    while frame.data.be16(offset) == 0 { offset += length_size }
    if offset < frame.data.size { return Cursor { frame: at, offset } }

    // No message runs on from here, so `read_message` won't check the next frame.
    next = next_frame(frames, at) catch _ { continue }
    if frames[next].reception.frame.first_message != 0 { malformed += 1 }
  }

  none
}

pub fn extract(frames: [Recovered]) -> Extracted {
  claim every message in result.messages { is_faithful(frames, message) }

  // No byte is in two messages.
  claim every i in 1..result.messages.size {
    result.messages[i - 1].end <= result.messages[i].start
  }

  var extracted = Extracted {}, cursor = Cursor { frame: 0, offset: 0 }
  while find_start(frames, cursor, edit extracted.malformed) is some(start) {
    invariant every message in extracted.messages {
      is_faithful(frames, message) and message.end <= cursor
    }

    message = read_message(frames, start) catch loss {
      match loss {
        :cut_short => extracted.cut_short += 1
        :malformed => extracted.malformed += 1
      }

      cursor = Cursor { frame: start.frame + 1, offset: 0 }
      continue
    }

    cursor = message.end
    if not message.body().is_empty() { extracted.messages.push(message) }
  }

  extracted
}
