import ./frame { no_message }
import ./helpers { heard, received }
import ./place { Place }

fn sent(number: Int, first_message: u16, data: [u8], boot: Int = 0) -> Recovered {
  Recovered {
    place: Place { boot, number },
    reception: received(:a, heard(0, 0), data, first_message),
    time: 0,
  }
}

fn bodies(extracted: Extracted) -> List<Text> {
  extracted.messages.map(message => message.body().utf8_lossy())
}

test "messages share a frame, span frames and split their length, and filler is dropped" {
  extracted = extract([
    sent(0, 0, [0, 1, 'a', 0, 0, 0]),
    sent(1, no_message, [7, 'b', 'c', 'd', 'e', 'f']),
    sent(2, 2, ['g', 'h', 0, 2, 'i', 'j']),
  ])
  expect bodies(extracted) == ["a", "bcdefgh", "ij"]
  expect extracted.cut_short == 0 and extracted.malformed == 0
}

test "a message isn't joined across a gap or a restart, even if the pieces would fit" {
  after = each(sent(2, 1, ['y', 0, 1, 'z']), sent(1, 1, ['y', 0, 1, 'z'], boot: 1))
  extracted = extract([sent(0, 0, [0, 3, 'a', 'b']), after])
  expect bodies(extracted) == ["z"] and extracted.cut_short == 1
}

test "a message that the next frame contradicts is dropped, and the next one is read" {
  extracted = extract([sent(0, 0, [0, each(u8(4), 200), 'a', 'b']), sent(1, 1, ['y', 0, 1, 'z'])])
  expect bodies(extracted) == ["z"] and extracted.malformed == 1
}

test "bytes that no message accounts for are malformed, even straight after a frame's end" {
  first = each(sent(0, 0, [0, 2, 'a', 'b']), sent(0, 0, [0, 0, 0, 0]))
  second = each(sent(1, 1, ['y', 0, 1, 'z']), sent(1, no_message, "lost"))
  expect extract([first, second]).malformed == 1
}

test "the longest message is read from the smallest frames" {
  stream = List.filled(65_537, u8(0xff))
  frames =
    List.filled_by(stream.size, i => sent(i, if i == 0 { 0 } else { no_message }, stream[i..i + 1]))
  expect extract(frames).messages.map(message => message.body().size) == [65_535]
}

type DataSize = Int where 1 <= it <= 9

// `starts` has where in the stream each message begins.
data Framed { frames: List<Recovered>, starts: List<Int> }

// Packs the messages into frames, and then at least a frame of filler.
fn framed(texts: [List<u8>], size: DataSize) -> Framed {
  var stream = List<u8>(), starts = List<Int>()
  for text in texts + List.filled(size, List<u8>()) {
    starts.push(stream.size)
    stream.put_be16(u16(text.size))
    stream.extend(text)
  }

  frames = List.filled_by(stream.size / size, number => {
    first = starts.first_where(start => start / size == number).map(start => u16(start % size))
    sent(number, first else no_message, stream[number * size..(number + 1) * size])
  })

  Framed { frames, starts }
}

test "a message comes out just if all its frames came in" (
  texts: List<List<u8>>,
  size: DataSize,
  lost: List<u8>,
) {
  Framed { frames, starts } = framed(texts, size)
  missing = lost.map(number => Int(number) % frames.size)
  var expected = List<List<u8>>()
  for i, text in texts {
    is_whole = not missing.any(number => starts[i] / size <= number <= (starts[i + 1] - 1) / size)
    if is_whole and not text.is_empty() { expected.push(text) }
  }

  extracted = extract(frames.filter(each => not missing.has(each.place.number)))
  expect extracted.messages.map(message => copy message.body()) == expected
  expect extracted.malformed == 0
}

test "in an unbroken stream, a frame that's wrong about its first message is always noticed" (
  texts: List<List<u8>>,
  size: DataSize,
  which: u8,
  offset: u8?,
) {
  var frames = framed(texts, size).frames
  at = 1 + Int(which) % (frames.size - 1)
  true_frame = frames[at].reception.frame
  frames[at] = sent(at, offset.map(each => u16(Int(each) % size)) else no_message, true_frame.data)
  expect (extract(frames).malformed == 0) == (frames[at].reception.frame == true_frame)
}
