// The two fake stations that every scene's `main` calls, and the ways to give them recordings.
import json
import server/scenarios { FakeResponse, PeerRequest, Peers }
import ../index { Entry, Index, Quality, Station }
import ../simulation { Heard, Link, Truth }
import ./frames { holding, sent }

// A time in January 2027.
pub const recently = 1_800_000_000_000_000

// An hour and a half later.
pub const replay_start = 1_800_005_400_000_000

pub data Recording {
  index: Index = Index { frame_size: 16, frame_period_us: 10_000.0, frames: [] },
  bytes: List<u8> = [],
}

// `served` has the station and the record of each frame that was sent, in `ranges` responses.
// `calls` counts the calls for the indexes too. Each takes `delay_ms`, and `overlaps` counts those
// that came while either station was busy with another.
pub shared type Stations {
  pub a: Recording = Recording {},
  pub b: Recording = Recording {},
  pub served: List<(Text, Int)> = [],
  pub ranges: Size = 0,
  pub calls: Size = 0,
  pub delay_ms: Int = 0,
  pub busy_until_ms: Int = 0,
  pub overlaps: Size = 0,
}

pub Stations is Peers {
  fn respond(edit self, request: PeerRequest) -> FakeResponse {
    @calls += 1
    if request.at.ms() < @busy_until_ms { @overlaps += 1 }
    @busy_until_ms = request.at.ms() + @delay_ms
    recording = if request.peer == "a" { @a } else { @b }
    if request.route == ["GET", "index.json"] {
      return FakeResponse { body: json.encode(recording.index), delay_ms: @delay_ms }
    }

    expect request.route == ["GET", "frames.bin"]

    range = (request.header("range") else "").trim_prefix("bytes=")
    [first, last] = range.split('-').filter_map(each => each.to_int()) else panic("no range")
    bytes = copy recording.bytes.slice(first, last + 1) else return FakeResponse { status: 416 }
    headers: List<(Text, Text)> = [("content-range", "bytes {range}/{recording.bytes.size}")]
    size = recording.index.frame_size
    for record in first / size..=last / size { @served.push((request.peer, record)) }
    @ranges += 1
    FakeResponse { status: 206, headers, binary_body: bytes, delay_ms: @delay_ms }
  }
}

with scenarios
with Peers = Stations {}

// Where the copy comes in `served`, or none if it wasn't fetched.
pub fn turn_of(heard: Heard) -> Int? { Peers.served.find((heard.station.name, heard.record)) }

// ## Recording

pub fn clear_stations(frame_size: Int = 16, period_us: F64 = 10_000.0) {
  empty = Recording { index: Index { frame_size, frame_period_us: period_us, frames: [] } }
  Peers.a = empty
  Peers.b = empty
  Peers.served.clear()
  Peers.calls = 0
}

// The station indexes whatever it hears, so a garbled frame may get a garbled entry.
pub fn record(station: Station, time: Int, bytes: [u8], quality: Quality = 50) {
  counter = bytes.be16(0) else panic("a frame has a counter")
  checksum = bytes.be32(bytes.size - 4) else panic("a frame has a checksum")
  edit recording = if station == :a { Peers.a } else { Peers.b }
  recording.index.frames.push(Entry { time_us: time, counter, quality, checksum })
  recording.bytes.extend(bytes)
}

pub fn record_at_both(time: Int, bytes: [u8]) {
  for station in Station.all { record(station, time, bytes) }
}

// Records each of these frames as it was sent, or else with `message`, on a clock that's `ahead` by
// so many microseconds.
pub fn record_numbers(
  station: Station,
  first: Int,
  last: Int,
  ahead: Int = 0,
  message: Str? = none,
) {
  period = if station == :a { Peers.a.index.frame_period_us } else { Peers.b.index.frame_period_us }
  for number in first..=last {
    bytes = if message is some(text) { holding(number, text) } else { sent(number) }
    elapsed = (F64(number) * period).round().to_int() else panic("the time is in range")
    record(station, recently + elapsed + ahead, bytes)
  }
}

// Both stations hear frames 0 to `last`, except those that are `lost`.
pub fn record_first_pass(last: Int, lost: [Int], frame: fn(Int) -> List<u8>) {
  clear_stations()
  for number in 0..=last {
    if not lost.has(number) { record_at_both(recently + 10_000 * number, frame(number)) }
  }
}

// Station b's entries are `delay` later than a's.
pub fn record_replay(at_a: [List<u8>], at_b: [List<u8>] = [], delay: Int = 0) {
  clear_stations()
  for i, bytes in at_a { record(:a, replay_start + 10_000 * i, bytes) }
  for i, bytes in at_b { record(:b, replay_start + delay + 10_000 * i, bytes) }
}

// The stations have just these copies.
pub fn record_copies(copies: [Heard], frame_size: Int = 16, period_us: F64 = 10_000.0) {
  clear_stations(frame_size, period_us)
  for each in copies { record(each.station, each.time, each.bytes, each.quality) }
}

pub fn record_all(link: Link, truth: Truth) {
  period_us = F64(link.rate.period_ns) / 1000.0
  record_copies(truth.frames.flat_map(frame => frame.copies), link.data_size + 8, period_us)
}
