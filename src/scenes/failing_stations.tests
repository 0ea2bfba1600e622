// Stations that don't answer, and recordings that don't match their indexes.
import json
import server/scenarios { Peers, run_command, set_peer }
import ../helpers { garbled }
import ../main { with_stations }
import ../simulation { Link, Step }
import ./commands { arguments, expect_merged, expect_refusal, lines_of, observe }
import ./frames { holding, sent }
import ./samples { record_short_pass }
import ./stations { Stations, record, record_all, record_numbers }

with scenarios
with Peers = Stations {}

test "nothing is saved if a station fails" {
  record_short_pass()
  with_stations(() => {
    command = arguments()
    set_peer("b", each(:down, :stall, :drop, :status(500), :status(404)))
    expect_refusal(command, 3, "station b: can't read index.json")
  })
}

test "--timeout limits the calls to each station" {
  record_short_pass()
  with_stations(() => {
    command = "{arguments()} --timeout 200ms"
    silent = each("a", "b")
    set_peer(silent, :stall)
    started = Clock.monotonic()
    expect_refusal(command, 3, "station {silent}: can't read index.json")
    expect Clock.monotonic() - started < 10s
  })
}

// ## Recordings that don't match their indexes

test "a recording that's shorter than its index is the station's failure" {
  record_short_pass()
  Peers.a.bytes.truncate(30)
  with_stations(() => expect_refusal(arguments(), 3, "station a: can't read frames.bin"))
}

test "a whole frame too many, or a byte too few, is the station's failure" {
  record_numbers(:a, 0, 9)
  record_numbers(:b, 5, 14)
  if each(true, false) { Peers.b.bytes.grow_by(16, 0) } else { _ = Peers.b.bytes.pop() }
  with_stations(() => expect_refusal(arguments(), 3, "station b:"))
}

test "stray bytes before a listed frame are the station's failure" {
  record_numbers(:a, 0, 3)
  record_numbers(:b, 4, 5)
  at = 16 * each(0..4)
  bytes = Peers.a.bytes
  Peers.a.bytes = concat([bytes[..at], List.filled(each(1, 15), u8(0)), bytes[at..]])
  with_stations(() => expect_refusal(arguments(), 3, "the rest aren't at its end"))
}

test "a recording with frames that its index leaves out is the station's failure" {
  record_short_pass()
  _ = Peers.b.index.frames.remove(each(0..3))
  Peers.b.index.frames[0].quality = 100
  with_stations(() => expect_refusal(arguments(), 3, "station b: frames.bin"))
}

test "a recording that was replaced after its index was made is the station's failure" {
  record_short_pass()
  Peers.a.bytes = [900, 901, 902].flat_map(n => holding(n, "no"))
  with_stations(() => expect_refusal(arguments(), 3, "station a: frames.bin"))
}

// ## Part of a frame at the end

test "a recorder that stopped in mid-frame costs nothing" {
  record_numbers(:a, 0, 9)
  record_numbers(:b, 5, 14)
  Peers.b.bytes.grow_by(each(1, 15), 0)
  with_stations(() => {
    expect expect_merged(frames: 15).contains("damaged:   0 fetched")
  })
}

test "part of a frame at the end isn't held against a frame that was damaged after it was indexed" {
  for number in 0..4 { record(:a, number * 10_000, sent(number)) }
  (start, end) = each((48, 49), (52, 53), (63, 64), (48, 64))
  for at in start..end { Peers.a.bytes[at] ^= 0xff }
  Peers.a.bytes.extend(sent(4)[..each(1, 15)])
  with_stations(() => {
    expect expect_merged(frames: 3).contains("damaged:   1 fetched")
  })
}

test "part of a frame at the end of a recording changes nothing" (
  link: Link,
  steps: List<Step>,
  after_a: List<u8>,
  after_b: List<u8>,
) {
  record_all(link, simulation.transmit(link, steps))
  with_stations(() => {
    without = observe("first")
    Peers.a.bytes.extend(after_a.first_items(Peers.a.index.frame_size - 1))
    Peers.b.bytes.extend(after_b.first_items(Peers.b.index.frame_size - 1))
    expect observe("second") == without
  })
}

// ## Generated mishaps to a recording, after it was indexed

type Mishap = bit_flipped | bytes_added | bytes_lost | frame_added | frame_lost | frame_replaced
type RecordNumber = Int where 0 <= it < 4
type ByteCount = Int where 1 <= it < 16

fn after_mishap(bytes: [u8], mishap: Mishap, at: Int, count: ByteCount) -> List<u8> {
  (before, rest) = (bytes[..at], bytes[at..])
  match mishap {
    :bit_flipped => garbled(bytes, at + count)
    :bytes_added => concat([before, List.filled(count, u8(0)), rest])
    :bytes_lost => concat([before, rest[count..]])
    :frame_added => concat([before, sent(9), rest])
    :frame_lost => concat([before, rest[16..]])
    :frame_replaced => concat([before, sent(9), rest[16..]])
  }
}

test "a run that succeeds has used every valid frame in the recording" (
  mishap: Mishap,
  affected: RecordNumber,
  count: ByteCount,
) {
  for number in 0..4 { record(:a, number * 10_000, sent(number)) }
  Peers.a.bytes = after_mishap(Peers.a.bytes, mishap, affected * 16, count)
  on_the_ground = [0, 1, 2, 3, 9].filter(n => Peers.a.bytes.contains(sent(n)))
  with_stations(() => {
    outcome = run_command(arguments())
    if outcome.exit_code == 3 and mishap != :bit_flipped { return }

    expect outcome.exit_code == 0
    expect lines_of("messages").map(line => copy json.parse(line).at("hex").text())
      == on_the_ground.map(number => number.hex(12))
  })
}
