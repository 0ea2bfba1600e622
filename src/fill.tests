import ./download { Downloaded }
import ./helpers { heard, offered, received, usual }
import ./index { Reception, Station }
import ./pass { reconstruct }
import ./report
import ./timing { Sighting, Timing }
import ./uplink

fn reopened(pass: Pass) -> Earlier {
  frames_file = pass.recovered.flat_map(frame => frame.reception.frame.to_bytes())
  earlier.decode(earlier.encode(pass), frames_file)
}

// A copy of the frame with this counter, whose one message is two letters.
fn copy_of(counter: u16, letters: Str, minute: Int = 0) -> Reception {
  received(:a, heard(counter, 60_000 * minute + 10 * Int(counter)), concat([[u8(0), 2], letters]))
}

// A replay that begins so many minutes after the first pass.
fn slot_of(counter: u16, versions: [Str], minute: Int = 1) -> Slot {
  Slot {
    place: Place { boot: 0, number: counter },
    copies: versions.map(letters => copy_of(counter, letters, minute)),
  }
}

fn refill(pass: Pass, replayed: List<Slot>) -> Pass {
  fill(reopened(pass), replayed, usual.tolerance, 0, 0)
}

// Frames 1 and 2 are missing, and frame 3 is in conflict.
fn first_pass() -> Pass {
  valid = [copy_of(0, "aa"), copy_of(3, "xx"), copy_of(3, "yy"), copy_of(4, "ee")]
  reconstruct(usual, 12, Downloaded { valid })
}

fn summary_of(pass: Pass) -> Text { report.summary(pass, uplink.fit(pass.requests, none)) }

fn conflicts_of(pass: Pass) -> List<Text> {
  pass.conflicts.map(slot => {
    versions = slot.copies.map(each => each.frame.data[2..].utf8_lossy()).join(" ")
    "{slot.place.number}: {versions}{if pass.is_settled(slot) { ", settled" } else { "" }}"
  })
}

test "a frame is filled if its copies agree, and is a conflict if they don't" {
  pass = refill(first_pass(), [slot_of(1, ["bb", "bb", "BB"]), slot_of(2, ["cc", "cc"])])
  expect pass.recovered.map(frame => frame.place.number) == [0, 2, 4]
  expect pass.requests.map(range => (range.from.number, range.until.number)) == [(1, 2), (3, 4)]
  expect conflicts_of(pass) == ["1: bb bb BB", "3: xx yy"]
  expect summary_of(pass).ends_with("requests:  2\nfilled:    1 of 3")
}

test "a conflict is settled by a replay that matches one of its copies, and stays on record" {
  pass = refill(first_pass(), [slot_of(3, ["yy"])])
  expect conflicts_of(pass) == ["3: xx yy, settled"] and not pass.needs_attention()
  expect report.conflict_line(pass, pass.conflicts[0]).ends_with(`],"settled":true}` + "\n")
  expect summary_of(pass).contains("conflicts: 0")
  expect conflicts_of(refill(pass, [slot_of(1, ["bb"])])) == ["3: xx yy, settled"]
}

test "any other replay of a conflict joins it, and a later one may match that" {
  expect conflicts_of(refill(first_pass(), [slot_of(3, ["xx", "yy"])])) == ["3: xx yy xx yy"]
  pass = refill(first_pass(), [slot_of(3, ["zz"])])
  expect conflicts_of(pass) == ["3: xx yy zz"] and pass.needs_attention()
  expect conflicts_of(refill(pass, [slot_of(3, ["zz"], minute: 2)])) == ["3: xx yy zz, settled"]
}

test "a frame that the pass already has isn't used again" {
  pass = refill(first_pass(), [slot_of(0, ["aa", "aa"]), slot_of(1, ["bb"]), slot_of(4, ["ee"])])
  expect pass == refill(first_pass(), [slot_of(1, ["bb"])])
}

test "a frame that's replayed with other bytes is kept, and is in conflict until a replay matches" {
  pass = refill(first_pass(), [slot_of(3, ["yy"]), slot_of(4, ["ee", "EE"])])
  expect pass.recovered.last() == first_pass().recovered.last() and pass.needs_attention()
  expect conflicts_of(pass) == ["3: xx yy, settled", "4: ee ee EE"]
  expect conflicts_of(refill(pass, [slot_of(1, ["bb"])])) == conflicts_of(pass)
  expect conflicts_of(refill(pass, [slot_of(4, ["EE"], minute: 2)]))[1] == "4: ee ee EE EE"
  expect conflicts_of(refill(pass, [slot_of(4, ["ee"], minute: 2)]))[1] == "4: ee ee EE, settled"
}

test "a settled conflict opens again if its frame is replayed with other bytes" {
  settled = refill(first_pass(), [slot_of(3, ["yy"])])
  expect conflicts_of(refill(settled, [slot_of(3, ["yy"])])) == ["3: xx yy, settled"]
  pass = refill(settled, [slot_of(3, ["xx"])])
  expect conflicts_of(pass) == ["3: xx yy xx"] and pass.recovered == settled.recovered
}

test "a repeat of an extra frame neither settles its conflict nor joins it, but can reopen it" {
  pass = refill(first_pass(), [slot_of(4, ["ee", "EE"])])
  expect refill(pass, [slot_of(4, [each("ee", "EE")])]) == pass
  settled = refill(pass, [slot_of(4, ["ee"], minute: 2)])
  expect refill(settled, [slot_of(4, ["ee"])]) == settled
  expect refill(settled, [slot_of(4, ["EE"])]) == pass
}

test "a repeat still keeps a new copy with other bytes from settling a conflict" {
  pass = refill(first_pass(), [slot_of(3, ["zz"])])
  expect conflicts_of(refill(pass, [slot_of(3, ["zz", "xx"])])) == ["3: xx yy zz xx"]
}

test "only the messages that this fill added are new" {
  pass = refill(refill(first_pass(), [slot_of(1, ["bb"])]), [slot_of(2, ["cc"])])
  expect pass.extracted.messages.map(message => copy report.message_line(pass, message).trim_end())
    == [
      `{"first_frame":"0/0/0","last_frame":"0/0/0","time_us":0,"hex":"6161"}`,
      `{"first_frame":"0/0/1","last_frame":"0/0/1","time_us":10000,"hex":"6262"}`,
      `{"first_frame":"0/0/2","last_frame":"0/0/2","time_us":20000,"hex":"6363","new":true}`,
      `{"first_frame":"0/0/4","last_frame":"0/0/4","time_us":40000,"hex":"6565"}`,
    ]
}

test "a filled frame is timed from its request, to the nearest microsecond, even before 1970" {
  valid = [received(:a, Sighting { time: 100, counter: 5 })]
  damaged = [offered(:b, Sighting { time: 0, counter: 0 })]
  timing = Timing { period_ns: 55_400, tolerance: 1000 }
  pass = reconstruct(timing, 12, Downloaded { valid, damaged })
  expect pass.requests.map(range => range.time) == [-177]

  filled = refill(pass, List.filled_by(5, counter => slot_of(u16(counter), ["ok"])))
  expect filled.recovered.map(frame => frame.time) == [-177, -122, -66, -11, 45, 100]
}

// ## Generated streams, most of them malformed

type Small = u8 where it <= 6
type Offset = u16 where it < 4
type Arrival = first | replay | never_heard

data Drawn { data: [Small; 4], first_message: Offset?, arrival: Arrival }

fn messages_of(pass: Pass) -> List<(Place, Size, List<u8>)> {
  pass.extracted.messages.map(message => {
    (pass.recovered[message.start.frame].place, message.start.offset, message.bytes)
  })
}

test "a fill keeps every message, and marks just the others as new" (drawn: List<Drawn>) {
  var valid: List<Reception> = [copy_of(0, "aa")], replayed = List<Slot>()
  for i, each in drawn {
    // Zeros make lengths that are short enough to end within the pass.
    data = each.data.map(byte => if byte % 2 == 0 { u8(0) } else { byte })
    reception = received(:a, heard(u16(i + 1), 10 * (i + 1)), data, each.first_message else 0xffff)
    match each.arrival {
      :first => valid.push(reception)
      :replay =>
        replayed.push(Slot { place: Place { boot: 0, number: i + 1 }, copies: [reception] })
      :never_heard => {}
    }
  }

  valid.push(copy_of(u16(drawn.size + 1), "zz"))
  before = reconstruct(usual, 12, Downloaded { valid })
  after = refill(before, replayed)
  var kept = copy after
  kept.extracted.messages.retain(message => not after.is_new(message))
  expect messages_of(kept) == messages_of(before)

  at_once = reconstruct(usual, 12, Downloaded { valid: valid + replayed.map(s => s.copies[0]) })
  expect after.extracted == at_once.extracted and after.requests == at_once.requests
}

// ## Generated replays of one frame, which often share their copies

// In steps of half the tolerance, so that copies are often just at its edge.
type Delay = Int where 0 <= it <= 6
type Spelling = xx | yy | zz

data Echo { station: Station, delay: Delay, spelling: Spelling }

fn Echo.reception(self, counter: u16) -> Reception {
  sighting = heard(counter, 10 * Int(counter) + 50 * @delay)
  received(@station, sighting, concat([[u8(0), 2], @spelling.name]))
}

test "a conflict is only settled for bytes that were heard twice, more than the tolerance apart" (
  replays: List<(Echo, Echo?)>,
) {
  var pass = first_pass(), hearings = copy pass.conflicts[0].copies
  for (one, other) in replays {
    var copies: List<Reception> = [one.reception(3)]
    if other is some(echo) { copies.push(echo.reception(3)) }
    hearings.extend(copies)
    pass = refill(pass, [Slot { place: pass.conflicts[0].place, copies }])
    if not pass.is_settled(pass.conflicts[0]) { continue }

    delivered = pass.recovered[1].reception.frame
    times = hearings.filter(each => each.frame == delivered).map(each => each.listing.sighting.time)
    expect times.any(early => times.any(late => late - early > usual.tolerance))
  }
}
