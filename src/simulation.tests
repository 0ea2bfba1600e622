// A satellite and two stations' receivers, which know what was really sent. Nothing here uses the
// code that merges a pass.
import codec
import ./helpers { frame_bytes, garbled }
import ./index { Quality, Station }

pub const tolerance = 100_000
pub const tolerance_ns = 1000 * tolerance

// At the fastest, a cycle is only just longer than twice the tolerance.
pub table Rate       | period_ns: Int {
  usual              | 10_000_000
  fast               | 55_000
  fastest            | 4_000
  slow               | 150_000_000
  fractional         | 55_400
  fastest_fractional | 3_052
  slow_fractional    | 33_333_333
}

type DataSize = Int where 3 <= it <= 300
pub type Skew = Int where -100_000 <= it <= 100_000
type Percent = Int where 0 <= it <= 100

// Station b's clock is `skew` ahead of a's. If `has_jitter`, each time is also late by up to what
// is left of the tolerance.
pub data Link { rate: Rate, data_size: DataSize, skew: Skew, has_jitter: Bool }

pub type Fate = good | also_good | lost | bad_data | bad_counter | bad_checksum

// What becomes of a frame at one station. `bit` is the one that a bad counter has flipped.
pub data Hearing { fate: Fate, jitter: Percent, bit: u8 }

// What happens before a message: nothing, a stretch that nobody hears, or a restart.
pub type Interlude = nothing | short_gap | whole_cycle | gap_to_wrap | restart

// A message that fills two frames. If `b_differs`, station b hears other valid bytes in the first.
pub data Step {
  interlude: Interlude,
  at_a: [Hearing; 2],
  at_b: [Hearing; 2],
  quality_at_b: Quality,
  b_differs: Bool,
}

pub data Heard {
  station: Station,
  record: Int,
  time: Int,
  bytes: List<u8>,
  quality: Quality,
  fate: Fate,
}

pub fn Heard.is_intact(self) -> Bool { @fate is :good | :also_good }

// The two have the same counter and the same checksum, which is all that an index shows.
pub fn Heard.looks_like(self, other: Heard) -> Bool {
  @bytes[..2] == other.bytes[..2] and @bytes.last_items(4) == other.bytes.last_items(4)
}

pub data SentFrame { boot: Int, number: Int, time_ns: Int, copies: List<Heard> = [] }

pub fn SentFrame.has_valid_copy(self) -> Bool { @copies.any(each => each.is_intact()) }

pub fn SentFrame.is_conflict(self) -> Bool {
  @copies.count(each => each.is_intact()) == 2 and @copies[0].bytes != @copies[1].bytes
}

pub fn SentFrame.is_recoverable(self) -> Bool { @has_valid_copy() and not @is_conflict() }

// `frames` are those that either station heard, and `messages` those that can be recovered.
pub data Truth {
  frames: List<SentFrame> = [],
  messages: List<Text> = [],
  records: [Int; 2] = [0, 0],
}

// The frames that can be recovered, as they were sent.
pub fn Truth.recoverable_bytes(self) -> List<u8> {
  @frames
    .filter(frame => frame.is_recoverable())
    .flat_map(frame => frame.copies.filter(each => each.is_intact())[0].bytes)
}

fn Truth.hear(
  edit self,
  edit frame: SentFrame,
  link: Link,
  station: Station,
  hearing: Hearing,
  sent: [u8],
  quality: Quality,
) {
  bytes = match hearing.fate {
    :good | :also_good => copy sent
    :lost => return
    :bad_data => garbled(sent, sent.size - 5)
    :bad_counter => garbled(sent, Int(hearing.bit) / 8 % 2, bit: hearing.bit % 8)
    :bad_checksum => garbled(sent, sent.size - 1)
  }

  jitter = if link.has_jitter { (tolerance - link.skew.abs()) * hearing.jitter / 100 } else { 0 }
  error = jitter + if station == :b { link.skew } else { 0 }

  // A stamp is in whole microseconds. It's rounded up, unless that would go beyond the tolerance.
  latest = frame.time_ns / 1000 + min(link.skew, 0) + tolerance
  time = min(frame.time_ns.ceil_div(1000) + error, latest)
  edit record = @records[Int(station)]
  frame.copies.push(Heard { station, record, time, bytes, quality, fate: hearing.fate })
  record += 1
}

pub fn transmit(link: Link, steps: [Step]) -> Truth {
  var truth = Truth {}, boot = 0, number = 65_531, time_ns = 1_000_000_000
  size = link.data_size
  for serial, step in steps {
    unheard = match step.interlude {
      :nothing | :restart => 0
      :short_gap => 3
      :whole_cycle => 65_534  // The last message's counters come around again.
      :gap_to_wrap => 65_535 - number % 65_536
    }

    number += unheard
    time_ns += unheard * link.rate.period_ns
    if step.interlude == :restart {
      boot += 1
      number = 0
      time_ns += 2 * tolerance_ns + 1000
    }

    // Half of the frames have the same bytes in every cycle.
    body = concat([List.filled(2 * size - 4, u8(1)), u16(serial).be_bytes()])
    stream = concat([u16(body.size).be_bytes(), body])
    var is_whole = true
    for half in 0..2 {
      counter = u16(number % 65_536)
      data = stream[half * size..][..size]
      sent = frame_bytes(counter, if half == 0 { 0 } else { 0xffff }, data)
      differs = step.b_differs and half == 0 and step.at_a[0].fate == :good
      at_b = if differs { frame_bytes(counter, 0, garbled(data, 2, bit: 7)) } else { sent }

      var frame = SentFrame { boot, number, time_ns }
      truth.hear(edit frame, link, :a, step.at_a[half], sent, 50)
      truth.hear(edit frame, link, :b, step.at_b[half], at_b, step.quality_at_b)
      is_whole = is_whole and frame.is_recoverable()
      if not frame.copies.is_empty() { truth.frames.push(frame) }
      number += 1
      time_ns += link.rate.period_ns
    }

    if is_whole { truth.messages.push(codec.hex(body)) }
  }

  truth
}

// ## When the clocks should be refused

fn Heard.data(self) -> [u8] { @bytes[4..@bytes.size - 4] }

pub fn distinctive_copies(copies: [Heard]) -> List<Heard> {
  valid = copies.filter(each => each.is_intact())
  valid.filter(one => {
    not valid.any(other => other.data() == one.data() and other.bytes[..2] != one.bytes[..2])
  })
}

// How far b's clock seems ahead, by each pair of listings of a distinctive frame.
pub fn Truth.clock_leads(self) -> List<Int> {
  copies = @frames.flat_map(frame => frame.copies)
  distinctive = distinctive_copies(copies)
  listed = copies.filter(each => distinctive.any(one => one.looks_like(each)))
  listed.filter(each => each.station == :a).flat_map(at_a => {
    listed
      .filter(each => each.station == :b and each.looks_like(at_a))
      .map(at_b => at_b.time - at_a.time)
  })
}

pub fn is_wrong_clock(leads: [Int]) -> Bool {
  not leads.is_empty() and leads.all(lead => lead.abs() > tolerance)
}

// ## What should be requested

pub data Point { boot: Int, number: Int, time_ns: Int }

fn SentFrame.start(self) -> Point { Point { boot: @boot, number: @number, time_ns: @time_ns } }

fn SentFrame.end(self, period_ns: Int) -> Point {
  Point { boot: @boot, number: @number + 1, time_ns: @time_ns + period_ns }
}

// The frames from `from` up to but not including `until`.
pub data Gap { from: Point, until: Point, is_from_known: Bool = true, is_until_known: Bool = true }

// How far out an unknown end may be. It's measured between two stamps that may disagree by the
// tolerance, and those may be as far again from the true time.
pub fn widest_error(period_ns: Int) -> Int { 2 * tolerance_ns + period_ns }

// Whether an end of the pass can be known exactly, given its frames from that end inward. It can't
// if a restart hides its distance from a valid copy, or if a recording ends in a garbled counter.
fn is_known(frames: [SentFrame]) -> Bool {
  copies = frames.flat_map(frame => frame.copies)
  frames.first_where(frame => frame.has_valid_copy())?.boot == frames[0].boot
    and Station.all.all(station => {
      first = copies.first_where(each => {
        each.station == station and (each.is_intact() or each.fate == :bad_counter)
      })

      first?.fate != :bad_counter
    })
}

// A gap at an unknown end may be left out, if it's so short that it may not be there.
fn Truth.may_leave_out(self, gap: Gap, period_ns: Int) -> Bool {
  not (gap.is_from_known and gap.is_until_known)
    and gap.until.time_ns - gap.from.time_ns <= widest_error(period_ns)
    and not @frames.any(
      frame => frame.is_conflict() and gap.from.time_ns <= frame.time_ns < gap.until.time_ns
    )
}

// The frames that are heard in a burst with a valid copy. Over 10 s of silence ends a burst.
fn Truth.frames_of_pass(self) -> List<SentFrame> {
  var bursts = List<List<Heard>>()
  for heard in @frames.flat_map(frame => frame.copies).sorted_by(each => each.time) {
    if edit bursts.last() is some(burst) and heard.time - burst[burst.size - 1].time <= 10_000_000 {
      burst.push(heard)
    } else {
      bursts.push([heard])
    }
  }

  kept = bursts.filter(burst => burst.any(each => each.is_intact())).flat_map(burst => burst)
  @frames
    .map(frame => SentFrame { ..frame, copies: frame.copies.filter(each => kept.has(each)) })
    .filter(frame => not frame.copies.is_empty())
}

// Returns each list of requests that would be right. There's only one if both ends are known.
pub fn Truth.right_requests(self, period_ns: Int) -> List<List<Gap>> {
  frames = @frames_of_pass()
  var gaps = List<Gap>()
  var rest = Gap {
    from: frames[0].start(),
    until: frames[frames.size - 1].end(period_ns),
    is_from_known: is_known(frames),
    is_until_known: is_known(frames.reversed()),
  }

  for frame in @frames.filter(each => each.is_recoverable()) {
    gaps.push(Gap { ..rest, until: frame.start(), is_until_known: true })
    rest = Gap { ..rest, from: frame.end(period_ns), is_from_known: true }
  }

  gaps.push(rest)
  gaps.retain(gap => gap.from != gap.until or not (gap.is_from_known and gap.is_until_known))

  var lists: List<List<Gap>> = [[]]
  for gap in gaps {
    with_it = lists.map(list => list + [gap])
    lists = if @may_leave_out(gap, period_ns) { with_it + lists } else { with_it }
  }

  lists
}
