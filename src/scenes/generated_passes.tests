// Generated passes, compared with what the satellite really sent.
import json
import server/scenarios { Peers, read_file_bytes, run_command }
import ../index { Quality, Station }
import ../main { with_stations }
import ../simulation { Gap, Link, Skew, Step, Truth, is_wrong_clock, tolerance_ns, widest_error }
import ./commands { SavedConflict, SavedRequest, arguments, expect_refusal, lines_of }
import ./frames { idle }
import ./stations { Stations, record, record_all, turn_of }

with scenarios
with Peers = Stations {}

// Only counters are compared, since boots and cycles are numbered from what was heard.
fn names(label: Str, number: Int) -> Bool { label.ends_with("/{number % 65_536}") }

fn expect_conflicts(truth: Truth) {
  saved = lines_of("conflicts").map(line => json.decode<SavedConflict>(line))
  conflicts = truth.frames.filter(frame => frame.is_conflict())
  expect saved.size == conflicts.size
  for i, frame in conflicts {
    expect names(saved[i].frame, frame.number)
    expect saved[i].copies.map(each => (Int(each.station), each.record)).sorted()
      == frame.copies.map(each => (Int(each.station), each.record))
  }
}

// A copy is fetched unless one that looks the same has already turned out to be valid.
fn expect_fetches(truth: Truth) {
  expect Set.of(Peers.served).size == Peers.served.size
  for frame in truth.frames {
    for heard in frame.copies {
      has_substitute = frame.copies.any(other => {
        other.is_intact()
          and other.looks_like(heard)
          and turn_of(other) is some(turn)
          and turn < (turn_of(heard) else Peers.served.size)
      })

      expect (turn_of(heard) is none) == has_substitute
    }
  }
}

// An end that can't be known exactly is compared by its time.
fn is_request_for(saved: SavedRequest, gap: Gap, period_ns: Int) -> Bool {
  rounding = if period_ns % 1000 == 0 { 0 } else { 500 }
  slack = if gap.is_from_known { tolerance_ns } else { widest_error(period_ns) }
  if (1000 * saved.time_us - gap.from.time_ns).abs() > slack + rounding { return false }
  if gap.is_from_known and not names(saved.from, gap.from.number) { return false }
  if gap.is_until_known and not names(saved.until, gap.until.number) { return false }

  // A restart has no count, unless it happened to look like a wrap.
  frames = saved.frames else return gap.from.boot != gap.until.boot
  if gap.is_from_known and gap.is_until_known and gap.from.boot == gap.until.boot {
    return frames == gap.until.number - gap.from.number
  }

  restarts = gap.until.boot - gap.from.boot
  error = 1000 * saved.time_us + frames * period_ns - gap.until.time_ns
  error.abs() <= widest_error(period_ns) + restarts * 2 * tolerance_ns + rounding
}

fn expect_requests(truth: Truth, period_ns: Int) {
  saved = lines_of("requests").map(line => json.decode<SavedRequest>(line))
  expect truth.right_requests(period_ns).any(gaps => {
    gaps.size == saved.size
      and List.filled_by(gaps.size, i => is_request_for(saved[i], gaps[i], period_ns)).all(ok => ok)
  })
}

test "the output matches what was sent" (link: Link, steps: List<Step>) {
  truth = simulation.transmit(link, steps)
  record_all(link, truth)
  recoverable = truth.frames.count(frame => frame.is_recoverable())
  conflicts = truth.frames.count(frame => frame.is_conflict())
  with_stations(() => {
    command = "{arguments()} --max-gap 10000h"  // A few slow cycles take more than a day.
    if recoverable + conflicts == 0 { return expect_refusal(command, 4, "has a valid frame") }

    // The clocks are right, but a real repeat can look just like a wrong one.
    if is_wrong_clock(truth.clock_leads()) { return expect_refusal(command, 4, "clock seems") }

    outcome = run_command(command)
    expect outcome.exit_code == if conflicts > 0 { 1 } else { 0 }
    expect outcome.stdout.starts_with("frames:    {recoverable} recovered")
    expect lines_of("messages").map(line => copy json.parse(line).at("hex").text())
      == truth.messages
    expect read_file_bytes("out/frames.bin") == truth.recoverable_bytes()
    expect_conflicts(truth)
    expect_requests(truth, link.rate.period_ns)
    expect_fetches(truth)
  })
}

test "if no frame is damaged, each is fetched once" (
  hearers: List<Station?>,
  skew: Skew,
  quality: Quality,
) {
  for number, only in hearers + [none] {
    bytes = idle(number)
    if only != :b { record(:a, 1_000_000 + number * 10_000, bytes) }
    if only != :a {
      record(:b, 1_000_000 + number * 10_000 + skew, bytes, quality)
    }
  }

  with_stations(() => {
    expect run_command(arguments()).exit_code == 0
    expect Peers.served.size == hearers.size + 1 and lines_of("requests").is_empty()
  })
}
