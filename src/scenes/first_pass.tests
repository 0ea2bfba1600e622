// Merging a first pass, and finding where it ends.
import server/scenarios { CommandResult, Peers, run_command }
import ../helpers { frame_bytes, garbled }
import ../index { Station }
import ../main { with_stations }
import ./commands { arguments, expect_merged, expect_refusal, lines_of, requested }
import ./frames { holding, sent }
import ./samples { expect_short_pass_saved, record_short_pass }
import ./stations { Stations, clear_stations, recently, record, record_at_both, record_numbers }

with scenarios
with Peers = Stations {}

test "it merges a pass, and fetches a second copy of just the damaged frame" {
  record_short_pass()
  with_stations(() => {
    stdout = """
      frames:    4 recovered, 2 from a and 2 from b
      damaged:   1 fetched, 1 replaced by another copy
      conflicts: 0
      restarts:  0
      messages:  3 recovered, 1 cut short, 0 malformed
      requests:  1

      """
    expect run_command(arguments()) == CommandResult { stdout }
    expect_short_pass_saved()
    expect Peers.served.sorted() == [("a", 0), ("a", 1), ("a", 2), ("b", 0), ("b", 2)]
  })
}

test "a conflict is saved, and the exit code says so" {
  record(:a, 0, holding(7, "this.."), quality: 100)
  record(:b, 0, holding(7, "that.."), quality: 1)
  with_stations(() => {
    expect run_command(arguments()).exit_code == 1
    expect lines_of("conflicts").size == 1 and lines_of("messages").is_empty()
    expect lines_of("requests") == [`{"from":"0/0/7","until":"0/0/8","frames":1,"time_us":0}`]
  })
}

test "a dropout that's filled with zeros isn't fetched a frame at a time" {
  clear_stations(period_us: 55.0)
  for i in 0..200 {
    is_lost = 10 <= i < 190
    bytes = if is_lost { List.filled(16, u8(0)) } else { sent(i) }
    record(:a, recently + i * 55, bytes)
  }

  with_stations(() => {
    expect run_command(arguments()).exit_code == 0
    expect lines_of("messages").size == 20 and lines_of("requests").size == 1
    expect Peers.ranges <= 3
  })
}

test "recordings that can't be merged are refused" {
  with_stations(() => {
    expect_refusal(arguments(), 4, "neither station has a valid frame")
    Peers.b.index.frame_period_us = 20_000.0
    expect_refusal(arguments(), 4, "the stations disagree")
  })
}

test "stations that disagree about the size of a frame are refused" {
  (small, large) = each((Station.a, Station.b), (Station.b, Station.a))
  record_numbers(small, 0, 9)
  edit index = if large == :a { Peers.a.index } else { Peers.b.index }
  index.frame_size = 32
  record(large, recently + 100_000, frame_bytes(10, 0, List.filled(24, u8(0))))
  with_stations(() => expect_refusal(arguments(), 4, "the stations disagree about the size"))
}

// ## A period with a fraction

// At 55.4 us a frame, nobody hears the 22 s in the middle.
fn record_with_fractional_period() {
  clear_stations(period_us: 55.4)
  record_numbers(:a, 0, 9)
  record_numbers(:b, 400_000, 400_009)
}

test "a period with a fraction doesn't turn a long gap into a restart" {
  record_with_fractional_period()
  Peers.b.index.frame_period_us = each(55.4, 55.40000001, 55.3996, 55.4004)
  with_stations(() => {
    expect expect_merged(frames: 20).contains("restarts:  0")
    expect lines_of("requests")
      == [`{"from":"0/0/10","until":"0/6/6784","frames":399990,"time_us":1800000000000554}`]
  })
}

test "periods that differ by a nanosecond once they're rounded are refused" {
  record_with_fractional_period()
  Peers.b.index.frame_period_us = each(55.401, 55.4006, 55.3994)
  with_stations(() => expect_refusal(arguments(), 4, "the stations disagree"))
}

// ## The ends of the pass

test "a garbled counter in mid-recording requests nothing, even if it fits the clocks" {
  clear_stations(period_us: 55.0)
  quality_at_b = each(10, 90)  // At 90, none of station a's intact copies is fetched.
  for i in 0..6 {
    bytes = holding(256 + i, "same..")
    record(:a, recently + i * 55, if i == 3 { garbled(bytes, 0) } else { bytes })
    record(:b, recently + i * 55, bytes, quality_at_b)
  }

  with_stations(() => {
    expect run_command(arguments()).exit_code == 0
    expect lines_of("messages").size == 6 and lines_of("requests").is_empty()
  })
}

// Both stations hear frames 0 to 9, and noise so many milliseconds after frame 0.
fn record_with_noise(noise: [(Station, Int)]) {
  clear_stations()
  bytes = List.filled_by(16, i => u8(7 + i))
  for (station, ms) in noise.filter(each => each.1 < 0) {
    record(station, recently + 1000 * ms, bytes)
  }

  for number in 0..=9 { record_at_both(recently + 10_000 * number, sent(number)) }
  for (station, ms) in noise.filter(each => each.1 > 0) {
    record(station, recently + 1000 * ms, bytes)
  }
}

test "noise that's cut off by more than 10 s of silence is damaged, but requests nothing" {
  record_with_noise([(:a, each(-3_600_000, -10_010, 10_100))])
  with_stations(() => {
    expect_refusal("{arguments()} --max-gap 10s", 4, "raise --max-gap")
    summary = expect_merged(frames: 10)
    expect summary.contains("damaged:   1 fetched") and summary.contains("requests:  0")
  })
}

test "noise that's 10 s from the pass still moves its end" {
  (ms, request) = each((-10_000, "0/-1/64536 until 0/0/0"), (10_090, "0/0/10 until 0/0/1010"))
  record_with_noise([(:a, ms)])
  with_stations(() => {
    _ = expect_merged(frames: 10)
    expect requested() == [request]
  })
}

test "noise at either station breaks a silence" {
  record_with_noise([(:a, -60_000), (:a, -16_000), (:b, -8000)])
  with_stations(() => {
    expect expect_merged(frames: 10).contains("damaged:   3 fetched")
    expect requested() == ["0/-1/63936 until 0/0/0"]
  })
}
