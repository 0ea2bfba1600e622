// Which times are refused in a first pass, and which are believed.
import server/scenarios { Peers, run_command }
import ../index { Station }
import ../main { with_stations }
import ../simulation { Link, Step, is_wrong_clock, tolerance }
import ./commands { arguments, expect_merged, expect_refusal, has_folder, lines_of }
import ./frames { holding }
import ./stations { Recording, Stations, recently, record, record_all, record_numbers }

with scenarios
with Peers = Stations {}

// ## Times that can't be right

test "a silence may be as long as --max-gap, and no longer" {
  record_numbers(:a, 0, 0)
  record_numbers(:b, 1500, 1500)
  with_stations(() => {
    expect_refusal("{arguments()} --max-gap {each("14s", "14999ms")}", 4, "raise --max-gap")
    expect run_command("{arguments()} --max-gap 15s").exit_code == 0
  })
}

// Five frames in a row, of which one has the wrong time.
fn record_with_wrong_time(station: Station, wrong: Int, time: Int) {
  for i in 0..5 {
    stamp = if i == wrong { time } else { recently + i * 10_000 }
    record(station, stamp, holding(500 + i, "same.."))
  }
}

test "a frame that's stamped in 1970 or in the far future isn't taken for a restart" {
  record_with_wrong_time(each(Station.all), each(0..5), each(0, 2 * recently))
  with_stations(() => expect_refusal(arguments(), 4, "check the clocks"))
}

test "a time that's out of order in its recording is refused, even if it's a whole cycle out" {
  record_with_wrong_time(:b, 2, recently + 20_000 - each(60_000_000, 655_360_000))
  with_stations(() => {
    expect_refusal(arguments(), 4, "station b lists record 1 at time 1800000000010000 before")
  })
}

test "a station whose clock was never set is refused, until --max-gap allows for it" {
  record(:a, 0, holding(500, "same.."))
  is_shared = each(false, true)
  record(:b, recently, holding(if is_shared { 500 } else { 501 }, "same.."))
  with_stations(() => {
    expect_refusal(arguments(), 4, "until 1800000000000000; check the clocks, or raise --max-gap")
    command = "{arguments()} --max-gap 500000h"
    if is_shared {
      return expect_refusal(command, 4, "seems 1800000000000000 microseconds ahead")
    }

    expect run_command(command).exit_code == 0
  })
}

test "counters and times that contradict each other are refused, though no frame is distinctive" {
  record(:a, 0, holding(500, "same.."))
  record(:b, 2_000_000, holding(500, "same.."))
  record(:b, 2_010_000, holding(501, "same.."))
  with_stations(() => {
    expect_refusal(arguments(), 4, "counter 500 at time 2000000 doesn't fit with 500 at 0")
  })
}

// ## Clocks that disagree

test "a clock that's far out is refused, until the tolerance allows for it" {
  record(:a, 0, holding(500, "same.."))
  record(:b, 2_000_000, holding(500, "same.."))
  with_stations(() => {
    expect_refusal(arguments(), 4, "station b's clock seems 2000000 microseconds ahead of a's")
    expect run_command("{arguments()} --tolerance 2s").exit_code == 0
    expect lines_of("messages").size == 1
  })
}

test "a wrong clock doesn't deliver the shared frames twice" {
  ahead = each(3_600_000_000, 655_360_000, 18_000_000, -3_600_000_000)
  record_numbers(:a, 0, 9)
  record_numbers(:b, 5, 14, ahead)
  with_stations(() => {
    expect_refusal(arguments(), 4, "station b's clock seems {ahead} microseconds ahead of a's")
    expect not has_folder("out")
  })
}

test "a clock may be ahead by the whole tolerance" {
  record_numbers(:a, 0, 9)
  record_numbers(:b, 5, 14, ahead: 100_000)
  with_stations(() => {
    _ = expect_merged(frames: 15)
    expect lines_of("messages").size == 15 and lines_of("requests").is_empty()
  })
}

test "idle frames that repeat a cycle later aren't taken for a wrong clock" {
  record_numbers(:a, 0, 9, message: "idle..")
  record_numbers(:b, 65_536, 65_545, message: "idle..")
  with_stations(() => {
    _ = expect_merged(frames: 20)
    expect lines_of("requests")
      == [`{"from":"0/0/10","until":"0/1/0","frames":65526,"time_us":1800000000100000}`]
  })
}

test "a real repeat of a distinctive frame is refused, unless another shows the clocks to agree" {
  record_numbers(:a, 0, 9)
  record_numbers(:b, 65_536, 65_536, message: "\0\0\0\0\0\0")
  with_stations(() => {
    expect_refusal(arguments(), 4, "seems 655360000 microseconds ahead")
    Peers.b = Recording {}
    record_numbers(:b, 9, 9)
    record_numbers(:b, 65_536, 65_536, message: "\0\0\0\0\0\0")
    _ = expect_merged(frames: 11)
  })
}

test "a frame is shared if both indexes list it, even if one copy is damaged" {
  record_numbers(:a, 5, 5)
  record_numbers(:b, 5, 5, ahead: 3_600_000_000)
  edit recording = if each(Station.all) == :a { Peers.a } else { Peers.b }
  recording.bytes[8] ^= 1
  with_stations(() => expect_refusal(arguments(), 4, "seems 3600000000 microseconds ahead"))
}

test "idle frames that line up don't vouch for a clock that's a cycle out" {
  record_numbers(:a, 0, 0)
  record_numbers(:a, 65_537, 65_538, message: "idle..")
  record_numbers(:b, 0, 0, ahead: 655_360_000)
  record_numbers(:b, 1, 2, ahead: 655_360_000, message: "idle..")
  with_stations(() => expect_refusal(arguments(), 4, "seems 655360000 microseconds ahead"))
}

type ClockError = slight | whole_cycle | hour

test "the clocks are refused just if they agree on no distinctive frame that the stations share" (
  link: Link,
  steps: List<Step>,
  fast_station: Station,
  error: ClockError,
) {
  truth = simulation.transmit(link, steps)
  record_all(link, truth)
  ahead = match error {
    :slight => tolerance - link.skew.abs() + 1
    :whole_cycle => 65_536 * link.rate.period_ns / 1000
    :hour => 3_600_000_000
  }

  edit index = if fast_station == :a { Peers.a.index } else { Peers.b.index }
  for edit entry in index.frames { entry.time_us += ahead }
  leads =
    truth.clock_leads().map(lead => if fast_station == :b { lead + ahead } else { lead - ahead })
  with_stations(() => {
    outcome = run_command("{arguments()} --max-gap 10000h")
    if is_wrong_clock(leads) {
      expect outcome.exit_code == 4 and not has_folder("out")
      expect leads.any(lead => outcome.stderr.contains("clock seems {lead} microseconds ahead"))
    } else {
      expect not outcome.stderr.contains("clock seems")
    }
  })
}
