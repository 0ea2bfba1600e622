// Filling a pass from a replay, and where the replay's frames go.
import tasks
import server/scenarios { Peers, read_file_bytes, run_command }
import ../helpers { frame_bytes, garbled }
import ../main { with_stations }
import ./commands {
  arguments, expect_filled, expect_refusal, files_of, filling, has_folder, lines_of, new_messages,
  requested,
}
import ./frames { rebooted, sent }
import ./samples { save_restarted_pass }
import ./stations {
  Stations, clear_stations, recently, record, record_at_both, record_first_pass, record_replay,
  replay_start,
}

with scenarios
with Peers = Stations {}

// Each message is 14 bytes, and fills two frames.
fn half_message(number: Int) -> List<u8> {
  stream = concat([[u8(0), 14], List.filled(14, u8(number / 2))])
  frame_bytes(u16(number), if number % 2 == 0 { 0 } else { 0xffff }, stream[number % 2 * 8..][..8])
}

test "a replay fills a pass, and a second replay fills that" {
  record_first_pass(9, [3, 4, 7], half_message)
  with_stations(() => {
    expect run_command(arguments("first")).stdout.contains("messages:  2 recovered")
    record_replay([half_message(3), garbled(half_message(4), 8)], [half_message(4)])
    expect expect_filled(filling(), "2 of 3") == """
      frames:    9 recovered, 8 from a and 1 from b
      damaged:   1 fetched, 1 replaced by another copy
      conflicts: 0
      restarts:  0
      messages:  4 recovered, 1 cut short, 0 malformed
      requests:  1
      filled:    2 of 3

      """
    expect requested() == ["0/0/7 until 0/0/8"]
    expect new_messages() == [("0/0/2", recently + 20_000), ("0/0/4", recently + 40_000)]

    again = run_command(filling("out", "again"))
    expect again.exit_code == 4 and again.stderr.contains("doesn't fit") and not has_folder("again")

    record_replay([half_message(7)])
    expect expect_filled(filling("out", "whole"), "1 of 1").contains("damaged:   0 fetched")
    expect requested("whole").is_empty() and lines_of("messages", "whole").size == 5
    expect new_messages("whole") == [("0/0/6", recently + 60_000)]
    expect read_file_bytes("whole/frames.bin")
      == List.filled_by(10, half_message).flat_map(bytes => bytes)
  })
}

test "a range across a restart stays requested" {
  with_stations(() => {
    save_restarted_pass()
    summary = expect_filled(filling(), "2 of 2")
    expect summary.starts_with("frames:    18 recovered") and summary.contains("restarts:  1")
    expect requested() == ["0/0/10 until 1/0/2"]
  })
}

test "a replay may have any pace and period" {
  with_stations(() => {
    save_restarted_pass()
    clear_stations(period_us: each(1.0, 55.4, 4_000_000_000.0))
    record(:a, replay_start, sent(4))
    record(:a, replay_start + each(0, 1, 3_600_000_000), rebooted(6))
    _ = expect_filled(filling(), "2 of 2")
    expect new_messages() == [("0/0/4", recently + 40_000), ("1/0/6", recently + 3_160_000)]
  })
}

// ## One counter that's requested in two cycles

test "only order tells apart two frames that were requested with one counter" {
  set_time_limit(120s)
  record_first_pass(65_550, [5, 9, 65_541], sent)
  with_stations(() => {
    expect run_command(arguments("first")).exit_code == 0
    record_replay([sent(65_541)])
    _ = expect_filled(filling(out: "alone"), "0 of 3")
    expect lines_of("requests", "alone") == lines_of("requests", "first")

    record_replay([sent(9), sent(65_541)])
    _ = expect_filled(filling(out: "after"), "2 of 3")
    expect requested("after") == ["0/0/5 until 0/0/6"]

    record_replay([sent(5), sent(5), sent(9)])
    _ = expect_filled(filling(out: "before"), "2 of 3")
    expect requested("before") == ["0/1/5 until 0/1/6"]

    record_replay([sent(9)], [sent(65_541)], delay: 100_000)
    _ = expect_filled(filling(out: "near"), "1 of 3")
    record_replay([sent(9)], [sent(65_541)], delay: 100_001)
    _ = expect_filled(filling(out: "apart"), "1 of 3")

    record_replay([sent(9), sent(65_541), sent(9)])
    expect_refusal(filling(), 4, "doesn't fit")
    record_replay([sent(9)], [sent(9)], delay: 18_000_000)
    expect_refusal(filling(), 4, "18000000")
  })
}

test "a damaged entry counts even if its only valid twin would otherwise be skipped" {
  for n in [4, 6, 7, 8, 10, 65_540, 65_542] { record_at_both(recently + 10_000 * n, sent(n)) }
  with_stations(() => {
    expect run_command(arguments("first")).exit_code == 0
    clear_stations()
    record(:a, replay_start, sent(9))
    record(:a, replay_start + 90_000, sent(9))
    record(:b, replay_start + 150_000, garbled(sent(9), 8))
    record(:b, replay_start + 100_000, sent(65_541))
    _ = expect_filled(filling(), "2 of 65532")
    expect new_messages().map(message => message.0) == ["0/0/9", "0/1/5"]
  })
}

test "a clock that no shared frame has checked doesn't place the other station's entries" {
  set_time_limit(120s)
  record_first_pass(65_550, [5, 9, 65_541], sent)
  with_stations(() => {
    expect run_command(arguments("first")).exit_code == 0
    for (out, delay) in [("behind", -190_000), ("ahead", 100_001)] {
      record_replay([sent(9)], [sent(65_541)], delay)
      _ = expect_filled(filling(out: out), "1 of 3")
      expect requested(out) == ["0/0/5 until 0/0/6", "0/1/5 until 0/1/6"]
    }

    record_replay([sent(9)], [sent(9), sent(65_541)])
    _ = expect_filled(filling(), "2 of 3")
    expect requested() == ["0/0/5 until 0/0/6"]
  })
}

test "one shared frame lets a clock place the other's entries, and it can refuse them with none" {
  set_time_limit(120s)
  record_first_pass(65_550, [3, 5, 9, 65_541], sent)
  with_stations(() => {
    expect run_command(arguments("first")).exit_code == 0
    for (out, at_b, count) in [
      ("shared", [3].map(sent), "3 of 4"),
      ("unshared", List(), "2 of 4"),
    ] {
      record_replay([sent(3)], at_b)
      record(:a, replay_start + 2_000_000, sent(9))
      record(:b, replay_start + 3_000_000, sent(65_541))
      _ = expect_filled(filling(out: out), count)
    }

    expect requested("shared") == ["0/0/5 until 0/0/6"]
    record_replay([sent(9)], [sent(3)], delay: 1_000_000)
    expect_refusal(filling(), 4, "doesn't fit")
  })
}

// ## Faults

test "whatever fails, a fill saves the whole result or nothing, and leaves EARLIER alone" {
  with_stations(() => {
    save_restarted_pass()
    before = files_of("first")
    _ = expect_filled(filling(out: "undisturbed"), "2 of 2")
    command = filling()
    first = simulate(() => run_command(command))
    if files_of("out").all(file => file is none) {
      expect first.exit_code != 0
      expect run_command(command).exit_code == 0
    }

    expect files_of("out") == files_of("undisturbed") and files_of("first") == before
  })
}

test "two fills of one pass can run at once" {
  with_stations(() => {
    save_restarted_pass()
    commands = [filling(out: "one"), filling(out: "other")]
    runs = simulate(only: [], () => tasks.map_index(2, i => run_command(commands[i])))
    expect runs.all(each => each.exit_code == 0) and files_of("one") == files_of("other")
  })
}
