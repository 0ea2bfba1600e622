// Fitting the request list to the uplink, with --max-requests.
import server/scenarios { CommandResult, Peers, read_file_bytes, run_command }
import ../main { with_stations }
import ./commands {
  arguments, expect_filled, expect_refusal, filling, has_folder, limited, lines_of, new_messages,
  requested,
}
import ./frames { sent }
import ./samples { record_conflicted_pass, record_restarted_pass, save_joined_pass, six_lost }
import ./stations { Stations, recently, record_at_both, record_first_pass, record_replay }

with scenarios
with Peers = Stations {}

test "a --max-requests that isn't a whole number from 1 up is refused before a station is called" {
  with_stations(() => {
    limit = each("0", "2.5", "many", "-1", "+1", "1e3", "")
    expect_refusal("{arguments("pass-1")} --max-requests {limit}", 2, "--max-requests")
    expect Peers.calls == 0 and not has_folder("pass-1")
  })
}

test "any other --max-requests gets as far as calling the stations" {
  with_stations(() => {
    rest = "--max-requests {each("1", "100000000000000000000")}"
    expect_refusal("http://127.0.0.1:1/a http://127.0.0.1:1/b pass-1 {rest}", 3, "index.json")
    expect not has_folder("pass-1")
  })
}

// ## Joining ranges

fn expect_requests_line(command: Str, line: Str, exit_code: Int = 0) {
  outcome = run_command(command)
  expect outcome.exit_code == exit_code and outcome.stderr == ""
  expect outcome.stdout.contains("\nrequests:  {line}\n")
}

test "--max-requests joins the nearest ranges, and changes nothing else" {
  record_first_pass(19, six_lost, sent)
  with_stations(() => {
    plain = run_command(arguments("plain")).stdout
    expect plain.starts_with("frames:    14 recovered") and plain.contains("messages:  14 rec")
    for (limit, extra) in [(5, 0), (4, 1), (3, 4), (1, 11)] {
      stdout = plain.replace("requests:  5", "requests:  {limit}, extra frames: {extra}")
      expect run_command(limited(limit, "at-{limit}")) == CommandResult { stdout }
      for name in ["messages.jsonl", "conflicts.jsonl", "frames.bin"] {
        expect read_file_bytes("at-{limit}/{name}") == read_file_bytes("plain/{name}")
      }
    }

    expect lines_of("requests", "at-5") == lines_of("requests", "plain")
    expect lines_of("requests", "at-4")[0]
      == `{"from":"0/0/2","until":"0/0/5","frames":3,"time_us":1800000000020000}`
    expect requested("at-3") == ["0/0/2 until 0/0/10", "0/0/13 until 0/0/14", "0/0/18 until 0/0/19"]
    expect lines_of("requests", "at-1")
      == [`{"from":"0/0/2","until":"0/0/19","frames":17,"time_us":1800000000020000}`]
  })
}

test "a pass with nothing missing has no requests and no extra frames" {
  record_first_pass(3, [], sent)
  with_stations(() => expect_requests_line(limited(1), "0, extra frames: 0"))
}

test "ranges are joined across a wrap" {
  for n in 65_530..=65_545 {
    if n != 65_534 and n != 65_537 { record_at_both(recently + 10_000 * n, sent(n)) }
  }

  with_stations(() => {
    expect_requests_line(limited(1), "1, extra frames: 2")
    expect lines_of("requests")
      == [`{"from":"0/0/65534","until":"0/1/2","frames":4,"time_us":1800000655340000}`]
  })
}

test "a restart can keep the list too long, and the shortest one is saved" {
  record_restarted_pass(lost_before: [2, 4], lost_after: [4, 7])
  with_stations(() => {
    expect_requests_line(limited(4, "four"), "4, extra frames: 1")
    expect_requests_line(limited(3, "three"), "3, extra frames: 3")
    expect requested("three") == ["0/0/2 until 0/0/5", "0/0/10 until 1/0/2", "1/0/4 until 1/0/8"]

    outcome = run_command(limited(2))
    expect outcome.exit_code == 1 and outcome.stderr.contains("--max-requests couldn't be met")
    expect outcome.stdout.ends_with("requests:  3, extra frames: 3\n")
    expect lines_of("requests") == lines_of("requests", "three")
  })
}

test "a frame that's in conflict is joined as a missing one is, and isn't extra" {
  record_conflicted_pass(lost: [2])
  with_stations(() => {
    outcome = run_command(limited(1))
    expect outcome.exit_code == 1 and outcome.stdout.contains("conflicts: 1")
    expect outcome.stdout.ends_with("requests:  1, extra frames: 2\n")
    expect requested() == ["0/0/2 until 0/0/6"]
  })
}

// ## Fills

test "a fill may have --max-requests" {
  record_first_pass(19, six_lost, sent)
  with_stations(() => {
    expect run_command(arguments("first")).exit_code == 0
    record_replay([sent(4)])
    summary = expect_filled("{filling()} --max-requests 2", "1 of 6")
    expect summary.contains("requests:  2, extra frames: 7\n")
    expect requested() == ["0/0/2 until 0/0/3", "0/0/8 until 0/0/19"]
  })
}

test "a replay of a joined range fills just its gaps, and the next list isn't joined" {
  with_stations(() => {
    save_joined_pass()
    record_replay([2, 3, 5, 6, 7, 8, 9, 10, 12, 14, 18].map(sent))
    expect expect_filled(filling(), "4 of 6").contains("requests:  2\n")
    expect requested() == ["0/0/4 until 0/0/5", "0/0/13 until 0/0/14"]
    expect new_messages() == [2, 8, 9, 18].map(n => ("0/0/{n}", recently + 10_000 * n))
    expect lines_of("conflicts").is_empty()

    record_replay([sent(4), sent(5)])
    expect run_command(filling("out", "unasked")).exit_code == 4
    record_replay([sent(4), sent(13)])
    _ = expect_filled(filling("out", "whole"), "2 of 2")
    expect read_file_bytes("whole/frames.bin") == List.filled_by(20, sent).flat_map(bytes => bytes)
  })
}

test "an extra frame never fills a gap that has its counter in another cycle" {
  for n in [3, 5, 7, 65_540, 65_542] { record_at_both(recently + 10_000 * n, sent(n)) }
  with_stations(() => {
    expect run_command(limited(3, "first")).exit_code == 0
    expect requested("first") == ["0/0/4 until 0/0/7", "0/0/8 until 0/1/4", "0/1/5 until 0/1/6"]
    record_replay([sent(4), sent(5)])
    _ = expect_filled(filling(), "1 of 65535")
    expect requested().last() == "0/1/5 until 0/1/6"
  })
}
