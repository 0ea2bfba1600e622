// Keeping to one connection, with --one-at-a-time.
import server/scenarios { Peers, run_command, write_file }
import ../fill_model { Replayed }
import ../main { with_stations }
import ../simulation { Link, Step }
import ./commands { arguments, expect_refusal, files_of, has_folder, observe }
import ./frames { sent }
import ./samples { FirstFate, record_modeled_pass }
import ./stations { Stations, recently, record, record_all, record_copies, replay_start }

with scenarios
with Peers = Stations {}

test "any run may have --one-at-a-time, which takes no value" {
  with_stations(() => {
    rest = "http://127.0.0.1:1/a http://127.0.0.1:1/b pass-1"
    expect_refusal("{rest} --one-at-a-time", 3, "index.json")
    expect_refusal("--one-at-a-time {rest} --max-requests 20", 3, "index.json")
    expect_refusal("{rest}-filled --one-at-a-time --fill no-such-pass", 2, "no-such-pass")
    expect_refusal("{rest} --one-at-a-time --timeout 0s", 2, "--timeout")
    expect not has_folder("pass-1") and not has_folder("pass-1-filled")
    write_file("pass-1/requests.jsonl", "")
    expect_refusal("{rest} --one-at-a-time", 2, "exists")
  })
}

// The option changes neither the results nor what's fetched, and no two calls overlap.
fn expect_same_one_at_a_time(out: Str, options: Str) {
  Peers.delay_ms = 20
  without = observe("{out}-at-once", options)
  Peers.busy_until_ms = 0
  Peers.overlaps = 0
  expect observe(out, "{options} --one-at-a-time") == without and Peers.overlaps == 0
  expect files_of(out) == files_of("{out}-at-once")
}

test "with --one-at-a-time, no two calls of a pass overlap" (
  link: Link,
  steps: List<Step>,
  ends_in_mid_frame: Bool,
) {
  record_all(link, simulation.transmit(link, steps))
  if ends_in_mid_frame { Peers.a.bytes.push(0) }
  with_stations(() => expect_same_one_at_a_time("out", ""))
}

test "with --one-at-a-time, no two calls of a fill overlap" (
  fates: [FirstFate; 9],
  replayed: [Replayed; 7],
) {
  model = record_modeled_pass(fates)
  with_stations(() => {
    expect run_command(arguments("first")).exit_code == model.exit_code()
    record_copies(model.hear(replayed, is_faithful: true, start: replay_start))
    expect_same_one_at_a_time("out", "--fill first")
  })
}

test "with --one-at-a-time, --timeout doesn't count the wait for a turn" {
  for n in 0..10 { record(:a, recently + 10_000 * n, sent(n), quality: 10) }
  for n in 0..10 by 2 { record(:b, recently + 10_000 * n, sent(n), quality: 90) }
  Peers.delay_ms = 800
  with_stations(() => {
    outcome = run_command("{arguments()} --one-at-a-time --timeout 1s")
    expect outcome.exit_code == 0 and outcome.stderr == ""
    expect Peers.calls == 8 and Peers.overlaps == 0
  })
}
