// How a replay opens a conflict, adds to it or settles it.
import json
import server/scenarios { Peers, run_command }
import ../main { with_stations }
import ./commands { SavedConflict, arguments, expect_filled, filling, limited, lines_of, requested }
import ./frames { holding, sent, x, y, z }
import ./samples { record_conflicted_pass, save_joined_pass }
import ./stations { Stations, record, record_replay, replay_start }

with scenarios
with Peers = Stations {}

test "a conflict is settled only by a replay that agrees with itself and with an earlier copy" {
  record_conflicted_pass()
  with_stations(() => {
    expect run_command(arguments("first")).exit_code == 1
    record_replay([y])
    expect expect_filled(filling(), "1 of 1").contains("conflicts: 0")
    expect lines_of("messages").size == 10
    expect lines_of("conflicts")
      == lines_of("conflicts", "first").map(line => line.replace("]}", `],"settled":true}`))

    record_replay([z])
    _ = expect_filled(filling(out: "third"), "0 of 1", exit_code: 1)
    expect json.decode<SavedConflict>(lines_of("conflicts", "third")[0]).copies.size == 3

    record_replay([x], [y])
    _ = expect_filled(filling(out: "both"), "0 of 1", exit_code: 1)
  })
}

test "an extra frame that comes back with other bytes is a conflict, and EARLIER's is kept" {
  with_stations(() => {
    save_joined_pass()
    record_replay([sent(2), holding(3, "zzzzzz"), sent(4)])
    expect expect_filled(filling(), "2 of 6", exit_code: 1).contains("conflicts: 1")
    expect lines_of("messages", "first").all(line => lines_of("messages").has(line))
    expect requested()[0] == "0/0/8 until 0/0/10"
    expect lines_of("conflicts") == [
      `{"frame":"0/0/3","copies":[{"station":"a","record":2,"time_us":1800000000030000,`
        + `"first_message":0,"hex":"0006000000000003"},{"station":"a","record":1,`
        + `"time_us":1800005400010000,"first_message":0,"hex":"00067a7a7a7a7a7a"}]}`,
    ]
  })
}

// ## A replay that's used twice

// Fills "first" from the stations' replay, which leaves frame 5 in conflict.
fn fill_once() {
  _ = expect_filled(filling(out: "once"), "0 of 1", exit_code: 1)
}

fn expect_nothing_settled() {
  expect expect_filled(filling("once"), "0 of 1", exit_code: 1).contains("conflicts: 1\n")
  for name in ["conflicts", "requests"] { expect lines_of(name) == lines_of(name, "once") }
}

test "a copy that's already in a conflict doesn't settle it, whichever station heard it" {
  record_conflicted_pass()
  with_stations(() => {
    expect run_command(arguments("first")).exit_code == 1
    record_replay([z])
    fill_once()
    delay: Int? = each(none, -100_001, -100_000, 100_000, 100_001)
    if delay is some(micros) { record_replay([], [z], micros) }
    if (delay else 0).abs() <= 100_000 { return expect_nothing_settled() }

    expect expect_filled(filling("once"), "1 of 1").contains("conflicts: 0\n")
    expect json.decode<SavedConflict>(lines_of("conflicts")[0]).settled == true
  })
}

test "a replay that has a frame twice doesn't settle it by being used twice" {
  record_conflicted_pass()
  with_stations(() => {
    expect run_command(arguments("first")).exit_code == 1
    record_replay([z])
    record(:a, replay_start + 1_000_000, z)
    fill_once()
    expect_nothing_settled()
  })
}

test "the replay that settled a conflict doesn't settle it again once it has reopened" {
  record_conflicted_pass(lost: [2, 8])
  with_stations(() => {
    expect run_command(limited(1, "first")).exit_code == 1
    record_replay([y])
    _ = expect_filled("{filling(out: "settled")} --max-requests 1", "1 of 3")
    record_replay([], [z], delay: 1_000_000)
    _ = expect_filled("{filling("settled", "reopened")} --max-requests 1", "0 of 2", exit_code: 1)
    record_replay([y])
    _ = expect_filled(filling("reopened"), "0 of 2", exit_code: 1)
  })
}
