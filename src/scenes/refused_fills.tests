// Fills that are refused for their EARLIER, their OUT or their replay.
import server/scenarios { Peers, read_file_bytes, remove_file, run_command, set_peer, write_file }
import ../helpers { frame_bytes, garbled }
import ../index { Station }
import ../main { with_stations }
import ./commands {
  expect_filled, expect_refusal, files_of, filling, has_folder, limited, out_files,
}
import ./frames { foreign, idle, sent }
import ./samples { save_joined_pass, save_restarted_pass, six_lost }
import ./stations {
  Stations, clear_stations, record, record_first_pass, record_replay, replay_start,
}

with scenarios
with Peers = Stations {}

test "an EARLIER that's missing, old or not a pass is refused before a station is called" {
  with_stations(() => {
    write_file(
      "old-pass/messages.jsonl",
      """
        \{"first_frame":"0/0/0","last_frame":"0/0/0","time_us":1800000000000000,"hex":"000000000000"}
        \{"first_frame":"0/0/2","last_frame":"0/0/2","time_us":1800000000020000,"hex":"000000000002"}

        """,
    )
    request = `{"from":"0/0/1","until":"0/0/2","frames":1,"time_us":1800000000010000}`
    write_file("old-pass/requests.jsonl", "{request}\n")
    write_file("old-pass/conflicts.jsonl", "")
    write_file("notes.txt", "not a folder\n")
    write_file("cut-pass/frames.bin", "cut short")
    for name in out_files[..3] { write_file("cut-pass/{name}", "") }

    name = each("no-such-pass", "old-pass", "notes.txt", "cut-pass")
    rest = "http://127.0.0.1:1/a http://127.0.0.1:1/b pass-1-filled"
    expect_refusal(each("{rest} --fill {name}", "--fill {name} {rest}"), 2, name)
    expect not has_folder("pass-1-filled")
  })
}

type Spoiling = bit_flipped | end_cut_off | emptied | removed

test "an EARLIER that's incomplete or damaged is refused before a station is called" {
  with_stations(() => {
    save_restarted_pass()
    path = "first/{each("frames.bin", "pass.bin")}"
    contents = read_file_bytes(path) else panic("the first pass was saved")
    match each(Spoiling.all) {
      :bit_flipped => write_file(path, garbled(contents, 40))
      :end_cut_off => write_file(path, contents[..contents.size - 16])
      :emptied => write_file(path, "")
      :removed => remove_file(path)
    }

    expect_refusal(filling(), 2, "can't fill first")
    expect Peers.calls == 0 and not has_folder("out")
  })
}

test "an OUT that is EARLIER, or is inside it, is refused" {
  with_stations(() => {
    save_restarted_pass()
    before = files_of("first")
    expect_refusal(filling(out: each("first", "first/filled", "./first/filled/")), 2, "first")
    expect Peers.calls == 0 and files_of("first") == before and not has_folder("first/filled")
  })
}

test "a replay is refused if its frames have another size, or none is valid" {
  with_stations(() => {
    save_restarted_pass()
    clear_stations(frame_size: 32)
    record(:a, replay_start, frame_bytes(4, 0, List.filled(24, u8(0))))
    expect_refusal(filling(), 4, "the replay's frames have 32 bytes")
    record_replay([])
    expect_refusal(filling(), 4, "neither station has a valid frame")
    record_replay([garbled(sent(4), 8)])
    expect_refusal(filling(), 4, "neither station has a valid frame")
  })
}

test "a replay is refused for wrong times and failing stations, as a pass is" {
  with_stations(() => {
    save_restarted_pass()
    command = filling()
    expect_refusal("{command} --max-gap 9ms", 4, "raise --max-gap")
    expect_refusal("{command} --tolerance 6m", 2, "half of the counter's cycle")
    Peers.a.index.frames[0].time_us += 110_001
    expect_refusal(command, 4, "station a lists record 0")
    record_replay([sent(4)])
    Peers.b.index.frame_period_us = 20_000.0
    expect_refusal(command, 4, "the stations disagree")
    record_replay([sent(4)])
    Peers.a.bytes = sent(6)
    expect_refusal(command, 3, "isn't the one listed")
    set_peer("b", :down)
    expect_refusal(command, 3, "station b: can't read index.json")
  })
}

// ## Another pass's replay

// Station a hears frames 2 to `last`.
fn record_replay_to(last: Int, frame: fn(Int) -> List<u8>) {
  record_replay(List.filled_by(last - 1, i => frame(i + 2)))
}

fn expect_another_pass(command: Str) {
  expect_refusal(command, 4, "another pass")
  expect not has_folder("out")
}

test "another pass's replay of a joined range is refused" {
  with_stations(() => {
    save_joined_pass()
    record_replay_to(18, foreign)
    expect_another_pass(filling())
    record_replay_to(18, sent)
    _ = expect_filled(filling(), "6 of 6")
  })
}

test "it takes two extra frames that differ, and more than match, to refuse a replay" {
  with_stations(() => {
    save_joined_pass()
    last = each(4, 6, 7)
    record_replay_to(last, n => if n == 3 or n == 5 { foreign(n) } else { sent(n) })
    if last == 6 { return expect_another_pass(filling()) }

    summary = expect_filled(filling(), "2 of 6", exit_code: 1)
    expect summary.contains(if last == 4 { "conflicts: 1\n" } else { "conflicts: 2\n" })
  })
}

test "idle frames that match don't vouch for another pass's replay" {
  idle_frames = [10, 11, 12, 14, 15, 16, 17]
  record_first_pass(19, six_lost, n => if idle_frames.has(n) { idle(n) } else { sent(n) })
  with_stations(() => {
    expect run_command(limited(1, "first")).exit_code == 0
    record_replay_to(18, n => if idle_frames.has(n) { idle(n) } else { foreign(n) })
    expect_another_pass(filling())
  })
}

type Echo = unheard | as_sent | foreign | damaged

// A frame in a joined range, and what each station hears of it in the replay.
data Joined { is_extra: Bool, is_idle: Bool, at_a: Echo, at_b: Echo }

fn Joined.has(self, echo: Echo) -> Bool { @at_a == echo or @at_b == echo }

test "a replay is refused just if its extra frames tell against it" (drawn: [Joined; 8]) {
  frames =
    List.filled_by(12, n => if drawn.get(n - 2)?.is_idle == true { idle(n) } else { sent(n) })
  lost = List.filled_by(10, i => i + 1).filter(n => drawn.get(n - 2)?.is_extra != true)
  record_first_pass(11, lost, n => frames[n])

  idle_heard = drawn.count(each => each.is_idle and each.has(:as_sent))
  differing = drawn.count(each => each.is_extra and each.has(:foreign))
  matching = drawn.count(each => {
    is_distinctive = not each.is_idle or idle_heard == 1
    each.is_extra and each.has(:as_sent) and not each.has(:foreign) and is_distinctive
  })

  with_stations(() => {
    expect run_command(limited(1, "first")).exit_code == 0
    record_replay([sent(1)])
    for i, each in drawn {
      for (station, echo) in [(Station.a, each.at_a), (Station.b, each.at_b)] {
        record(station, replay_start + 10_000 * (i + 1), match echo {
          :unheard => continue
          :as_sent => frames[i + 2]
          :foreign => foreign(i + 2)
          :damaged => garbled(foreign(i + 2), 15)
        })
      }
    }

    if differing >= 2 and differing > matching { return expect_another_pass(filling()) }

    disputed = drawn.count(each => each.has(:foreign) and (each.is_extra or each.has(:as_sent)))
    expect run_command(filling()).stdout.contains("conflicts: {disputed}\n")
  })
}
