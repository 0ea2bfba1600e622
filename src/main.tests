// A scene runs the real main against two fake stations, on a simulated machine. These are about the
// arguments and OUT. The others are in scenes/, with a file for each subject, and they share the
// helpers in its stations.tests, frames.tests, samples.tests and commands.tests.
import tasks
import server/scenarios { Peers, main_host, peer_address, read_file, run_command, write_file }
import ./scenes/commands { arguments, expect_refusal, has_folder }
import ./scenes/samples { expect_short_pass_saved, record_short_pass }
import ./scenes/stations { Stations }

with scenarios
with Peers = Stations {}

pub fn with_stations(story: fn()) { scenarios.run(main, autostart: false, story) }

// ## Arguments

test "bad arguments are refused" {
  record_short_pass()
  with_stations(() => {
    expect_refusal("", 2, "STATION_A")
    expect_refusal("ftp://a {peer_address("b")} out", 2, "STATION_A isn't")
    expect_refusal("{peer_address("a")} ftp://b out", 2, "STATION_B isn't")
    expect_refusal("{arguments()} --timeout 0s", 2, "--timeout")
    expect_refusal("{arguments()} --tolerance 6m", 2, "half of the counter's cycle")
    expect_refusal("{arguments()} --tolerance=-1s", 2, "--tolerance")
    expect_refusal("{arguments()} --max-gap 0s", 2, "--max-gap")
    write_file("out/mine", "keep")
    expect_refusal(arguments(), 2, "already exists")
    expect read_file("out/mine") == "keep"
  })
}

test "a refusal names the argument at fault, and makes or changes no file" {
  with_stations(() => {
    write_file("notes.txt", "keep\n")
    write_file("spoiled-pass/pass.bin", "cut short")
    write_file("spoiled-pass/frames.bin", "")
    (a, b) = ("http://127.0.0.1:1/a", "http://127.0.0.1:1/b")
    expect_refusal("{a} {b}", 2, "OUT")
    expect_refusal("ftp://127.0.0.1:1/a {b} pass-1", 2, "STATION_A")
    expect_refusal("{a} recordings/b pass-1", 2, "STATION_B")
    expect_refusal("{a} {b} pass-1 --max-gap 0s", 2, "--max-gap")
    expect_refusal("{a} {b} pass-1 --tolerance 100", 2, "--tolerance")
    expect_refusal("{a} {b} pass-1 --tolerance 2s --max-gap 1h --timeout 5s", 3, "index.json")
    expect_refusal("{a} {b} notes.txt", 2, "exists")
    expect_refusal("{a} {b} pass-1-filled --fill spoiled-pass", 2, "damaged")
    expect not has_folder("pass-1") and not has_folder("pass-1-filled")
    expect read_file("notes.txt") == "keep\n"
    expect read_file("spoiled-pass/pass.bin") == "cut short"
    expect read_file("spoiled-pass/frames.bin") == ""
  })
}

// ## OUT

test "an OUT whose parent is missing or isn't a folder is refused before a station is called" {
  with_stations(() => {
    write_file("notes.txt", "not a folder\n")
    out = each("missing/pass-1", "notes.txt/pass-1")
    expect_refusal("http://127.0.0.1:1/a http://127.0.0.1:1/b {out}", 2, out)
    expect read_file("notes.txt") == "not a folder\n" and not has_folder("missing")
  })
}

test "a new name in a folder that exists gets as far as calling the stations" {
  with_stations(() => {
    write_file("passes/pass-1/requests.jsonl", "")
    out = each("passes/pass-2", "pass-1")
    expect_refusal("http://127.0.0.1:1/a http://127.0.0.1:1/b {out}", 3, "index.json")
    expect has_folder("passes") and not has_folder(out)
  })
}

test "however OUT is spelled, it's either saved or refused before a station is called" {
  record_short_pass()
  with_stations(() => {
    write_file("folder/file", "keep")
    parent = each("", "./", "folder/", "folder/../", "folder/file/", "missing/", "folder/missing/")
    out = parent + each("new", "new/", "new/deeper", "file")
    outcome = run_command(arguments(out))
    if outcome.exit_code == 0 {
      expect read_file("{out}/messages.jsonl") is not none
    } else {
      expect outcome.exit_code == 2 and outcome.stderr.contains(out) and Peers.calls == 0
    }
  })
}

test "results that can't be saved are a failure" {
  record_short_pass()
  with_stations(() => {
    main_host().edit_disk(disk => disk.free_bytes = 0)
    expect_refusal(arguments(), 5, "can't save the results")
  })
}

// ## Faults

test "whatever fails, a run saves the whole result or nothing" {
  record_short_pass()
  with_stations(() => {
    command = arguments()
    first = simulate(() => run_command(command))
    if ["messages", "requests", "conflicts"].all(name => read_file("out/{name}.jsonl") is none) {
      expect first.exit_code != 0
      expect run_command(command).exit_code == 0
    }

    expect_short_pass_saved()
  })
}

test "of two runs into one folder, one saves its result and the other fails" {
  record_short_pass()
  with_stations(() => {
    command = arguments()
    runs = simulate(only: [], () => tasks.map_index(2, _ => run_command(command)))
    expect runs.count(each => each.exit_code == 0) == 1
    expect_short_pass_saved()
  })
}
