// How a scene words a command, reads what it saved, and checks how it ended.
import json { Json }
import server/scenarios {
  CommandResult, Peers, main_host, peer_address, read_file, read_file_bytes, run_command,
}
import ../fill_model { Limit }
import ../index { Station }
import ./stations { Stations }

with scenarios
with Peers = Stations {}

// ## Command lines

pub fn arguments(out: Str = "out") -> Text { "{peer_address("a")} {peer_address("b")} {out}" }

pub fn filling(earlier: Str = "first", out: Str = "out") -> Text {
  "{arguments(out)} --fill {earlier}"
}

pub fn limited(limit: Int, out: Str = "out") -> Text { "{arguments(out)} --max-requests {limit}" }

pub fn with_limit(command: Str, limit: Limit?) -> Text {
  if limit is some(lines) { "{command} --max-requests {lines}" } else { command }
}

// ## What was saved

pub data SavedMessage is Json { first_frame: Text, time_us: Int, hex: Text, new: Bool? }
pub data SavedRequest is Json { from: Text, until: Text, frames: Int?, time_us: Int }
pub data SavedCopy is Json { station: Station, record: Int, time_us: Int, hex: Text }
pub data SavedConflict is Json { frame: Text, copies: List<SavedCopy>, settled: Bool? }

pub const out_files: List<Text> = [
  "messages.jsonl", "requests.jsonl", "conflicts.jsonl", "frames.bin", "pass.bin",
]

pub fn has_folder(path: Str) -> Bool { main_host().edit_disk(disk => disk.folders.has(path)) }

pub fn files_of(folder: Str) -> List<List<u8>?> {
  out_files.map(name => read_file_bytes("{folder}/{name}"))
}

pub fn lines_of(name: Str, folder: Str = "out") -> List<Text> {
  text = read_file("{folder}/{name}.jsonl") else panic("{name} wasn't saved")
  text.lines().map(line => copy line)
}

pub fn requested(folder: Str = "out") -> List<Text> {
  lines_of("requests", folder).map(line => {
    request = json.decode<SavedRequest>(line)
    "{request.from} until {request.until}"
  })
}

pub fn new_messages(folder: Str = "out") -> List<(Text, Int)> {
  lines_of("messages", folder)
    .map(line => json.decode<SavedMessage>(line))
    .filter(message => message.new == true)
    .map(message => (message.first_frame, message.time_us))
}

// ## Running a command

pub fn expect_refusal(command: Str, exit_code: Int, message: Str) {
  outcome = run_command(command)
  expect outcome.exit_code == exit_code
    and outcome.stderr.contains(message)
    and outcome.stdout == ""
  expect read_file("out/messages.jsonl") is none
}

// Returns the summary.
pub fn expect_merged(frames: Int) -> Text {
  outcome = run_command(arguments())
  expect outcome.exit_code == 0 and outcome.stdout.starts_with("frames:    {frames} recovered")
  outcome.stdout
}

// Returns the summary.
pub fn expect_filled(command: Str, count: Str, exit_code: Int = 0) -> Text {
  outcome = run_command(command)
  expect outcome.exit_code == exit_code and outcome.stdout.ends_with("filled:    {count}\n")
  outcome.stdout
}

// All that a user or a station can see of a run.
pub fn observe(out: Str, options: Str = "") -> (CommandResult, List<Text?>, List<(Text, Int)>) {
  Peers.served.clear()
  outcome = run_command("{arguments(out)} --max-gap 10000h {options}".trim_end())
  files = ["messages", "requests", "conflicts"].map(name => read_file("{out}/{name}.jsonl"))
  (outcome, files, Peers.served.sorted())
}
