// bestcopy STATION_A STATION_B OUT [--fill EARLIER] [--max-requests N] [--one-at-a-time]
//
// Merges two ground stations' recordings of a pass, and saves the result in the new folder OUT.
// With --fill, the recordings are of a replay, and it fills the gaps of the pass in EARLIER.
import cli
import file_trees
import io
import semaphore { Semaphore }
import settings
import system
import unix { FileInfo }
import ./clocks { BadClock }
import ./earlier { Earlier }
import ./extra { AnotherPass }
import ./index { Index, WrongFrame }
import ./pass { NoValidFrame, Pass }
import ./place { Place }
import ./reading { NoReading }
import ./recovery
import ./report
import ./station { Line, Recordings, Server, StationError }
import ./timeline { Contradiction }
import ./timing { Timing, Tolerance }
import ./uplink { MaxRequests, RequestList }

// Unlike an Int, this can be read from a number of any size. No list is long enough to tell the
// largest ones apart.
data RequestLimit { lines: MaxRequests }

RequestLimit is Shown {
  fn text(self) -> Text { "{@lines}" }
}

RequestLimit is FromText {
  misfit = "must be a whole number, at least 1"
  fn read(text: Str) -> RequestLimit? {
    RequestLimit { lines: try MaxRequests.of(try text.parse_size_clamped()) }
  }
}

// Merges two ground stations' recordings of a satellite's pass.
data Options {
  station_a: cli.Setting,       // the URL of the folder with index.json and frames.bin
  station_b: cli.Setting,       // the same for the other station
  out: cli.File,                // a new folder for the results
  fill: cli.File?,              // an earlier OUT, whose requests the stations heard replayed
  max_requests: RequestLimit?,  // join the nearest requests until there are only N
  tolerance: Duration = 100ms,  // how far the stations' timestamps may disagree
  max_gap: Duration = 24h,      // the longest that a pass may go unheard by both stations
  timeout: Duration = 60s,      // the time limit for each request
  one_at_a_time: Bool,          // keep at most one connection open, counting both stations
} where timeout > 0s, "--timeout has to be above 0", max_gap > 0s, "--max-gap has to be above 0"

Options is cli.Cli {
  station_a as "STATION_A",
  station_b as "STATION_B",
  out as "OUT",
  fill as "--fill EARLIER",
  max_requests as "--max-requests N"
}

// The ways that a run can fail. Each one holds the message for the user.
type Failure =
  | bad_argument(LogLine)
  | bad_station(LogLine)
  | cannot_merge(LogLine)
  | cannot_save(LogLine)

table exit_code(failure: Failure) -> u8 {
  :bad_argument(_) => 2
  :bad_station(_)  => 3
  :cannot_merge(_) => 4
  :cannot_save(_)  => 5
}

fn connect(options: Options) -> (Server, Server) {
  url_a = settings.parse_url(options.station_a.setting())
    else fail Failure.bad_argument("STATION_A isn't an http or https URL")
  url_b = settings.parse_url(options.station_b.setting())
    else fail Failure.bad_argument("STATION_B isn't an http or https URL")
  (timeout, one_at_a_time) = (options.timeout, options.one_at_a_time)
  (
    Server.at(:a, url_a, timeout, one_at_a_time),
    Server.at(:b, url_b, timeout, one_at_a_time),
  ) catch e {
    fail Failure.bad_argument("station {e.station.name}: {e.reason}")
  }
}

fn shared_timing(a: Index, b: Index, tolerance: Duration, to_fill: Earlier?) -> Timing {
  if a.frame_size != b.frame_size or a.period_ns() != b.period_ns() {
    fail Failure.cannot_merge("the stations disagree about the size or the period of a frame")
  }

  var period_ns = a.period_ns()
  if to_fill is some(pass) {
    if a.frame_size != pass.frame_size {
      sizes: LogLine = "{a.frame_size} bytes, but the earlier pass's have {pass.frame_size}"
      fail Failure.cannot_merge("the replay's frames have {sizes}")
    }

    // A replay's cycles aren't told apart by time, so a fast one needs no narrower tolerance.
    period_ns = max(period_ns, pass.period_ns)
  }

  if Tolerance.of(tolerance.micros()) is some(micros)
      and Timing.of(period_ns, micros) is some(timing) {
    return timing
  }

  fail Failure.bad_argument("--tolerance has to be less than half of the counter's cycle")
}

fn fetch_pass(take a: Server, take b: Server, options: Options, take to_fill: Earlier?) -> Pass {
  proved require if to_fill is some(pass) { pass.is_ordered() }

  recordings = Recordings.open(a, b)
  (index_a, index_b) = (recordings.a.index, recordings.b.index)
  timing = shared_timing(index_a, index_b, options.tolerance, to_fill)
  (at_a, at_b) = (index_a.listings(:a), index_b.listings(:b))
  max_gap = options.max_gap.micros()
  if take to_fill is some(pass) {
    return recovery.recover_replay(pass, timing, max_gap, at_a, at_b, span => recordings.read(span))
  }

  recovery.recover(timing, max_gap, at_a, at_b, index_a.frame_size, span => recordings.read(span))
}

// Turns each way that fetching can fail into a Failure.
fn fetch_or_explain(
  take a: Server,
  take b: Server,
  options: Options,
  take to_fill: Earlier?,
) -> Pass {
  proved require if to_fill is some(pass) { pass.is_ordered() }

  with Line = Semaphore.new(1) { fetch_pass(a, b, options, to_fill) } catch e {
    fail match e {
      Failure(failure) => failure
      StationError(problem) =>
        Failure.bad_station("station {problem.station.name}: {problem.reason}")
      WrongFrame(wrong) => Failure.bad_station("{wrong}")
      NoValidFrame(_) => Failure.cannot_merge("neither station has a valid frame")
      NoReading(_) =>
        Failure.cannot_merge("the replay doesn't fit what the earlier pass requested, in its order")
      AnotherPass(counts) => Failure.cannot_merge("{counts}")
      Contradiction(pair) => Failure.cannot_merge("{pair}; check the clocks, or raise --tolerance")
      BadClock(fault) => {
        limit: LogLine = if fault is :long_gap(_, _) { "--max-gap" } else { "--tolerance" }
        Failure.cannot_merge("{fault}; check the clocks, or raise {limit}")
      }
    }
  }
}

// Saving would refuse these too, but only after the whole download.
fn check_out(out: Path) {
  is_taken = io.exists(out) catch e { fail Failure.cannot_save("{e}") }
  if is_taken { fail Failure.bad_argument("{out} already exists") }

  // Unlike `io.stat` of the parent, this needs no more in the limits than OUT itself.
  if FileInfo.open_parent(out, :read) is :failed(:missing | :not_folder) {
    fail Failure.bad_argument("can't make {out}: its parent is missing or isn't a folder")
  }
}

fn read_earlier(folder: Path, out: Path) -> Earlier {
  pass = earlier.decode(io.read("{folder}/pass.bin"), io.read("{folder}/frames.bin")) catch e {
    fail Failure.bad_argument("can't fill {folder}: {e}")
  }

  is_inside = io.is_within(out, folder) catch e { fail Failure.cannot_save("{e}") }
  if is_inside {
    fail Failure.bad_argument("{out} is inside {folder}, which a fill mustn't change")
  }

  pass
}

// The folder appears whole or not at all, so its files are always from one run.
fn save(out: Path, merged: Pass, list: RequestList) {
  options = system.TreeOptions { max_total_bytes: system.no_limit, mode: 0o666 }
  file_trees.save_tree_with(out, options, tree => {
    tree.add_file("messages.jsonl", add => {
      for message in merged.extracted.messages { add(report.message_line(merged, message)) }
    })

    tree.add_file("requests.jsonl", add => {
      for range in list.ranges { add(report.request_line(range)) }
    })

    tree.add_file("conflicts.jsonl", add => {
      for slot in merged.conflicts { add(report.conflict_line(merged, slot)) }
    })

    tree.add_file("frames.bin", add => {
      for frame in merged.recovered { add(frame.reception.frame.to_bytes()) }
    })

    tree.add_file("pass.bin", add => add(earlier.encode(merged, list.max_requests)))
  })
}

// The claims on `recover` or `recover_replay` hold of such a pass.
spec fn was_recovered(merged: Pass) -> Bool {
  (any recovery.recover returned recovered { identical(merged, recovered) })
    or any recovery.recover_replay returned filled { identical(merged, filled) }
}

spec fn is_fitted(list: RequestList, merged: Pass, max_requests: MaxRequests?) -> Bool {
  list.max_requests == max_requests
    and uplink.is_best_list(list.ranges, merged.requests, max_requests)
}

// Every missing frame is requested, and nothing outside the pass is.
spec fn requests_the_gaps(list: RequestList, merged: Pass) -> Bool {
  every place: Place {
    if any range in list.ranges { range.covers(place) } {
      merged.extent.covers(place)
    } else {
      not merged.extent.covers(place) or any frame in merged.recovered { frame.place == place }
    }
  }
}

fn run(options: Options) -> (Pass, RequestList) {
  claim before save(_, saved, _) { was_recovered(saved) }
  claim before save(_, saved, list) { is_fitted(list, saved, options.max_requests?.lines) }
  claim before save(_, saved, list) { requests_the_gaps(list, saved) }

  (a, b) = connect(options)
  out = options.out.path()
  check_out(out)
  to_fill = options.fill.map(folder => read_earlier(folder.path(), out))
  merged = fetch_or_explain(a, b, options, to_fill)
  list = uplink.fit(merged.requests, options.max_requests?.lines)
  proof uplink.joins_do_no_harm(list.ranges, merged.requests, list.max_requests, merged.extent)
  save(out, merged, list) catch e { fail Failure.cannot_save("can't save the results: {e}") }
  (merged, list)
}

fn main() -> u8 {
  options = cli.read<Options>("bestcopy") catch e { return cli.report(e) }
  (merged, list) = run(options) catch failure {
    message = match failure {
      :bad_argument(line) | :bad_station(line) | :cannot_merge(line) | :cannot_save(line) => line
    }

    return io.report(exit_code(failure), "bestcopy: {message}")
  }

  Console.print(report.summary(merged, list))
  if list.is_too_long() {
    shortest: LogLine = "the shortest list, which was saved, has {list.ranges.size} lines"
    return io.report(1, "bestcopy: --max-requests couldn't be met, because of restarts: {shortest}")
  }

  if merged.needs_attention() { 1 } else { 0 }
}
