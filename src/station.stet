// A ground station's web server, which has two files: index.json and frames.bin.
import semaphore { Semaphore }
import tasks
import web
import ./fetch { Span }
import ./frame
import ./index { Index, Station }

// The JSON reader takes no more than this, which is about 12 million frames.
const max_index_bytes = (1 << 30) - 1

// The stations may share a server, so with --one-at-a-time the calls to both wait in one line.
pub shared port Line = Semaphore

pub type Server { station: Station, api: web.Client, one_at_a_time: Bool }

pub data StationError { station: Station, reason: LogLine }

pub fn Server.at(
  station: Station,
  url: Url,
  timeout: Duration,
  one_at_a_time: Bool = false,
) -> Server {
  site = web.site(url) catch e { fail StationError { station, reason: "{e}" } }
  retry = web.Retry { max_attempts: 4, statuses: [429, 500, 502, 503, 504] }

  // A connection that's kept for reuse would still be open during the other station's calls.
  network = web.Network { reuse: if one_at_a_time { :never } else { :always } }
  Server { station, api: web.Client { site, timeout, retry, network }, one_at_a_time }
}

// Every call goes through this. Its time limit doesn't start until its turn has come.
fn Server.call(self, path: Url, options: web.Request) -> web.Response {
  if not @one_at_a_time { return @api.request(path, options) }
  semaphore.with_permit(Line, () => @api.request(path, options))
}

pub fn Server.index(self) -> Index {
  options = web.Request { max_body: max_index_bytes, decompress: true }
  @call("/index.json", options).parse_json<Index>() catch e {
    fail StationError { station: @station, reason: "can't read index.json: {e}" }
  }
}

// Returns the recording's bytes from `start` up to but not including `end`, and its size if the
// server gives that.
fn Server.read_range(self, start: Int, end: Int) -> (List<u8>, Int?) {
  claim if succeeds { result.0.size == end - start }

  range = "{start}-{end - 1}"
  headers: [(Str, Str)] = [("range", "bytes={range}")]

  // If the server ignores the range, this stops reading just past the size that was asked for.
  options = web.Request { headers, max_body: end - start + 1, truncate_body: true }
  response = @call("/frames.bin", options) catch e {
    fail StationError { station: @station, reason: "can't read frames.bin: {e}" }
  }

  (sent, total) = (response.header("content-range") else "").cut('/')
  is_that_range = response.status == 206
    and sent == "bytes {range}"
    and total is not none
    and response.body.size == end - start
  if not is_that_range {
    fail StationError {
      station: @station,
      reason: "it didn't send bytes {start} to {end - 1} of frames.bin",
    }
  }

  // A server that doesn't know the size sends "*".
  (response.body, total?.to_int())
}

// Returns the frames from byte `start` up to but not including byte `end`. The recording has to be
// as large as its index says, but it may end in part of one more frame.
pub fn Server.read(self, start: Int, end: Int, index: Index) -> List<u8> {
  claim if succeeds { result.size == end - start }

  (bytes, total) = @read_range(start, end)
  actual = total else return bytes
  size = index.recording_size()
  mismatch: LogLine = "frames.bin has {actual} bytes, but index.json accounts for {size}"
  if not size <= actual < size + index.frame_size {
    fail StationError { station: @station, reason: mismatch }
  }

  // If the extra bytes aren't at the end, they push the frames after them out of place. Those would
  // pass for damaged, and be requested though they're on the ground.
  extra = actual - size
  last = index.frames[(end - 1) / index.frame_size]
  if extra > 0 and bytes.be32(bytes.size - 4) != last.checksum {
    (beyond, _) = @read_range(end, end + extra)
    shifted = concat([bytes[extra..], beyond])
    if shifted.chunks(index.frame_size).any(each => frame.parse(each) is not none) {
      fail StationError { station: @station, reason: "{mismatch}, and the rest aren't at its end" }
    }
  }

  bytes
}

// A station whose index has been read.
pub data Recording { server: Server, index: Index }

pub data Recordings { a: Recording, b: Recording }

// Reads the two indexes at once.
pub fn Recordings.open(take a: Server, take b: Server) -> Recordings {
  (index_a, index_b) = tasks.all(() => a.index(), () => b.index())
  Recordings {
    a: Recording { server: a, index: index_a },
    b: Recording { server: b, index: index_b },
  }
}

pub fn Recordings.read(self, span: Span) -> List<u8> {
  recording = if span.station == :a { @a } else { @b }
  recording.server.read(span.start, span.end, recording.index)
}
