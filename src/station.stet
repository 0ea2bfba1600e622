// A ground station's web server, which has two files: index.json and frames.bin.
import system
import web
import ./index { Index, Station }

pub type Server { station: Station, api: web.Client }

pub data StationError { station: Station, reason: LogLine }

pub fn Server.at(station: Station, url: Url, timeout: Duration) -> Server {
  site = web.site(url) catch e { fail StationError { station, reason: "{e}" } }
  retry = web.Retry { max_attempts: 4, statuses: [429, 500, 502, 503, 504] }
  Server { station, api: web.Client { site, timeout, retry } }
}

pub fn Server.index(self) -> Index {
  call = web.Request { max_body: system.no_limit, decompress: true }
  @api.request("/index.json", call).parse_json<Index>() catch e {
    fail StationError { station: @station, reason: "can't read index.json: {e}" }
  }
}

// Returns the recording's bytes from `start` up to but not including `end`.
pub fn Server.read(self, start: Int, end: Int) -> List<u8> {
  claim if succeeds { result.size == end - start }

  range = "{start}-{end - 1}"
  headers: [(Str, Str)] = [("range", "bytes={range}")]

  // If the server ignores the range, this stops reading just past the size that was asked for.
  call = web.Request { headers, max_body: end - start + 1, truncate_body: true }
  response = @api.request("/frames.bin", call) catch e {
    fail StationError { station: @station, reason: "can't read frames.bin: {e}" }
  }

  is_that_range = response.status == 206
    and response.header("content-range") is some(sent)
    and sent.starts_with("bytes {range}/")
    and response.body.size == end - start
  if not is_that_range {
    fail StationError {
      station: @station,
      reason: "it didn't send bytes {start} to {end - 1} of frames.bin",
    }
  }

  response.body
}
