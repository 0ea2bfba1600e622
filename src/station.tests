import ./index { Entry }

with Line = Semaphore.new(1)

fn server() -> Server { Server.at(:b, "https://station.example/passes/17", 10s) }

fn hundred_bytes() -> Index {
  entry = Entry { time_us: 0, counter: 0, quality: 50, checksum: 0x6162_6364 }  // "abcd"
  Index { frame_size: 10, frame_period_us: 10_000.0, frames: List.filled(10, entry) }
}

fn partial(range: Str, body: Str) -> web.SendResult {
  web.reply(206, body, [("content-range", range)])
}

test "the index is read from below the station's address, after a retry" {
  index = `{"frame_size": 12, "frame_period_us": 10000, "frames": []}`
  var http = web.FakeHttp { replies: [web.reply(503), web.reply(200, index)] }
  with Http = edit http { expect server().index().frame_size == 12 }
  expect http.sent[1].url == "https://station.example/passes/17/index.json"
}

test "an index that's missing or isn't one is the station's failure" {
  replies = [each(web.reply(404), web.reply(200, "<html>"), web.reply(200, `{"frames": []}`))]
  with Http = web.FakeHttp { replies } {
    expect server().index() fails StationError { station: :b, .. }
  }
}

test "frames are asked for by a range of bytes" {
  var http = web.FakeHttp { replies: [partial(each("bytes 4-7/100", "bytes 4-7/*"), "abcd")] }
  with Http = edit http { expect server().read(4, 8, hundred_bytes()) == "abcd".bytes }
  expect http.sent[0].header("range") == "bytes=4-7"
}

test "less than a frame too many is ignored, with no further call" {
  var http = web.FakeHttp { replies: [partial("bytes 10-19/{each(101, 109)}", "012345abcd")] }
  with Http = edit http {
    expect server().read(10, 20, hundred_bytes()) == "012345abcd".bytes
  }

  expect http.sent.size == 1
}

test "any other bytes are refused" {
  reply = each(
    web.reply(200, "the whole recording"),
    web.reply(200, "abcd"),
    web.reply(416),
    partial("bytes 0-3/100", "abcd"),
    partial("bytes 4-6/7", "abc"),
    partial("bytes 4-7", "abcd"),
    partial("bytes 4-7/99", "abcd"),
    partial("bytes 4-7/110", "abcd"),
    partial("bytes 4-7/100", "abc"),
    partial("bytes 4-7/100", "abcdefgh"),
  )
  with Http = web.FakeHttp { replies: [reply] } {
    expect server().read(4, 8, hundred_bytes()) fails StationError { station: :b, .. }
  }
}
