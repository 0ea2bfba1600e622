import ./helpers { frame_bytes, heard, valid_frame }

shared port Stations = Recordings { read, spans_read }

// Both stations recorded frames 0, 1, 2 and so on, of `size` bytes each.
type Recordings { size: FrameSize = 10, damaged: List<(Station, Int)> = [], asked: List<Text> = [] }

fn Recordings.spans_read(self) -> List<Text> { @asked.sorted() }

fn Recordings.read(edit self, span: Span) -> List<u8> {
  first = span.start / @size
  end = span.end / @size
  @asked.push("{span.station.name} {first}..{end}")

  var bytes = List<u8>()
  for record in first..end {
    var recorded = frame_bytes(u16.wrap(record), 0, List.filled(@size - 8, u8(0)))
    if @damaged.has((span.station, record)) { recorded[4] = 1 }
    bytes.extend(recorded)
  }

  bytes
}

fn prefer_a(record: Int, size: FrameSize = 10) -> Choice {
  checksum = valid_frame(u16(record), 0, List.filled(size - 8, u8(0))).checksum
  at_a = Listing {
    station: :a,
    record,
    sighting: heard(u16(record), record),
    quality: 50,
    checksum,
  }

  Choice { copies: [at_a, Listing { ..at_a, station: :b }] }
}

test "neighbors are fetched together, and the other station isn't asked"
    with Stations = Recordings {} {
  got = download([3, 0, 1, 2, 7].map(record => prefer_a(record)), 10, span => Stations.read(span))
  expect Stations.spans_read() == ["a 0..4", "a 7..8"]
  expect got.valid.size == 5 and got.damaged.is_empty() and got.replaced == 0
  expect got.skipped.size == 5 and got.skipped.all(listing => listing.station == :b)
}

test "a second copy is fetched for just the damaged frames"
    with Stations = Recordings { damaged: [(:a, 1), (:a, 2), (:a, 4), (:b, 4)] } {
  got = download(List.filled_by(6, record => prefer_a(record)), 10, span => Stations.read(span))
  expect Stations.spans_read() == ["a 0..6", "b 1..3", "b 4..5"]
  expect got.valid.map(reception => reception.frame.counter).sorted() == [0, 1, 2, 3, 5]
  expect got.damaged.size == 4 and got.replaced == 2
  expect got.skipped.map(listing => listing.record).sorted() == [0, 3, 5]
}

test "after a damaged copy all the others are fetched, and it counts as replaced once"
    with Stations = Recordings { damaged: [(:a, 0)] } {
  var choice = prefer_a(0)
  choice.copies.push(Listing { ..choice.copies[1], record: 65_536 })
  got = download([choice], 10, span => Stations.read(span))
  expect Stations.spans_read() == ["a 0..1", "b 0..1", "b 65536..65537"]
  expect got.valid.size == 2 and got.damaged.size == 1 and got.replaced == 1
}

test "a long run is fetched in pieces" with Stations = Recordings { size: 65_536 } {
  choices = List.filled_by(20, record => prefer_a(record, 65_536))
  expect download(choices, 65_536, span => Stations.read(span)).valid.size == 20
  expect Stations.spans_read() == ["a 0..16", "a 16..20"]
}
