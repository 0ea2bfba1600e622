import ./helpers { frame_bytes, heard, received }
import ./reading { NoReading }

// Counter 5 is requested in two cycles, with counter 9 between them.
fn requests() -> List<Range> {
  [5, 9, 65_541].map(number => {
    from = Place { boot: 0, number }
    Range { from, until: from.plus(1), time: 0 }
  })
}

fn listed(station: Station, record: Size, counter: u16, milliseconds: Int, data: Str) -> Listing {
  Listing { ..received(station, heard(counter, milliseconds), data).listing, record }
}

fn valid(station: Station, record: Size, counter: u16, milliseconds: Int, data: Str) -> Reception {
  listed(station, record, counter, milliseconds, data).verify(frame_bytes(counter, 0, data))
    else panic("the test's copy is invalid")
}

// Describes each slot by its frame, and the station and the record of each copy.
fn placed(downloaded: Downloaded) -> List<Text> {
  arrange(requests(), 100_000, downloaded, :trusted(100_000)).map(slot => {
    copies = slot.copies.map(each => "{each.listing.station.name}{each.listing.record}")
    "{slot.place.label()} {copies.join(" ")}"
  })
}

test "an entry counts if a valid copy like it was heard within the tolerance" {
  // Only b's entry for counter 9 shows which cycle its next one is from.
  copies = [valid(:a, 0, 9, 500, "nine"), valid(:b, 1, 5, 600, "five")]
  twin = listed(:b, 0, 9, each(400, 600), "nine")
  expect placed(Downloaded { valid: copies, damaged: [twin] }) == ["0/0/9 a0", "0/1/5 b1"]
  expect placed(Downloaded { valid: copies, skipped: [twin] }) == ["0/0/9 a0", "0/1/5 b1"]

  stranger = each(listed(:b, 0, 9, each(399, 601), "nine"), listed(:b, 0, 9, 500, "NINE"))
  expect placed(Downloaded { valid: copies, damaged: [stranger] }) == ["0/0/9 a0"]
}

test "an entry that's placed has its twin's bytes, though the twin isn't placed" {
  copies = [valid(:a, 0, 5, 0, "five"), valid(:b, 1, 9, 10, "nine")]
  expect placed(Downloaded { valid: copies, damaged: [listed(:b, 0, 5, 0, "five")] })
    == ["0/0/5 a0", "0/0/9 b1"]
}

test "a slot has its copies in the order that they were heard" {
  copies = [valid(:a, 0, 9, 10, "this"), valid(:a, 1, 9, 900, "this"), valid(:b, 0, 9, 20, "that")]
  expect placed(Downloaded { valid: copies.reversed() }) == ["0/0/9 a0 b0 a1"]
}

test "a frame that wasn't requested spoils the reading only if its entry counts" {
  nine = valid(:a, 0, 9, 0, "nine")
  stray = valid(:a, 1, 7, 10, "what")
  expect placed(Downloaded { valid: [nine], damaged: [stray.listing] }) == ["0/0/9 a0"]
  expect placed(Downloaded { valid: [nine, stray] }) fails NoReading {}
  expect placed(Downloaded { damaged: [nine.listing] }) fails NoValidFrame {}
}

test "a skipped copy is fetched if it's the only twin of a damaged one" {
  first = valid(:a, 0, 9, 0, "nine")
  twin = listed(:b, 0, 9, 90, "nine")
  late = each(100, 101, 190, 191)
  var downloaded = Downloaded {
    valid: [first],
    skipped: [twin],
    damaged: [listed(:a, 1, 9, late, "nine")],
  }

  fetch_twins(edit downloaded, 100_000, 12, _ => frame_bytes(9, 0, "nine"))
  is_needed = 100 < late <= 190
  expect downloaded.valid.any(each => each.listing == twin) == is_needed
  expect downloaded.skipped.is_empty() == is_needed
}
