import ./helpers { heard, received, usual }

// Describes each slot by its place and the stations that it has copies from, as in "0/0/7 ab".
fn arranged(at_a: [Sighting], at_b: [Sighting]) -> Text {
  receptions = at_a.map(each => received(:a, each)) + at_b.map(each => received(:b, each))
  slots = arrange(usual, receptions).map(slot => {
    stations = slot.copies.map(each => each.listing.station.name).sorted().join("")
    "{slot.place.label()} {stations}"
  })

  slots.join(", ")
}

test "nothing heard is an empty timeline" { expect arranged([], []) == "" }

test "two stations fill each other's gaps across a wrap, though one's clock is frames ahead" {
  at_a = [heard(65_534, 0), heard(0, 20), heard(1, 30)]
  at_b = [heard(65_535, 80), heard(0, 90), heard(2, 110)]
  expect arranged(at_a, at_b) == "0/0/65534 a, 0/0/65535 b, 0/1/0 ab, 0/1/1 a, 0/1/2 b"
}

test "the same counter a cycle later is another frame, even with the same bytes" {
  expect arranged([heard(7, 0)], [heard(7, 655_360)]) == "0/0/7 a, 0/1/7 b"
}

test "the same counter after a restart is another frame, even if no station heard both boots" {
  expect arranged([heard(7, 0)], [heard(7, 5000), heard(8, 5010)]) == "0/0/7 a, 1/0/7 b, 1/0/8 b"
}

test "a restart is seen even if the counter seems to run on" {
  expect arranged([heard(7, 0), heard(8, 5000)], []) == "0/0/7 a, 1/0/8 a"
}

test "an index may be out of order, and may list a frame twice" {
  expect arranged([heard(9, 20), heard(7, 0), heard(9, 20)], []) == "0/0/7 a, 0/0/9 aa"
}

test "the frame before the earliest stamp may be in the cycle before" {
  expect arranged([heard(0, 0)], [heard(65_535, 50)]) == "0/-1/65535 b, 0/0/0 a"
}

test "a drift of many tolerances over a pass isn't a restart" {
  at_a = List.filled_by(50, i => heard(u16(i * 1000), i * 10_050))
  expect arranged(at_a, []).ends_with("0/0/49000 a")
}

test "clocks that disagree by more than the tolerance are refused" {
  expect arranged([heard(500, 0), heard(501, 10)], [heard(500, 300)]) fails Contradiction { .. }
}

test "copies that are only linked through a third are refused" {
  expect arranged([heard(7, 0), heard(7, 160)], [heard(7, 80)]) fails Contradiction { .. }
}
