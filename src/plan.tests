import ./helpers { heard, usual }
import ./index { Quality }

fn listed(station: Station, number: Int, quality: Quality, checksum: u32 = 1) -> Listing {
  Listing {
    station,
    record: 0,
    sighting: heard(u16(number % 65_536), number * 10),
    quality,
    checksum,
  }
}

// Names each choice's stations in the order that they'd be tried.
fn chosen(listings: [Listing]) -> List<Text> {
  choose(usual, listings).map(choice => choice.copies.map(each => each.station.name).join(""))
}

test "the better station comes first, and the other fills its gaps" {
  expect chosen([listed(:a, 1, 20), listed(:a, 2, 20), listed(:b, 1, 90)]) == ["ba", "a"]
}

test "a tie goes to the first station" {
  expect chosen([listed(:b, 1, 50), listed(:a, 1, 50)]) == ["ab"]
}

test "the choice changes between stretches, and not from frame to frame" {
  at_a = List.filled_by(128, i => listed(:a, i, if i % 2 == 0 { 40 } else { 60 }))
  at_b = List.filled_by(128, i => listed(:b, i, if i < 64 { 49 } else { 51 }))
  expect chosen(at_a + at_b) == List<Text>.filled_by(128, i => if i < 64 { "ab" } else { "ba" })
}

test "copies with different checksums are both fetched" {
  expect chosen([listed(:a, 1, 90, checksum: 1), listed(:b, 1, 20, checksum: 2)]) == ["a", "b"]
}

test "a copy from another cycle is no substitute, even with the same checksum" {
  expect chosen([listed(:a, 1, 90), listed(:b, 65_537, 20)]) == ["a", "b"]
}
