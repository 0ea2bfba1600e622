import ./helpers { heard, usual }

fn recording(milliseconds: [Int]) -> List<Listing> {
  List.filled_by(milliseconds.size, record => {
    sighting = heard(0, milliseconds[record])
    Listing { station: :a, record, sighting, quality: 50, checksum: 0 }
  })
}

test "a recording's times may fall by the tolerance, and no more" {
  expect check_order([], usual.tolerance) succeeds
  expect check_order(recording([100, 100, 0, 110]), usual.tolerance) succeeds
  expect check_order(recording([101, 0]), usual.tolerance) fails :runs_backward(_, _)
}

test "small steps backward add up" {
  expect check_order(recording([120, 60, 0]), usual.tolerance) fails :runs_backward(_, _)
}

test "a gap is measured between neighbors in time" {
  expect check_gaps([], 10) succeeds
  expect check_gaps([20, 0, 30, 10, 10], 10) succeeds
  expect check_gaps([21, 0, 30, 10], 10) fails :long_gap(10, 21)
}
