import ./helpers { heard, offered, received, usual }
import ./merge
import ./timeline
import ./timing { Sighting }

// Describes each range by its ends, and its time in milliseconds. Station a heard the valid copies,
// and station b the damaged ones.
fn requested(valid: [Sighting], damaged: [Sighting] = []) -> List<Text> {
  slots = timeline.arrange(usual, valid.map(sighting => received(:a, sighting)))
  sound = valid.map(sighting => offered(:a, sighting))
  pass = extent(usual, slots, sound, damaged.map(sighting => offered(:b, sighting)))
  missing(pass, merge.settle(slots).recovered, usual.period_ns).map(range => {
    "{range.from.label()} to {range.until.label()} at {range.time / 1000}"
  })
}

test "an unbroken pass needs nothing" {
  expect requested([heard(65_535, 0), heard(0, 10)]).is_empty()
}

test "a gap is one range, even across a wrap" {
  expect requested([heard(65_533, 0), heard(2, 50), heard(4, 70)])
    == ["0/0/65534 to 0/1/2 at 10", "0/1/3 to 0/1/4 at 60"]
}

test "a whole cycle that's missing is requested, though the counter seems to run on" {
  expect requested([heard(7, 0), heard(8, 655_370)]) == ["0/0/8 to 0/1/8 at 10"]
}

test "a restart may hide frames on both of its sides" {
  expect requested([heard(7, 0), heard(0, 5000)]) == ["0/0/8 to 1/0/0 at 10"]
  expect requested([heard(7, 0), heard(3, 5000)]) == ["0/0/8 to 1/0/3 at 10"]
}

test "damaged frames at the ends of the pass are requested, by counter if that fits" {
  expect requested([heard(7, 100)], damaged: [heard(5, 130), heard(8, 60)])
    == ["0/0/5 to 0/0/7 at 80", "0/0/8 to 0/0/9 at 110"]
}

test "a garbled counter doesn't stretch the pass" {
  expect requested([heard(7, 100)], damaged: [heard(40_000, 121)]) == ["0/0/8 to 0/0/10 at 110"]
  expect requested([heard(7, 100)], damaged: [heard(40_000, 99)]).is_empty()
}
