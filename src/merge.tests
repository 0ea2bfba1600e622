import ./helpers { heard, received, usual }
import ./timeline

test "copies that agree are used once, and copies that differ aren't used" {
  merged = settle(timeline.arrange(usual, [
    received(:a, heard(1, 10), "same"),
    received(:b, heard(1, 15), "same"),
    received(:a, heard(2, 20), "this"),
    received(:b, heard(2, 25), "that"),
    received(:b, heard(3, 35), "only"),
  ]))
  expect merged.recovered.map(placed => placed.place.label()) == ["0/0/1", "0/0/3"]
  expect merged.conflicts.map(slot => slot.place.label()) == ["0/0/2"]
}

test "two copies don't outvote a third" {
  merged = settle(timeline.arrange(usual, [
    received(:a, heard(1, 10), "this"),
    received(:b, heard(1, 11), "this"),
    received(:b, heard(1, 12), "that"),
  ]))
  expect merged.recovered.is_empty() and merged.conflicts[0].copies.size == 3
}

test "different bytes under one counter in two cycles are no conflict" {
  merged = settle(timeline.arrange(usual, [
    received(:a, heard(1, 0), "this"),
    received(:b, heard(1, 655_360), "that"),
  ]))
  expect merged.recovered.size == 2 and merged.conflicts.is_empty()
}
