import ./helpers { heard, usual }

test "the counter runs on through a wrap" {
  expect usual.steps_between(heard(65_535, 0), heard(0, 10)) == 1
  expect usual.steps_between(heard(0, 10), heard(65_535, 0)) == -1
}

test "the same counter is the same frame, or whole cycles away" {
  expect usual.steps_between(heard(7, 0), heard(7, 100)) == 0
  expect usual.steps_between(heard(7, 0), heard(7, 101)) is none
  expect usual.steps_between(heard(7, 0), heard(7, 655_360)) == 65_536
  expect usual.steps_between(heard(7, 0), heard(7, 3 * 655_360 - 100)) == 3 * 65_536
}

test "a slow clock can stamp a later frame earlier" {
  expect usual.steps_between(heard(7, 100), heard(9, 40)) == 2
}

test "a restart just as the counter would wrap is still a restart" {
  expect usual.steps_between(heard(65_535, 0), heard(0, 3000)) is none
  expect usual.allows_restart(heard(65_535, 0), heard(0, 3000))
}

test "a restart needs time to be silent, and then to count up" {
  expect usual.allows_restart(heard(900, 0), heard(50, 601))
  expect not usual.allows_restart(heard(900, 0), heard(50, 600))
}

test "the tolerance has to be under half a cycle" {
  expect Timing.of(1000, 32_767) is not none
  expect Timing.of(1000, 32_768) is none
  expect Timing.of(1400, 45_875) is not none
  expect Timing.of(1400, 45_876) is none
}

test "any time and period give an answer" (timing: Timing, from: Sighting, to: Sighting) {
  expect timing.steps_between(from, to).map(steps => -steps) == timing.steps_between(to, from)
}

test "the longest period and the furthest times don't overflow" {
  timing = Timing { period_ns: (1000 << 32) - 1, tolerance: 1 << 46 }
  first = Sighting { time: 0, counter: 65_535 }
  last = Sighting { time: (1 << 53) - 1, counter: 0 }
  expect timing.steps_between(first, last) == 32 * 65_536 + 1
  expect timing.steps_between(last, first) == -32 * 65_536 - 1
}

test "a number of frames takes a whole number of microseconds" {
  expect time_for(1, 55_400) == 55 and time_for(2, 55_400) == 111 and time_for(5, 55_400) == 277
}
