// Tells from the stations' clocks what a frame's counter can't: how often it has wrapped, and
// whether the satellite has restarted. Times are in microseconds, unless a name ends in `_ns`.

// The counter wraps after this many frames.
pub const cycle_length = 65_536

// Since 1970, up to the largest number that every JSON reader keeps exact.
pub type Time = Int where 0 <= it < 1 << 53

// In nanoseconds, since a real frame seldom takes a whole number of microseconds.
pub type Period = Int where 1000 <= it < 1000 << 32

pub type Tolerance = Int where 0 <= it < 1 << 48

pub spec fn ns(micros: Int) -> Int { 1000 * micros }

// In nanoseconds, a Time plus a cycle may not fit in an Int.
pub fn to_ns(micros: Int) -> i128 { 1000 * i128(micros) }

// Returns how long that many frames take, to the nearest microsecond.
pub fn time_for(frames: Int, period_ns: Period) -> Int {
  claim (ns(result) - frames * period_ns).abs() <= 500

  Int((i128(frames) * period_ns + 500).floor_div(1000))
}

// A counter, and when a station heard it.
pub data Sighting { time: Time, counter: u16 }

// `period_ns` is the time between frames, and `tolerance` is the most by which the errors of two
// timestamps differ. With a tolerance of half a cycle, a frame could belong to two cycles.
pub data Timing { period_ns: Period, tolerance: Tolerance }
  where 2 * to_ns(tolerance) < cycle_length * period_ns

// Returns none if the tolerance is too wide to tell one cycle from the next.
pub fn Timing.of(period_ns: Period, tolerance: Tolerance) -> Timing? {
  if 2 * to_ns(tolerance) < cycle_length * period_ns {
    Timing { period_ns, tolerance }
  } else {
    none
  }
}

// Both the counters and the clocks allow that `to` was sent `steps` frames after `from`.
pub spec fn Timing.allows(self, from: Sighting, to: Sighting, steps: Int) -> Bool {
  (from.counter + steps).floor_mod(65_536) == to.counter
    and -ns(@tolerance) <= ns(to.time - from.time) - steps * @period_ns <= ns(@tolerance)
}

// Returns how many frames after `from` the satellite sent `to`, which is negative if `to` came
// first. Returns none if the counter can't have run steadily from one to the other.
pub fn Timing.steps_between(self, from: Sighting, to: Sighting) -> Int? {
  claim if result is some(steps) { @allows(from, to, steps) }
  claim every steps: Int {
    if @allows(from, to, steps) { result == steps }
  }

  cycle_ns = cycle_length * @period_ns
  counted = Int(to.counter) - Int(from.counter)
  unexplained_ns = to_ns(to.time - from.time) - counted * @period_ns
  wraps = (unexplained_ns + to_ns(@tolerance)).floor_div(cycle_ns)
  if unexplained_ns - wraps * cycle_ns > to_ns(@tolerance) { return none }
  counted + Int(wraps) * cycle_length
}

// There's time between the two for a silence, less the clocks' error, and for counting up to
// `after`.
pub spec fn Timing.has_time_for_restart(self, before: Sighting, after: Sighting) -> Bool {
  ns(after.time - before.time) > ns(@tolerance) + after.counter * @period_ns
}

// A restart silences the satellite for a while, and then it counts from 0 again. Returns whether
// there was time for both between these two.
pub fn Timing.allows_restart(self, before: Sighting, after: Sighting) -> Bool {
  claim result == @has_time_for_restart(before, after)

  counting_began_ns = to_ns(after.time) - Int(after.counter) * @period_ns
  counting_began_ns - to_ns(before.time) > to_ns(@tolerance)
}

// Messages are joined only across a step of 1, and copies are merged only at a step of 0. A restart
// is never taken for either, whatever the counters say and however the clocks err.
pub proof fn restart_is_never_a_neighbor(
  timing: Timing,
  before: Sighting,
  after: Sighting,
  silence_ns: Int,
  error_ns: Int,
) {
  require silence_ns > 2 * ns(timing.tolerance),
    -ns(timing.tolerance) <= error_ns <= ns(timing.tolerance)
  require ns(after.time - before.time) >= timing.period_ns + silence_ns + error_ns
  claim if timing.steps_between(before, after) is some(steps) { steps > 1 }
}
