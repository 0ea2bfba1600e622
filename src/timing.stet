// Tells from the stations' clocks what a frame's counter can't: how often it has wrapped, and
// whether the satellite has restarted. All times are in microseconds.

// The counter wraps after this many frames.
pub const cycle_length = 65_536

// Since 1970, up to the largest number that every JSON reader keeps exact.
pub type Time = Int where 0 <= it < 1 << 53

pub type Period = Int where 1 <= it < 1 << 32
pub type Tolerance = Int where 0 <= it < 1 << 48

// A counter, and when a station heard it.
pub data Sighting { time: Time, counter: u16 }

// `period` is the time from one frame to the next, and `tolerance` is the most by which the errors
// of two timestamps differ. With a tolerance of half a cycle, a frame could belong to two cycles.
pub data Timing { period: Period, tolerance: Tolerance } where 2 * tolerance < cycle_length * period

// Returns none if the tolerance is too wide to tell one cycle from the next.
pub fn Timing.of(period: Period, tolerance: Tolerance) -> Timing? {
  if 2 * tolerance < cycle_length * period { Timing { period, tolerance } } else { none }
}

// Both the counters and the clocks allow that `to` was sent `steps` frames after `from`.
pub spec fn Timing.allows(self, from: Sighting, to: Sighting, steps: Int) -> Bool {
  (from.counter + steps).floor_mod(65_536) == to.counter
    and -@tolerance <= to.time - from.time - steps * @period <= @tolerance
}

// Returns how many frames after `from` the satellite sent `to`, which is negative if `to` came
// first. Returns none if the counter can't have run steadily from one to the other.
pub fn Timing.steps_between(self, from: Sighting, to: Sighting) -> Int? {
  claim if result is some(steps) { @allows(from, to, steps) }
  claim every steps: Int {
    if @allows(from, to, steps) { result == steps }
  }

  cycle_time = cycle_length * @period
  counted = Int(to.counter) - Int(from.counter)
  unexplained = to.time - from.time - counted * @period
  wraps = (unexplained + @tolerance).floor_div(cycle_time)
  if unexplained - wraps * cycle_time > @tolerance { return none }
  counted + wraps * cycle_length
}

// There's time between the two for a silence, less the clocks' error, and for counting up to
// `after`.
pub spec fn Timing.has_time_for_restart(self, before: Sighting, after: Sighting) -> Bool {
  after.time - before.time > @tolerance + after.counter * @period
}

// A restart silences the satellite for a while, and then it counts from 0 again. Returns whether
// there was time for both between these two.
pub fn Timing.allows_restart(self, before: Sighting, after: Sighting) -> Bool {
  claim result == @has_time_for_restart(before, after)

  counting_began = after.time - Int(after.counter) * @period
  counting_began - before.time > @tolerance
}

// Messages are joined only across a step of 1, and copies are merged only at a step of 0. A restart
// is never taken for either, whatever the counters say and however the clocks err.
pub proof fn restart_is_never_a_neighbor(
  timing: Timing,
  before: Sighting,
  after: Sighting,
  silence: Int,
  error: Int,
) {
  require silence > 2 * timing.tolerance, -timing.tolerance <= error <= timing.tolerance
  require after.time - before.time >= timing.period + silence + error
  claim if timing.steps_between(before, after) is some(steps) { steps > 1 }
}
