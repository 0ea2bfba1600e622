// Works out how far the pass reaches beyond its outermost valid copies. A damaged copy shows that a
// frame was sent, but its counter may be garbled, and at a high frame rate a garbled counter can
// still fit the clocks. So each is judged by the sound copies in its own station's recording.
import ./index { Listing, Station }
import ./timing { Period, Sighting, Time, Timing, ns, to_ns }

// In microseconds. A damaged copy beyond a longer silence is taken for noise.
const max_silence = 10_000_000

// Neither index lists anything for more than 10 s after `from`.
spec fn begins_silence(from: Int, listings: [Listing]) -> Bool {
  every each in listings { not from < each.sighting.time <= from + 10_000_000 }
}

// A silence lies between the two.
spec fn are_parted(one: Listing, other: Listing, listings: [Listing]) -> Bool {
  any last in listings {
    (last.sighting.time < one.sighting.time) != (last.sighting.time < other.sighting.time)
      and begins_silence(last.sighting.time, listings)
  }
}

pub spec fn is_cut_off(listing: Listing, sound: [Listing], damaged: [Listing]) -> Bool {
  every other in sound { are_parted(listing, other, sound + damaged) }
}

fn times_of(listings: [Listing]) -> List<Time> { listings.map(listing => listing.sighting.time) }

spec fn is_last_before_silence(time: Time, times: [Time]) -> Bool {
  times.has(time)
    and (any later in times { time < later })
    and every other in times { not time < other <= time + 10_000_000 }
}

// Returns the silences in order, each as the last time that anything was heard before it.
fn find_silences(take times: List<Time>) -> List<Time> {
  claim result.is_sorted()
  claim every time: Time { result.has(time) == is_last_before_silence(time, old times) }

  var found = List<Time>()
  times.sort_by_int(time => time)
  prove every time: Time { times.has(time) == (old times).has(time) }
  for i in 1..times.size {
    invariant every time in found {
      is_last_before_silence(time, times) and time < times[min(i, times.size) - 1]
    }

    invariant every k in 0..min(i, times.size) {
      if is_last_before_silence(times[k], times) { found.has(times[k]) or times[k] == times[i - 1] }
    }

    if times[i] - times[i - 1] > max_silence { found.push(times[i - 1]) }
  }

  found
}

// The silences divide the listings into bursts, which are numbered from 0.
fn burst_of(listing: Listing, silences: [Time]) -> Size {
  silences.partition_point(time => time < listing.sighting.time)
}

proof fn silences_part_bursts(
  one: Listing,
  other: Listing,
  listings: [Listing],
  times: [Time],
  silences: [Time],
) {
  require listings.has(one), listings.has(other), silences.is_sorted()
  require times == listings.map(listing => listing.sighting.time)
  require every time: Time { silences.has(time) == is_last_before_silence(time, times) }
  claim (burst_of(one, silences) != burst_of(other, silences)) == are_parted(one, other, listings)

  prove are_parted(one, other, listings)
    == any time in silences { (time < one.sighting.time) != (time < other.sighting.time) }
}

// Returns the damaged copies that may be frames of the pass.
pub fn without_noise(sound: [Listing], damaged: [Listing]) -> List<Listing> {
  claim every listing: Listing {
    result.has(listing) == (damaged.has(listing) and not is_cut_off(listing, sound, damaged))
  }

  silences = find_silences(times_of(sound) + times_of(damaged))
  var has_sound = List.filled(silences.size + 1, false)
  for at, listing in sound {
    invariant every burst in 0..=silences.size {
      has_sound[burst] == any each in sound[..at] { burst_of(each, silences) == burst }
    }

    has_sound[burst_of(listing, silences)] = true
  }

  prove every one in damaged {
    every other in sound {
      (burst_of(one, silences) != burst_of(other, silences))
        == are_parted(one, other, sound + damaged)
    }
  } by {
    silences_part_bursts(one, other, sound + damaged, times_of(sound) + times_of(damaged), silences)
  }

  damaged.filter(listing => has_sound[burst_of(listing, silences)])
}

pub type End = start | finish

// Turns a difference in frames, records or time into one that's positive toward this end.
fn End.outward(self, difference: Int) -> Int {
  if self == :start { -difference } else { difference }
}

// How far `outer` lies beyond `inner` at this end. The claims use this, so as to check `outward`.
spec fn End.beyond(self, inner: Int, outer: Int) -> Int {
  match self {
    :start => inner - outer
    :finish => outer - inner
  }
}

// Its station recorded no sound copy that is nearer to this end.
pub spec fn End.is_open_to(self, listing: Listing, sound: [Listing]) -> Bool {
  every other in sound {
    if other.station == listing.station { @beyond(listing.record, other.record) <= 0 }
  }
}

fn End.outermost(self, station: Station, sound: [Listing]) -> Listing? {
  claim if result is some(listing) {
    sound.has(listing) and listing.station == station and @is_open_to(listing, sound)
  } else {
    every listing in sound { listing.station != station }
  }

  var found: Listing? = none
  for listing in sound {
    if listing.station != station { continue }
    if found is some(best) and @outward(listing.record - best.record) <= 0 { continue }
    found = listing
  }

  found
}

fn steps_by_clock(period_ns: Period, from: Sighting, to: Sighting) -> Int {
  claim -period_ns <= 2 * (ns(to.time - from.time) - result * period_ns) <= period_ns

  Int((to_ns(to.time - from.time) + period_ns / 2).floor_div(period_ns))
}

// That many steps agree with the two times, as nearly as the clocks and a frame's length allow.
pub spec fn is_about(timing: Timing, steps: Int, elapsed: Int) -> Bool {
  (ns(elapsed) - steps * timing.period_ns).abs() <= ns(timing.tolerance) + timing.period_ns
}

// Returns how many frames after `valid` the damaged copy was sent. `inner` is the sound copy next
// to it in its recording. The counter decides if it fits the clocks and lies outside `inner`.
// Otherwise the time from `inner` does, since both were stamped by one clock.
fn End.locate(self, timing: Timing, valid: Sighting, damaged: Sighting, inner: Sighting?) -> Int {
  claim is_about(timing, result, damaged.time - valid.time)

  by_counter = timing.steps_between(valid, damaged)
  neighbor = inner else return by_counter else steps_by_clock(timing.period_ns, valid, damaged)
  to_neighbor =
    timing.steps_between(valid, neighbor) else steps_by_clock(timing.period_ns, valid, neighbor)
  if by_counter is some(steps) and @outward(steps - to_neighbor) > 0 { return steps }
  to_neighbor + steps_by_clock(timing.period_ns, neighbor, damaged)
}

// The pass goes on for `frames` beyond `valid`. That's about as far as the outermost damaged copy
// was heard, and one that lies between two sound copies in its recording has no say in it.
pub spec fn End.is_reach(
  self,
  frames: Int,
  timing: Timing,
  valid: Sighting,
  sound: [Listing],
  damaged: [Listing],
) -> Bool {
  is_heard = any listing in damaged {
    @is_open_to(listing, sound)
      and is_about(timing, frames, @beyond(valid.time, listing.sighting.time))
  }

  is_far_enough = every listing in damaged {
    left_out_ns = ns(@beyond(valid.time, listing.sighting.time)) - frames * timing.period_ns
    if @is_open_to(listing, sound) { left_out_ns <= ns(timing.tolerance) + timing.period_ns }
  }

  frames >= 0 and (frames == 0 or is_heard) and is_far_enough
}

// Returns how many frames were heard beyond `valid`, which is the valid copy at this end. A listing
// is sound if it's of a valid copy, or was skipped for one.
pub fn End.reach(
  self,
  timing: Timing,
  valid: Sighting,
  sound: [Listing],
  damaged: [Listing],
) -> Int {
  claim @is_reach(result, timing, valid, sound, damaged)

  (inner_a, inner_b) = (@outermost(:a, sound), @outermost(:b, sound))
  var frames = 0
  for listing in damaged {
    inner = if listing.station == :a { inner_a } else { inner_b }
    if inner is some(neighbor) and @outward(neighbor.record - listing.record) > 0 { continue }
    frames = max(frames, @outward(@locate(timing, valid, listing.sighting, inner?.sighting)))
  }

  frames
}
