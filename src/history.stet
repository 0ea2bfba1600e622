// What the satellite really sent. The program never knows it, so this is only for claims, which
// hold for every history that could have given the recordings.
import ./index { Listing, Reception }
import ./place { Place }
import ./timing { Sighting, Timing, ns }

// A frame. `number` counts from 0 in each boot and never wraps. `time_ns` is when a station whose
// clock has the lowest error would stamp it, if a stamp weren't rounded to whole microseconds.
pub data Sent { boot: Int, number: Int, time_ns: Int }

pub spec fn Sent.is_before(self, other: Sent) -> Bool {
  @boot < other.boot or (@boot == other.boot and @number < other.number)
}

pub spec fn Sent.is_just_before(self, next: Sent) -> Bool {
  @boot == next.boot and @number + 1 == next.number
}

// Which frame each copy is of.
pub spec data History { frames: SpecMap<Listing, Sent> }

pub spec fn History.of(self, reception: Reception) -> Sent {
  @frames.get(reception.listing) else Sent { boot: 0, number: 0, time_ns: 0 }
}

pub spec fn History.are_one_frame(self, one: Reception, other: Reception) -> Bool {
  @of(one).boot == @of(other).boot and @of(one).number == @of(other).number
}

// The copy has its frame's counter, and a time that's right to within the tolerance.
pub spec fn History.explains(self, timing: Timing, reception: Reception) -> Bool {
  sent = @of(reception)
  sighting = reception.listing.sighting
  sent.number >= 0
    and sent.number % 65_536 == sighting.counter
    and 0 <= ns(sighting.time) - sent.time_ns <= ns(timing.tolerance)
}

// The rate is steady within a boot, and a restart is silent for more than twice the tolerance.
pub spec fn is_steady(timing: Timing, one: Sent, other: Sent) -> Bool {
  began_ns = other.time_ns - other.number * timing.period_ns
  if one.boot == other.boot {
    return began_ns == one.time_ns - one.number * timing.period_ns
  }

  one.boot > other.boot or began_ns - (one.time_ns + timing.period_ns) > 2 * ns(timing.tolerance)
}

// The assumptions in README.md hold for these copies.
pub spec fn History.is_sound(self, timing: Timing, copies: [Reception]) -> Bool {
  every one in copies {
    @explains(timing, one) and every other in copies { is_steady(timing, @of(one), @of(other)) }
  }
}

// Frames of one boot are placed as far apart as they were sent. A later boot is placed later. It
// may be taken for the same boot, but then a gap comes before the place that its frame 0 would
// have.
pub spec fn are_placed_truly(one: Sent, at: Place, other: Sent, other_at: Place) -> Bool {
  if one.boot == other.boot {
    at.boot == other_at.boot and other_at.number - at.number == other.number - one.number
  } else {
    one.boot > other.boot
      or at.boot < other_at.boot
      or (at.boot == other_at.boot and at.number + 1 < other_at.number - other.number)
  }
}

// The assumptions can be met, so the claims that rest on them say something. Here the counter
// wraps, one clock is a whole tolerance ahead, and a restart is only just long enough.
pub proof fn a_pass_can_be_sound(first: Reception, second: Reception, third: Reception) {
  require first.listing.sighting == Sighting { time: 100_000, counter: 65_535 }
  require second.listing.sighting == Sighting { time: 10_000, counter: 0 }
  require third.listing.sighting == Sighting { time: 220_001, counter: 0 }
  claim any history: History {
    history.is_sound(Timing { period_ns: 10_000_000, tolerance: 100_000 }, [first, second, third])
  }

  frames = SpecMap<Listing, Sent>()
    .with_entry(first.listing, Sent { boot: 0, number: 65_535, time_ns: 0 })
    .with_entry(second.listing, Sent { boot: 0, number: 65_536, time_ns: 10_000_000 })
    .with_entry(third.listing, Sent { boot: 1, number: 0, time_ns: 220_001_000 })
  prove History { frames }.is_sound(Timing { period_ns: 10_000_000, tolerance: 100_000 }, [
    first,
    second,
    third,
  ])
}

// They can be met at 55.4 us a frame too, though the stamps are rounded.
pub proof fn a_fractional_period_can_be_sound(first: Reception, second: Reception) {
  require first.listing.sighting == Sighting { time: 0, counter: 0 }
  require second.listing.sighting == Sighting { time: 55, counter: 1 }
  claim any history: History {
    history.is_sound(Timing { period_ns: 55_400, tolerance: 1 }, [first, second])
  }

  frames = SpecMap<Listing, Sent>()
    .with_entry(first.listing, Sent { boot: 0, number: 0, time_ns: -500 })
    .with_entry(second.listing, Sent { boot: 0, number: 1, time_ns: 54_900 })
  prove History { frames }.is_sound(Timing { period_ns: 55_400, tolerance: 1 }, [first, second])
}
