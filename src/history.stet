// What the satellite really sent. The program never knows it, so this is only for claims, which
// hold for every history that could have given the recordings.
import ./index { Listing, Reception }
import ./place { Place }
import ./timing { Sighting, Timing }

// A frame. `number` counts from 0 in each boot and never wraps. `time` is when a station whose
// clock has the lowest error would stamp it.
pub data Sent { boot: Int, number: Int, time: Int }

pub spec fn Sent.is_before(self, other: Sent) -> Bool {
  @boot < other.boot or (@boot == other.boot and @number < other.number)
}

pub spec fn Sent.is_just_before(self, next: Sent) -> Bool {
  @boot == next.boot and @number + 1 == next.number
}

// Which frame each copy is of.
pub spec data History { frames: SpecMap<Listing, Sent> }

pub spec fn History.of(self, reception: Reception) -> Sent {
  @frames.get(reception.listing) else Sent { boot: 0, number: 0, time: 0 }
}

pub spec fn History.are_one_frame(self, one: Reception, other: Reception) -> Bool {
  @of(one).boot == @of(other).boot and @of(one).number == @of(other).number
}

// The copy has its frame's counter, and a time that's right to within the tolerance.
pub spec fn History.explains(self, timing: Timing, reception: Reception) -> Bool {
  sent = @of(reception)
  sighting = reception.listing.sighting
  sent.number >= 0
    and sent.number % 65_536 == sighting.counter
    and 0 <= sighting.time - sent.time <= timing.tolerance
}

// The rate is steady within a boot, and a restart is silent for more than twice the tolerance.
pub spec fn is_steady(timing: Timing, one: Sent, other: Sent) -> Bool {
  began = other.time - other.number * timing.period
  if one.boot == other.boot { return began == one.time - one.number * timing.period }
  one.boot > other.boot or began - (one.time + timing.period) > 2 * timing.tolerance
}

// The assumptions in README.md hold for these copies.
pub spec fn History.is_sound(self, timing: Timing, copies: [Reception]) -> Bool {
  every one in copies {
    @explains(timing, one) and every other in copies { is_steady(timing, @of(one), @of(other)) }
  }
}

// Frames of one boot are placed as far apart as they were sent. A later boot is placed later. It
// may be taken for the same boot, but then a gap comes before the place that its frame 0 would
// have.
pub spec fn are_placed_truly(one: Sent, at: Place, other: Sent, other_at: Place) -> Bool {
  if one.boot == other.boot {
    at.boot == other_at.boot and other_at.number - at.number == other.number - one.number
  } else {
    one.boot > other.boot
      or at.boot < other_at.boot
      or (at.boot == other_at.boot and at.number + 1 < other_at.number - other.number)
  }
}

// The assumptions can be met, so the claims that rest on them say something. Here the counter
// wraps, one clock is a whole tolerance ahead, and a restart is as short as it may be.
pub proof fn a_pass_can_be_sound(first: Reception, second: Reception, third: Reception) {
  require first.listing.sighting == Sighting { time: 100_000, counter: 65_535 }
  require second.listing.sighting == Sighting { time: 10_000, counter: 0 }
  require third.listing.sighting == Sighting { time: 220_001, counter: 0 }
  claim any history: History {
    history.is_sound(Timing { period: 10_000, tolerance: 100_000 }, [first, second, third])
  }

  frames = SpecMap<Listing, Sent>()
    .with_entry(first.listing, Sent { boot: 0, number: 65_535, time: 0 })
    .with_entry(second.listing, Sent { boot: 0, number: 65_536, time: 10_000 })
    .with_entry(third.listing, Sent { boot: 1, number: 0, time: 220_001 })
  prove History { frames }.is_sound(Timing { period: 10_000, tolerance: 100_000 }, [
    first,
    second,
    third,
  ])
}
