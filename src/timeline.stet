// Puts valid copies in the order that the satellite sent them. Damaged copies have no say in it,
// since their counters may be garbled.
part proofs/timeline

import ./history { History, are_placed_truly, is_steady }
import ./index { Reception }
import ./place { Place }
import ./timing { Sighting, Timing }

// These two can't both be right, given the frame period and the tolerance.
pub data Contradiction { earlier: Sighting, later: Sighting }

pub Contradiction is Shown {
  fn text(self) -> LogLine {
    earlier: LogLine = "{@earlier.counter} at {@earlier.time}"
    "counter {@later.counter} at time {@later.time} doesn't fit with {earlier}"
  }
}

pub data Placed { place: Place, reception: Reception }

pub fn Placed.sighting(self) -> Sighting { @reception.listing.sighting }

// The copies of one frame.
pub data Slot { place: Place, copies: List<Reception> } where copies.size > 0

pub fn Slot.sighting(self) -> Sighting { @copies[0].listing.sighting }

// `later` is as far from `earlier` as the counters and the clocks say. It begins a new boot only if
// they allow no distance at all, and there was time for a restart.
spec fn is_placed_after(timing: Timing, earlier: Placed, later: Placed) -> Bool {
  from = earlier.sighting()
  to = later.sighting()
  if later.place.boot == earlier.place.boot {
    timing.allows(from, to, later.place.number - earlier.place.number)
  } else {
    later.place.boot == earlier.place.boot + 1
      and later.place.number == to.counter
      and timing.has_time_for_restart(from, to)
      and every steps: Int { not timing.allows(from, to, steps) }
  }
}

// The copies are in the order that they were heard, and each is placed from the one before it.
pub spec fn is_timeline(timing: Timing, copies: [Placed]) -> Bool {
  (copies.size == 0 or copies[0].place == Place { boot: 0, number: copies[0].sighting().counter })
    and every i in 1..copies.size {
      copies[i - 1].sighting().time <= copies[i].sighting().time
        and is_placed_after(timing, copies[i - 1], copies[i])
    }
}

spec fn agree(history: History, one: Placed, other: Placed) -> Bool {
  are_placed_truly(history.of(one.reception), one.place, history.of(other.reception), other.place)
}

pub spec fn has_true_places(history: History, copies: [Placed]) -> Bool {
  every one in copies {
    every other in copies { agree(history, one, other) }
  }
}

// Neither a steady count nor a restart leads from one to the other.
pub spec fn is_impossible(timing: Timing, earlier: Sighting, later: Sighting) -> Bool {
  not timing.has_time_for_restart(earlier, later)
    and every steps: Int { not timing.allows(earlier, later, steps) }
}

fn place_after(timing: Timing, previous: Placed, sighting: Sighting) -> Place {
  claim fails == is_impossible(timing, previous.sighting(), sighting)

  earlier = previous.sighting()
  if timing.steps_between(earlier, sighting) is some(steps) { return previous.place.plus(steps) }
  if not timing.allows_restart(earlier, sighting) {
    fail Contradiction { earlier, later: sighting }
  }

  Place { boot: previous.place.boot + 1, number: sighting.counter }
}

// Each copy is measured from the one that was heard before it, so a drift can't build up.
fn unwrap(timing: Timing, take by_time: List<Reception>) -> List<Placed> {
  proved require every i in 1..by_time.size {
    by_time[i - 1].listing.sighting.time <= by_time[i].listing.sighting.time
  }

  claim if succeeds { result.map(placed => placed.reception) == old by_time }
  claim if succeeds { is_timeline(timing, result) }
  claim if fails {
    any i in 1..(old by_time).size {
      is_impossible(
        timing,
        (old by_time)[i - 1].listing.sighting,
        (old by_time)[i].listing.sighting,
      )
    }
  }

  var unwrapped = List<Placed>()
  for reception in take by_time {
    sighting = reception.listing.sighting
    place = match unwrapped.last() {
      some(previous) => place_after(timing, previous, sighting)
      none => Place { boot: 0, number: sighting.counter }
    }

    unwrapped.push(Placed { place, reception })
  }

  unwrapped
}

// The copies have one counter, and were heard too close together to be from different cycles.
pub spec fn are_one_frame(timing: Timing, copies: [Reception]) -> Bool {
  every one in copies {
    every other in copies {
      timing.allows(one.listing.sighting, other.listing.sighting, 0)
    }
  }
}

// Copies in between can link two that are further apart than the tolerance, so this tests each
// pair.
fn Slot.admit(edit self, timing: Timing, take reception: Reception) {
  proved require are_one_frame(timing, @copies)
  claim if succeeds { are_one_frame(timing, @copies) }
  claim if fails {
    any other in old @copies {
      not timing.allows(other.listing.sighting, (old reception).listing.sighting, 0)
    }
  }

  claim if succeeds {
    @place == old @place and identical(@copies, old @copies + [old reception])
  }

  later = reception.listing.sighting
  for other in @copies {
    earlier = other.listing.sighting
    if timing.steps_between(earlier, later) != 0 { fail Contradiction { earlier, later } }
  }

  @copies.push(reception)
}

pub spec fn is_ascending(slots: [Slot]) -> Bool {
  every i in 1..slots.size { slots[i - 1].place < slots[i].place }
}

pub spec fn contents(slots: [Slot]) -> [Placed] {
  slots.flat_map(slot => slot.copies.map(reception => Placed { place: slot.place, reception }))
}

fn gather(timing: Timing, take by_place: List<Placed>) -> List<Slot> {
  proved require every i in 1..by_place.size { by_place[i - 1].place <= by_place[i].place }
  claim if succeeds {
    every slot in result { are_one_frame(timing, slot.copies) }
  }

  claim if succeeds { is_ascending(result) }

  claim if fails {
    any one in old by_place {
      any other in old by_place {
        one.place == other.place and not timing.allows(one.sighting(), other.sighting(), 0)
      }
    }
  }

  // Each copy is in one slot, which is the one for its place.
  claim if succeeds { identical(contents(result), old by_place) }

  var slots = List<Slot>()
  for at, placed in take by_place {
    invariant every slot in slots { are_one_frame(timing, slot.copies) }
    invariant is_ascending(slots)
    invariant if at == 0 {
      slots.size == 0
    } else {
      slots.size > 0 and slots[slots.size - 1].place == (old by_place)[at - 1].place
    }

    invariant identical(contents(slots), (old by_place)[..at])

    if edit slots.last() is some(slot) and slot.place == placed.place {
      slot.admit(timing, placed.reception)
    } else {
      slots.push(Slot { place: placed.place, copies: [placed.reception] })
    }
  }

  slots
}

// Returns a slot for each frame, in true order.
pub fn arrange(timing: Timing, take receptions: List<Reception>) -> List<Slot> {
  claim if succeeds {
    every slot in result { are_one_frame(timing, slot.copies) }
  }

  claim if succeeds { is_ascending(result) }
  claim if succeeds {
    is_permutation(contents(result).map(placed => placed.reception), old receptions)
  }

  claim if succeeds {
    any by_time: List<Placed> {
      is_timeline(timing, by_time) and is_permutation(contents(result), by_time)
    }
  }

  // A sound pass is never refused, and its copies are placed as they were sent.
  claim every history: History {
    if history.is_sound(timing, old receptions) {
      succeeds and has_true_places(history, contents(result))
    }
  }

  receptions.sort_by_int(reception => reception.listing.sighting.time)
  prove every history: History {
    if history.is_sound(timing, old receptions) {
      every i in 1..receptions.size {
        not is_impossible(
          timing,
          receptions[i - 1].listing.sighting,
          receptions[i].listing.sighting,
        )
      }
    }
  } by {
    every_step_is_possible(timing, history, receptions)
  }

  var unwrapped = unwrap(timing, receptions)
  prove every history: History {
    if history.is_sound(timing, old receptions) { has_true_places(history, unwrapped) }
  } by {
    timeline_is_true(timing, history, unwrapped)
  }

  prove every history: History {
    if history.is_sound(timing, old receptions) { has_one_frame_at_each_place(timing, unwrapped) }
  } by {
    one_place_fits(timing, history, unwrapped)
  }

  unwrapped.sort_by(placed => placed.place)
  gather(timing, unwrapped)
}
