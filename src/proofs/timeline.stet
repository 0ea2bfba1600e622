// Why placing each copy from the one heard before it gives the order that they were sent in.
part of timeline

// Within a boot, the counters and the clocks allow the true distance and no other.
proof fn one_boot_fits(timing: Timing, history: History, one: Reception, other: Reception) {
  require history.explains(timing, one), history.explains(timing, other)
  require history.of(one).boot == history.of(other).boot
  require is_steady(timing, history.of(one), history.of(other))
  claim timing.allows(
    one.listing.sighting,
    other.listing.sighting,
    history.of(other).number - history.of(one).number,
  )
  claim timing.steps_between(one.listing.sighting, other.listing.sighting)
    == history.of(other).number - history.of(one).number
}

proof fn step_is_true(
  timing: Timing,
  history: History,
  any_earlier: Placed,
  previous: Placed,
  next: Placed,
) {
  require history.is_sound(timing, [any_earlier.reception, previous.reception, next.reception])
  require any_earlier.sighting().time <= previous.sighting().time <= next.sighting().time
  require agree(history, any_earlier, previous), agree(history, previous, any_earlier)
  require is_placed_after(timing, previous, next)
  claim agree(history, any_earlier, next) and agree(history, next, any_earlier)

  if history.of(previous.reception).boot == history.of(next.reception).boot {
    one_boot_fits(timing, history, previous.reception, next.reception)
  }
}

proof fn timeline_is_true(timing: Timing, history: History, copies: [Placed]) {
  require is_timeline(timing, copies), history.is_sound(timing, copies.map(each => each.reception))
  claim has_true_places(history, copies)
  claim every each in copies {
    each.sighting().time <= copies[copies.size - 1].sighting().time
  }

  decreases copies.size

  if copies.size > 1 {
    last = copies.size - 1
    timeline_is_true(timing, history, copies[..last])
    prove every each in copies[..last] {
      agree(history, each, copies[last]) and agree(history, copies[last], each)
    } by {
      step_is_true(timing, history, each, copies[last - 1], copies[last])
    }
  }
}

proof fn step_is_possible(timing: Timing, history: History, earlier: Reception, later: Reception) {
  require history.is_sound(timing, [earlier, later]),
    earlier.listing.sighting.time <= later.listing.sighting.time
  claim not is_impossible(timing, earlier.listing.sighting, later.listing.sighting)

  if history.of(earlier).boot == history.of(later).boot {
    one_boot_fits(timing, history, earlier, later)
  }
}

proof fn every_step_is_possible(timing: Timing, history: History, by_time: [Reception]) {
  require history.is_sound(timing, by_time)
  require every i in 1..by_time.size {
    by_time[i - 1].listing.sighting.time <= by_time[i].listing.sighting.time
  }

  claim every i in 1..by_time.size {
    not is_impossible(timing, by_time[i - 1].listing.sighting, by_time[i].listing.sighting)
  } by {
    step_is_possible(timing, history, by_time[i - 1], by_time[i])
  }
}

spec fn has_one_frame_at_each_place(timing: Timing, copies: [Placed]) -> Bool {
  every one in copies {
    every other in copies {
      if one.place == other.place { timing.allows(one.sighting(), other.sighting(), 0) }
    }
  }
}

// Copies that are given one place are of one frame, so their times agree.
proof fn one_place_fits(timing: Timing, history: History, copies: [Placed]) {
  require history.is_sound(timing, copies.map(each => each.reception)),
    has_true_places(history, copies)
  claim has_one_frame_at_each_place(timing, copies)
}

pub proof fn contents_are_the_copies(slots: [Slot]) {
  claim every slot in slots {
    every reception in slot.copies { contents(slots).has(Placed { place: slot.place, reception }) }
  }

  claim every placed in contents(slots) {
    any slot in slots {
      slot.place == placed.place and slot.copies.has(placed.reception)
    }
  }

  decreases slots.size

  if slots.size > 0 { contents_are_the_copies(slots[..slots.size - 1]) }
}

pub proof fn slots_hold_the_same_copies(slots: [Slot], receptions: [Reception]) {
  require is_permutation(contents(slots).map(placed => placed.reception), receptions)
  claim every reception in receptions {
    any slot in slots { slot.copies.has(reception) }
  }

  claim every slot in slots {
    every reception in slot.copies { receptions.has(reception) }
  }

  contents_are_the_copies(slots)
}
