// Compares a replay's extra frames with those that the earlier pass already has.
import ./clocks { Distinctive }
import ./conflicts {
  has_bytes_of, repeats_one_of, repeats_reported_copy, reported_copies, reports_bytes_of,
  reports_every_new_copy, without_repeats,
}
import ./earlier { Earlier }
import ./index { Reception }
import ./merge { find_frame, is_in_order }
import ./place { Place }
import ./timeline { Slot, is_ascending }
import ./timing { Tolerance }

fn matches(slot: Slot, kept: Reception) -> Bool {
  slot.copies.all(each => each.frame == kept.frame)
}

// ## Whether the replay is from another pass

// So many extra frames differ from the earlier pass's, and so many distinctive ones match.
pub data AnotherPass { differing: Size, matching: Size }

pub AnotherPass is Shown {
  fn text(self) -> LogLine {
    counts: LogLine =
      "{@differing} differ from the earlier pass's, and {@matching} match and are distinctive"
    "the replay may be from another pass: of its extra frames, {counts}"
  }
}

spec fn is_extra_that_differs(slot: Slot, earlier: Earlier) -> Bool {
  any kept in earlier.recovered {
    kept.place == slot.place and any each in slot.copies { each.frame != kept.reception.frame }
  }
}

spec fn is_extra_that_matches(slot: Slot, earlier: Earlier) -> Bool {
  any kept in earlier.recovered {
    kept.place == slot.place and every each in slot.copies { each.frame == kept.reception.frame }
  }
}

// At least two extra frames differ, and they outnumber the distinctive ones that match.
pub spec fn is_another_pass(replayed: [Slot], earlier: Earlier, distinctive: Distinctive) -> Bool {
  differing = replayed.count(slot => is_extra_that_differs(slot, earlier))
  differing >= 2
    and differing > replayed.count(slot => {
      is_extra_that_matches(slot, earlier) and distinctive.has(slot.copies[0].listing)
    })
}

// Returns none unless the slot is for an extra frame.
fn matches_earlier(slot: Slot, earlier: Earlier) -> Bool? {
  proved require is_in_order(earlier.recovered)
  claim (result == true) == is_extra_that_matches(slot, earlier)
  claim (result == false) == is_extra_that_differs(slot, earlier)

  matches(slot, earlier.recovered[try find_frame(earlier.recovered, slot.place)].reception)
}

// A frame doesn't say which pass it's from, but an extra one can be compared. An idle frame would
// match in any pass.
pub fn check_same_pass(replayed: [Slot], earlier: Earlier, distinctive: Distinctive) {
  proved require is_in_order(earlier.recovered)
  claim fails == is_another_pass(replayed, earlier, distinctive)

  differing = replayed.count(slot => matches_earlier(slot, earlier) == false)
  if differing < 2 { return }

  matching = replayed.count(slot => {
    matches_earlier(slot, earlier) == true and distinctive.has(slot.copies[0].listing)
  })

  if differing > matching { fail AnotherPass { differing, matching } }
}

// ## Conflicts over extra frames

// A conflict reports both sides, so the kept copy leads the slot unless its bytes are there
// already.
fn with_kept_copy(take slot: Slot, kept: Reception, conflicts: [Slot]) -> Slot {
  proved require is_ascending(conflicts)
  claim result.place == old slot.place and every each in old slot.copies { result.copies.has(each) }
  claim result.copies.has(kept) or reports_bytes_of(conflicts, result.place, kept)

  if not has_bytes_of(reported_copies(conflicts, slot.place), kept) { slot.copies.insert(0, kept) }
  slot
}

// The copy that's kept may have come from a replay without joining the conflict, so it can be
// repeated too.
spec fn has_new_copy(slot: Slot, kept: Reception, conflicts: [Slot], tolerance: Tolerance) -> Bool {
  any each in slot.copies {
    not repeats_reported_copy(each, slot.place, conflicts, tolerance)
      and not repeats_one_of(each, [kept], tolerance)
  }
}

fn brings_new_copy(slot: Slot, kept: Reception, conflicts: [Slot], tolerance: Tolerance) -> Bool {
  proved require is_ascending(conflicts)
  claim result == has_new_copy(slot, kept, conflicts, tolerance)

  others = without_repeats(slot.copies, [kept], tolerance)
  not without_repeats(others, reported_copies(conflicts, slot.place), tolerance).is_empty()
}

// If a replayed copy differs from the frame, it's contested, and both sides are reported. Otherwise
// it stays contested just if the replay has only repeats.
spec fn is_compared(
  slot: Slot,
  kept: Reception,
  earlier: Earlier,
  conflicts: [Slot],
  contested: Set<Place>,
  tolerance: Tolerance,
) -> Bool {
  if any each in slot.copies { each.frame != kept.frame } {
    contested.has(slot.place)
      and reports_every_new_copy(conflicts, slot, earlier.conflicts, tolerance)
      and reports_bytes_of(conflicts, slot.place, kept)
  } else {
    contested.has(slot.place)
      == (earlier.contested.has(slot.place)
        and not has_new_copy(slot, kept, earlier.conflicts, tolerance))
  }
}

// Each slot for an extra frame is compared with it, and no other frame's standing changes.
pub spec fn are_compared(
  replayed: [Slot],
  earlier: Earlier,
  conflicts: [Slot],
  contested: Set<Place>,
  tolerance: Tolerance,
) -> Bool {
  (every place: Place {
    contested.has(place) == earlier.contested.has(place)
      or any slot in replayed { slot.place == place }
  })
    and every slot in replayed {
      every frame in earlier.recovered {
        if frame.place == slot.place {
          is_compared(slot, frame.reception, earlier, conflicts, contested, tolerance)
        }
      }
    }
}

// What's left of a replay to deal with: the slots for missing frames, and both sides of each extra
// frame that differs.
pub data Compared { missing: List<Slot>, differing: List<Slot> }

// Updates which of the earlier pass's frames are contested.
pub fn compare(edit earlier: Earlier, take replayed: List<Slot>, tolerance: Tolerance) -> Compared {
  proved require earlier.is_ordered(), is_ascending(replayed)
  claim are_compared(
    old replayed,
    old earlier,
    earlier.conflicts + result.differing,
    earlier.contested,
    tolerance,
  )
  claim result.missing == (old replayed).filter(slot => not earlier.has_frame(slot.place))
  claim is_ascending(result.differing)
  claim every slot in result.differing { earlier.has_frame(slot.place) }

  var missing = List<Slot>(), differing = List<Slot>()
  for at, slot in take replayed {
    invariant are_compared(
      (old replayed)[..at],
      old earlier,
      earlier.conflicts + differing,
      earlier.contested,
      tolerance,
    )
    invariant missing == (old replayed)[..at].filter(each => not earlier.has_frame(each.place))
    invariant is_ascending(differing)
    invariant every each in differing {
      earlier.has_frame(each.place) and at > 0 and each.place <= (old replayed)[at - 1].place
    }

    prove every each in (old replayed)[..at] { each.place < slot.place }
    prove earlier.contested.has(slot.place) == (old earlier).contested.has(slot.place)
    found = find_frame(earlier.recovered, slot.place) else {
      missing.push(slot)
      continue
    }

    kept = earlier.recovered[found].reception
    if not matches(slot, kept) {
      earlier.contested.add(slot.place)
      differing.push(with_kept_copy(slot, kept, earlier.conflicts))
    } else if earlier.contested.has(slot.place)
        and brings_new_copy(slot, kept, earlier.conflicts, tolerance) {
      earlier.contested.swap_remove(slot.place)
    }
  }

  Compared { missing, differing }
}
