// Carries what's known of each step of a fill over to the whole, and shows that no copy can settle
// a conflict by itself.
part of fill

proof fn frames_carry_over(
  pass: Pass,
  earlier: Earlier,
  replayed: [Slot],
  missing: [Slot],
  tolerance: Tolerance,
) {
  require missing == replayed.filter(slot => not earlier.has_frame(slot.place))
  require has_frames_of(pass.recovered, earlier, missing, tolerance)
  claim has_frames_of(pass.recovered, earlier, replayed, tolerance)
}

proof fn reports_carry_over(before: [Slot], added: [Slot], after: [Slot], tolerance: Tolerance) {
  require every slot in before { reports_every_copy(after, slot) }
  require every slot in added { reports_every_new_copy(after, slot, before, tolerance) }
  claim every slot: Slot {
    if reports_every_new_copy(before + added, slot, before, tolerance) {
      reports_every_new_copy(after, slot, before, tolerance)
    }
  }

  claim every place: Place {
    every kept: Reception {
      if reports_bytes_of(before + added, place, kept) { reports_bytes_of(after, place, kept) }
    }
  }
}

proof fn conflicts_carry_over(
  pass: Pass,
  earlier: Earlier,
  replayed: [Slot],
  compared: Compared,
  undecided: [Slot],
  tolerance: Tolerance,
) {
  require compared.missing == replayed.filter(slot => not earlier.has_frame(slot.place))
  require undecided
    == compared.missing.filter(slot => not is_decisive(slot, earlier.conflicts, tolerance))
  require extra.are_compared(
    replayed,
    earlier,
    earlier.conflicts + compared.differing,
    pass.contested,
    tolerance,
  )
  require every slot in earlier.conflicts { reports_every_copy(pass.conflicts, slot) }
  require every slot in compared.differing + undecided {
    reports_every_new_copy(pass.conflicts, slot, earlier.conflicts, tolerance)
  }

  claim has_conflicts_of(pass, earlier, replayed, tolerance)

  reports_carry_over(earlier.conflicts, compared.differing, pass.conflicts, tolerance)
}

spec fn is_heard_again(
  first: Reception,
  place: Place,
  replayed: [Slot],
  tolerance: Tolerance,
) -> Bool {
  any slot in replayed {
    slot.place == place and any each in slot.copies {
      each.frame == first.frame
        and (each.listing.sighting.time - first.listing.sighting.time).abs() > tolerance
    }
  }
}

// Whatever settles a conflict was heard twice, more than the tolerance apart.
pub proof fn no_copy_matches_itself(
  pass: Pass,
  earlier: Earlier,
  replayed: [Slot],
  tolerance: Tolerance,
) {
  require has_frames_of(pass.recovered, earlier, replayed, tolerance)
  require has_conflicts_of(pass, earlier, replayed, tolerance)
  claim every frame in pass.recovered {
    every conflict in earlier.conflicts {
      if conflict.place == frame.place and not earlier.recovered.has(frame) {
        any each in conflict.copies {
          each.frame == frame.reception.frame
            and is_heard_again(each, frame.place, replayed, tolerance)
        }
      }
    }
  }

  claim every frame in earlier.recovered {
    if earlier.contested.has(frame.place) and not pass.contested.has(frame.place) {
      is_heard_again(frame.reception, frame.place, replayed, tolerance)
    }
  }
}
