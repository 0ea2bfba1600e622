// The copies that a pass's conflicts report, and how a replay adds to them. The conflicts are in
// true order, and each frame has at most one.
import ./index { Reception }
import ./place { Place }
import ./timeline { Slot, is_ascending }
import ./timing { Tolerance }
import ./twins { are_twins, is_before_twins, sort_key }

fn find_conflict(conflicts: [Slot], place: Place) -> Size? {
  proved require is_ascending(conflicts)
  claim if result is some(at) {
    at < conflicts.size and conflicts[at].place == place
  } else {
    every slot in conflicts { slot.place != place }
  }

  at = conflicts.partition_point(slot => slot.place < place)
  if conflicts.get(at)?.place == place { at } else { none }
}

// Returns no copies if the frame has never been in conflict.
pub fn reported_copies(conflicts: [Slot], place: Place) -> [Reception] {
  proved require is_ascending(conflicts)
  claim every conflict in conflicts {
    if conflict.place == place { result == conflict.copies }
  }

  claim result.is_empty() or any conflict in conflicts { conflict.place == place }

  at = find_conflict(conflicts, place) else return []
  conflicts[at].copies
}

pub fn has_bytes_of(copies: [Reception], one: Reception) -> Bool {
  copies.any(each => each.frame == one.frame)
}

pub spec fn reports_bytes_of(conflicts: [Slot], place: Place, one: Reception) -> Bool {
  any conflict in conflicts {
    conflict.place == place and any each in conflict.copies { each.frame == one.frame }
  }
}

// One of the earlier copies has the same bytes, and was heard within the tolerance. So the frame
// may have been sent just once, and the two prove nothing by matching.
pub spec fn repeats_one_of(
  replayed: Reception,
  earlier: [Reception],
  tolerance: Tolerance,
) -> Bool {
  any each in earlier {
    each.frame == replayed.frame
      and (each.listing.sighting.time - replayed.listing.sighting.time).abs() <= tolerance
  }
}

pub spec fn repeats_reported_copy(
  replayed: Reception,
  place: Place,
  conflicts: [Slot],
  tolerance: Tolerance,
) -> Bool {
  any conflict in conflicts {
    conflict.place == place and repeats_one_of(replayed, conflict.copies, tolerance)
  }
}

pub fn without_repeats(
  replayed: [Reception],
  earlier: [Reception],
  tolerance: Tolerance,
) -> List<Reception> {
  claim every each: Reception {
    result.has(each) == (replayed.has(each) and not repeats_one_of(each, earlier, tolerance))
  }

  sorted = earlier.sorted_by(each => sort_key(each.listing))
  replayed.filter(one => {
    from = sorted.partition_point(each => is_before_twins(each.listing, one.listing, tolerance))
    count = sorted[from..].partition_point(each => are_twins(each.listing, one.listing, tolerance))
    not has_bytes_of(sorted[from..][..count], one)
  })
}

// A conflict at the slot's frame has all of the slot's copies.
pub spec fn reports_every_copy(conflicts: [Slot], slot: Slot) -> Bool {
  any conflict in conflicts {
    conflict.place == slot.place and every each in slot.copies { conflict.copies.has(each) }
  }
}

// The same, apart from the copies that repeat one in the conflicts `before`.
pub spec fn reports_every_new_copy(
  after: [Slot],
  slot: Slot,
  before: [Slot],
  tolerance: Tolerance,
) -> Bool {
  any conflict in after {
    conflict.place == slot.place and every each in slot.copies {
      conflict.copies.has(each) or repeats_reported_copy(each, slot.place, before, tolerance)
    }
  }
}

// Each slot joins its frame's conflict, without its repeats, or else is a new one.
pub fn add_to_conflicts(
  take conflicts: List<Slot>,
  take slots: List<Slot>,
  tolerance: Tolerance,
) -> List<Slot> {
  proved require is_ascending(conflicts)
  proved require every j in 0..slots.size {
    every i in 0..j { slots[i].place != slots[j].place }
  }

  claim every slot in old conflicts { reports_every_copy(result, slot) }
  claim every slot in old slots {
    reports_every_new_copy(result, slot, old conflicts, tolerance)
  }

  var fresh = List<Slot>()
  for done, slot in take slots {
    invariant every i, conflict in old conflicts {
      conflicts.get(i) == conflict
        or any each in (old slots)[..done] { each.place == conflict.place }
    }

    invariant every each in (old slots)[..done] {
      fresh.has(each) or reports_every_new_copy(conflicts, each, old conflicts, tolerance)
    }

    invariant conflicts.size == (old conflicts).size and every i, conflict in old conflicts {
      conflicts[i].place == conflict.place
        and every each in conflict.copies { conflicts[i].copies.has(each) }
    }

    if find_conflict(conflicts, slot.place) is some(at) {
      conflicts[at].copies.append(without_repeats(slot.copies, conflicts[at].copies, tolerance))
    } else {
      fresh.push(slot)
    }
  }

  conflicts.append(fresh)
  conflicts.sort_by(slot => slot.place)
  conflicts
}
