// Settles on one copy of each frame, or on none if its valid copies differ.
import ./timeline { Placed, Slot, is_ascending }

pub data Merged { recovered: List<Placed>, conflicts: List<Slot> }

pub spec fn has_two_that_differ(slot: Slot) -> Bool {
  any one in slot.copies {
    any other in slot.copies { one.frame != other.frame }
  }
}

fn is_conflict(slot: Slot) -> Bool {
  claim result == has_two_that_differ(slot)

  slot.copies.any(other => other.frame != slot.copies[0].frame)
}

// The frames are in true order, and none is there twice.
pub spec fn is_in_order(frames: [Placed]) -> Bool {
  every i in 0..frames.size {
    every j in i + 1..frames.size { frames[i].place < frames[j].place }
  }
}

pub fn settle(take slots: List<Slot>) -> Merged {
  proved require is_ascending(slots)
  claim identical(result.conflicts, (old slots).filter(slot => has_two_that_differ(slot)))
  claim identical(
    result.recovered,
    (old slots)
      .filter(slot => not has_two_that_differ(slot))
      .map(slot => Placed { place: slot.place, reception: slot.copies[0] }),
  )
  claim is_in_order(result.recovered)
  claim every slot in result.conflicts {
    every frame in result.recovered { frame.place != slot.place }
  }

  var recovered = List<Placed>(), conflicts = List<Slot>()
  for at, slot in take slots {
    invariant identical(
      recovered,
      (old slots)[..at]
        .filter(each => not has_two_that_differ(each))
        .map(each => Placed { place: each.place, reception: each.copies[0] }),
    )
    invariant every each in recovered { at > 0 and each.place <= (old slots)[at - 1].place }

    invariant every each in conflicts { at > 0 and each.place <= (old slots)[at - 1].place }

    if is_conflict(slot) {
      conflicts.push(slot)
    } else {
      var copies = take slot.copies
      recovered.push(Placed { place: slot.place, reception: copies.swap_remove(0) })
    }
  }

  Merged { recovered, conflicts }
}
