// Settles on one copy of each frame, or on none if its valid copies differ.
import ./index { Reception }
import ./place { Place }
import ./timeline { Slot, is_ascending }

// `time` is when the frame was heard, or for a replayed one, when it would have been in its pass.
pub data Recovered { place: Place, reception: Reception, time: Int }

pub data Merged { recovered: List<Recovered>, conflicts: List<Slot> }

// The frame that a slot gives if its copies agree.
pub spec fn frame_of(slot: Slot) -> Recovered {
  Recovered { place: slot.place, reception: slot.copies[0], time: slot.sighting().time }
}

pub spec fn has_two_that_differ(slot: Slot) -> Bool {
  any one in slot.copies {
    any other in slot.copies { one.frame != other.frame }
  }
}

pub fn is_conflict(slot: Slot) -> Bool {
  claim result == has_two_that_differ(slot)

  slot.copies.any(other => other.frame != slot.copies[0].frame)
}

// The frames are in true order, and none is there twice.
pub spec fn is_in_order(frames: [Recovered]) -> Bool {
  every i in 0..frames.size {
    every j in i + 1..frames.size { frames[i].place < frames[j].place }
  }
}

pub fn find_frame(frames: [Recovered], place: Place) -> Size? {
  claim if result is some(at) { at < frames.size and frames[at].place == place }
  claim if result is none and is_in_order(frames) {
    every frame in frames { frame.place != place }
  }

  at = frames.partition_point(frame => frame.place < place)
  if frames.get(at)?.place == place { at } else { none }
}

pub fn settle(take slots: List<Slot>) -> Merged {
  proved require is_ascending(slots)
  claim identical(result.conflicts, (old slots).filter(slot => has_two_that_differ(slot)))
  claim identical(
    result.recovered,
    (old slots).filter(slot => not has_two_that_differ(slot)).map(slot => frame_of(slot)),
  )
  claim is_in_order(result.recovered)
  claim every slot in result.conflicts {
    every frame in result.recovered { frame.place != slot.place }
  }

  var recovered = List<Recovered>(), conflicts = List<Slot>()
  for at, slot in take slots {
    invariant identical(
      recovered,
      (old slots)[..at].filter(each => not has_two_that_differ(each)).map(each => frame_of(each)),
    )
    invariant every each in recovered { at > 0 and each.place <= (old slots)[at - 1].place }

    invariant every each in conflicts { at > 0 and each.place <= (old slots)[at - 1].place }

    if is_conflict(slot) {
      conflicts.push(slot)
    } else {
      time = slot.sighting().time
      var copies = take slot.copies
      recovered.push(Recovered { place: slot.place, reception: copies.swap_remove(0), time })
    }
  }

  Merged { recovered, conflicts }
}
