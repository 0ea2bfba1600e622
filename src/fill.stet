// Adds a replay's frames to an earlier pass.
import ./clocks { Distinctive }
import ./earlier { Earlier }
import ./index { Reception }
import ./merge { Recovered, has_two_that_differ, is_in_order }
import ./messages
import ./pass { Fill, Pass }
import ./place { Place }
import ./requests { Range }
import ./timeline { Slot, is_ascending }
import ./timing { Period, time_for }

fn find_slot(slots: [Slot], place: Place) -> Size? {
  proved require is_ascending(slots)
  claim if result is some(at) {
    at < slots.size and slots[at].place == place
  } else {
    every slot in slots { slot.place != place }
  }

  at = slots.partition_point(slot => slot.place < place)
  if slots.get(at)?.place == place { at } else { none }
}

fn find_frame(frames: [Recovered], place: Place) -> Size? {
  proved require is_in_order(frames)
  claim if result is some(at) {
    at < frames.size and frames[at].place == place
  } else {
    every frame in frames { frame.place != place }
  }

  at = frames.partition_point(frame => frame.place < place)
  if frames.get(at)?.place == place { at } else { none }
}

// So many extra frames differ from the earlier pass's, and so many distinctive ones match.
pub data AnotherPass { differing: Size, matching: Size }

pub AnotherPass is Shown {
  fn text(self) -> LogLine {
    counts: LogLine =
      "{@differing} differ from the earlier pass's, and {@matching} match and are distinctive"
    "the replay may be from another pass: of its extra frames, {counts}"
  }
}

spec fn is_extra_that_differs(slot: Slot, earlier: Earlier) -> Bool {
  any kept in earlier.recovered {
    kept.place == slot.place and any each in slot.copies { each.frame != kept.reception.frame }
  }
}

spec fn is_extra_that_matches(slot: Slot, earlier: Earlier) -> Bool {
  any kept in earlier.recovered {
    kept.place == slot.place and every each in slot.copies { each.frame == kept.reception.frame }
  }
}

// At least two extra frames differ, and they outnumber the distinctive ones that match.
pub spec fn is_another_pass(replayed: [Slot], earlier: Earlier, distinctive: Distinctive) -> Bool {
  differing = replayed.count(slot => is_extra_that_differs(slot, earlier))
  differing >= 2
    and differing > replayed.count(slot => {
      is_extra_that_matches(slot, earlier) and distinctive.has(slot.copies[0].listing)
    })
}

// Returns none unless the slot is for an extra frame.
fn matches_earlier(slot: Slot, earlier: Earlier) -> Bool? {
  proved require is_in_order(earlier.recovered)
  claim (result == true) == is_extra_that_matches(slot, earlier)
  claim (result == false) == is_extra_that_differs(slot, earlier)

  kept = earlier.recovered[try find_frame(earlier.recovered, slot.place)]
  slot.copies.all(each => each.frame == kept.reception.frame)
}

// A frame doesn't say which pass it's from, but an extra one can be compared. An idle frame would
// match in any pass.
pub fn check_same_pass(replayed: [Slot], earlier: Earlier, distinctive: Distinctive) {
  proved require is_in_order(earlier.recovered)
  claim fails == is_another_pass(replayed, earlier, distinctive)

  differing = replayed.count(slot => matches_earlier(slot, earlier) == false)
  if differing < 2 { return }

  matching = replayed.count(slot => {
    matches_earlier(slot, earlier) == true and distinctive.has(slot.copies[0].listing)
  })

  if differing > matching { fail AnotherPass { differing, matching } }
}

spec fn shows(conflicts: [Slot], place: Place, kept: Reception) -> Bool {
  any conflict in conflicts {
    conflict.place == place and any each in conflict.copies { each.frame == kept.frame }
  }
}

// A conflict shows both sides, so the copy that's kept leads the slot unless it's already shown.
fn with_kept_copy(take slot: Slot, kept: Reception, conflicts: [Slot]) -> Slot {
  proved require is_ascending(conflicts)
  claim result.place == old slot.place and every each in old slot.copies { result.copies.has(each) }
  claim result.copies.has(kept) or shows(conflicts, result.place, kept)

  is_shown = find_slot(conflicts, slot.place) is some(at)
    and conflicts[at].copies.any(each => each.frame == kept.frame)
  if not is_shown { slot.copies.insert(0, kept) }
  slot
}

// The replayed copies have to agree, and a frame that's in conflict needs an earlier copy to match.
spec fn is_decisive(slot: Slot, conflicts: [Slot]) -> Bool {
  not has_two_that_differ(slot) and every conflict in conflicts {
    if conflict.place == slot.place {
      any each in conflict.copies { each.frame == slot.copies[0].frame }
    }
  }
}

fn fills_frame(slot: Slot, conflicts: [Slot]) -> Bool {
  proved require is_ascending(conflicts)
  claim result == is_decisive(slot, conflicts)

  if merge.is_conflict(slot) { return false }
  at = find_slot(conflicts, slot.place) else return true
  conflicts[at].copies.any(each => each.frame == slot.copies[0].frame)
}

// The replay's own times say nothing of when the frame was first sent.
fn filled_time(requested: [Range], period_ns: Period, place: Place) -> Int {
  request = requested[requested.partition_point(range => range.until <= place)]
  request.time + time_for(place.number - request.from.number, period_ns)
}

// A conflict at the slot's frame has all of the slot's copies.
spec fn is_reported(slot: Slot, conflicts: [Slot]) -> Bool {
  any conflict in conflicts {
    conflict.place == slot.place and every each in slot.copies { conflict.copies.has(each) }
  }
}

// Each disputed slot joins its frame's conflict, or else is a new one.
fn join_conflicts(take conflicts: List<Slot>, take disputed: List<Slot>) -> List<Slot> {
  proved require is_ascending(conflicts)
  claim every slot in old conflicts { is_reported(slot, result) }
  claim every slot in old disputed { is_reported(slot, result) }

  var fresh = List<Slot>()
  for slot in take disputed {
    invariant conflicts.size == (old conflicts).size and every i, conflict in old conflicts {
      conflicts[i].place == conflict.place
        and every each in conflict.copies { conflicts[i].copies.has(each) }
    }

    if find_slot(conflicts, slot.place) is some(at) {
      conflicts[at].copies.extend(slot.copies)
    } else {
      fresh.push(slot)
    }
  }

  conflicts.append(fresh)
  conflicts.sort_by(slot => slot.place)
  conflicts
}

proof fn reports_carry_over(before: [Slot], after: [Slot]) {
  require every slot in before { is_reported(slot, after) }
  claim every slot: Slot {
    if is_reported(slot, before) { is_reported(slot, after) }
  }

  claim every place: Place {
    every kept: Reception {
      if shows(before, place, kept) { shows(after, place, kept) }
    }
  }
}

// The pass has the earlier frames as they were, and each that it lacked whose slot is decisive.
pub spec fn has_frames_of(pass: Pass, earlier: Earlier, replayed: [Slot]) -> Bool {
  (every frame in earlier.recovered { pass.recovered.has(frame) })
    and (every slot in replayed {
      if is_decisive(slot, earlier.conflicts) {
        any frame in pass.recovered { frame.place == slot.place }
      }
    })
    and every frame in pass.recovered {
      earlier.recovered.has(frame) or any slot in replayed {
        earlier.lacks(slot.place)
          and is_decisive(slot, earlier.conflicts)
          and frame.place == slot.place
          and frame.reception == slot.copies[0]
      }
    }
}

// The frame is contested just if a replayed copy differs from it, and then both sides are reported.
spec fn is_compared(slot: Slot, kept: Reception, conflicts: [Slot], contested: Set<Place>) -> Bool {
  if any each in slot.copies { each.frame != kept.frame } {
    contested.has(slot.place)
      and is_reported(slot, conflicts)
      and shows(conflicts, slot.place, kept)
  } else {
    not contested.has(slot.place)
  }
}

// No earlier conflict is forgotten. A slot for a frame that was lacking is reported unless it's
// decisive, and any other is compared with the frame that's kept.
pub spec fn has_conflicts_of(pass: Pass, earlier: Earlier, replayed: [Slot]) -> Bool {
  (every slot in earlier.conflicts { is_reported(slot, pass.conflicts) })
    and (every place: Place {
      pass.contested.has(place) == earlier.contested.has(place)
        or any slot in replayed { slot.place == place }
    })
    and every slot in replayed {
      (if earlier.lacks(slot.place) {
        is_decisive(slot, earlier.conflicts) or is_reported(slot, pass.conflicts)
      })
        and every frame in earlier.recovered {
          if frame.place == slot.place {
            is_compared(slot, frame.reception, pass.conflicts, pass.contested)
          }
        }
    }
}

// `replayed` has a slot for each frame at which entries are placed, in true order. Some may be for
// extra frames, which the pass already has.
pub fn fill(
  take earlier: Earlier,
  take replayed: List<Slot>,
  damaged_copies: Size,
  replaced_copies: Size,
) -> Pass {
  proved require earlier.is_ordered(), is_ascending(replayed)
  proved require every slot in replayed { earlier.extent.covers(slot.place) }
  claim has_frames_of(result, old earlier, old replayed)
  claim has_conflicts_of(result, old earlier, old replayed)
  claim is_in_order(result.recovered) and result.has_faithful_messages()
  claim result.extent == old earlier.extent and result.requests_what_it_lacks()

  requested = earlier.requests()
  replayable = earlier.gaps().sum(range => range.frame_count() else 0)
  had = earlier.recovered.size
  var recovered = take earlier.recovered, filled = List<Place>(), disputed = List<Slot>()
  var contested = take earlier.contested
  for at, slot in take replayed {
    invariant every each in (old replayed)[..at] {
      if is_decisive(each, (old earlier).conflicts) {
        any frame in recovered { frame.place == each.place }
      } else if (old earlier).lacks(each.place) {
        disputed.has(each)
      }
    }

    invariant recovered.size >= had and recovered[..had] == (old earlier).recovered
    invariant every frame in recovered[had..] { (old earlier).lacks(frame.place) }
    invariant every each in (old replayed)[..at] {
      every frame in (old earlier).recovered {
        if frame.place == each.place {
          is_compared(each, frame.reception, (old earlier).conflicts + disputed, contested)
        }
      }
    }

    invariant every place: Place {
      contested.has(place) == (old earlier).contested.has(place)
        or any each in (old replayed)[..at] { each.place == place }
    }

    invariant every frame in recovered {
      (old earlier).recovered.has(frame) or any each in (old replayed)[..at] {
        (old earlier).lacks(each.place)
          and is_decisive(each, (old earlier).conflicts)
          and frame.place == each.place
          and frame.reception == each.copies[0]
      }
    }

    invariant every j in 0..recovered.size {
      every i in 0..j { recovered[i].place != recovered[j].place }
    }

    if find_frame(recovered[..had], slot.place) is some(found) {
      kept = recovered[found].reception
      if slot.copies.all(each => each.frame == kept.frame) {
        contested.swap_remove(slot.place)
      } else {
        contested.add(slot.place)
        disputed.push(with_kept_copy(slot, kept, earlier.conflicts))
      }
    } else if fills_frame(slot, earlier.conflicts) {
      time = filled_time(requested, earlier.period_ns, slot.place)
      var copies = take slot.copies
      recovered.push(Recovered { place: slot.place, reception: copies.swap_remove(0), time })
      filled.push(slot.place)
    } else {
      disputed.push(slot)
    }
  }

  recovered.sort_by(frame => frame.place)
  extracted = messages.extract(recovered)
  ranges = requests.missing(earlier.extent, recovered, earlier.period_ns)
  spec unjoined = (old earlier).conflicts + disputed
  conflicts = join_conflicts(take earlier.conflicts, disputed)
  proof reports_carry_over(unjoined, conflicts)
  Pass {
    frame_size: earlier.frame_size,
    period_ns: earlier.period_ns,
    recovered,
    conflicts,
    contested,
    extracted,
    extent: earlier.extent,
    requests: ranges,
    restarts: earlier.extent.until.boot - earlier.extent.from.boot,
    damaged_copies,
    replaced_copies,
    fill: Fill { filled, replayable },
  }
}
