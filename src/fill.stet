// Adds a replay's frames to an earlier pass.
part proofs/fill

import ./conflicts {
  add_to_conflicts, has_bytes_of, repeats_one_of, repeats_reported_copy, reported_copies,
  reports_bytes_of, reports_every_copy, reports_every_new_copy, without_repeats,
}
import ./earlier { Earlier }
import ./extra { matches }
import ./index { Reception }
import ./merge { Recovered, find_frame, has_two_that_differ, is_in_order }
import ./messages
import ./pass { Fill, Pass }
import ./place { Place }
import ./requests { Range }
import ./timeline { Slot, is_ascending }
import ./timing { Period, Tolerance, time_for }

// A conflict reports both sides, so the kept copy leads the slot unless its bytes are there
// already.
fn with_kept_copy(take slot: Slot, kept: Reception, conflicts: [Slot]) -> Slot {
  proved require is_ascending(conflicts)
  claim result.place == old slot.place and every each in old slot.copies { result.copies.has(each) }
  claim result.copies.has(kept) or reports_bytes_of(conflicts, result.place, kept)

  if not has_bytes_of(reported_copies(conflicts, slot.place), kept) { slot.copies.insert(0, kept) }
  slot
}

// The replayed copies have to agree. If the frame is in conflict, an earlier copy has to match, and
// they can't all be repeats.
spec fn is_decisive(slot: Slot, conflicts: [Slot], tolerance: Tolerance) -> Bool {
  not has_two_that_differ(slot) and every conflict in conflicts {
    if conflict.place == slot.place {
      (any each in conflict.copies { each.frame == slot.copies[0].frame })
        and any each in slot.copies { not repeats_one_of(each, conflict.copies, tolerance) }
    }
  }
}

fn fills_frame(slot: Slot, conflicts: [Slot], tolerance: Tolerance) -> Bool {
  proved require is_ascending(conflicts)
  claim result == is_decisive(slot, conflicts, tolerance)

  if merge.is_conflict(slot) { return false }
  reported = reported_copies(conflicts, slot.place)
  if reported.is_empty() { return true }
  has_bytes_of(reported, slot.copies[0])
    and not without_repeats(slot.copies, reported, tolerance).is_empty()
}

// The copy that's kept may have come from a replay without joining the conflict, so it can be
// repeated too.
spec fn has_new_copy(slot: Slot, kept: Reception, conflicts: [Slot], tolerance: Tolerance) -> Bool {
  any each in slot.copies {
    not repeats_reported_copy(each, slot.place, conflicts, tolerance)
      and not repeats_one_of(each, [kept], tolerance)
  }
}

fn brings_new_copy(slot: Slot, kept: Reception, conflicts: [Slot], tolerance: Tolerance) -> Bool {
  proved require is_ascending(conflicts)
  claim result == has_new_copy(slot, kept, conflicts, tolerance)

  others = without_repeats(slot.copies, [kept], tolerance)
  not without_repeats(others, reported_copies(conflicts, slot.place), tolerance).is_empty()
}

// The replay's own times say nothing of when the frame was first sent.
fn filled_time(requested: [Range], period_ns: Period, place: Place) -> Int {
  request = requested[requested.partition_point(range => range.until <= place)]
  request.time + time_for(place.number - request.from.number, period_ns)
}

// The pass has the earlier frames as they were, and each that it lacked whose slot is decisive.
pub spec fn has_frames_of(
  pass: Pass,
  earlier: Earlier,
  replayed: [Slot],
  tolerance: Tolerance,
) -> Bool {
  (every frame in earlier.recovered { pass.recovered.has(frame) })
    and (every slot in replayed {
      if is_decisive(slot, earlier.conflicts, tolerance) {
        any frame in pass.recovered { frame.place == slot.place }
      }
    })
    and every frame in pass.recovered {
      earlier.recovered.has(frame) or any slot in replayed {
        earlier.lacks(slot.place)
          and is_decisive(slot, earlier.conflicts, tolerance)
          and frame.place == slot.place
          and frame.reception == slot.copies[0]
      }
    }
}

// If a replayed copy differs from the frame, it's contested, and both sides are reported. Otherwise
// it stays contested just if the replay has only repeats.
spec fn is_compared(
  slot: Slot,
  kept: Reception,
  earlier: Earlier,
  conflicts: [Slot],
  contested: Set<Place>,
  tolerance: Tolerance,
) -> Bool {
  if any each in slot.copies { each.frame != kept.frame } {
    contested.has(slot.place)
      and reports_every_new_copy(conflicts, slot, earlier.conflicts, tolerance)
      and reports_bytes_of(conflicts, slot.place, kept)
  } else {
    contested.has(slot.place)
      == (earlier.contested.has(slot.place)
        and not has_new_copy(slot, kept, earlier.conflicts, tolerance))
  }
}

// No earlier conflict is forgotten. A slot for a frame that was lacking is reported unless it's
// decisive, and any other is compared with the frame that's kept.
pub spec fn has_conflicts_of(
  pass: Pass,
  earlier: Earlier,
  replayed: [Slot],
  tolerance: Tolerance,
) -> Bool {
  (every slot in earlier.conflicts { reports_every_copy(pass.conflicts, slot) })
    and (every place: Place {
      pass.contested.has(place) == earlier.contested.has(place)
        or any slot in replayed { slot.place == place }
    })
    and every slot in replayed {
      (if earlier.lacks(slot.place) {
        is_decisive(slot, earlier.conflicts, tolerance)
          or reports_every_new_copy(pass.conflicts, slot, earlier.conflicts, tolerance)
      })
        and every frame in earlier.recovered {
          if frame.place == slot.place {
            is_compared(slot, frame.reception, earlier, pass.conflicts, pass.contested, tolerance)
          }
        }
    }
}

// `replayed` has a slot for each frame at which entries are placed, in true order. Some may be for
// extra frames, which the pass already has.
pub fn fill(
  take earlier: Earlier,
  take replayed: List<Slot>,
  tolerance: Tolerance,
  damaged_copies: Size,
  replaced_copies: Size,
) -> Pass {
  proved require earlier.is_ordered(), is_ascending(replayed)
  proved require every slot in replayed { earlier.extent.covers(slot.place) }
  claim has_frames_of(result, old earlier, old replayed, tolerance)
  claim has_conflicts_of(result, old earlier, old replayed, tolerance)
  claim is_in_order(result.recovered) and result.has_faithful_messages()
  claim result.extent == old earlier.extent and result.requests_what_it_lacks()

  requested = earlier.requests()
  replayable = earlier.gaps().sum(range => range.frame_count() else 0)
  had = earlier.recovered.size
  var recovered = take earlier.recovered, filled = List<Place>(), disputed = List<Slot>()
  var contested = take earlier.contested
  for at, slot in take replayed {
    invariant every each in (old replayed)[..at] {
      if is_decisive(each, (old earlier).conflicts, tolerance) {
        any frame in recovered { frame.place == each.place }
      } else if (old earlier).lacks(each.place) {
        disputed.has(each)
      }
    }

    invariant recovered.size >= had and recovered[..had] == (old earlier).recovered
    invariant every frame in recovered[had..] { (old earlier).lacks(frame.place) }
    invariant every each in (old replayed)[..at] {
      every frame in (old earlier).recovered {
        if frame.place == each.place {
          is_compared(
            each,
            frame.reception,
            old earlier,
            (old earlier).conflicts + disputed,
            contested,
            tolerance,
          )
        }
      }
    }

    invariant every place: Place {
      contested.has(place) == (old earlier).contested.has(place)
        or any each in (old replayed)[..at] { each.place == place }
    }

    invariant every frame in recovered {
      (old earlier).recovered.has(frame) or any each in (old replayed)[..at] {
        (old earlier).lacks(each.place)
          and is_decisive(each, (old earlier).conflicts, tolerance)
          and frame.place == each.place
          and frame.reception == each.copies[0]
      }
    }

    invariant every j in 0..recovered.size {
      every i in 0..j { recovered[i].place != recovered[j].place }
    }

    invariant is_ascending(disputed)
    invariant every each in disputed { at > 0 and each.place <= (old replayed)[at - 1].place }

    prove every each in (old replayed)[..at] { each.place < slot.place }
    prove contested.has(slot.place) == (old earlier).contested.has(slot.place)
    if find_frame(recovered[..had], slot.place) is some(found) {
      kept = recovered[found].reception
      if matches(slot, kept) {
        if contested.has(slot.place) and brings_new_copy(slot, kept, earlier.conflicts, tolerance) {
          contested.swap_remove(slot.place)
        }
      } else {
        contested.add(slot.place)
        disputed.push(with_kept_copy(slot, kept, earlier.conflicts))
      }
    } else if fills_frame(slot, earlier.conflicts, tolerance) {
      time = filled_time(requested, earlier.period_ns, slot.place)
      var copies = take slot.copies
      recovered.push(Recovered { place: slot.place, reception: copies.swap_remove(0), time })
      filled.push(slot.place)
    } else {
      disputed.push(slot)
    }
  }

  recovered.sort_by(frame => frame.place)
  extracted = messages.extract(recovered)
  ranges = requests.missing(earlier.extent, recovered, earlier.period_ns)
  spec unjoined = disputed
  conflicts = add_to_conflicts(take earlier.conflicts, disputed, tolerance)
  proof reports_carry_over((old earlier).conflicts, unjoined, conflicts, tolerance)
  Pass {
    frame_size: earlier.frame_size,
    period_ns: earlier.period_ns,
    recovered,
    conflicts,
    contested,
    extracted,
    extent: earlier.extent,
    requests: ranges,
    restarts: earlier.extent.until.boot - earlier.extent.from.boot,
    damaged_copies,
    replaced_copies,
    fill: Fill { filled, replayable },
  }
}
