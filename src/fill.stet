// Adds a replay's frames to an earlier pass.
part proofs/fill

import ./conflicts {
  add_to_conflicts, has_bytes_of, repeats_one_of, reported_copies, reports_bytes_of,
  reports_every_copy, reports_every_new_copy, without_repeats,
}
import ./earlier { Earlier }
import ./extra { Compared }
import ./index { Reception }
import ./merge { Recovered, has_two_that_differ, is_in_order }
import ./messages
import ./pass { Fill, Pass }
import ./place { Place }
import ./requests { Range }
import ./timeline { Slot, is_ascending }
import ./timing { Period, Tolerance, time_for }

// The replayed copies have to agree. If the frame is in conflict, an earlier copy has to match, and
// they can't all be repeats.
spec fn is_decisive(slot: Slot, conflicts: [Slot], tolerance: Tolerance) -> Bool {
  not has_two_that_differ(slot) and every conflict in conflicts {
    if conflict.place == slot.place {
      (any each in conflict.copies { each.frame == slot.copies[0].frame })
        and any each in slot.copies { not repeats_one_of(each, conflict.copies, tolerance) }
    }
  }
}

fn fills_frame(slot: Slot, conflicts: [Slot], tolerance: Tolerance) -> Bool {
  proved require is_ascending(conflicts)
  claim result == is_decisive(slot, conflicts, tolerance)

  if merge.is_conflict(slot) { return false }
  reported = reported_copies(conflicts, slot.place)
  if reported.is_empty() { return true }
  has_bytes_of(reported, slot.copies[0])
    and not without_repeats(slot.copies, reported, tolerance).is_empty()
}

// The replay's own times say nothing of when the frame was first sent.
fn filled_time(requested: [Range], period_ns: Period, place: Place) -> Int {
  request = requested[requested.partition_point(range => range.until <= place)]
  request.time + time_for(place.number - request.from.number, period_ns)
}

// These are the earlier frames as they were, and each missing one whose slot is decisive.
pub spec fn has_frames_of(
  recovered: [Recovered],
  earlier: Earlier,
  replayed: [Slot],
  tolerance: Tolerance,
) -> Bool {
  (every frame in earlier.recovered { recovered.has(frame) })
    and (every slot in replayed {
      if is_decisive(slot, earlier.conflicts, tolerance) {
        any frame in recovered { frame.place == slot.place }
      }
    })
    and every frame in recovered {
      earlier.recovered.has(frame) or any slot in replayed {
        earlier.lacks(slot.place)
          and is_decisive(slot, earlier.conflicts, tolerance)
          and frame.place == slot.place
          and frame.reception == slot.copies[0]
      }
    }
}

// The frames that were filled, in true order, and the slots that decided nothing.
data Decided { filled: List<Place>, undecided: List<Slot> }

// Adds a frame to the earlier pass for each slot that's decisive.
fn fill_missing(edit earlier: Earlier, take missing: List<Slot>, tolerance: Tolerance) -> Decided {
  proved require earlier.is_ordered(), is_ascending(missing)
  proved require every slot in missing { earlier.lacks(slot.place) }
  claim has_frames_of(earlier.recovered, old earlier, old missing, tolerance)
  claim is_in_order(earlier.recovered)
  claim result.undecided
    == (old missing).filter(slot => not is_decisive(slot, earlier.conflicts, tolerance))

  requested = earlier.requests()
  var filled = List<Place>(), undecided = List<Slot>()
  for at, slot in take missing {
    invariant has_frames_of(earlier.recovered, old earlier, (old missing)[..at], tolerance)
    invariant every j in 0..earlier.recovered.size {
      every i in 0..j { earlier.recovered[i].place != earlier.recovered[j].place }
    }

    invariant undecided
      == (old missing)[..at].filter(each => not is_decisive(each, earlier.conflicts, tolerance))

    prove every each in (old missing)[..at] { each.place < slot.place }
    if fills_frame(slot, earlier.conflicts, tolerance) {
      time = filled_time(requested, earlier.period_ns, slot.place)
      var copies = take slot.copies
      earlier.recovered.push(Recovered {
        place: slot.place,
        reception: copies.swap_remove(0),
        time,
      })

      filled.push(slot.place)
    } else {
      undecided.push(slot)
    }
  }

  earlier.recovered.sort_by(frame => frame.place)
  Decided { filled, undecided }
}

// No earlier conflict is forgotten. A slot for a frame that was lacking is reported unless it's
// decisive, and any other is compared with the frame that's kept.
pub spec fn has_conflicts_of(
  pass: Pass,
  earlier: Earlier,
  replayed: [Slot],
  tolerance: Tolerance,
) -> Bool {
  (every slot in earlier.conflicts { reports_every_copy(pass.conflicts, slot) })
    and (every slot in replayed {
      if earlier.lacks(slot.place) {
        is_decisive(slot, earlier.conflicts, tolerance)
          or reports_every_new_copy(pass.conflicts, slot, earlier.conflicts, tolerance)
      }
    })
    and extra.are_compared(replayed, earlier, pass.conflicts, pass.contested, tolerance)
}

// `replayed` has a slot for each frame at which entries are placed, in true order. Some may be for
// extra frames, which the pass already has.
pub fn fill(
  take earlier: Earlier,
  take replayed: List<Slot>,
  tolerance: Tolerance,
  damaged_copies: Size,
  replaced_copies: Size,
) -> Pass {
  proved require earlier.is_ordered(), is_ascending(replayed)
  proved require every slot in replayed { earlier.extent.covers(slot.place) }
  claim has_frames_of(result.recovered, old earlier, old replayed, tolerance)
  claim has_conflicts_of(result, old earlier, old replayed, tolerance)
  claim is_in_order(result.recovered) and result.has_faithful_messages()
  claim result.extent == old earlier.extent and result.requests_what_it_lacks()

  replayable = earlier.gaps().sum(range => range.frame_count() else 0)
  compared = extra.compare(edit earlier, replayed, tolerance)
  spec split = compared
  decided = fill_missing(edit earlier, take compared.missing, tolerance)
  spec undecided = decided.undecided
  extracted = messages.extract(earlier.recovered)
  ranges = requests.missing(earlier.extent, earlier.recovered, earlier.period_ns)
  var to_report = take compared.differing
  to_report.append(take decided.undecided)
  conflicts = add_to_conflicts(take earlier.conflicts, to_report, tolerance)
  pass = Pass {
    frame_size: earlier.frame_size,
    period_ns: earlier.period_ns,
    recovered: take earlier.recovered,
    conflicts,
    contested: take earlier.contested,
    extracted,
    extent: earlier.extent,
    requests: ranges,
    restarts: earlier.extent.until.boot - earlier.extent.from.boot,
    damaged_copies,
    replaced_copies,
    fill: Fill { filled: take decided.filled, replayable },
  }

  proof frames_carry_over(pass, old earlier, old replayed, split.missing, tolerance)
  proof conflicts_carry_over(pass, old earlier, old replayed, split, undecided, tolerance)
  pass
}
