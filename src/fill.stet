// Adds a replay's frames to an earlier pass.
import ./earlier { Earlier }
import ./merge { Recovered }
import ./messages
import ./pass { Fill, Pass }
import ./place { Place }
import ./requests { Range }
import ./timeline { Slot }
import ./timing { Period, time_for }

// The slots have to be in true order.
fn find_slot(slots: [Slot], place: Place) -> Size? {
  at = slots.partition_point(slot => slot.place < place)
  if slots.get(at)?.place == place { at } else { none }
}

// The replayed copies have to agree, and a frame that's in conflict needs an earlier copy to match.
fn fills_frame(slot: Slot, conflicts: [Slot]) -> Bool {
  if merge.is_conflict(slot) { return false }
  at = find_slot(conflicts, slot.place) else return true
  conflicts[at].copies.any(each => each.frame == slot.copies[0].frame)
}

// The replay's own times say nothing of when the frame was first sent.
fn filled_time(requested: [Range], period_ns: Period, place: Place) -> Int {
  request = requested[requested.partition_point(range => range.until <= place)]
  request.time + time_for(place.number - request.from.number, period_ns)
}

// Each disputed slot joins its frame's conflict, or else is a new one.
fn join_conflicts(take conflicts: List<Slot>, take disputed: List<Slot>) -> List<Slot> {
  var fresh = List<Slot>()
  for slot in take disputed {
    if find_slot(conflicts, slot.place) is some(at) {
      conflicts[at].copies.extend(slot.copies)
    } else {
      fresh.push(slot)
    }
  }

  conflicts.append(fresh)
  conflicts.sort_by(slot => slot.place)
  conflicts
}

// `replayed` has a slot for each frame at which entries are placed, in true order.
pub fn fill(
  take earlier: Earlier,
  take replayed: List<Slot>,
  damaged_copies: Size,
  replaced_copies: Size,
) -> Pass {
  requested = earlier.requests()
  var recovered = take earlier.recovered, filled = List<Place>(), disputed = List<Slot>()
  for slot in take replayed {
    if fills_frame(slot, earlier.conflicts) {
      time = filled_time(requested, earlier.period_ns, slot.place)
      var copies = take slot.copies
      recovered.push(Recovered { place: slot.place, reception: copies.swap_remove(0), time })
      filled.push(slot.place)
    } else {
      disputed.push(slot)
    }
  }

  recovered.sort_by(frame => frame.place)
  extracted = messages.extract(recovered)
  ranges = requests.missing(earlier.extent, recovered, earlier.period_ns)
  Pass {
    frame_size: earlier.frame_size,
    period_ns: earlier.period_ns,
    recovered,
    conflicts: join_conflicts(take earlier.conflicts, disputed),
    extracted,
    extent: earlier.extent,
    requests: ranges,
    restarts: earlier.extent.until.boot - earlier.extent.from.boot,
    damaged_copies,
    replaced_copies,
    fill: Fill { filled, replayable: requested.sum(range => range.frame_count() else 0) },
  }
}
