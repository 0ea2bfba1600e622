// Turns the downloaded copies into all that is known about the pass.
part proofs/pass

import ./download { Downloaded }
import ./frame { FrameSize }
import ./history { History, are_placed_truly }
import ./index { Listing, Reception, Station }
import ./merge { Recovered, find_frame, frame_of, has_two_that_differ, is_in_order }
import ./messages { Extracted, Message, is_faithful }
import ./place { Place }
import ./requests { Range, are_in_order, is_extent }
import ./timeline { Slot, are_one_frame, has_true_places }
import ./timing { Period, Timing }

// `filled` has the frames that a fill added, in true order. The earlier pass lacked so many
// `replayable` ones.
pub data Fill { filled: List<Place>, replayable: Int }

pub data Pass {
  frame_size: FrameSize,
  period_ns: Period,
  recovered: List<Recovered>,
  // These include any that a fill has settled.
  conflicts: List<Slot>,
  // The recovered frames whose latest replay had other bytes. Their conflicts are open.
  contested: Set<Place> = Set(),
  extracted: Extracted,
  // From the first frame that was heard to the last.
  extent: Range,
  // Just what's missing. --max-requests may join some of these before they're saved.
  requests: List<Range>,
  restarts: Int,
  damaged_copies: Size,
  replaced_copies: Size,
  fill: Fill? = none,
}

// With no frame to count from, the request list would be empty, as if nothing were missing.
pub data NoValidFrame {}

// The copy is in a conflict, or else the frame that was recovered has its bytes and its cycle.
pub spec fn Pass.has_kept(self, timing: Timing, reception: Reception) -> Bool {
  (any slot in @conflicts { slot.copies.has(reception) }) or any frame in @recovered {
    frame.reception.frame == reception.frame
      and timing.allows(frame.reception.listing.sighting, reception.listing.sighting, 0)
  }
}

// No valid copy is lost, none is made up, and no conflict is reported without cause.
pub spec fn Pass.has_frames_of(self, timing: Timing, valid: [Reception]) -> Bool {
  (every reception in valid { @has_kept(timing, reception) })
    and (every frame in @recovered { valid.has(frame.reception) })
    and every slot in @conflicts {
      are_one_frame(timing, slot.copies)
        and has_two_that_differ(slot)
        and every each in slot.copies { valid.has(each) }
    }
}

// Each message is cut whole from neighboring frames, and no byte is in two of them.
pub spec fn Pass.has_faithful_messages(self) -> Bool {
  messages = @extracted.messages
  (every message in messages { is_faithful(@recovered, message) })
    and every i in 1..messages.size { messages[i - 1].end <= messages[i].start }
}

// No shorter list of requests would do, since none is empty and no two touch.
pub spec fn Pass.requests_what_it_lacks(self) -> Bool {
  (every place: Place {
    (any range in @requests { range.covers(place) })
      == (@extent.covers(place) and not any frame in @recovered { frame.place == place })
  }) and are_in_order(@requests)
}

spec fn Pass.has_slot(self, slot: Slot) -> Bool {
  @conflicts.has(slot) or @recovered.has(frame_of(slot))
}

// The extent has every frame, and goes beyond them only as far as damaged copies were heard.
pub spec fn Pass.has_extent_of(self, timing: Timing, sound: [Listing], damaged: [Listing]) -> Bool {
  (every frame in @recovered { @extent.covers(frame.place) })
    and (every slot in @conflicts { @extent.covers(slot.place) })
    and any first: Slot {
      any last: Slot {
        @has_slot(first)
          and @has_slot(last)
          and is_extent(@extent, timing, first, last, sound, damaged)
      }
    }
}

spec fn Pass.has_true_places(self, history: History) -> Bool {
  every one in @recovered {
    every other in @recovered {
      are_placed_truly(
        history.of(one.reception),
        one.place,
        history.of(other.reception),
        other.place,
      )
    }
  }
}

// Rule 1: a copy only ever counts toward the frame that it's really of.
spec fn Pass.merges_only_one_frame(self, history: History, valid: [Reception]) -> Bool {
  every reception in valid {
    (any frame in @recovered {
      history.are_one_frame(frame.reception, reception) and frame.reception.frame == reception.frame
    })
      or any slot in @conflicts {
        slot.copies.has(reception)
          and every other in slot.copies { history.are_one_frame(reception, other) }
      }
  }
}

// Rule 2: each frame of a message was sent straight after the one before it.
spec fn Pass.joins_only_neighbors(self, history: History) -> Bool {
  every message in @extracted.messages {
    message.end.frame < @recovered.size and every i in message.start.frame..message.end.frame {
      history.of(@recovered[i].reception).is_just_before(history.of(@recovered[i + 1].reception))
    }
  }
}

// Rule 3: the frames are in the order that they were sent, and none is there twice.
spec fn Pass.has_each_frame_once(self, history: History) -> Bool {
  every i in 0..@recovered.size {
    every j in i + 1..@recovered.size {
      history.of(@recovered[i].reception).is_before(history.of(@recovered[j].reception))
    }
  }
}

// Rule 4: two copies of a frame that differ are reported together, and that frame isn't used.
spec fn Pass.reports_conflicts(self, history: History, valid: [Reception]) -> Bool {
  every one in valid {
    every other in valid {
      if history.are_one_frame(one, other) and one.frame != other.frame {
        (any slot in @conflicts { slot.copies.has(one) and slot.copies.has(other) })
          and not any frame in @recovered { history.are_one_frame(frame.reception, one) }
      }
    }
  }
}

// NOTES.md's rules, stated of the frames that were sent and not of the places that they were given.
pub spec fn Pass.is_true_to(self, history: History, valid: [Reception]) -> Bool {
  @has_true_places(history)
    and @merges_only_one_frame(history, valid)
    and @joins_only_neighbors(history)
    and @has_each_frame_once(history)
    and @reports_conflicts(history, valid)
}

pub fn reconstruct(timing: Timing, frame_size: FrameSize, take downloaded: Downloaded) -> Pass {
  claim if succeeds { is_in_order(result.recovered) }
  claim if succeeds {
    every slot in result.conflicts {
      any range in result.requests { range.covers(slot.place) }
    }
  }

  claim if succeeds { result.has_frames_of(timing, old downloaded.valid) }
  claim if succeeds { result.has_faithful_messages() }
  claim if succeeds { result.requests_what_it_lacks() }
  claim if succeeds {
    result.has_extent_of(timing, (old downloaded).sound_listings(), old downloaded.damaged)
  }

  claim every history: History {
    if history.is_sound(timing, old downloaded.valid) and old downloaded.valid.size > 0 {
      succeeds and result.is_true_to(history, old downloaded.valid)
    }
  }

  sound = downloaded.sound()
  slots = timeline.arrange(timing, take downloaded.valid)
  if slots.is_empty() { fail NoValidFrame {} }
  extent = requests.extent(timing, slots, sound, downloaded.damaged)
  spec arranged = slots
  proof timeline.slots_hold_the_same_copies(slots, old downloaded.valid)
  merged = merge.settle(slots)
  prove every slot in arranged {
    if has_two_that_differ(slot) {
      merged.conflicts.has(slot)
    } else {
      merged.recovered.has(frame_of(slot))
    }
  }

  extracted = messages.extract(merged.recovered)
  ranges = requests.missing(extent, merged.recovered, timing.period_ns)
  pass = Pass {
    frame_size,
    period_ns: timing.period_ns,
    recovered: take merged.recovered,
    conflicts: take merged.conflicts,
    extracted,
    extent,
    requests: ranges,
    restarts: extent.until.boot - extent.from.boot,
    damaged_copies: downloaded.damaged.size,
    replaced_copies: downloaded.replaced,
  }

  proof no_copy_is_lost(pass, timing, arranged, old downloaded.valid)
  prove every history: History {
    if history.is_sound(timing, old downloaded.valid) {
      pass.is_true_to(history, old downloaded.valid)
    }
  } by {
    pass_is_true(pass, timing, history, arranged, old downloaded.valid)
  }

  pass
}

pub fn Pass.frames_from(self, station: Station) -> Size {
  @recovered.count(frame => frame.reception.listing.station == station)
}

// Unless it's contested, a frame that's both recovered and in conflict was settled by a fill.
pub fn Pass.is_settled(self, conflict: Slot) -> Bool {
  find_frame(@recovered, conflict.place) is not none and not @contested.has(conflict.place)
}

pub fn Pass.open_conflicts(self) -> Size { @conflicts.count(slot => not @is_settled(slot)) }

// A message depends on no frames but its own, so the earlier pass lacked it just if one was filled.
pub fn Pass.is_new(self, message: Message) -> Bool {
  some(Fill { filled, .. }) = @fill else return false
  (first, last) = (@recovered[message.start.frame].place, @recovered[message.end.frame].place)
  filled.get(filled.partition_point(place => place < first)) is some(place) and place <= last
}

// Gaps are normal, and the next pass mends them. These mean that something is at fault.
pub fn Pass.needs_attention(self) -> Bool { @open_conflicts() > 0 or @extracted.malformed > 0 }
