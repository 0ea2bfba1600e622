// Turns the downloaded copies into all that is known about the pass.
import ./download { Downloaded }
import ./index { Station }
import ./merge { is_in_order }
import ./messages { Extracted }
import ./requests { Range }
import ./timeline { Placed, Slot }
import ./timing { Timing }

pub data Pass {
  recovered: List<Placed>,
  conflicts: List<Slot>,
  extracted: Extracted,
  requests: List<Range>,
  restarts: Int,
  damaged_copies: Size,
  replaced_copies: Size,
}

// With no frame to count from, the request list would be empty, as if nothing were missing.
pub data NoValidFrame {}

pub fn reconstruct(timing: Timing, take downloaded: Downloaded) -> Pass {
  claim if succeeds { is_in_order(result.recovered) }
  claim if succeeds {
    every frame in result.recovered {
      not any range in result.requests { range.covers(frame.place) }
    }
  }

  claim if succeeds {
    every slot in result.conflicts {
      any range in result.requests { range.covers(slot.place) }
    }
  }

  sound = downloaded.sound()
  slots = timeline.arrange(timing, take downloaded.valid)
  if slots.is_empty() { fail NoValidFrame {} }
  extent = requests.extent(timing, slots, sound, downloaded.damaged)
  merged = merge.settle(slots)
  extracted = messages.extract(merged.recovered)
  ranges = requests.missing(extent, merged.recovered, timing.period)
  Pass {
    recovered: take merged.recovered,
    conflicts: take merged.conflicts,
    extracted,
    requests: ranges,
    restarts: extent.until.boot - extent.from.boot,
    damaged_copies: downloaded.damaged.size,
    replaced_copies: downloaded.replaced,
  }
}

pub fn Pass.frames_from(self, station: Station) -> Size {
  @recovered.count(frame => frame.reception.listing.station == station)
}

// Gaps are normal, and the next pass mends them. These mean that something is at fault.
pub fn Pass.needs_attention(self) -> Bool { not @conflicts.is_empty() or @extracted.malformed > 0 }
