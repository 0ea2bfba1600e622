// Keeps a pass for a later fill. frames.bin has the recovered frames, and pass.bin has the rest,
// followed by its CRC-32. pass.bin lists each frame's checksum, so damage to either file shows.
import bytes { Bytes }
import crc
import ./frame { FrameSize }
import ./index { Listing, Reception }
import ./merge { Recovered, is_in_order }
import ./pass { Pass }
import ./place { Place }
import ./requests { Range, are_in_order }
import ./timeline { Slot, is_ascending }
import ./timing { Period }
import ./uplink { MaxRequests }

// The pass that a fill adds to.
pub data Earlier {
  frame_size: FrameSize,
  period_ns: Period,
  extent: Range,
  recovered: List<Recovered>,
  conflicts: List<Slot>,
  // The recovered frames whose latest replay had other bytes.
  contested: Set<Place>,
  max_requests: MaxRequests?,
}

pub spec fn Earlier.is_ordered(self) -> Bool {
  is_in_order(@recovered)
    and is_ascending(@conflicts)
    and every frame in @recovered { @extent.covers(frame.place) }
}

pub spec fn Earlier.has_frame(self, place: Place) -> Bool {
  any frame in @recovered { frame.place == place }
}

pub spec fn Earlier.lacks(self, place: Place) -> Bool {
  @extent.covers(place) and not @has_frame(place)
}

spec fn Earlier.has_gaps(self, ranges: [Range]) -> Bool {
  are_in_order(ranges) and every place: Place {
    (any range in ranges { range.covers(place) }) == @lacks(place)
  }
}

pub spec fn Earlier.has_requests(self, ranges: [Range]) -> Bool {
  any gaps: List<Range> {
    @has_gaps(gaps) and uplink.is_best_list(ranges, gaps, @max_requests)
  }
}

pub fn Earlier.gaps(self) -> List<Range> {
  proved require @is_ordered()
  claim @has_gaps(result)

  requests.missing(@extent, @recovered, @period_ns)
}

// Returns the ranges that were sent to the satellite, extra frames and all.
pub fn Earlier.requests(self) -> List<Range> {
  proved require @is_ordered()
  claim @has_requests(result) and are_in_order(result)
  claim every place: Place {
    if any range in result { range.covers(place) } { @extent.covers(place) }
  }

  gaps = @gaps()
  list = uplink.fit(gaps, @max_requests)
  proof uplink.joins_do_no_harm(list.ranges, gaps, @max_requests, @extent)
  list.ranges
}

pub type Damage = in_pass | in_frames

pub Damage is Shown {
  fn text(self) -> LogLine {
    name: LogLine = if self == :in_pass { "pass.bin" } else { "frames.bin" }
    "its {name} is incomplete or damaged"
  }
}

data SavedFrame { place: Place, listing: Listing, time: Int }
data SavedCopy { listing: Listing, frame: List<u8> }
data SavedConflict { place: Place, copies: List<SavedCopy> } where copies.size > 0

data SavedPass {
  frame_size: FrameSize,
  period_ns: Period,
  extent: Range,
  frames: List<SavedFrame>,
  conflicts: List<SavedConflict>,
  contested: Set<Place> = Set(),
  // A fill works the request list out again from this, so the way that ranges are joined can't
  // change without a new version.
  max_requests: MaxRequests? = none,
}

SavedPass is Bytes { is_saved = true }

fn saved_conflict(slot: Slot) -> SavedConflict {
  copies =
    slot.copies.map(each => SavedCopy { listing: each.listing, frame: each.frame.to_bytes() })
  SavedConflict { place: slot.place, copies }
}

// Returns the contents of pass.bin.
pub fn encode(pass: Pass, max_requests: MaxRequests? = none) -> List<u8> {
  var contents = bytes.encode(SavedPass {
    frame_size: pass.frame_size,
    period_ns: pass.period_ns,
    extent: pass.extent,
    frames: pass.recovered.map(frame => {
      SavedFrame { place: frame.place, listing: frame.reception.listing, time: frame.time }
    }),
    conflicts: pass.conflicts.map(slot => saved_conflict(slot)),
    contested: pass.contested,
    max_requests,
  })

  contents.put_be32(crc.crc32(0, contents))
  contents
}

fn decode_pass(contents: [u8]) -> SavedPass? {
  end = contents.size - 4
  if try contents.be32(end) != crc.crc32(0, contents[..end]) { return none }
  bytes.try_decode<SavedPass>(contents[..end])
}

fn restore(listing: Listing, frame: [u8], damage: Damage) -> Reception {
  (listing.verify(frame) catch _ { none }) else fail damage
}

fn Earlier.check_order(self) {
  claim if succeeds { @is_ordered() }

  is_ordered = (every i in 1..@recovered.size { @recovered[i - 1].place < @recovered[i].place })
    and (every i in 1..@conflicts.size { @conflicts[i - 1].place < @conflicts[i].place })
    and @recovered.all(frame => @extent.from <= frame.place and frame.place < @extent.until)
  if not is_ordered { fail Damage.in_pass }
}

pub fn decode(pass_file: [u8], frames_file: [u8]) -> Earlier {
  claim if succeeds { result.is_ordered() }

  saved = decode_pass(pass_file) else fail Damage.in_pass
  size = saved.frame_size
  if frames_file.size != saved.frames.size * size { fail Damage.in_frames }

  recovered = List.filled_by(saved.frames.size, i => {
    frame = saved.frames[i]
    reception = restore(frame.listing, frames_file[i * size..(i + 1) * size], :in_frames)
    Recovered { place: frame.place, reception, time: frame.time }
  })

  conflicts = saved.conflicts.map(conflict => {
    copies = conflict.copies.map(each => restore(each.listing, each.frame, :in_pass))
    Slot { place: conflict.place, copies }
  })

  earlier = Earlier {
    frame_size: size,
    period_ns: saved.period_ns,
    extent: saved.extent,
    recovered,
    conflicts,
    contested: saved.contested,
    max_requests: saved.max_requests,
  }

  earlier.check_order()
  earlier
}
