// Turns the downloaded copies of a replay into a slot for each frame at which entries are placed.
import ./download { Downloaded }
import ./fetch { Span }
import ./frame { FrameSize }
import ./index { Listing, Reception, Station }
import ./pass { NoValidFrame }
import ./place { Place }
import ./plan { sort_key }
import ./reading { Entries }
import ./requests { Range }
import ./timeline { Slot }
import ./timing { Tolerance }

// An entry that counts. Its bytes are those of the valid copy whose index is `source`.
data Counted { listing: Listing, source: Size }

// If either copy is valid, it vouches for the other's entry.
fn are_twins(one: Listing, other: Listing, tolerance: Tolerance) -> Bool {
  one.sighting.counter == other.sighting.counter
    and one.checksum == other.checksum
    and (one.sighting.time - other.sighting.time).abs() <= tolerance
}

// The candidates have to be in the order of `sort_key`.
fn find_twin(candidates: [Listing], listing: Listing, tolerance: Tolerance) -> Size? {
  earliest = (listing.sighting.counter, listing.checksum, listing.sighting.time - tolerance)
  at = candidates.partition_point(each => sort_key(each) < earliest)
  if are_twins(try candidates.get(at), listing, tolerance) { at } else { none }
}

// The plan groups copies by the first that was heard, so a damaged copy's only twins may have been
// skipped in another group. This fetches those, since its entry counts if one is valid.
pub fn fetch_twins<E>(
  edit downloaded: Downloaded,
  tolerance: Tolerance,
  frame_size: FrameSize,
  read: concurrent fn(Span) -> List<u8> fails E,
) {
  valid = downloaded.valid.map(reception => reception.listing).sorted_by(each => sort_key(each))
  var in_doubt = downloaded.damaged.filter(each => find_twin(valid, each, tolerance) is none)
  in_doubt.sort_by(each => sort_key(each))
  downloaded.fetch_skipped(
    each => find_twin(in_doubt, each, tolerance) is not none,
    frame_size,
    read,
  )
}

// Returns the entries that count, of the valid copies and the others, in the order of their
// records.
fn count_entries(valid: [Listing], others: [Listing], tolerance: Tolerance) -> List<Counted> {
  var counted = List.filled_by(valid.size, source => Counted { listing: valid[source], source })
  for listing in others {
    if find_twin(valid, listing, tolerance) is some(source) {
      counted.push(Counted { listing, source })
    }
  }

  counted.sort_by_int(entry => entry.listing.record)
  counted
}

// Returns the frame and the source of each entry that's placed.
fn placed_sources(entries: [Counted], places: [Place?]) -> List<(Place, Size)> {
  var found = List<(Place, Size)>()
  for at, entry in entries {
    if places[at] is some(place) { found.push((place, entry.source)) }
  }

  found
}

// A slot has its copies in the order that they were heard, and each just once.
fn gather(take placed: List<(Place, Size)>, valid: [Reception]) -> List<Slot> {
  placed.sort_by(((place, source)) => (place, valid[source].listing.sighting.time, source))
  placed.dedup()
  var slots = List<Slot>()
  for (place, source) in placed {
    if edit slots.last() is some(slot) and slot.place == place {
      slot.copies.push(valid[source])
    } else {
      slots.push(Slot { place, copies: [valid[source]] })
    }
  }

  slots
}

// Returns the slots in true order.
pub fn arrange(requests: [Range], tolerance: Tolerance, take downloaded: Downloaded) -> List<Slot> {
  var valid = take downloaded.valid
  if valid.is_empty() { fail NoValidFrame {} }

  valid.sort_by(reception => sort_key(reception.listing))
  others = downloaded.skipped + downloaded.damaged
  counted = count_entries(valid.map(reception => reception.listing), others, tolerance)
  at_a = counted.filter(entry => entry.listing.station == :a)
  at_b = counted.filter(entry => entry.listing.station == :b)
  placement = reading.place_entries(requests, tolerance, Entries {
    a: at_a.map(entry => entry.listing.sighting),
    b: at_b.map(entry => entry.listing.sighting),
  })

  gather(placed_sources(at_a, placement.a) + placed_sources(at_b, placement.b), valid)
}
