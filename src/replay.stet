// Turns the downloaded copies of a replay into a slot for each frame at which entries are placed.
part proofs/replay

import ./clocks { Trust }
import ./download { Downloaded }
import ./fetch { Span }
import ./frame { FrameSize }
import ./index { Listing, Reception, Station }
import ./pass { NoValidFrame }
import ./place { Place }
import ./reading { Entries, Placement, Reading }
import ./requests { Range, are_in_order }
import ./timeline { Slot, is_ascending }
import ./timing { Tolerance }
import ./twins { are_twins, is_before_twins, sort_key }

// An entry that counts. Its bytes are those of the valid copy whose index is `source`.
data Counted { listing: Listing, source: Size }

// The first has the second's counter and checksum, and was heard within the tolerance of it.
spec fn vouches_for(valid: Listing, entry: Listing, tolerance: Tolerance) -> Bool {
  valid.sighting.counter == entry.sighting.counter
    and valid.checksum == entry.checksum
    and valid.sighting.time - tolerance <= entry.sighting.time <= valid.sighting.time + tolerance
}

spec fn is_sorted(listings: [Listing]) -> Bool {
  every j in 0..listings.size {
    every i in 0..j { sort_key(listings[i]) <= sort_key(listings[j]) }
  }
}

fn find_twin(candidates: [Listing], listing: Listing, tolerance: Tolerance) -> Size? {
  proved require is_sorted(candidates)
  claim if result is some(at) {
    at < candidates.size and vouches_for(candidates[at], listing, tolerance)
  } else {
    every each in candidates { not vouches_for(each, listing, tolerance) }
  }

  at = candidates.partition_point(each => is_before_twins(each, listing, tolerance))
  if are_twins(try candidates.get(at), listing, tolerance) { at } else { none }
}

// The plan groups copies by the first that was heard, so a damaged copy's only twins may have been
// skipped in another group. This fetches those, since its entry counts if one is valid.
pub fn fetch_twins<E>(
  edit downloaded: Downloaded,
  tolerance: Tolerance,
  frame_size: FrameSize,
  read: concurrent fn(Span) -> List<u8> fails E,
) {
  claim if succeeds { downloaded.has_grown_as_read(old downloaded, frame_size) }
  claim if succeeds {
    every listing: Listing {
      downloaded.times_counted(listing) == (old downloaded).times_counted(listing)
    }
  }

  valid = downloaded.valid.map(reception => reception.listing).sorted_by(each => sort_key(each))
  var in_doubt = downloaded.damaged.filter(each => find_twin(valid, each, tolerance) is none)
  in_doubt.sort_by(each => sort_key(each))
  downloaded.fetch_skipped(
    each => find_twin(in_doubt, each, tolerance) is not none,
    frame_size,
    read,
  )
}

spec fn is_count_of(
  counted: [Counted],
  valid: [Listing],
  others: [Listing],
  tolerance: Tolerance,
) -> Bool {
  (every entry in counted {
    entry.source < valid.size
      and vouches_for(valid[entry.source], entry.listing, tolerance)
      and (valid[entry.source] == entry.listing or others.has(entry.listing))
  })
    and (every listing in valid {
      any entry in counted { entry.listing == listing }
    })
    and (every listing in others {
      if any each in valid { vouches_for(each, listing, tolerance) } {
        any entry in counted { entry.listing == listing }
      }
    })
    and every j in 0..counted.size {
      every i in 0..j { counted[i].listing.record <= counted[j].listing.record }
    }
}

// Returns the entries that count, of the valid copies and the others, in the order of their
// records.
fn count_entries(valid: [Listing], others: [Listing], tolerance: Tolerance) -> List<Counted> {
  proved require is_sorted(valid)
  claim is_count_of(result, valid, others, tolerance)

  var counted = List.filled_by(valid.size, source => Counted { listing: valid[source], source })
  for listing in others {
    if find_twin(valid, listing, tolerance) is some(source) {
      counted.push(Counted { listing, source })
    }
  }

  counted.sort_by_int(entry => entry.listing.record)
  counted
}

spec fn are_sources_of(placed: [(Place, Size)], entries: [Counted], places: [Place?]) -> Bool {
  places.size == entries.size
    and (every at, entry in entries {
      if places[at] is some(place) { placed.has((place, entry.source)) }
    })
    and every pair in placed {
      any at, entry in entries { places[at] == pair.0 and entry.source == pair.1 }
    }
}

// Returns the frame and the source of each entry that's placed.
fn placed_sources(entries: [Counted], places: [Place?]) -> List<(Place, Size)> {
  proved require places.size == entries.size
  claim are_sources_of(result, entries, places)

  var found = List<(Place, Size)>()
  for at, entry in entries {
    if places[at] is some(place) { found.push((place, entry.source)) }
  }

  found
}

spec fn is_gathered(slots: [Slot], placed: [(Place, Size)], valid: [Reception]) -> Bool {
  (every pair in placed {
    pair.1 < valid.size
      and any slot in slots { slot.place == pair.0 and slot.copies.has(valid[pair.1]) }
  })
    and every slot in slots {
      every each in slot.copies {
        any pair in placed {
          slot.place == pair.0 and pair.1 < valid.size and each == valid[pair.1]
        }
      }
    }
}

// A slot has its copies in the order that they were heard, and each just once.
fn gather(take placed: List<(Place, Size)>, valid: [Reception]) -> List<Slot> {
  proved require every pair in placed { pair.1 < valid.size }
  claim is_ascending(result)
  claim is_gathered(result, old placed, valid)

  placed.sort_by(((place, source)) => (place, valid[source].listing.sighting.time, source))
  placed.dedup()
  var slots = List<Slot>()
  for at, (place, source) in placed {
    invariant is_ascending(slots)
    invariant if at == 0 {
      slots.size == 0
    } else {
      slots.size > 0 and slots[slots.size - 1].place == placed[at - 1].0
    }

    invariant every pair in placed[..at] {
      any slot in slots { slot.place == pair.0 and slot.copies.has(valid[pair.1]) }
    }

    invariant every slot in slots {
      every each in slot.copies {
        any pair in placed { slot.place == pair.0 and each == valid[pair.1] }
      }
    }

    if edit slots.last() is some(slot) and slot.place == place {
      slot.copies.push(valid[source])
    } else {
      slots.push(Slot { place, copies: [valid[source]] })
    }
  }

  slots
}

spec fn is_listed(listing: Listing, downloaded: Downloaded) -> Bool {
  (any each in downloaded.valid { each.listing == listing })
    or downloaded.skipped.has(listing)
    or downloaded.damaged.has(listing)
}

spec fn counts(listing: Listing, downloaded: Downloaded, tolerance: Tolerance) -> Bool {
  any each in downloaded.valid { vouches_for(each.listing, listing, tolerance) }
}

// These are just the station's entries that count, in the order of its index.
spec fn are_counted(
  entries: [Listing],
  station: Station,
  downloaded: Downloaded,
  tolerance: Tolerance,
) -> Bool {
  (every listing: Listing {
    entries.has(listing)
      == (listing.station == station
        and is_listed(listing, downloaded)
        and counts(listing, downloaded, tolerance))
  })
    and every j in 0..entries.size {
      every i in 0..j { entries[i].record <= entries[j].record }
    }
}

spec fn entries_of(at_a: [Listing], at_b: [Listing]) -> Entries {
  Entries { a: at_a.map(listing => listing.sighting), b: at_b.map(listing => listing.sighting) }
}

// Each entry that's placed has a copy in its frame's slot.
spec fn are_in_slots(
  entries: [Listing],
  places: [Place?],
  slots: [Slot],
  tolerance: Tolerance,
) -> Bool {
  places.size == entries.size and every at, entry in entries {
    if places[at] is some(place) {
      any slot in slots {
        slot.place == place
          and any each in slot.copies { vouches_for(each.listing, entry, tolerance) }
      }
    }
  }
}

// The copy is that of an entry that's placed at this frame.
spec fn is_placed_at(
  place: Place,
  valid: Listing,
  entries: [Listing],
  places: [Place?],
  tolerance: Tolerance,
) -> Bool {
  any at, entry in entries {
    at < places.size and places[at] == place and vouches_for(valid, entry, tolerance)
  }
}

// The slots have the copies of the entries that every reading puts there, and no others. Unless the
// clocks are trusted, that includes the readings that go against them, though some reading has to
// fit them.
pub spec fn are_slots_of(
  slots: [Slot],
  requests: [Range],
  tolerance: Tolerance,
  downloaded: Downloaded,
  trust: Trust,
) -> Bool {
  any at_a: List<Listing> {
    any at_b: List<Listing> {
      any placement: Placement {
        are_counted(at_a, :a, downloaded, tolerance)
          and are_counted(at_b, :b, downloaded, tolerance)
          and (any one: Reading {
            one.fits(requests, :trusted(tolerance), entries_of(at_a, at_b))
          })
          and placement.is_right(requests, trust, entries_of(at_a, at_b))
          and are_in_slots(at_a, placement.a, slots, tolerance)
          and are_in_slots(at_b, placement.b, slots, tolerance)
          and every slot in slots {
            every each in slot.copies {
              downloaded.valid.has(each)
                and (is_placed_at(slot.place, each.listing, at_a, placement.a, tolerance)
                  or is_placed_at(slot.place, each.listing, at_b, placement.b, tolerance))
            }
          }
      }
    }
  }
}

// Returns the slots in true order.
pub fn arrange(
  requests: [Range],
  tolerance: Tolerance,
  take downloaded: Downloaded,
  trust: Trust,
) -> List<Slot> {
  proved require are_in_order(requests), trust.is_at(tolerance)
  claim if succeeds { is_ascending(result) }
  claim if succeeds {
    every slot in result { reading.is_replayable(requests, slot.place) }
  }

  claim if succeeds {
    are_slots_of(result, requests, tolerance, old downloaded, trust)
  }

  var valid = take downloaded.valid
  if valid.is_empty() { fail NoValidFrame {} }

  valid.sort_by(reception => sort_key(reception.listing))
  others = downloaded.skipped + downloaded.damaged
  counted = count_entries(valid.map(reception => reception.listing), others, tolerance)
  at_a = counted.filter(entry => entry.listing.station == :a)
  at_b = counted.filter(entry => entry.listing.station == :b)
  entries = Entries {
    a: at_a.map(entry => entry.listing.sighting),
    b: at_b.map(entry => entry.listing.sighting),
  }

  proof filter_is_counted(counted, :a, valid, old downloaded, tolerance)
  proof filter_is_counted(counted, :b, valid, old downloaded, tolerance)
  prove entries == entries_of(listings_of(at_a), listings_of(at_b))

  // Clocks that aren't trusted can refuse a replay, but they can't place any of it.
  if trust == :untrusted { reading.check_fit(requests, :trusted(tolerance), entries) }
  placement = reading.place_entries(requests, trust, entries)
  proof placed_frames_are_replayable(placement, requests, trust, entries)
  (from_a, from_b) = (placed_sources(at_a, placement.a), placed_sources(at_b, placement.b))
  spec sources_at_a = from_a
  spec sources_at_b = from_b
  slots = gather(from_a + from_b, valid)
  proof slots_are_true(slots, at_a, at_b, placement, sources_at_a, sources_at_b, valid, tolerance)
  slots
}
