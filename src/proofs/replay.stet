// Carries what's known of the counted entries and their sources over to the listings and the slots.
part of replay

spec fn listings_of(counted: [Counted]) -> [Listing] { counted.map(entry => entry.listing) }

spec fn have_sources(counted: [Counted], valid: [Reception], tolerance: Tolerance) -> Bool {
  every entry in counted {
    entry.source < valid.size and vouches_for(valid[entry.source].listing, entry.listing, tolerance)
  }
}

proof fn filter_is_counted(
  counted: [Counted],
  station: Station,
  valid: [Reception],
  downloaded: Downloaded,
  tolerance: Tolerance,
) {
  require every each: Reception { valid.has(each) == downloaded.valid.has(each) }
  require is_count_of(
    counted,
    valid.map(each => each.listing),
    downloaded.skipped + downloaded.damaged,
    tolerance,
  )
  claim have_sources(counted.filter(entry => entry.listing.station == station), valid, tolerance)
  claim are_counted(
    listings_of(counted.filter(entry => entry.listing.station == station)),
    station,
    downloaded,
    tolerance,
  )

  prove every entry in counted {
    is_listed(entry.listing, downloaded) and counts(entry.listing, downloaded, tolerance)
  }

  prove every listing: Listing {
    if is_listed(listing, downloaded) and counts(listing, downloaded, tolerance) {
      any entry in counted { entry.listing == listing }
    }
  }
}

proof fn placed_frames_are_replayable(
  placement: Placement,
  requests: [Range],
  trust: Trust,
  entries: Entries,
) {
  require placement.is_right(requests, trust, entries)
  claim placement.a.size == entries.a.size and placement.b.size == entries.b.size
  claim every each in placement.a {
    if each is some(place) { reading.is_replayable(requests, place) }
  }

  claim every each in placement.b {
    if each is some(place) { reading.is_replayable(requests, place) }
  }
}

proof fn slots_are_true(
  slots: [Slot],
  at_a: [Counted],
  at_b: [Counted],
  placement: Placement,
  from_a: [(Place, Size)],
  from_b: [(Place, Size)],
  valid: [Reception],
  tolerance: Tolerance,
) {
  require have_sources(at_a, valid, tolerance), have_sources(at_b, valid, tolerance)
  require are_sources_of(from_a, at_a, placement.a), are_sources_of(from_b, at_b, placement.b)
  require is_gathered(slots, from_a + from_b, valid)
  claim are_in_slots(listings_of(at_a), placement.a, slots, tolerance)
  claim are_in_slots(listings_of(at_b), placement.b, slots, tolerance)
  claim every slot in slots {
    every each in slot.copies {
      valid.has(each)
        and (is_placed_at(slot.place, each.listing, listings_of(at_a), placement.a, tolerance)
          or is_placed_at(slot.place, each.listing, listings_of(at_b), placement.b, tolerance))
    }
  }

  claim every slot in slots { placement.a.has(slot.place) or placement.b.has(slot.place) }
}
