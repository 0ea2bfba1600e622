// Two listings are twins if the indexes can't tell them apart. They have the same counter and
// checksum, and were heard within the tolerance of each other.
import ./index { Listing }
import ./timing { Tolerance }

pub fn are_twins(one: Listing, other: Listing, tolerance: Tolerance) -> Bool {
  one.sighting.counter == other.sighting.counter
    and one.checksum == other.checksum
    and -tolerance <= one.sighting.time - other.sighting.time <= tolerance
}

// Sorting by this puts all of a listing's twins side by side.
pub fn sort_key(listing: Listing) -> (u16, u32, Int) {
  (listing.sighting.counter, listing.checksum, listing.sighting.time)
}

// In that order, `one` comes before any twin that `other` could have.
pub fn is_before_twins(one: Listing, other: Listing, tolerance: Tolerance) -> Bool {
  (counter, checksum, time) = sort_key(other)
  sort_key(one) < (counter, checksum, time - tolerance)
}
