// Decides from the indexes alone which copies to fetch. This only saves downloads: whatever is
// fetched is still verified, placed and compared.
import ./index { Listing, Station }
import ./timing { Timing }

// One station is preferred for this many frames at a time, so that two of about equal quality don't
// split the download into single frames.
const stretch_length = 64

// Copies that the indexes show to be the same, so that any valid one will do.
pub data Choice { copies: List<Listing> } where copies.size > 0

// A copy is only ever skipped for one with the same counter, from the same cycle, and with the same
// checksum. So both sides of a conflict are fetched.
spec fn are_interchangeable(timing: Timing, copies: [Listing]) -> Bool {
  every one in copies {
    every other in copies {
      timing.allows(one.sighting, other.sighting, 0) and one.checksum == other.checksum
    }
  }
}

fn is_repeat(timing: Timing, first: Listing, later: Listing) -> Bool {
  later.sighting.counter == first.sighting.counter
    and later.checksum == first.checksum
    and 0 <= later.sighting.time - first.sighting.time <= timing.tolerance
}

fn pair_up(timing: Timing, take listings: List<Listing>) -> List<Choice> {
  claim every choice in result { are_interchangeable(timing, choice.copies) }
  claim is_permutation(result.flat_map(choice => choice.copies), old listings)

  listings.sort_by(listing => (listing.sighting.counter, listing.checksum, listing.sighting.time))
  var choices = List<Choice>()
  for at, listing in listings {
    invariant every choice in choices {
      every each in choice.copies { is_repeat(timing, choice.copies[0], each) }
    }

    invariant identical(choices.flat_map(choice => choice.copies), listings[..at])

    if edit choices.last() is some(choice) and is_repeat(timing, choice.copies[0], listing) {
      choice.copies.push(listing)
    } else {
      choices.push(Choice { copies: [listing] })
    }
  }

  choices
}

fn better_station(stretch: [Choice]) -> Station {
  lead_of_a = stretch.sum(choice => {
    choice.copies.sum(listing => if listing.station == :a {
      listing.quality
    } else {
      -listing.quality
    })
  })

  if lead_of_a >= 0 { :a } else { :b }
}

// Returns what has to be fetched, with each choice's copies in the order in which to try them.
pub fn choose(timing: Timing, take listings: List<Listing>) -> List<Choice> {
  var choices = pair_up(timing, listings)
  choices.sort_by_int(choice => choice.copies[0].sighting.time)
  for start in 0..choices.size by stretch_length {
    edit stretch = choices[start..min(start + stretch_length, choices.size)]
    better = better_station(stretch)
    for edit choice in stretch {
      choice.copies.sort_by(listing => (listing.station != better, -listing.quality))
    }
  }

  choices
}
