// Decides from the indexes alone which copies to fetch. This only saves downloads: whatever is
// fetched is still verified, placed and compared.
import ./index { Listing, Station }
import ./timing { Timing }
import ./twins { are_twins, sort_key }

// One station is preferred for this many frames at a time, so that two of about equal quality don't
// split the download into single frames.
const stretch_length = 64

// Copies that the indexes show to be the same, so that any valid one will do.
pub data Choice { copies: List<Listing> } where copies.size > 0

// A copy is only ever skipped for one with the same counter, from the same cycle, and with the same
// checksum. So both sides of a conflict are fetched.
pub spec fn are_interchangeable(timing: Timing, copies: [Listing]) -> Bool {
  every one in copies {
    every other in copies {
      timing.allows(one.sighting, other.sighting, 0) and one.checksum == other.checksum
    }
  }
}

// The indexes disagree about some copy of one and some copy of the other, so both have to be
// fetched.
pub spec fn are_distinct(timing: Timing, first: Choice, second: Choice) -> Bool {
  any one in first.copies {
    any other in second.copies {
      not timing.allows(one.sighting, other.sighting, 0) or one.checksum != other.checksum
    }
  }
}

// How many times the choices have this copy.
pub spec fn times_offered(choices: [Choice], listing: Listing) -> Int {
  choices.sum(choice => choice.copies.count_of(listing))
}

// Each copy is in one choice, and a choice has all the copies that the indexes show to be the same.
pub spec fn is_plan(timing: Timing, choices: [Choice], listings: [Listing]) -> Bool {
  (every listing: Listing {
    times_offered(choices, listing) == listings.count_of(listing)
  })
    and (every choice in choices { are_interchangeable(timing, choice.copies) })
    and every i in 0..choices.size {
      every j in 0..choices.size { i == j or are_distinct(timing, choices[i], choices[j]) }
    }
}

// Each choice has the earliest copy that's left, and its twins.
fn pair_up(timing: Timing, take listings: List<Listing>) -> List<Choice> {
  claim is_plan(timing, result, old listings)
  claim is_permutation(result.flat_map(choice => choice.copies), old listings)

  listings.sort_by(listing => sort_key(listing))
  var choices = List<Choice>()
  for at, listing in listings {
    invariant every choice in choices {
      every each in choice.copies {
        are_twins(choice.copies[0], each, timing.tolerance)
          and choice.copies[0].sighting.time <= each.sighting.time
      }
    }

    invariant identical(choices.flat_map(choice => choice.copies), listings[..at])
    invariant every each: Listing {
      times_offered(choices, each) == listings[..at].count_of(each)
    }

    invariant every choice in choices {
      every later in listings[at..] { sort_key(choice.copies[0]) <= sort_key(later) }
    }

    invariant every j in 0..choices.size {
      every i in 0..j {
        sort_key(choices[i].copies[0]) <= sort_key(choices[j].copies[0])
          and not are_twins(choices[i].copies[0], choices[j].copies[0], timing.tolerance)
      }
    }

    if edit choices.last() is some(choice)
        and are_twins(choice.copies[0], listing, timing.tolerance) {
      choice.copies.push(listing)
    } else {
      choices.push(Choice { copies: [listing] })
    }
  }

  choices
}

fn better_station(stretch: [Choice]) -> Station {
  lead_of_a = stretch.sum(choice => {
    choice.copies.sum(listing => if listing.station == :a {
      listing.quality
    } else {
      -listing.quality
    })
  })

  if lead_of_a >= 0 { :a } else { :b }
}

// Puts the better station's copies first, a stretch at a time.
fn rank(edit choices: List<Choice>) {
  claim choices.size == old choices.size
  claim every i in 0..choices.size { is_permutation(choices[i].copies, (old choices)[i].copies) }

  var better = Station.a
  for at in 0..choices.size {
    if at % stretch_length == 0 {
      better = better_station(choices[at..].first_items(stretch_length))
    }

    choices[at].copies.sort_by(listing => (listing.station != better, -listing.quality))
  }
}

// Returns what has to be fetched, with the copy to try first at the front of each choice.
pub fn choose(timing: Timing, take listings: List<Listing>) -> List<Choice> {
  claim is_plan(timing, result, old listings)

  var choices = pair_up(timing, listings)
  choices.sort_by_int(choice => choice.copies[0].sighting.time)
  prove is_plan(timing, choices, old listings)
  rank(edit choices)
  choices
}
