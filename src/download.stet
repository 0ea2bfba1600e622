// Fetches the first choice of every frame, and then the other copies of those that were damaged.
import ./fetch { Span, is_outcome, read_span, was_read }
import ./frame { FrameSize }
import ./index { Listing, Reception, Station }
import ./plan { Choice, times_offered }

pub data Downloaded {
  valid: List<Reception> = [],
  damaged: List<Listing> = [],
  // These weren't fetched, since a valid copy of the same frame was.
  skipped: List<Listing> = [],
  // How many of the damaged first choices had a valid copy to take their place.
  replaced: Size = 0,
}

// The listings whose counters can be trusted.
pub spec fn Downloaded.sound_listings(self) -> [Listing] {
  @valid.map(reception => reception.listing) + @skipped
}

pub fn Downloaded.sound(self) -> List<Listing> {
  claim result == @sound_listings()

  @valid.map(reception => reception.listing) + @skipped
}

// How many times this copy is among the valid, the damaged and the skipped.
pub spec fn Downloaded.times_counted(self, listing: Listing) -> Int {
  @valid.count(reception => reception.listing == listing)
    + @damaged.count_of(listing)
    + @skipped.count_of(listing)
}

// A copy counts as valid or damaged only by the bytes that its station sent for it.
pub spec fn Downloaded.is_as_read(self, frame_size: FrameSize) -> Bool {
  (every reception in @valid { was_read(reception.listing, frame_size, reception) })
    and every listing in @damaged { was_read(listing, frame_size, none) }
}

spec fn Downloaded.has_valid(self, listing: Listing) -> Bool {
  any reception in @valid { reception.listing == listing }
}

// The first copy is valid and the rest were skipped, or else it's damaged and all were fetched.
pub spec fn Downloaded.has_settled(self, choice: Choice) -> Bool {
  (@has_valid(choice.copies[0]) and every other in choice.copies[1..] { @skipped.has(other) })
    or (@damaged.has(choice.copies[0])
      and every other in choice.copies[1..] { @has_valid(other) or @damaged.has(other) })
}

// Takes in what came of fetching these copies.
fn Downloaded.add(edit self, listings: [Listing], take results: List<Reception?>) {
  proved require results.size == listings.size
  proved require every i, listing in listings { is_outcome(listing, results[i]) }
  claim every i, listing in listings {
    if (old results)[i] is none { @damaged.has(listing) } else { @has_valid(listing) }
  }

  claim every reception in @valid { (old @valid).has(reception) or (old results).has(reception) }
  claim every listing in @damaged {
    (old @damaged).has(listing)
      or any i, each in listings { each == listing and (old results)[i] is none }
  }

  claim (old @valid).is_prefix_of(@valid)
    and (old @damaged).is_prefix_of(@damaged)
    and @skipped == old @skipped
  claim every listing: Listing {
    @times_counted(listing) == (old self).times_counted(listing) + listings.count_of(listing)
  }

  for at, outcome in take results {
    if take outcome is some(reception) {
      @valid.push(reception)
    } else {
      @damaged.push(listings[at])
    }
  }
}

// Divides the choices' other copies into those to skip and those to fetch, given what came of the
// first ones.
fn split_others(choices: [Choice], results: [Reception?]) -> (List<Listing>, List<Listing>) {
  proved require results.size == choices.size
  claim every i, choice in choices {
    every other in choice.copies[1..] {
      if results[i] is none { result.1.has(other) } else { result.0.has(other) }
    }
  }

  claim every spare in result.1 {
    any i, choice in choices { results[i] is none and choice.copies.has(spare) }
  }

  claim every listing: Listing {
    choices.map(choice => choice.copies[0]).count_of(listing)
        + result.0.count_of(listing)
        + result.1.count_of(listing)
      == times_offered(choices, listing)
  }

  var skipped = List<Listing>(), spares = List<Listing>()
  for at, choice in choices {
    invariant every listing: Listing {
      choices[..at].map(each => each.copies[0]).count_of(listing)
          + skipped.count_of(listing)
          + spares.count_of(listing)
        == times_offered(choices[..at], listing)
    }

    others = choice.copies[1..]
    if results[at] is none { spares.extend(others) } else { skipped.extend(others) }
  }

  (skipped, spares)
}

// Sorting by this brings together the copies that one call can fetch.
fn position(listing: Listing) -> (Int, Int) { (Int(listing.station), listing.record) }

fn count_replaced(choices: [Choice], spare_results: [Reception?]) -> Size {
  valid = Set.of(spare_results.filter_map(outcome => outcome.map(each => position(each.listing))))
  choices.count(choice => choice.copies[1..].any(other => valid.has(position(other))))
}

// That record is a choice's first copy, or else the first copy was read and is damaged.
pub spec fn is_due(
  choices: [Choice],
  station: Station,
  record: Int,
  frame_size: FrameSize,
) -> Bool {
  any choice in choices {
    any at, listing in choice.copies {
      listing.station == station
        and listing.record == record
        and (at == 0
          or (choice.copies.first() is some(first) and was_read(first, frame_size, none)))
    }
  }
}

pub spec fn has_only_due(span: Span, choices: [Choice], frame_size: FrameSize) -> Bool {
  every record: Size {
    if span.touches(record, frame_size) { is_due(choices, span.station, record, frame_size) }
  }
}

// `read` has to return all of a span's bytes, or fail.
pub fn download<E>(
  take choices: List<Choice>,
  frame_size: FrameSize,
  read: concurrent fn(Span) -> List<u8> fails E,
) -> Downloaded {
  claim if succeeds {
    every choice in old choices { result.has_settled(choice) }
  }

  claim if succeeds {
    every listing: Listing {
      result.times_counted(listing) == times_offered(old choices, listing)
    }
  }

  claim if succeeds { result.is_as_read(frame_size) }

  // No other copy is asked for until the first has turned out to be damaged.
  claim before read_span(span, _) { has_only_due(span, old choices, frame_size) }

  // However many copies look the same, there are just two rounds of calls.
  claim fetch.fetch.calls.size <= 2

  choices.sort_by(choice => position(choice.copies[0]))
  firsts = choices.map(choice => choice.copies[0])
  first_results = fetch.fetch(firsts, frame_size, read)

  // A receiver that fills a dropout with zeros lists thousands of copies that look the same, so
  // the spares are fetched together, and not each in its turn.
  var (skipped, spares) = split_others(choices, first_results)
  spares.sort_by(listing => position(listing))
  prove every listing in spares {
    is_due(old choices, listing.station, listing.record, frame_size)
  }

  spare_results = fetch.fetch(spares, frame_size, read)

  var downloaded = Downloaded { skipped, replaced: count_replaced(choices, spare_results) }
  downloaded.add(firsts, first_results)
  downloaded.add(spares, spare_results)
  downloaded
}

// Like `is_as_read`, for just the copies that have been judged since `before`.
pub spec fn Downloaded.has_grown_as_read(self, before: Downloaded, frame_size: FrameSize) -> Bool {
  (every reception in @valid {
    before.valid.has(reception) or was_read(reception.listing, frame_size, reception)
  })
    and every listing in @damaged {
      before.damaged.has(listing) or was_read(listing, frame_size, none)
    }
}

// Fetches some of the skipped copies after all.
pub fn Downloaded.fetch_skipped<E>(
  edit self,
  is_wanted: fn(Listing) -> Bool,
  frame_size: FrameSize,
  read: concurrent fn(Span) -> List<u8> fails E,
) {
  claim if succeeds { @has_grown_as_read(old self, frame_size) }
  claim if succeeds {
    every listing: Listing { @times_counted(listing) == (old self).times_counted(listing) }
  }

  var wanted = List<Listing>(), unwanted = List<Listing>()
  for at, listing in @skipped {
    invariant every each: Listing {
      wanted.count_of(each) + unwanted.count_of(each) == @skipped[..at].count_of(each)
    }

    if is_wanted(listing) { wanted.push(listing) } else { unwanted.push(listing) }
  }

  wanted.sort_by(listing => position(listing))
  results = fetch.fetch(wanted, frame_size, read)
  @skipped = unwanted
  @add(wanted, results)
}
