// Fetches the first choice of every frame, and then other copies of those that were damaged.
import ./fetch { Span, read_span, was_read }
import ./frame { FrameSize }
import ./index { Listing, Reception, Station }
import ./plan { Choice, times_offered }

pub data Downloaded {
  valid: List<Reception> = [],
  damaged: List<Listing> = [],
  // These weren't fetched, since a valid copy of the same frame was.
  skipped: List<Listing> = [],
  // How many of the valid copies took the place of a damaged one.
  replaced: Size = 0,
}

// The listings whose counters can be trusted.
pub spec fn Downloaded.sound_listings(self) -> [Listing] {
  @valid.map(reception => reception.listing) + @skipped
}

pub fn Downloaded.sound(self) -> List<Listing> {
  claim result == @sound_listings()

  @valid.map(reception => reception.listing) + @skipped
}

// How many times this copy is among the valid, the damaged and the skipped.
pub spec fn Downloaded.times_counted(self, listing: Listing) -> Int {
  @valid.count(reception => reception.listing == listing)
    + @damaged.count_of(listing)
    + @skipped.count_of(listing)
}

spec fn times_untried(choices: [Choice], round: Int, listing: Listing) -> Int {
  choices.sum(choice => choice.copies[round.clamp(0, choice.copies.size)..].count_of(listing))
}

// A copy counts as valid or damaged only by the bytes that its station sent for it.
pub spec fn Downloaded.is_as_read(self, frame_size: FrameSize) -> Bool {
  (every reception in @valid { was_read(reception.listing, frame_size, reception) })
    and every listing in @damaged { was_read(listing, frame_size, none) }
}

// The choice's first `count` copies are damaged.
pub spec fn Downloaded.has_damaged(self, choice: Choice, count: Int) -> Bool {
  0 <= count <= choice.copies.size and every i in 0..count { @damaged.has(choice.copies[i]) }
}

// The copies were tried in order up to the first that was valid, and the rest were skipped.
pub spec fn Downloaded.has_settled(self, choice: Choice) -> Bool {
  @has_damaged(choice, choice.copies.size) or any at in 0..choice.copies.size {
    @has_damaged(choice, at)
      and (any reception in @valid { reception.listing == choice.copies[at] })
      and every i in at + 1..choice.copies.size { @skipped.has(choice.copies[i]) }
  }
}

// Takes in what came of each choice's copy for this round. Returns the choices to try again.
fn Downloaded.add_round(
  edit self,
  choices: [Choice],
  round: Size,
  take results: List<Reception?>,
) -> List<Choice> {
  proved require results.size == choices.size
  proved require every choice in choices {
    round < choice.copies.size and @has_damaged(choice, round)
  }

  proved require every i, choice in choices {
    if results[i] is some(reception) { reception.listing == choice.copies[round] }
  }

  claim every choice in result {
    round + 1 < choice.copies.size and @has_damaged(choice, round + 1)
  }

  claim every choice in choices { @has_settled(choice) or result.has(choice) }
  claim every choice in result { choices.has(choice) }
  claim every reception in @valid { (old @valid).has(reception) or (old results).has(reception) }
  claim every listing in @damaged {
    (old @damaged).has(listing)
      or any i, choice in choices { choice.copies[round] == listing and (old results)[i] is none }
  }

  claim (old @valid).is_prefix_of(@valid)
    and (old @damaged).is_prefix_of(@damaged)
    and (old @skipped).is_prefix_of(@skipped)
  claim every listing: Listing {
    @times_counted(listing) + times_untried(result, round + 1, listing)
      == (old self).times_counted(listing) + times_untried(choices, round, listing)
  }

  var to_try_again = List<Choice>()
  for at, outcome in take results {
    invariant (old @valid).is_prefix_of(@valid)
      and (old @damaged).is_prefix_of(@damaged)
      and (old @skipped).is_prefix_of(@skipped)

    invariant every listing: Listing {
      @times_counted(listing) + times_untried(to_try_again, round + 1, listing)
        == (old self).times_counted(listing) + times_untried(choices[..at], round, listing)
    }

    copies = choices[at].copies
    if take outcome is some(reception) {
      @valid.push(reception)
      @skipped.extend(copies[round + 1..])
      if round > 0 { @replaced += 1 }
    } else {
      @damaged.push(copies[round])
      if round + 1 < copies.size { to_try_again.push(choices[at]) }
    }
  }

  to_try_again
}

// That record is a choice's first copy, or else all the copies ahead of it were read and are
// damaged.
pub spec fn is_due(
  choices: [Choice],
  station: Station,
  record: Int,
  frame_size: FrameSize,
) -> Bool {
  any choice in choices {
    any at, listing in choice.copies {
      listing.station == station
        and listing.record == record
        and every i, ahead in choice.copies { i >= at or was_read(ahead, frame_size, none) }
    }
  }
}

pub spec fn has_only_due(span: Span, choices: [Choice], frame_size: FrameSize) -> Bool {
  every record: Size {
    if span.touches(record, frame_size) { is_due(choices, span.station, record, frame_size) }
  }
}

// `read` has to return all of a span's bytes, or fail.
pub fn download<E>(
  take choices: List<Choice>,
  frame_size: FrameSize,
  read: concurrent fn(Span) -> List<u8> fails E,
) -> Downloaded {
  claim if succeeds {
    every choice in old choices { result.has_settled(choice) }
  }

  claim if succeeds {
    every listing: Listing {
      result.times_counted(listing) == times_offered(old choices, listing)
    }
  }

  claim if succeeds { result.is_as_read(frame_size) }

  // No copy is asked for until those ahead of it have turned out to be damaged.
  claim before read_span(span, _) { has_only_due(span, old choices, frame_size) }

  // However many copies look the same, the stations are waited for just twice.
  claim fetch.fetch.calls.size <= 2

  var downloaded = Downloaded {}, round = 0
  while not choices.is_empty() {
    invariant every choice in choices { (old choices).has(choice) }
    invariant every choice in choices {
      round < choice.copies.size and downloaded.has_damaged(choice, round)
    }

    invariant every choice in old choices { downloaded.has_settled(choice) or choices.has(choice) }
    invariant every listing: Listing {
      downloaded.times_counted(listing) + times_untried(choices, round, listing)
        == times_offered(old choices, listing)
    }

    invariant downloaded.is_as_read(frame_size)

    choices.sort_by(choice => (Int(choice.copies[round].station), choice.copies[round].record))

    // A choice is only still here if all of its earlier copies were read and found damaged.
    prove every choice in choices {
      (old choices).has(choice)
        and every i, ahead in choice.copies { i >= round or was_read(ahead, frame_size, none) }
    }

    listings = choices.map(choice => choice.copies[round])
    prove every listing in listings {
      is_due(old choices, listing.station, listing.record, frame_size)
    }

    results = fetch.fetch(listings, frame_size, read)
    choices = downloaded.add_round(choices, round, results)
    round += 1
  }

  downloaded
}
