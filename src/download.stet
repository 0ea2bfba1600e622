// Fetches the first choice of every frame, and then other copies of those that were damaged.
import tasks
import ./frame { FrameSize }
import ./index { Listing, Reception, Station }
import ./plan { Choice }

// A longer run of frames is fetched in pieces, so that a retry doesn't repeat much.
const max_span_bytes = 1 << 20
const max_requests_at_once = 8

// The bytes of a station's recording from `start` up to but not including `end`.
pub data Span { station: Station, start: Int, end: Int }

pub data Downloaded {
  valid: List<Reception> = [],
  damaged: List<Listing> = [],
  // These weren't fetched, since a valid copy of the same frame was.
  skipped: List<Listing> = [],
  // How many of the valid copies took the place of a damaged one.
  replaced: Size = 0,
}

// The listings whose counters can be trusted.
pub fn Downloaded.sound(self) -> List<Listing> {
  @valid.map(reception => reception.listing) + @skipped
}

// Splits the listings into runs of neighboring records, each of which takes one request.
fn batches(listings: [Listing], frame_size: FrameSize) -> List<List<Listing>> {
  claim result.flat_map(batch => batch) == listings
  claim every batch in result {
    batch.size > 0 and every i, listing in batch {
      listing.station == batch[0].station and listing.record == batch[0].record + i
    }
  }

  var found = List<List<Listing>>()
  for at, listing in listings {
    invariant found.flat_map(batch => batch) == listings[..at]

    if edit found.last() is some(batch)
        and listing.station == batch[0].station
        and listing.record == batch[0].record + batch.size
        and (batch.size + 1) * frame_size <= max_span_bytes {
      batch.push(listing)
    } else {
      found.push([listing])
    }
  }

  found
}

// Returns a result for each listing, which is none if that copy is damaged.
fn fetch<E>(
  listings: [Listing],
  frame_size: FrameSize,
  read: concurrent fn(Span) -> List<u8> fails E,
) -> List<Reception?> {
  by_batch = tasks.map(batches(listings, frame_size), max_tasks: max_requests_at_once, batch => {
    start = batch[0].record * frame_size
    bytes = read(Span { station: batch[0].station, start, end: start + batch.size * frame_size })
    List.filled_by(batch.size, i => batch[i].verify(bytes[i * frame_size..(i + 1) * frame_size]))
  })

  var results = List<Reception?>()
  for verified in take by_batch { results.append(verified) }
  results
}

// `read` has to return all of a span's bytes, or fail.
pub fn download<E>(
  take choices: List<Choice>,
  frame_size: FrameSize,
  read: concurrent fn(Span) -> List<u8> fails E,
) -> Downloaded {
  var downloaded = Downloaded {}, round = 0
  while not choices.is_empty() {
    choices.sort_by(choice => (Int(choice.copies[round].station), choice.copies[round].record))
    results = fetch(choices.map(choice => choice.copies[round]), frame_size, read)

    var to_try_again = List<Choice>()
    for at, outcome in take results {
      if take outcome is some(reception) {
        downloaded.valid.push(reception)
        downloaded.skipped.extend(choices[at].copies[round + 1..])
        if round > 0 { downloaded.replaced += 1 }
      } else {
        downloaded.damaged.push(choices[at].copies[round])
        if round + 1 < choices[at].copies.size { to_try_again.push(choices[at]) }
      }
    }

    choices = to_try_again
    round += 1
  }

  downloaded
}
