// Reads copies from the stations' recordings, a run of neighbors at a time, and verifies each.
import tasks
import ./frame { FrameSize }
import ./index { Listing, Reception, Station }

// A longer run of frames is fetched in pieces, so that a retry doesn't repeat much.
const max_span_bytes = 1 << 20
const max_calls_at_once = 8

// The bytes of a station's recording from `start` up to but not including `end`.
pub data Span { station: Station, start: Int, end: Int }

spec fn is_run(batch: [Listing]) -> Bool {
  batch.size > 0 and every i, listing in batch {
    listing.station == batch[0].station and listing.record == batch[0].record + i
  }
}

// Splits the listings into runs of neighboring records, each of which takes one call.
fn batches(listings: [Listing], frame_size: FrameSize) -> List<List<Listing>> {
  claim result.flat_map(batch => batch) == listings
  claim every batch in result { is_run(batch) }

  var found = List<List<Listing>>()
  for at, listing in listings {
    invariant found.flat_map(batch => batch) == listings[..at]

    if edit found.last() is some(batch)
        and listing.station == batch[0].station
        and listing.record == batch[0].record + batch.size
        and (batch.size + 1) * frame_size <= max_span_bytes {
      batch.push(listing)
    } else {
      found.push([listing])
    }
  }

  found
}

// A claim can't name the calls of a closure, so every read goes through this.
pub fn read_span<E>(span: Span, read: concurrent fn(Span) -> List<u8> fails E) -> List<u8> {
  read(span)
}

// `outcome` is what comes of verifying this copy, given that `bytes` were sent for the span. A
// valid frame is never passed off as a damaged one.
spec fn Span.yields(
  self,
  bytes: [u8],
  listing: Listing,
  frame_size: FrameSize,
  outcome: Reception?,
) -> Bool {
  offset = listing.record * frame_size - @start
  if @station != listing.station or not 0 <= offset <= bytes.size - frame_size { return false }

  sent = bytes[offset..offset + frame_size]
  reception = outcome else return not frame.is_valid(sent)
  listing.accepts(sent) and reception.listing == listing and reception.frame.is_read_from(sent)
}

// This copy's bytes came from its station, and `outcome` is what came of verifying them.
pub spec fn was_read(listing: Listing, frame_size: FrameSize, outcome: Reception?) -> Bool {
  any read_span(span, _) returned bytes { span.yields(bytes, listing, frame_size, outcome) }
}

pub spec fn is_outcome(listing: Listing, outcome: Reception?) -> Bool {
  if outcome is some(reception) { reception.listing == listing }
}

// Some of that record is in the span.
pub spec fn Span.touches(self, record: Int, frame_size: FrameSize) -> Bool {
  @start < (record + 1) * frame_size and record * frame_size < @end
}

// The span has no bytes of any other copy.
pub spec fn Span.is_within(self, listings: [Listing], frame_size: FrameSize) -> Bool {
  every record: Size {
    if @touches(record, frame_size) {
      any listing in listings { listing.station == @station and listing.record == record }
    }
  }
}

fn fetch_batch<E>(
  run: [Listing],
  frame_size: FrameSize,
  read: concurrent fn(Span) -> List<u8> fails E,
) -> List<Reception?> {
  proved require is_run(run)
  claim if succeeds { result.size == run.size }
  claim if succeeds {
    every i, listing in run { is_outcome(listing, result[i]) }
  }

  claim before read_span(span, _) { span.is_within(run, frame_size) }
  claim if succeeds {
    every i, listing in run { was_read(listing, frame_size, result[i]) }
  }

  start = run[0].record * frame_size
  span = Span { station: run[0].station, start, end: start + run.size * frame_size }
  prove every record: Size {
    if span.touches(record, frame_size) {
      0 <= record - run[0].record < run.size and run[record - run[0].record].record == record
    }
  }

  bytes = read_span(span, read)
  List.filled_by(run.size, i => run[i].verify(bytes[i * frame_size..(i + 1) * frame_size]))
}

// Returns a result for each listing, which is none if that copy is damaged.
pub fn fetch<E>(
  listings: [Listing],
  frame_size: FrameSize,
  read: concurrent fn(Span) -> List<u8> fails E,
) -> List<Reception?> {
  claim if succeeds { result.size == listings.size }
  claim if succeeds {
    every i, listing in listings { is_outcome(listing, result[i]) }
  }

  claim before read_span(span, _) { span.is_within(listings, frame_size) }
  claim if succeeds {
    every i, listing in listings { was_read(listing, frame_size, result[i]) }
  }

  runs = batches(listings, frame_size)
  by_run = tasks.map(runs, max_tasks: max_calls_at_once, run => fetch_batch(run, frame_size, read))
  prove every at, run in runs { by_run[at].size == run.size }
  prove every at, run in runs {
    every i, listing in run { is_outcome(listing, by_run[at][i]) }
  }

  prove every at, run in runs {
    every i, listing in run { was_read(listing, frame_size, by_run[at][i]) }
  }

  var results = List<Reception?>()
  for at, verified in take by_run {
    invariant every i, listing in runs[..at].flat_map(run => run) {
      i < results.size and is_outcome(listing, results[i])
    }

    invariant results.size == runs[..at].flat_map(run => run).size
    invariant every i, listing in runs[..at].flat_map(run => run) {
      was_read(listing, frame_size, results[i])
    }

    results.append(verified)
  }

  results
}
