// Fits the request list to the uplink, which takes only so many ranges for each pass.
part proofs/uplink

import ./place { Place }
import ./requests { Range, are_in_order }

pub type MaxRequests = Int where it >= 1

// The ranges that the satellite is asked for. `extra_frames` of their frames aren't missing.
pub data RequestList { max_requests: MaxRequests?, ranges: List<Range>, extra_frames: Int }

// Restarts can keep a list longer than it should be.
pub fn RequestList.is_too_long(self) -> Bool {
  @max_requests is some(limit) and @ranges.size > limit
}

spec fn contains(range: Range, gap: Range) -> Bool {
  range.from <= gap.from and gap.until <= range.until
}

// The list asks for all that's missing, and joins nothing across a restart.
spec fn is_allowed(ranges: [Range], missing: [Range]) -> Bool {
  are_in_order(ranges)
    and (every gap in missing {
      any range in ranges { contains(range, gap) }
    })
    and every range in ranges {
      every gap in missing {
        if contains(range, gap) and range.from.boot != range.until.boot { range == gap }
      }
    }
}

// Each range begins as a missing one does, and ends as one does.
spec fn has_ends_of(ranges: [Range], missing: [Range]) -> Bool {
  every range in ranges {
    (any gap in missing { gap.from == range.from and gap.time == range.time })
      and any gap in missing { gap.until == range.until }
  }
}

spec fn length_of(range: Range) -> Int {
  if range.from.boot == range.until.boot { range.until.number - range.from.number } else { 0 }
}

spec fn total_length(ranges: [Range]) -> Int { ranges.sum(range => length_of(range)) }

// The list is joined only as far as it has to be. It fits if any would, and is otherwise the
// shortest. None that has as few lines asks for fewer frames.
pub spec fn is_best_list(ranges: [Range], missing: [Range], max_requests: MaxRequests?) -> Bool {
  limit = max_requests else return ranges == missing
  is_allowed(ranges, missing)
    and has_ends_of(ranges, missing)
    and ranges.size >= min(limit, missing.size)
    and every other: List<Range> {
      if is_allowed(other, missing) {
        ranges.size <= max(limit, other.size)
          and if other.size <= ranges.size { total_length(ranges) <= total_length(other) }
      }
    }
}

// Joining loses no missing frame, and goes beyond no extent that has them all.
pub proof fn joins_do_no_harm(
  ranges: [Range],
  missing: [Range],
  max_requests: MaxRequests?,
  extent: Range,
) {
  require are_in_order(missing), is_best_list(ranges, missing, max_requests)
  require every place: Place {
    if any gap in missing { gap.covers(place) } { extent.covers(place) }
  }

  claim are_in_order(ranges)
  claim every place: Place {
    if any gap in missing { gap.covers(place) } {
      any range in ranges { range.covers(place) }
    }
  }

  claim every place: Place {
    if any range in ranges { range.covers(place) } { extent.covers(place) }
  }

  prove every gap in missing { gap.covers(gap.from) and extent.covers(gap.from) }
}

// Returns how many frames lie between a range and the one before it, or none if they can't be
// joined.
fn frames_before(missing: [Range], at: Int) -> Int? {
  if at == 0 or missing[at - 1].from.boot != missing[at].until.boot { return none }
  missing[at].from.number - missing[at - 1].until.number
}

// Returns whether each range is joined to the one before it. A join doesn't change what any other
// would cost, so they can all be chosen at once.
fn choose_joins(missing: [Range], max_requests: MaxRequests) -> List<Bool> {
  claim are_cheapest(missing, result)
  claim lines_of(result) >= min(max_requests, missing.size)
  claim lines_of(result) <= max_requests or are_all_joins(missing, result)

  var joins = List<(Int, Size)>()
  for at in 0..missing.size {
    invariant every join in joins {
      join.1 < at and can_join(missing, join.1) and join.0 == cost_of(missing, join.1)
    }

    invariant every i in 0..at {
      if can_join(missing, i) {
        any join in joins { join.1 == i }
      }
    }

    invariant every j in 0..joins.size {
      every i in 0..j { joins[i].1 != joins[j].1 }
    }

    if frames_before(missing, at) is some(frames) { joins.push((frames, at)) }
  }

  joins.sort()
  chosen = joins.first_items(max(missing.size - max_requests, 0))
  var is_joined = List.filled(missing.size, false)
  for done, (_, at) in chosen {
    invariant is_joined.size == missing.size and lines_of(is_joined) == missing.size - done
    invariant every i in 0..missing.size {
      is_joined[i] == any k in 0..done { joins[k].1 == i }
    }

    is_joined[at] = true
  }

  is_joined
}

// Joins the ranges that have the fewest frames between them, until there are few enough.
pub fn fit(missing: [Range], max_requests: MaxRequests?) -> RequestList {
  proved require are_in_order(missing)
  claim result.max_requests == max_requests and is_best_list(result.ranges, missing, max_requests)
  claim result.extra_frames == total_length(result.ranges) - total_length(missing)

  limit = max_requests else return RequestList { max_requests, ranges: missing, extra_frames: 0 }
  is_joined = choose_joins(missing, limit)
  var ranges = List<Range>(), extra_frames = 0
  for at, range in missing {
    invariant ranges.size == lines_of(is_joined[..at])
    invariant if at > 0 {
      ranges.size > 0 and ends_with(ranges[ranges.size - 1], missing[at - 1])
    }

    invariant is_allowed(ranges, missing[..at]) and has_ends_of(ranges, missing[..at])
    invariant extra_frames == total_cost(missing, is_joined, at)
    invariant extra_frames == total_length(ranges) - total_length(missing[..at])

    if is_joined[at] {
      edit last = ranges[ranges.size - 1]
      extra_frames += range.from.number - last.until.number
      last.until = range.until
    } else {
      ranges.push(range)
    }
  }

  prove every other: List<Range> {
    if is_allowed(other, missing) {
      ranges.size <= max(limit, other.size)
        and if other.size <= ranges.size { total_length(ranges) <= total_length(other) }
    }
  } by {
    no_list_is_better(missing, is_joined, other)
  }

  RequestList { max_requests, ranges, extra_frames }
}
