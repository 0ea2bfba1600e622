// Fits the request list to the uplink, which takes only so many ranges for each pass.
import ./requests { Range }

pub type MaxRequests = Int where it >= 1

// The ranges that the satellite is asked for. `extra_frames` of their frames aren't missing.
pub data RequestList { max_requests: MaxRequests?, ranges: List<Range>, extra_frames: Int }

// Restarts can keep a list longer than it should be.
pub fn RequestList.is_too_long(self) -> Bool {
  @max_requests is some(limit) and @ranges.size > limit
}

// Returns how many frames lie between a range and the one before it, or none if they can't be
// joined.
fn frames_before(missing: [Range], at: Int) -> Int? {
  if at == 0 or missing[at - 1].from.boot != missing[at].until.boot { return none }
  missing[at].from.number - missing[at - 1].until.number
}

// Returns whether each range is joined to the one before it. A join doesn't change what any other
// would cost, so they can all be chosen at once.
fn choose_joins(missing: [Range], max_requests: MaxRequests) -> List<Bool> {
  var joins = List<(Int, Size)>()
  for at in 0..missing.size {
    if frames_before(missing, at) is some(frames) { joins.push((frames, at)) }
  }

  joins.sort()
  var is_joined = List.filled(missing.size, false)
  for (_, at) in joins.first_items(max(missing.size - max_requests, 0)) { is_joined[at] = true }
  is_joined
}

// Joins the ranges that have the fewest frames between them, until there are few enough.
pub fn fit(missing: [Range], max_requests: MaxRequests?) -> RequestList {
  limit = max_requests else return RequestList { max_requests, ranges: missing, extra_frames: 0 }
  is_joined = choose_joins(missing, limit)
  var ranges = List<Range>(), extra_frames = 0
  for at, range in missing {
    if is_joined[at] {
      edit last = ranges[ranges.size - 1]
      extra_frames += range.from.number - last.until.number
      last.until = range.until
    } else {
      ranges.push(range)
    }
  }

  RequestList { max_requests, ranges, extra_frames }
}
