import ./place { Place }

fn range_of(from: Place, until: Place) -> Range {
  Range { from, until, time: 1000 * from.boot + from.number }
}

fn first_boot(ends: [(Int, Int)]) -> List<Range> {
  ends.map(((from, until)) => {
    range_of(Place { boot: 0, number: from }, Place { boot: 0, number: until })
  })
}

test "the nearest ranges are joined first, and the earliest pair wins a tie" {
  missing = first_boot([(0, 1), (4, 5), (7, 8), (10, 11), (12, 13)])
  expect fit(missing, 4).ranges == first_boot([(0, 1), (4, 5), (7, 8), (10, 13)])
  expect fit(missing, 3) == RequestList {
    max_requests: 3,
    ranges: first_boot([(0, 1), (4, 8), (10, 13)]),
    extra_frames: 3,
  }
}

test "a list that fits, or has no limit, is left alone" {
  missing = first_boot([(-2, 1), (4, 5)])[..each(0..=2)]
  limit: MaxRequests? = each(none, 2, 3, Int.max_value())
  list = fit(missing, limit)
  expect list.ranges == missing and list.extra_frames == 0 and not list.is_too_long()
}

test "a range across a restart is joined to nothing, even to another" {
  missing = [
    range_of(Place { boot: 0, number: 1 }, Place { boot: 0, number: 2 }),
    range_of(Place { boot: 0, number: 3 }, Place { boot: 1, number: 0 }),
    range_of(Place { boot: 1, number: 1 }, Place { boot: 2, number: 0 }),
    range_of(Place { boot: 2, number: 1 }, Place { boot: 2, number: 2 }),
  ]
  list = fit(missing, each(1..=3))
  expect list.ranges == missing and list.extra_frames == 0 and list.is_too_long()
}

// ## Generated lists, compared with joining one pair at a time

type Few = Int where 1 <= it <= 4
type Limit = Int where 1 <= it <= 12
type Ending = same_boot | also_same_boot | still_same_boot | next_boot

// So many frames are recovered, and then a range is missing.
data Drawn { recovered: Few, lost: Few, ending: Ending }

fn missing_from(drawn: [Drawn]) -> List<Range> {
  var ranges = List<Range>(), until = Place { boot: 0, number: -5 }
  for each in drawn {
    from = until.plus(each.recovered)
    until = from.plus(each.lost)
    if each.ending == :next_boot { until = Place { boot: from.boot + 1, number: each.lost - 2 } }
    ranges.push(range_of(from, until))
  }

  ranges
}

fn join_slowly(take ranges: List<Range>, limit: Int) -> List<Range> {
  while ranges.size > limit {
    var best: (Int, Int)? = none
    for i in 1..ranges.size {
      if ranges[i - 1].frame_count() is none or ranges[i].frame_count() is none { continue }
      between = ranges[i].from.number - ranges[i - 1].until.number
      if best is not some((fewest, _)) or between < fewest { best = (between, i) }
    }

    (_, at) = best else break
    second = ranges.remove(at)
    ranges[at - 1].until = second.until
  }

  ranges
}

fn frames_in(ranges: [Range]) -> Int { ranges.sum(range => range.frame_count() else 0) }

test "the list is the one that joining a pair at a time gives" (drawn: List<Drawn>, limit: Limit) {
  missing = missing_from(drawn)
  (list, expected) = (fit(missing, limit), join_slowly(missing, limit))
  expect list.ranges == expected and list.is_too_long() == (expected.size > limit)
  expect list.extra_frames == frames_in(expected) - frames_in(missing)
}
