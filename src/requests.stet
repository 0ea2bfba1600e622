// Works out which ranges of frames to ask for on the next pass.
import ./ends { End, is_cut_off }
import ./index { Listing }
import ./merge { Recovered, is_in_order }
import ./place { Place }
import ./timeline { Slot, is_ascending }
import ./timing { Period, Timing, time_for }

// The frames from `from` up to but not including `until`. `time` is about when the first was sent.
pub data Range { from: Place, until: Place, time: Int }

pub spec fn Range.covers(self, place: Place) -> Bool { @from <= place and place < @until }

// No range is empty, and each ends before the next begins.
pub spec fn are_in_order(ranges: [Range]) -> Bool {
  every j, range in ranges {
    range.from < range.until and every i in 0..j { ranges[i].until < range.from }
  }
}

// Returns none for a range across a restart, since nobody knows when the counting stopped.
pub fn Range.frame_count(self) -> Int? {
  if @from.boot == @until.boot { @until.number - @from.number } else { none }
}

// The range is from `first` to `last`, and beyond them only as far as damaged copies were heard
// that no silence cuts off.
pub spec fn is_extent(
  range: Range,
  timing: Timing,
  first: Slot,
  last: Slot,
  sound: [Listing],
  damaged: [Listing],
) -> Bool {
  before = first.place.number - range.from.number
  after = range.until.number - 1 - last.place.number
  near = damaged.filter(listing => not is_cut_off(listing, sound, damaged))
  range.from.boot == first.place.boot
    and range.until.boot == last.place.boot
    and End.start.is_reach(before, timing, first.sighting(), sound, near)
    and End.finish.is_reach(after, timing, last.sighting(), sound, near)
}

// Returns the range from the first frame that was heard to the last, counting damaged ones unless
// they're noise.
pub fn extent(timing: Timing, slots: [Slot], sound: [Listing], damaged: [Listing]) -> Range {
  require slots.size > 0
  proved require is_ascending(slots)
  claim every slot in slots { result.covers(slot.place) }
  claim is_extent(result, timing, slots[0], slots[slots.size - 1], sound, damaged)

  first = slots[0]
  last = slots[slots.size - 1]
  near = ends.without_noise(sound, damaged)
  before = End.start.reach(timing, first.sighting(), sound, near)
  after = End.finish.reach(timing, last.sighting(), sound, near)
  Range {
    from: first.place.plus(-before),
    until: last.place.plus(after + 1),
    time: first.sighting().time - time_for(before, timing.period_ns),
  }
}

// Returns the parts of the pass that weren't recovered.
pub fn missing(pass: Range, recovered: [Recovered], period_ns: Period) -> List<Range> {
  proved require is_in_order(recovered), every frame in recovered { pass.covers(frame.place) }
  claim every place: Place {
    (any range in result { range.covers(place) })
      == (pass.covers(place) and not any frame in recovered { frame.place == place })
  }

  // No shorter list would do, since no range is empty and no two touch.
  claim are_in_order(result)

  var ranges = List<Range>(), rest = pass
  for at, frame in recovered {
    invariant rest.until == pass.until and pass.from <= rest.from
    invariant every each in recovered[..at] { each.place < rest.from }
    invariant every each in recovered[at..] { rest.from <= each.place }
    invariant every range in ranges { range.from < range.until and range.until < rest.from }
    invariant every place: Place {
      (any range in ranges { range.covers(place) })
        == (pass.from <= place
          and place < rest.from
          and not any each in recovered[..at] { each.place == place })
    }

    if rest.from < frame.place { ranges.push(Range { ..rest, until: frame.place }) }
    rest.from = frame.place.plus(1)
    rest.time = frame.time + time_for(1, period_ns)
  }

  if rest.from < rest.until { ranges.push(rest) }
  ranges
}
