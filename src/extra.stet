// Compares a replay's extra frames with those that the earlier pass already has.
import ./clocks { Distinctive }
import ./earlier { Earlier }
import ./index { Reception }
import ./merge { find_frame, is_in_order }
import ./timeline { Slot }

// So many extra frames differ from the earlier pass's, and so many distinctive ones match.
pub data AnotherPass { differing: Size, matching: Size }

pub AnotherPass is Shown {
  fn text(self) -> LogLine {
    counts: LogLine =
      "{@differing} differ from the earlier pass's, and {@matching} match and are distinctive"
    "the replay may be from another pass: of its extra frames, {counts}"
  }
}

spec fn is_extra_that_differs(slot: Slot, earlier: Earlier) -> Bool {
  any kept in earlier.recovered {
    kept.place == slot.place and any each in slot.copies { each.frame != kept.reception.frame }
  }
}

spec fn is_extra_that_matches(slot: Slot, earlier: Earlier) -> Bool {
  any kept in earlier.recovered {
    kept.place == slot.place and every each in slot.copies { each.frame == kept.reception.frame }
  }
}

// At least two extra frames differ, and they outnumber the distinctive ones that match.
pub spec fn is_another_pass(replayed: [Slot], earlier: Earlier, distinctive: Distinctive) -> Bool {
  differing = replayed.count(slot => is_extra_that_differs(slot, earlier))
  differing >= 2
    and differing > replayed.count(slot => {
      is_extra_that_matches(slot, earlier) and distinctive.has(slot.copies[0].listing)
    })
}

pub fn matches(slot: Slot, kept: Reception) -> Bool {
  slot.copies.all(each => each.frame == kept.frame)
}

// Returns none unless the slot is for an extra frame.
fn matches_earlier(slot: Slot, earlier: Earlier) -> Bool? {
  proved require is_in_order(earlier.recovered)
  claim (result == true) == is_extra_that_matches(slot, earlier)
  claim (result == false) == is_extra_that_differs(slot, earlier)

  matches(slot, earlier.recovered[try find_frame(earlier.recovered, slot.place)].reception)
}

// A frame doesn't say which pass it's from, but an extra one can be compared. An idle frame would
// match in any pass.
pub fn check_same_pass(replayed: [Slot], earlier: Earlier, distinctive: Distinctive) {
  proved require is_in_order(earlier.recovered)
  claim fails == is_another_pass(replayed, earlier, distinctive)

  differing = replayed.count(slot => matches_earlier(slot, earlier) == false)
  if differing < 2 { return }

  matching = replayed.count(slot => {
    matches_earlier(slot, earlier) == true and distinctive.has(slot.copies[0].listing)
  })

  if differing > matching { fail AnotherPass { differing, matching } }
}
