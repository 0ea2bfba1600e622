// Carries what's known of the slots over to the frames and the conflicts that were made from them.
part of pass

spec fn Pass.is_settled_from(self, slots: [Slot]) -> Bool {
  (every slot in slots {
    if has_two_that_differ(slot) { @conflicts.has(slot) } else { @recovered.has(frame_of(slot)) }
  })
    and (every slot in @conflicts { slots.has(slot) and has_two_that_differ(slot) })
    and every frame in @recovered {
      any slot in slots {
        not has_two_that_differ(slot)
          and slot.place == frame.place
          and slot.copies[0] == frame.reception
      }
    }
}

spec fn hold_just(slots: [Slot], valid: [Reception]) -> Bool {
  (every reception in valid {
    any slot in slots { slot.copies.has(reception) }
  })
    and every slot in slots {
      every reception in slot.copies { valid.has(reception) }
    }
}

proof fn no_copy_is_lost(pass: Pass, timing: Timing, slots: [Slot], valid: [Reception]) {
  require pass.is_settled_from(slots), hold_just(slots, valid)
  require every slot in slots { are_one_frame(timing, slot.copies) }
  claim pass.has_frames_of(timing, valid)
}

proof fn places_are_true(history: History, slots: [Slot]) {
  require has_true_places(history, timeline.contents(slots))
  claim are_true_slots(history, slots)

  timeline.contents_are_the_copies(slots)
}

spec fn are_true_slots(history: History, slots: [Slot]) -> Bool {
  every slot in slots {
    every one in slot.copies {
      every other_slot in slots {
        every other in other_slot.copies {
          are_placed_truly(history.of(one), slot.place, history.of(other), other_slot.place)
        }
      }
    }
  }
}

proof fn pass_is_true(
  pass: Pass,
  timing: Timing,
  history: History,
  slots: [Slot],
  valid: [Reception],
) {
  require pass.is_settled_from(slots), hold_just(slots, valid), timeline.is_ascending(slots)
  require history.is_sound(timing, valid), has_true_places(history, timeline.contents(slots))
  require is_in_order(pass.recovered), pass.has_faithful_messages()
  claim pass.is_true_to(history, valid)

  places_are_true(history, slots)
  prove every reception in valid { history.of(reception).number >= 0 }
  prove every i in 0..slots.size {
    every j in i + 1..slots.size { slots[i].place < slots[j].place }
  }

  prove every slot in slots {
    every one in slot.copies {
      every other in slot.copies { history.are_one_frame(one, other) }
    }
  }

  // A slot has every copy of its frame, which is why no conflict can be missed.
  prove every slot in slots {
    every one in slot.copies {
      every other in valid {
        if history.are_one_frame(one, other) { slot.copies.has(other) }
      }
    }
  }

  prove pass.has_true_places(history)
  prove pass.reports_conflicts(history, valid)
}
