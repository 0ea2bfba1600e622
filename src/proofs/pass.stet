// Carries what's known of the slots over to the frames and the conflicts that were made from them.
part of pass

spec fn Pass.is_settled_from(self, slots: [Slot]) -> Bool {
  (every slot in slots {
    if has_two_that_differ(slot) {
      @conflicts.has(slot)
    } else {
      @recovered.has(Placed { place: slot.place, reception: slot.copies[0] })
    }
  })
    and (every slot in @conflicts { slots.has(slot) and has_two_that_differ(slot) })
    and every frame in @recovered {
      any slot in slots {
        not has_two_that_differ(slot)
          and slot.place == frame.place
          and slot.copies[0] == frame.reception
      }
    }
}

spec fn hold_just(slots: [Slot], valid: [Reception]) -> Bool {
  (every reception in valid {
    any slot in slots { slot.copies.has(reception) }
  })
    and every slot in slots {
      every reception in slot.copies { valid.has(reception) }
    }
}

proof fn no_copy_is_lost(pass: Pass, timing: Timing, slots: [Slot], valid: [Reception]) {
  require pass.is_settled_from(slots), hold_just(slots, valid)
  require every slot in slots { are_one_frame(timing, slot.copies) }
  claim pass.has_frames_of(timing, valid)

  prove every slot in slots {
    every reception in slot.copies { pass.has_kept(timing, reception) }
  }
}
