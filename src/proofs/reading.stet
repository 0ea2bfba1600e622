// Why a reading in the mirror is the mirror image of a reading.
part of reading

spec fn are_mirrored_ranges(requests: [Range], mirrored: [Range]) -> Bool {
  mirrored.size == requests.size and every i, range in requests {
    image = mirrored[requests.size - 1 - i]
    image.from.boot == -1 - range.until.boot
      and image.from.number == -range.until.number
      and image.until.boot == -1 - range.from.boot
      and image.until.number == -range.from.number
  }
}

proof fn mirror_keeps_requests(requests: [Range], mirrored: [Range]) {
  require are_in_order(requests), are_mirrored_ranges(requests, mirrored)
  claim are_in_order(mirrored)
  claim every place: Place {
    is_replayable(mirrored, mirror_place(place)) == is_replayable(requests, place)
  }
}

proof fn mirror_keeps_readings(
  requests: [Range],
  mirrored: [Range],
  trust: Trust,
  entries: Entries,
  reading: Reading,
) {
  require every place: Place {
    is_replayable(mirrored, mirror_place(place)) == is_replayable(requests, place)
  }

  claim reading.mirrored().fits(mirrored, trust, entries.mirrored())
    == reading.fits(requests, trust, entries)
}

proof fn mirror_turns_order(one: Reading, other: Reading) {
  require one.a.size == other.a.size, one.b.size == other.b.size
  require one.is_no_later_than(other.mirrored())
  claim other.is_no_later_than(one.mirrored())
}

proof fn mirror_undoes_itself(reading: Reading) { claim reading.mirrored().mirrored() == reading }
