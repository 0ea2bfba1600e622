// The whole way from the two indexes to the merged pass. Its claims join up those of the steps.
import ./clocks { Agreement, BadClock, clocks_disagree, is_one_pass, runs_forward }
import ./download { Downloaded }
import ./earlier { Earlier }
import ./extra
import ./fetch { Span }
import ./fill
import ./frame { FrameSize }
import ./history { History }
import ./index { Listing }
import ./merge { is_in_order }
import ./pass { Pass }
import ./plan { Choice, is_plan, times_offered }
import ./replay
import ./requests { Range }
import ./timeline { Slot }
import ./timing { Timing }

spec fn counts_each_once(downloaded: Downloaded, listings: [Listing]) -> Bool {
  every listing: Listing {
    downloaded.times_counted(listing) == listings.count_of(listing)
  }
}

// A copy is only passed over for a valid one with the same counter, from the same cycle and with
// the same checksum, so both sides of a conflict are fetched.
spec fn accounts_for(downloaded: Downloaded, timing: Timing, listings: [Listing]) -> Bool {
  counts_each_once(downloaded, listings) and every listing in listings {
    downloaded.damaged.has(listing) or any valid in downloaded.valid {
      valid.listing.checksum == listing.checksum
        and timing.allows(valid.listing.sighting, listing.sighting, 0)
    }
  }
}

spec fn is_download_of(
  downloaded: Downloaded,
  timing: Timing,
  listings: [Listing],
  frame_size: FrameSize,
) -> Bool {
  downloaded.is_as_read(frame_size) and accounts_for(downloaded, timing, listings)
}

spec fn is_made_from(merged: Pass, timing: Timing, downloaded: Downloaded) -> Bool {
  merged.has_frames_of(timing, downloaded.valid)
    and merged.has_extent_of(timing, downloaded.sound_listings(), downloaded.damaged)
    and every history: History {
      if history.is_sound(timing, downloaded.valid) { merged.is_true_to(history, downloaded.valid) }
    }
}

proof fn nothing_is_passed_over(
  downloaded: Downloaded,
  timing: Timing,
  choices: [Choice],
  listings: [Listing],
) {
  require is_plan(timing, choices, listings),
    every choice in choices { downloaded.has_settled(choice) }
  require every listing: Listing {
    downloaded.times_counted(listing) == times_offered(choices, listing)
  }

  claim accounts_for(downloaded, timing, listings)
}

spec fn are_times_in_order(at_a: [Listing], at_b: [Listing], timing: Timing, max_gap: Int) -> Bool {
  runs_forward(at_a, timing.tolerance)
    and runs_forward(at_b, timing.tolerance)
    and is_one_pass((at_a + at_b).map(listing => listing.sighting.time), max_gap)
}

// The copies, and what they show of the clocks.
data Checked { downloaded: Downloaded, agreement: Agreement }

spec fn Checked.is_of(self, timing: Timing, listings: [Listing], frame_size: FrameSize) -> Bool {
  is_download_of(@downloaded, timing, listings, frame_size)
    and not clocks_disagree(listings, @downloaded.valid, timing.tolerance)
    and @agreement.is_of(listings, @downloaded.valid, timing.tolerance)
}

// One distinctive frame on which the clocks agree is enough to rule this out.
spec fn shows_wrong_clock(timing: Timing, listings: [Listing], frame_size: FrameSize) -> Bool {
  any downloaded: Downloaded {
    is_download_of(downloaded, timing, listings, frame_size)
      and clocks_disagree(listings, downloaded.valid, timing.tolerance)
  }
}

// Fetches the copies, and refuses clocks that can't be right.
fn download_checked<E>(
  timing: Timing,
  max_gap: Int,
  at_a: [Listing],
  at_b: [Listing],
  frame_size: FrameSize,
  read: concurrent fn(Span) -> List<u8> fails E,
) -> Checked {
  require max_gap >= 0
  claim if succeeds { are_times_in_order(at_a, at_b, timing, max_gap) }
  claim if succeeds { result.is_of(timing, at_a + at_b, frame_size) }
  claim if fails BadClock.disagree(_, _) { shows_wrong_clock(timing, at_a + at_b, frame_size) }

  clocks.check_order(at_a, timing.tolerance)
  clocks.check_order(at_b, timing.tolerance)
  listings = at_a + at_b
  clocks.check_gaps(listings.map(listing => listing.sighting.time), max_gap)
  choices = plan.choose(timing, listings)
  spec planned = choices
  downloaded = download.download(choices, frame_size, read)
  proof nothing_is_passed_over(downloaded, timing, planned, at_a + at_b)
  agreement = clocks.check_agreement(at_a + at_b, downloaded.valid, timing.tolerance)
  Checked { downloaded, agreement }
}

// `read` has to return all of a span's bytes, or fail.
pub fn recover<E>(
  timing: Timing,
  max_gap: Int,
  at_a: [Listing],
  at_b: [Listing],
  frame_size: FrameSize,
  read: concurrent fn(Span) -> List<u8> fails E,
) -> Pass {
  require max_gap >= 0
  claim if succeeds { are_times_in_order(at_a, at_b, timing, max_gap) }
  claim if succeeds {
    is_in_order(result.recovered)
      and result.has_faithful_messages()
      and result.requests_what_it_lacks()
  }

  claim if succeeds {
    any checked: Checked {
      checked.is_of(timing, at_a + at_b, frame_size)
        and is_made_from(result, timing, checked.downloaded)
    }
  }

  claim if fails BadClock.disagree(_, _) { shows_wrong_clock(timing, at_a + at_b, frame_size) }

  downloaded = download_checked(timing, max_gap, at_a, at_b, frame_size, read).downloaded
  pass.reconstruct(timing, frame_size, downloaded)
}

// The slots are the replay's answer to the earlier pass's requests, and are all that it has gained.
spec fn is_filled_from(
  filled: Pass,
  earlier: Earlier,
  timing: Timing,
  downloaded: Downloaded,
  agreement: Agreement,
) -> Bool {
  any requested: List<Range> {
    any slots: List<Slot> {
      earlier.has_requests(requested)
        and replay.are_slots_of(slots, requested, timing.tolerance, downloaded, agreement.trust)
        and not extra.is_another_pass(slots, earlier, agreement.distinctive)
        and fill.has_frames_of(filled.recovered, earlier, slots, timing.tolerance)
        and fill.has_conflicts_of(filled, earlier, slots, timing.tolerance)
    }
  }
}

fn fill_from(
  take earlier: Earlier,
  timing: Timing,
  take downloaded: Downloaded,
  agreement: Agreement,
) -> Pass {
  proved require earlier.is_ordered(), agreement.trust.is_at(timing.tolerance)
  claim if succeeds {
    is_filled_from(result, old earlier, timing, old downloaded, agreement)
  }

  claim if succeeds {
    is_in_order(result.recovered)
      and result.has_faithful_messages()
      and result.extent == old earlier.extent
      and result.requests_what_it_lacks()
  }

  (damaged, replaced) = (downloaded.damaged.size, downloaded.replaced)
  slots = replay.arrange(earlier.requests(), timing.tolerance, downloaded, agreement.trust)
  extra.check_same_pass(slots, earlier, agreement.distinctive)
  fill.fill(earlier, slots, timing.tolerance, damaged, replaced)
}

// The same for a replay of what the earlier pass requested.
pub fn recover_replay<E>(
  take earlier: Earlier,
  timing: Timing,
  max_gap: Int,
  at_a: [Listing],
  at_b: [Listing],
  read: concurrent fn(Span) -> List<u8> fails E,
) -> Pass {
  require max_gap >= 0
  proved require earlier.is_ordered()
  claim if succeeds { are_times_in_order(at_a, at_b, timing, max_gap) }
  claim if succeeds {
    is_in_order(result.recovered)
      and result.has_faithful_messages()
      and result.extent == old earlier.extent
      and result.requests_what_it_lacks()
  }

  // `checked` is the download before any twins were added to it.
  claim if succeeds {
    any checked: Checked {
      checked.is_of(timing, at_a + at_b, old earlier.frame_size) and any downloaded: Downloaded {
        downloaded.is_as_read(old earlier.frame_size)
          and counts_each_once(downloaded, at_a + at_b)
          and is_filled_from(result, old earlier, timing, downloaded, checked.agreement)
      }
    }
  }

  var checked = download_checked(timing, max_gap, at_a, at_b, earlier.frame_size, read)
  replay.fetch_twins(edit checked.downloaded, timing.tolerance, earlier.frame_size, read)
  fill_from(earlier, timing, take checked.downloaded, checked.agreement)
}
