// The lines of the three output files, and the summary.
import codec
import json { Json }
import ./index { Station }
import ./messages { Message }
import ./pass { Pass }
import ./requests { Range }
import ./timeline { Slot }
import ./uplink { RequestList }

data MessageLine is Json {
  first_frame: Text,
  last_frame: Text,
  time_us: Int,
  hex: Text,
  new: Bool?,
}

data RequestLine is Json { from: Text, until: Text, frames: Int?, time_us: Int }
data ConflictLine is Json { frame: Text, copies: List<ConflictCopy>, settled: Bool? }

data ConflictCopy is Json {
  station: Station,
  record: Int,
  time_us: Int,
  first_message: Int?,
  hex: Text,
}

fn line<T: Json>(value: T) -> Text { json.encode(value) + "\n" }

// A mark is left out of its line unless it's true.
fn mark(is_set: Bool) -> Bool? {
  if is_set { true } else { none }
}

pub fn message_line(pass: Pass, message: Message) -> Text {
  first = pass.recovered[message.start.frame]
  line(MessageLine {
    first_frame: first.place.label(),
    last_frame: pass.recovered[message.end.frame].place.label(),
    time_us: first.time,
    hex: codec.hex(message.body()),
    new: mark(pass.is_new(message)),
  })
}

pub fn request_line(range: Range) -> Text {
  line(RequestLine {
    from: range.from.label(),
    until: range.until.label(),
    frames: range.frame_count(),
    time_us: range.time,
  })
}

pub fn conflict_line(pass: Pass, slot: Slot) -> Text {
  copies = slot.copies.map(reception => ConflictCopy {
    station: reception.listing.station,
    record: reception.listing.record,
    time_us: reception.listing.sighting.time,
    first_message: reception.frame.first_message,
    hex: codec.hex(reception.frame.data),
  })

  line(ConflictLine { frame: slot.place.label(), copies, settled: mark(pass.is_settled(slot)) })
}

pub fn summary(pass: Pass, list: RequestList) -> Text {
  sources = "{pass.frames_from(:a)} from a and {pass.frames_from(:b)} from b"
  losses = "{pass.extracted.cut_short} cut short, {pass.extracted.malformed} malformed"
  extra = if list.max_requests is none { "" } else { ", extra frames: {list.extra_frames}" }
  lines = """
    frames:    {pass.recovered.size} recovered, {sources}
    damaged:   {pass.damaged_copies} fetched, {pass.replaced_copies} replaced by another copy
    conflicts: {pass.open_conflicts()}
    restarts:  {pass.restarts}
    messages:  {pass.extracted.messages.size} recovered, {losses}
    requests:  {list.ranges.size}{extra}
    """
  fill = pass.fill else return lines
  "{lines}\nfilled:    {fill.filled.size} of {fill.replayable}"
}
