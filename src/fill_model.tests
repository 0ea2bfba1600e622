// A small pass, and what the rules of a fill make of its replays. Nothing here uses the code that
// fills a pass.
import ./helpers { frame_bytes, garbled }
import ./index { Quality, Station }
import ./place { Place }
import ./reading_model { Counted, placed_by_every_reading }
import ./simulation { Fate, Heard, SentFrame, Truth, distinctive_copies, is_wrong_clock, tolerance }

// Counters 1 to 3 come in two cycles, and again after a restart. The stations always hear the
// frames at the two ends, which have other counters.
pub type Spot = Int where 0 <= it < 9

pub const first_place = Place { boot: 0, number: 0 }
pub const last_place = Place { boot: 1, number: 4 }

pub fn place_at(spot: Spot) -> Place {
  Place { boot: spot / 6, number: spot % 6 / 3 * 65_536 + spot % 3 + 1 }
}

// An idle frame has the same bytes in every cycle.
pub type Version = usual | altered | idle

// A 16-byte frame with one message.
pub fn bytes_of(place: Place, version: Version) -> List<u8> {
  name = if version == :idle { 0 } else { 1 + Int(version) + 2 * place.boot + 4 * place.number }
  frame_bytes(u16(place.number % 65_536), 0, concat([[u8(0), 6], u64(name).be_bytes()[2..]]))
}

// In steps of half the tolerance, so that copies are often just at its edge.
type Pause = Int where 0 <= it <= 3
type Lateness = Int where 0 <= it <= 2

// A copy that a station records during a replay.
pub data Replayed {
  spot: Spot,
  version: Version,
  station: Station,
  is_damaged: Bool,
  quality: Quality,
  pause: Pause,
  lateness: Lateness,
}

pub type Limit = Int where 1 <= it <= 4

pub data Held { bytes: List<u8>, time: Int }

fn Held.repeats(self, other: Held) -> Bool {
  @bytes == other.bytes and (@time - other.time).abs() <= tolerance
}

// `conflicts` has the earlier copies of each frame that's ever been in conflict, and `contested`
// has the frames whose latest replay had other bytes. `limit` is the last run's --max-requests.
pub data Model {
  frames: Map<Place, Held> = Map(),
  conflicts: Map<Place, List<Held>> = Map(),
  contested: Set<Place> = Set(),
  limit: Limit? = none,
}

pub fn Model.places(self) -> List<Place> { @frames.keys().sorted() }

pub fn Model.is_settled(self, place: Place) -> Bool {
  @frames.has(place) and not @contested.has(place)
}

// The gaps between the frames, as their two ends.
fn Model.gaps(self) -> List<(Place, Place)> {
  places = @places()
  List
    .filled_by(places.size - 1, i => {
      (Place { ..places[i], number: places[i].number + 1 }, places[i + 1])
    })
    .filter(((from, until)) => from != until)
}

pub fn Model.requests(self) -> List<(Place, Place)> {
  var ranges = @gaps()
  while @limit is some(limit) and ranges.size > limit {
    pairs = List
      .filled_by(ranges.size - 1, i => i)
      .filter(i => ranges[i..i + 2].all(((from, until)) => from.boot == until.boot))
    (_, at) = pairs.map(i => (ranges[i + 1].0.number - ranges[i].1.number, i)).min() else break
    (_, until) = ranges.remove(at + 1)
    ranges[at].1 = until
  }

  ranges
}

pub fn Model.extra_frames(self) -> Int {
  @places().count(place => @requests().any(((from, until)) => from <= place < until))
}

pub fn Model.exit_code(self) -> Int {
  is_too_long = @limit is some(limit) and @requests().size > limit
  if is_too_long or @conflicts.any((place, _) => not @is_settled(place)) { 1 } else { 0 }
}

pub fn Model.replayable_count(self) -> Int {
  @gaps()
    .sum(((from, until)) => if from.boot == until.boot { until.number - from.number } else { 0 })
}

fn Model.replayable(self) -> List<Place> {
  List.filled_by(9, spot => place_at(spot)).filter(place => {
    @requests().any(((from, until)) => from.boot == until.boot and from <= place < until)
  })
}

// A faithful replay has requested frames, in order. Any other seldom has a reading.
pub fn Model.hear(self, replayed: [Replayed], is_faithful: Bool, start: Int) -> List<Heard> {
  replayable = @replayable()
  var places = replayed.map(each => place_at(each.spot))
  if is_faithful and not replayable.is_empty() {
    places = replayed.map(each => replayable[each.spot % replayable.size]).sorted()
  }

  var copies = List<Heard>(), time = start
  for i, each in replayed {
    time += each.pause * tolerance / 2
    bytes = bytes_of(places[i], each.version)
    copies.push(Heard {
      station: each.station,
      record: copies.count(other => other.station == each.station),
      time: time + each.lateness * tolerance / 2,
      bytes: if each.is_damaged { garbled(bytes, 8) } else { bytes },
      quality: each.quality,
      fate: if each.is_damaged { Fate.bad_data } else { Fate.good },
    })
  }

  copies
}

fn is_twin(valid: Heard, entry: Heard) -> Bool {
  valid.is_intact() and valid.looks_like(entry) and (valid.time - entry.time).abs() <= tolerance
}

// Returns the copies that are placed at each frame, or none if there's no reading. An entry whose
// own copy is damaged or wasn't fetched has the first twin that was.
fn Model.place(
  self,
  copies: [Heard],
  fetched: [Heard],
  is_shared: Bool,
) -> Map<Place, List<Heard>>? {
  counted = copies.filter(entry => copies.any(each => is_twin(each, entry)))
  entries = counted.map(each => {
    Counted { station: each.station, time: each.time, counter: Int(each.bytes[1]) }
  })

  // The clocks can always refuse a replay, but they only place it if they share a frame.
  by_clocks = try placed_by_every_reading(@replayable(), entries, tolerance)
  by_order = try placed_by_every_reading(@replayable(), entries, none)
  places = if is_shared { by_clocks } else { by_order }
  var placed = Map<Place, List<Heard>>()
  for i, entry in counted {
    place = places[i] else continue
    twins = fetched.filter(each => is_twin(each, entry))
    source = twins.min_by(each => (each != entry, each.time)) else panic("no twin was fetched")
    placed.get_or_insert(place, []).push_unique(source)
  }

  placed
}

// Takes in the copies that are placed at one frame, and returns whether they fill it.
fn Model.compare(edit self, place: Place, copies: [Heard]) -> Bool {
  held =
    copies.sorted_by(each => each.time).map(each => Held { bytes: each.bytes, time: each.time })
  listed = copy @conflicts.get(place) else []
  fresh = held.filter(each => not listed.any(other => each.repeats(other)))
  if @frames.get(place) is some(kept) {
    if held.all(each => each.bytes == kept.bytes) {
      if fresh.any(each => not each.repeats(kept)) { @contested.swap_remove(place) }
      return false
    }

    @contested.add(place)
    if not listed.any(each => each.bytes == kept.bytes) {
      @conflicts.get_or_insert(place, []).push(kept)
    }
  } else if held.all(each => each.bytes == held[0].bytes)
      and (listed.is_empty() or fresh.any(each => listed.any(other => other.bytes == each.bytes))) {
    @frames[place] = held[0]
    return true
  }

  @conflicts.get_or_insert(place, []).extend(fresh)
  false
}

// Returns the frames that are filled, or none if the replay is refused. Which of several twins is
// fetched is left to the program.
pub fn Model.fill(edit self, copies: [Heard], fetched: [Heard]) -> List<Place>? {
  leads = Truth { frames: [SentFrame { boot: 0, number: 0, time_ns: 0, copies }] }.clock_leads()
  if is_wrong_clock(leads) or not copies.any(each => each.is_intact()) { return none }

  placed = try @place(copies, fetched, is_shared: not leads.is_empty())
  differing = placed.count((place, heard) => {
    @frames.get(place) is some(kept) and heard.any(each => each.bytes != kept.bytes)
  })

  matching = placed.count((place, heard) => {
    @frames.get(place) is some(kept)
      and heard.all(each => each.bytes == kept.bytes)
      and distinctive_copies(copies).any(each => each.bytes == kept.bytes)
  })

  if differing >= 2 and differing > matching { return none }

  var filled = List<Place>()
  for place in placed.keys().sorted() {
    if @compare(place, placed[place]) { filled.push(place) }
  }

  filled
}
