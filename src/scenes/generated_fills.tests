// Generated fills, compared with a model that tries every reading.
import codec
import json
import server/scenarios { Peers, read_file_bytes, run_command }
import ../fill_model {
  Limit, Model, Replayed, Version, bytes_of, first_place, last_place, place_at,
}
import ../main { with_stations }
import ../place { Place }
import ../simulation { Heard, tolerance }
import ./commands {
  SavedConflict, SavedMessage, arguments, filling, has_folder, lines_of, new_messages, requested,
  with_limit,
}
import ./samples { FirstFate, record_modeled_pass }
import ./stations { Stations, clear_stations, record, record_copies, replay_start, turn_of }

with scenarios
with Peers = Stations {}

fn expect_modeled(folder: Str, model: Model, filled: [Place]) {
  frames = model.places().map(place => model.frames[place].bytes)
  expect read_file_bytes("{folder}/frames.bin") == frames.flat_map(bytes => bytes)
  expect lines_of("messages", folder).map(line => json.decode<SavedMessage>(line).hex)
    == frames.map(bytes => codec.hex(bytes[6..12]))
  expect new_messages(folder).map(message => message.0) == filled.map(place => place.label())
  expect requested(folder)
    == model.requests().map(((from, until)) => "{from.label()} until {until.label()}")

  conflicts = lines_of("conflicts", folder).map(line => json.decode<SavedConflict>(line))
  expect conflicts.map(line => (line.frame, line.settled == true))
    == model.conflicts.keys().sorted().map(place => (place.label(), model.is_settled(place)))
  for i, place in model.conflicts.keys().sorted() {
    expect conflicts[i].copies.map(each => (each.time_us, each.hex)).sorted()
      == model.conflicts[place].map(each => (each.time, codec.hex(each.bytes[4..12]))).sorted()
  }
}

// Replays that begin together may have the same copies, as when one recording is used twice.
type Replay = faithful | faithful_and_later | unfaithful | last_again

// `limits` has the --max-requests of the first pass, and then of each fill.
fn expect_fills_modeled(
  fates: [FirstFate; 9],
  replays: [(List<Replayed>, Replay); 3],
  limits: [Limit?; 4],
) {
  var model = Model { ..record_modeled_pass(fates), limit: limits[0] }
  with_stations(() => {
    var earlier = "first", copies = List<Heard>()
    expect run_command(with_limit(arguments(earlier), model.limit)).exit_code == model.exit_code()
    expect_modeled(earlier, model, [])
    for round, (replayed, kind) in replays {
      if kind != :last_again or round == 0 {
        start = replay_start + if kind == :faithful_and_later { round * 60_000_000 } else { 0 }
        copies = model.hear(replayed.first_items(7), kind != :unfaithful or round == 0, start)
      }

      record_copies(copies)
      out = "fill-{round}"
      outcome = run_command(with_limit(filling(earlier, out), limits[round + 1]))
      replayable = model.replayable_count()
      filled = model.fill(copies, copies.filter(each => turn_of(each) is not none)) else {
        expect outcome.exit_code == 4 and not has_folder(out)
        continue
      }

      model.limit = limits[round + 1]
      expect outcome.exit_code == model.exit_code()
      expect outcome.stdout.ends_with("filled:    {filled.size} of {replayable}\n")
      extra = if model.limit is none { "" } else { ", extra frames: {model.extra_frames()}" }
      expect outcome.stdout.contains("requests:  {model.requests().size}{extra}\n")
      expect_modeled(out, model, filled)
      expect Set.of(Peers.served).size == Peers.served.size
      earlier = out
    }
  })
}

test "each fill does what the model does" (
  fates: [FirstFate; 9],
  replays: [(List<Replayed>, Replay); 3],
) {
  expect_fills_modeled(fates, replays, [none; 4])
}

test "each fill does what the model does, whichever runs have --max-requests" (
  fates: [FirstFate; 9],
  replays: [(List<Replayed>, Replay); 3],
  limits: [Limit?; 4],
) {
  expect_fills_modeled(fates, replays, limits)
}

// In steps of half the tolerance.
type ClockSteps = Int where -24 <= it <= 24

test "if the stations share no frame, no clock puts a replayed frame in the wrong place" (
  fates: [FirstFate; 9],
  replayed: [Replayed; 4],
  b_ahead: ClockSteps,
  limit: Limit?,
) {
  model = Model { ..record_modeled_pass(fates), limit }
  unshared = replayed.map(each => {
    Replayed { ..each, version: if each.station == :a { :usual } else { :altered } }
  })

  with_stations(() => {
    expect run_command(with_limit(arguments("first"), limit)).exit_code == model.exit_code()
    clear_stations()
    for each in model.hear(unshared, is_faithful: true, start: replay_start) {
      error = if each.station == :b { b_ahead * tolerance / 2 } else { 0 }
      record(each.station, each.time + error, each.bytes)
    }

    if run_command(filling()).exit_code == 4 { return }

    places = List.filled_by(9, spot => place_at(spot)) + [first_place, last_place]
    for message in lines_of("messages").map(line => json.decode<SavedMessage>(line)) {
      place = places.first_where(each => each.label() == message.first_frame)
        else panic("no frame was sent there")
      expect Version.all.any(version => codec.hex(bytes_of(place, version)[6..12]) == message.hex)
    }
  })
}
