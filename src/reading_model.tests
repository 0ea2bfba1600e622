// The rules for placing a replay's entries, applied by trying every reading. Nothing here uses the
// code that does so.
import ./index { Station }
import ./place { Place }

// Each station's entries are listed in the order of its index.
pub data Counted { station: Station, time: Int, counter: Int }

// Whether entry `i` may not get an earlier frame than entry `j`.
fn follows(entries: [Counted], i: Int, j: Int, tolerance: Int?) -> Bool {
  if entries[i].station == entries[j].station { return j < i }
  tolerance is some(micros) and entries[i].time - entries[j].time > micros
}

fn all_readings(frames: [Place], entries: [Counted], tolerance: Int?) -> List<List<Place>> {
  var readings: List<List<Place>> = [[]]
  for i, entry in entries {
    var longer = List<List<Place>>()
    for reading in readings {
      for frame in frames {
        var fits = frame.number.floor_mod(65_536) == entry.counter
        for j, other in reading {
          if follows(entries, i, j, tolerance) and frame < other { fits = false }
          if follows(entries, j, i, tolerance) and other < frame { fits = false }
        }

        if fits { longer.push(reading + [frame]) }
      }
    }

    readings = longer
  }

  readings
}

// Returns where each entry is placed, or none if there's no reading. `frames` has to have each
// replayable frame that has an entry's counter. With no `tolerance`, the times play no part.
pub fn placed_by_every_reading(
  frames: [Place],
  entries: [Counted],
  tolerance: Int?,
) -> List<Place?>? {
  readings = all_readings(frames, entries, tolerance)
  first = try readings.first()
  places: List<Place?> = List.filled_by(entries.size, i => {
    if readings.all(reading => reading[i] == first[i]) { first[i] } else { none }
  })

  places
}
