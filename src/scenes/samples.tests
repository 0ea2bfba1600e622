// The passes that several files' scenes begin with.
import server/scenarios { Peers, read_file_bytes, run_command }
import ../fill_model { Held, Model, bytes_of, first_place, last_place, place_at }
import ../helpers { frame_bytes, garbled }
import ../place { Place }
import ./commands { arguments, limited, lines_of }
import ./frames { rebooted, sent, x, y }
import ./stations {
  Stations, clear_stations, recently, record, record_at_both, record_first_pass, record_replay,
}

with scenarios
with Peers = Stations {}

// ## A short pass

fn short_pass() -> List<List<u8>> {
  [
    frame_bytes(65_535, 0, [0, 5, 'h', 'e']),
    frame_bytes(0, 3, ['l', 'l', 'o', 0]),
    frame_bytes(1, 2, [1, '!', 0, 4]),
    frame_bytes(3, 0, [0, 2, 'o', 'k']),
  ]
}

// "hello" spans a wrap, and neither station has all of it intact. Nobody heard frame 2.
pub fn record_short_pass() {
  clear_stations(frame_size: 12)
  frames = short_pass()
  record(:a, 0, frames[0], quality: 90)
  record(:a, 10_000, garbled(frames[1], 5), quality: 90)
  record(:a, 20_000, frames[2], quality: 90)
  record(:b, 45_000, frames[1])
  record(:b, 55_000, frames[2])
  record(:b, 75_000, frames[3])
}

pub fn expect_short_pass_saved() {
  expect lines_of("messages") == [
    `{"first_frame":"0/0/65535","last_frame":"0/1/0","time_us":0,"hex":"68656c6c6f"}`,
    `{"first_frame":"0/1/0","last_frame":"0/1/1","time_us":45000,"hex":"21"}`,
    `{"first_frame":"0/1/3","last_frame":"0/1/3","time_us":75000,"hex":"6f6b"}`,
  ]
  expect lines_of("requests") == [`{"from":"0/1/2","until":"0/1/3","frames":1,"time_us":30000}`]
  expect lines_of("conflicts").is_empty()
  expect read_file_bytes("out/frames.bin") == short_pass().flat_map(bytes => bytes)
}

// ## Passes to fill

// Frames 0 to 9, of which 5 is `x` at a and `y` at b.
pub fn record_conflicted_pass(lost: [Int] = []) {
  clear_stations()
  for number in 0..=9 {
    if lost.has(number) { continue }

    record(:a, recently + 10_000 * number, if number == 5 { x } else { sent(number) })
    record(:b, recently + 10_000 * number, if number == 5 { y } else { sent(number) })
  }
}

// Frames 0 to 9, a restart, and then the new boot's 2 to 9.
pub fn record_restarted_pass(lost_before: [Int], lost_after: [Int]) {
  record_first_pass(9, lost_before, sent)
  for n in 2..=9 {
    if not lost_after.has(n) {
      record_at_both(recently + 3_100_000 + 10_000 * n, rebooted(n))
    }
  }
}

// Saves a pass as "first", and leaves the stations with the replay of its two gaps.
pub fn save_restarted_pass() {
  record_restarted_pass(lost_before: [4], lost_after: [6])
  expect run_command(arguments("first")).exit_code == 0
  record_replay([sent(4), rebooted(6)])
}

pub const six_lost: List<Int> = [2, 4, 8, 9, 13, 18]

// Frames 2 to 18 are requested, and eleven of them are extra.
pub fn save_joined_pass() {
  record_first_pass(19, six_lost, sent)
  expect run_command(limited(1, "first")).exit_code == 0
}

// ## A generated pass, and its model

pub type FirstFate = lost | also_lost | heard | in_conflict

pub fn record_modeled_pass(fates: [FirstFate; 9]) -> Model {
  clear_stations()
  var model = Model {}, places: List<(Place, FirstFate)> = [(first_place, :heard)]
  for spot, fate in fates { places.push((place_at(spot), fate)) }
  places.push((last_place, :heard))
  for (place, fate) in places {
    time = recently + 700_000_000 * place.boot + 10_000 * place.number
    (usual, altered) = (bytes_of(place, :usual), bytes_of(place, :altered))
    match fate {
      :lost | :also_lost => {}
      :heard => {
        record_at_both(time, usual)
        model.frames[place] = Held { bytes: usual, time }
      }

      :in_conflict => {
        record(:a, time, usual)
        record(:b, time, altered)
        model.conflicts[place] = [usual, altered].map(bytes => Held { bytes, time })
      }
    }
  }

  model
}
