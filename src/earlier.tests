import codec
import ./download { Downloaded }
import ./helpers { frame_bytes, garbled, heard, offered, received, usual }
import ./pass { reconstruct }

// A damaged frame from before 1970, then a wrap, a conflict and a restart.
fn example() -> Pass {
  valid = [
    received(:a, heard(65_535, 10), "one."),
    received(:b, heard(0, 20), "two.", first_message: 0xffff),
    received(:a, heard(1, 30), "this"),
    received(:b, heard(1, 31), "that", first_message: 3),
    received(:a, heard(5, 9000), "boot"),
  ]
  reconstruct(usual, 12, Downloaded { valid, damaged: [offered(:b, heard(65_530, 0))] })
}

fn frames_of(pass: Pass) -> List<u8> {
  pass.recovered.flat_map(frame => frame.reception.frame.to_bytes())
}

test "a pass reads back as it was saved" {
  var pass = example()
  if each(false, true) { pass.contested.add(pass.recovered[1].place) }
  max_requests: MaxRequests? = each(none, 2)
  expect decode(encode(pass, max_requests), frames_of(pass)) == Earlier {
    frame_size: 12,
    period_ns: usual.period_ns,
    extent: pass.extent,
    recovered: pass.recovered,
    conflicts: pass.conflicts,
    contested: pass.contested,
    max_requests,
  }
}

test "a pass.bin from before there was --max-requests still reads" {
  hex = "8586433e494ac3fbeb64fa0ca30358bdd8c62afa85fc01725dc48287abf3ca00828f42d8c619ffff191027c0"
    + "20cd1bed000f34183219102782766b417119ffff0085fc01725dc48287abf3ca00828f42d8c60019204ec0e9ca"
    + "1b9080d2c0183219204e82766b41711a0000010085fc01725dc48287abf3ca00828f42d8c6051a405489c020cd"
    + "1b1681b35018321a40548982766b41710501a10224702afaa202aca358bd4c00010000746869731cff89e685fc"
    + "01725dc48287abf3ca00828f42d8c601193075c020cd1be689ff1c18324c00010003746861740de2ec9d85fc01"
    + "725dc48287abf3ca00828f42d8c601191879c0e9ca1b9dece20d183282766b41711a010001001a80969883b815"
    + "fa9bd8c682766b417119faff0082766b41710601393f9ca76a06d8"
  pass_file = codec.from_hex(hex) else panic("the test's hex is invalid")
  frames_file = frames_of(example())
  expect decode(pass_file, frames_file) == decode(encode(example()), frames_file)
}

test "a pass that's read back has the requests that were saved with it" {
  valid = [u16(0), 2, 4].map(counter => received(:a, heard(counter, 10 * Int(counter))))
  pass = reconstruct(usual, 12, Downloaded { valid })
  expect decode(encode(pass), frames_of(pass)).requests() == pass.requests
  expect decode(encode(pass, max_requests: 1), frames_of(pass)).requests()
    == [Range { ..pass.requests[0], until: Place { boot: 0, number: 4 } }]
}

test "a pass keeps its ends, even if noise moved one before that was ruled out" {
  var pass = example()
  pass.extent.from.number -= 360_000
  expect decode(encode(pass), frames_of(pass)).requests()[0].from == pass.extent.from
}

test "a flipped bit, a cut or an added byte is noticed anywhere in either file" {
  (pass_file, frames_file) = (encode(example()), frames_of(example()))
  for at in 0..pass_file.size {
    expect decode(pass_file[..at], frames_file) fails :in_pass
    for bit in 0..8 {
      expect decode(garbled(pass_file, at, u8(bit)), frames_file) fails :in_pass
    }
  }

  for at in 0..frames_file.size {
    expect decode(pass_file, frames_file[..at]) fails :in_frames
    for bit in 0..8 {
      expect decode(pass_file, garbled(frames_file, at, u8(bit))) fails :in_frames
    }
  }

  expect decode(pass_file + [0], frames_file) fails :in_pass
  expect decode(pass_file, frames_file + [0]) fails :in_frames
}

test "valid frames that are swapped, or are from another pass, are noticed" {
  (pass_file, frames_file) = (encode(example()), frames_of(example()))
  swapped = concat([frames_file[12..24], frames_file[..12], frames_file[24..]])
  foreign = concat([frame_bytes(65_535, 0, "else"), frames_file[12..]])
  expect decode(pass_file, each(swapped, foreign)) fails :in_frames
}
