import ./download { Downloaded }
import ./helpers { frame_bytes, garbled, heard, offered, received, usual }
import ./pass { reconstruct }

// A damaged frame from before 1970, then a wrap, a conflict and a restart.
fn example() -> Pass {
  valid = [
    received(:a, heard(65_535, 10), "one."),
    received(:b, heard(0, 20), "two.", first_message: 0xffff),
    received(:a, heard(1, 30), "this"),
    received(:b, heard(1, 31), "that", first_message: 3),
    received(:a, heard(5, 9000), "boot"),
  ]
  reconstruct(usual, 12, Downloaded { valid, damaged: [offered(:b, heard(65_530, 0))] })
}

fn frames_of(pass: Pass) -> List<u8> {
  pass.recovered.flat_map(frame => frame.reception.frame.to_bytes())
}

test "a pass reads back as it was saved" {
  pass = example()
  expect decode(encode(pass), frames_of(pass)) == Earlier {
    frame_size: 12,
    period_ns: usual.period_ns,
    extent: pass.extent,
    recovered: pass.recovered,
    conflicts: pass.conflicts,
  }
}

test "a flipped bit, a cut or an added byte is noticed anywhere in either file" {
  (pass_file, frames_file) = (encode(example()), frames_of(example()))
  for at in 0..pass_file.size {
    expect decode(pass_file[..at], frames_file) fails :in_pass
    for bit in 0..8 {
      expect decode(garbled(pass_file, at, u8(bit)), frames_file) fails :in_pass
    }
  }

  for at in 0..frames_file.size {
    expect decode(pass_file, frames_file[..at]) fails :in_frames
    for bit in 0..8 {
      expect decode(pass_file, garbled(frames_file, at, u8(bit))) fails :in_frames
    }
  }

  expect decode(pass_file + [0], frames_file) fails :in_pass
  expect decode(pass_file, frames_file + [0]) fails :in_frames
}

test "valid frames that are swapped, or are from another pass, are noticed" {
  (pass_file, frames_file) = (encode(example()), frames_of(example()))
  swapped = concat([frames_file[12..24], frames_file[..12], frames_file[24..]])
  foreign = concat([frame_bytes(65_535, 0, "else"), frames_file[12..]])
  expect decode(pass_file, each(swapped, foreign)) fails :in_frames
}
