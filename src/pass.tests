import ./helpers { heard, offered, received, usual }

test "a conflict cuts the message that needs it, and is requested again" {
  pass = reconstruct(usual, 12, Downloaded {
    valid: [
      received(:a, heard(1, 10), [0, 4, 'a', 'b']),
      received(:a, heard(2, 20), ['c', 'd', 0, 0], first_message: 2),
      received(:b, heard(2, 20), ['x', 'y', 0, 0], first_message: 2),
      received(:b, heard(3, 30), [0, 2, 'o', 'k']),
    ],
  })

  expect pass.extracted.messages.map(message => message.body().utf8_lossy()) == ["ok"]
  expect pass.requests.map(range => (range.from.number, range.until.number)) == [(2, 3)]
  expect pass.frames_from(:a) == 1 and pass.frames_from(:b) == 1 and pass.needs_attention()
}

test "gaps and restarts need no attention, but a malformed message does" {
  start = received(:a, heard(1, 10), [0, 4, 'a', 'b'])
  restarted = reconstruct(usual, 12, Downloaded { valid: [start, received(:a, heard(2, 9000))] })
  expect restarted.restarts == 1 and not restarted.needs_attention()
  expect reconstruct(usual, 12, Downloaded { valid: [start, received(:a, heard(2, 20))] })
    .needs_attention()
}

test "a pass of only damaged frames isn't taken for a complete one" {
  expect reconstruct(usual, 12, Downloaded {
    damaged: [offered(:a, heard(1, 10))],
  }) fails NoValidFrame {}
}
