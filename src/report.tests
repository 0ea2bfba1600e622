import ./download { Downloaded }
import ./helpers { heard, offered, received, usual }
import ./pass { reconstruct }

// A message across a wrap, then a conflict, and then a restart.
fn example() -> Pass {
  valid = [
    received(:a, heard(65_535, 10), [0, 3, 0xa1, 0xa2]),
    received(:b, heard(0, 20), [0xa3, 0, 9, 0], first_message: 1),
    received(:a, heard(1, 30), [1, 1, 1, 1], first_message: 0xffff),
    received(:b, heard(1, 31), [2, 2, 2, 2], first_message: 3),
    received(:a, heard(2, 40), [0, 0, 0, 0]),
    received(:a, heard(5, 9000), [0, 0, 0, 0]),
  ]
  reconstruct(usual, 12, Downloaded { valid, damaged: [offered(:a, heard(0, 20))], replaced: 1 })
}

test "a message names its frames, and leaves out its length" {
  pass = example()
  expect pass.extracted.messages.map(message => message_line(pass, message))
    == [`{"first_frame":"0/0/65535","last_frame":"0/1/0","time_us":10000,"hex":"a1a2a3"}` + "\n"]
}

test "a request has a count of frames, unless it crosses a restart" {
  expect example().requests.map(range => request_line(range)) == [
    `{"from":"0/1/1","until":"0/1/2","frames":1,"time_us":30000}` + "\n",
    `{"from":"0/1/3","until":"1/0/5","time_us":50000}` + "\n",
  ]
}

test "a conflict shows each copy" {
  expect conflict_line(example(), example().conflicts[0])
    == `{"frame":"0/1/1","copies":[`
      + `{"station":"a","record":0,"time_us":30000,"hex":"01010101"},`
      + `{"station":"b","record":0,"time_us":31000,"first_message":3,"hex":"02020202"}]}`
      + "\n"
}

test "the summary counts everything" {
  expect summary(example(), uplink.fit(example().requests, none)) == """
    frames:    4 recovered, 3 from a and 1 from b
    damaged:   1 fetched, 1 replaced by another copy
    conflicts: 1
    restarts:  1
    messages:  1 recovered, 1 cut short, 0 malformed
    requests:  2
    """
}
