# Reviews

## 2027-01-09, of b892adf
**No bug found.**

### What I tried
All of it ran through the built program, against stations on the loopback address.
- About 8,000 random passes, each with up to three fills and a random `--max-requests`, against a
  model of my own. They had wraps, restarts, loss, damage, repeats and conflicts, at five frame
  rates. The frames, requests, conflicts, `new` marks and exit codes all matched. So did the
  messages, which I compared with those sent unless an altered frame had been recovered.
- The limits: frames of 9 and 65,543 bytes, the longest message, the shortest and longest period,
  the first and last times, 300,000 tied gaps, and 299,000 zeroed frames. A pass of 12 million
  frames took 15 s and one of 2.3 GB took 18 s. Each was then filled in under 10 s.
- Stations that drop, stall, cut a reply short, fail, ignore `Range` or replace frames.bin in
  mid-run. Odd indexes, URLs and options, and a frame inside a message.
- Odd folder names, links, OUT inside EARLIER, four runs with one OUT, and kills. EARLIER's two
  files, cut short or changed at each byte, and an EARLIER from before `--max-requests`.
- README.md's three examples, which print what it says.

### For the owner to decide
The program does each of these as README.md or NOTES.md describes, but each could hurt a user. The
worst come first. Frames are 10 ms apart, and the exit code is 0, unless one says otherwise.

1. **The wrong replay is saved, even when every extra frame shows that it's wrong.** Save frames 0
   to 19 without 2, 4, 8, 9, 13 and 18, with `--max-requests 1`. Fill that from another pass's
   frames 2 to 18. All 11 extra frames conflict, so the exit is 1. But the other pass's six frames
   fill the gaps, their messages are marked only as new, and nothing is left to request. Without the
   option, a wrong replay of those six exits with 0. Should a differing extra frame refuse the fill?
   That's NOTES.md's second question.
2. **A joined range can waste most of a replay.** Save frames 0 to 199,999 without 500, 1,500 and so
   on, and hear the replay without loss up to frame 129,999. Without the option, that fills 130 of
   the 200 gaps. With `--max-requests 1` it fills none, and neither run warns. The extra frames'
   bytes match EARLIER's in just one cycle, but only order is used. At 55 µs a frame, a range of
   3.6 s is long enough for this. Should those bytes help to place a replay?
3. **Frames lost just after a restart can never be filled.** Hear 0 to 9, a restart, and then 5,000
   to 5,009. The new boot's 0 to 4,999 are known to be missing, but the only request is from 0/0/10
   until 1/0/5000, which isn't replayed. A fill that's given them exits with 4. Should they have a
   range of their own?
4. **A joined range can give a filled message the wrong time.** The index gives a period of
   10,000 µs, and the real one is 10,010. Save frames 0 to 59,999 without 2 and 59,990, and fill
   them. Without the option, the message in 59,990 is timed to within 10 µs. With `--max-requests 1`
   it's 0.6 s early, and before the message that it follows, since it's timed from frame 2. Should
   it be timed from the start of its own gap?
5. **A conflict over an extra frame may never close.** Fill item 1's pass from the right replay, but
   with other valid bytes in frame 3. The exit is 1, and the conflict is open. Frame 3 isn't
   requested again, so no replay can settle it, and its message is delivered with no mark.
6. **One damaged entry at the edge of a recording can request far more than the pass.** Put 16 bytes
   of noise, stamped an hour early, before frames 0 to 9. It requests 360,000 frames, from
   0/-6/33216. Should there be a limit on how far a damaged copy moves an end?
7. **`--max-requests` joins across a restart that looks like a wrap.** Hear 65,200 to 65,235 without
   65,233, a restart of 3 s, and then 0 to 9 without 2. With N as 1, the line is from 0/0/65233
   until 0/1/3. If the satellite skips that line, both real gaps go unfilled.
8. **Frames that are out of place can pass for damaged.** Put 3 bytes after the tenth of 100 frames,
   and 5 at the end. The other 90 are requested, though they're on the ground.

I also saw the other limits that README.md and NOTES.md give, which earlier tickets accepted:
- If b's clock jumps 60 s ahead in mid-pass, 100 frames come out as 140, with a false restart.
- Five damaged frames after a restart request 305 of the old boot's, and not those five.
- At 55 µs a frame, one flipped bit in the last counter requests 1,024 frames from after the pass.
- If only 0/0/5 and 0/1/5 are missing, a perfect replay fills neither.
- Two valid copies that differ and share a CRC-32 aren't reported.

## 2027-01-09, of bae39a1
**One bug, which costs minutes but no data.** The code is the same as in the review above, so I
looked where that didn't.

### The bug
**A station that serves one connection at a time stalls a run for up to three minutes.**
- Input: the demo's pass, from Python's plain `HTTPServer`. It supports `Range` as the demo does,
  and keeps a connection open until the client closes it.

      sed 's/ThreadingHTTPServer/HTTPServer/' demo/stations.py > tmp/one_at_a_time.py
      python3 tmp/one_at_a_time.py &
      sleep 2
      time tmp/main http://127.0.0.1:8017/a http://127.0.0.1:8017/b tmp/pass-slow

- The right answer: the demo's summary, in about a second at most. README.md says that "any web
  server that supports `Range` requests will do", and the pass takes only 16 requests. From the
  unchanged demo it takes under 0.1 s.
- What it did: it took 180 s, in three runs of three, and was idle for nearly all of that. It logged
  at least nine timeouts, and then gave the right summary, with exit 0. With a server of that kind
  for each station it took 60 or 120 s, and even a pass of five frames took 60 s.

### What else I tried
All of it ran through the built program, against stations on the loopback address.
- About 7,600 random passes and 12,700 fills of them, against a model of my own. They had 1 to 16
  bytes of data in a frame, wrong first-message offsets, filler and lengths split across frames,
  garbled counters, clock skew and jitter, and partial last frames. The frames, messages, `new`
  marks and missing frames all matched, and no fill lost or changed a message.
- Other kinds of server: Go's file server, HTTPS, HTTP/1.0, chunked, gzipped and close-delimited
  replies, long error pages, `Retry-After`, a rate limit, and connections closed without notice. A
  run either succeeded or exited with 3.
- A million conflicts, filled twice, a million restarts, and half a million extra frames that all
  differ, each in under 5 s. 16.6 million one-byte messages took 5 s and 1.2 GB.
- The longest durations, a 255-byte name for OUT, and a limit on file size, which left nothing
  behind. A full standard output gives exit 101, which README.md doesn't list, after OUT is saved.

### For the owner to decide
These follow README.md or NOTES.md too, and are numbered on from the list above, with the same
defaults. The worst come first.

9. **Using one replay twice settles a conflict with itself.** Frame 5 is `xxxxxx` at a and `yyyyyy`
   at b. Fill that from a replay with `zzzzzz`, and the exit is 1. Fill the result from the very
   same recording, and the exit is 0: the conflict is settled, and `zzzzzz` is delivered. The copy
   that it matched has the same station, record and time. Should that count as an earlier copy?
10. **A clock that's 0.2 s out can fill a gap with another cycle's frame.** Save frames 0 to 65,550
    without 5, 9 and 65,541. In the replay a has 9, and b has 65,541, heard 10 ms later but stamped
    by a clock that's 200 ms behind. Frame 65,541 is saved as 0/0/5, its message is delivered there,
    and the real frame 5 is no longer requested. README.md says that such a time is believed, but
    its examples are all of a first pass. Should one station's entries place the other's when they
    share no frame that checks the clocks?
11. **A pass can't be merged from a station that allows fewer than eight requests at once.** Serve
    60,000 frames, with 10% lost at each station, at 5 ms a request, and answer 503 beyond the
    limit. With a limit of 2, 4 or 6, all 15 runs exited with 3. With 8, each took 3 s. Should the
    program slow down, or have an option for it?
12. **A conflict or damage just before a restart can never be mended.** Hear 0 to 9, with 9 in
    conflict, and then a restart. The only request is from 0/0/9 until 1/0/0, which isn't replayed,
    and a fill that's given frame 9 exits with 4. If 5 to 9 are damaged, they go into that range
    too. This is item 3, on the other side of the restart.
13. **An index that's out of date goes unseen if nothing is fetched from its station.** a has 0 to 9
    without 4. b's frames.bin has all ten, but its index lists only 0 to 2, as if it were still
    recording. Frame 4 is requested, though it's on the ground. Should each size always be checked?
14. **A slip in the arguments can give a result that looks good.** With a's URL given twice, b's
    frames are requested. With b's URL for a pass 90 minutes later, the two passes become one with
    a restart. A replay of 2, 4, 8, 9, 13 and 18 that's run without `--fill` is saved as a pass,
    which requests 11 frames that EARLIER has. Should the first, at least, be refused?
15. **Zeros at the end of a recording hide stray bytes in it.** Put 3 bytes after the tenth of 100
    frames, and the exit is 3. Add two listed frames of zeros at the end, as from a dropout, and the
    exit is 0, with 90 frames requested that are on the ground. Unlike in item 8, they're out of
    place by all the extra bytes.
16. **A station that records each frame twice takes a request for each frame.** 1,000 frames took
    1,002 requests, and not 3. A million took 20 s, and not 2 s, even over loopback. Should a short
    run of skipped copies be fetched to save a request?
