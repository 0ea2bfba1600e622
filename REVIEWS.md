# Reviews

## 2027-01-09, of b892adf
**No bug found.**

### What I tried
All of it ran through the built program, against stations on the loopback address.
- About 8,000 random passes, each with up to three fills and a random `--max-requests`, against a
  model of my own. They had wraps, restarts, loss, damage, repeats and conflicts, at five frame
  rates. The frames, requests, conflicts, `new` marks and exit codes all matched. So did the
  messages, which I compared with those sent unless an altered frame had been recovered.
- The limits: frames of 9 and 65,543 bytes, the longest message, the shortest and longest period,
  the first and last times, 300,000 tied gaps, and 299,000 zeroed frames. A pass of 12 million
  frames took 15 s and one of 2.3 GB took 18 s. Each was then filled in under 10 s.
- Stations that drop, stall, cut a reply short, fail, ignore `Range` or replace frames.bin in
  mid-run. Odd indexes, URLs and options, and a frame inside a message.
- Odd folder names, links, OUT inside EARLIER, four runs with one OUT, and kills. EARLIER's two
  files, cut short or changed at each byte, and an EARLIER from before `--max-requests`.
- README.md's three examples, which print what it says.

### For the owner to decide
The program does each of these as README.md or NOTES.md describes, but each could hurt a user. The
worst come first. Frames are 10 ms apart, and the exit code is 0, unless one says otherwise.

1. **The wrong replay is saved, even when every extra frame shows that it's wrong.** Save frames 0
   to 19 without 2, 4, 8, 9, 13 and 18, with `--max-requests 1`. Fill that from another pass's
   frames 2 to 18. All 11 extra frames conflict, so the exit is 1. But the other pass's six frames
   fill the gaps, their messages are marked only as new, and nothing is left to request. Without the
   option, a wrong replay of those six exits with 0. Should a differing extra frame refuse the fill?
   That's NOTES.md's second question.
2. **A joined range can waste most of a replay.** Save frames 0 to 199,999 without 500, 1,500 and so
   on, and hear the replay without loss up to frame 129,999. Without the option, that fills 130 of
   the 200 gaps. With `--max-requests 1` it fills none, and neither run warns. The extra frames'
   bytes match EARLIER's in just one cycle, but only order is used. At 55 µs a frame, a range of
   3.6 s is long enough for this. Should those bytes help to place a replay?
3. **Frames lost just after a restart can never be filled.** Hear 0 to 9, a restart, and then 5,000
   to 5,009. The new boot's 0 to 4,999 are known to be missing, but the only request is from 0/0/10
   until 1/0/5000, which isn't replayed. A fill that's given them exits with 4. Should they have a
   range of their own?
4. **A joined range can give a filled message the wrong time.** The index gives a period of
   10,000 µs, and the real one is 10,010. Save frames 0 to 59,999 without 2 and 59,990, and fill
   them. Without the option, the message in 59,990 is timed to within 10 µs. With `--max-requests 1`
   it's 0.6 s early, and before the message that it follows, since it's timed from frame 2. Should
   it be timed from the start of its own gap?
5. **A conflict over an extra frame may never close.** Fill item 1's pass from the right replay, but
   with other valid bytes in frame 3. The exit is 1, and the conflict is open. Frame 3 isn't
   requested again, so no replay can settle it, and its message is delivered with no mark.
6. **One damaged entry at the edge of a recording can request far more than the pass.** Put 16 bytes
   of noise, stamped an hour early, before frames 0 to 9. It requests 360,000 frames, from
   0/-6/33216. Should there be a limit on how far a damaged copy moves an end?
7. **`--max-requests` joins across a restart that looks like a wrap.** Hear 65,200 to 65,235 without
   65,233, a restart of 3 s, and then 0 to 9 without 2. With N as 1, the line is from 0/0/65233
   until 0/1/3. If the satellite skips that line, both real gaps go unfilled.
8. **Frames that are out of place can pass for damaged.** Put 3 bytes after the tenth of 100 frames,
   and 5 at the end. The other 90 are requested, though they're on the ground.

I also saw the other limits that README.md and NOTES.md give, which earlier tickets accepted:
- If b's clock jumps 60 s ahead in mid-pass, 100 frames come out as 140, with a false restart.
- Five damaged frames after a restart request 305 of the old boot's, and not those five.
- At 55 µs a frame, one flipped bit in the last counter requests 1,024 frames from after the pass.
- If only 0/0/5 and 0/1/5 are missing, a perfect replay fills neither.
- Two valid copies that differ and share a CRC-32 aren't reported.
