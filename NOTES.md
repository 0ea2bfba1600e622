# Notes

## Rules that must always hold
1. Frames with the same counter from different cycles are never merged.
2. No message is assembled across a missing frame, in a first pass or a fill.
3. Each recovered frame is used once.
4. Two valid copies that differ are reported as a conflict.
5. A frame that fails its checksum is never used.
6. A second copy is fetched only where the first is missing or damaged, or the indexes disagree.
7. After a first pass or a fill, the requests are exactly the frames that the pass lacks, apart from
   the extra frames of that run's `--max-requests`, and nothing outside the pass is requested. The
   pass has every frame from the first valid one to the last. A damaged copy that a silence of more
   than 10 s cuts off from all the valid ones adds nothing to it.
8. When the stations share distinctive frames and their clocks agree on none of them, nothing is
   saved. One that both list within the tolerance is always enough to avoid that refusal.
9. A replayed frame is never put where it only might belong. So where the stations share no
   distinctive frame, a wrong clock never puts one in the wrong place.
10. A fill never loses or changes a frame or a message that EARLIER had, and never changes EARLIER.
11. A replay isn't saved if at least two extra frames differ from EARLIER's, and they outnumber the
    distinctive ones that match.
12. No copy settles a conflict by matching itself.
13. `--max-requests` never joins a range across a restart, and changes no message, conflict or
    frame. No list that keeps to that and to rule 7, and has as few lines, asks for fewer extra
    frames.
14. With `--one-at-a-time`, at most one connection is open, counting both stations, and the results
    are the same as without it.

## Other rules
- A first pass is fetched in at most two rounds of calls, however many copies are damaged.
- A stretch is 64 frames, and the better station is the one with the higher total quality over it.
  A tie goes to STATION_A.
- No frame is fetched just to save calls, so each hole in the better station's recording takes one.
- Each call is tried up to four times. With `--one-at-a-time`, no other is made between its tries.
  Redirects aren't followed.
- If frames.bin has extra bytes and a fetched range doesn't end in its listed checksum, that many
  more bytes are fetched, to see whether the range's frames were pushed out of place.
- A frame that passes its CRC counts as damaged if its first-message offset is outside its data.
- Two copies that agree don't outvote a third that differs. One station's copies can conflict too.
- A message is malformed, and dropped, if a frame that it runs into disagrees about where the next
  message begins. Its frames are valid, so they aren't requested again.
- If a message or filler ends with its frame, and the next frame doesn't begin with a message, the
  stray bytes count as one malformed message. The message before them is kept.
- "Replaced" counts only the damaged copies whose counter and checksum were intact. Another may have
  been made good by the other station too.
- "Cut short" counts only the messages whose start was recovered.
- A damaged copy moves an end of the pass only if it lies outside all the valid copies of its own
  recording. It's located by its counter if that agrees and fits the clocks, and otherwise by its
  time. Here and in rule 7, a copy that was skipped for a valid one counts as valid.
- A restart that's seen always gives a request, since frames may have been lost just before it.
- Each boot's cycle 0 is that of its earliest valid copy, so a frame just before can be in cycle -1.
- `--max-requests` is written in digits alone, with no sign, and has no upper limit.
- Times that run backward or break `--max-gap` are refused first, from the indexes alone. Rule 8
  comes after the download, and before counters and times that contradict each other. So a clock
  that's out by days is reported as a gap, until `--max-gap` is raised.
- Two frames have the same data whatever their first-message offsets are. An index lists a
  distinctive frame even where that station's copy is damaged, if the counter and checksum match.

## Other rules of a fill
- An OUT inside EARLIER is refused with exit code 2, since saving it would change EARLIER.
- A fill reads only EARLIER's frames.bin and pass.bin. Editing requests.jsonl doesn't change what
  the satellite is taken to have replayed.
- The replay's period plays no part in placing frames, but its two indexes have to agree on it.
  `--tolerance` has to be under half a cycle at the longer of that period and the first pass's.
- An entry counts through the other station's valid copy even if the stations share no distinctive
  frame, as with an idle one. It has those bytes whatever the clocks say.
- A filled frame counts as from the station whose copy was fetched, or the one heard first if
  several were.
- What's left of a request is timed as any other is, one period after the frame before it.
- A conflict's line gains each valid copy that was fetched for that frame and isn't a repeat, in the
  order heard, with its record and time in the replay. A fill that settles a conflict adds none, and
  a settled line stays through later fills.
- A repeat still differs from other bytes. So it keeps another copy in its replay from settling the
  conflict, it can reopen an extra frame's, and it counts toward rule 11.
- A copy that was skipped for a twin is a repeat if that twin is.
- An extra frame whose copies all match EARLIER's changes nothing, except to settle its conflict.
  By rule 12, a repeat of EARLIER's own copy doesn't settle it, even if that copy isn't on the line.
  If one differs, the conflict is open, even if it had been settled. Its line gains the replay's
  copies, after EARLIER's own if it has none with those bytes.
