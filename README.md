# Best Copy of Every Frame
As a satellite passes overhead, it sends its messages in small numbered blocks, called frames. Two
ground stations record the pass, and each loses or damages some of them. `bestcopy` downloads the
best copy of each frame, puts the frames in order, and saves the messages. It also lists the ranges
of frames to request on the next pass. When the satellite has replayed those, it fills the gaps.

Start with the example. Before you rely on a result, read [Limits](#limits) and
[What's proved, and what's tested](#whats-proved-and-whats-tested).

## Merging a pass and filling it
In this folder, build the program and start two simulated stations. They stop by themselves after
ten minutes.

    stet build
    python3 demo/stations.py &
    sleep 2

To merge their recordings, give the two stations' URLs and a new folder for the results.

    tmp/main http://127.0.0.1:8017/a http://127.0.0.1:8017/b tmp/pass-1

It prints this summary:

    frames:    5946 recovered, 2997 from a and 2949 from b
    damaged:   33 fetched, 2 replaced by another copy
    conflicts: 0
    restarts:  1
    messages:  4360 recovered, 53 cut short, 0 malformed
    requests:  53

The messages are now in tmp/pass-1/messages.jsonl, and the 53 ranges to request are beside them in
requests.jsonl. The simulated stations have also recorded a replay of those ranges. To fill the pass
from it, name the earlier folder with `--fill`.

    tmp/main http://127.0.0.1:8017/replay/a http://127.0.0.1:8017/replay/b tmp/pass-1-filled \
      --fill tmp/pass-1

The new folder gets the whole pass, and can be filled in its turn.

    frames:    5999 recovered, 3034 from a and 2965 from b
    damaged:   0 fetched, 0 replaced by another copy
    conflicts: 0
    restarts:  1
    messages:  4452 recovered, 3 cut short, 0 malformed
    requests:  2
    filled:    53 of 54

Here `damaged` counts this run only, and `filled` is out of the replayable frames that the earlier
pass lacked. To run the example again, remove the two folders first.

## The words that it uses
- A frame's *counter* wraps after 65,535, and each time around is a *cycle*. When the satellite
  restarts, a new *boot* begins. A frame is named `boot/cycle/counter`, counting boots and cycles
  from what was heard in this pass.
- A copy of a frame is *valid* if it's well formed and passes its checksum, and is otherwise
  *damaged*. Two valid copies that differ are a *conflict*.
- A valid frame is *distinctive* if no valid frame with another counter has the same data. Idle
  frames and constant fill aren't.
- A *request* is a range of frames for the satellite to replay, and a *call* goes to a station over
  HTTP. An *extra* frame is one that's requested though it isn't missing.

## The command
    bestcopy STATION_A STATION_B OUT [options]

The stations are URLs, and OUT is a new folder inside one that exists. Any run may have any option.

| Option | What it does |
|-|-|
| `--fill EARLIER` | It fills the gaps in EARLIER, which is the OUT whose requests were replayed. EARLIER is only read, and its first recordings aren't needed. |
| `--max-requests N` | It joins the nearest ranges until there are only N, which is a whole number, at least 1. |
| `--one-at-a-time` | It keeps at most one connection open, counting both stations. The results are the same. |
| `--tolerance 100ms` | This is how far the stations' timestamps may disagree. It has to be under half a cycle. |
| `--max-gap 24h` | This is the longest that a pass may go unheard by both stations. A shorter one catches more wrong clocks. |
| `--timeout 60s` | This is the time limit for each call, which doesn't count a wait for its turn. |

A run usually makes up to eight calls at once, and keeps its connections open. Use `--one-at-a-time`
if a run sits idle and logs timeouts, or if it exits with 3 because a busy station answers 503.

| Exit code | What happened |
|-|-|
| 0 | OUT was saved. There may be frames to request. |
| 1 | OUT was saved, but there are unsettled conflicts or malformed messages, or `--max-requests` couldn't be met. |
| 2 | An argument is wrong, OUT exists, or its parent is missing or isn't a folder. Or EARLIER's frames.bin or pass.bin is missing, incomplete or damaged, which is found before a station is called. |
| 3 | A station failed or sent something other than what was asked for, or its two files don't match. |
| 4 | The recordings can't be merged. Their times can't be right, their frames differ in size or period, or none is valid. Or a replay doesn't fit EARLIER, or may be from another pass. |
| 5 | OUT couldn't be saved. |
| 101 | The summary couldn't be printed, though OUT was saved whole. |

## What it writes
OUT has five files. The first three have a JSON object on each line, with times in whole
microseconds since 1970.

**messages.jsonl** has the messages in the order that they were sent, each with the time that its
first frame was heard. A filled frame's time is its request's, plus the first pass's period for each
frame before it there. After a fill, each message that EARLIER lacked has `"new":true`, which the
next fill drops.

    {"first_frame":"0/0/65535","last_frame":"0/1/0","time_us":1800000005350000,"hex":"68656c6c6f"}

**requests.jsonl** has the ranges to request. `until` is the first frame after the range, and
`time_us` is about when the range began. A range across a restart has no count of frames.

    {"from":"0/0/65024","until":"0/0/65026","frames":2,"time_us":1800000000241310}
    {"from":"0/1/2464","until":"1/0/0","time_us":1800000030000246}

**conflicts.jsonl** has each `frame` whose valid `copies` differ. Each copy has its `station`, its
`record` number in that station's frames.bin, its `time_us`, its `first_message` if it has one, and
its data in `hex`. Neither copy is used, and the frame is requested again, unless EARLIER already
had it. A conflict that a fill has settled keeps its line, with `"settled":true`, and doesn't count
in the summary or the exit code.

**frames.bin** has the recovered frames in order, exactly as they were sent.

**pass.bin** has what else a fill needs, in a format that's only for this program.

## What a station serves
Any web server that supports `Range` will do, though some need `--one-at-a-time`. Below the
station's URL are two files, whose formats are this project's own, modeled on CCSDS telemetry.

**frames.bin** has the frames as they were heard, one after another. Numbers are big-endian.

| Bytes | Field |
|-|-|
| 2 | The counter. |
| 2 | The offset in the data where the first message begins, or 65,535 if none begins there. |
| 1 to 65,535 | Data. Across frames it's a stream of messages, each a 2-byte length and that many bytes. An empty message is filler. |
| 4 | The CRC-32, as in zlib, of all that's before it. |

**index.json** has an entry for each frame in frames.bin, in the same order. `time_us` is when it
was heard, in microseconds since 1970, and `quality` is from 0 to 100. `counter` and `checksum` are
the frame's first two and last four bytes, garbled or not.

    {"frame_size": 256, "frame_period_us": 10000, "frames": [
      {"time_us": 1800000000001278, "counter": 65000, "quality": 22, "checksum": 305419896}]}

`frame_period_us` may have a fraction, as in 55.4, and is rounded to the nearest nanosecond. It then
has to be at least 1, and the same at both stations.

Bytes after the last listed frame are ignored if they are fewer than a frame. The run fails if
frames.bin has a whole frame too many or any byte too few, if a valid frame that's fetched isn't the
one listed, or if one is found pushed out of place by all the extra bytes. So wait until a station
has finished recording.

## How it decides
### Putting frames in order
The program fetches each stretch of the pass from the station with the better quality, and fetches
second copies where frames are missing or damaged, or the indexes disagree. A counter alone can't
show a wrap or a restart, so the times decide. That rests on three assumptions:
- The satellite sends frames at a steady rate, and counts from 0 again after a restart.
- Measured against `frame_period_us`, no two timestamps' errors differ by more than `--tolerance`,
  counting their rounding to whole microseconds.
- A restart silences the satellite for more than twice `--tolerance`.

The program can't check all of that, but it exits with 4 in these cases. A replay's counters needn't
fit its times, so only the first three apply to a fill.
1. A recording's times run backward by more than `--tolerance`.
2. Neither station heard anything for more than `--max-gap`, as when a frame is stamped in 1970.
3. The indexes share distinctive frames, by counter and checksum, but list none of them within
   `--tolerance` of each other. The error says how many microseconds b's clock seems ahead of a's,
   which is negative if it's behind.
4. Two valid frames, heard one after the other, fit neither a steady count nor a restart.
5. Two copies that the count makes one frame were heard more than `--tolerance` apart.

The pass runs from the first frame that was heard to the last, damaged or not. But a damaged copy is
taken for noise if more than 10 s of silence, in which neither index lists anything, cuts it off
from all the valid copies. It then counts as damaged, and toward `--max-gap`, but moves neither end.

### Joining requests
With `--max-requests`, the two neighboring ranges with the fewest frames between them are joined
first, and a tie goes to the earliest pair. The joined range has the first's `from` and `time_us`
and the second's `until`, and `frames` counts every frame in it. The messages, conflicts and
frames.bin stay the same. If you add `--max-requests 20` to the example's merge, its summary ends
like this:

    requests:  20, extra frames: 846

A range across a restart counts as a line, but is never joined to another. If that leaves more than
N lines, the shortest list is saved, standard error says so, and the exit code is 1.

### Placing a replay
The satellite replays EARLIER's requests in order, joined as they were saved, with their original
bytes and size, at any pace and period. One counter may be requested in several cycles or boots, so
order decides where a frame goes.
1. An index's entry *counts* if its copy is valid, or if a valid copy with the same counter and
   checksum was heard within `--tolerance` of it.
2. A *reading* gives each entry that counts a replayable requested frame with its counter. No entry
   gets an earlier frame than one that's before it in the same index, or that the other station
   heard more than `--tolerance` before it. They may get the same frame. If there's no reading, the
   fill exits with 4.
3. An entry is *placed* if every reading gives it the same frame, and otherwise it isn't used. The
   clocks are only trusted here if both indexes list a distinctive frame within `--tolerance` of
   each other. If not, each station's own order has to leave the entry just one frame.
4. A frame is filled if entries are placed there, all with the same bytes. If they differ, it's a
   conflict, and stays requested.
5. A frame that's already in conflict is filled only if those bytes also match one of its earlier
   copies, which settles it. Otherwise the new copies join its line.
6. A copy is a *repeat* if its frame's conflict already has one with the same bytes, heard by either
   station within `--tolerance` of it. A repeat can't settle the conflict, and isn't listed again.
7. An extra frame is placed as any other is, but EARLIER's copy is always kept. If a valid copy
   differs from it, that's a conflict. A later replay settles it if the frame is extra again, and
   comes back as EARLIER has it, in a copy that isn't a repeat.
8. If at least two extra frames differ, and they outnumber the distinctive ones that match, the
   replay may be from another pass. The fill says so, saves nothing and exits with 4.

## Limits
### Running it
- Both stations are needed. If one is down the run fails, since it would miss conflicts, and would
  request frames that are already on the ground.
- One URL given twice, two different passes, or a replay without `--fill` may be saved as a pass.
- If the summary can't be printed, the exit code is 101, though OUT was saved whole. If that's
  because a pipe was closed, it's 141.
- A pass is held in memory. One of a million 256-byte frames took about 5 s and 870 MB over
  loopback, and so did a replay of that size. An index has to be under 1 GiB, which is about 12
  million frames.
- A pass of 60,000 frames, with 10% lost at each station, takes about 4,700 calls. A station that
  records each frame twice takes a call for each frame.
- `--one-at-a-time` is slower, since each call waits for the last and connects afresh. Two runs
  don't wait for each other.

### Recordings
- A conflict is found from the checksums in the indexes, so two valid copies that differ and yet
  share a CRC-32 are missed.
- Stray bytes in a recording are only noticed where they push a valid frame out of place by all the
  extra bytes. Frames that are out of place by some other distance pass for damaged, and so may be
  requested. Zeros at the end of a recording can hide stray bytes in it too.
- The size of frames.bin isn't checked if the server doesn't give it, or if nothing is fetched from
  that station.

### Clocks
- One time that runs backward or breaks `--max-gap` fails the run, even on a damaged frame.
- A pass may be refused though its clocks are right. That happens if the satellite sends the same
  counter and bytes in another cycle or boot, each station hears one of them, and they share no
  other distinctive frame.
- The clocks can't be compared if the stations share no distinctive frame. Any wrong time that isn't
  refused is believed, and the run can exit with 0.
- Such a wrong clock can look like a restart. So can one that jumps ahead in mid-pass, or a
  recording's first frame stamped early or its last stamped late. Frames may then come out twice,
  and be requested though they were recovered, so check that `restarts` is what you expect.
- If such a clock is out by a whole number of cycles, its frames go in the wrong cycle, where they
  may be merged with others or conflict with them. At 55 µs a frame, a cycle is only 3.6 s.
- A clock that drifts, or a period that was rounded, misplaces nothing while frames keep coming. But
  if the error grows by more than `--tolerance` during one gap, that looks like a restart or is
  refused. Near 55 µs a frame, rounding the period can add up to 100 ms in three hours.

### Restarts
- A range across a restart isn't replayed, so it stays requested. Frames that are lost, damaged or
  in conflict next to a restart fall in that range, so no fill recovers them.
- A restart that's silent too briefly can look like no restart at all.
- Even with perfect clocks, a restart goes unseen if only damaged frames were heard on one side of
  it, or if it leaves the counter where a wrap would have, as about one in 18 does at 55 µs a frame.
  No frames are merged or joined across it, but `--max-requests` may join its range to others. That
  range has the right times and the wrong frame names, as if the count had run on. So if five
  damaged frames follow a restart of 3 s at 10 ms a frame, 305 frames of the old boot are requested,
  and not those five.

### The ends of a pass
- Nothing is requested from before the first frame that was heard, or after the last.
- Noise within 10 s of the pass moves an end, and so does a chain of it, however long, that has no
  longer silence. Frames from outside the real pass are then requested.
- A garbled counter at the edge of a recording can put an end out by about `--tolerance`. At 55 µs a
  frame, one flipped bit can request 1,024 frames from after the pass.
- Real frames that were only heard damaged, beyond more than 10 s of silence, aren't requested. If
  frames are more than 10 s apart, no damaged one at either end is.
- A pass that's already saved keeps its ends, in a fill too. To drop noise that an older version
  kept, merge the pass again.

### Fills
- A pass that was saved before there were fills has no frames.bin or pass.bin, and can't be filled.
- Frames that order can't tell apart stay requested, however often they're replayed. If counter 5 is
  requested in two cycles with nothing requested between them, neither may ever be placed. Extra
  frames count in this, so if a joined range is longer than a cycle and only part of its replay is
  heard, none of that may be placed.
- If the stations share no distinctive frame, an entry that only the other station's times could
  place stays unused, even if the clocks are right. A wrong clock can still have the replay refused.
- One shared frame vouches for the clocks over the whole replay. So a clock that jumps before or
  after it is believed, and can put a frame in the wrong cycle.
- Only the replay's own copies decide what's distinctive. So a replay's only idle frame counts as
  distinctive, however many EARLIER has. It can then vouch for the clocks, or count as a match.
- A frame doesn't say which pass it's from. Another pass's frames are used if they have a reading,
  and fewer than two extra frames differ, or as many distinctive ones match. That's always so if
  EARLIER's ranges weren't joined, or none of its extra frames is placed. The right replay is
  refused too, if two of its extra frames differ and too few distinctive ones are placed.
- A conflict over an extra frame may never close, since the frame isn't missing and may not be
  requested again. Its message is delivered with no mark.
- A repeat is known only by its bytes and its time. So a frame that was sent once can settle its own
  conflict if its recording is given new times, or if each station's recording is used in a fill of
  its own, and their clocks are more than the later fill's `--tolerance` apart.
- Entries with the same counter and CRC-32 that are heard within `--tolerance` of each other are
  taken to have the same bytes, even if they're placed in different cycles.
- A filled frame's time is out by all the drift since its request began, which may be long ago if
  ranges were joined.

## What's proved, and what's tested
The compiler proves the rules below for every input, and for any period, whole or not. Apart from
the refusals, they're about runs that succeed, and the pass that's handed over to be saved. They
take the ends of the pass and its restarts as they were found, with the limits given above.

**These are proved of a first pass, whatever the stations send.**
- A copy is accepted just if it's valid and matches its entry in the index, and a valid one is never
  counted as damaged.
- The first three cases of wrong times are always refused, and those checks refuse nothing else.
  What's distinctive is judged by the valid copies that were fetched.
- Each listed copy is fetched, or is skipped for a valid one with the same counter, cycle and
  checksum. Of copies that look the same, the rest are fetched only if the first is damaged.
- Each valid copy is numbered by a count that fits its counter and its time, and begins a new boot
  only if no count fits. Copies are merged only if they have one counter and were heard within the
  tolerance of each other.
- Each valid copy that was fetched is in a conflict, or has the bytes of a recovered frame from its
  cycle. Each conflict has two copies that differ.
- Each message is whole, and is cut from neighboring frames of one boot. No byte is in two messages.
- Before any are joined, the requests cover exactly the frames of the pass that weren't recovered,
  including conflicts, in as few ranges as possible.
- Every valid frame is inside the pass. Only a damaged copy at the edge of its recording, and not
  cut off as noise, moves an end further out, to within the tolerance and one frame of its time.

**These are proved of a first pass whose valid copies meet the three assumptions.** They're about
the frames that were really sent, and don't cover a clock that drifts by more than the tolerance.
- The last two cases of wrong times never refuse it, and one boot is never split in two.
- Frames from different cycles or boots are never merged.
- The frames of a message were sent one straight after another.
- The recovered frames are in the order that they were sent, and none is there twice.
- Two fetched copies of a frame that are valid and differ are reported together, and neither is
  used.

**These are proved of a fill, whatever the stations send.** They take EARLIER as it was read. They
don't say that a filled frame is the one that was first sent, since the wrong replay may fit.
- Its times pass the first three checks, and each listed copy is skipped or is judged by its bytes.
- An entry counts, and is placed, just as "Placing a replay" says, going by the valid copies that
  were fetched. A replay with no reading isn't saved.
- If the clocks aren't trusted, and each station heard only requested frames, in order, no clock can
  put one in the wrong place.
- A missing frame is filled just if its copies agree. If it was in conflict, they also have to match
  an earlier copy, and can't all be repeats. Otherwise all but the repeats are added to a conflict.
- An extra frame that differs from EARLIER's is reported with both versions. A replay isn't saved if
  at least two differ and outnumber the distinctive ones that match. That check refuses no other.
- No earlier conflict loses a copy. One is settled only by two copies with the same bytes that were
  stamped more than the tolerance apart.
- Each of EARLIER's frames keeps its name, its bytes and its time, and no name is used twice. No
  message crosses a missing frame. The pass keeps its ends, and before any are joined, the requests
  cover exactly what it still lacks, in as few ranges as possible.

**These are proved of the request list,** in a first pass or a fill.
- Every missing frame is requested, and nothing outside the pass is.
- Nothing is joined without `--max-requests`, and a range across a restart is never joined.
- The list has at most N lines if any list that keeps those rules does, and is otherwise the
  shortest. Joining never takes it below N lines, and no such list with as few lines asks for fewer
  frames.

**These are checked on every run.** The program checks the cases of wrong times, that a station sent
the range that was asked for, and that each valid frame is the one that its index lists. A fill
checks pass.bin's CRC-32, and each of EARLIER's frames against the checksum listed there.

**These are only tested.**
- Every message whose frames survived is found, and a malformed stream is noticed.
- The better station is preferred, and no copy is asked for twice.
- A damaged copy ends the pass at the right frame, each request and filled frame has the right time,
  and `--max-requests` gives a tie to the earliest pair.
- The options and the indexes are read correctly, the period is rounded, and they reach the proved
  code.
- Each call goes to the right station, and the right extra bytes are ignored. `--one-at-a-time`
  keeps to one connection, and changes no result.
- The text of the output, the counts in the summary and the exit codes are right.
- OUT is checked before a station is called, and is saved whole or not at all.
- frames.bin and pass.bin read back as they were saved, so a fill has the same joined ranges as
  EARLIER's requests.jsonl.
- A fill leaves EARLIER alone, keeps each of its messages, and marks the right messages as new and
  the right conflicts as settled.
- A fill passes on every valid copy that it fetched to be placed, reports no conflict without cause,
  and doesn't list a repeat again. It compares a valid entry by its own copy, and fetches a skipped
  copy after all if a damaged entry counts only through it.

The tests compare generated passes with what a simulated satellite sent, at many frame sizes and
rates, and with clocks that have skew and jitter. They compare chains of fills with a model that
tries every reading, and `--max-requests` with joining one pair at a time. They also run the command
under network faults, kills and power cuts. Over real sockets, they run it on passes of 300,000
frames, and against servers that take one caller at a time.

## Working on it
Start at `run` in src/main.stet, which leads to src/recovery.stet, where the steps and their claims
are joined up. Each module's claims stand at the top of its functions, and its longer proofs are in
src/proofs/. The tests of the whole command are in src/main.tests and src/scenes/, and the scripts
in test/ run the built program. NOTES.md has the rules that must always hold, and the finer ones.

To check a change, run `stet prove --thorough`, and then `stet test --thorough --scripts`.
