# Best Copy of Every Frame
`bestcopy` merges two ground stations' recordings of a satellite's pass. It reads both quality
indexes, fetches each stretch from the better station, and fetches second copies where frames are
missing or damaged. It undoes counter wraps and onboard restarts, and writes the recovered messages
and the ranges to request on the next pass. When the satellite has replayed those, `--fill` puts
them into the gaps.

## Running it
    bestcopy STATION_A STATION_B OUT [--fill EARLIER] [--max-requests N] [--one-at-a-time]
             [--tolerance 100ms] [--max-gap 24h] [--timeout 60s]

The stations are URLs, and OUT is a new folder inside one that exists. To try it on two simulated
stations, which stop by themselves after ten minutes:

    stet build
    python3 demo/stations.py &
    sleep 2
    tmp/main http://127.0.0.1:8017/a http://127.0.0.1:8017/b tmp/pass-1

It prints:

    frames:    5946 recovered, 2997 from a and 2949 from b
    damaged:   33 fetched, 2 replaced by another copy
    conflicts: 0
    restarts:  1
    messages:  4360 recovered, 53 cut short, 0 malformed
    requests:  53

| Exit code | Meaning |
|-|-|
| 0 | Saved. There may be frames to request. |
| 1 | Saved, but there are unsettled conflicts or malformed messages, or `--max-requests` couldn't be met. |
| 2 | An argument is wrong, OUT exists, its parent is missing or isn't a folder, or EARLIER can't be used. |
| 3 | A station failed, sent something other than what was asked for, or its two files don't match. |
| 4 | The recordings can't be merged: their timing contradicts itself, no frame is valid, or a replay doesn't fit EARLIER or may be from another pass. |
| 5 | OUT couldn't be saved. |

Both stations are needed. If one is down the run fails, since it would miss conflicts, and would
request frames that are already on the ground.

A pass is held in memory. One of a million 256-byte frames took about 5 s and 870 MB over loopback,
and so did a replay of that size. An index has to be under 1 GiB, which is about 12 million frames.

## Stations that take one caller at a time
A run makes up to eight calls at once, and keeps its connections open between calls. Use
`--one-at-a-time` if a station can't take that: if a run sits idle and logs timeouts, as with a
server that keeps to one connection until the caller closes it, or if it exits with 3 because a
station answers 503 while it's busy. Any run may have the option, and its results are the same.

The run then has at most one connection open, counting both stations, since they may share a server.
Each call waits for the last and connects afresh, so it's slower. A pass of 60,000 frames, with 10%
lost at each station, takes about 4,700 calls. `--timeout` doesn't count a call's wait for its turn.
Two runs don't wait for each other.

## Fitting the requests to the uplink
With `--max-requests N`, ranges are joined until requests.jsonl has only N lines. N is a whole
number, at least 1, and any run may have it, including a fill. On the demo's stations:

    tmp/main http://127.0.0.1:8017/a http://127.0.0.1:8017/b tmp/pass-1-short --max-requests 20

The summary then gives the lines written, and how many recovered frames they ask for:

    requests:  20, extra frames: 846

The two neighboring ranges with the fewest frames between them are joined first, and a tie goes to
the earliest pair. The joined range has the first's `from` and `time_us` and the second's `until`,
and `frames` counts every frame in it. The messages, conflicts and frames.bin are the same as
without the option.

A range across a restart counts as a line, but is never joined to another. If that leaves more than
N lines, the shortest list is saved, standard error says so, and the exit code is 1.

## Filling the gaps
With `--fill EARLIER`, the stations serve their recordings of a replay. EARLIER is the OUT whose
requests were replayed, and may itself be a fill. It's only read, and the first recordings aren't
needed. OUT gets the whole pass. The demo's stations also serve the replay for the run above:

    tmp/main http://127.0.0.1:8017/replay/a http://127.0.0.1:8017/replay/b tmp/pass-1-filled \
      --fill tmp/pass-1

It prints:

    frames:    5999 recovered, 3034 from a and 2965 from b
    damaged:   0 fetched, 0 replaced by another copy
    conflicts: 0
    restarts:  1
    messages:  4452 recovered, 3 cut short, 0 malformed
    requests:  2
    filled:    53 of 54

`damaged` counts this run only. `filled` is out of the replayable frames that EARLIER lacked, so
it leaves out any extra ones.

The satellite replays the requests in order, with their original bytes, at any pace and period. One
counter may be requested in several cycles or boots, so order decides where a frame goes:
1. An index's entry *counts* if its copy is valid, or if a valid copy with the same counter and
   checksum was heard within `--tolerance` of it.
2. A *reading* gives each entry that counts a replayable requested frame with its counter. No entry
   gets an earlier frame than one that's before it in the same index, or that the other station
   heard more than `--tolerance` before it. They may get the same frame.
3. An entry is *placed* if every reading gives it the same frame. Otherwise it isn't used. The
   clocks are only believed here if both indexes list a distinctive frame within `--tolerance` of
   each other. If not, each station's own order has to leave the entry just one frame.
4. A frame is filled if entries are placed there, all with the same bytes. If they differ, it's a
   conflict, and stays requested.
5. A frame that's already in conflict is filled only if those bytes also match one of its earlier
   copies, which settles it. Otherwise the new copies join its line.
6. A copy is a *repeat* if its frame's conflict already has one with the same bytes, heard by either
   station within `--tolerance` of it. A repeat can't settle the conflict, and isn't listed again.

If EARLIER was saved with `--max-requests`, the replay is read against its joined ranges, whether or
not the fill has the option. An extra frame is placed as any other is, but EARLIER's copy is always
the one that's kept. If a valid copy differs from it, that's a conflict, though the frame isn't
missing. A later replay settles it if the frame is extra again, and comes back as EARLIER has it, in
a copy that isn't a repeat.

If at least two extra frames differ, and they outnumber the distinctive ones that match (see "What
it assumes"), the replay may be from another pass. The fill says so, saves nothing and exits with 4.

A fill exits with 2, before it calls a station, if EARLIER's frames.bin or pass.bin is missing,
incomplete or damaged. A pass that was saved before there were fills has neither. It exits with 4 if
the frame size isn't EARLIER's, no replayed copy is valid, or there's no reading. Wrong clocks and
failing stations are refused as in any run, but a replay's counters needn't fit its times.

A fill has these limits:
- A range across a restart isn't replayed, so it stays requested.
- Frames that order can't tell apart stay requested, however often they're replayed. If counter 5 is
  requested in two cycles with nothing requested between them, neither may ever be placed, since two
  entries with that counter could be one frame that was heard twice. Extra frames count in this, so
  if a joined range is longer than a cycle and only part of its replay is heard, none of that may be
  placed.
- If the stations share no distinctive frame, an entry that only the other station's times could
  place stays unused, even if the clocks are right. A wrong clock can still leave the replay with no
  reading, and so have it refused. One shared frame vouches for the clocks over the whole replay, so
  a clock that jumps before or after it is believed, and can put a frame in the wrong cycle.
- A frame doesn't say which pass it's from, so only extra frames can show that a replay is wrong.
  Another pass's frames are used if their counters and order have a reading, and fewer than two
  extra frames differ, or as many distinctive ones match. That's always so if EARLIER's ranges
  weren't joined, or none of its extra frames is placed. The right replay is refused too, if two of
  its extra frames differ and too few distinctive ones are placed to make up for them.
- Only the replay's own copies decide what's distinctive. So a replay's only idle frame counts as
  distinctive, however many EARLIER has. It can then vouch for the clocks, or count as a match.
- A repeat is known only by its bytes and its time. So a frame that was sent once can settle its own
  conflict if its recording is given new times, or if each station's recording is used in a fill of
  its own, and their clocks are more than the later fill's `--tolerance` apart.
- Entries with the same counter and CRC-32 that are heard within `--tolerance` of each other are
  taken to have the same bytes, even if they're placed in different cycles.

## What it assumes
A counter alone can't show a wrap or a restart, so the times in the indexes decide. That works if:
- the satellite sends frames at a steady rate, and counts from 0 again after a restart;
- measured against `frame_period_us`, no two timestamps' errors differ by more than `--tolerance`,
  counting their rounding to whole microseconds;
- a restart silences the satellite for more than twice `--tolerance`.

The command can't check all of that. It refuses these, with exit code 4:
- a recording whose times run backward by more than `--tolerance`;
- a stretch of more than `--max-gap` in which neither station heard anything, as when a frame is
  stamped in 1970;
- two clocks that agree on none of the distinctive frames that both stations list (see below);
- two valid frames, heard one after the other, that fit neither a steady count nor a restart;
- two copies that the count makes one frame, but that were heard more than `--tolerance` apart.

One time that runs backward or breaks `--max-gap` fails the run, even on a damaged frame, since that
station's other times are then in doubt. A shorter `--max-gap` catches more wrong clocks.

A valid frame is *distinctive* if no valid frame with another counter has the same data, so idle
frames and constant fill aren't. If both indexes list such a frame, with the same counter and
checksum, then at least one has to be listed by both within `--tolerance`. Otherwise the error says
how far b's clock seems ahead of a's, in microseconds, which is negative if it's behind. That check
has two limits:
- It may refuse a real repeat, if the satellite sends the same counter and bytes in another cycle
  or boot, each station hears one of them, and they share no other distinctive frame.
- It can't see a wrong clock when the stations share no distinctive frame.

Any other wrong time is believed, and the run can exit with 0. For example:
- A clock that jumps ahead in mid-pass, a recording's first frame stamped early or its last stamped
  late, or a wrong clock that the check above can't see, can each look like a restart. Frames may
  then come out twice, and be requested though they were recovered. So check that `restarts` is what
  you expect.
- If such a clock is out by a whole number of cycles, its frames go in the wrong cycle, where they
  may be merged with others or conflict with them. At 55 µs a frame, a cycle is only 3.6 s.
- A restart that's silent too briefly can look like no restart at all.
- A clock that drifts, or a period that was rounded, misplaces nothing while frames keep coming. But
  if the error grows by more than `--tolerance` during one gap, that looks like a restart or is
  refused. Near 55 µs a frame, rounding the period to a nanosecond can add up to 100 ms in three
  hours. A filled frame's time is out by all the error since its request began, which may be long
  ago if ranges were joined.

Even with perfect clocks, a restart goes unseen if it leaves the counter where a wrap would have, or
if only damaged frames were heard on one side of it. No frames are merged or joined across it, but
its request has the right times and the wrong frame names, as if the count had run on. So if five
damaged frames follow a restart of 3 s at 10 ms a frame, 305 frames of the old boot are requested,
and not those five. At 55 µs a frame, about one restart in 18 looks like a wrap.

A damaged copy at the edge of a recording is taken for a frame of the pass, so all up to it is
requested. But it's taken for noise if it's cut off from all the valid copies by a silence of more
than 10 s, in which neither index lists anything. It then counts as damaged, and toward `--max-gap`,
but moves neither end of the pass. That rule has these limits:
- Noise within 10 s of the pass still moves an end, and so does a chain of it, however long, that
  has no such silence.
- A garbled counter at the edge of a recording can put an end out by about `--tolerance`. At 55 µs a
  frame, one flipped bit can request 1,024 frames from after the pass.
- Real frames that were only heard damaged, beyond such a silence, aren't requested. If frames are
  more than 10 s apart, no damaged one at either end is.
- A pass that's already saved keeps its ends, in a fill too. To drop the noise, merge it again.

## What a station serves
Any web server that supports `Range` requests will do, though some need `--one-at-a-time`. Below the
station's URL are two files, whose formats are this project's own, modeled on CCSDS telemetry.

**frames.bin** is the frames as they were heard, one after another. Numbers are big-endian.

| Bytes | Field |
|-|-|
| 2 | The counter, which wraps after 65,535. |
| 2 | The offset in the data where the first message begins, or 65,535 if none begins there. |
| 1 or more | Data. Across frames it's a stream of messages, each a 2-byte length and that many bytes. An empty message is filler. |
| 4 | The CRC-32, as in zlib, of all that's before it. |

**index.json** has an entry for each frame in frames.bin, in the same order. `time_us` is when it
was heard, in microseconds since 1970, and `quality` is from 0 to 100. `counter` and `checksum` are
the frame's first two and last four bytes, garbled or not.

    {"frame_size": 256, "frame_period_us": 10000, "frames": [
      {"time_us": 1800000000001278, "counter": 65000, "quality": 22, "checksum": 305419896}]}

`frame_period_us` may have a fraction, as in 55.4, and is rounded to the nearest nanosecond. It then
has to be at least 1, and the same at both stations. Times in the output are whole microseconds.

Bytes after the last listed frame are ignored if they are fewer than a frame, as when a recorder
stops in mid-frame. The run fails if frames.bin has a whole frame too many or any byte too few, or
if a valid frame that's fetched isn't the one listed, so wait until a station has finished
recording. It also fails if a valid frame is found pushed out of place by all the extra bytes, since
they are then in mid-recording. Frames that are out of place by some other distance pass for
damaged. The size isn't seen if the server doesn't give it, or if nothing is fetched from that
station.

## What it writes
Three of OUT's files have a JSON object on each line. A frame is named `boot/cycle/counter`, where
boots and cycles are counted from what was heard in this pass.

**messages.jsonl** has the messages in the order that they were sent, each with the time that its
first frame was heard. A filled frame's time is its request's, plus the first pass's period for each
frame before it there. After a fill, each message that EARLIER lacked has `"new":true`, which the
next fill drops.

    {"first_frame":"0/0/65535","last_frame":"0/1/0","time_us":1800000005350000,"hex":"68656c6c6f"}

**requests.jsonl** has the ranges that are missing, as joined by any `--max-requests`. `until` is
the first frame after the range, and `time_us` is about when the range began. A range across a
restart has no count of frames.

    {"from":"0/0/65024","until":"0/0/65026","frames":2,"time_us":1800000000241310}
    {"from":"0/1/2464","until":"1/0/0","time_us":1800000030000246}

**conflicts.jsonl** has each `frame` whose valid `copies` differ. Each copy has its `station`, its
`record` number in frames.bin, its `time_us`, its `first_message` if it has one, and its data in
`hex`. Neither copy is used, and the frame is requested again, unless it's an extra frame that
EARLIER already had. A conflict is found from the checksums in the indexes, so two valid copies that
differ and yet share a CRC-32 are missed. A conflict that a fill has settled keeps its line, with
`"settled":true`, and doesn't count in the summary or the exit code.

**frames.bin** has the recovered frames in order, exactly as they were sent.

**pass.bin** has what else a fill needs, in a format that's only for this program.

## What's proved, and what's tested
Except for the refusals, the proofs are about runs that succeed. They hold whether the period is
whole or has a fraction. They share two limits:
- **"The pass" runs from the first frame that was heard to the last, damaged or not,** apart from
  noise beyond a silence. Nothing beyond those two ends counts as missing. Other noise or a garbled
  counter at the edge of a recording can move an end outward, and then frames from outside the real
  pass are requested.
- **A restart can go unseen,** as "What it assumes" says. Its range then counts as an ordinary one,
  so it has the wrong frame names, and `--max-requests` may join it to others.

**Proved of a first pass, whatever the stations send.**
- A copy is accepted just if it's well formed, passes its CRC, and has the counter and checksum that
  its index lists. One that's well formed and passes its CRC is never counted as damaged
  (src/index.stet, src/fetch.stet).
- Times that run backward by more than the tolerance, or that leave a gap of more than `--max-gap`,
  are always refused, and those two checks refuse nothing else (src/clocks.stet).
- If both stations list distinctive frames and their clocks agree on none of them, the pass is
  refused and isn't saved. That check refuses nothing else, and the two listings that it blames are
  of one distinctive frame. Frames are judged distinctive by the valid copies that were fetched
  (src/clocks.stet, src/recovery.stet, src/main.stet).
- No listed copy is lost. Each is fetched and judged by the bytes that were sent for it, or else is
  skipped for a valid copy with the same counter, cycle and checksum. So another copy is tried after
  a damaged one, and both sides of a conflict are fetched if their checksums differ
  (src/recovery.stet).
- Copies that the indexes show to be the same are grouped, and no two groups could be one. One copy
  from each group is fetched, and the rest only if it's damaged, in at most two rounds of fetching
  (src/plan.stet, src/download.stet).
- Each valid copy is numbered from the one that was heard before it, by a count that fits both their
  counters and their times. It begins a new boot only if no count fits and there was time for a
  restart (src/timeline.stet).
- Copies are merged only if they have the same counter and were heard within the tolerance of each
  other, which is under half a cycle (src/timeline.stet).
- Each valid copy that was fetched is in a conflict, or has the bytes of a recovered frame from its
  cycle. Each conflict has two copies that differ. No place is recovered twice (src/pass.stet).
- Each message has as many bytes as its length says, and is cut from frames that were placed one
  straight after another in one boot. No byte is in two messages (src/messages.stet, src/pass.stet).
- Between the two ends of the pass, the requests cover exactly the places that weren't recovered,
  including conflicts, in as few ranges as possible. That's before `--max-requests` joins any
  (src/requests.stet, src/pass.stet).
- An end lies beyond the outermost valid frame only for a damaged copy at the edge of its recording,
  and never for one that a silence of more than 10 s cuts off from all the valid and skipped copies.
  It agrees with that copy's time, to within the tolerance and one frame. Every valid frame is
  between the ends (src/ends.stet, src/requests.stet).
- The pass that's handed over to be saved is the one that all this is proved of (src/main.stet).

**Proved of a first pass, if the valid copies meet the three assumptions above.** These are about
the frames that the satellite really sent (src/history.stet, src/pass.stet). They don't cover a
clock that drifts by more than the tolerance over a pass, though such a pass may be accepted.
- Their counters and times are never refused as a contradiction, and one boot is never split in two.
  A real repeat may still be refused as a wrong clock.
- Frames from different cycles or boots are never merged.
- The frames of a message were sent one straight after another.
- The recovered frames are in the order that they were sent, and none is there twice. Those of one
  boot are numbered as far apart as they were sent.
- Two fetched copies of a frame that are valid and differ are reported together, and neither is
  used.

**Proved of a fill, whatever the stations send.** These take EARLIER as it was read. They don't say
that a filled frame is the one that the satellite first sent, since the wrong replay may fit.
- Its times pass the same three checks of the clocks as a first pass's, and each listed copy is
  either skipped or judged by the bytes that were sent for it (src/recovery.stet).
- An entry counts just if a valid copy that was fetched has its counter and checksum, and was heard
  within the tolerance of it (src/replay.stet).
- An entry is placed just if every reading gives it the same frame, so never where order leaves a
  doubt. The times narrow the readings just if both indexes list a distinctive frame within the
  tolerance. Otherwise, if each station heard only requested frames, in order, no clock can place an
  entry at the wrong frame (src/clocks.stet, src/reading.stet, src/replay.stet).
- A replay with no reading that fits its times isn't saved, and the search for a reading fails only
  if there's none (src/reading.stet, src/replay.stet).
- The copies that are compared for a frame are valid, and each has the counter and checksum of an
  entry that's placed there. Each placed entry has such a copy (src/replay.stet).
- A replay isn't saved if at least two extra frames differ, and they outnumber the distinctive ones
  that match. That check refuses nothing else (src/fill.stet, src/recovery.stet).
- A missing frame is filled just if those copies agree. If it was in conflict, they also have to
  match an earlier copy, and can't all be repeats. Otherwise all but the repeats are added to a
  conflict. No earlier conflict loses a copy (src/fill.stet).
- If one of an extra frame's copies differs from EARLIER's, all but the repeats are added to a
  conflict that has EARLIER's bytes too (src/fill.stet).
- A conflict is settled only by two copies with the same bytes that were stamped more than the
  tolerance apart, so never by one that matches itself (src/fill.stet).
- Each of EARLIER's frames keeps its name, its bytes and its time, and no place is recovered twice.
  No message crosses a missing frame. The pass keeps its two ends, and the requests cover exactly
  what's still missing between them, in as few ranges as possible, before `--max-requests` joins any
  (src/fill.stet).
- The pass that's handed over to be saved is the one that all this is proved of (src/main.stet).

**Proved of the request list that's handed over to be saved,** in a first pass or a fill
(src/uplink.stet, src/main.stet).
- Every missing frame is requested, and nothing outside the pass is. Without `--max-requests`,
  nothing is joined.
- A range across a restart that was seen is never joined to another.
- The list has at most N lines if any list that keeps those rules does, and is otherwise the
  shortest. Joining never takes it below N lines.
- No list that keeps those rules and has as few lines asks for fewer frames.

**Checked on every run:** the five kinds of wrong timing that are listed above (the first three, in
a fill), that a station sent the range that was asked for, and that each valid frame that it sent is
the one that its index lists. A fill checks pass.bin's CRC-32, and each of EARLIER's frames against
the checksum listed there.

**Only tested:**
- finding where messages begin, and so that every message whose frames survived is found, and that
  a malformed stream is noticed;
- which station is preferred, and that no copy is asked for twice;
- the exact frame at which a damaged copy ends the pass, and the time of each request;
- that `--max-requests` gives a tie to the earliest pair;
- reading the options and the indexes, rounding the period, and handing them to the proved code;
- the HTTP calls, that each goes to the right station, and which extra bytes are ignored;
- that `--one-at-a-time` keeps to one connection, and changes no result;
- the text of the output, the counts in the summary and the exit codes;
- that OUT is checked before a station is called, and is saved whole or not at all;
- that frames.bin and pass.bin read back as they were saved, and so that a fill has the same
  joined ranges as EARLIER's requests.jsonl;
- that a fill leaves EARLIER alone;
- that a fill keeps each of EARLIER's messages, which messages are new, which conflicts are marked
  settled, and the time of a filled frame;
- that a fill passes on every valid copy that it fetched to be placed, reports no conflict without
  cause, and doesn't list a repeat again;
- that a fill fetches a skipped copy, in a third round, if a damaged entry counts only through it,
  and that a valid entry is compared by its own copy.

The tests compare the messages, conflicts, requests and fetches with what a simulated satellite
sent, for many frame sizes, seven frame rates (three with a fraction), and clocks with skew and
jitter. They also run the command with one clock wrong, under network faults, kills and power cuts,
and on a pass of 300,000 frames. Chains of fills are compared with a model that tries every reading,
and a fill is run under the same faults, and on a replay of that size. `--max-requests` is compared
with joining one pair at a time, and is run in those chains and on a pass of that size.
`--one-at-a-time` is run on generated passes and fills, and over real sockets against servers that
take one connection or one call at a time.
