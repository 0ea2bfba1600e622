#!/usr/bin/env python3
# Runs the built program with --max-requests over a real socket, on a long pass that lacks about
# every third frame, and fills it from the replay of the joined list. FRAMES sets the pass's length.
import pathlib
import random
import sys

sys.dont_write_bytecode = True
from harness import both, frame_count, record_at_both, requests_of, run, stations

LIMIT = 100

rng = random.Random(1)
frames, _ = stations.transmit(frame_count(300_000), rng)
heard = [i for i in range(len(frames)) if i in (0, len(frames) - 1) or rng.random() < 2 / 3]
recordings, first = record_at_both(frames, heard, rng)
url = stations.serve(stations.handler(recordings, []))


def places_in(ranges):
    within_a_boot = [(start, end) for start, end in ranges if start[0] == end[0]]
    return {(boot, n) for (boot, start), (_, end) in within_a_boot for n in range(start, end)}


run(both(url), "plain")
summary = run(both(url), "joined", "--max-requests", str(LIMIT)).stdout
for name in ["messages.jsonl", "conflicts.jsonl", "frames.bin"]:
    assert pathlib.Path("joined", name).read_bytes() == pathlib.Path("plain", name).read_bytes()

# The extra frames are the shortest runs between the gaps, and the restart's range is as it was.
gaps, joined = requests_of("plain"), requests_of("joined")
runs = sorted(b[0][1] - a[1][1] for a, b in zip(gaps, gaps[1:]) if a[0][0] == b[1][0])
extra = sum(runs[: len(gaps) - LIMIT])
missing, requested = places_in(gaps), places_in(joined)
assert len(joined) == LIMIT and missing <= requested and len(requested - missing) == extra
assert [r for r in joined if r[0][0] != r[1][0]] == [r for r in gaps if r[0][0] != r[1][0]]
assert f"requests:  {LIMIT}, extra frames: {extra}\n" in summary

# The replay has the extra frames too, and each comes out once.
recordings |= stations.replay(frames, {i for i in first if frames[i][:2] not in requested})
run(both(f"{url}/replay"), "filled", "--fill", "joined")
intact = first | recordings["replay/a"].intact | recordings["replay/b"].intact
sent = b"".join(frames[i].content for i in sorted(intact))
assert pathlib.Path("filled/frames.bin").read_bytes() == sent
