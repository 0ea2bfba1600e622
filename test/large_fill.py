#!/usr/bin/env python3
# Runs the built program over a real socket on a long pass of which the stations heard almost
# nothing, and fills it from the replay. FRAMES sets the length of the pass.
import pathlib
import random
import sys

sys.dont_write_bytecode = True
from harness import (
    both, frame_count, gaps_between, place, read, record_at_both, requests_of, run, stations,
)

rng = random.Random(1)
frames, messages = stations.transmit(frame_count(300_000), rng)
heard = [*range(0, len(frames) - 1, 1000), len(frames) - 1]
recordings, first = record_at_both(frames, heard, rng)
recordings |= stations.replay(frames, first)

url = stations.serve(stations.handler(recordings, []))
run(both(url), "first")
run(both(f"{url}/replay"), "out", "--fill", "first")

# The replay runs through every cycle, so order leaves no doubt about any frame.
intact = first | recordings["replay/a"].intact | recordings["replay/b"].intact
kept = [frames[i] for i in sorted(intact)]
assert pathlib.Path("out/frames.bin").read_bytes() == b"".join(frame.content for frame in kept)
assert read("out", "conflicts") == []

spans = [(m, range(m.first, m.last + 1)) for m in messages]
assert [(place(m["first_frame"]), m["hex"], "new" in m) for m in read("out", "messages")] == [
    (frames[m.first][:2], m.body.hex(), not first.issuperset(span))
    for m, span in spans
    if intact.issuperset(span)
]

assert requests_of("out") == gaps_between(kept)
