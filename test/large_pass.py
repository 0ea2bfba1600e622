#!/usr/bin/env python3
# Runs the built program over a real socket on a long pass, with several wraps and a restart, and
# compares its files with what the simulated satellite sent. FRAMES sets the length of the pass.
import sys

sys.dont_write_bytecode = True
from harness import both, frame_count, gaps_between, place, read, requests_of, run, stations

frames, messages, recordings = stations.simulate(frame_count(300_000))
served = []
run(both(stations.serve(stations.handler(recordings, served))), "out")
print(f"{len(frames)} frames took {len(served)} calls")

places = [(frame.boot, frame.number) for frame in frames]
intact = recordings["a"].intact | recordings["b"].intact
assert {0, len(frames) - 1} <= intact, "the checks below suppose that both ends were heard"
assert read("out", "conflicts") == []

# Each message whose frames all survived comes out, once and in order, and no other does.
whole = [m for m in messages if intact.issuperset(range(m.first, m.last + 1))]
assert 0 < len(whole) < len(messages)
saved = read("out", "messages")
assert [(place(m["first_frame"]), place(m["last_frame"]), m["hex"]) for m in saved] == [
    (places[m.first], places[m.last], m.body.hex()) for m in whole
]

# There's a request for each gap between the frames that survived.
assert requests_of("out") == gaps_between([frames[i] for i in sorted(intact)])

# Beyond one copy of each frame, no more is fetched than there were damaged copies.
fetched = sum(end - start for _, start, end in served) // stations.FRAME_SIZE
damaged = sum(len(r.content) // stations.FRAME_SIZE - len(r.intact) for r in recordings.values())
assert len(intact) <= fetched <= len(intact) + damaged, (len(intact), fetched, damaged)
