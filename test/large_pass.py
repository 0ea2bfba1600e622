#!/usr/bin/env python3
# Runs the built program over a real socket on a long pass, with several wraps and a restart, and
# compares its files with what the simulated satellite sent. FRAMES sets the length of the pass.
import json
import os
import pathlib
import subprocess
import sys
import time

sys.dont_write_bytecode = True
sys.path.insert(0, str(pathlib.Path(__file__).resolve().parent.parent / "demo"))
import stations

frames, messages, recordings = stations.simulate(int(os.environ.get("FRAMES", 300_000)))
port = int(os.environ["PORT"])
served = stations.serve(recordings, port)

url = f"http://127.0.0.1:{port}"
started = time.monotonic()
subprocess.run([os.environ["PROGRAM"], f"{url}/a", f"{url}/b", "out"], check=True)
print(f"{len(frames)} frames took {time.monotonic() - started:.1f} s and {len(served)} requests")


def read(name):
    with open(f"out/{name}.jsonl") as lines:
        return [json.loads(line) for line in lines]


def place(label):
    boot, cycle, counter = map(int, label.split("/"))
    return boot, cycle * 65_536 + counter


places = [(frame.boot, frame.number) for frame in frames]
intact = recordings["a"].intact | recordings["b"].intact
assert {0, len(frames) - 1} <= intact, "the checks below suppose that both ends were heard"
assert read("conflicts") == []

# Each message whose frames all survived comes out, once and in order, and no other does.
whole = [m for m in messages if intact.issuperset(range(m.first, m.last + 1))]
assert 0 < len(whole) < len(messages)
assert [(place(m["first_frame"]), place(m["last_frame"]), m["hex"]) for m in read("messages")] == [
    (places[m.first], places[m.last], m.body.hex()) for m in whole
]

# There's a request for each gap between the frames that survived.
kept = [places[i] for i in sorted(intact)]
gaps = [((boot, n + 1), after) for (boot, n), after in zip(kept, kept[1:]) if after != (boot, n + 1)]
assert [(place(r["from"]), place(r["until"])) for r in read("requests")] == gaps

# Beyond one copy of each frame, no more is fetched than there were damaged copies.
fetched = sum(end - start for _, start, end in served) // stations.FRAME_SIZE
damaged = sum(len(r.content) // stations.FRAME_SIZE - len(r.intact) for r in recordings.values())
assert len(intact) <= fetched <= len(intact) + damaged, (len(intact), fetched, damaged)
