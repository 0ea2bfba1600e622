#!/usr/bin/env python3
# Runs the built program over a real socket on a long pass of which the stations heard almost
# nothing, and fills it from the replay. FRAMES sets the length of the pass.
import json
import os
import pathlib
import random
import subprocess
import sys
import time

sys.dont_write_bytecode = True
sys.path.insert(0, str(pathlib.Path(__file__).resolve().parent.parent / "demo"))
import stations

rng = random.Random(1)
frames, messages = stations.transmit(int(os.environ.get("FRAMES", 300_000)), rng)
heard = [*range(0, len(frames) - 1, 1000), len(frames) - 1]
recordings = {name: stations.record([frames[i] for i in heard], 0, 1, 0, rng) for name in "ab"}
first = {heard[i] for each in recordings.values() for i in each.intact}
assert {0, len(frames) - 1} <= first, "the checks below suppose that both ends were heard"

recordings |= stations.replay(frames, first)
port = int(os.environ["PORT"])
stations.serve(recordings, port)

url = f"http://127.0.0.1:{port}"
program = os.environ["PROGRAM"]
subprocess.run([program, f"{url}/a", f"{url}/b", "first"], check=True)
command = [program, f"{url}/replay/a", f"{url}/replay/b", "out", "--fill", "first"]
started = time.monotonic()
subprocess.run(command, check=True)
print(f"replaying {len(frames)} frames took {time.monotonic() - started:.1f} s")


def read(name):
    with open(f"out/{name}.jsonl") as lines:
        return [json.loads(line) for line in lines]


def label(boot, number):
    return f"{boot}/{number // 65_536}/{number % 65_536}"


# The replay runs through every cycle, so order leaves no doubt about any frame.
intact = first | recordings["replay/a"].intact | recordings["replay/b"].intact
kept = [frames[i] for i in sorted(intact)]
assert pathlib.Path("out/frames.bin").read_bytes() == b"".join(frame.content for frame in kept)
assert read("conflicts") == []

spans = [(m, range(m.first, m.last + 1)) for m in messages]
assert [(m["first_frame"], m["hex"], "new" in m) for m in read("messages")] == [
    (label(*frames[m.first][:2]), m.body.hex(), not first.issuperset(span))
    for m, span in spans
    if intact.issuperset(span)
]

ends = [(label(f.boot, f.number + 1), label(g.boot, g.number)) for f, g in zip(kept, kept[1:])]
assert [(r["from"], r["until"]) for r in read("requests")] == [(a, b) for a, b in ends if a != b]
