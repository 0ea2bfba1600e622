#!/usr/bin/env python3
# Runs the built program with --max-requests over a real socket, on a long pass that lacks about
# every third frame, and fills it from the replay of the joined list. FRAMES sets the pass's length.
import json
import os
import pathlib
import random
import subprocess
import sys
import time

sys.dont_write_bytecode = True
sys.path.insert(0, str(pathlib.Path(__file__).resolve().parent.parent / "demo"))
import stations

LIMIT = 100

rng = random.Random(1)
frames, _ = stations.transmit(int(os.environ.get("FRAMES", 300_000)), rng)
heard = [i for i in range(len(frames)) if i in (0, len(frames) - 1) or rng.random() < 2 / 3]
recordings = {name: stations.record([frames[i] for i in heard], 0, 1, 0, rng) for name in "ab"}
first = {heard[i] for each in recordings.values() for i in each.intact}
assert {0, len(frames) - 1} <= first, "the checks below suppose that both ends were heard"

port = int(os.environ["PORT"])
stations.serve(recordings, port)


def run(prefix, out, *options):
    urls = [f"http://127.0.0.1:{port}/{prefix}{name}" for name in "ab"]
    started = time.monotonic()
    command = [os.environ["PROGRAM"], *options, *urls, out]
    summary = subprocess.run(command, check=True, stdout=subprocess.PIPE, text=True).stdout
    print(f"{out} took {time.monotonic() - started:.1f} s\n{summary}")
    return summary


def place(label):
    boot, cycle, counter = map(int, label.split("/"))
    return boot, cycle * 65_536 + counter


def requests_of(out):
    with open(f"{out}/requests.jsonl") as lines:
        return [(place(r["from"]), place(r["until"])) for r in map(json.loads, lines)]


def places_in(ranges):
    within_a_boot = [(start, end) for start, end in ranges if start[0] == end[0]]
    return {(boot, n) for (boot, start), (_, end) in within_a_boot for n in range(start, end)}


run("", "plain")
summary = run("", "joined", "--max-requests", str(LIMIT))
for name in ["messages.jsonl", "conflicts.jsonl", "frames.bin"]:
    assert pathlib.Path("joined", name).read_bytes() == pathlib.Path("plain", name).read_bytes()

# The extra frames are the shortest runs between the gaps, and the restart's range is as it was.
gaps, joined = requests_of("plain"), requests_of("joined")
runs = sorted(b[0][1] - a[1][1] for a, b in zip(gaps, gaps[1:]) if a[0][0] == b[1][0])
extra = sum(runs[: len(gaps) - LIMIT])
missing, requested = places_in(gaps), places_in(joined)
assert len(joined) == LIMIT and missing <= requested and len(requested - missing) == extra
assert [r for r in joined if r[0][0] != r[1][0]] == [r for r in gaps if r[0][0] != r[1][0]]
assert f"requests:  {LIMIT}, extra frames: {extra}\n" in summary

# The replay has the extra frames too, and each comes out once.
recordings |= stations.replay(frames, {i for i in first if frames[i][:2] not in requested})
run("replay/", "filled", "--fill", "joined")
intact = first | recordings["replay/a"].intact | recordings["replay/b"].intact
sent = b"".join(frames[i].content for i in sorted(intact))
assert pathlib.Path("filled/frames.bin").read_bytes() == sent
