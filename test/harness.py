"""What the scripts share: the demo's stations, running the built program, and reading its files."""
import json
import os
import pathlib
import subprocess
import sys
import time

sys.path.insert(0, str(pathlib.Path(__file__).resolve().parent.parent / "demo"))
import stations


def frame_count(usual):
    """Returns the length of a script's long pass, which FRAMES can set."""
    return int(os.environ.get("FRAMES", usual))


def run(urls, out, *options, exit_code=0, timeout=None):
    """Runs the program on two stations, prints how long it took, and returns the finished run."""
    command = [os.environ["PROGRAM"], *urls, out, *options]
    started = time.monotonic()
    done = subprocess.run(command, capture_output=True, text=True, timeout=timeout)
    print(f"{out} took {time.monotonic() - started:.1f} s\n{done.stdout}")
    assert done.returncode == exit_code, done
    return done


def both(folder):
    """Returns the URLs of the two stations below this one."""
    return f"{folder}/a", f"{folder}/b"


def read(out, name):
    with open(f"{out}/{name}.jsonl") as lines:
        return [json.loads(line) for line in lines]


def place(label):
    """Returns the boot and the number of the frame with this name, which has to be well formed."""
    boot, cycle, counter = map(int, label.split("/"))
    assert label == f"{boot}/{cycle}/{counter % 65_536}", label
    return boot, cycle * 65_536 + counter


def requests_of(out):
    return [(place(each["from"]), place(each["until"])) for each in read(out, "requests")]


def gaps_between(frames):
    """Returns the ranges that should be requested if just these frames are recovered."""
    ends = [((f.boot, f.number + 1), (g.boot, g.number)) for f, g in zip(frames, frames[1:])]
    return [(start, end) for start, end in ends if start != end]


def record_at_both(frames, heard, rng):
    """Returns two recordings of the frames with these indexes, and the indexes that are intact."""
    recordings = {name: stations.record([frames[i] for i in heard], 0, 1, 0, rng) for name in "ab"}
    intact = {heard[i] for each in recordings.values() for i in each.intact}
    assert {0, len(frames) - 1} <= intact, "the scripts suppose that both ends were heard"
    return recordings, intact
