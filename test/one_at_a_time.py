#!/usr/bin/env python3
# Runs the built program with --one-at-a-time against servers that take one caller at a time. Only
# real sockets show a connection that's left open. FRAMES sets the length of the long pass.
import http.server
import pathlib
import random
import sys
import threading
import time

sys.dont_write_bytecode = True
from harness import frame_count, run, stations

frames, _, recordings = stations.simulate(6000)
recordings |= stations.replay(frames, recordings["a"].intact | recordings["b"].intact)
Ordinary = stations.handler(recordings, [])
turn = threading.Lock()
refused = []


class OneConnection(Ordinary):
    """Keeps to a connection until the caller closes it, and all such servers wait for that."""

    def handle(self):
        with turn:
            super().handle()
            self.rfile.read()


class OneCall(Ordinary):
    """Answers 503 while it's busy with another call."""

    def do_GET(self):
        if not turn.acquire(blocking=False):
            refused.append(self.path)
            return self.reply(503, b"")

        time.sleep(0.001)
        turn.release()
        super().do_GET()


def results(servers, prefix, out, *options):
    """Returns the summary and OUT's files."""
    done = run([f"{servers[0]}/{prefix}a", f"{servers[1]}/{prefix}b"], out, *options, timeout=50)
    assert (done.stderr, refused) == ("", []), (done, len(refused))
    return done.stdout, {path.name: path.read_bytes() for path in pathlib.Path(out).iterdir()}


def run_demo(servers, name, *options):
    first = results(servers, "", name, *options)
    return first, results(servers, "replay/", f"{name}-filled", "--fill", name, *options)


ordinary = [stations.serve(Ordinary)] * 2
busy = [stations.serve(OneCall)] * 2
single = [stations.serve(OneConnection, server_class=http.server.HTTPServer) for _ in "ab"]

expected = run_demo(ordinary, "ordinary")
assert expected[0][0].startswith("frames:    5946 recovered, 2997 from a and 2949 from b\n")
assert expected[1][0].endswith("filled:    53 of 54\n")
for name, servers in [("one-server", single[:1] * 2), ("two-servers", single), ("busy", busy)]:
    assert run_demo(servers, name, "--one-at-a-time") == expected, name

# Each station loses a tenth of this pass, so it takes thousands of calls.
rng = random.Random(1)
frames, _ = stations.transmit(frame_count(60_000), rng)
for name in "ab":
    heard = [frame for frame in frames if rng.random() < 0.9]
    recordings[f"long/{name}"] = stations.record(heard, 0, 1, 0, rng)

expected = results(ordinary, "long/", "long")
assert results(busy, "long/", "long-busy", "--one-at-a-time") == expected
