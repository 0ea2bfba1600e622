"""Simulates a pass, and serves two stations' recordings of it on the loopback address.

    python3 demo/stations.py [PORT]

The stations are at /a and /b, and their recordings of the replay of what that pass lacks are at
/replay/a and /replay/b. The server stops by itself after ten minutes.
"""
import collections
import http.server
import json
import random
import struct
import sys
import threading
import time
import zlib

DATA_SIZE = 248
FRAME_SIZE = DATA_SIZE + 8
PERIOD_US = 10_000
START_US = 1_800_000_000_000_000

Frame = collections.namedtuple("Frame", "boot number time_us content")
Message = collections.namedtuple("Message", "first last body")  # The ends are indexes of frames.
Recording = collections.namedtuple("Recording", "index content intact")


def transmit(frame_count, rng):
    """Returns the frames and the messages of a pass that soon wraps, and restarts halfway."""
    frames, messages = [], []
    time_us = START_US
    boots = [(65_000, frame_count // 2), (0, frame_count - frame_count // 2)]
    for boot, (first_number, count) in enumerate(boots):
        stream, starts = bytearray(), {}
        while len(stream) < count * DATA_SIZE:
            start = len(stream)
            starts.setdefault(start // DATA_SIZE, start % DATA_SIZE)
            body = rng.randbytes(rng.choice([0, 20, 75, 300, 900]))
            stream += struct.pack(">H", len(body)) + body
            if body and len(stream) <= count * DATA_SIZE:
                ends = (len(frames) + at // DATA_SIZE for at in (start, len(stream) - 1))
                messages.append(Message(*ends, body))

        for i in range(count):
            content = struct.pack(">HH", (first_number + i) % 65_536, starts.get(i, 0xFFFF))
            content += stream[i * DATA_SIZE : (i + 1) * DATA_SIZE]
            content += struct.pack(">I", zlib.crc32(content))
            frames.append(Frame(boot, first_number + i, time_us, content))
            time_us += PERIOD_US

        time_us += 3_000_000
    return frames, messages


def record(frames, rises, sets, clock_error_us, rng):
    """Returns what a station hears between two fractions of the pass. It hears best midway."""
    entries, content, intact = [], bytearray(), set()
    first, end = int(rises * len(frames)), int(sets * len(frames))
    for i in range(first, end):
        height = 1 - abs(2 * (i - first) / (end - first) - 1)
        risk = 0.001 + 0.02 * (1 - height) ** 2
        if rng.random() < risk:
            continue

        heard = bytearray(frames[i].content)
        if rng.random() < risk:
            heard[rng.randrange(FRAME_SIZE)] ^= 1 << rng.randrange(8)
        else:
            intact.add(i)
        content += heard
        entries.append({
            "time_us": frames[i].time_us + clock_error_us + rng.randrange(2000),
            "counter": int.from_bytes(heard[:2], "big"),
            "quality": int(20 + 75 * height) + rng.randrange(5),
            "checksum": int.from_bytes(heard[-4:], "big"),
        })

    index = {"frame_size": FRAME_SIZE, "frame_period_us": PERIOD_US, "frames": entries}
    return Recording(json.dumps(index).encode(), bytes(content), intact)


def simulate(frame_count):
    rng = random.Random(1)
    frames, messages = transmit(frame_count, rng)
    recordings = {"a": record(frames, 0, 0.7, 0, rng), "b": record(frames, 0.3, 1, 35_000, rng)}
    return frames, messages, recordings


def replay(frames, recovered):
    """Returns the recordings of a replay of the gaps between these frames, except at a restart.

    As in the first pass, `intact` has indexes of `frames`."""
    rng = random.Random(2)
    kept = sorted(recovered)
    gaps = [(i, j) for i, j in zip(kept, kept[1:]) if frames[i].boot == frames[j].boot]
    requested = [k for i, j in gaps for k in range(i + 1, j)]
    start_us = frames[-1].time_us + 5_400_000_000
    sent = [frames[k]._replace(time_us=start_us + i * PERIOD_US) for i, k in enumerate(requested)]
    recordings = {"a": record(sent, 0, 0.7, 0, rng), "b": record(sent, 0.3, 1, 35_000, rng)}
    return {
        f"replay/{station}": each._replace(intact={requested[i] for i in each.intact})
        for station, each in recordings.items()
    }


def handler(recordings, served):
    """Returns a class that serves the recordings, and adds each (station, start, end) to a list."""

    class Handler(http.server.BaseHTTPRequestHandler):
        protocol_version = "HTTP/1.1"
        disable_nagle_algorithm = True

        def do_GET(self):
            station, _, name = self.path[1:].rpartition("/")
            if station in recordings and name == "index.json":
                self.reply(200, recordings[station].index)
            elif station in recordings and name == "frames.bin" and "Range" in self.headers:
                content = recordings[station].content
                first, last = map(int, self.headers["Range"].removeprefix("bytes=").split("-"))
                served.append((station, first, last + 1))
                self.reply(206, content[first : last + 1], f"bytes {first}-{last}/{len(content)}")
            else:
                self.reply(404, b"")

        def reply(self, status, body, content_range=None):
            self.send_response(status)
            self.send_header("Content-Length", str(len(body)))
            if content_range:
                self.send_header("Content-Range", content_range)
            self.end_headers()
            self.wfile.write(body)

        def log_message(self, *_):
            pass

    return Handler


class Server(http.server.ThreadingHTTPServer):
    request_queue_size = 64

    def handle_error(self, request, address):
        # A client hangs up on one station when the other has failed. Python aborts if a thread is
        # still reporting that as it exits.
        if not isinstance(sys.exc_info()[1], ConnectionError):
            super().handle_error(request, address)


def serve(handler, port=0, server_class=Server):
    """Serves in the background, on a free port unless one is given, and returns the URL."""
    server = server_class(("127.0.0.1", port), handler)
    threading.Thread(target=server.serve_forever, daemon=True).start()
    return f"http://127.0.0.1:{server.server_port}"


if __name__ == "__main__":
    port = int(sys.argv[1]) if len(sys.argv) > 1 else 8017
    frames, _, recordings = simulate(6000)
    recordings |= replay(frames, recordings["a"].intact | recordings["b"].intact)
    url = serve(handler(recordings, []), port)
    print(f"The stations are {url}/a and {url}/b", flush=True)
    time.sleep(600)
