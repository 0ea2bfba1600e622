#!/usr/bin/env python3
# A station that announces an index of a terabyte has failed, and mustn't crash the program. Only a
# real socket shows this, since the memory is reserved when the body's first byte arrives.
import http.server
import os
import sys

sys.dont_write_bytecode = True
from harness import both, run, stations


class Handler(http.server.BaseHTTPRequestHandler):
    def do_GET(self):
        self.send_response(200)
        self.send_header("Content-Length", str(10**12))
        self.end_headers()
        self.wfile.write(b"{")

    def log_message(self, *_):
        pass


done = run(both(stations.serve(Handler)), "out", exit_code=3)
assert "can't read index.json: the response was too large" in done.stderr, done.stderr
assert not os.path.exists("out")
