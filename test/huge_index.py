#!/usr/bin/env python3
# A station that announces an index of a terabyte has failed, and mustn't crash the program. Only a
# real socket shows this, since the memory is reserved when the body's first byte arrives.
import http.server
import os
import subprocess
import sys
import threading


class Handler(http.server.BaseHTTPRequestHandler):
    def do_GET(self):
        self.send_response(200)
        self.send_header("Content-Length", str(10**12))
        self.end_headers()
        self.wfile.write(b"{")

    def log_message(self, *_):
        pass


class Server(http.server.ThreadingHTTPServer):
    def handle_error(self, request, address):
        # The client hangs up on one station when the other has failed. Python aborts if a thread is
        # still reporting that as it exits.
        if not isinstance(sys.exc_info()[1], ConnectionError):
            super().handle_error(request, address)


port = int(os.environ["PORT"])
server = Server(("127.0.0.1", port), Handler)
threading.Thread(target=server.serve_forever, daemon=True).start()

url = f"http://127.0.0.1:{port}"
command = [os.environ["PROGRAM"], f"{url}/a", f"{url}/b", "out"]
run = subprocess.run(command, capture_output=True, text=True)
assert run.returncode == 3, run.returncode
assert "can't read index.json: the response was too large" in run.stderr, run.stderr
assert not os.path.exists("out")
