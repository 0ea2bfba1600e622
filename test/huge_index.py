#!/usr/bin/env python3
# A station that announces an index of a terabyte has failed, and mustn't crash the program. Only a
# real socket shows this, since the memory is reserved when the body's first byte arrives.
import http.server
import os
import subprocess
import threading


class Handler(http.server.BaseHTTPRequestHandler):
    def do_GET(self):
        self.send_response(200)
        self.send_header("Content-Length", str(10**12))
        self.end_headers()
        self.wfile.write(b"{")

    def log_message(self, *_):
        pass


port = int(os.environ["PORT"])
server = http.server.ThreadingHTTPServer(("127.0.0.1", port), Handler)
threading.Thread(target=server.serve_forever, daemon=True).start()

url = f"http://127.0.0.1:{port}"
command = [os.environ["PROGRAM"], f"{url}/a", f"{url}/b", "out"]
run = subprocess.run(command, capture_output=True, text=True)
assert run.returncode == 3, run.returncode
assert "can't read index.json: the response was too large" in run.stderr, run.stderr
assert not os.path.exists("out")
