#!/usr/bin/env python3
"""Runs the built program on replies whose form on the wire a fake server can't show."""
import gzip
import http.server
import json
import os
import subprocess
import threading

LISTS = {
    "jobs": [],
    "maintenance": [],
    "reservations": [],
    "machines": [{"name": "a", "processors": 30, "memory_mb": 30720}],
}


def run_with(encode, headers=()):
    """Each reply has no length, and ends when the connection closes."""
    asked = set()

    class Handler(http.server.BaseHTTPRequestHandler):
        def do_GET(self):
            asked.add((self.headers["Accept"], self.headers["Accept-Encoding"]))
            name = self.path[1:].partition("?")[0]
            self.send_response(200)
            for header in headers:
                self.send_header(*header)
            self.end_headers()
            self.wfile.write(encode(json.dumps({name: LISTS[name]}).encode()))

        def log_message(self, *_):
            pass

    with http.server.HTTPServer(("127.0.0.1", 0), Handler) as server:
        threading.Thread(target=server.serve_forever, daemon=True).start()
        url = f"http://127.0.0.1:{server.server_port}"
        settings = {**os.environ, "QUEUE_URL": url, "MACHINES_URL": url}
        command = [os.environ["PROGRAM"], "--lesson", "1h", "1:1G:10m"]
        run = subprocess.run(command, env=settings, capture_output=True, text=True, timeout=60)
        server.shutdown()

    assert asked == {("application/json", "gzip")}, asked
    return run


for run in [run_with(lambda body: body), run_with(gzip.compress, [("Content-Encoding", "gzip")])]:
    assert run.returncode == 0 and run.stdout.endswith("10m     10m   10m  recommended\n"), run

run = run_with(lambda body: body[:-1])
assert run.returncode == 3 and run.stdout == "" and "may be incomplete" in run.stderr, run
