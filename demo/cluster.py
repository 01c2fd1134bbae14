"""Serves a made-up busy cluster on this machine for as long as one command runs.

usage: python3 demo/cluster.py [--machines N] [--waiting N] [--divided] COMMAND...
"""
import argparse
import datetime
import http.server
import json
import os
import random
import subprocess
import sys
import threading
import urllib.parse

PAGE_SIZE = 500
MINUTE, HOUR = 60, 3600


def make_cluster(machine_count, waiting_count):
    """Returns the same cluster each time, with its times counted from now."""
    rng = random.Random(1)
    now = datetime.datetime.now(datetime.timezone.utc)

    def moment(seconds):
        return (now + datetime.timedelta(seconds=seconds)).isoformat()

    def demand(sizes):
        processors = rng.choice(sizes)
        return {
            "processors": processors,
            "memory_mb": processors * rng.choice([1024, 2048, 4096]),
            "time_limit_seconds": rng.randrange(30, 24 * 60) * MINUTE,
        }

    names = [f"n{number}" for number in range(machine_count)]
    running, waiting = [], []
    for name in names:
        free = 64
        while free > 0:
            job = demand([size for size in (4, 8, 16, 32) if size <= free])
            free -= job["processors"]
            ran = rng.randrange(job["time_limit_seconds"] // MINUTE) * MINUTE
            running.append({"id": len(running), "started": moment(-ran), "machines": [name], **job})

    for number in range(waiting_count):
        is_wide = rng.random() < 0.1
        waiting.append({
            "id": len(running) + number,
            "priority": rng.randrange(1000),
            "submitted": moment(-rng.randrange(48 * HOUR)),
            "machine_count": rng.choice([2, 4, 8, 16, 32]) if is_wide else 1,
            **demand([64] if is_wide else [1, 2, 4, 8, 16, 32]),
        })

    return {
        "machines": [{"name": name, "processors": 64, "memory_mb": 256 * 1024} for name in names],
        "maintenance": [{"start": moment(4 * HOUR), "end": moment(12 * HOUR)}],
        "reservations": [],
        "running": running,
        "waiting": waiting,
    }


def divide(cluster):
    """Puts a quarter of the work in gpu, the rest in batch, and reserves four machines."""
    now = datetime.datetime.now(datetime.timezone.utc)
    for number, machine in enumerate(cluster["machines"]):
        machine["partitions"] = ["gpu" if number % 4 == 0 else "batch"]
    for number, job in enumerate(cluster["waiting"]):
        job["partition"] = "gpu" if number % 4 == 0 else "batch"

    reserved = [machine["name"] for machine in cluster["machines"][-4:]]
    cluster["running"] = [job for job in cluster["running"] if job["machines"][0] not in reserved]
    end = now + datetime.timedelta(minutes=100)
    cluster["reservations"] = [
        {"name": "class", "start": now.isoformat(), "end": end.isoformat(), "machines": reserved}
    ]
    return cluster


def run_against(cluster, command, **options):
    """Runs the command with one server standing in for both of the cluster's."""

    class Handler(http.server.BaseHTTPRequestHandler):
        def do_GET(self):
            url = urllib.parse.urlsplit(self.path)
            query = dict(urllib.parse.parse_qsl(url.query))
            name = url.path.lstrip("/")
            if name == "jobs":
                after = int(query.get("after", -1))
                items = [job for job in cluster[query["state"]] if job["id"] > after][:PAGE_SIZE]
            else:
                items = cluster[name]

            body = json.dumps({name: items}).encode()
            self.send_response(200)
            self.send_header("Content-Length", str(len(body)))
            self.end_headers()
            self.wfile.write(body)

        def log_message(self, *_):
            pass

    with http.server.HTTPServer(("127.0.0.1", 0), Handler) as server:
        threading.Thread(target=server.serve_forever, daemon=True).start()
        url = f"http://127.0.0.1:{server.server_port}"
        settings = {**os.environ, "QUEUE_URL": url, "MACHINES_URL": url}
        try:
            return subprocess.run(command, env=settings, **options)
        finally:
            server.shutdown()


if __name__ == "__main__":
    parser = argparse.ArgumentParser()
    parser.add_argument("--machines", type=int, default=40)
    parser.add_argument("--waiting", type=int, default=300)
    parser.add_argument("--divided", action="store_true")
    parser.add_argument("command", nargs=argparse.REMAINDER)
    args = parser.parse_args()
    cluster = make_cluster(args.machines, args.waiting)
    sys.exit(run_against(divide(cluster) if args.divided else cluster, args.command).returncode)
