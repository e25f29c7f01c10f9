#!/usr/bin/env python3
"""A stand-in for the maker's gateway, with simulated refrigerators behind it.

It writes a job file for the days that have just ended, and serves until its time is up.
"""
import argparse
import json
import threading
import time
from dataclasses import dataclass
from datetime import datetime, timezone
from http.server import BaseHTTPRequestHandler, ThreadingHTTPServer
from urllib.parse import parse_qs, urlparse

DAY = 1440
PAGE = 1000


@dataclass
class Fridge:
    """It's at 5 degrees, unless it's warm or cold. Spans are in minutes from the window's start."""

    warm: tuple = (0, 0)
    cold: tuple = (0, 0)
    unrecorded: tuple = (0, 0)
    memory: int = 60 * DAY
    sleep_seconds: float = 0
    reply_seconds: float = 0.05
    customer: str = "Riverside Clinic"


CUSTOMERS = {
    "Riverside Clinic": {"max_total_minutes": 60, "max_continuous_minutes": 30},
    "Hilltop Pharmacy": {
        "alarms": [
            {"name": "freeze", "below_celsius": -0.5, "max_continuous_minutes": 60},
            {"name": "heat", "above_celsius": 8, "max_continuous_minutes": 600},
        ]
    },
}

KINDS = {
    "steady": Fridge(),
    "door-opened": Fridge(warm=(600, 606)),
    "power-cut": Fridge(warm=(700, 745)),
    "sleepy": Fridge(warm=(200, 210), sleep_seconds=2),
    "slow": Fridge(warm=(0, 400), reply_seconds=1.5),
    "sensor-gap": Fridge(unrecorded=(300, 400)),
    "forgetful": Fridge(warm=(100, 105), memory=120),
    "warm-spell": Fridge(warm=(100, 220), customer="Hilltop Pharmacy"),
    "frozen": Fridge(cold=(100, 200), customer="Hilltop Pharmacy"),
}


def overlap(a, b):
    return (max(a[0], b[0]), min(a[1], b[1]))


def size(span):
    return max(span[1] - span[0], 0)


class Site:
    def __init__(self, copies, days, period):
        self.began = time.time()
        self.length = days * DAY
        self.period = period
        self.start = int(self.began // 60) - 60 - self.length
        self.fridges = {
            name if copies == 1 else f"{name}-{n}": fridge
            for customer in CUSTOMERS
            for n in range(copies)
            for name, fridge in KINDS.items()
            if fridge.customer == customer
        }
        self.pieces_sent = 0
        self.lock = threading.Lock()
        self.feed = []
        for start in range(0, self.length, period):
            self.feed += [self.message(unit, [(start, start + period)]) for unit in self.fridges]

    def times(self, span):
        start, end = (stamp((self.start + minute) * 60) for minute in span)
        return {"from": start, "to": end}

    def minute(self, text):
        moment = datetime.fromisoformat(text.replace("Z", "+00:00"))
        return int(moment.timestamp() // 60) - self.start

    def summary(self, fridge, span):
        missing = size(overlap(span, fridge.unrecorded))
        warm = size(overlap(span, fridge.warm))
        cold = size(overlap(span, fridge.cold))
        usual = size(span) - missing - warm - cold
        readings = [-2.0] * (cold > 0) + [5.0] * (usual > 0) + [11.5] * (warm > 0)
        extremes = {"low": readings[0], "high": readings[-1]} if readings else {}
        return {**self.times(span), **extremes, "missing": missing}

    def message(self, unit, spans, **more):
        summaries = [self.summary(self.fridges[unit], span) for span in spans]
        return json.dumps({"unit": unit, "summaries": summaries, **more})

    def job(self, allowance):
        customers = [
            {
                "name": name,
                "safe_celsius": {"low": 2, "high": 8},
                **limits,
                "units": [
                    {"id": id, "memory_minutes": fridge.memory}
                    for id, fridge in self.fridges.items()
                    if fridge.customer == name
                ],
            }
            for name, limits in CUSTOMERS.items()
        ]
        return {**self.times((0, self.length)), "allowance": allowance, "customers": customers}

    def page(self, after):
        messages = self.feed[after : after + PAGE]
        position = after + len(messages)
        has_more = json.dumps(position < len(self.feed))
        return f'{{"messages":[{",".join(messages)}],"next":{position},"has_more":{has_more}}}'

    def relay(self, request):
        fridge = self.fridges.get(request["unit"])
        if fridge is None:
            return 404, "{}"
        wakes_at = self.began + fridge.sleep_seconds
        if time.time() < wakes_at:
            return 409, json.dumps({"wakes_at": stamp(wakes_at + 1)})

        start, end, count = self.minute(request["from"]), self.minute(request["to"]), request["pieces"]
        cuts = [start + (end - start) * i // count for i in range(count + 1)]
        oldest = int(time.time() // 60) - self.start - fridge.memory
        kept = [span for span in zip(cuts, cuts[1:]) if span[0] >= oldest]
        reply = self.message(request["unit"], kept, reply_to=self.times((start, end)))
        with self.lock:
            self.pieces_sent += count
        threading.Timer(fridge.reply_seconds, self.feed.append, [reply]).start()
        return 202, "{}"


def stamp(seconds):
    return datetime.fromtimestamp(seconds, timezone.utc).strftime("%Y-%m-%dT%H:%M:%SZ")


def serve(site, port):
    """Starts serving in the background, until the program ends."""

    class Handler(BaseHTTPRequestHandler):
        def do_GET(self):
            self.respond(200, site.page(int(parse_qs(urlparse(self.path).query)["after"][0])))

        def do_POST(self):
            self.respond(*site.relay(json.loads(self.rfile.read(int(self.headers["content-length"])))))

        def respond(self, status, body):
            self.send_response(status)
            self.send_header("content-type", "application/json")
            self.send_header("content-length", str(len(body)))
            self.send_header("connection", "close")
            self.end_headers()
            self.wfile.write(body.encode())

        def log_message(self, *_):
            pass

    class Server(ThreadingHTTPServer):
        request_queue_size = 64

    server = Server(("127.0.0.1", port), Handler)
    threading.Thread(target=server.serve_forever, daemon=True).start()


if __name__ == "__main__":
    parser = argparse.ArgumentParser(description=__doc__)
    parser.add_argument("job", help="where to write the job file")
    parser.add_argument("--port", type=int, default=8471)
    parser.add_argument("--seconds", type=float, default=60, help="how long to serve")
    options = parser.parse_args()

    site = Site(copies=1, days=1, period=720)
    serve(site, options.port)
    with open(options.job, "w") as file:
        json.dump(site.job(allowance=200), file, indent=2)
    time.sleep(options.seconds)
