#!/usr/bin/env python3
"""Runs the built program, $PROGRAM, against the demo's gateway, with real sockets and files."""
import fcntl
import gzip
import json
import os
import subprocess
import sys
import threading
import time
from http.server import BaseHTTPRequestHandler, HTTPServer
from pathlib import Path

sys.dont_write_bytecode = True
sys.path.insert(0, str(Path(__file__).resolve().parent.parent / "demo"))
import gateway

PROGRAM, PORT = os.environ["PROGRAM"], int(os.environ["PORT"])
EXPECTED = {
    "steady": "within_limits",
    "door-opened": "within_limits",
    "power-cut": "exceeded",
    "sleepy": "within_limits",
    "slow": "exceeded",
    "sensor-gap": "unknown",
    "forgetful": "unknown",
    "warm-spell": "within_limits",
    "frozen": "exceeded",
}


def command(name, port):
    url = f"http://127.0.0.1:{port}"
    return [PROGRAM, f"{name}.json", "--gateway", url, "--state", name, "--poll", "100ms"]


def start_site(name, port, allowance):
    site = gateway.Site(copies=1, days=1, period=720)
    Path(f"{name}.json").write_text(json.dumps(site.job(allowance)))
    gateway.serve(site, port)
    return site


def run_to_end(site, arguments):
    """Checks each line against what really happened, and returns the pieces that were charged."""
    run = subprocess.run(arguments, capture_output=True, text=True, timeout=300)
    assert run.returncode == 1, run.stderr[-2000:]
    lines = [json.loads(line) for line in run.stdout.splitlines()]
    assert [line["unit"] for line in lines] == list(site.fridges)
    for line in lines:
        assert line["verdict"] == EXPECTED[line["unit"].rstrip("-0123456789")], line
        fridge = site.fridges[line["unit"]]
        warm, cold, unrecorded = [fridge.warm], [fridge.cold], gateway.size(fridge.unrecorded)
        for found in [line] + line.get("alarms", []):
            spells = {"freeze": cold, "cold": cold, None: warm + cold}.get(found.get("name"), warm)
            out = sum(map(gateway.size, spells))
            for bounds in (found["total_minutes"], found["continuous_minutes"]):
                assert bounds["least"] <= out and out + unrecorded <= bounds["most"], line

            # The routine summaries alone vouch for every period before the trouble.
            starts = [start for start, end in spells + [fridge.unrecorded] if start < end]
            trouble = min(starts, default=site.length)
            assert trouble - trouble % site.period <= site.minute(found["safe_until"]) <= trouble, line
    return sum(line["pieces_spent"] for line in lines)


def explains_itself():
    assert "--gateway" in subprocess.check_output([PROGRAM, "--help"], text=True)
    run = subprocess.run(command("missing", PORT), capture_output=True, text=True)
    assert run.returncode == 2 and "no such file or folder" in run.stderr, run


def survives_a_kill():
    site = start_site("small", PORT, allowance=200)
    arguments = command("small", PORT) + ["--patience", "1s"]
    with subprocess.Popen(arguments, stdout=subprocess.DEVNULL, stderr=subprocess.DEVNULL) as first:
        while site.pieces_sent < 20 and first.poll() is None:
            time.sleep(0.01)
        first.kill()

    charged = run_to_end(site, arguments)
    assert site.pieces_sent <= charged <= 200, (site.pieces_sent, charged)


def drops_a_request_that_is_settled_while_it_is_paid_for():
    """The ledger is locked, as by a backup, from the first poll until the second has been heard."""
    site = start_site("locked", PORT + 3, allowance=200)
    page, relay, held, asked = site.page, site.relay, [], []

    def lock_then_settle(after):
        if held:
            site.feed.append(site.message("power-cut", [(700, 745)]))
            site.page = page
        else:
            held.append(open("locked/ledger.jsonl"))
            fcntl.flock(held[0], fcntl.LOCK_SH)
        return page(after)

    site.page = lock_then_settle
    site.relay = lambda request: asked.append(request["unit"]) or relay(request)
    pipes = {"stdout": subprocess.PIPE, "stderr": subprocess.PIPE, "text": True}
    with subprocess.Popen(command("locked", PORT + 3), **pipes) as worker:
        next(line for line in worker.stderr if line == '"power-cut": exceeded\n')
        held[0].close()
        report = worker.communicate(timeout=300)[0]

    assert "power-cut" not in asked, asked
    assert sum(json.loads(line)["pieces_spent"] for line in report.splitlines()) == site.pieces_sent


def reads_the_largest_page_past_its_bad_bytes():
    """The page comes with no length, plain and compressed, at 16 MB and at a byte more."""
    site = gateway.Site(copies=1, days=1, period=720)
    Path("bytes.json").write_text(json.dumps(site.job(allowance=0)))
    site.feed = ['{"unit":"other-#","summaries":[]}'] * 900 + site.feed
    page = site.page(0).encode()

    class Handler(BaseHTTPRequestHandler):
        def do_GET(self):
            self.send_response(200)
            if is_compressed:
                assert "gzip" in self.headers["accept-encoding"]
                self.send_header("content-encoding", "gzip")
            self.end_headers()
            self.wfile.write(gzip.compress(body) if is_compressed else body)

        def log_message(self, *_):
            pass

    server = HTTPServer(("127.0.0.1", PORT + 4), Handler)
    threading.Thread(target=server.serve_forever, daemon=True).start()
    for size, is_compressed in [(16 << 20, False), (16 << 20, True), ((16 << 20) + 1, True)]:
        body = page.replace(b"#", b"#" * (1 + size - len(page)), 1).replace(b"#", b"\xff")
        run = subprocess.run(command("bytes", PORT + 4), capture_output=True, text=True, timeout=300)
        if size > 16 << 20:
            assert run.returncode == 2 and run.stdout == "", run.stderr[-2000:]
        else:
            assert run.returncode == 3 and run.stderr.count("ignoring") == 900, run.stderr[-2000:]
            assert json.loads(run.stdout.splitlines()[0])["verdict"] == "within_limits"


def judges_a_large_fleet(name, port, allowance, change=None):
    """That's 1,287 units, each with a month of summaries at four a day."""
    site = gateway.Site(copies=143, days=30, period=360)
    job = site.job(allowance)
    if change:
        change(site, job)
    Path(f"{name}.json").write_text(json.dumps(job))
    gateway.serve(site, port)
    began = time.time()
    charged = run_to_end(site, command(name, port))
    assert charged == site.pieces_sent, (site.pieces_sent, charged)
    print(f"{name}: {len(site.fridges)} units took {charged} pieces and {time.time() - began:.1f} s")


def divide_in_part(site, _job):
    """Adds a piece from the middle of each period, so every unit is searched."""
    pieces = [(start + 120, start + 240) for start in range(0, site.length, 360)]
    site.feed += [site.message(unit, pieces) for unit in site.fridges]


def give_five_alarms(_site, job):
    """That's the most that a customer may have. Those that are added change no verdict."""
    limit = {"max_total_minutes": 300, "max_continuous_minutes": 200}
    more = [{"name": "cold", "below_celsius": 0, **limit}]
    more += [{"name": f"over-{n}", "above_celsius": n, **limit} for n in range(8, 12)]
    for customer in job["customers"]:
        customer["alarms"] = (customer.get("alarms", []) + more)[:5]


explains_itself()
survives_a_kill()
drops_a_request_that_is_settled_while_it_is_paid_for()
reads_the_largest_page_past_its_bad_bytes()
judges_a_large_fleet("plain", PORT + 1, allowance=20_000)
judges_a_large_fleet("divided", PORT + 2, allowance=20_000, change=divide_in_part)
judges_a_large_fleet("alarms", PORT + 5, allowance=30_000, change=give_five_alarms)
