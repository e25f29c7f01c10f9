#!/usr/bin/env python3
"""Sends signals to the built program, $PROGRAM, while it's busy. That takes real time."""
import json
import os
import signal
import subprocess
import sys
import time
from pathlib import Path

sys.dont_write_bytecode = True
sys.path.insert(0, str(Path(__file__).resolve().parent.parent / "demo"))
import gateway
from gateway import DAY, Fridge

PROGRAM, PORT = os.environ["PROGRAM"], int(os.environ["PORT"])
LIMITS = {"max_total_minutes": 300, "max_continuous_minutes": 200}
ALARMS = [{"name": f"over-{n}", "above_celsius": n, **LIMITS} for n in range(8, 13)]


def site_of(fridges, days):
    """Its feed is empty."""
    site = gateway.Site(copies=0, days=days, period=DAY)
    site.fridges = fridges
    return site


def start(name, site, port, allowance=0):
    job = site.job(allowance)
    job["customers"] = [{**job["customers"][0], "alarms": ALARMS}]
    Path(f"{name}.json").write_text(json.dumps(job))
    url = f"http://127.0.0.1:{port}"
    arguments = [PROGRAM, f"{name}.json", "--gateway", url, "--state", name]
    with open(f"{name}.log", "w") as log:
        return subprocess.Popen(arguments, stdout=subprocess.PIPE, stderr=log, text=True)


def stop(worker, site, number):
    """Returns the report's lines, which have to be there for every unit within 10 seconds."""
    with worker:
        began = time.time()
        worker.send_signal(number)
        lines = [json.loads(line) for line in worker.communicate(timeout=60)[0].splitlines()]
    assert [line["unit"] for line in lines] == list(site.fridges), f"{len(lines)} lines"
    assert worker.returncode == -number and time.time() - began < 10, worker.returncode
    return lines


def reports_on_units_that_are_slow_to_judge():
    site = site_of({f"gappy-{n}": Fridge() for n in range(30)}, days=9)
    summaries = []
    for day in range(0, site.length, DAY):
        summaries.append({**site.times((day, day + DAY)), "low": -2, "high": 13, "missing": 600})
        for minute in (day + 250, day + 650, day + 1100):
            summaries.append({**site.times((minute, minute + 10)), "low": 5, "high": 5, "missing": 0})
    site.feed = [json.dumps({"unit": unit, "summaries": summaries}) for unit in site.fridges]
    gateway.serve(site, PORT)
    worker = start("gappy", site, PORT)
    time.sleep(1)
    lines = stop(worker, site, signal.SIGTERM)
    assert all(line["verdict"] == "unknown" for line in lines)
    assert lines[-1]["reason"] == "stopped_early", lines[-1]


reports_on_units_that_are_slow_to_judge()
