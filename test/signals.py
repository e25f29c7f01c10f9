#!/usr/bin/env python3
"""Sends signals to the built program, $PROGRAM, while it's busy. That takes real time."""
import fcntl
import json
import os
import random
import signal
import subprocess
import sys
import threading
import time
from concurrent.futures import ThreadPoolExecutor
from pathlib import Path

sys.dont_write_bytecode = True
sys.path.insert(0, str(Path(__file__).resolve().parent.parent / "demo"))
import gateway
from gateway import DAY, Fridge

PROGRAM, PORT = os.environ["PROGRAM"], int(os.environ["PORT"])
LIMITS = {"max_total_minutes": 300, "max_continuous_minutes": 200}
ALARMS = [{"name": f"over-{n}", "above_celsius": n, **LIMITS} for n in range(8, 13)]


def site_of(fridges, days):
    """Its feed is empty."""
    site = gateway.Site(copies=0, days=days, period=DAY)
    site.fridges = fridges
    return site


def start(name, site, port, allowance=0):
    job = site.job(allowance)
    job["customers"] = [{**job["customers"][0], "alarms": ALARMS}]
    Path(f"{name}.json").write_text(json.dumps(job))
    url = f"http://127.0.0.1:{port}"
    arguments = [PROGRAM, f"{name}.json", "--gateway", url, "--state", name]
    with open(f"{name}.log", "w") as log:
        return subprocess.Popen(arguments, stdout=subprocess.PIPE, stderr=log, text=True)


def stop(worker, site, number):
    """Returns the report's lines, which have to be there for every unit within 10 seconds."""
    with worker:
        began = time.time()
        worker.send_signal(number)
        lines = [json.loads(line) for line in worker.communicate(timeout=60)[0].splitlines()]
    assert [line["unit"] for line in lines] == list(site.fridges), (worker.args[1], len(lines))
    assert worker.returncode == -number and time.time() - began < 10, worker.returncode
    return lines


def reports_on_units_that_are_slow_to_judge():
    site = site_of({f"gappy-{n}": Fridge() for n in range(30)}, days=9)
    summaries = []
    for day in range(0, site.length, DAY):
        summaries.append({**site.times((day, day + DAY)), "low": -2, "high": 13, "missing": 600})
        for minute in (day + 250, day + 650, day + 1100):
            summaries.append({**site.times((minute, minute + 10)), "low": 5, "high": 5, "missing": 0})
    site.feed = [json.dumps({"unit": unit, "summaries": summaries}) for unit in site.fridges]
    gateway.serve(site, PORT)
    worker = start("gappy", site, PORT)
    time.sleep(1)
    lines = stop(worker, site, signal.SIGTERM)
    assert all(line["verdict"] == "unknown" for line in lines)
    assert lines[-1]["reason"] == "stopped_early", lines[-1]


def reports_the_truth(name, site, port, seconds, number, allowance=0):
    """The signal comes so long after the feed's last page. Returns the lines, once it's checked them."""
    page, is_read = site.page, threading.Event()
    site.page = lambda after: (after + gateway.PAGE >= len(site.feed) and is_read.set()) or page(after)
    gateway.serve(site, port)
    worker = start(name, site, port, allowance)
    assert is_read.wait(120)
    time.sleep(seconds)
    lines = stop(worker, site, number)
    for line in lines:
        start_of_trouble, end = site.fridges[line["unit"]].warm
        out = end - start_of_trouble
        assert line["verdict"] in ("unknown", "exceeded" if out > 30 else "within_limits"), line
        for found in [line] + line["alarms"][:4]:
            for bounds in (found["total_minutes"], found["continuous_minutes"]):
                assert bounds["least"] <= out <= bounds["most"], line
            assert site.minute(found["safe_until"]) <= (start_of_trouble if out else site.length), line
    return lines


def one_slow_unit(seconds, number):
    """Its summaries all begin with the window, so it alone takes longer to judge than there's time for."""
    site = site_of({"cumulative": Fridge(warm=(2000, 2010))}, days=3)
    spans = [(0, end) for end in range(1, site.length + 1)]
    site.feed = [site.message("cumulative", spans)]
    reports_the_truth("slow", site, PORT + 1, seconds, number)


def many_ordinary_units(seconds, number):
    """Each has a month of periods, with a piece from the middle of each."""
    kinds = [Fridge(warm=(600, 606)), Fridge(warm=(700, 745)), Fridge(warm=(700, 1100))]
    site = site_of({f"unit-{n}": kinds[n % 3] for n in range(10_000)}, days=30)
    spans = [(at + a, at + b) for at in range(0, site.length, 360) for a, b in [(0, 360), (120, 240)]]
    messages = [site.message(f"unit-{n}", spans) for n in range(3)]
    site.feed = [messages[n % 3].replace(f"unit-{n % 3}", f"unit-{n}") for n in range(10_000)]
    for n, line in enumerate(reports_the_truth("many", site, PORT + 2, seconds, number)):
        assert line.get("reason") in (None, "stopped_early") or n % 3 < 2, line


def a_locked_ledger(seconds, number):
    """It's locked, as by a backup, from the first poll on."""
    site = site_of({"door": Fridge(warm=(600, 606))}, days=1)
    site.feed = [site.message("door", [(0, DAY)])]
    page, held = site.page, []

    def lock(after):
        held.append(open("locked/ledger.jsonl"))
        fcntl.flock(held[-1], fcntl.LOCK_SH)
        return page(after)

    site.page = lock
    reports_the_truth("locked", site, PORT + 3, seconds, number, allowance=100)


def reports_whatever_it_is_busy_with(work):
    seconds, number = random.uniform(0, 2), random.choice([signal.SIGINT, signal.SIGTERM, signal.SIGHUP])
    print(f"{work.__name__}: {number.name} after {seconds:.2f} s")
    work(seconds, number)


gateway.PAGE = 200  # That many of the largest messages here fit in a page.
with ThreadPoolExecutor() as pool:
    runs = [pool.submit(reports_on_units_that_are_slow_to_judge)]
    for each in (one_slow_unit, many_ordinary_units, a_locked_ledger):
        runs.append(pool.submit(reports_whatever_it_is_busy_with, each))
failures = [repr(run.exception()) for run in runs if run.exception()]
assert not failures, failures
