#!/usr/bin/env python3
"""A million restored, merged or converted trackers fit in 40 numbers each, and a merge is quick."""
import os
import subprocess
import sys

subprocess.run(["stet", "build", "bench/rollup.stet", "-o", "tmp/rollup"], check=True)


def run(job, size):
    bench = subprocess.Popen(["tmp/rollup", job, str(size)], stdout=subprocess.PIPE, text=True)
    report = {name: float(value) for name, value in (line.split(": ") for line in bench.stdout)}
    _, status, usage = os.wait4(bench.pid, 0)
    assert status == 0
    report["peak bytes"] = usage.ru_maxrss * (1 if sys.platform == "darwin" else 1024)
    print(job, size, report)
    return report


# The smaller sizes give exact trackers, whose rows of markers aren't full yet.
for job, size, parts in [
    ("restore", 5, 1), ("restore", 100, 1),
    ("merge", 3, 2), ("merge", 100, 2),
    ("convert", 5, 1), ("convert", 100, 1),
]:
    report = run(job, size)
    assert report["readings"] == 1_000_000 * (parts * size + 10)
    assert report["peak bytes"] / 8 / 1_000_000 <= 40

report = run("time", 100_000)
assert report["readings"] == 30_000_000
assert report["seconds"] <= 10
assert abs(report["p50"] - 50) <= 0.5 and abs(report["p99"] - 99) <= 0.5
