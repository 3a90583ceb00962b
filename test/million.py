#!/usr/bin/env python3
"""A million trackers fit in a few dozen numbers each, and give sound answers."""
import os
import subprocess
import sys

subprocess.run(["stet", "build", "bench/main.stet", "-o", "tmp/bench"], check=True)
bench = subprocess.Popen(["tmp/bench", "100"], stdout=subprocess.PIPE, text=True)
report = {name: float(value) for name, value in (line.split(": ") for line in bench.stdout)}
_, status, usage = os.wait4(bench.pid, 0)
peak_bytes = usage.ru_maxrss * (1 if sys.platform == "darwin" else 1024)
numbers_per_tracker = peak_bytes / 8 / 1_000_000
print(report, f"{numbers_per_tracker:.1f} numbers per tracker")

assert status == 0
assert report["readings"] == 100_000_000
assert report["warnings"] == 0
assert numbers_per_tracker <= 40

# The exact percentiles of 100 such readings are off by about 4 and 1.2, by chance alone.
assert report["mean error of p50"] <= 4.5
assert report["mean error of p99"] <= 1.5
