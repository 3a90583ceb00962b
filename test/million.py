#!/usr/bin/env python3
"""A million trackers fit in a few dozen numbers each, and give sound answers."""
from support import bench

report = bench.run(bench.build("main"), 100)
assert report["readings"] == 100_000_000
assert report["warnings"] == 0
assert bench.numbers_per_tracker(report) <= 40

# The exact percentiles of 100 such readings are off by about 4 and 1.2, by chance alone.
assert report["mean error of p50"] <= 4.5
assert report["mean error of p99"] <= 1.5
