#!/usr/bin/env python3
"""A million restored, merged or converted trackers fit in 40 numbers each, and a merge is quick."""
from support import bench

rollup = bench.build("rollup")

# The smaller sizes give exact trackers, whose rows of markers aren't full yet.
for job, size, parts in [
    ("restore", 5, 1), ("restore", 100, 1),
    ("merge", 3, 2), ("merge", 100, 2),
    ("convert", 5, 1), ("convert", 100, 1),
]:
    report = bench.run(rollup, job, size)
    assert report["readings"] == 1_000_000 * (parts * size + 10)
    assert bench.numbers_per_tracker(report) <= 40

report = bench.run(rollup, "time", 100_000)
assert report["readings"] == 30_000_000
assert report["seconds"] <= 10
assert abs(report["p50"] - 50) <= 0.5 and abs(report["p99"] - 99) <= 0.5
