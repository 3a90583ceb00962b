"""Builds and runs the programs in bench/, for the scripts in test/."""
import os
import subprocess
import sys


def build(name):
    program = f"tmp/bench_{name}"
    subprocess.run(["stet", "build", f"bench/{name}.stet", "-o", program], check=True)
    return program


def run(program, *arguments):
    """Returns the numbers that a bench prints, by name, and its peak memory as "peak bytes"."""
    command = [program, *map(str, arguments)]
    bench = subprocess.Popen(command, stdout=subprocess.PIPE, text=True)
    report = {name: float(value) for name, value in (line.split(": ") for line in bench.stdout)}
    _, status, usage = os.wait4(bench.pid, 0)
    report["peak bytes"] = usage.ru_maxrss * (1 if sys.platform == "darwin" else 1024)
    print(*command, report)
    assert status == 0
    return report


def numbers_per_tracker(report):
    """The peak memory of a bench that keeps a million trackers, in 8-byte numbers for each."""
    return report["peak bytes"] / 8 / 1_000_000
