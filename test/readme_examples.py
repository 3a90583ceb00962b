#!/usr/bin/env python3
"""Each example in README.md runs, and prints just what its comment says."""
import pathlib
import re
import subprocess

examples = re.findall(r"```stet\n(.*?)```", pathlib.Path("README.md").read_text(), re.S)
assert examples

pathlib.Path("tmp").mkdir(exist_ok=True)
for number, example in enumerate(examples):
    # Inside its own folder, the package goes by its plain name.
    path = pathlib.Path(f"tmp/readme_example_{number}.stet")
    path.write_text(example.replace("import stats/psquared", "import psquared"))
    run = subprocess.run(["stet", "run", path], stdout=subprocess.PIPE, text=True, check=True)

    [promise] = re.findall(r"// This prints (.*)", example)
    assert run.stdout.splitlines() == re.findall(r'"(.*?)"', promise), run.stdout
