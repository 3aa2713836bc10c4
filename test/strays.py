#!/usr/bin/env python3
"""Surveys fleets whose strays could make the search for templates take minutes."""
import os
import random
import resource
import subprocess
from pathlib import Path

MAX_CPU_SECONDS = 30


def write(path, text):
    path.parent.mkdir(parents=True, exist_ok=True)
    path.write_text(text)


def expect_summary(fleet, options, expected):
    run = subprocess.run(
        [os.environ["PROGRAM"], *options, *Path(fleet).iterdir()],
        capture_output=True,
        text=True,
        preexec_fn=lambda: resource.setrlimit(resource.RLIMIT_CPU, (MAX_CPU_SECONDS,) * 2),
    )
    assert (run.returncode, run.stderr) == (1, ""), (fleet, run.returncode, run.stderr)
    assert f"1 group.\n  {expected}\n\n" in run.stdout, run.stdout[:200]


# Each server has thousands of files of its own that are named after it.
for server in ["web1", "web2", "web3"]:
    for number in range(20_000):
        write(Path("archives", server, "lvm", f"{server}-vg_{server[-1]}{number}"), "")
expect_summary("archives", [], "60,000 lone deviations")

# Every word of each server's flags happens to equal some of its facts.
rng = random.Random(1)
rows = ["server,a,b,c,d,e,f"]
for number in range(500):
    rows.append(",".join([f"web{number}"] + rng.choices("01", k=6)))
    write(Path("bits", f"web{number}", "motd"), "usual")
    write(Path("bits", f"web{number}", "flags"), " ".join(rng.choices("01", k=100)))
Path("facts.csv").write_text("\n".join(rows))
expect_summary("bits", ["--facts", "facts.csv"], "1 disputed path")
