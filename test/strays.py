#!/usr/bin/env python3
"""Surveys servers that each have thousands of files of their own, named after them."""
import os
import resource
import subprocess
from pathlib import Path

SERVERS = ["web1", "web2", "web3"]
STRAYS = 20_000
MAX_CPU_SECONDS = 30  # Comparing every pair of these paths takes minutes.

for server in SERVERS:
    folder = Path(server, "archive")
    folder.mkdir(parents=True)
    for number in range(STRAYS):
        Path(folder, f"{server}-vg_{server[-1]}{number}").touch()

run = subprocess.run(
    [os.environ["PROGRAM"]] + SERVERS,
    capture_output=True,
    text=True,
    preexec_fn=lambda: resource.setrlimit(resource.RLIMIT_CPU, (MAX_CPU_SECONDS, MAX_CPU_SECONDS)),
)
assert (run.returncode, run.stderr) == (1, ""), (run.returncode, run.stderr)
assert "1 group.\n  60,000 lone deviations\n\n" in run.stdout, run.stdout[:200]
