#!/usr/bin/env python3
"""Surveys several hundred servers on a real disk, and expects exactly what was planted."""
import os
import random
import subprocess
from pathlib import Path

ROLES = {"web": 300, "db": 150, "cache": 47, "lb": 3}
BASE_FILES = 200
ROLE_FILES = 12


def write(server, path, text):
    file = Path("fleet", server, "etc", path)
    file.parent.mkdir(parents=True, exist_ok=True)
    file.write_text(text)


def survey(servers):
    command = [os.environ["PROGRAM"], "--varies", "host_key"] + [f"fleet/{s}" for s in servers]
    run = subprocess.run(command, capture_output=True, text=True)
    assert (run.returncode, run.stderr) == (1, ""), (run.returncode, run.stderr)
    return run.stdout


os.umask(0o022)
servers = []
for role, count in ROLES.items():
    peers = [f"{role}{number}" for number in range(1, count + 1)]
    servers += peers
    for server in peers:
        for number in range(BASE_FILES):
            write(server, f"base{number % 20}/{number}.conf", f"option{number} = yes\n" * 100)
        for number in range(ROLE_FILES):
            write(server, f"{role}/{number}.conf", f"{role} option {number}\n")
        write(server, "hosts", f"127.0.1.1 {server}\n" + "".join(f"peer {p}\n" for p in peers))
        write(server, "host_key", f"{random.Random(server).getrandbits(128)}\n")
        write(server, f"ssl/{server}.cnf", f"CN = {server}\n")

for number in range(1, 41):
    write(f"web{number}", "web/0.conf", "http3 on\n")
    write(f"web{number}", "web/quic.conf", "listen 443\n")
    os.remove(f"fleet/web{number}/etc/web/1.conf")
write("web7", "base0/0.conf", "edited by hand\n")
os.chmod("fleet/db9/etc/host_key", 0o666)
os.remove("fleet/lb2/etc/ssl/lb2.cnf")

report = survey(servers)
for expected in [
    "Surveyed 500 servers and found 4 groups.\n"
    "  3 lone deviations\n"
    "  1 possible unfinished rollout\n\n",
    "Group 1: 300 servers",
    "Group 2: 150 servers",
    "Group 3: 47 servers",
    "3 changes travel together on 40 of 300 servers",
    "web7\n      etc/base0/0.conf: contents differ (consensus: 299 of 300)",
    "db9\n      etc/host_key: file 0666 instead of file 0644 (consensus: 149 of 150)",
    "lb2\n      etc/ssl/{name}.cnf: missing (consensus: 2 of 3)",
]:
    assert expected in report, f"expected {expected!r} in:\n{report}"

random.Random(1).shuffle(servers)
assert survey(servers) == report, "the order of the servers changed the report"
