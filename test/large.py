#!/usr/bin/env python3
"""Furnishes and then revises JOBS folders, in a tree that already has ten times as many."""
import os
import subprocess
import time
from pathlib import Path

COUNT = int(os.environ.get("JOBS", 500))
TEMPLATE = Path("root/Templates/Job")
JOBS = [Path(f"root/Site {n % 20}/Job {n}") for n in range(COUNT)]


def wait_for(what, paths, is_right):
    began = time.monotonic()
    for path in paths:
        while not (path.exists() and is_right(path)):
            assert watcher.poll() is None and time.monotonic() - began < 600, what
            time.sleep(0.02)
    print(f"{what}: {time.monotonic() - began:.1f} s")


(TEMPLATE / "Photos").mkdir(parents=True)
(TEMPLATE / "applies-to.txt").write_text("*/Job *")
(TEMPLATE / "form").write_text("{{name}}")
for n in range(10 * COUNT):
    old = Path(f"root/Site {n % 20}/Archive/{n // 200}/{n}")
    old.mkdir(parents=True)
    (old / "photo").touch()

command = [os.environ["PROGRAM"], "root", "--settle", "500ms"]
watcher = subprocess.Popen(command, stderr=subprocess.DEVNULL)
try:
    wait_for("start", [Path("root/Furnishing report.txt")], lambda _: True)
    for job in JOBS:
        job.mkdir()
    forms = [job / "form" for job in JOBS]
    wait_for("furnish", forms, lambda form: form.read_text() == form.parent.name)

    (TEMPLATE / "form").write_text("New {{name}}")
    time.sleep(1)
    Path("root/Site 0/Job late").mkdir()
    wait_for("a new folder meanwhile", [Path("root/Site 0/Job late/form")], lambda _: True)
    wait_for("revise", forms, lambda form: form.read_text() == f"New {form.parent.name}")
    status = Path(f"/proc/{watcher.pid}/status").read_text().splitlines()
    print(next(line for line in status if line.startswith("VmHWM")))
finally:
    watcher.kill()
    watcher.wait()
