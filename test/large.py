#!/usr/bin/env python3
"""Furnishes, revises and gives details to JOBS folders, in a tree that has ten times as many."""
import os
import subprocess
import time
from pathlib import Path

COUNT = int(os.environ.get("JOBS", 500))
TEMPLATE = Path("root/Templates/Job")
JOBS = [Path(f"root/Site {n % 20}/Job {n}") for n in range(COUNT)]


def wait_for(what, paths, is_right):
    began = time.monotonic()
    for path in paths:
        while not (path.exists() and is_right(path)):
            assert watcher.poll() is None and time.monotonic() - began < 600, what
            time.sleep(0.02)
    print(f"{what}: {time.monotonic() - began:.1f} s")


(TEMPLATE / "Photos").mkdir(parents=True)
(TEMPLATE / "applies-to.txt").write_text("*/Job *")
(TEMPLATE / "form").write_text("{{name}}")
for n in range(10 * COUNT):
    old = Path(f"root/Site {n % 20}/Archive/{n // 200}/{n}")
    old.mkdir(parents=True)
    (old / "photo").touch()

command = [os.environ["PROGRAM"], "root", "--settle", "500ms"]
watcher = subprocess.Popen(command, stderr=subprocess.DEVNULL)
try:
    wait_for("start", [Path("root/Furnishing report.txt")], lambda _: True)
    for job in JOBS:
        job.mkdir()
    forms = [job / "form" for job in JOBS]
    wait_for("furnish", forms, lambda form: form.read_text() == form.parent.name)

    (TEMPLATE / "form").write_text("New {{name}}{{client}}")
    time.sleep(1)
    Path("root/Site 0/Job late").mkdir()
    wait_for("a new folder meanwhile", [Path("root/Site 0/Job late/form")], lambda _: True)
    wait_for("revise", forms, lambda form: form.read_text() == "New %s{{client}}" % form.parent.name)

    # Each sheet is as large as can be. One has the most details, and one the most mistakes.
    details = "client: !\n" + "".join(f"{n}:x\n" for n in range(10_000))
    Path("root/Form details.txt").write_text(details[:65_535] + "\n")
    Path("root/Site 0/Form details.txt").write_text("x\n" * 32_768)
    wait_for("details", forms, lambda form: form.read_text() == f"New {form.parent.name}!")
    wait_for("mistakes", [Path("root/Furnishing report.txt")], lambda it: "line 32768:" in it.read_text())
    status = Path(f"/proc/{watcher.pid}/status").read_text().splitlines()
    print(next(line for line in status if line.startswith("VmHWM")))
finally:
    watcher.kill()
    watcher.wait()
