#!/usr/bin/env python3
"""Furnishes, revises and gives details to JOBS folders, in a tree that has ten times as many."""
import os
import time
from pathlib import Path

from helpers import Watcher

COUNT = int(os.environ.get("JOBS", 500))
TEMPLATE = Path("root/Templates/Job")
JOBS = [Path(f"root/Site {n % 20}/Job {n}") for n in range(COUNT)]


def time_until(what, paths, is_right):
    taken = 0
    for path in paths:
        taken += watcher.wait_for(lambda: path.exists() and is_right(path), 600 - taken)
    print(f"{what}: {taken:.1f} s")


(TEMPLATE / "Photos").mkdir(parents=True)
(TEMPLATE / "applies-to.txt").write_text("*/Job *")
(TEMPLATE / "form").write_text("{{name}}")
for n in range(10 * COUNT):
    old = Path(f"root/Site {n % 20}/Archive/{n // 200}/{n}")
    old.mkdir(parents=True)
    (old / "photo").touch()

with Watcher("500ms", start_limit=600) as watcher:
    print(f"start: {watcher.start_time:.1f} s")
    for job in JOBS:
        job.mkdir()
    forms = [job / "form" for job in JOBS]
    time_until("furnish", forms, lambda form: form.read_text() == form.parent.name)

    (TEMPLATE / "form").write_text("New {{name}}{{client}}")
    time.sleep(1)
    Path("root/Site 0/Job late").mkdir()
    time_until("a new folder meanwhile", [Path("root/Site 0/Job late/form")], lambda _: True)
    time_until("revise", forms, lambda form: form.read_text() == "New %s{{client}}" % form.parent.name)

    # Each sheet is as large as can be. One has the most details, and one the most mistakes.
    details = "client: !\n" + "".join(f"{n}:x\n" for n in range(10_000))
    Path("root/Form details.txt").write_text(details[:65_535] + "\n")
    Path("root/Site 0/Form details.txt").write_text("x\n" * 32_768)
    time_until("details", forms, lambda form: form.read_text() == f"New {form.parent.name}!")
    time_until("mistakes", [watcher.report], lambda it: "line 32768:" in it.read_text())
    status = Path(f"/proc/{watcher.process.pid}/status").read_text().splitlines()
    print(next(line for line in status if line.startswith("VmHWM")))
