#!/usr/bin/env python3
"""People ask for JOBS old folders at once on a real disk, while a copy with a request stalls."""
import os
import time
from concurrent.futures import ThreadPoolExecutor
from pathlib import Path

from helpers import Watcher

COUNT = int(os.environ.get("JOBS", 300))
TEMPLATE = Path("root/Templates/Job")
JOBS = [Path(f"root/Site {n % 20}/Job {n}") for n in range(COUNT)]
COPY = Path("root/Site 0/Job copy")
LIMIT = 120  # seconds, for each wait

(TEMPLATE / "Photos").mkdir(parents=True)
(TEMPLATE / "applies-to.txt").write_text("*/Job *")
for name in ["form", "signed"]:
    (TEMPLATE / name).write_text("{{name}}")
for job in JOBS:
    (job / "Photos").mkdir(parents=True)
    for name in ["signed", "Photos/a.jpg"]:
        (job / name).write_text("mine")

with Watcher("500ms", start_limit=LIMIT) as watcher:
    COPY.mkdir()
    with open(COPY / "video", "w"):
        (COPY / "furnish me.txt").touch()
        began = time.monotonic()
        with ThreadPoolExecutor(4) as people:
            list(people.map(lambda job: (job / "Furnish me").touch(), JOBS[1:]))
        for job in JOBS[1:]:
            watcher.wait_for((job / "form").exists, LIMIT)
        print(f"requests: {time.monotonic() - began:.1f} s")
        watcher.wait_for(lambda: watcher.lists(COPY, "not furnished yet"), LIMIT)
        assert not (COPY / "form").exists()
    watcher.wait_for(lambda: watcher.lists(COPY, "not furnished: its request came with the folder"), LIMIT)
    assert not (COPY / "form").exists()
    (COPY / "furnish me.txt").touch()
    watcher.wait_for((COPY / "form").exists, LIMIT)

    # A pipe isn't a request. One that's made while the watcher is stopped counts.
    watcher.kill()
    os.mkfifo(JOBS[0] / "Furnish me")
    (JOBS[1] / "form").unlink()
    Path("root/Site 1/FURNISH ME").touch()
    watcher.start()
    watcher.wait_for(lambda: watcher.lists(Path("root/Site 1"), "not furnished: no template fits"), LIMIT)
    assert not (JOBS[0] / "form").exists() and not (JOBS[1] / "form").exists()
    assert all((job / "form").read_text() == job.name for job in JOBS[2:])
    assert all((job / name).read_text() == "mine" for job in JOBS for name in ["signed", "Photos/a.jpg"])
