#!/usr/bin/env python3
"""People name folders and change nested templates, while an upload and a logger never let up."""
import os
import signal
import threading
from pathlib import Path

from helpers import Watcher, says

SITE = Path("root/Templates/Site/Inspections/00 Pre-start")
INSPECTION = Path("root/Templates/Inspection")
JOBS = Path("root/Quay/Inspections")
finished = threading.Event()


def keep_writing(path):
    def write():
        while not finished.wait(0.02):
            with open(path, "a") as file:
                file.write("x")

    threading.Thread(target=write, daemon=True).start()


for folder in [SITE, INSPECTION / "Photos", JOBS, Path("root/Mill")]:
    folder.mkdir(parents=True)
Path("root/Templates/Site/applies-to.txt").write_text("{{site}}")
(SITE / "Sign-off.txt").write_text("Site {{site}}")
(INSPECTION / "applies-to.txt").write_text("{{site}}/Inspections/{{number}} {{subject}}")
(INSPECTION / "Sign-off.txt").write_text("Inspection {{name}}")

with Watcher("1s") as watcher:
    # The watcher sees two folders empty, and is then held up while each is named and filled.
    keep_writing("root/Mill/walk.mp4")
    for name in ["New folder", "New folder (2)"]:
        (JOBS / name).mkdir()
    watcher.wait_for(lambda: watcher.lists(JOBS / "New folder (2)", "not furnished yet"))
    watcher.process.send_signal(signal.SIGSTOP)
    (JOBS / "New folder").rename(JOBS / "1 Roof")
    (JOBS / "1 Roof/a.jpg").touch()
    (JOBS / "New folder (2)/a.jpg").touch()
    (JOBS / "New folder (2)").rename(JOBS / "2 Roof")
    Path("root/New folder").mkdir()
    Path("root/New folder").rename("root/Bank")
    watcher.process.send_signal(signal.SIGCONT)
    watcher.wait_for(lambda: says(JOBS / "1 Roof/Sign-off.txt", "Inspection 1 Roof"))

    job = Path("root/Bank/Inspections/00 Pre-start")
    watcher.wait_for((job / "Photos").exists)
    assert says(job / "Sign-off.txt", "Site Bank")
    keep_writing(job / "Photos/cure.csv")
    (SITE / "Sign-off.txt").unlink()
    (INSPECTION / "Photos").rename(INSPECTION / "Site photos")
    watcher.wait_for(lambda: says(job / "Sign-off.txt", "Inspection 00 Pre-start"))
    watcher.wait_for(lambda: watcher.lists(job / "Photos", "not renamed"))

    finished.set()
    watcher.wait_for((job / "Site photos/cure.csv").exists)
    watcher.wait_for(lambda: watcher.lists(JOBS / "2 Roof", "not furnished: it was copied in"))
    assert os.listdir(JOBS / "2 Roof") == ["a.jpg"]
