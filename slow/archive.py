#!/usr/bin/env python3
"""The report has to keep up while an archive is copied in elsewhere, at PACE folders a second."""
import os
import sys
import threading
import time
from pathlib import Path

sys.path.insert(0, str(Path(__file__).resolve().parent.parent / "test"))
from helpers import Watcher

PACE = float(os.environ.get("PACE", 5))
SETTLE = float(os.environ.get("SETTLE", 3))
LEAD = float(os.environ.get("LEAD", 45))  # how many seconds of copying come first
FILE = os.environ.get("FILE", "a.jpg")  # what each of the archive's folders has
TEMPLATE = Path("root/Templates/Inspection")
FORM = Path("root/Quay/Inspections/12 Roof/Sign-off.txt")
GUTTERS = Path("root/Quay/Gutters")


def copy_archive():
    count = 0
    while True:
        time.sleep(1 / PACE)
        folder = Path(f"root/Archive/Job {count}")
        folder.mkdir(parents=True)
        (folder / FILE).touch()
        count += 1


for folder in [TEMPLATE, GUTTERS, FORM.parent.parent]:
    folder.mkdir(parents=True)
(TEMPLATE / "applies-to.txt").write_text("{{site}}/Inspections/{{number}} {{subject}}")
(TEMPLATE / FORM.name).write_text("{{name}}")
(GUTTERS / "a.jpg").touch()

with Watcher(f"{round(SETTLE * 1000)}ms", start_limit=60) as watcher:
    FORM.parent.mkdir()
    watcher.wait_for(FORM.exists, 60)
    FORM.write_text("signed")
    threading.Thread(target=copy_archive, daemon=True).start()
    time.sleep(LEAD)
    (GUTTERS / "Furnish me").touch()
    (TEMPLATE / FORM.name).write_text("v2 {{name}}")
    taken = watcher.wait_for(
        lambda: watcher.lists(GUTTERS, "not furnished: no template fits")
        and watcher.lists(FORM, "not updated: it has been edited"),
        10 * SETTLE,
    )
    print(f"listed: {taken:.1f} s")
