#!/usr/bin/env python3
"""The report has to keep up while an archive is copied in elsewhere, at PACE folders a second."""
import os
import subprocess
import threading
import time
from pathlib import Path

PACE = float(os.environ.get("PACE", 5))
SETTLE = float(os.environ.get("SETTLE", 3))
LEAD = float(os.environ.get("LEAD", 45))  # how many seconds of copying come first
FILE = os.environ.get("FILE", "a.jpg")  # what each of the archive's folders has
TEMPLATE = Path("root/Templates/Inspection")
FORM = Path("root/Quay/Inspections/12 Roof/Sign-off.txt")
GUTTERS = Path("root/Quay/Gutters")
REPORT = Path("root/Furnishing report.txt")


def wait_for(is_true, limit):
    began = time.monotonic()
    while not is_true():
        assert watcher.poll() is None and time.monotonic() - began < limit, REPORT.read_text()[:999]
        time.sleep(0.02)
    return time.monotonic() - began


def is_listed(path, remark):
    return f"  {path.relative_to('root')}\n      {remark}" in REPORT.read_text()


def copy_archive():
    count = 0
    while not done.wait(1 / PACE):
        folder = Path(f"root/Archive/Job {count}")
        folder.mkdir(parents=True)
        (folder / FILE).touch()
        count += 1


for folder in [TEMPLATE, GUTTERS, FORM.parent.parent]:
    folder.mkdir(parents=True)
(TEMPLATE / "applies-to.txt").write_text("{{site}}/Inspections/{{number}} {{subject}}")
(TEMPLATE / FORM.name).write_text("{{name}}")
(GUTTERS / "a.jpg").touch()

command = [os.environ["PROGRAM"], "root", "--settle", f"{round(SETTLE * 1000)}ms"]
watcher = subprocess.Popen(command, stderr=subprocess.DEVNULL)
done = threading.Event()
try:
    wait_for(REPORT.exists, 60)
    FORM.parent.mkdir()
    wait_for(FORM.exists, 60)
    FORM.write_text("signed")
    threading.Thread(target=copy_archive).start()
    time.sleep(LEAD)
    (GUTTERS / "Furnish me").touch()
    (TEMPLATE / FORM.name).write_text("v2 {{name}}")
    taken = wait_for(
        lambda: is_listed(GUTTERS, "not furnished: no template fits")
        and is_listed(FORM, "not updated: it has been edited"),
        10 * SETTLE,
    )
    print(f"listed: {taken:.1f} s")
finally:
    done.set()
    watcher.kill()
    watcher.wait()
