#!/usr/bin/env python3
"""People ask for JOBS old folders at once on a real disk, while a copy with a request stalls."""
import os
import subprocess
import time
from concurrent.futures import ThreadPoolExecutor
from pathlib import Path

COUNT = int(os.environ.get("JOBS", 300))
TEMPLATE = Path("root/Templates/Job")
JOBS = [Path(f"root/Site {n % 20}/Job {n}") for n in range(COUNT)]
COPY = Path("root/Site 0/Job copy")
REPORT = Path("root/Furnishing report.txt")


def wait_for(is_true):
    deadline = time.monotonic() + 120
    while not is_true():
        assert watcher.poll() is None and time.monotonic() < deadline, REPORT.read_text()
        time.sleep(0.02)


def is_listed(path, remark):
    return f"  {path.relative_to('root')}\n      {remark}" in REPORT.read_text()


def start():
    REPORT.unlink(missing_ok=True)
    command = [os.environ["PROGRAM"], "root", "--settle", "500ms"]
    return subprocess.Popen(command, stderr=subprocess.DEVNULL)


(TEMPLATE / "Photos").mkdir(parents=True)
(TEMPLATE / "applies-to.txt").write_text("*/Job *")
for name in ["form", "signed"]:
    (TEMPLATE / name).write_text("{{name}}")
for job in JOBS:
    (job / "Photos").mkdir(parents=True)
    for name in ["signed", "Photos/a.jpg"]:
        (job / name).write_text("mine")

watcher = start()
try:
    wait_for(REPORT.exists)
    COPY.mkdir()
    with open(COPY / "video", "w"):
        (COPY / "furnish me.txt").touch()
        began = time.monotonic()
        with ThreadPoolExecutor(4) as people:
            list(people.map(lambda job: (job / "Furnish me").touch(), JOBS[1:]))
        for job in JOBS[1:]:
            wait_for((job / "form").exists)
        print(f"requests: {time.monotonic() - began:.1f} s")
        wait_for(lambda: is_listed(COPY, "not furnished yet"))
        assert not (COPY / "form").exists()
    wait_for(lambda: is_listed(COPY, "not furnished: its request came with the folder"))
    assert not (COPY / "form").exists()
    (COPY / "furnish me.txt").touch()
    wait_for((COPY / "form").exists)

    # A pipe isn't a request. One that's made while the watcher is stopped counts.
    watcher.kill()
    watcher.wait()
    os.mkfifo(JOBS[0] / "Furnish me")
    (JOBS[1] / "form").unlink()
    Path("root/Site 1/FURNISH ME").touch()
    watcher = start()
    wait_for(REPORT.exists)
    wait_for(lambda: is_listed(Path("root/Site 1"), "not furnished: no template fits"))
    assert not (JOBS[0] / "form").exists() and not (JOBS[1] / "form").exists()
    assert all((job / "form").read_text() == job.name for job in JOBS[2:])
    assert all((job / name).read_text() == "mine" for job in JOBS for name in ["signed", "Photos/a.jpg"])
finally:
    watcher.kill()
    watcher.wait()
