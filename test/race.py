#!/usr/bin/env python3
"""People edit and delete forms while the template keeps changing and the watcher keeps being killed.

Each waits until the watcher has begun to replace a form in their folder, so as to hit the moment.
"""
import os
import random
import time
from pathlib import Path

from helpers import Watcher

FORMS = [f"form{n}" for n in range(8)]
JOBS = [Path(f"root/Job {n}") for n in range(25)]
TEMPLATE = Path("root/Templates/Job")


def revise(version):
    for form in FORMS:
        (TEMPLATE / form).write_text(f"version {version}\n")


def all_have(forms, version):
    return all(form.exists() and form.read_text() == f"version {version}\n" for form in forms)


def job_being_changed():
    deadline = time.monotonic() + 0.5
    while time.monotonic() < deadline:
        for job in JOBS:
            if (job / ".furnish-draft").exists():
                return job
    return None


TEMPLATE.mkdir(parents=True)
(TEMPLATE / "applies-to.txt").write_text("Job *")
revise(0)
with Watcher("100ms", start_limit=60) as watcher:
    for job in JOBS:
        job.mkdir()
    untouched = {job / form for job in JOBS for form in FORMS}
    watcher.wait_for(lambda: all_have(untouched, 0), 60)

    edited, deleted, version = [], [], 0
    deadline = time.monotonic() + 15
    while len(untouched) > 60 and time.monotonic() < deadline:
        job = job_being_changed()
        if job is None:
            version += 1
            revise(version)
        waiting = sorted(f for f in untouched if f.parent == job and not all_have([f], version))
        if not waiting:
            continue

        form = waiting[0]
        untouched.remove(form)
        time.sleep(random.random() * 0.001)
        deed = ["append", "save", "delete"][len(untouched) % 3]
        if deed == "append":
            with open(form, "a") as file:
                time.sleep(random.random() * 0.002)
                file.write(f"signed {form.name}\n")
        elif deed == "save":
            (job / "temporary").write_text(f"signed {form.name}\n")
            (job / "temporary").rename(form)
        else:
            form.unlink()
        (deleted if deed == "delete" else edited).append(form)

        if random.random() < 0.1:
            watcher.kill()
            watcher.launch()

    revise("last")
    watcher.wait_for(lambda: all_have(untouched, "last") and job_being_changed() is None, 60)
    assert edited and deleted
    for form in edited:
        assert form.read_text().endswith(f"signed {form.name}\n"), f"{form} was overwritten"
    for form in deleted:
        assert not form.exists(), f"{form} was put back"
    for job in JOBS:
        assert set(os.listdir(job)) <= set(FORMS), os.listdir(job)

    listed = lambda: watcher.report.read_text().splitlines()
    watcher.wait_for(lambda: {f"  {form.relative_to('root')}" for form in edited + deleted} <= set(listed()), 60)
    print(f"{len(edited)} edits and {len(deleted)} deletions were kept")
