#!/usr/bin/env python3
"""Rearranges templates on a real disk, which reuses inodes and keeps times of birth.

It's done once while the watcher is running, and once while it's stopped.
"""
import os
import shutil
import subprocess
import time
from pathlib import Path

FORMS = int(os.environ.get("FORMS", 40))


def fill(top, files):
    for name, text in files.items():
        path = top / name
        (path if text is None else path.parent).mkdir(parents=True, exist_ok=True)
        if text is not None:
            path.write_text(text)


def contents(top):
    try:
        return {str(p.relative_to(top)): None if p.is_dir() else p.read_text() for p in top.rglob("*")}
    except OSError:
        return "changing"


def wait_for(top, expected):
    deadline = time.monotonic() + 60 + FORMS
    while contents(top) != expected:
        assert time.monotonic() < deadline, (top, contents(top))
        time.sleep(0.1)


def start(root):
    (root / "Furnishing report.txt").unlink(missing_ok=True)
    return subprocess.Popen([os.environ["PROGRAM"], root, "--settle", "1s"], stderr=subprocess.DEVNULL)


def rename(top, *moves):
    for old, new in moves:
        (top / old).rename(top / new)


def numbered(offset):
    return {f"Form {(n + offset) % FORMS}": f"form {n}" for n in range(FORMS)}


def try_it(root, is_stopped):
    before = {
        "Traded": {"A": None, "B": None},
        "Renamed": {"Photos": None},
        "Remade": {"Photos": None},
        "Copied": {"A": None, "A/Log": "", "B": None, "B/Log": ""},
        "Renumbered": numbered(0),
    }
    templates = root / "Templates"
    for name, files in before.items():
        fill(templates / name, {**files, "applies-to.txt": name})

    watcher = start(root)
    try:
        while not (root / "Furnishing report.txt").exists():
            assert watcher.poll() is None
            time.sleep(0.1)
        for name in before:
            (root / name).mkdir()
        for name, files in before.items():
            wait_for(root / name, files)

        for path in ["Traded/A/a.jpg", "Renamed/Photos/a.jpg", "Remade/Photos/a.jpg"]:
            (root / path).write_text("mine")
        (root / "Traded/B").rmdir()
        (root / "Copied/A/Log").unlink()
        (root / "Renumbered/Form 0").unlink()
        if is_stopped:
            watcher.terminate()
            watcher.wait()

        rename(templates / "Traded", ("A", "x"), ("B", "A"), ("x", "B"))
        rename(templates / "Renamed", ("Photos", "Site photos"))
        fill(templates / "Renamed", {"Site photos/Index": "index", "Photos": None})
        (templates / "Remade/Photos").rmdir()
        (templates / "Remade/Permits").mkdir()
        shutil.rmtree(templates / "Copied")
        fill(templates / "Copied", {"B/Log": "", "A/Log": "", "New": "new", "applies-to.txt": "Copied"})
        moves = [(f"Form {n}", f"Form {n + 1}") for n in reversed(range(FORMS))]
        rename(templates / "Renumbered", *moves, (f"Form {FORMS}", "Form 0"))
        if is_stopped:
            watcher = start(root)

        wait_for(root / "Traded", {"B": None, "B/a.jpg": "mine"})
        wait_for(
            root / "Renamed",
            {"Photos": None, "Site photos": None, "Site photos/a.jpg": "mine", "Site photos/Index": "index"},
        )
        wait_for(root / "Remade", {"Permits": None, "Photos": None, "Photos/a.jpg": "mine"})
        wait_for(root / "Copied", {"A": None, "B": None, "B/Log": "", "New": "new"})
        wait_for(root / "Renumbered", {k: v for k, v in numbered(1).items() if v != "form 0"})
    finally:
        watcher.kill()
        watcher.wait()


Path("probe").mkdir()
if subprocess.check_output(["stat", "-c", "%W", "probe"]).strip() == b"0":
    Path(os.environ["SKIP_FILE"]).write_text("this disk keeps no times of birth")
else:
    try_it(Path("running"), False)
    try_it(Path("stopped"), True)
