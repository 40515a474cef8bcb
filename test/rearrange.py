#!/usr/bin/env python3
"""Rearranges templates on a real disk, which reuses inodes and keeps times of birth.

It's done once while the watcher is running, and once while it's stopped.
"""
import os
import shutil
import subprocess
from pathlib import Path

from helpers import Watcher

FORMS = int(os.environ.get("FORMS", 40))


def fill(top, files):
    for name, text in files.items():
        path = top / name
        (path if text is None else path.parent).mkdir(parents=True, exist_ok=True)
        if text is not None:
            path.write_text(text)


def contents(top):
    try:
        return {str(p.relative_to(top)): None if p.is_dir() else p.read_text() for p in top.rglob("*")}
    except OSError:
        return "changing"


def expect_contents(watcher, top, expected):
    try:
        watcher.wait_for(lambda: contents(top) == expected, 60 + FORMS)
    except AssertionError:
        print(top, contents(top))
        raise


def rename(top, *moves):
    for old, new in moves:
        (top / old).rename(top / new)


def numbered(offset):
    return {f"Form {(n + offset) % FORMS}": f"form {n}" for n in range(FORMS)}


def try_it(root, is_stopped):
    before = {
        "Traded": {"A": None, "B": None},
        "Renamed": {"Photos": None},
        "Remade": {"Photos": None},
        "Copied": {"A": None, "A/Log": "", "B": None, "B/Log": ""},
        "Renumbered": numbered(0),
    }
    templates = root / "Templates"
    for name, files in before.items():
        fill(templates / name, {**files, "applies-to.txt": name})

    with Watcher("1s", root) as watcher:
        for name in before:
            (root / name).mkdir()
        for name, files in before.items():
            expect_contents(watcher, root / name, files)

        for path in ["Traded/A/a.jpg", "Renamed/Photos/a.jpg", "Remade/Photos/a.jpg"]:
            (root / path).write_text("mine")
        (root / "Traded/B").rmdir()
        (root / "Copied/A/Log").unlink()
        (root / "Renumbered/Form 0").unlink()
        if is_stopped:
            watcher.stop()

        rename(templates / "Traded", ("A", "x"), ("B", "A"), ("x", "B"))
        rename(templates / "Renamed", ("Photos", "Site photos"))
        fill(templates / "Renamed", {"Site photos/Index": "index", "Photos": None})
        (templates / "Remade/Photos").rmdir()
        (templates / "Remade/Permits").mkdir()
        shutil.rmtree(templates / "Copied")
        fill(templates / "Copied", {"B/Log": "", "A/Log": "", "New": "new", "applies-to.txt": "Copied"})
        moves = [(f"Form {n}", f"Form {n + 1}") for n in reversed(range(FORMS))]
        rename(templates / "Renumbered", *moves, (f"Form {FORMS}", "Form 0"))
        if is_stopped:
            watcher.start()

        expect_contents(watcher, root / "Traded", {"B": None, "B/a.jpg": "mine"})
        expect_contents(
            watcher,
            root / "Renamed",
            {"Photos": None, "Site photos": None, "Site photos/a.jpg": "mine", "Site photos/Index": "index"},
        )
        expect_contents(watcher, root / "Remade", {"Permits": None, "Photos": None, "Photos/a.jpg": "mine"})
        expect_contents(watcher, root / "Copied", {"A": None, "B": None, "B/Log": "", "New": "new"})
        renumbered = {name: text for name, text in numbered(1).items() if text != "form 0"}
        expect_contents(watcher, root / "Renumbered", renumbered)


Path("probe").mkdir()
if subprocess.check_output(["stat", "-c", "%W", "probe"]).strip() == b"0":
    Path(os.environ["SKIP_FILE"]).write_text("this disk keeps no times of birth")
else:
    try_it(Path("running"), False)
    try_it(Path("stopped"), True)
