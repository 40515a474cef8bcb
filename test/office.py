#!/usr/bin/env python3
"""Fills office documents that Python's zipfile wrote, and reads them back with it."""
import random
import zipfile
from pathlib import Path
from xml.etree import ElementTree

from helpers import Watcher

TEMPLATE = Path("root/Templates/Job")
JOB = Path("root/Job Smith & <Sons>")

rng = random.Random(1)
words = ["".join(rng.choices("abcdefgé", k=rng.randint(1, 9))) for _ in range(3000)]
filler = " ".join(rng.choices(words, k=200_000)) + "=" * 1000
picture = rng.randbytes(100_000)
body = f"<w:t>For {{{{cli</w:t><w:mark/><w:t>ent}}}} today. {filler}</w:t>"

TEMPLATE.mkdir(parents=True)
(TEMPLATE / "applies-to.txt").write_text("Job {{client}}")
for level in [0, 1, 9]:
    with zipfile.ZipFile(TEMPLATE / f"{level}.docx", "w", zipfile.ZIP_DEFLATED, compresslevel=level) as form:
        form.writestr("mimetype", "first", zipfile.ZIP_STORED)
        form.writestr("word/document.xml", f'<w:p xmlns:w="w">{body}</w:p>')
        form.writestr("word/média/logo.png", picture)

with Watcher("100ms") as watcher:
    JOB.mkdir()
    for level in [0, 1, 9]:
        watcher.wait_for((JOB / f"{level}.docx").exists)
        with zipfile.ZipFile(JOB / f"{level}.docx") as form:
            assert form.namelist() == ["mimetype", "word/document.xml", "word/média/logo.png"]
            assert form.read("word/média/logo.png") == picture
            text = "".join(ElementTree.fromstring(form.read("word/document.xml")).itertext())
            assert text == f"For Smith & <Sons> today. {filler}"
