#!/usr/bin/env python3
"""Sheets are saved, left open and swapped for a pipe on a real disk, and a folder is remade."""
import os
import shutil
import zipfile
from pathlib import Path
from xml.etree import ElementTree

from helpers import Watcher

SITE = Path("root/Templates/Site")
INSPECTION = Path("root/Templates/Inspection")
SHEET = Path("root/Dock/Form details.txt")
JOB = Path("root/Dock/Inspections/00 Pre-start")


def has_permit(name, text):
    try:
        with zipfile.ZipFile(JOB / f"{name} Permit.docx") as document:
            return ElementTree.fromstring(document.read("word/document.xml")).text == text
    except FileNotFoundError:
        return False


(SITE / "Inspections/00 Pre-start").mkdir(parents=True)
(SITE / "applies-to.txt").write_text("{{site}}")
(SITE / "Form details.txt").write_text("client:\ncontract: {{site}}/1\n")
(SITE / "Inspections/00 Pre-start/Sign-off.txt").write_text("Site")
INSPECTION.mkdir()
(INSPECTION / "applies-to.txt").write_text("{{site}}/Inspections/*")
(INSPECTION / "Sign-off.txt").write_text("Inspection")
with zipfile.ZipFile(INSPECTION / "{{contract}} Permit.docx", "w") as document:
    document.writestr("word/document.xml", "<p>{{client}}</p>")

with Watcher("500ms") as watcher:
    Path("root/Dock").mkdir()
    watcher.wait_for(lambda: has_permit("Dock-1", "{{client}}"))
    watcher.wait_for(lambda: watcher.lists(JOB, "no value for {{client}}"))

    with open(SHEET, "w") as sheet:
        sheet.write("client: Mill")
        sheet.flush()
        watcher.wait_for(lambda: watcher.lists(SHEET, "can't be read: it's being written"))
        assert has_permit("Dock-1", "{{client}}")
        sheet.write(" & <Co>\r\ncontract: ../2\r\n")
    watcher.wait_for(lambda: has_permit("..-2", "Mill & <Co>"))

    os.mkfifo("pipe")
    os.rename("pipe", SHEET)
    watcher.wait_for(lambda: watcher.lists(SHEET, "can't be read"))
    assert has_permit("..-2", "Mill & <Co>")
    SHEET.unlink()
    watcher.wait_for(lambda: watcher.lists(JOB, "no value for {{client}}, {{contract}}"))

    shutil.rmtree(JOB)
    JOB.mkdir()
    watcher.wait_for(lambda: watcher.lists(JOB / "Sign-off.txt", "not updated: it was deleted"))
    assert os.listdir(JOB) == ["{{contract}} Permit.docx"]
