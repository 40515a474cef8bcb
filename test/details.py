#!/usr/bin/env python3
"""Sheets are saved, left open and swapped for a pipe on a real disk, and a folder is remade."""
import os
import shutil
import subprocess
import time
import zipfile
from pathlib import Path
from xml.etree import ElementTree

SITE = Path("root/Templates/Site")
INSPECTION = Path("root/Templates/Inspection")
SHEET = Path("root/Dock/Form details.txt")
JOB = Path("root/Dock/Inspections/00 Pre-start")
REPORT = Path("root/Furnishing report.txt")


def wait_for(is_true):
    deadline = time.monotonic() + 30
    while not is_true():
        assert time.monotonic() < deadline, REPORT.read_text()
        time.sleep(0.05)


def is_listed(path, remark):
    return f"  {path.relative_to('root')}\n      {remark}" in REPORT.read_text()


def has_permit(name, text):
    try:
        with zipfile.ZipFile(JOB / f"{name} Permit.docx") as document:
            return ElementTree.fromstring(document.read("word/document.xml")).text == text
    except FileNotFoundError:
        return False


(SITE / "Inspections/00 Pre-start").mkdir(parents=True)
(SITE / "applies-to.txt").write_text("{{site}}")
(SITE / "Form details.txt").write_text("client:\ncontract: {{site}}/1\n")
(SITE / "Inspections/00 Pre-start/Sign-off.txt").write_text("Site")
INSPECTION.mkdir()
(INSPECTION / "applies-to.txt").write_text("{{site}}/Inspections/*")
(INSPECTION / "Sign-off.txt").write_text("Inspection")
with zipfile.ZipFile(INSPECTION / "{{contract}} Permit.docx", "w") as document:
    document.writestr("word/document.xml", "<p>{{client}}</p>")

command = [os.environ["PROGRAM"], "root", "--settle", "500ms"]
watcher = subprocess.Popen(command, stderr=subprocess.DEVNULL)
try:
    wait_for(REPORT.exists)
    Path("root/Dock").mkdir()
    wait_for(lambda: has_permit("Dock-1", "{{client}}"))
    wait_for(lambda: is_listed(JOB, "no value for {{client}}"))

    with open(SHEET, "w") as sheet:
        sheet.write("client: Mill")
        sheet.flush()
        wait_for(lambda: is_listed(SHEET, "can't be read: it's being written"))
        assert has_permit("Dock-1", "{{client}}")
        sheet.write(" & <Co>\r\ncontract: ../2\r\n")
    wait_for(lambda: has_permit("..-2", "Mill & <Co>"))

    os.mkfifo("pipe")
    os.rename("pipe", SHEET)
    wait_for(lambda: is_listed(SHEET, "can't be read"))
    assert has_permit("..-2", "Mill & <Co>")
    SHEET.unlink()
    wait_for(lambda: is_listed(JOB, "no value for {{client}}, {{contract}}"))

    shutil.rmtree(JOB)
    JOB.mkdir()
    wait_for(lambda: is_listed(JOB / "Sign-off.txt", "not updated: it was deleted"))
    assert os.listdir(JOB) == ["{{contract}} Permit.docx"]
finally:
    watcher.kill()
    watcher.wait()
