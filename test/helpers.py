"""What the Python scripts share. Each runs in an empty folder, with the built program in $PROGRAM."""
import os
import subprocess
import time
from pathlib import Path


def says(path, text):
    return path.exists() and text in path.read_text()


class Watcher:
    """Runs the program on `root` for the length of a `with` block."""

    def __init__(self, settle, root="root", start_limit=30):
        self.root = Path(root)
        self.start_limit = start_limit
        self.report = self.root / "Furnishing report.txt"
        self.command = [os.environ["PROGRAM"], root, "--settle", settle]

    def __enter__(self):
        try:
            self.start()
        except BaseException:
            self.kill()
            raise
        return self

    def __exit__(self, *_):
        self.kill()

    def launch(self):
        """Starts it, and returns at once."""
        self.process = subprocess.Popen(self.command, stderr=subprocess.DEVNULL)

    def start(self):
        """Starts it, and waits until it has caught up and written a new report."""
        self.report.unlink(missing_ok=True)
        self.launch()
        self.start_time = self.wait_for(self.report.exists, self.start_limit)

    def stop(self):
        self.process.terminate()
        self.process.wait()

    def kill(self):
        self.process.kill()
        self.process.wait()

    def wait_for(self, is_true, limit=30):
        """Returns how many seconds it took. Fails after `limit`, or if the watcher has ended."""
        began = time.monotonic()
        while not is_true():
            assert self.process.poll() is None, "the watcher has ended"
            assert time.monotonic() - began < limit, self.report.read_text()[:5000]
            time.sleep(0.02)
        return time.monotonic() - began

    def lists(self, path, remark):
        """Whether the report has `path`, with a remark that begins this way."""
        return says(self.report, f"  {path.relative_to(self.root)}\n      {remark}")
