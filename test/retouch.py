#!/usr/bin/env python3
"""A picture that's retouched while it's being read is read again, and its new version is saved.

The simulated disk reads a whole file in one step, so only a real one can show this.
"""
import itertools
import os
import re
import shutil
import signal
import subprocess
from pathlib import Path


def bytes_read(process):
    return int(re.search(r"rchar: (\d+)", Path(f"/proc/{process.pid}/io").read_text())[1])


def stopped_while_reading(size):
    """Starts a run, and stops it partway through a long file. It tries again if that's too late."""
    for _ in range(100):
        shutil.rmtree("out", ignore_errors=True)
        command = [os.environ["PROGRAM"], "look", "photos", "out"]
        process = subprocess.Popen(command, stderr=subprocess.PIPE, text=True)
        while process.poll() is None and bytes_read(process) < 3_000_000:
            pass
        if process.returncode is None:
            process.send_signal(signal.SIGSTOP)
            os.waitid(os.P_PID, process.pid, os.WSTOPPED | os.WEXITED | os.WNOWAIT)
            if bytes_read(process) < size:
                return process
        process.kill()
        process.communicate()
    raise AssertionError("the run was never caught reading")


def check(recipe, old, new, expected, mode="wb", path="photos/a.ppm"):
    Path("look").write_text(recipe)
    Path(path).write_bytes(old)
    process = stopped_while_reading(len(old))
    try:
        with open(path, mode) as file:
            file.write(new)
            file.truncate()
        process.send_signal(signal.SIGCONT)
        _, messages = process.communicate(timeout=300)
    finally:
        process.kill()
    assert process.returncode == 0, messages
    is_new = Path("out/a.ppm").read_bytes() == expected
    assert is_new, f"it isn't the new version: {recipe!r}, {len(old)} to {len(new)} bytes, {mode}"


def text(most, last):
    rows = [b"%d %d %d\n" % (level, level, level) for level in (most, last)]
    return b"P3 2000 2000 255\n" + rows[0] * 3_998_000 + rows[1] * 2000


def binary(comment, paper, product):
    pixels = bytes([paper]) * 18_000_000 + bytes([product]) * 18_000_000
    return b"P6\n" + comment + b"4000 3000 255\n" + pixels


def plain(form, notes, level):
    """Each note is as long as a text pixel, so that a mix of two versions can look sound."""
    pixels = b"%d %d %d\n" % (level, level, level) if form == b"P3" else bytes([level]) * 12
    return form + b"\n" + NOTE * notes + b"1000 %d 255\n" % HEIGHTS[form] + pixels * 1_000_000


NOTE = b"# retouched\n"
HEIGHTS = {b"P3": 1000, b"P6": 4000}
LOOK, STUDIO = "brighten 25\n", "backdrop 235\nbrighten 25\n"

os.mkdir("photos")
check(LOOK, text(100, 99), text(150, 149), text(188, 186))
check(STUDIO, binary(b"", 240, 100), binary(NOTE, 245, 150), binary(NOTE, 255, 188))

# Each way of reading meets a shorter, an equal and a longer version, copied or written in place.
ways = [(LOOK, b"P3"), (LOOK, b"P6"), (STUDIO, b"P6")]
for (recipe, form), notes, mode in itertools.product(ways, range(3), ["wb", "r+b"]):
    check(recipe, plain(form, 1, 100), plain(form, notes, 150), plain(form, notes, 188), mode)

# The recipe isn't mixed either. Its one step moves to the end, and mustn't be run twice.
Path("photos/a.ppm").write_bytes(b"P6 1 1 255 ddd")
step, notes = LOOK.encode(), NOTE * 1_000_000
check("", step + notes, NOTE + notes + step, b"P6 1 1 255 }}}", path="look")
