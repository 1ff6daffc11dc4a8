#!/usr/bin/env python3
"""A full-size picture that gets a longer version copied over it while it's read is read again."""
import os
import re
import shutil
import signal
import subprocess
from pathlib import Path


def bytes_read(process):
    return int(re.search(r"rchar: (\d+)", Path(f"/proc/{process.pid}/io").read_text())[1])


def stopped_while_reading(size):
    """Starts a run, and stops it partway through its picture. It tries again if that's too late."""
    for _ in range(100):
        shutil.rmtree("out", ignore_errors=True)
        command = [os.environ["PROGRAM"], "look", "photos", "out"]
        process = subprocess.Popen(command, stderr=subprocess.PIPE, text=True)
        while process.poll() is None and bytes_read(process) < 3_000_000:
            pass
        if process.returncode is None:
            process.send_signal(signal.SIGSTOP)
            os.waitid(os.P_PID, process.pid, os.WSTOPPED | os.WEXITED | os.WNOWAIT)
            if bytes_read(process) < size:
                return process
        process.kill()
        process.communicate()
    raise AssertionError("the run was never caught reading")


def check(recipe, old, new, expected):
    Path("look").write_text(recipe)
    Path("photos/a.ppm").write_bytes(old)
    process = stopped_while_reading(len(old))
    try:
        Path("photos/a.ppm").write_bytes(new)
        process.send_signal(signal.SIGCONT)
        _, messages = process.communicate(timeout=300)
    finally:
        process.kill()
    assert process.returncode == 0, messages
    is_new = Path("out/a.ppm").read_bytes() == expected
    assert is_new, "it isn't the new version, adjusted"


def text(most, last):
    rows = [b"%d %d %d\n" % (level, level, level) for level in (most, last)]
    return b"P3 2000 2000 255\n" + rows[0] * 3_998_000 + rows[1] * 2000


def binary(comment, paper, product):
    pixels = bytes([paper]) * 18_000_000 + bytes([product]) * 18_000_000
    return b"P6\n" + comment + b"4000 3000 255\n" + pixels


os.mkdir("photos")
check("brighten 25\n", text(100, 99), text(150, 149), text(188, 186))

note = b"# retouched\n"
studio = "backdrop 235\nbrighten 25\n"
check(studio, binary(b"", 240, 100), binary(note, 245, 150), binary(note, 255, 188))
