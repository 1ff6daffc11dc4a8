#!/usr/bin/env python3
"""However short memory is, a picture fares in a batch just as it does by itself.

Each kind of picture whose memory grows with its size is here, both as one that fits and as one
that doesn't. The largest are sparse files.
"""
import filecmp
import os
import random
import resource
import shutil
import subprocess
from pathlib import Path

GLARE = b"\xf0\xf0\xf0"


def write(name, start, size=None):
    Path("kinds", name).write_bytes(start)
    os.truncate(Path("kinds", name), size or len(start))


def run(kinds, allowance):
    """Returns the exit code, and each picture's line in the list and its new file, if any."""
    for folder in "photos", "out":
        shutil.rmtree(folder, ignore_errors=True)
    os.mkdir("photos")
    names = [f"{index:02}.ppm" for index in range(len(kinds))]
    for name, kind in zip(names, kinds):
        os.link(Path("kinds", kind), Path("photos", name))

    command = [os.environ["PROGRAM"], "recipe", "photos", "out", "--allow-white", allowance]
    done = subprocess.run(
        command, env={**os.environ, "STET_MEMORY": "200M"}, capture_output=True, text=True
    )
    assert done.returncode in (0, 1), done.stderr
    lines = dict(line.split(": ", 1) for line in done.stdout.splitlines())
    for name in names:
        is_reported = f"adjust: photos/{name}: the work ran out of memory" in done.stderr
        assert is_reported != Path("out", name).exists(), done.stderr
    return done.returncode, [(lines.get(name), Path("out", name)) for name in names]


Path("recipe").write_text("brighten 25\n")
os.mkdir("kinds")
write("small", b"P6 1 1 255\n" + GLARE)
write("binary", b"P6 6000 4000 255\n" + GLARE * 24_000_000)
write("text", b"P3 2000 2000 255\n" + b"240 240 240\n" * 4_000_000)
write("vast binary", b"P6 1000000 1000000 255\n" + GLARE, 23 + 3 * 10**12)
write("vast text", b"P3 1000000 1000000 255\n240 240 240\n", 1 << 30)
write("vast damaged", b"P6 1 1 255\n", 1 << 30)
fitting, vast = ["small", "binary", "text"], ["vast binary", "vast text", "vast damaged"]

# A vast picture that's wrongly accepted mustn't fill the disk.
resource.setrlimit(resource.RLIMIT_FSIZE, (200 << 20, 200 << 20))

rng = random.Random(1)
for allowance in "0.5", "90":
    alone = {}
    for kind in fitting:
        code, [(line, file)] = run([kind], allowance)
        assert code == 0 and line is not None, kind
        alone[kind] = line, file.replace(f"{kind} alone")

    for kinds in 4 * fitting, 3 * fitting + vast:
        rng.shuffle(kinds)
        code, results = run(kinds, allowance)
        assert code == any(kind in vast for kind in kinds), kinds
        for kind, (line, file) in zip(kinds, results):
            if kind in vast:
                assert line is None and not file.exists(), kind
            else:
                assert line == alone[kind][0], (kind, kinds)
                assert filecmp.cmp(file, alone[kind][1], shallow=False), (kind, kinds)
