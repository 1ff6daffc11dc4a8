#!/usr/bin/env python3
"""A large tree fares just as its pictures do side by side in one folder, without --subfolders."""
import os
import random
import subprocess
from pathlib import Path

NOT_UTF8 = os.fsdecode(b"\xff")

# These sort on either side of a slash.
FOLDERS = ["mugs", "mugs-old", "mugs0", "Plates", "set.ppm", "bleu pâle", NOT_UTF8]
FILES = ["front.ppm", "mugs.ppm", "B.PPM"]


def random_picture(rng):
    width = rng.choices([1, 5, 100_000], [100, 100, 1])[0]  # The widest is read in several pieces.
    levels = [level for level in rng.choices(range(150, 256), k=width) for _ in range(3)]
    return rng.choice([
        f"P6 {width} 1 255\n".encode() + bytes(levels),
        f"P3 {width} 1 255\n{' '.join(map(str, levels))}".encode(),
        f"P6 {width + 1} 1 255\n".encode() + bytes(levels),  # It's cut short.
    ])


def run(*arguments):
    command = [os.environ["PROGRAM"], *arguments]
    done = subprocess.run(command, capture_output=True, encoding="utf-8", timeout=300)
    assert done.returncode == 1, done.stderr

    # A development build's runtime adds lines of its own.
    messages = [line for line in done.stderr.splitlines() if line.startswith("adjust: ")]
    return done.stdout.splitlines(), messages


def with_path(line, paths):
    """Turns a line about a numbered picture into the one that's expected of the tree."""
    start, found, end = line.partition(".ppm: ")
    if not found:
        return line
    bad_byte = r"\x{ff}" if line.startswith("adjust: ") else "\ufffd"
    path = paths[int(start[-4:])].replace(NOT_UTF8, bad_byte)
    return f"{start[:-4].replace('flat/', 'tree/')}{path}: {end}"


rng = random.Random(1)
folders = [rng.choices(FOLDERS, k=rng.randrange(6)) for _ in range(5000)]
paths = {"/".join([*parts, rng.choice(FILES)]) for parts in folders}
paths = sorted(paths | {"deep/" * 300 + "front.ppm"})

os.mkdir("flat")
for number, path in enumerate(paths):
    Path(f"flat/{number:04}.ppm").write_bytes(random_picture(rng))
    Path("tree", path).parent.mkdir(parents=True, exist_ok=True)
    os.link(f"flat/{number:04}.ppm", Path("tree", path))
os.symlink("..", "tree/mugs/up")

for index, recipe in enumerate(["brighten 25\nmute 20\n", "backdrop 235\nbrighten 25\n"]):
    Path("recipe").write_text(recipe)
    flat_out, tree_out = Path(f"flat{index}"), Path(f"tree{index}")
    expected = run("recipe", "flat", flat_out)
    printed = run("--subfolders", "recipe", "tree", tree_out)
    for expected_lines, lines in zip(expected, printed):
        assert len(lines) > 100
        assert lines == [with_path(line, paths) for line in expected_lines]

    # OUT holds the pictures that were written, the folders above them, and nothing else.
    needed = set()
    for file in flat_out.iterdir():
        path = Path(paths[int(file.stem)])
        assert (tree_out / path).read_bytes() == file.read_bytes(), path
        needed.update([path, *path.parents])
    assert {path.relative_to(tree_out) for path in tree_out.rglob("*")} | {Path()} == needed
