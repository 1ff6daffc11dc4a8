#!/usr/bin/env python3
"""Finds awkward backdrops in pictures of 108 megapixels, with the built program.

A picture is drawn with a byte for each pixel. It says what the pixel is, and so what it becomes.
"""
import os
import random
import subprocess
from pathlib import Path

WIDTH, HEIGHT = 12_000, 9_000
PRODUCT, BACKDROP, ENCLOSED = b"#", b".", b"o"
BEFORE = {PRODUCT: (50, 70, 130), BACKDROP: (240, 240, 240), ENCLOSED: (240, 240, 240)}

# With `brighten 25`, level 240 burns at any strength above 24%.
IN_FULL = {PRODUCT: (63, 88, 163), BACKDROP: (255, 255, 255), ENCLOSED: (255, 255, 255)}
EASED = {PRODUCT: (53, 74, 138), BACKDROP: (255, 255, 255), ENCLOSED: (254, 254, 254)}


def picture(width, drawing, colors):
    header = f"P6 {width} {len(drawing) // width} 255\n".encode()
    file = bytearray(len(header) + 3 * len(drawing))
    file[:len(header)] = header
    for channel in range(3):
        table = bytes.maketrans(b"".join(colors), bytes(c[channel] for c in colors.values()))
        file[len(header) + channel::3] = drawing.translate(table)
    return file


def check(width, drawing, *lines):
    assert len(drawing) == WIDTH * HEIGHT
    Path("photos/a.ppm").write_bytes(picture(width, drawing, BEFORE))
    for line in lines:
        Path("recipe").write_text(f"{line}\nbrighten 25\n")

        # It takes a second or two. Going over the picture for each turn would take hours.
        command = [os.environ["PROGRAM"], "recipe", "photos", "out", "--replace"]
        done = subprocess.run(command, capture_output=True, text=True, timeout=300)

        # A development build's runtime adds lines of its own, about a task that holds its core.
        messages = [text for text in done.stderr.splitlines() if text.startswith("adjust: ")]
        assert (done.returncode, messages) == (0, ["adjust: wrote 1 of 1 picture"]), done.stderr

        burned = 0 if "everywhere" in line else drawing.count(ENCLOSED)
        allowed = (drawing.count(PRODUCT) + burned) // 200
        figures = f"(burned pixels: {burned:,} at 100%, {allowed:,} allowed)"
        is_eased = burned > allowed
        assert done.stdout == (f"a.ppm: brightening reduced to 24% {figures}\n" if is_eased else "")
        expected = picture(width, drawing, EASED if is_eased else IN_FULL)
        assert Path("out/a.ppm").read_bytes() == expected, line


def spiral():
    """One corridor, a pixel wide, that winds in from the edge until a wall seals off the middle."""
    seal = 4000
    rings = (PRODUCT + BACKDROP) * (seal // 2) + (PRODUCT + ENCLOSED) * ((HEIGHT // 2 - seal) // 2)
    rows = [
        rings[:y] + rings[y:y + 1] * (WIDTH - 2 * y) + rings[:y][::-1] for y in range(HEIGHT // 2)
    ]
    drawing = bytearray(b"".join(rows + rows[::-1]))

    # Each wall has a door, and each corridor is blocked just beside the door that leads into it.
    for depth in range(seal):
        drawing[(depth + 1) * WIDTH + depth] = ord(PRODUCT if depth % 2 else BACKDROP)
    return drawing


def speckle():
    """A tile that's flooded a pixel at a time, and repeated. Its rim joins it to the edge."""
    width, height = 1000, 750
    tile = bytearray(random.Random(1).choices(PRODUCT + ENCLOSED, (38, 62), k=width * height))
    tile[:width] = tile[-width:] = ENCLOSED * width
    tile[::width] = tile[width - 1::width] = ENCLOSED * height
    to_try = [(0, 0)]
    while to_try:
        x, y = to_try.pop()
        if 0 <= x < width and 0 <= y < height and tile[y * width + x] == ord(ENCLOSED):
            tile[y * width + x] = ord(BACKDROP)
            to_try += [(x - 1, y), (x + 1, y), (x, y - 1), (x, y + 1)]

    rows = [tile[y * width:(y + 1) * width] * (WIDTH // width) for y in range(height)]
    return b"".join(rows) * (HEIGHT // height)


os.mkdir("photos")
check(WIDTH, spiral(), "backdrop 235")
check(WIDTH, speckle(), "backdrop 235", "backdrop 235 everywhere")

# In one column or one row, every pixel is on the edge.
for width in 1, WIDTH * HEIGHT:
    check(width, (BACKDROP + PRODUCT) * (WIDTH * HEIGHT // 2), "backdrop 235")
