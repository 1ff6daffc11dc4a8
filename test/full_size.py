#!/usr/bin/env python3
"""Runs the built program, with its real vector instructions and threads, on large inputs.

The expected pictures come from a model that's written from README.md's formulas.
"""
import os
import random
import subprocess
from collections import Counter
from fractions import Fraction
from functools import lru_cache
from math import floor
from operator import getitem
from pathlib import Path

LEVELS = range(256)


def nearest(number):
    return floor(number + Fraction(1, 2))


@lru_cache(maxsize=None)
def tone_table(name, amount, strength, channel):
    a = Fraction(amount, 100)
    warmth = 1 - channel
    formula = {
        "brighten": lambda x: min(1, x * (1 + a * Fraction(strength, 100))),
        "darken": lambda x: x - a * x * (1 - x),
        "warm": lambda x: x + warmth * a / 2 * x * (1 - x),
        "cool": lambda x: x - warmth * a / 2 * x * (1 - x),
        "contrast": lambda x: x + a * x * (1 - x) * (2 * x - 1),
        "soften": lambda x: x - a * x * (1 - x) * (2 * x - 1),
    }[name]
    return bytes(nearest(255 * formula(Fraction(level, 255))) for level in LEVELS)


@lru_cache(maxsize=None)
def blend_table(amount):
    share = Fraction(nearest(Fraction(amount * 256, 100)), 256)
    moves = {distance: nearest(distance * share) for distance in range(-255, 256)}
    return [bytes(level + moves[gray - level] for gray in LEVELS) for level in LEVELS]


def mute(planes, amount):
    blends = blend_table(amount)
    grays = bytes((77 * r + 150 * g + 29 * b + 128) // 256 for r, g, b in zip(*planes))
    return [bytes(map(getitem, map(blends.__getitem__, plane), grays)) for plane in planes]


def interleave(planes):
    pixels = bytearray(3 * len(planes[0]))
    pixels[0::3], pixels[1::3], pixels[2::3] = planes
    return bytes(pixels)


def model(recipe, strength, pixels):
    planes = [pixels[channel::3] for channel in range(3)]
    for name, amount in recipe:
        if name == "mute":
            planes = mute(planes, amount)
        else:
            planes = [planes[c].translate(tone_table(name, amount, strength, c)) for c in range(3)]
    return interleave(planes)


def run(recipe, photos, *options):
    Path("recipe").write_text("".join(f"{name} {amount}\n" for name, amount in recipe))
    command = [os.environ["PROGRAM"], "recipe", photos, "out", "--replace", *options]
    done = subprocess.run(command, capture_output=True, text=True)
    assert done.returncode == 0, done.stderr
    return done.stdout


def every_color_matches_the_model():
    header = b"P6\n4096 4096\n255\n"
    pixels = interleave([
        b"".join(bytes([red]) * 65536 for red in LEVELS),
        b"".join(bytes([green]) * 256 for green in LEVELS) * 256,
        bytes(LEVELS) * 65536,
    ])
    os.mkdir("colors")
    Path("colors/all.ppm").write_bytes(header + pixels)

    before_muting = [("brighten", 15), ("warm", 30), ("contrast", 40)]
    after_muting = [("darken", 20), ("cool", 10), ("soften", 25)]
    for recipe in [], before_muting + [("mute", 35)] + after_muting:
        assert run(recipe, "colors", "--allow-white", "100") == ""
        assert Path("out/all.ppm").read_bytes() == header + model(recipe, 100, pixels), recipe


def every_amount_of_every_step_matches_the_model():
    header = b"P6\n256 4\n255\n"
    pixels = interleave([bytes(LEVELS)] * 3) + random.Random(1).randbytes(3 * 256 * 3)
    os.mkdir("levels")
    Path("levels/all.ppm").write_bytes(header + pixels)

    for name in "brighten", "darken", "warm", "cool", "contrast", "soften", "mute":
        for amount in range(101):
            recipe = [(name, amount)]
            assert run(recipe, "levels", "--allow-white", "100") == ""
            assert Path("out/all.ppm").read_bytes() == header + model(recipe, 100, pixels), recipe


def hundreds_of_pictures_are_each_eased_by_their_own_need():
    recipe = [("brighten", 40), ("warm", 20), ("contrast", 30)]
    header = b"P6\n201 101\n255\n"
    product, backdrop = b"\x90\x50\x30" * 5301, 15000
    grays = bytes(level for level in LEVELS for _ in range(3))
    looks = [model(recipe, strength, grays) for strength in range(101)]

    def is_white(level, strength):
        return looks[strength][3 * level:3 * level + 3] == b"\xff\xff\xff"

    def burns(level, strength):
        return is_white(level, strength) and not is_white(level, 0)

    os.mkdir("shop")
    expected_list, expected_pictures = "", {}
    for level in LEVELS:
        name = f"{level:03}.ppm"
        pixels = bytes([level]) * (3 * backdrop) + product
        Path("shop", name).write_bytes(header + pixels)
        strength = max(s for s in range(101) if not burns(level, s))
        expected_pictures[name] = header + model(recipe, strength, pixels)
        if strength < 100:
            expected_list += f"{name}: brightening reduced to {strength}% "
            expected_list += "(burned pixels: 15,000 at 100%, 101 allowed)\n"

    assert expected_list != ""
    assert run(recipe, "shop") == expected_list
    for name, picture in expected_pictures.items():
        assert Path("out", name).read_bytes() == picture, name


def the_largest_photos_are_eased_as_the_model_says():
    recipe = [("brighten", 15), ("warm", 20), ("mute", 25), ("brighten", 10), ("contrast", 20)]
    width, height, allowed = 6000, 4000, 120_000
    header = b"P6\n6000 4000\n255\n"
    rng = random.Random(1)

    # Each row is a white margin and then a grainy gray. There are few enough colors to model.
    def row_of(level):
        return b"\xff" * 3000 + bytes(level + rng.randrange(4) for _ in range(3 * (width - 1000)))

    def colors_in(pixels):
        return list(zip(pixels[0::3], pixels[1::3], pixels[2::3]))

    rows = [row_of(level) for level in range(130, 230, 2)]
    counts = Counter(color for row in rows for color in colors_in(row))
    repeats = height // len(rows)
    palette = bytes(level for color in counts for level in color)

    def white_count(strength):
        colors = colors_in(model(recipe, strength, palette))
        return repeats * sum(n for color, n in zip(colors, counts.values()) if min(color) == 255)

    burned = [white_count(strength) - white_count(0) for strength in range(101)]
    strength = max(s for s in range(101) if burned[s] <= allowed)
    assert 0 < strength < 100
    adjusted = [model(recipe, strength, row) for row in rows]

    def picture(rows):
        return header + b"".join(row * repeats for row in rows)

    # The highlights come first in one picture, and last in the other.
    os.mkdir("large")
    directions = {"first.ppm": -1, "last.ppm": 1}
    for name, direction in directions.items():
        Path("large", name).write_bytes(picture(rows[::direction]))

    assert run(recipe, "large") == "".join(
        f"{name}: brightening reduced to {strength}% "
        f"(burned pixels: {burned[100]:,} at 100%, {allowed:,} allowed)\n"
        for name in directions
    )
    for name, direction in directions.items():
        assert Path("out", name).read_bytes() == picture(adjusted[::direction]), name


every_color_matches_the_model()
every_amount_of_every_step_matches_the_model()
hundreds_of_pictures_are_each_eased_by_their_own_need()
the_largest_photos_are_eased_as_the_model_says()
