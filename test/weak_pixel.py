#!/usr/bin/env python3
# Gives the sample a small dim blotch and weak pixels, at sizes where they're a tiny share of it.
import os
import struct
import subprocess
from pathlib import Path

LEVELS = [16, 32, 64, 128, 192]
program = os.environ["PROGRAM"]
captures = [word for level in LEVELS for word in ("-l", str(level), f"panel/{level}.pgm")]

for width, height, budget, weak in [
    (640, 480, "320K", [(200, 200)]),
    (1920, 1080, "2M", [(200, 200), (250, 220)]),
]:
    subprocess.run([program, "sample", f"--width={width}", f"--height={height}", "-o", "panel"], check=True)
    for level in LEVELS:
        capture = Path(f"panel/{level}.pgm")
        image = bytearray(capture.read_bytes())
        start = len(image) - 2 * width * height
        for y in range(40, 48):
            at = start + 2 * (y * width + 40)
            struct.pack_into(">8H", image, at, *(r * 7 // 10 for r in struct.unpack_from(">8H", image, at)))
        for x, y in weak if level <= 32 else []:
            struct.pack_into(">H", image, start + 2 * (y * width + x), 0)
        capture.write_bytes(image)

    run = subprocess.run(
        [program, "correct", *captures, "-b", budget, "-o", "panel.dmr"], capture_output=True, text=True,
    )
    assert run.returncode == 0 and run.stdout.endswith("grade       B\n"), run.stdout
