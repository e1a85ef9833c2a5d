#!/usr/bin/env python3
# Corrects an 8K panel with the built program, and checks the file against README.md's description.
import os
import random
import re
import struct
import subprocess
import time
from pathlib import Path

WIDTH, HEIGHT = 7680, 4320
LEVELS = [16, 32, 64, 128, 192]
program = os.environ["PROGRAM"]

subprocess.run([program, "sample", f"--width={WIDTH}", f"--height={HEIGHT}", "-o", "panel"], check=True)
captures = [word for level in LEVELS for word in ("-l", str(level), f"panel/{level}.pgm")]
with open("panel/64.pgm", "rb") as file:
    raster = file.read()[-2 * WIDTH * HEIGHT:]


def drives(stored, x, y):
    """A pixel's drive at each of the 256 levels, in sixteenths."""
    width, _, shift, bits, gain_low, gain_step, offset_low, offset_step = struct.unpack_from("<HHBB4H", stored, 4)
    columns = -(-width >> shift)
    bit = 8 * (18 + (y >> shift) * -(-columns * 2 * bits // 8)) + (x >> shift) * 2 * bits
    cell = int.from_bytes(stored[bit // 8:bit // 8 + 3], "little") >> bit % 8
    gain = min(gain_low + cell % 2**bits * gain_step, 65535)
    offset = min(offset_low + (cell >> bits) % 2**bits * offset_step, 65535)
    return [0] + [
        min(max((level * gain + 64 * (offset - 32768) + 512) >> 10, 0), 4080) for level in range(1, 256)
    ]


for budget, cells, bits in [(66_355_218, 1, 8), (40 << 20, 1, 5), (4 << 20, 4, 8)]:
    start = time.monotonic()
    report = subprocess.run(
        [program, "correct", *captures, "-b", str(budget), "-o", "panel.dmr"],
        check=True, capture_output=True, text=True,
    ).stdout
    print(f"{budget} bytes took {time.monotonic() - start:.2f} s")
    assert f"{cells} x {cells} cells, {bits}-bit" in report, report
    assert "dead        2 at (1920, 1440) (5120, 2160)\n" in report, report
    assert report.endswith("grade       B\n"), report

    with open("panel.dmr", "rb") as file:
        stored = file.read()
    assert stored[:8] == b"DMR1" + struct.pack("<HH", WIDTH, HEIGHT) and len(stored) <= budget

    # The sample's gamma is 2.2, which says what a pixel would read at its new drive. The pixels are
    # drawn from the whole panel, so their grain has to be near the one that was reported.
    typical, grain = re.search(r"^ +64 +(\d+) .* ([\d.]+)%$", report, re.M).groups()
    rng = random.Random(1)
    squares = []
    for _ in range(3000):
        x, y = rng.randrange(WIDTH), rng.randrange(HEIGHT)
        driven = drives(stored, x, y)
        assert driven == sorted(driven)
        (reading,) = struct.unpack_from(">H", raster, 2 * (y * WIDTH + x))
        squares.append((reading * (driven[64] / 16 / 64) ** 2.2 / int(typical) - 1) ** 2)

    sampled = 100 * (sum(squares) / len(squares)) ** 0.5
    assert abs(sampled - float(grain)) < 0.1, (sampled, report)

# The longest stamp doesn't fit beside 8-bit codes in the first budget above, so it costs a bit.
serial = "0aZ.-_79" * 8
report = subprocess.run(
    [program, "correct", *captures, "-b", "66355218", "--serial", serial, "-o", "panel.dmr"],
    check=True, capture_output=True, text=True,
).stdout
stored = Path("panel.dmr").read_bytes()
assert report.startswith(f"serial      {serial}\n"), report
assert f"7-bit gains and offsets\nmemory      {len(stored):,} of 66,355,218 bytes" in report, report
assert stored[18 + HEIGHT * WIDTH * 14 // 8:] == b"SN\x40" + serial.encode()

# The same panel, through a camera whose dark is 256 in some pixels and 512 in others, and whose flat
# is even once that's subtracted. The times are so long that one times a capture's sum passes 2^63.
header = f"P5 {WIDTH} {HEIGHT} 65535\n".encode()


def with_dark(readings):
    seen = bytearray(readings)
    for start, black in [(0, 1), (2, 1), (4, 2)]:
        seen[start::6] = seen[start::6].translate(bytes(min(byte + black, 255) for byte in range(256)))
    return header + seen


times = [word for level in LEVELS for word in ("--exposure", str(level), str(10_000_000 - level))]
command = [program, "correct", *captures, *times, "-b", "40M", "-o"]
expected = subprocess.run([*command, "expected.dmr"], check=True, capture_output=True).stdout
assert expected.endswith(b"grade       B\n"), expected

Path("dark.pgm").write_bytes(with_dark(bytes(2 * WIDTH * HEIGHT)))
Path("flat.pgm").write_bytes(with_dark(b"\x9c\x40" * (WIDTH * HEIGHT)))
for level in LEVELS:
    capture = Path(f"panel/{level}.pgm")
    capture.write_bytes(with_dark(capture.read_bytes()[-2 * WIDTH * HEIGHT:]))

start = time.monotonic()
report = subprocess.run(
    [*command, "panel.dmr", "--dark", "dark.pgm", "--flat", "flat.pgm"], check=True, capture_output=True,
).stdout
print(f"calibrating took {time.monotonic() - start:.2f} s")
assert report == expected, report
assert Path("panel.dmr").read_bytes() == Path("expected.dmr").read_bytes()
