# Makes the images for README.md's calibrated example: python3 examples/camera.py SAMPLE OUT
#
# It shows the sample panel through a made-up camera, whose black reads 64 and whose lens loses 15%
# in the corners. The darker levels are exposed for longer.
import struct
import sys
from pathlib import Path

TIMES = {16: 150, 32: 36, 64: 8, 128: 2, 192: 1}
BLACK = 64
sample, out = map(Path, sys.argv[1:])

width, height = map(int, (sample / "16.pgm").read_bytes().split(maxsplit=3)[1:3])
pixels = struct.Struct(f">{width * height}H")
lens = [
    1 - 0.3 * ((x / width - 0.5) ** 2 + (y / height - 0.5) ** 2)
    for y in range(height)
    for x in range(width)
]


def save(name, light, time=1):
    readings = (min(BLACK + round(lit * time * share), 65535) for lit, share in zip(light, lens))
    (out / f"{name}.pgm").write_bytes(f"P5 {width} {height} 65535\n".encode() + pixels.pack(*readings))


out.mkdir(parents=True, exist_ok=True)
save("dark", [0] * len(lens))
save("flat", [40_000] * len(lens))
for level, time in TIMES.items():
    save(level, pixels.unpack((sample / f"{level}.pgm").read_bytes()[-pixels.size:]), time)
