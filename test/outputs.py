#!/usr/bin/env python3
# Tries each way to name --out with each kind of standard output. A run that passes has to deliver
# both the whole report and the whole correction, apart. Any other has to write nothing.
import os
import pty
import socket
import subprocess
import tempfile
import tty
from pathlib import Path

Path("dark.pgm").write_bytes(b"P5 3 1 255\n\x10\x10\x19")
Path("gray.pgm").write_bytes(b"P5 3 1 255\n\x24\x24\x31")
Path("light.pgm").write_bytes(b"P5 3 1 255\n\x40\x40\x51")
captures = "-l 32 dark.pgm -l 48 gray.pgm -l 64 light.pgm"
command = [os.environ["PROGRAM"], *f"correct {captures} -b 24 -o".split()]
report = subprocess.run([*command, "expected.dmr"], check=True, capture_output=True).stdout
correction = Path("expected.dmr").read_bytes()
os.symlink("/dev/stdout", "link_to_stdout")
os.symlink("printed", "link_to_printed")
Path("printed").touch()
os.link("printed", "also_printed")


# Each of these returns a descriptor to read from, and one for the program to print to.
def a_file():
    return os.open("printed", os.O_RDONLY), os.open("printed", os.O_WRONLY | os.O_TRUNC)


def a_removed_file():
    writer, name = tempfile.mkstemp(dir=".")
    reader = os.open(name, os.O_RDONLY)
    os.remove(name)
    return reader, writer


def a_socket():
    return [end.detach() for end in socket.socketpair()]


def a_terminal():
    reader, writer = pty.openpty()
    tty.setraw(writer)
    return reader, writer


def run(out, open_stdout):
    """Returns the exit code and what was printed. Messages only go there if --out is theirs."""
    reader, writer = open_stdout()
    stderr = writer if out == "/dev/stderr" else subprocess.DEVNULL
    code = subprocess.run([*command, out], stdout=writer, stderr=stderr, timeout=60).returncode
    os.write(writer, b"<end>")
    printed = b""
    while not printed.endswith(b"<end>"):
        piece = os.read(reader, 4096)
        assert piece, (out, open_stdout.__name__, printed)
        printed += piece
    os.close(reader)
    os.close(writer)
    return code, printed.removesuffix(b"<end>")


refusal = b"demura: --out is standard output, where the report goes\n"
wrong = []
for open_stdout in [a_file, a_removed_file, os.pipe, a_socket, a_terminal]:
    Path("apart.dmr").write_bytes(b"old")
    cases = [("apart.dmr", (0, report)), ("/dev/null", (0, report)), ("/dev/stderr", (2, refusal))]
    cases += [(out, (2, b"")) for out in ["/dev/stdout", "/dev/fd/1", "link_to_stdout"]]
    if open_stdout is a_file:
        cases += [(out, (2, b"")) for out in ["link_to_printed", "also_printed", "printed"]]
    for out, expected in cases:
        code, printed = run(out, open_stdout)
        if (code, printed) != expected:
            wrong.append(f"{out} with {open_stdout.__name__}: exit {code}, printed {len(printed)} bytes")
    assert Path("apart.dmr").read_bytes() == correction

assert not wrong, "\n".join(wrong)

# Nothing can be mixed up if both are thrown away.
subprocess.run([*command, "/dev/null"], stdout=subprocess.DEVNULL, check=True)
