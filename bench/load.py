"""Times builds on large frames, and checks that they all print the same.

    python3 bench/load.py [--only WORD] [--runs N] [--to null|pipe|file] BUILD...

The inputs are made once, in tmp/load. The builds take turns, and each time is a median.
"""
import argparse
import os
import random
import statistics
import subprocess
import time
import zlib
from pathlib import Path

TOP = Path(__file__).resolve().parent.parent
FOLDER = TOP / "tmp" / "load"

SNAKE = """
[A1] get right, put beam
[B1 C1 D1 E1 B3 C3 D3 E3 B5 C5 D5 E5] get right, put left
[B2 C2 D2 E2 B4 C4 D4 E4 B6 C6 D6 E6] get left, put right
[F1 F3 F5] get down, put left
[F2 F4 F6] get left, put up
[A2 A4] get down, put right
[A3 A5] get right, put up
"""
RING = """
[A1] put beam, put right, get down
[B1] get left, add 1, put down
[A2] get right, put up
"""
PROGRAMS = {
    "snake": SNAKE + "[A6] put right, add 1",
    # Its source counts to 2^24, so the grid is never in the same state twice.
    "endless": SNAKE + "[A6] top: put right, add 1, loopx top, add 3, loopy top, add 1",
    # These two deadlock after 8 million pixels. The first counts in two processors.
    "halfway": RING + """
        [B2] top: get up, put left, loopx top, loopy top, put right
        [C2] get 128, put x, top: get left, loopx top, put left""",
    "fuse": RING + """
        [B2] get up, put left, get right
        [C2] top: put left, loopx top, loopy top, add 1, jpos top, get left""",
    # Everybody branches on numbers of their own, so not even the addresses repeat.
    "chaos": "[A1] add 1, put beam\n" + "".join(
        f"[{'ABCDEF'[n % 6]}{n // 6 + 1}] top: mul 5, add {2 * n + 1}, jneg top, loopx top, xor {n}\n"
        for n in range(1, 36)),
}

# Programs, picture, pace and style.
ORDINARY = """
snake ramp 2 text, snake ramp 2 color, snake noise 8 text, snake noise 3 color,
sunset sunsets 5 text, sunset sunsets 4 text, sunset sunsets 2 color, sunset ramp 4 text,
sunset blanks 3 text, carpet carpets 4 text, carpet carpets 4 color, carpet carpets 3 text,
carpet carpets 3 color, gridlock ramp 6 text, gridlock slants 6 color, halfway ramp 6 text,
fuse ramp 6 text, endless ramp 4 text"""
UNUSUAL = """
sunset sunset 5 color, chaos small 4 text, carpet column 3 text, carpet line 4 color,
carpet untidy 4 text, sunset small 65535 text, chaos stripes 20000 text"""


def make_inputs():
    FOLDER.mkdir(parents=True)
    for path in (TOP / "examples").iterdir():
        (FOLDER / path.name).write_text(path.read_text())
    for name, text in PROGRAMS.items():
        (FOLDER / f"{name}.asm").write_text(text)

    def repeated(name, times):
        timing, rows = (FOLDER / f"{name}.pic").read_text().split("\n\n")
        return timing + "\n" + rows * times

    rng = random.Random(1)
    ramp = "0123456789abcdef" * 256
    pictures = {
        "ramp": "lead 35\n" + f"{ramp}\n" * 4096,
        "blanks": "lead 32\nblank 4\n" + f"{ramp}\n" * 4096,
        "noise": "".join(rng.randbytes(2048).hex() + "\n" for _ in range(4096)),
        "sunsets": repeated("sunset", 8192),
        "carpets": repeated("carpet", 16384),
        "slants": repeated("stripes", 40000),
        "small": f"{ramp}\n" * 256,
        "column": "blank 1\n" + "\n".join(rng.randbytes(1 << 20).hex()),
        "line": ramp * 1024,
        "untidy": "".join(f" {rng.randbytes(16).hex().upper()} # é\r\n" for _ in range(1 << 17)),
    }
    for name, text in pictures.items():
        (FOLDER / f"{name}.pic").write_text(text)


def answer(command):
    with subprocess.Popen(command, stdout=subprocess.PIPE) as child:
        checksum = 0
        while piece := child.stdout.read(1 << 20):
            checksum = zlib.crc32(piece, checksum)
    return child.returncode, checksum


def seconds(command, to):
    with open(FOLDER / "out" if to == "file" else os.devnull, "wb") as out:
        start = time.perf_counter()
        with subprocess.Popen(command, stdout=subprocess.PIPE if to == "pipe" else out) as child:
            while to == "pipe" and os.read(child.stdout.fileno(), 1 << 16):
                pass
        return time.perf_counter() - start


def main():
    parser = argparse.ArgumentParser()
    parser.add_argument("builds", nargs="+")
    parser.add_argument("--only", default="")
    parser.add_argument("--runs", type=int, default=3)
    parser.add_argument("--to", choices=["null", "pipe", "file"], default="null")
    options = parser.parse_args()
    if not FOLDER.exists():
        make_inputs()

    for case in map(str.strip, f"{ORDINARY},{UNUSUAL}".split(",")):
        if options.only not in case:
            continue
        programs, picture, pace, style = case.split()
        files = [FOLDER / f"{programs}.asm", FOLDER / f"{picture}.pic"]
        commands = [[build, *files, "--pace", pace, "--style", style] for build in options.builds]
        if len(commands) > 1 and len(set(map(answer, commands))) > 1:
            raise SystemExit(f"{case}: the builds disagree")
        rounds = [[seconds(each, options.to) for each in commands] for _ in range(options.runs)]
        times = map(statistics.median, zip(*rounds))
        print(f"{case:26}" + "".join(f"{1000 * each:10.1f} ms" for each in times), flush=True)


main()
