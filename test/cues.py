#!/usr/bin/env python3
"""Puts the most demanding sheets that fit in a million bytes through the built program."""
import os
import subprocess

MOST_BYTES = 1_000_000


def run(*arguments, cores=4):
    return subprocess.run(
        [os.environ["PROGRAM"], *arguments],
        env={**os.environ, "STET_CORES": str(cores)},
        stdout=subprocess.PIPE,
        text=True,
        check=True,
        timeout=20,
    ).stdout


def counts(frames, cores, *options):
    report = run("scan", "--cues", "big.cues", "--frames", str(frames), *options, cores=cores)
    return [int(line.split(": ")[1].replace(",", "")) for line in report.splitlines()[2:]]


def check(text, exact, frame, setting):
    assert len(text) <= MOST_BYTES
    with open("big.cues", "w") as file:
        file.write(text)
    for cores in (1, 3):
        assert counts(100_000, cores) == [exact, 0, 0, 0], text[:40]
    assert counts(100_000, 3, "--brightness", "1") == [exact, 0, 0, 0], text[:40]
    shown = run("show", "--cues", "big.cues", "--at", str(frame), "--timing")
    assert shown == run("show", setting, "--timing"), text[:40]


# The most cues that lights can have, in the worst order.
lines = "".join(f"{frame} **\n" for frame in range(110_999, 0, -1))
check("length 360000\n" + lines, 90 * 99_999, 110_000, "all")

# The most settings, and the most lines.
check("length 1\n0" + " **" * 333_328 + " **=9", 90 * 100_000, 5, "all=9")
check("length 2\n" + "1 **\n" * 199_998, 90 * 50_000, 1, "all")
for line_end in ("\n", "\r\n", "\r"):
    check(line_end * ((MOST_BYTES - 8) // len(line_end)) + "length 1", 0, 0, "all=0")

# Every light is in a fade in every frame, and is dark in one frame of four.
lines = "".join(f"{2 * step} fade **={step % 2 * 9}\n" for step in range(55_000))
check("length 108000\n" + lines[: lines.index("108002 ")], 90 * 75_000, 99_999, "all=4")

# The longest fade first reaches level 1 at frame 1,412.
check("length 360000\n360000 fade all\n", 90 * (100_000 - 1412), 359_999, "all=254")
