#!/usr/bin/env python3
"""Plays the jeweller for every possible brooch, by reading each drawing's grid and typing what glows."""
import os
import re
import subprocess

PINS = "ABCDEFGHIJ"
LIGHTS = [anode + cathode for anode in PINS for cathode in PINS if anode != cathode]
PROMPT = b"Which lights glow? "


def glowing(drawing):
    rows = re.findall(r"([A-J])((?: [^\sA-J]){10})$", drawing, re.MULTILINE)
    assert len(rows) == 10, drawing
    return [
        anode + cathode
        for anode, cells in rows
        for cathode, cell in zip(PINS, cells.split())
        if cell not in ".\\"
    ]


def verdict(fault):
    command = [os.environ["PROGRAM"], "diagnose", "--fault", fault]
    with subprocess.Popen(command, stdin=subprocess.PIPE, stdout=subprocess.PIPE, bufsize=0) as tool:
        printed, questions = b"", 0
        while chunk := tool.stdout.read(65536):
            printed += chunk
            if printed.endswith(PROMPT):
                questions += 1
                assert questions <= 14, fault
                tool.stdin.write((" ".join(glowing(printed.decode())) or "none").encode() + b"\n")
                printed = b""
    assert tool.returncode == 0, fault
    return printed.decode()


def accused(fault):
    return set(re.findall(r"([A-J]{2}) is (open|shorted)", verdict(fault)))


assert "every diode works" in verdict("healthy")
for light in LIGHTS:
    assert accused("open:" + light) == {(light, "open")}, light
    assert accused("short:" + light) == {(light, "shorted"), (light[::-1], "shorted")}, light
