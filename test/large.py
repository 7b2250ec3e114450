#!/usr/bin/env python3
"""Edits and exports the widest boiler at the finest tolerance, out to the farthest position that an
upright can have, and checks the files as another program reads them. Every other section is in the
most panels that it can have. Last, it's rounded to 1 mm, which is the longest search for a rounding,
since none can meet that tolerance."""
import fcntl
import json
import math
import os
import pty
import select
import struct
import subprocess
import termios
import time
from xml.etree import ElementTree

SVG = "{http://www.w3.org/2000/svg}"

sections = [
    {"length": 50000, "seam": 7 * i, "taper": {"rear_diameter": 9000 + i % 2 * 1000, "lie": "flat_bottom"}}
    for i in range(21)
]
for section in sections[1::2]:
    section["panels"] = 12
uprights = [
    {"kind": "dome", "position": 50000 * i, "diameter": 8000, "height": 50000} for i in range(1, 21)
]
with open("large.json", "w") as file:
    design = {"front_diameter": 10000, "tolerance": 0.05, "overlap": 500}
    json.dump(design | {"sections": sections, "uprights": uprights}, file)

terminal, child_side = pty.openpty()
fcntl.ioctl(terminal, termios.TIOCSWINSZ, struct.pack("4H", 24, 80, 0, 0))
command = [os.environ["PROGRAM"], "large.json", "--out", "shop"]
child = subprocess.Popen(command, stdin=child_side, stdout=child_side, start_new_session=True)


def press(keys, expected):
    start, output = time.monotonic(), b""
    os.write(terminal, keys)
    while expected not in output:
        assert select.select([terminal], [], [], 60)[0], f"it didn't show {expected}"
        output += os.read(terminal, 65536)
    print(keys, f"took {time.monotonic() - start:.2f} s")


try:
    press(b"", b"TOO LARGE")
    press(b"\x1b[D", b"49990 mm")
    press(b"f", b"fits")
    press(b"e", b"export anyway")
    assert not os.path.exists("shop")
    press(b"y", b"Exported")
    press(b"\x1b[A" * 3 + b"1\r", b"FAULT")
    press(b"e", b"Not exported")
    press(b"q", b"\x1b[?1049l")
    assert child.wait(60) == 0
finally:
    child.kill()

with open("large.json") as file:
    assert json.load(file)["sections"][0]["length"] == 49990
counts = [section.get("panels", 1) for section in sections]
with open("shop/large.txt") as file:
    assert file.read().count(": blank ") == sum(counts) + 20


def length(polyline):
    points = [tuple(map(float, point.split(","))) for point in polyline.get("points").split()]
    return sum(map(math.dist, points, points[1:]))


# The first group is the scale bar. A panel's first lines are its front and rear edges.
groups = ElementTree.parse("shop/large.svg").findall(SVG + "g")[1:]
pieces = [group.findall(SVG + "polyline") for group in groups]
assert len(pieces) == sum(counts) + 20


def side(section, edge):
    first = sum(counts[:section])
    return sum(length(panel[edge]) for panel in pieces[first : first + counts[section]])


for index in range(20):
    girth = math.pi * sections[index]["taper"]["rear_diameter"]
    rear, front = side(index, 1), side(index + 1, 0)
    assert abs(rear - front) <= 0.05 and abs(rear - girth) <= 0.05, (index, rear, front, girth)
