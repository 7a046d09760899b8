#!/usr/bin/env python3
"""Answers the Screenshots port of screenshots.tests, since a page test can't read an <svg>'s pixels."""
import functools
import json
import os
import struct
import sys
import zlib


def paeth(left, up, corner):
    to_left, to_up, to_corner = abs(up - corner), abs(left - corner), abs(left + up - 2 * corner)
    if to_left <= to_up and to_left <= to_corner:
        return left
    return up if to_up <= to_corner else corner


# What each of PNG's filters expects a byte to be, given its neighbors.
PREDICTORS = {
    1: lambda left, up, corner: left,
    2: lambda left, up, corner: up,
    3: lambda left, up, corner: (left + up) // 2,
    4: paeth,
}


# Two screenshots have most of their rows in common.
@functools.lru_cache(maxsize=4096)
def unfilter(kind, row, above, depth):
    if kind == 0:
        return row
    predict = PREDICTORS[kind]
    row, above = bytearray(depth) + row, bytes(depth) + above
    for at in range(depth, len(row)):
        row[at] = (row[at] + predict(row[at - depth], above[at], above[at - depth])) % 256
    return bytes(row[depth:])


def take(name):
    """A screenshot's bytes. The file is renamed, so that no later run can read it."""
    path = f"tmp/screenshots/{name}.png"
    with open(path, "rb") as file:
        png = file.read()
    os.replace(path, f"tmp/screenshots/{name}-compared.png")
    return png


def read_rows(png, area):
    """The pixels of an area, by row."""
    width, height, bits, color, _, _, interlace = struct.unpack(">IIBBBBB", png[16:29])
    assert bits == 8 and not interlace and area["right"] <= width and area["bottom"] <= height
    depth = {2: 3, 6: 4}[color]
    packed, at = b"", 8
    while at < len(png):
        size, kind = struct.unpack(">I4s", png[at:at + 8])
        if kind == b"IDAT":
            packed += png[at + 8:at + 8 + size]
        at += size + 12

    data, stride, end = zlib.decompress(packed), 1 + width * depth, area["right"] * depth
    rows, row = [], bytes(end)
    for y in range(area["bottom"]):
        start = y * stride
        row = unfilter(data[start], data[start + 1:start + 1 + end], row, depth)
        rows.append([row[x:x + depth] for x in range(area["left"] * depth, end, depth)])
    return rows[area["top"]:]


def differences(one_name, other_name, area):
    one, other = take(one_name), take(other_name)
    if one == other:
        return []
    return [
        {"x": x, "y": y}
        for y, (row, other_row) in enumerate(zip(read_rows(one, area), read_rows(other, area)))
        if row != other_row
        for x in range(len(row))
        if row[x] != other_row[x]
    ]


for line in sys.stdin:
    call = json.loads(line)
    print(json.dumps({"ok": None if "reset" in call else differences(*call["args"])}), flush=True)
