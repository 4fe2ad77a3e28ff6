#!/bin/sh
# Mends large floors, and compares each with its design: two of a million squares that repeat, a
# medallion, whose search takes far longer for its size, a room of a million squares in parts, and
# a plain floor of as many, half of them odd stones.
set -eu

python3 - <<'END'
import random

rng = random.Random(1)

def write(name, side, family, is_lost, colors=(), parts=""):
    colors = dict(colors)
    with open(f"{name}.whole", "w") as whole, open(f"{name}.chart", "w") as chart:
        chart.write(parts)
        for y in range(side):
            row = [colors.setdefault(family(x, y), rng.choice("abcd")) for x in range(side)]
            print("".join(row), file=whole)
            print("".join("?" if is_lost(x, y) else row[x] for x in range(side)), file=chart)

write("tiled", 1000, lambda x, y: (x % 20, y % 17), lambda x, y: rng.random() < 0.3)
write(
    "centered",
    1000,
    lambda x, y: (x // 20 + y // 20) % 2 if x % 20 == y % 20 == 9 else (x % 20, y % 20),
    lambda x, y: rng.random() < 0.3,
    colors={0: "X", 1: "Y"},
)
write(
    "medallion",
    100,
    lambda x, y: frozenset((abs(2 * x - 99), abs(2 * y - 99))),
    lambda x, y: x > 40 and y > 55,
)

def in_room(x, y):
    across, down = min(x, 999 - x), min(y, 999 - y)
    if across < 6 and down < 6:
        return "corners", across, down
    if down < 6:
        return "ends", x % 8, down
    if across < 6:
        return "sides", across, y % 7
    if across >= 480 and down >= 480:
        return "panel", frozenset((across, down))
    return "pillar" if 20 <= across < 26 and 20 <= down < 26 else (x % 20, y % 17)

write(
    "room",
    1000,
    in_room,
    lambda x, y: in_room(x, y) != "pillar" and max(x, y) > 499 and rng.random() < 0.2,
    colors={"pillar": "."},
    parts="""corners: rows 1-1000, columns 1-1000
ends: rows 1-1000, columns 7-994
sides: rows 7-994, columns 1-1000
field: rows 7-994, columns 7-994
panel: rows 481-520, columns 481-520
""",
)
write(
    "plain",
    1000,
    lambda x, y: "ground" if (x + y) % 2 else (x, y),
    lambda x, y: (x + y) % 2 and rng.random() < 0.4,
    colors={"ground": "k"},
    parts="rest: plain\n",
)
END

for name in tiled centered medallion room plain; do
  "$PROGRAM" "$name.chart" --text --extend 0 -o "$name.mended"
  cmp "$name.whole" "$name.mended"
done
