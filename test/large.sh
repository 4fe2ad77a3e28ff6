#!/bin/sh
# Mends large floors, and compares each with its design: two of a million squares that repeat, and a
# medallion, whose search takes far longer for its size.
set -eu

python3 - <<'END'
import random

rng = random.Random(1)

def write(name, side, family, is_lost, colors=()):
    colors = dict(colors)
    with open(f"{name}.whole", "w") as whole, open(f"{name}.chart", "w") as chart:
        for y in range(side):
            row = [colors.setdefault(family(x, y), rng.choice("abcd")) for x in range(side)]
            print("".join(row), file=whole)
            print("".join("?" if is_lost(x, y) else row[x] for x in range(side)), file=chart)

write("tiled", 1000, lambda x, y: (x % 20, y % 17), lambda x, y: rng.random() < 0.3)
write(
    "centered",
    1000,
    lambda x, y: (x // 20 + y // 20) % 2 if x % 20 == y % 20 == 9 else (x % 20, y % 20),
    lambda x, y: rng.random() < 0.3,
    colors={0: "X", 1: "Y"},
)
write(
    "medallion",
    100,
    lambda x, y: frozenset((abs(2 * x - 99), abs(2 * y - 99))),
    lambda x, y: x > 40 and y > 55,
)
END

for name in tiled centered medallion; do
  "$PROGRAM" "$name.chart" --text --extend 0 -o "$name.mended"
  cmp "$name.whole" "$name.mended"
done
