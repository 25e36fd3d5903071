"""Writes the large site that the program is timed on: python3 bench/site.py FOLDER [ORDER [BLOCKS]]

ORDER is where the joins go: `beside` their parts, or `last`. `shuffled` mixes all of the lines.
"""
import random
import sys

folder = sys.argv[1]
order = sys.argv[2] if len(sys.argv) > 2 else "beside"
block_count = int(sys.argv[3]) if len(sys.argv) > 3 else 40
rng = random.Random(1)
lines, floors = [], []

# Kind, trade, width, height and clearance.
SERVICES = [
    ("duct", "air", 500, 300, 50), ("pipe", "water", 110, 110, 25), ("pipe", "fire", 60, 60, 25),
    ("pipe", "drainage", 160, 160, 25), ("tray", "power", 300, 60, 150),
]


def numbers(values):
    return " ".join(f"{value:.1f}".removesuffix(".0") for value in values)


def add_floor(prefix, east, north, up):
    parts = []

    def part(kind, trade, x, y, z, width, depth, height, clearance, *held):
        name = f"{prefix}-{kind}-{len(parts)}"
        box = (east + x, north + y, up + z, east + x + width, north + y + depth, up + z + height)
        parts.append((name, box))
        lines.append(f"part {name} {trade} {numbers(box)} {clearance}\n")
        lines.extend(f"join {name} {other}\n" for other in held)
        return name

    slabs = [part("slab", "concrete", x, 0, 3750, 40000, 40000, 250, 0) for x in (0, 40000)]
    for x in range(0, 80000, 4000):
        slab = slabs[x // 40000]
        beam = part("beam", "steel", x, 0, 3250, 300, 40000, 500, 0)
        for y in range(400, 40000, 750):
            part("stud", "fixings", x + 140, y, 3740, 19, 19, 110, 0, beam, slab)
        for y in range(200, 40000, 6500) if x % 8000 == 0 else ():
            column = part("column", "steel", x, y, 0, 300, 300, 3250, 0)
            for n in range(12):
                at = (x + 30 + n % 4 * 75, y + 40 + n // 4 * 100)
                part("bolt", "fixings", *at, 3210, 20, 20, 80, 5, beam, column)
            for n in range(4):
                at = (x + 30 + n % 2 * 220, y + 30 + n // 2 * 220)
                part("anchor", "fixings", *at, 0, 16, 16, 150, 0, column, slab)

    for run in range(44):
        kind, trade, width, height, clearance = rng.choice(SERVICES)
        y = 600 + run // 8 * 6500 + run % 8 * 720 + rng.randrange(150)
        z = rng.randrange(2400, 3130 - height)
        x, before = 400, ()
        while x < 77000:
            length = rng.randrange(3000, 6001)
            piece = part(kind, trade, x, y, z, length, width, height, clearance, *before)
            for at in (x + length // 4, x + 3 * length // 4):
                rod = (at, y + width / 2 - 5, z + height - 10, 10, 10, 3810 - z - height)
                part("rod", "fixings", *rod, 10, piece, slabs[at >= 40000])
            x, before = x + length, (piece,)

    for bundle in range(10):
        x, y, z = 500 + bundle % 2 * 40000, rng.randrange(500, 39000), rng.randrange(2100, 2900)
        for n in range(12):
            start = (x, y + n % 6 * 40, z + n // 6 * 40)
            conduit = part("conduit", "power", *start, 39000, 25, 25, 10)
            for at in range(x + 900 + n * 60, x + 39000, 20000):
                anchor = (at, y + n % 6 * 40 + 7, z - 10 + n // 6 * 55, 10, 10, 30)
                part("anchor", "fixings", *anchor, 0, conduit, slabs[bundle % 2])
    floors.append(parts)


for block in range(block_count):
    for floor in range(10):
        east, north = 412_345_000 + block % 8 * 110_000, 287_654_000 + block // 8 * 70_000
        add_floor(f"B{block:02}-L{floor:02}", east, north, 31_000 + floor * 4000)

if order == "last":
    lines.sort(key=lambda line: line.startswith("join"))
if order == "shuffled":
    rng.shuffle(lines)
with open(f"{folder}/{order}.model", "w") as file:
    file.writelines(lines)

rng = random.Random(2)
with open(f"{folder}/site.survey", "w") as file:
    for _ in range(50 * block_count):
        for name, box in rng.sample(rng.choice(floors), 400):
            error = 5 if rng.random() < 0.9 else 100
            shift = [rng.uniform(-error, error) for _ in range(3)]
            measured = (at + round(by, 1) for at, by in zip(box, shift * 2))
            file.write(f"move {name} {numbers(measured)}\n")
        file.write("\n")
