"""Writes the inputs for an invented hillside: python3 make_hillside.py FOLDER"""
import math
import random
import sys
from pathlib import Path

COLUMNS, ROWS, WIDTH, NO_DATA = 240, 180, 5, -9999
CELLS = [(x, y) for y in range(ROWS) for x in range(COLUMNS)]
SOILS = """\
code,name,unit_weight,weak_cohesion,strong_cohesion,weak_friction,strong_friction,weak_conductivity,strong_conductivity
1,wind-blown sand,18,0,1.5,29,34,4,10
2,colluvium,19,0.5,2.5,31,36,3,6
3,river gravel,21,0,2,36,42,20,60
"""


def height(x, y):
    """A ridge in the north, with spurs and gullies that run down to a plain."""
    spurs = 15 * math.sin(x / 13 + math.sin(y / 31)) + 4 * math.sin(x / 4.7 + y / 19)
    return 270 / (1 + math.exp((y - 72 + spurs) / 24)) + 0.5 * math.sin(x / 2.9) * math.sin(y / 3.7)


def slope_at(x, y):
    rise = math.hypot(height(x + 1, y) - height(x - 1, y), height(x, y + 1) - height(x, y - 1))
    return math.degrees(math.atan(rise / (2 * WIDTH)))


def drainage_areas():
    """Shares each cell's water among its lower neighbors, from the top down."""
    heights = {cell: height(*cell) for cell in CELLS}
    areas = dict.fromkeys(CELLS, WIDTH * WIDTH)
    for x, y in sorted(CELLS, key=heights.get, reverse=True):
        around = [(x + dx, y + dy) for dx in (-1, 0, 1) for dy in (-1, 0, 1)]
        lower = [cell for cell in around if heights.get(cell, math.inf) < heights[x, y]]
        pulls = [((heights[x, y] - heights[cell]) / math.dist((x, y), cell)) ** 3 for cell in lower]
        for cell, pull in zip(lower, pulls):
            areas[cell] += areas[x, y] * pull / sum(pulls)
    return areas


def soil_at(x, y):
    if math.hypot(x - 190, (y - 128) * 1.4) < 24:
        return NO_DATA
    return 3 if height(x, y) < 12 else 1 if x + y / 2 < 95 else 2


def stairway_at(x, y):
    for number in range(1, 13):
        top = 40 + number * 47 % 110
        if top <= y < 170 and x == round(number * 19 - 4 + 2 * math.sin(y / 9 + number)):
            return number
    return 0


def grids():
    """Returns each grid's rows, by its name."""
    def rows(value_at):
        return [[value_at(x, y) for x in range(COLUMNS)] for y in range(ROWS)]

    areas = drainage_areas()
    hollows = [cell for cell in CELLS if slope_at(*cell) > 29 and areas[cell] > 1200]
    scars = random.Random(1).sample(hollows, 16)
    return {
        "slope": rows(slope_at),
        "depth": rows(lambda x, y: 0.9 + 0.45 * math.log10(areas[x, y]) - slope_at(x, y) / 45),
        "soil": rows(soil_at),
        "area": rows(lambda x, y: areas[x, y]),
        "slides": rows(lambda x, y: int(any(math.hypot(x - a, (y - b) / 1.5) < 2.3 for a, b in scars))),
        "paths": rows(stairway_at),
    }


def header(columns, rows):
    place = f"xllcorner 284000\nyllcorner 8676000\ncellsize {WIDTH}\n"
    return f"ncols {columns}\nnrows {rows}\n{place}NODATA_value {NO_DATA}\n"


def rounded(value):
    return str(round(value, 2))


def main(folder):
    folder.mkdir(parents=True, exist_ok=True)
    for name, rows in grids().items():
        lines = (" ".join(map(rounded, row)) + "\n" for row in rows)
        (folder / f"{name}.asc").write_text(header(COLUMNS, ROWS) + "".join(lines))
    (folder / "soils.csv").write_text(SOILS)


if __name__ == "__main__":
    main(Path(sys.argv[1]))
