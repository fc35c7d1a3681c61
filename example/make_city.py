"""Repeats the example hillside across and down, to make a study that's large enough to time:
python3 make_city.py FOLDER [TIMES]. At 34 times, that's 50 million cells and 4 GB.

Slope, depth and area are written twice: in long/ as a GIS exports 32-bit floats, and in short/
rounded to two decimals. Each copy of a stairway has a number of its own."""
import struct
import sys
from pathlib import Path

import make_hillside as hill


def as_exported(value):
    return "%.20g" % struct.unpack("f", struct.pack("f", value))


def main(folder, times):
    def write(name, strips):
        (folder / name).parent.mkdir(parents=True, exist_ok=True)
        with open(folder / name, "w") as file:
            file.write(hill.header(hill.COLUMNS * times, hill.ROWS * times))
            file.writelines(strips)

    def repeated(rows, spell):
        return ["".join(" ".join([*map(spell, row)] * times) + "\n" for row in rows)] * times

    def renumbered(rows):
        patterns = [" ".join(f"{{{number}}}" if number else "0" for number in row) for row in rows]
        for down in range(times):
            numbers = [range(12 * tile, 12 * tile + 13) for tile in range(down * times, (down + 1) * times)]
            for pattern in patterns:
                yield " ".join(pattern.format(*tile) for tile in numbers) + "\n"

    grids = hill.grids()
    for name in ("slope", "depth", "area"):
        write(f"long/{name}.asc", repeated(grids[name], as_exported))
        write(f"short/{name}.asc", repeated(grids[name], hill.rounded))
    for name in ("soil", "slides"):
        write(f"{name}.asc", repeated(grids[name], str))
    write("paths.asc", renumbered(grids["paths"]))
    (folder / "soils.csv").write_text(hill.SOILS)


if __name__ == "__main__":
    main(Path(sys.argv[1]), int(sys.argv[2]) if len(sys.argv) > 2 else 34)
