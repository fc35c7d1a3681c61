#!/usr/bin/env python3
"""Checks the built program, $PROGRAM, for what the simulated tests can't show: a real hillside, a
large grid, the picture, pipes and links.

It has two studies. SMALL is the example hillside, and LARGE repeats that N times across and down,
where N is the argument, or 10. Each check starts in an empty folder and makes its own runs, so it
can be read or moved alone, and several run at once."""
import contextlib
import csv
import fcntl
import itertools
import math
import multiprocessing
import os
import struct
import subprocess
import sys
import tempfile
import time
import zlib
from pathlib import Path
from typing import NamedTuple

PROGRAM = os.path.abspath(os.environ["PROGRAM"])
GRIDS = ["slope", "depth", "soil", "area", "slides", "paths"]
ASSUMPTIONS = ("weak", "strong")
NO_DATA = -9999
PIPE = "/dev/stdin"
NEW_FOLDERS = ("refused", "refused/deeper")


# Studies, runs and results

class Study(NamedTuple):
    folder: Path
    times: int  # how often it repeats the hillside, each way

    def grid(self, name):
        return self.folder / f"{name}.asc"

    def text(self, name):
        return self.grid(name).read_text()

    def cells(self, name):
        return cells_in(self.text(name))


SMALL = Study(Path("small").absolute(), 1)
LARGE = Study(Path("large").absolute(), int(sys.argv[1]) if len(sys.argv) > 1 else 10)
SOIL_TABLE = SMALL.folder / "soils.csv"


def write_studies():
    maker = Path(__file__).parent / "../example/make_hillside.py"
    subprocess.run([sys.executable, maker, SMALL.folder], check=True)
    LARGE.folder.mkdir(exist_ok=True)
    for name in GRIDS:
        LARGE.grid(name).write_text(tiled(SMALL.text(name), LARGE.times))


def cells_in(text):
    return [float(word) for word in text.split()[12:]]


def header_and_body(text):
    *header, body = text.split("\n", 6)
    return "\n".join([*header, ""]), body


def tiled(text, times):
    """Repeats a grid of the hillside across and down."""
    lines = text.splitlines()
    header = "\n".join([f"ncols {240 * times}", f"nrows {180 * times}", *lines[2:6], ""])
    return header + "".join(" ".join([row] * times) + "\n" for row in lines[6:]) * times


def contents(folder):
    return {file.name: file.read_bytes() for file in Path(folder).iterdir()}


class Results:
    """What a folder held when a run had ended. Later runs don't change this copy."""

    def __init__(self, folder):
        self.folder, self.files = folder, contents(folder)

    def text(self, name):
        return self.files[name].decode()

    def cells(self, name):
        return cells_in(self.text(f"{name}.asc"))

    def listed(self):
        return list(csv.DictReader(self.text("inspect.csv").splitlines()))

    def picture(self):
        """Returns a function that gives a pixel's position in the palette."""
        rest, chunks = self.files["map.png"][8:], {}
        while rest:
            end = 8 + int.from_bytes(rest[:4], "big")
            assert zlib.crc32(rest[4:end]) == int.from_bytes(rest[end:end + 4], "big")
            chunks[rest[4:8]], rest = rest[8:end], rest[end + 4:]
        width, height = struct.unpack(">II", chunks[b"IHDR"][:8])
        lines, stride = zlib.decompress(chunks[b"IDAT"]), 1 + (width + 1) // 2
        assert len(lines) == height * stride
        return lambda x, y: lines[y * stride + 1 + x // 2] >> (0 if x % 2 else 4) & 15


def start(study, out, **changes):
    """Starts the program on a study, under strong soil. A change sets an option, or drops it if
    it's None."""
    options = {name: study.grid(name) for name in GRIDS}
    options |= {"soil_table": SOIL_TABLE, "out": out, "assume": "strong", **changes}
    words = [f"--{name.replace('_', '-')}={value}" for name, value in options.items() if value is not None]
    pipes = dict.fromkeys(("stdin", "stdout", "stderr"), subprocess.PIPE)
    return subprocess.Popen([PROGRAM, *words], text=True, **pipes)


def finish(running, piped=""):
    """Returns the exit code, the output and the errors."""
    printed = running.communicate(piped)
    return running.returncode, *printed


def run(study, out="out", piped="", **changes):
    exit_code, _, errors = finish(start(study, out, **changes), piped)
    assert (exit_code, errors) == (0, ""), errors
    return Results(out)


def refusal_of(ended, earlier):
    """Returns a refused run's message, having checked that it changed no folder and made none."""
    exit_code, output, errors = ended
    assert (exit_code, output) == (1, ""), ended
    assert contents(earlier.folder) == earlier.files and not Path(NEW_FOLDERS[0]).exists(), ended
    return errors


def refusal(study, earlier, piped="", **changes):
    """Returns the message that refuses a run, whether its folder is new or has earlier results."""
    messages = {refusal_of(finish(start(study, out, **changes), piped), earlier)
                for out in (earlier.folder, *NEW_FOLDERS)}
    assert len(messages) == 1, messages
    return messages.pop()


def hillside_rains():
    """The cells of the hillside's rain.asc, under weak soil and under strong."""
    return [run(SMALL, assume=assumption).cells("rain") for assumption in ASSUMPTIONS]


# What some results have to be

def safety(slope, depth, area, soil, assumption, mm_a_day):
    cohesion, friction, conductivity = (
        float(soil[f"{assumption}_{name}"]) for name in ("cohesion", "friction", "conductivity")
    )
    weight, angle = float(soil["unit_weight"]), math.radians(slope)
    wet_friction = math.atan((1 - 9.81 / weight) * math.tan(math.radians(friction)))
    assert slope <= 45 + math.degrees(wet_friction) / 2, "the example has no cliffs"
    sin, cos = math.sin(angle), math.cos(angle)
    if sin == 0:
        return math.inf
    wetness = min(1, mm_a_day / 1000 * area / (5 * conductivity * depth * cos * sin))
    grip = (weight - 9.81 * wetness) * depth * cos * cos * math.tan(math.radians(friction))
    return (cohesion + grip) / (weight * depth * sin * cos)


def expect_textbook_grids(results, assumption):
    soils = {int(row["code"]): row for row in csv.DictReader(SOIL_TABLE.read_text().splitlines())}
    inputs = map(SMALL.cells, ["slope", "depth", "area", "soil"])
    for cell in zip(*inputs, results.cells("rain"), results.cells("bands"), strict=True):
        slope, depth, area, code, rain, band = cell
        if code == NO_DATA:
            assert rain == band == NO_DATA, cell
        elif rain == -1:
            assert band == 8 and safety(slope, depth, area, soils[code], assumption, 1e30) > 1, cell
        else:
            factor = safety(slope, depth, area, soils[code], assumption, rain)
            assert factor <= 1.00001 and (rain == 0 or factor >= 0.99999), cell
            assert band == 1 + sum(rain > edge for edge in (0, 10, 25, 50, 100, 200)), cell


def expect_tiled_grids(large, small):
    for name in ("bands.asc", "rain.asc"):
        assert large.text(name) == tiled(small.text(name), LARGE.times), name


def band_color(band):
    return {NO_DATA: 7, 8: 8}.get(band, band - 1)


def expect_bands_in_picture(results):
    pixel, covered = results.picture(), 0
    for at, band in enumerate(results.cells("bands")):
        color = pixel(20 + at % 240 * 5, 20 + at // 240 * 5)
        if color > 8:  # A marker is drawn over the cell.
            covered += 1
        else:
            assert color == band_color(band), at
    assert 0 < covered < 300


def expect_marks_in_picture(results):
    """The picture has the top ten of the list, and a dot in just the cells that have a path."""
    pixel, top = results.picture(), results.listed()[:10]
    west, south = (float(word) for word in SMALL.text("slope").split()[5:8:2])
    stand = "path_" if "path_easting" in top[0] else ""
    markers = [(20 + int(float(row[f"{stand}easting"]) - west), 920 - math.ceil(float(row[f"{stand}northing"]) - south))
               for row in top if (row["weak_class"], row["strong_class"]) != ("always_stable",) * 2]
    assert markers and all(pixel(x, y) in (9, 10) for x, y in markers)
    for at, (path, slide) in enumerate(zip(SMALL.cells("paths"), SMALL.cells("slides"))):
        x, y = 22 + at % 240 * 5, 22 + at // 240 * 5
        if not slide and all(abs(x - a) > 16 or abs(y - b) > 12 for a, b in markers):
            assert (pixel(x, y) == 11) == (path > 0) and pixel(x, y) not in (9, 10), at


def urgency(rain):
    """Sorts the values in rain.asc: by their rain, then unknown, and then always stable."""
    return {NO_DATA: (1, 0), -1: (2, 0)}.get(rain, (0, rain))


def expect_list(results, assumption, expected_ids, rains_of):
    """Each site is listed once, in order, with the worst of its cells' rains."""
    rows = results.listed()
    ids = [int(row.get("path") or row["block"]) for row in rows]
    assert [int(row["rank"]) for row in rows] == [*range(1, len(rows) + 1)]
    assert sorted(ids) == expected_ids
    last = (0, 0)
    for site, row in zip(ids, rows):
        under = rains_of(site)
        worst = min(set(under), key=urgency)
        classes = {NO_DATA: "unknown", -1: "always_stable", 0: "always_unstable"}
        assert row["class"] == classes.get(worst, "rain_dependent"), row
        assert (int(row["cells"]), int(row["unknown_cells"])) == (len(under), under.count(NO_DATA)), row
        if worst > 0:
            exact = struct.unpack("f", struct.pack("f", worst))[0]
            assert row[f"{assumption}_mm_day"] == f"{math.floor(exact * 100) / 100:.2f}", row
        assert last <= urgency(worst), row
        last = urgency(worst)


def expect_list_of_paths(results, assumption):
    cells = [*zip(SMALL.cells("paths"), results.cells("rain"))]
    expect_list(results, assumption, [*range(1, 13)], lambda path: [rain for on, rain in cells if on == path])


# The grids, the picture and the list

def check_hillside():
    """Each cell is checked by the textbook's formula, and the picture and the list by the cells."""
    for assumption in ASSUMPTIONS:
        results = run(SMALL, assume=assumption)
        expect_textbook_grids(results, assumption)
        expect_bands_in_picture(results)
        expect_marks_in_picture(results)
        expect_list_of_paths(results, assumption)


def check_large_map():
    """The grids repeat the hillside's, and each of the picture's tiles shows its most urgent cell."""
    small, large, times = run(SMALL), run(LARGE), LARGE.times
    expect_tiled_grids(large, small)

    # The last copy of the hillside has no markers.
    pixel, colors = large.picture(), [*map(band_color, small.cells("bands"))]
    side = math.ceil(240 * times / 1200)
    for y in range(180 * (times - 1) // side, 180 * times // side):
        for x in range(240 * (times - 1) // side, 240 * times // side):
            under = [(y * side + down) % 180 * 240 + (x * side + across) % 240
                     for down in range(side) for across in range(side)]
            assert pixel(20 + 2 * x, 20 + 2 * y) == min(colors[at] for at in under), (x, y)


def check_blocks():
    """A block is left off only if all of its cells are always stable under both assumptions."""
    def under(rains, block):
        top, left = (block - 1) // (24 * LARGE.times) % 18 * 10, (block - 1) % 24 * 10
        return [rains[y * 240 + x] for y in range(top, top + 10) for x in range(left, left + 10)]

    weak, strong = hillside_rains()
    doubtful = [block for block in range(1, 24 * 18 * LARGE.times ** 2 + 1)
                if set(under(weak, block) + under(strong, block)) != {-1}]
    expect_list(run(LARGE, paths=None), "strong", doubtful, lambda block: under(strong, block))


def check_pipe_and_nested_folder():
    """Neither changes the results."""
    usual = run(SMALL).files
    assert run(SMALL, "piped", SMALL.text("area"), area=PIPE).files == usual
    assert run(SMALL, "deep/er").files == usual


# Refusals

def check_damaged_grid():
    Path("bad.asc").write_text(SMALL.text("area") + "1")
    assert refusal(SMALL, run(SMALL), area="bad.asc") == "slope-rain: bad.asc: it goes on after its 43200 cells\n"


def check_mistakes_in_a_file():
    expect_mistakes_refused("grid.asc")


def check_mistakes_in_a_pipe():
    expect_mistakes_refused(PIPE)


def expect_mistakes_refused(source):
    """A last cell that rules a mistake out is enough."""
    mistakes = [
        ("depth", "50", "99", "50", "check for centimetres or an undeclared NODATA_value"),
        ("slope", "0.5236", "1.99", "2", "radians"),
        ("slope", "0", "0.01", "0", "radians"),
        ("area", "25", "1", "1.01", "check for a count of cells, or an area that leaves out the cell itself"),
        ("paths", "0", NO_DATA, "7", "no path"),
    ]

    def supplied(name, text):
        Path("grid.asc").write_text(text)
        return {"piped": text, "assume": None, name: source}

    for study in (SMALL, LARGE):
        earlier, (header, _) = run(study), header_and_body(study.text("slope"))
        for name, usual, mistaken, sound, hint in mistakes:
            all_but_last = header + f"{usual} " * (240 * 180 * study.times ** 2 - 1)
            message = refusal(study, earlier, **supplied(name, f"{all_but_last}{mistaken}\n"))
            assert message.startswith(f"slope-rain: {source}: ") and hint in message, message
            run(study, "accepted", **supplied(name, f"{all_but_last}{sound}\n"))


def check_linked_inputs():
    """An input isn't replaced even if a result is the same file by another name."""
    earlier = run(SMALL)
    os.symlink(f"{earlier.folder}/rain.asc", "soft.asc")
    os.link(f"{earlier.folder}/bands.asc", "hard.asc")
    for name in ("soft.asc", "hard.asc"):
        message = refusal_of(finish(start(SMALL, earlier.folder, area=name)), earlier)
        assert message == f"slope-rain: {name}: the results would replace it: choose another --out\n"


def check_repeated_grids():
    """No two grids may be one file, by a link or as one pipe."""
    earlier = run(SMALL)
    for first, second in itertools.permutations(GRIDS, 2):
        soft, hard = f"soft-{first}-{second}", f"hard-{first}-{second}"
        os.symlink(SMALL.grid(first), soft)
        os.link(SMALL.grid(first), hard)
        for changes in ({second: soft}, {second: hard}, {first: PIPE, second: "/dev/fd/0"}):
            message = refusal(SMALL, earlier, **changes)
            assert all(words in message for words in (f"--{first} ", f"--{second} ", "same file")), message


def check_changed_grids():
    """While a run waits for a pipe or for the folder, half of a grid is rewritten, or the whole of
    it is replaced. The first is refused, and the second gives one version's results."""
    def rewrite():
        with open("changing.asc", "r+") as file:
            file.write(deeper[:len(deeper) // 2])

    def replace():
        Path("new.asc").write_text(deeper)
        os.rename("new.asc", "changing.asc")

    def start_afresh(out, **changes):
        Path("changing.asc").write_text(header + depths)
        os.utime("changing.asc", (0, 0))  # The rewrite's time differs, however coarse the disk's clock is.
        return start(SMALL, out, depth="changing.asc", **changes)

    def during_pipe(change, out):
        running, slopes = start_afresh(out, slope=PIPE), SMALL.text("slope")
        running.stdin.write(slopes[:-100])  # This is more than a pipe holds, so the run has begun.
        running.stdin.flush()
        change()
        return finish(running, slopes[-100:])

    def during_lock(change, out):
        folder = os.open(out, os.O_RDONLY)
        fcntl.flock(folder, fcntl.LOCK_EX)
        running = start_afresh(out)
        while running.poll() is None and not has_open(running, out):
            time.sleep(0.01)
        change()
        os.close(folder)
        return finish(running)

    header, depths = header_and_body(SMALL.text("depth"))
    deeper = header + depths.replace("1.", "2.")
    Path("deeper.asc").write_text(deeper)
    old, new = run(SMALL, "old"), run(SMALL, "new", depth="deeper.asc")
    assert old.files != new.files
    for during, out in [(during_pipe, "old"), (during_pipe, NEW_FOLDERS[1]), (during_lock, "old")]:
        assert refusal_of(during(rewrite, out), old) == "slope-rain: changing.asc: it changed during the run\n"

    # A run opens the depths after it has read the slopes, and before it waits for the folder.
    for during, out, version in [(during_pipe, "old", new), (during_lock, "new", old)]:
        ended = during(replace, out)
        assert ended[0] == 0 and contents(out) == version.files, ended


def has_open(process, path):
    try:
        return any(os.path.samefile(link, path) for link in Path(f"/proc/{process.pid}/fd").iterdir())
    except FileNotFoundError:  # It has just closed one.
        return False


# A reach

def check_ground_within_reach():
    """Each path's row is that of a search of every cell around it. In the large grid, each path has
    a copy in every tile, so its ground crosses all of the strips."""
    weak, strong = hillside_rains()
    for study, metres in [(SMALL, 10), (SMALL, 25), (SMALL, 120), (LARGE, 10)]:
        expect_ground(run(study, reach=metres), study.times, metres, weak, strong)


def expect_ground(results, times, metres, weak, strong):
    columns, rows, far = 240 * times, 180 * times, int(metres / 5) + 1
    offsets = [(y * y + x * x, y, x) for y in range(-far, far + 1) for x in range(-far, far + 1)
               if 5 * math.hypot(x, y) <= metres + 0.005]
    paths, slides = SMALL.cells("paths"), SMALL.cells("slides")

    def value(grid, y, x):
        return grid[y % 180 * 240 + x % 240] if 0 <= y < rows and 0 <= x < columns else NO_DATA

    def point(y, x):
        return [f"{284002.5 + 5 * x:.2f}", f"{8675997.5 + 5 * (rows - y):.2f}"]

    for row in results.listed():
        own = sorted((at // 240 + 180 * down, at % 240 + 240 * across) for at, on in enumerate(paths)
                     if on == int(row["path"]) for down in range(times) for across in range(times))
        ground = {}
        for squared, south, east in sorted(offsets):
            for y, x in own:
                near = ground.get((y + south, x + east))
                if near is None or (squared, y, x) < near:
                    ground[y + south, x + east] = (squared, y, x)
        rains = [value(strong, *cell) for cell in ground]
        guide = weak if set(rains) == {-1} else strong
        worst = min(ground, key=lambda cell: (urgency(value(guide, *cell)), ground[cell][0], cell))
        squared, *stand = ground[worst]
        names = ["easting", "northing", "path_easting", "path_northing", "distance_m"]
        assert [row[name] for name in names] == [*point(*worst), *point(*stand), f"{5 * math.sqrt(squared):.2f}"], row
        counts = [len(ground), rains.count(NO_DATA), sum(value(slides, *cell) > 0 for cell in ground)]
        assert [int(row[name]) for name in ("cells", "unknown_cells", "past_slide_cells")] == counts, row


def check_wider_reaches():
    """A reach of 0 only adds columns, a wider one makes no path safer, and none changes a grid."""
    def danger(row, assumption):
        classes = ["always_unstable", "rain_dependent", "unknown", "always_stable"]
        return classes.index(row[f"{assumption}_class"]), float(row[f"{assumption}_mm_day"] or 0)

    without = run(SMALL)
    narrower = plain = {row["path"]: row for row in without.listed()}
    for metres in (0, 5, 10, 25, 60, 500):
        results = run(SMALL, reach=metres)
        rows = {row["path"]: row for row in results.listed()}
        assert all(results.files[name] == without.files[name] for name in ("bands.asc", "rain.asc"))
        assert results.text("report.txt").startswith(without.text("report.txt")) and rows.keys() == plain.keys()
        for path, row in rows.items():
            assert all(danger(row, soil) <= danger(narrower[path], soil) for soil in ASSUMPTIONS), row
            assert (row["under_class"], row["under_mm_day"]) == (plain[path]["class"], plain[path]["strong_mm_day"])
            assert row["unknown_cells"] == "0" or "always_stable" not in (row["weak_class"], row["strong_class"])
            assert metres > 0 or row.items() >= plain[path].items(), row
        assert metres != 10 or [*map(int, rows)] == [3, 5, 10, 1, 12, 8, 6, 11, 4, 9, 2, 7]
        expect_marks_in_picture(results)
        narrower = rows


def check_longest_reach():
    """From a file or a pipe, 100 cells gives the same, and more is refused."""
    longest, paths = run(LARGE, reach=500), LARGE.text("paths")
    assert run(LARGE, "piped", paths, paths=PIPE, reach=500).files == longest.files
    for source in (LARGE.grid("paths"), PIPE):
        assert "100 cells" in refusal(LARGE, longest, paths, paths=source, reach=500.01)


# A default soil

def check_default_soil():
    """A gap gets the answer that filling it by hand would give, unless that's always stable. The
    fits and their shares are the same even then."""
    def fits(results):
        tables = results.text("report.txt").splitlines()[:23]
        return [line if "AUC" in line else line[47:] for line in tables]

    header, codes = header_and_body(SMALL.text("soil"))
    Path("filled.asc").write_text(header + codes.replace(str(NO_DATA), "1"))
    soils = SMALL.cells("soil")
    for assumption, failing in (("weak", 402), ("strong", 147)):
        by_hand = run(SMALL, assume=assumption, soil="filled.asc")
        results = run(SMALL, assume=assumption, default_soil=1)
        for name, stable in (("rain", -1), ("bands", 8)):
            assert results.cells(name) == [NO_DATA if (code, cell) == (NO_DATA, stable) else cell
                                           for code, cell in zip(soils, by_hand.cells(name))]
        assert fits(results) == fits(by_hand)
        assert results.text("report.txt").endswith(
            "\nThose it calls stable count so in the fit, but are shown as unknown: 887 under weak soil, 1142 under strong.\n")
        assert (soils.count(NO_DATA), results.cells("rain").count(NO_DATA)) == (1289, 1289 - failing)
        assert [row["weak_mm_day"] for row in results.listed() if row["path"] == "11"] == ["17.35"]
        expect_bands_in_picture(results)
        expect_list_of_paths(results, assumption)


def check_large_default_soil():
    """From a file or a pipe, it repeats the hillside's grids. One that the table lacks is refused."""
    small, large = run(SMALL, default_soil=1), run(LARGE, default_soil=1)
    expect_tiled_grids(large, small)
    assert run(LARGE, "piped", LARGE.text("soil"), soil=PIPE, default_soil=1).files == large.files
    assert "--default-soil" in refusal(LARGE, large, default_soil=7)


def run_alone(check):
    with tempfile.TemporaryDirectory(dir=SMALL.folder.parent) as folder, contextlib.chdir(folder):
        began = time.monotonic()
        check()
        return f"{check.__name__} passed in {time.monotonic() - began:.1f} s"


if __name__ == "__main__":
    write_studies()
    checks = [check for name, check in globals().items() if name.startswith("check_")]
    with multiprocessing.Pool(3) as pool:
        print(*pool.map(run_alone, checks, chunksize=1), sep="\n")
