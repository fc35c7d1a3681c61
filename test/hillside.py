#!/usr/bin/env python3
"""Runs the built program, $PROGRAM, on the example hillside, and checks each cell by the textbook's
formula. Then it tiles the hillside N by N times (10, or the argument), and expects the same map.
The lists and the pictures are checked against the saved grids. Mistaken exports have to be refused,
and so do grids that are given twice or rewritten during a run.
Lists with a reach are checked against a search of every cell around each path. A default soil
is checked against a soil map whose gaps are filled with it."""
import csv
import fcntl
import itertools
import math
import os
import struct
import subprocess
import sys
import time
import zlib
from pathlib import Path

GRIDS = ["slope", "depth", "soil", "area", "slides", "paths"]
NO_DATA = -9999


def run(folder, assumption, grids=GRIDS, reach=None, default_soil=None):
    options = [f"--{name}={folder}/{name}.asc" for name in grids] + [f"--reach={reach}"] * (reach is not None)
    options += ["--soil-table=small/soils.csv", f"--out={folder}/out", f"--assume={assumption}"]
    options += [f"--default-soil={default_soil}"] * (default_soil is not None)
    subprocess.run([os.environ["PROGRAM"], *options], check=True, stdout=subprocess.DEVNULL)


def cells(name):
    return [float(word) for word in Path(f"small/{name}.asc").read_text().split()[12:]]


def safety(slope, depth, area, soil, assumption, mm_a_day):
    cohesion, friction, conductivity = (
        float(soil[f"{assumption}_{name}"]) for name in ("cohesion", "friction", "conductivity")
    )
    weight, angle = float(soil["unit_weight"]), math.radians(slope)
    wet_friction = math.atan((1 - 9.81 / weight) * math.tan(math.radians(friction)))
    assert slope <= 45 + math.degrees(wet_friction) / 2, "the example has no cliffs"
    sin, cos = math.sin(angle), math.cos(angle)
    if sin == 0:
        return math.inf
    wetness = min(1, mm_a_day / 1000 * area / (5 * conductivity * depth * cos * sin))
    grip = (weight - 9.81 * wetness) * depth * cos * cos * math.tan(math.radians(friction))
    return (cohesion + grip) / (weight * depth * sin * cos)


def check_grids(assumption):
    soils = {int(row["code"]): row for row in csv.DictReader(open("small/soils.csv"))}
    for cell in zip(*map(cells, ["slope", "depth", "area", "soil", "out/rain", "out/bands"])):
        slope, depth, area, code, rain, band = cell
        if code == NO_DATA:
            assert rain == band == NO_DATA, cell
        elif rain == -1:
            assert band == 8 and safety(slope, depth, area, soils[code], assumption, 1e30) > 1, cell
        else:
            factor = safety(slope, depth, area, soils[code], assumption, rain)
            assert factor <= 1.00001 and (rain == 0 or factor >= 0.99999), cell
            assert band == 1 + sum(rain > edge for edge in (0, 10, 25, 50, 100, 200)), cell


def read_picture(folder):
    """Returns a function that gives a pixel's position in the palette."""
    rest, chunks = Path(f"{folder}/out/map.png").read_bytes()[8:], {}
    while rest:
        end = 8 + int.from_bytes(rest[:4], "big")
        assert zlib.crc32(rest[4:end]) == int.from_bytes(rest[end:end + 4], "big")
        chunks[rest[4:8]], rest = rest[8:end], rest[end + 4:]
    width, height = struct.unpack(">II", chunks[b"IHDR"][:8])
    lines, stride = zlib.decompress(chunks[b"IDAT"]), 1 + (width + 1) // 2
    assert len(lines) == height * stride
    return lambda x, y: lines[y * stride + 1 + x // 2] >> (0 if x % 2 else 4) & 15


def band_color(band):
    return {NO_DATA: 7, 8: 8}.get(band, band - 1)


def check_picture():
    pixel, covered = read_picture("small"), 0
    for at, band in enumerate(cells("out/bands")):
        color = pixel(20 + at % 240 * 5, 20 + at // 240 * 5)
        if color > 8:  # A marker is drawn over the cell.
            covered += 1
        else:
            assert color == band_color(band), at
    assert 0 < covered < 300


def check_marks():
    """The picture has the top ten of the list, and a dot in just the cells that have a path."""
    pixel = read_picture("small")
    top = list(csv.DictReader(open("small/out/inspect.csv")))[:10]
    west, south = (float(word) for word in Path("small/slope.asc").read_text().split()[5:8:2])
    stand = "path_" if "path_easting" in top[0] else ""
    markers = [(20 + int(float(row[f"{stand}easting"]) - west), 920 - math.ceil(float(row[f"{stand}northing"]) - south))
               for row in top if (row["weak_class"], row["strong_class"]) != ("always_stable",) * 2]
    assert markers and all(pixel(x, y) in (9, 10) for x, y in markers)
    for at, (path, slide) in enumerate(zip(cells("paths"), cells("slides"))):
        x, y = 22 + at % 240 * 5, 22 + at // 240 * 5
        if not slide and all(abs(x - a) > 16 or abs(y - b) > 12 for a, b in markers):
            assert (pixel(x, y) == 11) == (path > 0) and pixel(x, y) not in (9, 10), at


def check_shrunk_picture(times):
    """Each tile shows the most urgent of its cells. The last copy of the hillside has no markers."""
    pixel, colors = read_picture("large"), [*map(band_color, cells("out/bands"))]
    side = math.ceil(240 * times / 1200)
    for y in range(180 * (times - 1) // side, 180 * times // side):
        for x in range(240 * (times - 1) // side, 240 * times // side):
            under = [(y * side + down) % 180 * 240 + (x * side + across) % 240
                     for down in range(side) for across in range(side)]
            assert pixel(20 + 2 * x, 20 + 2 * y) == min(colors[at] for at in under), (x, y)


def urgency(rain):
    """Sorts the values in rain.asc: by their rain, then unknown, and then always stable."""
    return {NO_DATA: (1, 0), -1: (2, 0)}.get(rain, (0, rain))


def check_list(folder, assumption, cells_of, expected_ids):
    """Each site is listed once, in order, with the worst of its cells in the small rain.asc."""
    rains = cells("out/rain")
    rows = list(csv.DictReader(open(f"{folder}/out/inspect.csv")))
    ids = [int(row.get("path") or row["block"]) for row in rows]
    assert [int(row["rank"]) for row in rows] == [*range(1, len(rows) + 1)]
    assert sorted(ids) == expected_ids
    last = (0, 0)
    for site, row in zip(ids, rows):
        under = [rains[at] for at in cells_of(site)]
        worst = min(set(under), key=urgency)
        classes = {NO_DATA: "unknown", -1: "always_stable", 0: "always_unstable"}
        assert row["class"] == classes.get(worst, "rain_dependent"), row
        assert (int(row["cells"]), int(row["unknown_cells"])) == (len(under), under.count(NO_DATA)), row
        if worst > 0:
            exact = struct.unpack("f", struct.pack("f", worst))[0]
            assert row[f"{assumption}_mm_day"] == f"{math.floor(exact * 100) / 100:.2f}", row
        assert last <= urgency(worst), row
        last = urgency(worst)


def check_paths(assumption):
    paths = cells("paths")
    check_list("small", assumption, lambda path: [at for at, on in enumerate(paths) if on == path], [*range(1, 13)])


def check_blocks(times, rains_under_both):
    """A block is left off only if all of its cells are always stable under both assumptions."""
    def cells_of(block):
        top, left = (block - 1) // (24 * times) % 18 * 10, (block - 1) % 24 * 10
        return [y * 240 + x for y in range(top, top + 10) for x in range(left, left + 10)]

    run("large", "strong", grids=GRIDS[:-1])
    doubtful = [block for block in range(1, 24 * 18 * times * times + 1)
                if any(rains[at] != -1 for rains in rains_under_both for at in cells_of(block))]
    check_list("large", "strong", cells_of, doubtful)


def listed(folder):
    return list(csv.DictReader(open(f"{folder}/out/inspect.csv")))


def check_ground(folder, times, metres, rains_under_both):
    """Under strong soil, each path's row is that of the cells around it. In the large grid, each
    path has a copy in every tile, so its ground crosses all of the strips."""
    run(folder, "strong", reach=metres)
    columns, rows, far = 240 * times, 180 * times, int(metres / 5) + 1
    offsets = [(y * y + x * x, y, x) for y in range(-far, far + 1) for x in range(-far, far + 1)
               if 5 * math.hypot(x, y) <= metres + 0.005]
    paths, slides = cells("paths"), cells("slides")

    def value(grid, y, x):
        return grid[y % 180 * 240 + x % 240] if 0 <= y < rows and 0 <= x < columns else NO_DATA

    def point(y, x):
        return [f"{284002.5 + 5 * x:.2f}", f"{8675997.5 + 5 * (rows - y):.2f}"]

    weak, strong = rains_under_both
    for row in listed(folder):
        own = sorted((at // 240 + 180 * down, at % 240 + 240 * across) for at, on in enumerate(paths)
                     if on == int(row["path"]) for down in range(times) for across in range(times))
        ground = {}
        for squared, south, east in sorted(offsets):
            for y, x in own:
                near = ground.get((y + south, x + east))
                if near is None or (squared, y, x) < near:
                    ground[y + south, x + east] = (squared, y, x)
        rains = [value(strong, *cell) for cell in ground]
        guide = weak if set(rains) == {-1} else strong
        worst = min(ground, key=lambda cell: (urgency(value(guide, *cell)), ground[cell][0], cell))
        squared, *stand = ground[worst]
        names = ["easting", "northing", "path_easting", "path_northing", "distance_m"]
        assert [row[name] for name in names] == [*point(*worst), *point(*stand), f"{5 * math.sqrt(squared):.2f}"], row
        counts = [len(ground), rains.count(NO_DATA), sum(value(slides, *cell) > 0 for cell in ground)]
        assert [int(row[name]) for name in ("cells", "unknown_cells", "past_slide_cells")] == counts, row


def check_wider_reaches():
    """A reach of 0 only adds columns, a wider one makes no path safer, and none changes a grid."""
    def danger(row, assumption):
        classes = ["always_unstable", "rain_dependent", "unknown", "always_stable"]
        return classes.index(row[f"{assumption}_class"]), float(row[f"{assumption}_mm_day"] or 0)

    run("small", "strong")
    before, plain = contents("small/out"), {row["path"]: row for row in listed("small")}
    narrower = plain
    for metres in (0, 5, 10, 25, 60, 500):
        run("small", "strong", reach=metres)
        rows, after = {row["path"]: row for row in listed("small")}, contents("small/out")
        assert all(after[name] == before[name] for name in ("bands.asc", "rain.asc"))
        assert after["report.txt"].startswith(before["report.txt"]) and rows.keys() == plain.keys()
        for path, row in rows.items():
            assert all(danger(row, soil) <= danger(narrower[path], soil) for soil in ("weak", "strong")), row
            assert (row["under_class"], row["under_mm_day"]) == (plain[path]["class"], plain[path]["strong_mm_day"])
            assert row["unknown_cells"] == "0" or "always_stable" not in (row["weak_class"], row["strong_class"])
            assert metres > 0 or row.items() >= plain[path].items(), row
        assert metres != 10 or [*map(int, rows)] == [3, 5, 10, 1, 12, 8, 6, 11, 4, 9, 2, 7]
        check_marks()
        narrower = rows


def check_longest_reach():
    """From a file or a pipe, 100 cells gives the same, and more leaves any folder as it was."""
    options = [f"--{name}=large/{name}.asc" for name in GRIDS if name != "paths"]
    command = [os.environ["PROGRAM"], *options, "--soil-table=small/soils.csv", "--assume=strong"]
    run("large", "strong", reach=500)
    before, paths = contents("large/out"), Path("large/paths.asc").read_bytes()
    subprocess.run([*command, "--paths=/dev/stdin", "--reach=500", "--out=piped"], input=paths, check=True, capture_output=True)
    assert contents("piped") == before
    for source in ("large/paths.asc", "/dev/stdin"):
        for out in ("large/out", "refused", "refused/deeper"):
            ran = subprocess.run([*command, f"--paths={source}", "--reach=500.01", f"--out={out}"], input=paths, capture_output=True)
            assert (ran.returncode, ran.stdout) == (1, b"") and b"100 cells" in ran.stderr, ran.stderr
            assert contents("large/out") == before and not Path("refused").exists()


def check_other_ways_in():
    """Pipes give the same results as files, and a refused run leaves no folder behind."""
    options = [f"--{name}=small/{name}.asc" for name in GRIDS if name != "area"]
    command = [os.environ["PROGRAM"], *options, "--soil-table=small/soils.csv", "--assume=strong"]
    area = Path("small/area.asc").read_bytes()
    subprocess.run([*command, "--area=/dev/stdin", "--out=piped"], input=area, check=True, capture_output=True)
    subprocess.run([*command, "--area=small/area.asc", "--out=deep/er"], check=True, capture_output=True)
    for folder in ("piped", "deep/er"):
        assert contents(folder) == contents("small/out"), folder
    Path("bad.asc").write_bytes(area + b"1")
    for folder in ("refused", "refused/deeper"):
        ran = subprocess.run([*command, "--area=bad.asc", f"--out={folder}"], capture_output=True)
        assert (ran.returncode, ran.stderr) == (1, b"slope-rain: bad.asc: it goes on after its 43200 cells\n")
        assert not Path("refused").exists()


def check_linked_inputs():
    """An input isn't replaced even if a result is the same file by another name."""
    os.symlink("small/out/rain.asc", "soft.asc")
    os.link("small/out/bands.asc", "hard.asc")
    before = contents("small/out")
    options = [f"--{name}=small/{name}.asc" for name in GRIDS if name != "area"]
    for name in ("soft.asc", "hard.asc"):
        command = [os.environ["PROGRAM"], *options, f"--area={name}", "--soil-table=small/soils.csv"]
        ran = subprocess.run([*command, "--out=small/out"], capture_output=True, text=True)
        assert ran.stderr == f"slope-rain: {name}: the results would replace it: choose another --out\n"
        assert ran.returncode == 1 and contents("small/out") == before


def check_repeated_grids():
    """No two grids may be one file, by a link or as one pipe, and any folder is left as it was."""
    before = contents("small/out")
    for first, second in itertools.permutations(GRIDS, 2):
        os.symlink(f"small/{first}.asc", f"soft-{first}-{second}")
        os.link(f"small/{first}.asc", f"hard-{first}-{second}")
        for names in ({second: f"soft-{first}-{second}"}, {second: f"hard-{first}-{second}"}, {first: "/dev/stdin", second: "/dev/fd/0"}):
            options = [f"--{name}={names.get(name, f'small/{name}.asc')}" for name in GRIDS]
            for out in ("small/out", "refused/deeper"):
                command = [os.environ["PROGRAM"], *options, "--soil-table=small/soils.csv", f"--out={out}"]
                ran = subprocess.run(command, input="", capture_output=True, text=True)
                assert (ran.returncode, ran.stdout) == (1, ""), ran
                assert all(words in ran.stderr for words in (f"--{first} ", f"--{second} ", "same file")), ran
                assert contents("small/out") == before and not Path("refused").exists(), ran


def check_changed_grids():
    """While a run waits for a pipe or for the folder, half of a grid is rewritten, or the whole of
    it is replaced. The first is refused, and the second gives one version's results."""
    def rewrite():
        with open("changing.asc", "r+") as file:
            file.write(deeper[:len(deeper) // 2])

    def replace():
        Path("new.asc").write_text(deeper)
        os.rename("new.asc", "changing.asc")

    def start(slope, out):
        options = [f"--{name}=small/{name}.asc" for name in GRIDS[2:]] + [f"--slope={slope}", "--depth=changing.asc"]
        command = [os.environ["PROGRAM"], *options, "--soil-table=small/soils.csv", "--assume=strong", f"--out={out}"]
        return subprocess.Popen(command, stdin=subprocess.PIPE, stdout=subprocess.PIPE, stderr=subprocess.PIPE, text=True)

    def during_pipe(change, out):
        running, slopes = start("/dev/stdin", out), Path("small/slope.asc").read_text()
        running.stdin.write(slopes[:-100])  # This is more than a pipe holds, so the run has begun.
        running.stdin.flush()
        change()
        return running, running.communicate(slopes[-100:])

    def during_lock(change, out):
        folder = os.open(out, os.O_RDONLY)
        fcntl.flock(folder, fcntl.LOCK_EX)
        running = start("small/slope.asc", out)
        while running.poll() is None and not has_open(running, out):
            time.sleep(0.01)
        change()
        os.close(folder)
        return running, running.communicate()

    lines = Path("small/depth.asc").read_text().splitlines(keepends=True)
    deeper = "".join(lines[:6]) + "".join(lines[6:]).replace("1.", "2.")
    Path("changing.asc").write_text(deeper)
    assert start("small/slope.asc", "deeper").communicate()[1] == ""
    before, versions = contents("small/out"), [contents("small/out"), contents("deeper")]
    for during, change, out in [(during_pipe, rewrite, "small/out"), (during_pipe, rewrite, "refused/deeper"),
                                (during_lock, rewrite, "small/out"), (during_pipe, replace, "deeper"), (during_lock, replace, "deeper")]:
        Path("changing.asc").write_text("".join(lines))
        os.utime("changing.asc", (0, 0))  # The rewrite's time differs, however coarse the disk's clock is.
        running, printed = during(change, out)
        if change is rewrite:
            assert (running.returncode, *printed) == (1, "", "slope-rain: changing.asc: it changed during the run\n"), printed
            assert contents("small/out") == before and not Path("refused").exists()
        else:
            assert running.returncode == 0 and contents(out) == versions[during is during_pipe], printed


def has_open(process, path):
    try:
        return any(os.path.samefile(link, path) for link in Path(f"/proc/{process.pid}/fd").iterdir())
    except FileNotFoundError:  # It has just closed one.
        return False


def check_mistakes(folder):
    """Each is refused from a file or a pipe, and leaves any folder as it was. A last cell that
    rules it out is enough."""
    def run_with(name, text, out, is_piped):
        Path("mistaken.asc").write_text(text)
        source = "/dev/stdin" if is_piped else "mistaken.asc"
        options = [f"--{other}={folder}/{other}.asc" for other in GRIDS if other != name]
        command = [os.environ["PROGRAM"], *options, f"--{name}={source}", "--soil-table=small/soils.csv"]
        return source, subprocess.run([*command, f"--out={out}"], input=text, capture_output=True, text=True)

    before = contents(f"{folder}/out")
    for name, usual, mistaken, sound, hint in [
        ("depth", "50", "99", "50", "check for centimetres or an undeclared NODATA_value"),
        ("slope", "0.5236", "1.99", "2", "radians"),
        ("slope", "0", "0.01", "0", "radians"),
        ("area", "25", "1", "1.01", "check for a count of cells, or an area that leaves out the cell itself"),
        ("paths", "0", NO_DATA, "7", "no path"),
    ]:
        header = Path(f"{folder}/{name}.asc").read_text().split(maxsplit=12)[:12]
        all_but_last = ("{} {}\n" * 6).format(*header) + f"{usual} " * (int(header[1]) * int(header[3]) - 1)
        for is_piped in (False, True):
            for out in (f"{folder}/out", "refused", "refused/deeper"):
                source, ran = run_with(name, f"{all_but_last}{mistaken}\n", out, is_piped)
                assert (ran.returncode, ran.stdout) == (1, ""), ran
                assert ran.stderr.startswith(f"slope-rain: {source}: ") and hint in ran.stderr, ran
                assert contents(f"{folder}/out") == before and not Path("refused").exists(), ran
            _, ran = run_with(name, f"{all_but_last}{sound}\n", "accepted", is_piped)
            assert ran.returncode == 0, ran


def check_default_soil():
    """A gap gets the answer that filling it would give, unless that's always stable. The fits and
    their shares are the same even then."""
    def fits(folder):
        tables = Path(f"{folder}/out/report.txt").read_text().splitlines()[:23]
        return [line if "AUC" in line else line[47:] for line in tables]

    Path("filled").mkdir()
    for name in GRIDS:
        lines = Path(f"small/{name}.asc").read_text().splitlines(keepends=True)
        body = "".join(lines[6:])
        Path(f"filled/{name}.asc").write_text("".join(lines[:6]) + (body.replace(str(NO_DATA), "1") if name == "soil" else body))
    soils = cells("soil")
    for assumption, failing in (("weak", 402), ("strong", 147)):
        run("filled", assumption)
        run("small", assumption, default_soil=1)
        for name, stable in (("out/rain", -1), ("out/bands", 8)):
            filled = cells(f"../filled/{name}")
            assert cells(name) == [NO_DATA if (code, cell) == (NO_DATA, stable) else cell for code, cell in zip(soils, filled)]
        assert fits("small") == fits("filled")
        assert Path("small/out/report.txt").read_text().endswith(
            "\nThose it calls stable count so in the fit, but are shown as unknown: 887 under weak soil, 1142 under strong.\n")
        assert (soils.count(NO_DATA), cells("out/rain").count(NO_DATA)) == (1289, 1289 - failing)
        assert [row["weak_mm_day"] for row in listed("small") if row["path"] == "11"] == ["17.35"]
        check_picture()
        check_paths(assumption)


def check_large_default_soil(times):
    """From a file or a pipe, it gives the small grids again. One that the table lacks leaves any
    folder as it was."""
    run("large", "strong", default_soil=1)
    check_tiled_grids(times)
    options = [f"--{name}=large/{name}.asc" for name in GRIDS if name != "soil"]
    command = [os.environ["PROGRAM"], *options, "--soil-table=small/soils.csv", "--assume=strong"]
    before, soil = contents("large/out"), Path("large/soil.asc").read_bytes()
    subprocess.run([*command, "--soil=/dev/stdin", "--default-soil=1", "--out=piped"], input=soil, check=True, capture_output=True)
    assert contents("piped") == before
    for out in ("large/out", "refused", "refused/deeper"):
        ran = subprocess.run([*command, "--soil=large/soil.asc", "--default-soil=7", f"--out={out}"], capture_output=True)
        assert (ran.returncode, ran.stdout) == (1, b"") and b"--default-soil" in ran.stderr, ran.stderr
        assert contents("large/out") == before and not Path("refused").exists()


def contents(folder):
    return {file.name: file.read_bytes() for file in Path(folder).iterdir()}


def tiled(name, times):
    """Yields the text of a small grid that's repeated across and down, a strip at a time."""
    lines = Path(f"small/{name}.asc").read_text().splitlines()
    yield "\n".join([f"ncols {240 * times}", f"nrows {180 * times}", *lines[2:6], ""])
    yield from ["".join(" ".join([row] * times) + "\n" for row in lines[6:])] * times


def check_large(times):
    Path("large").mkdir(exist_ok=True)
    for name in GRIDS:
        with open(f"large/{name}.asc", "w") as file:
            file.writelines(tiled(name, times))
    start = time.monotonic()
    run("large", "strong")
    print(f"{240 * 180 * times * times} cells in {time.monotonic() - start:.2f} s")
    check_tiled_grids(times)


def check_tiled_grids(times):
    for name in ("out/bands", "out/rain"):
        with open(f"large/{name}.asc") as file:
            assert all(file.read(len(part)) == part for part in tiled(name, times)), name
            assert file.read() == "", name


subprocess.run([sys.executable, Path(__file__).parent / "../example/make_hillside.py", "small"], check=True)
rains_under_both = []
for assumption in ("weak", "strong"):
    run("small", assumption)
    check_grids(assumption)
    check_picture()
    check_paths(assumption)
    check_marks()
    rains_under_both.append(cells("out/rain"))
check_other_ways_in()
check_linked_inputs()
check_repeated_grids()
check_changed_grids()
times = int(sys.argv[1]) if len(sys.argv) > 1 else 10
check_large(times)
check_shrunk_picture(times)
check_blocks(times, rains_under_both)
check_mistakes("small")
check_mistakes("large")
check_wider_reaches()
for metres in (10, 25, 120):
    check_ground("small", 1, metres, rains_under_both)
check_ground("large", times, 10, rains_under_both)
check_longest_reach()
check_default_soil()
check_large_default_soil(times)
