"""Times programs on the study that example/make_city.py wrote, by its paths, by blocks and with a
reach of 25 m, and checks that they all write the same results: python3 time_city.py FOLDER PROGRAM..."""
import hashlib
import os
import shutil
import statistics
import subprocess
import sys
import time
from pathlib import Path

ROUNDS = 5
SITES = ("paths", "blocks", "reach")


def run(program, folder, digits, sites):
    """Returns the seconds that it took, those on all cores, and its most memory in MB."""
    options = [f"--{name}={folder}/{digits}/{name}.asc" for name in ("slope", "depth", "area")]
    options += [f"--{name}={folder}/{name}.asc" for name in ["soil", "slides"] + ["paths"] * (sites != "blocks")]
    options += ["--reach=25"] * (sites == "reach")
    options += [f"--soil-table={folder}/soils.csv", f"--out={folder}/out"]
    shutil.rmtree(folder / "out", ignore_errors=True)
    os.sync()
    start = time.monotonic()
    _, status, usage = os.wait4(subprocess.Popen([program, *options], stdout=subprocess.DEVNULL).pid, 0)
    assert status == 0
    return time.monotonic() - start, usage.ru_utime + usage.ru_stime, usage.ru_maxrss / 1024


def results(folder):
    return [hashlib.file_digest(open(file, "rb"), "sha1").digest() for file in sorted(folder.iterdir())]


folder, programs = Path(sys.argv[1]), sys.argv[2:]
for digits in ("long", "short"):
    for sites in SITES:
        expected = None
        for program in programs:
            rounds = [run(program, folder, digits, sites) for _ in range(ROUNDS)]
            seconds, cpu, memory = map(statistics.median, zip(*rounds))
            print(f"{digits:5} {sites:6} {seconds:.3f} s {cpu:6.2f} s of CPU {memory:5.0f} MB  {program}")
            written = results(folder / "out")
            assert written == (expected := expected or written), "its results differ"
