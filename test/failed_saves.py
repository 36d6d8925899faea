#!/usr/bin/env python3
"""Saves to each pair of real places, including links, pipes and devices, which a fake disk lacks."""
import itertools
import os
import resource
import signal
import subprocess
import tempfile

from helpers import EXAMPLES

COMMAND = [os.environ["PROGRAM"], f"{EXAMPLES}/park.json", f"{EXAMPLES}/species.csv"]


def enter_new_folder():
    os.chdir(tempfile.mkdtemp(dir=TOP))
    os.mkdir("folder")
    for kind in ("svg", "csv"):
        for name in (f"old.{kind}", f"folder/old.{kind}"):
            with open(name, "w") as file:
                file.write(f"the old {name}")
        os.symlink(f"folder/old.{kind}", f"link.{kind}")
        os.symlink(f"folder/new.{kind}", f"dangling.{kind}")


def read(path):
    with open(path, "rb") as file:
        return file.read()


def everything():
    """A file that was replaced and then put back has another inode, so that counts as a change."""
    paths = [os.path.join(folder, name) for folder, _, names in os.walk(".") for name in names]
    return {path: os.readlink(path) if os.path.islink(path) else (read(path), os.stat(path).st_ino) for path in paths}


def run(svg, csv, **options):
    options.setdefault("stdout", subprocess.PIPE)
    return subprocess.run(COMMAND + ["--svg", svg, "--csv", csv], stderr=subprocess.PIPE, timeout=60, **options)


def expect_no_change(exit_code, svg, csv, **options):
    enter_new_folder()
    before = everything()
    outcome = run(svg, csv, **options)
    assert outcome.returncode == exit_code, (svg, csv, outcome)
    assert everything() == before, (svg, csv)


TOP = os.getcwd()
COUNTS = run("plan.svg", "trunks.csv").stdout
SVG, CSV = read("plan.svg"), read("trunks.csv")
FILES = ["new", "old", "link", "dangling"]

for file, bad in itertools.product(FILES, ["missing/file", "folder", "/dev/full"]):
    expect_no_change(3, f"{file}.svg", bad)
    expect_no_change(3, bad, f"{file}.csv")

# Two names for one file, which isn't there yet.
for names in [("new.svg", "./new.svg"), ("dangling.svg", "folder/new.svg"), ("dangling.svg", "./dangling.svg")]:
    expect_no_change(2, *names)
    expect_no_change(2, *reversed(names))


# There's room for the list, and for all but the last byte of the drawing.
def limit_file_size():
    signal.signal(signal.SIGXFSZ, signal.SIG_IGN)
    resource.setrlimit(resource.RLIMIT_FSIZE, (len(SVG) - 1, len(SVG) - 1))


for file in FILES:
    expect_no_change(3, f"{file}.svg", f"{file}.csv", preexec_fn=limit_file_size)

# A save that works follows links, and leaves nothing else.
for svg, csv in itertools.product(FILES, repeat=2):
    enter_new_folder()
    names = set(everything()) | {"./" + os.path.relpath(os.path.realpath(path)) for path in (f"{svg}.svg", f"{csv}.csv")}
    assert run(f"{svg}.svg", f"{csv}.csv").stdout == COUNTS
    assert (read(f"{svg}.svg"), read(f"{csv}.csv")) == (SVG, CSV) and set(everything()) == names

# Either or both may go to a stream.
enter_new_folder()
assert run("/dev/stdout", "new.csv").stdout == SVG + COUNTS and read("new.csv") == CSV
assert run("new.svg", "/dev/stdout").stdout == CSV + COUNTS and read("new.svg") == SVG
assert run("/dev/null", "/dev/stdout").stdout == CSV + COUNTS
with open("printed", "wb") as printed:
    run("/dev/stdout", "old.csv", stdout=printed, check=True)
assert read("printed") == SVG + COUNTS and read("old.csv") == CSV

os.mkfifo("pipe")
with open("piped", "wb") as piped, subprocess.Popen(["timeout", "60", "cat", "pipe"], stdout=piped):
    run("pipe", "link.csv", check=True)
assert read("piped") == SVG and read("link.csv") == CSV
