"""Writes the two input files and runs the built program, for the scripts beside this one."""
import json
import os
import resource
import subprocess

EXAMPLES = os.path.join(os.path.dirname(os.path.abspath(__file__)), "../examples")

with open(f"{EXAMPLES}/park.json") as file:
    PARK = json.load(file)
with open(f"{EXAMPLES}/species.csv") as file:
    PARK_SPECIES = file.read()

# The first line of a species table.
HEADER = "name,spacing,density\n"
MIX_HEADER = "name,spacing,density,mix\n"


def rectangle(width, height):
    return {"outline": [(0, 0), (width, 0), (width, height), (0, height)]}


def plant(site, species, options="", exit_code=0, timeout=None):
    """Saves plan.svg and trunks.csv, and checks the exit code.

    The outcome has `stdout`, `stderr` and `seconds`. That's processor time, so that a busy machine
    makes no difference.
    """
    with open("site.json", "w") as file:
        json.dump(site, file)
    with open("species.csv", "w") as file:
        file.write(species)
    command = [os.environ["PROGRAM"], "site.json", "species.csv", "--svg", "plan.svg", "--csv", "trunks.csv"]
    before = resource.getrusage(resource.RUSAGE_CHILDREN).ru_utime
    outcome = subprocess.run(command + options.split(), capture_output=True, text=True, timeout=timeout)
    outcome.seconds = resource.getrusage(resource.RUSAGE_CHILDREN).ru_utime - before
    assert outcome.returncode == exit_code, (site["outline"][:4], species, outcome)
    return outcome
