#!/usr/bin/env python3
# Runs the commands that README.md begins with, and expects the output that it shows.
import os
import pathlib
import re
import subprocess

top = pathlib.Path(__file__).resolve().parent.parent
readme = (top / "README.md").read_text()


def blocks(kind):
    return "".join(re.findall(rf"^```{kind}\n(.*?)^```$", readme, re.DOTALL | re.MULTILINE))


# The program is already built, and the stores have to use $PORT and end with this script.
commands = blocks("sh").replace("stet build -o", 'mkdir tmp; ln -s "$PROGRAM"').replace("8420", os.environ["PORT"])
pathlib.Path("test").symlink_to(top / "test")
run = subprocess.run(["sh", "-ec", f"trap 'kill $!' EXIT\n{commands}"], capture_output=True, text=True, timeout=120)
assert run.returncode == 0 and "goes ahead" in run.stdout and run.stdout == blocks("text"), run
