#!/usr/bin/env python3
# Releases 12 languages in 200 territories at each of 120 stores, and then amends every order.
# Half of the stores have a slot, and each page has 5 MB. That takes a few minutes.
#
#     stet build && python3 slow/large_plan.py tmp/main
import pathlib
import subprocess
import sys
import tempfile

sys.path.append(str(pathlib.Path(__file__).parent.parent / "test"))
from release_folder import ReleaseFolder
from stand_in import Stores

stores = Stores(0)
languages = [f"l{number}" for number in range(12)]
territories = [f"T{number}" for number in range(200)]
names = [f"s{number}" for number in range(120)]
page_size = 5_000_000

with tempfile.TemporaryDirectory() as path:
    zones = {territory: "Europe/Paris" for territory in territories}
    folder = ReleaseFolder(path, stores, chapter="worldwide", poll_every="2s", territories=zones)
    for language in languages:
        folder.add_edition(language, [language.encode().ljust(page_size)])
    for name in names:
        folder.add_store(name, {language: territories for language in languages}, cutoff="1h")
    for store in folder.plan["stores"][::2]:
        store["slot"] = "30m"
    folder.write_plan()

    run = subprocess.run([sys.argv[1], "run", path], capture_output=True, text=True, timeout=500)
    assert run.stdout.startswith("worldwide goes ahead"), run.stdout[:100]
    assert run.returncode == 0 and len(stores.schedules) == len(names) * len(languages)
    assert "can't read" not in run.stderr

    old_orders = set(stores.schedules)
    for language in languages:
        folder.write_page(language, 0, f"{language}, corrected".encode().ljust(page_size))

    run = subprocess.run([sys.argv[1], "amend", path], capture_output=True, text=True, timeout=500)
    assert run.returncode == 0 and "couldn't be checked" not in run.stderr, run.stdout[-500:]
    assert len(stores.schedules) == len(old_orders) and old_orders.isdisjoint(stores.schedules)
    assert "can't read" not in run.stderr
