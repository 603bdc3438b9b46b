#!/usr/bin/env python3
# Releases 12 languages in 200 territories at each of 120 stores, and then amends every order.
# Half of the stores have a slot, and each page has 5 MB. That takes a few minutes.
#
#     stet build && python3 slow/large_plan.py tmp/main
import datetime
import json
import pathlib
import subprocess
import sys
import tempfile

sys.path.append(str(pathlib.Path(__file__).parent.parent / "test"))
from stand_in import Stores

stores = Stores(0)
languages = [f"l{number}" for number in range(12)]
territories = [f"T{number}" for number in range(200)]
names = [f"s{number}" for number in range(120)]
page_size = 5_000_000
release_at = datetime.datetime.now(datetime.timezone.utc) + datetime.timedelta(days=1)
plan = {
    "chapter": "worldwide",
    "release_at": release_at.isoformat(),
    "poll_every": "2s",
    "territories": {territory: "Europe/Paris" for territory in territories},
    "editions": [
        {"language": language, "required": True, "pages": [f"{language}.png"]}
        for language in languages
    ],
    "stores": [
        {
            "name": name,
            "url": f"http://127.0.0.1:{stores.server_port}/{name}",
            "upload_time": "1m",
            "review_delay": "1m",
            "cutoff": "1h",
            "licenses": {language: territories for language in languages},
        }
        for name in names
    ],
}
for store in plan["stores"][::2]:
    store["slot"] = "30m"

with tempfile.TemporaryDirectory() as path:
    folder = pathlib.Path(path)
    (folder / "release.json").write_text(json.dumps(plan))
    (folder / "tokens").mkdir()
    for name in names:
        (folder / "tokens" / name).write_text(f"token-of-{name}\n")
    for language in languages:
        (folder / f"{language}.png").write_text(language.ljust(page_size))

    run = subprocess.run([sys.argv[1], "run", path], capture_output=True, text=True, timeout=500)
    assert run.stdout.startswith("worldwide goes ahead"), run.stdout[:100]
    assert run.returncode == 0 and len(stores.schedules) == len(names) * len(languages)
    assert "can't read" not in run.stderr

    old_orders = set(stores.schedules)
    for language in languages:
        (folder / f"{language}.png").write_text(f"{language}, corrected".ljust(page_size))

    run = subprocess.run([sys.argv[1], "amend", path], capture_output=True, text=True, timeout=500)
    assert run.returncode == 0 and "couldn't be checked" not in run.stderr, run.stdout[-500:]
    assert len(stores.schedules) == len(old_orders) and old_orders.isdisjoint(stores.schedules)
    assert "can't read" not in run.stderr
