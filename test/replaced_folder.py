#!/usr/bin/env python3
# Swaps the folder under the built program, $PROGRAM. Unlike a simulated one, it has its limits.
import itertools
import os
import pathlib
import shutil
import signal
import subprocess
import time

from release_folder import ReleaseFolder
from stand_in import Stores

PROGRAM = os.environ["PROGRAM"]
stores = Stores(int(os.environ["PORT"]))


def write_release(path, prefix):
    folder = ReleaseFolder(path, stores, chapter="tide-42", poll_every="200ms")
    for language in ["ja", "en"]:
        folder.add_edition(language, [language.encode()])
        folder.add_store(f"{prefix}-{language}", {language: ["JP"]})
    folder.write_plan()


def replace_with_copy(folder, old):
    folder.rename(old)
    shutil.copytree(old, folder)


# Each of these returns where the run's own record now is, if anywhere.
def copied(top):
    replace_with_copy(top / "ch", top / "old")
    return top / "old/state/record.json"


def relinked(top):
    shutil.copytree(top / "ch", top / "next")
    (top / "current").unlink()
    (top / "current").symlink_to("next")
    return top / "ch/state/record.json"


def state_copied(top):
    replace_with_copy(top / "ch/state", top / "old")
    return top / "old/record.json"


def state_removed(top):
    shutil.rmtree(top / "ch/state")
    (top / "ch/state").mkdir()
    return None


def removed(top):
    shutil.rmtree(top / "ch")
    return None


def records_in(top):
    return {path: path.read_text() for path in top.rglob("record.json")}


def has_order(prefix):
    return any(store.startswith(prefix) for store, _ in stores.schedules.copy())


for number, (swap, name) in enumerate(
    itertools.product([copied, relinked, state_copied, state_removed, removed], ["current", "ch"])
):
    if swap is relinked and name == "ch":
        continue

    prefix = f"case{number}"
    top = pathlib.Path(prefix)
    write_release(top / "ch", prefix)
    (top / "current").symlink_to("ch")
    stores.failing.add(f"{prefix}-en")
    process = subprocess.Popen(
        [PROGRAM, "run", top / name], stdout=subprocess.PIPE, stderr=subprocess.PIPE, text=True
    )
    try:
        give_up_at = time.time() + 60
        while not has_order(prefix):
            assert time.time() < give_up_at
            time.sleep(0.05)

        process.send_signal(signal.SIGSTOP)  # So that it can't end before the records are noted.
        own_record = swap(top)
        records = records_in(top)
        process.send_signal(signal.SIGCONT)
        report, log = process.communicate(timeout=60)
    finally:
        process.kill()

    case = (swap.__name__, name, report, log)
    assert report.startswith("tide-42 is postponed: its folder was replaced.\n"), case
    assert process.returncode == (1 if own_record else 4) and not has_order(prefix), case
    changed = [path for path, text in records_in(top).items() if text != records.get(path)]
    assert changed == ([own_record] if own_record else []), case
