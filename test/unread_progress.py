#!/usr/bin/env python3
# Runs the built program, $PROGRAM, while nobody reads its standard error.
import datetime
import json
import os
import pathlib
import subprocess
import threading
import time

from stand_in import Stores

PROGRAM = os.environ["PROGRAM"]
stores = Stores(int(os.environ["PORT"]))
MARGIN = 5  # In seconds.


class Release:
    # NAME-ja is the only store for ja, and NAME-en for en. Every cutoff is four margins away.
    def __init__(self, name):
        self.name = name
        self.cutoff = time.time() + 4 * MARGIN
        release_at = datetime.datetime.fromtimestamp(self.cutoff + 60, datetime.timezone.utc)
        self.plan = {
            "chapter": name,
            "release_at": release_at.isoformat(),
            "margin": f"{MARGIN}s",
            "poll_every": "200ms",
            "territories": {"JP": "Asia/Tokyo"},
            "editions": [],
            "stores": [],
        }
        pathlib.Path(name, "tokens").mkdir(parents=True)
        for language in ["ja", "en"]:
            pathlib.Path(name, language).write_text(language)
            self.plan["editions"].append({"language": language, "required": True, "pages": [language]})
            self.add_store(f"{name}-{language}", language, "http")

    def add_store(self, store, language, scheme):
        pathlib.Path(self.name, "tokens", store).write_text(f"token-of-{store}\n")
        self.plan["stores"].append({
            "name": store,
            "url": f"{scheme}://127.0.0.1:{stores.server_port}/{store}",
            "upload_time": "1s",
            "review_delay": "1s",
            "cutoff": "1m",
            "licenses": {language: ["JP"]},
        })

    def start(self, stderr):
        pathlib.Path(self.name, "release.json").write_text(json.dumps(self.plan))
        return subprocess.Popen([PROGRAM, "run", self.name], stdout=subprocess.PIPE, stderr=stderr, text=True)

    def scheduled(self):
        with stores.lock:
            return sorted(store[-2:] for store, _ in stores.schedules if store[:-3] == self.name)

    def record(self):
        file = pathlib.Path(self.name, "state", "record.json")
        return json.loads(file.read_text()) if file.exists() else {"decision": None, "bookings": []}

    def is_saved_as_withdrawn(self):
        return [booking["standing"] for booking in self.record()["bookings"]] == ["withdrawn"] * 2

    def expect_before_cutoff(self, is_done):
        while not is_done():
            assert time.time() < self.cutoff, f"{self.name} missed its cutoff with {self.scheduled()} scheduled"
            time.sleep(0.05)


class Stream:
    def __init__(self):
        self.reader, self.writer = os.pipe()
        self.received = b""

    # This writes more than the stream holds, so it stays full until it's read.
    def block(self):
        threading.Thread(target=os.write, args=(self.writer, b"\n" * 2_000_000), daemon=True).start()
        time.sleep(0.2)

    def read_again(self):
        def read():
            while True:
                self.received += os.read(self.reader, 1 << 20).replace(b"\n", b"")

        threading.Thread(target=read, daemon=True).start()


def a_full_pipe_does_not_hold_up_a_postponement():
    release, stream = Release("full"), Stream()
    stores.failing.add("full-ja")
    process = release.start(stream.writer)
    try:
        release.expect_before_cutoff(lambda: release.scheduled() == ["en"])
        stream.block()
        release.expect_before_cutoff(lambda: not release.scheduled() and release.is_saved_as_withdrawn())
        stream.read_again()
        report, _ = process.communicate(timeout=60)
    finally:
        process.kill()

    assert process.returncode == 1 and report.startswith("full is postponed"), report


a_full_pipe_does_not_hold_up_a_postponement()
