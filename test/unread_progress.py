#!/usr/bin/env python3
# Runs the built program, $PROGRAM, while nobody reads its standard error.
import concurrent.futures
import datetime
import itertools
import json
import os
import pathlib
import signal
import socket
import subprocess
import termios
import threading
import time

from release_folder import ReleaseFolder
from stand_in import Stores

PROGRAM = os.environ["PROGRAM"]
stores = Stores(int(os.environ["PORT"]))
MARGIN = 8  # In seconds. It leaves room for a slow machine.


class Release(ReleaseFolder):
    # NAME-ja is the only store for ja, and NAME-en for en. Every cutoff is four margins away.
    def __init__(self, name):
        self.name = name
        self.cutoff = time.time() + 4 * MARGIN
        release_at = datetime.datetime.fromtimestamp(self.cutoff + 60, datetime.timezone.utc)
        super().__init__(name, stores, release_at=release_at.isoformat(), margin=f"{MARGIN}s", poll_every="200ms")
        for language in ["ja", "en"]:
            self.add_edition(language, [language.encode()])
            self.add_quick_store(f"{name}-{language}", language, "http")

    def add_quick_store(self, store, language, scheme):
        self.add_store(store, {language: ["JP"]}, scheme, upload_time="1s", review_delay="1s")

    def start(self, stderr, stdout=subprocess.PIPE):
        self.write_plan()
        return subprocess.Popen([PROGRAM, "run", self.name], stdout=stdout, stderr=stderr, text=True)

    def scheduled(self):
        with stores.lock:
            return sorted(store[-2:] for store, _ in stores.schedules if store[:-3] == self.name)

    def record(self):
        file = pathlib.Path(self.name, "state", "record.json")
        return json.loads(file.read_text()) if file.exists() else {"decision": None, "bookings": []}

    def is_saved_as_withdrawn(self):
        return [booking["standing"] for booking in self.record()["bookings"]] == ["withdrawn"] * 2

    def expect_before_cutoff(self, is_done):
        while not is_done():
            assert time.time() < self.cutoff, f"{self.name} missed its cutoff with {self.scheduled()} scheduled"
            time.sleep(0.05)


class Stream:
    def __init__(self, kind):
        self.kind = kind
        self.reader, self.writer = {
            "pipe": os.pipe,
            "socket": lambda: [end.detach() for end in socket.socketpair()],
            "terminal": os.openpty,
        }[kind]()
        self.received = b""

    # A terminal stops as it does for Ctrl-S. The others are given more than they hold.
    def block(self):
        if self.kind == "terminal":
            return termios.tcflow(self.writer, termios.TCOOFF)
        threading.Thread(target=os.write, args=(self.writer, b"\n" * 2_000_000), daemon=True).start()
        time.sleep(0.5)

    def read_again(self):
        def read():
            while True:
                self.received += os.read(self.reader, 1 << 20).replace(b"\n", b"")

        if self.kind == "terminal":
            termios.tcflow(self.writer, termios.TCOON)
        threading.Thread(target=read, daemon=True).start()


def a_run_acts_on_time(kind, blocked_from, ending):
    name = f"{kind}-{blocked_from}-{ending}"
    release, stream = Release(name), Stream(kind)
    stores.failing.add(f"{name}-ja")
    if ending == "tls":
        release.add_quick_store(f"{name}-xx", "en", "https")  # The runtime itself warns of this store.
    if blocked_from == "start":
        stream.block()

    process = release.start(stream.writer)
    try:
        release.expect_before_cutoff(lambda: release.scheduled() == ["en"])
        if blocked_from == "orders":
            stream.block()

        if ending == "mended":
            stores.failing.remove(f"{name}-ja")
            release.expect_before_cutoff(lambda: release.record()["decision"] == "go")
            assert release.scheduled() == ["en", "ja"], name

            # A run that's only waiting for its reader doesn't keep `withdraw` out.
            withdraw = [PROGRAM, "withdraw", name]
            release.expect_before_cutoff(lambda: subprocess.run(withdraw, capture_output=True).returncode == 0)
        if ending == "signal":
            process.send_signal(signal.SIGINT)
        if ending == "edit":
            pathlib.Path(name, "release.json").write_text("{")

        release.expect_before_cutoff(lambda: not release.scheduled() and release.is_saved_as_withdrawn())
        stream.read_again()
        report, _ = process.communicate(timeout=60)
    finally:
        process.kill()

    code, verdict = (0, "goes ahead") if ending == "mended" else (1, "is postponed")
    assert process.returncode == code and report.startswith(f"{name} {verdict}"), (process.returncode, report)

    # The lines come late, but they come.
    give_up_at = time.time() + 10
    while f"{name} {verdict}".encode() not in stream.received:
        assert time.time() < give_up_at, stream.received
        time.sleep(0.05)


def a_file_gets_each_line_and_then_the_report():
    release = Release("file")
    with open("both.txt", "w") as file:
        file.write("earlier\n")
        file.flush()
        assert release.start(stderr=file, stdout=file).wait(timeout=60) == 0

    lines = pathlib.Path("both.txt").read_text().splitlines()
    headline = next(index for index, line in enumerate(lines) if line.startswith("file goes ahead"))
    readings = sorted(line.partition("Z ")[2] for line in lines[1:3])  # Either language may be read first.
    assert lines[0] == "earlier" and readings == ["en: read 1 page", "ja: read 1 page"], lines
    assert "Z file goes ahead" in lines[headline - 1] and lines[-1] == "No unconfirmed withdrawals.", lines


endings = ["deadline", "signal", "edit", "mended"]
cases = list(itertools.product(["pipe", "socket", "terminal"], ["start", "orders"], endings))
cases.append(("pipe", "start", "tls"))
with concurrent.futures.ThreadPoolExecutor(len(cases)) as pool:
    results = [pool.submit(a_run_acts_on_time, *case) for case in cases]

failures = [repr(result.exception()) for result in results if result.exception()]
assert not failures, "\n".join(failures)
a_file_gets_each_line_and_then_the_report()
