#!/usr/bin/env python3
# Runs the built program, $PROGRAM, against stand-in stores on $PORT, with real sockets and signals.
import datetime
import hashlib
import os
import signal
import subprocess
import time

from release_folder import ReleaseFolder, tomorrow
from stand_in import Stores

PROGRAM = os.environ["PROGRAM"]
stores = Stores(int(os.environ["PORT"]))
release_at = tomorrow


def write_release(name, store_count, language_count, page_count, page_size):
    territories = {"JP": "Asia/Tokyo", "BR": "America/Sao_Paulo"}
    folder = ReleaseFolder(name, stores, poll_every="500ms", territories=territories)
    for language in range(language_count):
        folder.add_edition(f"l{language}", [os.urandom(page_size) for _ in range(page_count)])

    for number in range(store_count):
        licenses = {f"l{number % language_count}": ["JP"], f"l{(number + 1) % language_count}": ["BR"]}
        folder.add_store(f"s{number}", licenses, cutoff=f"{number + 1}m")

    folder.write_plan()
    return folder


def expect_exit(code, *arguments):
    run = subprocess.run([PROGRAM, *arguments], capture_output=True, text=True, timeout=300)
    assert run.returncode == code, run
    return run.stdout


def wait_until(is_done):
    give_up_at = time.time() + 60
    while not is_done():
        assert time.time() < give_up_at
        time.sleep(0.05)


def a_large_release_goes_ahead_and_is_withdrawn():
    folder = write_release("large", store_count=40, language_count=12, page_count=30, page_size=200_000)
    assert expect_exit(0, "run", "large").startswith("large goes ahead")

    licenses = {store["name"]: store["licenses"] for store in folder.plan["stores"]}
    assert len(stores.schedules) == 80
    for (store, _), terms in stores.schedules.items():
        submission = stores.submissions[store, terms["submission"]]
        assert datetime.datetime.fromisoformat(terms["publish_at"].replace("Z", "+00:00")) == release_at
        assert terms["territories"] == licenses[store][submission["language"]]
        assert terms["pages"] == submission["pages"]

    assert "No unconfirmed withdrawals" in expect_exit(0, "withdraw", "large")
    assert not stores.schedules


def a_signal_withdraws_what_it_can():
    write_release("small", store_count=2, language_count=2, page_count=2, page_size=100)
    stores.broken.add("s1")
    process = subprocess.Popen([PROGRAM, "run", "small"], stdout=subprocess.PIPE, text=True)
    try:
        wait_until(lambda: len(stores.schedules) >= 4)
        process.send_signal(signal.SIGTERM)
        report, _ = process.communicate(timeout=60)
    finally:
        process.kill()

    assert process.returncode == 3 and report.count("at s1 may publish") == 2, report
    assert {store for store, _ in stores.schedules} == {"s1"}

    stores.broken.clear()
    expect_exit(0, "withdraw", "small")
    assert not stores.schedules


def a_new_date_withdraws_a_large_release():
    folder = write_release("moved", store_count=40, language_count=12, page_count=2, page_size=100)
    stores.broken.add("s1")
    process = subprocess.Popen([PROGRAM, "run", "moved"], stdout=subprocess.PIPE, text=True)
    try:
        wait_until(lambda: len(stores.schedules) == 80)
        folder.plan["release_at"] = (release_at + datetime.timedelta(days=1)).isoformat()
        folder.write_plan()
        stores.broken.clear()
        report, _ = process.communicate(timeout=60)
    finally:
        process.kill()

    assert report.startswith("moved is postponed: release.json has changed.\n"), report
    assert process.returncode == 1 and not stores.schedules

    assert expect_exit(0, "run", "moved").startswith("moved goes ahead")
    moments = {terms["publish_at"].replace("Z", "+00:00") for terms in stores.schedules.values()}
    assert [datetime.datetime.fromisoformat(moment).isoformat() for moment in moments] == [folder.plan["release_at"]]
    expect_exit(0, "withdraw", "moved")


def a_large_release_is_amended_after_a_kill():
    folder = write_release("amended", store_count=40, language_count=12, page_count=30, page_size=20_000)
    expect_exit(0, "run", "amended")
    old_orders = set(stores.schedules)
    for language in range(12):
        folder.write_page(f"l{language}", 0, b"corrected")

    stores.broken.add("s1")
    process = subprocess.Popen([PROGRAM, "amend", "amended"])
    try:
        wait_until(lambda: len(set(stores.schedules.copy()) - old_orders) == 80)
    finally:
        process.kill()
        process.wait()

    stores.broken.clear()
    report = expect_exit(0, "amend", "amended")
    assert len(stores.schedules) == 80 and old_orders.isdisjoint(stores.schedules)
    corrected = hashlib.sha256(b"corrected").hexdigest()
    assert all(terms["pages"][0] == corrected for terms in stores.schedules.values())
    assert expect_exit(0, "run", "amended") == report

    expect_exit(0, "withdraw", "amended")
    assert not stores.schedules


def a_clean_amend_calls_no_page_unreadable():
    folder = write_release("heavy", store_count=3, language_count=3, page_count=40, page_size=1_500_000)
    folder.plan["poll_every"] = "20ms"  # So that pages are being read whenever the update ends.
    folder.write_plan()
    for draft, command in enumerate(["run", "amend", "amend", "amend"]):
        folder.write_page("l0", 0, f"draft {draft}".encode())
        run = subprocess.run([PROGRAM, command, "heavy"], capture_output=True, text=True, timeout=300)
        assert run.returncode == 0 and "can't read" not in run.stderr, run

    expect_exit(0, "withdraw", "heavy")


def every_length_of_slot_is_released_and_amended():
    lengths = [minutes for minutes in range(1, 1441) if 1440 % minutes == 0]
    folder = write_release("slots", store_count=len(lengths), language_count=12, page_count=2, page_size=100)
    midnight = release_at.replace(hour=0, minute=0, second=0, microsecond=0)
    times = {}
    for store, minutes in zip(folder.plan["stores"], lengths):
        store["slot"] = f"{minutes}m"
        slots = [midnight + datetime.timedelta(minutes=offset) for offset in range(0, 1441, minutes)]
        times[store["name"]] = min(slot for slot in slots if slot >= release_at)
    folder.write_plan()

    for command in ["run", "amend"]:
        for language in range(12):
            folder.write_page(f"l{language}", 0, command.encode())
        expect_exit(0, command, "slots")
        assert len(stores.schedules) == 2 * len(lengths)
        for (store, _), terms in stores.schedules.items():
            assert datetime.datetime.fromisoformat(terms["publish_at"].replace("Z", "+00:00")) == times[store]
            assert terms["pages"][0] == hashlib.sha256(command.encode()).hexdigest()

    expect_exit(0, "withdraw", "slots")
    assert not stores.schedules


def the_exit_code_outlasts_a_lost_report():
    write_release("unread", store_count=2, language_count=2, page_count=2, page_size=100)
    reader, closed_pipe = os.pipe()
    os.close(reader)
    for command, count in [("run", 4), ("withdraw", 0)]:
        run = subprocess.run([PROGRAM, command, "unread"], stdout=closed_pipe, stderr=closed_pipe, timeout=60)
        assert run.returncode == 0 and len(stores.schedules) == count, run
    os.close(closed_pipe)


the_exit_code_outlasts_a_lost_report()
a_large_release_goes_ahead_and_is_withdrawn()
a_new_date_withdraws_a_large_release()
a_large_release_is_amended_after_a_kill()
a_clean_amend_calls_no_page_unreadable()
every_length_of_slot_is_released_and_amended()
a_signal_withdraws_what_it_can()
