#!/usr/bin/env python3
"""Keeps the most seats, fills a room's with the largest messages, relocates members, and kills the broker."""
import sys
import time
from concurrent.futures import ThreadPoolExecutor
from pathlib import Path

sys.dont_write_bytecode = True
sys.path.insert(0, str(Path(__file__).parent / "support"))
import broker
from crowds import odd_clock, speak_at_once

PASSWORD = "olive-tree-7".ljust(64, "!")
HOURS = "Mon 09:00-12:00, Tue 00:00-24:00"
LONGEST = "x" * 3996
HEAVIEST = "every weekday 9-5 EST. " * 32
MOST_SHIFTS = ", ".join(f"{day} {hour:02}:00-{hour:02}:30" for day in "Sun Mon Tue Wed Thu Fri Sat".split() for hour in range(10))


def profile(index):
    return f"{odd_clock(index)} {HOURS}"


def keep_seats(room, count):
    members = [broker.Member(room, f"m{index}", profile(index)) for index in range(count)]
    assert all(member.stay(PASSWORD) == "OK" for member in members)
    return members


def catch_up(room, name, new_profile=None):
    lines = broker.resume(room, name, PASSWORD, new_profile).read_until("OK")
    return [line for line in lines[:-1] if not line.startswith("SENT ")]


def fill_seats(room):
    """Three senders take turns, so that none is slowed down."""
    for member in keep_seats(room, 97):
        member.quit()
    senders = [broker.Member(room, f"s{index}", profile(0)) for index in range(3)]
    for index in range(270):
        reply = senders[index % 3].say(f"{index:03} {LONGEST}")
        assert reply[-1] == "OK" and sum(line.startswith("HELD ") for line in reply) == 97


def heaviest_message(members):
    for member in members[1:]:
        member.quit()
    reply = members[0].say(HEAVIEST)
    assert reply[-1] == "OK" and sum(map(len, reply)) > 10_000_000


def relocate_during_heaviest_message(room):
    """A reader keeps relocating until the message is posted, which mustn't hold it up for good."""
    sender = broker.resume(room, "m0", PASSWORD)
    sender.read_until("OK")
    with ThreadPoolExecutor(1) as pool:
        said = pool.submit(sender.say, HEAVIEST)
        relocations = 0
        while not said.done():
            relocations += 1
            catch_up(room, "m1", profile(100 + relocations % 2))
    assert said.result()[-1] == "OK" and sum(map(len, said.result())) > 10_000_000


def timed(title, work, *arguments):
    started = time.monotonic()
    result = work(*arguments)
    print(f"{title}: {time.monotonic() - started:.2f} s")
    return result


with broker.running(crashes=True):
    timed("filling 97 seats", fill_seats, "full")
    timed("the heaviest message", heaviest_message, keep_seats("heavy", 100))
    timed("the heaviest message, while a reader relocates", relocate_during_heaviest_message, "heavy")
    relocated = timed("relocating a full seat", catch_up, "full", "m95", f"Asia/Tokyo {MOST_SHIFTS}")

with broker.running():
    # Each line has 4,007 bytes, so 261 fit in 1 MiB.
    expected = ["LOST 9"] + [f"MSG s{index % 3} {index:03} {LONGEST}" for index in range(9, 270)]
    assert timed("catching up", catch_up, "full", "m96") == expected == relocated
    assert broker.resume("full", "m95", PASSWORD).welcome.endswith(" JST")
    assert [line.count(" ⟦unclear") for line in catch_up("heavy", "m99")] == [32, 32]
    assert broker.resume("full", "m0", PASSWORD.upper()).welcome == "ERROR wrong room, name or password"

    for room in range(7):
        for member in keep_seats(f"quiet{room}", 100):
            member.quit()
    busy = keep_seats("busy", 100)
    timed("100 kept seats speaking at once", speak_at_once, busy, 3)
    last = keep_seats("last", 3)
    late = broker.Member("last", "late", profile(0))
    assert late.stay(PASSWORD) == "ERROR the broker keeps at most 1000 seats"
    last[0].send("LEAVE")
    last[0].read_until("BYE")
    assert late.stay(PASSWORD) == "OK"

# A shutdown isn't a crash, so it repeats nothing.
with broker.running():
    assert catch_up("full", "m96") == [] and catch_up("busy", "m99") == []

for file in Path("data").rglob("*"):
    assert file.is_dir() or b"olive-tree-7" not in file.read_bytes(), file
