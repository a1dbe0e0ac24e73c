#!/usr/bin/env python3
"""Runs the largest messages through a full room, and has all of its members speak at once."""
import sys
import time
from pathlib import Path

sys.dont_write_bytecode = True
sys.path.insert(0, str(Path(__file__).parent / "support"))
import broker
from crowds import odd_clock, speak_at_once

ZONES = ["Asia/Jerusalem", "America/New_York", "America/Chicago", "Australia/Sydney"]
MAX_MESSAGE_SIZE = 4000


def profile(index):
    return f"{ZONES[index % len(ZONES)]} Sun-Thu 09:00-17:{index % 60:02}"


def filled(text):
    return (text * MAX_MESSAGE_SIZE)[:MAX_MESSAGE_SIZE]


def largest_messages():
    members = [broker.Member("full", f"m{index}", profile(index)) for index in range(100)]
    assert broker.Member("full", "late", profile(0)).welcome.startswith("ERROR a room holds")
    bystander = broker.Member("quiet", "bystander", profile(0))

    # These have the most readings of the most occurrences, and the rest are the slowest to parse.
    heaviest = ["every weekday 9-5 EST. " * 32, "Daily standup. " + "9-5 EST. " * 32]
    gaps = " and ".join(f"2/{day}" for day in range(13, 29, 2))
    heaviest.append(f"Move {' and '.join(['every day 9 to 5 EST'] * 24)} except {gaps}")
    heaviest.append(f"daily 9am ET {''.join(f'(UTC+{hours})' for hours in range(1, 8))}. " * 32)
    heaviest.append("Move daily by 5 minutes to 9am to 5pm EST. " * 32)
    flags = dict(zip(heaviest, [32, 32, 24, 32, 32]))
    slowest = ["1,", "sat,", "1-", "a ", "except sat,", "every day but sat ", "every day monthly ", "a.", "A time "]
    slowest += ["from sat ", "Mondays until sat or ", "Mondays except sat until sat ", "except May and ", "1 in A ", "In A-"]
    slowest += ["1 ET ", "1 ET A ", "1 ET (((", "1,1 ET "]
    for message in [*heaviest, *map(filled, slowest), "⟦" * 1333]:
        started = time.monotonic()
        members[0].send(f"SAY {message}")
        assert bystander.say("hello")[-1] == "OK"
        bystander_wait = time.monotonic() - started
        assert members[0].read_until("OK", "ERROR")[-1] == "OK"
        for member in members[1:]:
            assert member.next_message().count(" ⟦unclear") == flags.get(message, 0)
        print(f"{message[:22]!r}: {time.monotonic() - started:.2f} s, and {bystander_wait:.2f} s for others")
        assert bystander_wait < 5


def room_of_odd_clocks(room, hours, name_size=0):
    """Returns a sender, and the 99 listeners who fill the room."""
    listeners = []
    for index in range(99):
        listeners.append(broker.Member(room, f"m{index}".ljust(name_size, "x"), f"{odd_clock(index)} {hours}"))
    return broker.Member(room, "sender", profile(0)), listeners


def longest_advice():
    sender, _ = room_of_odd_clocks("apart", "Mon 09:00-12:00, Tue 00:00-24:00")
    reply = sender.say("every weekday 9-5 EST. " * 32)
    assert reply[-1] == "OK" and sum(map(len, reply)) > 10_000_000


def too_much_advice():
    hours = "Mon 09:00-12:00, Tue 00:00-24:00, Sun 01:00-03:00, Sat 20:00-02:30"
    sender, listeners = room_of_odd_clocks("heavy", hours, name_size=32)
    reply = sender.say(f"every{' ' * 80}weekday 9-5 EST. " * 32)
    assert reply[-1].startswith("ERROR"), reply[-1]
    assert sender.say("hello") == ["MSG sender hello", "OK"]
    assert all(member.next_message() == "hello" for member in listeners)

    # However heavy it is, a message is delivered or refused, and a lighter one is never refused.
    for days in ["weekday", "Sun-Fri or Tue-Sun"]:
        delivered = []
        for count in [8, 16, 20, 24, 32]:
            reply = sender.say(f"every{' ' * 75}{days} 3-2:59 EST. " * count)
            delivered.append(reply[-1] == "OK")
            assert sender.say("next")[-1] == "OK"
            for member in listeners:
                if delivered[-1]:
                    assert member.next_message().count(" ⟦unclear") == count
                assert member.next_message() == "next"
        assert delivered[0] and delivered == sorted(delivered, reverse=True), delivered


def everyone_at_once():
    members = [broker.Member("busy", f"m{index}", profile(index)) for index in range(100)]
    speak_at_once(members, 10, " tomorrow at 3 pm")


with broker.running():
    largest_messages()
    longest_advice()
    too_much_advice()
    everyone_at_once()
