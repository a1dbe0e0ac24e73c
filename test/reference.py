#!/usr/bin/env python3
"""Checks the broker's notes and advice against Python's own time zone code."""
import random
import re
import sys
from datetime import datetime, timedelta, timezone
from pathlib import Path
from zoneinfo import ZoneInfo

sys.dont_write_bytecode = True
sys.path.insert(0, str(Path(__file__).parent / "support"))
import broker

# Among these are clocks that change at midnight, by half an hour, for Ramadan, and not at all.
ZONES = [
    "Asia/Jerusalem", "America/New_York", "America/Los_Angeles", "America/Phoenix", "Europe/Dublin",
    "America/Santiago", "Australia/Lord_Howe", "Africa/Casablanca", "Asia/Kathmandu",
    "Pacific/Kiritimati",
]


def works(member, instant):
    local = instant.astimezone(member.zone)
    weekend = (4, 5) if member.name == "m0" else (5, 6)
    return local.weekday() not in weekend and 9 <= local.hour < 17


def instants(zone, wall):
    tried = {wall.replace(tzinfo=zone, fold=fold).astimezone(timezone.utc) for fold in (0, 1)}
    return sorted(each for each in tried if each.astimezone(zone).replace(tzinfo=None) == wall)


def expected_reading(member, instant):
    local = instant.astimezone(member.zone)
    text = f"{local:%a} {local.day} {local:%b %Y %H:%M %Z}"
    if len(instants(member.zone, local.replace(tzinfo=None))) == 2:
        text += f" ({'after' if local.fold else 'before'} the clocks go back)"
    return text if works(member, instant) else text + ", outside your hours"


def names_in(reply, verb):
    return {name for line in reply if line.startswith(verb) for name in line.split()[1].split(",")}


def check_once(members, sender, wall):
    message = f"a ⟦b⟧ {wall:%Y-%m-%d %H:%M} [c]"
    reply = sender.say(message)
    meant = instants(sender.zone, wall)
    assert any(line.startswith("UNCLEAR") for line in reply) == (len(meant) != 1), reply
    assert names_in(reply, "OFF") == {m.name for m in members if not all(works(m, t) for t in meant)}

    for member in members:
        version = reply[0].split(" ", 2)[2] if member is sender else member.next_message()
        assert re.sub("⟦(⟦)| ⟦[^⟦⟧]*⟧", r"\1", version) == message, version
        note = "; or ".join(expected_reading(member, instant) for instant in meant)
        if len(meant) != 1:
            shown = f"{wall:%a} {wall.day} {wall:%b %Y %H:%M}"
            note = f"unclear (the clocks repeat {shown}): {note}" if meant else f"unclear (the clocks skip {shown})"
        assert f" ⟦{note}⟧ " in version, (version, note)
    return len(meant)


def walls_near_changes(zone):
    """Yields each half hour of the days in 2027 on which the zone's clocks change."""
    for day in (datetime(2027, 1, 1) + timedelta(days=n) for n in range(365)):
        if zone.utcoffset(day - timedelta(hours=2)) != zone.utcoffset(day + timedelta(hours=22)):
            yield from (day + timedelta(minutes=30 * n) for n in range(-4, 24))


def check_weekly(members, sender):
    # The call is three days off, so a midnight during the test can't change when it starts.
    first = datetime.now(sender.zone).date() + timedelta(days=3)
    reply = sender.say(f"every {first:%A} at 16:30")
    days = [first + timedelta(weeks=n) for n in range(52)]
    calls = [datetime(d.year, d.month, d.day, 16, 30, tzinfo=sender.zone) for d in days]
    assert names_in(reply, "OFF") == {m.name for m in members if not all(works(m, t) for t in calls)}

    for member in members:
        version = reply[0] if member is sender else member.next_message()
        usual = re.search(r"⟦every (\w+ \d\d:\d\d)", version)[1]
        shifts = [line for line in reply if member.name in names_in([line], "SHIFT")]
        for call in calls:
            local = call.astimezone(timezone.utc).astimezone(member.zone)
            told = [time for time, start, end in parse_shifts(shifts) if start <= local.date() <= end]
            assert (told or [usual]) == [f"{local:%a %H:%M}"], (version, shifts, local)


def parse_shifts(lines):
    def parse(text):
        return datetime.strptime(text, "%d %b %Y").date()

    for line in lines:
        time = re.search(r": (\w+ \d\d:\d\d).* instead of", line)[1]
        for start, end in re.findall(r"(?:from|on) (\d+ \w+ \d+)(?: to (\d+ \w+ \d+))?", line):
            yield time, parse(start), parse(end or start)


with broker.running():
    members = []
    for index, name in enumerate(ZONES):
        days = "Sun-Thu" if index == 0 else "Mon-Fri"
        members.append(broker.Member("world", f"m{index}", f"{name} {days} 09:00-17:00"))
        members[-1].zone = ZoneInfo(name)
    for member in members[:-1]:
        member.read_until(f"JOINED {members[-1].name}")

    dice = random.Random(1)
    counts = set()
    for sender in members:
        anywhen = [datetime(2020, 1, 1) + timedelta(minutes=dice.randrange(15_000_000)) for _ in range(30)]
        counts |= {check_once(members, sender, wall) for wall in [*walls_near_changes(sender.zone), *anywhen]}
        check_weekly(members, sender)
    assert counts == {0, 1, 2}, "skipped, ordinary and repeated times should all have come up"
