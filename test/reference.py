#!/usr/bin/env python3
"""Checks the broker's notes and advice against Python's own time zone code."""
import random
import re
import sys
from collections import Counter, namedtuple
from datetime import datetime, timedelta, timezone
from itertools import groupby
from pathlib import Path
from zoneinfo import ZoneInfo

sys.dont_write_bytecode = True
sys.path.insert(0, str(Path(__file__).parent / "support"))
import broker

# Among these are clocks that change at midnight, by half an hour, for Ramadan, and not at all.
ZONES = [
    "Asia/Jerusalem", "America/New_York", "America/Los_Angeles", "America/Phoenix", "Europe/Dublin",
    "America/Santiago", "Australia/Lord_Howe", "Africa/Casablanca", "Asia/Kathmandu",
    "Pacific/Kiritimati",
]


def works(member, instant):
    local = instant.astimezone(member.zone)
    weekend = (4, 5) if member.name == "m0" else (5, 6)
    return local.weekday() not in weekend and 9 <= local.hour < 17


def instants(zone, wall):
    tried = {wall.replace(tzinfo=zone, fold=fold).astimezone(timezone.utc) for fold in (0, 1)}
    return sorted(each for each in tried if each.astimezone(zone).replace(tzinfo=None) == wall)


def which_pass(member, local):
    if len(instants(member.zone, local.replace(tzinfo=None))) < 2:
        return ""
    return f" ({'after' if local.fold else 'before'} the clocks go back)"


def expected_reading(member, instant):
    local = instant.astimezone(member.zone)
    text = f"{local:%a} {local.day} {local:%b %Y %H:%M %Z}{which_pass(member, local)}"
    return text if works(member, instant) else text + ", outside your hours"


def names_in(reply, verb):
    return {name for line in reply if line.startswith(verb) for name in line.split()[1].split(",")}


def check_once(members, sender, wall):
    message = f"a ⟦b⟧ {wall:%Y-%m-%d %H:%M} [c]"
    reply = sender.say(message)
    meant = instants(sender.zone, wall)
    assert any(line.startswith("UNCLEAR") for line in reply) == (len(meant) != 1), reply
    assert names_in(reply, "OFF") == {m.name for m in members if not all(works(m, t) for t in meant)}

    for member in members:
        version = reply[0].split(" ", 2)[2] if member is sender else member.next_message()
        assert re.sub("⟦(⟦)| ⟦[^⟦⟧]*⟧", r"\1", version) == message, version
        note = "; or ".join(expected_reading(member, instant) for instant in meant)
        if len(meant) != 1:
            shown = f"{wall:%a} {wall.day} {wall:%b %Y %H:%M}"
            note = f"unclear (the clocks repeat {shown}): {note}" if meant else f"unclear (the clocks skip {shown})"
        assert f" ⟦{note}⟧ " in version, (version, note)
    return len(meant)


def walls_near_changes(zone):
    """Yields each half hour of the days in 2027 on which the zone's clocks change."""
    for day in (datetime(2027, 1, 1) + timedelta(days=n) for n in range(365)):
        if zone.utcoffset(day - timedelta(hours=2)) != zone.utcoffset(day + timedelta(hours=22)):
            yield from (day + timedelta(minutes=30 * n) for n in range(-4, 24))


def check_weekly(members, sender):
    # The call is three days off, so a midnight during the test can't change when it starts.
    first = datetime.now(sender.zone).date() + timedelta(days=3)
    reply = sender.say(f"every {first:%A} at 16:30")
    days = [first + timedelta(weeks=n) for n in range(52)]
    calls = [datetime(d.year, d.month, d.day, 16, 30, tzinfo=sender.zone) for d in days]
    assert names_in(reply, "OFF") == {m.name for m in members if not all(works(m, t) for t in calls)}

    for member in members:
        version = reply[0] if member is sender else member.next_message()
        usual = re.search(r"⟦every (\w+ \d\d:\d\d)", version)[1]
        shifts = [line for line in reply if member.name in names_in([line], "SHIFT")]
        for call in calls:
            local = call.astimezone(timezone.utc).astimezone(member.zone)
            told = [time for time, start, end in parse_shifts(shifts) if start <= local.date() <= end]
            assert (told or [usual]) == [f"{local:%a %H:%M}"], (version, shifts, local)


def parse_shifts(lines):
    def parse(text):
        return datetime.strptime(text, "%d %b %Y").date()

    for line in lines:
        time = re.search(r": (\w+ \d\d:\d\d).* instead of", line)[1]
        for start, end in re.findall(r"(?:from|on) (\d+ \w+ \d+)(?: to (\d+ \w+ \d+))?", line):
            yield time, parse(start), parse(end or start)


WEEK = ["Sunday", "Monday", "Tuesday", "Wednesday", "Thursday", "Friday", "Saturday"]
LENGTH = timedelta(minutes=90)
Seen = namedtuple("Seen", "date weekday time degree")


def daily_calls(sender, weekdays_out, dates_out):
    """Lists the starts of a daily call at 16:30 in the next 366 days."""
    now = datetime.now(sender.zone).replace(second=0, microsecond=0)
    calls = [(now + timedelta(days=n)).replace(hour=16, minute=30) for n in range(367)]
    return [
        call.astimezone(timezone.utc) for call in calls
        if call >= now and f"{call:%A}" not in weekdays_out and call.date() not in dates_out
    ]


def seen_by(member, call):
    """`degree` is None if the member is at work for all of the call."""
    start, end = call.astimezone(member.zone), (call + LENGTH).astimezone(member.zone)
    at_work = [works(member, call + timedelta(minutes=n)) for n in range(0, 90, 15)]
    degree = None if all(at_work) else "partly " if any(at_work) else ""
    time = f"{start:%H:%M}-{end:%H:%M}{which_pass(member, start)}"
    return Seen(start.date(), f"{start:%A}", time, degree)


def days_text(calls):
    return "/".join(day[:3] for day in WEEK if any(call.weekday == day for call in calls))


def date_text(date):
    return f"{date.day} {date:%b %Y}"


def stretches_text(member, calls, is_wanted, holding=None):
    """Words each unbroken run of the calls that are wanted, or just the runs that hold one of `holding`."""
    runs = [list(run) for wanted, run in groupby(calls, is_wanted) if wanted]
    runs = [run for run in runs if holding is None or holding.intersection(run)]
    ends = [[date_text(call.astimezone(member.zone)) for call in (run[0], run[-1])] for run in runs]
    return " and ".join(f"on {a}" if a == b else f"from {a} to {b}" for a, b in ends)


def expected_series(member, calls, with_left_out, has_start):
    """Returns the member's note, and the verb and the text of each line that should name them."""
    seen = [seen_by(member, call) for call in calls]
    times = {call: each.time for call, each in zip(calls, seen)}
    counts = Counter(call.time for call in seen)
    usual = max(counts, key=counts.get)
    parts, lines = [], []
    for time in [usual, *(other for other in counts if other != usual)]:
        own = [call for call in seen if call.time == time]
        weekly = f"{days_text(own)} {time}"
        is_then = lambda call: times.get(call) == time
        if time == usual:
            usual_text, part = weekly, f"every {weekly}"
            when = "in the usual weeks" if len(counts) > 1 else "every week"
        else:
            when = stretches_text(member, with_left_out, is_then)
            part = f"but {weekly}"
            lines.append(("SHIFT", f"{weekly} instead of {usual_text} {when}"))

        for degree in ("", "partly "):
            if days := days_text([call for call in own if call.degree == degree]):
                part += f" ({degree}outside your hours{'' if days == days_text(own) else ' on ' + days})"
                off = {call for call, each in zip(calls, seen) if each.degree == degree}
                dates = when if time == usual else stretches_text(member, with_left_out, is_then, holding=off)
                lines.append(("OFF", f"{degree}off work: {days} {time} {dates}"))
        if time != usual:
            part += " " + stretches_text(member, calls, lambda call: times[call] == time)
        parts.append(part)
    if missing := stretches_text(member, with_left_out, lambda call: call not in times):
        parts.append(f"not {missing}")
    first = f" from {date_text(seen[0].date)}" if has_start else ""
    return ", ".join([*parts, f"checked{first} to {date_text(seen[-1].date)}"]), sorted(lines)


def dates_that_show(members, sender, weekdays_out):
    """Lists the dates at either end of a run on someone's clock, which a note would name."""
    calls = daily_calls(sender, weekdays_out, [])[2:-2]
    edges = set()
    for member in members:
        for _, run in groupby(calls, lambda call: seen_by(member, call).time):
            run = list(run)
            edges |= {run[0], run[-1]}
    return sorted(call.astimezone(sender.zone).date() for call in edges)


def check_left_out(members, sender, weekdays_out, dates_out, start=None, end=None):
    bounds = (f" from {start}" if start else "") + (f" until {end}" if end else "")
    message = f"every day 16:30-18:00{bounds} except {' and '.join([*map(str, dates_out), *weekdays_out])}"

    def within(calls):
        dates = [call.astimezone(sender.zone).date() for call in calls]
        return [call for call, date in zip(calls, dates) if (start or date) <= date <= (end or date)]

    # The year's calls change at 16:30 and at midnight, so a message sent just then is sent again.
    calls = None
    while calls != daily_calls(sender, weekdays_out, dates_out):
        calls = daily_calls(sender, weekdays_out, dates_out)
        with_left_out = daily_calls(sender, weekdays_out, [])
        reply = sender.say(message)
        versions = [reply[0] if member is sender else member.next_message() for member in members]

    for member, version in zip(members, versions):
        note, lines = expected_series(member, within(calls), within(with_left_out), start is not None)
        assert re.findall("⟦(.*?)⟧", version) == [note], (version, note)
        told = [
            (verb, line.split('": ')[1])
            for verb in ("OFF", "SHIFT") for line in reply if member.name in names_in([line], verb)
        ]
        assert sorted(told) == lines, (message, member.name, told, lines)


with broker.running():
    members = []
    for index, name in enumerate(ZONES):
        days = "Sun-Thu" if index == 0 else "Mon-Fri"
        members.append(broker.Member("world", f"m{index}", f"{name} {days} 09:00-17:00"))
        members[-1].zone = ZoneInfo(name)
    for member in members[:-1]:
        member.read_until(f"JOINED {members[-1].name}")

    dice = random.Random(1)
    counts = set()
    for sender in members:
        anywhen = [datetime(2020, 1, 1) + timedelta(minutes=dice.randrange(15_000_000)) for _ in range(30)]
        counts |= {check_once(members, sender, wall) for wall in [*walls_near_changes(sender.zone), *anywhen]}
        check_weekly(members, sender)
        for weekday_count, date_count in [(1, 0), (5, 0), (0, 3), (2, 2)]:
            weekdays = dice.sample(WEEK, weekday_count)
            dates = dice.sample(dates_that_show(members, sender, weekdays), date_count)
            check_left_out(members, sender, weekdays, dates)
        start, gap, end = sorted(dice.sample(dates_that_show(members, sender, []), 3))
        for bounds in [(start, None), (None, end), (start, end)]:
            check_left_out(members, sender, [], [gap], *bounds)
    assert counts == {0, 1, 2}, "skipped, ordinary and repeated times should all have come up"
