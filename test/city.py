#!/usr/bin/env python3
"""Runs the built program on grid cities, and follows each printed turn list as a driver would.
It runs the large city with --minutes, with --closed and with notes too.

An argument sets how many junctions there are on each side of the large city.
"""
import heapq
import math
import os
import random
import re
import subprocess
import sys
from collections import namedtuple

SIDE = int(sys.argv[1]) if len(sys.argv) > 1 else 60
STATION = (0, 0)
HEADINGS = {"north": (0, 1), "east": (1, 0), "south": (0, -1), "west": (-1, 0)}

Street = namedtuple("Street", "name start end meters is_one_way is_narrow is_listed")
Outcome = namedtuple("Outcome", "report winner nearest_first_connecting balanced_connecting")


def label(junction):
    return "%d-%d" % junction


COMMAND = [os.environ["PROGRAM"], "city.csv", "--station", label(STATION), "--truck-width", "2.5"]


def make_city(side, listed_share, seed):
    """Half of the avenues are one-way, in alternating directions. The edge is open both ways."""
    rng = random.Random(seed)
    for name, point in (("Calle", lambda a, b: (a, b)), ("Avenida", lambda a, b: (b, a))):
        for line in range(side):
            is_inner = 0 < line < side - 1
            is_one_way = is_inner and rng.random() < 0.5
            for block in range(side - 1):
                ends = [point(line, block), point(line, block + 1)]
                yield Street(f"{name} {line}", *(ends[::-1] if line % 2 else ends),
                             rng.randint(80, 160), is_one_way, is_inner and rng.random() < 0.15,
                             rng.random() < listed_share)


def write_city(streets):
    compass = {step: name[0] for name, step in HEADINGS.items()}
    answer = {True: "yes", False: "no"}
    with open("city.csv", "w") as file:
        print("street,from,to,meters,one_way,max_width,inspect,heading", file=file)
        for s in streets:
            heading = compass[s.end[0] - s.start[0], s.end[1] - s.start[1]]
            print(s.name, label(s.start), label(s.end), s.meters, answer[s.is_one_way],
                  "2.4" if s.is_narrow else "", answer[s.is_listed], heading, sep=",", file=file)


def run_program(streets, *options):
    write_city(streets)
    return subprocess.check_output([*COMMAND, *options], text=True)


def reached(links):
    neighbors = {}
    for start, end in links:
        neighbors.setdefault(start, []).append(end)
    seen, pending = {STATION}, [STATION]
    while pending:
        fresh = set(neighbors.get(pending.pop(), [])) - seen
        seen |= fresh
        pending += fresh
    return seen


def follow(turn_list, legal):
    """Returns each street that's driven, and whether it's inspected then."""
    at, (dx, dy), passes = STATION, (0, 0), []
    for line in turn_list.splitlines()[1:-1]:
        meters, job, action, name, goal = re.fullmatch(
            r" *\d+\. +([\d,]+) m +(\w+) +(.+?) (?:on|onto) (.+) to (.+)", line).groups()
        turns = {"Continue": (dx, dy), "Turn right": (dy, -dx), "Turn left": (-dy, dx),
                 "Turn around": (-dx, -dy)}
        dx, dy = turns[action] if passes else HEADINGS[action.removeprefix("Head ")]
        driven = 0
        while label(at) != goal:
            ahead = (at[0] + dx, at[1] + dy)
            street = legal[at, ahead]
            assert street.name == name, line
            passes.append((street, job == "INSPECT"))
            at, driven = ahead, driven + street.meters
        assert f"{driven:,}" == meters, line
    assert at == STATION
    return passes


def legal_ways(streets):
    legal = {(s.start, s.end): s for s in streets if not s.is_narrow}
    return legal | {(s.end, s.start): s for s in legal.values() if not s.is_one_way}


def comparison_rows(comparison):
    return ([int(number.replace(",", "")) for number in re.findall(r"[\d,]+", line)]
            for line in comparison.splitlines()[1:3])


def figures(passes):
    total = sum(street.meters for street, _ in passes)
    inspecting = sum(street.meters for street, is_inspected in passes if is_inspected)
    distinct = sum(street.meters for street in {street for street, _ in passes})
    return [total, inspecting, total - inspecting, total - distinct]


def check(streets):
    legal = legal_ways(streets)
    in_reach = reached(legal) & reached((end, start) for start, end in legal)
    listed = {s for s in streets if s.is_listed}
    due = {s for s in listed if not s.is_narrow and {s.start, s.end} <= in_reach}

    report = run_program(streets)
    turn_list, coverage, comparison = report.split("\n\n")
    passes = follow(turn_list, legal)
    assert sorted(street for street, is_inspected in passes if is_inspected) == sorted(due)

    named = [line.split("  ")[0] for line in coverage.splitlines()[1:]]
    assert sorted(named) == sorted(
        f"{s.name}, from {label(s.start)} to {label(s.end)}" for s in listed - due)

    nearest_first, balanced = comparison_rows(comparison)
    does_nearest_first_win = nearest_first[0] < balanced[0]
    winner, row = (("nearest-first", nearest_first) if does_nearest_first_win
                   else ("balanced", balanced))
    assert f"follows the {winner} tour" in comparison
    assert row == figures(passes)
    return Outcome(report, winner, nearest_first[2], balanced[2])


def distances(legal):
    """The length of the shortest drive from the station to each junction that has one."""
    meters, queue = {}, [(0, STATION)]
    while queue:
        driven, at = heapq.heappop(queue)
        if at in meters:
            continue
        meters[at] = driven
        for dx, dy in HEADINGS.values():
            ahead = (at[0] + dx, at[1] + dy)
            if (at, ahead) in legal:
                heapq.heappush(queue, (driven + legal[at, ahead].meters, ahead))
    return meters


def minutes_alone(legal, inspect_pace, drive_pace):
    """The time of the quickest round trip that inspects each reachable listed street."""
    out = distances(legal)
    home = distances({(end, start): s for (start, end), s in legal.items()})
    needs = {}
    for (start, end), s in legal.items():
        if s.is_listed and start in out and end in home:
            driving = out[start] + home[end]
            time = math.ceil((s.meters * inspect_pace + driving * drive_pace) / 1000)
            needs[s] = min(time, needs.get(s, time))
    return needs


def check_outings(streets, minutes, inspect_pace, drive_pace):
    """Returns how many outings there are, and how many streets are too far."""
    legal = legal_ways(streets)
    needs = minutes_alone(legal, inspect_pace, drive_pace)
    due = {s for s in needs if needs[s] <= minutes}

    report = run_program(streets, f"--minutes={minutes}", f"--inspect-pace={inspect_pace}",
                         f"--drive-pace={drive_pace}")
    *outings, coverage, comparison = report.split("\n\n")
    passes = []
    for number, outing in enumerate(outings, 1):
        title, turn_list = outing.split("\n", 1)
        own = follow(turn_list, legal)
        meters, inspecting, driving, _ = figures(own)
        time = inspecting * inspect_pace + driving * drive_pace
        assert time <= 1000 * minutes, title
        assert title == (f"Outing {number:,} of {len(outings):,}: "
                         f"{meters:,} m, {math.ceil(time / 1000):,} min")
        passes += own
    assert sorted(street for street, is_inspected in passes if is_inspected) == sorted(due)

    summary, *named = (re.split("  +", line) for line in coverage.splitlines())
    missed = [s for s in streets if s.is_listed and s not in due]
    assert summary[0].startswith(f"Inspects {len(due):,} of {len(due) + len(missed):,} ")
    for s, (name, reason) in zip(missed, named, strict=True):
        assert name == f"{s.name}, from {label(s.start)} to {label(s.end)}"
        if s in needs:
            assert reason == f"too far for one outing (needs {needs[s]:,} min)"

    nearest_first, balanced = comparison_rows(comparison)
    does_nearest_first_win = (nearest_first[1], nearest_first[0]) < (balanced[1], balanced[0])
    winner, row = (("nearest-first", nearest_first) if does_nearest_first_win
                   else ("balanced", balanced))
    assert f"follows the {winner} tour" in comparison
    assert row == [len(outings), *figures(passes)]
    return len(outings), len(needs) - len(due)


def check_closed(streets, closed, *options):
    """The drive has to be that of the file without the closed rows, and the listed ones named."""
    open_streets = [s for s in streets if s.name not in closed]
    report = run_program(streets, *options, *(f"--closed={name.upper()}" for name in closed))
    *drives, coverage, comparison = report.split("\n\n")
    *plain_drives, plain_coverage, plain_comparison = (
        run_program(open_streets, *options).split("\n\n"))
    assert drives == plain_drives and comparison == plain_comparison
    legal = legal_ways(open_streets)
    for drive in drives:
        follow(drive[drive.index("Start at"):], legal)

    named, plain_named = ([re.split("  +", line) for line in part.splitlines()[1:]]
                          for part in (coverage, plain_coverage))
    assert [row for row in named if row[1] != "closed"] == plain_named
    assert [name for name, reason in named if reason == "closed"] == [
        f"{s.name}, from {label(s.start)} to {label(s.end)}"
        for s in streets if s.name in closed and s.is_listed]


def check_notes(streets, report):
    """A note of two lines on every row has to leave the report alone, and get a warning each."""
    write_city(streets)
    with open("city.csv") as file:
        header, *rows = file.read().replace(",", ";").splitlines()
    with open("city.csv", "w") as file:
        print(header, "notes", sep=";", file=file)
        for row in rows:
            print(row, '"Grifo roto, avisar\nRevisar, pintar"', sep=";", file=file)
    result = subprocess.run(COMMAND, capture_output=True, text=True, check=True)
    assert result.stdout == report
    assert result.stderr.splitlines() == [
        f"hydrants: city.csv: line {2 + 2 * index}: this row has a line break inside quotes, "
        "so check that it hides no street" for index in range(len(rows))]


winners = set()
for seed in range(40):
    streets = list(make_city(10, 0.1, seed))
    town = check(streets)
    assert run_program(streets) == town.report, "the same file should give the same tour"
    winners.add(town.winner)
assert winners == {"nearest-first", "balanced"}, "each planner should win in some small town"

city = check(list(make_city(SIDE, 0.4, 1)))
assert city.winner == "balanced"
assert city.balanced_connecting < 0.75 * city.nearest_first_connecting, (
    "it should save a quarter of that distance")
print(city.report.split("\n\n")[-1], end="")
check_notes(list(make_city(SIDE, 0.4, 1)), city.report)

# Outings of four hours, and then inspections so slow that no outing has room for a second street.
outings, too_far = check_outings(list(make_city(SIDE, 0.4, 1)), 240, 30, 3)
assert outings > 1
outings, too_far = check_outings(list(make_city(SIDE, 1, 2)), 1_500, 10_000, 3)
assert outings > SIDE**2 and too_far > 0
print(f"{outings:,} outings, and {too_far:,} streets that are too far")

# The station is on Calle 0. Closing Calle 1 mustn't close Calle 10.
for options in ([], ["--minutes=240"]):
    check_closed(list(make_city(SIDE, 0.4, 1)), ["Calle 0", "Calle 1", "Avenida 7"], *options)
