#!/usr/bin/env python3
"""Two bots play a season on the built server, from nothing but the text that a person would see.

Each map is compared with one that's worked out here from the published readings, and the scores
with the judgments and the revealed faults. Then the server is killed, and has to remember it all.
"""
import math
import re

from client import Client, start_server

STATIONS = {"ann": ["I5", "U9", "G17"], "bob": ["S4", "E9", "T17"]}
GRID = [(column, row) for row in range(20) for column in range(26)]


def square(name):
    return ord(name[0]) - ord("A"), int(name[1:]) - 1


def name_of(place):
    return f"{chr(ord('A') + place[0])}{place[1] + 1}"


def marked(chart, symbols):
    rows = [line for line in chart if re.fullmatch(r"[ \d]\d .{52}  \d+", line)]
    assert len(rows) == 20, chart
    return {(column, row) for column, row in GRID if rows[row][4 + 2 * column] in symbols}


def find_arrivals(paper):
    """Takes the two seconds in which the trace rises most, and stays up."""
    lines = [line[2:].ljust(76) for line in paper[:5] + paper[6:11]]
    swings = [sum({" ": 0, "|": 2}.get(line[at], 1) for line in lines) for at in range(76)]
    rises = {at: min(swings[at:at + 2]) - max(swings[at - 2:at]) for at in range(2, 75)}
    first = max(rises, key=rises.get)
    second = max((at for at in rises if abs(at - first) > 1), key=rises.get)
    return sorted([first, second])


def read_tremor(bot, stations, tremor):
    # On a slow machine, the tremor may close at any point.
    closed = [f"! Tremor {tremor} is closed."]
    traces = bot.ask(f"trace {tremor}")
    if traces == closed or traces == [f"! You had no station up during tremor {tremor}."]:
        return
    for at, heading in enumerate(traces):
        if match := re.match(r"Tremor \d+ at (\w+)", heading):
            assert match[1] in stations
            fast, slow = find_arrivals(traces[at + 1:])
            reply = bot.ask(f"pick {tremor} {match[1]} {fast} {slow} 1")
            assert reply == closed or reply[-2].startswith("Picked"), reply
    reply = bot.ask(f"publish {tremor}")
    assert reply == closed or reply[0].startswith("Published"), reply


def published(client, tremor):
    pattern = r" *(\d+)  (\w+): gap (\d+) \+/- (\d) s, .* from (\w+)(?:  \([\w ]+, (.*)\))?"
    return [re.fullmatch(pattern, line).groups() for line in client.ask(f"readings {tremor}")[1:]]


def area(readings):
    return {
        place for place in GRID
        if all(abs(round(2 * math.dist(place, square(station))) - int(gap)) <= int(tolerance)
               for _, _, gap, tolerance, station, _ in readings)
    }


def check_map(client, tremor):
    readings = published(client, tremor)
    chart = client.ask(f"map {tremor}")
    if chart[1].startswith("CONFLICT"):
        blamed = [line.split()[0] for line in chart[2:-2]]
        assert not area([reading for reading in readings if reading[0] in blamed]), chart
    else:
        assert marked(chart, "#") == area(readings) != set(), chart


def expected_points(bot, name, predicted):
    faults = marked(bot.ask("faults"), "#*")
    nearest = [min(math.dist(place, fault) for fault in faults) for place in predicted]
    for_prediction = sum(10 if distance == 0 else 3 if distance < 2 else -4 for distance in nearest)
    judged = [int(r[5]) for tremor in range(1, 21) for r in published(bot, tremor) if r[1] == name]
    sound = sum(points > 0 for points in judged)
    print(f"{name}: {sound} of {len(judged)} readings were sound, and the prediction earned",
          for_prediction)
    return sum(judged) + for_prediction


def play():
    bots = {name: Client() for name in STATIONS}
    logins = {name: bot.ask(f"join {name}")[-1] for name, bot in bots.items()}
    for name, bot in bots.items():
        for station in STATIONS[name]:
            assert bot.ask(f"plant {station}")[0].startswith("Your station")

    ann = bots["ann"]
    predicted = set()
    for tremor in range(1, 21):
        for name, bot in bots.items():
            bot.wait_for_tremor(tremor)
            read_tremor(bot, STATIONS[name], tremor)
        check_map(ann, tremor)
        if tremor == 18:
            survey = ann.ask("survey agreed")
            print("\n".join(survey))
            for place in sorted(marked(survey, "123456789+")):
                reply = ann.ask(f"predict {name_of(place)}")
                if not reply[0].startswith("!"):
                    predicted.add(place)
            was_in_time = ann.ask("status")[0].startswith("Season 1 ")

    ann.wait_for_tremor(21)
    revealed = ann.ask("faults")
    print("\n".join(revealed))
    settled = marked(revealed, "*+x")
    assert settled == predicted if was_in_time else settled <= predicted
    points = {
        name: expected_points(bot, name, settled if bot is ann else [])
        for name, bot in bots.items()
    }
    return logins, points


server = start_server("1s")
try:
    logins, points = play()
    server.kill()
    server.wait()

    server = start_server("1h")
    for name, login in logins.items():
        client = Client()
        assert client.ask(login) == [f"Welcome back, {name}."]
        assert client.ask("faults")[-1].endswith(f"you finished on {points[name]}.")

    server.terminate()
    assert server.wait(10) == 0
finally:
    server.kill()
