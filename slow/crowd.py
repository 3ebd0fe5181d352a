#!/usr/bin/env python3
"""Fills the island: 2,000 connected observers publish three readings of each part for a season.

Then it times each query at that size, and a bystander's wait while others ask for surveys. A second
island has readings that all agree on a wide area, which is the most work for a survey.
It needs PROGRAM and PORT, as the scripts in test/ do, and an empty folder to run in.
"""
import os
import random
import resource
import sys
import tempfile
import time

sys.path.insert(0, os.path.join(os.path.dirname(__file__), "..", "test"))
from client import Client, start_server

FOLDER = os.getcwd()
OBSERVERS = 2000
SITES = [f"{column}{row}" for column in "GHIJKLMNOPQRSTU" for row in range(5, 15)]

# Each site has 40 stations. In this tremor all of them read a gap of 0, so every site ties.
TIED_TREMOR = 17


def timed(client, line):
    began = time.monotonic()
    reply = client.ask(line)
    seconds = time.monotonic() - began
    print(f"{seconds * 1000:7.0f} ms  {len(reply):3} lines  {line[:40]}", flush=True)
    assert not reply[0].startswith("!"), reply
    return seconds


def ask_all(clients, lines_for):
    """Has every client send its lines at once, and returns the first line of each last reply."""
    batches = [lines_for(i) for i in range(len(clients))]
    for client, lines in zip(clients, batches):
        client.send(*lines)
    return [[client.read_reply() for _ in lines][-1][0] for client, lines in zip(clients, batches)]


def wild_reading(tremor):
    return "0 1" if tremor == TIED_TREMOR else f"{random.randrange(40)} {random.randint(1, 5)}"


def crowd(sites, reading_for, time_queries):
    # Each address may only join a few times.
    clients = [Client(f"127.0.1.{1 + i // 20}") for i in range(OBSERVERS)]
    stations = [[sites[(3 * i + k) % len(sites)] for k in range(3)] for i in range(OBSERVERS)]
    replies = ask_all(clients, lambda i: [f"join observer{i}"])
    assert all(reply.startswith("Welcome") for reply in replies)
    assert Client().ask("join one_more") == ["! The island has no room for more observers."]
    ask_all(clients, lambda i: [f"plant {at}" for at in stations[i]] + ["predict D8 W8 W9 E9"])

    first = clients[0]
    first.ask("status")
    for tremor in range(first.latest() + 1, 21):
        first.wait_for_tremor(tremor)
        began = time.monotonic()
        parts = [f"{tremor}", f"{tremor}b"]
        replies = ask_all(clients, lambda i: [
            f"pick {part} {at} 0 {reading_for(tremor)}" for part in parts for at in stations[i]
        ] + [f"publish {part}" for part in parts])
        assert all(reply.startswith("Published") for reply in replies), set(replies)
        print(f"tremor {tremor}: 16,000 changes in {time.monotonic() - began:.1f} s", flush=True)

    time_queries(clients)

    # An action has to wait while the season's last eight parts are paid.
    longest_wait = 0
    while first.latest() < 21:
        began = time.monotonic()
        first.ask("erase A1")
        longest_wait = max(longest_wait, time.monotonic() - began)
    print(f"as the season ended, an action took {longest_wait:.2f} s at most")
    assert longest_wait < 1

    began = time.monotonic()
    for client in clients:
        client.wait_for_tremor(21)
    print(f"everyone heard of the season's end within {time.monotonic() - began:.1f} s")
    timed(first, "faults")


def time_each_query(client):
    numbers = " ".join(str(5800 + i) for i in range(200))
    names = " ".join(f"observer{1930 + i}" for i in range(70))
    for line in [
        "island", "status", "trace 18", "readings 18", "scores", "predict", "map 18",
        "map 18 agreed", f"map 18 without {numbers}", "survey", "survey agreed",
        f"survey without {numbers}", f"survey only {names}", f"map {TIED_TREMOR} agreed",
        "readings 18b", "map 18b", "map 18b agreed", f"map {TIED_TREMOR}b agreed",
        "survey without" + " 1" * 505,
    ]:
        assert timed(client, line) < 1


def time_wild_island(clients):
    time_each_query(clients[0])
    tie = clients[0].ask(f"map {TIED_TREMOR} agreed")
    assert tie[1] == "CONFLICT: 150 groups of readings agree equally well.", tie
    assert tie[2].startswith("At G5 (1 square): ") and tie[7] == "and 145 more", tie

    for client in clients[1:9]:
        client.send("survey agreed")
    time.sleep(0.05)
    assert timed(clients[0], "status") < 0.5
    for client in clients[1:9]:
        assert client.read_reply()[0] == "Survey of season 1"


def play(sites, reading_for, time_queries):
    os.chdir(tempfile.mkdtemp(dir=FOLDER))
    server = start_server("10s")
    try:
        crowd(sites, reading_for, time_queries)
        with open(f"/proc/{server.pid}/status") as status:
            print(*(line for line in status if line.startswith("VmHWM")), end="")
        server.terminate()
        assert server.wait(10) == 0
    finally:
        server.kill()


_, most_files = resource.getrlimit(resource.RLIMIT_NOFILE)
resource.setrlimit(resource.RLIMIT_NOFILE, (most_files, most_files))
play(random.sample(SITES, len(SITES)), wild_reading, time_wild_island)
play(["M10", "N10", "M11"], lambda _: "19 5", lambda clients: time_each_query(clients[0]))
