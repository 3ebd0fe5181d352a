#!/usr/bin/env python3
"""Opens an island that was saved before tremors had parts, and plays on.

The last build without parts wrote old_island.tar.gz, with its first tremor fixed as a quake at K8
and a second one at P13. That tremor is still open. Bob has published a gap of 6 +/- 1 s at N11,
which fits P13 alone, and Ann has a pick at I5 that she hasn't published.
"""
import os
import tarfile

from client import Client, start_server

LOGINS = {
    "ann": "login ann 26e56d07da13640b86d408e8cfd7935c",
    "bob": "login bob 38b89e784bf13bcc2d96a10625ea5b06",
}
BOBS_READING = "   1  bob: gap 6 +/- 1 s, so 2.25 to 3.75 squares from N11"


def log_in(name):
    client = Client()
    assert client.ask(LOGINS[name]) == [f"Welcome back, {name}."]
    return client


def publish(client, part, marks):
    assert not client.ask(f"pick {part} {marks} 1")[0].startswith("!")
    return client.ask(f"publish {part}")[0]


def judgments(client, part):
    return [line.split("(")[1].rstrip(")") for line in client.ask(f"readings {part}")[1:]]


def play_the_open_tremor():
    ann, bob = log_in("ann"), log_in("bob")
    assert bob.ask("readings 1") == ["Tremor 1 is open, with 1 reading.", BOBS_READING]
    assert bob.ask("readings 1b") == ["Tremor 1b is open, with 0 readings."]
    assert bob.ask("pick 1 N11 8 16") == ["! Your reading from N11 is published, and that's final."]
    assert ann.ask("status")[1:] == [
        "Tremor 1 is open, with 1 reading. Yours: I5 to publish, U9 to pick, G17 to pick"
    ]
    assert ann.ask("publish 1")[0].startswith("Published reading 2 of tremor 1: gap 7 +/- 1 s")
    assert publish(ann, "1", "U9 18 31").startswith("Published reading 3 of tremor 1:")
    assert publish(bob, "1b", "N11 8 17").startswith("Published reading 1 of tremor 1b:")


def wait_until_it_closes():
    Client().wait_for_tremor(5)


def check_the_judgments():
    visitor = Client()
    assert visitor.ask("readings 1")[1] == f"{BOBS_READING}  (sound, +5)"
    assert judgments(visitor, "1") == ["sound, +5"] * 3
    assert judgments(visitor, "1b") == ["wrong part, -3"]
    totals = {line.split()[1]: line.split()[3] for line in visitor.ask("scores")[1:]}
    assert totals == {"ann": "10", "bob": "2"}, totals


with tarfile.open(os.path.join(os.path.dirname(__file__), "old_island.tar.gz")) as saved:
    saved.extractall()

for pace, step in [
    ("1h", play_the_open_tremor), ("500ms", wait_until_it_closes), ("1h", check_the_judgments),
]:
    server = start_server(pace)
    try:
        step()
    finally:
        server.kill()
        server.wait()
