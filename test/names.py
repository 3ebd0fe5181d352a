#!/usr/bin/env python3
"""A few addresses take all the names that they can, and newcomers have to get in all the same.

A restart gives each address a new hour's allowance, so it stands in for waiting an hour.
"""
import itertools
import os

from client import Client, start_server

NAMES = (f"player{number}" for number in itertools.count())


def join(address):
    client = Client(address)
    reply = client.ask(f"join {next(NAMES)}")[0]
    client.close()
    return reply.startswith("Welcome")


def join_for_an_hour(addresses):
    """Returns how many names they got."""
    server = start_server("1h")
    try:
        return sum(join(address) for address in addresses for _ in range(30))
    finally:
        server.kill()
        server.wait()


def take_all_they_can(addresses):
    taken = 0
    while more := join_for_an_hour(addresses):
        taken += more
    return taken


def check(*waves):
    """Each wave is a number of addresses, which take names side by side."""
    folder = "-".join(map(str, waves))
    os.mkdir(folder)
    os.chdir(folder)
    taken = [
        take_all_they_can([f"127.0.{1 + wave}.{1 + i}" for i in range(size)])
        for wave, size in enumerate(waves)
    ]
    assert taken[0] >= 1000, f"a school behind one address needs room too, but {waves} got {taken}"
    assert join_for_an_hour(["127.0.9.1"]) == 30, f"{waves} took {taken}, and shut a class out"
    os.chdir("..")


check(1)
check(30)
check(1, 29)
