#!/usr/bin/env python3
"""Takes all the names that it can on the built server, and checks that a newcomer still gets one.

A restart gives each address a new hour's allowance, so it stands in for waiting an hour.
"""
import itertools

from client import Client, start_server

NAMES = (f"greedy{number}" for number in itertools.count())


def join(address):
    client = Client(address)
    reply = client.ask(f"join {next(NAMES)}")[0]
    client.close()
    return reply


def take_an_hours_names(address):
    return sum(join(address).startswith("Welcome") for _ in range(30))


def with_server(work):
    server = start_server("1h")
    try:
        return work()
    finally:
        server.kill()
        server.wait()


while with_server(lambda: take_an_hours_names("127.0.1.1")):
    pass
reply = with_server(lambda: join("127.0.2.1"))
assert reply.startswith("Welcome"), reply
