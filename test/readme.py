#!/usr/bin/env python3
"""Types README.md's examples into a fresh server, and expects the replies that it shows."""
import os
import re

from client import Client, start_server

with open(os.path.join(os.path.dirname(__file__), "..", "README.md")) as readme:
    examples = re.findall(r"^    > (.*)\n((?:    [^>].*\n)+)", readme.read(), re.MULTILINE)
assert examples, "README.md has no examples"

server = start_server("1h")
try:
    client = Client()
    for command, shown in examples:
        lines = [line[4:] for line in shown.splitlines()]
        pattern = "\n".join(".+" if line == "..." else re.escape(line) for line in lines)
        reply = "\n".join(client.ask(command))
        assert re.fullmatch(pattern, reply, re.DOTALL), f"> {command}\n{reply}"
finally:
    server.kill()
