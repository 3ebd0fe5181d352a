"""Starts the built server and talks to it, for the scripts here and in slow/."""
import os
import socket
import subprocess

PORT = int(os.environ["PORT"])


def start_server(pace):
    command = [os.environ["PROGRAM"], "--listen", f"127.0.0.1:{PORT}", "--pace", pace]
    server = subprocess.Popen(command, stdout=subprocess.PIPE)
    assert server.stdout.readline().startswith(b"listening"), "the server didn't start"
    return server


class Client:
    def __init__(self, source="127.0.0.1"):
        self.socket = socket.create_connection(("127.0.0.1", PORT), 120, (source, 0))
        self.input = self.socket.makefile("r")
        self.news = []
        self.read_block()

    def close(self):
        self.input.close()
        self.socket.close()

    def read_block(self):
        lines = []
        while (line := self.input.readline()) != "\n":
            assert line, "the server closed the connection"
            lines.append(line.rstrip("\n"))
        return lines

    def send(self, *lines):
        self.socket.sendall("".join(f"{line}\n" for line in lines).encode())

    def read_reply(self):
        while (block := self.read_block())[0].startswith("* "):
            self.news += block
        return block

    def ask(self, line):
        self.send(line)
        return self.read_reply()

    def wait_for_tremor(self, number):
        """Waits until this tremor or a later one has been announced."""
        while self.latest() < number:
            self.news += self.read_block()

    def latest(self):
        if not self.news:
            return 0
        return int(self.news[-1].split("This is tremor ")[1].split()[0].rstrip(".,"))
