"""Starts the built broker on this machine's time zone tables, and joins its rooms."""
import contextlib
import os
import signal
import socket
import subprocess
import sys
import zoneinfo

PORT = int(os.environ["PORT"])


@contextlib.contextmanager
def running(crashes=False):
    zones = next((folder for folder in zoneinfo.TZPATH if os.path.isdir(folder)), None)
    if zones is None:
        with open(os.environ["SKIP_FILE"], "w") as reason:
            reason.write("this machine has no time zone tables")
        sys.exit(0)

    command = [os.environ["PROGRAM"], "--listen", f"127.0.0.1:{PORT}", "--zones", zones, "--data", "data"]
    with subprocess.Popen(command, stdout=subprocess.PIPE) as process:
        try:
            assert process.stdout.readline().startswith(b"listening")
            yield process
        finally:
            process.send_signal(signal.SIGKILL if crashes else signal.SIGTERM)
    assert crashes or process.returncode == 0, process.returncode


class Member:
    def __init__(self, room, name, profile, verb="JOIN"):
        self.name = name
        self.socket = socket.create_connection(("127.0.0.1", PORT), timeout=60)
        self.lines = self.socket.makefile("r", encoding="utf-8", newline="\n")
        self.send(f"{verb} {room} {name} {profile}")
        self.welcome = self.read()

    def send(self, line):
        self.socket.sendall(f"{line}\n".encode())

    def read(self):
        line = self.lines.readline()
        assert line, f"{self.name} was disconnected"
        return line.removesuffix("\n")

    def read_until(self, *starts):
        """Returns the lines up to and including the first that starts in one of these ways."""
        lines = [self.read()]
        while not lines[-1].startswith(starts):
            lines.append(self.read())
        return lines

    def say(self, message):
        self.send(f"SAY {message}")
        return self.read_until("OK", "ERROR")

    def stay(self, password):
        self.send(f"STAY {password}")
        return self.read_until("OK", "ERROR")[-1]

    def quit(self):
        self.send("QUIT")
        self.read_until("BYE")
        self.lines.close()
        self.socket.close()

    def next_message(self):
        return self.read_until("MSG")[-1].split(" ", 2)[2]


def resume(room, name, password, profile=None):
    return Member(room, name, f"{password} {profile}" if profile else password, verb="RESUME")
