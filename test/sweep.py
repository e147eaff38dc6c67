#!/usr/bin/env python3
"""Runs the built server over real sockets: a sweep of the compass, and many longest recordings."""
import os
import socket
import subprocess
import time

PORT = int(os.environ["PORT"])


class Script:
    def __init__(self):
        self.socket = socket.create_connection(("127.0.0.1", PORT), timeout=60)
        self.replies = self.socket.makefile()

    def send(self, line):
        self.socket.sendall(line.encode() + b"\n")

    def receive(self):
        word, *fields = self.replies.readline().split()
        assert word == "ok", (word, fields)
        return dict(field.split("=") for field in fields)

    def ask(self, line):
        self.send(line)
        return self.receive()


def zero_and_start(script):
    for line in ["speed 0", "wait", "zero", "speed 20"]:
        script.ask(line)


def sweep_the_compass():
    script = Script()
    zero_and_start(script)
    forces = []
    for point in range(16):
        script.ask(f"angle {point * 22.5}")
        result = script.ask("record")
        assert (result["speed"], float(result["angle"])) == ("20.0", point * 22.5), result
        assert result["substituted"] == "N5B,E2D", result
        forces.append(float(result["force_n"]))

    # The tower is the same from opposite sides, and twice as wide as it's deep.
    assert all(abs(forces[i] - forces[i + 8]) < 0.3 for i in range(8)), forces
    assert 1.9 < forces[0] / forces[4] < 2.1, forces


def record_with_a_closed_sending_side():
    script = Script()
    script.send("speed 0\nwait\nzero\nspeed 10\nrecord")
    script.socket.shutdown(socket.SHUT_WR)
    assert [script.receive() for _ in range(5)][-1]["speed"] == "10.0"


def record_the_longest_many_times_at_once():
    recorders = [Script() for _ in range(100)]
    operator = Script()
    zero_and_start(operator)
    started = time.monotonic()
    for script in recorders:
        script.send("record 300")
    for script in recorders:
        assert script.receive()["substituted"] == "N5B,E2D"
    print(f"100 recordings of 300 s took {time.monotonic() - started:.1f} s")


command = [os.environ["PROGRAM"], "--listen", f"127.0.0.1:{PORT}", "--time-scale", "30"]
server = subprocess.Popen(command, stdout=subprocess.PIPE)
try:
    assert server.stdout.readline().startswith(b"listening on ")
    sweep_the_compass()
    record_with_a_closed_sending_side()
    record_the_longest_many_times_at_once()
    server.terminate()
    assert server.wait(10) == 0
finally:
    server.kill()
