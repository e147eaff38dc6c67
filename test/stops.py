#!/usr/bin/env python3
"""Checks that a stop bars a connection that's open, even if the server hasn't looked at it yet.

That depends on the system's queue of new connections, so a scene can't show it.
"""
import os
import signal
import socket
import subprocess

PORT = int(os.environ["PORT"])
STOPPED = "refused stopped another script stopped the fan, so connect again to start it\n"


class Script:
    def __init__(self):
        self.socket = socket.create_connection(("127.0.0.1", PORT), timeout=60)
        self.replies = self.socket.makefile()

    def send(self, line):
        self.socket.sendall(line.encode() + b"\n")

    def ask(self, line):
        self.send(line)
        return self.replies.readline()


def stop_just_after_a_script_connects():
    for _ in range(1000):
        operator, earlier = Script(), Script()
        assert operator.ask("speed 0").startswith("ok ")
        later = Script()
        assert earlier.ask("speed 1") == STOPPED
        assert later.ask("speed 1").startswith("ok ")


def stop_while_a_crowd_is_waiting_to_be_let_in(size):
    operator = Script()
    assert operator.ask("status").startswith("ok ")
    server.send_signal(signal.SIGSTOP)
    os.waitpid(server.pid, os.WUNTRACED)
    crowd = [Script() for _ in range(size)]
    for script in crowd[::2]:
        script.send("speed 1")
    operator.send("speed 0")
    server.send_signal(signal.SIGCONT)

    assert operator.replies.readline().startswith("ok ")
    for script in crowd[::2]:
        reply = script.replies.readline()  # This line raced with the stop.
        assert reply == STOPPED or reply.startswith("ok speed=1.0 "), reply
    assert " target_speed=0.0 " in operator.ask("status")
    assert all(script.ask("speed 1") == STOPPED for script in crowd)
    assert operator.ask("speed 1").startswith("ok ")


command = [os.environ["PROGRAM"], "--listen", f"127.0.0.1:{PORT}"]
server = subprocess.Popen(command, stdout=subprocess.PIPE)
try:
    assert server.stdout.readline().startswith(b"listening on ")
    for size in [1, 10, 100]:
        stop_while_a_crowd_is_waiting_to_be_let_in(size)
    stop_just_after_a_script_connects()
finally:
    server.kill()
