"""Starts the built server and talks to it, for the scripts in this folder."""
import contextlib
import os
import resource
import signal
import socket
import struct
import subprocess

PROGRAM = os.environ["PROGRAM"]
HOST, PORT = "127.0.0.1", int(os.environ["PORT"])
LISTEN = ["--listen", f"{HOST}:{PORT}"]
STOPPED = "refused stopped another script stopped the fan, so connect again to start it\n"


class Script:
    """One connection to the server. Each reply is returned as text, with its line ending."""

    def __init__(self, timeout=60):
        self.socket = socket.create_connection((HOST, PORT), timeout=timeout)
        self.replies = self.socket.makefile()

    def send(self, line):
        self.socket.sendall(line.encode() + b"\n")

    def receive(self):
        return self.replies.readline()

    def ask(self, line):
        self.send(line)
        return self.receive()

    def expect_ok(self, *lines):
        for line in lines:
            assert (reply := self.ask(line)).startswith("ok "), (line, reply)

    def close(self):
        self.replies.close()
        self.socket.close()

    def reset(self):
        self.socket.setsockopt(socket.SOL_SOCKET, socket.SO_LINGER, struct.pack("ii", 1, 0))
        self.close()


def ok_fields(reply):
    word, *fields = reply.split()
    assert word == "ok", reply
    return dict(field.split("=") for field in fields)


@contextlib.contextmanager
def running_server(*options, max_files=None):
    def limit_files():
        resource.setrlimit(resource.RLIMIT_NOFILE, (max_files, max_files))

    server = subprocess.Popen(
        [PROGRAM, *LISTEN, *options],
        stdout=subprocess.PIPE,
        preexec_fn=limit_files if max_files else None,
    )
    try:
        assert server.stdout.readline().startswith(b"listening on ")
        yield server
    finally:
        server.kill()
        server.wait()


@contextlib.contextmanager
def paused(server):
    """Connections that are opened meanwhile stay in the system's queue."""
    server.send_signal(signal.SIGSTOP)
    os.waitpid(server.pid, os.WUNTRACED)
    yield
    server.send_signal(signal.SIGCONT)


def expect_clean_shutdown(server):
    server.terminate()
    assert server.wait(10) == 0
