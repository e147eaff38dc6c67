#!/usr/bin/env python3
"""Checks how the built server exits when it can't start."""
import subprocess

from harness import LISTEN, PROGRAM, running_server


def expect_failure(options, exit_code):
    ended = subprocess.run([PROGRAM, *options], capture_output=True, timeout=60)
    assert ended.returncode == exit_code and ended.stderr and not ended.stdout, ended


expect_failure([], 2)
for scale in ["0", "101"]:
    expect_failure([*LISTEN, "--time-scale", scale], 2)
with running_server():
    expect_failure(LISTEN, 1)
