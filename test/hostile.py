#!/usr/bin/env python3
"""Runs the built program, $PROGRAM, on damaged files that are made to be slow."""
import os
import resource
import subprocess

FEW_SECONDS = 5


def run(command, given):
    """Returns the lines of standard error. The limit is on processor time, which a busy machine doesn't use up."""
    result = subprocess.run(
        [os.environ["PROGRAM"], command], input=given, capture_output=True,
        preexec_fn=lambda: resource.setrlimit(resource.RLIMIT_CPU, (FEW_SECONDS, FEW_SECONDS)))
    assert result.returncode >= 0, f"{command} was stopped, with {len(given)} bytes that begin {given[:60]}"
    assert (result.returncode, result.stdout) == (1, b""), (result.returncode, result.stderr[:500])
    *reports, summary = result.stderr.decode().splitlines()
    assert summary == "marc: no record converted, so nothing was written", summary
    return reports


# Each leader is also two entries in the directories of all those before it.
nested = b"".join(b"000000000022%05d0004500" % (24 * (4000 - i) + 1) for i in range(4000)) + b"\x1e\x1d"
problems = ["the leader's base address isn't the end of a directory"] * 3999
problems.append("the leader gives its length as 0 bytes, but it has 26")
assert run("to-text", nested) == [
    f"marc: record {i + 1}, byte {24 * i}: skipped: {problem}" for i, problem in enumerate(problems)]
