#!/usr/bin/env python3
"""Stops the built program, $PROGRAM, as it saves, and gives it what's left behind as its input.
Nothing here knows how those files are named, since the standard library chooses that."""
import os
import shutil
import subprocess
import time
from pathlib import Path

from helpers import PROGRAM, run

EMMA = b"00062nam a2200049 i 4500001000300000245000900003\x1eb1\x1e10\x1faEmma\x1e\x1d"


def files():
    return {path: path.read_bytes() for path in Path().rglob("*") if path.is_file()}


def left_by_stopped_runs(target):
    """Two runs that save at once leave different files."""
    before, runs = files().keys(), []
    try:
        for count in [1, 2]:
            runs.append(subprocess.Popen([PROGRAM, "repair", "-o", target], stdin=subprocess.PIPE))
            deadline = time.monotonic() + 30
            while len(files().keys() - before) < count:
                assert time.monotonic() < deadline, f"no save of {target!r} began"
                time.sleep(0.01)
    finally:
        for process in runs:
            process.kill()
            process.wait()
    return sorted(files().keys() - before)


os.mkdir("folder")
os.mkdir("elsewhere")
os.symlink("folder", "folder.link")
os.symlink("folder/real.mrc", "file.link")
Path("existing.mrc").write_bytes(b"old")
TARGETS = ["k.mrc", "existing.mrc", ".k", "folder/k.mrc", "folder.link/j.mrc", "file.link", "a" + "書" * 80, os.fsdecode(b"\xff" * 240)]

for target in TARGETS:
    for left in left_by_stopped_runs(target):
        left.write_bytes(EMMA + EMMA[:30])
        os.symlink(left, "input.link")

        # However the input is given, and whichever file is saved, no file changes.
        before = files()
        for option in ["-o", "--rejects"]:
            for result in [
                run("to-marc", left, option, target),
                run("repair", left.absolute(), option, f"elsewhere/../{target}"),
                run("to-text", "input.link", option, os.path.abspath(target)),
                run("repair", option, target, given=left.open("rb")),
                run("repair", "-", option, target, given=left.open("r+b")),
                run("repair", left, option, target, "--rejects" if option == "-o" else "-o", "other"),
            ]:
                assert files() == before, result
                assert result.exit_code == 2 and "would delete the input" in result.messages[0], result

        # It can be salvaged to another folder or another name, even one that's nearly the same.
        real = Path(target).resolve()
        for salvaged in [Path("elsewhere", real.name), real.with_name(real.name[:1] + "x"), real.with_name("k")]:
            result = run("repair", left, "-o", salvaged)
            assert result.exit_code == 1 and salvaged.read_bytes() == EMMA, result
            assert len(result.messages) == 2, result
            salvaged.unlink()
            assert files() == before

        os.remove("input.link")

# An input needn't have a name any longer, as a shell's here-document doesn't.
with open("removed", "w+b", buffering=0) as removed:
    removed.write(EMMA)
    removed.seek(0)
    os.remove("removed")
    assert run("repair", "-o", "k.mrc", given=removed).exit_code == 0
assert Path("k.mrc").read_bytes() == EMMA

# Nor need its name be one that the tool can look up.
top = os.getcwd()
for _ in range(25):
    os.mkdir("d" * 200)
    os.chdir("d" * 200)
Path("deep.mrc").write_bytes(EMMA)
assert run("repair", "-o", Path(top, "shallow.mrc"), given=open("deep.mrc", "rb")).exit_code == 0
assert Path(top, "shallow.mrc").read_bytes() == EMMA
os.chdir(top)
shutil.rmtree("d" * 200)
