#!/usr/bin/env python3
"""Runs the built program, $PROGRAM, on damaged files that are made to be slow. The command that
reads them is to-text, unless another is given as an argument."""
import random
import re
import sys

from helpers import run

READER = sys.argv[1] if len(sys.argv) > 1 else "to-text"
FEW_SECONDS = 5
LARGEST_RECORD = 99_999
rng = random.Random(2709)


def reports_of(command, given):
    """Returns the reports of a run that has to skip every record, and within a few seconds."""
    exit_code, output, messages = run(command, given=given, cpu_seconds=FEW_SECONDS)
    assert exit_code >= 0, f"{command} was stopped, with {len(given)} bytes that begin {given[:60]}"
    assert (exit_code, output) == (1, b""), (exit_code, messages[:5])
    *reports, summary = messages
    assert summary == "marc: no record converted, so nothing was written", summary
    return reports


# Each leader is also two entries in the directories of all those before it.
nested = b"".join(b"000000000022%05d0004500" % (24 * (4000 - i) + 1) for i in range(4000)) + b"\x1e\x1d"
problems = ["the leader's base address isn't the end of a directory"] * 3999
problems.append("the leader gives its length as 0 bytes, but it has 26")
reason = "; not repaired: it has no directory of one or more entries, each a tag and nine digits" if READER == "repair" else ""
assert reports_of(READER, nested) == [
    f"marc: record {i + 1}, byte {24 * i}: skipped: {problem}{reason}" for i, problem in enumerate(problems)]

# Ways to fill a directory. The entries are in order, out of order, empty, the same, or scattered.
ENTRIES = [
    lambda i: (1, i),
    lambda i: (1, 9_999 - i),
    lambda i: (0, 9_999 - i),
    lambda i: (9_999, 0),
    lambda i: (rng.choice([0, 1, 9]), rng.randrange(100_000)),
]


def expect_records_at(offsets, file):
    reported = [int(re.search(r"byte (\d+)", line)[1]) for line in reports_of(READER, file)]
    assert reported == offsets, (reported[:9], offsets[:9])


def shared_directory(leaders, entry, has_true_lengths, ending):
    """Returns where the leaders are, and a file in which all their directories end together."""
    entries = (LARGEST_RECORD - 1 - len(ending)) // 12 - 2 * leaders
    slots = [b"500%04d%05d" % entry(i) for i in range(entries)]
    spread = rng.choice([0, entries])
    for _ in range(leaders - 1):
        slots.insert(rng.randint(0, spread), None)
    end, offsets, file = 24 * leaders + 12 * entries + 1, [], bytearray()
    for slot in [None] + slots:
        if slot is None:
            offsets.append(len(file))
            base = end - len(file)
            slot = b"%05d0000022%05d0004500" % (base + len(ending) if has_true_lengths else 0, base)
        file += slot
    return offsets, file + b"\x1e" + ending


# However many leaders share a directory, whatever else is in it, and however it ends.
for leaders in [1, 10, 300, 2_000, 4_100]:
    for entry in ENTRIES:
        ending = rng.choice([b"\x1d", b"\x1e" * 999 + b"\x1d", b" " * 999])
        expect_records_at(*shared_directory(leaders, entry, rng.random() < 0.7, ending))

# Leaders that overlap, each with a directory that can be read as far as its last entry.
for step in [14, 17, 24]:
    file = bytearray(b"0" * (LARGEST_RECORD - 14) + b"!" + b"\x1e" * 12 + b"\x1d")
    for at in range(0, len(file) - 60, step):
        file[at + 10:at + 24] = b"22%05d0004500" % ((len(file) - 2 - at) // 12 * 12 + 1)
    expect_records_at([0], file)

# Records that have lost their terminators, and then padding. This is worst in a larger file.
for size in [LARGEST_RECORD, 20 * LARGEST_RECORD]:
    for padding in [b" ", "\ufeff".encode()]:
        records = b"00026nam a2200025 i 4500\x1e" * (size // 50)
        expect_records_at(list(range(0, len(records), 25)), records + padding * (size // 2 // len(padding)))

# Records whose lengths each take in all the rest. The last has a field that runs past its end.
swallowed = b"00038nam a2200037 i 4500001000100000\x1e\x1d"
count = (LARGEST_RECORD - len(swallowed)) // 25
for _ in range(count):
    swallowed = b"%05dnam a2200025 i 4500\x1e" % (25 + len(swallowed)) + swallowed
expect_records_at(list(range(0, 25 * count + 1, 25)), swallowed)

# A piece for each entry, so that repair has to match them. None is a field, and the first may be long.
for first in [b"", b"x" * 9_998]:
    count = (LARGEST_RECORD - 26 - len(first)) // 13
    for entry in ENTRIES + [lambda i: (1, count - 1 - i)]:
        directory = b"".join(b"500%04d%05d" % entry(i) for i in range(count))
        expect_records_at([0], b"00000nam a2200000 i 45e0" + directory + b"\x1e" + first + b"\x1e" * count + b"\x1d")

# For both commands, long runs of whatever means something to either.
PIECES = ["\x1d", "\x1e", "4500", "\n", "\n\nx", "\nLEADER 00000", "LEADER ", "\n001 x", "\ufeff", " ", " $a", "$", "#", "{", "{U+30}", "0", "é"]
for pieces in [[piece] for piece in PIECES] + [rng.choices(PIECES, k=3) for _ in range(20)]:
    unit = "".join(pieces).encode()
    file = b"LEADER 00000nam#a2200000#i#4500\n!\n500 ## $a " + unit * (99_900 // len(unit)) + b"\n!"
    reports_of(READER, file)
    reports_of("to-marc", file)
