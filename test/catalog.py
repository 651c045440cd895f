#!/usr/bin/env python3
"""Runs the built program, $PROGRAM, on a large catalog and on the largest records. They're packed
here, by code that shares nothing with the program's own writer."""
import os
import random
import re
import subprocess

rng = random.Random(2709)
WORDS = ["Misérables", "Война", "書", "📚", "$5", "{x}", "#", " ", "a\nb", "\u200f", "the", "history of"]


def assemble(entries, data):
    directory = b"".join(b"%s%04d%05d" % entry for entry in entries) + b"\x1e"
    base = 24 + len(directory)
    return b"%05dnam a22%05d i 4500" % (base + len(data) + 1, base) + directory + data + b"\x1d"


def lay_out(fields, order=None):
    """Returns the entries and the data. `order` is the order in which the fields are stored."""
    entries, data = [None] * len(fields), bytearray()
    for index in order or range(len(fields)):
        tag, content = fields[index]
        entries[index] = (tag, len(content) + 1, len(data))
        data += content + b"\x1e"
    return entries, bytes(data)


def pack(fields, order=None):
    return assemble(*lay_out(fields, order))


def random_fields():
    def value():
        return " ".join(rng.choices(WORDS, k=rng.randrange(6)))

    fields = [(b"001", value().encode())]
    for _ in range(rng.randrange(1, 30)):
        subfields = "".join("\x1f" + rng.choice("abc6$") + value() for _ in range(rng.randint(1, 3)))
        fields.append((b"%03d" % rng.randint(10, 999), (rng.choice(["  ", "10"]) + subfields).encode()))
    return fields


def run(command, given, *options, exit_code=0):
    result = subprocess.run([os.environ["PROGRAM"], command, *options], input=given, capture_output=True, timeout=50)
    assert result.returncode == exit_code, (result.returncode, result.stderr[:500])
    assert exit_code != 0 or not result.stderr, result.stderr[:500]
    return result.stdout, result.stderr.decode()


def round_trip(file):
    return run("to-marc", run("to-text", file)[0])[0]


catalog = [random_fields() for _ in range(5000)]
file = b"".join(map(pack, catalog))
assert round_trip(file * 10) == file * 10

# Data that's stored out of order comes back in the directory's order.
shuffled = b"".join(pack(fields, rng.sample(range(len(fields)), len(fields))) for fields in catalog)
assert round_trip(shuffled) == file

# The longest fields, and the most fields.
longest = pack([(b"500", b"  \x1fa" + b"$" * (size - 5)) for size in [9999] * 9 + [9862]])
most = [(b"001", b"")] * 7689 + [(b"003", b"abc")]
assert len(longest) == len(pack(most)) == 99999
assert round_trip((longest + pack(most)) * 20) == (longest + pack(most)) * 20
assert round_trip(pack(most, range(7689, -1, -1)) * 5) == pack(most) * 5

# Every character survives at both ends of a value, and so at the end of a line, which is trimmed.
characters = [chr(n).encode() for n in range(0x110000) if not (0x1D <= n <= 0x1F or 0xD800 <= n <= 0xDFFF)]
edges = [field for c in characters for field in [(b"008", c), (b"500", b"  \x1fa%s\x1fb%sx%s" % (c, c, c))]]
every_edge = b"".join(pack(edges[at:at + 2000]) for at in range(0, len(edges), 2000))
assert round_trip(every_edge) == every_edge

# One entry of every other record is moved, and the tags at fault are found from sets of bytes.
damaged, expected = [], []
for number, fields in enumerate(catalog[:2000], 1):
    entries, data = lay_out(fields)
    if number % 2 == 0:
        index = rng.randrange(len(entries))
        tag, length, start = entries[index]
        entries[index] = (tag, length, rng.choice([at for at in range(len(data) + 20) if at != start]))
        owned = [set(range(start, start + length)) for _, length, start in entries]
        overlaps = [i for i, own in enumerate(owned) if any(own & other for other in owned if other is not own)]
        overruns = [i for i, own in enumerate(owned) if max(own) >= len(data)]
        expected.append((number, [entries[i][0].decode() for i in overlaps + overruns]))
    damaged.append(assemble(entries, data))

text, report = run("to-text", b"".join(damaged), exit_code=1)
assert run("to-text", b"".join(damaged), "--rejects", "rejects", exit_code=1) == (text, report)
assert open("rejects", "rb").read() == b"".join(damaged[1::2])
reported = [(int(re.search(r"\d+", line)[0]), re.findall(r"(\d{3}) \(start", line)) for line in report.splitlines()[:-1]]
assert reported == expected
assert run("to-marc", text)[0] == b"".join(damaged[::2])

# A long run of something else doesn't hide the record after it.
text, report = run("to-text", b"4500" * 2_000_000 + longest, exit_code=1)
assert run("to-marc", text)[0] == longest

# Rejects in text, with mixed line endings and any bytes. The last is far too long, and has no line ending.
texts = [rng.choice([b"", "\ufeff".encode()]) + b"".join(line + rng.choice([b"\n", b"\r\n"]) for line in text.split(b"\n"))
         for text in run("to-text", file)[0].split(b"\n\n")[:-1]]
texts[::2] = [text + b"!" + rng.randbytes(20) + b"\n" * rng.randint(1, 3) for text in texts[::2]]
texts.append(b"LEADER 00000nam#a2200000#i#4500" + b"\r\n500 ## $a x" * 500_000)
assert run("to-marc", b"".join(texts), "--rejects", "rejects", exit_code=1)[0] == b"".join(map(pack, catalog[1::2]))
assert open("rejects", "rb").read() == b"".join(texts[::2])
