#!/usr/bin/env python3
"""Runs the built program, $PROGRAM, on a large catalog and on the largest records."""
import random
import re

from helpers import assemble, lay_out, pack, run

rng = random.Random(2709)
WORDS = ["Misérables", "Война", "書", "📚", "$5", "{x}", "#", " ", "a\nb", "\u200f", "the", "history of"]


def random_fields():
    def value():
        return " ".join(rng.choices(WORDS, k=rng.randrange(6)))

    fields = [(b"001", value().encode())]
    for _ in range(rng.randrange(1, 30)):
        subfields = "".join("\x1f" + rng.choice("abc6$") + value() for _ in range(rng.randint(1, 3)))
        fields.append((b"%03d" % rng.randint(10, 999), (rng.choice(["  ", "10"]) + subfields).encode()))
    return fields


def convert(command, given):
    """Returns the output of a run that has nothing to report."""
    exit_code, output, messages = run(command, given=given)
    assert (exit_code, messages) == (0, []), (exit_code, messages[:5])
    return output


def convert_with_skips(command, given, *options):
    """Returns the output and the messages of a run that skips a record."""
    exit_code, output, messages = run(command, *options, given=given)
    assert exit_code == 1, (exit_code, messages[:5])
    return output, messages


def round_trip(file):
    return convert("to-marc", convert("to-text", file))


catalog = [random_fields() for _ in range(5000)]
file = b"".join(map(pack, catalog))
assert round_trip(file * 10) == file * 10

# Data that's stored out of order comes back in the directory's order.
shuffled = b"".join(pack(fields, rng.sample(range(len(fields)), len(fields))) for fields in catalog)
assert round_trip(shuffled) == file

# The longest fields, and the most fields.
longest = pack([(b"500", b"  \x1fa" + b"$" * (size - 5)) for size in [9999] * 9 + [9862]])
most = [(b"001", b"")] * 7689 + [(b"003", b"abc")]
assert len(longest) == len(pack(most)) == 99999
assert round_trip((longest + pack(most)) * 20) == (longest + pack(most)) * 20
assert round_trip(pack(most, range(7689, -1, -1)) * 5) == pack(most) * 5

# Every character survives at both ends of a value, and so at the end of a line, which is trimmed.
characters = [chr(n).encode() for n in range(0x110000) if not (0x1D <= n <= 0x1F or 0xD800 <= n <= 0xDFFF)]
edges = [field for c in characters for field in [(b"008", c), (b"500", b"  \x1fa%s\x1fb%sx%s" % (c, c, c))]]
every_edge = b"".join(pack(edges[at:at + 2000]) for at in range(0, len(edges), 2000))
assert round_trip(every_edge) == every_edge

# One entry of every other record is moved, and the tags at fault are found from sets of bytes.
damaged, expected = [], []
for number, fields in enumerate(catalog[:2000], 1):
    entries, data = lay_out(fields)
    if number % 2 == 0:
        index = rng.randrange(len(entries))
        tag, length, start = entries[index]
        entries[index] = (tag, length, rng.choice([at for at in range(len(data) + 20) if at != start]))
        owned = [set(range(start, start + length)) for _, length, start in entries]
        overlaps = [i for i, own in enumerate(owned) if any(own & other for other in owned if other is not own)]
        overruns = [i for i, own in enumerate(owned) if max(own) >= len(data)]
        expected.append((number, [entries[i][0].decode() for i in overlaps + overruns]))
    damaged.append(assemble(entries, data))

text, messages = convert_with_skips("to-text", b"".join(damaged))
assert convert_with_skips("to-text", b"".join(damaged), "--rejects", "rejects") == (text, messages)
assert open("rejects", "rb").read() == b"".join(damaged[1::2])
reported = [(int(re.search(r"\d+", line)[0]), re.findall(r"(\d{3}) \(start", line)) for line in messages[:-1]]
assert reported == expected
assert convert("to-marc", text) == b"".join(damaged[::2])

# A long run of something else doesn't hide the record after it.
text, messages = convert_with_skips("to-text", b"4500" * 2_000_000 + longest)
assert convert("to-marc", text) == longest

# Rejects in text, with mixed line endings and any bytes. The last is far too long, and has no line ending.
texts = [rng.choice([b"", "\ufeff".encode()]) + b"".join(line + rng.choice([b"\n", b"\r\n"]) for line in text.split(b"\n"))
         for text in convert("to-text", file).split(b"\n\n")[:-1]]
texts[::2] = [text + b"!" + rng.randbytes(20) + b"\n" * rng.randint(1, 3) for text in texts[::2]]
texts.append(b"LEADER 00000nam#a2200000#i#4500" + b"\r\n500 ## $a x" * 500_000)
assert convert_with_skips("to-marc", b"".join(texts), "--rejects", "rejects")[0] == b"".join(map(pack, catalog[1::2]))
assert open("rejects", "rb").read() == b"".join(texts[::2])
