#!/usr/bin/env python3
"""Compares the built program's repairs, $PROGRAM, with a plain model that follows the rules word for word."""
import random
import re

from helpers import pack, run

rng = random.Random(2709)
WORDS = ["Misérables", "Война", "📚", "the", "history of", " ", "12", "\x1b"]
PADDING = rb"(?:[\r\n \0\x1a]|\xef\xbb\xbf)*"


def characters(text):
    return len(text.decode())


def is_utf8(text):
    return text.decode(errors="ignore").encode() == text


def is_field(tag, content, coding):
    shape = rb"[^\x1f]*" if tag.startswith(b"00") else rb"[ -~]{2}(\x1f[!-~][^\x1f]*)*"
    is_encoded = is_utf8(content) if coding == b"a" else content.isascii() and b"\x1b" not in content
    return is_encoded and re.fullmatch(shape, content)


def model(record):
    """Returns the repaired record and what changed, or None."""
    is_terminated = record.endswith(b"\x1d")
    body = record[:-1] if is_terminated else re.sub(PADDING + rb"\Z", b"", record)
    parts = re.fullmatch(rb"(.{24})((?:[0-9A-Za-z]{3}\d{9})+)\x1e((?:[^\x1e]*\x1e)*)", body, re.S)
    if not parts:
        return None
    leader, directory, data = parts.groups()
    old = [(tag, int(length), int(start)) for tag, length, start in re.findall(rb"(...)(....)(.....)", directory)]
    pieces = [(len(piece[0]), piece.start()) for piece in re.finditer(rb"[^\x1e]*\x1e", data)]
    if len(pieces) != len(old):
        return None
    covered = {at for _, length, start in old for at in range(start, start + length)}
    ends = sorted(start + length for _, length, start in old if length)
    if ends == [start + length for length, start in pieces] and any(start and start - 1 not in covered for _, _, start in old):
        return None
    if sorted(entry[1:] for entry in old) == sorted(pieces):
        new = old
    elif all(a[2] < b[2] for a, b in zip(old, old[1:])):
        new = [(entry[0], *piece) for entry, piece in zip(old, pieces)]
    else:
        return None

    coding = b"a" if not data.isascii() and is_utf8(data) and b"\x1b" not in data else leader[9:10]
    mended = b"%05d%s%s22%05d%s4500" % (len(body) + 1, leader[5:9], coding, 25 + len(directory), leader[17:20])
    if not re.fullmatch(rb"[ -~]{24}", mended) or not all(
            length <= 9_999 and is_field(tag, data[start:start + length - 1], coding) for tag, length, start in new):
        return None

    tags = b", ".join(a[0] for a, b in zip(old, new) if a != b).decode()
    changes = [name for name, has_changed in [
        ("length", leader[:5] != mended[:5]),
        ("encoding", leader[9] != mended[9]),
        ("layout", leader[10:12] + leader[20:] != b"224500"),
        ("base address", leader[12:17] != mended[12:17]),
        (f"directory ({tags})", tags),
        ("terminator", not is_terminated),
    ] if has_changed]
    return mended + b"".join(b"%s%04d%05d" % entry for entry in new) + b"\x1e" + data + b"\x1d", ", ".join(changes)


def damaged_record():
    def value():
        return " ".join(rng.choices(WORDS, weights=[3, 1, 1, 9, 9, 3, 3, 1], k=rng.randrange(3))).encode()

    tags = rng.choices([b"001", b"008", b"245", b"500", b"CAT"], k=rng.randint(1, 5))
    fields = [(tag, value() if tag < b"010" else b"1 \x1fa" + value()) for tag in tags]
    order = rng.sample(range(len(fields)), len(fields)) if rng.random() < 0.3 else None
    record = bytearray(pack(fields, order, rng.choice([len, len, characters])))
    while rng.random() < 0.2:  # An entry begins early or late, but keeps its end.
        entry = 24 + 12 * rng.randrange(len(fields))
        length, start = int(record[entry + 3:entry + 7]), int(record[entry + 7:entry + 12])
        shift = rng.randint(-min(start, 9), length)
        record[entry + 3:entry + 12] = b"%04d%05d" % (length - shift, start + shift)
    for _ in range(rng.randrange(4)):
        entry, other = (24 + 12 * rng.randrange(len(fields)) for _ in range(2))
        anywhere = rng.randrange(len(record))
        byte = bytes([rng.choice(b"0123 ax\x00\x1b\x1d\x1e\x1f\xe2")])
        start, end, replacement = rng.choice([
            (rng.randrange(24), None, byte),
            (9, None, b" "),
            (20, None, b"45e0"),
            (entry + 3, None, b"%04d" % rng.randrange(30)),
            (entry + 7, None, b"%05d" % rng.randrange(60)),
            (entry + 3, None, record[other + 3:other + 12]),
            (anywhere, anywhere + rng.randrange(2), byte * rng.randrange(2)),
            (len(record) - rng.choice([1, 1, 1, 2, 9]), len(record), rng.choice([b"", b"\r\n", b"\xef\xbb\xbf"])),
        ])
        record[start:start + len(replacement) if end is None else end] = replacement
    return bytes(record)


def first_leader(file, start, end):
    """Returns where a leader and its directory first begin, which ends a damaged record early, or else `end`."""
    pattern = re.compile(rb"(?=\d{5}[ -~]{5}22(\d{5})[ -~]{3}4500((?:[0-9A-Za-z]{3}\d{9})*)\x1e)")
    return next((found.start() for found in pattern.finditer(file, start, end) if int(found[1]) == 25 + len(found[2])), end)


def expect_model(file):
    """Which records are damaged is taken from to-text's reports. Returns how many were repaired and skipped."""
    reports = {int(re.search(r"byte (\d+)", line)[1]): line for line in run("to-text", given=file).messages[:-1] if ": skipped: " in line}
    output, rejects, expected, number, at = [], [], [], 0, 0
    while (at := re.compile(PADDING).match(file, at).end()) < len(file):
        number += 1
        end = file.find(b"\x1d", at) + 1 or len(file)
        if at not in reports:
            output.append(file[at:end])
        else:
            end = first_leader(file, at + 1, end)
            if repaired := model(file[at:end]):
                output.append(repaired[0])
                expected.append(f"marc: record {number}, byte {at}: repaired: {repaired[1]}")
            else:
                rejects.append(file[at:end])
                expected.append(reports[at])
        at = end

    skipped = number - len(output)
    repaired = len(expected) - skipped
    for word, count in [("repaired", repaired), ("skipped", skipped)]:
        if count:
            expected.append(f"marc: {word} {count} of {number} records")
    exit_code, written, lines = run("repair", given=file)
    assert run("repair", "--rejects", "rejects.mrc", given=file) == (exit_code, written, lines)
    assert open("rejects.mrc", "rb").read() == b"".join(rejects)
    lines = [re.sub(r" \(id \S*\)(?=: )|; not repaired: .+", "", line) for line in lines]
    assert lines == expected, next(pair for pair in zip(lines + [None], expected + [None]) if pair[0] != pair[1])
    assert (exit_code, written) == (1 if skipped else 0, b"".join(output))
    assert run("to-text", given=written).exit_code == 0
    assert run("repair", given=written) == (0, written, [])
    return repaired, skipped


repaired, skipped = expect_model(b"".join(damaged_record() for _ in range(30_000)))
assert repaired > 5_000 and skipped > 5_000, (repaired, skipped)

# The longest fields and the most fields, in order and out of it. One more byte is too many.
longest = [(b"500", b"  \x1fa" + "é".encode() * ((size - 5) // 2)) for size in [9_999] * 9 + [9_861]]
longest[-1] = (b"500", longest[-1][1] + b"x")
most = [(b"001", "é".encode())] + [(b"005", b"")] * 7_688 + [(b"003", b"x")]
assert len(pack(longest)) == len(pack(most)) == 99_999
largest = pack(longest, size=characters) + pack(most, size=characters) + pack(most, range(7_689, -1, -1))[:-1] + pack(most)
too_long = pack(longest[:-1] + [(b"500", longest[-1][1] + b"x")], size=characters)
assert expect_model((largest + too_long) * 5) == (15, 5)
