"""What the Python scripts share: a way to run the built program, $PROGRAM, and a packer of
ISO 2709 records, which shares nothing with the program's own writer."""
import os
import resource
import subprocess
from collections import namedtuple

PROGRAM = os.environ["PROGRAM"]

# `messages` is the lines of standard error.
Result = namedtuple("Result", "exit_code output messages")


def run(*arguments, given=b"", cpu_seconds=None):
    """`given` is standard input, as bytes or an open file. `cpu_seconds` replaces the usual time
    limit with one on processor time, which a busy machine doesn't use up."""
    options = {"stdin": given} if hasattr(given, "fileno") else {"input": given}
    if cpu_seconds:
        options["preexec_fn"] = lambda: resource.setrlimit(resource.RLIMIT_CPU, (cpu_seconds, cpu_seconds))
    else:
        options["timeout"] = 50
    result = subprocess.run([PROGRAM, *arguments], capture_output=True, **options)
    *messages, unended = result.stderr.decode().split("\n")
    assert result.returncode < 0 or not unended, unended[:500]
    return Result(result.returncode, result.stdout, messages)


def lay_out(fields, order=None, size=len):
    """Returns the entries and the data, for fields that are each a tag and its content. `order` is
    the order in which they're stored, and `size` is how they're measured."""
    entries, data, start = [None] * len(fields), bytearray(), 0
    for index in order or range(len(fields)):
        tag, content = fields[index]
        length = size(content) + 1
        entries[index] = (tag, length, start)
        data += content + b"\x1e"
        start += length
    return entries, bytes(data)


def assemble(entries, data, size=len):
    directory = b"".join(b"%s%04d%05d" % entry for entry in entries) + b"\x1e"
    base = 24 + len(directory)
    return b"%05dnam a22%05d i 4500" % (base + size(data) + 1, base) + directory + data + b"\x1d"


def pack(fields, order=None, size=len):
    return assemble(*lay_out(fields, order, size), size)
