#!/usr/bin/env python3
# Tries --out and --moves with every kind of standard output, by each of its names. A pipe or a file
# gets only the text that was meant for it, and the report is never lost.
import os
import pty
import socket
import subprocess
import tempfile
import tty

from program import PROGRAM, read, shell, write

SAVED = {"--out": "begin\nblocks 8\nfile é 0-1\npin 7\nend\n", "--moves": "group 1\ncopy 2 to 1\n"}
RUN = [PROGRAM, "run", "volume", "-b", "9"]

write("volume", "blocks 8\nfile é 0 2\npin 7\n")
os.symlink("/dev/stdout", "link_to_stdout")
os.symlink("plain", "link_to_plain")
os.mkfifo("fifo")
REPORT = subprocess.check_output(RUN).decode()
STDOUT_NAMES = ["/dev/stdout", "/dev/fd/1", "link_to_stdout"]


def errors_of(options, stdout):
    words = RUN + options
    ran = subprocess.run(words, stdout=stdout, stderr=subprocess.PIPE, check=True, timeout=60)
    return ran.stderr.decode()


for option, other in [("--out", "--moves"), ("--moves", "--out")]:
    text = SAVED[option]
    for name in STDOUT_NAMES:
        assert shell(f"{option} {name}") == (0, text, REPORT), (option, name)
        assert shell(f"{option} {name} {other} beside") == (0, text, REPORT), (option, name)
        assert read("beside") == SAVED[other]
        os.remove("beside")

    for name in [*STDOUT_NAMES, "plain", "./plain", "link_to_plain"]:
        for redirect in [">", ">>"]:
            assert shell(f"{option} {name} {redirect} plain") == (0, "", REPORT), (option, name)
            assert read("plain") == text, (option, name)
            os.remove("plain")

    assert shell(f"{option} fifo > fifo & cat fifo; wait $!") == (0, text, REPORT), option

    with tempfile.TemporaryFile(dir=".") as nameless:
        assert errors_of([option, "/dev/stdout"], nameless) == REPORT
        nameless.seek(0)
        assert nameless.read().decode() == text

    # Some shells make their pipes from sockets.
    near, far = socket.socketpair()
    assert errors_of([option, "/dev/stdout"], far) == REPORT
    far.close()
    assert near.makefile(encoding="utf-8").read() == text

    # Otherwise the report stays on standard output.
    assert shell(f"{option} plain > report") == (0, "", "") and read("report") == REPORT
    assert shell(f"{option} /dev/stderr") == (0, REPORT, text)
    assert shell(f"{option} /dev/null > /dev/null") == (0, "", "")
    os.remove("plain")

    screen, terminal = pty.openpty()
    tty.setraw(terminal)
    assert errors_of([option, "/dev/stdout"], terminal) == ""
    assert open(screen, encoding="utf-8").read(len(text + REPORT)) == text + REPORT

    # A report that can't be printed is a failure, and what was saved stays.
    assert shell(f"{option} plain > plain 2> /dev/full")[0] == 2 and read("plain") == text
    os.remove("plain")

# The line about a named file goes with the rest of the report.
assert shell("--first é --out /dev/stdout") == (0, SAVED["--out"], REPORT + "é is whole.\n")
assert shell("--first é --out /dev/stdout 2>&1")[1].endswith("\n# é is whole.\n")

# If the volume goes to standard error too, it still reads back, with the report as comments.
commented = SAVED["--out"] + "".join(f"# {line}\n" for line in REPORT.splitlines())
assert shell("--out /dev/stdout 2>&1") == (0, commented, "")
assert shell("--out /dev/stderr --moves /dev/stdout") == (0, SAVED["--moves"], commented)
again = subprocess.check_output([PROGRAM, "run", "-", "-b", "0"], input=commented.encode())
assert again.startswith(b"Before: 1 fragment, 0 of 1 file fragmented\n")

# A volume comes out with its pieces and pins merged, and without its comments.
loose = "# Monday\nblocks 12\npin 10-11 3\nfile a 0 1-2 5\nfile empty\npin 9-10\n"
words = [PROGRAM, "run", "-", "-b", "0", "--out", "/dev/stdout"]
ran = subprocess.run(words, input=loose, text=True, capture_output=True, check=True)
assert ran.stdout == "begin\nblocks 12\nfile a 0-2 5\nfile empty\npin 3\npin 9-11\nend\n"
assert "Saved" in ran.stderr
