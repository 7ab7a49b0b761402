#!/usr/bin/env python3
# Tries each way of giving the file of reads, with each way that an output could lead to it.
import os

from program import read, shell, write

VOLUME, READS = "blocks 8\nfile a 0 2\n", "5 a\n"
TOTALS = "Extra seeks in 5 reads: 5 before, 0 after.\n"

write("volume", VOLUME)
write("reads", READS)
os.symlink("reads", "link")
os.link("reads", "hard_link")
os.mkdir("folder")
os.mkfifo("fifo")
NAMES = ["reads", "folder/../reads", "link", "hard_link"]


# No run may change the counts.
def run(options, feed=""):
    result = shell(options, feed)
    assert read("reads") == READS and read("hard_link") == READS, (feed, options)
    return result


def check_refused(options, message):
    assert run(options) == (2, "", message and f"defrag: {message} the file of reads\n"), options
    assert not os.path.exists("new"), options


for given in [f"--reads {name}" for name in NAMES] + ["--reads /dev/stdin < reads"]:
    assert run(given)[1].endswith(TOTALS), given
    for option, other in [("--out", "--moves"), ("--moves", "--out")]:
        for name in NAMES + ["/dev/stdout >> reads"]:
            check_refused(f"{given} {other} new {option} {name}", f"{option} would replace")
        check_refused(f"{given} {option} new >> reads", "standard output leads to")
        check_refused(f"{given} {option} new >> reads 2>&1", "")
        check_refused(f"{given} {option} /dev/stdout 2>> reads", "")

# The counts may come through a pipe, and a mistake is reported without reading on to the end.
report = run("--reads reads")[1]
assert run("--reads /dev/stdin", feed="cat reads |") == (0, report, "")
assert run("--reads fifo", feed="cat reads > fifo &") == (0, report, "")
status, _, message = run("--reads /dev/stdin", feed="{ cat reads; yes; } |")
assert status == 1 and message.startswith("defrag: /dev/stdin: line 2: "), message

# The run can't tell which file such counts came from, and still doesn't replace it.
for option, other in [("--out", "--moves"), ("--moves", "--out")]:
    piped = f"--reads /dev/stdin {other} new {option}"
    for name in NAMES + ["/dev/stdout >> reads"]:
        status, printed, message = run(f"{piped} {name}", feed="cat reads |")
        assert (status, printed) == (2, "") and "reads" in message, (option, name)
    assert run(f"{piped} /dev/stderr 2>> reads", feed="cat reads |") == (2, "", ""), option

    # Nor one that's saved during the run. The comments fill the pipe, so the run has begun by then.
    feed = "{ yes '#' | head -n 1000000; tee late < reads; } |"
    status, _, message = run(f"{piped} late", feed)
    assert status == 2 and "reads" in message and read("late") == READS, option
    assert not os.path.exists("new"), option
    os.remove("late")

# The lines about reads go with the rest of the report.
assert run("--reads reads --moves /dev/stdout") == (0, "group 1\ncopy 2 to 1\n", report)
assert run("--reads reads --out /dev/stdout 2>&1")[1].endswith(f"\n# {TOTALS}")
