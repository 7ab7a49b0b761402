# Runs the built program, for the other scripts. The time limit is loose, and is there to catch a
# hang, or planning that has gone quadratic.
import os
import subprocess
import time

PROGRAM = os.environ["PROGRAM"]


def read(path):
    with open(path, encoding="utf-8") as file:
        return file.read()


def write(path, text):
    with open(path, "w", encoding="utf-8") as file:
        file.write(text)


# `counts` are the reads of the files f1, f2 and so on.
def save_reads(counts):
    write("reads", "".join(f"{count:7} f{number}\n" for number, count in enumerate(counts, 1)))


# Returns the standard output of a run that has to succeed.
def defrag(*arguments):
    command = [PROGRAM, *map(str, arguments)]
    return subprocess.run(command, check=True, capture_output=True, timeout=60).stdout.decode()


# Also returns how many seconds it took.
def timed_defrag(*arguments):
    start = time.monotonic()
    return defrag(*arguments), time.monotonic() - start


# Has a shell defragment a volume with a budget of 9, and returns the exit code and both streams.
# `options` may redirect them, and `feed` goes before the command.
def shell(options, feed="", volume="volume", folder="."):
    command = f'{feed} "$PROGRAM" run {volume} -b 9 {options}'
    ran = subprocess.run(command, shell=True, cwd=folder, capture_output=True, timeout=60)
    return ran.returncode, ran.stdout.decode(), ran.stderr.decode()
