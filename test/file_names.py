#!/usr/bin/env python3
# Tries every way of giving the volume with every way of naming --out and --moves. If --moves leads
# to any volume or to --out, the run is refused and changes nothing. Otherwise each file gets what
# was meant for it.
import itertools
import os
import tempfile

from program import defrag, read, shell, write

BEFORE = "blocks 4\nfile a 0 2\n"
AFTER = "begin\nblocks 4\nfile a 0-1\nend\n"
MOVES = "group 1\ncopy 2 to 1\n"
REFUSAL = "defrag: --moves needs a file of its own\n"

# The command's operand, and how the shell redirects its standard input, which is otherwise a pipe.
INPUTS = ["volume", "link", "-", "- < volume", "- < link", "- <> volume", "/dev/stdin < volume"]

# Each name, and the file that it leads to.
NAMES = {
    "volume": "volume",
    "folder/../volume": "volume",
    "link": "volume",
    "other": "other",
    "old": "old",
    "new": "new",
    "./new": "new",
    "link_to_new": "new",
    "folder/new": "folder/new",
    "link_to_folder/new": "folder/new",
}
LINKS = {"link": "volume", "link_to_new": "new", "link_to_folder": "folder"}
FILES = {"volume": BEFORE, "other": AFTER, "old": "something else\n"}


def set_up(top):
    os.mkdir(f"{top}/folder")
    for name, target in LINKS.items():
        os.symlink(target, f"{top}/{name}")
    for name, text in FILES.items():
        write(f"{top}/{name}", text)


def files_in(top):
    paths = [f"{folder}/{name}" for folder, _, names in os.walk(top) for name in names]
    plain = [path for path in paths if not os.path.islink(path)]
    return {os.path.relpath(path, top): read(path) for path in plain}


def check(given, out, moves):
    options = f"--moves {moves}" + (f" --out {out}" if out else "")
    with tempfile.TemporaryDirectory(dir=".") as top:
        set_up(top)
        status, _, message = shell(options, feed="cat volume |", volume=given, folder=top)
        files = files_in(top)

    if NAMES[moves] in ["volume", "other", NAMES.get(out)]:
        assert (status, files) == (2, FILES), (given, options, status, files)
        assert message == REFUSAL, (given, options, message)
    else:
        saved = {NAMES[moves]: MOVES} | ({NAMES[out]: AFTER} if out else {})
        assert (status, files) == (0, FILES | saved), (given, options, status, files)


for case in itertools.product(INPUTS, [None, *NAMES], NAMES):
    check(*case)

# Nor do the moves replace a volume that's saved during the run. The comments fill the pipe, so the
# run has begun by then.
write("sample", defrag("sample", "--files", 2000))
feed = "{ yes '#' | head -n 1000000; tee late < sample; } |"
for moves in ["late", "/dev/stdout"]:
    assert shell(f"--moves {moves} --out unsaved >> late", feed, volume="-") == (2, "", REFUSAL)
    assert read("late") == read("sample") and not os.path.exists("unsaved"), moves
    os.remove("late")
