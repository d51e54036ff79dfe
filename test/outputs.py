#!/usr/bin/env python3
"""Runs the built program, $PROGRAM, with every sort of name for one index, and checks that a fold
either saves it or leaves every file as it was. It runs in an empty folder."""
import itertools
import os
import resource
import subprocess
from pathlib import Path

program, here = os.environ["PROGRAM"], os.getcwd()
index = Path("a.idx")


def folded(text):
    subprocess.run([program, "fold", "-", index], input=text, capture_output=True, check=True)
    return index.read_bytes()


big = b"".join(b"tile m%d 1 at 0 0 0\n" % n for n in range(3000))
old, new = folded(b"plank pine 40 at 0 0 0\n"), folded(big)

# In a run, descriptors 0 and 7 are the index and 8 is this folder. PID is this script's.
descriptors = [
    *["/dev/fd/7", "/dev/stdin", "//dev/./fd//7", "/dev/../dev/fd/7", "/dev/fd/../fd/7"],
    *["/proc/self/fd/7", "/proc/thread-self/fd/7", "/proc/PID/fd/7", "/proc/PID/task/PID/fd/7"],
    *["/proc/self/root/dev/fd/7", "/proc/self/root/dev/stdin", os.path.relpath("/dev/fd/7")],
    *["fds/7", "sub/up", "sub/upper", "/dev/fd/8/a.idx", "/dev/fd/8/fds/7", "\udcff"],
    *["/dev/fd/7/", "/dev/stdin/."],
]
standard_error = ["/dev/stderr", "/dev/fd/2", "/proc/self/fd/2", "/proc/thread-self/fd/2", "fds/2"]
ordinary = ["a.idx", f"{here}/a.idx", "sub/../a.idx", "dot/a.idx", f"/dev/..{here}/a.idx"]
links = ["link", "sub/7", f"/proc/self/root{here}/a.idx"]
denied = ["/proc/self/cwd/a.idx", f"/proc/self/root{here}/dot/a.idx"]  # The runtime won't save there.

os.mkdir("sub")
for link, target in {
    "fds": "/dev/fd",
    "sub/up": "../fds/7",
    "sub/upper": "up",
    "\udcff": "/proc/thread-self/fd/7",
    "dot": ".",
    "link": "a.idx",
    "sub/7": "../link",
}.items():
    os.symlink(target, link)

Path("good.txt").write_bytes(big)
Path("bad.txt").write_bytes(b"}\n")
Path("log").touch()
os.dup2(os.open(".", os.O_RDONLY), 7)  # Nothing else may take this number.
os.dup2(7, 8)


def files():
    regular = [path for path in Path().iterdir() if not path.is_symlink() and path.is_file()]
    return {path: path.read_bytes() for path in regular}


def fold(output, errors, model, room):
    """`errors` is a pipe, the log, or a way to open the index."""
    index.write_bytes(old)
    Path("log").write_bytes(b"")
    before = files()
    with open(index, "r+b") as held:
        os.dup2(held.fileno(), 7)
    with open("log", "ab") if errors in ["pipe", "log"] else open(index, errors) as stream:
        done = subprocess.run(
            [program, "fold", model, output.replace("PID", str(os.getpid()))],
            stdin=7,
            stdout=subprocess.PIPE,
            stderr=subprocess.PIPE if errors == "pipe" else stream,
            pass_fds=[7, 8],
            preexec_fn=lambda: room and resource.setrlimit(resource.RLIMIT_FSIZE, (room, room)),
        )
    after = files()
    message = done.stderr or after[Path("log")]
    after[Path("log")] = b""
    expected = {**before, index: new} if done.returncode == 0 else before
    return done.returncode, message, after == expected


wrong = []
for output, errors, model, room in itertools.product(
    descriptors + standard_error + ordinary + links + denied,
    ["pipe", "log", "ab", "r+b"],
    ["good.txt", "bad.txt"],
    [None, 1024],
):
    code, message, are_files_right = fold(output, errors, model, room)
    is_index_stderr = errors in ["ab", "r+b"]
    is_descriptor = output in descriptors + standard_error
    is_refused = is_descriptor or output in denied or (output in links and is_index_stderr)
    is_silent = is_index_stderr or (output in standard_error and errors == "log")
    expected = 2 if is_refused or model == "bad.txt" or room else 0
    if (
        code != expected
        or not are_files_right
        or bool(message) != (code != 0 and not is_silent)
        or (b"index's own name" in message) != (is_descriptor and not is_silent)
    ):
        wrong.append((output, errors, model, room, code, message, are_files_right))

harmful = sum(not case[-1] for case in wrong)
assert not wrong, f"{len(wrong)} are wrong, and {harmful} harm a file: {wrong[:5]}"
