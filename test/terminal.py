#!/usr/bin/env python3
# Drives the built program on a real terminal, with an editor that reads from that terminal too.
import os, pathlib, pty, select, sys

AXES = "os: linux, macos\narch: x64, arm64\n[exclude]\n"
EDITOR = """edit() { printf 'type a rule:'; read -r rule; echo "$rule" > "$1"; }; edit"""
matrix = pathlib.Path("matrix")
matrix.write_text(AXES)

pid, terminal = pty.fork()
if pid == 0:
    program = os.environ["PROGRAM"]
    os.execve(program, [program, "matrix"], {**os.environ, "VISUAL": EDITOR, "TERM": "xterm"})

unread = b""


def wait_for(text):
    global unread
    while text.encode() not in unread:
        if not select.select([terminal], [], [], 30)[0]:
            sys.exit(f"expected {text!r}, but got {unread!r}")
        unread += os.read(terminal, 4096)
    unread = unread.split(text.encode(), 1)[1]


def answer(prompt, keys):
    wait_for(prompt)
    os.write(terminal, keys.encode())


answer("type a rule:", "os=beos\r")
wait_for('the axis "os" has no value "beos"')
answer("Quit without saving", "\r")  # Accepting isn't offered, so this edits again.

answer("type a rule:", "os=macos\r")
wait_for("Remaining jobs: 2 of 4")
answer("Quit without saving", "\x1b[B\r")

answer("type a rule:", "os=macos, arch=x64\r")
wait_for("Remaining jobs: 3 of 4")
assert matrix.read_text() == AXES
answer("Quit without saving", "\r")

wait_for("Saved.")
assert os.waitpid(pid, 0)[1] == 0
assert matrix.read_text() == AXES + "os=macos, arch=x64\n"
