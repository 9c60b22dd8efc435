#!/usr/bin/env python3
# Drives the built program on a real terminal, with an editor that reads from that terminal too.
import os, pathlib, pty, select, signal, sys

AXES = "os: linux, macos\narch: x64, arm64\n[exclude]\n"
EDITOR = """edit() { printf 'type a rule:'; read -r rule; echo "$rule" > "$1"; }; edit"""
matrix = pathlib.Path("matrix")
matrix.write_text(AXES)
temp = pathlib.Path("temp").resolve()
temp.mkdir()

unread = b""


def start():
    pid, terminal = pty.fork()
    if pid == 0:
        program = os.environ["PROGRAM"]
        settings = {"VISUAL": EDITOR, "TERM": "xterm", "TMPDIR": str(temp)}
        os.execve(program, [program, "matrix"], {**os.environ, **settings})
    return pid, terminal


def wait_for(text):
    global unread
    while text.encode() not in unread:
        if not select.select([terminal], [], [], 30)[0]:
            sys.exit(f"expected {text!r}, but got {unread!r}")
        unread += os.read(terminal, 4096)
    unread = unread.split(text.encode(), 1)[1]


def answer(prompt, keys):
    wait_for(prompt)
    os.write(terminal, keys.encode())


pid, terminal = start()
answer("type a rule:", "os=beos\r")
wait_for('the axis "os" has no value "beos"')
answer("Quit without saving", "\r")  # Accepting isn't offered, so this edits again.

answer("type a rule:", "os=macos\r")
wait_for("Remaining jobs: 2 of 4")
answer("Quit without saving", "\x1b[B\r")

answer("type a rule:", "os=macos, arch=x64\r")
wait_for("Remaining jobs: 3 of 4")
assert matrix.read_text() == AXES
answer("Quit without saving", "\r")

wait_for("Saved.")
assert os.waitpid(pid, 0)[1] == 0
assert matrix.read_text() == AXES + "os=macos, arch=x64\n"

# The menu's d deletes a needless rule, with no editor.
pid, terminal = start()
answer("type a rule:", "os=macos, os=linux\r")
wait_for("Dead rules: 1")
answer("Delete the needless rules", "d\r")
wait_for("Dead rules: 0")
answer("Quit without saving", "a\r")
wait_for("Saved.")
assert os.waitpid(pid, 0)[1] == 0
assert matrix.read_text() == AXES

# Esc quits, even with a letter right behind it.
for keys in ["\x1b", "\x1bq\r", "\x1bq", "\x1bO"]:
    pid, terminal = start()
    answer("type a rule:", "os=linux\r")
    answer("Quit without saving", keys)
    wait_for("Nothing was saved.")
    assert os.waitstatus_to_exitcode(os.waitpid(pid, 0)[1]) == 1
    assert matrix.read_text() == AXES

# Keys that are pressed during a report are ignored, so it's the later ones that answer. The report
# is too long for the terminal's buffer, so it can't end before they're pressed.
LARGE = "".join(f"{axis}: 0, 1, 2, 3, 4, 5, 6, 7, 8, 9\n" for axis in "abcde")
matrix.write_text(LARGE)
for early in [" \r", "\x1bq\r", "a\x04\x04", "a\r" * 1000]:
    pid, terminal = start()
    answer("type a rule:", "a=0\r")
    answer("Removed jobs: 10000", early)
    answer("Quit without saving", "q\r")
    wait_for("Nothing was saved.")
    assert os.waitstatus_to_exitcode(os.waitpid(pid, 0)[1]) == 1
    assert matrix.read_text() == LARGE

for path in temp.iterdir():
    path.unlink()

# Ctrl-C in the middle of a long report ends the run, and the edit is left in a file.
pid, terminal = start()
answer("type a rule:", "a=0  # my work\r")
answer("Removed jobs: 10000", "\x03")
assert os.waitstatus_to_exitcode(os.waitpid(pid, 0)[1]) == -signal.SIGINT
assert matrix.read_text() == LARGE
assert [path.read_text() for path in temp.iterdir()] == ["a=0  # my work\n"]
