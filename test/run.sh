#!/bin/sh
# Runs the built program, $PROGRAM, with real editors and files, in an empty folder.
set -eu
unset VISUAL
mkdir drafts
export TMPDIR="$PWD/drafts"

# Edits the file `link` with an editor and an answer, and checks the exit code.
expect_exit() {
  code=0
  echo "$3" | EDITOR=$2 "$PROGRAM" link > out 2> err || code=$?
  [ "$code" = "$1" ] || { echo "$2: expected exit code $1, but got $code: $(cat err)"; exit 1; }
}

printf 'os: linux, macos\narch: x64, arm64\n[exclude]\nos=macos\n' > matrix
cp matrix original
ln -s matrix link

# Accepting saves through a link, and leaves no draft behind.
expect_exit 0 'echo arch=arm64 >>' accept
{ cat original; echo arch=arm64; } | diff - matrix
[ -L link ]
[ -z "$(ls -A drafts)" ]
[ "$("$PROGRAM" --jobs link)" = 'os=linux, arch=x64' ]
cp original matrix

# Quitting leaves the edit in the file that was named, which only its owner can read.
expect_exit 1 'echo arch=x64 >>' quit
copy=$(sed -n 's/.*your edit is kept in //p' err)
printf 'os=macos\narch=x64\n' | diff - "$copy"
ls -l "$copy" | grep -q '^-rw-------'

# Later runs leave that copy alone, whether they save or quit.
expect_exit 0 'echo os=linux >>' accept
[ "$(ls -A drafts)" = "${copy##*/}" ]
cp original matrix
expect_exit 1 'echo os=linux >>' quit
printf 'os=macos\nos=linux\n' | diff - "$(sed -n 's/.*your edit is kept in //p' err)"
printf 'os=macos\narch=x64\n' | diff - "$copy"

# An editor that fails saves nothing, and one that had saved a draft doesn't lose it.
expect_exit 2 false accept
grep -qF 'the editor exited with code 1' err
expect_exit 2 no-such-editor accept
expect_exit 2 'edit() { echo arch=x64 >> "$1"; exit 3; }; edit' accept
grep -qx arch=x64 "$(sed -n 's/.*what it saved is in //p' err)"
diff original matrix

# A report that couldn't be printed can't be accepted.
if [ -w /dev/full ]; then
  if echo accept | EDITOR='echo arch=x64 >>' "$PROGRAM" link > /dev/full 2> err; then exit 1; fi
  grep -qx arch=x64 err
  diff original matrix
fi

# A change by somebody else during the edit is kept.
expect_exit 2 'edit() { echo arch=x64 >> "$1"; echo os=linux >> matrix; }; edit' accept
{ cat original; echo os=linux; } | diff - matrix
grep -qx arch=x64 err
